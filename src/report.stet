// Turns a grid into the text that the command prints.
import io
import unicode
import ./fill
import ./grid { Grid }
import ./part_voxels { Tallies }
import ./rows { Kind }
import ./scale { Scale }
import ./space { Block, Cube, Side }
import ./voxels { Tally }

// A table with a line for each cube size.
fn volume_table(tallies: [Tally], scale: Scale) -> Text {
  var lines: List<List<Text>> = [["size", "inside", "surface", "min volume", "max volume"]]
  for tally in tallies {
    lines.push([
      scale.length_text(tally.side),
      "{tally.inside}",
      "{tally.surface}",
      scale.volume_text(tally.lower_bound()),
      scale.volume_text(tally.upper_bound()),
    ])
  }

  unicode.format_table(lines, [:left, :right, :right, :right, :right])
}

// A table for each part, if there are any, and then one that counts each cube once.
pub fn tables(grid: Grid, sizes: [Tallies], scale: Scale) -> List<u8> {
  var text = List<u8>()
  for at, part in grid.parts() {
    table = volume_table(sizes.map(tallies => tallies.by_part[at]), scale)
    text.append(concat(["part {Char(fill.letter(at))}: ", part.name, "\n{table}\n"]))
  }

  if grid is :in_parts(_) { text.extend("all parts\n") }
  text.extend(volume_table(sizes.map(tallies => tallies.all), scale))
  text
}

// Draws each layer as it's seen from above, starting with the lowest. A blank line follows each.
pub fn write_layers(grid: Grid, scale: Scale, add: fn([u8]) fails io.Error) {
  // Every cube that's counted in the tally is in a row that's drawn.
  claim if succeeds {
    every cube: Cube { grid.kind_of(cube) == :outside or is_drawn(cube) }
  }

  Block { first, last } = grid.block()
  side = grid.side()
  inside = match grid {
    :plain(_) => "o"
    :in_parts(_) => "letters"
  }

  add(legend(inside, Block { first, last }, side, scale))
  for z in first.z..last.z + 1 {
    add("z {span_text(z, z, side, scale)}\n")
    for y in reverse first.y..last.y + 1 {
      invariant are_drawn_before(Block { first, last }, y, z)

      add(grid.draw(Cube { x: first.x, y, z }, last.x))
      add("\n")
    }

    add("\n")
  }
}

spec fn is_drawn(cube: Cube) -> Bool {
  any Grid.draw(_, first, last_x) returned _ {
    first.y == cube.y and first.z == cube.z and first.x <= cube.x <= last_x
  }
}

spec fn are_drawn_before(block: Block, y: Int, z: Int) -> Bool {
  every cube: Cube {
    if block.has(cube) and (cube.z < z or (cube.z == z and cube.y >= y)) { is_drawn(cube) }
  }
}

fn legend(inside: Str, block: Block, side: Int, scale: Scale) -> Text {
  Block { first, last } = block
  "size {scale.length_text(side)}: # surface, {inside} inside, . outside\n"
    + "x {span_text(first.x, last.x, side, scale)}, from left to right\n"
    + "y {span_text(first.y, last.y, side, scale)}, from bottom to top\n\n"
}

fn span_text(first: Int, last: Int, side: Int, scale: Scale) -> Text {
  "{scale.length_text(first * side)} to {scale.length_text((last + 1) * side)}"
}

// The cells that start a line of the list: x, y, z, size and kind.
pub fn cube_cells(cube: Cube, side: Side, kind: Kind, scale: Scale) -> Text {
  x = scale.length_text(cube.x * side)
  y = scale.length_text(cube.y * side)
  z = scale.length_text(cube.z * side)
  "{x},{y},{z},{scale.length_text(side)},{kind.name}"
}
