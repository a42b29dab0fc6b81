// Finds the cubes that one triangle touches. A large triangle is first tested against large cubes,
// and only those that it touches are split. So the work follows its area and not its bounding box.
import ./overlap { Outline }
import ./space {
  Block, Cube, Side, Triangle, Weights, has_no_repeats, is_in_cell, meets_at, touches,
}

part proofs/patch

// A triangle no wider than this many cubes is tested against all the cubes in its bounding box.
const max_scanned_width = 4

// A triangle and the cubes that it touches, each listed once.
pub type Patch {
  pub readonly triangle: Triangle,
  pub readonly side: Side,
  pub readonly cubes: List<Cube>,
}
  claim lists_touched(@cubes, @triangle, @side)

pub spec fn lists_touched(cubes: [Cube], triangle: Triangle, side: Int) -> Bool {
  has_no_repeats(cubes) and every cube: Cube { cubes.has(cube) == touches(triangle, cube, side) }
}

pub fn Patch.new(triangle: Triangle, side: Side) -> Patch {
  claim result.triangle == triangle and result.side == side

  Patch.of_outline(Outline(triangle), side)
}

// Keeping this apart from `new` keeps the outline's arithmetic out of the proof, which is much
// faster.
fn Patch.of_outline(outline: Outline, side: Side) -> Patch {
  claim result.triangle == outline.triangle and result.side == side

  Patch { triangle: outline.triangle, side, cubes: touched_cubes(outline, side) }
}

fn touched_cubes(outline: Outline, side: Side) -> List<Cube> {
  claim lists_touched(result, outline.triangle, side)

  if width(outline.triangle) <= max_scanned_width * side { return scan_box(outline, side) }
  split(outline, touched_cubes(outline, 2 * side), side)
}

fn width(triangle: Triangle) -> Int {
  Triangle { a, b, c } = triangle
  max(spread(a.x, b.x, c.x), max(spread(a.y, b.y, c.y), spread(a.z, b.z, c.z)))
}

fn spread(a: Int, b: Int, c: Int) -> Int { max(a, max(b, c)) - min(a, min(b, c)) }

fn scan_box(outline: Outline, side: Side) -> List<Cube> {
  claim lists_touched(result, outline.triangle, side)

  Block { first, last } = outline.triangle.block(side)
  var cubes = List<Cube>()
  for z in first.z..last.z + 1 {
    for y in first.y..last.y + 1 {
      for x in first.x..last.x + 1 {
        invariant covers_before(cubes, outline.triangle, side, x, y, z)
        invariant has_no_extras(cubes, outline.triangle, side)
        invariant all_before(cubes, x, y, z)

        cube = Cube { x, y, z }
        if outline.overlaps(cube, side) { cubes.push(cube) }
      }
    }
  }

  cubes
}

// Returns the touched cubes of this side, given those of twice the side.
fn split(outline: Outline, parents: [Cube], side: Side) -> List<Cube> {
  proved require lists_touched(parents, outline.triangle, 2 * side)
  claim lists_touched(result, outline.triangle, side)

  var cubes = List<Cube>()
  for at, parent in parents {
    invariant covers_children(cubes, outline.triangle, side, parents[..at])

    children = parent.children()
    for done, cube in children {
      invariant every i in 0..done {
        if touches(outline.triangle, children[i], side) { cubes.has(children[i]) }
      }

      invariant has_no_extras(cubes, outline.triangle, side)
      invariant every found in cubes {
        parents[..at].has(space.parent_of(found)) or children[..done].has(found)
      }

      if outline.overlaps(cube, side) { cubes.push(cube) }
    }
  }

  prove every cube: Cube {
    if touches(outline.triangle, cube, side) { parents.has(space.parent_of(cube)) }
  } by {
    parent_is_touched(outline.triangle, cube, side)
  }

  cubes
}
