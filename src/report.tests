import ./part_voxels { voxels_of }
import ./reference { Shapes, SmallSide, point }
import ./scale { scale_of }

fn layers_of(grid: Grid) -> Text {
  var output = List<u8>()
  write_layers(grid, scale_of("{grid.side()}"), bytes => output.extend(bytes))
  output.utf8_lossy()
}

test "every part after the 26th has the letter o" {
  parts =
    List.filled_by(28, at => reference.brick(point(6 * at + 1, 1, 1), point(6 * at + 5, 5, 5)))
  grid = Grid.in_parts(voxels_of(parts, 2))
  letters = "ABCDEFGHIJKLMNOPQRSTUVWXYZoo".char_list()
  expect layers_of(grid).lines().has(letters.map(letter => "#{letter}#").join(""))

  printed = tables(grid, [grid.tallies()], scale_of("2")).utf8_lossy()
  expect printed.lines().filter(line => line.starts_with("part ")).join(";")
    == List.filled_by(28, at => "part {letters[at]}: {at}").join(";")
}

test "each table has its own column widths" {
  grid = Grid.in_parts(voxels_of([reference.box(1, 2), reference.box(10_000, 20_000)], 10_000))
  expect tables(grid, [grid.tallies()], scale_of("10000")).utf8_lossy() == """
    part A: 0
    size   inside  surface  min volume     max volume
    10000       0        1           0  1000000000000

    part B: 1
    size   inside  surface  min volume      max volume
    10000       0       27           0  27000000000000

    all parts
    size   inside  surface  min volume      max volume
    10000       0       27           0  27000000000000

    """
}

test "an assembly's layers match the reference, in the smallest block that holds its surface" (
  shapes: Shapes,
  side: SmallSide,
) {
  parts = shapes.map(shape => shape.triangles())
  var symbols = Map<Cube, Text>()
  for cube in reference.nearby_cubes(side) {
    (kind, owners) = reference.kind_and_parts(parts, cube, side)
    if kind == :inside { symbols[cube] = ["A", "B", "C", "D"][owners[0]] }
    if kind == :surface { symbols[cube] = "#" }
  }

  surface = symbols.keys().filter(cube => symbols[cube] == "#")
  xs = surface.map(cube => cube.x).sorted()
  ys = surface.map(cube => cube.y).sorted()
  zs = surface.map(cube => cube.z).sorted()
  last = surface.size - 1
  var expected = "size {side}: # surface, letters inside, . outside\n"
  expected.add("x {xs[0] * side} to {(xs[last] + 1) * side}, from left to right\n")
  expected.add("y {ys[0] * side} to {(ys[last] + 1) * side}, from bottom to top\n\n")
  for z in zs[0]..=zs[last] {
    expected.add("z {z * side} to {(z + 1) * side}\n")
    for y in reverse ys[0]..=ys[last] {
      for x in xs[0]..=xs[last] { expected.add(symbols.get(Cube { x, y, z }) else ".") }

      expected.add("\n")
    }

    expected.add("\n")
  }

  expect layers_of(:in_parts(voxels_of(parts, side))) == expected
}
