import ./assembly { Assembly }
import ./cube_list
import ./obj { Faces, Name }
import ./reference { Shapes }
import ./scale { scale_of }
import ./space { Triangle }

fn list_of(parts: Faces, side: Int, refinements: Size) -> List<u8> {
  var output = List<u8>()
  voxels = PartVoxels(Frozen.of(Assembly(parts)), side)
  _ = cube_list.write(
    :in_parts(voxels),
    refinements,
    scale_of("{side}"),
    bytes => output.extend(bytes),
  )
  output
}

test "a name with a comma or a quote is put in quotes, and any other is left as it is" {
  cases: List<(Name, List<u8>)> = [
    (concat(["heat sink's"]), concat(["heat sink's"])),
    (concat(["a,b"]), concat([`"a,b"`])),
    (concat([`"2"`]), concat([`"""2"""`])),
    (['b', 0xe4], ['b', 0xe4]),
  ]

  (name, cell) = cases[each(0..cases.size)]
  expect list_of(Map.of_pairs([(name, reference.box(1, 2))]), 3, 0)
    == concat(["x,y,z,size,kind,part\n0,0,0,3,surface,", cell, "\n"])
}

// The reference's lines for the cubes of one side and kind. If `is_split`, it leaves out those
// whose parents weren't surface.
fn expected_lines(parts: [List<Triangle>], side: Int, wanted: Kind, is_split: Bool) -> Text {
  var lines = ""
  for cube in reference.nearby_cubes(side) {
    (kind, owners) = reference.kind_and_parts(parts, cube, side)
    if kind != wanted { continue }
    parent = Cube { x: cube.x.floor_div(2), y: cube.y.floor_div(2), z: cube.z.floor_div(2) }
    if is_split and reference.kind_and_parts(parts, parent, 2 * side).0 != :surface { continue }
    for part in owners {
      lines.add("{cube.x * side},{cube.y * side},{cube.z * side},{side},{kind.name},{part}\n")
    }
  }

  lines
}

test "a refined list matches the reference, line for line" (shapes: Shapes) {
  parts = shapes.map(shape => shape.triangles())
  expected = [
    "x,y,z,size,kind,part\n",
    expected_lines(parts, 2, :inside, is_split: false),
    expected_lines(parts, 1, :inside, is_split: true),
    expected_lines(parts, 1, :surface, is_split: false),
  ]

  expect list_of(reference.numbered(parts), 2, 1).utf8_lossy() == expected.join("")
}

test "each refinement leaves the inside cubes whole, in a part that's set in another" {
  parts: List<List<Triangle>> = [reference.box(-14, 14), reference.box(-5, 6)]
  lines = list_of(reference.numbered(parts), 4, 2).utf8_lossy().lines()
  expect [4, 2, 1].map(side => lines.count(line => line.ends_with(",{side},inside,1")))
    == [2.pow(3), 0, 9.pow(3) - 8.pow(3)]
  expect [4, 2, 1].map(side => lines.count(line => line.ends_with(",{side},inside,0")))
    == [6.pow(3) - 4.pow(3), 8.pow(3) - 7.pow(3), 26.pow(3) - 13.pow(3) - (24.pow(3) - 14.pow(3))]
}
