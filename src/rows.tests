import ./reference { SmallSide, Tetrahedra }
import ./space { Side, Triangle }

// The program goes a row at a time, so only tests look up a single cube.
pub fn kind_in(rows: Rows, cube: Cube) -> Kind {
  row = rows.touched.get((cube.y, cube.z)) else return :outside
  row.kind(cube.x)
}

fn expect_reference_kinds(triangles: [Triangle], side: Side) {
  rows = Rows(triangles, side)
  for cube in reference.nearby_cubes(side) {
    expect kind_in(rows, cube) == reference.kind(triangles, cube, side)
  }
}

test "every cube is of the kind that a skew ray finds" (tetrahedra: Tetrahedra, side: SmallSide) {
  expect_reference_kinds(reference.triangles_of(tetrahedra), side)
}

// Small tetrahedra have few inside cubes of their own, and the box gives every row some.
test "the same holds for hollows in a box" (tetrahedra: Tetrahedra, side: SmallSide) {
  expect_reference_kinds(reference.box(-7, 7) + reference.triangles_of(tetrahedra), side)
}

test "rows through an octahedron's edges and corners don't flip by mistake" {
  expect_reference_kinds(reference.octahedron(each(1..=8)), each(1..=3))
}

test "a row through a hollow box has a run in each wall" {
  rows = Rows(reference.box(0, 20) + reference.box(5, 14), 1)
  row = rows.touched[(9, 9)]
  expect row.surface == [-1, 0, 4, 5, 13, 14, 19, 20]
  expect row.inside_runs() == [Run { start: 1, end: 4 }, Run { start: 15, end: 19 }]
}
