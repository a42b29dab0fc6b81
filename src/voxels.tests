import random
import tasks
import ./near_miss
import ./reference { SmallSide, SoundCorners, SoundTetrahedra, point, shifted, stretched }
import ./rows { kind_in }
import ./space { Point }

fn tally_of(triangles: [Triangle], side: Side) -> Tally { Voxels(Model(triangles), side).tally }

test "a face between two cubes makes both of them surface" {
  voxels = Voxels(Model(reference.box(0, 8)), 2)
  expect voxels.tally == Tally { side: 2, inside: 8, surface: 208 }
  expect (voxels.tally.lower_bound(), voxels.tally.upper_bound()) == (64, 1728)
  expect voxels.block()
    == Block { first: Cube { x: -1, y: -1, z: -1 }, last: Cube { x: 4, y: 4, z: 4 } }
}

test "a model within one cube has that cube as its surface" {
  expect tally_of(reference.box(1, 2), 3) == Tally { side: 3, inside: 0, surface: 1 }
}

test "the true volume is between the bounds" (corners: SoundCorners, side: SmallSide) {
  [a, b, c, d] = corners
  edges = [b, c, d].map(end => [end.x - a.x, end.y - a.y, end.z - a.z])
  six_volumes = 5.pow(3) * reference.determinant(edges[0], edges[1], edges[2]).abs()
  tally = tally_of(stretched(reference.tetrahedron(a, b, c, d), [5; 3]), side)
  expect 6 * tally.lower_bound() <= six_volumes <= 6 * tally.upper_bound()
}

test "half the cube size never gives looser bounds" (tetrahedra: SoundTetrahedra, side: SmallSide) {
  triangles = stretched(reference.triangles_of(tetrahedra), [3; 3])
  coarse = tally_of(triangles, 2 * side)
  fine = tally_of(triangles, side)
  expect coarse.lower_bound() <= fine.lower_bound() <= fine.upper_bound() <= coarse.upper_bound()
}

test "the largest numbers give the same cubes as small ones" (
  tetrahedra: SoundTetrahedra,
  side: SmallSide,
) {
  triangles = reference.triangles_of(tetrahedra)
  small = tally_of(triangles, side)
  factor = space.max_coordinate / 4
  large = tally_of(stretched(triangles, [factor; 3]), side * factor)
  expect large == Tally { ..small, side: side * factor }
  expect large.upper_bound() == small.upper_bound() * factor * factor * factor

  far = (space.max_coordinate - 4) / side * side
  for shift in [far, -far] {
    expect tally_of(shifted(triangles, [shift; 3]), side) == small
  }
}

test "refining gives what starting with the smaller cubes does" (
  tetrahedra: SoundTetrahedra,
  side: SmallSide,
) {
  model = Model(stretched(reference.triangles_of(tetrahedra), [3; 3]))
  var voxels = Voxels(model, 4 * side)
  for smaller in [2 * side, side] {
    voxels = voxels.refined()
    direct = Voxels(model, smaller)
    expect voxels.tally == direct.tally
    expect voxels.rows == direct.rows
    expect voxels.block() == direct.block()
  }
}

test "a face that's split along a neighbor's edge gives the same cubes" (
  corners: SoundCorners,
  side: SmallSide,
) {
  [p, q, r, s] = corners
  whole = stretched(reference.tetrahedron(p, q, r, s), [2; 3])
  Triangle { a, b, c } = whole[0]
  middle = point((a.x + b.x) / 2, (a.y + b.y) / 2, (a.z + b.z) / 2)
  var split = copy whole[1..]
  split.extend([Triangle { a, b: middle, c }, Triangle { a: middle, b, c }])

  // If the fourth corner is at the middle, the halves are copies of the other faces.
  if reference.first_doubled(split) is not none { return }
  expect Voxels(Model(split), side).rows == Voxels(Model(whole), side).rows
}

test "a huge solid that's within a step of the grid has the right cubes" (seed: u64, tip: Point) {
  near_misses = near_miss.drawn(seed, space.max_coordinate / 5, space.max_coordinate / 2)
  near_miss.NearMiss { triangle, side, .. } = near_misses[Int(seed % 27)]
  corners = [triangle.a, triangle.b, triangle.c, tip]
  model = Model(List.filled_by(4, at => reference.face_opposite(corners, at)))
  cubes = reference.cubes_around(Cube { x: 0, y: 0, z: 0 }, space.max_coordinate / side + 1)
  kinds = cubes.map(cube => reference.kind_in_tetrahedron(corners, cube, side))
  for voxels in [Voxels(model, side), Voxels(model, 2 * side).refined()] {
    expect cubes.map(cube => kind_in(voxels.rows, cube)) == kinds
    expect voxels.tally.inside == kinds.count(kind => kind == :inside)
    expect voxels.tally.surface == kinds.count(kind => kind == :surface)
  }
}

// Cuts a triangle into thin ones that all meet at its first corner, as CAD programs do.
fn fan(triangle: Triangle, count: Int) -> List<Triangle> {
  Triangle { a, b, c } = triangle
  along = List.filled_by(
    count + 1,
    at => point(
      b.x + (c.x - b.x) * at / count,
      b.y + (c.y - b.y) * at / count,
      b.z + (c.z - b.z) * at / count,
    ),
  )
  List.filled_by(count, at => Triangle { a, b: along[at], c: along[at + 1] })
}

test "thin triangles take no more memory than README.md says" {
  whole = reference.box(0, 1000)
  model = Model(whole.flat_map(triangle => fan(triangle, 200)))
  expected = tally_of(whole, 25)
  limits = tasks.Limits { memory: 55 * expected.surface + 500 * model.triangles.size }
  expect tasks.isolated(limits: limits, () => Voxels(model, 25).tally) == expected
}

// The most that converting and refining may take. However many triangles meet in a cube, it's only
// paid for once.
fn memory_for(voxels: Voxels, triangle_count: Int) -> Int {
  100 * voxels.tally.surface + 300 * voxels.rows.touched.size + 500 * triangle_count + 10_000
}

test "however a model is cut into triangles, memory follows the cubes and the triangles" (
  tetrahedra: SoundTetrahedra,
  seed: u64,
) {
  var rng = random.new(seed), triangles = List<Triangle>()
  whole = stretched(reference.triangles_of(tetrahedra), [240; 3])
  for triangle in whole {
    count = rng.choice([1, 8, 60, 240]) else panic("there are counts")
    triangles.append(fan(triangle, count))
  }

  rng.shuffle(edit triangles)
  model = Model(triangles)
  expected = Voxels(Model(whole), 50)
  limits = tasks.Limits { memory: memory_for(expected, model.triangles.size) }
  expect tasks.isolated(limits: limits, () => Voxels(model, 100).refined().tally) == expected.tally
}
