// Huge triangles that pass exactly through a corner or an edge of a cube, or miss it by one step.
// Any rounding, or any product that's cut short, gets these wrong.
import random { Rng }
import ./reference { point }
import ./space { Cube, Point, Side, Triangle, max_coordinate }

// The triangle passes by the cube's lowest corner, or by one of the edges that start there.
pub data NearMiss { triangle: Triangle, cube: Cube, side: Side }

// The feature of the triangle that passes by.
type Feature = corner | edge | face

fn between(edit rng: Rng, low: Int, high: Int) -> Int { low + rng.below(high - low + 1) }

// Half of these lengths are within a few steps of the longest.
fn length_up_to(edit rng: Rng, longest: Int) -> Int {
  between(edit rng, if rng.below(2) == 0 { max(longest - 3, 0) } else { 0 }, longest)
}

// Returns one coordinate of all three corners, which puts that feature of the triangle at `target`.
fn coordinates_through(edit rng: Rng, target: Int, feature: Feature) -> [Int; 3] {
  room = max_coordinate - 1 - target.abs()
  sign = 2 * rng.below(2) - 1
  (out, back) = (sign * length_up_to(edit rng, room), sign * length_up_to(edit rng, room))
  match feature {
    :corner => [target, target + out, target - back]
    :edge => [target + out, target - out, target - back]
    :face => [target + out, target - back, target - out + back]
  }
}

// Draws a triangle that passes exactly, and returns it with one corner moved by a step in every
// way.
pub fn drawn(seed: u64, min_side: Side, max_side: Side) -> List<NearMiss> {
  var rng = random.new(seed)
  side = between(edit rng, min_side, max_side)
  reach = (max_coordinate - 1) / side
  feature = Feature.all[rng.below(3)]

  // The axis of the cube's edge, or 3 for its corner.
  edge_axis = rng.below(4)
  var indexes = [0; 3], axes = [[0; 3]; 3]
  for axis in 0..3 {
    indexes[axis] = between(edit rng, -reach, reach)
    offset = if axis == edge_axis { rng.below(side) } else { 0 }
    target = min(indexes[axis] * side + offset, max_coordinate - 1)
    axes[axis] = coordinates_through(edit rng, target, feature)
  }

  [xs, ys, zs] = axes
  cube = Cube { x: indexes[0], y: indexes[1], z: indexes[2] }
  corners = [point(xs[0], ys[0], zs[0]), point(xs[1], ys[1], zs[1]), point(xs[2], ys[2], zs[2])]
  with_first_moved(corners, rng.below(3)).map(triangle => NearMiss { triangle, cube, side })
}

// The closest that whole numbers allow. Each is about the origin, with an area or a volume of just
// 1 left over from products of 24 or 36 digits.
pub fn closest(side: Side) -> List<NearMiss> {
  n = max_coordinate - 2
  by_edge = [point(n, -n, 1 - n), point(-n, n + 1, n), point(0, n, -n)]
  by_face = [point(1, 1, -n), point(n - 1, n - 2, n), point(-n, 1 - n, 0)]
  var triangles = List<Triangle>()
  for shape in [by_edge, by_face] {
    var corners = copy shape
    for start in 0..3 {
      for edit corner in corners { corner = point(corner.y, corner.z, corner.x) }
      triangles.append(with_first_moved(corners, start))
    }
  }

  triangles.map(triangle => NearMiss { triangle, cube: Cube { x: 0, y: 0, z: 0 }, side })
}

// Each triangle lists its corners from the one at `start`.
fn with_first_moved(corners: [Point; 3], start: Size) -> List<Triangle> {
  var triangles = List<Triangle>(), moved = corners
  for way in 0..27 {
    Point { x, y, z } = corners[0]
    moved[0] = point(x + way % 3 - 1, y + way / 3 % 3 - 1, z + way / 9 - 1)
    triangles.push(Triangle {
      a: moved[start],
      b: moved[(start + 1) % 3],
      c: moved[(start + 2) % 3],
    })
  }

  triangles
}

// Drawn triangles, beside the smallest cubes, middling ones and the largest.
pub fn at_all_sizes(seed: u64) -> List<NearMiss> {
  [3, 1_000_000, max_coordinate].flat_map(max_side => drawn(seed, 1, max_side))
}
