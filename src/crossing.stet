// Where a row of cubes crosses a triangle. Rows run along x, and a row's line is its cubes' lowest
// edge. That line often meets an edge or a corner of the model, where it's unclear how many
// crossings to count. So every tie is settled as if the line were nudged a tiny way up in y, and a
// far tinier way up in z. That is one real line, the same for all triangles, and it meets no edge
// at all.
import ./convex
import ./space { Cube, Point, Side, Triangle, Weights, meets_at, touches }

part proofs/crossing

// The nudge is 1 / nudge in y, and the square of that in z. Only the claims use it.
pub const nudge = 10 * space.max_coordinate

// Whether this point of the triangle is on the nudged line through y and z.
pub spec fn is_on_line(weights: Weights, triangle: Triangle, y: Int, z: Int) -> Bool {
  Triangle { a, b, c } = triangle
  weights.is_point()
    and weights.mix(a.y, b.y, c.y) * nudge == (y * nudge + 1) * weights.total()
    and weights.mix(a.z, b.z, c.z) * nudge * nudge == (z * nudge * nudge + 1) * weights.total()
}

pub spec fn meets_line(triangle: Triangle, y: Int, z: Int) -> Bool {
  any weights: Weights { is_on_line(weights, triangle, y, z) }
}

// A nudged line never meets a triangle at an edge or a corner, where some weight would be zero.
pub proof fn line_misses_edges(weights: Weights, triangle: Triangle, y: Int, z: Int) {
  require is_on_line(weights, triangle, y, z)
  claim weights.a > 0 and weights.b > 0 and weights.c > 0

  point_on_line_is_enclosed(weights, triangle, y, z)
}

// Returns 1 if the nudged line passes on one side of the edge, and -1 on the other. Returns 0 only
// if the edge is parallel to the line.
fn turn(from: Point, to: Point, y: Int, z: Int) -> Int {
  claim (result > 0) == (nudged_turn(from, to, y, z) > 0)
  claim (result < 0) == (nudged_turn(from, to, y, z) < 0)

  edge = from.to(to)
  area = edge.y * (z - from.z) - edge.z * (y - from.y)
  Int(if area != 0 { area.sign() } else if edge.z != 0 { -edge.z.sign() } else { edge.y.sign() })
}

fn is_crossed(triangle: Triangle, y: Int, z: Int) -> Bool {
  claim result == meets_line(triangle, y, z)

  proof enclosed_means_crossed(triangle, y, z)
  Triangle { a, b, c } = triangle
  turns = [turn(a, b, y, z), turn(b, c, y, z), turn(c, a, y, z)]
  turns.all(each_turn => each_turn > 0) or turns.all(each_turn => each_turn < 0)
}

// Whether this point of the triangle is on the cube's lowest edge along x, short of its far end.
pub spec fn is_on_lowest_edge(weights: Weights, triangle: Triangle, cube: Cube, side: Int) -> Bool {
  is_on_stretch(weights, triangle, cube.y * side, cube.z * side, side, cube.x)
}

// The same, for the line through y and z, and the cell at `index` along it.
spec fn is_on_stretch(
  weights: Weights,
  triangle: Triangle,
  y: Int,
  z: Int,
  side: Int,
  index: Int,
) -> Bool {
  Triangle { a, b, c } = triangle
  total = weights.total()
  weights.is_point()
    and index * side * total <= weights.mix(a.x, b.x, c.x) < (index + 1) * side * total
    and weights.mix(a.y, b.y, c.y) == y * total
    and weights.mix(a.z, b.z, c.z) == z * total
}

// Whether the nudged line through y and z meets the triangle before it gets to x.
pub spec fn crosses_before(triangle: Triangle, x: Int, y: Int, z: Int) -> Bool {
  opaque
  any weights: Weights {
    is_on_line(weights, triangle, y, z) and convex.xs(triangle).above(x).at(weights) < 0
  }
}

// Whether the cube's row crosses the triangle before it gets to that cube.
pub spec fn is_before(triangle: Triangle, cube: Cube, side: Int) -> Bool {
  crosses_before(triangle, cube.x * side, cube.y * side, cube.z * side)
}

// What `crossed_cube` works out. The next three lemmas say what that means.
pub spec fn crossing_x(triangle: Triangle, row_y: Int, row_z: Int, side: Side) -> Int? {
  opaque
  crossing_at(triangle, row_y * side, row_z * side, side)
}

pub proof fn crossing_is_where_line_meets(triangle: Triangle, row_y: Int, row_z: Int, side: Side) {
  claim (crossing_x(triangle, row_y, row_z, side) is not none)
    == meets_line(triangle, row_y * side, row_z * side)

  enclosed_means_crossed(triangle, row_y * side, row_z * side)
}

// A crossing is put in the cube whose lowest edge the triangle cuts.
pub proof fn crossed_cube_is_touched(triangle: Triangle, in_row: Cube, side: Side) {
  claim if crossing_x(triangle, in_row.y, in_row.z, side) is some(x) {
    x.abs() <= space.max_coordinate + 1
      and touches(triangle, Cube { ..in_row, x }, side)
      and any weights: Weights {
        is_on_lowest_edge(weights, triangle, Cube { ..in_row, x }, side)
      }
  }

  if crossing_x(triangle, in_row.y, in_row.z, side) is some(x) {
    weights = unnudged_crossing(triangle, in_row.y * side, in_row.z * side, side, x)
    space.cell_is_in_range(weights, triangle.a.x, triangle.b.x, triangle.c.x, x, side)
  }
}

// So for an untouched cube, it's in an earlier cube just if the nudged line crosses earlier.
pub proof fn crossing_is_on_its_true_side(triangle: Triangle, cube: Cube, side: Side) {
  require not touches(triangle, cube, side)
  claim is_before(triangle, cube, side)
    == (crossing_x(triangle, cube.y, cube.z, side) is some(x) and x < cube.x)

  (y, z) = (cube.y * side, cube.z * side)
  enclosed_means_crossed(triangle, y, z)
  if crossing_x(triangle, cube.y, cube.z, side) is some(x) {
    unnudged = unnudged_crossing(triangle, y, z, side, x)
    prove every weights: Weights {
      if is_on_line(weights, triangle, y, z) {
        (convex.xs(triangle).above(cube.x * side).at(weights) < 0) == (x < cube.x)
      }
    } by {
      nudge_passes_no_cube(weights, unnudged, triangle, cube, side, x)
    }
  }
}

pub proof fn scaling_keeps_crossing(
  triangle: Triangle,
  scaled: Triangle,
  factor: Int,
  cube: Cube,
  side: Side,
  scaled_side: Side,
) {
  require factor > 0, scaled.is_scaled(triangle, factor), scaled_side == side * factor
  claim crossing_x(scaled, cube.y, cube.z, scaled_side)
    == crossing_x(triangle, cube.y, cube.z, side)

  scaling_keeps_cell(triangle, scaled, factor, cube.y * side, cube.z * side, side)
}

// Returns the x of the cube in which a row crosses the triangle, or none if it doesn't. The
// triangle touches that cube, so it doesn't matter just where in the cube the nudged line would
// cross.
pub fn crossed_cube(triangle: Triangle, row_y: Int, row_z: Int, side: Side) -> Int? {
  claim (result is not none) == meets_line(triangle, row_y * side, row_z * side)
  claim result == crossing_x(triangle, row_y, row_z, side)

  y = row_y * side
  z = row_z * side
  proof enclosed_means_crossed(triangle, y, z)
  if not is_crossed(triangle, y, z) { return none }
  normal = triangle.normal()
  scaled_x = normal.dot(triangle.a.vector()) - normal.y * y - normal.z * z
  prove normal.x == areas_about(triangle, y, z).total()
  prove scaled_x == convex.xs(triangle).at(areas_about(triangle, y, z))
  Int(scaled_x.floor_div(normal.x * side))
}
