// What a cube's kind truly is, from the triangles alone. The claims compare the program's answers
// with this.
import ./closed { Edge, is_closed }
import ./convex { Heights, SpecVector }
import ./crossing { nudge }
import ./patch
import ./rows { Kind }
import ./space { Block, Cube, Triangle, Weights, parent_of, touches }
import ./strip

part proofs/solid

pub spec fn is_touched(triangles: [Triangle], cube: Cube, side: Int) -> Bool {
  any triangle in triangles { touches(triangle, cube, side) }
}

pub spec fn true_kind(triangles: [Triangle], cube: Cube, side: Int) -> Kind {
  opaque
  if is_touched(triangles, cube, side) { return :surface }
  crossings = triangles.count(triangle => crossing.is_before(triangle, cube, side))
  if crossings % 2 == 1 { :inside } else { :outside }
}

// Whether the second cube is one further along x, y or z, so that they share a face.
pub spec fn is_next(cube: Cube, next: Cube) -> Bool {
  (x, y, z) = (next.x - cube.x, next.y - cube.y, next.z - cube.z)
  (x, y, z) == (1, 0, 0) or (x, y, z) == (0, 1, 0) or (x, y, z) == (0, 0, 1)
}

// Inside and outside never meet without a surface cube between them. A row that flipped by mistake
// would break this, since it would differ from the row beside it.
pub proof fn inside_never_meets_outside(triangles: [Triangle], cube: Cube, next: Cube, side: Int) {
  require side > 0, is_closed(triangles), is_next(cube, next)
  require true_kind(triangles, cube, side) != :surface, true_kind(triangles, next, side) != :surface
  claim true_kind(triangles, cube, side) == true_kind(triangles, next, side)

  untouched_cubes_are_alike(triangles, cube, next, side, lowest_corner(next, side))
}

// All eight children of an inside cube are inside, and those of an outside cube are outside.
pub proof fn children_keep_their_kind(triangles: [Triangle], child: Cube, side: Int) {
  spec whole = true_kind(triangles, parent_of(child), 2 * side)

  require side > 0, is_closed(triangles)

  claim whole == :surface or true_kind(triangles, child, side) == whole

  parent = parent_of(child)
  if is_touched(triangles, parent, 2 * side) { return }
  prove every triangle in triangles { not touches(triangle, child, side) } by {
    patch.parent_is_touched(triangle, child, side)
  }

  untouched_cubes_are_alike(triangles, parent, parent, 2 * side, lowest_corner(child, side))
}

// Every row leaves a closed model as often as it enters.
pub proof fn rows_end_outside(triangles: [Triangle], y: Int, z: Int) {
  require is_closed(triangles)
  claim triangles.count(triangle => crossing.meets_line(triangle, y, z)) % 2 == 0

  // Past all the coordinates in x, the row is free to move past them all in y, where it meets
  // nothing.
  far = space.max_coordinate + 1
  (start, end) = (SpecVector { x: far, y, z }, SpecVector { x: far, y: max(y, far), z })
  room = Room { low: start, high: SpecVector { x: far, y: end.y + 1, z: z + 1 } }
  prove every triangle in triangles {
    room.is_clear_of(triangle)
      and not is_crossed(triangle, end)
      and is_crossed(triangle, start) == crossing.meets_line(triangle, y, z)
  } by {
    far_space_is_empty(triangle, room, end)
  }

  clear_room_is_all_alike(triangles, room, end)
}

// A block that holds a closed model's surface holds its inside too, since an inside cube has a
// crossing on each side of it.
pub proof fn block_holds_inside(triangles: [Triangle], block: Block, cube: Cube, side: space.Side) {
  require is_closed(triangles)
  require every other: Cube { block.has(other) or not is_touched(triangles, other, side) }
  claim block.has(cube) or true_kind(triangles, cube, side) == :outside

  if block.has(cube) or true_kind(triangles, cube, side) == :outside { return }
  (y, z) = (cube.y * side, cube.z * side)
  prove every triangle in triangles {
    crossing.is_before(triangle, cube, side)
      == (crossing.meets_line(triangle, y, z) and cube.x > block.last.x)
  } by {
    crossing.crossing_is_where_line_meets(triangle, cube.y, cube.z, side)
    crossing.crossed_cube_is_touched(triangle, cube, side)
    crossing.crossing_is_on_its_true_side(triangle, cube, side)
  }

  rows_end_outside(triangles, y, z)
}

pub spec fn is_scaled(scaled: [Triangle], triangles: [Triangle], factor: Int) -> Bool {
  factor > 0
    and scaled.size == triangles.size
    and every at, triangle in triangles { scaled[at].is_scaled(triangle, factor) }
}

pub proof fn scaling_keeps_kind(
  triangles: [Triangle],
  scaled: [Triangle],
  factor: Int,
  cube: Cube,
  side: space.Side,
  scaled_side: space.Side,
) {
  require is_scaled(scaled, triangles, factor), scaled_side == side * factor
  claim true_kind(scaled, cube, scaled_side) == true_kind(triangles, cube, side)

  prove every at in 0..scaled.size {
    touches(scaled[at], cube, scaled_side) == touches(triangles[at], cube, side)
  } by {
    space.scaling_keeps_touching(triangles[at], scaled[at], factor, cube, side)
  }

  if is_touched(triangles, cube, side) { return }
  prove every at in 0..scaled.size {
    crossing.is_before(scaled[at], cube, scaled_side)
      == crossing.is_before(triangles[at], cube, side)
  } by {
    // Both are crossed in the same cube, which is on the true side of this one.
    crossing.scaling_keeps_crossing(triangles[at], scaled[at], factor, cube, side, scaled_side)
    crossing.crossing_is_on_its_true_side(triangles[at], cube, side)
    crossing.crossing_is_on_its_true_side(scaled[at], cube, scaled_side)
  }
}
