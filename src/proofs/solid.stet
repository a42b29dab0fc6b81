// Why the crossings before a point stay odd or even as it moves through clear space. Along x, it
// passes no crossing. Along y or z, its row sweeps a strip, and gains or loses a crossing at each
// edge that pierces that strip. In a closed model, those edges pair up.
part of solid

// Includes its own faces.
spec data Room { low: SpecVector, high: SpecVector }

spec fn Room.has(self, point: Weights, triangle: Triangle) -> Bool {
  point.is_point()
    and convex.xs(triangle).is_within(point, @low.x, @high.x)
    and convex.ys(triangle).is_within(point, @low.y, @high.y)
    and convex.zs(triangle).is_within(point, @low.z, @high.z)
}

spec fn Room.is_clear_of(self, triangle: Triangle) -> Bool {
  opaque
  every point: Weights { not @has(point, triangle) }
}

// Whether this place is still in the room once it's nudged.
spec fn Room.holds(self, place: SpecVector) -> Bool {
  @low.x <= place.x <= @high.x and @low.y <= place.y < @high.y and @low.z <= place.z < @high.z
}

spec fn is_crossed(triangle: Triangle, place: SpecVector) -> Bool {
  crossing.crosses_before(triangle, place.x, place.y, place.z)
}

spec fn is_odd(triangles: [Triangle], place: SpecVector) -> Bool {
  triangles.count(triangle => is_crossed(triangle, place)) % 2 == 1
}

// A move up along y, or along z.
spec data Move { start: SpecVector, is_along_z: Bool, length: Int }

spec fn Move.end(self) -> SpecVector {
  if @is_along_z {
    SpecVector { ..@start, z: @start.z + @length }
  } else {
    SpecVector { ..@start, y: @start.y + @length }
  }
}

// The strip's axes have the move along y, and are magnified so that the nudge is 1 in both y and z.
spec fn Move.magnified(self, v: SpecVector) -> SpecVector {
  (y, z) = (v.y * nudge, v.z * nudge * nudge)
  if @is_along_z { SpecVector { x: v.x, y: z, z: y } } else { SpecVector { x: v.x, y, z } }
}

spec fn Move.place(self, corner: SpecVector) -> SpecVector {
  SpecVector { x: 0, y: 1, z: 1 }.to(@magnified(@start.to(corner)))
}

spec fn Move.width(self) -> Int { @magnified(@start.to(@end())).y }

spec fn Move.corners(self, triangle: Triangle) -> strip.Corners {
  strip.Corners {
    a: @place(SpecVector.of_point(triangle.a)),
    b: @place(SpecVector.of_point(triangle.b)),
    c: @place(SpecVector.of_point(triangle.c)),
  }
}

spec fn Move.hangs_over(self, edge: Edge) -> Bool {
  opaque
  strip.hangs_over(@place(edge.joint().corner), @magnified(edge.joint().line), @width())
}

proof fn point_is_on_both_lines(move: Move, triangle: Triangle, point: Weights) {
  spec corners = move.corners(triangle)
  claim corners.is_in_band(point, move.width(), move.width())
    == crossing.is_on_line(point, triangle, move.end().y, move.end().z)
  claim corners.xs() == convex.xs(triangle).above(move.end().x)

  Triangle { a, b, c } = triangle
  off_y = point.mix(a.y, b.y, c.y) * nudge - (move.end().y * nudge + 1) * point.total()
  off_z =
    point.mix(a.z, b.z, c.z) * nudge * nudge - (move.end().z * nudge * nudge + 1) * point.total()

  // The strip's two axes say how far the point is from the nudged line, in one order or the other.
  prove corners.ys().above(move.width()).at(point) == if move.is_along_z { off_z } else { off_y }
  prove corners.zs().at(point) == if move.is_along_z { off_y } else { off_z }
}

proof fn ray_is_nudged_line(move: Move, triangle: Triangle) {
  claim move.corners(triangle).hit_ray(move.width()) == is_crossed(triangle, move.end())
  claim move.corners(triangle).edges_miss_line(move.width())

  (corners, width, end) = (move.corners(triangle), move.width(), move.end())
  prove every point: Weights {
    if corners.is_in_band(point, width, width) {
      point.a > 0
        and point.b > 0
        and point.c > 0
        and (corners.xs().at(point) >= 0 or is_crossed(triangle, end))
    }
  } by {
    point_is_on_both_lines(move, triangle, point)
    crossing.line_misses_edges(point, triangle, end.y, end.z)
  }

  prove every point: Weights {
    if crossing.is_on_line(point, triangle, end.y, end.z)
        and convex.xs(triangle).above(end.x).at(point) < 0 {
      corners.hit_ray(width)
    }
  }
}

proof fn starts_are_by_the_move(move: Move, triangle: Triangle, point: Weights) {
  require move.corners(triangle).is_in_band(point, 0, move.width())
  claim convex.ys(triangle).is_within(point, move.start.y, move.end().y + 1)
  claim convex.zs(triangle).is_within(point, move.start.z, move.end().z + 1)

  corners = move.corners(triangle)
  (ys, zs) = if move.is_along_z {
    (corners.zs(), corners.ys())
  } else {
    (corners.ys(), corners.zs())
  }

  nudge_is_within_a_step(point, convex.ys(triangle), ys, nudge, move.start.y, move.end().y)
  nudge_is_within_a_step(point, convex.zs(triangle), zs, nudge * nudge, move.start.z, move.end().z)
}

proof fn nudge_is_within_a_step(
  point: Weights,
  plain: Heights,
  magnified: Heights,
  zoom: Int,
  low: Int,
  high: Int,
) {
  require point.is_point(), zoom > 0, magnified.is_within(point, 0, (high - low) * zoom)
  require magnified
    == Heights { a: plain.a * zoom, b: plain.b * zoom, c: plain.c * zoom }.above(low * zoom + 1)
  claim plain.is_within(point, low, high + 1)

  prove plain.below(low).at(point) * zoom <= 0
  prove plain.above(high).at(point) * zoom <= point.total()
}

proof fn starts_are_in_room(move: Move, room: Room, triangle: Triangle, point: Weights) {
  require room.holds(move.start), room.holds(move.end())
  require move.corners(triangle).is_in_band(point, 0, move.width()),
    move.corners(triangle).xs().at(point) == 0
  claim room.has(point, triangle)

  (start, end) = (move.start, move.end())
  starts_are_by_the_move(move, triangle, point)
  widening_keeps(point, convex.xs(triangle), start.x, start.x, room.low.x, room.high.x)
  widening_keeps(point, convex.ys(triangle), start.y, end.y + 1, room.low.y, room.high.y)
  widening_keeps(point, convex.zs(triangle), start.z, end.z + 1, room.low.z, room.high.z)
}

proof fn widening_keeps(
  point: Weights,
  corners: Heights,
  low: Int,
  high: Int,
  lower: Int,
  higher: Int,
) {
  require point.is_point(), corners.is_within(point, low, high), lower <= low, high <= higher
  claim corners.is_within(point, lower, higher)
}

spec fn Move.hanging_ends(self, triangle: Triangle) -> Int {
  closed.edges_of(triangle).count(edge => @hangs_over(edge))
}

proof fn crossing_changes_at_edges(move: Move, room: Room, triangle: Triangle) {
  require move.length > 0,
    room.holds(move.start),
    room.holds(move.end()),
    room.is_clear_of(triangle)
  claim (is_crossed(triangle, move.start) != is_crossed(triangle, move.end()))
    == (move.hanging_ends(triangle) % 2 == 1)

  (corners, width) = (move.corners(triangle), move.width())
  ray_is_nudged_line(move, triangle)
  ray_is_nudged_line(Move { ..move, length: 0 }, triangle)
  prove every point: Weights {
    if corners.is_in_band(point, 0, width) { corners.xs().at(point) != 0 }
  } by {
    starts_are_in_room(move, room, triangle, point)
  }

  strip.rays_differ_by_hanging_ends(corners, width)
  both_count_the_same_ends(move, triangle)
}

proof fn both_count_the_same_ends(move: Move, triangle: Triangle) {
  claim move.corners(triangle).hanging_ends(move.width()) == move.hanging_ends(triangle)

  count_by_edges(triangle, edge => move.hangs_over(edge))
  both_count_an_edge(move, triangle.a, triangle.b)
  both_count_an_edge(move, triangle.b, triangle.c)
  both_count_an_edge(move, triangle.c, triangle.a)
}

spec fn chosen_ends(from: space.Point, to: space.Point, is_chosen: fn(Edge) -> Bool) -> Int {
  Int(is_chosen(Edge { from, to })) + Int(is_chosen(Edge { from: to, to: from }))
}

proof fn count_by_edges(triangle: Triangle, is_chosen: fn(Edge) -> Bool) {
  claim closed.edges_of(triangle).count(is_chosen)
    == chosen_ends(triangle.a, triangle.b, is_chosen)
      + chosen_ends(triangle.b, triangle.c, is_chosen)
      + chosen_ends(triangle.c, triangle.a, is_chosen)
}

proof fn both_count_an_edge(move: Move, from: space.Point, to: space.Point) {
  spec p = move.place(SpecVector.of_point(from))
  spec q = move.place(SpecVector.of_point(to))
  claim strip.hanging_ends(p, q, move.width())
    == chosen_ends(from, to, edge => move.hangs_over(edge))
}

proof fn partner_hangs_too(move: Move, edge: Edge, partner: Edge) {
  require partner.starts_at(edge.joint())
  claim move.hangs_over(partner) == move.hangs_over(edge)

  corner = move.place(edge.joint().corner)
  (u, v) = (move.magnified(edge.joint().line), move.magnified(partner.joint().line))
  magnified_are_parallel(move, partner.joint().line, edge.joint().line)
  if move.hangs_over(edge) { strip.only_the_line_matters(corner, u, v, move.width()) }
  if move.hangs_over(partner) { strip.only_the_line_matters(corner, v, u, move.width()) }
}

proof fn magnified_are_parallel(move: Move, one: SpecVector, other: SpecVector) {
  spec u = move.magnified(one)
  spec v = move.magnified(other)

  require closed.are_parallel(one, other)

  claim (u.z == 0) == (v.z == 0), u.x * v.z == v.x * u.z, u.y * v.z == v.y * u.z
}

proof fn changes_add_up(move: Move, room: Room, triangles: [Triangle]) {
  require move.length > 0, room.holds(move.start), room.holds(move.end())
  require every triangle in triangles { room.is_clear_of(triangle) }
  claim (is_odd(triangles, move.start) != is_odd(triangles, move.end()))
    == (triangles.sum(triangle => move.hanging_ends(triangle)) % 2 == 1)

  if triangles.size > 0 {
    changes_add_up(move, room, triangles[1..])
    crossing_changes_at_edges(move, room, triangles[0])
  }
}

proof fn moving_across_rows(move: Move, room: Room, triangles: [Triangle]) {
  require move.length >= 0, room.holds(move.start), room.holds(move.end())
  require is_closed(triangles), every triangle in triangles { room.is_clear_of(triangle) }
  claim is_odd(triangles, move.start) == is_odd(triangles, move.end())

  if move.length == 0 { return }
  changes_add_up(move, room, triangles)
  prove every edge: Edge {
    every partner: Edge {
      if partner.starts_at(edge.joint()) { move.hangs_over(partner) == move.hangs_over(edge) }
    }
  } by {
    partner_hangs_too(move, edge, partner)
  }

  closed.chosen_ends_pair_up(triangles, edge => move.hangs_over(edge))
}

proof fn moving_along_row(place: SpecVector, room: Room, triangle: Triangle) {
  require room.holds(place), room.is_clear_of(triangle)
  claim is_crossed(triangle, place) == is_crossed(triangle, SpecVector { ..place, x: room.low.x })

  xs = convex.xs(triangle)
  prove every point: Weights {
    if crossing.is_on_line(point, triangle, place.y, place.z) {
      (xs.above(place.x).at(point) < 0) == (xs.above(room.low.x).at(point) < 0)
    }
  } by {
    crossing_is_outside_room(place, room, triangle, point)
  }
}

proof fn crossing_is_outside_room(
  place: SpecVector,
  room: Room,
  triangle: Triangle,
  point: Weights,
) {
  spec xs = convex.xs(triangle)

  require room.holds(place),
    not room.has(point, triangle),
    crossing.is_on_line(point, triangle, place.y, place.z)

  claim (xs.above(place.x).at(point) < 0) == (xs.above(room.low.x).at(point) < 0)

  widening_keeps(point, convex.ys(triangle), place.y, place.y + 1, room.low.y, room.high.y)
  widening_keeps(point, convex.zs(triangle), place.z, place.z + 1, room.low.z, room.high.z)
  if xs.is_within(point, room.low.x, place.x) {
    widening_keeps(point, xs, room.low.x, place.x, room.low.x, room.high.x)
  }
}

proof fn clear_room_is_all_alike(triangles: [Triangle], room: Room, place: SpecVector) {
  require is_closed(triangles),
    room.holds(place),
    every triangle in triangles { room.is_clear_of(triangle) }
  claim is_odd(triangles, place) == is_odd(triangles, room.low)

  along_y = Move { start: room.low, is_along_z: false, length: place.y - room.low.y }
  along_z = Move { start: along_y.end(), is_along_z: true, length: place.z - room.low.z }

  // Go from the lowest corner to the place along y, then z, then x.
  moving_across_rows(along_y, room, triangles)
  moving_across_rows(along_z, room, triangles)
  prove every triangle in triangles {
    is_crossed(triangle, place) == is_crossed(triangle, along_z.end())
  } by {
    moving_along_row(place, room, triangle)
  }
}

spec fn lowest_corner(cube: Cube, side: Int) -> SpecVector {
  SpecVector { x: cube.x, y: cube.y, z: cube.z }.times(side)
}

// From the first cube's lowest corner to the last one's highest.
spec fn room_of(first: Cube, last: Cube, side: Int) -> Room {
  Room {
    low: lowest_corner(first, side),
    high: SpecVector { x: last.x + 1, y: last.y + 1, z: last.z + 1 }.times(side),
  }
}

proof fn untouched_cubes_are_alike(
  triangles: [Triangle],
  first: Cube,
  last: Cube,
  side: Int,
  place: SpecVector,
) {
  require is_closed(triangles),
    first == last or is_next(first, last),
    room_of(first, last, side).holds(place)
  require not is_touched(triangles, first, side), not is_touched(triangles, last, side)
  claim is_odd(triangles, place) == is_odd(triangles, lowest_corner(first, side))

  clear_room_is_all_alike(triangles, room_of(first, last, side), place)
}

proof fn far_space_is_empty(triangle: Triangle, room: Room, end: SpecVector) {
  require room.low.x > space.max_coordinate, end.y > space.max_coordinate
  claim room.is_clear_of(triangle), not is_crossed(triangle, end)
  claim is_crossed(triangle, room.low) == crossing.meets_line(triangle, room.low.y, room.low.z)
}
