// Why the walls keep each part's row, and the stretches are what painting those comes to.
part of walls

spec fn kind_between(start: Int, end: Int, kind: Kind, x: Int) -> Kind {
  if start <= x < end { kind } else { :outside }
}

spec fn fill_at(walls: [Wall], x: Int) -> SpecFill {
  wall = walls.last() else return empty_fill()
  earlier = walls[..walls.size - 1]
  start = if wall.follows_inside and earlier.size > 0 {
    earlier[earlier.size - 1].end
  } else {
    wall.start
  }

  fill_at(earlier, x)
    .painted(wall.part, kind_between(start, wall.start, :inside, x))
    .painted(wall.part, kind_between(wall.start, wall.end, :surface, x))
}

// The walls have gained the row, up to the last of its first `count` surface cubes.
spec fn is_added(walls: [Wall], first: [Wall], part: u32, row: Row, count: Int) -> Bool {
  opaque
  if count <= 0 or count > row.surface.size { return walls == first }
  last = walls.last() else return false
  last.part == part
    and last.start < last.end
    and last.end == row.surface[count - 1] + 1
    and every x: Int {
      fill_at(walls, x)
        == fill_at(first, x).painted(part, if x < last.end { row.kind_of(x) } else { :outside })
    }
}

proof fn one_more_cube(before: [Wall], after: [Wall], first: [Wall], part: u32, row: Row, at: Int) {
  require row.is_finished(), 0 <= at < row.surface.size, is_added(before, first, part, row, at)
  require after.size > 0

  spec x = row.surface[at]
  spec last = after[after.size - 1]
  spec earlier = after[..after.size - 1]

  require last.end == x + 1
  require if at > 0 and row.surface[at - 1] == x - 1 {
    before == earlier + [Wall { ..last, end: x }]
  } else {
    before == earlier
      and last.start == x
      and last.part == part
      and last.follows_inside == (row.kind_of(x - 1) == :inside)
  }

  claim is_added(after, first, part, row, at + 1)

  rows.ends_are_outside(row)
  if at > 0 { rows.gap_is_all_alike(row, at) }
  prove row.kind_of(x) == :surface
  prove every other: Int {
    fill_at(after, other)
      == fill_at(first, other).painted(part, if other <= x { row.kind_of(other) } else { :outside })
  } by {
    prove fill_at(before, other) == fill_at(first, other).painted(
      part,
      if at > 0 and other <= row.surface[at - 1] { row.kind_of(other) } else { :outside },
    )
  }
}

spec fn are_cuts(cuts: [Int], walls: [Wall]) -> Bool {
  cuts.strictly_sorted((a, b) => a < b)
    and every wall in walls { cuts.has(wall.start) and cuts.has(wall.end) }
}

proof fn fill_only_changes_at_walls(walls: [Wall], from: Int, x: Int) {
  require from <= x,
    every wall in walls { not (from < wall.start <= x) and not (from < wall.end <= x) }
  claim fill_at(walls, x) == fill_at(walls, from)

  if walls.size > 0 { fill_only_changes_at_walls(walls[..walls.size - 1], from, x) }
}

proof fn empty_beyond_walls(walls: [Wall], x: Int) {
  require (every wall in walls { x < wall.start and x < wall.end })
    or every wall in walls { wall.start <= x and wall.end <= x }
  claim fill_at(walls, x) == empty_fill()

  if walls.size > 0 { empty_beyond_walls(walls[..walls.size - 1], x) }
}

proof fn stretches_are_in_order(stretches: [Stretch]) {
  require are_end_to_end(stretches)
  claim every at, stretch in stretches {
    every earlier in 0..at { stretches[earlier].end <= stretch.start }
  }

  if stretches.size > 0 { stretches_are_in_order(stretches[..stretches.size - 1]) }
}

proof fn line_has_no_gaps(stretches: [Stretch], x: Int) {
  require are_end_to_end(stretches),
    stretches.size > 0,
    stretches[0].start <= x < stretches[stretches.size - 1].end
  claim stretches_have(stretches, x)

  if x < stretches[stretches.size - 1].start {
    line_has_no_gaps(stretches[..stretches.size - 1], x)
  }
}

proof fn cuts_make_stretches(walls: [Wall], cuts: [Int], stretches: [Stretch]) {
  require are_cuts(cuts, walls), stretches.size == max(cuts.size - 1, 0)
  require every at, stretch in stretches {
    stretch.start == cuts[at]
      and stretch.end == cuts[at + 1]
      and stretch.fill.exact() == fill_at(walls, cuts[at])
  }

  claim are_end_to_end(stretches)
  claim every stretch in stretches {
    every x in stretch.start..stretch.end { fill_at(walls, x) == stretch.fill.exact() }
  } by {
    fill_only_changes_at_walls(walls, stretch.start, x)
  }

  claim every x: Int {
    stretches_have(stretches, x) or fill_at(walls, x) == empty_fill()
  } by {
    if cuts.size > 0 and cuts[0] <= x < cuts[cuts.size - 1] {
      line_has_no_gaps(stretches, x)
    } else {
      empty_beyond_walls(walls, x)
    }
  }
}
