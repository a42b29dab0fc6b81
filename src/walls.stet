// One row of cubes through an assembly. Only the parts' walls are kept, and the rest is worked out
// when it's needed. So a row through a thousand parts takes little more memory than in one model.
import ./fill { Fill, SpecFill, empty_fill }
import ./rows { Kind, Row }

part proofs/walls

// Neighboring surface cubes of one part, from `start` up to, but not including, `end`.
data Wall {
  start: Int,
  end: Int,
  part: u32,
  follows_inside: Bool,  // the cubes since the previous wall are inside the part
}

// In the order of the parts, and then along the row.
pub type Walls { walls: List<Wall> = [] }

// Cubes that are all alike, from `start` up to, but not including, `end`.
pub data Stretch { start: Int, end: Int, fill: Fill }

// None is empty, and each starts where the one before it ends.
pub spec fn are_end_to_end(stretches: [Stretch]) -> Bool {
  (every stretch in stretches { stretch.start < stretch.end })
    and every at in 1..stretches.size { stretches[at - 1].end == stretches[at].start }
}

pub spec fn stretches_have(stretches: [Stretch], x: Int) -> Bool {
  any stretch in stretches { stretch.start <= x < stretch.end }
}

pub spec fn Walls.fill_of(self, x: Int) -> SpecFill { fill_at(@walls, x) }

pub fn Walls.new() -> Walls {
  claim every x: Int { result.fill_of(x) == empty_fill() }

  Walls {}
}

// Adds the next part, given this row of that part alone.
pub fn Walls.add(edit self, part: u32, row: Row) {
  proved require row.is_finished()
  claim every x: Int {
    @fill_of(x) == (old self).fill_of(x).painted(part, row.kind_of(x))
  }

  proof rows.ends_are_outside(row)
  for at, x in row.surface {
    // The row has been added as far as the previous surface cube.
    invariant is_added(@walls, old @walls, part, row, at)

    spec before = @walls
    if at > 0 and row.surface[at - 1] == x - 1 {
      @walls[@walls.size - 1].end = x + 1
    } else {
      @walls.push(Wall { start: x, end: x + 1, part, follows_inside: row.kind(x - 1) == :inside })
    }

    proof one_more_cube(before, @walls, old @walls, part, row, at)
  }
}

// Cuts the row wherever a wall starts or ends, and then paints the parts over each other. The
// stretches are in order, and all that's beyond them is outside.
pub fn Walls.stretches(self) -> List<Stretch> {
  claim are_end_to_end(result)
  claim every stretch in result {
    every x in stretch.start..stretch.end { @fill_of(x) == stretch.fill.exact() }
  }

  claim every x: Int { stretches_have(result, x) or @fill_of(x) == empty_fill() }

  cuts = @cuts()
  var fills = List.filled(cuts.size, Fill {})
  for at, wall in @walls {
    invariant every i in 0..cuts.size { fills[i].exact() == fill_at(@walls[..at], cuts[i]) }

    if wall.follows_inside {
      paint(edit fills, cuts, @walls[at - 1].end, wall.start, wall.part, :inside)
    }

    paint(edit fills, cuts, wall.start, wall.end, wall.part, :surface)
  }

  var stretches = List<Stretch>()
  for at in 1..cuts.size {
    invariant stretches.size == at - 1

    stretches.push(Stretch { start: cuts[at - 1], end: cuts[at], fill: fills[at - 1] })
  }

  proof cuts_make_stretches(@walls, cuts, stretches)
  stretches
}

fn Walls.cuts(self) -> List<Int> {
  claim are_cuts(result, @walls)

  var cuts = List<Int>()
  for at, wall in @walls {
    invariant every done in @walls[..at] { cuts.has(done.start) and cuts.has(done.end) }

    cuts.push(wall.start)
    cuts.push(wall.end)
  }

  cuts.sort()
  cuts.dedup()
  cuts
}

// Each fill is that of the cubes from its cut to the next.
fn paint(edit fills: [Fill], cuts: [Int], start: Int, end: Int, part: Int, kind: Kind) {
  proved require fills.size == cuts.size, cuts.strictly_sorted((a, b) => a < b)
  claim every at, cut in cuts {
    fills[at].exact() == (old fills)[at].exact().painted(part, kind_between(start, end, kind, cut))
  }

  for at in cuts.partition_point(cut => cut < start)..cuts.partition_point(cut => cut < end) {
    fills[at].paint(part, kind)
  }
}

// Returns the range of the stretches that end after `start` and start before `end`.
pub fn find_between(stretches: [Stretch], start: Int, end: Int) -> (Size, Size) {
  proved require are_end_to_end(stretches)
  claim result.1 <= stretches.size
  claim every at, stretch in stretches {
    (result.0 <= at < result.1) == (start < stretch.end and stretch.start < end)
  }

  proof stretches_are_in_order(stretches)
  (
    stretches.partition_point(stretch => stretch.end <= start),
    stretches.partition_point(stretch => stretch.start < end),
  )
}
