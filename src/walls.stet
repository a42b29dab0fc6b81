// One row of cubes through an assembly. Only the parts' walls are kept, and the rest is worked out
// when it's needed. So a row through a thousand parts takes little more memory than in one model.
import ./fill { Fill }
import ./rows { Kind, Row }

// Neighboring surface cubes of one part, from `start` up to, but not including, `end`.
data Wall {
  start: Int,
  end: Int,
  part: u32,
  follows_inside: Bool,  // the cubes since the previous wall are inside the part
}

// In the order of the parts, and then along the row.
pub type Walls { walls: List<Wall> = [] }

// Cubes that are all alike, from `start` up to, but not including, `end`.
pub data Stretch { start: Int, end: Int, fill: Fill }

pub fn Walls.new() -> Walls { Walls {} }

// Adds the next part, given this row of that part alone.
pub fn Walls.add(edit self, part: u32, row: Row) {
  for at, x in row.surface {
    if at > 0 and row.surface[at - 1] == x - 1 {
      @walls[@walls.size - 1].end = x + 1
    } else {
      @walls.push(Wall { start: x, end: x + 1, part, follows_inside: row.kind(x - 1) == :inside })
    }
  }
}

// Cuts the row wherever a wall starts or ends, and then paints the parts over each other. The
// stretches are in order, and all that's beyond them is outside.
pub fn Walls.stretches(self) -> List<Stretch> {
  cuts = @cuts()
  var fills = List.filled(cuts.size, Fill {})
  for at, wall in @walls {
    if wall.follows_inside {
      paint(edit fills, cuts, @walls[at - 1].end, wall.start, wall.part, :inside)
    }

    paint(edit fills, cuts, wall.start, wall.end, wall.part, :surface)
  }

  var stretches = List<Stretch>()
  for at in 1..cuts.size {
    stretches.push(Stretch { start: cuts[at - 1], end: cuts[at], fill: fills[at - 1] })
  }

  stretches
}

fn Walls.cuts(self) -> List<Int> {
  var cuts = List<Int>()
  for wall in @walls {
    cuts.push(wall.start)
    cuts.push(wall.end)
  }

  cuts.sort()
  cuts.dedup()
  cuts
}

// Each fill is that of the cubes from its cut to the next.
fn paint(edit fills: [Fill], cuts: [Int], start: Int, end: Int, part: Int, kind: Kind) {
  for at in cuts.partition_point(cut => cut < start)..cuts.partition_point(cut => cut < end) {
    fills[at].paint(part, kind)
  }
}
