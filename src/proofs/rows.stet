// Why the rows hold each touched cube, and each crossing just once.
part of rows

// Whether the patch crosses the cube's row before it, in one of these cubes.
spec fn crosses_among(cubes: [Cube], patch: Patch, cube: Cube) -> Bool {
  any other in cubes { crosses_in(other, patch, cube) }
}

spec fn crosses_in(other: Cube, patch: Patch, cube: Cube) -> Bool {
  other.y == cube.y
    and other.z == cube.z
    and other.x < cube.x
    and crossing.crossing_x(patch.triangle, cube.y, cube.z, patch.side) == other.x
}

proof fn patch_has_its_crossings(patch: Patch, cube: Cube) {
  require not patch.cubes.has(cube)
  claim crosses_among(patch.cubes, patch, cube)
    == crossing.is_before(patch.triangle, cube, patch.side)

  crossing.crossed_cube_is_touched(patch.triangle, cube, patch.side)
  crossing.crossing_is_on_its_true_side(patch.triangle, cube, patch.side)
  if crossing.crossing_x(patch.triangle, cube.y, cube.z, patch.side) is some(x) {
    prove patch.cubes.has(Cube { ..cube, x })
  }
}

pub proof fn ends_are_outside(row: Row) {
  require row.is_finished()
  claim every x: Int {
    if row.kind_of(x) == :inside {
      row.surface.size > 0 and row.surface[0] < x < row.surface[row.surface.size - 1]
    }
  }
}

pub proof fn gap_is_all_alike(row: Row, at: Int) {
  require row.is_finished(), 0 < at < row.surface.size
  claim every x in row.surface[at - 1] + 1..row.surface[at] {
    row.kind_of(x) != :surface and row.kind_of(x) == row.kind_of(row.surface[at] - 1)
  }
}

spec fn run_symbol(runs: [Run], x: Int) -> u8 {
  if runs_have(runs, x) { 'o' } else { '.' }
}

proof fn runs_unroll(runs: [Run]) {
  spec xs = unrolled(runs)

  require are_apart(runs)

  claim xs.strictly_sorted((a, b) => a < b), xs.size == runs.sum(run => run.end - run.start)
  claim every x in xs { runs_have(runs, x) }
  claim every x: Int {
    if runs_have(runs, x) { xs.has(x) }
  }

  if runs.last() is some(last) {
    earlier = runs[..runs.size - 1]
    runs_unroll(earlier)
    prove every x in last.start..last.end { unrolled(runs).has(x) } by {
      prove unrolled(runs)[unrolled(earlier).size + x - last.start] == x
    }
  }
}

proof fn runs_list_inside(row: Row, runs: [Run]) {
  require are_apart(runs), every x: Int { runs_have(runs, x) == (row.kind_of(x) == :inside) }
  claim unrolled(runs) == row.xs(:inside)
  claim runs.sum(run => run.end - run.start) == row.xs(:inside).size

  runs_unroll(runs)
  same_members_sorted(unrolled(runs), row.xs(:inside), (a, b) => a < b)
}

pub proof fn surface_is_listed(row: Row) {
  require row.is_finished()
  claim row.surface == row.xs(:surface)

  same_members_sorted(row.surface, row.xs(:surface), (a, b) => a < b)
}

proof fn rows_share_no_cubes(rows: Rows, count: Int, kind: Kind) {
  spec cubes = rows.first_cubes(count, kind)

  require 0 <= count <= rows.touched.size

  claim has_no_repeats(cubes)
  claim every cube: Cube {
    cubes.has(cube)
      == (rows.kind_of(cube) == kind
        and any at in 0..count { rows.touched.entry_list()[at].key == (cube.y, cube.z) })
  }

  if count > 0 { rows_share_no_cubes(rows, count - 1, kind) }
}

// An inside cube lies between two surface cubes of its row.
pub spec fn Rows.ends_around(self, cube: Cube) -> (Cube, Cube) {
  opaque

  require @kind_of(cube) != :outside
  claim @kind_of(result.0) == :surface, @kind_of(result.1) == :surface
  claim space.Block { first: result.0, last: result.1 }.has(cube)

  row = @touched[(cube.y, cube.z)]
  proof ends_are_outside(row)
  (Cube { ..cube, x: row.surface[0] }, Cube { ..cube, x: row.surface[row.surface.size - 1] })
}

spec fn ints_where(start: Int, end: Int, is_wanted: fn(Int) -> Bool) -> [Int] {
  opaque

  decreases max(end - start, 0)
  claim result.strictly_sorted((a, b) => a < b),
    every x in result { start <= x < end and is_wanted(x) }
  claim every x in start..end {
    if is_wanted(x) { result.has(x) }
  }

  if end <= start { return [] }
  earlier = ints_where(start, end - 1, is_wanted)
  if is_wanted(end - 1) { earlier + [end - 1] } else { earlier }
}

// A proof's numbers have no limit, and a cube's do.
spec fn moved_to(cube: Cube, x: Int) -> Cube {
  if Int.min_value() <= x <= Int.max_value() { Cube { ..cube, x } } else { cube }
}

proof fn rows_add_up(rows: Rows, count: Int, kind: Kind) {
  require 0 <= count <= rows.touched.size
  claim rows.count_in(rows.touched.keys()[..count], kind) == rows.first_cubes(count, kind).size

  if count > 0 { rows_add_up(rows, count - 1, kind) }
}
