// Sorts all of space into inside, outside and surface cubes. Only the surface cubes and the
// crossings are stored, so memory follows the model's area and not its volume.
import ./crossing
import ./patch { Patch }
import ./space { Cube, Side, Triangle, has_no_repeats }

part proofs/rows

// A row with fewer surface cubes than this may keep its repeats until it's finished.
const min_size_to_tidy = 8

pub table Kind | symbol: u8 {
  outside      | '.'
  inside       | 'o'
  surface      | '#'
}

// The cubes of a row from `start` up to, but not including, `end`.
pub data Run { start: Int, end: Int }

pub spec fn runs_have(runs: [Run], x: Int) -> Bool {
  any run in runs { run.start <= x < run.end }
}

pub spec fn unrolled(runs: [Run]) -> [Int] { runs.flat_map(run => range_list(run.start, run.end)) }

// The runs are in order, none is empty, and no two overlap.
pub spec fn are_apart(runs: [Run]) -> Bool {
  every at, run in runs {
    run.start < run.end and every earlier in 0..at { runs[earlier].end <= run.start }
  }
}

// Both lists hold the x of cubes, in order. A cube is in `crossings` once for each crossing in it.
pub type Row {
  pub readonly surface: List<Int> = [],
  crossings: List<Int> = [],
  tidy_size: Size = 0,  // the size of `surface` when its repeats were last dropped
}
  claim every x in @crossings { @surface.has(x) }

// Rows are found by their y and z. A row that the surface doesn't touch is all outside, and isn't
// here.
pub type Rows { pub readonly touched: Map<(Int, Int), Row> }
  claim every _, row in @touched { row.is_finished() }

spec fn Row.is_in_order(self) -> Bool {
  @surface.strictly_sorted((a, b) => a < b) and @crossings.is_sorted()
}

pub spec fn Row.is_finished(self) -> Bool { @is_in_order() and @crossings.size % 2 == 0 }

pub spec fn Row.kind_of(self, x: Int) -> Kind { kind_by(@surface.has(x), @crossings_before(x)) }

// The x of every cube of this kind in the row, in order.
pub spec fn Row.xs(self, kind: Kind) -> [Int] {
  opaque

  claim result.strictly_sorted((a, b) => a < b)
  claim every x in result { Int.min_value() <= x <= Int.max_value() }
  claim every x: Int { result.has(x) == (@kind_of(x) == kind) }

  ints_where(Int.min_value(), Int.max_value() + 1, x => @kind_of(x) == kind)
}

spec fn Row.crossings_before(self, x: Int) -> Int { @crossings.count(other => other < x) }

// An untouched cube is inside just when the crossings before it are odd.
pub spec fn kind_by(is_touched: Bool, crossings_before: Int) -> Kind {
  if is_touched { :surface } else if crossings_before % 2 == 1 { :inside } else { :outside }
}

fn Row.put_in_order(edit self) {
  claim @is_in_order(), @crossings.size == old @crossings.size
  claim every x: Int { @surface.has(x) == (old @surface).has(x) }
  claim every x: Int { @crossings_before(x) == (old self).crossings_before(x) }

  @tidy_surface()
  @crossings.sort()
}

fn Row.tidy_surface(edit self) {
  claim @surface.strictly_sorted((a, b) => a < b), @crossings == old @crossings
  claim every x: Int { @surface.has(x) == (old @surface).has(x) }

  @surface.sort()
  @surface.dedup()
  @tidy_size = @surface.size
}

// Thousands of thin triangles may touch one cube, so repeats are dropped whenever the row doubles.
fn Row.add_surface(edit self, x: Int) {
  claim @crossings == old @crossings
  claim every other: Int {
    @surface.has(other) == ((old @surface).has(other) or other == x)
  }

  @surface.push(x)
  if @surface.size >= max(2 * @tidy_size, min_size_to_tidy) { @tidy_surface() }
}

pub fn Row.kind(self, x: Int) -> Kind {
  proved require @is_in_order()
  claim result == @kind_of(x)

  if @surface.get(@surface.partition_point(other => other < x)) == x { return :surface }
  crossings_before = @crossings.partition_point(other => other < x)
  if crossings_before % 2 == 1 { :inside } else { :outside }
}

// Crossings are only in surface cubes, so each gap between those is all inside or all outside.
pub fn Row.inside_runs(self) -> List<Run> {
  proved require @is_finished()
  claim are_apart(result), every x: Int { runs_have(result, x) == (@kind_of(x) == :inside) }
  claim unrolled(result) == @xs(:inside)
  claim result.sum(run => run.end - run.start) == @xs(:inside).size

  var runs = List<Run>()
  for at in 1..@surface.size {
    invariant are_apart(runs),
      every run in runs { @surface.size > 0 and run.end <= @surface[at - 1] }
    invariant every x: Int {
      runs_have(runs, x) == (@kind_of(x) == :inside and x < @surface[at - 1])
    }

    gap = Run { start: @surface[at - 1] + 1, end: @surface[at] }
    if gap.start < gap.end and @kind(gap.start) == :inside { runs.push(gap) }
  }

  proof runs_list_inside(self, runs)
  runs
}

spec fn is_marked(touched: Map<(Int, Int), Row>, cube: Cube) -> Bool {
  touched.get((cube.y, cube.z)) is some(row) and row.surface.has(cube.x)
}

spec fn count_before(touched: Map<(Int, Int), Row>, cube: Cube) -> Int {
  if touched.get((cube.y, cube.z)) is some(row) { row.crossings_before(cube.x) } else { 0 }
}

fn mark(edit touched: Map<(Int, Int), Row>, patch: Patch) {
  claim every cube: Cube {
    is_marked(touched, cube) == (is_marked(old touched, cube) or patch.cubes.has(cube))
  }

  claim every cube: Cube {
    if not patch.cubes.has(cube) {
      count_before(touched, cube)
        == count_before(old touched, cube)
          + Int(crossing.is_before(patch.triangle, cube, patch.side))
    }
  }

  for at, cube in patch.cubes {
    invariant every other: Cube {
      count_before(touched, other)
        == count_before(old touched, other) + Int(crosses_among(patch.cubes[..at], patch, other))
    }

    mark_cube(edit touched, patch, cube)
  }

  prove every cube: Cube {
    if not patch.cubes.has(cube) {
      crosses_among(patch.cubes, patch, cube)
        == crossing.is_before(patch.triangle, cube, patch.side)
    }
  } by {
    patch_has_its_crossings(patch, cube)
  }
}

fn mark_cube(edit touched: Map<(Int, Int), Row>, patch: Patch, cube: Cube) {
  claim every other: Cube {
    is_marked(touched, other) == (is_marked(old touched, other) or other == cube)
  }

  claim every other: Cube {
    count_before(touched, other)
      == count_before(old touched, other) + Int(crosses_in(cube, patch, other))
  }

  edit row = touched.get_or_insert((cube.y, cube.z), Row {})
  row.add_surface(cube.x)
  if crossing.crossed_cube(patch.triangle, cube.y, cube.z, patch.side) == cube.x {
    row.crossings.push(cube.x)
  }
}

pub spec fn Rows.is_made_of(self, triangles: [Triangle], side: Side) -> Bool {
  every cube: Cube {
    @kind_of(cube) == kind_by(
      triangles.any(triangle => space.touches(triangle, cube, side)),
      triangles.count(triangle => crossing.is_before(triangle, cube, side)),
    )
  }
}

// The triangles have to be those of a closed model.
pub fn Rows.new(triangles: [Triangle], side: Side) -> Rows {
  claim result.is_made_of(triangles, side)

  // Thin triangles share most of their cubes, so all the patches together may be many times the
  // size of the surface. Only one is held at a time.
  var touched = Map<(Int, Int), Row>()
  for triangle in triangles { mark(edit touched, Patch(triangle, side)) }

  for _, edit row in touched {
    if row.crossings.size % 2 != 0 { panic("a row leaves a closed model as often as it enters") }
    row.put_in_order()
  }

  Rows { touched }
}

pub spec fn Rows.kind_of(self, cube: Cube) -> Kind {
  kind_by(is_marked(@touched, cube), count_before(@touched, cube))
}

spec fn Row.cubes(self, in_row: Cube, kind: Kind) -> [Cube] {
  opaque

  claim has_no_repeats(result), result.size == @xs(kind).size
  claim every at, cube in result {
    cube.x == @xs(kind)[at] and cube.y == in_row.y and cube.z == in_row.z
  }

  claim every cube: Cube {
    result.has(cube) == (cube.y == in_row.y and cube.z == in_row.z and @kind_of(cube.x) == kind)
  }

  @xs(kind).map(x => moved_to(in_row, x))
}

// The cubes of this kind in the first `count` rows of the map.
spec fn Rows.first_cubes(self, count: Int, kind: Kind) -> [Cube] {
  require 0 <= count <= @touched.size

  if count == 0 { return [] }
  entry = @touched.entry_list()[count - 1]
  @first_cubes(count - 1, kind)
    + entry.value.cubes(Cube { x: 0, y: entry.key.0, z: entry.key.1 }, kind)
}

// Every cube of this kind, once.
pub spec fn Rows.cubes(self, kind: Kind) -> [Cube] {
  opaque

  require kind != :outside
  claim has_no_repeats(result), every cube: Cube { result.has(cube) == (@kind_of(cube) == kind) }

  proof rows_share_no_cubes(self, @touched.size, kind)

  @first_cubes(@touched.size, kind)
}

// Returns the y and z of each row that the surface touches, ordered by z and then y.
pub fn Rows.places(self) -> List<(Int, Int)> {
  claim is_permutation(result, @touched.keys()), result.all_distinct(place => place)
  claim @count_in(result, :inside) == @cubes(:inside).size
  claim @count_in(result, :surface) == @cubes(:surface).size

  proof {
    rows_add_up(self, @touched.size, :inside)
    rows_add_up(self, @touched.size, :surface)
  }

  @touched.keys().sorted_by(((y, z)) => (z, y))
}

// How many cubes of this kind the rows at these places have.
pub spec fn Rows.count_in(self, places: [(Int, Int)], kind: Kind) -> Int {
  places.sum(place => if @touched.get(place) is some(row) { row.xs(kind).size } else { 0 })
}

pub spec fn is_drawn_as(kind: Kind, symbol: u8) -> Bool {
  symbol == match kind {
    :outside => '.'
    :inside => 'o'
    :surface => '#'
  }
}

// Returns the symbols of the cubes in one row, from `first` to the one whose x is `last_x`. That
// has to include all of the row's surface cubes.
pub fn Rows.draw(self, first: Cube, last_x: Int) -> List<u8> {
  claim result.size == last_x - first.x + 1
  claim every at, symbol in result {
    is_drawn_as(@kind_of(Cube { ..first, x: first.x + at }), symbol)
  }

  var symbols = List.filled(last_x - first.x + 1, Kind.outside.symbol)
  row = @touched.get((first.y, first.z)) else return symbols
  runs = row.inside_runs()
  for done, run in runs {
    invariant every at, symbol in symbols { symbol == run_symbol(runs[..done], first.x + at) }

    symbols[run.start - first.x..run.end - first.x].fill(Kind.inside.symbol)
  }

  for done, x in row.surface {
    invariant every at, symbol in symbols {
      symbol
        == if row.surface[..done].has(first.x + at) { '#' } else { run_symbol(runs, first.x + at) }
    }

    symbols[x - first.x] = Kind.surface.symbol
  }

  symbols
}
