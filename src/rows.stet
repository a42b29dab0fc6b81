// Sorts all of space into inside, outside and surface cubes. Only the surface cubes and the
// crossings are stored, so memory follows the model's area and not its volume.
import ./crossing
import ./patch { Patch }
import ./space { Cube }

pub table Kind | symbol: u8 {
  outside      | '.'
  inside       | 'o'
  surface      | '#'
}

// The cubes of a row from `start` up to, but not including, `end`.
pub data Run { start: Int, end: Int }

// Both lists hold the x of cubes, in order. A cube is in `crossings` once for each crossing in it.
pub type Row { pub readonly surface: List<Int> = [], crossings: List<Int> = [] }

// Rows are found by their y and z. A row that the surface doesn't touch is all outside, and isn't
// here.
pub type Rows { pub readonly touched: Map<(Int, Int), Row> }
  claim every _, row in @touched { row.surface.is_sorted() }

fn Row.put_in_order(edit self) {
  claim @surface.is_sorted()
  claim every x in old @surface { @surface.has(x) }

  @surface.sort()
  @surface.dedup()
  @crossings.sort()
}

fn Row.kind(self, x: Int) -> Kind {
  claim if @surface.is_sorted() { (result == :surface) == @surface.has(x) }

  if @surface.get(@surface.partition_point(other => other < x)) == x { return :surface }
  crossings_before = @crossings.partition_point(other => other < x)
  if crossings_before % 2 == 1 { :inside } else { :outside }
}

// Crossings are only in surface cubes, so each gap between those is all inside or all outside.
pub fn Row.inside_runs(self) -> List<Run> {
  var runs = List<Run>()
  for at in 1..@surface.size {
    gap = Run { start: @surface[at - 1] + 1, end: @surface[at] }
    if gap.start < gap.end and @kind(gap.start) == :inside { runs.push(gap) }
  }

  runs
}

spec fn is_marked(touched: Map<(Int, Int), Row>, cube: Cube) -> Bool {
  touched.get((cube.y, cube.z)) is some(row) and row.surface.has(cube.x)
}

fn mark(edit touched: Map<(Int, Int), Row>, patch: Patch) {
  claim every cube in patch.cubes { is_marked(touched, cube) }
  claim every cube: Cube {
    if is_marked(old touched, cube) { is_marked(touched, cube) }
  }

  for cube in patch.cubes {
    edit row = touched.get_or_insert((cube.y, cube.z), Row {})
    row.surface.push(cube.x)
    if crossing.crossed_cube(patch.triangle, cube.y, cube.z, patch.side) == cube.x {
      row.crossings.push(cube.x)
    }
  }
}

// The patches have to be those of a closed model, all with the same side.
pub fn Rows.new(patches: [Patch]) -> Rows {
  claim every patch in patches {
    every cube in patch.cubes { result.is_surface(cube) }
  }

  var touched = Map<(Int, Int), Row>()
  for at, patch in patches {
    invariant every i in 0..at {
      every cube in patches[i].cubes { is_marked(touched, cube) }
    }

    mark(edit touched, patch)
  }

  for _, edit row in touched {
    if row.crossings.size % 2 != 0 { panic("a row leaves a closed model as often as it enters") }
    row.put_in_order()
  }

  Rows { touched }
}

pub spec fn Rows.is_surface(self, cube: Cube) -> Bool { is_marked(@touched, cube) }

pub fn Rows.kind(self, cube: Cube) -> Kind {
  claim (result == :surface) == @is_surface(cube)

  row = @touched.get((cube.y, cube.z)) else return :outside
  row.kind(cube.x)
}

// Returns the y and z of each row that the surface touches, ordered by z and then y.
pub fn Rows.places(self) -> List<(Int, Int)> { @touched.keys().sorted_by(((y, z)) => (z, y)) }

// Returns the symbols of the cubes in one row, from `first` to the one whose x is `last_x`. That
// has to include all of the row's surface cubes.
pub fn Rows.draw(self, first: Cube, last_x: Int) -> List<u8> {
  claim result.size == last_x - first.x + 1
  claim every at in 0..result.size {
    if @is_surface(Cube { ..first, x: first.x + at }) { result[at] == '#' }
  }

  var symbols = List.filled(last_x - first.x + 1, Kind.outside.symbol)
  row = @touched.get((first.y, first.z)) else return symbols
  for run in row.inside_runs() {
    symbols[run.start - first.x..run.end - first.x].fill(Kind.inside.symbol)
  }

  for x in row.surface { symbols[x - first.x] = Kind.surface.symbol }
  symbols
}
