// An assembly as cubes of one size, and how many of them belong to each part.
import ./assembly { Assembly }
import ./rows { Kind, Rows }
import ./space { Block, Cube, Side }
import ./voxels { Tally }
import ./walls { Stretch, Walls }

// Rows are found by their y and z. A row that no part touches is all outside, and isn't here.
pub type PartVoxels {
  pub readonly assembly: Frozen<Assembly>,
  pub readonly side: Side,
  touched: Map<(Int, Int), Walls>,
}

// A cube counts for each part that it belongs to, and once in `all`.
pub data Tallies { by_part: List<Tally>, all: Tally }

pub fn PartVoxels.new(take assembly: Frozen<Assembly>, side: Side) -> PartVoxels {
  // Many parts may share a row, so only one part's own rows are held at a time.
  var touched = Map<(Int, Int), Walls>()
  for at, part in assembly.parts {
    add_part(edit touched, u32(at), Rows(part.model.triangles, side))
  }

  PartVoxels { assembly, side, touched }
}

fn add_part(edit touched: Map<(Int, Int), Walls>, part: u32, alone: Rows) {
  for place, row in alone.touched { touched.get_or_insert(place, Walls()).add(part, row) }
}

// Halves the cube size.
pub fn PartVoxels.refined(self) -> PartVoxels {
  require @side % 2 == 0

  PartVoxels(@assembly, @side / 2)
}

pub fn PartVoxels.stretches(self, y: Int, z: Int) -> List<Stretch> {
  walls = @touched.get((y, z)) else return []
  walls.stretches()
}

// Returns the y and z of each row that a part touches, ordered by z and then y.
pub fn PartVoxels.places(self) -> List<(Int, Int)> { @touched.keys().sorted_by(((y, z)) => (z, y)) }

// The smallest block that holds all the surface cubes. A buried face can't widen it, since the part
// that buries it reaches further.
pub fn PartVoxels.block(self) -> Block {
  first = @assembly.parts.first() else panic("an assembly has parts")
  var block = first.model.block(@side)
  for part in @assembly.parts { block = block.joined(part.model.block(@side)) }

  block
}

// Returns the symbols of the cubes in one row, from `first` to the one whose x is `last_x`. That
// has to include all the cubes of the row that a part touches.
pub fn PartVoxels.draw(self, first: Cube, last_x: Int) -> List<u8> {
  var symbols = List.filled(last_x - first.x + 1, Kind.outside.symbol)
  for stretch in @stretches(first.y, first.z) {
    symbols[stretch.start - first.x..stretch.end - first.x].fill(stretch.fill.symbol())
  }

  symbols
}

pub fn PartVoxels.tallies(self) -> Tallies {
  empty = Tally { side: @side, inside: 0, surface: 0 }
  var tallies = Tallies { by_part: List.filled(@assembly.parts.size, empty), all: empty }
  for _, walls in @touched {
    for stretch in walls.stretches() { tallies.add(stretch) }
  }

  tallies
}

fn Tallies.add(edit self, stretch: Stretch) {
  count(edit @all, stretch)
  for part in stretch.fill.parts { count(edit @by_part[part], stretch) }
}

fn count(edit tally: Tally, stretch: Stretch) {
  match stretch.fill.kind {
    :inside => tally.inside += stretch.end - stretch.start
    :surface => tally.surface += stretch.end - stretch.start
    :outside => {}
  }
}
