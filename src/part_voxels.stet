// An assembly as cubes of one size, and how many of them belong to each part.
import ./assembly { Assembly }
import ./fill { SpecFill, empty_fill, true_fill }
import ./rows { Kind, Rows }
import ./space { Block, Cube, Side }
import ./voxels { Tally }
import ./walls { Stretch, Walls }

// Rows are found by their y and z. A row that no part touches is all outside, and isn't here.
pub type PartVoxels {
  pub readonly assembly: Frozen<Assembly>,
  pub readonly side: Side,
  touched: Map<(Int, Int), Walls>,
}
  claim every cube: Cube {
    fill_in(@touched, cube) == true_fill(@assembly.parts, cube, @side)
  }

pub spec fn PartVoxels.fill_of(self, cube: Cube) -> SpecFill {
  true_fill(@assembly.parts, cube, @side)
}

spec fn fill_in(touched: Map<(Int, Int), Walls>, cube: Cube) -> SpecFill {
  if touched.get((cube.y, cube.z)) is some(row) { row.fill_of(cube.x) } else { empty_fill() }
}

// A cube counts for each part that it belongs to, and once in `all`.
pub data Tallies { by_part: List<Tally>, all: Tally }

pub fn PartVoxels.new(take assembly: Frozen<Assembly>, side: Side) -> PartVoxels {
  claim result.side == side, result.assembly.parts == old assembly.parts

  // Many parts may share a row, so only one part's own rows are held at a time.
  var touched = Map<(Int, Int), Walls>()
  for at, part in assembly.parts {
    invariant every cube: Cube {
      fill_in(touched, cube) == true_fill(assembly.parts[..at], cube, side)
    }

    add_part(edit touched, u32(at), Rows(part.model.triangles, side))
  }

  PartVoxels { assembly, side, touched }
}

fn add_part(edit touched: Map<(Int, Int), Walls>, part: u32, alone: Rows) {
  claim every cube: Cube {
    fill_in(touched, cube) == fill_in(old touched, cube).painted(part, alone.kind_of(cube))
  }

  for place, row in alone.touched {
    invariant every cube: Cube {
      fill_in(touched, cube) == fill_in(old touched, cube)
        .painted(part, if _rest.has((cube.y, cube.z)) { :outside } else { alone.kind_of(cube) })
    }

    touched.get_or_insert(place, Walls()).add(part, row)
  }
}

// Halves the cube size.
pub fn PartVoxels.refined(self) -> PartVoxels {
  require @side % 2 == 0
  claim 2 * result.side == @side, result.assembly.parts == @assembly.parts

  PartVoxels(@assembly, @side / 2)
}

// Each cube of the stretch truly has its fill.
pub spec fn PartVoxels.has_stretch(self, stretch: Stretch, y: Int, z: Int) -> Bool {
  every cube: Cube {
    if cube.y == y and cube.z == z and stretch.start <= cube.x < stretch.end {
      @fill_of(cube) == stretch.fill.exact()
    }
  }
}

// The stretches are right, and the rest of the row is outside.
pub spec fn PartVoxels.is_row(self, stretches: [Stretch], y: Int, z: Int) -> Bool {
  walls.are_in_line(stretches)
    and (every stretch in stretches { @has_stretch(stretch, y, z) })
    and every cube: Cube {
      if cube.y == y and cube.z == z {
        walls.is_covered(stretches, cube.x) or @fill_of(cube) == empty_fill()
      }
    }
}

pub fn PartVoxels.stretches(self, y: Int, z: Int) -> List<Stretch> {
  claim @is_row(result, y, z)

  row = @touched.get((y, z)) else return []
  row.stretches()
}

// Returns the y and z of each row that a part touches, ordered by z and then y.
pub fn PartVoxels.places(self) -> List<(Int, Int)> { @touched.keys().sorted_by(((y, z)) => (z, y)) }

// The smallest block that holds all the surface cubes. A buried face can't widen it, since the part
// that buries it reaches further.
pub fn PartVoxels.block(self) -> Block {
  first = @assembly.parts.first() else panic("an assembly has parts")
  var block = first.model.block(@side)
  for part in @assembly.parts { block = block.joined(part.model.block(@side)) }

  block
}

// Returns the symbols of the cubes in one row, from `first` to the one whose x is `last_x`. That
// has to include all the cubes of the row that a part touches.
pub fn PartVoxels.draw(self, first: Cube, last_x: Int) -> List<u8> {
  var symbols = List.filled(last_x - first.x + 1, Kind.outside.symbol)
  for stretch in @stretches(first.y, first.z) {
    symbols[stretch.start - first.x..stretch.end - first.x].fill(stretch.fill.symbol())
  }

  symbols
}

pub fn PartVoxels.tallies(self) -> Tallies {
  empty = Tally { side: @side, inside: 0, surface: 0 }
  var tallies = Tallies { by_part: List.filled(@assembly.parts.size, empty), all: empty }
  for _, row in @touched {
    for stretch in row.stretches() { tallies.add(stretch) }
  }

  tallies
}

fn Tallies.add(edit self, stretch: Stretch) {
  count(edit @all, stretch)
  for part in stretch.fill.parts { count(edit @by_part[part], stretch) }
}

fn count(edit tally: Tally, stretch: Stretch) {
  match stretch.fill.kind {
    :inside => tally.inside += stretch.end - stretch.start
    :surface => tally.surface += stretch.end - stretch.start
    :outside => {}
  }
}
