// An assembly as cubes of one size, and how many of them belong to each part.
import ./assembly { Assembly, Part }
import ./fill { SpecFill, empty_fill, true_fill }
import ./part_counts { is_tally_among, is_true_tally }
import ./rows { Kind, Rows }
import ./solid
import ./space { Block, Cube, Side }
import ./voxels { Tally }
import ./walls { Stretch, Walls }

part proofs/part_voxels

// Rows are found by their y and z. A row that no part touches is all outside, and isn't here.
pub type PartVoxels {
  pub readonly assembly: Frozen<Assembly>,
  pub readonly side: Side,
  touched: Map<(Int, Int), Walls>,
}
  claim every cube: Cube {
    fill_in(@touched, cube) == true_fill(@assembly.parts, cube, @side)
  }

pub spec fn PartVoxels.fill_of(self, cube: Cube) -> SpecFill {
  true_fill(@assembly.parts, cube, @side)
}

// Whether this is the same assembly, in cubes whose size has been halved this many times.
pub spec fn PartVoxels.is_halved(self, first: PartVoxels, halvings: Size) -> Bool {
  @assembly.parts == first.assembly.parts and @side * (1 << halvings) == first.side
}

spec fn fill_in(touched: Map<(Int, Int), Walls>, cube: Cube) -> SpecFill {
  if touched.get((cube.y, cube.z)) is some(row) { row.fill_of(cube.x) } else { empty_fill() }
}

// A cube counts for each part that it belongs to, and once in `all`. A plain model only has `all`.
pub data Tallies { by_part: List<Tally>, all: Tally }

// Returns their positions, in order.
pub fn Tallies.parts_with_no_cubes(self) -> List<Int> {
  claim result.strictly_sorted((a, b) => a < b), every at in result { 0 <= at < @by_part.size }
  claim every at, tally in @by_part { result.has(at) == (tally.inside == 0 and tally.surface == 0) }

  var parts = List<Int>()
  for at, tally in @by_part {
    if tally.inside == 0 and tally.surface == 0 { parts.push(at) }
  }

  parts
}

// Every table has the assembly's true counts, for cubes of this side.
pub spec fn Tallies.are_true(self, parts: [Part], side: Int) -> Bool {
  @by_part.size == parts.size
    and @all.side == side
    and is_true_tally(@all, parts, none)
    and every at, tally in @by_part { tally.side == side and is_true_tally(tally, parts, at) }
}

// No table's bounds are looser than they were for cubes of twice the side.
pub spec fn Tallies.tighten(self, coarse: Tallies) -> Bool {
  @by_part.size == coarse.by_part.size
    and @all.tightens(coarse.all)
    and every at, tally in @by_part { tally.tightens(coarse.by_part[at]) }
}

pub proof fn halving_tightens(coarse: Tallies, fine: Tallies, parts: [Part], side: Int) {
  require coarse.are_true(parts, 2 * side), fine.are_true(parts, side)
  claim fine.tighten(coarse)

  // One lemma covers the table of all parts, and each part's own.
  part_counts.halving_never_loosens(coarse.all, fine.all, parts, none)
  prove every at, tally in fine.by_part { tally.tightens(coarse.by_part[at]) } by {
    part_counts.halving_never_loosens(coarse.by_part[at], tally, parts, at)
  }
}

// The parts that are found to have no cubes are just those that later parts cover.
pub proof fn no_cubes_means_covered(tallies: Tallies, parts: [Part], side: Int, at: Int) {
  require tallies.are_true(parts, side), 0 <= at < parts.size
  claim tallies.parts_with_no_cubes().has(at) == part_counts.is_covered(parts, at, side)

  part_counts.empty_tally_means_covered(tallies.by_part[at], parts, at)
}

pub fn PartVoxels.new(take assembly: Frozen<Assembly>, side: Side) -> PartVoxels {
  claim result.side == side, result.assembly.parts == old assembly.parts

  // Many parts may share a row, so only one part's own rows are held at a time.
  var touched = Map<(Int, Int), Walls>()
  for at, part in assembly.parts {
    invariant every cube: Cube {
      fill_in(touched, cube) == true_fill(assembly.parts[..at], cube, side)
    }

    add_part(edit touched, u32(at), Rows(part.model.triangles, side))
  }

  PartVoxels { assembly, side, touched }
}

fn add_part(edit touched: Map<(Int, Int), Walls>, part: u32, alone: Rows) {
  claim every cube: Cube {
    fill_in(touched, cube) == fill_in(old touched, cube).painted(part, alone.kind_of(cube))
  }

  for place, row in alone.touched {
    invariant every cube: Cube {
      fill_in(touched, cube) == fill_in(old touched, cube)
        .painted(part, if _rest.has((cube.y, cube.z)) { :outside } else { alone.kind_of(cube) })
    }

    touched.get_or_insert(place, Walls()).add(part, row)
  }
}

// Halves the cube size.
pub fn PartVoxels.refined(self) -> PartVoxels {
  require @side % 2 == 0
  claim 2 * result.side == @side, result.assembly.parts == @assembly.parts

  PartVoxels(@assembly, @side / 2)
}

// Each cube of the stretch truly has its fill.
pub spec fn PartVoxels.has_stretch(self, stretch: Stretch, y: Int, z: Int) -> Bool {
  every cube: Cube {
    if cube.y == y and cube.z == z and stretch.start <= cube.x < stretch.end {
      @fill_of(cube) == stretch.fill.exact()
    }
  }
}

// The stretches are right, and the rest of the row is outside.
pub spec fn PartVoxels.is_row(self, stretches: [Stretch], y: Int, z: Int) -> Bool {
  walls.are_end_to_end(stretches)
    and (every stretch in stretches { @has_stretch(stretch, y, z) })
    and every cube: Cube {
      if cube.y == y and cube.z == z {
        walls.stretches_have(stretches, cube.x) or @fill_of(cube) == empty_fill()
      }
    }
}

pub fn PartVoxels.stretches(self, y: Int, z: Int) -> List<Stretch> {
  claim @is_row(result, y, z)

  row = @touched.get((y, z)) else return []
  row.stretches()
}

// Returns the y and z of each row that a part touches, ordered by z and then y.
pub fn PartVoxels.places(self) -> List<(Int, Int)> {
  claim every cube: Cube {
    result.has((cube.y, cube.z)) or @fill_of(cube) == empty_fill()
  }

  @touched.keys().sorted_by(((y, z)) => (z, y))
}

// The smallest block that holds all the surface cubes. A buried face can't widen it, since the part
// that buries it reaches further.
pub fn PartVoxels.block(self) -> Block {
  claim every cube: Cube { result.has(cube) or @fill_of(cube).kind == :outside }

  first = @assembly.parts.first() else panic("an assembly has parts")
  var block = first.model.block(@side)
  for part in @assembly.parts { block = block.joined(part.model.block(@side)) }

  proof block_holds_inside_too(self, block)
  block
}

// Returns the symbols of the cubes in one row, from `first` to the one whose x is `last_x`. That
// has to include all the cubes of the row that a part touches.
pub fn PartVoxels.draw(self, first: Cube, last_x: Int) -> List<u8> {
  claim result.size == last_x - first.x + 1
  claim every at, symbol in result {
    @fill_of(Cube { ..first, x: first.x + at }).is_drawn_as(symbol)
  }

  var symbols = List.filled(last_x - first.x + 1, Kind.outside.symbol)
  stretches = @stretches(first.y, first.z)
  for done, stretch in stretches {
    invariant every at, symbol in symbols {
      if walls.stretches_have(stretches[..done], first.x + at) {
        @fill_of(Cube { ..first, x: first.x + at }).is_drawn_as(symbol)
      } else {
        symbol == '.'
      }
    }

    symbols[stretch.start - first.x..stretch.end - first.x].fill(stretch.fill.symbol())
  }

  symbols
}

pub fn PartVoxels.tallies(self) -> Tallies {
  claim result.are_true(@assembly.parts, @side)

  empty = Tally { side: @side, inside: 0, surface: 0 }
  var tallies = Tallies { by_part: List.filled(@assembly.parts.size, empty), all: empty }
  spec var counted: [Cube] = []
  for (y, z), _ in @touched {
    invariant tallies.are_among(counted, @assembly.parts, @side), space.has_no_repeats(counted)
    invariant every cube in counted { not _rest.has((cube.y, cube.z)) }
    invariant every cube: Cube {
      counted.has(cube) or _rest.has((cube.y, cube.z)) or @fill_of(cube) == empty_fill()
    }

    stretches = @stretches(y, z)
    spec in_row = Cube { x: 0, y, z }
    spec earlier = counted
    for at, stretch in stretches {
      invariant counted == earlier + cubes_of(stretches[..at], in_row)
      invariant tallies.are_among(counted, @assembly.parts, @side)

      spec before = tallies
      proof stretch_is_sound(self, stretch, in_row)
      tallies.add(stretch)
      proof one_more_stretch(self, before, tallies, counted, stretch, in_row)
      spec counted = counted + cubes_in(stretch, in_row)
    }

    proof row_is_listed_once(stretches, in_row)
  }

  proof all_are_counted(self, tallies, counted)
  tallies
}

fn Tallies.add(edit self, stretch: Stretch) {
  proved require stretch.fill.parts.strictly_sorted((a, b) => a < b)
  claim @have_gained(old self, stretch)

  count(edit @all, stretch)
  for done, part in stretch.fill.parts {
    invariant every at, tally in @by_part {
      has_gained(
        tally,
        (old @by_part)[at],
        stretch,
        if stretch.fill.parts[..done].has(at) { stretch.fill.kind } else { :outside },
      )
    }

    count(edit @by_part[part], stretch)
  }
}

fn count(edit tally: Tally, stretch: Stretch) {
  match stretch.fill.kind {
    :inside => tally.inside += stretch.end - stretch.start
    :surface => tally.surface += stretch.end - stretch.start
    :outside => {}
  }
}
