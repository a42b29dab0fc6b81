// A model as cubes of one size, and the bounds that they put on its volume.
import ./crossing
import ./model { Model }
import ./rows { Kind, Rows, surface_is_listed }
import ./solid { true_kind }
import ./space { Block, Cube, Side, Triangle, has_no_repeats, parent_of }

part proofs/voxels

// How many cubes of one size are inside and on the surface.
pub data Tally { side: Side, inside: Int, surface: Int }

// All of an inside cube is in the model, and any amount of a surface cube may be.
pub fn Tally.lower_bound(self) -> i128 {
  claim result == @inside * @side * @side * @side

  @inside * cube_volume(@side)
}

pub fn Tally.upper_bound(self) -> i128 {
  claim result == (@inside + @surface) * @side * @side * @side

  (@inside + @surface) * cube_volume(@side)
}

// Whether this tally is for cubes of half the size, and neither of its bounds is looser.
pub spec fn Tally.tightens(self, coarse: Tally) -> Bool {
  2 * @side == coarse.side
    and @inside >= 8 * coarse.inside
    and @inside + @surface <= 8 * (coarse.inside + coarse.surface)
}

fn cube_volume(side: Side) -> i128 { i128(side) * side * side }

pub type Voxels { pub readonly tally: Tally, pub readonly rows: Rows, model: Frozen<Model> }
  // A cube is surface just if the surface touches it. Any other is inside just if its row crosses
  // the surface an odd number of times before it.
  claim every cube: Cube {
    @rows.kind_of(cube) == true_kind(@model.triangles, cube, @tally.side)
  }

  // The tally is the number of cubes of each kind.
  claim @tally.inside == @rows.cubes(:inside).size, @tally.surface == @rows.cubes(:surface).size

pub spec fn Voxels.triangles(self) -> [Triangle] { @model.triangles }

// Whether this is the same model, in cubes whose size has been halved this many times.
pub spec fn Voxels.is_halved(self, first: Voxels, halvings: Size) -> Bool {
  @triangles() == first.triangles() and @tally.side * (1 << halvings) == first.tally.side
}

// Whether these are the model's true counts, as those of any Voxels are.
pub spec fn is_tally_of(tally: Tally, triangles: [Triangle]) -> Bool {
  any counted: Voxels { counted.triangles() == triangles and counted.tally == tally }
}

pub fn Voxels.new(take model: Model, side: Side) -> Voxels {
  claim result.tally.side == side and result.triangles() == old model.triangles

  Voxels.of_shared(Frozen.of(model), side)
}

fn Voxels.of_shared(take model: Frozen<Model>, side: Side) -> Voxels {
  claim result.tally.side == side and result.triangles() == old model.triangles

  rows = Rows(model.triangles, side)
  Voxels { tally: Tally(rows, side), rows, model }
}

fn Tally.new(rows: Rows, side: Side) -> Tally {
  claim result.side == side
  claim result.inside == rows.cubes(:inside).size, result.surface == rows.cubes(:surface).size

  var tally = Tally { side, inside: 0, surface: 0 }
  for _, row in rows.touched {
    proof surface_is_listed(row)
    tally.surface += row.surface.size
    tally.inside += row.inside_runs().sum(run => run.end - run.start)
  }

  tally
}

// Halves the cube size. Only the surface cubes' children can change their kind, but all the rows
// are built afresh, since remembering which triangles touch each cube would take too much memory.
pub fn Voxels.refined(self) -> Voxels {
  require @tally.side % 2 == 0
  claim 2 * result.tally.side == @tally.side and result.triangles() == @triangles()

  // Halving the cube size never loosens the volume bounds.
  claim result.tally.tightens(@tally)
  claim result.tally.lower_bound() >= @tally.lower_bound()
  claim result.tally.upper_bound() <= @tally.upper_bound()

  finer = Voxels.of_shared(@model, @tally.side / 2)
  proof halving_tightens(self, finer)
  finer
}

// Refining gives the same answer as starting with the smaller cubes.
pub proof fn same_size_gives_same_answer(one: Voxels, other: Voxels) {
  require one.triangles() == other.triangles(), one.tally.side == other.tally.side
  claim one.tally == other.tally
  claim every cube: Cube { one.rows.kind_of(cube) == other.rows.kind_of(cube) }

  same_cubes_same_count(one.rows.cubes(:inside), other.rows.cubes(:inside))
  same_cubes_same_count(one.rows.cubes(:surface), other.rows.cubes(:surface))
}

// Halving the cube size never loosens the volume bounds, even in a fresh run.
pub proof fn halving_never_loosens(coarse: Voxels, fine: Voxels) {
  require coarse.triangles() == fine.triangles(), coarse.tally.side == 2 * fine.tally.side
  claim coarse.tally.lower_bound()
    <= fine.tally.lower_bound()
    <= fine.tally.upper_bound()
    <= coarse.tally.upper_bound()

  halving_tightens(coarse, fine)
}

// The same holds for any two true tallies of a model.
pub proof fn true_tallies_tighten(coarse: Tally, fine: Tally, triangles: [Triangle]) {
  require is_tally_of(coarse, triangles), is_tally_of(fine, triangles), coarse.side == 2 * fine.side
  claim fine.tightens(coarse)

  prove every large: Voxels {
    every small: Voxels {
      if large.triangles() == triangles
          and small.triangles() == triangles
          and large.tally == coarse
          and small.tally == fine {
        fine.tightens(coarse)
      }
    }
  } by {
    halving_tightens(large, small)
  }
}

// A fresh run at half the size may work in finer steps, and that changes no cube and no count.
pub proof fn finer_steps_change_nothing(plain: Voxels, scaled: Voxels, factor: Int) {
  require solid.is_scaled(scaled.triangles(), plain.triangles(), factor)
  require scaled.tally.side == plain.tally.side * factor
  claim scaled.tally.inside == plain.tally.inside, scaled.tally.surface == plain.tally.surface
  claim every cube: Cube { scaled.rows.kind_of(cube) == plain.rows.kind_of(cube) }

  prove every cube: Cube { scaled.rows.kind_of(cube) == plain.rows.kind_of(cube) } by {
    solid.scaling_keeps_kind(
      plain.triangles(),
      scaled.triangles(),
      factor,
      cube,
      plain.tally.side,
      scaled.tally.side,
    )
  }

  same_cubes_same_count(plain.rows.cubes(:inside), scaled.rows.cubes(:inside))
  same_cubes_same_count(plain.rows.cubes(:surface), scaled.rows.cubes(:surface))
}

// An inside cube that came from splitting a surface cube.
pub spec fn is_newly_inside(cube: Cube, coarse: Voxels, fine: Voxels) -> Bool {
  coarse.rows.kind_of(parent_of(cube)) == :surface and fine.rows.kind_of(cube) == :inside
}

// Those are all that the tally gains when the size is halved.
pub proof fn newly_inside_are_the_gain(coarse: Voxels, fine: Voxels, cubes: [Cube]) {
  require coarse.triangles() == fine.triangles(), coarse.tally.side == 2 * fine.tally.side
  require has_no_repeats(cubes)
  require every cube: Cube { cubes.has(cube) == is_newly_inside(cube, coarse, fine) }
  claim fine.tally.inside == 8 * coarse.tally.inside + cubes.size

  whole = coarse.rows.cubes(:inside)
  only_surface_changes(coarse, fine)
  solid_is_in_range(coarse, :inside)
  children_are_listed_once(whole)
  same_cubes_same_count(fine.rows.cubes(:inside), children_of(whole) + cubes)
}

// The smallest block that holds all the surface cubes. Everything beyond it is outside.
pub fn Voxels.block(self) -> Block {
  claim every cube: Cube { result.has(cube) or @rows.kind_of(cube) == :outside }

  block = @model.block(@tally.side)
  proof block_holds_inside_too(self, block)
  block
}
