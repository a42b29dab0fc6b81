// A run's cubes, whether they're of one model or of an assembly. Refining and the views are written
// once for both, so each `match` on a Grid is a way in which the two differ.
import ./assembly { Assembly, Part }
import ./model { Model }
import ./obj { Faces }
import ./part_voxels { PartVoxels, Tallies }
import ./rows { Kind }
import ./scale { Scale }
import ./space { Block, Cube, Side }
import ./voxels { Voxels, is_tally_of }

pub type Grid = plain(Voxels) | in_parts(PartVoxels)

// Checks the faces, and sorts them into cubes of the scale's size.
pub fn Grid.new(take faces: Faces, has_parts: Bool, scale: Scale) -> Grid {
  if has_parts {
    :in_parts(PartVoxels(Frozen.of(Assembly(faces).in_steps(scale)), scale.side))
  } else {
    :plain(Voxels(Model(obj.all_triangles(faces)).in_steps(scale), scale.side))
  }
}

pub fn Grid.side(self) -> Side {
  match self {
    :plain(voxels) => voxels.tally.side
    :in_parts(voxels) => voxels.side
  }
}

// A plain model has none.
pub fn Grid.parts(self) -> [Part] {
  match self {
    :plain(_) => []
    :in_parts(voxels) => voxels.assembly.parts
  }
}

pub spec fn Grid.kind_of(self, cube: Cube) -> Kind {
  match self {
    :plain(voxels) => voxels.rows.kind_of(cube)
    :in_parts(voxels) => voxels.fill_of(cube).kind
  }
}

// Whether this is the same model or assembly, in cubes whose size has been halved this many times.
pub spec fn Grid.is_halved(self, first: Grid, halvings: Size) -> Bool {
  match (self, first) {
    (:plain(fine), :plain(coarse)) => fine.is_halved(coarse, halvings)
    (:in_parts(fine), :in_parts(coarse)) => fine.is_halved(coarse, halvings)
    else => false
  }
}

// Halves the cube size.
pub fn Grid.refined(self) -> Grid {
  require @side() % 2 == 0
  claim result.is_halved(self, 1)

  match self {
    :plain(voxels) => :plain(voxels.refined())
    :in_parts(voxels) => :in_parts(voxels.refined())
  }
}

// Whether these are the true counts of this model or assembly, for cubes of their own size.
spec fn Grid.has_tallies(self, tallies: Tallies) -> Bool {
  match self {
    :plain(voxels) => tallies.by_part.is_empty() and is_tally_of(tallies.all, voxels.triangles())
    :in_parts(voxels) => tallies.are_true(voxels.assembly.parts, tallies.all.side)
  }
}

pub fn Grid.tallies(self) -> Tallies {
  claim @has_tallies(result), result.all.side == @side()

  match self {
    :plain(voxels) => Tallies { by_part: [], all: voxels.tally }
    :in_parts(voxels) => voxels.tallies()
  }
}

// Returns the finest grid, and the tallies at each size on the way to it.
pub fn refine(take grid: Grid, refinements: Size) -> (Grid, List<Tallies>) {
  spec first = old grid
  claim result.0.is_halved(first, refinements), result.1.size == refinements + 1
  claim result.1[0].all.side == first.side(), result.1[refinements].all.side == result.0.side()

  // Each line of every table has the true counts, at that line's size.
  claim every tallies in result.1 { first.has_tallies(tallies) }

  // No line of any table is looser than the one above it.
  claim every at in 1..result.1.size { result.1[at].tighten(result.1[at - 1]) }

  var sizes: List<Tallies> = [grid.tallies()]
  for done in 0..refinements {
    invariant grid.is_halved(first, done), sizes.size == done + 1
    invariant sizes[done].all.side == grid.side()

    grid = grid.refined()
    sizes.push(grid.tallies())
    proof halving_tightens(first, sizes[done], sizes[done + 1])
  }

  (grid, sizes)
}

proof fn halving_tightens(grid: Grid, coarse: Tallies, fine: Tallies) {
  require grid.has_tallies(coarse), grid.has_tallies(fine), coarse.all.side == 2 * fine.all.side
  claim fine.tighten(coarse)

  if grid is :plain(plain) {
    voxels.true_tallies_tighten(coarse.all, fine.all, plain.triangles())
  }

  if grid is :in_parts(in_parts) {
    part_voxels.halving_tightens(coarse, fine, in_parts.assembly.parts, fine.all.side)
  }
}

// The smallest block that holds all the surface cubes. Everything beyond it is outside.
pub fn Grid.block(self) -> Block {
  claim every cube: Cube { result.has(cube) or @kind_of(cube) == :outside }

  match self {
    :plain(voxels) => voxels.block()
    :in_parts(voxels) => voxels.block()
  }
}

spec fn Grid.draws_as(self, cube: Cube, symbol: u8) -> Bool {
  match self {
    :plain(voxels) => rows.is_drawn_as(voxels.rows.kind_of(cube), symbol)
    :in_parts(voxels) => voxels.fill_of(cube).is_drawn_as(symbol)
  }
}

// Returns the symbols of the cubes in one row, from `first` to the one whose x is `last_x`. That
// has to include all of the row that's in the block.
pub fn Grid.draw(self, first: Cube, last_x: Int) -> List<u8> {
  claim result.size == last_x - first.x + 1
  claim every at, symbol in result { @draws_as(Cube { ..first, x: first.x + at }, symbol) }

  match self {
    :plain(voxels) => voxels.rows.draw(first, last_x)
    :in_parts(voxels) => voxels.draw(first, last_x)
  }
}
