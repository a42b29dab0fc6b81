// A model as cubes of one size, and the bounds that they put on its volume.
import ./crossing
import ./model { Model }
import ./patch { Patch }
import ./rows { Rows }
import ./solid { true_kind }
import ./space { Block, Cube, Side, Triangle }

part proofs/voxels

// How many cubes of one size are inside and on the surface.
pub data Tally { side: Side, inside: Int, surface: Int }

// All of an inside cube is in the model, and any part of a surface cube may be.
pub fn Tally.lower_bound(self) -> i128 { @inside * cube_volume(@side) }
pub fn Tally.upper_bound(self) -> i128 { (@inside + @surface) * cube_volume(@side) }

fn cube_volume(side: Side) -> i128 { i128(side) * side * side }

pub type Voxels { pub readonly tally: Tally, pub readonly rows: Rows, patches: List<Patch> }
  claim every patch in @patches { patch.side == @tally.side }

  // A cube is surface just if the surface touches it. Any other is inside just if its row crosses
  // the surface an odd number of times before it.
  claim every cube: Cube {
    @rows.kind_of(cube) == true_kind(triangles_of(@patches), cube, @tally.side)
  }

spec fn triangles_of(patches: [Patch]) -> [Triangle] { patches.map(patch => patch.triangle) }

pub spec fn Voxels.triangles(self) -> [Triangle] { triangles_of(@patches) }

pub fn Voxels.new(model: Model, side: Side) -> Voxels {
  claim result.tally.side == side and result.triangles() == model.triangles

  patches = model.triangles.map(triangle => Patch(triangle, side))
  rows = Rows(patches)
  proof patches_give_true_kinds(rows, patches, side)
  var tally = Tally { side, inside: 0, surface: 0 }
  for _, row in rows.touched {
    tally.surface += row.surface.size
    tally.inside += row.inside_runs().sum(run => run.end - run.start)
  }

  Voxels { tally, rows, patches }
}

// Halves the cube size by splitting just the surface cubes. Also returns those of their parts that
// turn out to be inside.
pub fn Voxels.refined(self) -> (Voxels, List<Cube>) {
  require @tally.side % 2 == 0
  claim 2 * result.0.tally.side == @tally.side and result.0.triangles() == @triangles()

  // Halving the cube size never loosens the volume bounds.
  claim result.0.tally.lower_bound() >= @tally.lower_bound()
  claim result.0.tally.upper_bound() <= @tally.upper_bound()

  patches = @patches.map(patch => patch.halved())
  rows = Rows(patches)
  proof patches_give_true_kinds(rows, patches, @tally.side / 2)
  (inside, outside_count) = settle_parts(@rows, rows)
  tally = Tally {
    side: @tally.side / 2,
    inside: 8 * @tally.inside + inside.size,
    surface: 8 * @tally.surface - inside.size - outside_count,
  }

  (Voxels { tally, rows, patches }, inside)
}

// Looks at the eight parts of each coarse surface cube. Returns those that are inside, and how many
// are outside.
fn settle_parts(coarse: Rows, fine: Rows) -> (List<Cube>, Int) {
  claim result.1 >= 0

  var inside = List<Cube>(), outside_count = 0
  for (y, z), row in coarse.touched {
    for x in row.surface {
      for part in Cube { x, y, z }.children() {
        match fine.kind(part) {
          :inside => inside.push(part)
          :outside => outside_count += 1
          :surface => {}
        }
      }
    }
  }

  (inside, outside_count)
}

// The smallest block that holds all the surface cubes. Everything beyond it is outside.
pub fn Voxels.block(self) -> Block {
  first_patch = @patches.first() else panic("a model has triangles")
  var block = first_patch.triangle.block(@tally.side)
  for patch in @patches { block = block.joined(patch.triangle.block(@tally.side)) }
  block
}
