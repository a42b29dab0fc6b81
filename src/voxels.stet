// A model as cubes of one size, and the bounds that they put on its volume.
import ./model { Model }
import ./patch { Patch }
import ./rows { Rows }
import ./space { Block, Cube, Side, Triangle, touches }

// How many cubes of one size are inside and on the surface.
pub data Tally { side: Side, inside: Int, surface: Int }

// All of an inside cube is in the model, and any part of a surface cube may be.
pub fn Tally.lower_bound(self) -> i128 { @inside * cube_volume(@side) }
pub fn Tally.upper_bound(self) -> i128 { (@inside + @surface) * cube_volume(@side) }

fn cube_volume(side: Side) -> i128 { i128(side) * side * side }

pub type Voxels { pub readonly tally: Tally, pub readonly rows: Rows, patches: List<Patch> }

// Every cube that any of the triangles touches is a surface cube.
pub spec fn Voxels.marks_surface(self, triangles: [Triangle]) -> Bool {
  every triangle in triangles {
    every cube: Cube {
      if touches(triangle, cube, @tally.side) { @rows.is_surface(cube) }
    }
  }
}

pub fn Voxels.new(model: Model, side: Side) -> Voxels {
  claim result.tally.side == side
  claim result.marks_surface(model.triangles)

  patches = model.triangles.map(triangle => Patch(triangle, side))
  rows = Rows(patches)
  var tally = Tally { side, inside: 0, surface: 0 }
  for _, row in rows.touched {
    tally.surface += row.surface.size
    tally.inside += row.inside_runs().sum(run => run.end - run.start)
  }

  Voxels { tally, rows, patches }
}

// The smallest block that holds all the surface cubes. Everything beyond it is outside.
pub fn Voxels.block(self) -> Block {
  first_patch = @patches.first() else panic("a model has triangles")
  var block = first_patch.triangle.block(@tally.side)
  for patch in @patches { block = block.joined(patch.triangle.block(@tally.side)) }
  block
}
