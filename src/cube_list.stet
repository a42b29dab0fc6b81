// Writes the solid as a CSV list of cubes. Refining leaves inside cubes whole, so the list has
// large cubes deep in the model and small ones near its surface, and no two of them overlap.
import io
import ./rows { Kind }
import ./scale { Scale }
import ./space { Cube, Side }
import ./voxels { Voxels }

// Lists the inside cubes, largest first, and then the surface cubes that remain after refining.
pub fn write(take voxels: Voxels, refinements: Size, scale: Scale, add: fn([u8]) fails io.Error) {
  add("x,y,z,size,kind\n")
  for (y, z) in voxels.rows.places() {
    for run in voxels.rows.touched[(y, z)].inside_runs() {
      for x in run.start..run.end {
        add(line(Cube { x, y, z }, voxels.tally.side, :inside, scale))
      }
    }
  }

  for _ in 0..refinements {
    (finer, inside) = voxels.refined()
    voxels = finer
    for cube in inside.sorted_by(cube => (cube.z, cube.y, cube.x)) {
      add(line(cube, voxels.tally.side, :inside, scale))
    }
  }

  for (y, z) in voxels.rows.places() {
    for x in voxels.rows.touched[(y, z)].surface {
      add(line(Cube { x, y, z }, voxels.tally.side, :surface, scale))
    }
  }
}

fn line(cube: Cube, side: Side, kind: Kind, scale: Scale) -> Text {
  x = scale.length_text(cube.x * side)
  y = scale.length_text(cube.y * side)
  z = scale.length_text(cube.z * side)
  "{x},{y},{z},{scale.length_text(side)},{kind.name}\n"
}
