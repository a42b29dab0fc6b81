// Writes an assembly as a CSV list of cubes, with a line for each part that a cube belongs to.
import io
import ./cube_list
import ./part_voxels { PartVoxels }
import ./rows { Kind }
import ./scale { Scale }
import ./space { Cube, parent_of }
import ./walls { Stretch }

// Lists the inside cubes, largest first, and then the surface cubes that remain after refining.
pub fn write(
  take voxels: PartVoxels,
  refinements: Size,
  scale: Scale,
  add: fn([u8]) fails io.Error,
) {
  spec parts = (old voxels).assembly.parts

  // Each line gives its cube's true kind, and a part that the cube belongs to.
  claim before write_line(listed, cube, kind, part, _, _) {
    listed.assembly.parts == parts and belongs(listed, cube, kind, part)
  }

  add("x,y,z,size,kind,part\n")
  write_all(voxels, :inside, scale, add)
  for _ in 0..refinements {
    invariant voxels.assembly.parts == parts

    finer = voxels.refined()
    write_newly_inside(voxels, finer, scale, add)
    voxels = finer
  }

  write_all(voxels, :surface, scale, add)
}

spec fn belongs(voxels: PartVoxels, cube: Cube, kind: Kind, part: Int) -> Bool {
  voxels.fill_of(cube).kind == kind and voxels.fill_of(cube).parts.has(part)
}

fn write_all(voxels: PartVoxels, kind: Kind, scale: Scale, add: fn([u8]) fails io.Error) {
  for (y, z) in voxels.places() {
    for stretch in voxels.stretches(y, z) {
      if stretch.fill.kind == kind { write_stretch(voxels, stretch, y, z, scale, add) }
    }
  }
}

// Lists the inside cubes that came from splitting a surface cube. The others are listed already.
fn write_newly_inside(
  coarse: PartVoxels,
  fine: PartVoxels,
  scale: Scale,
  add: fn([u8]) fails io.Error,
) {
  // No cube that's listed here is within a larger inside cube.
  claim before write_line(_, cube, _, _, _, _) { coarse.fill_of(parent_of(cube)).kind == :surface }

  for (y, z) in fine.places() {
    parents = coarse.stretches(y.floor_div(2), z.floor_div(2))
    for stretch in fine.stretches(y, z) {
      if stretch.fill.kind != :inside { continue }
      first = parents.partition_point(parent => 2 * parent.end <= stretch.start)
      for parent in parents[first..] {
        if 2 * parent.start >= stretch.end { break }
        if parent.fill.kind != :surface { continue }
        (start, end) = (max(stretch.start, 2 * parent.start), min(stretch.end, 2 * parent.end))
        write_stretch(fine, Stretch { ..stretch, start, end }, y, z, scale, add)
      }
    }
  }
}

fn write_stretch(
  voxels: PartVoxels,
  stretch: Stretch,
  y: Int,
  z: Int,
  scale: Scale,
  add: fn([u8]) fails io.Error,
) {
  for x in stretch.start..stretch.end {
    for part in stretch.fill.parts {
      write_line(voxels, Cube { x, y, z }, stretch.fill.kind, part, scale, add)
    }
  }
}

fn write_line(
  voxels: PartVoxels,
  cube: Cube,
  kind: Kind,
  part: Int,
  scale: Scale,
  add: fn([u8]) fails io.Error,
) {
  add(cube_list.cells(cube, voxels.side, kind, scale, ending: ","))
  name = voxels.assembly.parts[part].name
  if name.has(',') or name.has('"') {
    add(concat(["\"", name.replace("\"", "\"\""), "\""]))
  } else {
    add(name)
  }

  add("\n")
}
