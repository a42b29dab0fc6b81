// Writes a grid as a CSV list of cubes. Refining leaves inside cubes whole, so the list has large
// cubes deep in the solid and small ones near its surface, and no two of them overlap.
import io
import ./grid { Grid }
import ./part_list
import ./plain_list
import ./rows { Kind }
import ./scale { Scale }
import ./solid { true_kind }

// Lists the inside cubes, largest first, and then the surface cubes that remain after refining.
// Returns the finest grid.
pub fn write(
  take grid: Grid,
  refinements: Size,
  scale: Scale,
  add: fn([u8]) fails io.Error,
) -> Grid {
  spec first = old grid
  claim if succeeds { result.is_halved(first, refinements) }

  // Each line gives its cube's true kind, and in an assembly, a part that the cube belongs to.
  claim before plain_list.write_line(cube, side, kind, _, _) {
    first is :plain(voxels) and kind == true_kind(voxels.triangles(), cube, side)
  }

  claim before part_list.write_line(listed, cube, kind, part, _, _) {
    first is :in_parts(voxels)
      and listed.assembly.parts == voxels.assembly.parts
      and part_list.belongs(listed, cube, kind, part)
  }

  claim if succeeds {
    write_all(kind: :inside).calls.size == 1
      and write_newly_inside.calls.size == refinements
      and write_all(kind: :surface).calls.size == 1
  }

  // The first inside cubes are of the first size, each size is split in turn, and the surface cubes
  // are of the last.
  claim before write_all(listed, kind, _, _) {
    listed.is_halved(first, if kind == :inside { 0 } else { refinements })
  }

  claim before write_newly_inside(coarse, fine, _, _) {
    coarse.is_halved(first, write_newly_inside.calls.size) and fine.is_halved(coarse, 1)
  }

  add(match grid {
    :plain(_) => "x,y,z,size,kind\n"
    :in_parts(_) => "x,y,z,size,kind,part\n"
  })

  write_all(grid, :inside, scale, add)
  for done in 0..refinements {
    invariant grid.is_halved(first, done), write_newly_inside.calls.size == done

    finer = grid.refined()
    write_newly_inside(grid, finer, scale, add)
    grid = finer
  }

  write_all(grid, :surface, scale, add)
  grid
}

fn write_all(grid: Grid, kind: Kind, scale: Scale, add: fn([u8]) fails io.Error) {
  require kind != :outside
  claim if succeeds {
    match grid {
      :plain(voxels) => plain_list.are_all_listed(voxels, kind)
      :in_parts(voxels) => part_list.are_all_listed(voxels, kind)
    }
  }

  match grid {
    :plain(voxels) => plain_list.write_all(voxels, kind, scale, add)
    :in_parts(voxels) => part_list.write_all(voxels, kind, scale, add)
  }
}

// Lists the inside cubes that came from splitting a surface cube. The others are listed already.
fn write_newly_inside(coarse: Grid, fine: Grid, scale: Scale, add: fn([u8]) fails io.Error) {
  proved require fine.is_halved(coarse, 1)
  claim if succeeds {
    match (coarse, fine) {
      (:plain(large), :plain(small)) => plain_list.are_new_ones_listed(large, small)
      (:in_parts(large), :in_parts(small)) => part_list.are_new_ones_listed(large, small)
      else => false
    }
  }

  match (coarse, fine) {
    (:plain(large), :plain(small)) => plain_list.write_newly_inside(large, small, scale, add)
    (:in_parts(large), :in_parts(small)) => part_list.write_newly_inside(large, small, scale, add)
    else => panic("refining keeps a grid's case")
  }
}
