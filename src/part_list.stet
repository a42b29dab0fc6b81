// The lines of an assembly's list, which has one for each part that a cube belongs to.
// cube_list.stet takes the steps.
import io
import ./part_voxels { PartVoxels }
import ./report
import ./rows { Kind }
import ./scale { Scale }
import ./space { Cube, parent_of }
import ./walls { Stretch }

pub spec fn belongs(voxels: PartVoxels, cube: Cube, kind: Kind, part: Int) -> Bool {
  voxels.fill_of(cube).kind == kind and voxels.fill_of(cube).parts.has(part)
}

// The cube has a line for each part that it belongs to.
spec fn is_listed(voxels: PartVoxels, cube: Cube) -> Bool {
  every part in voxels.fill_of(cube).parts { write_line(cube: cube, part: part) called }
}

spec fn is_row_listed(voxels: PartVoxels, y: Int, z: Int, kind: Kind) -> Bool {
  every cube: Cube {
    if cube.y == y and cube.z == z and voxels.fill_of(cube).kind == kind { is_listed(voxels, cube) }
  }
}

spec fn is_stretch_listed(voxels: PartVoxels, stretch: Stretch, y: Int, z: Int) -> Bool {
  every cube: Cube {
    if cube.y == y and cube.z == z and stretch.start <= cube.x < stretch.end {
      is_listed(voxels, cube)
    }
  }
}

pub spec fn are_all_listed(voxels: PartVoxels, kind: Kind) -> Bool {
  every cube: Cube {
    if voxels.fill_of(cube).kind == kind { is_listed(voxels, cube) }
  }
}

pub fn write_all(voxels: PartVoxels, kind: Kind, scale: Scale, add: fn([u8]) fails io.Error) {
  require kind != :outside
  claim if succeeds { are_all_listed(voxels, kind) }

  places = voxels.places()
  for row, (y, z) in places {
    invariant every done in 0..row { is_row_listed(voxels, places[done].0, places[done].1, kind) }

    stretches = voxels.stretches(y, z)
    for at, stretch in stretches {
      invariant every done in 0..at {
        if stretches[done].fill.kind == kind { is_stretch_listed(voxels, stretches[done], y, z) }
      }

      if stretch.fill.kind == kind { write_stretch(voxels, stretch, y, z, scale, add) }
    }
  }
}

spec fn is_listed_if_new(coarse: PartVoxels, fine: PartVoxels, cube: Cube) -> Bool {
  fine.fill_of(cube).kind != :inside
    or coarse.fill_of(parent_of(cube)).kind != :surface
    or is_listed(fine, cube)
}

// Each inside cube that came from splitting a surface cube is listed.
pub spec fn are_new_ones_listed(coarse: PartVoxels, fine: PartVoxels) -> Bool {
  every cube: Cube { is_listed_if_new(coarse, fine, cube) }
}

pub fn write_newly_inside(
  coarse: PartVoxels,
  fine: PartVoxels,
  scale: Scale,
  add: fn([u8]) fails io.Error,
) {
  // No cube that's listed here is within a larger inside cube.
  claim before write_line(listed, cube, kind, part, _, _) {
    listed.is_halved(fine, 0)
      and belongs(listed, cube, kind, part)
      and coarse.fill_of(parent_of(cube)).kind == :surface
  }

  claim if succeeds { are_new_ones_listed(coarse, fine) }

  places = fine.places()
  for row, (y, z) in places {
    invariant every cube: Cube {
      if places[..row].has((cube.y, cube.z)) { is_listed_if_new(coarse, fine, cube) }
    }

    parents = coarse.stretches(y.floor_div(2), z.floor_div(2))
    stretches = fine.stretches(y, z)
    for at, stretch in stretches {
      invariant every cube: Cube {
        if cube.y == y and cube.z == z and walls.stretches_have(stretches[..at], cube.x) {
          is_listed_if_new(coarse, fine, cube)
        }
      }

      if stretch.fill.kind == :inside {
        write_new_cubes(fine, stretch, proof_only(coarse), parents, y, z, scale, add)
      }
    }
  }
}

// Lists the cubes of the stretch whose parents are surface, given the row that those are in.
fn write_new_cubes(
  fine: PartVoxels,
  stretch: Stretch,
  coarse: ProofOnly<PartVoxels>,
  parents: [Stretch],
  y: Int,
  z: Int,
  scale: Scale,
  add: fn([u8]) fails io.Error,
) {
  proved require fine.has_stretch(stretch, y, z),
    coarse.is_row(parents, y.floor_div(2), z.floor_div(2))
  claim if succeeds {
    every cube: Cube {
      if cube.y == y and cube.z == z and stretch.start <= cube.x < stretch.end {
        is_listed_if_new(coarse, fine, cube)
      }
    }
  }

  (first, last) = walls.find_between(parents, stretch.start.floor_div(2), stretch.end.ceil_div(2))
  for at in first..last {
    invariant every cube: Cube {
      every done in first..at {
        if cube.y == y
            and cube.z == z
            and stretch.start <= cube.x < stretch.end
            and 2 * parents[done].start <= cube.x < 2 * parents[done].end {
          is_listed_if_new(coarse, fine, cube)
        }
      }
    }

    parent = parents[at]
    prove every cube: Cube {
      if cube.y == y and cube.z == z and 2 * parent.start <= cube.x < 2 * parent.end {
        coarse.fill_of(parent_of(cube)).kind == parent.fill.kind
      }
    }

    if parent.fill.kind != :surface { continue }
    (start, end) = (max(stretch.start, 2 * parent.start), min(stretch.end, 2 * parent.end))
    write_stretch(fine, Stretch { ..stretch, start, end }, y, z, scale, add)
  }
}

fn write_stretch(
  voxels: PartVoxels,
  stretch: Stretch,
  y: Int,
  z: Int,
  scale: Scale,
  add: fn([u8]) fails io.Error,
) {
  proved require voxels.has_stretch(stretch, y, z)
  claim if succeeds { is_stretch_listed(voxels, stretch, y, z) }

  for x in stretch.start..stretch.end {
    for at, part in stretch.fill.parts {
      invariant every done in 0..at {
        write_line(cube: Cube { x, y, z }, part: stretch.fill.parts[done]) called
      }

      write_line(voxels, Cube { x, y, z }, stretch.fill.kind, part, scale, add)
    }
  }
}

fn write_line(
  voxels: PartVoxels,
  cube: Cube,
  kind: Kind,
  part: Int,
  scale: Scale,
  add: fn([u8]) fails io.Error,
) {
  var cells = report.cube_cells(cube, voxels.side, kind, scale)
  cells.push(',')
  add(cells)
  name = voxels.assembly.parts[part].name
  if name.has(',') or name.has('"') {
    add(concat(["\"", name.replace("\"", "\"\""), "\""]))
  } else {
    add(name)
  }

  add("\n")
}
