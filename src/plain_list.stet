// The lines of a plain model's list, which has one for each cube. cube_list.stet takes the steps.
import io
import ./report
import ./rows { Kind }
import ./scale { Scale }
import ./space { Cube, Side, has_no_repeats }
import ./voxels { Voxels, is_newly_inside }

// Each cube of this kind has a line, and there are only as many lines as the tally says. So none is
// listed twice.
pub spec fn are_all_listed(voxels: Voxels, kind: Kind) -> Bool {
  (every cube: Cube {
    if voxels.rows.kind_of(cube) == kind { write_line(cube, voxels.tally.side, kind) called }
  })
    and write_line.calls.size
      == if kind == :inside { voxels.tally.inside } else { voxels.tally.surface }
}

pub fn write_all(voxels: Voxels, kind: Kind, scale: Scale, add: fn([u8]) fails io.Error) {
  require kind != :outside
  claim if succeeds { are_all_listed(voxels, kind) }

  places = voxels.rows.places()
  for at, (y, z) in places {
    invariant write_line.calls.size == voxels.rows.count_in(places[..at], kind)
    invariant every done in 0..at { is_row_listed(voxels, places[done].0, places[done].1, kind) }

    write_row(voxels, y, z, kind, scale, add)
  }
}

spec fn is_row_listed(voxels: Voxels, y: Int, z: Int, kind: Kind) -> Bool {
  every cube: Cube {
    if cube.y == y and cube.z == z and voxels.rows.kind_of(cube) == kind {
      write_line(cube, voxels.tally.side, kind) called
    }
  }
}

fn write_row(
  voxels: Voxels,
  y: Int,
  z: Int,
  kind: Kind,
  scale: Scale,
  add: fn([u8]) fails io.Error,
) {
  require kind != :outside
  claim if succeeds { is_row_listed(voxels, y, z, kind) }
  claim if succeeds {
    write_line.calls.size == voxels.rows.count_in([(y, z)], kind)
  }

  side = voxels.tally.side
  row = voxels.rows.touched[(y, z)]
  if kind == :surface {
    proof rows.surface_is_listed(row)
    for x in row.surface { write_line(Cube { x, y, z }, side, kind, scale, add) }
  } else {
    runs = row.inside_runs()
    for at, run in runs {
      invariant every done: Int {
        if rows.runs_have(runs[..at], done) {
          write_line(Cube { x: done, y, z }, side, kind) called
        }
      }

      for x in run.start..run.end { write_line(Cube { x, y, z }, side, kind, scale, add) }
    }
  }

  prove every x: Int {
    if row.kind_of(x) == kind { write_line(Cube { x, y, z }, side, kind) called }
  }
}

// Each inside cube that came from splitting a surface cube has a line, and there are only as many
// lines as the tally gains.
pub spec fn are_new_ones_listed(coarse: Voxels, fine: Voxels) -> Bool {
  (every cube: Cube {
    if is_newly_inside(cube, coarse, fine) { write_line(cube, fine.tally.side, :inside) called }
  }) and write_line.calls.size == fine.tally.inside - 8 * coarse.tally.inside
}

pub fn write_newly_inside(
  coarse: Voxels,
  fine: Voxels,
  scale: Scale,
  add: fn([u8]) fails io.Error,
) {
  proved require fine.is_halved(coarse, 1)
  claim if succeeds { are_new_ones_listed(coarse, fine) }

  spec var listed: [Cube] = []
  places = fine.rows.places()
  for at, (y, z) in places {
    invariant has_no_repeats(listed), write_line.calls.size == listed.size
    invariant every cube in listed { write_line(cube, fine.tally.side, :inside) called }
    invariant every cube: Cube {
      listed.has(cube)
        == (places[..at].has((cube.y, cube.z)) and is_newly_inside(cube, coarse, fine))
    }

    cubes = newly_inside(coarse, fine, y, z)
    for cube in cubes { write_line(cube, fine.tally.side, :inside, scale, add) }

    prove not places[..at].has((y, z))
    spec listed = listed + cubes
  }

  proof voxels.newly_inside_are_the_gain(coarse, fine, listed)
}

// Returns the cubes of one row that are newly inside, in order.
fn newly_inside(coarse: Voxels, fine: Voxels, y: Int, z: Int) -> List<Cube> {
  claim has_no_repeats(result)
  claim every cube: Cube {
    result.has(cube) == (cube.y == y and cube.z == z and is_newly_inside(cube, coarse, fine))
  }

  parents = coarse.rows.touched.get((y.floor_div(2), z.floor_div(2))) else return []
  row = fine.rows.touched.get((y, z)) else return []
  var cubes = List<Cube>()
  for at, parent in parents.surface {
    invariant has_no_repeats(cubes)
    invariant every cube: Cube {
      cubes.has(cube)
        == (cube.y == y
          and cube.z == z
          and row.kind_of(cube.x) == :inside
          and parents.surface[..at].has(cube.x.floor_div(2)))
    }

    if row.kind(2 * parent) == :inside { cubes.push(Cube { x: 2 * parent, y, z }) }
    if row.kind(2 * parent + 1) == :inside { cubes.push(Cube { x: 2 * parent + 1, y, z }) }
  }

  cubes
}

fn write_line(cube: Cube, side: Side, kind: Kind, scale: Scale, add: fn([u8]) fails io.Error) {
  var line = report.cube_cells(cube, side, kind, scale)
  line.push('\n')
  add(line)
}
