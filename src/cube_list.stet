// Writes the solid as a CSV list of cubes. Refining leaves inside cubes whole, so the list has
// large cubes deep in the model and small ones near its surface, and no two of them overlap.
import io
import ./rows { Kind }
import ./scale { Scale }
import ./solid { true_kind }
import ./space { Cube, Side, has_no_repeats }
import ./voxels { Voxels, is_newly_inside }

// Lists the inside cubes, largest first, and then the surface cubes that remain after refining.
pub fn write(take voxels: Voxels, refinements: Size, scale: Scale, add: fn([u8]) fails io.Error) {
  // Each line gives its cube's true kind.
  claim before line(cube, side, kind, _) { kind == true_kind(voxels.triangles(), cube, side) }
  claim if succeeds {
    write_all(kind: :inside).calls.size == 1
      and write_newly_inside.calls.size == refinements
      and write_all(kind: :surface).calls.size == 1
  }

  // The first inside cubes are of the first size, each size is split in turn, and the surface cubes
  // are of the last.
  claim before write_all(listed, kind, _, _) {
    listed.is_halved(old voxels, if kind == :inside { 0 } else { refinements })
  }

  claim before write_newly_inside(coarse, fine, _, _) {
    coarse.is_halved(old voxels, write_newly_inside.calls.size) and fine.is_halved(coarse, 1)
  }

  add("x,y,z,size,kind\n")
  write_all(voxels, :inside, scale, add)
  for done in 0..refinements {
    invariant voxels.is_halved(old voxels, done), write_newly_inside.calls.size == done

    finer = voxels.refined()
    write_newly_inside(voxels, finer, scale, add)
    voxels = finer
  }

  write_all(voxels, :surface, scale, add)
}

fn write_all(voxels: Voxels, kind: Kind, scale: Scale, add: fn([u8]) fails io.Error) {
  require kind != :outside

  // Each cube of this kind has a line, and there are only as many lines as the tally says. So none
  // is listed twice.
  claim if succeeds {
    every cube in voxels.rows.cubes(kind) { line(cube, voxels.tally.side, kind) called }
  }

  claim if succeeds {
    line.calls.size == if kind == :inside { voxels.tally.inside } else { voxels.tally.surface }
  }

  places = voxels.rows.places()
  for at, (y, z) in places {
    invariant line.calls.size == voxels.rows.count_in(places[..at], kind)
    invariant every done in 0..at { is_row_listed(voxels, places[done].0, places[done].1, kind) }

    write_row(voxels, y, z, kind, scale, add)
  }
}

fn write_row(
  voxels: Voxels,
  y: Int,
  z: Int,
  kind: Kind,
  scale: Scale,
  add: fn([u8]) fails io.Error,
) {
  require kind != :outside
  claim if succeeds { is_row_listed(voxels, y, z, kind) }
  claim if succeeds { line.calls.size == voxels.rows.count_in([(y, z)], kind) }

  side = voxels.tally.side
  row = voxels.rows.touched[(y, z)]
  if kind == :surface {
    proof rows.surface_is_listed(row)
    for at, x in row.surface {
      invariant every done in 0..at { line(Cube { x: row.surface[done], y, z }, side, kind) called }

      add(line(Cube { x, y, z }, side, kind, scale))
    }
  } else {
    runs = row.inside_runs()
    for at, run in runs {
      invariant every done: Int {
        if rows.runs_have(runs[..at], done) { line(Cube { x: done, y, z }, side, kind) called }
      }

      for x in run.start..run.end {
        invariant every done in run.start..x { line(Cube { x: done, y, z }, side, kind) called }

        add(line(Cube { x, y, z }, side, kind, scale))
      }
    }
  }

  prove every x: Int {
    if row.kind_of(x) == kind { line(Cube { x, y, z }, side, kind) called }
  }
}

// Lists the inside cubes that came from splitting a surface cube. The others are listed already.
fn write_newly_inside(coarse: Voxels, fine: Voxels, scale: Scale, add: fn([u8]) fails io.Error) {
  proved require fine.is_halved(coarse, 1)

  // Each of them has a line, and there are only as many lines as the tally gains.
  claim if succeeds {
    every cube: Cube {
      if is_newly_inside(cube, coarse, fine) { line(cube, fine.tally.side, :inside) called }
    }
  }

  claim if succeeds {
    line.calls.size == fine.tally.inside - 8 * coarse.tally.inside
  }

  spec var listed: [Cube] = []
  places = fine.rows.places()
  for at, (y, z) in places {
    invariant has_no_repeats(listed), line.calls.size == listed.size
    invariant every cube in listed { line(cube, fine.tally.side, :inside) called }
    invariant every cube: Cube {
      listed.has(cube)
        == (places[..at].has((cube.y, cube.z)) and is_newly_inside(cube, coarse, fine))
    }

    cubes = newly_inside(coarse, fine, y, z)
    for cube in cubes { add(line(cube, fine.tally.side, :inside, scale)) }

    prove not places[..at].has((y, z))
    spec listed = listed + cubes
  }

  proof voxels.newly_inside_are_the_gain(coarse, fine, listed)
}

// Returns those of one row, in order.
fn newly_inside(coarse: Voxels, fine: Voxels, y: Int, z: Int) -> List<Cube> {
  claim has_no_repeats(result)
  claim every cube: Cube {
    result.has(cube) == (cube.y == y and cube.z == z and is_newly_inside(cube, coarse, fine))
  }

  parents = coarse.rows.touched.get((y.floor_div(2), z.floor_div(2))) else return []
  row = fine.rows.touched.get((y, z)) else return []
  var cubes = List<Cube>()
  for at, parent in parents.surface {
    invariant has_no_repeats(cubes)
    invariant every cube: Cube {
      cubes.has(cube)
        == (cube.y == y
          and cube.z == z
          and row.kind_of(cube.x) == :inside
          and parents.surface[..at].has(cube.x.floor_div(2)))
    }

    if row.kind(2 * parent) == :inside { cubes.push(Cube { x: 2 * parent, y, z }) }
    if row.kind(2 * parent + 1) == :inside { cubes.push(Cube { x: 2 * parent + 1, y, z }) }
  }

  cubes
}

spec fn is_row_listed(voxels: Voxels, y: Int, z: Int, kind: Kind) -> Bool {
  every cube: Cube {
    if cube.y == y and cube.z == z and voxels.rows.kind_of(cube) == kind {
      line(cube, voxels.tally.side, kind) called
    }
  }
}

fn line(cube: Cube, side: Side, kind: Kind, scale: Scale) -> Text {
  cells(cube, side, kind, scale, ending: "\n")
}

pub fn cells(cube: Cube, side: Side, kind: Kind, scale: Scale, ending: Str) -> Text {
  x = scale.length_text(cube.x * side)
  y = scale.length_text(cube.y * side)
  z = scale.length_text(cube.z * side)
  "{x},{y},{z},{scale.length_text(side)},{kind.name}{ending}"
}
