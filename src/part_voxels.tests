import tasks
import ./model { Model }
import ./reference { Shapes, SmallSide, point }
import ./space { Cube, Point, Triangle }
import ./voxels { Voxels }

pub fn voxels_of(parts: [List<Triangle>], side: Side) -> PartVoxels {
  PartVoxels(Frozen.of(Assembly(reference.numbered(parts))), side)
}

fn Tallies.tables(self) -> List<Tally> { @by_part + [@all] }

test "the counts match the reference" (shapes: Shapes, side: SmallSide) {
  parts = shapes.map(shape => shape.triangles())
  cubes = reference.nearby_cubes(side).map(cube => reference.kind_and_parts(parts, cube, side))
  for table, tally in voxels_of(parts, side).tallies().tables() {
    counted = cubes.filter(((_, owners)) => table == parts.size or owners.has(table))
    expect tally.inside == counted.count(((kind, _)) => kind == :inside)
    expect tally.surface == counted.count(((kind, _)) => kind == :surface)
  }
}

test "a lone part has the counts of a plain model" (shape: reference.Shape, side: SmallSide) {
  plain = Voxels(Model(shape.triangles()), side).tally
  expect voxels_of([shape.triangles()], side).tallies().tables() == [plain, plain]
}

test "refining loosens no table's bounds" (shapes: Shapes) {
  var voxels = voxels_of(shapes.map(shape => shape.triangles()), 4)
  for _ in 0..2 {
    coarse = voxels.tallies().tables()
    voxels = voxels.refined()
    for table, fine in voxels.tallies().tables() {
      expect coarse[table].lower_bound() <= fine.lower_bound()
      expect fine.upper_bound() <= coarse[table].upper_bound()
    }
  }
}

type Start = Int where -6 <= it <= 0
type Length = Int where 1 <= it <= 12
data Brick { start: [Start; 3], lengths: [Length; 3] }
type Bricks = List<Brick> where 1 <= it.size <= 4

fn Brick.low(self) -> Point { point(@start[0], @start[1], @start[2]) }

fn Brick.high(self) -> Point {
  point(@start[0] + @lengths[0], @start[1] + @lengths[1], @start[2] + @lengths[2])
}

fn Brick.has(self, unit: Cube) -> Bool {
  (low, high) = (@low(), @high())
  low.x <= unit.x < high.x and low.y <= unit.y < high.y and low.z <= unit.z < high.z
}

// A brick is made of whole units, so counting those gives the exact volumes.
test "the volume that each part keeps is between its bounds" (bricks: Bricks, side: SmallSide) {
  var volumes = List.filled(bricks.size + 1, 0)
  for unit in reference.cubes_around(Cube { x: 3, y: 3, z: 3 }, 9) {
    keeper = bricks.find_last_where(brick => brick.has(unit)) else continue
    volumes[keeper] += 1
    volumes[bricks.size] += 1
  }

  parts = bricks.map(brick => reference.brick(brick.low(), brick.high()))
  for table, tally in voxels_of(parts, side).tallies().tables() {
    expect tally.lower_bound() <= volumes[table] <= tally.upper_bound()
  }
}

test "a stack of plates takes less than twice the memory of its crossings and cubes" {
  plates =
    List.filled_by(64, at => reference.brick(point(8 * at + 1, 1, 1), point(8 * at + 5, 39, 39)))
  assembly = Frozen.of(Assembly(reference.numbered(plates)))
  plain = Voxels(Model(plates.flat_map(plate => plate)), 2).tally

  // As one model, each row has two surface cubes and two crossings in each plate, of 8 bytes each.
  limits = tasks.Limits { memory: 2 * 32 * 64 * 20 * 20 }
  expect tasks.isolated(limits: limits, () => PartVoxels(assembly, 2).tallies().all) == plain
}
