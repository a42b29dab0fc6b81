import ./cube_list
import ./model { Model }
import ./reference { SoundTetrahedra }
import ./scale { scale_of }
import ./space { Triangle }

data Listed { x: Int, y: Int, z: Int, size: Int, kind: Kind }

fn number(text: Str) -> Int { text.to_int() else panic("these sizes are whole numbers") }

// Lists cubes of size 4, refined twice.
fn listed(triangles: [Triangle]) -> List<Listed> {
  var output = List<u8>()
  _ = cube_list.write(
    :plain(Voxels(Model(triangles), 4)),
    2,
    scale_of("4"),
    bytes => output.extend(bytes),
  )
  output.utf8_lossy().lines()[1..].map(line => {
    [x, y, z, size, name] = line.split(',').list() else panic("a line has five cells")
    kind = Kind.from_name(name) else panic("that's a kind")
    Listed { x: number(x), y: number(y), z: number(z), size: number(size), kind }
  })
}

test "refining leaves inside cubes whole" {
  cubes = listed(reference.box(0, 12))
  expect cubes[0] == Listed { x: 4, y: 4, z: 4, size: 4, kind: :inside }
  expect [4, 2, 1].map(size => cubes.count(cube => cube.size == size and cube.kind == :inside))
    == [1, 4.pow(3) - 2.pow(3), 10.pow(3) - 8.pow(3)]
}

test "the listed cubes fill the solid, with no gaps or overlaps" (tetrahedra: SoundTetrahedra) {
  triangles = reference.box(-5, 5) + reference.triangles_of(tetrahedra)
  var filled = Map<Cube, Kind>()
  for cube in listed(triangles) {
    for z in cube.z..cube.z + cube.size {
      for y in cube.y..cube.y + cube.size {
        for x in cube.x..cube.x + cube.size {
          expect not filled.has(Cube { x, y, z })
          filled[Cube { x, y, z }] = cube.kind
        }
      }
    }
  }

  for cube in reference.nearby_cubes(1) {
    expect (filled.swap_remove(cube) else :outside) == reference.kind(triangles, cube, 1)
  }

  expect filled.is_empty()
}
