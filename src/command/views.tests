// The table, the layers and the list of a model that isn't in parts.
import server/scenarios { run_command, write_file }
import ../main { on_machine, printed }
import ../reference { SmallSide, SoundTetrahedra, obj_text, point }
import ../samples { box, corner_lines, tetrahedron_faces }
import ../space { Cube }

test "the volume bounds are printed exactly" with scenarios {
  on_machine(() => {
    write_file("box.obj", obj_text(reference.box(0, 8)))
    expect run_command("box.obj --size 1.5 --show volume") == printed("""
      size  inside  surface  min volume  max volume
      1.5       64      279         216    1157.625
      """)
  })
}

test "each refinement adds a line of bounds, even past whole-number sizes" with scenarios {
  on_machine(() => {
    write_file("box.obj", obj_text(reference.box(0, 8)))
    expect run_command("box.obj --size 2 --refine 2 --show volume") == printed("""
      size  inside  surface  min volume  max volume
      2          8      208          64        1728
      1        216      784         216        1000
      0.5     2744     3088         343         729
      """)
  })
}

test "the largest model's bounds are printed exactly" with scenarios {
  input = box(0, 1_000_000_000_000).as_quads()
  on_machine(() => {
    outcome = run_command("- --size 1000000000000 --refine 2 --show volume", input: input)
    expect outcome == printed("""
      size           inside  surface                            min volume                              max volume
      1000000000000       0       27                                     0  27000000000000000000000000000000000000
      500000000000        0       64                                     0   8000000000000000000000000000000000000
      250000000000        8      208  125000000000000000000000000000000000   3375000000000000000000000000000000000
      """)
  })
}

const wedge = """
  v 1 1 1
  v 10 1 1
  v 1 6 1
  v 1 1 3
  f 1 3 2
  f 1 2 4
  f 1 4 3
  f 2 3 4
  """

test "layers go upward, with x to the right and y toward the top" with scenarios {
  on_machine(() => {
    expect run_command("- --size 2", input: wedge) == printed("""
      size 2: # surface, o inside, . outside
      x 0 to 12, from left to right
      y 0 to 8, from bottom to top

      z 0 to 2
      #.....
      ###...
      #####.
      ######

      z 2 to 4
      ......
      ......
      ##....
      ###...

      size  inside  surface  min volume  max volume
      2          0       20           0         160
      """)
  })
}

test "refined layers are those of the smallest cubes" with scenarios {
  on_machine(() => {
    refined = run_command("- --size 3 --refine 2", input: wedge).stdout
    direct = run_command("- --size 0.75", input: wedge).stdout
    expect refined.starts_with("size 0.75: ")
    expect refined.cut_text("\nsize  ").0 == direct.cut_text("\nsize  ").0
  })
}

test "refined layers may start below zero, at a fraction" with scenarios {
  input = "v -4 -4 -2\nv -4 4 -2\nv 5 -4 -2\nv -4 -4 5\n{tetrahedron_faces}"
  on_machine(() => {
    expect run_command("- -s 3 -r 1", input: input) == printed("""
      size 1.5: # surface, o inside, . outside
      x -4.5 to 6, from left to right
      y -4.5 to 4.5, from bottom to top

      z -3 to -1.5
      ##.....
      ###....
      ####...
      #####..
      ######.
      #######

      z -1.5 to 0
      #......
      ##.....
      ###....
      #####..
      #o####.
      ######.

      z 0 to 1.5
      .......
      #......
      ##.....
      ###....
      ####...
      #####..

      z 1.5 to 3
      .......
      .......
      #......
      ##.....
      ###....
      ####...

      z 3 to 4.5
      .......
      .......
      .......
      .......
      ##.....
      ###....

      z 4.5 to 6
      .......
      .......
      .......
      .......
      .......
      #......

      size  inside  surface  min volume  max volume
      3          0       25           0         675
      1.5        1       80       3.375     273.375
      """)
  })
}

// The box fixes the grid's extent, and makes hollows of the tetrahedra.
test "the layers match the reference, cube for cube" (tetrahedra: SoundTetrahedra, side: SmallSide)
    with scenarios {
  triangles = reference.triangles_of(tetrahedra) + reference.box(-4 * side, 4 * side)
  var expected = ""
  for z in -5..5 {
    expected.add("z {z * side} to {(z + 1) * side}\n")
    for y in reverse -5..5 {
      for x in -5..5 {
        expected.add(match reference.kind(triangles, Cube { x, y, z }, side) {
          :outside => "."
          :inside => "o"
          :surface => "#"
        })
      }

      expected.add("\n")
    }

    expected.add("\n")
  }

  on_machine(() => {
    outcome = run_command("- --size {side}", input: obj_text(triangles))
    expect outcome.exit_code == 0 and outcome.stdout.contains("top\n\n{expected}size ")
  })
}

test "the list of cubes gives each one's lowest corner" with scenarios {
  on_machine(() => {
    input = obj_text(reference.box(-2, -1))
    expect run_command("- --size 2.5 --show cubes", input: input)
      == printed("x,y,z,size,kind\n-2.5,-2.5,-2.5,2.5,surface")
  })
}

test "a refined list has the large inside cubes, the small ones, and then the surface"
    with scenarios {
  corners = [point(3, 3, 3), point(3, 19, 3), point(19, 3, 3), point(3, 3, 19)]
  var expected = """
    x,y,z,size,kind
    4,4,4,4,inside
    8,4,4,2,inside
    10,4,4,2,inside
    8,6,4,2,inside
    4,8,4,2,inside
    6,8,4,2,inside
    4,10,4,2,inside
    8,4,6,2,inside
    4,8,6,2,inside
    4,4,8,2,inside
    6,4,8,2,inside
    4,6,8,2,inside
    4,4,10,2,inside
    """
  for cube in reference.cubes_around(Cube { x: 5, y: 5, z: 5 }, 5) {
    if reference.kind_in_tetrahedron(corners, cube, 2) == :surface {
      expected.add("\n{2 * cube.x},{2 * cube.y},{2 * cube.z},2,surface")
    }
  }

  input = corner_lines(corners) + tetrahedron_faces
  on_machine(() => {
    expect run_command("- --size 4 --refine 1 --show cubes", input: input) == printed(expected)
  })
}

// In quarters of a unit, the cubes of size 1.5 and 0.75 have sides of 6 and 3.
fn quarters(text: Str) -> Int {
  number = 4.0 * (text.to_float() else panic("that's a number"))
  expect number == number.floor()
  number.to_int() else panic("that's a small number")
}

test "the table, the layers and the list agree at a fractional size" (tetrahedra: SoundTetrahedra)
    with scenarios {
  input = obj_text(reference.triangles_of(tetrahedra) + reference.box(-5, 5))
  on_machine(() => {
    layers = run_command("- --size 1.5 --refine 1", input: input).stdout
    drawn = layers.lines().filter(line => not line.has(' ')).join("")
    (inside, surface) = (drawn.count("o"), drawn.count("#"))
    bounds = [inside, inside + surface].map(count => F64(count) * 0.75 * 0.75 * 0.75)
    last_line = layers.lines().last() else panic("there's a table")
    expect last_line.words().list().join(" ") == "0.75 {inside} {surface} {bounds[0]} {bounds[1]}"

    list = run_command("- --size 1.5 --refine 1 --show cubes", input: input).stdout
    var volumes = Map.of_pairs([("inside", 0), ("surface", 0)])
    for line in list.lines()[1..] {
      [x, y, z, size, kind] = line.split(',').list() else panic("a line has five cells")
      expect [x, y, z].all(start => quarters(start) % quarters(size) == 0)
      volumes[kind] += quarters(size).pow(3)
    }

    expect volumes.values() == [27 * inside, 27 * surface]
  })
}
