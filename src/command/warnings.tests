// The warnings for a corner that no face uses, and for a part that later ones cover.
import server/scenarios { run_command, write_file }
import ../main { View, on_machine, printed, refused, warned }
import ../reference { obj_text, point }
import ../samples { Brick, box, brick, part, peg_at, prism, resin }
import ../space { Cube }

test "two files that each count from 1 get a warning when they're joined" with scenarios {
  input = part("big", prism(box(0, 100).corners(), first: 1))
    + part("small", prism(box(10, 90).corners(), first: 1))
  tables = printed("""
    part A: big
    size  inside  surface  min volume  max volume
    8          0     1413           0      723456

    part B: small
    size  inside  surface  min volume  max volume
    8       1331     1413      681472     1404928

    all parts
    size  inside  surface  min volume  max volume
    8       1331     1413      681472     1404928
    """)
  on_machine(() => {
    expect run_command("- --parts --size 8 --show volume", input: input)
      == warned(tables, ["no face uses corner 9"])
  })
}

test "a file that's cut short among a part's corners gets a warning" with scenarios {
  block = part("resin", resin.as_quads())
  on_machine(() => {
    expect run_command("- --parts --size 4", input: "{block}o chip\nv 10 10 5\n")
      == warned(run_command("- --parts --size 4", input: block), ["no face uses corner 9"])
  })
}

test "the first unused corner is named, even if another has its position" with scenarios {
  input = "v 1 1 1\nv 9 1 1\nv 9 1 1\nv 1 9 1\nv 1 1 9\nv 50 50 50\no a\u{1b}[8mb\n"
    + "f 1 2 4\nf 1 2 5\nf 1 4 5\nf -5 -3 -2\n"
  layers = printed("""
    size 4: # surface, o inside, . outside
    x 0 to 12, from left to right
    y 0 to 12, from bottom to top

    z 0 to 4
    #..
    ##.
    ###

    z 4 to 8
    ...
    #..
    ##.

    z 8 to 12
    ...
    ...
    #..

    size  inside  surface  min volume  max volume
    4          0       10           0         640
    """)
  on_machine(() => {
    expect run_command("- --size 4", input: input) == warned(layers, ["no face uses corner 3"])
  })
}

// One of the corners above a face, and which end its number counts from.
data Pick { at: u8, counts_back: Bool }
type Statement = corner | name(Bool) | triangle([Pick; 3]) | quad([Pick; 4])
type Statements = List<Statement> where it.size <= 12

// All the corners are at one point, so any faces make a closed model, and only numbers tell the
// corners apart.
test "a run warns of the first corner that no face names, if there is one" (
  statements: Statements,
  view: View,
  has_parts: Bool,
) with scenarios {
  var input = "v 1 1 1\n", count = 1, unused: List<Int> = [1], has_faces = false
  for statement in statements {
    picks: List<Pick> = match statement {
      :corner => {
        input.add("v 1 1 1\n")
        count += 1
        unused.push(count)
        continue
      }
      :name(name) => {
        input.add("o {name}\np 1\n")
        continue
      }
      :triangle(three) => copy three[..]
      :quad(four) => copy four[..]
    }

    input.add("f")
    for pick in picks {
      number = Int(pick.at) % count + 1
      input.add(" {if pick.counts_back { number - count - 1 } else { number }}/{count}")
      unused.retain(other => other != number)
    }

    input.add("\n")
    has_faces = true
  }

  command = "- --size 2 --show {view.name}{if has_parts { " --parts" } else { "" }}"
  on_machine(() => {
    outcome = run_command(command, input: input)
    if has_faces {
      expect outcome.exit_code == 0
      expect outcome == warned(outcome, unused.first_items(1).map(at => "no face uses corner {at}"))
    } else {
      expect outcome == refused(1, "the model has no triangles")
    }
  })
}

test "a part that a later one swallows gets a warning, in every view" with scenarios {
  input = part("chip", box(3, 5).as_quads()) + part("resin", box(1, 7).as_quads())
  var inside = "", surface = ""
  for cube in reference.cubes_around(Cube { x: 2, y: 2, z: 2 }, 2) {
    place = "{2 * cube.x},{2 * cube.y},{2 * cube.z},2"
    if [cube.x, cube.y, cube.z].all(at => at is 1 | 2) {
      inside.add("{place},inside,resin\n")
    } else {
      surface.add("{place},surface,resin\n")
    }
  }

  view = each(View.all)
  on_machine(() => {
    outcome = run_command("- --parts --size 4 --refine 1 --show {view.name}", input: input)
    expect outcome.exit_code == 0
    expect outcome == warned(outcome, ["later parts cover all of part chip"])
    if view == :cubes {
      expect outcome.stdout == "x,y,z,size,kind,part\n{inside}{surface}"
    }

    // At the first size, the chip shares the resin's surface cubes.
    expect run_command("- --parts --size 4 --show {view.name}", input: input).stderr == ""
  })
}

test "two later parts may cover a part between them" with scenarios {
  halves = [(-9, 3), (-3, 9)].map(((x, end)) => brick(point(x, -9, -9), point(end, 9, 9)))
  input = part("chip", box(-5, 5).as_quads()) + part("left", halves[0].as_triangles())
  on_machine(() => {
    expect run_command("- --parts --size 2", input: input).stderr == ""
    expect run_command(
      "- --parts --size 2",
      input: input + part("right", halves[1].as_triangles()),
    ).stderr == "voxels: warning: later parts cover all of part chip\n"
  })
}

test "a run may have both warnings, and the layers show no covered part" with scenarios {
  input = part("chip", box(3, 5).as_quads())
    + part("resin", box(1, 7).as_quads())
    + part("lead", brick(point(7, 1, 1), point(11, 5, 5)).as_quads())
    + "v 0 0 0\n"
  layers = printed("""
    size 2: # surface, letters inside, . outside
    x 0 to 12, from left to right
    y 0 to 8, from bottom to top

    z 0 to 2
    ####..
    ######
    ######
    ######

    z 2 to 4
    ####..
    #BB###
    #BB#C#
    ######

    z 4 to 6
    ####..
    #BB###
    #BB###
    ######

    z 6 to 8
    ####..
    ####..
    ####..
    ####..

    part A: chip
    size  inside  surface  min volume  max volume
    4          0        8           0         512
    2          0        0           0           0

    part B: resin
    size  inside  surface  min volume  max volume
    4          0        8           0         512
    2          8       56          64         512

    part C: lead
    size  inside  surface  min volume  max volume
    4          0        8           0         512
    2          1       26           8         216

    all parts
    size  inside  surface  min volume  max volume
    4          0       12           0         768
    2          9       73          72         656
    """)
  on_machine(() => {
    expect run_command("- --parts --size 4 --refine 1", input: input)
      == warned(layers, ["no face uses corner 25", "later parts cover all of part chip"])
  })
}

// These boxes are nearly concentric, so one often covers another, or all but an end of it.
data Nested { radius: reference.Reach, shift: reference.Small }

fn Nested.brick(self) -> Brick {
  reach = 3 * @radius - 2
  brick(point(@shift - reach, -reach, -reach), point(@shift + reach, reach, reach))
}

test "a run warns of just the parts that its list lacks, in order, after an unused corner" (
  boxes: [Nested; 4],
  view: View,
  is_refined: Bool,
  has_stray_corner: Bool,
) with scenarios {
  names = ["pin", "core", "shell", "case"]
  input = List.filled_by(4, at => part(names[at], boxes[at].brick().as_quads())).join("")
    + if has_stray_corner { "v 0 0 0\n" } else { "" }
  size = if is_refined { "8 --refine 2" } else { "2" }
  on_machine(() => {
    list = run_command("- --parts --size 2 --show cubes", input: input).stdout
    var expected: List<Text> = if has_stray_corner { ["no face uses corner 33"] } else { [] }
    for name in names {
      if not list.contains(",{name}\n") { expected.push("later parts cover all of part {name}") }
    }

    outcome = run_command("- --parts --size {size} --show {view.name}", input: input)
    expect outcome.exit_code == 0 and outcome == warned(outcome, expected)
  })
}

test "a warning shows a name as a refusal does" with scenarios {
  // This has a comma, quotes, a byte that isn't UTF-8 and a mark that reverses the text after it.
  heading = concat(["o a, \"b\" ", [0xe4], "\u{202e}{"c".repeat(2000)}\n"])
  on_machine(() => {
    write_file("lid.obj", concat([heading, obj_text(reference.box(3, 5)[1..])]))
    write_file("chip.obj", concat([heading, peg_at(1), part("resin", box(-5, 9).as_quads())]))
    refusal = run_command("lid.obj --parts --size 2").stderr
    named = refusal.trim_prefix("voxels: ").cut_text(": the model isn't closed").0
    expect named.starts_with("part a, \"b\" ") and named.ends_with("c".repeat(2000))
    expect run_command("chip.obj --parts --size 2").stderr
      == "voxels: warning: later parts cover all of {named}\n"
  })
}

test "a refused run has no warning" with scenarios {
  options = each("", " --parts")
  huge = obj_text(reference.octahedron(1_000_000_000_000))
  cases: List<(Text, u8)> = [("f 1 2", 1), ("{peg_at(1)}f -3 -2 -1", 1), (huge, 2)]
  (input, exit_code) = cases[each(0..cases.size)]
  on_machine(() => {
    outcome = run_command("- --size 400000000000.5{options}", input: "{input}\nv 0 0 0\n")
    expect outcome.exit_code == exit_code
    expect outcome == run_command("- --size 400000000000.5{options}", input: input)
  })
}
