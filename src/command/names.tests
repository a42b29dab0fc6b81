// Which part each face is in, and which names are refused.
import server/scenarios { run_command }
import ../main { View, on_machine, printed, refused }
import ../reference { obj_text, point }
import ../samples { box, brick, part, peg_at }

test "a name that comes again continues its part" with scenarios {
  sink = reference.brick(point(2, -3, -3), point(12, 3, 3))
  corners = [point(20, 0, 0), point(20, 9, 0), point(29, 0, 0), point(20, 0, 9)]
  input = [
    obj_text(reference.octahedron(7)),
    "o spare\no empty\n",
    part("  heat \t sink  # copper\ng top", obj_text(sink[..5])),
    part(
      "spare\nusemtl steel",
      obj_text(List.filled_by(4, at => reference.face_opposite(corners, at))),
    ),
    part("heat sink\ng bottom", obj_text(sink[5..])),
    part("", brick(point(21, 1, 1), point(22, 2, 2)).as_triangles()),
  ].join("")
  on_machine(() => {
    expect run_command("- --parts --size 1.5 --refine 1 --show volume", input: input) == printed("""
      part A: unnamed
      size  inside  surface  min volume  max volume
      1.5       28      247        94.5     928.125
      0.75     532     1048    224.4375    666.5625

      part B: heat sink
      size  inside  surface  min volume  max volume
      1.5       20      268        67.5         972
      0.75     432     1068      182.25    632.8125

      part C: spare
      size  inside  surface  min volume  max volume
      1.5        1      146       3.375     496.125
      0.75      84      566     35.4375   274.21875

      all parts
      size  inside  surface  min volume  max volume
      1.5       49      594     165.375    2170.125
      0.75    1048     2462     442.125  1480.78125
      """)
  })
}

test "solids with one name cancel where they overlap" with scenarios {
  input = part("Body", box(1, 19).as_quads()) + part("Body", box(5, 15).as_quads())
  on_machine(() => {
    expect run_command("- --parts --size 2 --show volume", input: input) == printed("""
      part A: Body
      size  inside  surface  min volume  max volume
      2        296      640        2368        7488

      all parts
      size  inside  surface  min volume  max volume
      2        296      640        2368        7488
      """)
  })
}

test "names that differ after a # are two parts" with scenarios {
  input = part("Body#1", box(0, 100).as_quads()) + part("Body#2", box(10, 90).as_quads())
  on_machine(() => {
    expect run_command("- --parts --size 8 --refine 1 --show volume", input: input) == printed("""
      part A: Body#1
      size  inside  surface  min volume  max volume
      8          0     2015           0     1031680
      4       2906     9918      185984      820736

      part B: Body#2
      size  inside  surface  min volume  max volume
      8        729      602      373248      681472
      4       6859     2402      438976      592704

      all parts
      size  inside  surface  min volume  max volume
      8        729     2015      373248     1404928
      4       9765     9918      624960     1259712
      """)
    expect run_command("- --parts --size 1 --show volume", input: input).stdout
      .ends_with(" 1061208\n")
  })
}

test "only a # by itself ends a name, but any # ends another line" with scenarios {
  input = "#four pegs\no peg #1\n{peg_at(1)}o peg  #2 # spare #9\n{peg_at(3, "#note")}"
    + "o #3\n{peg_at(9)}o # no name\n{peg_at(13)}"
  on_machine(() => {
    expect run_command("- --parts --size 4 --show cubes", input: input) == printed("""
      x,y,z,size,kind,part
      0,0,0,4,surface,peg #1
      0,0,0,4,surface,peg #2
      4,0,0,4,surface,peg #2
      8,0,0,4,surface,#3
      12,0,0,4,surface,unnamed
      """)
  })
}

test "a name with a code that hides text is refused" with scenarios {
  input = "o heat\tsink\n{peg_at(1)}o a\u{1b}[8mb\n{peg_at(9)}"
  view = each(View.all)
  on_machine(() => {
    expect run_command("- --parts --size 4 --show {view.name}", input: input)
      == refused(1, "line 10: a part's name has a control character")
  })
}

test "a name with a Unicode control character, or a formula, is printed as it is" with scenarios {
  input = part("a\u{9b}b", box(1, 2).as_quads())
    + part("=1+1", brick(point(2, 1, 1), point(5, 2, 2)).as_quads())
  on_machine(() => {
    expect run_command("- --parts --size 4 --show cubes", input: input) == printed("""
      x,y,z,size,kind,part
      0,0,0,4,surface,a\u{9b}b
      0,0,0,4,surface,=1+1
      4,0,0,4,surface,=1+1
      """)
  })
}
