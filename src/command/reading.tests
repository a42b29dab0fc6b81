// A file's lines, and the refusal of a bad file or command line.
import server/scenarios { run_command, write_file }
import ../main { on_machine, printed, refused }
import ../reference { SoundTetrahedra, obj_text }
import ../samples { box }
import ../scale

test "a solid whose lines end in a lone carriage return is read" with scenarios {
  first = obj_text(reference.box(1, 2))
  second = obj_text(reference.box(4, 5)).replace("\n", "\r")
  on_machine(() => {
    expect run_command("- --size 3 --show volume", input: first + second) == printed("""
      size  inside  surface  min volume  max volume
      3          0        2           0          54
      """)
  })
}

test "a line's number counts every kind of ending" with scenarios {
  input = "o lid\rv 0 0 0\r\n\nv 1.000 2 3\rv 1 2 3.5\n"
  on_machine(() => {
    expect run_command("- --parts --size 1", input: input)
      == refused(1, "line 5: a corner needs three whole numbers")
  })
}

table LineEnding | text: Str {
  lf             | "\n"
  cr_lf          | "\r\n"
  cr             | "\r"
}

// What an exporter may write after a statement.
data Layout { has_comment: Bool, has_group: Bool, ending: LineEnding }
type Layouts = List<Layout> where 1 <= it.size <= 8

fn laid_out(statements: [Str], layouts: Layouts) -> Text {
  var text = ""
  for at, statement in statements {
    layout = layouts[at % layouts.size]
    text.add(statement)
    if layout.has_comment { text.add(" # f 1 2 3") }
    if layout.has_group { text.add("{layout.ending.text}g part") }
    text.add(layout.ending.text)
  }

  text
}

test "no layout hides a statement, or shifts a line's number" (
  tetrahedra: SoundTetrahedra,
  layouts: Layouts,
) with scenarios {
  plain = obj_text(reference.triangles_of(tetrahedra))
  text = laid_out(plain.lines(), layouts)
  line_count = text.count("\n") + text.count("\r") - text.count("\r\n")
  on_machine(() => {
    expected = run_command("- --size 2", input: plain)
    expect expected.exit_code == 0
    expect run_command("- --size 2", input: text) == expected
    expect run_command("- --size 2", input: "{text}f 1 2")
      == refused(1, "line {line_count + 1}: a face needs three or four corners")
  })
}

test "a bad model is refused with exit code 1" with scenarios {
  on_machine(() => {
    write_file("open.obj", obj_text(reference.box(0, 8)[1..]))
    expect run_command("open.obj --size 0.5") == refused(
      1,
      "the model isn't closed: there's a gap at (0, 8, 8), on the line through (0, 0, 0)",
    )
    expect run_command("- --size 1", input: "v 0 0 0\r\nv 1 2.5 3\r\n")
      == refused(1, "line 2: a corner needs three whole numbers")
    expect run_command("- --size 1", input: "") == refused(1, "the model has no triangles")
  })
}

test "a bad command line or a missing file is refused with exit code 2" with scenarios {
  on_machine(() => {
    write_file("box.obj", obj_text(reference.box(0, 8)))
    write_file("huge.obj", obj_text(reference.octahedron(1_000_000_000_000)))
    expect run_command("none.obj --size 1") == refused(2, "\"none.obj\": no such file or folder")
    expect run_command("huge.obj --size 400000000000.5") == refused(2, "{scale.TooFine {}}")
    expect run_command("box.obj --size 1 --refine 1000000") == refused(2, "{scale.TooFine {}}")
    for arguments in ["box.obj", "box.obj --size 0", "box.obj --size big"] {
      outcome = run_command(arguments)
      expect outcome.exit_code == 2 and outcome.stdout == "" and outcome.stderr.contains("--size")
    }
  })
}

test "a size that's too fine for the corners is refused, with no warning" with scenarios {
  input = "{box(0, 1_000_000_000_000).as_quads()}v 0 0 0\n"
  on_machine(() => {
    expect run_command("- --size 400000000000.5 --show volume", input: input)
      == refused(2, "{scale.TooFine {}}")
  })
}
