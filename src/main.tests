// These tests run the real main on a simulated machine.
import server/scenarios { CommandResult, run_command, write_file }
import ./reference

fn with_models(scene: fn()) {
  scenarios.run(main, autostart: false, () => {
    write_file("box.obj", reference.obj_text(reference.box(0, 8)))
    write_file("open.obj", reference.obj_text(reference.box(0, 8)[1..]))
    write_file("huge.obj", reference.obj_text(reference.octahedron(1_000_000_000_000)))
    scene()
  })
}

fn printed(lines: Str) -> CommandResult { CommandResult { stdout: "{lines}\n" } }

fn refused(exit_code: u8, message: Str) -> CommandResult {
  CommandResult { exit_code, stderr: "voxels: {message}\n" }
}

test "the volume bounds are printed exactly" with scenarios {
  with_models(() => {
    expect run_command("box.obj --size 1.5") == printed("""
      size  inside  surface  min volume  max volume
      1.5       64      279         216    1157.625
      """)
  })
}

test "a bad model is refused with exit code 1" with scenarios {
  with_models(() => {
    expect run_command("open.obj --size 0.5") == refused(
      1,
      "the model isn't closed: there's a gap at (0, 8, 8), on the line through (0, 0, 0)",
    )
    expect run_command("- --size 1", input: "v 0 0 0\r\nv 1 2.5 3\r\n")
      == refused(1, "line 2: a corner needs three whole numbers")
    expect run_command("- --size 1", input: "") == refused(1, "the model has no triangles")
  })
}

test "a bad command line or a missing file is refused with exit code 2" with scenarios {
  with_models(() => {
    expect run_command("none.obj --size 1") == refused(2, "\"none.obj\": no such file or folder")
    expect run_command("huge.obj --size 400000000000.5") == refused(2, "{scale.TooFine {}}")
    for arguments in ["box.obj", "box.obj --size 0", "box.obj --size big"] {
      outcome = run_command(arguments)
      expect outcome.exit_code == 2 and outcome.stdout == "" and outcome.stderr.contains("--size")
    }
  })
}
