// The command: reads a model, converts it and prints the result.
import cli
import io
import system
import ./assembly { Assembly }
import ./cube_list
import ./model { Model }
import ./obj
import ./part_list
import ./part_voxels { PartVoxels, Tallies }
import ./report
import ./scale { Scale }
import ./voxels { Tally, Voxels, is_tally_of }

// Converts a closed triangle model into inside, outside and surface cubes, and bounds its volume.
data Options {
  model: cli.FileOrDash,  // an OBJ file with whole-number corners, or - for standard input
  size: Scale,            // the length of a cube's edges, such as 10 or 0.25
  refine: Size = 0,       // split the surface cubes in eight, this many times
  show: View = :layers,   // what to print
  parts: Bool,            // treat each "o NAME" as a part; later parts win where they overlap
}

pub type View =
  | layers  // a picture of each layer, and then the volume bounds
  | volume  // only the volume bounds
  | cubes   // a CSV list of the inside and surface cubes

Options is cli.Cli {
  model as "MODEL",
  size as "-s --size SIZE",
  refine as "-r --refine",
  show as "--show",
  parts as "--parts"
}

// A likely slip in the file, which doesn't stop it from being converted.
type Warning = unused_corner(number: Int) | covered_part(name: obj.Name)

Warning is Shown {
  fn text(self) -> Text {
    match self {
      :unused_corner(number) => "no face uses corner {number}"
      :covered_part(name) => "later parts cover all of part {name.utf8_lossy()}"
    }
  }
}

fn read_faces(options: Options, edit warnings: List<Warning>) -> obj.Faces {
  var parser = obj.Parser(reads_names: options.parts)
  io.reader_or_stdin(options.model.path())
    .each_line(system.no_limit, text => parser.add_lines(text))
  if parser.first_unused_corner() is some(number) { warnings.push(:unused_corner(number)) }
  parser.into_faces()
}

// Returns the finest voxels, and the tally at each size on the way to them.
fn refine(take voxels: Voxels, refinements: Size) -> (Voxels, List<Tally>) {
  claim result.0.triangles() == voxels.triangles(), result.1.size == refinements + 1
  claim result.1[0] == voxels.tally, result.1[refinements] == result.0.tally

  // Each line of the table is the tally of this model's cubes, at that line's size.
  claim every tally in result.1 { is_tally_of(tally, voxels.triangles()) }

  // No line of the table is looser than the one above it.
  claim every at in 1..result.1.size { result.1[at].tightens(result.1[at - 1]) }

  var tallies: List<Tally> = [voxels.tally]
  for _ in 0..refinements {
    voxels = voxels.refined()
    tallies.push(voxels.tally)
  }

  (voxels, tallies)
}

fn convert(options: Options, edit warnings: List<Warning>, add: fn([u8]) fails io.Error) {
  scale = options.size.with_room_to_halve(options.refine)
  voxels =
    Voxels(Model(obj.all_triangles(read_faces(options, edit warnings))).in_steps(scale), scale.side)
  match options.show {
    :layers => {
      (finest, tallies) = refine(voxels, options.refine)
      report.write_layers(finest, scale, add)
      add(report.volume_table(tallies, scale))
    }
    :volume => add(report.volume_table(refine(voxels, options.refine).1, scale))
    :cubes => cube_list.write(voxels, options.refine, scale, add)
  }
}

// Returns the finest voxels, and the tallies at each size on the way to them.
fn refine_parts(take voxels: PartVoxels, refinements: Size) -> (PartVoxels, List<Tallies>) {
  spec parts = (old voxels).assembly.parts
  claim result.0.assembly.parts == parts, result.1.size == refinements + 1
  claim result.1[0].all.side == voxels.side, result.1[refinements].all.side == result.0.side

  // Each line of every table has the assembly's true counts, at that line's size.
  claim every tallies in result.1 { tallies.are_true(parts, tallies.all.side) }

  // No line of any table is looser than the one above it.
  claim every at in 1..result.1.size { result.1[at].tighten(result.1[at - 1]) }

  var sizes: List<Tallies> = [voxels.tallies()]
  for done in 0..refinements {
    invariant voxels.assembly.parts == parts,
      sizes.size == done + 1,
      sizes[done].all.side == voxels.side

    voxels = voxels.refined()
    sizes.push(voxels.tallies())
    proof part_voxels.halving_tightens(sizes[done], sizes[done + 1], parts, voxels.side)
  }

  (voxels, sizes)
}

fn convert_parts(options: Options, edit warnings: List<Warning>, add: fn([u8]) fails io.Error) {
  scale = options.size.with_room_to_halve(options.refine)
  assembly = Frozen.of(Assembly(read_faces(options, edit warnings)).in_steps(scale))
  voxels = PartVoxels(assembly, scale.side)
  covered = match options.show {
    :layers | :volume => {
      (finest, sizes) = refine_parts(voxels, options.refine)
      if options.show == :layers { report.write_part_layers(finest, scale, add) }
      add(report.part_tables(finest.assembly.parts, sizes, scale))
      sizes[options.refine].parts_with_no_cubes()
    }
    :cubes => part_list.write(voxels, options.refine, scale, add).tallies().parts_with_no_cubes()
  }

  for at in covered { warnings.push(:covered_part(assembly.parts[at].name)) }
}

fn main() -> u8 {
  // A run that warns isn't refused.
  claim if result != 0 { warn never called }

  options = cli.read<Options>("voxels") catch e { return cli.report(e) }
  var warnings = List<Warning>()
  io.with_stdout(add => {
    if options.parts {
      convert_parts(options, edit warnings, add)
    } else {
      convert(options, edit warnings, add)
    }
  }) catch e {
    return match e {
      obj.BadLine(line) => refuse(1, "{line}")
      model.BadModel(reason) => refuse(1, "{reason}")
      assembly.BadPart(reason) => refuse(1, "{reason}")
      scale.TooFine(reason) => refuse(2, "{reason}")
      io.Error(reason) => refuse(2, "{reason}")
    }
  }

  // These come last, since a run can be refused until all of its output is written.
  for warning in warnings { warn("{warning}") }
  0
}

fn warn(message: Str) { Log.line("voxels: warning: {system.unquoted_line(message)}") }

fn refuse(exit_code: u8, message: Str) -> u8 {
  io.report(exit_code, "voxels: {system.unquoted_line(message)}")
}
