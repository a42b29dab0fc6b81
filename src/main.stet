// The command: reads a model, converts it and prints the result.
import cli
import io
import system
import ./assembly
import ./cube_list
import ./grid { Grid, refine }
import ./model
import ./obj
import ./part_voxels { Tallies }
import ./report
import ./scale { Scale }

// Converts a closed triangle model into inside, outside and surface cubes, and bounds its volume.
data Options {
  model: cli.FileOrDash,  // an OBJ file with whole-number corners, or - for standard input
  size: Scale,            // the length of a cube's edges, such as 10 or 0.25
  refine: Size = 0,       // split the surface cubes in eight, this many times
  show: View = :layers,   // what to print
  parts: Bool,            // treat each "o NAME" as a part; later parts win where they overlap
}

pub type View =
  | layers  // a picture of each layer, and then the volume bounds
  | volume  // only the volume bounds
  | cubes   // a CSV list of the inside and surface cubes

Options is cli.Cli {
  model as "MODEL",
  size as "-s --size SIZE",
  refine as "-r --refine",
  show as "--show",
  parts as "--parts"
}

// A likely slip in the file, which doesn't stop it from being converted.
type Warning = unused_corner(number: Int) | covered_part(name: obj.Name)

Warning is Shown {
  fn text(self) -> Text {
    match self {
      :unused_corner(number) => "no face uses corner {number}"
      :covered_part(name) => "later parts cover all of part {name.utf8_lossy()}"
    }
  }
}

fn parse(file: cli.FileOrDash, reads_names: Bool) -> obj.Parser {
  var parser = obj.Parser(reads_names)
  io.reader_or_stdin(file.path()).each_line(system.no_limit, text => parser.add_lines(text))
  parser
}

// Writes the output, and returns the warnings that are to follow it.
fn convert(options: Options, add: fn([u8]) fails io.Error) -> List<Warning> {
  scale = options.size.with_room_to_halve(options.refine)
  parser = parse(options.model, reads_names: options.parts)
  var warnings = List<Warning>()
  if parser.first_unused_corner() is some(number) { warnings.push(:unused_corner(number)) }
  grid = Grid(parser.into_faces(), has_parts: options.parts, scale)
  covered = match options.show {
    :layers | :volume => {
      (finest, sizes) = refine(grid, options.refine)
      if options.show == :layers { report.write_layers(finest, scale, add) }
      add(report.tables(finest, sizes, scale))
      covered_parts(finest, sizes[options.refine])
    }
    :cubes => {
      finest = cube_list.write(grid, options.refine, scale, add)
      covered_parts(finest, finest.tallies())
    }
  }

  warnings + covered
}

fn covered_parts(grid: Grid, tallies: Tallies) -> List<Warning> {
  tallies.parts_with_no_cubes().map(at => Warning.covered_part(grid.parts()[at].name))
}

fn main() -> u8 {
  // A run that warns isn't refused.
  claim if result != 0 { warn never called }

  options = cli.read<Options>("voxels") catch e { return cli.report(e) }
  var warnings = List<Warning>()
  io.with_stdout(add => warnings.append(convert(options, add))) catch e {
    return match e {
      obj.BadLine(line) => refuse(1, "{line}")
      model.BadModel(reason) => refuse(1, "{reason}")
      assembly.BadPart(reason) => refuse(1, "{reason}")
      scale.TooFine(reason) => refuse(2, "{reason}")
      io.Error(reason) => refuse(2, "{reason}")
    }
  }

  // These come last, since a run can be refused until all of its output is written.
  for warning in warnings { warn("{warning}") }
  0
}

fn warn(message: Str) { Log.line("voxels: warning: {system.unquoted_line(message)}") }

fn refuse(exit_code: u8, message: Str) -> u8 {
  io.report(exit_code, "voxels: {system.unquoted_line(message)}")
}
