// Turns voxels into the text that the command prints.
import unicode
import ./scale { Scale }
import ./voxels { Tally }

// A table with a line for each cube size.
pub fn volume_table(tallies: [Tally], scale: Scale) -> Text {
  var lines: List<List<Text>> = [["size", "inside", "surface", "min volume", "max volume"]]
  for tally in tallies {
    lines.push([
      scale.length_text(tally.side),
      "{tally.inside}",
      "{tally.surface}",
      scale.volume_text(tally.lower_bound()),
      scale.volume_text(tally.upper_bound()),
    ])
  }

  unicode.format_table(lines, [:left, :right, :right, :right, :right])
}
