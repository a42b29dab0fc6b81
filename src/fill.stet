// What a cube of an assembly holds. Where parts overlap, the later one wins.
import ./rows { Kind }

// A cube's kind, and the parts that it belongs to, in order.
pub data Fill { kind: Kind = :outside, parts: List<Int> = [] }

// Adds the next part, given the kind that the cube would have in that part alone.
pub fn Fill.paint(edit self, part: Int, kind: Kind) {
  match kind {
    :inside => @parts.clear()
    :surface => {}
    :outside => return
  }

  @kind = kind
  @parts.push(part)
}

// An inside cube is drawn with its part's letter.
pub fn Fill.symbol(self) -> u8 {
  if @kind == :inside { letter(@parts[0]) } else { @kind.symbol }
}

// The letters run from A to Z, and the parts after those all have `o`.
pub fn letter(part: Int) -> u8 {
  if part < 26 { 'A' + u8(part) } else { 'o' }
}
