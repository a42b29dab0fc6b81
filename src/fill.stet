// What a cube of an assembly holds. Where parts overlap, the later one wins.
import ./assembly { Part }
import ./rows { Kind }
import ./solid
import ./space { Cube, Side }

// A cube's kind, and the parts that it belongs to, in order.
pub data Fill { kind: Kind = :outside, parts: List<Int> = [] }

// The same, for proofs.
pub spec data SpecFill { kind: Kind, parts: List<Int> }

pub spec fn Fill.exact(self) -> SpecFill { SpecFill { kind: @kind, parts: @parts } }
pub spec fn empty_fill() -> SpecFill { SpecFill { kind: :outside, parts: [] } }

pub spec fn SpecFill.painted(self, part: Int, kind: Kind) -> SpecFill {
  match kind {
    :inside => SpecFill { kind: :inside, parts: [part] }
    :surface => SpecFill { kind: :surface, parts: @parts + [part] }
    :outside => self
  }
}

pub spec fn kind_alone(part: Part, cube: Cube, side: Int) -> Kind {
  solid.true_kind(part.model.triangles, cube, side)
}

// Every cube starts as outside, and then the parts are taken in order.
pub spec fn true_fill(parts: [Part], cube: Cube, side: Int) -> SpecFill {
  opaque
  last = parts.last() else return empty_fill()
  true_fill(parts[..parts.size - 1], cube, side)
    .painted(parts.size - 1, kind_alone(last, cube, side))
}

// What taking the parts in order comes to.
pub proof fn later_parts_win(parts: [Part], cube: Cube, side: Int) {
  spec fill = true_fill(parts, cube, side)

  // A cube is inside and belongs to a part just when it's inside that part and outside every later
  // one.
  claim every at in 0..parts.size {
    (fill.kind == :inside and fill.parts.has(at))
      == (kind_alone(parts[at], cube, side) == :inside
        and every later in at + 1..parts.size { kind_alone(parts[later], cube, side) == :outside })
  }

  // A part only loses a cube that's wholly inside a later one, and gains none that's outside it.
  claim every at in 0..parts.size {
    fill.parts.has(at)
      == (kind_alone(parts[at], cube, side) != :outside
        and every later in at + 1..parts.size { kind_alone(parts[later], cube, side) != :inside })
  }

  // No part makes a void in another.
  claim (fill.kind == :outside) == every part in parts { kind_alone(part, cube, side) == :outside }

  last = parts.last() else return
  earlier = parts[..parts.size - 1]
  later_parts_win(earlier, cube, side)
  owners_are_in_order(earlier, cube, side)
  prove fill == true_fill(earlier, cube, side).painted(earlier.size, kind_alone(last, cube, side))
  prove every at in 0..earlier.size {
    fill.parts.has(at)
      == (true_fill(earlier, cube, side).parts.has(at) and kind_alone(last, cube, side) != :inside)
  }
}

pub proof fn owners_are_in_order(parts: [Part], cube: Cube, side: Int) {
  spec fill = true_fill(parts, cube, side)
  claim fill.parts.strictly_sorted((a, b) => a < b), every at in fill.parts { 0 <= at < parts.size }
  claim (fill.kind == :outside) == (fill.parts.size == 0)
  claim fill.kind != :inside or fill.parts.size == 1

  if parts.size > 0 { owners_are_in_order(parts[..parts.size - 1], cube, side) }
}

// Splitting a cube only changes what it holds if it's surface, and then it gains no part.
pub proof fn splitting_keeps_fill(parts: [Part], cube: Cube, side: Int) {
  spec whole = true_fill(parts, space.parent_of(cube), 2 * side)

  require side > 0

  claim whole.kind == :surface or true_fill(parts, cube, side) == whole
  claim every at in true_fill(parts, cube, side).parts { whole.parts.has(at) }

  last = parts.last() else return
  splitting_keeps_fill(parts[..parts.size - 1], cube, side)
  solid.children_keep_their_kind(last.model.triangles, cube, side)
}

pub spec fn are_scaled(scaled: [Part], parts: [Part], factor: Int) -> Bool {
  scaled.size == parts.size and every at, part in parts {
    solid.is_scaled(scaled[at].model.triangles, part.model.triangles, factor)
  }
}

pub proof fn scaling_keeps_fill(
  parts: [Part],
  scaled: [Part],
  factor: Int,
  cube: Cube,
  side: Side,
  scaled_side: Side,
) {
  require are_scaled(scaled, parts, factor), scaled_side == side * factor
  claim true_fill(scaled, cube, scaled_side) == true_fill(parts, cube, side)

  if parts.size == 0 { return }
  last = parts.size - 1
  scaling_keeps_fill(parts[..last], scaled[..last], factor, cube, side, scaled_side)
  solid.scaling_keeps_kind(
    parts[last].model.triangles,
    scaled[last].model.triangles,
    factor,
    cube,
    side,
    scaled_side,
  )
}

// Adds the next part, given the kind that the cube would have in that part alone.
pub fn Fill.paint(edit self, part: Int, kind: Kind) {
  claim @exact() == (old self).exact().painted(part, kind)

  match kind {
    :inside => @parts.clear()
    :surface => {}
    :outside => return
  }

  @kind = kind
  @parts.push(part)
}

pub spec fn SpecFill.is_drawn_as(self, symbol: u8) -> Bool {
  match @kind {
    :outside => symbol == '.'
    :surface => symbol == '#'
    :inside => @parts.first() is some(part) and symbol == if part < 26 { 'A' + part } else { 'o' }
  }
}

// An inside cube is drawn with its part's letter.
pub fn Fill.symbol(self) -> u8 {
  claim @exact().is_drawn_as(result)

  if @kind == :inside { letter(@parts[0]) } else { @kind.symbol }
}

// The letters run from A to Z, and the parts after those all have `o`.
pub fn letter(part: Int) -> u8 {
  if part < 26 { 'A' + u8(part) } else { 'o' }
}
