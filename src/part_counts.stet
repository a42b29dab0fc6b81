// What the counts in an assembly's tables truly are, and why halving never loosens their bounds.
import ./assembly { Part }
import ./fill { SpecFill, true_fill }
import ./rows { Kind }
import ./space { Cube, has_no_repeats, parent_of }
import ./voxels { Tally, same_cubes_same_count, splitting_tightens }

// How a cube counts in one part's table, or in that of all parts if `owner` is none.
pub spec fn counted_as(fill: SpecFill, owner: Int?) -> Kind {
  if owner is some(part) and not fill.parts.has(part) { :outside } else { fill.kind }
}

pub spec fn true_kind(parts: [Part], owner: Int?, cube: Cube, side: Int) -> Kind {
  opaque
  counted_as(true_fill(parts, cube, side), owner)
}

// The list has no cube twice, and has every cube that isn't outside.
pub spec fn holds_solid(cubes: [Cube], parts: [Part], side: Int) -> Bool {
  has_no_repeats(cubes) and every cube: Cube {
    true_fill(parts, cube, side).kind == :outside or (cubes.has(cube) and cube.is_in_range())
  }
}

pub spec fn is_tally_among(tally: Tally, cubes: [Cube], parts: [Part], owner: Int?) -> Bool {
  tally.inside == cubes.count(cube => true_kind(parts, owner, cube, tally.side) == :inside)
    and tally.surface == cubes.count(cube => true_kind(parts, owner, cube, tally.side) == :surface)
}

spec data Listed { cubes: List<Cube> }

pub spec fn is_true_tally(tally: Tally, parts: [Part], owner: Int?) -> Bool {
  opaque
  any listed: Listed { listed.shows(tally, parts, owner) }
}

spec fn Listed.shows(self, tally: Tally, parts: [Part], owner: Int?) -> Bool {
  holds_solid(@cubes, parts, tally.side) and is_tally_among(tally, @cubes, parts, owner)
}

// Halving the cube size never loosens any table's bounds, even in a fresh run.
pub proof fn halving_never_loosens(coarse: Tally, fine: Tally, parts: [Part], owner: Int?) {
  require is_true_tally(coarse, parts, owner), is_true_tally(fine, parts, owner)
  require coarse.side == 2 * fine.side
  claim fine.tightens(coarse)

  prove every large: Listed {
    every small: Listed {
      if large.shows(coarse, parts, owner) and small.shows(fine, parts, owner) {
        fine.tightens(coarse)
      }
    }
  } by {
    prove every cube: Cube {
      true_kind(parts, owner, parent_of(cube), coarse.side) == :surface
        or true_kind(parts, owner, cube, fine.side)
          == true_kind(parts, owner, parent_of(cube), coarse.side)
    } by {
      only_surface_changes(parts, owner, cube, fine.side)
    }

    whole = chosen(large.cubes, parts, owner, coarse.side, :inside)
    split = chosen(large.cubes, parts, owner, coarse.side, :surface)
    inside = chosen(small.cubes, parts, owner, fine.side, :inside)
    surface = chosen(small.cubes, parts, owner, fine.side, :surface)
    splitting_tightens(whole, split, inside, surface)
  }
}

// The same model has the same counts, even if a fresh run works in finer steps.
pub proof fn same_size_gives_same_counts(
  one: Tally,
  other: Tally,
  parts: [Part],
  scaled: [Part],
  factor: Int,
  owner: Int?,
) {
  require is_true_tally(one, parts, owner), is_true_tally(other, scaled, owner)
  require fill.are_scaled(scaled, parts, factor), other.side == one.side * factor
  claim other.inside == one.inside, other.surface == one.surface

  prove every cube: Cube {
    true_kind(scaled, owner, cube, other.side) == true_kind(parts, owner, cube, one.side)
  } by {
    fill.scaling_keeps_fill(parts, scaled, factor, cube, one.side, other.side)
  }

  prove every first: Listed {
    every second: Listed {
      if first.shows(one, parts, owner) and second.shows(other, scaled, owner) {
        other.inside == one.inside and other.surface == one.surface
      }
    }
  } by {
    same_cubes_same_count(
      chosen(first.cubes, parts, owner, one.side, :inside),
      chosen(second.cubes, scaled, owner, other.side, :inside),
    )
    same_cubes_same_count(
      chosen(first.cubes, parts, owner, one.side, :surface),
      chosen(second.cubes, scaled, owner, other.side, :surface),
    )
  }
}

// Each cube that's in the part or on its surface is wholly inside a later one.
pub spec fn is_covered(parts: [Part], at: Int, side: Int) -> Bool {
  require 0 <= at < parts.size

  every cube: Cube {
    fill.kind_alone(parts[at], cube, side) == :outside
      or any later in at + 1..parts.size { fill.kind_alone(parts[later], cube, side) == :inside }
  }
}

pub proof fn empty_tally_means_covered(tally: Tally, parts: [Part], at: Int) {
  require 0 <= at < parts.size, is_true_tally(tally, parts, at)
  claim (tally.inside == 0 and tally.surface == 0) == is_covered(parts, at, tally.side)

  prove every cube: Cube {
    (true_kind(parts, at, cube, tally.side) == :outside)
      == (fill.kind_alone(parts[at], cube, tally.side) == :outside
        or any later in at + 1..parts.size {
          fill.kind_alone(parts[later], cube, tally.side) == :inside
        })
  } by {
    fill.later_parts_win(parts, cube, tally.side)
  }

  prove every listed: Listed {
    if listed.shows(tally, parts, at) {
      (tally.inside == 0 and tally.surface == 0)
        == every cube: Cube { true_kind(parts, at, cube, tally.side) == :outside }
    }
  }
}

// The cubes that a table counts as this kind.
spec fn chosen(cubes: [Cube], parts: [Part], owner: Int?, side: Int, kind: Kind) -> [Cube] {
  opaque

  require holds_solid(cubes, parts, side), kind != :outside
  claim has_no_repeats(result), every cube in result { cube.is_in_range() }
  claim every cube: Cube {
    result.has(cube) == (true_kind(parts, owner, cube, side) == kind)
  }

  claim result.size == cubes.count(cube => true_kind(parts, owner, cube, side) == kind)

  cubes.filter(cube => true_kind(parts, owner, cube, side) == kind)
}

// In any table, splitting an inside cube gives inside ones, and an outside cube gives outside ones.
proof fn only_surface_changes(parts: [Part], owner: Int?, cube: Cube, side: Int) {
  spec whole = true_kind(parts, owner, parent_of(cube), 2 * side)

  require side > 0

  claim whole == :surface or true_kind(parts, owner, cube, side) == whole

  fill.splitting_keeps_fill(parts, cube, side)
}
