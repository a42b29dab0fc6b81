// Why the rows and the tally are the model's true ones.
part of voxels

proof fn surface_is_in_range(voxels: Voxels, cube: Cube) {
  require voxels.rows.kind_of(cube) == :surface
  claim cube.is_in_range()

  prove every triangle in voxels.triangles() {
    if space.touches(triangle, cube, voxels.tally.side) { cube.is_in_range() }
  } by {
    space.touched_cube_is_in_range(triangle, cube, voxels.tally.side)
  }
}

pub spec fn parts_of(cubes: [Cube]) -> [Cube] { cubes.flat_map(cube => cube.parts()) }

spec fn settled(surface: [Cube], fine: Rows, kind: Kind) -> [Cube] {
  parts_of(surface).filter(part => fine.kind_of(part) == kind)
}

spec fn are_settled(surface: [Cube], fine: Rows, inside: [Cube], outside_count: Int) -> Bool {
  inside == settled(surface, fine, :inside)
    and outside_count == settled(surface, fine, :outside).size
}

pub proof fn parts_are_listed_once(cubes: [Cube]) {
  require has_no_repeats(cubes), every cube in cubes { cube.is_in_range() }
  claim has_no_repeats(parts_of(cubes)), parts_of(cubes).size == 8 * cubes.size
  claim every part: Cube { parts_of(cubes).has(part) == cubes.has(parent_of(part)) }

  if cubes.last() is some(last) {
    parts_are_listed_once(cubes[..cubes.size - 1])
    prove parts_of(cubes) == parts_of(cubes[..cubes.size - 1]) + last.children()
  }
}

proof fn solid_is_in_range(voxels: Voxels, kind: Kind) {
  require kind != :outside
  claim every cube in voxels.rows.cubes(kind) { cube.is_in_range() } by {
    (first, last) = voxels.rows.ends_around(cube)
    surface_is_in_range(voxels, first)
    surface_is_in_range(voxels, last)
  }
}

proof fn parts_of_kind(voxels: Voxels, kind: Kind) {
  spec parts = parts_of(voxels.rows.cubes(kind))

  require kind != :outside

  claim has_no_repeats(parts), parts.size == 8 * voxels.rows.cubes(kind).size
  claim every part: Cube {
    parts.has(part) == (voxels.rows.kind_of(parent_of(part)) == kind)
  }

  solid_is_in_range(voxels, kind)
  parts_are_listed_once(voxels.rows.cubes(kind))
}

pub proof fn same_cubes_same_count(one: [Cube], other: [Cube]) {
  require has_no_repeats(one),
    has_no_repeats(other),
    every cube: Cube { one.has(cube) == other.has(cube) }
  claim one.size == other.size

  pigeonhole(one, cube => cube, other)
  pigeonhole(other, cube => cube, one)
}

// Only the parts of surface cubes can change their kind. So counting those is as good as counting
// all the finer cubes afresh.
proof fn parts_make_up_the_count(coarse: Voxels, fine: Rows, side: Side) {
  spec surface = coarse.rows.cubes(:surface)
  spec inside = settled(surface, fine, :inside)

  require coarse.tally.side == 2 * side
  require every cube: Cube {
    fine.kind_of(cube) == true_kind(coarse.triangles(), cube, side)
  }

  claim fine.cubes(:inside).size == 8 * coarse.tally.inside + inside.size
  claim fine.cubes(:surface).size
    == 8 * coarse.tally.surface - inside.size - settled(surface, fine, :outside).size
  claim has_no_repeats(inside),
    every cube: Cube {
      inside.has(cube)
        == (coarse.rows.kind_of(parent_of(cube)) == :surface and fine.kind_of(cube) == :inside)
    }

  prove every part: Cube {
    coarse.rows.kind_of(parent_of(part)) == :surface
      or fine.kind_of(part) == coarse.rows.kind_of(parent_of(part))
  } by {
    solid.parts_keep_their_kind(coarse.triangles(), part, side)
  }

  whole = coarse.rows.cubes(:inside)
  split = coarse.rows.cubes(:surface)
  parts_of_kind(coarse, :inside)
  parts_of_kind(coarse, :surface)

  // For each kind, both lists have the same cubes, and neither has any twice.
  choosing_repeats_none(parts_of(split), fine, :inside)
  choosing_repeats_none(parts_of(split), fine, :surface)
  same_cubes_same_count(fine.cubes(:inside), parts_of(whole) + settled(split, fine, :inside))
  same_cubes_same_count(fine.cubes(:surface), settled(split, fine, :surface))
  each_has_one_kind(parts_of(split), fine)
}

proof fn choosing_repeats_none(cubes: [Cube], rows: Rows, kind: Kind) {
  require has_no_repeats(cubes)
  claim has_no_repeats(cubes.filter(cube => rows.kind_of(cube) == kind))
}

proof fn each_has_one_kind(cubes: [Cube], rows: Rows) {
  claim cubes.size
    == cubes.count(cube => rows.kind_of(cube) == :inside)
      + cubes.count(cube => rows.kind_of(cube) == :surface)
      + cubes.count(cube => rows.kind_of(cube) == :outside)
}

proof fn one_more_cube(earlier: [Cube], cubes: [Cube], at: Int) {
  require 0 <= at < cubes.size
  claim parts_of(earlier + cubes[..at + 1]) == parts_of(earlier + cubes[..at]) + cubes[at].parts()
}

proof fn block_holds_inside_too(voxels: Voxels, block: Block) {
  require every cube: Cube {
    block.has(cube) or not solid.is_touched(voxels.triangles(), cube, voxels.tally.side)
  }

  claim every cube: Cube { block.has(cube) or voxels.rows.kind_of(cube) == :outside } by {
    (first, last) = voxels.rows.ends_around(cube)
    prove block.has(first), block.has(last)
  }
}
