// Why the rows and the tally are the model's true ones.
part of voxels

proof fn surface_is_in_range(voxels: Voxels, cube: Cube) {
  require voxels.rows.kind_of(cube) == :surface
  claim cube.is_in_range()

  prove every triangle in voxels.triangles() {
    if space.touches(triangle, cube, voxels.tally.side) { cube.is_in_range() }
  } by {
    space.touched_cube_is_in_range(triangle, cube, voxels.tally.side)
  }
}

spec fn children_of(cubes: [Cube]) -> [Cube] { cubes.flat_map(cube => cube.exact_children()) }

proof fn children_are_listed_once(cubes: [Cube]) {
  require has_no_repeats(cubes), every cube in cubes { cube.is_in_range() }
  claim has_no_repeats(children_of(cubes)), children_of(cubes).size == 8 * cubes.size
  claim every child: Cube { children_of(cubes).has(child) == cubes.has(parent_of(child)) }

  if cubes.last() is some(last) {
    children_are_listed_once(cubes[..cubes.size - 1])
    prove children_of(cubes) == children_of(cubes[..cubes.size - 1]) + last.children()
  }
}

proof fn solid_is_in_range(voxels: Voxels, kind: Kind) {
  require kind != :outside
  claim every cube in voxels.rows.cubes(kind) { cube.is_in_range() } by {
    (first, last) = voxels.rows.ends_around(cube)
    surface_is_in_range(voxels, first)
    surface_is_in_range(voxels, last)
  }
}

pub proof fn same_cubes_same_count(one: [Cube], other: [Cube]) {
  require has_no_repeats(one),
    has_no_repeats(other),
    every cube: Cube { one.has(cube) == other.has(cube) }
  claim one.size == other.size

  pigeonhole(one, cube => cube, other)
  pigeonhole(other, cube => cube, one)
}

proof fn only_surface_changes(coarse: Voxels, fine: Voxels) {
  require coarse.triangles() == fine.triangles(), coarse.tally.side == 2 * fine.tally.side
  claim every cube: Cube {
    coarse.rows.kind_of(parent_of(cube)) == :surface
      or fine.rows.kind_of(cube) == coarse.rows.kind_of(parent_of(cube))
  } by {
    solid.children_keep_their_kind(coarse.triangles(), cube, fine.tally.side)
  }
}

// `whole` and `split` are the inside and surface cubes of one size, and the others those of half
// it.
pub proof fn splitting_tightens(whole: [Cube], split: [Cube], inside: [Cube], surface: [Cube]) {
  require has_no_repeats(whole),
    has_no_repeats(split),
    has_no_repeats(inside),
    has_no_repeats(surface)
  require every cube in whole { cube.is_in_range() }, every cube in split { cube.is_in_range() }
  require every cube: Cube { inside.has(cube) or not whole.has(parent_of(cube)) }
  require every cube in inside {
    not surface.has(cube) and (whole.has(parent_of(cube)) or split.has(parent_of(cube)))
  }

  require every cube in surface { split.has(parent_of(cube)) }
  claim inside.size >= 8 * whole.size
  claim inside.size + surface.size <= 8 * (whole.size + split.size)

  children_are_listed_once(whole)
  children_are_listed_once(split)
  pigeonhole(children_of(whole), cube => cube, inside)
  pigeonhole(inside + surface, cube => cube, children_of(whole) + children_of(split))
}

proof fn halving_tightens(coarse: Voxels, fine: Voxels) {
  require coarse.triangles() == fine.triangles(), coarse.tally.side == 2 * fine.tally.side
  claim fine.tally.tightens(coarse.tally)

  only_surface_changes(coarse, fine)

  // Cubes of both kinds are in range, so each has eight children.
  solid_is_in_range(coarse, :inside)
  solid_is_in_range(coarse, :surface)
  splitting_tightens(
    coarse.rows.cubes(:inside),
    coarse.rows.cubes(:surface),
    fine.rows.cubes(:inside),
    fine.rows.cubes(:surface),
  )
}

proof fn block_holds_inside_too(voxels: Voxels, block: Block) {
  require every cube: Cube {
    block.has(cube) or not solid.is_touched(voxels.triangles(), cube, voxels.tally.side)
  }

  claim every cube: Cube { block.has(cube) or voxels.rows.kind_of(cube) == :outside } by {
    (first, last) = voxels.rows.ends_around(cube)
    prove block.has(first), block.has(last)
  }
}
