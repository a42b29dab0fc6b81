// Why the block holds every cube, and adding up the stretches counts each one once.
part of part_voxels

spec fn holds_surface(block: Block, part: Part, side: Int) -> Bool {
  every cube: Cube {
    block.has(cube) or not solid.is_touched(part.model.triangles, cube, side)
  }
}

proof fn block_holds_inside_too(voxels: PartVoxels, block: Block) {
  require every part in voxels.assembly.parts { holds_surface(block, part, voxels.side) }
  claim every cube: Cube { block.has(cube) or voxels.fill_of(cube).kind == :outside } by {
    prove every part in voxels.assembly.parts {
      block.has(cube) or fill.kind_alone(part, cube, voxels.side) == :outside
    } by {
      solid.block_holds_inside(part.model.triangles, block, cube, voxels.side)
    }

    fill.later_parts_win(voxels.assembly.parts, cube, voxels.side)
  }
}

proof fn solid_is_in_range(voxels: PartVoxels) {
  claim every cube: Cube { cube.is_in_range() or voxels.fill_of(cube).kind == :outside }

  far = space.max_coordinate + 1
  block = Block { first: Cube { x: -far, y: -far, z: -far }, last: Cube { x: far, y: far, z: far } }
  prove every part in voxels.assembly.parts {
    every cube: Cube {
      every triangle in part.model.triangles {
        if space.touches(triangle, cube, voxels.side) { block.has(cube) }
      }
    }
  } by {
    space.touched_cube_is_in_range(triangle, cube, voxels.side)
  }

  block_holds_inside_too(voxels, block)
}

spec fn Tallies.are_among(self, cubes: [Cube], parts: [Part], side: Int) -> Bool {
  opaque
  @by_part.size == parts.size
    and @all.side == side
    and is_tally_among(@all, cubes, parts, none)
    and every at, tally in @by_part {
      tally.side == side and is_tally_among(tally, cubes, parts, at)
    }
}

spec fn has_gained(tally: Tally, before: Tally, stretch: Stretch, kind: Kind) -> Bool {
  length = stretch.end - stretch.start
  tally.side == before.side
    and tally.inside == before.inside + (if kind == :inside { length } else { 0 })
    and tally.surface == before.surface + (if kind == :surface { length } else { 0 })
}

spec fn Tallies.have_gained(self, before: Tallies, stretch: Stretch) -> Bool {
  @by_part.size == before.by_part.size
    and has_gained(@all, before.all, stretch, stretch.fill.kind)
    and every at, tally in @by_part {
      has_gained(
        tally,
        before.by_part[at],
        stretch,
        part_counts.counted_as(stretch.fill.exact(), at),
      )
    }
}

spec fn cubes_in(stretch: Stretch, in_row: Cube) -> [Cube] {
  opaque

  claim space.has_no_repeats(result), result.size == max(stretch.end - stretch.start, 0)
  claim every cube: Cube {
    result.has(cube)
      == (cube.y == in_row.y and cube.z == in_row.z and stretch.start <= cube.x < stretch.end)
  }

  decreases max(stretch.end - stretch.start, 0)

  if stretch.end <= stretch.start { return [] }
  cubes_in(Stretch { ..stretch, end: stretch.end - 1 }, in_row)
    + [Cube { ..in_row, x: stretch.end - 1 }]
}

spec fn cubes_of(stretches: [Stretch], in_row: Cube) -> [Cube] {
  stretches.flat_map(stretch => cubes_in(stretch, in_row))
}

proof fn row_is_listed_once(stretches: [Stretch], in_row: Cube) {
  spec cubes = cubes_of(stretches, in_row)

  require walls.are_end_to_end(stretches)

  claim space.has_no_repeats(cubes)
  claim every cube in cubes {
    stretches.size > 0 and cube.x < stretches[stretches.size - 1].end
  }

  claim every cube: Cube {
    cubes.has(cube)
      == (cube.y == in_row.y and cube.z == in_row.z and walls.stretches_have(stretches, cube.x))
  }

  last = stretches.last() else return
  earlier = stretches[..stretches.size - 1]
  row_is_listed_once(earlier, in_row)
  prove cubes == cubes_of(earlier, in_row) + cubes_in(last, in_row)
}

proof fn stretch_is_sound(voxels: PartVoxels, stretch: Stretch, in_row: Cube) {
  require voxels.has_stretch(stretch, in_row.y, in_row.z), stretch.start < stretch.end
  claim stretch.fill.parts.strictly_sorted((a, b) => a < b)

  first = Cube { ..in_row, x: stretch.start }
  fill.owners_are_in_order(voxels.assembly.parts, first, voxels.side)
}

proof fn one_more_stretch(
  voxels: PartVoxels,
  before: Tallies,
  after: Tallies,
  counted: [Cube],
  stretch: Stretch,
  in_row: Cube,
) {
  spec parts = voxels.assembly.parts
  spec added = cubes_in(stretch, in_row)

  require voxels.has_stretch(stretch, in_row.y, in_row.z), stretch.start < stretch.end
  require before.are_among(counted, parts, voxels.side), after.have_gained(before, stretch)

  claim after.are_among(counted + added, parts, voxels.side)

  tally_gains(before.all, after.all, counted, added, stretch, parts, none)
  prove every at, tally in after.by_part { is_tally_among(tally, counted + added, parts, at) } by {
    tally_gains(before.by_part[at], tally, counted, added, stretch, parts, at)
  }
}

proof fn tally_gains(
  before: Tally,
  after: Tally,
  counted: [Cube],
  added: [Cube],
  stretch: Stretch,
  parts: [Part],
  owner: Int?,
) {
  spec kind = part_counts.counted_as(stretch.fill.exact(), owner)

  require is_tally_among(before, counted, parts, owner), has_gained(after, before, stretch, kind)
  require added.size == stretch.end - stretch.start
  require every cube in added { true_fill(parts, cube, before.side) == stretch.fill.exact() }

  claim is_tally_among(after, counted + added, parts, owner)

  prove every cube in added {
    part_counts.true_kind(parts, owner, cube, before.side) == kind
  }
}

proof fn all_are_counted(voxels: PartVoxels, tallies: Tallies, counted: [Cube]) {
  spec parts = voxels.assembly.parts

  require tallies.are_among(counted, parts, voxels.side), space.has_no_repeats(counted)
  require every cube: Cube { counted.has(cube) or voxels.fill_of(cube) == empty_fill() }

  claim tallies.are_true(parts, voxels.side)

  solid_is_in_range(voxels)
}
