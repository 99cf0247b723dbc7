part of openings

// A patch that starts in a region can't leave it, if no open ground leads out.
proof fn stays_inside(
  land: Land,
  covers: [Cover],
  start: BlockId,
  patch: [BlockId],
  region: [BlockId],
  count: Int,
) {
  require spreads_from(land, covers, start, patch), 0 <= count <= patch.size
  require is_whole(land, covers, region), region.has(start)
  decreases count

  claim every at in 0..count { region.has(patch[at]) }

  if count > 0 { stays_inside(land, covers, start, patch, region, count - 1) }
}

pub proof fn opening_holds_every_patch(
  land: Land,
  covers: [Cover],
  start: BlockId,
  members: [BlockId],
) {
  require is_whole(land, covers, members), members.has(start)

  claim every patch: List<BlockId> {
    if is_patch(land, covers, start, patch) {
      square_meters(land, patch) <= square_meters(land, members)
    }
  } by {
    stays_inside(land, covers, start, patch, members, patch.size)
    part_is_no_larger(land, patch, members)
  }
}

// An opening that starts outside the index shares no block with those inside it.
proof fn openings_are_apart(
  index: Index,
  land: Land,
  covers: [Cover],
  start: BlockId,
  patch: [BlockId],
  count: Int,
) {
  require index.is_accurate(land, covers), is_open(covers, start), index.positions[start] is none
  require spreads_from(land, covers, start, patch), 0 <= count <= patch.size
  decreases count

  claim every at in 0..count { index.positions[patch[at]] is none }

  if count > 0 {
    openings_are_apart(index, land, covers, start, patch, count - 1)
  }
}

// Borders go both ways, so a patch can't enter a region that no open ground leads out of.
proof fn stays_outside(
  land: Land,
  covers: [Cover],
  start: BlockId,
  patch: [BlockId],
  region: [BlockId],
  count: Int,
) {
  require spreads_from(land, covers, start, patch), 0 <= count <= patch.size
  require is_whole(land, covers, region), is_open(covers, start), not region.has(start)
  decreases count

  claim every at in 0..count { not region.has(patch[at]) }

  if count > 0 { stays_outside(land, covers, start, patch, region, count - 1) }
}

spec fn is_within_opening(land: Land, covers: [Cover], start: BlockId, ids: [BlockId]) -> Bool {
  every members: List<BlockId> {
    if is_opening_around(land, covers, start, members) {
      every id in ids { members.has(id) }
    }
  }
}

proof fn neighbor_brings_its_opening(
  land: Land,
  covers: [Cover],
  start: BlockId,
  neighbor: BlockId,
  opening: Opening,
) {
  require opening.is_accurate(land, covers), opening.members.has(neighbor)
  require touches(land, start, neighbor), is_open(covers, neighbor)

  claim is_within_opening(land, covers, start, opening.members)

  patch = opening.members
  prove every members: List<BlockId> {
    if is_opening_around(land, covers, start, members) {
      every id in patch { members.has(id) }
    }
  } by {
    if members.has(patch[0]) {
      stays_inside(land, covers, patch[0], patch, members, patch.size)
    } else {
      stays_outside(land, covers, patch[0], patch, members, patch.size)
    }
  }
}

proof fn same_blocks_same_area(land: Land, covers: [Cover], start: BlockId, ids: [BlockId]) {
  require ids.all_distinct(id => id), ids.has(start), is_whole(land, covers, ids)
  require is_within_opening(land, covers, start, ids)

  claim every members: List<BlockId> {
    if is_opening_around(land, covers, start, members) {
      square_meters(land, ids) == square_meters(land, members)
    }
  } by {
    stays_inside(land, covers, start, members, ids, members.size)
    part_is_no_larger(land, members, ids)
    part_is_no_larger(land, ids, members)
  }
}

pub proof fn opening_has_one_area(land: Land, covers: [Cover], start: BlockId, members: [BlockId]) {
  require is_opening_around(land, covers, start, members)

  claim every other: List<BlockId> {
    if is_opening_around(land, covers, start, other) {
      square_meters(land, other) == square_meters(land, members)
    }
  } by {
    opening_holds_every_patch(land, covers, start, members)
    opening_holds_every_patch(land, covers, start, other)
  }
}

// Every block has an opening, so what's proved of all its openings isn't empty.
proof fn patch_grows_to_an_opening(land: Land, covers: [Cover], start: BlockId, patch: [BlockId]) {
  require is_patch(land, covers, start, patch)
  decreases land.blocks.size - patch.size

  claim any members: List<BlockId> { is_opening_around(land, covers, start, members) }

  pigeonhole_in_range(patch, id => id, 0, land.blocks.size)
  beyond = range_list(0, land.blocks.size).first_where(other => {
    is_open(covers, other) and not patch.has(other) and patch.any(id => touches(land, id, other))
  })

  if beyond is some(other) {
    patch_grows_to_an_opening(land, covers, start, patch + [other])
  }
}

// What fits among more open ground fits among less.
pub proof fn fits_with_less_open(land: Land, less: [Cover], more: [Cover], limit: Area) {
  require every id in 0..less.size {
    if is_open(less, id) { is_open(more, id) }
  }

  claim every id in 0..less.size {
    if fits(land, more, id, limit) { fits(land, less, id, limit) }
  }
}

// A harvest either joins an earlier opening, which then fits as its own does, or leaves it alone.
pub proof fn earlier_opening_still_fits(
  land: Land,
  before: [Cover],
  after: [Cover],
  felled: BlockId,
  earlier: BlockId,
  limit: Area,
) {
  require 0 <= felled < land.blocks.size, fits(land, after, felled, limit)
  require is_open(after, earlier), fits(land, before, earlier, limit)
  require every id in 0..after.size {
    if is_open(after, id) { id == felled or is_open(before, id) }
  }

  claim fits(land, after, earlier, limit)

  patch_grows_to_an_opening(land, after, felled, [felled])
  prove every members: List<BlockId> {
    if is_opening_around(land, after, felled, members) { fits(land, after, earlier, limit) }
  } by {
    if members.has(earlier) {
      opening_holds_every_patch(land, after, earlier, members)
    } else {
      prove every patch: List<BlockId> {
        if is_patch(land, after, earlier, patch) { is_patch(land, before, earlier, patch) }
      } by {
        stays_outside(land, after, earlier, patch, members, patch.size)
      }
    }
  }
}
