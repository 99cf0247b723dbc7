// Joins open blocks into openings. Throughout, `covers` has each block's cover, by its id.
import ./land { Area, BlockId, Hectares, Land, areas_add_up, part_is_no_larger, square_meters }
import ./regrowth { Cover }

part proofs/openings

// Says that `members` is the opening that `start` is in, or would be in if it were felled.
pub spec fn is_opening_around(
  land: Land,
  covers: [Cover],
  start: BlockId,
  members: [BlockId],
) -> Bool {
  is_patch(land, covers, start, members) and is_whole(land, covers, members)
}

// A patch is `start` and any amount of the open ground that's connected to it, with no block twice.
pub spec fn is_patch(land: Land, covers: [Cover], start: BlockId, members: [BlockId]) -> Bool {
  members.all_distinct(id => id) and spreads_from(land, covers, start, members)
}

spec fn is_whole(land: Land, covers: [Cover], members: [BlockId]) -> Bool {
  every id in members { has_open_neighbors_of(land, covers, id, members) }
}

// Says that this is the area of the opening that the block is in, or would be in if it were felled.
pub spec fn is_area_around(land: Land, covers: [Cover], id: BlockId, area: Hectares) -> Bool {
  every members: List<BlockId> {
    if is_opening_around(land, covers, id, members) { area.units == square_meters(land, members) }
  }
}

// Says that no patch around the block is larger than the limit.
pub spec fn fits(land: Land, covers: [Cover], id: BlockId, limit: Area) -> Bool {
  every patch: List<BlockId> {
    if is_patch(land, covers, id, patch) { square_meters(land, patch) <= limit.units }
  }
}

// After `start`, each member is an open neighbor of an earlier one.
spec fn spreads_from(land: Land, covers: [Cover], start: BlockId, members: [BlockId]) -> Bool {
  members.size > 0
    and members[0] == start
    and members.all(id => 0 <= id < land.blocks.size)
    and every at in 1..members.size {
      is_open(covers, members[at])
        and any earlier in 0..at { touches(land, members[earlier], members[at]) }
    }
}

spec fn has_open_neighbors_of(
  land: Land,
  covers: [Cover],
  id: BlockId,
  members: [BlockId],
) -> Bool {
  every other in 0..land.blocks.size {
    if touches(land, id, other) and is_open(covers, other) { members.has(other) }
  }
}

pub spec fn touches(land: Land, id: BlockId, other: BlockId) -> Bool {
  0 <= id < land.neighbors.size and land.neighbors[id].has(other)
}

pub spec fn is_open(covers: [Cover], id: BlockId) -> Bool {
  0 <= id < covers.size and covers[id] is :open(_)
}

// The neighbors that would be named as holding the block back.
pub spec fn holding(land: Land, covers: [Cover], id: BlockId) -> [BlockId] {
  claim every other: BlockId {
    result.has(other) == (touches(land, id, other) and is_open(covers, other))
  }

  range_list(0, covers.size).filter(other => touches(land, id, other) and is_open(covers, other))
}

pub fn open_neighbors(land: Land, covers: [Cover], id: BlockId) -> List<BlockId> {
  require covers.size == land.blocks.size, 0 <= id < covers.size

  claim result.all_distinct(other => other)
  claim every other: BlockId {
    result.has(other) == (touches(land, id, other) and is_open(covers, other))
  }

  land.neighbors[id].keys().filter(other => covers[other].is_open())
}

// Returns `start`, open or not, and every block that it reaches over open ground.
pub fn around(land: Land, covers: [Cover], start: BlockId) -> List<BlockId> {
  require covers.size == land.blocks.size, 0 <= start < covers.size

  claim is_opening_around(land, covers, start, result)

  var members: List<BlockId> = [start], seen = Set.of([start]), done = 0
  while done < members.size {
    invariant 0 <= done <= members.size
    invariant every id: BlockId { seen.has(id) == members.has(id) }
    invariant members.all_distinct(id => id) and spreads_from(land, covers, start, members)
    invariant every at in 0..done { has_open_neighbors_of(land, covers, members[at], members) }

    current = members[done]
    neighbors = open_neighbors(land, covers, current)
    for position, neighbor in neighbors {
      invariant done < members.size and members[done] == current
      invariant every id: BlockId { seen.has(id) == members.has(id) }
      invariant members.all_distinct(id => id) and spreads_from(land, covers, start, members)
      invariant every at in 0..done { has_open_neighbors_of(land, covers, members[at], members) }
      invariant every at in 0..position { seen.has(neighbors[at]) }

      if seen.add(neighbor) { members.push(neighbor) }
    }

    done += 1
  }

  members
}

pub data Opening { members: List<BlockId>, area: Hectares }

// Every opening, found once, so that asking about all the blocks around a large burn doesn't walk
// the burn again for each of them.
pub type Index {
  pub readonly openings: List<Opening>,
  positions: List<Int?>,  // For each open block, where its opening is in `openings`.
}

pub spec fn Index.describes(self, land: Land, covers: [Cover]) -> Bool {
  @is_accurate(land, covers) and every id in 0..covers.size {
    if is_open(covers, id) { @positions[id] is not none }
  }
}

// What the index holds so far is right, though it may lack some openings.
spec fn Index.is_accurate(self, land: Land, covers: [Cover]) -> Bool {
  @positions.size == covers.size
    and covers.size == land.blocks.size
    and (every id in 0..covers.size {
      if @positions[id] is some(at) {
        is_open(covers, id) and 0 <= at < @openings.size and @openings[at].members.has(id)
      }
    })
    and every at, opening in @openings {
      opening.is_accurate(land, covers) and every id in opening.members { @positions[id] == at }
    }
}

// Says that it's one whole opening, with no standing block in it, and that its area is right.
pub spec fn Opening.is_accurate(self, land: Land, covers: [Cover]) -> Bool {
  @members.size > 0
    and is_open(covers, @members[0])
    and is_opening_around(land, covers, @members[0], @members)
    and @area.units == square_meters(land, @members)
}

pub fn Index.new(land: Land, covers: [Cover]) -> Index {
  require covers.size == land.blocks.size

  claim result.describes(land, covers)

  var index = Index { openings: [], positions: List<Int?>.filled(covers.size, none) }
  for id, cover in covers {
    invariant index.is_accurate(land, covers)

    if cover.is_open() and index.positions[id] is none {
      members = around(land, covers, id)
      proof openings_are_apart(index, land, covers, id, members, members.size)
      index.add(Opening { members, area: land.area_of(members) })
    }
  }

  index
}

fn Index.add(edit self, take opening: Opening) {
  proved require every id in opening.members { 0 <= id < @positions.size }

  claim @openings == old @openings + [old opening] and @positions.size == old @positions.size
  claim every id in 0..@positions.size {
    if (old opening).members.has(id) {
      @positions[id] == old @openings.size
    } else {
      @positions[id] == (old @positions)[id]
    }
  }

  for member in opening.members { @positions[member] = @openings.size }
  @openings.push(opening)
}

// The area of the opening that felling a standing block would make.
pub fn Index.area_if_felled(self, land: Land, covers: [Cover], id: BlockId) -> Hectares {
  proved require @describes(land, covers), 0 <= id < covers.size, not is_open(covers, id)

  claim is_area_around(land, covers, id, result)
  claim every limit: Area { (result <= limit) == fits(land, covers, id, limit) }
  claim result >= land.blocks[id].area
  claim if result > land.blocks[id].area {
    any other in 0..covers.size { touches(land, id, other) and is_open(covers, other) }
  }

  // Several neighbors may be in one opening, which counts once.
  var area: Hectares = land.blocks[id].area, joined = Set<Int>()
  spec var counted: [BlockId] = [id]
  neighbors = open_neighbors(land, covers, id)
  for done, neighbor in neighbors {
    invariant area.units == square_meters(land, counted) and counted.all_distinct(one => one)
    invariant every other: BlockId {
      counted.has(other)
        == (other == id
          or (0 <= other < covers.size and @positions[other] is some(at) and joined.has(at)))
    }

    invariant every at in 0..done { counted.has(neighbors[at]) }

    // Nothing is counted that the felling wouldn't join.
    invariant is_within_opening(land, covers, id, counted)

    position = @positions[neighbor] else panic("every open block is in an opening")
    if joined.add(position) {
      proof areas_add_up(land, counted + @openings[position].members)
      area += @openings[position].area
      proof neighbor_brings_its_opening(land, covers, id, neighbor, @openings[position])
      spec counted = counted + @openings[position].members
    }
  }

  prove is_whole(land, covers, counted)
  proof same_blocks_same_area(land, covers, id, counted)
  proof opening_holds_every_patch(land, covers, id, counted)
  proof patch_grows_to_an_opening(land, covers, id, [id])
  area
}
