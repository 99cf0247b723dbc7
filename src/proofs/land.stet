part of land

pub proof fn part_is_no_larger(land: Land, some_ids: [BlockId], all_ids: [BlockId]) {
  require some_ids.all_distinct(id => id), every id in some_ids { all_ids.has(id) }
  decreases some_ids.size

  claim square_meters(land, some_ids) <= square_meters(land, all_ids)

  if some_ids.last() is some(last) and all_ids.find(last) is some(at) {
    part_is_no_larger(land, some_ids[..some_ids.size - 1], all_ids.without(at))
  }
}

pub proof fn areas_add_up(land: Land, ids: [BlockId]) {
  require ids.all_distinct(id => id), every id in ids { 0 <= id < land.blocks.size }

  claim square_meters(land, ids) <= Int.max_value()

  all_ids = range_list(0, land.blocks.size)
  prove every id in ids { all_ids[id] == id }
  part_is_no_larger(land, ids, all_ids)

  // That's the whole estate, whose area is known to be in range.
  prove all_ids.map(id => land.blocks[id]) == land.blocks
}
