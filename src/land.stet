// The map of an estate: its blocks, their areas and which of them touch. No event changes it.
import time { Date }
import unicode
import ./regrowth { Standard }
import ./standard_choice { StandardChoice }

part proofs/land

pub type Hectares = Decimal(4)  // Exact to a square meter.
pub type Area = Hectares where it > 0

pub fn area_text(area: Hectares) -> Text { "{area.text().without_trailing_zeros()} ha" }

// A block's position in the list that the land was made from.
pub type BlockId = Int

// A block as the forester describes it. It's enough for one of two neighbors to name the other.
pub data Listing { name: Text, area: Area, standard: StandardChoice, neighbors: List<Text> }

pub data Block { name: Text, area: Area, standard: StandardChoice }

pub fn Block.standard_on(self, day: Date) -> Standard { @standard.figures_on(day) }

pub type Land {
  pub readonly blocks: List<Block>,
  pub readonly neighbors: List<Set<BlockId>>,
  ids: Map<Text, BlockId>,
}
  claim @neighbors.size == @blocks.size and is_mutual(@neighbors)
  claim every name, id in @ids { 0 <= id < @blocks.size and @blocks[id].name == name }
  claim every id, block in @blocks { @ids.get(block.name) == id }
  claim @blocks.sum(block => block.area.units) <= Int.max_value()

spec fn is_mutual(neighbors: [Set<BlockId>]) -> Bool {
  every id in 0..neighbors.size {
    every other in neighbors[id] { 0 <= other < neighbors.size and neighbors[other].has(id) }
  }
}

spec fn has_only_listed_borders(neighbors: [Set<BlockId>], listings: [Listing]) -> Bool {
  neighbors.size == listings.size and every id, one in listings {
    every other in neighbors[id] {
      0 <= other < listings.size
        and (one.neighbors.has(listings[other].name) or listings[other].neighbors.has(one.name))
    }
  }
}

spec fn names_other_blocks(listing: Listing, listings: [Listing]) -> Bool {
  every name in listing.neighbors {
    name != listing.name and any other in listings { other.name == name }
  }
}

pub type Problem =
  | blank_name
  | repeated_block(Text)
  | unknown_neighbor(block: Text, neighbor: Text)
  | own_neighbor(Text)
  | repeated_until(block: Text, until: Date)
  | too_much_land

Problem is Shown {
  fn text(self) -> Text {
    match self {
      :blank_name => "a block's name is blank"
      :repeated_block(block) => "there are two blocks named {block}"
      :unknown_neighbor(block, neighbor) => "block {block} has an unknown neighbor, {neighbor}"
      :own_neighbor(block) => "block {block} is listed as its own neighbor"
      :repeated_until(block, until) => "block {block} has two earlier standards until {until}"
      :too_much_land => "the blocks' areas are too large to add up"
    }
  }
}

pub fn Land.new(listings: [Listing]) -> Land fails Problem {
  // Each block keeps what it was listed with, and no border is lost.
  claim if succeeds {
    result.blocks.size == listings.size and every id, one in listings {
      one.describes(result.blocks[id]) and every name in one.neighbors {
        result.find(name) is some(other) and result.neighbors[id].has(other)
      }
    }
  }

  // No border is invented, which would refuse a harvest that fits.
  claim if succeeds { has_only_listed_borders(result.neighbors, listings) }

  // A map is refused just for a blank or repeated name, a wrong neighbor, two standards of a block
  // that end on one day, or areas that overflow.
  claim succeeds
    == (listings.all_distinct(one => as_read(one.name))
      and (every one in listings {
        not one.name.is_blank()
          and names_other_blocks(one, listings)
          and one.standard.earlier.all_distinct(period => period.until)
      })
      and listings.sum(one => one.area.units) <= Int.max_value())

  if listings.any(one => one.name.is_blank()) { fail :blank_name }

  // If the whole estate's area can be added up, so can any opening's.
  var total: Hectares = 0
  for listing in listings {
    total = total.checked_add(listing.area) else fail :too_much_land
  }

  ids = ids_by_name(listings)
  blocks = to_blocks(listings)
  Land { blocks, neighbors: join_both_ways(listings, ids), ids }
}

spec fn Listing.describes(self, block: Block) -> Bool {
  block.name == @name and block.area == @area and identical(block.standard, @standard)
}

fn to_blocks(listings: [Listing]) -> List<Block> fails Problem {
  claim succeeds
    == every one in listings { one.standard.earlier.all_distinct(period => period.until) }
  claim if succeeds {
    result.size == listings.size
      and (every id, one in listings { one.describes(result[id]) })
      and result.sum(block => block.area.units) == listings.sum(one => one.area.units)
  }

  listings.map(one => {
    if one.standard.repeated_until() is some(until) { fail Problem.repeated_until(one.name, until) }
    Block { name: one.name, area: one.area, standard: one.standard }
  })
}

// A name as a person reads it, however its accents and spaces were typed. Unlike
// `unicode.name_key`, it keeps the case, since 12A and 12a may be different blocks.
fn as_read(name: Str) -> Text {
  visible = Text.from_chars(name.char_list().filter(c => not unicode.is_default_ignorable(c)))
  unicode.nfc(unicode.words(visible).join(" "))
}

fn ids_by_name(listings: [Listing]) -> Map<Text, BlockId> fails Problem {
  claim succeeds == listings.all_distinct(one => as_read(one.name))
  claim if succeeds {
    every name, id in result { 0 <= id < listings.size and listings[id].name == name }
  }

  claim if succeeds {
    every id, listing in listings { result.get(listing.name) == id }
  }

  var ids = Map<Text, BlockId>(), seen = Set<Text>()
  for id, listing in listings {
    invariant every name in seen {
      any at in 0..id { as_read(listings[at].name) == name }
    }

    // A block that's listed twice could have its harvest in one entry and its borders in the other.
    if not seen.add(as_read(listing.name)) { fail :repeated_block(listing.name) }
    ids[listing.name] = id
  }

  ids
}

spec fn has_named(neighbors: Set<BlockId>, names: [Text], ids: Map<Text, BlockId>) -> Bool {
  every name in names { ids.get(name) is some(id) and neighbors.has(id) }
}

fn join_both_ways(listings: [Listing], ids: Map<Text, BlockId>) -> List<Set<BlockId>>
    fails Problem {
  proved require every name, id in ids { 0 <= id < listings.size and listings[id].name == name }
  proved require every id, listing in listings { ids.get(listing.name) == id }

  claim succeeds == every listing in listings { names_other_blocks(listing, listings) }
  claim if succeeds { result.size == listings.size and is_mutual(result) }
  claim if succeeds { has_only_listed_borders(result, listings) }
  claim if succeeds {
    every id, listing in listings { has_named(result[id], listing.neighbors, ids) }
  }

  var neighbors = List.filled(listings.size, Set<BlockId>())
  for id, listing in listings {
    invariant is_mutual(neighbors) and has_only_listed_borders(neighbors, listings)
    invariant every done in 0..id { names_other_blocks(listings[done], listings) }

    for at, name in listing.neighbors {
      invariant is_mutual(neighbors) and has_only_listed_borders(neighbors, listings)
      invariant every done in 0..id { has_named(neighbors[done], listings[done].neighbors, ids) }
      invariant has_named(neighbors[id], listing.neighbors[..at], ids)
      invariant not listing.neighbors[..at].has(listing.name)

      other = ids.get(name) else fail :unknown_neighbor(listing.name, name)

      // This is likely a slip for another name, and a missing border would split an opening.
      if other == id { fail :own_neighbor(name) }
      _ = neighbors[id].add(other)
      _ = neighbors[other].add(id)
    }
  }

  neighbors
}

pub fn Land.find(self, name: Str) -> BlockId? {
  claim every id, block in @blocks { (result == id) == (block.name == name) }

  @ids.get(name)
}

pub spec fn square_meters(land: Land, ids: [BlockId]) -> Int {
  ids.sum(id => if 0 <= id < land.blocks.size { land.blocks[id].area.units } else { 0 })
}

pub fn Land.area_of(self, ids: [BlockId]) -> Hectares {
  proved require ids.all_distinct(id => id), every id in ids { 0 <= id < @blocks.size }

  proof areas_add_up(self, ids)
  ids.sum(id => @blocks[id].area)
}

// Says that `names` has the name of each of these blocks, once, and no other.
pub spec fn Land.are_names_of(self, names: [Text], ids: [BlockId]) -> Bool {
  names.all_distinct(name => name)
    and (every name in names { @find(name) is some(id) and ids.has(id) })
    and every id in ids { 0 <= id < @blocks.size and names.has(@blocks[id].name) }
}

// The names come in the order that the forester listed the blocks.
pub fn Land.names_of(self, ids: [BlockId]) -> List<Text> {
  require ids.all(id => 0 <= id < @blocks.size)

  claim if ids.all_distinct(id => id) { @are_names_of(result, ids) }

  ids.sorted().map(id => @blocks[id].name)
}
