// The map of an estate: its blocks, their areas and which of them touch. No event changes it.
import ./regrowth { Standard }

pub type Hectares = Decimal(4)  // Exact to a square meter.
pub type Area = Hectares where it > 0

pub fn area_text(area: Hectares) -> Text { "{area.text().without_trailing_zeros()} ha" }

// A block's position in the list that the land was made from.
pub type BlockId = Int

// A block as the forester describes it. It's enough for one of two neighbors to name the other.
pub data Listing { name: Text, area: Area, standard: Standard, neighbors: List<Text> }

pub data Block { name: Text, area: Area, standard: Standard }

pub type Land {
  pub readonly blocks: List<Block>,
  pub readonly neighbors: List<Set<BlockId>>,
  ids: Map<Text, BlockId>,
}
  claim @neighbors.size == @blocks.size and is_mutual(@neighbors)
  claim every name, id in @ids { 0 <= id < @blocks.size and @blocks[id].name == name }

spec fn is_mutual(neighbors: [Set<BlockId>]) -> Bool {
  every id in 0..neighbors.size {
    every other in neighbors[id] { 0 <= other < neighbors.size and neighbors[other].has(id) }
  }
}

pub type Problem =
  | repeated_block(Text)
  | unknown_neighbor(block: Text, neighbor: Text)
  | own_neighbor(Text)
  | too_much_land

Problem is Shown {
  fn text(self) -> Text {
    match self {
      :repeated_block(block) => "there are two blocks named {block}"
      :unknown_neighbor(block, neighbor) => "block {block} has an unknown neighbor, {neighbor}"
      :own_neighbor(block) => "block {block} is listed as its own neighbor"
      :too_much_land => "the blocks' areas are too large to add up"
    }
  }
}

pub fn Land.new(listings: [Listing]) -> Land fails Problem {
  // If the whole estate's area can be added up, so can any opening's.
  var ids = Map<Text, BlockId>(), total: Hectares = 0
  for id, listing in listings {
    if ids.has(listing.name) { fail :repeated_block(listing.name) }
    ids[listing.name] = id
    total = total.checked_add(listing.area) else fail :too_much_land
  }

  var borders = List<(BlockId, BlockId)>()
  for id, listing in listings {
    for name in listing.neighbors {
      other = ids.get(name) else fail :unknown_neighbor(listing.name, name)

      // This is likely a slip for another name, and a missing border would split an opening.
      if other == id { fail :own_neighbor(name) }
      borders.push((id, other))
    }
  }

  blocks = listings.map(one => Block { name: one.name, area: one.area, standard: one.standard })
  Land { blocks, neighbors: join_both_ways(listings.size, borders), ids }
}

fn join_both_ways(block_count: Size, borders: [(BlockId, BlockId)]) -> List<Set<BlockId>> {
  claim result.size == block_count and is_mutual(result)

  var neighbors = List.filled(block_count, Set<BlockId>())
  for (one, other) in borders {
    invariant neighbors.size == block_count and is_mutual(neighbors)

    _ = neighbors[one].add(other)
    _ = neighbors[other].add(one)
  }

  neighbors
}

pub fn Land.find(self, name: Str) -> BlockId? { @ids.get(name) }

pub fn Land.area_of(self, ids: [BlockId]) -> Hectares { ids.sum(id => @blocks[id].area) }

// The names come in the order that the forester listed the blocks.
pub fn Land.names_of(self, ids: [BlockId]) -> List<Text> {
  ids.sorted().map(id => @blocks[id].name)
}
