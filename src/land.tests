import ./samples { block }

test "a border counts once for both blocks, however it's listed" {
  (from_a, from_b) = each(("B", ""), ("", "A"), ("B", "A"), ("B B", "A"))
  land = Land([block("A", 1, from_a), block("B", 2, from_b), block("C", 4)])
  expect land.neighbors.map(ids => land.names_of(ids.keys()).join(" ")) == ["B", "A", ""]
}

test "a block is found by its exact name" {
  land = Land([block("A", 1), block("Ñuble 2", 2)])
  expect land.find("Ñuble 2") == 1 and land.find("a") is none
}

test "areas add up exactly" {
  expect Land([block("A", 0.1), block("B", 5), block("C", 0.2)]).area_of([0, 2]) == 0.3
}

test "a map that can't be right is refused" {
  expect Land([block("A", 1), block("A", 2)]) fails :repeated_block("A")
  expect Land([block("A", 1), block(each("", " \t"), 2)]) fails :blank_name
  expect Land([block("A", 1, "Z")]) fails :unknown_neighbor("A", "Z")
  expect Land([block("A", 1, "A")]) fails :own_neighbor("A")
  huge: Area = 500_000_000_000_000
  expect Land([block("A", huge), block("B", huge)]) fails :too_much_land
}

test "a block that's listed twice is refused, even if its name was typed another way" {
  again = block(each("N\u{303}irre", "Ñirre "), 30, "Cerro")
  expect Land([block("Ñirre", 30), again, block("Cerro", 30)]) fails :repeated_block(_)
}
