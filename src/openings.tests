import ./samples { block, day, radiata }

// A, B, C and D form a ring, and E hangs off C.
fn ring() -> Land {
  Land([
    block("A", 1, "B"),
    block("B", 2, "C"),
    block("C", 4, "D E"),
    block("D", 8, "A"),
    block("E", 16),
  ])
}

fn burned(land: Land, names: Str) -> List<Cover> {
  open = Cover.standing(none).after(:fire, day("2020-01-01"), radiata)
  land.blocks.map(one => if names.contains(one.name) { open } else { :standing(none) })
}

fn opening_around_a(open_names: Str) -> Text {
  land = ring()
  land.names_of(around(land, burned(land, open_names), 0)).join("")
}

test "an opening reaches past the nearest neighbors" { expect opening_around_a("BCE") == "ABCE" }

test "standing blocks keep openings apart" { expect opening_around_a("CE") == "A" }

test "a block that's reached two ways is in the opening once" {
  expect opening_around_a(each("BCD", "ABCD")) == "ABCD"
}
