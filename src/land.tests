import random
import ./samples { block }

test "a border counts once for both blocks, however it's listed" {
  (from_a, from_b) = each(("B", ""), ("", "A"), ("B", "A"), ("B B", "A"))
  land = Land([block("A", 1, from_a), block("B", 2, from_b), block("C", 4)])
  expect land.neighbors.map(ids => land.names_of(ids.keys()).join(" ")) == ["B", "A", ""]
}

test "a block is found by its exact name" {
  land = Land([block("A", 1), block("Ñuble 2", 2)])
  expect land.find("Ñuble 2") == 1 and land.find("a") is none
}

test "areas add up exactly" {
  expect Land([block("A", 0.1), block("B", 5), block("C", 0.2)]).area_of([0, 2]) == 0.3
}

test "a map that can't be right is refused" {
  expect Land([block("A", 1), block("A", 2)]) fails :repeated_block("A")
  expect Land([block("A", 1), block(each("", " \t"), 2)]) fails :blank_name
  expect Land([block("A", 1, "Z")]) fails :unknown_neighbor("A", "Z")
  expect Land([block("A", 1, "A")]) fails :own_neighbor("A")
  huge: Area = 500_000_000_000_000
  expect Land([block("A", huge), block("B", huge)]) fails :too_much_land
}

test "a block that's listed twice is refused, even if its name was typed another way" {
  again = block(each("N\u{303}irre", "Ñirre "), 30, "Cerro")
  expect Land([block("Ñirre", 30), again, block("Cerro", 30)]) fails :repeated_block(_)
}

// Each row has the ways to type one thing, and no two rows look alike.
const letters: List<List<Text>> = [
  ["N"],
  ["n"],
  ["Ñ", "N\u{303}", "N\u{ad}\u{303}"],
  ["í", "i\u{301}"],
  ["1"],
]

const spaces: List<Text> = [" ", "  ", "\t", "\u{a0}", " \u{200b} "]
const invisibles: List<Text> = ["", "", "\u{ad}", "\u{200b}", "\u{200e}", "\u{feff}"]

// Each of the words is a list of rows of `letters`.
fn type_name(words: [List<Int>], edit rng: random.Rng) -> Text {
  var name = ""
  for at, word in words {
    name += pick(if at == 0 { spaces + invisibles } else { spaces }, edit rng)
    for letter in word {
      name += pick(letters[letter], edit rng) + pick(invisibles, edit rng)
    }
  }

  name + pick(spaces + invisibles, edit rng)
}

fn pick(choices: [Text], edit rng: random.Rng) -> Text { choices[rng.below(choices.size)] }

fn random_words(edit rng: random.Rng) -> List<List<Int>> {
  List.filled_by(
    1 + rng.below(2),
    _ => List.filled_by(1 + rng.below(2), _ => rng.below(letters.size)),
  )
}

test "a map is refused just when two of its names read the same" (seed: u64) {
  var rng = random.new(seed)
  meant = List.filled_by(6, _ => random_words(edit rng))
  typed = meant.map(words => type_name(words, edit rng))
  listings = typed.map(name => block(name, 1))
  if Set.of(meant).size == meant.size {
    expect Land(listings).blocks.map(one => one.name) == typed
  } else {
    expect Land(listings) fails :repeated_block(_)
  }
}
