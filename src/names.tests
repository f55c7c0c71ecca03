import random

const spaces: List<Text> = [" ", "  ", "\u{a0}", "\u{2009}", "\u{202f}", "\u{3000}"]

const invisibles: List<Text> = [
  "\u{ad}",
  "\u{34f}",
  "\u{200b}",
  "\u{200c}",
  "\u{200d}",
  "\u{2060}",
  "\u{fe0f}",
  "\u{feff}",
]

// Another way to write the name, which a reader would take for the same.
pub fn disguise(edit rng: random.Rng, name: Str) -> Text {
  var typed = ""
  for char in unicode.nfd(" {name} ").chars {
    if rng.below(4) == 0 { typed.add(invisibles[rng.below(invisibles.size)]) }
    if char == ' ' {
      typed.add(spaces[rng.below(spaces.size)])
    } else {
      typed.push_char(if rng.below(2) == 0 { unicode.upper_char(char) } else { char })
    }
  }

  if rng.below(2) == 0 { unicode.nfc(typed) } else { typed }
}

test "names match just when they read the same" (seed: u64) {
  names: List<Text> = ["zoë lee", "zoe lee", "zoëlee", "zoë-lee", "zoë", "r & d"]
  var rng = random.new(seed), spellings = Spellings.new()
  for kind in [NameKind.hold, NameKind.person, NameKind.team] {
    first = names.map(name => disguise(edit rng, name))
    for typed in first { expect spellings.learn(kind, typed) == typed }
    for at, name in names {
      expect spellings.learn(kind, disguise(edit rng, name)) == first[at]
    }
  }
}

test "stores that differ by a space stay apart" {
  var spellings = Spellings.new()
  for name in ["S:/a b", "S:/a  b", "S:/a\u{a0}b"] { expect spellings.learn(:store, name) == name }
}

test "an older register's names are matched, and those that it told apart stay apart" {
  var spellings = Spellings {
    first_by_key: Map.of_pairs([
      ("team:a\u{a0}b", "A\u{a0}B"),
      ("hold:x\u{200b}", "X\u{200b}"),
      ("hold:x", "X"),
    ]),
  }

  spellings.add_missing_keys()
  expect spellings.learn(:team, "a b") == "A\u{a0}B"
  expect spellings.learn(:hold, "x\u{200b}") == "X\u{200b}"
  expect spellings.learn(:hold, "x") == "X"
}

test "an invisible character is no flaw, unless it's all of the name or a mark of direction" {
  expect flaw_in("a\u{200b}b") is none
  expect flaw_in(each("", " \u{200b}", "\u{200e}")) == :blank
  expect flaw_in(each("a\nb", "a\u{200e}b")) == :control_character
}
