// Files from different departments spell names differently, and "Ann" must not escape a hold on
// "ann". Each name is replaced by its first spelling as it comes in, so other code can use `==`.
import json { Json }
import unicode

pub type NameKind = hold | person | team | store

pub type Spellings { first_by_key: Map<Text, Text> = Map() }

pub Spellings is Json

pub fn Spellings.new() -> Spellings { Spellings {} }

pub fn Spellings.learn(edit self, kind: NameKind, typed: Str) -> Text {
  @first_by_key.get_or_insert(key(kind, typed), typed)
}

pub fn Spellings.find(self, kind: NameKind, typed: Str) -> Text? {
  @first_by_key.get(key(kind, typed))
}

fn key(kind: NameKind, typed: Str) -> Text { "{kind.name}:{unicode.name_key(typed)}" }

test "a name keeps its first spelling, within its kind" {
  var spellings = Spellings.new()
  expect spellings.learn(:person, "Zoë") == "Zoë"
  expect spellings.learn(:person, "ZOE\u{308}") == "Zoë"
  expect spellings.learn(:store, "zoë") == "zoë"
}
