// Files from different departments spell names differently, and "Ann" must not escape a hold on
// "ann". Each name is replaced by its first spelling as it comes in, so other code can use `==`.
import json { Json }
import unicode

pub type NameKind = hold | person | team | store

pub type Spellings { first_by_key: Map<Text, Text> = Map() }

pub Spellings is Json

pub fn Spellings.new() -> Spellings { Spellings {} }

pub fn Spellings.learn(edit self, kind: NameKind, typed: Str) -> Text {
  if @find(kind, typed) is some(known) { return known }
  @first_by_key.get_or_insert(key(kind, typed), typed)
}

pub fn Spellings.find(self, kind: NameKind, typed: Str) -> Text? {
  @first_by_key.get(exact_key(kind, typed)) else @first_by_key.get(key(kind, typed))
}

// An older register has only exact keys. They stay, and are tried first, so that none of its names
// comes to mean another.
pub fn Spellings.add_missing_keys(edit self) {
  for entry in @first_by_key.entry_list() {
    kind = NameKind.from_name(entry.key.cut(':').0) else continue
    _ = @first_by_key.get_or_insert(key(kind, entry.value), entry.value)
  }
}

// The name without its invisible characters, and with one plain space between its words.
pub fn as_read(typed: Str) -> Text {
  var visible = ""
  for char in typed.chars {
    if not unicode.is_default_ignorable(char) { visible.push_char(char) }
  }

  unicode.words(visible).join(" ")
}

pub table Flaw      | message: Str {
  blank             | "is blank"
  control_character | "has a control character"
}

// Why this can't be used as a name, if it can't.
pub fn flaw_in(typed: Str) -> Flaw? {
  if as_read(typed).is_empty() { return :blank }

  // A line break in a name could pass for an instruction in the output.
  if typed.char_list().any(char => char.is_unsafe_to_print()) { :control_character } else { none }
}

fn exact_key(kind: NameKind, typed: Str) -> Text { "{kind.name}:{unicode.name_key(typed)}" }

// Two folders may really differ by a space, and staff have to be told of both.
fn key(kind: NameKind, typed: Str) -> Text {
  if kind is :store { exact_key(kind, typed) } else { exact_key(kind, as_read(typed)) }
}

test "a name keeps its first spelling, within its kind" {
  var spellings = Spellings.new()
  expect spellings.learn(:person, "Zoë") == "Zoë"
  expect spellings.learn(:person, "ZOE\u{308}") == "Zoë"
  expect spellings.learn(:store, "zoë") == "zoë"
}
