// One folder may be inside another, or be listed under two names. Each is a store of its own, so
// one can be released while the other is held. Only their names can show that they overlap.
import unicode
import ./holds { StoreName }
import ./names { as_read }

// A name's surrounding spaces never count, so nor do any that these slashes leave at its end.
const ignored_at_end = ascii_set("/ ")

// What a folder's name is matched by. `outer` has the key of each folder that it would be inside.
type Place { key: Text, outer: List<Text> }

fn place_of(name: Str) -> Place {
  key = unicode.name_key(as_read(name)).replace(`\`, "/").trim_end_chars(ignored_at_end)
  var outer = List<Text>()
  for at, byte in key.bytes {
    if byte == '/' { outer.push(key[..at].trim_end_chars(ignored_at_end)) }
  }

  Place { key, outer }
}

// The names match, or one begins with the other and a slash.
pub spec fn overlap(one: Str, other: Str) -> Bool {
  place_of(one).key == place_of(other).key
    or place_of(one).outer.has(place_of(other).key)
    or place_of(other).outer.has(place_of(one).key)
}

spec fn is_filed(index: Map<Text, List<Int>>, key: Str, at: Int) -> Bool {
  index.get(key) is some(positions) and positions.has(at)
}

// Some folders, indexed so that a search needn't compare a name with each of them.
pub type Folders {
  pub readonly names: List<StoreName> = [],
  at_key: Map<Text, List<Int>> = Map(),  // positions in `names`
  inside_key: Map<Text, List<Int>> = Map(),
}
  claim every at, name in @names {
    is_filed(@at_key, place_of(name).key, at)
      and every key in place_of(name).outer { is_filed(@inside_key, key, at) }
  }

pub fn Folders.new() -> Folders { Folders {} }

fn file_under(edit index: Map<Text, List<Int>>, keys: [Text], position: Int) {
  claim every key: Text, at: Int {
    is_filed(index, key, at) == (is_filed(old index, key, at) or (keys.has(key) and at == position))
  }

  for done, key in keys {
    invariant every any_key: Text, at: Int {
      is_filed(index, any_key, at)
        == (is_filed(old index, any_key, at) or (keys[..done].has(any_key) and at == position))
    }

    index.get_or_insert(key, []).push(position)
  }
}

fn filed_under(index: Map<Text, List<Int>>, keys: [Text]) -> List<Int> {
  claim every key in keys {
    every at: Int {
      if is_filed(index, key, at) { result.has(at) }
    }
  }

  var found = List<Int>()
  for key in keys {
    if index.get(key) is some(positions) { found.extend(positions) }
  }

  found
}

pub fn Folders.add(edit self, name: Str) {
  claim @names == old @names + [name]

  place = place_of(name)
  file_under(edit @at_key, [place.key], @names.size)
  file_under(edit @inside_key, place.outer, @names.size)
  @names.push(name)
}

// Those that overlap this one, in the order that they were added.
pub fn Folders.overlapping(self, name: Str) -> List<StoreName> {
  claim every other in @names {
    if overlap(name, other) { result.has(other) }
  }

  place = place_of(name)
  var found =
    filed_under(@at_key, place.outer + [place.key]) + filed_under(@inside_key, [place.key])
  prove every at, other in @names {
    if overlap(name, other) { found.has(at) }
  }

  found.sort()
  found.dedup()
  prove every at, other in @names {
    if overlap(name, other) { found.has(at) }
  }

  found.map(at => @names[at])
}
