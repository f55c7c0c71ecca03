// One folder may be inside another, or be listed under two names. Each is a store of its own, so
// one can be released while the other is held. Only their names can show that they overlap.
import unicode
import ./holds { StoreName }
import ./names { as_read }

// A name's surrounding spaces never count, so nor do any that these slashes leave at its end.
const ignored_at_end = ascii_set("/ ")

// What a folder's name is matched by. `outer` has the key of each folder that it would be inside.
type Place { key: Text, outer: List<Text> }

fn place_of(name: Str) -> Place {
  key = unicode.name_key(as_read(name)).replace(`\`, "/").trim_end_chars(ignored_at_end)
  var outer = List<Text>()
  for at, byte in key.bytes {
    if byte == '/' { outer.push(key[..at].trim_end_chars(ignored_at_end)) }
  }

  Place { key, outer }
}

// Some folders, indexed so that a search needn't compare a name with each of them.
pub type Folders {
  names: List<StoreName> = [],
  at_key: Map<Text, List<Int>> = Map(),  // positions in `names`
  inside_key: Map<Text, List<Int>> = Map(),
}

pub fn Folders.new() -> Folders { Folders {} }

pub fn Folders.add(edit self, name: Str) {
  place = place_of(name)
  @at_key.get_or_insert(place.key, []).push(@names.size)
  for key in place.outer { @inside_key.get_or_insert(key, []).push(@names.size) }
  @names.push(name)
}

// Those that overlap this one, in the order that they were added.
pub fn Folders.overlapping(self, name: Str) -> List<StoreName> {
  place = place_of(name)
  var found: List<Int> = @inside_key.get(place.key) else []
  for key in place.outer + [place.key] { found.append(@at_key.get(key) else []) }
  found.sort()
  found.dedup()
  found.map(at => @names[at])
}
