// Finds the waiting releases with days that an overlapping folder holds. One folder may be inside
// another, or be listed under two names. Each is a store of its own, so one can be released while
// the other is held. Only their names can show that they overlap.
import unicode
import ./days { Days }
import ./entries
import ./holds { StoreName }
import ./ledger { Instruction }
import ./names { as_read }
import ./register { Register }

// A name's surrounding spaces never count, so nor do any that these slashes leave at its end.
const ignored_at_end = ascii_set("/ ")

// What a folder's name is matched by. `outer` has the key of each folder that it would be inside.
type Place { key: Text, outer: List<Text> }

fn place_of(name: Str) -> Place {
  key = unicode.name_key(as_read(name)).replace(`\`, "/").trim_end_chars(ignored_at_end)
  var outer = List<Text>()
  for at, byte in key.bytes {
    if byte == '/' { outer.push(key[..at].trim_end_chars(ignored_at_end)) }
  }

  Place { key, outer }
}

// The names match, or one begins with the other and a slash.
spec fn overlap(one: Str, other: Str) -> Bool {
  place_of(one).key == place_of(other).key
    or place_of(one).outer.has(place_of(other).key)
    or place_of(other).outer.has(place_of(one).key)
}

spec fn is_filed(index: Map<Text, List<Int>>, key: Str, at: Int) -> Bool {
  index.get(key) is some(positions) and positions.has(at)
}

// Some folders, indexed so that a search needn't compare a name with each of them.
type Folders {
  names: List<StoreName> = [],
  at_key: Map<Text, List<Int>> = Map(),  // positions in `names`
  inside_key: Map<Text, List<Int>> = Map(),
}
  claim every at, name in @names {
    is_filed(@at_key, place_of(name).key, at)
      and every key in place_of(name).outer { is_filed(@inside_key, key, at) }
  }

fn Folders.new() -> Folders { Folders {} }

fn file_under(edit index: Map<Text, List<Int>>, keys: [Text], position: Int) {
  claim every key: Text, at: Int {
    is_filed(index, key, at) == (is_filed(old index, key, at) or (keys.has(key) and at == position))
  }

  for done, key in keys {
    invariant every any_key: Text, at: Int {
      is_filed(index, any_key, at)
        == (is_filed(old index, any_key, at) or (keys[..done].has(any_key) and at == position))
    }

    index.get_or_insert(key, []).push(position)
  }
}

fn filed_under(index: Map<Text, List<Int>>, keys: [Text]) -> List<Int> {
  claim every key in keys {
    every at: Int {
      if is_filed(index, key, at) { result.has(at) }
    }
  }

  var found = List<Int>()
  for key in keys {
    if index.get(key) is some(positions) { found.extend(positions) }
  }

  found
}

fn Folders.add(edit self, name: Str) {
  claim @names == old @names + [name]

  place = place_of(name)
  file_under(edit @at_key, [place.key], @names.size)
  file_under(edit @inside_key, place.outer, @names.size)
  @names.push(name)
}

// Those that overlap this one, in the order that they were added.
fn Folders.overlapping(self, name: Str) -> List<StoreName> {
  claim every other in @names {
    if overlap(name, other) { result.has(other) }
  }

  place = place_of(name)
  var found =
    filed_under(@at_key, place.outer + [place.key]) + filed_under(@inside_key, [place.key])
  prove every at, other in @names {
    if overlap(name, other) { found.has(at) }
  }

  found.sort()
  found.dedup()
  prove every at, other in @names {
    if overlap(name, other) { found.has(at) }
  }

  found.map(at => @names[at])
}

fn held_folders(register: Register) -> Folders {
  claim every name, store in register.inventory.stores {
    if store.kind is :folder and not register.ledgers[name].preserved.is_empty() {
      result.names.has(name)
    }
  }

  var folders = Folders.new()
  for name, store in register.inventory.stores {
    if store.kind is :folder and not register.ledgers[name].preserved.is_empty() {
      folders.add(name)
    }
  }

  folders
}

fn is_folder(register: Register, name: Str) -> Bool {
  register.inventory.stores.get(name) is some(store) and store.kind is :folder
}

// The release with this number frees these days of one folder, and the other holds or keeps them.
pub data Clash { number: Int, released: StoreName, held: StoreName, days: Days }

// If the other folder holds or keeps any of this release's days, one of the clashes gives them.
spec fn has_clash(
  found: [Clash],
  register: Register,
  folder: StoreName,
  release: Instruction,
  other: StoreName,
) -> Bool {
  ledger = register.ledgers.get(other) else return true
  days = release.days.intersection(ledger.preserved)
  days.is_empty()
    or found.has(Clash { number: release.number, released: folder, held: other, days })
}

fn clashes_of(
  register: Register,
  held: Folders,
  folder: StoreName,
  release: Instruction,
) -> List<Clash> {
  claim every other in held.names {
    if overlap(folder, other) { has_clash(result, register, folder, release, other) }
  }

  var found = List<Clash>()
  others = held.overlapping(folder)
  for at, other in others {
    invariant every done in others[..at] { has_clash(found, register, folder, release, done) }

    days = release.days.intersection(register.ledgers[other].preserved)
    if not days.is_empty() {
      found.push(Clash { number: release.number, released: folder, held: other, days })
    }
  }

  found
}

// By the release's number, and then in the order that the other folders were first listed.
pub fn clashes(register: Register) -> List<Clash> {
  claim every name, ledger in register.ledgers {
    every release in ledger.instructions {
      every other: StoreName {
        if release.is_waiting()
            and release.action is :release
            and is_folder(register, name)
            and is_folder(register, other)
            and overlap(name, other) {
          has_clash(result, register, name, release, other)
        }
      }
    }
  }

  var found = List<Clash>()
  releases = entries.find(register, each => each.is_waiting() and each.action is :release)
  if releases.is_empty() { return found }
  held = held_folders(register)
  for at, release in releases {
    invariant every done in releases[..at] {
      every other in held.names {
        if is_folder(register, done.store.name) and overlap(done.store.name, other) {
          has_clash(found, register, done.store.name, done.instruction, other)
        }
      }
    }

    if is_folder(register, release.store.name) {
      found.append(clashes_of(register, held, release.store.name, release.instruction))
    }
  }

  found
}
