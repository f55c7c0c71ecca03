// The mailboxes and shared folders. A store is never forgotten, and an owner only when they're
// dropped by name, since leaving out a leaver's mailbox, or handing it to their manager, mustn't
// take it out of a hold.
import json { Json }
import ./holds { StoreName }
import ./names { NameKind }

pub type Kind = mailbox | folder

pub table owner_kind(kind: Kind) -> NameKind {
  :mailbox => :person
  :folder  => :team
}

pub data Store { name: StoreName, kind: Kind, owners: List<Text> }

pub fn Store.describe(self) -> Text { "{@kind.name} {@name}" }

// One row of an inventory file, with its names matched. `typed` is how the row spelled the store.
pub data Listing { store: StoreName, typed: Text, kind: Kind, owner: Text }

pub data OtherKind { known: Kind }

pub type NotDropped = not_an_owner | only_owner

pub type Inventory { pub readonly stores: Map<StoreName, Store> = Map() }
  claim every name, store in @stores { store.name == name }

pub Inventory is Json

pub fn Inventory.new() -> Inventory { Inventory {} }

pub spec fn Inventory.lists(self, name: Str, kind: Kind, owner: Text) -> Bool {
  @stores.get(name) is some(store) and store.kind == kind and store.owners.has(owner)
}

pub spec fn Inventory.remembers(self, earlier: Inventory) -> Bool {
  every name, was in earlier.stores {
    @stores.get(name) is some(store)
      and store.kind == was.kind
      and every owner in was.owners { store.owners.has(owner) }
  }
}

pub fn Inventory.add(edit self, name: Str, kind: Kind, owner: Text) {
  claim @remembers(old self)
  claim if succeeds { @lists(name, kind, owner) }
  claim every any_name: StoreName, any_kind: Kind, any_owner: Text {
    if (old self).lists(any_name, any_kind, any_owner) { @lists(any_name, any_kind, any_owner) }
  }

  // It lists nothing else, and refuses only a change of kind.
  claim every any_name: StoreName, any_kind: Kind, any_owner: Text {
    if @lists(any_name, any_kind, any_owner) {
      (old self).lists(any_name, any_kind, any_owner)
        or (any_name == name and any_kind == kind and any_owner == owner)
    }
  }

  claim fails == ((old @stores).get(name) is some(known) and known.kind != kind)

  edit store = @stores.get_or_insert(name, Store { name, kind, owners: [] })
  if store.kind != kind { fail OtherKind { known: store.kind } }
  _ = store.owners.push_unique(owner)
}

// This store has lost this owner and no other, and every other store is as it was.
pub spec fn Inventory.drops_just(self, earlier: Inventory, name: Str, owner: Text) -> Bool {
  earlier.stores.get(name) is some(was)
    and @stores.get(name) is some(store)
    and store.kind == was.kind
    and (every each: Text {
      store.owners.has(each) == (was.owners.has(each) and each != owner)
    })
    and every other: StoreName {
      other == name or @stores.get(other) == earlier.stores.get(other)
    }
}

// The store has this owner, and won't be left without one.
pub spec fn Inventory.can_drop(self, name: Str, owner: Text) -> Bool {
  @stores.get(name) is some(store)
    and store.owners.has(owner)
    and any other in store.owners { other != owner }
}

pub fn Inventory.drop_owner(edit self, name: Str, owner: Text) {
  claim succeeds == (old self).can_drop(name, owner)
  claim if succeeds { @drops_just(old self, name, owner) } else { identical(self, old self) }

  edit store = @stores.get(name) else fail NotDropped.not_an_owner
  if not store.owners.has(owner) { fail NotDropped.not_an_owner }
  if store.owners.all(other => other == owner) { fail NotDropped.only_owner }
  store.owners.retain(other => other != owner)
}

test "a store keeps its kind and its earlier owners" {
  var inventory = Inventory.new()
  for owner in ["ann", "bob", "ann"] { inventory.add("desk", :mailbox, owner) }
  expect inventory.add("desk", :folder, "sales") fails OtherKind { known: :mailbox }
  expect inventory.stores.values()
    == [Store { name: "desk", kind: :mailbox, owners: ["ann", "bob"] }]
}

test "a drop takes one owner off one store, and never its last" {
  var inventory = Inventory.new()
  for owner in ["ann", "bob", "cy"] { inventory.add("desk", :mailbox, owner) }
  inventory.add("own", :mailbox, "ann")
  inventory.drop_owner("desk", "ann")
  expect inventory.drop_owner("desk", "ann") fails NotDropped.not_an_owner
  expect inventory.drop_owner("own", "bob") fails NotDropped.not_an_owner
  expect inventory.drop_owner("own", "ann") fails NotDropped.only_owner
  expect inventory.stores.values() == [
    Store { name: "desk", kind: :mailbox, owners: ["bob", "cy"] },
    Store { name: "own", kind: :mailbox, owners: ["ann"] },
  ]
}
