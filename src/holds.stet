// The holds, and the days that each one names for each person, team or store.
import json { Json }
import ./days { Days }
import ./staff { Person, Team }

pub type HoldName = Text
pub type StoreName = Text

pub type Target = person(Person) | team(Team) | store(StoreName)

pub fn Target.describe(self) -> Text {
  match self {
    :person(name) => "person {name}"
    :team(name) => "team {name}"
    :store(name) => "store {name}"
  }
}

// A hold names these days for some target. They needn't be the days that it covers in any store.
pub data Term { hold: HoldName, days: Days }

// The days that each hold covers, keeps or has lost in one store.
pub type DaysByHold = Map<HoldName, Days>

pub type Refusal = unknown_hold | unknown_target

pub type Holds {
  open_by_name: Map<HoldName, Bool> = Map(),
  terms: Map<Target, Map<HoldName, Days>> = Map(),
}

pub Holds is Json

pub fn Holds.new() -> Holds { Holds {} }

pub fn Holds.is_open(self, hold: Str) -> Bool { @open_by_name.get(hold) == true }

pub fn Holds.is_closed(self, hold: Str) -> Bool { @open_by_name.get(hold) == false }

// The hold has this target for this day. A closed hold keeps its days, since it may open again.
pub spec fn Holds.has_day(self, hold: Str, target: Target, day: Int) -> Bool {
  @terms.get(target) is some(by_hold) and by_hold.get(hold) is some(days) and days.has(day)
}

// The hold is open, and names this target for this day.
pub spec fn Holds.names(self, hold: Str, target: Target, day: Int) -> Bool {
  @is_open(hold) and @has_day(hold, target, day)
}

// Adds to a hold, which may be new. A closed hold opens again, with all that it had.
pub fn Holds.place(edit self, hold: Str, target: Target, days: Days) {
  claim every day: Int {
    if days.has(day) { @names(hold, target, day) }
  }

  claim every any_hold: HoldName, any_target: Target, day: Int {
    if (old self).names(any_hold, any_target, day) { @names(any_hold, any_target, day) }
  }

  // It adds just what was asked for, and opens no other hold.
  claim every any_hold: HoldName, any_target: Target, day: Int {
    @has_day(any_hold, any_target, day)
      == ((old self).has_day(any_hold, any_target, day)
        or (any_hold == hold and any_target == target and days.has(day)))
  }

  claim every any_hold: HoldName {
    @is_open(any_hold) == ((old self).is_open(any_hold) or any_hold == hold)
  }

  @open_by_name[hold] = true
  edit named = @terms.get_or_insert(target, Map()).get_or_insert(hold, Days.empty())
  named = named.union(days)
}

// Takes these days of one target out of one hold. The target stays known to the hold even with no
// days left, so the same amendment can be given again.
pub fn Holds.lift(edit self, hold: Str, target: Target, days: Days) {
  claim every any_hold: HoldName, any_target: Target, day: Int {
    @names(any_hold, any_target, day)
      == ((old self).names(any_hold, any_target, day)
        and not (any_hold == hold and any_target == target and days.has(day)))
  }

  // The same goes for the days that closed holds keep, and no hold opens or closes.
  claim if succeeds {
    every any_hold: HoldName, any_target: Target, day: Int {
      @has_day(any_hold, any_target, day)
        == ((old self).has_day(any_hold, any_target, day)
          and not (any_hold == hold and any_target == target and days.has(day)))
    }
  }

  claim identical(@open_by_name, old @open_by_name)

  if not @open_by_name.has(hold) { fail Refusal.unknown_hold }
  edit by_hold = @terms.get(target) else fail Refusal.unknown_target
  edit named = by_hold.get(hold) else fail Refusal.unknown_target
  named = named.without(days)
}

pub fn Holds.close(edit self, hold: Str) {
  claim every any_hold: HoldName, target: Target, day: Int {
    @names(any_hold, target, day) == ((old self).names(any_hold, target, day) and any_hold != hold)
  }

  claim identical(@terms, old @terms)
  claim every any_hold: HoldName {
    @is_open(any_hold) == ((old self).is_open(any_hold) and any_hold != hold)
  }

  if not @open_by_name.has(hold) { fail Refusal.unknown_hold }
  @open_by_name[hold] = false
}

// What the open holds name for this target.
pub fn Holds.open_terms(self, target: Target) -> List<Term> {
  claim every term in result {
    every day: Int { term.days.has(day) == @names(term.hold, target, day) }
  }

  claim every hold: HoldName, day: Int {
    if @names(hold, target, day) {
      any term in result { term.hold == hold }
    }
  }

  var open = List<Term>()
  by_hold = @terms.get(target) else return open
  for hold, days in by_hold {
    if @is_open(hold) { open.push(Term { hold, days }) }
  }

  open
}

pub fn Holds.has_ever_named(self, target: Target) -> Bool {
  claim every hold: HoldName, day: Int {
    if @names(hold, target, day) { result }
  }

  @terms.has(target)
}

// Everything that any hold has ever named.
pub fn Holds.targets(self) -> List<Target> {
  claim every hold: HoldName, target: Target, day: Int {
    if @names(hold, target, day) { result.has(target) }
  }

  @terms.keys()
}

// The open holds, in the order that they were first placed.
pub fn Holds.open_names(self) -> List<HoldName> {
  @open_by_name.keys().filter(hold => @is_open(hold))
}
