// Works out the days that each hold covers in a store.
import ./days { Days, earliest, has_day_under, latest }
import ./holds { HoldName, Holds, Target, Term }
import ./inventory { Store }
import ./requests { Requests }
import ./staff { Staff }

// The store's records of this day belong to the target.
spec fn reaches(staff: Staff, store: Store, target: Target, day: Int) -> Bool {
  earliest <= day <= latest and match target {
    :store(name) => name == store.name
    :person(person) => match store.kind {
      :mailbox => store.owners.has(person)
      :folder => any team in store.owners { staff.is_member(person, team, day) }
    }
    :team(team) => match store.kind {
      :mailbox => any person in store.owners { staff.is_member(person, team, day) }
      :folder => store.owners.has(team)
    }
  }
}

pub spec fn covers(
  holds: Holds,
  staff: Staff,
  store: Store,
  hold: Str,
  target: Target,
  day: Int,
) -> Bool {
  holds.names(hold, target, day) and reaches(staff, store, target, day)
}

// Some open hold covers the store's records of this day, or they're kept for some hold.
pub spec fn is_held(
  holds: Holds,
  staff: Staff,
  requests: Requests,
  store: Store,
  day: Int,
) -> Bool {
  (any hold: HoldName, target: Target { covers(holds, staff, store, hold, target, day) })
    or any hold: HoldName { requests.keeps(hold, store.name, day) }
}

// A hold covers these days of a store, because it names this target.
pub data Cover { hold: HoldName, target: Target, days: Days }

// The store's records of these days belong to this target.
type Link { target: Target, days: Days }

spec fn is_linked(links: [Link], target: Target, day: Int) -> Bool {
  any link in links { link.target == target and link.days.has(day) }
}

spec fn is_listed(found: [Cover], hold: Str, target: Target, day: Int) -> Bool {
  any cover in found {
    cover.hold == hold and cover.target == target and cover.days.has(day)
  }
}

fn mailbox_links(staff: Staff, person: Text) -> List<Link> {
  claim every target: Target, day: Int {
    is_linked(result, target, day) == match target {
      :person(name) => name == person and earliest <= day <= latest
      :team(team) => staff.is_member(person, team, day)
      :store(_) => false
    }
  }

  var links = staff.teams_of(person)
    .map(team => Link { target: :team(team), days: staff.days_in(person, team) })
  links.push(Link { target: :person(person), days: Days.always() })
  links
}

// A team may be the whole company, so this leaves out the members that no hold has named.
fn folder_links(holds: Holds, staff: Staff, team: Text) -> List<Link> {
  claim every target: Target, day: Int {
    is_linked(result, target, day) == match target {
      :person(person) => holds.has_ever_named(target) and staff.is_member(person, team, day)
      :team(name) => name == team and earliest <= day <= latest
      :store(_) => false
    }
  }

  var links = staff.members_of(team)
    .filter(person => holds.has_ever_named(:person(person)))
    .map(person => Link { target: :person(person), days: staff.days_in(person, team) })
  links.push(Link { target: :team(team), days: Days.always() })
  links
}

fn links_of(holds: Holds, staff: Staff, store: Store) -> List<Link> {
  claim every target: Target, day: Int {
    if holds.has_ever_named(target) {
      is_linked(result, target, day) == reaches(staff, store, target, day)
    }
  }

  var links: List<Link> = [Link { target: :store(store.name), days: Days.always() }]
  for at, owner in store.owners {
    invariant every target: Target, day: Int {
      if holds.has_ever_named(target) {
        is_linked(links, target, day)
          == reaches(staff, Store { ..store, owners: store.owners[..at] }, target, day)
      }
    }

    links.append(match store.kind {
      :mailbox => mailbox_links(staff, owner)
      :folder => folder_links(holds, staff, owner)
    })
  }

  links
}

fn covers_through(holds: Holds, link: Link) -> List<Cover> {
  claim every hold: HoldName, target: Target, day: Int {
    is_listed(result, hold, target, day)
      == (target == link.target and link.days.has(day) and holds.names(hold, target, day))
  }

  holds.open_terms(link.target)
    .map(term => Cover {
      hold: term.hold,
      target: link.target,
      days: term.days.intersection(link.days),
    })
    .filter(cover => not cover.days.is_empty())
}

// Every reason that any day of the store is held.
fn covers_of(holds: Holds, staff: Staff, store: Store) -> List<Cover> {
  claim every hold: HoldName, target: Target, day: Int {
    is_listed(result, hold, target, day) == covers(holds, staff, store, hold, target, day)
  }

  links = links_of(holds, staff, store)
  var found = List<Cover>()
  for at, link in links {
    invariant every hold: HoldName, target: Target, day: Int {
      is_listed(found, hold, target, day)
        == (is_linked(links[..at], target, day) and holds.names(hold, target, day))
    }

    found.append(covers_through(holds, link))
  }

  found
}

// The days of the store that each hold covers, through any of its targets.
pub fn days_by_hold(holds: Holds, staff: Staff, store: Store) -> Map<HoldName, Days> {
  claim every hold: HoldName, day: Int {
    has_day_under(result, hold, day)
      == any target: Target { covers(holds, staff, store, hold, target, day) }
  }

  found = covers_of(holds, staff, store)
  var by_hold = Map<HoldName, Days>()
  for at, cover in found {
    invariant every hold: HoldName, day: Int {
      has_day_under(by_hold, hold, day)
        == any done in found[..at] { done.hold == hold and done.days.has(day) }
    }

    edit days = by_hold.get_or_insert(cover.hold, Days.empty())
    days = days.union(cover.days)
  }

  by_hold
}

pub type Coverage {
  pub readonly covers: List<Cover>,
  pub readonly kept: List<Term>,  // by the requests that await approval
  pub readonly held: Days,        // all the days of both together
}

pub fn coverage_of(holds: Holds, staff: Staff, requests: Requests, store: Store) -> Coverage {
  claim every day: Int {
    result.held.has(day) == is_held(holds, staff, requests, store, day)
  }

  claim every hold: HoldName, target: Target, day: Int {
    is_listed(result.covers, hold, target, day) == covers(holds, staff, store, hold, target, day)
  }

  found = covers_of(holds, staff, store)
  var held = Days.empty()
  for at, cover in found {
    invariant every day: Int {
      held.has(day) == any done in found[..at] { done.days.has(day) }
    }

    held = held.union(cover.days)
  }

  prove every cover in found {
    every day: Int {
      if cover.days.has(day) { is_listed(found, cover.hold, cover.target, day) }
    }
  }

  kept = requests.kept_in(store.name)
  spec covered = held
  for at, term in kept {
    invariant every day: Int {
      held.has(day) == (covered.has(day) or any done in kept[..at] { done.days.has(day) })
    }

    held = held.union(term.days)
  }

  prove every term in kept {
    every day: Int {
      if term.days.has(day) { requests.keeps(term.hold, store.name, day) }
    }
  }

  Coverage { covers: found, kept, held }
}

pub spec fn Coverage.has_hold_on(self, hold: Str, days: Days) -> Bool {
  (any cover in @covers {
    cover.hold == hold and any day: Int { days.has(day) and cover.days.has(day) }
  })
    or any term in @kept {
      term.hold == hold and any day: Int { days.has(day) and term.days.has(day) }
    }
}

// The holds that cover or keep any of these days.
pub fn Coverage.holds_on(self, days: Days) -> List<HoldName> {
  claim every hold: HoldName { result.has(hold) == @has_hold_on(hold, days) }

  covering =
    @covers.filter(cover => not cover.days.intersection(days).is_empty()).map(cover => cover.hold)
  keeping = @kept.filter(term => not term.days.intersection(days).is_empty()).map(term => term.hold)
  prove every hold in covering { @has_hold_on(hold, days) }
  prove every hold in keeping { @has_hold_on(hold, days) }
  var names = covering + keeping
  prove every hold: HoldName { names.has(hold) == @has_hold_on(hold, days) }
  names.sort()
  names.dedup()
  names
}
