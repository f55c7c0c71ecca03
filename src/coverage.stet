// Works out the days that each hold covers in a store.
import ./days { Days, earliest, has_day_under, latest }
import ./holds { HoldName, Holds, Target, Term }
import ./inventory { Store }
import ./requests { Requests }
import ./staff { Staff, Team }

// The store's records of this day belong to the target.
spec fn reaches(staff: Staff, store: Store, target: Target, day: Int) -> Bool {
  earliest <= day <= latest and match target {
    :store(name) => name == store.name
    :person(person) => match store.kind {
      :mailbox => store.owners.has(person)
      :folder => any team in store.owners { staff.is_member(person, team, day) }
    }
    :team(team) => match store.kind {
      :mailbox => any person in store.owners { staff.is_member(person, team, day) }
      :folder => store.owners.has(team)
    }
  }
}

pub spec fn covers(
  holds: Holds,
  staff: Staff,
  store: Store,
  hold: Str,
  target: Target,
  day: Int,
) -> Bool {
  holds.names(hold, target, day) and reaches(staff, store, target, day)
}

// Some open hold covers the store's records of this day, or they're kept for some hold.
pub spec fn is_held(
  holds: Holds,
  staff: Staff,
  requests: Requests,
  store: Store,
  day: Int,
) -> Bool {
  (any hold: HoldName, target: Target { covers(holds, staff, store, hold, target, day) })
    or any hold: HoldName { requests.keeps(hold, store.name, day) }
}

// A hold covers these days of a store, because it names this target.
pub data Cover { hold: HoldName, target: Target, days: Days }

// The store's records of these days belong to this target.
type Link { target: Target, days: Days }

spec fn is_linked(links: [Link], target: Target, day: Int) -> Bool {
  any link in links { link.target == target and link.days.has(day) }
}

spec fn is_listed(found: [Cover], hold: Str, target: Target, day: Int) -> Bool {
  any cover in found {
    cover.hold == hold and cover.target == target and cover.days.has(day)
  }
}

spec fn has_term(terms: [Term], hold: Str, day: Int) -> Bool {
  any term in terms { term.hold == hold and term.days.has(day) }
}

// The same as `reaches`, for any folder, through one team that owns it.
spec fn reaches_team(staff: Staff, team: Str, target: Target, day: Int) -> Bool {
  match target {
    :person(person) => staff.is_member(person, team, day)
    :team(name) => name == team and earliest <= day <= latest
    :store(_) => false
  }
}

fn mailbox_links(staff: Staff, person: Text) -> List<Link> {
  claim every target: Target, day: Int {
    is_linked(result, target, day) == match target {
      :person(name) => name == person and earliest <= day <= latest
      :team(team) => staff.is_member(person, team, day)
      :store(_) => false
    }
  }

  var links = staff.teams_of(person)
    .map(team => Link { target: :team(team), days: staff.days_in(person, team) })
  links.push(Link { target: :person(person), days: Days.always() })
  links
}

// A team may be the whole company, so this leaves out the members that no hold has named.
fn folder_links(holds: Holds, staff: Staff, team: Text) -> List<Link> {
  claim every target: Target, day: Int {
    if holds.has_ever_named(target) {
      is_linked(result, target, day) == reaches_team(staff, team, target, day)
    }
  }

  var links = staff.members_of(team)
    .filter(person => holds.has_ever_named(:person(person)))
    .map(person => Link { target: :person(person), days: staff.days_in(person, team) })
  links.push(Link { target: :team(team), days: Days.always() })
  links
}

fn covers_through(holds: Holds, link: Link) -> List<Cover> {
  claim every hold: HoldName, target: Target, day: Int {
    is_listed(result, hold, target, day)
      == (target == link.target and link.days.has(day) and holds.names(hold, target, day))
  }

  holds.open_terms(link.target)
    .map(term => Cover {
      hold: term.hold,
      target: link.target,
      days: term.days.intersection(link.days),
    })
    .filter(cover => not cover.days.is_empty())
}

fn covers_through_all(holds: Holds, links: [Link]) -> List<Cover> {
  claim every hold: HoldName, target: Target, day: Int {
    is_listed(result, hold, target, day)
      == (is_linked(links, target, day) and holds.names(hold, target, day))
  }

  var found = List<Cover>()
  for link in links { found.append(covers_through(holds, link)) }

  found
}

fn covers_by_name(holds: Holds, store: Store) -> List<Cover> {
  claim every hold: HoldName, target: Target, day: Int {
    is_listed(result, hold, target, day)
      == (target == :store(store.name)
        and earliest <= day <= latest
        and holds.names(hold, target, day))
  }

  covers_through(holds, Link { target: :store(store.name), days: Days.always() })
}

fn terms_of(take found: List<Cover>) -> List<Term> {
  claim every hold: HoldName, day: Int {
    has_term(result, hold, day) == any target: Target { is_listed(old found, hold, target, day) }
  }

  var terms = List<Term>()
  for cover in take found { terms.push(Term { hold: cover.hold, days: cover.days }) }

  terms
}

fn merged(terms: [Term]) -> Map<HoldName, Days> {
  claim every hold: HoldName, day: Int {
    has_day_under(result, hold, day) == has_term(terms, hold, day)
  }

  var by_hold = Map<HoldName, Days>()
  for at, term in terms {
    invariant every hold: HoldName, day: Int {
      has_day_under(by_hold, hold, day) == has_term(terms[..at], hold, day)
    }

    edit days = by_hold.get_or_insert(term.hold, Days.empty())
    days = days.union(term.days)
  }

  by_hold
}

// What the holds cover in any folder through one team that owns it. `covers` may have an entry
// for each member, and `terms` has the same days with one entry for each hold.
type TeamShare { covers: List<Cover>, terms: List<Term> }

spec fn TeamShare.is_for(self, holds: Holds, staff: Staff, team: Str) -> Bool {
  (every hold: HoldName, target: Target, day: Int {
    is_listed(@covers, hold, target, day)
      == (holds.names(hold, target, day) and reaches_team(staff, team, target, day))
  })
    and every hold: HoldName, day: Int {
      has_term(@terms, hold, day) == any target: Target { is_listed(@covers, hold, target, day) }
    }
}

fn team_share(holds: Holds, staff: Staff, team: Team) -> TeamShare {
  claim result.is_for(holds, staff, team)

  found = covers_through_all(holds, folder_links(holds, staff, team))
  terms = merged(terms_of(found)).map((hold, days) => Term { hold, days })
  TeamShare { covers: found, terms }
}

// Answers for any store, and goes through each team's members just once. A team may be the whole
// company, and have hundreds of folders, so use one survey for all of the stores.
pub type Survey {
  pub readonly holds: read Holds,
  pub readonly staff: read Staff,
  shares: Map<Team, TeamShare>,
}
  claim every team, share in @shares { share.is_for(@holds, @staff, team) }

pub spec fn Survey.is_of(self, holds: Holds, staff: Staff) -> Bool {
  identical(@holds, holds) and identical(@staff, staff)
}

pub fn Survey.new(holds: Holds, staff: Staff) -> Survey { Survey { holds, staff, shares: Map() } }

fn Survey.add_share(edit self, team: Team) {
  if not @shares.has(team) { @shares[team] = team_share(@holds, @staff, team) }
}

// Every reason that any day of the store is covered.
pub fn Survey.covers_in(edit self, store: Store) -> List<Cover> {
  claim @is_of(old @holds, old @staff)
  claim every hold: HoldName, target: Target, day: Int {
    is_listed(result, hold, target, day) == covers(@holds, @staff, store, hold, target, day)
  }

  var found = covers_by_name(@holds, store)
  for at, owner in store.owners {
    invariant every hold: HoldName, target: Target, day: Int {
      is_listed(found, hold, target, day)
        == covers(@holds, @staff, Store { ..store, owners: store.owners[..at] }, hold, target, day)
    }

    match store.kind {
      :mailbox => found.append(covers_through_all(@holds, mailbox_links(@staff, owner)))
      :folder => {
        @add_share(owner)
        found.extend(@shares[owner].covers)
      }
    }
  }

  found
}

// The same days without their targets, so that a folder's list doesn't grow with its members.
fn Survey.terms_in(edit self, store: Store) -> List<Term> {
  claim @is_of(old @holds, old @staff)
  claim every hold: HoldName, day: Int {
    has_term(result, hold, day)
      == any target: Target { covers(@holds, @staff, store, hold, target, day) }
  }

  if store.kind is :mailbox { return terms_of(@covers_in(store)) }
  var terms = terms_of(covers_by_name(@holds, store))
  for at, team in store.owners {
    invariant every hold: HoldName, day: Int {
      has_term(terms, hold, day) == any target: Target {
        covers(@holds, @staff, Store { ..store, owners: store.owners[..at] }, hold, target, day)
      }
    }

    @add_share(team)
    terms.extend(@shares[team].terms)
  }

  terms
}

// The days of the store that each hold covers, through any of its targets.
pub fn Survey.days_by_hold(edit self, store: Store) -> Map<HoldName, Days> {
  claim @is_of(old @holds, old @staff)
  claim every hold: HoldName, day: Int {
    has_day_under(result, hold, day)
      == any target: Target { covers(@holds, @staff, store, hold, target, day) }
  }

  merged(@terms_in(store))
}

pub type Coverage {
  // the days that holds cover, and those that requests keep for them
  pub readonly terms: List<Term>,
  pub readonly held: Days,  // all of those days together
}

pub fn Survey.coverage(edit self, requests: Requests, store: Store) -> Coverage {
  claim @is_of(old @holds, old @staff)
  claim every day: Int {
    result.held.has(day) == is_held(@holds, @staff, requests, store, day)
  }

  claim every hold: HoldName, day: Int {
    has_term(result.terms, hold, day)
      == (requests.keeps(hold, store.name, day)
        or any target: Target { covers(@holds, @staff, store, hold, target, day) })
  }

  var terms = @terms_in(store)
  terms.append(requests.kept_in(store.name))
  prove every hold: HoldName, day: Int {
    has_term(terms, hold, day)
      == (requests.keeps(hold, store.name, day)
        or any target: Target { covers(@holds, @staff, store, hold, target, day) })
  }

  var held = Days.empty()
  for at, term in terms {
    invariant every day: Int {
      held.has(day) == any done in terms[..at] { done.days.has(day) }
    }

    held = held.union(term.days)
  }

  prove every term in terms {
    every day: Int {
      if term.days.has(day) { has_term(terms, term.hold, day) }
    }
  }

  Coverage { terms, held }
}

pub spec fn Coverage.has_hold_on(self, hold: Str, days: Days) -> Bool {
  any term in @terms {
    term.hold == hold and any day: Int { days.has(day) and term.days.has(day) }
  }
}

// The holds that cover or keep any of these days.
pub fn Coverage.holds_on(self, days: Days) -> List<HoldName> {
  claim every hold: HoldName { result.has(hold) == @has_hold_on(hold, days) }

  var names =
    @terms.filter(term => not term.days.intersection(days).is_empty()).map(term => term.hold)
  prove every hold: HoldName { names.has(hold) == @has_hold_on(hold, days) }
  names.sort()
  names.dedup()
  names
}
