// Works out the days that each hold covers in a store. Ask a Survey for one of these:
// - `days_by_hold`, for what each hold covers. This is the usual answer.
// - `coverage`, to count the days that requests keep as well.
// - `covers_in`, only to say which target each day is covered through. A folder may have a Cover
//   for everyone in the company, so it's too slow for anything else.
import ./days { Days, add_days_under, earliest, has_day_under, latest }
import ./holds { DaysByHold, HoldName, Holds, Target }
import ./inventory { Store }
import ./requests { Requests }
import ./staff { Staff, Team }

// The store's records of this day belong to the target.
spec fn reaches(staff: Staff, store: Store, target: Target, day: Int) -> Bool {
  earliest <= day <= latest and match target {
    :store(name) => name == store.name
    :person(person) => match store.kind {
      :mailbox => store.owners.has(person)
      :folder => any team in store.owners { staff.is_member(person, team, day) }
    }
    :team(team) => match store.kind {
      :mailbox => any person in store.owners { staff.is_member(person, team, day) }
      :folder => store.owners.has(team)
    }
  }
}

pub spec fn covers(
  holds: Holds,
  staff: Staff,
  store: Store,
  hold: Str,
  target: Target,
  day: Int,
) -> Bool {
  holds.names(hold, target, day) and reaches(staff, store, target, day)
}

// Some open hold covers the store's records of this day, or they're kept for some hold.
pub spec fn is_held(
  holds: Holds,
  staff: Staff,
  requests: Requests,
  store: Store,
  day: Int,
) -> Bool {
  (any hold: HoldName, target: Target { covers(holds, staff, store, hold, target, day) })
    or any hold: HoldName { requests.keeps(hold, store.name, day) }
}

// A hold covers these days of a store, because it names this target.
pub data Cover { hold: HoldName, target: Target, days: Days }

// The store's records of these days belong to this target.
type Link { target: Target, days: Days }

spec fn is_linked(links: [Link], target: Target, day: Int) -> Bool {
  any link in links { link.target == target and link.days.has(day) }
}

spec fn is_listed(found: [Cover], hold: Str, target: Target, day: Int) -> Bool {
  any cover in found {
    cover.hold == hold and cover.target == target and cover.days.has(day)
  }
}

// The same as `reaches`, for any folder, through one team that owns it.
spec fn reaches_team(staff: Staff, team: Str, target: Target, day: Int) -> Bool {
  match target {
    :person(person) => staff.is_member(person, team, day)
    :team(name) => name == team and earliest <= day <= latest
    :store(_) => false
  }
}

fn mailbox_links(staff: Staff, person: Text) -> List<Link> {
  claim every target: Target, day: Int {
    is_linked(result, target, day) == match target {
      :person(name) => name == person and earliest <= day <= latest
      :team(team) => staff.is_member(person, team, day)
      :store(_) => false
    }
  }

  var links = staff.teams_of(person)
    .map(team => Link { target: :team(team), days: staff.days_in(person, team) })
  links.push(Link { target: :person(person), days: Days.always() })
  links
}

// A team may be the whole company, so this leaves out the members that no hold has named.
fn folder_links(holds: Holds, staff: Staff, team: Text) -> List<Link> {
  claim every target: Target, day: Int {
    if holds.has_ever_named(target) {
      is_linked(result, target, day) == reaches_team(staff, team, target, day)
    }
  }

  var links = staff.members_of(team)
    .filter(person => holds.has_ever_named(:person(person)))
    .map(person => Link { target: :person(person), days: staff.days_in(person, team) })
  links.push(Link { target: :team(team), days: Days.always() })
  links
}

fn covers_through(holds: Holds, link: Link) -> List<Cover> {
  claim every hold: HoldName, target: Target, day: Int {
    is_listed(result, hold, target, day)
      == (target == link.target and link.days.has(day) and holds.names(hold, target, day))
  }

  var found = holds.open_terms(link.target).map(term => Cover {
    hold: term.hold,
    target: link.target,
    days: term.days.intersection(link.days),
  })

  found.retain(cover => not cover.days.is_empty())
  found
}

fn covers_through_all(holds: Holds, links: [Link]) -> List<Cover> {
  claim every hold: HoldName, target: Target, day: Int {
    is_listed(result, hold, target, day)
      == (is_linked(links, target, day) and holds.names(hold, target, day))
  }

  var found = List<Cover>()
  for link in links { found.append(covers_through(holds, link)) }

  found
}

spec fn is_through_owning_team(store: Store, target: Target) -> Bool {
  store.kind is :folder and target is not :store(_)
}

// What the holds cover by naming the store, or through a mailbox's owners. That leaves a folder's
// teams, whose covers are the same in each of their folders.
fn own_covers(holds: Holds, staff: Staff, store: Store) -> List<Cover> {
  claim every hold: HoldName, target: Target, day: Int {
    is_listed(result, hold, target, day)
      == (covers(holds, staff, store, hold, target, day)
        and not is_through_owning_team(store, target))
  }

  var found = covers_through(holds, Link { target: :store(store.name), days: Days.always() })
  if store.kind is :folder { return found }
  for at, owner in store.owners {
    invariant every hold: HoldName, target: Target, day: Int {
      is_listed(found, hold, target, day)
        == covers(holds, staff, Store { ..store, owners: store.owners[..at] }, hold, target, day)
    }

    found.append(covers_through_all(holds, mailbox_links(staff, owner)))
  }

  found
}

fn group_by_hold(take found: List<Cover>) -> DaysByHold {
  claim every hold: HoldName, day: Int {
    has_day_under(result, hold, day)
      == any target: Target { is_listed(old found, hold, target, day) }
  }

  var by_hold: DaysByHold = Map()
  for at, cover in take found {
    invariant every hold: HoldName, day: Int {
      has_day_under(by_hold, hold, day)
        == any target: Target { is_listed((old found)[..at], hold, target, day) }
    }

    add_days_under(edit by_hold, cover.hold, cover.days)
  }

  by_hold
}

fn add_all(edit by_hold: DaysByHold, take more: DaysByHold) {
  claim every hold: HoldName, day: Int {
    has_day_under(by_hold, hold, day)
      == (has_day_under(old by_hold, hold, day) or has_day_under(old more, hold, day))
  }

  if by_hold.is_empty() {
    by_hold = more
    return
  }

  for hold, days in more {
    invariant every done: HoldName, day: Int {
      has_day_under(by_hold, done, day)
        == (has_day_under(old by_hold, done, day)
          or (not _rest.has(done) and has_day_under(old more, done, day)))
    }

    add_days_under(edit by_hold, hold, days)
  }
}

// What the holds cover in any folder through one team that owns it. `by_hold` has the same days as
// `covers`. Both are kept for speed, so that no folder has to group a cover for each member again.
type TeamShare { covers: List<Cover>, by_hold: DaysByHold }
  claim every hold: HoldName, day: Int {
    has_day_under(@by_hold, hold, day)
      == any target: Target { is_listed(@covers, hold, target, day) }
  }

spec fn TeamShare.is_for(self, holds: Holds, staff: Staff, team: Str) -> Bool {
  every hold: HoldName, target: Target, day: Int {
    is_listed(@covers, hold, target, day)
      == (holds.names(hold, target, day) and reaches_team(staff, team, target, day))
  }
}

spec fn is_shared(shares: [Frozen<TeamShare>], hold: Str, target: Target, day: Int) -> Bool {
  any share in shares { is_listed(share.covers, hold, target, day) }
}

fn team_share(holds: Holds, staff: Staff, team: Team) -> TeamShare {
  claim result.is_for(holds, staff, team)

  found = covers_through_all(holds, folder_links(holds, staff, team))
  TeamShare { covers: found, by_hold: group_by_hold(found) }
}

// Answers for any store, and goes through each team's members just once. A team may be the whole
// company, and have hundreds of folders, so use one survey for all of the stores.
pub type Survey {
  pub readonly holds: read Holds,
  pub readonly staff: read Staff,
  shares: Map<Team, Frozen<TeamShare>>,
}
  claim every team, share in @shares { share.is_for(@holds, @staff, team) }

pub spec fn Survey.is_of(self, holds: Holds, staff: Staff) -> Bool {
  identical(@holds, holds) and identical(@staff, staff)
}

pub fn Survey.new(holds: Holds, staff: Staff) -> Survey { Survey { holds, staff, shares: Map() } }

// The shares of the teams that own the store. A mailbox has none.
fn Survey.shares_in(edit self, store: Store) -> List<Frozen<TeamShare>> {
  claim @is_of(old @holds, old @staff)
  claim every hold: HoldName, target: Target, day: Int {
    is_shared(result, hold, target, day)
      == (covers(@holds, @staff, store, hold, target, day)
        and is_through_owning_team(store, target))
  }

  if store.kind is :mailbox { return [] }
  for team in store.owners {
    if not @shares.has(team) { @shares[team] = Frozen.of(team_share(@holds, @staff, team)) }
  }

  store.owners.map(team => @shares[team])
}

// Every reason that any day of the store is covered.
pub fn Survey.covers_in(edit self, store: Store) -> List<Cover> {
  claim @is_of(old @holds, old @staff)
  claim every hold: HoldName, target: Target, day: Int {
    is_listed(result, hold, target, day) == covers(@holds, @staff, store, hold, target, day)
  }

  var found = own_covers(@holds, @staff, store)
  spec own = found
  shares = @shares_in(store)
  for at, share in shares {
    invariant every hold: HoldName, target: Target, day: Int {
      is_listed(found, hold, target, day)
        == (is_listed(own, hold, target, day) or is_shared(shares[..at], hold, target, day))
    }

    found.extend(share.covers)
  }

  found
}

// The days of the store that each hold covers, through any of its targets.
pub fn Survey.days_by_hold(edit self, store: Store) -> DaysByHold {
  claim @is_of(old @holds, old @staff)
  claim every hold: HoldName, day: Int {
    has_day_under(result, hold, day)
      == any target: Target { covers(@holds, @staff, store, hold, target, day) }
  }

  var by_hold = group_by_hold(own_covers(@holds, @staff, store))
  spec own = by_hold
  shares = @shares_in(store)
  for at, share in shares {
    invariant every hold: HoldName, day: Int {
      has_day_under(by_hold, hold, day)
        == (has_day_under(own, hold, day)
          or any target: Target { is_shared(shares[..at], hold, target, day) })
    }

    add_all(edit by_hold, share.by_hold)
  }

  by_hold
}

// The days of a store that holds cover, and those that requests keep for them.
pub type Coverage {
  pub readonly by_hold: DaysByHold,
  pub readonly held: Days,  // all of those days together
}

pub fn Survey.coverage(edit self, requests: Requests, store: Store) -> Coverage {
  claim @is_of(old @holds, old @staff)
  claim every day: Int {
    result.held.has(day) == is_held(@holds, @staff, requests, store, day)
  }

  claim every hold: HoldName, day: Int {
    has_day_under(result.by_hold, hold, day)
      == (requests.keeps(hold, store.name, day)
        or any target: Target { covers(@holds, @staff, store, hold, target, day) })
  }

  var by_hold = @days_by_hold(store), held = Days.empty()
  add_all(edit by_hold, requests.kept_in(store.name))
  for _, days in by_hold {
    invariant every day: Int {
      held.has(day)
        == any done: HoldName { not _rest.has(done) and has_day_under(by_hold, done, day) }
    }

    held = held.union(days)
  }

  Coverage { by_hold, held }
}

pub spec fn Coverage.has_hold_on(self, hold: Str, days: Days) -> Bool {
  any day: Int { days.has(day) and has_day_under(@by_hold, hold, day) }
}

// The holds that cover or keep any of these days.
pub fn Coverage.holds_on(self, days: Days) -> List<HoldName> {
  claim every hold: HoldName { result.has(hold) == @has_hold_on(hold, days) }

  var names = List<HoldName>()
  for hold, its_days in @by_hold {
    if not its_days.intersection(days).is_empty() { names.push(hold) }
  }

  names.sort()
  names
}
