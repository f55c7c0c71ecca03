// Words the warnings, and puts them in order. Each points to records that may be missed or lost, or
// to a row that may not do what was meant. None is a refusal, so that one gap doesn't delay
// preserving everything else.
import ./days { date_of }
import ./holds { HoldName, StoreName, Target, Term }
import ./intake { Given }
import ./inventory { Kind, Listing }
import ./overlaps { Clash }
import ./register { Register }
import ./staff { Move, Person, Team }
import ./suspect_moves { SecondExit, StrayLeave }

pub fn of_run(before: Register, after: Register, given: Given) -> List<Text> {
  var lines = reopened_holds(given.reopened) + in_holds(after)
  if given.listed is some(rows) {
    lines.append(in_inventory(after, Set.of(rows.map(row => row.store))))
  }

  lines.append(teams_without_folders(after))
  if given.listed is some(rows) {
    lines.append(folders_without_members(after, rows))
    lines.append(respelled_folders(rows))
  }

  lines + stays_ended_earlier(before, after, given.moved) + of_overlaps(after)
}

fn reopened_holds(holds: [HoldName]) -> List<Text> {
  holds.map(hold => "{hold} was closed, and is now open again with all that it named before")
}

spec fn owns_any(register: Register, kind: Kind, owner: Text) -> Bool {
  any _, store in register.inventory.stores { store.kind == kind and store.owners.has(owner) }
}

fn owners_of(register: Register, kind: Kind) -> Set<Text> {
  claim every owner: Text { result.has(owner) == owns_any(register, kind, owner) }

  var owners = Set<Text>()
  for _, store in register.inventory.stores {
    if store.kind == kind { owners.extend(store.owners) }
  }

  owners
}

fn team_gaps(register: Register, team: Team, term: Term, with_mailbox: Set<Person>) -> List<Text> {
  members = register.staff.members_of(team)
  if members.is_empty() { return ["which nobody has joined"] }

  members
    .filter(person => not with_mailbox.has(person))
    .filter(person => not register.staff.days_in(person, team).intersection(term.days).is_empty())
    .map(person => "whose member {person} has no mailbox in the inventory")
}

fn term_gaps(
  register: Register,
  target: Target,
  term: Term,
  with_mailbox: Set<Person>,
) -> List<Text> {
  match target {
    :person(person) => if with_mailbox.has(person) {
      []
    } else {
      ["who has no mailbox in the inventory"]
    }
    :team(team) => team_gaps(register, team, term, with_mailbox)
    :store(store) => if register.inventory.stores.has(store) {
      []
    } else {
      ["which isn't in the inventory"]
    }
  }
}

fn live_terms(register: Register, target: Target) -> List<Term> {
  claim every hold: HoldName, day: Int {
    if register.holds.names(hold, target, day) {
      any term in result { term.hold == hold }
    }
  }

  register.holds.open_terms(target).filter(term => not term.days.is_empty())
}

fn leave_gaps(register: Register, leave: StrayLeave) -> List<Text> {
  lack = match leave.already_left {
    none => "no earlier join"
    some(day) => "no join since leaving on {date_of(day)}"
  }

  when = "on {date_of(leave.day)} with {lack}"
  live_terms(register, :team(leave.team))
      .map(term => "{term.hold} names team {leave.team}, which {leave.person} left {when}")
    + live_terms(register, :person(leave.person))
      .map(term => "{term.hold} names person {leave.person}, who left team {leave.team} {when}")
}

fn exit_gaps(register: Register, exit: SecondExit) -> List<Text> {
  when = "on {date_of(exit.day)} with no join since leaving it on {date_of(exit.already_left)}"
  live_terms(register, :person(exit.person))
    .map(term => "{term.hold} names person {exit.person}, who left the company {when}")
}

// Where an open hold may not be reaching its records, as after a misspelled name.
fn in_holds(register: Register) -> List<Text> {
  with_mailbox = owners_of(register, :mailbox)
  var gaps = List<Text>()
  for target in register.holds.targets() {
    for term in live_terms(register, target) {
      for gap in term_gaps(register, target, term, with_mailbox) {
        gaps.push("{term.hold} names {target.describe()}, {gap}")
      }
    }
  }

  for missing in suspect_moves.missing_joins(register.staff) {
    gaps.append(match missing {
      :team(leave) => leave_gaps(register, leave)
      :company(exit) => exit_gaps(register, exit)
    })
  }

  gaps
}

// A held store that an inventory leaves out may have been deleted.
fn in_inventory(register: Register, listed: Set<StoreName>) -> List<Text> {
  var gaps = List<Text>()
  for name, ledger in register.ledgers {
    if not ledger.preserved.is_empty() and not listed.has(name) {
      gaps.push("{name} is still held, but this inventory doesn't list it")
    }
  }

  gaps
}

fn no_folder_gap(hold: Str, team: Str) -> Text {
  "{hold} names team {team}, which has no folder in the inventory"
}

// The team's folders may have been listed under a misspelling of its name.
fn teams_without_folders(register: Register) -> List<Text> {
  claim every hold: HoldName, team: Team, day: Int {
    if register.holds.names(hold, :team(team), day) and not owns_any(register, :folder, team) {
      result.has(no_folder_gap(hold, team))
    }
  }

  with_folder = owners_of(register, :folder)
  var gaps = List<Text>()
  targets = register.holds.targets()
  for at, target in targets {
    invariant every hold: HoldName, team: Team, day: Int {
      if targets[..at].has(:team(team))
          and register.holds.names(hold, :team(team), day)
          and not with_folder.has(team) {
        gaps.has(no_folder_gap(hold, team))
      }
    }

    if target is :team(team) and not with_folder.has(team) {
      gaps.append(live_terms(register, target).map(term => no_folder_gap(term.hold, team)))
    }
  }

  gaps
}

// A team that nobody has joined may be a misspelling of one that's held.
fn folders_without_members(register: Register, listed: [Listing]) -> List<Text> {
  gaps = listed
    .filter(row => row.kind is :folder and not register.staff.was_ever_joined(row.owner))
    .map(row => "folder {row.store} is listed for team {row.owner}, which nobody has joined")
  Set.of(gaps).keys()
}

// Instructions give only a folder's first spelling, and some systems tell the spellings apart.
fn respelled_folders(listed: [Listing]) -> List<Text> {
  gaps = listed
    .filter(row => row.kind is :folder and row.typed != row.store)
    .map(row => "folder {row.typed} is taken to be {row.store}, so check that they're the same")
  Set.of(gaps).keys()
}

// A leaving date that was corrected to an earlier one stays on record, and ends the next stay.
fn stays_ended_earlier(before: Register, after: Register, moved: [(Person, Move)]) -> List<Text> {
  suspect_moves.stays_ended_earlier(after.staff, before.staff, moved).map(stay => {
    "{stay.person} joins {stay.team} on {date_of(stay.first)}, but an earlier run ends that stay on {date_of(stay.last)}, so check that date"
  })
}

fn overlap_line(clash: Clash) -> Text {
  "#{clash.number} releases {clash.released}, but keep what's held in {clash.held}: {clash.days.describe()}"
}

// These are the only warnings that commands other than `run` give too.
pub fn of_overlaps(register: Register) -> List<Text> {
  claim every clash in overlaps.clashes(register) { result.has(overlap_line(clash)) }

  overlaps.clashes(register).map(clash => overlap_line(clash))
}
