// Finds signs that a join is missing, or that a leaving date is wrong. These only lead to warnings,
// and never change who was in which team.
import ./days { Day }
import ./staff { Move, Person, Staff, Team, last_day_in_team }

// The person left the team on this day, so they were in it, but no join says since when.
pub data StrayLeave {
  person: Person,
  team: Team,
  day: Day,
  already_left: Day?,  // the end of their last stay before it
}

// The person left the company on both of these days, and joined no team between them.
pub data SecondExit { person: Person, day: Day, already_left: Day }

pub type MissingJoin = team(StrayLeave) | company(SecondExit)

// Only the stays that began on or before this day count.
fn last_day_of_latest_stay(moves: [Move], team: Str, day: Day) -> Day? {
  joined =
    try moves.filter(move => move.joins(team) and move.day <= day).map(move => move.day).max()
  last_day_in_team(moves, team, joined)
}

fn exits_without_return(moves: [Move], exited: Day, until: Day) -> Bool {
  moves.has(Move { day: exited, change: :exit })
    and not moves.any(move => move.change is :join(_) and exited <= move.day <= until)
}

fn missing_joins_at_exit(staff: Staff, person: Str, moves: [Move], day: Day) -> List<MissingJoin> {
  // An exit names no team, so it's stray only for those that an exit before it ended.
  var found = List<MissingJoin>()
  for team in staff.teams_of(person) {
    end = last_day_of_latest_stay(moves, team, day) else continue
    if end < day and exits_without_return(moves, end, day) {
      found.push(:team(StrayLeave { person, team, day, already_left: end }))
    }
  }

  // With no such team, they must still have come back to the company.
  if found.is_empty()
      and moves.filter(move => move.change is :exit and move.day < day).map(move => move.day).max()
        is some(exited)
      and exits_without_return(moves, exited, day) {
    found.push(:company(SecondExit { person, day, already_left: exited }))
  }

  found
}

fn missing_joins_of(staff: Staff, person: Str, moves: [Move]) -> List<MissingJoin> {
  var found = List<MissingJoin>()
  for move in moves {
    day = move.day
    match move.change {
      :join(_) => {}
      :leave(team) => {
        end = last_day_of_latest_stay(moves, team, day)
        if end is some(last) and last >= day { continue }
        _ = found.push_unique(:team(StrayLeave { person, team, day, already_left: end }))
      }
      :exit => for missing in missing_joins_at_exit(staff, person, moves, day) {
        _ = found.push_unique(missing)
      }
    }
  }

  found
}

pub fn missing_joins(staff: Staff) -> List<MissingJoin> {
  var found = List<MissingJoin>()
  for person, moves in staff.moves { found.append(missing_joins_of(staff, person, moves)) }

  found
}

// The days, in order, of the leaves and exits that no join of the team on their date cancels.
fn uncanceled_leaving_days(moves: [Move], team: Str) -> List<Day> {
  joined = Set.of(moves.filter(move => move.joins(team)).map(move => move.day))
  moves
    .filter(move => move.leaves(team) and not joined.has(move.day))
    .map(move => move.day)
    .sorted()
}

// A new join begins this stay, and a leave or an exit from an earlier run ends it.
pub data StayEndedEarlier { person: Person, team: Team, first: Day, last: Day }

// `staff` is `earlier` with these rows taken in.
pub fn stays_ended_earlier(
  staff: Staff,
  earlier: Staff,
  rows: [(Person, Move)],
) -> List<StayEndedEarlier> {
  var found = Set<StayEndedEarlier>(), ends_by_member = Map<(Person, Team), List<Day>>()
  for (person, move) in rows {
    :join(team) = move.change else continue
    known = earlier.moves.get(person) else continue
    if known.has(move) { continue }
    ends = ends_by_member.get_or_insert_by(
      (person, team),
      () => uncanceled_leaving_days(staff.moves[person], team),
    )
    last = ends.first_where(day => day > move.day) else continue
    if known.any(end => end.day == last and end.leaves(team)) {
      _ = found.add(StayEndedEarlier { person, team, first: move.day, last })
    }
  }

  found.keys()
}
