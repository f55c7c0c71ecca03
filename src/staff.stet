// Who belonged to which team when. Moves are only ever added, and may arrive in any order.
import json { Json }
import ./days { Day, Days, latest }

pub type Person = Text
pub type Team = Text

// `exit` is leaving the company, and so every team.
pub type Change = join(Team) | leave(Team) | exit

// The day of a join is the first in the team, and the day of a leave or an exit is the last.
pub data Move { day: Day, change: Change }

pub fn Move.joins(self, team: Str) -> Bool { @change is :join(joined) and joined == team }

pub fn Move.leaves(self, team: Str) -> Bool {
  match @change {
    :join(_) => false
    :leave(left) => left == team
    :exit => true
  }
}

// A leave on the very day of a join doesn't end it, since that may be a return.
spec fn lasts_until(moves: [Move], team: Str, joined: Int, day: Int) -> Bool {
  joined <= day <= latest
    and every move in moves { not (move.leaves(team) and joined < move.day < day) }
}

spec fn is_in_team(moves: [Move], team: Str, day: Int) -> Bool {
  any move in moves { move.joins(team) and lasts_until(moves, team, move.day, day) }
}

pub fn last_day_in_team(moves: [Move], team: Str, joined: Day) -> Day {
  claim joined <= result
  claim every day: Int {
    (joined <= day <= result) == lasts_until(moves, team, joined, day)
  }

  var last = latest
  for move in moves {
    if move.leaves(team) and joined < move.day < last { last = move.day }
  }

  last
}

fn days_in_team(moves: [Move], team: Str) -> Days {
  claim every day: Int { result.has(day) == is_in_team(moves, team, day) }

  var found = Days.empty()
  for at, move in moves {
    invariant every day: Int {
      found.has(day)
        == any done in moves[..at] { done.joins(team) and lasts_until(moves, team, done.day, day) }
    }

    if move.joins(team) {
      found = found.union(Days.between(move.day, last_day_in_team(moves, team, move.day)))
    }
  }

  found
}

pub type Staff {
  pub readonly moves: Map<Person, List<Move>> = Map(),
  rosters: Map<Team, Set<Person>> = Map(),  // everyone who has ever joined each team
}
  claim every person, moves in @moves {
    every move in moves {
      if move.change is :join(team) { @rosters.get(team) is some(roster) and roster.has(person) }
    }
  }

pub Staff is Json

pub fn Staff.new() -> Staff { Staff {} }

pub spec fn Staff.is_member(self, person: Str, team: Str, day: Int) -> Bool {
  @moves.get(person) is some(moves) and is_in_team(moves, team, day)
}

pub spec fn Staff.has_move(self, person: Str, move: Move) -> Bool {
  @moves.get(person) is some(moves) and moves.has(move)
}

pub spec fn Staff.remembers(self, earlier: Staff) -> Bool {
  every person: Person, move: Move {
    if earlier.has_move(person, move) { @has_move(person, move) }
  }
}

// A leave or an exit that's dated before this day has been reported since then.
pub spec fn Staff.has_new_leave(self, earlier: Staff, person: Str, team: Str, day: Int) -> Bool {
  any move: Move {
    @has_move(person, move)
      and not earlier.has_move(person, move)
      and (move.change is :exit or (move.change is :leave(left) and left == team))
      and move.day < day
  }
}

pub proof fn only_a_leave_takes_out(earlier: Staff, later: Staff) {
  require later.remembers(earlier)
  claim every person: Person, team: Team, day: Int {
    if earlier.is_member(person, team, day) {
      later.is_member(person, team, day) or later.has_new_leave(earlier, person, team, day)
    }
  }
}

// A move that's already known changes nothing, so a file can be given again.
pub fn Staff.record(edit self, person: Str, move: Move) {
  // No move takes anyone out of a team for the day of that move or any day before it.
  claim every anyone: Person, team: Team, day: Int {
    if day <= move.day and (old self).is_member(anyone, team, day) { @is_member(anyone, team, day) }
  }

  // Nor does it take anyone else out, for any day.
  claim every other: Person, team: Team, day: Int {
    if other != person {
      @is_member(other, team, day) == (old self).is_member(other, team, day)
    }
  }

  claim if move.change is :join(team) { @is_member(person, team, move.day) }

  // It remembers this move, and neither forgets nor invents another.
  claim every anyone: Person, any_move: Move {
    @has_move(anyone, any_move)
      == ((old self).has_move(anyone, any_move) or (anyone == person and any_move == move))
  }

  // Only a join puts someone in a team: that team, from that day on.
  claim every team: Team, day: Int {
    if @is_member(person, team, day) and not (old self).is_member(person, team, day) {
      move.change == :join(team) and day >= move.day
    }
  }

  // Only a leave of that team, or an exit, takes them out.
  claim every team: Team, day: Int {
    if (old self).is_member(person, team, day) and not @is_member(person, team, day) {
      move.change == :leave(team) or move.change is :exit
    }
  }

  // And it does take them out, unless they join again.
  claim every team: Team, day: Int {
    if (move.change == :leave(team) or move.change is :exit)
        and day > move.day
        and @is_member(person, team, day) {
      any back: Move {
        @has_move(person, back) and back.change == :join(team) and move.day <= back.day <= day
      }
    }
  }

  if move.change is :join(team) { _ = @rosters.get_or_insert(team, Set()).add(person) }
  _ = @moves.get_or_insert(person, []).push_unique(move)
}

// Someone who joins a team stays in it until a leave or an exit is on record.
pub proof fn a_stay_lasts(staff: Staff, person: Person, team: Team, joined: Day, day: Day) {
  require staff.has_move(person, Move { day: joined, change: :join(team) }) and joined <= day
  claim staff.is_member(person, team, day) or any end: Move {
    staff.has_move(person, end)
      and (end.change == :leave(team) or end.change is :exit)
      and joined < end.day < day
  }
}

pub fn Staff.days_in(self, person: Str, team: Str) -> Days {
  claim every day: Int { result.has(day) == @is_member(person, team, day) }

  moves = @moves.get(person) else return Days.empty()
  days_in_team(moves, team)
}

// Every team that the person has ever joined.
pub fn Staff.teams_of(self, person: Str) -> List<Team> {
  claim every team: Team, day: Int {
    if @is_member(person, team, day) { result.has(team) }
  }

  var teams = List<Team>()
  moves = @moves.get(person) else return teams
  for at, move in moves {
    invariant every done in moves[..at] {
      if done.change is :join(team) { teams.has(team) }
    }

    if move.change is :join(team) { _ = teams.push_unique(team) }
  }

  teams
}

// Everyone who has ever joined the team.
pub fn Staff.members_of(self, team: Str) -> List<Person> {
  claim every person: Person, day: Int {
    if @is_member(person, team, day) { result.has(person) }
  }

  roster = @rosters.get(team) else return []
  roster.keys()
}

pub fn Staff.was_ever_joined(self, team: Str) -> Bool { @rosters.has(team) }
