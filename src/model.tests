// A slow, plain model of what's held, which works a day at a time, and random steps to try on it.
// It shares types with the real code, and no logic.
import random
import ./days { Day }
import ./holds { Target }
import ./inventory { Kind }
import ./staff { Change, Move }

const people: List<Text> = ["ann", "bob"]
const teams: List<Text> = ["sales", "legal"]
const mailboxes: List<Text> = ["m1", "m2"]
const folders: List<Text> = ["f", "f/1", "f/2"]
pub const hold_names: List<Text> = ["acme", "beta"]
pub const day_count = 8
pub const all_days: List<Int> = List.filled_by(day_count, day => day)

// One row of an input file.
pub type Step =
  | place(hold: Text, Target, first: Day, last: Day)
  | lift(hold: Text, Target, first: Day, last: Day)
  | close(hold: Text)
  | move(person: Text, Move)
  | list(store: Text, Kind, owner: Text)

fn pick(edit rng: random.Rng, names: [Text]) -> Text { names[rng.below(names.size)] }

pub fn draw_step(edit rng: random.Rng) -> Step {
  hold = pick(edit rng, hold_names)
  person = pick(edit rng, people)
  team = pick(edit rng, teams)
  first = Day(rng.below(day_count))
  last = Day(first + rng.below(day_count - first))
  target: Target = match rng.below(5) {
    0 | 1 => :person(person)
    2 | 3 => :team(team)
    else => :store(pick(edit rng, mailboxes + folders))
  }

  changes: List<Change> = [:join(team), :join(team), :leave(team), :exit]
  match rng.below(12) {
    0..=2 => :place(hold, target, first, last)
    3 | 4 => :lift(hold, target, first, last)
    5 => :close(hold)
    6..=9 => :move(person, Move { day: first, change: changes[rng.below(4)] })
    10 => :list(pick(edit rng, mailboxes), :mailbox, person)
    else => :list(pick(edit rng, folders), :folder, team)
  }
}

// A store and a name to drop from it. Either may be unknown, and the name may be of the wrong kind.
pub fn draw_drop(edit rng: random.Rng) -> (Text, Text) {
  (pick(edit rng, mailboxes + folders), pick(edit rng, people + teams))
}

pub type Model {
  moves: List<(Text, Move)> = [],
  named: Set<(Text, Target, Int)> = Set(),  // hold, target and day
  placed: Set<(Text, Target)> = Set(),      // even if all of its days have been lifted
  closed: Set<Text> = Set(),
  owners: Set<(Text, Text)> = Set(),  // store and owner
}

pub fn Model.new() -> Model { Model {} }

pub fn Model.refuses(self, step: Step) -> Bool {
  match step {
    :lift(hold, target, _, _) => not @placed.has((hold, target))
    :close(hold) => not @placed.any(((known, _)) => known == hold)
    else => false
  }
}

pub fn Model.apply(edit self, step: Step) {
  match step {
    :place(hold, target, first, last) => {
      _ = @placed.add((hold, target))
      _ = @closed.swap_remove(hold)
      for day in first..=last { _ = @named.add((hold, target, Int(day))) }
    }
    :lift(hold, target, first, last) => for day in first..=last {
      _ = @named.swap_remove((hold, target, Int(day)))
    }
    :close(hold) => _ = @closed.add(hold)
    :move(person, move) => @moves.push((person, move))
    :list(store, _, owner) => _ = @owners.add((store, owner))
  }
}

// Each store and owner that could be dropped, since the store has another.
pub fn Model.droppable(self) -> List<(Text, Text)> {
  @owners.keys().filter(((store, _)) => @owners.count(((other, _)) => other == store) > 1)
}

pub fn Model.drop_owner(edit self, store: Text, owner: Text) {
  _ = @owners.swap_remove((store, owner))
}

// Walks through the calendar. A leave takes effect that night, unless they joined that same day.
pub fn Model.is_member(self, person: Text, team: Text, day: Day) -> Bool {
  var is_in = false
  for date in 0..=day {
    has_joined = @moves.has((person, Move { day: date, change: :join(team) }))
    if has_joined { is_in = true }
    has_left = @moves.has((person, Move { day: date, change: :leave(team) }))
      or @moves.has((person, Move { day: date, change: :exit }))
    if has_left and not has_joined and date < day { is_in = false }
  }

  is_in
}

// The day on which a leave or an exit that `earlier` knew of ends the stay that this join begins.
pub fn Model.known_end(self, earlier: Model, person: Text, team: Text, joined: Day) -> Day? {
  for day in joined + 1..day_count {
    if @moves.has((person, Move { day, change: :join(team) })) { continue }
    endings = [(person, Move { day, change: :leave(team) }), (person, Move { day, change: :exit })]
    if endings.any(ending => earlier.moves.has(ending)) { return day }
    if endings.any(ending => @moves.has(ending)) { return none }
  }

  none
}

pub fn Model.has_move(self, person: Text, move: Move) -> Bool { @moves.has((person, move)) }

pub fn Model.is_closed(self, hold: Text) -> Bool { @closed.has(hold) }

// The holds that these steps open again and leave open, in the order that they were first placed.
pub fn Model.reopened_by(self, steps: [Step]) -> List<Text> {
  var model = copy self, reopened = Set<Text>()
  for step in steps {
    if step is :place(hold, _, _, _) and model.closed.has(hold) { _ = reopened.add(hold) }
    model.apply(step)
  }

  holds = Set.of(model.placed.map(((hold, _)) => hold)).keys()
  holds.filter(hold => reopened.has(hold) and not model.closed.has(hold))
}

// Everyone who has ever joined the team, in the order that those joins were given.
pub fn Model.joiners(self, team: Text) -> List<Text> {
  Set.of(@moves.filter(((_, move)) => move.change == :join(team)).map(((person, _)) => person))
    .keys()
}

// Each person's moves. People and moves both come once each, in the order first given.
pub fn Model.moves_by_person(self) -> Map<Text, List<Move>> {
  var by_person = Map<Text, List<Move>>()
  for (person, move) in @moves { _ = by_person.get_or_insert(person, []).push_unique(move) }

  by_person
}

pub fn Model.names(self, hold: Text, target: Target, day: Int) -> Bool {
  not @closed.has(hold) and @named.has((hold, target, day))
}

// Everything that a hold has named, in the order first named.
pub fn Model.targets(self) -> List<Target> { Set.of(@placed.map(((_, target)) => target)).keys() }

// The open holds that name the target for any day, in the order that they first named it.
pub fn Model.holds_naming(self, target: Target) -> List<Text> {
  @placed
    .filter(((hold, named)) => named == target and all_days.any(day => @names(hold, target, day)))
    .map(((hold, _)) => hold)
}

// The targets through which the hold covers this day of the store.
pub fn Model.reasons(self, hold: Text, store: Text, day: Day) -> List<Target> {
  var targets: List<Target> = [:store(store)]
  for person in people {
    for team in teams {
      is_member = @is_member(person, team, day)
      if @owners.has((store, person)) { targets.push(:person(person)) }
      if @owners.has((store, team)) { targets.push(:team(team)) }
      if is_member and @owners.has((store, person)) { targets.push(:team(team)) }
      if is_member and @owners.has((store, team)) { targets.push(:person(person)) }
    }
  }

  targets.filter(target => @names(hold, target, day))
}

pub fn Model.covers(self, hold: Text, store: Text, day: Day) -> Bool {
  not @reasons(hold, store, day).is_empty()
}

pub fn Model.held(self) -> Set<(Text, Int)> {
  var held = Set<(Text, Int)>()
  for (store, _) in @owners {
    for day in 0..day_count {
      if hold_names.any(hold => @covers(hold, store, day)) { _ = held.add((store, Int(day))) }
    }
  }

  held
}
