// A model of what the records staff and the lawyers should be told, word for word. It keeps a slip
// for each instruction and a form for each request, and calls none of the real code.
import ./holds { Target }
import ./model { Model, Step, all_days, day_count, hold_names }
import ./staff { Move }

// The model's days, across a leap day. The first also stands for all the days before it, and the
// last for all those after it.
pub const dates: List<Text> = [
  "2024-02-26", "2024-02-27", "2024-02-28", "2024-02-29", "2024-03-01", "2024-03-02", "2024-03-03",
  "2024-03-04",
]

// Commands are run on days of January.
pub fn january(day: Int) -> Text { "2027-01-{day.zero_pad(2)}" }

pub fn spelled(days: [Int]) -> Text {
  var spans = List<Text>()
  for run in all_days.split_where(day => not days.has(day)) {
    first = run.first() else continue
    last = run[run.size - 1]
    spans.push(match (first == 0, last == day_count - 1) {
      (true, true) => "all dates"
      (true, false) => "up to {dates[last]}"
      (false, true) => "{dates[first]} onward"
      (false, false) => "{dates[first]} to {dates[last]}"
    })
  }

  spans.join(", ")
}

fn under(heading: Str, lines: [Text]) -> List<Text> {
  if lines.is_empty() { return [] }
  var all = lines.map(line => "  {line}")
  all.insert(0, heading)
  all
}

type Slip {
  number: Int,
  is_release: Bool,
  store: Text,
  days: List<Int>,
  holds: List<Text>,
  issued: Int,
  first_asked: Int,
  withdrawn: Int? = none,
  confirmed: Int? = none,
}

fn Slip.is_waiting(self) -> Bool { @withdrawn is none and @confirmed is none }

fn Slip.wrong_days(self, held: Set<(Text, Int)>) -> List<Int> {
  @days.filter(day => held.has((@store, day)) == @is_release)
}

type Cause = moves | lifted | closed | dropped

type Form {
  number: Int,
  hold: Text,
  line: Text,
  days: Set<(Text, Int)>,  // store and day
  is_approved: Bool = false,
}

fn Form.is_waiting(self) -> Bool { not @is_approved and not @days.is_empty() }

fn Form.days_in(self, store: Text) -> List<Int> { all_days.filter(day => @days.has((store, day))) }

type Listing { kind: Text, owners: List<Text> = [] }

pub type Desk {
  pub readonly model: Model = Model.new(),
  stores: Map<Text, Listing> = Map(),
  slips: List<Slip> = [],
  told: Set<(Text, Int)> = Set(),  // the days of stores that were held after the last command
  pub needs_approval: Bool = false,
  forms: List<Form> = [],
}

pub fn Desk.new() -> Desk { Desk {} }

pub fn Desk.slip_count(self) -> Int { @slips.size }

pub fn Desk.apply(edit self, step: Step) {
  @model.apply(step)
  if step is :list(store, kind, owner) {
    _ = @stores.get_or_insert(store, Listing { kind: kind.name }).owners.push_unique(owner)
  }
}

fn Desk.update_forms(edit self, before: Model, steps: [Step], today: Int) {
  if not @needs_approval { return }
  for edit form in @forms {
    if form.is_waiting() {
      form.days.retain(((store, day)) => not @model.covers(form.hold, store, day))
    }
  }

  var with_no_holds_file = copy before
  for step in steps {
    if step is :move(_, _) | :list(_, _, _) { with_no_holds_file.apply(step) }
  }

  were_held = before.held()
  for hold in hold_names {
    lost = were_held.filter(((store, day)) => {
      before.covers(hold, store, day) and not @model.covers(hold, store, day)
    })

    by_cause = lost.keys().group_by(((store, day)) => {
      if @model.is_closed(hold) { return Cause.closed }
      if with_no_holds_file.covers(hold, store, day) { Cause.lifted } else { Cause.moves }
    })

    for cause in Cause.all {
      days = by_cause.get(cause) else continue
      @add_form(hold, cause, Set.of(days), today)
    }
  }
}

fn Desk.add_form(edit self, hold: Text, cause: Cause, take days: Set<(Text, Int)>, today: Int) {
  number = @forms.size + 1
  line = "R{number} {hold} ({cause.name}), requested {january(today)}"
  @forms.push(Form { number, hold, line, days })
}

// The days of stores that are covered or kept.
pub fn Desk.held(self) -> Set<(Text, Int)> {
  var held = @model.held()
  for form in @forms {
    if form.is_waiting() { held.add_all(form.days) }
  }

  held
}

fn Desk.keeps(self, hold: Text, store: Text, day: Int) -> Bool {
  @forms.any(form => form.hold == hold and form.is_waiting() and form.days.has((store, day)))
}

fn Desk.holds_on(self, store: Text, days: [Int]) -> List<Text> {
  hold_names.filter(hold => {
    days.any(day => @model.covers(hold, store, day) or @keeps(hold, store, day))
  })
}

fn Desk.line(self, slip: Slip, holds: [Text]) -> Text {
  action = if slip.is_release { "release" } else { "preserve" }
  reason = if holds.is_empty() { "" } else { " (for {holds.join(", ")})" }
  "#{slip.number} {action} {@stores[slip.store].kind} {slip.store}: {spelled(slip.days)}{reason}"
}

// `news` is the numbers of the slips that this command withdrew.
fn Desk.withdrawals(self, news: [Int]) -> List<Text> {
  var awaited = Set<(Text, Int)>()
  for slip in @slips {
    if slip.is_waiting() and not slip.is_release {
      for day in slip.days { _ = awaited.add((slip.store, day)) }
    }
  }

  shown = @slips.filter(slip => {
    news.has(slip.number)
      or (slip.is_release
        and slip.confirmed is none
        and slip.days.any(day => awaited.has((slip.store, day))))
  })

  under(
    "Withdrawn and replaced, so don't carry these out:",
    shown.map(slip => @line(slip, slip.holds)),
  )
}

// `doubtful` is the days of stores that staff may or may not be preserving.
fn Desk.changes(edit self, today: Int, take doubtful: Set<(Text, Int)>) -> List<Text> {
  held = @held()
  var withdrawn = List<Int>(), unsure = doubtful
  for edit slip in @slips {
    if slip.is_waiting() and not slip.wrong_days(held).is_empty() {
      slip.withdrawn = today
      withdrawn.push(slip.number)
      for day in slip.days { _ = unsure.add((slip.store, day)) }
    }
  }

  earlier = @slips.size
  for store in @stores.keys() {
    for is_release in [false, true] {
      days = all_days.filter(day => {
        held.has((store, day)) != is_release
          and (@told.has((store, day)) == is_release or unsure.has((store, day)))
      })

      if days.is_empty() { continue }
      var first_asked = today
      for number in withdrawn {
        gone = @slips[number - 1]
        if is_release or gone.is_release or gone.store != store { continue }
        if gone.days.any(day => days.has(day)) { first_asked = min(first_asked, gone.first_asked) }
      }

      holds = @holds_on(store, days)
      number = @slips.size + 1
      @slips.push(Slip { number, is_release, store, days, holds, issued: today, first_asked })
    }
  }

  @told = held
  issued = @slips[earlier..].map(slip => @line(slip, slip.holds))
  @withdrawals(withdrawn)
    + if issued.is_empty() { ["No new instructions."] } else { under("New instructions:", issued) }
}

// `steps` is the rows of this run's files, which have all been applied to what was `before`.
pub fn Desk.run(
  edit self,
  before: Model,
  steps: [Step],
  today: Int,
  chase_after: Int,
) -> List<Text> {
  @update_forms(before, steps, today)
  changes = @changes(today, Set())
  warnings = before.reopened_by(steps)
      .map(hold => "{hold} was closed, and is now open again with all that it named before")
    + @target_warnings()
    + @move_warnings()
    + @omission_warnings(steps)
    + @folder_warnings(steps)
    + @join_warnings(before, steps)
    + @overlap_warnings()
  changes + @overdue(today, chase_after) + @awaiting_approval() + under("Warnings:", warnings)
}

pub fn Desk.confirm(edit self, numbers: [Int], today: Int) -> List<Text> {
  var lines = List<Text>(), doubtful = Set<(Text, Int)>()
  for number in numbers.sorted() {
    slip = copy @slips[number - 1]
    var line = @line(slip, slip.holds)
    if slip.withdrawn is some(day) { line.add(", withdrawn {january(day)}") }
    if slip.withdrawn is not none and slip.is_release {
      line.add(", so CHECK WHETHER HELD RECORDS WERE DESTROYED")
    }

    lines.push(line)
    if slip.confirmed is not none { continue }
    @slips[number - 1].confirmed = today
    for day in slip.wrong_days(@told) { _ = doubtful.add((slip.store, day)) }
  }

  under("Confirmed:", lines) + @changes(today, doubtful) + @last_lines()
}

// Returns none if the command should be refused.
pub fn Desk.drop_owner(edit self, store: Text, owner: Text, today: Int) -> List<Text>? {
  if not @model.droppable().has((store, owner)) { return none }
  before = copy @model
  @model.drop_owner(store, owner)
  @stores[store].owners.retain(other => other != owner)

  earlier = @forms.size
  for hold in hold_names {
    lost = before.held().filter(((name, day)) => {
      before.covers(hold, name, day) and not @model.covers(hold, name, day)
    })

    if @needs_approval and not lost.is_empty() { @add_form(hold, :dropped, lost, today) }
  }

  requested = under("Awaiting approval:", @forms[earlier..].map(form => form.line))
  ["Dropped {owner} from {@stores[store].kind} {store}."]
    + @changes(today, Set())
    + requested
    + @last_lines()
}

pub fn Desk.form_count(self) -> Int { @forms.size }

// Returns none if the command should be refused.
pub fn Desk.approve(edit self, numbers: [Int], name: Str, today: Int) -> List<Text>? {
  if numbers.any(number => number > @forms.size or @forms[number - 1].days.is_empty()) {
    return none
  }

  var lines = List<Text>()
  for edit form in @forms {
    if not numbers.has(form.number) { continue }
    if not form.is_approved { form.line.add(", approved {january(today)} by {name}") }
    form.is_approved = true
    lines.push(form.line)
  }

  under("Approved:", lines) + @changes(today, Set()) + @last_lines()
}

fn Desk.awaiting_approval(self) -> List<Text> {
  under("Awaiting approval:", @forms.filter(form => form.is_waiting()).map(form => form.line))
}

pub fn Desk.requests(self) -> List<Text> {
  var lines = List<Text>()
  for form in @forms.filter(form => form.is_waiting()) {
    lines.push(form.line)
    for store, listing in @stores {
      days = form.days_in(store)
      if not days.is_empty() { lines.push("  {listing.kind} {store}: {spelled(days)}") }
    }
  }

  if lines.is_empty() { ["No requests are waiting."] } else { lines }
}

fn Desk.reminders(self, is_wanted: fn(Slip) -> Bool) -> List<Text> {
  @slips.filter(slip => slip.is_waiting() and is_wanted(slip)).map(slip => {
    line = "{@line(slip, @holds_on(slip.store, slip.days))}, issued {january(slip.issued)}"
    if slip.first_asked == slip.issued { return line }
    "{line}, first asked {january(slip.first_asked)}"
  })
}

fn Desk.overdue(self, today: Int, chase_after: Int) -> List<Text> {
  under(
    "Overdue, so please carry out and confirm:",
    @reminders(slip => today >= slip.first_asked + chase_after or today < slip.issued),
  )
}

fn Desk.owns_any(self, kind: Str, owner: Text) -> Bool {
  @stores.any((_, listing) => listing.kind == kind and listing.owners.has(owner))
}

fn Desk.lacks(self, hold: Text, target: Target) -> List<Text> {
  match target {
    :person(person) if not @owns_any("mailbox", person) => ["who has no mailbox in the inventory"]
    :store(store) if not @stores.has(store) => ["which isn't in the inventory"]
    :team(team) if @model.joiners(team).is_empty() => ["which nobody has joined"]
    :team(team) => @model.joiners(team)
      .filter(person => not @owns_any("mailbox", person))
      .filter(
        person => all_days.any(
          day => @model.names(hold, target, day) and @model.is_member(person, team, day)
        )
      )
      .map(person => "whose member {person} has no mailbox in the inventory")
    else => []
  }
}

fn Desk.target_warnings(self) -> List<Text> {
  var lines = List<Text>()
  for target in @model.targets() {
    (kind, name) = cells_of(target)
    for hold in @model.holds_naming(target) {
      lines.append(@lacks(hold, target).map(lack => "{hold} names {kind} {name}, {lack}"))
    }
  }

  lines
}

fn Desk.last_day_in(self, person: Text, team: Text, until: Int) -> Int? {
  all_days.filter(day => day <= until and @model.is_member(person, team, day)).last()
}

// The teams that this move leaves, though the person isn't in them. `exits` is the days of their
// earlier exits that no join has followed.
fn Desk.teams_left_again(
  self,
  person: Text,
  moves: [Move],
  move: Move,
  exits: [Int],
) -> List<Text> {
  teams: List<Text> = match move.change {
    :join(_) => []
    :leave(team) => [team]
    :exit => moves
      .filter_map(each => if each.change is :join(team) { copy team } else { none })
      .filter(team => @last_day_in(person, team, move.day) is some(day) and exits.has(day))
  }

  teams.filter(team => not @model.is_member(person, team, move.day))
}

fn Desk.move_warnings(self) -> List<Text> {
  var lines = Set<Text>()
  for person, moves in @model.moves_by_person() {
    for move in moves {
      exits = all_days.filter(day => {
        day < move.day
          and moves.has(Move { day, change: :exit })
          and not moves.any(each => each.change is :join(_) and day <= each.day <= move.day)
      })

      teams = @teams_left_again(person, moves, move, exits)
      for team in teams {
        lack = match @last_day_in(person, team, move.day) {
          some(day) => "no join since leaving on {dates[day]}"
          none => "no earlier join"
        }

        when = "on {dates[move.day]} with {lack}"
        for hold in @model.holds_naming(:team(team)) {
          _ = lines.add("{hold} names team {team}, which {person} left {when}")
        }

        for hold in @model.holds_naming(:person(person)) {
          _ = lines.add("{hold} names person {person}, who left team {team} {when}")
        }
      }

      if move.change is :exit and teams.is_empty() and exits.last() is some(day) {
        when = "on {dates[move.day]} with no join since leaving it on {dates[day]}"
        for hold in @model.holds_naming(:person(person)) {
          _ = lines.add("{hold} names person {person}, who left the company {when}")
        }
      }
    }
  }

  lines.keys()
}

fn Desk.omission_warnings(self, steps: [Step]) -> List<Text> {
  listed = steps.filter_map(step => if step is :list(store, _, _) { store } else { none })
  if listed.is_empty() { return [] }
  @stores.keys()
    .filter(store => not listed.has(store) and all_days.any(day => @told.has((store, day))))
    .map(store => "{store} is still held, but this inventory doesn't list it")
}

fn Desk.folder_warnings(self, steps: [Step]) -> List<Text> {
  var lines = List<Text>()
  for target in @model.targets() {
    if target is :team(team) and not @owns_any("folder", team) {
      for hold in @model.holds_naming(target) {
        lines.push("{hold} names team {team}, which has no folder in the inventory")
      }
    }
  }

  for step in steps {
    if step is :list(store, :folder, team) and @model.joiners(team).is_empty() {
      _ = lines.push_unique("folder {store} is listed for team {team}, which nobody has joined")
    }
  }

  lines
}

fn Desk.join_warnings(self, before: Model, steps: [Step]) -> List<Text> {
  var lines = List<Text>()
  for step in steps {
    :move(person, move) = step else continue
    :join(team) = move.change else continue
    if before.has_move(person, move) { continue }
    end = @model.known_end(before, person, team, move.day) else continue
    _ = lines.push_unique(
      "{person} joins {team} on {dates[move.day]}, but an earlier run ends that stay on {dates[end]}, so check that date"
    )
  }

  lines
}

// What staff must spare when they carry out each waiting release.
fn Desk.overlap_warnings(self) -> List<Text> {
  held = @held()
  var lines = List<Text>()
  for slip in @slips.filter(slip => slip.is_release and slip.is_waiting()) {
    for other in @stores.keys() {
      if not (other.starts_with("{slip.store}/") or slip.store.starts_with("{other}/")) { continue }
      days = slip.days.filter(day => held.has((other, day)))
      if days.is_empty() { continue }
      lines.push(
        "#{slip.number} releases {slip.store}, but keep what's held in {other}: {spelled(days)}"
      )
    }
  }

  lines
}

// How `pending`, `confirm`, `approve` and `drop-owner` end.
fn Desk.last_lines(self) -> List<Text> { under("Warnings:", @overlap_warnings()) }

pub fn Desk.pending(self) -> List<Text> {
  lines = @reminders(_ => true)
  if lines.is_empty() { return ["No instructions are waiting."] }
  @withdrawals([]) + under("Waiting:", lines) + @last_lines()
}

// What `explain` prints, but for the lines that trace days to holds.
pub fn Desk.history(self) -> List<Text> {
  if @slips.is_empty() { return ["No store has ever been held."] }
  var all = List<Text>()
  for store, listing in @stores {
    slips = @slips.filter(slip => slip.store == store)
    if slips.is_empty() { continue }
    days = all_days.filter(day => @told.has((store, day)))
    all.push("{listing.kind} {store} ({listing.owners.join(", ")})")
    all.push("  to be preserved: {if days.is_empty() { "nothing" } else { spelled(days) }}")
    for form in @forms {
      requested = form.days_in(store)
      if not requested.is_empty() { all.push("  {form.line}: {spelled(requested)}") }
    }

    for slip in slips {
      var line = "  {@line(slip, slip.holds)}, issued {january(slip.issued)}"
      if slip.withdrawn is some(day) { line.add(", withdrawn {january(day)}") }
      if slip.confirmed is some(day) { line.add(", confirmed {january(day)}") }
      all.push(if slip.is_waiting() { "{line}, waiting" } else { line })
    }
  }

  all
}

// Each store, day, hold and target that those lines should give.
pub fn Desk.traces(self) -> Set<(Text, Int, Text, Text)> {
  var traces = Set<(Text, Int, Text, Text)>()
  for (store, day) in @told {
    for hold in hold_names {
      for target in @model.reasons(hold, store, day) {
        (kind, name) = cells_of(target)
        _ = traces.add((store, day, hold, "{kind} {name}"))
      }
    }
  }

  traces
}

pub fn cells_of(target: Target) -> (Text, Text) {
  match target {
    :person(name) => ("person", name)
    :team(name) => ("team", name)
    :store(name) => ("store", name)
  }
}
