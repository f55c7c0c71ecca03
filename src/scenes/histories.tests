// Plays random histories through the command, and compares what it prints with desk.tests's model.
import random
import server/scenarios
import ../desk { Desk, cells_of, dates, january, spelled }
import ../holds { Target }
import ../model { Step, all_days, day_count, draw_drop, draw_step }
import ./setup { Files, output_of, refusal_of, with_empty_register }

fn amendment_row(hold: Str, action: Str, target: Target, first: Int, last: Int) -> Text {
  (kind, name) = cells_of(target)
  from = if first == 0 { "" } else { dates[first] }
  to = if last == day_count - 1 { "" } else { dates[last] }
  "{hold},{action},{kind},{name},{from},{to}\n"
}

fn unless_empty(rows: Text) -> Text? {
  if rows.is_empty() { none } else { rows }
}

fn files_of(steps: [Step]) -> Files {
  var holds = "", moves = "", inventory = ""
  for step in steps {
    match step {
      :place(hold, target, first, last) =>
        holds.add(amendment_row(hold, "place", target, first, last))
      :lift(hold, target, first, last) =>
        holds.add(amendment_row(hold, "lift", target, first, last))
      :close(hold) => holds.add("{hold},close,,,,\n")
      :move(person, moved) => moves.add(match moved.change {
        :join(team) => "{dates[moved.day]},{person},join,{team}\n"
        :leave(team) => "{dates[moved.day]},{person},leave,{team}\n"
        :exit => "{dates[moved.day]},{person},exit,\n"
      })
      :list(store, kind, owner) => inventory.add("{store},{kind.name},{owner}\n")
    }
  }

  Files {
    holds: unless_empty(holds),
    moves: unless_empty(moves),
    inventory: unless_empty(inventory),
  }
}

// Returns what the command printed, which is nothing.
fn play_refused(command: Str, naming: Str = "") -> List<Text> {
  expect refusal_of(command, exit_code: 1).contains(naming)
  []
}

// Returns what the command printed. Sometimes a dry run comes first, and has to show the same.
fn play_accepted(edit rng: random.Rng, command: Str, expected: [Text]) -> List<Text> {
  if rng.below(3) == 0 { expect output_of("{command} --dry-run")[1..] == expected }
  printed = output_of(command)
  expect printed == expected
  printed
}

// Returns what the run printed.
fn play_run(edit rng: random.Rng, edit desk: Desk, today: Int) -> List<Text> {
  var steps = List<Step>(), next = copy desk, is_refused = false
  for _ in 0..rng.below(9) {
    step = draw_step(edit rng)

    // The model's first and last days are open ends, and a move needs a date.
    if step is :move(_, moved) and not (0 < moved.day < day_count - 1) { continue }
    if next.model.refuses(step) and rng.below(10) > 0 { continue }
    if next.model.refuses(step) { is_refused = true }
    next.apply(step)
    steps.push(step)
  }

  chase_after = rng.below(9)
  command = "--today {january(today)} run --chase-after {chase_after} {files_of(steps).write()}"
  if is_refused { return play_refused(command) }

  expected = next.run(desk.model, steps, today, chase_after)
  desk = next
  play_accepted(edit rng, command, expected)
}

// Requires approval, or if that's been done, approves a few requests. Some may be approved already,
// lapsed or unknown. Returns what `approve` printed.
fn play_lawyer(edit rng: random.Rng, edit desk: Desk, today: Int) -> List<Text> {
  if not desk.needs_approval {
    desk.needs_approval = true
    _ = output_of("require-approval")
    return []
  }

  expect output_of("requests") == desk.requests()
  numbers = List.filled_by(1 + rng.below(3), _ => 1 + rng.below(desk.form_count() + 1))
  operands = numbers.map(number => "R{number}").join(" ")
  name = "lawyer{rng.below(9)}"
  command = "--today {january(today)} approve {operands} --by {name}"
  expected = desk.approve(numbers, name, today) else return play_refused(command)
  play_accepted(edit rng, command, expected)
}

// Drops an owner, or tries one that may be refused. Returns what `drop-owner` printed.
fn play_drop(edit rng: random.Rng, edit desk: Desk, today: Int) -> List<Text> {
  choices = desk.model.droppable() + [draw_drop(edit rng)]
  (store, owner) = choices[rng.below(choices.size)]
  command = "--today {january(today)} drop-owner {store} {owner}"
  expected = desk.drop_owner(store, owner, today) else return play_refused(command, naming: store)
  play_accepted(edit rng, command, expected)
}

// Each set of the model's days, by how it's printed.
const days_by_spelling: Map<Text, List<Int>> = Map.of(
  List.filled_by(1 << day_count, bits => all_days.filter(day => ((bits >> day) & 1) == 1)),
  days => (spelled(days), days),
)

fn expect_explained(desk: Desk) {
  var history = List<Text>(), traces = Set<(Text, Int, Text, Text)>(), store = ""
  for line in output_of("explain") {
    if not line.starts_with(" ") { store = line.words().list()[1] }
    if line.trim().cut_text(" holds ") is (hold, some(reason))
        and reason.cut_text(", through ") is (days, some(target)) {
      for day in days_by_spelling[days] { _ = traces.add((store, day, hold, target)) }
    } else {
      history.push(line)
    }
  }

  expect history == desk.history()
  expect traces == desk.traces()
}

test "in a random history, every command prints what the model says" (seed: u64) with scenarios {
  with_empty_register(() => {
    var rng = random.new(seed), desk = Desk.new()
    has_lawyers = each(false, true)
    for round in 1..=12 {
      today = round + rng.below(4)  // This sometimes goes back.
      _ = play_run(edit rng, edit desk, today)
      if rng.below(3) == 0 { _ = play_drop(edit rng, edit desk, today) }
      if has_lawyers and rng.below(3) > 0 { _ = play_lawyer(edit rng, edit desk, today) }

      numbers = List.filled_by(desk.slip_count(), at => at + 1).filter(_ => rng.below(4) == 0)
      if not numbers.is_empty() {
        operands = numbers.map(number => "{number}").join(" ")
        expect output_of("--today {january(today)} confirm {operands}")
          == desk.confirm(numbers, today)
      }

      if round % 4 == 0 {
        expect output_of("pending") == desk.pending()
        expect_explained(desk)
      }
    }
  })
}

type Paper { is_release: Bool, store: Text, days: List<Int> }

// The instructions that staff have seen, and don't know to be withdrawn or done.
type Tray { papers: Map<Int, Paper> = Map() }

fn Tray.read(edit self, printed: [Text]) {
  var heading = ""
  for line in printed {
    if not line.starts_with(" ") { heading = line }
    if not line.starts_with("  #") or heading == "Warnings:" { continue }
    (start, some(rest)) = line.cut_text(": ") else panic("an instruction has days")
    words = start.words().list()
    number = words[0].trim_prefix("#").to_int() else panic("an instruction has a number")
    if heading.starts_with("Withdrawn") or heading.starts_with("Confirmed") {
      _ = @papers.swap_remove(number)
    } else {
      days = days_by_spelling[rest.cut_text(", issued ").0.cut_text(" (for ").0]
      @papers[number] = Paper { is_release: words[1] == "release", store: words[3], days }
    }
  }
}

test "whatever was lost before it, any output leaves staff with no release of a held day" (
  seed: u64,
) with scenarios {
  with_empty_register(() => {
    var rng = random.new(seed), desk = Desk.new(), tray = Tray {}
    has_lawyers = each(false, true)
    for round in 0..60 {
      today = 1 + round / 2
      done = tray.papers.keys().filter(_ => rng.below(2) == 0)
      printed = match rng.below(7) {
        0 => output_of("pending")
        1 if not done.is_empty() => {
          tray.papers.retain((number, _) => not done.has(number))
          _ = desk.confirm(done, today)
          operands = done.map(number => "{number}").join(" ")
          output_of("--today {january(today)} confirm {operands}")
        }
        2 if has_lawyers => play_lawyer(edit rng, edit desk, today)
        3 => play_drop(edit rng, edit desk, today)
        else => play_run(edit rng, edit desk, today)
      }

      is_lost = rng.below(3) == 0
      if is_lost or printed.is_empty() { continue }
      tray.read(printed)
      held = desk.held()
      for _, paper in tray.papers {
        expect not (paper.is_release and paper.days.any(day => held.has((paper.store, day))))
      }
    }
  })
}
