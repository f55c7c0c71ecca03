// holds: tracks which records have to be preserved for which disputes. README.md has the details.
import cli
import io
import system
import time { Date }
import unicode
import ./intake { BadLine, Given }
import ./inventory { NotDropped, Store }
import ./keeping
import ./names { flaw_in }
import ./register { Register, UnknownInstruction, preserved_days_are_traceable }
import ./report
import ./requests { Approval, Refusal }
import ./storage
import ./warnings

// Only a settled register can be saved, and nothing else writes a file.
claim never uses files except [
  files.read,
  io.sync_parent,
  storage.create,
  storage.lock,
  storage.save,
]

// Once approval is required, no command lets a hold's day go without it.
claim before storage.save(_, saved) {
  last storage.load returned loaded and saved.frees_only_by_approval(loaded)
}

// Tracks legal holds, and tells the records staff what to preserve and what to release.
data Options {
  register: cli.File?,  // the register's folder, which is ./legal-holds unless you say
  today: Date?,         // use this date, and not today's in UTC
  command: Command,
}

type Command =
  | init  // start an empty register
  | run(Run)  // take in changes, issue instructions, and chase overdue ones
  | confirm(numbers: Numbers)  // record that these instructions have been carried out
  | pending  // list every instruction that's waiting to be confirmed
  | explain(store: Text?)  // trace the preserved days to their holds, and list past instructions
  | require_approval  // from now on, release nothing until a lawyer approves it
  | requests  // list every request that awaits approval, with the days that it keeps
  | approve(requests: RequestNames, Approve)  // approve these requests, and release what that frees
  | drop_owner(store: Text, owner: Text, DropOwner)  // take a wrongly listed owner off a store

type Numbers = List<Int> where it.size > 0
type RequestNames = List<RequestName> where it.size > 0
type RequestName = Text where is_request_name(it), "has to be R and a number, such as R1"
type DayCount = Int where it >= 0

data Run {
  holds: cli.File?,           // CSV of hold,action,kind,name,from,to
  moves: cli.File?,           // CSV of date,person,action,team
  inventory: cli.File?,       // CSV of store,kind,owner
  chase_after: DayCount = 7,  // chase instructions that have waited this many days
  dry_run: Bool,              // show what would be issued, and record nothing
}

data Approve {
  by: Text,       // who approves, which is recorded but not verified
  dry_run: Bool,  // show what would be issued, and record nothing
}

data DropOwner {
  dry_run: Bool,  // show what would be issued, and record nothing
}

Options is cli.Cli {
  register as "--register DIR", today as "--today DATE", command as "COMMAND"
}

Run is cli.Cli {
  holds as "--holds FILE",
  moves as "--moves FILE",
  inventory as "--inventory FILE",
  chase_after as "--chase-after DAYS"
}

Approve is cli.Cli { by as "--by NAME" }

fn is_request_name(typed: Str) -> Bool {
  digits = typed.strip_prefix("R") else return false
  not digits.is_empty() and digits.bytes.all(byte => byte.is_digit())
}

// Each holds the message for the user.
type Failure = refused(Text) | read_failed(Text) | write_failed(Text)

fn storage_failure(problem: storage.Problem) -> Failure {
  match problem {
    :missing =>
      :read_failed("there's no register here: name it with --register, or start one with init")
    :exists => :refused("there's a register here already")
    :unreadable(why) => :read_failed("the register can't be read: {why}")
    :not_saved(why) =>
      :write_failed("the register may not have been saved, so try again and check `pending`: {why}")
  }
}

fn print(text: Str) {
  io.write_stdout(text) catch e {
    fail Failure.write_failed("output was lost, but `pending` lists every waiting instruction: {e}")
  }
}

// Every command that changes the register goes through here. `change` edits a copy, and is also
// given the original. Returns the register before and after, and what `change` returned.
fn change_register<T: Owned, E>(
  folder: Path,
  date: Date,
  is_dry_run: Bool,
  change: fn(edit Register, Register) -> T fails E,
) -> (Register, Register, T) {
  claim if is_dry_run { storage.save never called }
  claim if succeeds and not is_dry_run { storage.save returned _ }

  _lock = storage.lock(folder)
  before = storage.load(folder)
  var after = copy before
  outcome = change(edit after, before)
  after.settle(date)
  proof preserved_days_are_traceable(before)
  proof preserved_days_are_traceable(after)
  if not is_dry_run { storage.save(folder, after) }
  (before, after, outcome)
}

fn dry_run_notice(is_dry_run: Bool) -> Text {
  if is_dry_run { "DRY RUN: nothing was recorded, so don't act on this.\n" } else { "" }
}

// What `confirm`, `approve` and `drop-owner` print. `done` says what the command itself did.
fn change_output(done: Text, before: Register, after: Register, is_dry_run: Bool) -> Text {
  dry_run_notice(is_dry_run)
    + done
    + report.changes(before, after)
    + report.new_requests(before, after)
    + report.overlap_warnings(after)
}

fn take_in(file: cli.File?, read: fn(Str) fails BadLine) {
  named = file else return
  text = io.read_text(named.path()) catch e { fail Failure.read_failed("{e}") }
  read(text) catch e {
    fail Failure.refused("{named.text()}, line {e.line}: {e.problem}")
  }
}

fn run(folder: Path, date: Date, options: Run) -> Text {
  // From the register that was loaded to the one that's saved, only the changed days are ordered.
  claim before storage.save(_, saved) {
    last storage.load returned loaded and saved.follows(loaded, date)
  }

  // Only a holds file changes the holds, and only a moves file changes who was in which team.
  claim before storage.save(_, saved) {
    last storage.load returned loaded
      and (options.holds is not none or identical(saved.holds, loaded.holds))
      and (options.moves is not none or identical(saved.staff, loaded.staff))
  }

  // Requests follow what the holds have lost and regained, once approval is required.
  claim before storage.save(_, saved) {
    last storage.load returned loaded
      and keeping.requests_follow(saved, loaded, date)
      and saved.frees_only_by_approval(loaded)
  }

  claim storage.save.calls.size <= 1
  claim if options.dry_run { storage.save never called }
  claim if succeeds and not options.dry_run { storage.save returned _ }

  // Instructions and reminders are written only from the register that has been saved.
  claim before report.changes(_, shown) {
    options.dry_run or (last storage.save(_, saved) returned _ and identical(saved, shown))
  }

  claim before report.overdue(shown, _, _) {
    options.dry_run or (last storage.save(_, saved) returned _ and identical(saved, shown))
  }

  // Every run chases, whatever files it was given.
  claim if succeeds {
    any report.overdue(_, today, chase_after) returned chased {
      today == date and chase_after == options.chase_after and result.contains(chased)
    }
  }

  // Every run lists the waiting requests.
  claim if succeeds {
    any report.awaiting_approval(_) returned awaited { result.contains(awaited) }
  }

  // Every run warns too, even a dry one.
  claim if succeeds {
    any report.run_warnings(_, _, _) returned warned { result.contains(warned) }
  }

  (before, after, given) = change_register(
    folder,
    date,
    options.dry_run,
    (edit register, loaded) => {
      var given = Given {}
      take_in(options.inventory, text => given.listed = intake.read_inventory(edit register, text))
      take_in(options.moves, text => given.moved = intake.read_moves(edit register, text))
      take_in(options.holds, text => given.reopened = intake.read_holds(edit register, text))
      keeping.update_requests(edit register, loaded, date)
      given
    },
  )

  dry_run_notice(options.dry_run)
    + report.changes(before, after)
    + report.overdue(after, date, options.chase_after)
    + report.awaiting_approval(after)
    + report.run_warnings(before, after, given)
}

fn confirm(folder: Path, date: Date, numbers: [Int]) -> Text {
  claim before storage.save(_, saved) {
    last storage.load returned loaded and saved.confirms_just(loaded, numbers, date)
  }

  // A confirmation frees no day, and holds no new one.
  claim before storage.save(_, saved) {
    last storage.load returned loaded
      and identical(saved.holds, loaded.holds)
      and identical(saved.staff, loaded.staff)
      and identical(saved.inventory, loaded.inventory)
      and identical(saved.requests, loaded.requests)
  }

  claim if succeeds { storage.save returned _ }
  claim before report.changes(_, shown) {
    last storage.save(_, saved) returned _ and identical(saved, shown)
  }

  claim if succeeds {
    any report.overlap_warnings(_) returned warned { result.ends_with(warned) }
  }

  (before, after, _) = change_register(folder, date, is_dry_run: false, (edit register, _) => {
    register.confirm(numbers, date) catch UnknownInstruction(e) {
      fail Failure.refused("there's no instruction #{e.number}, so nothing was confirmed")
    }
  })

  change_output(report.confirmations(after, Set.of(numbers)), before, after, is_dry_run: false)
}

fn require_approval(folder: Path, date: Date) -> Text {
  claim before storage.save(_, saved) { saved.requests.are_required }
  claim if succeeds { storage.save returned _ }

  _ = change_register(folder, date, is_dry_run: false, (edit register, _) => {
    register.requests.turn_on()
  })

  "Releases now need approval.\n"
}

fn not_approved(why: Str) -> Failure { :refused("{why}, so nothing was approved") }

fn approver_name(typed: Str) -> Text {
  if flaw_in(typed) is some(flaw) { fail not_approved("the name {flaw.message}") }
  unicode.trim(typed)
}

// A number that's too large to read is well formed, but no request has it.
fn request_number(name: RequestName) -> Int {
  name.trim_prefix("R").to_int() else fail not_approved("there's no request {name}")
}

fn approve(folder: Path, date: Date, numbers: [Int], options: Approve) -> Text {
  claim before storage.save(_, saved) {
    last storage.load returned loaded
      and last approver_name returned by
      and saved.requests.approves_just(loaded.requests, numbers, Approval { date, by })
      and saved.follows(loaded, date)
  }

  claim before storage.save(_, saved) {
    last storage.load returned loaded and saved.frees_only_days_of(loaded, numbers)
  }

  claim storage.save.calls.size <= 1
  claim if options.dry_run { storage.save never called }
  claim before report.changes(_, shown) {
    options.dry_run or (last storage.save(_, saved) returned _ and identical(saved, shown))
  }

  claim if succeeds {
    any report.overlap_warnings(_) returned warned { result.ends_with(warned) }
  }

  approval = Approval { date, by: approver_name(options.by) }
  (before, after, _) = change_register(folder, date, options.dry_run, (edit register, loaded) => {
    register.requests.approve(numbers, approval) catch Refusal(refusal) {
      fail not_approved(match refusal {
        :unknown(number) => "there's no request R{number}"
        :lapsed(number) => "request R{number} has lapsed"
      })
    }

    // Without this step, the proof of `frees_only_days_of` takes a long search.
    prove every hold: Text, name: Text, day: Int {
      if loaded.is_held_for(hold, name, day) and not register.is_held_for(hold, name, day) {
        any number in numbers { loaded.requests.has_day(number, name, day) }
      }
    }
  })

  change_output(report.approvals(after, Set.of(numbers)), before, after, options.dry_run)
}

fn named_store(register: Register, typed: Str) -> Store {
  register.find_store(typed) else fail Failure.refused("no inventory has listed {typed}")
}

fn not_dropped(store: Store, owner: Str, why: NotDropped) -> Failure {
  :refused(match why {
    :not_an_owner => "{owner} isn't an owner of {store.describe()}"
    :only_owner => "{owner} is the only owner of {store.describe()}, so list the right one first"
  })
}

fn named_owner(register: Register, store: Store, typed: Str) -> Text {
  register.find_owner(store, typed) else fail not_dropped(store, typed, :not_an_owner)
}

fn drop_owner(
  folder: Path,
  date: Date,
  typed_store: Str,
  typed_owner: Str,
  options: DropOwner,
) -> Text {
  // Just the named owner comes off just the named store, and never its last.
  claim before storage.save(_, saved) {
    last storage.load returned loaded
      and last named_store returned store
      and last named_owner returned owner
      and loaded.inventory.can_drop(store.name, owner)
      and saved.inventory.drops_just(loaded.inventory, store.name, owner)
      and identical(saved.holds, loaded.holds)
      and identical(saved.staff, loaded.staff)
  }

  claim before storage.save(_, saved) {
    last storage.load returned loaded
      and last named_store returned store
      and keeping.requests_follow_drop(saved, loaded, store.name, date)
      and saved.frees_only_by_approval(loaded)
      and saved.follows(loaded, date)
  }

  // No other store's records are freed, or newly held.
  claim before storage.save(_, saved) {
    last storage.load returned loaded
      and last named_store returned store
      and saved.holds_the_same_outside(loaded, store.name)
  }

  claim storage.save.calls.size <= 1
  claim if options.dry_run { storage.save never called }
  claim if succeeds and not options.dry_run { storage.save returned _ }
  claim before report.changes(_, shown) {
    options.dry_run or (last storage.save(_, saved) returned _ and identical(saved, shown))
  }

  claim if succeeds {
    any report.overlap_warnings(_) returned warned { result.ends_with(warned) }
  }

  (before, after, done) = change_register(
    folder,
    date,
    options.dry_run,
    (edit register, loaded) => {
      store = named_store(loaded, typed_store)
      owner = named_owner(loaded, store, typed_owner)
      register.drop_owner(store.name, owner) catch NotDropped(why) {
        fail not_dropped(store, owner, why)
      }

      keeping.keep_days_lost_by_drop(edit register, loaded, store.name, date)
      "Dropped {owner} from {store.describe()}.\n"
    },
  )

  change_output(done, before, after, options.dry_run)
}

fn explain(register: Register, typed: Text?) -> Text {
  name = typed else return report.explain_all(register)
  report.explain(register, named_store(register, name))
}

// Returns what to print.
fn perform(options: Options) -> Text {
  // No command issues or chases instructions without checking them for overlapping folders.
  claim after report.changes(_, shown) returned _ { warnings.of_overlaps(register: shown) called }
  claim after report.overdue(shown, _, _) returned _ {
    warnings.of_overlaps(register: shown) called
  }

  folder: Path = if options.register is some(named) { named.path() } else { "legal-holds" }
  date = options.today else time.date(Clock.now())
  match options.command {
    :init => {
      storage.create(folder)
      "Started an empty register.\n"
    }
    :run(run_options) => run(folder, date, run_options)
    :confirm(numbers) => confirm(folder, date, numbers)
    :pending => report.pending(storage.load_durably(folder))
    :explain(store) => explain(storage.load_durably(folder), store)
    :require_approval => require_approval(folder, date)
    :requests => report.waiting_requests(storage.load_durably(folder))
    :approve(names, approve_options) =>
      approve(folder, date, names.map(name => request_number(name)), approve_options)
    :drop_owner(store, owner, drop_options) => drop_owner(folder, date, store, owner, drop_options)
  }
}

fn report_failure(failure: Failure) -> u8 {
  (code, message): (u8, Text) = match failure {
    :refused(message) => (1, message)
    :read_failed(message) => (2, message)
    :write_failed(message) => (3, message)
  }

  io.report(code, "holds: {system.unquoted_line(message)}")
}

fn main() -> u8 {
  // If only the last of two holds files were read, it could release what the first one holds.
  options = cli.read<Options>("holds", reject_repeats: true) catch e { return cli.report(e) }
  print(perform(options)) catch e {
    return match e {
      Failure(failure) => report_failure(failure)
      storage.Problem(problem) => report_failure(storage_failure(problem))
    }
  }

  0
}
