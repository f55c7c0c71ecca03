// holds: tracks which records have to be preserved for which disputes. README.md has the details.
import cli
import io
import system
import time { Date }
import ./intake { BadLine }
import ./register { Register }
import ./report
import ./storage

// Only a settled register can be saved, and nothing else writes a file.
claim never uses files except [files.read, storage.create, storage.lock, storage.save]

// Tracks legal holds, and tells the records staff what to preserve and what to release.
data Options {
  register: cli.File?,  // the register's folder, which is ./legal-holds unless you say
  today: Date?,         // use this date, and not today's in UTC
  command: Command,
}

type Command =
  | init      // start an empty register
  | run(Run)  // take in changes, and issue instructions

data Run {
  holds: cli.File?,      // CSV of hold,action,kind,name,from,to
  moves: cli.File?,      // CSV of date,person,action,team
  inventory: cli.File?,  // CSV of store,kind,owner
}

Options is cli.Cli {
  register as "--register DIR", today as "--today DATE", command as "COMMAND"
}

Run is cli.Cli {
  holds as "--holds FILE", moves as "--moves FILE", inventory as "--inventory FILE"
}

// Each holds the message for the user.
type Failure = refused(Text) | read_failed(Text) | write_failed(Text)

fn storage_failure(problem: storage.Problem) -> Failure {
  match problem {
    :missing =>
      :read_failed("there's no register here: name it with --register, or start one with init")
    :exists => :refused("there's a register here already")
    :unreadable(why) => :read_failed("the register can't be read: {why}")
    :not_saved(why) =>
      :write_failed("the register may not have been saved, so try again and check `pending`: {why}")
  }
}

fn print(text: Str) {
  io.write_stdout(text) catch e {
    fail Failure.write_failed("output was lost, but `pending` lists every waiting instruction: {e}")
  }
}

// Every command that changes the register goes through here.
fn change_register<E>(folder: Path, date: Date, change: fn(edit Register) fails E) -> Text {
  claim if succeeds { storage.save returned _ }

  _lock = storage.lock(folder)
  before = storage.load(folder)
  var after = copy before
  change(edit after)
  after.settle(date)
  storage.save(folder, after)
  report.changes(before, after)
}

fn take_in(file: cli.File?, read: fn(Str) fails BadLine) {
  named = file else return
  text = io.read_text(named.path()) catch e { fail Failure.read_failed("{e}") }
  read(text) catch e {
    fail Failure.refused("{named.text()}, line {e.line}: {e.problem}")
  }
}

fn run(folder: Path, date: Date, files: Run) -> Text {
  change_register(folder, date, (edit register) => {
    take_in(files.inventory, text => intake.read_inventory(edit register, text))
    take_in(files.moves, text => intake.read_moves(edit register, text))
    take_in(files.holds, text => intake.read_holds(edit register, text))
  })
}

// Returns what to print.
fn perform(options: Options) -> Text {
  folder: Path = if options.register is some(named) { named.path() } else { "legal-holds" }
  date = options.today else time.date(Clock.now())
  match options.command {
    :init => {
      storage.create(folder)
      "Started an empty register.\n"
    }
    :run(files) => run(folder, date, files)
  }
}

fn report_failure(failure: Failure) -> u8 {
  (code, message): (u8, Text) = match failure {
    :refused(message) => (1, message)
    :read_failed(message) => (2, message)
    :write_failed(message) => (3, message)
  }

  io.report(code, "holds: {system.unquoted_line(message)}")
}

fn main() -> u8 {
  options = cli.read<Options>("holds") catch e { return cli.report(e) }
  print(perform(options)) catch e {
    return match e {
      Failure(failure) => report_failure(failure)
      storage.Problem(problem) => report_failure(storage_failure(problem))
    }
  }

  0
}
