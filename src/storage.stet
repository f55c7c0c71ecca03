// The register's folder, which has one file. Each save replaces that file whole.
import io
import json
import ./register { Register }

pub type Problem = missing | exists | unreadable(Text) | not_saved(Text)

// A register is only ever started on purpose. One that began by accident, in the wrong folder,
// wouldn't know of the other holds, and could release what they cover.
pub fn create(folder: Path) {
  io.make_folders(folder) catch e { fail Problem.not_saved("{e}") }
  io.save_new("{folder}/register.json", json.encode(Register.new())) catch e {
    fail if e.reason is :exists { Problem.exists } else { Problem.not_saved("{e}") }
  }
}

fn read_problem(error: io.Error) -> Problem {
  if error.reason is :missing { :missing } else { :unreadable("{error}") }
}

// Waits for other runs to finish. Hold the result from before `load` until after `save`.
pub fn lock(folder: Path) -> io.Lock {
  io.lock("{folder}/") catch e { fail read_problem(e) }
}

pub fn load(folder: Path) -> Register {
  // Whatever is in the file, loading it makes no preserved day free.
  claim if succeeds { result.is_settled() }

  saved = io.read("{folder}/register.json") catch e { fail read_problem(e) }
  var register = json.decode_saved<Register>(saved) catch e { fail Problem.unreadable("{e}") }
  register.spellings.add_missing_keys()
  if not register.is_intact() {
    fail Problem.unreadable("it contradicts itself, so restore it from a backup")
  }

  register
}

// For a command that shows the register and saves nothing. A save that failed, was killed or is
// still going may have replaced the file in a way that a power cut would undo.
pub fn load_durably(folder: Path) -> Register {
  claim if succeeds {
    after load(_) returned _ { io.sync_parent returned _ }
  }

  register = load(folder)
  io.sync_parent("{folder}/register.json") catch e { fail read_problem(e) }
  register
}

pub fn save(folder: Path, register: Register) {
  proved require register.is_settled()
  claim if succeeds { io.save returned _ }

  io.save("{folder}/register.json", json.encode(register)) catch e { fail Problem.not_saved("{e}") }
}
