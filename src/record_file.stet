// Keeps the best times and their ghosts between runs. The times also say how far the roots have
// grown.
import io
import json
import settings
import ./records { Records }

// Another copy of the game only holds the file for as long as one save takes.
const wait_for_turn = 2s

fn folder() -> Path {
  settings.path("XDG_STATE_HOME/buckled-plaza")
    else settings.path("HOME/.local/state/buckled-plaza")
    else fail settings.invalid("HOME", "it isn't set")
}

pub fn path() -> Path { "{folder()}/records.json" }

pub fn load() -> Records {
  bytes = io.read(path()) catch io.Error { reason: :missing, .. } { return Records.new() }
  json.decode_saved<Records>(bytes)
}

// Adds these times to those in the file, which another copy of the game may have changed.
pub fn save(ours: Records) { update(saved => combined(ours, saved)) }

// `found` is what the file held just before the attempt, or no times if it couldn't be read.
// `failure` says why our times aren't all in it, and is none if they are.
pub data Attempt { found: Records, failure: Text? = none }

// Reads the file, and saves whichever of these times it lacks.
pub fn read_and_save(ours: Records) -> Attempt {
  // The file may have been replaced or deleted, so only reading it can say what it lacks.
  before = load() catch e { return unreadable("{e}") }
  if not ours.adds_to(before) { return Attempt { found: before } }

  // Another copy may get its turn first, so the times that count are those read in ours.
  var in_our_turn: Records? = none
  update(saved => {
    in_our_turn = saved
    combined(ours, saved)
  }) catch failure {
    // A save that got no turn looks again, since the file may have changed while it waited. One
    // that did mustn't, since it may have failed after writing, and would find our own times.
    found = in_our_turn else (load() catch e { return unreadable("{e}") })
    return Attempt { found, failure: if ours.adds_to(found) { "{failure}" } else { none } }
  }

  Attempt { found: in_our_turn else panic("an update reads the file") }
}

fn unreadable(take reason: Text) -> Attempt { Attempt { found: Records.new(), failure: reason } }

// Returns none if ours add nothing to those that are saved.
fn combined(ours: Records, saved: Records) -> Records? {
  if not ours.adds_to(saved) { return none }
  var all = copy ours
  all.merge(saved)
  all
}

// Takes a turn at the file, in which no other copy can save, and replaces its times with what
// `change` makes of them. If that's none, they stay as they are.
fn update(change: fn(Records) -> Records?) {
  io.make_private_folders(folder())
  io.update(path(), wait: wait_for_turn, contents => {
    saved = if contents is some(bytes) { json.decode_saved<Records>(bytes) } else { Records.new() }
    changed = change(saved)

    // Handing back the same bytes leaves the file as it is.
    if changed is none and contents is some(bytes) { return copy bytes }
    json.encode(changed else saved).into_bytes()
  })
}
