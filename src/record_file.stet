// Keeps the best times and their ghosts between runs. The times also say how far the roots have
// grown.
import io
import json
import settings
import ./records { Records }

// Another copy of the game only holds the file for as long as one save takes.
const wait_for_turn = 2s

fn folder() -> Path {
  settings.path("XDG_STATE_HOME/buckled-plaza")
    else settings.path("HOME/.local/state/buckled-plaza")
    else fail settings.invalid("HOME", "it isn't set")
}

pub fn path() -> Path { "{folder()}/records.json" }

pub fn load() -> Records {
  bytes = io.read(path()) catch io.Error { reason: :missing, .. } { return Records.new() }
  json.decode_saved<Records>(bytes)
}

// Adds these times to those in the file, which another copy of the game may have changed.
pub fn save(ours: Records) {
  var found: Records? = none
  save_and_read(ours, edit found)
}

// Also sets `found` to the times that were there before. No other copy can save in between. If the
// save fails after reading them, they're still set.
pub fn save_and_read(ours: Records, edit found: Records?) {
  io.make_private_folders(folder())
  io.update(path(), wait: wait_for_turn, contents => {
    saved = if contents is some(bytes) { json.decode_saved<Records>(bytes) } else { Records.new() }
    found = saved

    // Handing back the same bytes leaves the file as it is.
    if contents is some(bytes) and not ours.adds_to(saved) { return copy bytes }
    var all = copy ours
    all.merge(saved)
    json.encode(all).into_bytes()
  })
}
