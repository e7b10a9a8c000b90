// The state of the game. This module knows nothing about the screen.
import ./plaza { Plaza }

pub type App { pub readonly plaza: Plaza }

pub fn App.new() -> App { App { plaza: Plaza.new() } }
