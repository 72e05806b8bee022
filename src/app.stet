// The state of the game. This module knows nothing about the terminal.
import ./site { Site }

pub type App { pub readonly site: Site }

pub fn App.new() -> App { App { site: :flats } }
