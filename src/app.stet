// The state of the editor. This module knows nothing about the screen.
import ./innings { Innings }

pub type App { pub readonly innings: Innings }

pub fn App.new() -> App { App { innings: Innings.new([]) } }
