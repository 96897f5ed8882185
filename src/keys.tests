// What a terminal sends for the keys that tests press. Enter and Tab are just \r and \t.
pub const up = "\x1b[A"
pub const down = "\x1b[B"
pub const left = "\x1b[D"
pub const page_up = "\x1b[5~"
pub const page_down = "\x1b[6~"
pub const backspace = "\x7f"

pub const interrupt = "\x03"   // Ctrl-C
pub const delete = "\x04"      // Ctrl-D
pub const help = "\x07"        // Ctrl-G
pub const accept = "\x0b"      // Ctrl-K
pub const next_check = "\x0e"  // Ctrl-N
pub const insert = "\x0f"      // Ctrl-O
pub const quit = "\x11"        // Ctrl-Q
pub const redo = "\x12"        // Ctrl-R
pub const save = "\x13"        // Ctrl-S
pub const scorecard = "\x14"   // Ctrl-T
pub const clear_line = "\x15"  // Ctrl-U
pub const export = "\x18"      // Ctrl-X
pub const undo = "\x1a"        // Ctrl-Z

pub fn click(column: Size, row: Size) -> Text { "\x1b[<0;{column};{row}M\x1b[<0;{column};{row}m" }

pub fn paste(text: Str) -> Text { "\x1b[200~{text}\x1b[201~" }
