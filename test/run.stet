// Types into the built program, PROGRAM, on a terminal of its own: a short session, a match as
// long as five full days of a Test, another with late sheets, another with penalties, and the
// longest limited-overs match.
import exec
import io
import net
import settings
import tasks
import extra/tui

const sheets = "Team: Kent: Ann Abel, Bea Bell\rTeam: Essex: Zoe Zane, Yas York\r"
const up = "\x1b[A"
const down = "\x1b[B"
const page_up = "\x1b[5~"
const clear_line = "\x15"
const export_key = "\x18"
const quit = "\x11"

fn paste(text: Str) -> Text { "\x1b[200~{text}\x1b[201~" }

// Starts the editor, types each step's keys and waits for its text to show, and then quits.
fn edit_match(steps: [(Str, Str)]) {
  program = settings.program("PROGRAM") else panic("PROGRAM isn't set")
  options = exec.Start {
    input: :terminal,
    output: :terminal,
    rows: 24,
    columns: 80,
    input_permit: exec.any_input(),
  }

  :started(child) = exec.start("{program} match.json", options) else panic("it didn't start")
  terminal = Exec.stream(child, :input) else panic("it has no terminal")
  var screen = tui.Pane.new(80, 24, 0)
  wait_for(terminal, edit screen, "overs")
  for (keys, expected) in steps {
    terminal.add(keys.bytes)
    wait_for(terminal, edit screen, expected)
  }

  // Read to the end, since it can't end while the terminal's buffer is full.
  terminal.add(quit.bytes)
  while tasks.limit_waits(10s, () => terminal.next()) is not none {}
  if not exec.wait_for_end(child) is :exited(0) { panic("it didn't end cleanly") }
}

// Plays the program's output on `screen`, which is a terminal emulator, until that shows `text`.
fn wait_for(terminal: net.Conn, edit screen: tui.Pane, text: Str) {
  while not screen.frame(0).text().contains(text) {
    output = tasks.limit_waits(30s, () => terminal.next()) catch _ { none }
    _ = screen.push(output else panic("it didn't show {text}, but {screen.frame(0).text()}"))
  }
}

fn main() {
  edit_match([
    ("{sheets}two\rfour, ab\t drives\r", "Kent 6/0"),
    ("{up}{up}{clear_line}three", "Written with Ann Abel on strike"),
  ])

  // The flag is still there in a new session. Then 450 overs are pasted in, and the first ball's
  // correction is taken back, which changes who faced every one of them. Each Bowler: comes two
  // balls into an over, so the first at each end is marked, and the rest change nothing.
  over = "two, and Abel works it away past the diving man at square leg\r".repeat(6)
  day = "Bowler: Zane\r{over}Bowler: York\r{over}".repeat(225)
  edit_match([
    ("", "1 paragraph to check"),
    (paste(day), "Kent 5407/0   450.2 overs"),
    (page_up.repeat(270), "┃ Team: Kent"),
    ("{down}{down}{clear_line}two", "1,352 paragraphs to check"),
    (export_key, "Exported"),
  ])
  exported = io.read_text("match-export.txt")
  if not exported.contains("Kent 5406/0\n")
      or exported.count("[Check: Written with") != 1350
      or exported.count("[Check: The over has had 2 balls") != 2 {
    panic("the export is wrong")
  }

  // The first ball of 450 overs is corrected, and the sheets only come in the next session.
  io.remove("match.json")
  edit_match([
    ("dot\r{paste(over.repeat(450))}", "Team 1 5400/0"),
    (page_up.repeat(230), "┃ dot"),
    ("{clear_line}single\r", "Team 1 5401/0"),
  ])
  edit_match([(sheets, "1,350 paragraphs to check")])

  // Essex are given a penalty in each of 450 overs in the field, and then one goes to Kent instead.
  penalized = "{over}Penalty: 5 to the fielding side\r".repeat(450)
  io.remove("match.json")
  edit_match([
    ("{sheets}{paste(penalized)}", "Kent 5400/0   450.0 overs"),
    ("Innings:\r", "Essex 2250/0   0.0 overs"),
    ("{up}{up}{clear_line}Penalty: 5 to Kent\r", "Essex 2245/0   0.0 overs"),
    ("", "Kent 5405/0"),
  ])

  // Essex win from the last ball of 99 overs, until Kent's first is corrected from two to four.
  innings = over.repeat(99)
  io.remove("match.json")
  edit_match([
    ("{sheets}Overs: 99\r{paste(innings)}", "The overs are up"),
    ("Innings:\r", "Target 1189   Need 1189 from 594 balls   Required rate 12.01"),
    (paste(innings), "Match tied"),
    ("{up}{clear_line}three\r", "Essex won by 10 wickets"),
    (page_up.repeat(100), "┃ Team: Kent"),
    ("{down}{down}{down}{clear_line}four", "Kent won by 1 run"),
    (export_key, "Exported"),
  ])
  if not io.read_text("match-export.txt")
      .contains("-- Kent won by 1 run --\n\nSCORECARD\n\nKent won by 1 run\n") {
    panic("the limited match's export is wrong")
  }
}
