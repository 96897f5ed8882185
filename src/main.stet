// commentary FILE
//
// Runs the editor on the terminal, and does its saving and exporting.
import cli
import io
import json
import printf
import screen_io { ScreenIo }
import terminal
import extra/term_ui as ui
import ./app { App }
import ./commentary { Commentary }
import ./export
import ./file { File }
import ./view

// Edits the cricket commentary in FILE, and keeps the score.
data Options {
  file: cli.File,
  out: cli.File?,  // where Ctrl-X exports to (default: NAME-export.txt in this folder)
  print: Bool,     // print the commentary and its scorecard, and don't edit it
}

Options is cli.Cli { file as "FILE", out as "-o --out OUT" }

const save_interval = 1s

// How long the program has to finish after a signal such as SIGTERM.
const time_to_stop = 5s

type Failure { message: LogLine }

type Session {
  screen: view.State,
  file: File,
  // The app's revision that the file holds.
  saved_revision: Size,
  // Whether the screen says that another program has changed the file.
  has_conflict: Bool = false,
}

fn Session.is_saved(self) -> Bool { @screen.app.revision == @saved_revision }

// Play doesn't stop for a full disk, so editing goes on after a failure. Returns true if it saved.
fn Session.save_or_warn(edit self, overwrites: Bool = false) -> Bool {
  @has_conflict = false
  @file.save(@screen.app.written(), overwrites) catch e {
    @has_conflict = e is file.Changed(_)
    @screen.alarm = "Not saved: {e}.{if @has_conflict { " Ctrl-S saves over it." } else { "" }}"
    return false
  }

  @saved_revision = @screen.app.revision
  @screen.alarm.clear()
  true
}

fn Session.save_at_exit(edit self) {
  written = @screen.app.written()
  is_unstarted = @screen.app.revision == 0 and written.paragraphs.is_empty()
  if is_unstarted or (@is_saved() and @file.is_intact()) { return }
  @file.save(written) catch e {
    print_export(written)
    fail Failure { message: "can't save the commentary, so it's printed above: {e}" }
  }
}

// Returns what to tell the user.
fn export_to(out: Path, source: Path, written: Commentary) -> Text {
  {
    // Only `is_within` can tell before the file's first save.
    if io.is_same_file(out, source) or io.is_within(out, source) {
      return "Not exported, since that's the commentary's own file."
    }

    io.save(out, export.text(written))
  } catch e {
    return "Not exported: {e}"
  }

  checks = written.check_count()
  remark = if checks == 0 { "" } else { ", with {checks} still to check" }
  "Exported to {out.display()}{remark}"
}

fn show(edit session: Session, source: Path, out: Path) {
  view.show(edit session.screen)
  if ui.every("save", save_interval) and not session.is_saved() { _ = session.save_or_warn() }
  if ui.is_pressed(:char('s'), mods: :ctrl)
      and session.save_or_warn(overwrites: session.has_conflict) {
    session.screen.notice = "Saved."
  }

  if ui.is_pressed(:char('x'), mods: :ctrl) {
    session.screen.notice = export_to(out, source, session.screen.app.written())
  }
}

fn edit_on_screen(edit session: Session, source: Path, out: Path) -> ui.Ending {
  (ending, received) = terminal.full_screen(time_to_stop, screen => with ScreenIo = screen.io() {
    ui.run(edit session, ui.Options { theme: view.theme }, (edit draft, edit provider) => {
      with ui.View = edit provider { show(edit draft, source, out) }
    })
  })

  // If a signal stopped the program, it exits by that signal once main has returned.
  if received is some(signal) { Signals.exit_with_signal(signal) }
  ending
}

fn print_export(written: Commentary) {
  for line in export.text(written).lines() { Console.print(printf.replace_control_chars(line)) }
}

fn export_path(options: Options) -> Path {
  if options.out is some(out) { return out.path() }
  name = options.file.text().split('/').last() else panic("splitting gives at least one part")
  "./{name.trim_suffix(".json")}-export.txt"
}

fn run(options: Options) -> u8 {
  source = options.file.path()
  (opened, written) = file.open(source) catch e {
    fail Failure {
      message: match e {
        io.Error(reason) => "can't read {reason}"
        json.Error(reason) => "that file isn't a saved commentary: {reason}"
      },
    }
  }

  if options.print {
    if not opened.exists() { fail Failure { message: "there's no file {options.file}" } }
    print_export(written)
    return 0
  }

  app = App.new(written)
  var session = Session { saved_revision: app.revision, screen: view.State { app }, file: opened }
  ending = edit_on_screen(edit session, source, export_path(options)) catch e {
    session.save_at_exit()
    fail Failure { message: "can't use the terminal: {e}" }
  }

  session.save_at_exit()
  match ending {
    :quit => 0
    :interrupted => 130  // as a shell reports Ctrl-C
  }
}

fn main() -> u8 {
  options = cli.read<Options>("commentary") catch e { return cli.report(e) }
  run(options) catch failure { io.report(1, "commentary: {failure.message}") }
}
