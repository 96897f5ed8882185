// What the screen shows, and what each key does.
import extra/term_ui as ui
import extra/tui { Event, Run, Style }
import ./app { App }
import ./page
import ./scorecard

const help: [u8] = embed "help.txt"
const paragraphs_per_page = 12

// The cursor shows which paragraph is selected.
pub const theme = ui.Theme { selection: Style {}, inactive_selection: Style {} }

pub type Screen = commentary | scorecard | help

// `notice` is shown until the next key, and `alarm` until whoever set it clears it.
pub data State { app: App, screen: Screen = :commentary, notice: Text = "", alarm: Text = "" }

pub fn show(edit state: State) {
  ui.intercept_keys(event => handle(edit state, event))
  page.scoreboard(state.app.shown.game)
  ui.separator()
  match state.screen {
    :commentary => paragraphs(edit state.app)
    :scorecard => text_page("scorecard", scorecard.text(state.app.shown.game))
    :help => text_page("help", help.utf8_lossy())
  }

  ui.column(padding: (1, 0), () => {
    if not state.alarm.is_empty() {
      ui.text(state.alarm, style: Style { color: :red, bold: true })
    }

    ui.styled_text([status(state)], wraps: false)
    ui.label(key_hints(state.screen), style: page.muted)
  })
}

fn paragraphs(edit app: App) {
  claim app.has_only_moved(old app)

  ui.with_size((columns, rows) => {
    // The list's last column is for its scrollbar.
    clicked = ui.list("paragraphs", app.shown.paragraphs.size, app.position, index => {
      page.paragraph(app, index, max(columns - 1, 0), rows)
    })

    app.go_to(clicked)
  })
}

fn text_page(name: Str, text: Str) {
  lines = text.lines()
  ui.column(padding: (1, 0), () => ui.scroll_list(name, lines.size, index => ui.text(lines[index])))
}

fn status(state: State) -> Run {
  app = state.app
  if not state.notice.is_empty() {
    return Run { text: state.notice, style: Style { bold: true } }
  }

  if state.screen is not :commentary { return Run { text: " " } }

  offer = app.completions()
  if offer.start < app.draft.before_cursor.size and not offer.choices.is_empty() {
    return Run { text: "Tab: {offer.choices.join(" · ")}", style: Style { color: :cyan } }
  }

  checks = app.shown.check_count()
  if app.shown.flags[app.position] is not none {
    Run { text: "Fix the name, or press Ctrl-K to keep it as written.", style: page.warning }
  } else if checks > 0 {
    Run {
      text: "{checks.with_noun("paragraph", "paragraphs")} to check. Ctrl-N goes to the next.",
      style: page.warning,
    }
  } else if app.shown.game.players().is_empty() {
    Run { text: "Name the players with a paragraph like  Team: Kent: Ann Abel, Bea Bell" }
  } else if app.draft.text().is_empty() {
    Run {
      text: "Start with an outcome, such as dot, single, four, wide or bowled.",
      style: page.muted,
    }
  } else {
    Run { text: " " }
  }
}

table key_hints(screen: Screen) -> Str {
  :commentary => "↑↓ correct  Tab name  ^Z undo  ^T scorecard  ^X export  ^G help  ^Q quit"
  else        => "↑↓ scroll  Esc back  ^X export  ^Q quit"
}

// Returns false for a key that's meant for a scrolling page, or for main.
fn handle(edit state: State, event: Event) -> Bool {
  claim identical(state.app, old state.app) or is_allowed(event, old state.app, state.app)

  state.notice.clear()
  match event {
    :key(:char('q'), :ctrl) => ui.quit()
    :key(:char('t'), :ctrl) => toggle(edit state.screen, :scorecard)
    :key(:char('g'), :ctrl) | :key(:function(1), _) => toggle(edit state.screen, :help)
    _ if state.screen is :commentary => return handle_editing(edit state, event)
    :key(:escape | :enter, _) => state.screen = :commentary

    // A ball can come while the scorecard is up, so typing goes back to the commentary. So do undo
    // and redo, and a Ctrl-Z that wasn't taken would suspend the program.
    :key(:char(_), :plain) | :key(:char('z' | 'r'), :ctrl) | :paste(_) => {
      state.screen = :commentary
      return handle_editing(edit state, event)
    }
    else => return false
  }

  true
}

fn toggle(edit screen: Screen, wanted: Screen) {
  screen = if screen == wanted { :commentary } else { wanted }
}

fn handle_editing(edit state: State, event: Event) -> Bool {
  claim identical(state.app, old state.app) or is_allowed(event, old state.app, state.app)

  edit app = state.app
  match event {
    :key(:enter, _) | :key(:char('j'), :ctrl) => app.go_to_end()
    :key(:escape, _) => app.cancel()
    :key(:up, _) => app.go_to(max(app.position - 1, 0))
    :key(:down, _) => app.go_to(app.position + 1)
    :key(:page_up, _) => app.go_to(max(app.position - paragraphs_per_page, 0))
    :key(:page_down, _) => app.go_to(app.position + paragraphs_per_page)
    :key(:char('o'), :ctrl) => app.insert_above()
    :key(:char('d'), :ctrl) => app.delete_paragraph()
    :key(:tab, _) => if not app.complete() { state.notice = "No player's name starts like that." }
    :key(:char('n'), :ctrl) => if not app.go_to_next_check() {
      state.notice = "Nothing needs checking."
    }
    :key(:char('k'), :ctrl) => if not app.accept_flag() {
      state.notice = "This paragraph's prose isn't flagged."
    }
    :key(:char('z'), :ctrl) => if not app.undo() { state.notice = "There's nothing to undo." }
    :key(:char('r'), :ctrl) => if not app.redo() { state.notice = "There's nothing to redo." }
    :paste(text) => app.paste(text)
    else => return app.edit_draft(event)
  }

  true
}

// What each key may do to the commentary. Any that isn't listed can only change the draft.
spec fn is_allowed(event: Event, before: App, after: App) -> Bool {
  match event {
    :key(:enter | :up | :down | :page_up | :page_down, _) | :key(:char('j' | 'n' | 'o'), :ctrl) =>
      after.has_only_moved(before)
    :key(:escape, _) => after.holds(before.history.kept.value)
    :key(:char('d'), :ctrl) => after.has_deleted(before)
    :key(:char('k'), :ctrl) => after.has_accepted(before)
    :key(:char('z'), :ctrl) => after.has_undone(before)
    :key(:char('r'), :ctrl) => after.has_redone(before)
    :paste(_) => after.has_pasted(before)
    else => after.has_only_typed(before)
  }
}
