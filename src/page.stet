// Draws the scoreboard and the labeled paragraphs.
import unicode
import extra/term_ui as ui
import extra/tui { Run, Style, StyledRange }
import ./app { App }
import ./commentary { Commentary }
import ./delivery { Delivery }
import ./game { Game }
import ./innings { Batter, overs }
import ./names
import ./outcome
import ./scorecard

pub const muted = Style { dim: true }
pub const warning = Style { color: :yellow, bold: true }
const flagged_name = Style { color: :yellow, reverse: true }
const keyword = Style { color: :cyan }
const free_hit = Style { color: :magenta, bold: true }
const strong = Style { bold: true }

const number_width = 5
const mark_width = 7
const name_width = 11
const score_width = 6

// On a narrower screen, the labels leave out the striker and the score.
const wide_screen = 64

pub fn scoreboard(scored: Game) {
  current = scored.current.innings
  bar = Style { reverse: true }
  ui.row(gap: 3, padding: (1, 0), style: bar, () => {
    ui.label("{scored.batting().name} {current.score()}", style: Style { ..bar, bold: true })
    ui.label("{overs(current.legal_balls)} overs", style: bar)
    ui.label("Extras {current.extras.total()}", style: bar)
    earlier = scored.finished.map(turn => "{scored.teams[turn.side].name} {turn.innings.score()}")
    ui.label(earlier.join(", "), style: bar, align: :right, width: :fill)
  })

  ui.row(gap: 3, padding: (1, 0), () => {
    if scorecard.result_line(scored) is some(line) { return ui.text(line, style: strong) }
    if current.has_ended() {
      reason = if current.is_all_out() { "All out" } else { "The overs are up" }
      return ui.label("{reason}. Type Innings: to start the next.", style: keyword)
    }

    ui.label("On strike: {batter_line(current.batters[current.striker])}", style: strong)
    ui.label(batter_line(current.batters[current.non_striker]))
  })

  ui.row(gap: 3, padding: (1, 0), () => {
    ui.label("Bowling:   {scorecard.bowler_line(current, current.bowling.bowler)}")
    var marks = List<Run>()
    if not scored.over.is_empty() {
      marks.push(Run {
        text: if scored.is_between_overs() { "Last over" } else { "This over" },
        style: muted,
      })
    }

    for ball in scored.over {
      marks.push(Run { text: " {ball.mark()}", style: ball_style(ball) })
    }

    ui.styled_text(marks, wraps: false, width: :fill)
  })

  if scored.limit is not none { ui.row(gap: 3, padding: (1, 0), () => limited_overs(scored)) }
}

fn limited_overs(scored: Game) {
  if scored.chase() is some(chase) {
    ui.label("Target {chase.target}")
    if chase.result() is none {
      ui.label(chase.need(), style: strong)
      ui.label("Required rate {chase.required_rate()}")
    }
  } else if scored.current.innings.limit is some(limit) {
    ui.label("Limit {limit.with_noun("over", "overs")}")
  }

  if scored.is_free_hit() { ui.label("Free hit", style: free_hit) }
}

fn batter_line(batter: Batter) -> Text { "{batter.name} {batter.runs} ({batter.balls})" }

fn ball_style(ball: Delivery) -> Style {
  if ball.wicket is not none { return Style { color: :red, bold: true } }
  if not ball.is_legal() or ball.source is not :bat { return Style { color: :magenta, bold: true } }
  if ball.runs is 4 | 6 { Style { color: :green, bold: true } } else { strong }
}

// Draws one paragraph, with its label on the left, and any remarks and warnings below it.
pub fn paragraph(app: App, index: Size, columns: Size, rows: Size) {
  is_draft = index == app.position
  label = label_runs(app, index, is_wide: columns >= wide_screen)
  indent = tui.row_width(label)
  width = max(columns - indent - 1, 1)
  notes = tui.wrap(note_runs(app.shown, index), width)
  styles = prose_styles(app.shown, index)

  // The draft scrolls within itself if it's taller than the screen.
  (prose, (cursor_column, cursor_row)) = if is_draft {
    app.draft.visible_rows(width, max(rows - notes.size, 1), styles)
  } else {
    (tui.wrap(tui.styled_runs(app.shown.paragraphs[index].text, styles), width), (0, 0))
  }

  lines = prose + notes
  ui.canvas(height: :fixed(max(lines.size, 1)), (edit frame) => {
    frame.put_row(0, 0, label)
    for row, line in lines {
      frame.put(
        indent - 2,
        row,
        if is_draft { "┃" } else { "│" },
        if is_draft { keyword } else { muted },
      )
      frame.put_row(indent, row, line)
    }

    if is_draft { frame.cursor = (indent + cursor_column, cursor_row) }
  })
}

fn label_runs(app: App, index: Size, is_wide: Bool) -> List<Run> {
  scored = app.shown.game
  label = scored.labels[index]
  var number = "", mark = Run { text: "", style: muted }, striker = "", score = ""
  match label.reading {
    :delivery(ball_number, ball, total) => {
      (number, mark) = (ball_number, Run { text: ball.mark(), style: ball_style(ball) })
      (striker, score) = (short_name(label.crease.striker, scored), total)
    }
    :prose if app.shown.paragraphs[index].text.is_empty() => if label.next_ball is some(next) {
      (number, striker) = (next, short_name(label.crease.striker, scored))
    }
    :prose => mark.text = "note"
    :instruction(_) => mark = Run { text: "set", style: keyword }
    :ignored => mark = Run { text: "?", style: warning }
  }

  plain = if label.reading is :delivery(..) { Style {} } else { muted }
  var runs: List<Run> = [
    Run { text: if app.shown.needs_check(index) { "!" } else { " " }, style: warning },
    Run { text: "{number.pad_start(number_width)} ", style: plain },
    Run { ..mark, text: unicode.pad_end(mark.text, mark_width) },
  ]
  if is_wide {
    runs.push(Run { text: unicode.fit(striker, name_width), style: plain })
    runs.push(Run { text: "{score.pad_start(score_width)} ", style: muted })
  }

  runs + [Run { text: "  " }]
}

// The surname, with an initial if a teammate shares it. It's the whole name if they share the
// initial too, and for a name such as "Batter 3".
fn short_name(name: Str, scored: Game) -> Text {
  surname = names.surname(name)
  if not surname.chars.any(char => unicode.is_letter(char)) { return name }
  namesakes = scored.teams
    .filter(team => team.players.any(player => player == name))
    .flat_map(
      team => team.players.filter(player => player != name and names.surname(player) == surname)
    )
  if namesakes.is_empty() { return surname }

  initial = unicode.first_graphemes(name, 1)
  if namesakes.any(player => player.starts_with(initial)) { name } else { "{initial} {surname}" }
}

fn prose_styles(written: Commentary, index: Size) -> List<StyledRange> {
  label = written.game.labels[index]
  style = match label.reading {
    :delivery(_, ball, _) => ball_style(ball)
    :instruction(_) => keyword
    :prose | :ignored => muted
  }

  var ranges: List<StyledRange> = [StyledRange { start: 0, end: label.head_size, style }]
  if label.name_in_head is some(name) {
    ranges.push(StyledRange { start: name.start, end: name.end, style: Style {} })
  }

  if written.flags[index] is some(flag) {
    for name in flag.names {
      ranges.push(StyledRange { start: name.start, end: name.end, style: flagged_name })
    }
  }

  ranges
}

fn note_runs(written: Commentary, index: Size) -> List<Run> {
  label = written.game.labels[index]
  var runs = written.warnings(index).map(text => Run { text: "{text}\n", style: warning })
  is_ball = label.reading is :delivery(..) or written.paragraphs[index].text.is_empty()
  if label.is_free_hit and is_ball { runs.insert(0, Run { text: "Free hit\n", style: free_hit }) }
  if label.stated is some(stated)
      and outcome.advice(written.paragraphs[index].text, stated) is some(line) {
    runs.push(Run { text: "{line}\n", style: muted })
  }

  if label.reading is :instruction(effect) { runs.push(Run { text: "{effect}\n", style: muted }) }
  runs + label.remarks.map(text => Run { text: "{text}\n", style: keyword })
}
