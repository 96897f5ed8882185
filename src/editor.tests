// The editor, for other tests to type into and read back.
import extra/term_ui as ui
import extra/tui { Event, Frame }
import ./app { App }
import ./commentary { Commentary }
import ./keys
import ./matches
import ./samples { england_australia, starc_bowling }
import ./scorecard
import ./view

// What Ctrl-N says when there's nothing to go to.
pub const all_clear = "Nothing needs checking."

// Runs the view with no terminal. `frame` is what it drew last.
pub type Desk { state: view.State, session: ui.Session, pub readonly frame: Frame }

// The usual screen is tall enough to show most tests' matches whole.
pub fn Desk.new(take opened: Commentary, size: (Int, Int) = (80, 70)) -> Desk {
  var desk = Desk {
    state: view.State { app: App.new(opened) },
    session: ui.Session.new(size, view.theme),
    frame: Frame.new((0, 0)),
  }

  desk.draw()
  desk
}

// A saved match between England and Australia. Here and below, paragraphs are divided by bars.
pub fn with_sheets(paragraphs: Str) -> Desk {
  Desk(samples.written("{england_australia}|{paragraphs}"))
}

// A new match, with no team sheets but those in `paragraphs`.
pub fn typed(paragraphs: Str) -> Desk {
  var desk = Desk(Commentary.new([]))
  desk.write(paragraphs)
  desk
}

// A new match, on a terminal of the usual size.
pub fn after_keys(pressed: Str, size: (Int, Int) = (80, 24)) -> Desk {
  var desk = Desk(Commentary.new([]), size)
  desk.press(pressed)
  desk
}

// Starc is bowling to Crawley, on a screen that's large enough for no message to wrap.
pub fn with_starc_on(pressed: Str) -> Desk {
  after_keys(keys_for(starc_bowling) + pressed, (200, 50))
}

fn keys_for(paragraphs: Str) -> Text { paragraphs.replace("|", "\r") + "\r" }

fn Desk.draw(edit self) {
  edit state = @state
  @frame =
    @session.render((edit provider) => with ui.View = edit provider { view.show(edit state) })
}

pub fn Desk.press(edit self, pressed: Str) {
  @session.send_keys(pressed)
  @draw()
}

pub fn Desk.send(edit self, event: Event) {
  @session.send_event(event)
  @draw()
}

pub fn Desk.write(edit self, paragraphs: Str) { @press(keys_for(paragraphs)) }

pub fn Desk.go_up_to(edit self, at: Size) { @press(keys.up.repeat(@state.app.position - at)) }

// Corrects the first paragraph that says `was`, and goes to the end.
pub fn Desk.change(edit self, was: Str, now: Str) {
  at = @written().paragraphs.find_where(each => each.text == was) else panic("there's no {was}")
  @go_up_to(at)
  @press("{keys.clear_line}{now}\r")
}

pub fn Desk.app(self) -> App { @state.app }

pub fn Desk.written(self) -> Frozen<Commentary> { @state.app.written() }

pub fn Desk.screen(self) -> Text { @frame.text() }

pub fn Desk.expect_screen(self, expected: [Str]) {
  screen = @screen()
  for text in expected { expect screen.contains(text) }
}

// What's above the line.
pub fn Desk.top(self) -> Text { @screen().cut_text("───").0 }

pub fn Desk.expect_top(self, expected: [Str]) {
  top = @top()
  for text in expected { expect top.contains(text) }
}

pub fn Desk.card(self) -> List<Text> { matches.rows(scorecard.text(@written().game)) }

// The paragraphs that need checking, with the number of any that's a delivery.
pub fn Desk.marked(self) -> List<Text> {
  written = @written()
  var found = List<Text>()
  for at, paragraph in written.paragraphs {
    if not written.needs_check(at) { continue }
    found.push(match written.game.labels[at].reading {
      :delivery(number, _, _) => "{number} {paragraph.text}"
      else => paragraph.text
    })
  }

  found
}

pub fn Desk.last_remarks(self) -> List<Text> {
  @written().game.labels.last()?.remarks else panic("there's a paragraph")
}

// After `before`, the instruction is marked for that reason, and changes nothing.
pub fn expect_refused(before: Desk, instruction: Str, reason: Str) {
  var after = copy before
  after.write(instruction)
  expect after.marked() == before.marked() + [copy instruction]
  expect after.written().game.labels.last()?.problem is some(problem) and problem.contains(reason)
  expect after.top() == before.top() and after.card() == before.card()
  expect after.written().game.limit == before.written().game.limit
}

// This and `retype` are for tests that need no screen.
pub fn type_text(edit app: App, text: Str) {
  for char in text.chars { _ = app.edit_draft(:key(:char(char), :plain)) }
}

// Leaves the cursor in that paragraph.
pub fn retype(edit app: App, at: Size, text: Str) {
  app.go_to(at)
  _ = app.edit_draft(:key(:char('u'), :ctrl))
  type_text(edit app, text)
}
