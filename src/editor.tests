// The editor with England and Australia in it, for other tests to type into and read back.
import extra/term_ui as ui
import ./app { App }
import ./commentary { Commentary }
import ./keys
import ./matches
import ./samples { england_australia }
import ./scorecard
import ./view

pub type Desk { state: view.State }

// The paragraphs are divided by bars.
pub fn unlimited(paragraphs: Str) -> Desk {
  with_match(samples.written("{england_australia}|{paragraphs}"))
}

pub fn with_match(take opened: Commentary) -> Desk {
  Desk { state: view.State { app: App.new(opened) } }
}

// A new match, with no team sheets but those in `paragraphs`.
pub fn typed(paragraphs: Str) -> Desk {
  var desk = with_match(Commentary.new([]))
  desk.write(paragraphs)
  desk
}

// Returns the screen, which is 80 columns wide.
pub fn Desk.press(edit self, pressed: Str) -> Text {
  var session = ui.Session.new((80, 70), view.theme)
  edit state = @state
  _ = session.render((edit provider) => with ui.View = edit provider { view.show(edit state) })
  session.send_keys(pressed)
  session.render((edit provider) => with ui.View = edit provider { view.show(edit state) }).text()
}

pub fn Desk.write(edit self, paragraphs: Str) { _ = @press(paragraphs.replace("|", "\r") + "\r") }

// Retypes the first paragraph that says `was`.
pub fn Desk.change(edit self, was: Str, now: Str) {
  at = @written().paragraphs.find_where(each => each.text == was) else panic("there's no {was}")
  _ = @press(keys.up.repeat(@state.app.position - at) + "{keys.clear_line}{now}\r")
}

pub fn Desk.written(self) -> Frozen<Commentary> { @state.app.written() }

pub fn Desk.screen(self) -> Text {
  var shown = copy self
  shown.press("")
}

// What's above the line.
pub fn Desk.top(self) -> Text { @screen().cut_text("───").0 }

pub fn Desk.expect_top(self, expected: [Str]) {
  top = @top()
  for text in expected { expect top.contains(text) }
}

pub fn Desk.card(self) -> List<Text> { matches.rows(scorecard.text(@written().game)) }

// The paragraphs that need checking, with the number of any that's a delivery.
pub fn Desk.marked(self) -> List<Text> {
  written = @written()
  var found = List<Text>()
  for at, paragraph in written.paragraphs {
    if not written.needs_check(at) { continue }
    found.push(match written.game.labels[at].reading {
      :delivery(number, _, _) => "{number} {paragraph.text}"
      else => paragraph.text
    })
  }

  found
}

pub fn Desk.last_remarks(self) -> List<Text> {
  @written().game.labels.last()?.remarks else panic("there's a paragraph")
}

// After `before`, the instruction is marked for that reason, and changes nothing.
pub fn expect_refused(before: Desk, instruction: Str, reason: Str) {
  var after = copy before
  after.write(instruction)
  expect after.marked() == before.marked() + [copy instruction]
  expect after.written().game.labels.last()?.problem is some(problem) and problem.contains(reason)
  expect after.top() == before.top() and after.card() == before.card()
  expect after.written().game.limit == before.written().game.limit
}
