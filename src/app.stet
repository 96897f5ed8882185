// The state of the editor. This module knows nothing about the screen.
//
// The cursor is always in one paragraph, the draft. The match is reworked at every key, but always
// from the commentary as it was before the draft, so a half-typed correction leaves no flags
// behind.
import unicode
import extra/tui { Editor, Event }
import ./commentary { Commentary, Paragraph }
import ./names { Completions }

// Putting `paragraphs` in place of the `count` from `at` takes back an edit that was at `position`.
data Reversal { at: Size, count: Size, paragraphs: List<Paragraph>, position: Size }

pub type App {
  kept: Frozen<Commentary>,
  // This is `kept` with the draft at `position`, even if the draft is blank.
  pub readonly shown: Frozen<Commentary>,
  pub readonly position: Size = 0,
  // Whether the draft is a new paragraph, and not an edit of the one that `kept` has there.
  is_new: Bool = true,
  pub readonly draft: Editor = Editor.new([]),
  undo_steps: List<Frozen<Reversal>> = [],
  redo_steps: List<Frozen<Reversal>> = [],
  // While Tab is being pressed, the choices, with the next one first.
  cycle: Completions? = none,
  // This goes up whenever `written` may have changed.
  pub readonly revision: Size = 0,
}

pub fn App.new(take opened: Commentary) -> App {
  kept = Frozen.of(opened)
  var app = App { kept, shown: kept }
  app.open(kept.paragraphs.size)
  app
}

// Everything that has been typed, including the draft.
pub fn App.written(self) -> Frozen<Commentary> {
  if not unicode.trim(@draft.text()).is_empty() { return @shown }
  if @is_new { @kept } else { Frozen.of(@kept.spliced(@position, 1, [])) }
}

// Starts a draft of this paragraph, or of a new last one if `position` is past the end.
fn App.open(edit self, position: Size) {
  paragraph = @kept.paragraphs.get(position) else return @open_new(@kept.paragraphs.size)
  (@position, @is_new, @cycle) = (position, false, none)
  @draft = Editor.with_text(paragraph.text, [])
  @shown = @kept
}

fn App.open_new(edit self, position: Size) {
  (@position, @is_new, @cycle) = (position, true, none)
  @draft = Editor.new([])
  @shown = Frozen.of(@kept.spliced(position, 0, [Paragraph { text: "" }]))
}

fn App.show_draft(edit self) {
  text = @draft.text()
  if text == @shown.paragraphs[@position].text { return }
  @shown = Frozen.of(
    if @is_new {
      @kept.spliced(@position, 0, [Paragraph { text }])
    } else {
      @kept.spliced(@position, 1, [Paragraph { ..@kept.paragraphs[@position], text }])
    }
  )
  @revision += 1
}

// Keeps the draft, or drops it if it's blank. Returns the position of the paragraph after it. The
// caller has to open another.
fn App.close(edit self) -> Size {
  following = @shown.paragraphs.size - @position - 1
  @keep(@written())
  @kept.paragraphs.size - following
}

// Makes one step for undo, if anything has changed.
fn App.keep(edit self, changed: Frozen<Commentary>) {
  if changed.paragraphs == @kept.paragraphs { return }
  @undo_steps.push(@replace_kept(changed, @position))
  @redo_steps.clear()
}

fn App.replace_kept(edit self, changed: Frozen<Commentary>, position: Size) -> Frozen<Reversal> {
  before = replace(edit @kept, changed)
  @revision += 1
  Frozen.of(reversal(before.paragraphs, changed.paragraphs, position))
}

// Stores only the stretch that differs, so a step is small however long the match is.
fn reversal(before: [Paragraph], after: [Paragraph], position: Size) -> Reversal {
  var start: Size = 0, before_end = before.size, after_end = after.size
  while start < before_end and start < after_end and before[start] == after[start] { start += 1 }
  while start < before_end
      and start < after_end
      and before[before_end - 1] == after[after_end - 1] {
    before_end -= 1
    after_end -= 1
  }

  Reversal {
    at: start,
    count: after_end - start,
    paragraphs: copy before[start..before_end],
    position,
  }
}

// Passes a key that types, deletes or moves within the paragraph. Returns false for any other.
pub fn App.edit_draft(edit self, event: Event) -> Bool {
  if not @draft.handle_event(event) { return false }
  @cycle = none
  @show_draft()
  true
}

// Moves to a paragraph of `shown`, or to a new last one if `target` is past the end.
pub fn App.go_to(edit self, target: Size) {
  if target == @position { return }
  next = @close()
  @open(if target < @position { target } else { next + (target - @position - 1) })
}

pub fn App.go_to_end(edit self) { @go_to(@shown.paragraphs.size) }

// Goes round to the start if need be. Returns false if no paragraph needs checking.
pub fn App.go_to_next_check(edit self) -> Bool {
  count = @shown.paragraphs.size
  for step in 1..=count {
    index = (@position + step) % count
    if @shown.needs_check(index) {
      @go_to(index)
      return true
    }
  }

  false
}

pub fn App.insert_above(edit self) {
  _ = @close()
  @open_new(@position)
}

pub fn App.delete_paragraph(edit self) {
  if @close() > @position { @keep(Frozen.of(@kept.spliced(@position, 1, []))) }
  @open(@position)
}

// Clears the paragraph's flag. Returns false if it has none.
pub fn App.accept_flag(edit self) -> Bool {
  if @shown.flags[@position] is none { return false }
  _ = @close()
  @keep(Frozen.of(@kept.spliced(@position, 1, [Paragraph { text: @draft.text() }])))
  @open(@position)
  true
}

// Drops the changes to the draft, in a way that `redo` can bring back, and goes to the end.
pub fn App.cancel(edit self) {
  if @written().paragraphs != @kept.paragraphs { _ = @undo() }
  @go_to_end()
}

// Returns false if there's nothing to undo.
pub fn App.undo(edit self) -> Bool {
  _ = @close()
  step = @undo_steps.pop() else return false
  @redo_steps.push(@apply(step))
  true
}

// Returns false if there's nothing to redo, as there isn't once the draft has been changed.
pub fn App.redo(edit self) -> Bool {
  if @written().paragraphs != @kept.paragraphs { return false }
  step = @redo_steps.pop() else return false
  @undo_steps.push(@apply(step))
  true
}

fn App.apply(edit self, step: Reversal) -> Frozen<Reversal> {
  changed = Frozen.of(@kept.spliced(step.at, step.count, step.paragraphs))
  opposite = @replace_kept(changed, step.position)
  @open(step.position)
  opposite
}

// One line goes into the draft. Several become paragraphs of their own, after it.
pub fn App.paste(edit self, text: Str) {
  lines = text.split_in(line_breaks)
    .map(line => line.replace("\t", " "))
    .filter(line => not unicode.trim(line).is_empty())
  if lines.size == 1 { _ = @edit_draft(:paste(lines[0])) }
  if lines.size <= 1 { return }

  next = @close()
  @keep(Frozen.of(@kept.spliced(next, 0, lines.map(line => Paragraph { text: line }))))
  @open(next + lines.size)
}

const line_breaks = ascii_set("\r\n")

// The names that Tab would offer, starting with the players in the middle for this paragraph.
pub fn App.completions(self) -> Completions {
  if @cycle is some(cycle) { return cycle }
  crease = @shown.game.labels[@position].crease
  middle: List<Text> = [crease.striker, crease.non_striker, crease.bowler]
  players = @shown.game.players().sorted_by(name => middle.find(name) else middle.size)
  names.complete(@draft.before_cursor, players)
}

// Puts in the first completion, or at each further call the next. Returns false if there's none.
pub fn App.complete(edit self) -> Bool {
  Completions { start, choices } = @completions()
  choice = choices.first() else return false
  @draft.set_text(@draft.before_cursor[..start] + choice, @draft.after_cursor)
  @cycle = Completions { start, choices: choices[1..] + [choice] }
  @show_draft()
  true
}
