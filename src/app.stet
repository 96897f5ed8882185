// The state of the editor. This module knows nothing about the screen.
//
// The cursor is always in one paragraph, the draft. The match is reworked at every key, but always
// from the commentary as it was before the draft, so a half-typed correction leaves no flags
// behind.
import unicode
import extra/tui { Editor, Event }
import ./commentary { Commentary, Paragraph }
import ./history { History }
import ./names { Completions }

part edits

pub type App {
  pub readonly history: History,
  // This is what `history` keeps, with the draft at `position`, even if the draft is blank.
  pub readonly shown: Frozen<Commentary>,
  pub readonly position: Size = 0,
  // Whether the draft is a new paragraph, and not an edit of the one that's kept there.
  is_new: Bool = true,
  pub readonly draft: Editor = Editor.new([]),
  // While Tab is being pressed, the choices, with the next one first.
  cycle: Completions? = none,
  // This goes up whenever `written` may have changed.
  pub readonly revision: Size = 0,
}
  claim @shows_draft()
  // Otherwise a change wouldn't be saved.
  claim every method except [open] {
    @revision > old @revision
      or (@revision == old @revision and (@is_as_typed(old self) or @has_only_moved(old self)))
  }

pub fn App.new(take opened: Commentary) -> App {
  claim result.holds(opened)

  kept = Frozen.of(opened)
  App {
    history: History.new(kept),
    shown: with_blank(kept, kept.paragraphs.size),
    position: kept.paragraphs.size,
  }
}

fn with_blank(kept: Commentary, position: Size) -> Frozen<Commentary> {
  Frozen.of(kept.spliced(position, 0, [Paragraph { text: "" }]))
}

// Everything that has been typed, including the draft.
pub fn App.written(self) -> Frozen<Commentary> {
  claim result.is_correction_of(
    @history.kept.value,
    @position,
    if @is_new { 0 } else { 1 },
    if @is_blank() { 0 } else { 1 },
  )
  claim @is_blank() or identical(result, @shown)
  claim if @is_blank() and @is_new { identical(result, @history.kept) }

  if not @is_blank() { return @shown }
  if @is_new { @history.kept } else { Frozen.of(@history.kept.spliced(@position, 1, [])) }
}

// Takes on `history`, and starts a draft of its paragraph at `position`. The draft is a new
// paragraph if it `inserts` one, or if `position` is past the end.
fn App.open(edit self, take history: History, position: Size, inserts: Bool = false) {
  claim identical(@history, history) and @holds(history.kept.value)

  kept = history.kept
  if history.revision != @history.revision { @revision += 1 }
  (@position, @cycle) = (min(position, kept.paragraphs.size), none)
  @is_new = inserts or position >= kept.paragraphs.size
  if @is_new {
    (@draft, @shown) = (Editor.new([]), with_blank(kept, @position))
  } else {
    (@draft, @shown) = (Editor.with_text(kept.paragraphs[position].text, []), kept)
  }

  @history = history
}

// Reworks the match if `change` alters the draft's text.
fn App.change_draft(edit self, change: fn(edit Editor)) {
  change(edit @draft)
  text = @draft.text()
  if text == @shown.paragraphs[@position].text { return }
  @shown = Frozen.of(
    if @is_new {
      @history.kept.spliced(@position, 0, [Paragraph { text }])
    } else {
      @history.kept.spliced(@position, 1, [@history.kept.reworded(@position, text)])
    }
  )
  @revision += 1
}

// The history with the draft kept, or dropped if it's blank.
fn App.closed(self) -> History {
  claim identical(result.kept, @written())
  claim if @is_changed() {
    identical(result.earlier, @history.earlier + [@history.kept.value])
  } else {
    identical(result, @history)
  }

  var history = copy @history
  history.keep(@written(), @position)
  history
}

// Where the paragraph after the draft is once that's closed.
fn App.next_position(self) -> Size {
  if @is_blank() { @position } else { @position + 1 }
}

fn App.is_blank(self) -> Bool {
  // A draft with anything to read in it is never dropped.
  claim if result {
    every byte in @draft.text().bytes { byte is not '!'..='~' }
  }

  unicode.trim(@draft.text()).is_empty()
}

fn App.is_changed(self) -> Bool { @written().paragraphs != @history.kept.paragraphs }

// Closes the draft, puts `inserted` in place of the `count` paragraphs from `at` as a further step
// for undo, and goes to `target`.
fn App.splice(edit self, at: Size, count: Size, inserted: [Paragraph], target: Size) {
  claim @has_spliced(old self, at, count, inserted.size)
  claim every index, paragraph in inserted { @history.kept.is_checked(at + index, paragraph) }

  var history = @closed()
  history.keep(Frozen.of(history.kept.spliced(at, count, inserted)), @position)
  @open(history, target)
}

// Passes a key that types, deletes or moves within the paragraph. Returns false for any other.
pub fn App.edit_draft(edit self, event: Event) -> Bool {
  claim @has_only_typed(old self)

  var is_handled = false
  @change_draft((edit draft) => is_handled = draft.handle_event(event))
  if is_handled { @cycle = none }
  is_handled
}

// Moves to a paragraph of `shown`, or to a new last one if `target` is past the end.
pub fn App.go_to(edit self, target: Size) {
  claim @has_only_moved(old self)

  if target == @position { return }
  @open(
    @closed(),
    if target < @position { target } else { @next_position() + (target - @position - 1) },
  )
}

pub fn App.go_to_end(edit self) { @go_to(@shown.paragraphs.size) }

// Goes round to the start if need be. Returns false if no paragraph needs checking.
pub fn App.go_to_next_check(edit self) -> Bool {
  claim @has_only_moved(old self)

  count = @shown.paragraphs.size
  for step in 1..=count {
    index = (@position + step) % count
    if @shown.needs_check(index) {
      @go_to(index)
      return true
    }
  }

  false
}

pub fn App.insert_above(edit self) {
  claim @has_only_moved(old self)

  @open(@closed(), @position, inserts: true)
}

pub fn App.delete_paragraph(edit self) {
  claim @has_deleted(old self)

  if @is_blank() { @open(@closed(), @position) } else { @splice(@position, 1, [], @position) }
}

// Clears the paragraph's flag. Returns false if it has none.
pub fn App.accept_flag(edit self) -> Bool {
  claim result == ((old @shown).flags[old @position] is not none)
  claim if result { @has_accepted(old self) } else { identical(self, old self) }

  if @shown.flags[@position] is none { return false }
  @splice(@position, 1, [Paragraph { text: @draft.text() }], @position)
  true
}

// Drops the changes to the draft, in a way that `redo` can bring back, and goes to the end.
pub fn App.cancel(edit self) {
  claim @holds(old @history.kept.value)

  var history = @closed()
  if @is_changed() { _ = history.undo() }
  @open(history, history.kept.paragraphs.size)
}

// Returns false if there's nothing to undo.
pub fn App.undo(edit self) -> Bool {
  claim result == ((old self).is_changed() or not (old @history).earlier.is_empty())
  claim if result { @has_undone(old self) } else { identical(self, old self) }

  var history = @closed()
  position = history.undo() else return false
  @open(history, position)
  true
}

// Returns false if there's nothing to redo, as there isn't once the draft has been changed.
pub fn App.redo(edit self) -> Bool {
  claim result == not ((old self).is_changed() or (old @history).later.is_empty())
  claim if result { @has_redone(old self) } else { identical(self, old self) }

  if @is_changed() { return false }
  var history = copy @history
  position = history.redo() else return false
  @open(history, position)
  true
}

// One line goes into the draft. Several become paragraphs of their own, after it.
pub fn App.paste(edit self, text: Str) {
  claim @has_pasted(old self)

  lines = text.split_in(line_breaks)
    .map(line => line.replace("\t", " "))
    .filter(line => not unicode.trim(line).is_empty())
  if lines.size == 1 { _ = @edit_draft(:paste(lines[0])) }
  if lines.size <= 1 { return }

  next = @next_position()
  @splice(next, 0, lines.map(line => Paragraph { text: line }), next + lines.size)
}

const line_breaks = ascii_set("\r\n")

// The names that Tab would offer, starting with the players in the middle for this paragraph.
pub fn App.completions(self) -> Completions {
  if @cycle is some(cycle) { return cycle }
  crease = @shown.game.labels[@position].crease
  middle: List<Text> = [crease.striker, crease.non_striker, crease.bowler]
  players = @shown.game.players().sorted_by(name => middle.find(name) else middle.size)
  names.complete(@draft.before_cursor, players)
}

// Puts in the first completion, or at each further call the next. Returns false if there's none.
pub fn App.complete(edit self) -> Bool {
  claim @has_only_typed(old self)

  Completions { start, choices } = @completions()
  choice = choices.first() else return false
  @change_draft(
    (edit draft) => draft.set_text(draft.before_cursor[..start] + choice, draft.after_cursor)
  )
  @cycle = Completions { start, choices: choices[1..] + [choice] }
  true
}
