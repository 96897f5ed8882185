// The words that the editor's claims use for what a key may change. None of this is ever run.
part of app

// Whether what's shown is the kept commentary with the draft in its place, and all else carried
// over.
spec fn App.shows_draft(self) -> Bool {
  opaque

  kept = @history.kept.value
  @shown.is_correction_of(kept, @position, if @is_new { 0 } else { 1 }, 1)
    and @shown.paragraphs[@position].text == @draft.text()
    and if @is_new {
      @shown.is_checked(@position, Paragraph { text: @draft.text() })
    } else {
      @shown.is_checked(@position, kept.reworded(@position, @draft.text()))
    }
}

// Whether the editor has just `written`, and nothing has been typed into its draft.
pub spec fn App.holds(self, written: Commentary) -> Bool {
  identical(@history.kept.value, written)
    and if @is_new { @draft.text() == "" } else { identical(@shown.value, written) }
}

// Whether everything that had been typed is as it was, with the same match and flags.
pub spec fn App.has_only_moved(self, before: App) -> Bool {
  identical(self, before) or @holds(before.written().value)
}

// Whether it's the same draft of the same commentary, whatever the draft now says.
pub spec fn App.has_only_typed(self, before: App) -> Bool {
  identical(@history, before.history) and @position == before.position and @is_new == before.is_new
}

// Whether it also says what it did, wherever the cursor now is.
spec fn App.is_as_typed(self, before: App) -> Bool {
  @has_only_typed(before)
    and @draft.text() == before.draft.text()
    and identical(@shown, before.shown)
}

// Whether `added` paragraphs have taken the place of the `count` from `at`, and nothing else has
// changed.
pub spec fn App.has_spliced(self, before: App, at: Int, count: Int, added: Int) -> Bool {
  @holds(@history.kept.value)
    and @history.kept.is_correction_of(before.written().value, at, count, added)
}

pub spec fn App.has_deleted(self, before: App) -> Bool {
  if before.is_blank() {
    @has_only_moved(before)
  } else {
    @has_spliced(before, before.position, 1, 0)
  }
}

pub spec fn App.has_accepted(self, before: App) -> Bool {
  @has_spliced(before, before.position, 1, 1)
    and @history.kept.paragraphs[before.position].text == before.draft.text()
    and @history.kept.flags[before.position] is none
}

// Undo takes back the draft's changes if there are any, and otherwise the last step.
pub spec fn App.has_undone(self, before: App) -> Bool {
  @holds(@history.kept.value) and history.is_step_back(before.closed(), @history)
}

pub spec fn App.has_redone(self, before: App) -> Bool {
  not before.is_changed()
    and @holds(@history.kept.value)
    and history.is_step_back(@history, before.history)
}

// A paste goes into the draft or after it, and replaces nothing.
pub spec fn App.has_pasted(self, before: App) -> Bool {
  added = @history.kept.paragraphs.size - before.written().paragraphs.size
  @has_only_typed(before) or @has_spliced(before, before.next_position(), 0, added)
}
