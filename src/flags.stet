// When a paragraph has to be flagged, and when it mustn't be. Every Commentary is proved to keep to
// this, and none of it is ever run.
part of commentary

// Whether some of the paragraph's words may have been written about `pair`.
pub spec fn Paragraph.describes(self, pair: Pair) -> Bool { @written_for.has(pair) }

// Only a delivery is flagged.
spec fn is_flag_of(found: Flag?, paragraph: Paragraph, label: Label, scored: Game) -> Bool {
  opaque

  if label.reading is not :delivery(..) { return found is none }
  is_flag_for_any(found, prose_in(paragraph, label), paragraph.written_for, pair_in(label), scored)
}

// Prose has a flag if any pair that it describes calls for one.
spec fn is_flag_for_any(
  found: Flag?,
  prose: Prose,
  pairs: [Pair],
  now: Pair,
  scored: Game,
) -> Bool {
  if found is none {
    every pair in pairs { is_flag_for(none, prose, pair, now, scored) }
  } else {
    any pair in pairs { is_flag_for(found, prose, pair, now, scored) }
  }
}

// Whether `found` is the right flag, or lack of one, for prose that was written about `former`.
spec fn is_flag_for(found: Flag?, prose: Prose, former: Pair, now: Pair, scored: Game) -> Bool {
  opaque

  if not is_changed(former.striker, now.striker, scored) { return found is none }

  // The other batter's name is marked wherever it stands in the prose, and nothing else is.
  marked = found?.names else []
  everyone = scored.players() + [now.striker]
  (found is none) == marked.is_empty()
    and (every name: Text, span: Span {
      if is_other_batter(name, former, now)
          and is_in_prose(span, prose)
          and names.is_mention(name, prose.text, span, everyone) {
        marked.has(span)
      }
    })
    and every span in marked {
      is_in_prose(span, prose) and any name: Text {
        is_other_batter(name, former, now) and names.is_word_of(name, prose.text, span)
      }
    }
}

spec fn is_changed(former: Text, current: Text, scored: Game) -> Bool {
  former != current and every team in scored.teams {
    if team.players.find(current) is some(place) { former != "Batter {place + 1}" }
  }
}

// Anyone who was or now is at the crease, apart from the new striker.
spec fn is_other_batter(name: Text, former: Pair, now: Pair) -> Bool {
  name != now.striker
    and (name == former.striker or name == former.non_striker or name == now.non_striker)
}

spec fn is_in_prose(span: Span, prose: Prose) -> Bool {
  span.start >= prose.start or (prose.name is some(name) and name.start <= span.start < name.end)
}

spec fn prose_in(paragraph: Paragraph, label: Label) -> Prose {
  Prose { text: paragraph.text, start: label.head_size, name: label.name_in_head }
}

spec fn pair_in(label: Label) -> Pair {
  Pair {
    striker: label.crease.striker,
    non_striker: label.crease.non_striker,
    unnamed: label.crease.unnamed,
  }
}

// A delivery without a flag is taken to describe the batters who are in.
spec fn is_settled(paragraph: Paragraph, found: Flag?, label: Label, scored: Game) -> Bool {
  is_flag_of(found, paragraph, label, scored)
    and is_caught_up(paragraph, label, scored)
    and if found is none and label.reading is :delivery(..) {
      paragraph.written_for == [pair_in(label)]
    }
}

// Whether there's nothing in the paragraph's past to check again, and nothing to add to it.
spec fn is_caught_up(paragraph: Paragraph, label: Label, scored: Game) -> Bool {
  past = paragraph.past else return not needs_past(paragraph, label, scored)
  past.sheet_sizes == sheet_sizes(scored) and past.ends_with(paragraph.text, label)
}

// Whether a correction was waiting for a name, and a sheet has gained or lost players since.
spec fn is_due_a_recheck(paragraph: Paragraph, scored: Game) -> Bool {
  paragraph.past is some(past) and past.sheet_sizes != sheet_sizes(scored)
}

// Whether the paragraph has the text of `written`, and is flagged as that should be. It goes on
// remembering the same batters until it's a delivery with no flag. A recheck may change whom it
// remembers, and then `is_settled` says how it's flagged.
pub spec fn Commentary.is_checked(self, at: Int, written: Paragraph) -> Bool {
  0 <= at < @paragraphs.size
    and @paragraphs[at].text == written.text
    and if not is_due_a_recheck(written, @game) {
      is_flag_of(@flags[at], written, @game.labels[at], @game)
        and (written.past is none or @paragraphs[at].past is not none)
        and if @flags[at] is not none or @game.labels[at].reading is not :delivery(..) {
          @paragraphs[at].written_for == written.written_for
        }
    }
}

// Whether the paragraph at `now` is the one that `before` has at `was`.
spec fn Commentary.carries_over(self, now: Int, before: Commentary, was: Int) -> Bool {
  0 <= was < before.paragraphs.size and @is_checked(now, before.paragraphs[was])
}

// Whether this is `before` with `added` paragraphs in place of the `count` from `at`.
pub spec fn Commentary.is_correction_of(
  self,
  before: Commentary,
  at: Int,
  count: Int,
  added: Int,
) -> Bool {
  0 <= at <= at + count <= before.paragraphs.size
    and added >= 0
    and @paragraphs.size == before.paragraphs.size - count + added
    and (every was in 0..at { @carries_over(was, before, was) })
    and every was in at + count..before.paragraphs.size {
      @carries_over(was - count + added, before, was)
    }
}

// Prose that names the batter who had faced a ball never goes out unflagged once another faces it.
// And nothing is flagged afresh while the same batter faces.
pub proof fn flags_follow_the_striker(
  before: Commentary,
  after: Commentary,
  at: Size,
  later: Size,
  span: Span,
) {
  require after.is_correction_of(before, at, 1, 1) and at < later < before.paragraphs.size
  require before.game.labels[later].reading is :delivery(..) and before.flags[later] is none

  // A new name on a sheet can flag an earlier correction that was waiting for it.
  require not is_due_a_recheck(before.paragraphs[later], after.game)

  spec had_faced = before.game.labels[later].crease.striker
  spec label = after.game.labels[later]
  spec everyone = after.game.players() + [label.crease.striker]
  claim if label.crease.striker == had_faced { after.flags[later] is none }
  claim if label.reading is :delivery(..)
      and is_changed(had_faced, label.crease.striker, after.game)
      and is_in_prose(span, prose_in(before.paragraphs[later], label))
      and names.is_mention(had_faced, before.paragraphs[later].text, span, everyone) {
    after.flags[later] is some(found) and found.names.has(span)
  }
}
