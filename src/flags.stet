// When a paragraph has to be flagged, and when it mustn't be. Every Commentary is proved to keep to
// this, and none of it is ever run.
part of commentary

// Whether `found` is the right flag, or lack of one, for prose that was written about `former`.
spec fn is_flag_for(found: Flag?, text: Str, former: Pair?, label: Label, scored: Game) -> Bool {
  opaque

  pair = former else return found is none
  if label.reading is not :delivery(..)
      or not is_changed(pair.striker, label.crease.striker, scored) {
    return found is none
  }

  // The other batter's name is marked wherever it stands in the prose, and nothing else is.
  marked = found?.names else []
  everyone = scored.players() + [label.crease.striker]
  (found is none) == marked.is_empty()
    and (every name: Text, span: Span {
      if is_other_batter(name, pair, label)
          and is_in_prose(span, label)
          and names.is_mention(name, text, span, everyone) {
        marked.has(span)
      }
    })
    and every span in marked {
      is_in_prose(span, label) and any name: Text {
        is_other_batter(name, pair, label) and names.is_word_of(name, text, span)
      }
    }
}

spec fn is_changed(former: Text, current: Text, scored: Game) -> Bool {
  former != current and every team in scored.teams {
    if team.players.find(current) is some(place) { former != "Batter {place + 1}" }
  }
}

// Anyone who was or now is at the crease, apart from the new striker.
spec fn is_other_batter(name: Text, former: Pair, label: Label) -> Bool {
  name != label.crease.striker
    and (name == former.striker or name == former.non_striker or name == label.crease.non_striker)
}

spec fn is_in_prose(span: Span, label: Label) -> Bool {
  span.start >= label.head_size
    or (label.name_in_head is some(name) and name.start <= span.start < name.end)
}

spec fn pair_in(label: Label) -> Pair {
  Pair { striker: label.crease.striker, non_striker: label.crease.non_striker }
}

// A delivery without a flag is taken to describe the batters who are in.
spec fn is_settled(paragraph: Paragraph, found: Flag?, label: Label, scored: Game) -> Bool {
  is_flag_for(found, paragraph.text, paragraph.written_for, label, scored)
    and if found is none and label.reading is :delivery(..) {
      paragraph.written_for == pair_in(label)
    }
}

// Whether the paragraph is flagged as one written about `former` should be. It goes on remembering
// them until it's a delivery with no flag.
pub spec fn Commentary.is_checked(self, at: Int, former: Pair?) -> Bool {
  0 <= at < @paragraphs.size
    and is_flag_for(@flags[at], @paragraphs[at].text, former, @game.labels[at], @game)
    and if @flags[at] is not none or @game.labels[at].reading is not :delivery(..) {
      @paragraphs[at].written_for == former
    }
}

// The batters that the paragraph's label gave, or if it was flagged, those from before the flag.
spec fn Commentary.described(self, at: Int) -> Pair? {
  if not (0 <= at < @paragraphs.size) { return none }
  label = @game.labels[at]
  if @flags[at] is none and label.reading is :delivery(..) {
    pair_in(label)
  } else {
    @paragraphs[at].written_for
  }
}

// Whether the paragraph at `now` is the one that `before` has at `was`: its text is as written, and
// it's checked against the batters that it described there.
spec fn Commentary.carries_over(self, now: Int, before: Commentary, was: Int) -> Bool {
  0 <= was < before.paragraphs.size
    and @is_checked(now, before.described(was))
    and @paragraphs[now].text == before.paragraphs[was].text
}

// Whether this is `before` with `added` paragraphs in place of the `count` from `at`.
pub spec fn Commentary.is_correction_of(
  self,
  before: Commentary,
  at: Int,
  count: Int,
  added: Int,
) -> Bool {
  0 <= at <= at + count <= before.paragraphs.size
    and added >= 0
    and @paragraphs.size == before.paragraphs.size - count + added
    and (every was in 0..at { @carries_over(was, before, was) })
    and every was in at + count..before.paragraphs.size {
      @carries_over(was - count + added, before, was)
    }
}

// Prose that names the batter who had faced a ball never goes out unflagged once another faces it.
// And nothing is flagged afresh while the same batter faces.
pub proof fn flags_follow_the_striker(
  before: Commentary,
  after: Commentary,
  at: Size,
  later: Size,
  span: Span,
) {
  require after.is_correction_of(before, at, 1, 1) and at < later < before.paragraphs.size
  require before.game.labels[later].reading is :delivery(..) and before.flags[later] is none

  spec had_faced = before.game.labels[later].crease.striker
  spec label = after.game.labels[later]
  spec everyone = after.game.players() + [label.crease.striker]
  claim if label.crease.striker == had_faced { after.flags[later] is none }
  claim if label.reading is :delivery(..)
      and is_changed(had_faced, label.crease.striker, after.game)
      and is_in_prose(span, label)
      and names.is_mention(had_faced, before.paragraphs[later].text, span, everyone) {
    after.flags[later] is some(found) and found.names.has(span)
  }
}
