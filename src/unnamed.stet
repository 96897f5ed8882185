// Prose can't be checked for the name of a batter who is still "Batter 3". So a paragraph keeps its
// past from the first correction that involves one, and goes through it again as names are given.
part of commentary

// One text that the paragraph has had.
pub data Wording {
  text: Text,
  // This is saved as one offset, so all that follows the name in "Out! Crawley is bowled" counts as
  // prose here, though a label leaves out "is bowled".
  prose_start: Size,
  // The pairs that it may have described when it was typed.
  typed_for: List<Pair>,
  // Who was batting after each correction, in order.
  faced_by: List<Pair> = [],
}

// The sheets had `sheet_sizes` players when the wordings were last checked.
pub data Past { sheet_sizes: [Size; 2], wordings: List<Wording> }

fn caught_up(take paragraph: Paragraph, label: Label, scored: Game) -> Paragraph {
  claim result.text == paragraph.text and is_caught_up(result, label, scored)
  claim if is_caught_up(paragraph, label, scored) { result == paragraph }
  claim if not is_due_a_recheck(paragraph, scored) { result.written_for == paragraph.written_for }

  var known = rechecked(paragraph, scored)
  known.past = past_with(known, label, scored)
  known
}

fn sheet_sizes(scored: Game) -> [Size; 2] {
  [scored.teams[0].players.size, scored.teams[1].players.size]
}

// The paragraph as it would be if the sheets had been as they are now through all of its past.
fn rechecked(take paragraph: Paragraph, scored: Game) -> Paragraph {
  past = paragraph.past else return paragraph
  if past.sheet_sizes == sheet_sizes(scored) { return paragraph }

  is_waiting = past.wordings.any(wording => {
    (wording.typed_for + wording.faced_by).any(pair => named(pair, scored).unnamed is not none)
  })

  Paragraph {
    text: paragraph.text,
    written_for: described_after(past.wordings, scored),
    past: if is_waiting {
      Frozen.of(Past { sheet_sizes: sheet_sizes(scored), wordings: past.wordings })
    } else {
      none
    },
  }
}

// The pairs that the prose is left describing, once it has been through its corrections again.
fn described_after(wordings: [Wording], scored: Game) -> List<Pair> {
  var pairs = List<Pair>()
  for wording in wordings {
    prose = Prose { text: wording.text, start: wording.prose_start }
    for pair in wording.typed_for { _ = pairs.push_unique(named(pair, scored)) }
    for pair in wording.faced_by { _ = prose.follow(edit pairs, named(pair, scored), scored) }
  }

  pairs
}

// The pair with any names that its sheet has given since.
fn named(pair: Pair, scored: Game) -> Pair {
  side = pair.unnamed?.side else return pair
  players = scored.teams[side].players
  var found = copy pair
  for place, name in players {
    stand_in = innings.stand_in(place)
    if pair.striker == stand_in { found.striker = name }
    if pair.non_striker == stand_in { found.non_striker = name }
  }

  if players.has(found.striker) and players.has(found.non_striker) { found.unnamed = none }
  found
}

// The paragraph's past, if it needs one, with how it now stands at the end.
fn past_with(paragraph: Paragraph, label: Label, scored: Game) -> Frozen<Past>? {
  if paragraph.past is none and not needs_past(paragraph, label, scored) { return none }
  if paragraph.past is some(past) and past.ends_with(paragraph.text, label) { return past }

  var wordings = copy (paragraph.past?.wordings else [])
  if wordings.last()?.text != paragraph.text {
    wordings.push(Wording {
      text: paragraph.text,
      prose_start: label.name_in_head?.start else label.head_size,
      typed_for: if wordings.is_empty() { paragraph.written_for } else { [pair_at(label)] },
    })
  }

  if label.reading is :delivery(..) { wordings[wordings.size - 1].add(pair_at(label)) }
  Frozen.of(Past { sheet_sizes: sheet_sizes(scored), wordings })
}

// Keeps the list from growing while a ball is changed back and forth, by cutting A, B, A, B, A to
// A, B, A. Those leave the prose describing the same pairs, whatever names are given. For if it has
// followed neither A nor B, it never will, and once it has followed one, each trip to B and back
// has the same end.
fn Wording.add(edit self, take now: Pair) {
  @faced_by.push(now)
  latest = @faced_by.last_items(5)
  is_repeat = latest.size == 5 and latest[..3] == latest[2..]
  if is_repeat { @faced_by.truncate(@faced_by.size - 2) }
}

fn Past.ends_with(self, text: Str, label: Label) -> Bool {
  @wordings.last() is some(last)
    and last.text == text
    and (label.reading is not :delivery(..) or last.faced_by.last() == pair_at(label))
}

// Whether a correction may have taken the ball from a pair that the prose describes, while someone
// in either pair has no name.
fn needs_past(paragraph: Paragraph, label: Label, scored: Game) -> Bool {
  paragraph.written_for.any(former => {
    (former.unnamed is not none or label.crease.unnamed is not none)
      and may_have_lost_ball(former, label)
      // If a sheet has just named one of them, it's the sheet that made the change.
      and named(former, scored) == former
  })
}

fn may_have_lost_ball(former: Pair, label: Label) -> Bool {
  label.reading is not :delivery(..)
    or former.striker != label.crease.striker
    or (former.unnamed is some(before)
      and label.crease.unnamed is some(after)
      and may_be_another(before, after))
}

// Whether the sheets may show that "Batter 1" isn't who it was. It may now be the other side's. Or
// a correction may have added an instruction above, such as "Batter: Root", that's ignored until a
// sheet has that name, and will then move the batters. A count that falls is no sign of a
// correction, since it also falls when a sheet lets an instruction be followed.
fn may_be_another(before: Unnamed, after: Unnamed) -> Bool {
  before.side != after.side or before.ignored < after.ignored
}
