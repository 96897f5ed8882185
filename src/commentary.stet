// The paragraphs, the match that follows from them, and the flags that corrections leave.
import ./game { Game, Label, Unnamed }
import ./innings
import ./names { Span }

part flags, unnamed

pub data Pair { striker: Text, non_striker: Text, unnamed: Unnamed? = none }

pub data Paragraph {
  text: Text,
  // The pairs that the prose is taken to describe, oldest first. It follows each correction unless
  // that flags it, so a flag lasts until it's dealt with or the correction is taken back. There's
  // more than one only if it was reworded in the meantime, since the new words may describe a later
  // pair.
  written_for: List<Pair> = [],
  // It has one only while a correction is waiting for a batter's name.
  past: Frozen<Past>? = none,
}

// `names` are the words in the paragraph that may now be wrong.
pub data Flag { message: Text, names: List<Span> }

pub type Commentary {
  pub readonly paragraphs: List<Paragraph>,
  pub readonly game: Game,
  // One for each paragraph.
  pub readonly flags: List<Flag?>,
}
  claim @flags.size == @paragraphs.size and @game.labels.size == @paragraphs.size
  // The match depends on the text alone, and not on what it said before a correction.
  claim identical(@game, game.score(texts(@paragraphs)))
  claim every at in 0..@paragraphs.size {
    @flags[at] == flag(@paragraphs[at], @game.labels[at], @game)
  }
  claim every at in 0..@paragraphs.size {
    is_settled(@paragraphs[at], @flags[at], @game.labels[at], @game)
  }

// This is the only way to make or change a Commentary.
pub fn Commentary.new(take written: List<Paragraph>) -> Commentary {
  // The prose is left as written.
  claim result.paragraphs.size == written.size
  claim every index, paragraph in result.paragraphs { paragraph.text == written[index].text }

  claim identical(result.game, game.score(texts(written)))
  claim every at, paragraph in written { result.is_checked(at, paragraph) }

  // Reworking alone adds nothing to a paragraph's past.
  claim every at, paragraph in written {
    if is_caught_up(paragraph, result.game.labels[at], result.game) {
      result.paragraphs[at].past == paragraph.past
        and result.flags[at] == flag(paragraph, result.game.labels[at], result.game)
    }
  }

  scored = game.score(texts(written))
  var paragraphs = List<Paragraph>(), flags = List<Flag?>()
  for index, paragraph in take written {
    label = scored.labels[index]
    var known = caught_up(paragraph, label, scored)
    flags.push(known.check(label, scored))
    paragraphs.push(known)
  }

  Commentary { paragraphs, game: scored, flags }
}

fn texts(paragraphs: [Paragraph]) -> List<Text> { paragraphs.map(paragraph => paragraph.text) }

// Puts `inserted` in place of the `count` paragraphs from `at`, and reworks the rest.
pub fn Commentary.spliced(self, at: Size, count: Size, inserted: [Paragraph]) -> Commentary {
  require at + count <= @paragraphs.size
  claim result.is_correction_of(self, at, count, inserted.size)
  claim every index, paragraph in inserted { result.is_checked(at + index, paragraph) }

  Commentary.new(@paragraphs[..at] + inserted + @paragraphs[at + count..])
}

// The paragraph at `at`, once `text` has been typed in place of its own.
pub fn Commentary.reworded(self, at: Size, text: Str) -> Paragraph {
  require at < @paragraphs.size
  claim result.text == text
  claim if text == @paragraphs[at].text { result == @paragraphs[at] }
  claim every pair: Pair {
    result.describes(pair)
      == (@paragraphs[at].describes(pair)
        or (text != @paragraphs[at].text
          and not @paragraphs[at].written_for.is_empty()
          and pair == pair_in(@game.labels[at])))
  }

  var paragraph = Paragraph { ..@paragraphs[at], text }
  if text != @paragraphs[at].text and not paragraph.written_for.is_empty() {
    _ = paragraph.written_for.push_unique(pair_at(@game.labels[at]))
  }

  paragraph
}

// Two commentaries with the same paragraphs have the same match and flags.
pub proof fn paragraphs_decide(first: Commentary, second: Commentary) {
  claim if first.paragraphs == second.paragraphs { identical(first, second) }
}

// A commentary that's opened again, or put back by undo, is the same in every way.
pub proof fn reworking_changes_nothing(saved: Commentary) {
  claim if Commentary.new(saved.paragraphs) returns opened { identical(opened, saved) }
}

fn pair_at(label: Label) -> Pair {
  Pair {
    striker: label.crease.striker,
    non_striker: label.crease.non_striker,
    unnamed: label.crease.unnamed,
  }
}

// Returns the paragraph's flag, if it's a delivery whose prose can't follow who now faces it.
fn Paragraph.check(edit self, label: Label, scored: Game) -> Flag? {
  claim result == flag(old self, label, scored) and result == flag(self, label, scored)
  claim if result is none and label.reading is :delivery(..) {
    self == Paragraph { ..old self, written_for: [pair_in(label)] }
  } else {
    self == old self
  }

  if label.reading is not :delivery(..) { return none }
  Prose(@text, label).follow(edit @written_for, pair_at(label), scored)
}

// This lets a claim say which flag a paragraph has.
fn flag(paragraph: Paragraph, label: Label, scored: Game) -> Flag? {
  claim is_flag_of(result, paragraph, label, scored)

  if label.reading is not :delivery(..) { return none }
  Prose(paragraph.text, label).flag(paragraph.written_for, pair_at(label), scored)
}

// The words that a flag can mark: all from `start` on, and any `name` that's before that, as in
// "Out! Crawley is bowled".
data Prose { text: Str, start: Size, name: Span? = none }

fn Prose.new(text: Str, label: Label) -> Prose {
  Prose { text, start: label.head_size, name: label.name_in_head }
}

fn Prose.has(self, at: Size) -> Bool {
  at >= @start or (@name is some(name) and name.start <= at < name.end)
}

// Prose follows a correction, and is taken to describe the pair who are `now` in, unless that flags
// it. Then it goes on describing the pairs that it did.
fn Prose.follow(self, edit written_for: List<Pair>, take now: Pair, scored: Game) -> Flag? {
  found = @flag(written_for, now, scored)
  if found is none {
    written_for.clear()
    written_for.push(now)
  }

  found
}

fn Prose.flag(self, written_for: [Pair], now: Pair, scored: Game) -> Flag? {
  claim is_flag_for_any(result, self, written_for, now, scored)

  for former in written_for {
    if @flag_for(former, now, scored) is some(found) { return found }
  }

  none
}

// Marks the words that name the other batter, if the ball has been taken from `former`'s striker.
fn Prose.flag_for(self, former: Pair, now: Pair, scored: Game) -> Flag? {
  claim is_flag_for(result, self, former, now, scored)

  if is_same_batter(former.striker, now.striker, scored) { return none }
  involved: List<Text> = [former.striker, former.non_striker, now.non_striker]
  others = involved.filter(name => name != now.striker)
  mentions = names.mentions(@text, others, scored.players() + [now.striker])
  spans = mentions.filter(span => @has(span.start))
  if spans.is_empty() { return none }
  Flag {
    message: "Written with {former.striker} on strike, but {now.striker} faced it",
    names: spans,
  }
}

// Giving "Batter 3" a name doesn't change who faced.
fn is_same_batter(former: Str, current: Text, scored: Game) -> Bool {
  former == current or scored.teams.any(team => {
    team.players.find(current) is some(place) and former == innings.stand_in(place)
  })
}

// Whether the paragraph has a flag or a problem.
pub fn Commentary.needs_check(self, index: Size) -> Bool {
  @flags[index] is not none or @game.labels[index].problem is not none
}

pub fn Commentary.check_count(self) -> Size {
  var count: Size = 0
  for index in 0..@paragraphs.size {
    if @needs_check(index) { count += 1 }
  }

  count
}

// The messages of the paragraph's problem and its flag.
pub fn Commentary.warnings(self, index: Size) -> List<Text> {
  [@game.labels[index].problem, @flags[index]?.message].filter_map(message => message)
}
