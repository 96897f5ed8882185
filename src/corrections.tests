// Presses the editor's keys to correct a match many times over, and compares what it then holds
// with a plain editor, which is a list of paragraphs that the plain scorer scores.
import random { Rng }
import system { FakeDisk }
import ./commentary { Commentary }
import ./editor { Desk }
import ./export
import ./keys
import ./matches
import ./model { Faced, Line }
import ./samples
import ./scorecard

with Fs, Disk, FileInfo, FileControl = FakeDisk.new()

data Batting { striker: Text, other: Text }

// `seen` is who was batting when the prose was last taken to be right, and at each change since.
data Written { line: Line, names: List<Text>, seen: List<Batting> = [] }

fn Written.text(self) -> Text {
  if @line is :innings(_) {
    @line.words()
  } else {
    "{@line.words()}. So {@names.join(" and ")} it is."
  }
}

// Who a flag should say the prose was written for, if the ball was faced as `now` says.
fn Written.doubted(self, now: Faced?) -> Batting? {
  faced = try now
  @seen.first_where(was => not @names_in_doubt(was, faced).is_empty())
}

// The names that the flag should point to.
fn Written.doubtful_names(self, now: Faced?) -> List<Text> {
  (some(was), some(faced)) = (@doubted(now), now) else return []
  @names_in_doubt(was, faced)
}

fn Written.names_in_doubt(self, was: Batting, faced: Faced) -> List<Text> {
  if was.striker == faced.striker { return [] }

  var named = List<Text>()
  if @line is :wicket(way, batter, fielder) {
    named = if way.words.contains("FIELDER") { [batter, fielder] } else { [batter] }
  }

  others = [was.striker, was.other, faced.other].filter(name => name != faced.striker)

  // A flag takes no notice of an initial, even one that makes the name someone else's.
  (named + @names)
    .map(name => model.without_initial(name))
    .filter(name => others.any(other => model.spellings(other).has(name)))
}

fn book(paragraphs: [Written]) -> model.Book { model.keep_score(paragraphs.map(each => each.line)) }

data Plain {
  paragraphs: List<Written> = [],
  earlier: List<List<Written>> = [],
  undone: List<List<Written>> = [],
  is_limited: Bool = false,
}

fn Plain.change(edit self, take paragraphs: List<Written>) {
  for index, entry in book(paragraphs).entries {
    if entry.faced is some(faced) and paragraphs[index].doubted(faced) is none {
      paragraphs[index].seen = [Batting { striker: faced.striker, other: faced.other }]
    }
  }

  @earlier.push(replace(edit @paragraphs, paragraphs))
  @undone.clear()
}

fn Plain.splice(edit self, at: Size, count: Size, added: [Written]) {
  @change(@paragraphs[..at] + added + @paragraphs[at + count..])
}

fn Plain.undo(edit self) {
  if @earlier.pop() is some(version) { @undone.push(replace(edit @paragraphs, version)) }
}

fn Plain.redo(edit self) {
  if @undone.pop() is some(version) { @earlier.push(replace(edit @paragraphs, version)) }
}

fn Plain.flagged(self) -> List<Int> {
  var found = List<Int>()
  for index, entry in book(@paragraphs).entries {
    if not @paragraphs[index].doubtful_names(entry.faced).is_empty() { found.push(index) }
  }

  found
}

// Makes up a paragraph for position `at`, whose prose mostly names the batters who are in there.
fn Plain.make_up(self, edit rng: Rng, at: Size) -> Written {
  card = book(@paragraphs[..at]).card
  var names = List<Text>()
  for _ in 0..rng.below(3) { names.push(matches.name(edit rng, card.batters)) }
  line = if @is_limited {
    matches.limited_line(edit rng, card)
  } else {
    matches.line(edit rng, card)
  }

  Written { line, names }
}

// Replaces the draft. Its start is typed a key at a time, since the match is reworked at each.
fn Desk.put_in(edit self, paragraph: Written) {
  text = paragraph.text()
  start = text.first_bytes(10)
  @press("{keys.clear_line}{start}")
  @send(:paste(text[start.size..]))
}

// The team sheets come before the plain editor's first paragraph.
const sheet_count = 2

// This is small, since it's drawn after each key.
const screen_size = (40, 8)

fn expect_same(written: Commentary, plain: Plain) {
  expect written.paragraphs.map(each => each.text)
    == model.sheets() + plain.paragraphs.map(each => each.text())

  expected = book(plain.paragraphs)
  expect written.game.labels[sheet_count..].map(label => matches.entry(label)) == expected.entries
  expect matches.rows(scorecard.text(written.game)) == expected.rows()
  expect written.game.chase().map(chase => Int(chase.target)) == expected.card.target

  for index, paragraph in plain.paragraphs {
    (text, faced) = (paragraph.text(), expected.entries[index].faced)
    flag = written.flags[sheet_count + index]
    marked = flag.map(found => found.names.map(span => text[span.start..span.end]).join(" "))

    // An initial isn't marked, and nor is a hyphen.
    doubtful = paragraph.doubtful_names(faced).join(" ").replace("O'", "").replace("-", " ")
    expect (text, marked) == (text, if doubtful.is_empty() { none } else { some(doubtful) })
    if (flag, paragraph.doubted(faced), faced) is (some(found), some(was), some(now)) {
      expect found.message == "Written with {was.striker} on strike, but {now.striker} faced it"
    }
  }
}

// Each paragraph is exported in order, a delivery with its label above it and any mark below it.
fn expect_exported(written: Commentary, plain: Plain) {
  exported = export.text(written)
  var rest = exported[..]
  for index, entry in book(plain.paragraphs).entries {
    paragraph = plain.paragraphs[index]
    var block = copy paragraph.text().trim_prefix("Note: ")
    if entry.faced is some(ball) {
      free_hit = if ball.is_free_hit { "  Free hit" } else { "" }
      block = "{ball.number}  {ball.bowler} to {ball.striker} ({ball.score}){free_hit}\n{block}"
    }

    (_, some(after)) = rest.cut_text("\n\n{block}") else panic("the export lacks {block}")
    is_flagged = not paragraph.doubtful_names(entry.faced).is_empty()
    (below, _) = after.cut_text("\n\n")
    expect (block, below.contains("[Check: Written with")) == (block, is_flagged)
    expect (block, below.contains("[Check: ")) == (block, is_flagged or entry.is_marked)
    rest = after
  }

  expect rest.ends_with("SCORECARD\n\n{scorecard.text(written.game)}")
}

type Action =
  | add
  | correct
  | reword
  | abandon
  | insert
  | paste
  | delete
  | erase
  | accept
  | undo
  | redo
  | reopen

// Does the same thing in both editors, and leaves the real one's draft open.
fn act(action: Action, edit desk: Desk, edit plain: Plain, edit rng: Rng) {
  size = plain.paragraphs.size
  flagged = plain.flagged()
  at = if action is :add or size == 0 {
    size
  } else if action is :reword | :accept and not flagged.is_empty() {
    matches.pick(edit rng, flagged)
  } else {
    rng.below(size)
  }

  made = plain.make_up(edit rng, at)
  desk.go_up_to(sheet_count + at)
  match action {
    :undo => {
      desk.press(keys.undo)
      plain.undo()
    }
    :redo => {
      desk.press(keys.redo)
      plain.redo()
    }
    :reopen => {
      desk = Desk(samples.reopened(desk.written().value), screen_size)
      plain = Plain { ..plain, earlier: [], undone: [] }
    }
    _ if at == size => {
      desk.put_in(made)
      plain.splice(at, 0, [made])
    }
    :add | :insert => {
      desk.press(keys.insert)
      desk.put_in(made)
      plain.splice(at, 0, [made])
    }
    :paste => {
      desk.send(:paste("{made.text()}\r".repeat(2)))
      plain.splice(at + 1, 0, [made, made])
    }
    :delete | :erase => {
      desk.press(if action is :delete { keys.delete } else { keys.clear_line })
      plain.splice(at, 1, [])
    }
    :accept => {
      desk.press(keys.accept)
      if flagged.has(at) {
        plain.splice(at, 1, [Written { ..plain.paragraphs[at], seen: [] }])
      }
    }
    :correct | :reword | :abandon => {
      was = copy plain.paragraphs[at]
      var now = if action is :reword {
        Written { ..was, names: made.names }
      } else {
        Written { ..was, line: made.line }
      }

      card = book(plain.paragraphs[..at]).card
      if not now.seen.is_empty() {
        now.seen.push(Batting { striker: card.striker(), other: card.other() })
      }

      desk.put_in(now)
      if now.text() != was.text() { plain.splice(at, 1, [now]) }
      if action is :abandon {
        desk.send(:key(:escape, :plain))
        if now.text() != was.text() { plain.undo() }
      }
    }
  }
}

// The match starts with a correction that flags at least its second ball.
// If it `is_limited`, it has one over a side, and a chase.
fn correct_a_match(seed: u64, actions: [Action], is_limited: Bool = false) {
  var rng = random.new(seed), plain = Plain { is_limited }
  opening = Written { line: :ball(:two), names: [] }
  plain.change([opening, Written { line: :ball(:four), names: ["Abel"] }])
  for at in 2..(if is_limited { 20 } else { 12 }) {
    made = match at {
      2 if is_limited => Written { line: :overs(1), names: [] }
      8 if is_limited => Written { line: :innings("Essex"), names: [] }
      else => plain.make_up(edit rng, at)
    }

    plain.splice(at, 0, [made])
  }

  plain.earlier.clear()

  texts = model.sheets() + plain.paragraphs.map(each => each.text())
  var desk = Desk(samples.written(texts.join("|")), screen_size)
  corrected = Written { ..plain.paragraphs[0], line: :ball(:three) }
  desk.go_up_to(sheet_count)
  desk.put_in(corrected)
  desk.press("\r")
  plain.splice(0, 1, [corrected])
  expect plain.flagged().has(1)

  for action in actions {
    act(action, edit desk, edit plain, edit rng)
    expect_same(desk.written(), plain)
    desk.press("\r")
    expect_same(desk.written(), plain)
    expect_exported(desk.written(), plain)
  }
}

test "after any corrections, the editor agrees with a plain one" (
  seed: u64,
  actions: List<Action>,
) {
  correct_a_match(seed, actions.first_items(20))
}

test "after any corrections to either innings, the result agrees with a plain editor's" (
  seed: u64,
  actions: List<Action>,
) {
  correct_a_match(seed, actions.first_items(12), is_limited: true)
}

test "any two actions while a flag stands agree with a plain editor, and can be taken back" {
  run_as_written()  // The test above is run on damaged input.
  (first, second) = (each(Action.all), each(Action.all))
  correct_a_match(u64(Int(first) * 100 + Int(second)), [first, second, :undo, :undo, :undo, :redo])
}
