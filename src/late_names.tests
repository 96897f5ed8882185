// Corrections that are made before the batters are on a team sheet.
import io
import random { Rng }
import system { FakeDisk }
import ./app { App }
import ./commentary { Commentary }
import ./editor { Desk, retype }
import ./export
import ./file
import ./keys
import ./matches { pick }
import ./samples { england_australia, reopened }

with Fs, Disk, FileInfo, FileControl = FakeDisk.new()

const crawley_flag = "Written with Zak Crawley on strike, but Ben Duckett faced it"

test "a correction is flagged once the sheets give the batter's name" {
  var desk = editor.typed("two|Four! Crawley drives")
  desk.change("two", "three")
  if each(false, true) { desk = Desk(reopened(desk.written().value)) }
  desk.write(england_australia)
  expect desk.marked() == ["0.2 Four! Crawley drives"]
  expect desk.screen().contains("Written with Zak Crawley on strike")
  expect export.text(desk.written()).contains("\nFour! Crawley drives\n[Check: {crawley_flag}]")
}

test "late sheets flag nothing if there was no correction, or it was taken back" {
  var desk = editor.typed("two|Four! Crawley drives{each("", ", and Duckett claps")}")
  if each(false, true) {
    desk.change("two", "three")
    desk.change("three", "two")
  }

  desk.write(england_australia)
  expect desk.marked().is_empty()
}

test "a correction is flagged once a short sheet gains the name, until it's accepted" {
  short = "Team: England: Zak Crawley, Ben Duckett"
  var desk = editor.typed("{short}|bowled|two|Four! Pope drives")
  desk.change("two", "three")
  desk.change(short, "{short}, Ollie Pope")
  expect desk.written().warnings(3)
    == ["Written with Ollie Pope on strike, but Ben Duckett faced it"]

  desk.press("{keys.next_check}{keys.accept}")
  expect desk.marked().is_empty() and reopened(desk.written().value).check_count() == 0
}

test "a correction is flagged though nobody seems to move until there are sheets" {
  (correction, striker) = each([
    ("Batter: Pope", "Ollie Pope"),
    ("Retired: Crawley", "Ollie Pope"),
    ("Strike: Duckett", "Ben Duckett"),
    ("Innings: Australia", "Travis Head"),
    ("Innings:", "Travis Head"),
  ])
  var desk = editor.typed("Hello|Four! Crawley drives")
  desk.change("Hello", correction)
  desk.write(england_australia)
  expect desk.written().warnings(1)
    == ["Written with Zak Crawley on strike, but {striker} faced it"]
}

test "an instruction that only waits for a sheet isn't a correction" {
  expect editor.typed("Batter: Pope|Four! Crawley can only watch|{england_australia}")
    .marked()
    .is_empty()
}

test "a match that was saved with no sheets, and no side for its batters, can be corrected" {
  pair = `"written_for":{"striker":"Batter 1","non_striker":"Batter 2"}`
  io.save(
    "match",
    `{"paragraphs":[{"text":"two",@},{"text":"Four! Crawley drives",@}]}`.replace("@", pair),
  )
  var desk = Desk(file.open("match").1)
  desk.change("two", "three")
  desk.write(england_australia)
  expect desk.written().warnings(1) == [crawley_flag]
}

// What the program saves once `two` has been changed to `three` above `Four! Crawley drives`.
const waiting_file = `{"paragraphs":[{"text":"three","written_for":FIRST},`
  + `{"text":"Four! Crawley drives","written_for":SECOND,"past":{"sheet_sizes":[0,0],"wordings":`
  + `[{"text":"Four! Crawley drives","prose_start":4,"typed_for":[FIRST],"faced_by":[SECOND]}]}}]}`

test "a correction that's waiting for a name keeps its saved form" {
  pair = `{"striker":"Batter X","non_striker":"Batter Y","unnamed":{"side":0,"ignored":0}}`
  line = waiting_file
    .replace("FIRST", pair.replace("X", "1").replace("Y", "2"))
    .replace("SECOND", pair.replace("X", "2").replace("Y", "1"))

  var desk = editor.typed("two|Four! Crawley drives")
  desk.change("two", "three")
  _ = reopened(desk.written().value)
  expect io.read_text("match") == "{line}\n"

  io.save("match", line)
  desk = Desk(file.open("match").1)
  desk.write(england_australia)
  expect desk.written().warnings(1) == [crawley_flag]
}

test "prose that's reworded before the sheets is flagged only if the correction is taken back" {
  var desk = editor.typed("two|Four! Crawley drives")
  desk.change("two", "three")
  desk.change("Four! Crawley drives", "Four! Duckett drives")
  desk = Desk(reopened(desk.written().value))
  desk.write(england_australia)
  expect desk.marked().is_empty()

  desk.change("three", "two")
  expect desk.written().warnings(1)
    == ["Written with Ben Duckett on strike, but Zak Crawley faced it"]
}

test "late sheets flag the name in a dismissal, which takes the new striker" {
  var desk = editor.typed("two|Out! Crawley is bowled")
  desk.change("two", "three")
  desk.write(england_australia)
  expect desk.written().game.labels[1].remarks == ["Ben Duckett b Bowler 1 0 (1)"]
  expect desk.written().warnings(1) == [crawley_flag]
}

// Dot Dean and Jo Ball have outcomes for names.
const sides: List<List<Text>> = [
  ["Ann Abel", "Dot Dean", "Cat Cole", "Jo Ball"],
  ["Zoe Zane", "Yas York", "Xan Xu"],
]

// None of these has a name in it, so who faces each ball is the same with a sheet or without.
const openings: List<Text> = [
  "dot ball",
  "two",
  "single",
  "three",
  "wide",
  "bowled",
  "run out non-striker",
  "Note:",
  "Innings:",
]

// A team has no sheet until it has a player, or the second team has one.
fn sheet(side: Size, listed: [Size; 2]) -> Text {
  if listed[side..].sum() == 0 { return "No team news" }
  "Team: Side {side}: {sides[side][..listed[side]].join(", ")}"
}

fn prose(edit rng: Rng) -> Text {
  words: List<Text> = sides[0] + sides[0][..2] + sides[1] + ["the batter", "nobody", "nobody"]
  "{pick(edit rng, words)} and {pick(edit rng, words)}"
}

fn paragraph(opening: Str, words: Str) -> Text {
  if opening == "Innings:" { opening } else { "{opening}. So {words}" }
}

// The same match in two editors. One began with full sheets, and the other has `listed` players.
type Twins { early: App, late: App, listed: [Size; 2] = [0, 0] }

fn app_with(listed: [Size; 2]) -> App {
  var app = App.new(Commentary.new([]))
  app.paste("{sheet(0, listed)}\r{sheet(1, listed)}")
  app
}

// Each is left with the cursor at the end.
fn Twins.in_both(edit self, action: fn(edit App)) {
  action(edit @early)
  action(edit @late)
  @early.go_to_end()
  @late.go_to_end()
}

fn Twins.list(edit self, side: Size, count: Size) {
  @listed[side] = min(@listed[side] + count, sides[side].size)
  for at in 0..2 { retype(edit @late, at, sheet(at, @listed)) }
  @late.go_to_end()
}

type Action = correct | reword | insert | delete | accept | list | reopen

fn Twins.act(edit self, action: Action, edit rng: Rng) {
  at = 2 + rng.below(@early.shown.paragraphs.size - 2)
  text = copy @early.shown.paragraphs[at].text
  (opening, words) = text.cut_text(". So ")
  (new_opening, new_words) = (pick(edit rng, openings), prose(edit rng))
  match action {
    :correct => @in_both((edit app) => retype(edit app, at, paragraph(new_opening, words else "")))
    :reword => @in_both((edit app) => retype(edit app, at, paragraph(opening, new_words)))
    :insert => @in_both((edit app) => {
      app.go_to(at)
      app.insert_above()
      app.paste(paragraph(new_opening, new_words))
    })
    :delete => @in_both((edit app) => retype(edit app, at, ""))
    :accept => if @early.shown.flags[at] is not none and @late.shown.flags[at] is not none {
      @in_both((edit app) => {
        app.go_to(at)
        _ = app.accept_flag()
      })
    }
    :list => @list(rng.below(2), 1)
    :reopen => @late = App.new(reopened(@late.written().value))
  }
}

test "whenever the names are given, the flags end up as if the sheets had come first" (seed: u64) {
  var rng = random.new(seed)
  var twins = Twins { early: app_with([4, 3]), late: app_with([0, 0]) }
  for _ in 0..6 { twins.act(:insert, edit rng) }
  for _ in 0..rng.below(24) {
    twins.act(if rng.chance(0.3) { :correct } else { pick(edit rng, Action.all) }, edit rng)
  }

  for side in 0..2 { twins.list(side, sides[side].size) }

  // They go on agreeing, so they also remember the same batters.
  for _ in 0..3 {
    expect twins.late.shown.flags == twins.early.shown.flags
    twins.act(:correct, edit rng)
  }
}

test "a ball that's changed back and forth is flagged as with the sheets, and takes no more room" {
  run_as_written()
  words = each("Abel", "Dean", "Cole", "Abel and Dean", "Dean and Cole")
  balls = ["two", "three", "bowled", "run out non-striker"]
  (first, second) = (each(balls), each(balls))
  var twins = Twins { early: app_with([4, 3]), late: app_with([0, 0]) }, sizes = List<Int>()
  twins.in_both((edit app) => app.paste("two\rFour! {words}"))
  for turn in 0..10 {
    twins.in_both((edit app) => retype(edit app, 2, if turn % 2 == 0 { first } else { second }))
    sizes.push(
      twins.late.shown.paragraphs[3].past.map(past => past.wordings[0].faced_by.size) else 0
    )

    var named = copy twins
    named.list(0, 4)
    expect named.late.shown.flags == named.early.shown.flags
  }

  expect sizes[9] == sizes[3]
}
