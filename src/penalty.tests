// Penalties that name their side, typed into the editor and read back from its screen and export.
import ./editor { Desk, expect_refused, unlimited }
import ./export
import ./game

// The heading of each innings on the scorecard.
fn Desk.scores(self) -> List<Text> { @card().filter(row => row.contains("/")) }

test "a penalty to the side that's batting is like one that names no side" {
  desk = unlimited("four|Penalty: 5 to England|Penalty: 5 to the batting side|Penalty: 5")
  desk.expect_top(["England 19/0   0.1 overs"])
  expect desk.marked().is_empty() and desk.screen().count("│ 5 penalty runs to England") == 3
  expect desk.card() == unlimited("four|Penalty: 5|Penalty: 5|Penalty: 5").card()
}

test "the fielding side's runs go on its innings, and follow a correction" {
  penalty = "Penalty: 5 runs to england, for damaging the pitch"
  var desk = unlimited("four|Innings:|two|{penalty}")
  desk.expect_top(["Australia 2/0", "England 9/0"])
  expect desk.scores() == ["England 9/0", "Australia 2/0"] and desk.card().has("Extras (pen 5) 5")
  expect desk.screen().contains(" 4/0 │ four")
  expect desk.screen().contains("│ 5 penalty runs to England")

  desk.change(penalty, penalty.replace("england", "Australia"))
  desk.expect_top(["Australia 7/0", "England 4/0"])
  expect desk.screen().contains("│ 5 penalty runs to Australia")

  _ = desk.press("\x1a")
  desk.expect_top(["Australia 2/0", "England 9/0"])
}

test "the fielding side's runs go on its latest innings alone" {
  penalty = "dot|Penalty: 5 to the fielding side"
  expect unlimited("four|Innings:|six|Innings:|two|Innings:|{penalty}").scores()
    == ["England 4/0", "Australia 6/0", "England 7/0", "Australia 0/0"]

  // Australia follow on.
  expect unlimited("four|Innings:|two|Innings: Australia|{penalty}").scores()
    == ["England 9/0", "Australia 2/0", "Australia 0/0"]
}

test "what was said of an innings keeps the score as it then stood" {
  desk = unlimited("four|{"bowled|".repeat(10)}Innings:|Penalty: 5 to England")
  expect desk.scores() == ["England 9/10", "Australia 0/0"]
  exported = export.text(desk.written())
  expect exported.contains("-- England all out for 4 --") and exported.contains(" 10-4 (")
}

test "a penalty whose \"to\" names no one side is marked, and has no effect" {
  before = each([unlimited("dot"), unlimited("dot|Innings:|dot")])
  name = each(" India", " Smith", "", " the bowling side", " the fielding sides", " Eng")
  expect_refused(before, "Penalty: 5 to{name}", "name one side")
}

// Who gets the runs while the second team bats, or else "marked".
fn receiver(penalty: Str, first: Str = "Sri Lanka", second: Str = "England") -> Text {
  scored = game.score(["Team: {first}", "Team: {second}", "dot", "Innings:", "Penalty:{penalty}"])
  match (scored.finished[0].innings.total, scored.current.innings.total, scored.labels[4].problem) {
    (5, 0, none) => first
    (0, 5, none) => second
    (0, 0, some(_)) => "marked"
    else => panic("the runs weren't given once")
  }
}

test "a side is named in any case, and words may follow" {
  opening = each(" 5 to", "5   TO ", " five to", " 5 runs to", " Five  RUNS  To")
  (name, side) = each([
    ("Sri Lanka", "Sri Lanka"),
    ("SRI LANKA", "Sri Lanka"),
    ("lanka", "Sri Lanka"),
    ("The Fielding Side", "Sri Lanka"),
    ("england", "England"),
    ("THE BATTING SIDE", "England"),
  ])
  rest = each("", ".", " for time wasting", ", not to England or to Sri Lanka")
  expect receiver("{opening} {name}{rest}") == side
}

test "no other wording names a side" {
  desk = unlimited("Penalty: 5, as the ball ran on to the helmet")
  expect desk.scores() == ["England 5/0"] and desk.marked().is_empty()

  words = each(
    ", to",
    " runs, to",
    " for",
    " against",
    " awarded to",
    " run to",
    " penalty runs to",
    " towards",
    "",
    " - to",
  )
  expect receiver("5{words} Sri Lanka") == "England"
}

test "a name that fits both teams, or only by its \"the\", is marked" {
  expect receiver("5 to South", "South Africa", "South Australia") == "marked"
  expect receiver("5 to South Africa", "South Africa", "South Australia") == "South Africa"
  expect receiver("5 to England A", "England A") == "England A"
  expect receiver("5 to England", "England A") == "England"

  (name, side) = each([
    ("the Blaze", "The Blaze"),
    ("Blaze", "The Blaze"),
    ("the fielding side", "Essex"),
    ("the bowling side", "marked"),
    ("the Essex total", "marked"),
  ])
  expect receiver("5 to {name}", "Essex", "The Blaze") == side
}

test "a penalty that names a side still needs its number" {
  expect receiver(each("to England", "50 to Sri Lanka", "5to Sri Lanka")) == "marked"
}

test "a penalty in the chase raises the target, unless I've set it" {
  chase = "Overs: 2|four|Innings:|two"
  unlimited("{chase}|Penalty: 5 to England").expect_top(["England 9/0", "Target 10   Need 8 from"])
  unlimited("{chase}|Target: 7|Penalty: 5 to England").expect_top(["England 9/0", "Target 7 "])
  expect_refused(unlimited("{chase}|four"), "Penalty: 5 to England", "the match is over")
}
