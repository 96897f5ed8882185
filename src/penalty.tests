// Penalties that name their side, typed into the editor and read back from its screen and export.
import ./editor { Desk, expect_refused, with_sheets }
import ./export
import ./game
import ./keys
import ./matches

// The heading of each innings on the scorecard.
fn Desk.scores(self) -> List<Text> { @card().filter(row => row.contains("/")) }

test "a penalty to the side that's batting is like one that names no side" {
  desk = with_sheets("four|Penalty: 5 to England|Penalty: 5 to the batting side|Penalty: 5")
  desk.expect_top(["England 19/0   0.1 overs"])
  expect desk.marked().is_empty() and desk.screen().count("│ 5 penalty runs to England") == 3
  expect desk.card() == with_sheets("four|Penalty: 5|Penalty: 5|Penalty: 5").card()
}

test "the fielding side's runs go on its innings, and follow a correction" {
  penalty = "Penalty: 5 runs to england, for damaging the pitch"
  var desk = with_sheets("four|Innings:|two|{penalty}")
  desk.expect_top(["Australia 2/0", "England 9/0"])
  expect desk.scores() == ["England 9/0", "Australia 2/0"] and desk.card().has("Extras (pen 5) 5")
  expect desk.screen().contains(" 4/0 │ four")
  expect desk.screen().contains("│ 5 penalty runs to England")

  desk.change(penalty, penalty.replace("england", "Australia"))
  desk.expect_top(["Australia 7/0", "England 4/0"])
  expect desk.screen().contains("│ 5 penalty runs to Australia")

  desk.press(keys.undo)
  desk.expect_top(["Australia 2/0", "England 9/0"])
}

test "the fielding side's runs go on its latest innings alone" {
  penalty = "dot|Penalty: 5 to the fielding side"
  expect with_sheets("four|Innings:|six|Innings:|two|Innings:|{penalty}").scores()
    == ["England 4/0", "Australia 6/0", "England 7/0", "Australia 0/0"]

  // Australia follow on.
  expect with_sheets("four|Innings:|two|Innings: Australia|{penalty}").scores()
    == ["England 9/0", "Australia 2/0", "Australia 0/0"]
}

test "what was said of an innings keeps the score as it then stood" {
  desk = with_sheets("four|{"bowled|".repeat(10)}Innings:|Penalty: 5 to England")
  expect desk.scores() == ["England 9/10", "Australia 0/0"]
  exported = export.text(desk.written())
  expect exported.contains("-- England all out for 4 --") and exported.contains(" 10-4 (")
}

test "a penalty whose \"to\" names no one side is marked, and has no effect" {
  before = each([with_sheets("dot"), with_sheets("dot|Innings:|dot")])
  name = each(" India", " Smith", "", " the bowling side", " the fielding sides", " Eng")
  expect_refused(before, "Penalty: 5 to{name}", "name one side")
}

// Who gets the runs while the second team bats, or else "marked".
fn receiver(penalty: Str, first: Str = "Sri Lanka", second: Str = "England") -> Text {
  scored = game.score(["Team: {first}", "Team: {second}", "dot", "Innings:", "Penalty:{penalty}"])
  match (scored.finished[0].innings.total, scored.current.innings.total, scored.labels[4].problem) {
    (5, 0, none) => first
    (0, 5, none) => second
    (0, 0, some(_)) => "marked"
    else => panic("the runs weren't given once")
  }
}

test "a side is named in any case, and words may follow" {
  opening = each(" 5 to", "5   TO ", " five to", " 5 runs to", " Five  RUNS  To")
  (name, side) = each([
    ("Sri Lanka", "Sri Lanka"),
    ("SRI LANKA", "Sri Lanka"),
    ("lanka", "Sri Lanka"),
    ("The Fielding Side", "Sri Lanka"),
    ("england", "England"),
    ("THE BATTING SIDE", "England"),
  ])
  rest = each("", ".", " for time wasting", ", not to England or to Sri Lanka")
  expect receiver("{opening} {name}{rest}") == side
}

test "no other wording names a side" {
  desk = with_sheets("Penalty: 5, as the ball ran on to the helmet")
  expect desk.scores() == ["England 5/0"] and desk.marked().is_empty()

  words = each(
    ", to",
    " runs, to",
    " for",
    " against",
    " awarded to",
    " run to",
    " penalty runs to",
    " towards",
    "",
    " - to",
  )
  expect receiver("5{words} Sri Lanka") == "England"
}

test "a name that fits both teams, or only by its \"the\", is marked" {
  expect receiver("5 to South", "South Africa", "South Australia") == "marked"
  expect receiver("5 to South Africa", "South Africa", "South Australia") == "South Africa"
  expect receiver("5 to England A", "England A") == "England A"
  expect receiver("5 to England", "England A") == "England"

  (name, side) = each([
    ("the Blaze", "The Blaze"),
    ("Blaze", "The Blaze"),
    ("the fielding side", "Essex"),
    ("the bowling side", "marked"),
    ("the Essex total", "marked"),
  ])
  expect receiver("5 to {name}", "Essex", "The Blaze") == side
}

test "a penalty that names a side still needs its number" {
  expect receiver(each("to England", "50 to Sri Lanka", "5to Sri Lanka")) == "marked"
}

test "a penalty in the chase raises the target, unless I've set it" {
  chase = "Overs: 2|four|Innings:|two"
  with_sheets("{chase}|Penalty: 5 to England")
    .expect_top(["England 9/0", "Target 10   Need 8 from"])
  with_sheets("{chase}|Target: 7|Penalty: 5 to England").expect_top(["England 9/0", "Target 7 "])
  expect_refused(with_sheets("{chase}|four"), "Penalty: 5 to England", "the match is over")
}

// What the scorecard says that a side will start with, which the export has to agree with.
fn Desk.head_start(self) -> Text? {
  var shown = copy self
  shown.press(keys.scorecard)
  lines = matches.rows(shown.screen()).filter(row => row.contains("will start"))
  expect matches.rows(export.text(@written())).filter(row => row.contains("will start")) == lines
  expect lines.size <= 1
  lines.first()
}

test "a side that hasn't batted starts its first innings with its penalty runs" {
  var desk = with_sheets("four|Penalty: 5 to Australia|single")
  desk.expect_top(["England 5/0   0.2 overs", "On strike: Ben Duckett"])
  expect desk.head_start() == "Australia will start with 5 penalty runs"
  expect desk.screen().contains("│ 5 penalty runs to Australia") and desk.marked().is_empty()

  desk.write("Innings:")
  desk.expect_top(["Australia 5/0   0.0 overs   Extras 5"])
  expect desk.head_start() is none and desk.card().has("Extras (pen 5) 5")

  desk.write("two")
  desk.expect_top(["Australia 7/0", "On strike: Travis Head 2 (1)"])
  expect desk.screen().contains("   0.1 2      Head          7/0 │ two")
}

test "several penalties add up, and only the first innings starts with them" {
  var desk = with_sheets("dot|Penalty: 5 to Australia|Penalty: 5 to Australia")
  expect desk.head_start() == "Australia will start with 10 penalty runs"
  desk.write("Innings:|dot|Innings:|dot|Innings:")
  expect desk.scores() == ["England 0/0", "Australia 10/0", "England 0/0", "Australia 0/0"]

  expect with_sheets("Penalty: 1 to Australia").head_start()
    == "Australia will start with 1 penalty run"
  expect with_sheets("Penalty: 0 to Australia").head_start() is none
}

test "an innings with nothing but its head start can be replaced, and the runs are kept once" {
  started = "six|Penalty: 5 to Australia|Innings:"
  again = with_sheets("{each("", "Overs: 2|")}{started}|Innings: Australia")
  expect again.scores() == ["England 6/0", "Australia 5/0"] and again.marked().is_empty()

  var desk =
    with_sheets("Penalty: 5 to Australia|Innings: Australia|Penalty: 2 to England|Innings:")
  expect desk.scores() == ["England 2/0"]
  expect desk.head_start() == "Australia will start with 5 penalty runs"
  desk.write("dot|Innings:")
  expect desk.scores() == ["England 2/0", "Australia 5/0"]

  expect with_sheets("{started}|{each("wide", "Penalty: 1")}|Innings:").scores()
    == ["England 6/0", "Australia 6/0", "England 0/0"]
}

test "a penalty stays with the team that it names when a correction changes who is batting" {
  var desk = with_sheets("four|Lunch|two|Penalty: 5 to Australia|Penalty: 1 to the fielding side")
  expect desk.head_start() == "Australia will start with 6 penalty runs"
  desk.change("Lunch", "Innings:")
  expect desk.scores() == ["England 5/0", "Australia 7/0"] and desk.head_start() is none
}

test "a head start counts in the chase, and can win it" {
  penalty = "Penalty: 5 to the fielding side"
  with_sheets("Overs: 1|{"two|".repeat(6)}{penalty}|Innings:")
    .expect_top(["Australia 5/0", "Target 13   Need 8 from 6 balls"])

  desk = with_sheets("Overs: 1|four|{penalty}|Innings:")
  won = "Australia won by 10 wickets with 6 balls left"
  expect desk.last_remarks() == [won] and desk.card()[0] == won
}

test "a penalty leaves the ball count, the wickets, the strike and a free hit alone" {
  before = with_sheets("Overs: 2|{each("", "six|six|Innings:|")}bowled|no ball, single")
  var after = copy before
  after.write("Penalty: {each(1, 5)} to {each("England", "Australia")}")
  (was, now) = (before.written().game, after.written().game)
  expect after.marked().is_empty() and now.crease() == was.crease() and now.is_free_hit()
  expect now.current.innings.legal_balls == 1 and now.current.innings.falls.size == 1
}

test "the help has the form that names a side" {
  var desk = with_sheets("dot")
  desk.press(keys.help)
  desk.expect_screen(["Penalty: 5 to Australia", "5 runs to the fielding side"])
}
