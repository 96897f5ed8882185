// Limited-overs matches, typed into the editor and read back from its screen and its export.
import ./editor { Desk, expect_refused, with_sheets }
import ./export
import ./innings { Limit }
import ./keys
import ./samples { england_australia }
import ./scorecard

fn dots(count: Size) -> Text { List.filled(count, "dot").join("|") }

// England make 11/0 in two overs.
const first = "four|wide|six|{dots(10)}"

fn two_overs(paragraphs: Str) -> Desk { with_sheets("Overs: 2|{paragraphs}") }

test "an innings ends at its limit, with a line that says so" {
  var desk = two_overs(first)
  ending = "End of innings: the overs are up, with England 11/0"
  expect desk.last_remarks() == ["End of over 2 (0 runs): England 11/0, Bowler 2 1.0-1-0-0", ending]
  expect export.text(desk.written()).contains("-- {ending} --")

  desk.write("single|Bowler: Starc")
  expect desk.marked() == ["single", "Bowler: Starc"] and desk.last_remarks().is_empty()
  desk.expect_top(["England 11/0   2.0 overs", "The overs are up. Type Innings:"])

  desk.change("Overs: 2", "Overs: 3")
  desk.expect_top(["England 12/0   2.1 overs"])
}

test "Overs: takes a whole number from 1 to 99, which words may follow" {
  for (text, limit) in [("1", 1), ("99", 99), ("5 a side", 5), ("20.", 20), (" 8, after rain", 8)] {
    expect with_sheets("overs:{text}").written().game.limit == Limit.of(limit)
  }

  text = each("0", "2.3", "100", "", "five", "-5", "2nd", "1,000", "99999999999999999999")
  expect_refused(two_overs("dot"), "Overs: {text}", "from 1 to 99")
}

test "a limit can't be less than the innings has had, and ends it if it's just that" {
  expect_refused(two_overs("{dots(6)}|{each("dot", "wide")}"), "Overs: 1", "more than 1 over")

  desk = two_overs("{dots(6)}|Overs: 1")
  expect desk.marked().is_empty()
  expect desk.last_remarks() == ["End of innings: the overs are up, with England 0/0"]
  desk.expect_top(["The overs are up"])
}

test "once the first innings has ended, a limit is for the second alone" {
  limit = each(1, 3)
  desk = two_overs("{first}|Overs: {limit}|single|Innings:|{dots(limit * 6)}|two")
  expect desk.marked() == ["single", "two"]
  expect desk.card().filter(row => row.starts_with("Total"))
    == ["Total (0 wickets, 2.0 overs) 11", "Total (0 wickets, {limit}.0 overs) 0"]
}

test "with a limit, each side bats once" {
  expect_refused(two_overs(first), "Innings: England", "bats once")
  expect_refused(two_overs("{first}|Innings:"), "Innings:", "bats once")
  expect_refused(
    two_overs("{first}|Innings:|dot"),
    each("Innings:", "Innings: Australia"),
    "bats once",
  )
  expect_refused(with_sheets("dot|Innings: England"), "Overs: 2", "bats once")
  expect_refused(with_sheets("dot|Innings:|dot|Innings:"), "Overs: 2", "bats once")
  expect two_overs("Innings: Australia|dot|Innings:|Innings: England|dot").marked().is_empty()
}

test "nobody new comes in after a wicket on the last ball" {
  card = each([two_overs("{dots(11)}|bowled"), with_sheets("{dots(11)}|bowled|Overs: 2")]).card()
  expect card.has("Zak Crawley not out 0 6 0 0")
  expect card.any(row => row.starts_with("Not batted: Ollie Pope, "))
}

test "nor does a batter who has retired come back then" {
  desk = two_overs("{dots(3)}|Retired: Crawley|{"bowled|".repeat(8)}bowled")
  expect desk.card().has("Zak Crawley retired not out 0 3 0 0")
}

// The last paragraph decided the match, and the result is in each of its places.
fn Desk.expect_result(self, line: Str) {
  @expect_top([" {line}\n"])
  expect @last_remarks().last() is some(remark) and remark == line
  expect @screen().contains("│ {line.first_bytes(40)}")
  exported = export.text(@written())
  expect exported.contains("-- {line} --\n\nSCORECARD\n\n{line}\n\nEngland ")
  expect exported.count(line) == 2
}

test "the result follows each correction of the first innings" {
  won = "Australia won by 9 wickets with 9 balls left"
  var desk = two_overs("{first}|Innings:|six|bowled|six")
  desk.expect_result(won)

  desk.write("dot")
  desk.expect_top(["Australia 12/1   0.3 overs"])
  expect desk.marked() == ["dot"]

  desk.change("four", "six")
  expect desk.marked().is_empty()
    and desk.screen().contains("   0.4 •      Starc        12/1 │ dot")
  expect not desk.screen().contains("won") and not export.text(desk.written()).contains("won")
  desk.expect_top(["Target 14   Need 2 from 8 balls   Required rate 1.50"])

  desk.press(keys.undo)
  desk.expect_top([won])
}

// Australia are 10/0, and need two from the last ball.
const last_ball = "{first}|Innings:|six|four|{dots(9)}"

test "the last ball can win, tie or lose" {
  (ball, score, line) = each([
    ("dot", "10/0", "England won by 1 run"),
    ("single", "11/0", "Match tied"),
    ("four", "14/0", "Australia won by 10 wickets"),
    ("two, run out", "12/0", "Australia won by 10 wickets"),
    ("two, run out Starc", "12/0", "Australia won by 10 wickets"),
    ("1 run out", "11/1", "Match tied"),
    ("bowled", "10/1", "England won by 1 run"),
    ("wide|wide, stumped", "12/0", "Australia won by 10 wickets with 1 ball left"),
  ])
  desk = two_overs("{last_ball}|{ball}")
  desk.expect_result(line)
  desk.expect_top(["Australia {score} "])
  expect desk.marked().is_empty()
  expect desk.card().any(row => row.starts_with("Not batted: Mitchell Starc, "))
}

test "the last wicket ends the chase, unless it's on the winning ball" {
  (balls, line) = each([
    ("bowled", "England won by 11 runs"),
    ("six|five, run out", "Match tied"),
    ("six|six, run out", "Australia won by 1 wicket with 1 ball left"),
  ])
  two_overs("{first}|Innings:|{"bowled|".repeat(9)}{balls}").expect_result(line)
}

test "a penalty can raise the target, or win the match" {
  desk = two_overs("{first}|Penalty: 5|Innings:|six|six|Penalty: 5")
  desk.expect_result("Australia won by 10 wickets with 10 balls left")
  desk.expect_top(["Australia 17/0", "Target 17\n"])
  expect_refused(desk, "Penalty: 5", "the match is over")
}

test "after the result, only notes and team sheets can be followed" {
  var desk = two_overs("{last_ball}|{each("dot", "four")}")
  for text in [
    "wide", "Overs: 3", "Target: 20", "Innings:", "Bowler: Pope", "Batter: Head", "Strike: Head",
    "Retired: Head",
  ] {
    expect_refused(desk, text, "the match is over")
  }

  desk.change("Team: England: Zak Crawley, Ben Duckett, Ollie Pope", "Team: England")
  desk.write("Note: Two points|What a game")
  expect desk.marked().is_empty()

  late = samples.written("Overs: 1|four|Innings:|six|{england_australia}")
  expect late.check_count() == 0 and scorecard.text(late.game).starts_with("Australia won")
}

test "a late Overs: can decide the match, but not by no wickets" {
  two_overs("{first}|Innings:|{dots(6)}|Overs: 1").expect_result("England won by 11 runs")
  with_sheets("four|Innings:|six|Overs: 2")
    .expect_result("Australia won by 10 wickets with 11 balls left")

  all_out = "bowled|".repeat(9) + "bowled"
  with_sheets("four|Innings:|four|{all_out}|Overs: 2").expect_result("Match tied")
  expect_refused(with_sheets("four|Innings:|six|{all_out}"), "Overs: 2", "Put Overs: earlier")
}

test "a match with no limit has no result" {
  desk = with_sheets("four|Innings:|six|six")
  expect desk.marked().is_empty() and desk.card()[0] == "England 4/0"
  desk.expect_top(["Australia 12/0", "On strike"])
  expect not desk.top().contains("Target")
}

test "the top of the screen and each over's line say what's needed" {
  var desk = two_overs("{first}|single")
  desk.expect_top(["Limit 2 overs"])
  desk.write("Innings:")
  desk.expect_top(["Target 12   Need 12 from 12 balls   Required rate 6.00"])
  desk.write("four")
  desk.expect_top(["Target 12   Need 8 from 11 balls   Required rate 4.36"])
  desk.write(dots(5))
  expect desk.last_remarks()
    == ["End of over 1 (4 runs): Australia 4/0, Bowler 1 1.0-0-4-0. Need 8 from 6 balls"]

  two_overs("{last_ball}|wide").expect_top(["Need 1 from 1 ball "])
  two_overs("{first}|Overs: 1|Innings:").expect_top(["Need 12 from 6 balls"])
}

test "nothing is needed once the match is decided" {
  desk = two_overs("{first}|Innings:|{each("{dots(12)}", "{dots(4)}|six|six")}")
  expect desk.last_remarks()[0].starts_with("End of over") and not desk.top().contains("Need")
  expect not desk.last_remarks().any(line => line.contains("Need"))
}

test "a target that I set stays through a correction of the first innings" {
  var desk = two_overs("{first}|Innings:|Overs: 1|Target: 8")
  desk.expect_top(["Target 8   Need 8 from 6 balls   Required rate 8.00"])
  desk.change("four", "six")
  desk.expect_top(["England 13/0", "Target 8 "])
  expect desk.card().has("Total (0 wickets, 2.0 overs) 13")
  desk.write("four|{dots(5)}")
  desk.expect_result("England won by 3 runs")

  two_overs("{first}|Innings:|Target: 8 on DLS|Innings: Australia|Overs: 1")
    .expect_top(["Target 8 "])
}

test "a target that has already been reached ends the chase" {
  two_overs("{first}|Innings:|four|bowled|Target: {each(1, 4)}")
    .expect_result("Australia won by 9 wickets with 10 balls left")
}

test "Target: takes a whole number from 1 to 999, and only in the chase" {
  for before in [two_overs("dot"), two_overs(first), with_sheets("dot|Innings:")] {
    expect_refused(before, "Target: 50", "only be given in the chase")
  }

  for text in ["0", "1000", "1,000", "8.5", "ten", ""] {
    expect_refused(two_overs("{first}|Innings:"), "Target: {text}", "from 1 to 999")
  }
}

// The paragraphs that the screen shows as free hits, which the export has to agree with. The last
// is empty if it's the ball to come.
fn Desk.free_hits(self) -> List<Text> {
  lines = @screen().cut_text("───").1?.lines() else panic("there's a line under the scoreboard")
  var shown = List<Text>()
  for at, line in lines {
    if line.ends_with(" Free hit") {
      shown.push(lines[at - 1].replace("┃", "│").cut_text("│").1?.trim() else "?")
    }
  }

  exported = export.text(@written()).split_text(")  Free hit\n").map(rest => copy rest.cut('\n').0)
  expect exported[1..] == shown.filter(text => not text.is_empty())
  expect @top().contains("Free hit") == shown.has("")
  shown
}

test "a free hit follows a no-ball, and outlasts a wide" {
  var desk = two_overs("no ball")
  expect desk.free_hits() == [""]
  desk.write("wide|bowled")
  desk.expect_top(["England 2/0   0.1 overs"])
  desk.write("bowled")
  desk.expect_top(["England 2/1   0.2 overs"])
  expect desk.free_hits() == ["wide", "bowled"] and desk.marked().is_empty()
  expect desk.last_remarks() == ["Zak Crawley b Bowler 1 0 (3)"]

  desk.change("Overs: 2", "")
  desk.expect_top(["England 2/2"])
  expect desk.free_hits().is_empty()
}

test "only a run out falls to a free hit" {
  (ball, score) = each([
    ("1 run out", "2/1"),
    ("Out! Duckett run out", "1/1"),
    ("no ball, run out", "2/1"),
    ("wide, stumped", "2/0"),
    ("caught Smith", "1/0"),
    ("Out! Crawley is lbw", "1/0"),
    ("hit wicket", "1/0"),
    ("Out!", "1/0"),
  ])
  desk = two_overs("no ball|A hush|Bowler: Starc finishes the over|Penalty: 0|{ball}")
  desk.expect_top(["England {score} "])
  expect desk.free_hits()[0] == ball and desk.marked().is_empty()
}

test "a correction that takes away a free hit gives the wicket, and flags the prose" {
  var desk = two_overs("no ball|bowled|Four! Crawley drives.")
  desk.expect_top(["England 5/0"])
  expect desk.marked().is_empty()

  desk.change("no ball", "dot")
  desk.expect_top(["England 4/1"])
  expect desk.marked() == ["0.3 Four! Crawley drives."]
  expect desk.screen().contains("!  0.3 4      Pope          4/1 │ Four! Crawley drives.")
}

test "a free hit needs a limit by then, and doesn't outlast its innings" {
  expect with_sheets("no ball|Overs: 2|lbw").free_hits() == ["lbw"]
  expect with_sheets("no ball|wide|Overs: 2|lbw").free_hits().is_empty()
  expect two_overs("no ball|Innings:|lbw").free_hits().is_empty()
  expect two_overs("dot|Innings:|no ball").free_hits().is_empty()
  expect two_overs("{"bowled|".repeat(9)}no ball, run out|lbw").free_hits().is_empty()
}

test "a run out that wasn't read on a free hit gets a line of advice" {
  expect two_overs("no ball|Caught! Run out!").screen().contains(`"Run out" wasn't counted`)
}

test "the longest chase fits in 80 columns" {
  desk = two_overs("dot|Innings:|Overs: 99|Target: 999|no ball")
  desk.expect_top(["Target 999   Need 998 from 594 balls   Required rate 10.08   Free hit"])
  two_overs("dot|Innings:|Target: 999|{dots(11)}|no ball")
    .expect_top(["Target 999   Need 998 from 1 ball   Required rate 5988.00   Free hit"])
}

test "a bowler's first delivery in each over beyond their share counts, but is marked" {
  var desk = two_overs("Overs: 5 a side|Bowler: Starc|{dots(14)}")
  expect desk.marked() == ["2.1 dot"]
  desk.expect_top(["Mitchell Starc 1.2-1-0-0"])
  expect export.text(desk.written())
    .contains("[Check: Mitchell Starc has already had a bowler's share of 1 over]")

  desk.change("Overs: 5 a side", "Overs: 6 a side")
  expect desk.marked().is_empty()

  expect with_sheets("Overs: 5|Bowler: Starc|{dots(12)}|wide|{dots(18)}").marked()
    == ["2.1 wide", "4.1 dot"]
  expect with_sheets("Overs: 5|{dots(30)}").marked().is_empty()
  expect with_sheets("Bowler: Starc|{dots(30)}").marked().is_empty()
}

test "a part of an over counts as one, however often the bowler comes back to it" {
  (starc, head) = ("Bowler: Starc finishes the over", "Bowler: Head finishes the over")
  shared = "{starc}|wide|{head}|dot|{starc}|{dots(5)}"
  expect with_sheets("Overs: 5|{shared}|{dots(6)}|two|{head}|four|{starc}|six").marked()
    == ["2.1 two", "2.2 four"]
  expect with_sheets("Overs: 6|{shared}|{dots(6)}|two|{head}|four").marked().is_empty()
}

test "a share goes by the limit at that ball, and is given beside any other warning" {
  expect with_sheets("Overs: 20|Bowler: Starc|{dots(24)}|Overs: 5|two").marked() == ["4.1 two"]
  expect two_overs("Bowler: Starc|{dots(6)}|Bowler: Starc|dot")
      .written().game.labels
      .last()?.problem
    == "Mitchell Starc bowled the last over too. Mitchell Starc has already had a bowler's share of 1 over"
}

test "the help has the rules of a limited-overs match" {
  var desk = with_sheets("dot")
  desk.press(keys.help)
  desk.expect_screen(["Overs: 20", "Target: 110", "free hit", "is a tie", "bowler's share"])
}
