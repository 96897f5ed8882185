import ./editor { after_keys }
import ./keys

const sheets = "Team: Kent: Ann Abel, Bea Bell, Cat Bell\rTeam: Essex: Zoe Zane\rBowler: zane\r"

fn expect_on_screen(pressed: Str, expected: [Str]) { after_keys(pressed).expect_screen(expected) }

test "each paragraph is labeled, and so is the ball to come" {
  expect_on_screen("{sheets}Hello\rfour, a\t drives\rwide\rsingle\r", [
    " Kent 6/0   0.2 overs   Extras 1",
    " On strike: Bea Bell 0 (0)   Ann Abel 5 (2)",
    " Bowling:   Zoe Zane 0.2-0-6-0   This over 4 wd 1",
    "       note                     │ Hello",
    "   0.1 4      Abel          4/0 │ four, Abel drives",
    "   0.2 wd     Abel          5/0 │ wide",
    "   0.2 1      Abel          6/0 │ single",
    "   0.3        B Bell            ┃",
  ])
}

test "a label tells apart two batters with the same initial and surname" {
  expect_on_screen("Team: India: Rohit Sharma, Rahul Sharma\rsingle\rdot", [
    "   0.1 1      Rohit Shar…   1/0 │ single",
    "   0.2 •      Rahul Shar…   1/0 ┃ dot",
  ])
}

test "teammates have different labels, whatever part of a name they share" {
  players = ["Ann Bell", "Amy Bell", "Bea Bell", "A Bell", "Bell", "Ann Abel", "Ann de Bell"]
  (first, second) = (each(players), each(players))
  if first == second { return }
  screen = after_keys("Team: Kent: {first}, {second}\r1\r1").screen()
  labels = screen.lines().filter(line => line.ends_with("│ 1") or line.ends_with("┃ 1"))
  expect labels.size == 2 and labels[0][14..25] != labels[1][14..25]
}

test "the names that Tab would give are offered" {
  expect_on_screen("{sheets}six, be", ["Tab: Bell · Bea Bell"])
  expect_on_screen("Team: Kent: Ann Ames, Bea Abel\rsix, bea a", ["Tab: Abel · Ames · Ann Ames"])
  expect_on_screen("{sheets}six, xy\t", ["No player's name starts like that."])
}

test "a correction reworks the labels, and its flag can be accepted" {
  corrected = "{sheets}two\rfour, Abel drives\r{keys.up}{keys.up}{keys.clear_line}three\r"
  expect_on_screen(corrected, [
    "!  0.2 4      B Bell        7/0 │ four, Abel drives",
    "Written with Ann Abel on strike",
    "1 paragraph to check",
  ])
  expect_on_screen("{corrected}{keys.next_check}", ["press Ctrl-K"])
  expect_on_screen("{corrected}{keys.next_check}{keys.accept}", [
    "   0.2 4      B Bell        7/0 ┃ four, Abel drives",
  ])
  expect_on_screen("{corrected}{keys.undo}", [
    "   0.2 4      Abel          6/0 │ four, Abel drives",
  ])
}

test "typing over the scorecard or the help loses no key" {
  expect_on_screen("{sheets}four\r{keys.scorecard}", ["Ann Abel  not out"])
  expect_on_screen(keys.help, ["OUTCOMES"])
  expect_on_screen("{each(keys.scorecard, keys.help)}six", ["6/0 ┃ six"])
}

test "leaving the scorecard or the help keeps the draft" {
  back = each(
    "{keys.scorecard}{keys.scorecard}",
    "{keys.scorecard}\r",
    "{keys.help}{keys.help}",
    "{keys.help}{keys.up}\r",
  )
  expect_on_screen("four\rsix{back}", ["10/0 ┃ six"])
}

test "the screen says when the side is all out" {
  expect_on_screen("lbw\r".repeat(10), ["All out. Type Innings:"])
}

test "the cursor stays on the screen in a long match, and in a long paragraph" {
  pressed = each("dot\r".repeat(40), "dot\r".repeat(40) + keys.up.repeat(30), "word ".repeat(150))
  frame = after_keys("{pressed}§", (40, 12)).frame
  (_, row) = frame.cursor else panic("there's no cursor")
  expect frame.text().lines()[row].contains("§")
}

table Press    | code: Text {
  single       | "1 Abel "
  wicket       | "lbw\r"
  wide_letters | "界é"
  enter        | "\r"
  tab          | "\t"
  up           | keys.up
  down         | keys.down
  page_up      | keys.page_up
  page_down    | keys.page_down
  left         | keys.left
  backspace    | keys.backspace
  insert       | keys.insert
  delete       | keys.delete
  undo         | keys.undo
  next_check   | keys.next_check
  scorecard    | keys.scorecard
  click        | keys.click(9, 6)
  paste        | keys.paste("4\r{keys.help}Bell")
}

test "any keys can be pressed on a screen of any size" (
  presses: List<Press>,
  columns: u8,
  rows: u8,
) {
  pressed = presses.first_items(20).map(press => press.code).join("")
  _ = after_keys("Team: K: Abel, Bell\r{pressed}", (columns % 100, rows % 30))
}

test "the labels follow from runs off a no-ball" {
  expect_on_screen("{sheets}No ball, single to cover\rdot", [
    "   0.1 nb+1   Abel          2/0 │ No ball, single to cover",
    "   0.1 •      B Bell        2/0 ┃ dot",
  ])
}
