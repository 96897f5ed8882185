import ./matches
import ./model
import ./samples { played }

const zoe_bowling = "Team: Kent: Ann, Bea, Cat, Dot, Eve|Team: Essex: Zoe, Yas, Xan|Bowler: Zoe"

fn last_remarks(paragraphs: Str) -> List<Text> {
  played(paragraphs, zoe_bowling).labels.last()?.remarks else panic("there's a paragraph")
}

test "a scorecard" {
  first_over = "four|wide|single|caught Xan|no ball six|2 leg byes|dot|dot"
  card = text(
    played("{first_over}|Bowler: Yas|1 run out by Zoe|Retired: Cat|Penalty: 5|bye", zoe_bowling)
  )
  expect card == """
    Kent 22/2

    Batter                                  R  B  4s  6s
    Ann     run out (Zoe)                   6  3   1   0
    Bea     c Xan b Zoe                     0  1   0   0
    Cat     retired not out                 6  4   0   1
    Dot     not out                         0  0   0   0
    Eve     not out                         0  1   0   0
    Extras  (b 1, lb 2, w 1, nb 1, pen 5)  10
    Total   (2 wickets, 1.2 overs)         22

    Fall of wickets: 1-6 (Bea), 2-16 (Ann)

    Not batted: Batter 6, Batter 7, Batter 8, Batter 9, Batter 10, Batter 11

    Bowler    O  M   R  W
    Zoe     1.0  0  13  1
    Yas     0.2  0   1  0

    """
}

test "each innings has a card" {
  card = text(played("four|Innings: Essex|six", zoe_bowling))
  expect card.starts_with("Kent 4/0\n") and card.contains("\n\nEssex 6/0\n")
}

test "a wicket, an over and the end of an innings are remarked on" {
  expect last_remarks("four").is_empty()
  expect last_remarks("four|caught and bowled") == ["Ann c & b Zoe 4 (2)"]
  expect last_remarks("four|wide|0|0|0|0|lbw")
    == ["Ann lbw b Zoe 4 (6)", "End of over 1 (5 runs): Kent 5/1, Zoe 1.0-0-5-1"]
  expect last_remarks("0|0|0|0|0|0|wide").is_empty()
  expect last_remarks("bowled|".repeat(9) + "stumped").last() == "Kent all out for 0"
}

// The first number on the card's row with this title, leaving out what's in parentheses.
fn printed_runs(card: Str, title: Str) -> Int? {
  row = try card.lines().first_where(line => line.starts_with("{title} "))
  cells = row.split_text("  ").filter_map(cell => cell.trim().to_int())
  cells.first()
}

test "the printed card agrees with a plain scorer, and adds up" (balls: List<model.Ball>) {
  card = text(game.score(model.sheets() + balls.map(ball => copy ball.words)))
  book = model.keep_score(balls.map(ball => :ball(ball))).card

  // Someone who hasn't batted has no row.
  expect model.sides[0].map(name => printed_runs(card, name) else 0)
    == model.sides[0].map(name => book.runs(name))
  expect printed_runs(card, "Extras") == book.extras()
  expect printed_runs(card, "Total") == book.total()
}

test "every row of a whole match's scorecard agrees with a plain scorer" (seed: u64, count: u8) {
  made = matches.lines(seed, count)
  card = text(game.score(model.sheets() + made.map(line => line.words())))
  expect matches.rows(card) == model.keep_score(made).rows()
}
