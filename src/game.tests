import ./editor
import ./matches
import ./model
import ./samples { kent_essex, played, split_at_bars }

fn lines(game: Game) -> List<Text> {
  game.labels[split_at_bars(kent_essex).size..].map(label => match label.reading {
    :delivery(number, ball, total) => "{number} {label.crease.striker} {ball.mark()} {total}"
    :instruction(effect) => effect
    :ignored => label.problem else panic("an ignored paragraph has a problem")
    :prose => "prose"
  })
}

fn last_line(text: Str) -> Text { lines(played(text)).last() else panic("there's a paragraph") }

test "every paragraph gets a label" {
  expect lines(played("Good morning|four|wide|single|Note: Two slips|bowled|two")) == [
    "prose",
    "0.1 Ann Abel 4 4/0",
    "0.2 Ann Abel wd 5/0",
    "0.2 Ann Abel 1 6/0",
    "prose",
    "0.3 Bea Bell W 6/1",
    "0.4 Cat Cole 2 8/1",
  ]
}

test "play needn't wait for the team sheets" {
  expect score(["single"]).crease().striker == "Batter 2"
  expect score(["single"] + split_at_bars(kent_essex)).crease().striker == "Bea Bell"
  expect last_line("Team: Surrey: Sue").starts_with("A match has one sheet")
}

test "a bowler stays on at their end" {
  over = "0|0|0|0|0|0"
  expect played("Bowler: Zane|{over}").crease().bowler == "Bowler 2"
  expect played("Bowler: Zane|{over}|bowler: yas|{over}").crease().bowler == "Zoe Zane"
  expect played("Bowler: Zane|{over}|Bowler: Zane|0").labels.last()?.problem
    == "Zoe Zane bowled the last over too"
  expect last_line("Bowler: Abel").starts_with("No player for Essex")
}

test "a wicket's mark takes the place of the one for two overs in a row, but not for a share" {
  balls = "Bowler: Starc|{"dot|".repeat(6)}Bowler: Starc|Run out Pope"
  misnamed = "Ollie Pope isn't batting, so the striker is given out"
  (limit, share) =
    each([("", ""), ("Overs: 5|", ". Mitchell Starc has already had a bowler's share of 1 over")])
  desk = editor.with_sheets(limit + balls)
  written = desk.written()
  expect desk.last_remarks() == ["Ben Duckett run out 0 (1)"]
  expect written.warnings(written.paragraphs.size - 1) == [misnamed + share]
}

test "six dots aren't a maiden after another bowler's wide" {
  desk = editor.with_sheets("Bowler: Starc|wide|Bowler: Smith finishes the over{"|dot".repeat(6)}")
  expect desk.card().last_items(2) == ["Mitchell Starc 0.0 0 1 0", "Steve Smith 1.0 0 0 0"]
  expect desk.marked().is_empty()
}

test "a change of bowler is marked with the legal balls of its over, wherever that has got to" {
  balls = "dot|".repeat(each(0..=13))
  extra = each("", "wide|", "no ball, bowled|")
  problem = played("Bowler: Zane|{balls}{extra}Penalty: 5|Bowler: York").labels.last()?.problem
  count = balls.count("|") % 6
  if count == 0 and extra.is_empty() {
    expect problem is none
  } else {
    expect problem is some(message) and message.starts_with("The over has had {count} ball")
  }
}

test "only the words for it say that a change within an over is meant" {
  name = each("York", "Yas", "yas york")
  (rest, is_meant) = each([
    (" finishes the over", true),
    (" FINISHES THE OVER", true),
    (" (Finishes the over)", true),
    (", who finishes the over for Zane.", true),
    (" finishes", false),
    (" finishes the overs", false),
    (" refinishes the over", false),
  ])
  game = played("Bowler: Zane|dot|Bowler: {name}{rest}")
  expect game.crease().bowler == "Yas York" and (game.labels.last()?.problem is none) == is_meant
}

test "instructions move the batters" {
  expect last_line("bowled|Batter: Dean, promoted|dot") == "0.2 Dot Dean • 0/1"
  expect last_line("Strike: Bell|dot") == "0.1 Bea Bell • 0/0"
  expect last_line("dot|Retired: Ann|dot") == "0.2 Cat Cole • 0/0"
  expect last_line("dot|Retired: Abel|bowled|Batter: Abel|six") == "0.3 Ann Abel 6 6/1"
  expect last_line("Strike: Cole") == "Cat Cole isn't at the crease"
  expect last_line("bowled|Batter: Ann") == "More than one player for Kent has that name"
}

test "a name that two batters share doesn't send in the one who is already batting" {
  expect last_line("single|bowled|Batter: Ann") == "More than one player for Kent has that name"
}

test "penalty runs are extras, and take no ball" {
  expect lines(played("Penalty: five|dot")) == ["5 penalty runs to Kent", "0.1 Ann Abel • 5/0"]
  expect last_line("Penalty: 50") == "Write it as Penalty: 5"
}

test "nothing counts between the last wicket and the next innings" {
  all_out = "bowled|".repeat(10)
  expect last_line("{all_out}four").starts_with("Not counted")
  expect last_line("{all_out}Innings:|four") == "0.1 Zoe Zane 4 4/0"
  expect played("{all_out}Innings:").finished.size == 1
}

test "the second side can bat first" {
  game = played("Innings: Essex")
  expect game.batting().name == "Essex" and game.finished.is_empty()
}

fn expect_as_model(played: [model.Line]) {
  paragraphs = played.map(line => {
    if line is :innings(_) { line.words() } else { "{line.words()}. What a day." }
  })

  labels = score(model.sheets() + paragraphs).labels
  for index, expected in model.keep_score(played).entries {
    so_far = paragraphs[..index + 1].last_items(5)
    expect (so_far, matches.entry(labels[index + 2])) == (so_far, expected)
  }
}

fn expect_balls_as_model(balls: [model.Ball]) { expect_as_model(balls.map(ball => :ball(ball))) }

test "the labels agree with a plain scorer" (balls: List<model.Ball>) {
  expect_balls_as_model(balls)
}

test "any two outcomes at the end of an over agree with a plain scorer" {
  last_two: List<model.Ball> = [each(model.Ball.all), each(model.Ball.all), :dot]
  expect_balls_as_model(List.filled(5, model.Ball.dot) + last_two)
}

test "a whole innings agrees with a plain scorer" {
  expect_balls_as_model(
    List.filled_by(200, index => model.Ball.all[index * 7 % model.Ball.all.size])
  )
}

test "whole matches, with instructions and names, agree with a plain scorer" (seed: u64) {
  expect_as_model(matches.lines(seed, 150))
}

test "limited-overs matches agree with a plain scorer, and so do their cards" (seed: u64) {
  played = matches.limited_lines(seed)
  expect_as_model(played)

  game = score(model.sheets() + played.map(line => line.words()))
  book = model.keep_score(played)
  expect matches.rows(scorecard.text(game)) == book.rows()
  expect game.chase().map(chase => Int(chase.target)) == book.card.target
}

test "penalties among many changes of innings agree with a plain scorer at each line" (seed: u64) {
  played = matches.penalty_lines(seed)
  expect_as_model(played)

  var paragraphs = model.sheets(), book = model.Book {}
  for line in played {
    paragraphs.push(line.words())
    book.add(line)
    game = score(paragraphs)
    expect (paragraphs, matches.rows(scorecard.text(game))) == (paragraphs, book.rows())
    expect game.chase().map(chase => Int(chase.target)) == book.card.target
  }
}

test "Batter: is marked if it leaves out a batter who has that name and could bat" (seed: u64) {
  played = matches.lines(seed, 60)
  var paragraphs = model.sheets()
  for line in played {
    paragraphs.push(line.words())
    :batter(name) = line else continue
    game = score(paragraphs)
    if game.labels[paragraphs.size - 1].problem is not none { continue }
    for place, batter in game.current.innings.batters {
      if model.spellings(batter.name).has(name) and batter.dismissal is none {
        expect (paragraphs, game.current.innings.is_at_crease(place)) == (paragraphs, true)
      }
    }
  }
}
