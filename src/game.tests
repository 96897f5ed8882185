import ./matches
import ./model
import ./samples { kent_essex, played, split_at_bars }

fn lines(game: Game) -> List<Text> {
  game.labels[split_at_bars(kent_essex).size..].map(label => match label.reading {
    :delivery(number, ball, total) => "{number} {label.crease.striker} {ball.mark()} {total}"
    :instruction(effect) => effect
    :ignored => label.problem else panic("an ignored paragraph has a problem")
    :prose => "prose"
  })
}

fn last_line(text: Str) -> Text { lines(played(text)).last() else panic("there's a paragraph") }

test "every paragraph gets a label" {
  expect lines(played("Good morning|four|wide|single|Note: Two slips|bowled|two")) == [
    "prose",
    "0.1 Ann Abel 4 4/0",
    "0.2 Ann Abel wd 5/0",
    "0.2 Ann Abel 1 6/0",
    "prose",
    "0.3 Bea Bell W 6/1",
    "0.4 Cat Cole 2 8/1",
  ]
}

test "play needn't wait for the team sheets" {
  expect score(["single"]).crease().striker == "Batter 2"
  expect score(["single"] + split_at_bars(kent_essex)).crease().striker == "Bea Bell"
  expect last_line("Team: Surrey: Sue").starts_with("A match has one sheet")
}

test "nothing counts between the last wicket and the next innings" {
  all_out = "bowled|".repeat(10)
  expect last_line("{all_out}four").starts_with("Not counted")
  expect last_line("{all_out}Innings:|four") == "0.1 Zoe Zane 4 4/0"
  expect played("{all_out}Innings:").finished.size == 1
}

fn expect_as_model(made: [model.Line]) {
  paragraphs = made.map(line => {
    if line is :innings(_) { line.words() } else { "{line.words()}. What a day." }
  })

  labels = score(model.sheets() + paragraphs).labels
  for index, expected in model.keep_score(made).entries {
    so_far = paragraphs[..index + 1].last_items(5)
    expect (so_far, matches.entry(labels[index + 2])) == (so_far, expected)
  }
}

fn expect_balls_as_model(balls: [model.Ball]) { expect_as_model(balls.map(ball => :ball(ball))) }

test "the labels agree with a plain scorer" (balls: List<model.Ball>) {
  expect_balls_as_model(balls)
}

test "any two outcomes at the end of an over agree with a plain scorer" {
  last_two: List<model.Ball> = [each(model.Ball.all), each(model.Ball.all), :dot]
  expect_balls_as_model(List.filled(5, model.Ball.dot) + last_two)
}

test "a whole innings agrees with a plain scorer" {
  expect_balls_as_model(
    List.filled_by(200, index => model.Ball.all[index * 7 % model.Ball.all.size])
  )
}

test "whole matches, with instructions and names, agree with a plain scorer" (seed: u64) {
  expect_as_model(matches.lines(seed, 150))
}

test "limited-overs matches agree with a plain scorer, and so do their cards" (seed: u64) {
  made = matches.limited_lines(seed)
  expect_as_model(made)

  game = score(model.sheets() + made.map(line => line.words()))
  book = model.keep_score(made)
  expect matches.rows(scorecard.text(game)) == book.rows()
  expect game.chase().map(chase => Int(chase.target)) == book.card.target
}

test "penalties among many changes of innings agree with a plain scorer at each line" (seed: u64) {
  made = matches.penalty_lines(seed)
  expect_as_model(made)

  var paragraphs = model.sheets(), book = model.Book {}
  for line in made {
    paragraphs.push(line.words())
    book.add(line)
    game = score(paragraphs)
    expect (paragraphs, matches.rows(scorecard.text(game))) == (paragraphs, book.rows())
    expect game.chase().map(chase => Int(chase.target)) == book.card.target
  }
}
