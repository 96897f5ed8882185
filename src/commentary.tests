import ./model
import ./samples { written }

const sheet = "Team: Kent: Ann Abel, Bea Bell, Cat Cole, Dot Dean"

fn Commentary.edited(self, index: Size, text: Str) -> Commentary {
  @spliced(index, 1, [Paragraph { ..@paragraphs[index], text }])
}

fn Commentary.flagged(self) -> List<Text> {
  var found = List<Text>()
  for index, paragraph in @paragraphs {
    if @flags[index] is not none { found.push(paragraph.text) }
  }

  found
}

test "a correction flags the prose that names the other batter, and only that" {
  before = written(
    "{sheet}|two|four, Abel drives|dot, left alone|dot, Bell ducks|dot, Cole pads up|Abel has a drink"
  )
  expect before.flagged().is_empty()

  after = before.edited(1, "three")
  expect after.flagged() == ["four, Abel drives"] and after.check_count() == 1
  expect after.flags[2] == Flag {
    message: "Written with Ann Abel on strike, but Bea Bell faced it",
    names: [Span { start: 6, end: 10 }],
  }

  expect before.edited(1, "six").flagged().is_empty()
}

test "prose that names both batters is flagged until the correction is taken back" {
  after = written("{sheet}|two|four, Abel nearly hits Bell").edited(1, "single")
  expect after.flagged().size == 1 and after.edited(1, "dot").flagged().is_empty()
}

test "a flag outlasts other edits, and goes when the name is put right" {
  after = written("{sheet}|two|four, Abel drives").edited(1, "single")
  expect after.edited(1, "three").edited(2, "six, Abel pulls").flagged().size == 1
  expect after.edited(2, "four, Bell drives").flagged().is_empty()
}

test "prose that's added after a correction isn't flagged by it" {
  after = written("{sheet}|two|four").edited(1, "single")
  expect after.edited(2, "four, and Abel applauds").flagged().is_empty()
}

test "inserting or removing a ball can flag a later one" {
  before = written("{sheet}|bowled|four, Cole drives")
  expect before.spliced(1, 1, []).flagged() == ["four, Cole drives"]
  expect before.spliced(2, 0, [Paragraph { text: "bye" }]).flagged() == ["four, Cole drives"]
}

test "a ball that turns out to be a wide moves the end of the over" {
  before = written("{sheet}|0|0|0|0|0|0, Abel blocks|4, Bell cuts|6, Bell hooks")
  expect before.edited(1, "wide").flagged() == ["4, Bell cuts"]
}

test "naming the players flags nothing, and an outcome isn't a name" {
  expect written("Hello|dot, Bell backs up").edited(0, sheet).flagged().is_empty()
  expect written("{sheet}|bowled|bowled|0|dot").edited(3, "1").flagged().is_empty()
  expect written("Team: K: Jo Ball, Al Bell|2|Out! Bell run out, no ball")
    .edited(1, "1")
    .flagged()
    .is_empty()
}

test "a ball after the last wicket is kept, and counts again if that's corrected" {
  before = written("{sheet}|{"bowled|".repeat(10)}four")
  expect before.needs_check(11) and before.game.current.innings.total == 0
  expect before.edited(10, "dot").game.current.innings.total == 4
}

test "a correction flags the name in a dismissal, which takes the new striker" {
  sheets = "Team: England: Zak Crawley, Ben Duckett|Team: Australia: Mitchell Starc|Bowler: Starc"
  after = written("{sheets}|two|Out! Crawley is bowled").edited(3, "three")
  expect after.game.current.innings.score() == "3/1"
  expect after.game.labels[4].remarks == ["Ben Duckett b Mitchell Starc 0 (1)"]
  expect after.flagged() == ["Out! Crawley is bowled"]
}

test "a correction flags the surname after an initial in a dismissal" {
  sheets = "Team: England: Zak Crawley, Ben Duckett|Team: Australia: Mitchell Starc|Bowler: Starc"
  before = written("{sheets}|two|Out! Z Crawley is bowled")
  expect before.game.labels[4].remarks == ["Zak Crawley b Mitchell Starc 2 (2)"]

  after = before.edited(3, "three")
  expect after.game.current.innings.score() == "3/1"
  expect after.game.labels[4].remarks == ["Ben Duckett b Mitchell Starc 0 (1)"]
  expect after.flagged() == ["Out! Z Crawley is bowled"]
  expect after.flags[4]?.names == [Span { start: 7, end: 14 }]
}

test "the other batter's name is flagged wherever it stands, and left as written" {
  name = each("Abel", "ann", "Ann Abel")
  text = each(
    "Out! @ is bowled",
    "wicket @ caught",
    "Out! @ run out",
    "Run out @",
    "Out! Bell run out, and @ is to blame",
    "Single, out! @ is run out",
    "Out! @ is bowled. No ball!",
    "Run out @, no ball!",
    "Out! @ is caught and bowled. No ball!",
    "No ball, out! @ is bowled",
    "Out! @ is lbw? Yes",
    "No ball, single to @",
    "No ball, four @ drives",
  ).replace("@", name)
  after = written("{sheet}|two|{text}").edited(1, "three")
  expect after.flagged() == [text]
  found = after.flags[2] else panic("it's flagged")
  expect found.names.map(span => text[span.start..span.end]).join(" ") == name
}

test "a batter's name is flagged though another player's comes next" {
  sheets = "Team: New Zealand: Daryl Mitchell, Tom Latham|Team: Australia: Mitchell Starc"
  text = "Four to Mitchell. Starc is furious"
  expect written("{sheets}|two|{text}").edited(2, "three").flagged() == [text]
}

type Naming = nobody | striker | other | both
type Correction = replace(model.Ball) | insert(model.Ball) | remove

fn faced_in(balls: [model.Ball]) -> List<model.Faced> {
  model.keep_score(balls.map(ball => :ball(ball))).entries.filter_map(entry => entry.faced)
}

test "the flags agree with a plain scorer" (
  play: List<(model.Ball, Naming)>,
  position: u8,
  correction: Correction,
) {
  var balls = play.map(step => step.0)
  faced = faced_in(balls)
  if faced.is_empty() { return }

  var lines: List<Text> = [model.sheets()[0]], named = List<List<Text>>()
  for index, ball in faced {
    named.push(match play[index].1 {
      :nobody => []
      :striker => [ball.striker]
      :other => [ball.other]
      :both => [ball.other, ball.striker]
    })

    lines.push("{balls[index].words}. So {named[index].join(" and ")} it is.")
  }

  at = Int(position) % faced.size
  (removed, added): (Size, List<model.Ball>) = match correction {
    :replace(ball) => (1, [ball])
    :insert(ball) => (0, [ball])
    :remove => (1, [])
  }

  after = written(lines.join("|"))
    .spliced(at + 1, removed, added.map(ball => Paragraph { text: ball.words }))
  balls = balls[..at] + added + balls[at + removed..faced.size]

  var expected = List<Text>()
  for index, ball in faced_in(balls) {
    if index < at + added.size { continue }
    was = index - added.size + removed
    if ball.striker != faced[was].striker and named[was].any(name => name != ball.striker) {
      expected.push(lines[was + 1])
    }
  }

  expect after.flagged() == expected
}

test "a batter's name is flagged though an emoji or a tab touches it" {
  text = each("Four! ⚡\u{fe0f}Abel drives", "Four!\tAbel\tdrives", "Four! Abel\u{200b} drives")
  expect written("{sheet}|two|{text}").edited(1, "three").flagged() == [text]
}
