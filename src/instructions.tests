import ./editor { all_clear, with_starc_on }
import ./keys
import ./matches
import ./model
import ./samples { played }

test "a bowler stays on at their end" {
  over = "0|0|0|0|0|0"
  expect played("Bowler: Zane|{over}").crease().bowler == "Bowler 2"
  expect played("Bowler: Zane|{over}|bowler: yas|{over}").crease().bowler == "Zoe Zane"
  expect played("Bowler: Zane|{over}|Bowler: Zane|0").labels.last()?.problem
    == "Zoe Zane bowled the last over too"
  expect last_line("Bowler: Abel").starts_with("No player for Essex")
}

test "a change of bowler is marked with the legal balls of its over, wherever that has got to" {
  balls = "dot|".repeat(each(0..=13))
  extra = each("", "wide|", "no ball, bowled|")
  problem = played("Bowler: Zane|{balls}{extra}Penalty: 5|Bowler: York").labels.last()?.problem
  count = balls.count("|") % 6
  if count == 0 and extra.is_empty() {
    expect problem is none
  } else {
    expect problem is some(message) and message.starts_with("The over has had {count} ball")
  }
}

test "only the words for it say that a change within an over is meant" {
  name = each("York", "Yas", "yas york")
  (rest, is_meant) = each([
    (" finishes the over", true),
    (" FINISHES THE OVER", true),
    (" (Finishes the over)", true),
    (", who finishes the over for Zane.", true),
    (" finishes", false),
    (" finishes the overs", false),
    (" refinishes the over", false),
  ])
  game = played("Bowler: Zane|dot|Bowler: {name}{rest}")
  expect game.crease().bowler == "Yas York" and (game.labels.last()?.problem is none) == is_meant
}

test "Bowler: is marked while a correction leaves the over before it a ball short" {
  typed = "dot\r".repeat(6) + "Bowler: Hazlewood\rdot\r"
  with_starc_on(typed + keys.next_check).expect_screen([all_clear])

  corrected = "{typed}{keys.up.repeat(8)}{keys.clear_line}wide\r{keys.next_check}"
  with_starc_on(corrected).expect_screen([
    "!      set                      ┃ Bowler: Hazlewood",
    "The over has had 5 balls, so a ball may be missing or extra.",
    `If this change is meant, write "finishes the over" after the name`,
    "   0.6 •      Crawley       1/0 │ dot",
    "Josh Hazlewood 0.1-0-0-0",
  ])
  with_starc_on("{corrected}{keys.insert}dot\r{keys.next_check}")
    .expect_screen([all_clear, "Mitchell Starc 1.0-0-1-0", "Josh Hazlewood 0.1-0-0-0"])
}

test "Bowler: is marked while a correction leaves the over before it a ball long" {
  typed = "wide\r" + "dot\r".repeat(6) + "Bowler: Hazlewood\rdot\r"
  with_starc_on(typed + keys.next_check).expect_screen([all_clear])

  corrected = "{typed}{keys.up.repeat(9)}{keys.clear_line}dot\r"
  with_starc_on(corrected).expect_screen([
    "!      set                      │ Bowler: Hazlewood",
    "The over has had 1 ball,",
    "   1.2 •      Duckett       0/0 │ dot",
    "Josh Hazlewood 0.1-0-0-0",
  ])
  with_starc_on("{corrected}{keys.undo}{keys.next_check}").expect_screen([all_clear])
}

test "Bowler: is marked after only a wide, but not if it's meant or changes nothing" {
  with_starc_on("wide\rBowler: Hazlewood\r")
    .expect_screen(["The over has had 0 balls,", "1 paragraph to check"])
  with_starc_on("wide\rBowler: Starc\r{keys.next_check}").expect_screen([all_clear])

  replaced = "dot\rBowler: Hazlewood finishes the over\rdot\r"
  with_starc_on(replaced + keys.next_check).expect_screen([all_clear])
  with_starc_on("{replaced}{keys.scorecard}")
    .expect_screen(["Mitchell Starc  0.1  0  0  0", "Josh Hazlewood  0.1  0  0  0"])
}

test "instructions move the batters" {
  expect last_line("bowled|Batter: Dean, promoted|dot") == "0.2 Dot Dean • 0/1"
  expect last_line("Strike: Bell|dot") == "0.1 Bea Bell • 0/0"
  expect last_line("dot|Retired: Ann|dot") == "0.2 Cat Cole • 0/0"
  expect last_line("dot|Retired: Abel|bowled|Batter: Abel|six") == "0.3 Ann Abel 6 6/1"
  expect last_line("Strike: Cole") == "Cat Cole isn't at the crease"
  expect last_line("bowled|Batter: Ann") == "More than one player for Kent has that name"
}

test "a name that two batters share doesn't send in the one who is already batting" {
  expect last_line("single|bowled|Batter: Ann") == "More than one player for Kent has that name"
}

test "Batter: is marked if it leaves out a batter who has that name and could bat" (seed: u64) {
  made = matches.lines(seed, 60)
  var paragraphs = model.sheets()
  for line in made {
    paragraphs.push(line.words())
    :batter(name) = line else continue
    game = score(paragraphs)
    if game.labels[paragraphs.size - 1].problem is not none { continue }
    for place, batter in game.current.innings.batters {
      if model.spellings(batter.name).has(name) and batter.dismissal is none {
        expect (paragraphs, game.current.innings.is_at_crease(place)) == (paragraphs, true)
      }
    }
  }
}

test "penalty runs are extras, and take no ball" {
  expect lines(played("Penalty: five|dot")) == ["5 penalty runs to Kent", "0.1 Ann Abel • 5/0"]
  expect last_line("Penalty: 50") == "Write it as Penalty: 5"
}

test "the second side can bat first" {
  game = played("Innings: Essex")
  expect game.batting().name == "Essex" and game.finished.is_empty()
}
