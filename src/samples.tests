// Team sheets for other tests, and ways to make a match and read it back. Paragraphs are divided by
// bars.
import ./commentary { Commentary, Paragraph }
import ./delivery { Wicket }
import ./file
import ./game { Game }
import ./matches
import ./scorecard

// Two of Kent are called Ann, and one has an outcome for a name.
pub const kent_essex = "Team: Kent: Ann Abel, Bea Bell, Cat Cole, Dot Dean, Ann Eady|"
  + "Team: Essex: Zoe Zane, Yas York, Xan Xu"

pub const england_australia = "Team: England: Zak Crawley, Ben Duckett, Ollie Pope|"
  + "Team: Australia: Travis Head, Steve Smith, Mitchell Starc"

// Longer sheets, with Starc put on to bowl.
pub const starc_bowling = "Team: England: Zak Crawley, Ben Duckett, Ollie Pope, Ben Stokes|"
  + "Team: Australia: Mitchell Starc, Josh Hazlewood, Steve Smith, Alex Carey|Bowler: Starc"

pub fn split_at_bars(paragraphs: Str) -> List<Text> { paragraphs.split('|').map(text => copy text) }

pub fn played(paragraphs: Str, sheets: Str = kent_essex) -> Game {
  game.score(split_at_bars("{sheets}|{paragraphs}"))
}

pub fn written(paragraphs: Str) -> Commentary {
  Commentary.new(split_at_bars(paragraphs).map(text => Paragraph { text }))
}

// Saves it as "match", on the test's own fake disk, and opens that.
pub fn reopened(kept: Commentary) -> Commentary {
  var (saved, _) = file.open("match")
  saved.save(kept)
  file.open("match").1
}

pub fn last_wicket(text: Str) -> Wicket? { played(text).over.last()?.wicket }

// With Starc bowling, the card has each `expected` row, written with single spaces, and `striker`
// faces the next ball.
pub fn expect_card(paragraphs: Str, expected: [Str], striker: Str) {
  scored = played(paragraphs, starc_bowling)
  card = matches.rows(scorecard.text(scored))
  for row in expected { expect card.has(row) }
  expect scored.crease().striker == striker
}

pub fn expect_duckett_run_out(paragraph: Str) {
  expect_card(
    paragraph,
    ["Ben Duckett run out 0 0 0 0", "Ollie Pope not out 0 0 0 0", "Total (1 wicket, 0.1 overs) 0"],
    striker: "Zak Crawley",
  )
}
