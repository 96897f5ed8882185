// Team sheets for other tests, and ways to make a match. Paragraphs are divided by bars.
import ./commentary { Commentary, Paragraph }
import ./file
import ./game { Game }

// Two of Kent are called Ann, and one has an outcome for a name.
pub const kent_essex = "Team: Kent: Ann Abel, Bea Bell, Cat Cole, Dot Dean, Ann Eady|"
  + "Team: Essex: Zoe Zane, Yas York, Xan Xu"

pub const england_australia = "Team: England: Zak Crawley, Ben Duckett, Ollie Pope|"
  + "Team: Australia: Travis Head, Steve Smith, Mitchell Starc"

// Longer sheets, with Starc put on to bowl.
pub const starc_bowling = "Team: England: Zak Crawley, Ben Duckett, Ollie Pope, Ben Stokes|"
  + "Team: Australia: Mitchell Starc, Josh Hazlewood, Steve Smith, Alex Carey|Bowler: Starc"

pub fn split_at_bars(paragraphs: Str) -> List<Text> { paragraphs.split('|').map(text => copy text) }

pub fn played(paragraphs: Str, sheets: Str = kent_essex) -> Game {
  game.score(split_at_bars("{sheets}|{paragraphs}"))
}

pub fn written(paragraphs: Str) -> Commentary {
  Commentary.new(split_at_bars(paragraphs).map(text => Paragraph { text }))
}

// Saves it as "match", on the test's own fake disk, and opens that.
pub fn reopened(kept: Commentary) -> Commentary {
  var (saved, _) = file.open("match")
  saved.save(kept)
  file.open("match").1
}
