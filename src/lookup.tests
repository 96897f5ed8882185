// Which player a name means, in a wicket or an instruction.
import unicode
import ./delivery { Wicket }
import ./game
import ./samples {
  expect_card, expect_duckett_run_out, kent_essex, last_wicket, played, split_at_bars,
  starc_bowling,
}
import ./scorecard

test "a player is found by any part of their name" {
  expect leading(" starc, from the Pavilion End", players) == :found(0)
  expect leading("Mitchell Starc Root", players) == :found(0)
  expect leading("de Kock", players) == :found(4) and leading("o’keefe", players) == :found(6)
  expect leading("NÚÑEZ", players) == :found(7)
  expect leading("India", ["India A", "India"]) == :found(1)
    and leading("b", ["A", "B"]) == :found(1)
}

test "a name that fits two players or none finds nobody" {
  expect leading("Ben", players) == :ambiguous and leading("Mitchell", players) == :ambiguous
  for text in ["", "Star", "a beauty", "Quinton Jones", "then Starc"] {
    expect leading(text, players) == :missing
  }
}

test "what follows punctuation has no bearing on whom the words before it name" {
  for word in each(lookalikes).words() {
    for next in lookalikes.flat_map(player => player.words().list()) {
      for mark in [", ", ",", ". ", ".", "! ", "? ", ": ", " - ", "—", " ("] {
        // An initial may have a full stop.
        if word.size == 1 and mark[0] == '.' { continue }
        text = "{word}{mark}{next}"
        expect (text, leading(text, lookalikes), bytes_at_start(text, lookalikes))
          == (text, leading(word, lookalikes), bytes_at_start(word, lookalikes))
      }
    }
  }
}

test "no surname or full name of several words is taken for an opponent's" {
  name = each(lookalikes)
  opponents = lookalikes.filter(other => other != name)
  for written in [name, surname(name)] {
    if not written.contains(" ") { continue }
    text = "{written} hits the stumps"
    expect (text, leading(text, opponents, [name])) == (text, Lookup.missing)
    expect (text, leading(text, [name], opponents)) == (text, Lookup.found(0))
  }
}

test "a name is whole however its initials and hyphens are written" {
  sheet: List<Text> = ["M S Dhoni", "A. B. de Villiers", "Inzamam ul Haq", "Sam St. John"]
  (text, player) = each([
    ("M.S. Dhoni", 0),
    ("A.B. de Villiers", 1),
    ("A B de Villiers", 1),
    ("Inzamam-ul-Haq", 2),
    ("Inzamam\u{a0}ul Haq", 2),
    ("St. John", 3),
    ("Sam  St John", 3),
  ])
  expect leading(text, sheet) == :found(player) and bytes_at_start(text, sheet) == text.size
}

// Each is a first name and a surname. They share initials, surnames and parts of surnames.
const namesakes = [
  ("Sam", "Brunt"),
  ("Sue", "Sciver-Brunt"),
  ("Nat", "Sciver-Brunt"),
  ("Sal Jane", "Brunt"),
  ("Sid", "O'Keefe"),
  ("Oliver", "Keefe"),
  ("SJ", "de Kock"),
  ("Émile", "de Kock"),
  ("Ed", "de Kock"),
]

test "a capital and a surname name just the players who have that initial and that surname" {
  sheet = [each(namesakes), each(namesakes)]
  if sheet[0] == sheet[1] { return }
  listed = sheet.map(((first, last)) => "{first} {last}")
  for (_, last) in sheet {
    for initial in ["S", "N", "J", "O", "E", "É", "E\u{301}"] {
      fits = sheet.map(((first, name)) => name == last and first.starts_with(unicode.nfc(initial)))
      expected: Lookup = match fits {
        [true, true] => :ambiguous
        [true, false] => :found(0)
        [false, true] => :found(1)
        else => :missing
      }

      // "O Keefe" also spells O'Keefe.
      if initial == "O" and last.ends_with("Keefe") { continue }
      for gap in [" ", ". ", ".", "  "] {
        for name in ["{initial}{gap}{last}", "{initial}{gap}{unicode.upper(last)}"] {
          text = "{name} At last"
          expect (text, listed, leading(text, listed)) == (text, listed, expected)
          expect bytes_at_start(text, listed) == if fits.has(true) { some(name.size) } else { none }
        }
      }
    }
  }
}

test "an initial has to be a capital, and only a full stop may follow it" {
  for text in ["b Duckett", "B, Duckett", "B-Duckett", "B'Duckett", "B", "B Ben", "Be Duckett"] {
    expect (text, leading(text, players)) == (text, Lookup.missing)
  }

  expect leading("O'Keefe", ["Oliver Keefe"]) == :missing
}

test "a name as the sheet has it comes before another's initial" {
  expect leading("A Smith", ["Alex Smith", "A Smith"]) == :found(1)
  expect leading("F Du Plessis", ["Faf Du Plessis"]) == :found(0)
  expect leading("M Dhoni", ["M S Dhoni"]) == :found(0)
}

test "only middle words can be left out, and two players can share what's left" {
  sheet: List<Text> = ["Ann Bea Cat Dean", "A B Short", "Mohammad Ali Khan", "Mohammad Asif Khan"]
  for text in ["Ann Cat", "Ann Cat Bea Dean", "Ann Eve Dean", "a short single"] {
    expect (text, leading(text, sheet)) == (text, Lookup.missing)
  }

  expect leading("Mohammad Khan", sheet) == :ambiguous
  expect bytes_at_start("Mitchell. Starc", ["Mitchell A. Starc"]) == "Mitchell".size
}

// What the last paragraph did, or else its mark.
fn line_under(paragraphs: [Text]) -> Text {
  label = copy game.score(paragraphs).labels[paragraphs.size - 1]
  if label.problem is some(problem) { return problem }
  if label.reading is :instruction(effect) { effect } else { label.remarks.join("|") }
}

test "an initial and a surname name a player in a wicket or an instruction" {
  expect_duckett_run_out(each("Run out B Duckett", "Out! B. Duckett run out"))
  expect_card(
    "Wicket! The non-striker is run out by S Smith",
    ["Ben Duckett run out (Steve Smith) 0 0 0 0"],
    striker: "Zak Crawley",
  )

  paragraphs = "Strike: B Duckett|Bowler: J Hazlewood|Caught A Carey"
  expect_card(
    paragraphs,
    ["Ben Duckett c Alex Carey b Josh Hazlewood 0 1 0 0"],
    striker: "Ollie Pope",
  )
  expect played(paragraphs, starc_bowling).labels.all(label => label.problem is none)
}

test "an initial and a surname that fit two players are a shared name" {
  sides: List<Text> = [
    "Team: India: Ajit Sharma, Rohit Sharma, Virat Kohli, Rahul Sharma",
    "Team: Aus: Steve Waugh, Sam Waugh",
  ]
  expect game.score(sides + ["Strike: R Sharma"]).crease().striker == "Rohit Sharma"
  expect game.score(sides + ["Run out R Sharma"]).over.last()?.wicket?.takes_non_striker == true
  expect game.score(sides + ["Caught S Waugh"]).over.last()?.wicket == Wicket { method: :caught }
  (paragraphs, problem): (List<Text>, Str) = each([
    (["Batter: R Sharma"], "More than one player for India"),
    (["Bowler: S Waugh"], "More than one player for Aus"),
    (["Batter: Rahul", "Out! R Sharma run out"], "That name fits more than one batter"),
  ])
  expect game.score(sides + paragraphs).labels.last()?.problem is some(found)
    and found.starts_with(problem)
}

test "a team isn't named by an initial" {
  expect game.score(["Team: South Africa", "Innings: S Africa"]).labels[1].reading is :ignored
}

test "a player's full name doesn't name an opponent who shares a word of it" {
  sides: List<Text> = ["Team: NZ: Tom Latham, Daryl Mitchell", "Team: Aus: Mitchell Starc"]
  expect game.score(sides + ["Run out! Mitchell Starc hits the stumps"]).over.last()?.wicket
    == Wicket { method: :run_out }
  expect game.score(sides + ["Run out Mitchell. Starc hits"]).over.last()?.wicket?.takes_non_striker
    == true
  expect game.score(sides + ["Strike: Mitchell Starc"]).crease().striker == "Tom Latham"
  expect game.score(sides + ["Innings:", "Bowler: Mitchell Starc"]).crease().bowler == "Bowler 1"
}

test "an opponent's surname doesn't name a player who shares its first word" {
  sides: List<Text> = ["Team: NL: Max O'Dowd, Logan van Beek", "Team: SA: Rassie van der Dussen"]
  expect game.score(sides + ["Run out! van der Dussen hits the stumps"]).over.last()?.wicket
    == Wicket { method: :run_out }
}

test "a name ends at punctuation, whatever name comes next" {
  expect last_wicket("single|Run out Ann. Eady comes in")?.takes_non_striker == true
  expect last_wicket("single|Run out Ann,Cole comes in")?.takes_non_striker == true
  expect line_under(split_at_bars("{kent_essex}|single|Strike: Ann, Eady is padded up"))
    == "Ann Abel is on strike"
  expect last_wicket("Out! Bea. Bell run out") == Wicket { method: :other }
}

test "a player is named without their middle name" {
  sides: List<Text> = [
    "Team: Pakistan: Babar Azam, Shaheen Shah Afridi, Haris Rauf",
    "Team: India: Nitish Kumar Reddy, Jasprit Bumrah",
  ]
  (text, line): (Text, Str) = each([
    ("Run out Shaheen Afridi", "Shaheen Shah Afridi run out 0 (0)"),
    ("Out! Shaheen Afridi run out", "Shaheen Shah Afridi run out 0 (0)"),
    ("Run out Shaheen Khan", "Babar Azam run out 0 (1)"),
    ("Caught Nitish Reddy", "Babar Azam c Nitish Kumar Reddy b Bowler 1 0 (1)"),
    ("Bowler: Nitish Reddy", "Nitish Kumar Reddy to bowl"),
    ("Strike: Shaheen Afridi", "Shaheen Shah Afridi is on strike"),
  ])
  expect line_under(sides + [text]) == line
}

test "a player's whole name isn't another's without a middle name" {
  expect line_under(["Team: Kent: Mohammad Ali Khan, Mohammad Khan", "Run out Mohammad Khan"])
    == "Mohammad Khan run out 0 (0)"

  sides: List<Text> = ["Team: Kent: Ann Abel, Mohammad Ali Khan", "Team: Essex: Mohammad Khan"]
  expect line_under(sides + ["Run out Mohammad Khan"]) == "Ann Abel run out (Mohammad Khan) 0 (1)"
  expect line_under(sides + ["Out! Mohammad Khan caught it"]) == "Ann Abel out 0 (1)"
  expect line_under(sides + ["Strike: mohammad khan"]).starts_with("No player for Kent")
}

test "a team's name has no middle words to leave out" {
  expect game.score(["Team: Papua New Guinea", "Innings: Papua Guinea"]).labels[1].reading
    is :ignored
}

// Each is a first name, middle words and a surname.
const long_names: [(Str, [Str], Str)] = [
  ("Shaheen", ["Shah"], "Afridi"),
  ("Rassie", ["van", "der"], "Dussen"),
  ("Mary", ["Jo", "Émilie"], "Sciver-Brunt"),
  ("Jean-Paul", ["A."], "O'Keefe"),
  ("Sam", ["Peter"], "St. John"),
  ("K", ["Lokesh", "Kumar"], "Rahul"),
  ("Ali", ["Khan", "Ali"], "Khan"),
]

const forms_with_names = [
  "Run out @",
  "Run out! @ is short",
  "Single, run out @ by York",
  "Out! @ run out",
  "Wicket! @ is lbw",
  "Run out @, no ball!",
  "Strike: @",
  "Retired: @",
  "Batter: @",
  "Innings:|Bowler: @",
  "Innings:|Caught @ at slip",
  "Innings:|Wide, stumped @",
  "Innings:|Run out! @ hits the stumps",
  "Innings:|Caught by @. No ball!",
]

test "a wicket or an instruction is the same whichever middle words a name leaves out" {
  (first, middle, last) = each(long_names)
  whole = "{first} {middle.join(" ")} {last}"
  var short = copy first
  for word in middle {
    if each(false, true) { short += " {word}" }
  }

  // An opponent has the first name for a surname.
  sides: List<Text> = ["Team: Kent: Ann Abel, {whole}", "Team: Essex: Yas York, Zoe {first}"]
  for form in forms_with_names {
    paragraphs = sides + split_at_bars(form)
    expected = game.score(paragraphs.map(text => text.replace("@", whole)))
    for name in ["{short} {last}", unicode.upper("{short}  {last}")] {
      scored = game.score(paragraphs.map(text => text.replace("@", name)))
      expect (form, name, scorecard.text(scored), scored.crease())
        == (form, name, scorecard.text(expected), expected.crease())
      expect scored.labels.all(label => label.problem is none)
    }
  }

  expect line_under(sides + ["Strike: {first} Foakes"]).starts_with("No player")
}
