import ./samples { england_australia, expect_card, played }

const batters = [Batter { name: "Zak Crawley" }, Batter { name: "Ben Duckett" }]

fn outcome_of(text: Str) -> Outcome {
  read(text, batters, ["Steve Smith"]) else panic("{text} starts with an outcome")
}

fn mark(text: Str) -> Text {
  if read(text, batters) is some(found) { found.ball.mark() } else { "prose" }
}

fn expect_marks(expected: Str, paragraphs: [Str]) {
  for text in paragraphs { expect (text, mark(text)[..]) == (text, expected) }
}

test "runs" {
  expect_marks("•", ["dot", "Dot ball.", "no run, left alone", "0"])
  expect_marks("1", ["single", "one", "1 run", "One wide of mid-on"])
  expect_marks("4", ["four", "  FOUR! What a shot", "4 runs", "four Root drives", "Four—lovely"])
  expect_marks("4", [
    "Four wide of mid-on",
    "Four, wide, and slapped away",
    "four, bowled too short",
  ])
  expect_marks("4", ["Four, no ball could be worse"])
  for value, word in scanner.number_words[1..] {
    expect_marks("{value + 1}", [word, "{value + 1}"])
  }
}

test "wides and no-balls" {
  expect_marks("wd", ["wide", "Wide down leg", "1 wide", "wd", "Wide one, left alone"])
  expect_marks("2wd", ["2 wides", "wide 1", "wide, single"])
  expect_marks("5wd", ["five wides", "wide four", "Wide, four byes!", "wide + 4 past the keeper"])
  expect_marks("nb", ["no ball", "No-ball!", "1 no ball", "No ball, two men were behind square"])
  expect_marks("nb+4", ["no ball four off the edge", "No ball, four!", "no-ball and four", "nb+4"])
  expect_marks("nb+4", ["Four, no ball!"])
  expect_marks("nb+2b", ["no ball 2 byes", "3 no balls"])
}

test "a number of wides is a part like any other" {
  expect_marks("5wd", ["Wide five wides over the keeper", "5 wd down leg", "5 wide? Yes"])
  expect_marks("2wd+W", ["Wide, 2 wides, run out", "2 wd run out", "2 wide, run out Duckett"])
  expect_marks("wd", ["Wide five wides?", "Wide, 0 wides"])
  expect_marks("2wd", ["2 wides, five wides"])
  expect_marks("nb", ["No ball, five wides"])
  expect_marks("2", ["Two wide, and cut away", "2 wide ball", "2, wide"])
}

test "byes and leg byes" {
  expect_marks("1b", ["bye", "1 bye"])
  expect_marks("4b", ["four byes", "byes 4", "Four, byes."])
  expect_marks("1lb", ["leg bye", "Leg-bye, off the pad"])
  expect_marks("2lb", ["2 leg byes"])
}

test "runs or a run out can follow a call that's counted, or that comes late" {
  expect_marks("nb+1", ["1 no ball, single to cover", "No ball… single to cover"])
  expect_marks("nb+2", ["Caught! No ball! Two runs"])
  expect_marks("nb+1+W", ["Single, no ball, run out!"])
}

test "words that only look like outcomes" {
  expect_marks("prose", ["", " ", "Fourth slip goes in", "Four-day cricket", "One's mind wanders"])
  expect_marks("prose", ["50 up", "1,000 runs", "2.30 restart", "Out comes the physio", "Dotted"])
  expect_marks("prose", ["Widely expected", "Oneé", "And four more overs", "…four"])
}

test "the prose starts after the outcome" {
  expect read("No ball, four! Crunched", batters)?.prose_start() == 13
}

test "names before a late call are prose, though the outcome goes on after them" {
  found = read("Run out Duckett, no ball! Safe?", batters) else panic("it's an outcome")
  expect found.prose_start() == "Run out".size and found.end == "Run out Duckett, no ball".size
}

table Piece | text: Str {
  space     | " "
  comma     | ","
  dash      | "—"
  hyphen    | "-"
  one       | "1"
  nine      | "nine"
  wide      | "wide"
  wides     | "wides"
  no_ball   | "no ball"
  byes      | "byes"
  run       | "run"
  out       | "out"
  bowled    | "bowled"
  accent    | "É"
  name      | "Crawley"
  verb      | "is"
}

test "any paragraph can be read" (pieces: List<Piece>, is_spaced: Bool, rest: Text) {
  text = pieces.map(piece => piece.text).join(if is_spaced { " " } else { "" }) + rest
  found = read(text, batters) else return
  expect text.slice(found.prose_start(), found.end) is not none
}

const written_calls: [(Str, Call)] = [
  ("No ball", :no_ball),
  ("NB", :no_ball),
  ("Wide", :wide),
  ("wide ball", :wide),
  ("1 no ball", :no_ball),
  ("One wide", :wide),
  ("Bowled! No ball", :no_ball),
  ("Out! Crawley is caught and bowled, no ball", :no_ball),
]

const punctuation = [", ", ",", "! ", ". ", ": ", " - ", "—", "… ", ", and "]

// Ways to write runs that can't be taken for anything else.
const written_runs: [(Str, Runs, Source)] = [
  ("single", 1, :bat),
  ("1 run", 1, :bat),
  ("One run", 1, :bat),
  ("2 runs", 2, :bat),
  ("FOUR RUNS", 4, :bat),
  ("bye", 1, :byes),
  ("byes", 1, :byes),
  ("four byes", 4, :byes),
  ("leg bye", 1, :leg_byes),
  ("3 leg-byes", 3, :leg_byes),
  ("2 lb", 2, :leg_byes),
]

// Some of these have words that could be parts of an outcome.
const prose = [
  "",
  ".",
  " to cover",
  " Crawley drives",
  " écarté",
  " two men give chase",
  " 50 up",
  " out to deep cover",
  " out of the rough",
  " bowled too short",
  " wide of mid-on",
  ", run out chance missed",
  "! Bye for now",
  " off the hip, or was it?",
]

test "runs after a call are those that it states, whatever prose follows" {
  (called, call) = each(written_calls)
  (scored, runs, source) = each(written_runs)
  for link in punctuation {
    for rest in prose {
      text = "{called}{link}{scored}{rest}"
      expect (text, read(text, batters)?.ball) == (text, some(Delivery { call, runs, source }))
    }
  }
}

test "a run out counts wherever the no-ball stands" {
  (scored, runs, source) = each(written_runs)
  ball = Delivery { call: :no_ball, runs, source, wicket: Wicket { method: :run_out } }
  for link in punctuation {
    for parts in [
      ["No ball", scored, "run out"],
      [scored, "no ball", "run out"],
      [scored, "run out", "no ball"],
      ["Run out", "no ball", scored],
    ] {
      text = parts.join(link)
      expect (text, read(text, batters)?.ball) == (text, some(ball))
    }
  }
}

test "after a call and punctuation, a number needs more than prose beside it" {
  expect_marks("nb", ["No ball, four through the covers", "No ball, Dot run out of patience"])
  expect_marks("nb+1b", ["No ball, byes 4 past the keeper"])
  expect_marks("nb+4b", [
    "No ball, byes 4!",
    "No ball, byes 4 runs in all",
    "No ball byes 4 in all",
  ])
  expect_marks("nb+1+W", [
    "No ball, 1 run out",
    "No ball, one run out at the far end",
    "No ball, 1 run-out to a direct hit",
  ])
}

test "a bare number is reported if it's left as prose, and counts once it's closed" {
  (called, call) = each(written_calls)
  for link in punctuation {
    for (value, count) in [(Runs(1), "one"), (Runs(2), "2"), (Runs(4), "Four")] {
      for before in ["", "byes "] {
        opening = "{called}{link}{before}{count}"
        expect read("{opening} past the keeper", batters)?.uncounted == count
        closed = read("{opening}! past the keeper", batters) else panic("it starts with a call")
        expect (closed.ball.call, closed.ball.runs) == (call, value) and closed.uncounted is none
      }
    }
  }
}

test "nothing is reported where there's no number to count" {
  text = each(
    "Wide one down leg",
    "No ball, dot to follow",
    "No ball, 50 up",
    "2 wides, two men chase",
    "Four, two men chase",
    "No ball, 2 runs to cover",
  )
  expect read(text, batters) is some(found) and found.uncounted is none
}

// Outcomes, each with further parts that would change it if they weren't questions.
const further_parts: [(Str, Str)] = [
  (
    "No ball",
    "single|four|2 runs|leg bye|four byes|byes 2|byes 2 runs|run out|out, Duckett run out",
  ),
  ("Wide", "4|1 run|bye|stumped|hit wicket|run-out|out! Stumped|out! Crawley is stumped"),
  ("2 wides", "run out"),
  ("Single", "run out|no ball|nb|wicket! Duckett is run out"),
  ("2 leg byes", "run out|no ball"),
  ("No ball, 2 runs", "run out"),
  ("Bowled", "no ball"),
  ("Out! Crawley is caught", "no ball"),
  ("OUT", "lbw|caught behind|caught and bowled|run out|Crawley is bowled|Duckett run out"),
  ("OUT!", "no ball"),
]

test "a further part that's a question changes nothing" {
  (opening, parts) = each(further_parts)
  stated = read(opening, batters) else panic("it's an outcome")
  for part in parts.split('|') {
    for link in punctuation[..] + [" ", " + "] {
      expect read("{opening}{link}{part}!", batters)?.ball != stated.ball
      for rest in ["", "!", " No, he's home", " Four runs, no ball, run out!"] {
        text = "{opening}{link}{part}?{rest}"
        expect (text, read(text, batters)) == (text, some(stated))
      }
    }
  }
}

test "a first part counts though it's a question" {
  first = each(
    "Four",
    "2 runs",
    "Four byes",
    "byes 2",
    "Wide",
    "3 wides",
    "No ball",
    "Out",
    "lbw",
    "Caught and bowled",
    "Run out",
  )
  expect read("{first}? Yes", batters) is not none
  expect read("{first}? Yes", batters) == read(first, batters)
}

test "only the part just before a question mark is in doubt" {
  expect_marks("4", ["Four, byes? No, off the bat"])
  expect_marks("nb+4", ["No ball, four, leg byes? No", "No ball, four! Was it?"])
  expect_marks("nb+1", ["No ball, 1 run out? No", "No ball, single to cover?"])
  expect_marks("1+W", ["Single, run out! Why did he go?", "Single, run out by Smith? It is"])
}

test "runs off a no-ball or a wide count when more words follow" {
  expect_card(
    "No ball, single to cover|dot",
    ["Zak Crawley not out 1 1 0 0", "Extras (nb 1) 1", "Total (0 wickets, 0.1 overs) 2"],
    striker: "Ben Duckett",
  )
  expect_card(
    "No ball, four runs to Crawley",
    ["Zak Crawley not out 4 1 1 0", "Total (0 wickets, 0.0 overs) 5"],
    striker: "Zak Crawley",
  )
  expect_card(
    "Wide, 2 runs as it beats the keeper",
    ["Extras (w 3) 3", "Total (0 wickets, 0.0 overs) 3"],
    striker: "Zak Crawley",
  )
  expect_card(
    "No ball, leg bye off the hip",
    ["Extras (lb 1, nb 1) 2", "Total (0 wickets, 0.0 overs) 2"],
    striker: "Ben Duckett",
  )
  expect_card(
    "No ball, 1 run out by Smith",
    ["Zak Crawley run out (Steve Smith) 1 1 0 0", "Total (1 wicket, 0.0 overs) 2"],
    striker: "Ben Duckett",
  )
}

test "a question isn't scored as a decision" {
  expect_card(
    "Single, run out? No, he's home",
    ["Total (0 wickets, 0.1 overs) 1"],
    striker: "Ben Duckett",
  )
  expect_card(
    "Four, no ball? No, he's fine",
    ["Total (0 wickets, 0.1 overs) 4"],
    striker: "Zak Crawley",
  )
  expect_card(
    "No ball, single? No, they stay put",
    ["Total (0 wickets, 0.0 overs) 1"],
    striker: "Zak Crawley",
  )
}

test "a number of wides is the ball's total" {
  (text, extras, runs, striker): (Text, Int, Int, Str) = each([
    ("Wide! Five wides", 5, 0, "Zak Crawley"),
    ("Wide five wides", 5, 0, "Zak Crawley"),
    ("Wide, 5 wides, over the keeper", 5, 0, "Zak Crawley"),
    ("Wide, five wides in this spell", 1, 0, "Zak Crawley"),
    ("Wide, four", 5, 0, "Zak Crawley"),
    ("2 wd", 2, 0, "Ben Duckett"),
    ("2 wide, down leg", 2, 0, "Ben Duckett"),
    ("Wide, 2 wides", 2, 0, "Ben Duckett"),
    ("2 wide of cover", 0, 2, "Zak Crawley"),
    ("Two, wide of cover", 0, 2, "Zak Crawley"),
  ])
  scored = played(text, england_australia)
  innings = scored.current.innings
  expect (innings.extras.total(), innings.batters[0].runs) == (extras, runs)
  expect innings.legal_balls == if extras == 0 { 1 } else { 0 }
  expect scored.crease().striker == striker
}

fn ways_to_write_wides(count: Int) -> List<Text> {
  word = scanner.number_words[count]
  ["{count} wides", "{word} WIDES", "{count} wd", "{word} wd", "{count} Wide"]
}

const wide_calls = ["Wide", "wides", "WD", "Wide ball", "1 wide"]
const links = [", ", "! ", ". ", " - ", " and "]

// Each way to open a paragraph with `count` wides, with or without the call before them.
fn paragraphs_of_wides(count: Int) -> List<Text> {
  starts: List<Text> =
    [""] + wide_calls.flat_map(call => (links[..] + [" ", " + "]).map(link => "{call}{link}"))
  starts.flat_map(opening => ways_to_write_wides(count).map(wides => "{opening}{wides}"))
}

const after_wides = ["", " ", "!", ", over the keeper", " - two men chase"]

test "however a number of wides is written, the ball scores that many" {
  count = each(1..=9)
  ball = Delivery { call: :wide, runs: Runs(count - 1) }
  for wides in paragraphs_of_wides(count) {
    for rest in after_wides {
      text = "{wides}{rest}"
      expect (text, outcome_of(text).ball) == (text, ball)
    }
  }
}
