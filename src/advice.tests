import ./editor { after_keys, all_clear, with_starc_on }
import ./export
import ./keys
import ./samples

// What the paragraph's line has in quotes: the words that weren't counted, and then its examples.
fn quotes(text: Str) -> List<Text> {
  line = advice(text, outcome_of(text)) else return []
  pieces = line.split('"').list()
  expect pieces[2].starts_with(" wasn't counted. ")
  List.filled_by(pieces.size / 2, index => copy pieces[index * 2 + 1])
}

fn expect_quoted(text: Str, words: Str?) {
  expect (text, quotes(text).first()) == (text, words.map(each => copy each))
}

// What a commentator can say of a ball.
type Said = call(Call) | total(Int) | wicket

const phrases: [(Str, Said)] = [
  ("wide", :call(:wide)),
  ("Wides", :call(:wide)),
  ("wide ball", :call(:wide)),
  ("wd", :call(:wide)),
  ("one wide", :call(:wide)),
  ("2 wides", :call(:wide)),
  ("2 wd", :call(:wide)),
  ("2 wide", :call(:wide)),
  ("No ball", :call(:no_ball)),
  ("no-ball", :call(:no_ball)),
  ("NB", :call(:no_ball)),
  ("single", :total(1)),
  ("1 run", :total(1)),
  ("zero", :total(0)),
  ("Two", :total(2)),
  ("two  runs", :total(2)),
  ("4", :total(4)),
  ("FIVE RUNS", :total(5)),
  ("nine", :total(9)),
  ("Out", :wicket),
  ("run out", :wicket),
  ("Run-out", :wicket),
]

// Each comes with all that's true of it. Its last word keeps what follows from being counted.
const openings: [(Str, [Said])] = [
  ("Dot again", [:total(0)]),
  ("Single again", [:total(1)]),
  ("2 leg byes again", [:total(2)]),
  ("Four again", [:total(4)]),
  ("Wide again", [:call(:wide), :total(1)]),
  ("No ball four again", [:call(:no_ball), :total(5)]),
  ("Bowled again", [:total(0), :wicket]),
  ("Wide stumped again", [:call(:wide), :total(1), :wicket]),
  ("Bowled! No ball! Again", [:call(:no_ball), :total(1)]),
  ("Run out Duckett, no ball, single! Again", [:call(:no_ball), :total(2), :wicket]),
]

test "a phrase that stands alone is quoted unless it's true of the ball, and changes nothing" {
  (opening, facts) = each(openings)
  for (words, said) in phrases {
    for before in [", ", ",", "! ", ". ", "? ", " - ", "—", " (", "… "] {
      for after in ["", " ", ".", "! Oh", ", he says", " , he says", ")", " - no", "…"] {
        text = "{opening}{before}{words}{after}"
        is_description = words is "wide" | "one wide" and after.contains(",")
        expect_quoted(text, if facts.has(said) or is_description { none } else { some(words) })
        expect (text, outcome_of(text)) == (text, outcome_of(opening))
      }
    }
  }
}

test "a phrase isn't quoted if it's a question, or if a word is next to it" {
  (opening, _) = each(openings)
  for (words, _) in phrases {
    for form in [
      ", @?", ", @ ? No", " @!", ", not @.", ", not-@.", ", @ again", ", @'s", ", @-ish",
    ] {
      expect_quoted(opening + form.replace("@", words), none)
    }
  }
}

test "a score, a time or a larger number isn't a phrase" {
  for rest in ["England 4/1.", "Lunch: 1.05.", "1-0-4-1", "1,000!", "10 runs!", "Twenty-two."] {
    expect_quoted("Dot. {rest}", none)
  }
}

test "a part that was counted isn't quoted, though names come before it" {
  expect_quoted("Caught Smith, no ball! Two runs.", none)
  expect_quoted("Run out Duckett, no ball, single.", none)
  expect_quoted("Caught Smith, no ball! Two runs. Out!", "Out")
}

test "the line quotes the first phrase, unless a bare number after the call has one" {
  expect_quoted("Single, hit hard. One! Wide, two? No ball! Out!", "No ball")
  expect advice("No ball, four to cover. Out!", outcome_of("No ball, four to cover. Out!"))
    == `"four" wasn't counted. To count it, write "four!"`
}

test "a line's examples are forms that count" {
  (words, said) = each(phrases)
  examples = quotes("Six again, {words}!")[1..]
  expect not examples.is_empty()
  for example in examples {
    found = outcome_of(example)
    expect found.prose_start() == example.size and match said {
      :call(call) => found.ball.call == call
      :total(_) => found.ball.runs > 0
      :wicket => found.ball.wicket is not none
    }
  }
}

test "any prose can be searched" (rest: Text) {
  _ = advice("Dot, {rest}", outcome_of("Dot, {rest}"))
}

test "the advice for wides that are left as prose scores that many" {
  form = quotes("Wide, five wides in this spell")[1]
  expect outcome_of("Wide, {form}").ball.mark() == "5wd" and outcome_of(form).ball.mark() == "5wd"
}

test "a number of wides that's counted gets no advice" {
  count = each(1..=9)
  for wides in paragraphs_of_wides(count) {
    for rest in after_wides {
      // "1 wide" alone is just a call, which a bare number could still follow.
      is_bare_call = ways_to_write_wides(1).has(wides)
      expected = if is_bare_call and rest.contains("two") { some("two") } else { none }
      expect_quoted("{wides}{rest}", expected)
    }
  }
}

test "wides that are left as prose get advice that scores that many, alone or in their place" {
  count = each(2..=9)
  ball = Delivery { call: :wide, runs: Runs(count - 1) }
  for opening in wide_calls.flat_map(call => links.map(link => "{call}{link}")) {
    for wides in ways_to_write_wides(count) {
      for rest in ["?", "? No", " in this spell"] {
        // "2 wide in this spell" is a bare number.
        if wides.ends_with("Wide") and rest[0] == ' ' { continue }
        text = "{opening}{wides}{rest}"
        expect (text, outcome_of(text).ball) == (text, Delivery { call: :wide })
        expect_quoted(text, wides)
        form = quotes(text)[1]
        expect outcome_of(form).ball == ball and outcome_of("{opening}{form}{rest}").ball == ball
      }
    }
  }
}

test "a line says that a bare number wasn't counted, but it's nothing to check" {
  sheets = "Team: Kent: Ann Abel, Bea Bell\rTeam: Essex: Zoe Zane\rBowler: zane\r"
  after_keys("{sheets}No ball, four through the covers\r{keys.next_check}").expect_screen([
    "   0.1 nb     Abel          1/0 │ No ball, four through the covers",
    `│ "four" wasn't counted. To count it, write`,
    `"four!"`,
    all_clear,
  ])

  screen = after_keys("{sheets}No ball, four! Through the covers\r").screen()
  expect screen.contains("Kent 5/0") and not screen.contains("counted")
}

test "a line quotes words that may have been meant as the outcome, and is nothing to check" {
  (paragraph, score, words) = each([
    ("Bowled him! No ball!", "0/1", "No ball"),
    ("Stumped, wide!", "0/1", "wide"),
    ("Four, wides!", "4/0", "wides"),
    ("Leg byes, two runs, off the pad", "1/0", "two runs"),
    ("Byes, four", "1/0", "four"),
    ("Run out, 1 run", "0/1", "1 run"),
    ("Single, out!", "1/0", "out"),
  ])
  with_starc_on("{paragraph}\r{keys.next_check}").expect_screen([
    "England {score}   0.1 overs",
    "│ {paragraph}\n{" ".repeat(32)}│ \"{words}\" wasn't counted. ",
    all_clear,
  ])

  exported = export.text(samples.written(paragraph))
  expect not exported.contains("counted") and not exported.contains("[Check")
}

test "there's no line for words that agree with the ball, or that don't stand alone" {
  paragraph = each(
    "Four! Short, wide, and cut away. Four!",
    "Dot, wide of off stump",
    "Single, out? No",
    "Dot, lbw appeal. Not out.",
    "Wide, down leg. Wide!",
    "Caught Smith, no ball!",
    "No ball, four! Five runs.",
    "Bowled him! Out!",
  )
  screen = with_starc_on("{paragraph}\r").screen()
  expect screen.contains(paragraph) and not screen.contains("counted")
}
