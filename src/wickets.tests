import ./editor
import ./game
import ./samples { england_australia, expect_card, expect_duckett_run_out, last_wicket, played }

fn method(text: Str) -> Method? { read(text, batters)?.ball.wicket?.method }

test "wickets" {
  expect method("Bowled him!") == :bowled and method("OUT! Caught at slip") == :caught
  expect method("lbw") == :lbw and method("stumped") == :stumped
  expect method("hit wicket") == :hit_wicket and method("Run-out!") == :run_out
  expect method("Wicket!") == :other
  expect_marks("1+W", ["1 run out", "one run, run out", "single, run out Duckett"])
  expect_marks("2", ["Two, run out chance missed"])
}

test "a call saves the batter from some kinds of wicket" {
  expect_marks("nb", ["no ball, bowled", "no ball caught", "Bowled! No ball!", "no ball stumped"])
  expect_marks("wd", ["wide, caught", "wide lbw"])
  expect_marks("wd+W", ["wide, stumped", "wide and stumped by Carey", "wide run out"])
  expect_marks("nb+1+W", ["no ball 1 run out", "1, run out, no ball"])
}

test "a run out is the only wicket that falls to a no-ball" {
  for (words, how) in methods {
    for text in ["no ball {words}", "No ball! Out, {words}!", "{words}, no ball"] {
      expect read(text, batters)?.ball.call == :no_ball
      expect method(text) == if how is :run_out { some(how) } else { none }
    }
  }
}

test "anything but a batter's name and a way of getting out leaves a bare wicket" {
  for text in [
    "Out! Crawley has to go",
    "Out! Starc bowled him",
    "Out! Crawley's caught napping",
    "Out! Crawley, caught in two minds",
    "Out? Crawley is bowled",
    "Out! Zak Smith caught it",
  ] {
    expect (text, method(text)) == (text, some(:other))
  }

  expect_marks("prose", ["Out comes Crawley", "out crawley walks", "Crawley is bowled"])
}

test "a call saves a named batter as it does any other" {
  expect_marks("nb", ["No ball, out! Crawley is bowled", "Out! Crawley is bowled. No ball!"])
  expect_marks("nb+W", ["Out! Duckett run out, no ball"])
  expect_marks("wd+W", ["Wide, out! Crawley stumped by Smith"])
}

test "a wicket can name the fielder, or the batter who is run out" {
  expect last_wicket("caught by York at slip")?.fielder == "Yas York"
  expect last_wicket("Caught! Zane strikes")?.fielder is none
  expect last_wicket("Bowler: Xu|caught and bowled")?.fielder == "Xan Xu"
  expect last_wicket("run out by Xu") == Wicket { method: :run_out, fielder: "Xan Xu" }
  expect last_wicket("Run out! Bell is short")
    == Wicket { method: :run_out, takes_non_striker: true }
  expect last_wicket("run out non-striker")?.takes_non_striker == true
  expect played("run out Cole").labels.last()?.problem
    == "Cat Cole isn't batting, so the striker is given out"
}

test "a name before a run out is looked up as one after it is" {
  expect last_wicket("Out! Ann run out by Xu") == Wicket { method: :run_out, fielder: "Xan Xu" }
  expect played("Out! Cole run out").labels.last()?.problem
    == "Cat Cole isn't batting, so the striker is given out"
  expect played("Batter: Abel|Batter: Eady|Out! Ann run out").labels.last()?.problem
    == "That name fits more than one batter, so the striker is given out"
  expect game.score(["Out! Batter 2 run out"]).over.last()?.wicket?.takes_non_striker == true
}

test "a dismissal can follow the batter's name" {
  expect_card(
    "OUT! Duckett run out by Smith",
    [
      "Ben Duckett run out (Steve Smith) 0 0 0 0",
      "Ollie Pope not out 0 0 0 0",
      "Total (1 wicket, 0.1 overs) 0",
      "Mitchell Starc 0.1 0 0 0",
    ],
    striker: "Zak Crawley",
  )
  expect_card(
    "Wicket! Crawley is caught by Smith at slip",
    ["Zak Crawley c Steve Smith b Mitchell Starc 0 1 0 0", "Mitchell Starc 0.1 0 0 1"],
    striker: "Ollie Pope",
  )
  expect_card("Out! Crawley has to go", ["Zak Crawley out 0 1 0 0"], striker: "Ollie Pope")
}

test "a run out has its fielder though the batter is named first" {
  expect_card(
    "Run out Duckett by Smith",
    ["Ben Duckett run out (Steve Smith) 0 0 0 0"],
    striker: "Zak Crawley",
  )
}

const awkward_sheets =
  "Team: Kent: Sam O'Keefe, José de Núñez-Hill|" + "Team: Essex: Zoe Zane, Yas York|Bowler: Zane"

fn balls_of(text: Text) -> List<Delivery> { played(text, awkward_sheets).over }

// Each comes with whether it's the non-striker's.
const written_names = [
  ("O'Keefe", false),
  ("sam o’keefe", false),
  ("SAM", false),
  ("de Núñez-Hill", true),
  ("José de Núñez-Hill", true),
  ("josé", true),
  ("HILL", true),
  ("S O'Keefe", false),
  ("J. de Núñez-Hill", true),
]

const written_wickets: [(Str, Method, Str?)] = [
  ("bowled", :bowled, none),
  ("CLEAN BOWLED", :bowled, none),
  ("caught by York", :caught, "Yas York"),
  ("caught behind", :caught, none),
  ("caught and bowled", :caught, "Zoe Zane"),
  ("lbw", :lbw, none),
  ("leg before", :lbw, none),
  ("stumped York", :stumped, "Yas York"),
  ("hit wicket", :hit_wicket, none),
  ("run out", :run_out, none),
  ("Run-out by York", :run_out, "Yas York"),
]

test "a named dismissal is the one that it states, whatever prose follows" {
  (name, is_non_striker) = each(written_names)
  (words, method, fielder) = each(written_wickets)
  wicket = Wicket {
    method,
    takes_non_striker: is_non_striker and method is :run_out,
    fielder: fielder.map(player => copy player),
  }

  for opening in ["OUT! {name}", "Wicket, {name} is", "out {name} IS"] {
    for rest in [
      "",
      " at last",
      ". O'Keefe is furious",
      ", Hill can't look",
      "! Non-striker amazed",
    ] {
      text = "{opening} {words}{rest}"
      scored = played(text, awkward_sheets)
      expect (text, scored.over) == (text, [Delivery { wicket }])
      expect scored.labels.all(label => label.problem is none)
    }
  }
}

test "a named run out after runs or a call takes that batter" {
  (name, takes_non_striker) = each(written_names)
  (before, ball) = each([
    ("Single", Delivery { runs: 1 }),
    ("Wide", Delivery { call: :wide }),
    ("No ball, 2 runs", Delivery { call: :no_ball, runs: 2 }),
  ])
  scored = played("{before}, out! {name} is run out{each("", " at the far end")}", awkward_sheets)
  expect scored.over
    == [Delivery { ..ball, wicket: Wicket { method: :run_out, takes_non_striker } }]
}

test "a run out is the same whether the batter is named before it or after" {
  (name, _) = each(written_names)
  for by in ["", " by York", " by yas york at the far end", " by Hill", " by a yard"] {
    expected = balls_of("Out! {name} run out{by}")
    for text in ["Run out {name}{by}", "Run out! {name}{by}", "Out! Run out, {name}{by}"] {
      expect (text, balls_of(text)) == (text, expected)
    }

    expect balls_of("Run out non-striker{by}") == balls_of("Out! Hill run out{by}")
  }
}

test "the non-striker is run out when those words stand for the name" {
  expect_duckett_run_out(each("Out! Non-striker run out", "Run out the non-striker"))
  expect_card(
    "Wicket! The non-striker is run out by Smith",
    ["Ben Duckett run out (Steve Smith) 0 0 0 0"],
    striker: "Zak Crawley",
  )
  expect_card(
    "Run out at the non-striker's end",
    ["Zak Crawley run out 0 1 0 0"],
    striker: "Ollie Pope",
  )
}

test "a run out is the same whether the non-striker is called that or named" {
  words = each("non-striker", "Non striker", "the non-striker", "THE  NON-STRIKER")
  form = each("Out! @ run out", "wicket @ is run out", "Run out @", "Out! Runout  @")
  for before in ["", "Single, ", "No ball, 2 runs and ", "Wide! ", "2 "] {
    for rest in ["", "?", " by York", " at last", ", no ball!", " by York. No ball! Single"] {
      text = "{before}{form}{rest}"
      expect (text, balls_of(text.replace("@", words)))
        == (text, balls_of(text.replace("@", "Hill")))
    }
  }
}

test "other words about the non-striker are prose" {
  form = each(
    "Run out! The @ is amazed",
    "Run out, the @, no ball!",
    "Run out at the @'s end",
    "Run out the @'s way",
    "Out! The @ is bowled",
    "Out! @ caught by York",
    "Out! The @, run out",
    "Out! O'Keefe run out the @",
    "Out the @ goes",
    "Bowled the @, no ball!",
    "Wide, stumped the @",
  )
  expect balls_of(form.replace("@", "non-striker")) == balls_of(form.replace("@", "umpire"))
}

test "a no-ball can be called after the fielder or the batter is named" {
  saved = ["Zak Crawley not out 0 1 0 0", "Total (0 wickets, 0.0 overs) 1"]
  expect_card("Caught Smith. No ball!", saved, striker: "Zak Crawley")
  expect_card("Caught and bowled! No ball!", saved, striker: "Zak Crawley")
  expect_card(
    "Run out Duckett, no ball!",
    ["Ben Duckett run out 0 0 0 0", "Total (1 wicket, 0.0 overs) 1"],
    striker: "Zak Crawley",
  )
}

test "a run out keeps its batter and its fielder when a no-ball is called after them" {
  (text, total) = each([
    ("Run out B Duckett by Smith, no ball! Two runs", "3/1"),
    ("Run out the non-striker by S. Smith. No ball!", "1/1"),
  ])
  desk = editor.with_sheets(text)
  desk.expect_top(["England {total}   0.0 overs", "On strike: Zak Crawley"])
  expect desk.last_remarks() == ["Ben Duckett run out (Steve Smith) 0 (0)"]
}

const wickets_with_more_words: List<Text> = [
  "Leg before wicket",
  "Caught behind by Yas York",
  "Run out de Núñez-Hill",
  "Run out! José",
  "Run out non-striker by York",
  "1 run out Hill by York",
]

test "a no-ball after any form of wicket is scored as one before it is" {
  forms = written_wickets.map(((words, _, _)) => copy words)
  wicket = each(forms + forms.map(words => "Out! O'Keefe is {words}") + wickets_with_more_words)
  (called, uncalled) = (balls_of("No ball {wicket}"), balls_of(wicket))
  expect called.map(ball => ball.call) == [:no_ball]
  for link in [", ", "! ", ". ", " - "] {
    for (rest, is_call) in [("", true), ("! Oh", true), ("? No", false), (" is better", false)] {
      text = "{wicket}{link}no ball{rest}"
      expect (text, balls_of(text)) == (text, if is_call { called } else { uncalled })
    }
  }
}

test "a wicket counts before a player's name that starts with a small letter" {
  sides: List<Text> = ["Team: SA: Will Young, Quinton de Kock", "Team: NL: Logan van Beek"]
  (text, wicket): (Text, Wicket?) = each([
    ("Single, run out de Kock at last", some(Wicket { method: :run_out, takes_non_striker: true })),
    ("single, run out young", some(Wicket { method: :run_out })),
    (
      "single, run out young by van beek",
      some(Wicket { method: :run_out, fielder: "Logan van Beek" }),
    ),
    ("Wide, stumped van Beek", some(Wicket { method: :stumped, fielder: "Logan van Beek" })),
    ("Out de Kock goes", some(Wicket { method: :other })),
    ("Single, run out will have to wait", none),
  ])
  expect game.score(sides + [text]).over.map(ball => ball.wicket) == [wicket]
}

test "a word in capitals makes a wicket only if it's a player's name, or an initial" {
  (text, total, out): (Text, Str, Str) = each([
    ("Two, RUN OUT CHANCE MISSED", "2/0", ""),
    ("Two. Run out I thought, but he's home", "2/0", ""),
    ("Wide, stumped I thought, but he's back", "1/0", ""),
    ("TWO, RUN OUT DUCKETT", "2/1", "Ben Duckett"),
    ("Two, run out B Duckett", "2/1", "Ben Duckett"),
    ("Wide, stumped Carey", "1/1", "Zak Crawley"),
  ])
  innings = played(text, england_australia).current.innings
  expect innings.score() == total
  expect innings.falls.map(fall => innings.batters[fall.batter].name).join("") == out
}

// Each of these is a wicket only if a name comes next.
const wickets_that_need_names = [
  "Two, run out",
  "TWO. RUN OUT",
  "Wide, stumped",
  "Wide and hit wicket",
  "No ball! Out! Run out",
  "Single, no ball, runout",
  "Out",
  "WICKET",
]

test "prose is scored the same in capitals as in small letters" {
  opening = each(wickets_that_need_names)
  for words in [
    "CHANCE MISSED",
    "COMES the physio",
    "DRS Review",
    "T20 style",
    "ÉCLAT",
    "A close thing",
    "I",
    "I thought",
    "I, Claudius",
    "I'd say",
    "I’ve no doubt",
    "I'M SURE",
    "U-TURN",
    "TV's verdict",
    "BATTER WAS HOME",
    "BEN FOAKES",
    "CAREY",
  ] {
    text = "{opening} {words}"
    expect (text, played(text, england_australia).over)
      == (text, played(unicode.lower(text), england_australia).over)
  }
}

test "a name makes a wicket, in capitals if it's on a sheet or has an initial" {
  opening = each(wickets_that_need_names)
  for name in [
    "DUCKETT AT LAST",
    "DUCKETT's fault",
    "ZAK BY A YARD",
    "STARC STRIKES",
    "Carey",
    "McCullum",
    "O'Rourke",
    "D'souza",
    "A Carey",
    "A. CAREY",
    "M.S. Dhoni",
    "Batter 2",
  ] {
    text = "{opening} {name}"
    expect (text, played(text, england_australia).current.innings.falls.size) == (text, 1)
  }
}
