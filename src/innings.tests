import ./bowling { Figures }

const dot = Delivery {}
const single = Delivery { runs: 1 }
const wide = Delivery { call: :wide }
const bowled = Delivery { wicket: Wicket { method: :bowled } }

fn after(balls: [Delivery]) -> Innings {
  var innings = Innings.new(["Ann", "Bea", "Cat"])
  for ball in balls {
    if innings.has_ended() { panic("no test plays on after the end") }
    innings.play(ball)
  }

  innings
}

fn Innings.pair(self) -> Text {
  "{@batters[@striker].name} and {@batters[@non_striker].name}"
}

test "a short team sheet is filled up to eleven" {
  expect after([]).batters.size == 11 and after([]).batters[3].name == "Batter 4"
}

test "six legal balls make an over" {
  expect after([dot, wide, Delivery { call: :no_ball }]).next_ball() == "0.2"
  expect after([dot, dot, dot, dot, dot, wide]).next_ball() == "0.6"
  expect after([dot, dot, dot, dot, dot, wide, dot]).next_ball() == "1.1"
  expect overs(5) == "0.5" and overs(6) == "1.0"
}

test "the strike changes after odd runs, and after an over" {
  expect after([single]).pair() == "Bea and Ann"
  expect after([wide]).pair() == "Ann and Bea"
  expect after([Delivery { call: :wide, runs: 1 }]).pair() == "Bea and Ann"
  expect after([dot, dot, dot, dot, dot, dot]).pair() == "Bea and Ann"
  expect after([dot, dot, dot, dot, dot, single]).pair() == "Ann and Bea"
}

test "each run goes to the striker or to one kind of extra" {
  innings = after([
    Delivery { call: :no_ball, runs: 6 },
    Delivery { call: :wide, runs: 4 },
    Delivery { call: :no_ball, runs: 2, source: :byes },
    Delivery { runs: 4, source: :leg_byes },
    Delivery { runs: 4 },
  ])
  expect innings.batters[0] == Batter { name: "Ann", runs: 10, balls: 4, fours: 1, sixes: 1 }
  expect innings.extras == Extras { wides: 5, no_balls: 2, byes: 2, leg_byes: 4 }
  expect innings.total == 23 and innings.extras.total() == 13
}

test "the next batter takes the place of the one who is out" {
  expect after([bowled]).pair() == "Cat and Bea"
  expect after([dot, dot, dot, dot, dot, bowled]).pair() == "Bea and Cat"
  expect after([Delivery { runs: 1, wicket: Wicket { method: :run_out } }]).pair() == "Bea and Cat"
  expect after([Delivery { wicket: Wicket { method: :run_out, takes_non_striker: true } }]).pair()
    == "Ann and Cat"
}

test "the tenth wicket ends the innings" {
  expect not after(List.filled(9, bowled)).is_all_out()
  expect after(List.filled(10, bowled)).is_all_out()
}

test "a batter can be sent in early, but only in place of a newcomer" {
  var innings = after([bowled])
  expect innings.send_in(0) fails :already_out
  innings.send_in(5)
  expect innings.pair() == "Batter 6 and Bea"
  expect innings.send_in(6) fails :no_vacancy
  innings.play(bowled)
  expect innings.pair() == "Cat and Bea"
}

test "a batter who retires comes back when nobody else is left" {
  var innings = after([single])
  innings.retire(0)
  expect innings.pair() == "Bea and Cat" and innings.falls.is_empty()
  for _ in 0..9 { innings.play(bowled) }
  expect innings.is_at_crease(0)
  expect innings.retire(0) fails :nobody_left
}

test "of two batters who retired, either can be the one who comes back" {
  var innings = after([dot])
  innings.retire(0)
  innings.retire(1)
  for _ in 0..8 { innings.play(bowled) }
  expect innings.is_at_crease(0)
  innings.send_in(1)
  expect innings.is_at_crease(1) and not innings.is_at_crease(0)
}

test "each bowler has every second over, and a maiden may have byes but no wide" {
  var innings = after([])
  innings.put_on("Zoe")
  for ball in [dot, bowled, Delivery { runs: 2, source: :byes }, dot, dot, dot] {
    innings.play(ball)
  }

  innings.put_on("Yas")
  for ball in [wide, dot, dot, dot, dot, dot, dot, single] { innings.play(ball) }
  expect innings.bowling.figures == Map.of_pairs([
    ("Zoe", Figures { balls: 7, maidens: 1, runs: 1, wickets: 1 }),
    ("Yas", Figures { balls: 6, runs: 1 }),
  ])
}

test "an over that two bowlers share is nobody's maiden" {
  var innings = after([dot, dot, dot])
  innings.put_on("Zoe")
  for ball in [dot, dot, dot] { innings.play(ball) }
  expect innings.bowling.figures.all((_, figures) => figures.maidens == 0)
}

test "an over is still a maiden if another bowler is named in it but doesn't bowl" {
  var innings = after([dot, dot, dot])
  innings.put_on("Zoe")
  innings.put_on("Bowler 1")
  for ball in [dot, dot, dot] { innings.play(ball) }
  expect innings.bowling.figures == Map.of_pairs([("Bowler 1", Figures { balls: 6, maidens: 1 })])
}
