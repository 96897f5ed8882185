const dot = Delivery {}
const single = Delivery { runs: 1 }
const wide = Delivery { call: :wide }

fn after(balls: [Delivery]) -> Innings {
  var innings = Innings.new(["Ann", "Bea", "Cat"])
  for ball in balls { innings.play(ball) }
  innings
}

fn Innings.pair(self) -> Text {
  "{@batters[@striker].name} and {@batters[@non_striker].name}"
}

test "a short team sheet is filled up to eleven" {
  expect after([]).batters.size == 11 and after([]).batters[3].name == "Batter 4"
}

test "six legal balls make an over" {
  expect after([dot, wide, Delivery { call: :no_ball }]).next_ball() == "0.2"
  expect after([dot, dot, dot, dot, dot, wide]).next_ball() == "0.6"
  expect after([dot, dot, dot, dot, dot, wide, dot]).next_ball() == "1.1"
  expect overs(5) == "0.5" and overs(6) == "1.0"
}

test "the strike changes after odd runs, and after an over" {
  expect after([single]).pair() == "Bea and Ann"
  expect after([wide]).pair() == "Ann and Bea"
  expect after([Delivery { call: :wide, runs: 1 }]).pair() == "Bea and Ann"
  expect after([dot, dot, dot, dot, dot, dot]).pair() == "Bea and Ann"
  expect after([dot, dot, dot, dot, dot, single]).pair() == "Ann and Bea"
}

test "each run goes to the striker or to one kind of extra" {
  innings = after([
    Delivery { call: :no_ball, runs: 6 },
    Delivery { call: :wide, runs: 4 },
    Delivery { call: :no_ball, runs: 2, source: :byes },
    Delivery { runs: 4, source: :leg_byes },
    Delivery { runs: 4 },
  ])
  expect innings.batters[0] == Batter { name: "Ann", runs: 10, balls: 4, fours: 1, sixes: 1 }
  expect innings.extras == Extras { wides: 5, no_balls: 2, byes: 2, leg_byes: 4 }
  expect innings.total == 23 and innings.extras.total() == 13
}
