// A slow, plain scorer, written from the spec's words, for other tests to compare with. It keeps a
// batter at each end of the pitch and calls none of the program's code.

pub const sheet = "Team: Kent: Ann, Bea, Cat, Dee, Eve, Fay, Gil, Hat, Ida, Jan, Kim"

pub const side: List<Text> = [
  "Ann", "Bea", "Cat", "Dee", "Eve", "Fay", "Gil", "Hat", "Ida", "Jan", "Kim",
]

pub table Ball   | words: Str                  | bat: Int | extras: Int | crossings: Int | counts: Bool {
  dot            | "dot"                       | 0        | 0           | 0              | true
  single         | "single"                    | 1        | 0           | 1              | true
  two            | "Two"                       | 2        | 0           | 2              | true
  three          | "3 runs"                    | 3        | 0           | 3              | true
  four           | "FOUR"                      | 4        | 0           | 0              | true
  six            | "six"                       | 6        | 0           | 0              | true
  wide           | "wide"                      | 0        | 1           | 0              | false
  two_wides      | "2 wides"                   | 0        | 2           | 1              | false
  five_wides     | "five wides"                | 0        | 5           | 0              | false
  no_ball        | "no-ball"                   | 0        | 1           | 0              | false
  no_ball_hit    | "no ball, single"           | 1        | 1           | 1              | false
  no_ball_bowled | "no ball, bowled"           | 0        | 1           | 0              | false
  no_ball_driven | "no ball, 3 runs to cover"  | 3        | 1           | 3              | false
  wide_missed    | "wide, bye past the keeper" | 0        | 2           | 1              | false
  close_run      | "single, run out? No"       | 1        | 0           | 1              | true
  close_call     | "four, no ball? No"         | 4        | 0           | 0              | true
  bye            | "bye"                       | 0        | 1           | 1              | true
  leg_byes       | "2 leg byes"                | 0        | 2           | 2              | true
  bowled         | "bowled"                    | 0        | 0           | 0              | true
  wide_stumped   | "wide, stumped"             | 0        | 1           | 0              | false
  run_out        | "1 run out"                 | 1        | 0           | 1              | true
  backing_up     | "run out non-striker"       | 0        | 0           | 0              | true
}

pub data Faced { number: Text, striker: Text, other: Text, score: Text }

// `balls` stops at the last wicket. `runs` has one number for each of `side`.
pub data Book { balls: List<Faced>, runs: List<Int>, extras: Int }

pub fn keep_score(balls: [Ball]) -> Book {
  var book = Book { balls: [], runs: List.filled(11, 0), extras: 0 }
  var ends = [0, 1], facing = 0, over = 0, in_over = 0, wickets = 0
  for ball in balls {
    if wickets == 10 { break }
    (striker, other) = (ends[facing], ends[1 - facing])
    book.runs[striker] += ball.bat
    book.extras += ball.extras
    for _ in 0..ball.crossings { ends = [ends[1], ends[0]] }
    if ball is :bowled | :wide_stumped | :run_out | :backing_up {
      out = if ball is :backing_up { other } else { striker }
      wickets += 1
      ends[if ends[0] == out { 0 } else { 1 }] = wickets + 1
    }

    book.balls.push(Faced {
      number: "{over}.{in_over + 1}",
      striker: side[striker],
      other: side[other],
      score: "{book.runs.sum() + book.extras}/{wickets}",
    })

    if ball.counts { in_over += 1 }
    if in_over == 6 { (over, in_over, facing) = (over + 1, 0, 1 - facing) }
  }

  book
}
