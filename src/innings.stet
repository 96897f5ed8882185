// One side's innings: the score, the ball count, and who is at the crease. Nothing else can change
// these, so the claims here hold for every score that the program shows.
import ./delivery { Delivery, Wicket }

pub const balls_per_over = 6
pub const players_per_side = 11

pub data Dismissal { wicket: Wicket, bowler: Text }

pub data Batter {
  name: Text,
  runs: Size = 0,
  balls: Size = 0,
  fours: Size = 0,
  sixes: Size = 0,
  dismissal: Dismissal? = none,
}

pub data Extras { wides: Size = 0, no_balls: Size = 0, byes: Size = 0, leg_byes: Size = 0 }

pub fn Extras.total(self) -> Size { @wides + @no_balls + @byes + @leg_byes }

spec fn Extras.sum(self) -> Int { @wides + @no_balls + @byes + @leg_byes }

// A batter is known by their position in `batters`, which is the order of the team sheet.
pub type Innings {
  pub readonly batters: List<Batter>,
  pub readonly striker: Size = 0,
  pub readonly non_striker: Size = 1,
  pub readonly total: Size = 0,
  pub readonly extras: Extras = Extras {},
  pub readonly legal_balls: Size = 0,
} where striker < batters.size and non_striker < batters.size
  claim @total == @batters.sum(batter => batter.runs) + @extras.sum()
  claim @striker != @non_striker

// Places that `names` doesn't fill get a name such as "Batter 7".
pub fn Innings.new(names: [Text]) -> Innings {
  claim result.total == 0 and result.legal_balls == 0

  Innings {
    batters: List.filled_by(max(names.size, players_per_side), place => Batter {
      name: if place < names.size { names[place] } else { "Batter {place + 1}" },
    }),
  }
}

pub fn Innings.play(edit self, ball: Delivery) {
  // Wides and no-balls never advance the ball count, and every other ball advances it by one.
  claim @legal_balls == old @legal_balls + if ball.call is :wide | :no_ball { 0 } else { 1 }
  claim @total == old @total + ball.runs + if ball.call is :wide | :no_ball { 1 } else { 0 }

  // Runs off the bat go to the batter who faced, and nobody else gets any.
  claim @batters.size == (old @batters).size
  claim every at, batter in @batters {
    batter.runs
      == (old @batters)[at].runs
        + if at == old @striker and ball.source is :bat and ball.call is not :wide {
          ball.runs
        } else {
          0
        }
  }

  // Odd runs change the strike, and so does the end of an over. Together they cancel out.
  spec swaps = (ball.runs % 2 == 1) != (ball.call is :fair and old @legal_balls % 6 == 5)
  claim @striker == if swaps { old @non_striker } else { old @striker }
  claim @non_striker == if swaps { old @striker } else { old @non_striker }

  @total += ball.team_runs()
  @batters[@striker].face(ball)
  @extras.add(ball)
  if ball.runs % 2 == 1 { swap(edit @striker, edit @non_striker) }
  if ball.is_legal() {
    @legal_balls += 1
    if @legal_balls % balls_per_over == 0 { swap(edit @striker, edit @non_striker) }
  }
}

fn Batter.face(edit self, ball: Delivery) {
  runs = ball.runs_from(:bat)
  @runs += runs
  if ball.call is not :wide { @balls += 1 }
  if runs == 4 { @fours += 1 }
  if runs == 6 { @sixes += 1 }
}

fn Extras.add(edit self, ball: Delivery) {
  if ball.call is :wide { @wides += ball.team_runs() }
  if ball.call is :no_ball { @no_balls += 1 }
  @byes += ball.runs_from(:byes)
  @leg_byes += ball.runs_from(:leg_byes)
}

// The number of the ball that's about to be bowled, from 0.1 to 0.6 and then 1.1.
pub fn Innings.next_ball(self) -> Text {
  "{@legal_balls / balls_per_over}.{@legal_balls % balls_per_over + 1}"
}

// A count of balls as overs, such as 3.2.
pub fn overs(balls: Size) -> Text { "{balls / balls_per_over}.{balls % balls_per_over}" }
