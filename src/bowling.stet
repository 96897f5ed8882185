// The bowlers of an innings: who is on at each end, and their figures.
import ./delivery { Delivery }

pub const balls_per_over = 6

// These bowl until somebody is named.
const first_stand_in = "Bowler 1"
const second_stand_in = "Bowler 2"

pub data Figures { balls: Size = 0, maidens: Size = 0, runs: Size = 0, wickets: Size = 0 }

// A bowler stays on at their end, for every second over, until another is put on there.
pub type Bowling {
  // These are in the order that the bowlers first bowled.
  pub readonly figures: Map<Text, Figures> = Map(),
  pub readonly bowler: Text = first_stand_in,
  pub readonly other_end: Text = second_stand_in,
  // Who bowled the last ball, and how many in a row they've bowled in this over for no run.
  last_bowler: Text = "",
  scoreless_balls: Size = 0,
  has_given_runs: Bool = false,
  // How many overs each bowler has had any part in, and who has had a part in this one.
  overs_begun: Map<Text, Size> = Map(),
  in_this_over: List<Text> = [],
}

pub fn Bowling.new() -> Bowling { Bowling {} }

// An over has begun once it has had any delivery, even a wide.
pub fn Bowling.is_mid_over(self) -> Bool { @has_given_runs or @scoreless_balls > 0 }

pub fn Bowling.put_on(edit self, name: Str) { @bowler = name }

// The overs that a bowler may have of an innings that's limited to `limit`.
pub fn share(limit: Size) -> Size { limit.ceil_div(5) }

// Whether the next delivery is the bowler's first in an over beyond their share.
pub fn Bowling.starts_over_beyond_share(self, limit: Size) -> Bool {
  @bowler != first_stand_in
    and @bowler != second_stand_in
    and not @in_this_over.has(@bowler)
    and (@overs_begun.get(@bowler) else 0) >= share(limit)
}

pub fn Bowling.record(edit self, ball: Delivery) {
  if not @in_this_over.has(@bowler) {
    @in_this_over.push(@bowler)
    @overs_begun.get_or_insert(@bowler, 0) += 1
  }

  edit figures = @figures.get_or_insert(@bowler, Figures {})
  figures.runs += ball.bowler_runs()
  if ball.is_legal() { figures.balls += 1 }
  if ball.wicket is some(wicket) and wicket.method.is_bowlers { figures.wickets += 1 }

  if @bowler != @last_bowler { (@last_bowler, @scoreless_balls) = (@bowler, 0) }
  if ball.bowler_runs() > 0 { @has_given_runs = true } else { @scoreless_balls += 1 }
  if @scoreless_balls == balls_per_over and not @has_given_runs { figures.maidens += 1 }
}

pub fn Bowling.change_ends(edit self) {
  swap(edit @bowler, edit @other_end)
  @scoreless_balls = 0
  @has_given_runs = false
  @in_this_over.clear()
}
