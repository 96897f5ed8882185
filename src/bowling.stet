// The bowlers of an innings: who is on at each end, and their figures.
import ./delivery { Delivery }

pub const balls_per_over = 6

pub data Figures { balls: Size = 0, maidens: Size = 0, runs: Size = 0, wickets: Size = 0 }

// A bowler stays on at their end, for every second over, until another is put on there.
pub type Bowling {
  // These are in the order that the bowlers first bowled.
  pub readonly figures: Map<Text, Figures> = Map(),
  pub readonly bowler: Text = "Bowler 1",
  pub readonly other_end: Text = "Bowler 2",
  // Who bowled the last ball, and how many in a row they've bowled in this over for no run.
  last_bowler: Text = "",
  scoreless_balls: Size = 0,
  has_given_runs: Bool = false,
}

pub fn Bowling.new() -> Bowling { Bowling {} }

// An over has begun once it has had any delivery, even a wide.
pub fn Bowling.is_mid_over(self) -> Bool { @has_given_runs or @scoreless_balls > 0 }

pub fn Bowling.put_on(edit self, name: Str) { @bowler = name }

pub fn Bowling.record(edit self, ball: Delivery) {
  edit figures = @figures.get_or_insert(@bowler, Figures {})
  figures.runs += ball.bowler_runs()
  if ball.is_legal() { figures.balls += 1 }
  if ball.wicket is some(wicket) and wicket.method.is_bowlers { figures.wickets += 1 }

  if @bowler != @last_bowler { (@last_bowler, @scoreless_balls) = (@bowler, 0) }
  if ball.bowler_runs() > 0 { @has_given_runs = true } else { @scoreless_balls += 1 }
  if @scoreless_balls == balls_per_over and not @has_given_runs { figures.maidens += 1 }
}

pub fn Bowling.change_ends(edit self) {
  swap(edit @bowler, edit @other_end)
  @scoreless_balls = 0
  @has_given_runs = false
}
