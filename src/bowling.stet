// The bowlers of an innings: who is on at each end, and their figures.
import ./delivery { Delivery }

pub const balls_per_over = 6

// These bowl until somebody is named.
const first_stand_in = "Bowler 1"
const second_stand_in = "Bowler 2"

pub data Figures { balls: Size = 0, maidens: Size = 0, runs: Size = 0, wickets: Size = 0 }

// The over in progress: who has bowled any of it, and whether a run has been charged to them.
data Over { bowlers: List<Text> = [], has_runs: Bool = false }

// A bowler stays on at their end, for every second over, until another is put on there.
pub type Bowling {
  // These are in the order that the bowlers first bowled.
  pub readonly figures: Map<Text, Figures> = Map(),
  pub readonly bowler: Text = first_stand_in,
  pub readonly other_end: Text = second_stand_in,
  over: Over = Over {},
  // How many overs each bowler has had any part in.
  overs_begun: Map<Text, Size> = Map(),
}

pub fn Bowling.new() -> Bowling { Bowling {} }

// An over has begun once it has had any delivery, even a wide.
pub fn Bowling.is_mid_over(self) -> Bool { not @over.bowlers.is_empty() }

pub fn Bowling.put_on(edit self, name: Str) { @bowler = name }

// Whether the next delivery starts an over, and its bowler ended the last one.
pub fn Bowling.starts_second_over_running(self) -> Bool {
  not @is_mid_over() and @bowler == @other_end
}

// The overs that a bowler may have of an innings that's limited to `limit`.
pub fn share(limit: Size) -> Size { limit.ceil_div(5) }

// Whether the next delivery is the bowler's first in an over beyond their share.
pub fn Bowling.starts_over_beyond_share(self, limit: Size) -> Bool {
  @bowler != first_stand_in
    and @bowler != second_stand_in
    and not @over.bowlers.has(@bowler)
    and (@overs_begun.get(@bowler) else 0) >= share(limit)
}

pub fn Bowling.record(edit self, ball: Delivery) {
  if not @over.bowlers.has(@bowler) {
    @over.bowlers.push(@bowler)
    @overs_begun.get_or_insert(@bowler, 0) += 1
  }

  if ball.bowler_runs() > 0 { @over.has_runs = true }

  edit figures = @figures.get_or_insert(@bowler, Figures {})
  figures.runs += ball.bowler_runs()
  if ball.is_legal() { figures.balls += 1 }
  if ball.wicket is some(wicket) and wicket.method.is_bowlers { figures.wickets += 1 }
}

// This comes straight after the over's last ball.
pub fn Bowling.end_over(edit self) {
  is_maiden = @over.bowlers.size == 1 and not @over.has_runs
  if is_maiden { @figures[@bowler].maidens += 1 }
  swap(edit @bowler, edit @other_end)
  @over = Over {}
}
