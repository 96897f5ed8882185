// The second innings of a limited-overs match: what's still needed, and the result.
import ./innings { max_wickets }

pub data Chase { target: Size, total: Size, wickets: Size, balls_left: Size }

// These are for the side that bats second.
pub type Result = won(wickets: Int, balls_left: Int) | tied | lost(runs: Int)

pub fn Chase.result(self) -> Result? {
  if @total >= @target { return :won(max_wickets - @wickets, @balls_left) }
  if @balls_left > 0 and @wickets < max_wickets { return none }
  short_of_tie = @target - 1 - @total
  if short_of_tie == 0 { :tied } else { :lost(short_of_tie) }
}

pub fn Result.text(self, chasing: Str, defending: Str) -> Text {
  match self {
    :won(wickets, balls_left) => {
      spare = if balls_left == 0 {
        ""
      } else {
        " with {balls_left.with_noun("ball", "balls")} left"
      }

      "{chasing} won by {wickets.with_noun("wicket", "wickets")}{spare}"
    }
    :tied => "Match tied"
    :lost(runs) => "{defending} won by {runs.with_noun("run", "runs")}"
  }
}
