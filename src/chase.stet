// The second innings of a limited-overs match: what's still needed, and the result.
import ./bowling { balls_per_over }
import ./innings { max_wickets }

// A target that the commentator gives.
pub type Target = Int where 1 <= it <= 999

pub data Chase { target: Size, total: Size, wickets: Size, balls_left: Size }

// These are for the side that bats second.
pub type Result = won(wickets: Int, balls_left: Int) | tied | lost(runs: Int)

pub fn Chase.result(self) -> Result? {
  claim match result {
    none => @total < @target and @balls_left > 0 and @wickets < 10
    some(:won(wickets, balls_left)) =>
      @total >= @target and wickets + @wickets == 10 and balls_left == @balls_left
    some(:tied) => @total + 1 == @target
    some(:lost(runs)) => runs > 0 and @total + runs + 1 == @target
  }

  // A side that can still win has neither lost nor tied.
  claim if @balls_left > 0 and @wickets < 10 { result is none | some(:won(..)) }

  if @total >= @target { return :won(max_wickets - @wickets, @balls_left) }
  if @balls_left > 0 and @wickets < max_wickets { return none }
  short_of_tie = @target - 1 - @total
  if short_of_tie == 0 { :tied } else { :lost(short_of_tie) }
}

pub fn Chase.need(self) -> Text {
  require @result() is none

  "Need {@target - @total} from {@balls_left.with_noun("ball", "balls")}"
}

// The runs that are needed per over, to two places with halves rounded up.
pub fn Chase.required_rate(self) -> Text {
  require @result() is none

  hundredths = ((@target - @total) * balls_per_over * 200 + @balls_left) / (@balls_left * 2)
  "{hundredths / 100}.{(hundredths % 100).zero_pad(2)}"
}

pub fn Result.text(self, chasing: Str, defending: Str) -> Text {
  match self {
    :won(wickets, balls_left) => {
      spare = if balls_left == 0 {
        ""
      } else {
        " with {balls_left.with_noun("ball", "balls")} left"
      }

      "{chasing} won by {wickets.with_noun("wicket", "wickets")}{spare}"
    }
    :tied => "Match tied"
    :lost(runs) => "{defending} won by {runs.with_noun("run", "runs")}"
  }
}

expect Chase { target: 3, total: 0, wickets: 0, balls_left: 16 }.required_rate() == "1.13"
expect Chase { target: 9, total: 8, wickets: 0, balls_left: 594 }.required_rate() == "0.01"
expect Chase { target: 1, total: 0, wickets: 0, balls_left: 9 }.required_rate() == "0.67"
