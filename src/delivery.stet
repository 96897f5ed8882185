// What happened on one delivery, and whose runs it gives.

// An outcome's runs are one digit or one word. A larger number, as in "50 up", is prose.
pub type Runs = Int where 0 <= it <= 9

// The umpire's call.
pub type Call = fair | wide | no_ball

pub type Source = bat | byes | leg_byes

// `other` is for a wicket whose paragraph doesn't say how it fell.
pub table Method | is_bowlers: Bool {
  bowled         | true
  caught         | true
  lbw            | true
  stumped        | true
  hit_wicket     | true
  run_out        | false
  other          | false
}

pub data Wicket { method: Method, takes_non_striker: Bool = false, fielder: Text? = none }

pub data Delivery {
  call: Call = :fair,
  // These were run, or came from a boundary. They leave out the one run for a wide or a no-ball.
  runs: Runs = 0,
  // All the runs from a wide are wides, whatever this says.
  source: Source = :bat,
  wicket: Wicket? = none,
}

pub fn Delivery.is_legal(self) -> Bool { @call is :fair }

pub fn Delivery.team_runs(self) -> Size {
  if @is_legal() { @runs } else { @runs + 1 }
}

pub fn Delivery.runs_from(self, source: Source) -> Runs {
  if @call is not :wide and @source == source { @runs } else { 0 }
}

// Byes and leg byes don't count against the bowler.
pub fn Delivery.bowler_runs(self) -> Size {
  if @call is :wide or @source is :bat { @team_runs() } else { @team_runs() - @runs }
}

// A scorer's mark for the ball, such as 4, 2wd, nb+1, 1lb or W.
pub fn Delivery.mark(self) -> Text {
  suffix = match @source {
    :bat => ""
    :byes => "b"
    :leg_byes => "lb"
  }

  var parts = List<Text>()
  if @call is :wide {
    parts.push(if @runs == 0 { "wd" } else { "{@team_runs()}wd" })
  } else {
    if @call is :no_ball { parts.push("nb") }
    if @runs > 0 { parts.push("{@runs}{suffix}") }
  }

  if @wicket is not none { parts.push("W") }
  if parts.is_empty() { "•" } else { parts.join("+") }
}
