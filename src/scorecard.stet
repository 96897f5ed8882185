// The scorecard as plain text, and the lines of it that follow a wicket or an over.
import unicode
import ./bowling { balls_per_over }
import ./game { Game }
import ./innings { Batter, Dismissal, Extras, Innings, overs }

pub fn text(game: Game) -> Text {
  var cards = (game.finished + [game.current])
    .map(turn => innings_card(game.teams[turn.side].name, turn.innings))
    .join("\n")
  for side, runs in game.head_starts {
    if runs == 0 { continue }
    penalties = runs.with_noun("penalty run", "penalty runs")
    cards.add("\n{game.teams[side].name} will start with {penalties}\n")
  }

  if result_line(game) is some(line) { "{line}\n\n{cards}" } else { cards }
}

pub fn result_line(game: Game) -> Text? {
  decided = try (try game.chase()).result()
  decided.text(game.batting().name, game.fielding().name)
}

fn innings_card(team: Str, innings: Innings) -> Text {
  appeared = innings.appearances()
  var rows: List<List<Text>> = [["Batter", "", "R", "B", "4s", "6s"]], waiting = List<Text>()
  for place in appeared {
    batter = innings.batters[place]
    rows.push([
      batter.name,
      status(batter, innings.is_batting(place)),
      "{batter.runs}",
      "{batter.balls}",
      "{batter.fours}",
      "{batter.sixes}",
    ])
  }

  for place, batter in innings.batters {
    if not appeared.has(place) { waiting.push(batter.name) }
  }

  rows.push(["Extras", breakdown(innings.extras), "{innings.extras.total()}"])
  wickets = if innings.is_all_out() {
    "all out"
  } else {
    innings.falls.size.with_noun("wicket", "wickets")
  }

  rows.push(["Total", "({wickets}, {overs(innings.legal_balls)} overs)", "{innings.total}"])

  var card = "{team} {innings.score()}\n\n"
  card.add(unicode.format_table(rows, [:left, :left, :right, :right, :right, :right]))
  if not innings.falls.is_empty() { card.add("\nFall of wickets: {falls(innings)}\n") }
  if not waiting.is_empty() { card.add("\nNot batted: {waiting.join(", ")}\n") }
  if not innings.bowling.figures.is_empty() { card.add("\n{bowling_card(innings)}") }
  card
}

fn status(batter: Batter, is_at_crease: Bool) -> Text {
  if batter.dismissal is some(dismissal) { return how_out(dismissal) }
  if is_at_crease { "not out" } else { "retired not out" }
}

fn how_out(dismissal: Dismissal) -> Text {
  Dismissal { wicket, bowler } = dismissal
  match (wicket.method, wicket.fielder) {
    (:bowled, _) => "b {bowler}"
    (:caught, some(fielder)) if fielder == bowler => "c & b {bowler}"
    (:caught, some(fielder)) => "c {fielder} b {bowler}"
    (:caught, none) => "caught b {bowler}"
    (:lbw, _) => "lbw b {bowler}"
    (:stumped, some(fielder)) => "st {fielder} b {bowler}"
    (:stumped, none) => "stumped b {bowler}"
    (:hit_wicket, _) => "hit wicket b {bowler}"
    (:run_out, some(fielder)) => "run out ({fielder})"
    (:run_out, none) => "run out"
    (:other, _) => "out"
  }
}

fn breakdown(extras: Extras) -> Text {
  kinds = [
    ("b", extras.byes),
    ("lb", extras.leg_byes),
    ("w", extras.wides),
    ("nb", extras.no_balls),
    ("pen", extras.penalties),
  ]
  parts = kinds.filter(((_, runs)) => runs > 0).map(((kind, runs)) => "{kind} {runs}")
  if parts.is_empty() { "" } else { "({parts.join(", ")})" }
}

fn falls(innings: Innings) -> Text {
  var parts = List<Text>()
  for index, fall in innings.falls {
    parts.push("{index + 1}-{fall.total} ({innings.batters[fall.batter].name})")
  }

  parts.join(", ")
}

fn bowling_card(innings: Innings) -> Text {
  var rows: List<List<Text>> = [["Bowler", "O", "M", "R", "W"]]
  for name, figures in innings.bowling.figures {
    rows.push([
      name,
      overs(figures.balls),
      "{figures.maidens}",
      "{figures.runs}",
      "{figures.wickets}",
    ])
  }

  unicode.format_table(rows, [:left, :right, :right, :right, :right])
}

// Such as "Starc 3.2-1-14-2".
pub fn bowler_line(innings: Innings, name: Str) -> Text {
  figures = innings.bowling.figures.get(name) else return name
  "{name} {overs(figures.balls)}-{figures.maidens}-{figures.runs}-{figures.wickets}"
}

// What's worth saying after the last delivery of `game.over`, which `bowler` bowled.
pub fn remarks(game: Game, bowler: Str) -> List<Text> {
  innings = game.current.innings
  ball = game.over.last() else return []
  var lines = List<Text>()
  if ball.wicket is not none {
    batter = innings.batters[innings.falls[innings.falls.size - 1].batter]
    lines.push("{batter.name} {status(batter, false)} {batter.runs} ({batter.balls})")
  }

  if not innings.is_all_out() and ball.is_legal() and innings.legal_balls % balls_per_over == 0 {
    runs = game.over.sum(each => each.team_runs()).with_noun("run", "runs")
    standing = "{game.batting().name} {innings.score()}, {bowler_line(innings, bowler)}"
    need = if game.chase() is some(chase) and chase.result() is none {
      ". {chase.need()}"
    } else {
      ""
    }

    lines.push("End of over {innings.legal_balls / balls_per_over} ({runs}): {standing}{need}")
  }

  lines
}

// The line that says how the innings has ended, if it has.
pub fn ending(game: Game) -> Text? {
  innings = game.current.innings
  if innings.is_all_out() { return "{game.batting().name} all out for {innings.total}" }
  if not innings.is_out_of_overs() { return none }
  "End of innings: the overs are up, with {game.batting().name} {innings.score()}"
}
