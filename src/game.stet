// Works out the match from its paragraphs. It always starts from the first one and keeps nothing
// between calls, which is how a correction reworks the rest.
import ./bowling { balls_per_over }
import ./chase { Chase, Target }
import ./delivery { Delivery }
import ./innings { Innings, Limit }
import ./names { Span }
import ./outcome { Outcome }
import ./scorecard
import ./teams { Problem, Team }

part play, instructions, labels

// Whose sheet is still to name a batter, and how many paragraphs so far have been ignored. From
// these, `may_be_another` in unnamed.stet tells whether a stand-in is still the same batter.
pub data Unnamed { side: Side, ignored: Size }

// Who is in the middle as a paragraph begins. `unnamed` is none if both batters are on the sheet.
pub data Crease { striker: Text, non_striker: Text, bowler: Text, unnamed: Unnamed? }

pub type Reading =
  | prose
  | delivery(number: Text, ball: Delivery, score: Text)
  | instruction(effect: Text)
  // An outcome or an instruction that couldn't be used. Its label's `problem` says why.
  | ignored

pub data Label {
  reading: Reading,
  crease: Crease,
  // The number that a delivery here has, or would have. It's none once the innings has ended.
  next_ball: Text?,
  // Whether a delivery here is a free hit, or would be.
  is_free_hit: Bool,
  // How many bytes of the paragraph are its outcome or its keyword.
  head_size: Size = 0,
  // A batter's name within those bytes, which is still prose.
  name_in_head: Span? = none,
  problem: Text? = none,
  // What was read of a delivery, from which the screen works out any line of advice.
  stated: Outcome? = none,
  // Lines to show after the paragraph, about a wicket, or the end of an over, an innings or the
  // match.
  remarks: List<Text> = [],
}

pub type Side = Int where 0 <= it <= 1

pub data Turn { side: Side, innings: Innings }

pub type Game {
  pub readonly teams: [Team; 2],
  pub readonly finished: List<Turn> = [],
  pub readonly current: Turn,
  // The penalty runs that each side will start its first innings with. They move into it then.
  pub readonly head_starts: [Size; 2] = [0, 0],
  // The latest `Overs:`. A first innings that had already ended keeps its own limit.
  pub readonly limit: Limit? = none,
  // The latest `Target:`.
  given_target: Target? = none,
  // The deliveries of the over in progress, or of the one that has just ended.
  pub readonly over: List<Delivery> = [],
  // How many paragraphs couldn't be used.
  ignored: Size = 0,
  // One for each paragraph.
  pub readonly labels: List<Label> = [],
  // The match as each paragraph begins, and last as it now stands.
  pub readonly standings: ProofOnly<List<Standing>> = proof_only([]),
}
  claim @standing().is_lawful()
  claim @standing().has_head_starts_in_place()

pub fn score(paragraphs: [Text]) -> Game {
  claim result.labels.size == paragraphs.size and result.standings.size == paragraphs.size + 1

  // The match starts from nothing, and each paragraph takes it on as its label says.
  claim is_fresh(result.standings[0].current.innings) and result.standings[0].finished.is_empty()
  claim result.standings[0].limit is none and result.standings[0].given_target is none
  claim result.standings[0].runs(0) == 0 and result.standings[0].runs(1) == 0
  claim every at, label in result.labels {
    is_right(label, paragraphs[at], result.teams, result.standings[at], result.standings[at + 1])
  }

  claim identical(result.standings[paragraphs.size], result.standing())

  (sides, rejected) = team_sheets(paragraphs)
  var game = Game {
    teams: sides,
    current: Turn { side: 0, innings: Innings.new(sides[0].players) },
  }

  game.standings = proof_only([game.standing()])
  for index, text in paragraphs {
    invariant game.labels.size == index and game.standings.size == index + 1
    invariant identical(game.standings[index], game.standing())
    invariant every at, label in game.labels {
      is_right(label, paragraphs[at], game.teams, game.standings[at], game.standings[at + 1])
    }

    label = game.follow(text, rejected.get(index))
    game.labels.push(label)
    game.standings = proof_only(game.standings + [game.standing()])
  }

  game
}

fn Game.follow(edit self, text: Str, sheet_problem: Problem?) -> Label {
  claim is_right(result, text, @teams, (old self).standing(), @standing())

  var label = Label {
    reading: :prose,
    crease: @crease(),
    next_ball: @next_ball(),
    is_free_hit: @is_free_hit(),
  }

  (had_ended, was_decided) = (@current.innings.has_ended(), @is_decided())
  @read(text, sheet_problem, edit label) catch problem {
    (label.reading, label.problem) = (:ignored, problem.message)
    @ignored += 1
  }

  if not had_ended and scorecard.ending(self) is some(line) { label.remarks.push(line) }
  if not was_decided and scorecard.result_line(self) is some(line) { label.remarks.push(line) }
  label
}

fn Game.read(edit self, text: Str, sheet_problem: Problem?, edit label: Label) {
  proved require label.problem is none

  if instruction(text) is some((keyword, end)) {
    label.head_size = end
    if sheet_problem is some(problem) { fail problem }
    label.reading = @obey(keyword, text[end..], edit label.problem)
  } else if outcome.read(text, @current.innings.batters, @fielding().players) is some(found) {
    (label.head_size, label.name_in_head) = (found.prose_start(), found.batter)
    @bowl(text, found, edit label)
  }
}

// With a limit, the second innings is a chase.
pub fn Game.chase(self) -> Chase? {
  claim (result is not none) == @standing().is_chase()
  claim if result is some(state) {
    state.target == @standing().target()
      and state.total == @current.innings.total
      and state.wickets == @current.innings.falls.size
      and @limit is some(most)
      and state.balls_left + @current.innings.legal_balls == most * 6
  }

  first = try @finished.first()
  innings = @current.innings
  Chase {
    target: if @given_target is some(given) { given } else { first.innings.total + 1 },
    total: innings.total,
    wickets: innings.falls.size,
    balls_left: try innings.balls_left(),
  }
}

pub fn Game.is_decided(self) -> Bool {
  claim result == (@standing().is_chase() and @standing().is_closed())

  @chase() is some(state) and state.result() is not none
}

fn Game.require_undecided(self) {
  if @is_decided() {
    fail Problem { message: "Not counted, since the match is over" }
  }
}

fn Game.require_play(self) {
  @require_undecided()
  if @current.innings.is_all_out() {
    fail Problem { message: "Not counted, since the side is all out. Start the next with Innings:" }
  }

  if @current.innings.is_out_of_overs() {
    fail Problem { message: "Not counted, since the overs are up. Start the next with Innings:" }
  }
}

pub fn Game.is_between_overs(self) -> Bool {
  @over.count(ball => ball.is_legal()) == balls_per_over
}

fn Game.is_in_play(self) -> Bool { not @current.innings.has_ended() and not @is_decided() }

fn Game.next_ball(self) -> Text? {
  if @is_in_play() { @current.innings.next_ball() } else { none }
}

pub fn Game.is_free_hit(self) -> Bool { @current.innings.is_free_hit() and @is_in_play() }

pub fn Game.crease(self) -> Crease {
  innings = @current.innings
  has_unnamed = max(innings.striker, innings.non_striker) >= @batting().players.size
  Crease {
    striker: innings.batters[innings.striker].name,
    non_striker: innings.batters[innings.non_striker].name,
    bowler: innings.bowling.bowler,
    unnamed: if has_unnamed { Unnamed { side: @current.side, ignored: @ignored } } else { none },
  }
}

pub fn Game.batting(self) -> read Team { @teams[@current.side] }

pub fn Game.fielding(self) -> read Team { @teams[1 - @current.side] }

pub fn Game.players(self) -> List<Text> { @batting().players + @fielding().players }
