// One side's innings: the score, the ball count, and who is at the crease. Nothing else can change
// these, so the claims here hold for every score that the program shows.
import ./bowling { Bowling, balls_per_over }
import ./delivery { Delivery, Runs, Wicket }

const players_per_side = 11
pub const max_wickets = players_per_side - 1

pub type Limit = Int where 1 <= it <= 99  // in overs

// Each reason follows the batter's name.
pub table Refusal | reason: Str {
  already_out     | "is already out"
  no_vacancy      | "can't come in until a batter is out or retires"
  not_batting     | "isn't at the crease"
  nobody_left     | "can't retire, since nobody is left to come in"
}

pub data Fall { batter: Size, total: Size }

pub data Dismissal { wicket: Wicket, bowler: Text }

pub data Batter {
  name: Text,
  runs: Size = 0,
  balls: Size = 0,
  fours: Size = 0,
  sixes: Size = 0,
  dismissal: Dismissal? = none,
}

pub data Extras {
  wides: Size = 0,
  no_balls: Size = 0,
  byes: Size = 0,
  leg_byes: Size = 0,
  penalties: Size = 0,
}

pub fn Extras.total(self) -> Size {
  claim result == @sum()

  @wides + @no_balls + @byes + @leg_byes + @penalties
}

spec fn Extras.sum(self) -> Int { @wides + @no_balls + @byes + @leg_byes + @penalties }

// A batter is known by their position in `batters`, which is the order of the team sheet.
pub type Innings {
  pub readonly batters: List<Batter>,
  pub readonly striker: Size = 0,
  pub readonly non_striker: Size = 1,
  pub readonly total: Size = 0,
  pub readonly extras: Extras = Extras {},
  // The penalty runs that the side was given before it batted. They're in the total and the extras.
  pub readonly head_start: Size = 0,
  pub readonly legal_balls: Size = 0,
  pub readonly falls: List<Fall> = [],
  // The batters in the order that they came in. A newcomer joins it at the next ball.
  order: List<Size> = [],
  // Those who have just come in unasked. Until the next ball, another can be sent in instead.
  newcomers: List<Size> = [0, 1],
  pub readonly bowling: Bowling = Bowling.new(),
  pub readonly limit: Limit? = none,
  // This is kept without a limit too, since one may be given before the next ball.
  pub readonly owes_free_hit: Bool = false,
} where striker < batters.size and non_striker < batters.size
  claim @total == @batters.sum(batter => batter.runs) + @extras.sum()
  claim @head_start <= @extras.penalties and @head_start <= @total
  claim @striker != @non_striker
  claim if @limit is some(most) { @legal_balls <= most * 6 }
  // Nobody bats on after being out.
  claim @falls.size >= max_wickets
    or (@batters[@striker].dismissal is none and @batters[@non_striker].dismissal is none)

pub spec fn Innings.is_unplayed(self) -> Bool {
  @total == @head_start and @legal_balls == 0 and @falls.is_empty()
}

// Whether the ball count, the wickets and everyone's figures are as they were, but for a penalty.
pub spec fn Innings.adds_only_penalty(self, was: Innings, runs: Int) -> Bool {
  @total == was.total + runs
    and @head_start == was.head_start
    and @legal_balls == was.legal_balls
    and @batters == was.batters
    and @falls == was.falls
    and @owes_free_hit == was.owes_free_hit
    and Extras { ..@extras, penalties: 0 } == Extras { ..was.extras, penalties: 0 }
    and identical(@bowling.figures, was.bowling.figures)
    and @bowling.is_mid_over() == was.bowling.is_mid_over()
}

// The name for a place that the team sheet doesn't fill.
pub fn stand_in(place: Size) -> Text { "Batter {place + 1}" }

pub fn Innings.new(names: [Text], limit: Limit? = none, head_start: Size = 0) -> Innings {
  claim result.is_unplayed() and not result.bowling.is_mid_over()
  claim result.limit == limit and result.head_start == head_start and not result.owes_free_hit

  Innings {
    batters: List.filled_by(max(names.size, players_per_side), place => Batter {
      name: if place < names.size { names[place] } else { stand_in(place) },
    }),
    total: head_start,
    extras: Extras { penalties: head_start },
    head_start,
    limit,
  }
}

pub fn Innings.play(edit self, ball: Delivery) {
  proved require not @has_ended()

  // Wides and no-balls never advance the ball count, and every other ball advances it by one.
  claim @legal_balls == old @legal_balls + if ball.call is :wide | :no_ball { 0 } else { 1 }
  claim @total == old @total + ball.runs + if ball.call is :wide | :no_ball { 1 } else { 0 }
  claim @head_start == old @head_start

  // Each batter keeps their own line of the scorecard.
  claim every at, batter in @batters { batter.name == (old @batters)[at].name }

  // Runs off the bat go to the batter who faced, and nobody else gets any.
  claim @batters.size == (old @batters).size
  claim every at, batter in @batters {
    batter.runs
      == (old @batters)[at].runs
        + if at == old @striker and ball.source is :bat and ball.call is not :wide {
          ball.runs
        } else {
          0
        }
  }

  // A wicket puts out the batter that it names, and nobody else.
  claim @falls.size == (old @falls).size + if ball.wicket is none { 0 } else { 1 }
  claim every at, batter in @batters {
    (batter.dismissal is not none)
      == ((old @batters)[at].dismissal is not none
        or (ball.wicket is some(wicket)
          and at == if wicket.takes_non_striker { old @non_striker } else { old @striker }))
  }

  // Odd runs change the strike, and so does the end of an over. Together they cancel out. A batter
  // who isn't out moves in the same way whether or not their partner is.
  spec ends_over = ball.call is :fair and old @legal_balls % 6 == 5
  spec swaps = (ball.runs % 2 == 1) != ends_over
  claim if ball.wicket?.takes_non_striker != some(false) {
    old @striker == if swaps { @non_striker } else { @striker }
  }

  claim if ball.wicket?.takes_non_striker != some(true) {
    old @non_striker == if swaps { @striker } else { @non_striker }
  }

  // The bowling changes ends after each over, and at no other time.
  claim @bowling.bowler == if ends_over { old @bowling.other_end } else { old @bowling.bowler }
  claim @bowling.other_end == if ends_over { old @bowling.bowler } else { old @bowling.other_end }

  // Any delivery but an over's last leaves that over in progress.
  claim @bowling.is_mid_over() == not ends_over

  // With a limit, a free hit comes after a no-ball, and after a free hit that's a wide.
  claim @limit == old @limit
  claim @is_free_hit()
    == (@limit is not none
      and (ball.call is :no_ball or (ball.call is :wide and (old self).is_free_hit())))

  @order = @appearances()
  @newcomers.clear()
  @owes_free_hit = ball.call is :no_ball or (ball.call is :wide and @is_free_hit())
  @total += ball.team_runs()
  @batters[@striker].face(ball)
  @extras.add(ball)
  @bowling.record(ball)
  if ball.is_legal() { @legal_balls += 1 }
  if ball.wicket is some(wicket) { @dismiss(wicket) }

  if ball.runs % 2 == 1 { @change_strike() }
  if ball.is_legal() and @legal_balls % balls_per_over == 0 {
    @change_strike()
    @bowling.end_over()
  }
}

// This lets a claim say that a ball was played.
pub fn Innings.after(self, ball: Delivery) -> Innings {
  require not @has_ended()

  var played = copy self
  played.play(ball)
  played
}

// The next batter takes the place of the one who is out, unless that ends the innings.
fn Innings.dismiss(edit self, wicket: Wicket) {
  require not @is_all_out()

  batter = if wicket.takes_non_striker { @non_striker } else { @striker }
  next = if @falls.size + 1 < max_wickets {
    @next_in() else panic("a side of eleven has a batter left until its last wicket")
  } else {
    batter
  }

  @batters[batter].dismissal = Dismissal { wicket, bowler: @bowling.bowler }
  @falls.push(Fall { batter, total: @total })
  @newcomers.push(next)
  if wicket.takes_non_striker { @non_striker = next } else { @striker = next }
}

// A batter who has retired comes back only when nobody else is left.
fn Innings.next_in(self) -> Size? {
  claim if result is some(batter) { @is_available(batter) }

  var retired: Size? = none
  for batter in 0..@batters.size {
    if not @is_available(batter) { continue }
    if not @order.has(batter) { return batter }
    if retired is none { retired = batter }
  }

  retired
}

fn Innings.is_available(self, batter: Size) -> Bool {
  batter < @batters.size and @batters[batter].dismissal is none and not @is_at_crease(batter)
}

pub fn Innings.is_at_crease(self, batter: Size) -> Bool {
  batter == @striker or batter == @non_striker
}

// A newcomer doesn't come in after all if the overs are up, even by a limit that's given later.
pub fn Innings.is_batting(self, batter: Size) -> Bool {
  @is_at_crease(batter) and not (@is_out_of_overs() and @newcomers.has(batter))
}

// Everyone who has come in, in order, including any newcomer.
pub fn Innings.appearances(self) -> List<Size> {
  var appeared = copy @order
  if @is_batting(@striker) { _ = appeared.push_unique(@striker) }
  if @is_batting(@non_striker) { _ = appeared.push_unique(@non_striker) }
  appeared
}

pub fn Innings.is_all_out(self) -> Bool { @falls.size >= max_wickets }

pub fn Innings.balls_left(self) -> Size? { (try @limit) * balls_per_over - @legal_balls }

pub fn Innings.is_out_of_overs(self) -> Bool { @balls_left() == some(0) }

pub fn Innings.has_ended(self) -> Bool { @is_all_out() or @is_out_of_overs() }

// Whether the next delivery is a free hit, if there is one.
pub fn Innings.is_free_hit(self) -> Bool { @limit is not none and @owes_free_hit }

// Whether anything has happened that the scorecard has to keep.
pub fn Innings.has_begun(self) -> Bool {
  @legal_balls > 0 or @total > @head_start or not @falls.is_empty()
}

// Returns false if the innings has begun more overs than that, even with just a wide.
pub fn Innings.limit_to(edit self, limit: Limit) -> Bool {
  balls = limit * balls_per_over
  if @legal_balls > balls or (@legal_balls == balls and @bowling.is_mid_over()) { return false }
  @limit = limit
  true
}

fn Innings.change_strike(edit self) { swap(edit @striker, edit @non_striker) }

pub fn Innings.put_on(edit self, bowler: Str) { @bowling.put_on(bowler) }

pub fn Innings.award_penalty(edit self, runs: Runs) {
  @total += runs
  @extras.penalties += runs
}

// Sends a batter in ahead of one who has only just come in unasked.
pub fn Innings.send_in(edit self, batter: Size) {
  claim if succeeds { @is_at_crease(batter) }

  if not @is_at_crease(batter) {
    if not @is_available(batter) { fail Refusal.already_out }
    if @newcomers.has(@striker) {
      @striker = batter
    } else if @newcomers.has(@non_striker) {
      @non_striker = batter
    } else {
      fail Refusal.no_vacancy
    }
  }

  _ = @order.push_unique(batter)
  @newcomers.retain(newcomer => newcomer != batter)
}

// The batter leaves without being out, and may be sent in again.
pub fn Innings.retire(edit self, batter: Size) {
  claim if succeeds {
    not @is_at_crease(batter) and (@striker == old @striker or @non_striker == old @non_striker)
  }

  if not @is_at_crease(batter) { fail Refusal.not_batting }
  next = @next_in() else fail Refusal.nobody_left
  (@order, @newcomers) = (@appearances(), [next])
  if batter == @striker { @striker = next } else { @non_striker = next }
}

pub fn Innings.give_strike(edit self, batter: Size) {
  claim succeeds == (old self).is_at_crease(batter)
  claim if succeeds { @striker == batter }
  claim @is_at_crease(old @striker) and @is_at_crease(old @non_striker)

  if not @is_at_crease(batter) { fail Refusal.not_batting }
  if batter != @striker { @change_strike() }
}

fn Batter.face(edit self, ball: Delivery) {
  runs = ball.runs_from(:bat)
  @runs += runs
  if ball.call is not :wide { @balls += 1 }
  if runs == 4 { @fours += 1 }
  if runs == 6 { @sixes += 1 }
}

fn Extras.add(edit self, ball: Delivery) {
  if ball.call is :wide { @wides += ball.team_runs() }
  if ball.call is :no_ball { @no_balls += 1 }
  @byes += ball.runs_from(:byes)
  @leg_byes += ball.runs_from(:leg_byes)
}

// The number of the ball that's about to be bowled, from 0.1 to 0.6 and then 1.1.
pub fn Innings.next_ball(self) -> Text {
  "{@legal_balls / balls_per_over}.{@legal_balls % balls_per_over + 1}"
}

// A count of balls as overs, such as 3.2.
pub fn overs(balls: Size) -> Text { "{balls / balls_per_over}.{balls % balls_per_over}" }

// The runs and the wickets, such as 23/1.
pub fn Innings.score(self) -> Text { "{@total}/{@falls.size}" }
