// What a paragraph's label has to say, and what the paragraph may do to the match. `score` is
// proved to keep to this, and none of it is ever run.
part of game

// The match between two paragraphs.
pub spec data Standing {
  finished: List<Turn>,
  current: Turn,
  head_starts: [Size; 2],
  limit: Limit?,
  given_target: Target?,
}

spec fn Game.standing(self) -> Standing {
  Standing {
    finished: @finished,
    current: @current,
    head_starts: @head_starts,
    limit: @limit,
    given_target: @given_target,
  }
}

spec fn Standing.is_chase(self) -> Bool { @limit is not none and @finished.size > 0 }

// Unless it has been given, the target is one more than the first innings' total.
spec fn Standing.target(self) -> Int {
  if @given_target is some(given) { return given }
  if @finished.size > 0 { @finished[0].innings.total + 1 } else { 0 }
}

spec fn Standing.reaches_target(self, runs: Int) -> Bool {
  @is_chase() and @current.innings.total + runs >= @target()
}

// Whether no further delivery may count in this innings.
spec fn Standing.is_closed(self) -> Bool {
  innings = @current.innings
  innings.falls.size >= 10
    or (innings.limit is some(most) and innings.legal_balls >= most * 6)
    or @reaches_target(0)
}

spec fn Standing.is_free_hit(self) -> Bool {
  @limit is not none and @current.innings.owes_free_hit and not @is_closed()
}

// With a limit, each side bats once, and the limit is that of any innings that's still to end.
spec fn Standing.is_lawful(self) -> Bool {
  innings = @current.innings
  if @limit is none { return innings.limit is none and @given_target is none }
  if @finished.size == 0 {
    return @given_target is none and (innings.limit == @limit or @is_closed())
  }

  @finished.size == 1
    and @finished[0].side != @current.side
    and innings.limit == @limit
    // A side that has won has a wicket in hand.
    and not (@reaches_target(0) and innings.falls.size >= 10)
}

// A head start waits only for a side that's yet to bat, and only its first innings has one.
spec fn Standing.has_head_starts_in_place(self) -> Bool {
  @head_starts[@current.side] == 0 and every turn in @finished {
    @head_starts[turn.side] == 0
      and if turn.side == @current.side { @current.innings.head_start == 0 }
  }
}

// All that a side has in the match, including what it will start with.
spec fn Standing.runs(self, side: Side) -> Int {
  @finished.sum(turn => turn.runs(side)) + @current.runs(side) + @head_starts[side]
}

spec fn Turn.runs(self, side: Side) -> Int {
  if @side == side { @innings.total } else { 0 }
}

// The runs that a paragraph gives to a side.
spec fn runs_given(side: Side, label: Label, text: Str, sides: [Team; 2], batting: Side) -> Int {
  if label.reading is :delivery(_, ball, _) and side == batting { return ball.team_runs() }
  if label.reading is :instruction(_)
      and instruction(text) is some((:penalty, end))
      and penalty_side(text[end..], sides, batting) == some(side)
      and penalty_runs(text[end..]) is some(runs) {
    return runs
  }

  0
}

// A side gets each of its runs once, and never the other's. No paragraph loses or repeats any.
pub proof fn runs_go_once(
  side: Side,
  label: Label,
  text: Str,
  sides: [Team; 2],
  before: Standing,
  after: Standing,
) {
  require is_right(label, text, sides, before, after)
  claim after.runs(side)
    == before.runs(side) + runs_given(side, label, text, sides, before.current.side)

  if label.reading is :instruction(_) and instruction(text) is some((keyword, end)) {
    prove is_obeyed(keyword, text[end..], sides, before, after)
    if keyword is :penalty {
      if penalty_runs(text[end..]) is some(runs)
          and penalty_side(text[end..], sides, before.current.side) is some(named) {
        penalty_goes_once(side, runs, named, before, after)
      }
    } else {
      other_instructions_give_nothing(side, keyword, text[end..], sides, before, after)
    }
  }
}

proof fn penalty_goes_once(side: Side, runs: Int, named: Side, before: Standing, after: Standing) {
  require is_penalty(runs, named, before, after)
  claim after.runs(side) == before.runs(side) + if side == named { runs } else { 0 }
}

proof fn other_instructions_give_nothing(
  side: Side,
  keyword: Keyword,
  text: Str,
  sides: [Team; 2],
  before: Standing,
  after: Standing,
) {
  require keyword is not :penalty and is_obeyed(keyword, text, sides, before, after)
  claim after.runs(side) == before.runs(side)
}

pub spec fn is_right(
  label: Label,
  text: Str,
  sides: [Team; 2],
  before: Standing,
  after: Standing,
) -> Bool {
  opaque

  shows_crease(label, before)
    and is_read_as_written(label, text, before, sides)
    // Nothing changes a match once it's decided.
    and (if before.is_chase() and before.is_closed() { identical(after, before) })
    // Nobody is out on a free hit except by a run out.
    and (if label.is_free_hit
        and after.current.innings.falls.size > before.current.innings.falls.size {
          label.reading is :delivery(_, ball, _) and ball.wicket?.method == some(:run_out)
        })
    and match label.reading {
      :delivery(number, ball, total) => is_same_turn(before, after)
        and is_delivery(number, ball, total, before.current.innings, after.current.innings)
      :instruction(_) => instruction(text) is some((keyword, end))
        and is_obeyed(keyword, text[end..], sides, before, after)
        and (label.problem is not none) == is_doubtful(keyword, text[end..], before, after)
      :prose | :ignored => identical(after, before)
    }
}

spec fn shows_crease(label: Label, before: Standing) -> Bool {
  innings = before.current.innings
  label.crease.striker == innings.batters[innings.striker].name
    and label.crease.non_striker == innings.batters[innings.non_striker].name
    and label.crease.bowler == innings.bowling.bowler
    and label.is_free_hit == before.is_free_hit()
    and if before.is_closed() {
      label.next_ball is none
    } else {
      label.next_ball is some(number) and is_next_ball(number, innings)
    }
}

spec fn is_next_ball(number: Str, innings: Innings) -> Bool {
  number == "{innings.legal_balls / 6}.{innings.legal_balls % 6 + 1}"
}

// A paragraph with an outcome is that delivery, unless the innings is closed, and no other is one.
// Nothing is ignored without a reason on the screen.
spec fn is_read_as_written(label: Label, text: Str, before: Standing, sides: [Team; 2]) -> Bool {
  turn = before.current
  if label.reading is :ignored and label.problem is none { return false }
  if instruction(text) is some((keyword, _)) {
    return label.reading is :ignored
      or if keyword is :note { label.reading is :prose } else { label.reading is :instruction(_) }
  }

  stated = outcome.read(text, turn.innings.batters, sides[1 - turn.side].players)
    else return label.reading is :prose
  if before.is_closed() { return label.reading is :ignored }
  label.reading is :delivery(_, ball, _)
    and is_as_stated(ball, stated.ball, before)
    // The rest is prose, which is where the flags look for names.
    and label.head_size == stated.prose_start()
    and label.name_in_head == stated.batter
}

// Only the names in a wicket are added to what was read, and only a run out takes the non-striker.
// The wicket is left out just on the winning ball, or on a free hit if it isn't a run out.
spec fn is_as_stated(ball: Delivery, stated: Delivery, before: Standing) -> Bool {
  is_not_out = before.reaches_target(stated.runs + if stated.call is :fair { 0 } else { 1 })
    or (before.is_free_hit() and stated.wicket?.method != some(:run_out))
  ball.call == stated.call
    and ball.runs == stated.runs
    and ball.source == stated.source
    and (if is_not_out {
      ball.wicket is none
    } else {
      ball.wicket?.method == stated.wicket?.method
    })
    and if ball.wicket is some(wicket) and wicket.takes_non_striker { wicket.method is :run_out }
}

// The same side is batting, with the same limit and target.
spec fn is_same_turn(before: Standing, after: Standing) -> Bool {
  identical(after.finished, before.finished)
    and after.head_starts == before.head_starts
    and after.current.side == before.current.side
    and after.limit == before.limit
    and after.current.innings.limit == before.current.innings.limit
    and after.given_target == before.given_target
}

spec fn is_delivery(
  number: Str,
  ball: Delivery,
  total: Str,
  before: Innings,
  after: Innings,
) -> Bool {
  is_next_ball(number, before)
    and total == "{after.total}/{after.falls.size}"
    and not before.has_ended()
    and identical(after, before.after(ball))
    and after.total == before.total + ball.team_runs()
}

spec fn is_fresh(innings: Innings) -> Bool {
  innings.is_unplayed() and not innings.bowling.is_mid_over() and not innings.owes_free_hit
}

// An instruction that's followed is marked if it changes the bowler within an over, and doesn't say
// that this is meant. No other is.
spec fn is_doubtful(keyword: Keyword, text: Str, before: Standing, after: Standing) -> Bool {
  (was, now) = (before.current.innings.bowling, after.current.innings.bowling)
  keyword is :bowler and now.bowler != was.bowler and was.is_mid_over() and find_meant(text) is none
}

spec fn is_obeyed(
  keyword: Keyword,
  text: Str,
  sides: [Team; 2],
  before: Standing,
  after: Standing,
) -> Bool {
  (was, now) = (before.current.innings, after.current.innings)
  has_same_pair = now.striker == was.striker and now.non_striker == was.non_striker
  match keyword {
    :note | :team => identical(after, before)
    :target => before.is_chase()
      and read_target(text) is some(given)
      and identical(after, Standing { ..before, given_target: given })

    // Once the first innings has ended, the limit is for the second alone.
    :overs => read_limit(text) is some(most)
      and after.limit == most
      and (if before.finished.size == 0 and before.is_closed() {
        identical(now, was)
      } else {
        now.limit == most
          and was.legal_balls + (if was.bowling.is_mid_over() { 1 } else { 0 }) <= most * 6
      })
      and identical(after.finished, before.finished)
      and after.head_starts == before.head_starts
      and after.current.side == before.current.side
      and after.given_target == before.given_target
      and now.adds_only_penalty(was, 0)
      and has_same_pair
      and identical(now.bowling, was.bowling)
    :bowler => is_same_turn(before, after) and now.adds_only_penalty(was, 0) and has_same_pair
    :batter | :strike | :retired => is_same_turn(before, after)
      and now.adds_only_penalty(was, 0)
      and identical(now.bowling, was.bowling)
    :penalty => penalty_runs(text) is some(runs)
      and penalty_side(text, sides, before.current.side) is some(side)
      and is_penalty(runs, side, before, after)

    // An innings in which anything has happened stays on the scorecard. The side of any other keeps
    // its head start, and the side that comes in starts with its own.
    :innings => is_fresh(now)
      and now.head_start == before.head_start_after_innings(after.current.side)
      and after.head_starts[after.current.side] == 0
      and after.head_starts[1 - after.current.side]
        == before.head_start_after_innings(Side(1 - after.current.side))
      and after.limit == before.limit
      and after.given_target == before.given_target
      and identical(
        after.finished,
        if was.is_unplayed() { before.finished } else { before.finished + [before.current] },
      )
  }
}

spec fn Standing.head_start_after_innings(self, side: Side) -> Int {
  @head_starts[side] + if @current.innings.is_unplayed() { @current.runs(side) } else { 0 }
}

// The runs go on the side's latest innings, or wait for its first, and nothing else changes.
spec fn is_penalty(runs: Int, side: Side, before: Standing, after: Standing) -> Bool {
  if side == before.current.side {
    return is_same_turn(before, after) and after.current.adds_only_penalty(before.current, runs)
  }

  if before.finished.find_last_where(turn => turn.side == side) is some(latest) {
    return identical(after, Standing { ..before, finished: after.finished })
      and after.finished.size == before.finished.size
      and after.finished[latest].adds_only_penalty(before.finished[latest], runs)
      and every at, turn in before.finished { at == latest or identical(after.finished[at], turn) }
  }

  identical(after, Standing { ..before, head_starts: after.head_starts })
    and after.head_starts[side] == before.head_starts[side] + runs
    and after.head_starts[1 - side] == before.head_starts[1 - side]
}

spec fn Turn.adds_only_penalty(self, was: Turn, runs: Int) -> Bool {
  @side == was.side
    and @innings.adds_only_penalty(was.innings, runs)
    and @innings.striker == was.innings.striker
    and @innings.non_striker == was.innings.non_striker
    and @innings.limit == was.innings.limit
    and identical(@innings.bowling, was.innings.bowling)
}
