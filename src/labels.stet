// What a paragraph's label has to say, and what the paragraph may do to the match. `score` is
// proved to keep to this, and none of it is ever run.
part of game

// The match between two paragraphs.
pub spec data Standing { finished: List<Turn>, current: Turn }

spec fn Game.standing(self) -> Standing { Standing { finished: @finished, current: @current } }

pub spec fn is_right(
  label: Label,
  text: Str,
  sides: [Team; 2],
  before: Standing,
  after: Standing,
) -> Bool {
  opaque

  shows_crease(label, before.current.innings)
    and is_read_as_written(label, text, before.current, sides)
    and match label.reading {
      :delivery(number, ball, total) => is_same_turn(before, after)
        and is_delivery(number, ball, total, before.current.innings, after.current.innings)
      :instruction(_) => instruction(text) is some((keyword, end))
        and is_obeyed(keyword, text[end..], before, after)
        and (label.problem is not none) == is_doubtful(keyword, text[end..], before, after)
      :prose | :ignored => identical(after, before)
    }
}

spec fn shows_crease(label: Label, innings: Innings) -> Bool {
  label.crease.striker == innings.batters[innings.striker].name
    and label.crease.non_striker == innings.batters[innings.non_striker].name
    and label.crease.bowler == innings.bowling.bowler
    and if innings.falls.size >= 10 {
      label.next_ball is none
    } else {
      label.next_ball is some(number) and is_next_ball(number, innings)
    }
}

spec fn is_next_ball(number: Str, innings: Innings) -> Bool {
  number == "{innings.legal_balls / 6}.{innings.legal_balls % 6 + 1}"
}

// A paragraph with an outcome is that delivery, unless the side is all out, and no other is one.
// Nothing is ignored without a reason on the screen.
spec fn is_read_as_written(label: Label, text: Str, turn: Turn, sides: [Team; 2]) -> Bool {
  if label.reading is :ignored and label.problem is none { return false }
  if instruction(text) is some((keyword, _)) {
    return label.reading is :ignored
      or if keyword is :note { label.reading is :prose } else { label.reading is :instruction(_) }
  }

  stated = outcome.read(text, turn.innings.batters, sides[1 - turn.side].players)
    else return label.reading is :prose
  if turn.innings.falls.size >= 10 { return label.reading is :ignored }
  label.reading is :delivery(_, ball, _)
    and is_as_stated(ball, stated.ball)
    // The rest is prose, which is where the flags look for names.
    and label.head_size == stated.end
    and label.name_in_head == stated.batter
}

// Only the names in a wicket are added to what was read, and only a run out takes the non-striker.
spec fn is_as_stated(ball: Delivery, stated: Delivery) -> Bool {
  ball.call == stated.call
    and ball.runs == stated.runs
    and ball.source == stated.source
    and ball.wicket?.method == stated.wicket?.method
    and if ball.wicket is some(wicket) and wicket.takes_non_striker { wicket.method is :run_out }
}

spec fn is_same_turn(before: Standing, after: Standing) -> Bool {
  identical(after.finished, before.finished) and after.current.side == before.current.side
}

spec fn is_delivery(
  number: Str,
  ball: Delivery,
  total: Str,
  before: Innings,
  after: Innings,
) -> Bool {
  is_next_ball(number, before)
    and total == "{after.total}/{after.falls.size}"
    and before.falls.size < 10
    and identical(after, before.after(ball))
}

spec fn is_fresh(innings: Innings) -> Bool {
  innings.is_unplayed() and not innings.bowling.is_mid_over()
}

// An instruction that's followed is marked if it changes the bowler within an over, and doesn't say
// that this is meant. No other is.
spec fn is_doubtful(keyword: Keyword, text: Str, before: Standing, after: Standing) -> Bool {
  (was, now) = (before.current.innings.bowling, after.current.innings.bowling)
  keyword is :bowler and now.bowler != was.bowler and was.is_mid_over() and find_meant(text) is none
}

spec fn is_obeyed(keyword: Keyword, text: Str, before: Standing, after: Standing) -> Bool {
  (was, now) = (before.current.innings, after.current.innings)
  has_same_pair = now.striker == was.striker and now.non_striker == was.non_striker
  match keyword {
    :note | :team => identical(after, before)
    :overs | :target =>
      is_same_turn(before, after) and now.adds_only_penalty(was, 0) and has_same_pair
    :bowler => is_same_turn(before, after) and now.adds_only_penalty(was, 0) and has_same_pair
    :batter | :strike | :retired => is_same_turn(before, after)
      and now.adds_only_penalty(was, 0)
      and identical(now.bowling, was.bowling)
    :penalty => is_same_turn(before, after)
      and outcome.number_at_start(text) is some(runs)
      and now.adds_only_penalty(was, runs)
      and has_same_pair
      and identical(now.bowling, was.bowling)

    // An innings in which anything has happened stays on the scorecard.
    :innings => is_fresh(now)
      and identical(
        after.finished,
        if was.is_unplayed() { before.finished } else { before.finished + [before.current] },
      )
  }
}
