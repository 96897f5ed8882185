// What a paragraph with an outcome does to the match.
part of game

import ./delivery { Wicket }

fn Game.bowl(edit self, text: Str, found: Outcome, edit label: Label) {
  proved require found.ball.wicket?.takes_non_striker != some(true)
  claim fails == (old self).standing().is_closed()
  claim if fails { identical(self, old self) }
  claim label.crease == old label.crease and label.next_ball == old label.next_ball
  claim label.is_free_hit == old label.is_free_hit
  claim label.head_size == old label.head_size and label.name_in_head == old label.name_in_head
  claim if succeeds {
    label.reading is :delivery(number, ball, total)
      and is_as_stated(ball, found.ball, (old self).standing())
      and is_same_turn((old self).standing(), @standing())
      and is_delivery(number, ball, total, old @current.innings, @current.innings)
  }

  @require_play()
  var ball = found.ball
  is_saved = @is_free_hit() and ball.wicket?.method != some(:run_out)
  if is_saved or @is_winning(ball) { ball.wicket = none }
  if edit ball.wicket is some(wicket) { label.problem = @name_wicket(edit wicket, text, found) }
  label.stated = Outcome { ..found, ball }

  if @is_between_overs() { @over.clear() }
  edit innings = @current.innings
  if @over.is_empty() and innings.bowling.bowler == innings.bowling.other_end {
    label.problem = label.problem else "{innings.bowling.bowler} bowled the last over too"
  }

  if innings.limit is some(limit) and innings.bowling.starts_over_beyond_share(limit) {
    share = bowling.share(limit).with_noun("over", "overs")
    warning = "{innings.bowling.bowler} has already had a bowler's share of {share}"
    label.problem = label.problem.map(problem => "{problem}. {warning}") else warning
  }

  number = innings.next_ball()
  innings.play(ball)
  label.reading = :delivery(number, ball, innings.score())
  @over.push(ball)
  label.remarks = scorecard.remarks(self, label.crease.bowler)
}

fn Game.is_winning(self, ball: Delivery) -> Bool {
  @chase() is some(state) and state.total + ball.team_runs() >= state.target
}

// Gives the wicket the fielder and the batter that the paragraph names. Returns a problem if that
// batter can't be the one who is out.
fn Game.name_wicket(self, edit wicket: Wicket, text: Str, stated: Outcome) -> Text? {
  innings = @current.innings
  named = stated.named(text, innings.batters, name => @look_up_batter(name))
  if named.fielder is some(fielder) { wicket.fielder = @fielder_name(fielder, text) }
  wicket.takes_non_striker = named.is_non_striker
  match named.batter {
    :missing => none
    :ambiguous => "That name fits more than one batter, so the striker is given out"
    :found(batter) => {
      wicket.takes_non_striker = batter == innings.non_striker
      if innings.is_at_crease(batter) { return none }
      "{innings.batters[batter].name} isn't batting, so the striker is given out"
    }
  }
}

fn Game.fielder_name(self, fielder: outcome.Fielder, text: Str) -> Text? {
  :named_at(start) = fielder else return @current.innings.bowling.bowler
  :found(player) = @look_up_fielder(text[start..]) else return none
  @fielding().players[player]
}
