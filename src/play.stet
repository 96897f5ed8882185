// What a paragraph with an outcome does to the match.
part of game

import ./delivery { Wicket }

fn Game.bowl(edit self, text: Str, found: Outcome, edit label: Label) {
  proved require found.ball.wicket?.takes_non_striker != some(true)
  claim fails == (old self).standing().is_closed()
  claim if fails { identical(self, old self) }
  claim label.crease == old label.crease and label.next_ball == old label.next_ball
  claim label.is_free_hit == old label.is_free_hit
  claim label.head_size == old label.head_size and label.name_in_head == old label.name_in_head
  claim if succeeds {
    label.reading is :delivery(number, ball, total)
      and is_as_stated(ball, found.ball, (old self).standing())
      and is_same_turn((old self).standing(), @standing())
      and is_delivery(number, ball, total, old @current.innings, @current.innings)
  }

  @require_play()
  var ball = found.ball, wicket_problem: Text? = none
  if @is_not_out(ball) { ball.wicket = none }
  if edit ball.wicket is some(wicket) { wicket_problem = @name_wicket(edit wicket, text, found) }
  label.problem = @with_bowler_warnings(wicket_problem)
  label.stated = Outcome { ..found, ball }

  number = @current.innings.next_ball()
  @play(ball)
  label.reading = :delivery(number, ball, @current.innings.score())
  label.remarks = scorecard.remarks(self, label.crease.bowler)
}

fn Game.play(edit self, ball: Delivery) {
  proved require not @standing().is_closed()
  proved require ball.wicket is none or not @standing().reaches_target(ball.team_runs())

  if @is_between_overs() { @over.clear() }
  @over.push(ball)
  @current.innings.play(ball)
}

// Only a run out falls to a free hit, and no wicket falls once the winning runs are scored.
fn Game.is_not_out(self, ball: Delivery) -> Bool {
  (@is_free_hit() and ball.wicket?.method != some(:run_out)) or @is_winning(ball)
}

fn Game.is_winning(self, ball: Delivery) -> Bool {
  @chase() is some(state) and state.total + ball.team_runs() >= state.target
}

// Gives the wicket the fielder and the batter that the paragraph names. Returns a problem if that
// batter can't be the one who is out.
fn Game.name_wicket(self, edit wicket: Wicket, text: Str, stated: Outcome) -> Text? {
  innings = @current.innings
  named = stated.named(text, innings.batters, name => @look_up_batter(name))
  if named.fielder is some(fielder) { wicket.fielder = @fielder_name(fielder, text) }
  wicket.takes_non_striker = named.is_non_striker
  match named.batter {
    :missing => none
    :ambiguous => "That name fits more than one batter, so the striker is given out"
    :found(batter) => {
      wicket.takes_non_striker = batter == innings.non_striker
      if innings.is_at_crease(batter) { return none }
      "{innings.batters[batter].name} isn't batting, so the striker is given out"
    }
  }
}

fn Game.fielder_name(self, fielder: outcome.Fielder, text: Str) -> Text? {
  :named_at(start) = fielder else return @current.innings.bowling.bowler
  :found(player) = @look_up_fielder(text[start..]) else return none
  @fielding().players[player]
}

// The mark for the next delivery, given any problem with its wicket.
fn Game.with_bowler_warnings(self, take wicket_problem: Text?) -> Text? {
  // Two overs running only hint at a missed `Bowler:`, and that gives way to the wrong batter being
  // out. But the help promises that each over beyond a share is marked, so that's always said.
  problem = wicket_problem else @second_over_warning()
  share = @share_warning() else return problem
  problem.map(first => "{first}. {share}") else share
}

fn Game.second_over_warning(self) -> Text? {
  attack = @current.innings.bowling
  if attack.starts_second_over_running() {
    "{attack.bowler} bowled the last over too"
  } else {
    none
  }
}

fn Game.share_warning(self) -> Text? {
  attack = @current.innings.bowling
  limit = try @current.innings.limit
  if not attack.starts_over_beyond_share(limit) { return none }
  share = bowling.share(limit).with_noun("over", "overs")
  "{attack.bowler} has already had a bowler's share of {share}"
}
