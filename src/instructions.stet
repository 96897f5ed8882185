// What the outcomes alone can't say: paragraphs such as "Bowler: Starc".
part of game

import unicode
import ./delivery { Runs }
import ./scanner

type Keyword = team | overs | target | innings | bowler | batter | strike | retired | penalty | note

// Returns the paragraph's keyword, and where the colon after it ends.
fn instruction(text: Str) -> (Keyword, Size)? {
  (head, some(_)) = text.cut(':') else return none
  (try Keyword.from_name(head.trim().lower_ascii()), head.size + 1)
}

// The sheets apply to the whole match, wherever they are, so that play needn't wait for them.
// Returns the two teams, and the problem with any other sheet by the index of its paragraph.
fn team_sheets(paragraphs: [Text]) -> ([Team; 2], Map<Int, Problem>) {
  var sides = [Team { name: "Team 1" }, Team { name: "Team 2" }], count = 0
  var rejected = Map<Int, Problem>()
  for index, text in paragraphs {
    some((:team, end)) = instruction(text) else continue
    {
      team = teams.read(text[end..])
      if count == 2 or (count == 1 and team.name == sides[0].name) {
        fail Problem {
          message: "A match has one sheet for each of two teams. Edit the earlier one",
        }
      }

      sides[count] = team
      count += 1
    } catch problem {
      rejected[index] = problem
    }
  }

  (sides, rejected)
}

fn Game.obey(edit self, keyword: Keyword, text: Str, edit problem: Text?) -> Reading {
  proved require problem is none
  claim if fails {
    identical(self, old self)
  } else {
    is_obeyed(keyword, text, @teams, (old self).standing(), @standing())
      and (problem is not none) == is_doubtful(keyword, text, (old self).standing(), @standing())
      and if keyword is :note { result is :prose } else { result is :instruction(_) }
  }

  if keyword is not :note | :team { @require_undecided() }
  match keyword {
    :note => :prose
    :team => :instruction("Team sheet")
    :overs => :instruction(@set_limit(text))
    :target => :instruction(@set_target(text))
    :innings => :instruction(@start_innings(text))
    :bowler => :instruction(@put_on(text, edit problem))
    :penalty => :instruction(@award_penalty(text))
    :batter => @move_batter(@look_up_on_sheet(text), "comes in", (edit innings, batter) => {
      innings.send_in(batter)
    })
    :strike => @move_batter(@look_up_batter(text), "is on strike", (edit innings, batter) => {
      innings.give_strike(batter)
    })
    :retired => @move_batter(@look_up_batter(text), "retires", (edit innings, batter) => {
      innings.retire(batter)
    })
  }
}

const bats_once = "With a limit on overs, each side bats once"

fn Game.set_limit(edit self, text: Str) -> Text {
  limit = read_limit(text)
    else fail Problem { message: "Write it as Overs: 20, with a whole number from 1 to 99" }
  if @finished.size > 1 or @has_batted(@current.side) { fail Problem { message: bats_once } }

  // Otherwise the side would win by no wickets.
  if @finished is [first]
      and @current.innings.is_all_out()
      and @current.innings.total > first.innings.total {
    fail Problem {
      message: "{@batting().name} reached the target before they were all out. Put Overs: earlier",
    }
  }

  is_for_next = @finished.is_empty() and @current.innings.has_ended()
  if not is_for_next and not @current.innings.limit_to(limit) {
    fail Problem {
      message: "This innings has already had more than {limit.with_noun("over", "overs")}",
    }
  }

  @limit = limit
  whose = if is_for_next {
    "for {@fielding().name}"
  } else if @finished.is_empty() {
    "a side"
  } else {
    "for {@batting().name}"
  }

  "{limit.with_noun("over", "overs")} {whose}"
}

fn read_limit(text: Str) -> Limit? { Limit.of(try digits_at_start(text)) }

// Reads the 20 of "20 a side", but nothing of "2.3" or "2nd".
fn digits_at_start(text: Str) -> Int? {
  (digits, rest) = unicode.split_prefix_where(text.trim_start(), char => char.is_digit())
  if scanner.continues_word(rest, is_number: true) { none } else { digits.to_int() }
}

fn Game.set_target(edit self, text: Str) -> Text {
  proved require not @is_decided()

  target = read_target(text)
    else fail Problem { message: "Write it as Target: 110, with a whole number from 1 to 999" }
  if @chase() is none {
    fail Problem { message: "A target can only be given in the chase, after Overs: and Innings:" }
  }

  @given_target = target
  "The target for {@batting().name} is {target}"
}

fn read_target(text: Str) -> Target? { Target.of(try digits_at_start(text)) }

fn look_up_team(text: Str, sides: [Team; 2]) -> names.Lookup {
  names.leading(text, sides.map(team => team.name), is_person: false)
}

fn Game.has_batted(self, side: Side) -> Bool { @finished.any(turn => turn.side == side) }

// An innings in which nothing has happened is replaced, so this also says who bats first. Its side
// keeps any head start for when it does bat.
fn Game.start_innings(edit self, text: Str) -> Text {
  side = if text.is_blank() {
    Side(1 - @current.side)
  } else {
    Side(found(look_up_team(text, @teams), "team"))
  }

  bats_again = @has_batted(side) or (side == @current.side and @current.innings.has_begun())
  if @limit is not none and bats_again { fail Problem { message: bats_once } }

  if not @current.innings.has_begun() { @head_starts[@current.side] += @current.innings.head_start }
  innings = Innings.new(@teams[side].players, @limit, replace(edit @head_starts[side], 0))
  ended = replace(edit @current, Turn { side, innings })
  if ended.innings.has_begun() { @finished.push(ended) }
  @over.clear()
  "{@batting().name} to bat"
}

// A change within an over is followed, but it's more often a sign that the over was miscounted.
fn Game.put_on(edit self, text: Str, edit problem: Text?) -> Text {
  @require_play()
  meant_at = find_meant(text)
  named = @look_up_fielder(text[..meant_at else text.size])
  name = @fielding().players[found(named, "player for {@fielding().name}")]
  bowling = @current.innings.bowling
  if name != bowling.bowler and bowling.is_mid_over() and meant_at is none {
    balls = (@current.innings.legal_balls % balls_per_over).with_noun("ball", "balls")
    problem = "The over has had {balls}, so a ball may be missing or extra. "
      + "If this change is meant, write \"{meant}\" after the name"
  }

  @current.innings.put_on(name)
  "{name} to bowl"
}

// After a bowler's name, these words say that a change within an over is meant.
const meant = "finishes the over"

fn find_meant(text: Str) -> Size? {
  names.word_spans(text)
    .first_where(word => scanner.phrase(text, word.start, meant) is not none)?.start
}

fn Game.award_penalty(edit self, text: Str) -> Text {
  proved require not @is_decided()

  runs = penalty_runs(text) else fail Problem { message: "Write it as Penalty: 5" }
  side = penalty_side(text, @teams, @current.side) else fail Problem {
    message: "After \"to\", name one side: {@batting().name}, {@fielding().name}, "
      + "the batting side or the fielding side",
  }

  if side == @current.side {
    @current.innings.award_penalty(runs)
  } else if @finished.find_last_where(turn => turn.side == side) is some(latest) {
    @finished[latest].innings.award_penalty(runs)
  } else {
    @head_starts[side] += runs
  }

  "{runs.with_noun("penalty run", "penalty runs")} to {@teams[side].name}"
}

fn penalty_runs(text: Str) -> Runs? { scanner.number(text, 0)?.value }

// The side that gets a penalty's runs. It's none if the penalty's "to" names no one side.
fn penalty_side(text: Str, sides: [Team; 2], batting: Side) -> Side? {
  named = recipient(text) else return batting
  if scanner.phrase(named, 0, "the batting side") is not none { return batting }
  if scanner.phrase(named, 0, "the fielding side") is not none { return Side(1 - batting) }
  :found(side) = look_up_team(named, sides) else return none

  // Any word of a team's name will do but "the", or "the bowling side" would be The Blaze.
  if scanner.phrase(named, 0, "the") is some(end)
      and look_up_team(named[end..], sides) != :found(side) {
    return none
  }

  Side(side)
}

// Returns what follows "5 to" or "5 runs to", if the text starts that way.
fn recipient(text: Str) -> Str? {
  count = try scanner.number(text, 0)
  runs_end = scanner.phrase(text, count.end, "runs") else count.end
  end = try scanner.phrase(text, runs_end, "to")
  text[end..]
}

fn Game.move_batter(
  edit self,
  named: names.Lookup,
  effect: Str,
  change: fn(edit Innings, Size) fails innings.Refusal,
) -> Reading {
  @require_play()
  batter = found(named, "player for {@batting().name}")
  name = @current.innings.batters[batter].name
  change(edit @current.innings, batter) catch refusal {
    fail Problem { message: "{name} {refusal.reason}" }
  }

  :instruction("{name} {effect}")
}

fn Game.look_up_on_sheet(self, text: Str) -> names.Lookup {
  names.leading(text, @current.innings.batters.map(batter => batter.name), @fielding().players)
}

// Looks for a batter who should be in. Of two who share a name, the one at the crease is meant.
fn Game.look_up_batter(self, text: Str) -> names.Lookup {
  innings = @current.innings
  lookup = @look_up_on_sheet(text)
  if lookup is not :ambiguous { return lookup }
  crease = @crease()
  :found(place) = names.leading(text, [crease.striker, crease.non_striker]) else return :ambiguous
  :found(if place == 0 { innings.striker } else { innings.non_striker })
}

fn Game.look_up_fielder(self, text: Str) -> names.Lookup {
  names.leading(text, @fielding().players, @batting().players)
}

fn found(lookup: names.Lookup, kind: Str) -> Size {
  match lookup {
    :found(position) => position
    :ambiguous => fail Problem { message: "More than one {kind} has that name" }
    :missing => fail Problem { message: "No {kind} has that name. Check the Team: paragraphs" }
  }
}
