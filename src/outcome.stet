// Reads the outcome at the start of a paragraph: a call, runs and a wicket, in that order, of which
// any may be missing. A no-ball may also be called late. Positions are byte offsets in the
// paragraph.
import unicode
import ./delivery { Call, Delivery, Method, Runs, Source, Wicket }
import ./innings { Batter }
import ./names { Lookup, Span }
import ./scanner {
  Found, continues_word, is_capital, is_closed, is_joined, is_question, number, one_of, phrase,
  skip_link, skip_spaces,
}

part wickets, advice

pub data Outcome {
  ball: Delivery,
  // Where the last part ends.
  end: Size,
  // The name in "Out! Crawley is bowled", or "non-striker" in its place. It's prose, though it
  // comes before `end`.
  batter: Span? = none,
  // Where the names start, if they come before a late call, as in "Caught Smith, no ball!"
  names_start: Size? = none,
  // A number after the call that was left as prose, as it's written, with any "wides".
  uncounted: Text? = none,
}

// Names before a late call are prose, so that a correction can flag them.
pub fn Outcome.prose_start(self) -> Size { @names_start else @end }

// A bare number or "dot" could be the start of the prose, unlike "single", "2 runs" or "leg bye".
data Scored { runs: Runs, source: Source, end: Size, is_unmistakable: Bool = true }

// In each list, a phrase comes before any shorter one that it starts with.
const calls: [(Str, Call)] = [
  ("wides", :wide),
  ("wide ball", :wide),
  ("wide", :wide),
  ("wd", :wide),
  ("no ball", :no_ball),
  ("noball", :no_ball),
  ("nb", :no_ball),
]

const byes: [(Str, Source)] = [
  ("byes", :byes),
  ("bye", :byes),
  ("leg byes", :leg_byes),
  ("leg bye", :leg_byes),
  ("lb", :leg_byes),
]

const named_runs: [(Str, Runs)] = [
  ("dot ball", 0),
  ("dot", 0),
  ("no runs", 0),
  ("no run", 0),
  ("single", 1),
]

// After "1 run out", these say where the ball went.
const directions = ["to", "towards", "into", "of"]

// Returns none if the paragraph doesn't start with an outcome.
pub fn read(text: Str, batters: [Batter], fielders: [Text] = []) -> Outcome? {
  // Which batter is out is settled later, from the names.
  claim if result is some(stated) { stated.ball.wicket?.takes_non_striker != some(true) }

  players = Players { batters, fielders }
  var found = Outcome { ball: Delivery {}, end: 0 }
  if counted_call(text, 0) is some(counted) {
    found = counted
  } else if one_of(text, skip_spaces(text, 0), calls) is some(call) {
    (found.ball.call, found.end) = (call.value, call.end)
  }

  // "Wide one" only describes the ball.
  if phrase(text, 0, "wide one") is none { found.read_runs(text) }
  found.read_wicket(text, players)
  if found.end == 0 { return none }
  found.read_late_call(text, players)
  found
}

fn Outcome.read_runs(edit self, text: Str) {
  if @ball.runs > 0 { return }
  start = skip_link(text, @end)
  if @ball.call is :wide and counted_call(text, start) is some(total) and total.ball.call is :wide {
    return @read_wides(text, start, total)
  }

  scored = runs(text, start) else return
  if @end > 0 and is_question(text, scored.end) { return }
  if is_joined(text, @end) or is_closed(text, scored.end) {
    @score(scored)
  } else if scored.is_unmistakable {
    @score(scored)

    // "No ball, 1 run out to deep cover" has no wicket.
    if phrase(text, @end, "run out") is some(out)
        and directions.any(word => phrase(text, out, word) is not none) {
      @end = phrase(text, @end, "run") else @end
    }
  } else {
    // Only the number is prose in "No ball, leg bye two men give chase".
    if one_of(text, start, byes) is some(source) {
      @score(Scored { runs: 1, source: source.value, end: source.end })
    }

    at = skip_link(text, @end)
    if number(text, at) is some(count) { @uncounted = text[at..count.end].trim() }
  }
}

// In "Wide! Five wides", the five include the run for the call.
fn Outcome.read_wides(edit self, text: Str, start: Size, total: Outcome) {
  if (is_joined(text, @end) or is_closed(text, total.end)) and not is_question(text, total.end) {
    (@ball.runs, @end) = (total.ball.runs, total.end)
  } else {
    @uncounted = text[start..total.end].trim()
  }
}

fn Outcome.score(edit self, scored: Scored) {
  (@ball.runs, @ball.source, @end) = (scored.runs, scored.source, scored.end)
}

// The call may come late, as in "Bowled! No ball!" or "Caught Smith, no ball!", which saves the
// batter. Runs or a wicket can follow it, if there were none before it.
fn Outcome.read_late_call(edit self, text: Str, players: Players) {
  if @ball.call is not :fair { return }
  at = @ball.wicket.map(fallen => names_end(text, @end, fallen.method, players)) else @end
  has_names = at > @end
  some(Found { value: :no_ball, end }) = one_of(text, skip_link(text, at), calls) else return
  if is_question(text, end) { return }
  if not (is_closed(text, end) or (is_joined(text, at) and not has_names)) { return }

  if has_names { @names_start = @end }
  (@ball.call, @end) = (:no_ball, end)
  @read_runs(text)
  if @ball.wicket is none { @read_wicket(text, players) }
  if @ball.wicket?.method != some(:run_out) { @ball.wicket = none }
}

// Reads "3 wides" or "1 no ball". As in a scorebook, the number includes the run for the call.
fn counted_call(text: Str, at: Size) -> Outcome? {
  count = try number(text, at)
  further = try Runs.of(count.value - 1)
  if wides_end(text, count.end) is some(end) {
    return Outcome { ball: Delivery { call: :wide, runs: further }, end }
  }

  if phrase(text, count.end, "no balls") is some(end) {
    return Outcome { ball: Delivery { call: :no_ball, runs: further, source: :byes }, end }
  }

  // "One wide of mid-on" is a single.
  if count.value != 1 or phrase(text, count.end, "wide of") is not none { return none }
  call = try one_of(text, count.end, calls)
  Outcome { ball: Delivery { call: call.value }, end: call.end }
}

// Returns where the word for wides ends, if it follows the number that ends at `at`. "2 wide" has
// to be in digits and closed, since "Two wide" and "2 wide of cover" say where the ball went.
fn wides_end(text: Str, at: Size) -> Size? {
  if phrase(text, at, "wide") is some(end) and text[at - 1].is_digit() and is_closed(text, end) {
    return end
  }

  phrase(text, at, "wides") else phrase(text, at, "wd")
}

// Reads "four", "2 runs", "single", "leg bye", "2 byes" or "byes 2".
fn runs(text: Str, at: Size) -> Scored? {
  if one_of(text, at, byes) is some(source) {
    count = number(text, source.end)
      else return Scored { runs: 1, source: source.value, end: source.end }
    unit = unit_end(text, count.end)
    return Scored {
      runs: count.value,
      source: source.value,
      end: unit else count.end,
      is_unmistakable: unit is not none,
    }
  }

  count = try (one_of(text, at, named_runs) else number(text, at))
  unit = unit_end(text, count.end)
  end = unit else count.end
  if one_of(text, skip_link(text, end), byes) is some(source)
      and (is_joined(text, end)
        or (is_closed(text, source.end) and not is_question(text, source.end))) {
    return Scored { runs: count.value, source: source.value, end: source.end }
  }

  is_unmistakable =
    phrase(text, at, "single") is not none or (unit is not none and number(text, at) is not none)
  Scored { runs: count.value, source: :bat, end, is_unmistakable }
}

// Returns where "run" or "runs" ends, if it comes next. In "1 run out", it's left for the wicket.
fn unit_end(text: Str, at: Size) -> Size? {
  if phrase(text, at, "run out") is not none { return at }
  phrase(text, at, "runs") else phrase(text, at, "run")
}
