// Reads the outcome at the start of a paragraph: a call, runs and a wicket, in that order, of which
// any may be missing. A no-ball may also be called late. Positions are byte offsets in the
// paragraph.
import unicode
import ./delivery { Call, Delivery, Method, Runs, Source, Wicket }
import ./innings { Batter }
import ./names { Span }
import ./scanner {
  Found, continues_word, is_capital, is_closed, is_joined, is_question, number, one_of, phrase,
  skip_link, skip_spaces,
}

part advice

pub data Outcome {
  ball: Delivery,
  // The prose begins here.
  end: Size,
  // The name in "Out! Crawley is bowled", or "non-striker" in its place. It's prose, though it
  // comes before `end`.
  batter: Span? = none,
  // Where the last part ends, if names come before it, as in "Caught Smith, no ball! Two runs".
  late_end: Size? = none,
  // A number after the call that was left as prose, as it's written, with any "wides".
  uncounted: Text? = none,
}

// A bare number or "dot" could be the start of the prose, unlike "single", "2 runs" or "leg bye".
data Scored { runs: Runs, source: Source, end: Size, is_unmistakable: Bool = true }

data HowOut { method: Method, end: Size, batter: Span? = none }

// In each list, a phrase comes before any shorter one that it starts with.
const calls: [(Str, Call)] = [
  ("wides", :wide),
  ("wide ball", :wide),
  ("wide", :wide),
  ("wd", :wide),
  ("no ball", :no_ball),
  ("noball", :no_ball),
  ("nb", :no_ball),
]

const methods: [(Str, Method)] = [
  ("bowled", :bowled),
  ("clean bowled", :bowled),
  ("caught behind", :caught),
  ("caught", :caught),
  ("lbw", :lbw),
  ("leg before wicket", :lbw),
  ("leg before", :lbw),
  ("stumped", :stumped),
  ("hit wicket", :hit_wicket),
  ("run out", :run_out),
  ("runout", :run_out),
]

const byes: [(Str, Source)] = [
  ("byes", :byes),
  ("bye", :byes),
  ("leg byes", :leg_byes),
  ("leg bye", :leg_byes),
  ("lb", :leg_byes),
]

const named_runs: [(Str, Runs)] = [
  ("dot ball", 0),
  ("dot", 0),
  ("no runs", 0),
  ("no run", 0),
  ("single", 1),
]

// After "1 run out", these say where the ball went.
const directions = ["to", "towards", "into", "of"]

// Returns none if the paragraph doesn't start with an outcome.
pub fn read(text: Str, batters: [Batter], fielders: [Text] = []) -> Outcome? {
  // Which batter is out is settled later, from the names.
  claim if result is some(stated) { stated.ball.wicket?.takes_non_striker != some(true) }

  var found = Outcome { ball: Delivery {}, end: 0 }
  if counted_call(text, 0) is some(counted) {
    found = counted
  } else if one_of(text, skip_spaces(text, 0), calls) is some(call) {
    (found.ball.call, found.end) = (call.value, call.end)
  }

  // "Wide one" only describes the ball.
  if phrase(text, 0, "wide one") is none { found.read_runs(text) }
  found.read_wicket(text, batters, fielders)
  if found.end == 0 { return none }
  found.read_late_call(text, batters, fielders)
  found
}

fn Outcome.read_runs(edit self, text: Str) {
  if @ball.runs > 0 { return }
  start = skip_link(text, @end)
  if @ball.call is :wide and counted_call(text, start) is some(total) and total.ball.call is :wide {
    return @read_wides(text, start, total)
  }

  scored = runs(text, start) else return
  if @end > 0 and is_question(text, scored.end) { return }
  if is_joined(text, @end) or is_closed(text, scored.end) {
    @score(scored)
  } else if scored.is_unmistakable {
    @score(scored)

    // "No ball, 1 run out to deep cover" has no wicket.
    if phrase(text, @end, "run out") is some(out)
        and directions.any(word => phrase(text, out, word) is not none) {
      @end = phrase(text, @end, "run") else @end
    }
  } else {
    // Only the number is prose in "No ball, leg bye two men give chase".
    if one_of(text, start, byes) is some(source) {
      @score(Scored { runs: 1, source: source.value, end: source.end })
    }

    at = skip_link(text, @end)
    if number(text, at) is some(count) { @uncounted = text[at..count.end].trim() }
  }
}

// In "Wide! Five wides", the five include the run for the call.
fn Outcome.read_wides(edit self, text: Str, start: Size, total: Outcome) {
  if (is_joined(text, @end) or is_closed(text, total.end)) and not is_question(text, total.end) {
    (@ball.runs, @end) = (total.ball.runs, total.end)
  } else {
    @uncounted = text[start..total.end].trim()
  }
}

fn Outcome.score(edit self, scored: Scored) {
  (@ball.runs, @ball.source, @end) = (scored.runs, scored.source, scored.end)
}

fn Outcome.read_wicket(edit self, text: Str, batters: [Batter], fielders: [Text]) {
  how = wicket(text, skip_link(text, @end), batters, fielders) else return
  if @end > 0 and is_question(text, how.end) { return }
  if can_fall(how.method, @ball, is_first: @end == 0)
      and (is_joined(text, @end)
        or is_closed(text, how.end)
        or is_before_name(text, how.end, batters, fielders)
        or is_before_small_name(text, how.end, players(batters, fielders))
        or (how.method is :run_out and non_striker(text, how.end) is not none)
        or how.batter is not none) {
    (@ball.wicket, @batter, @end) = (Wicket { method: how.method }, how.batter, how.end)
  }
}

// The call may come late, as in "Bowled! No ball!" or "Caught Smith, no ball!", which saves the
// batter. Runs or a wicket can follow it, if there were none before it.
fn Outcome.read_late_call(edit self, text: Str, batters: [Batter], fielders: [Text]) {
  if @ball.call is not :fair { return }
  names_start = @end
  at = @ball.wicket.map(fallen => wicket_end(text, @end, fallen.method, players(batters, fielders)))
    else @end
  has_names = at > names_start
  some(Found { value: :no_ball, end }) = one_of(text, skip_link(text, at), calls) else return
  if is_question(text, end) { return }
  if not (is_closed(text, end) or (is_joined(text, at) and not has_names)) { return }

  (@ball.call, @end) = (:no_ball, end)
  @read_runs(text)
  if @ball.wicket is none { @read_wicket(text, batters, fielders) }
  if @ball.wicket?.method != some(:run_out) { @ball.wicket = none }

  // The names are prose, which a correction can flag.
  if has_names { (@late_end, @end) = (@end, names_start) }
}

fn players(batters: [Batter], fielders: [Text]) -> List<Text> {
  batters.map(batter => batter.name) + fielders
}

// Skips what may follow a way of getting out: "and bowled", or a batter and a fielder.
fn wicket_end(text: Str, at: Size, method: Method, known: [Text]) -> Size {
  if method is :run_out and non_striker(text, at) is some(end) {
    return skip_player(text, end, known)
  }

  phrase(text, at, "and bowled") else skip_player(text, skip_player(text, at, known), known)
}

// Skips ", Duckett", "non-striker" or "by Smith", if that comes next.
pub fn skip_player(text: Str, at: Size, known: [Text]) -> Size {
  start = skip_spaces(text, phrase(text, at, "by") else skip_link(text, at))
  if phrase(text, start, "non striker") is some(end) { return end }
  if names.size_at_start(text[start..], known) is some(size) { start + size } else { at }
}

// Returns where "non-striker" or "the non-striker" ends, if it comes next.
pub fn non_striker(text: Str, at: Size) -> Size? {
  phrase(text, at, "non striker") else phrase(text, at, "the non striker")
}

// Whether a batter can be out this way from a ball with the call and the runs read so far.
fn can_fall(method: Method, ball: Delivery, is_first: Bool) -> Bool {
  is_first
    or method is :run_out
    or (ball.call is :wide and ball.runs == 0 and method is :stumped | :hit_wicket)
}

// Reads "3 wides" or "1 no ball". As in a scorebook, the number includes the run for the call.
fn counted_call(text: Str, at: Size) -> Outcome? {
  count = try number(text, at)
  further = try Runs.of(count.value - 1)
  if wides_end(text, count.end) is some(end) {
    return Outcome { ball: Delivery { call: :wide, runs: further }, end }
  }

  if phrase(text, count.end, "no balls") is some(end) {
    return Outcome { ball: Delivery { call: :no_ball, runs: further, source: :byes }, end }
  }

  // "One wide of mid-on" is a single.
  if count.value != 1 or phrase(text, count.end, "wide of") is not none { return none }
  call = try one_of(text, count.end, calls)
  Outcome { ball: Delivery { call: call.value }, end: call.end }
}

// Returns where the word for wides ends, if it follows the number that ends at `at`. "2 wide" has
// to be in digits and closed, since "Two wide" and "2 wide of cover" say where the ball went.
fn wides_end(text: Str, at: Size) -> Size? {
  if phrase(text, at, "wide") is some(end) and text[at - 1].is_digit() and is_closed(text, end) {
    return end
  }

  phrase(text, at, "wides") else phrase(text, at, "wd")
}

// Reads "four", "2 runs", "single", "leg bye", "2 byes" or "byes 2".
fn runs(text: Str, at: Size) -> Scored? {
  if one_of(text, at, byes) is some(source) {
    count = number(text, source.end)
      else return Scored { runs: 1, source: source.value, end: source.end }
    unit = unit_end(text, count.end)
    return Scored {
      runs: count.value,
      source: source.value,
      end: unit else count.end,
      is_unmistakable: unit is not none,
    }
  }

  count = try (one_of(text, at, named_runs) else number(text, at))
  unit = unit_end(text, count.end)
  end = unit else count.end
  if one_of(text, skip_link(text, end), byes) is some(source)
      and (is_joined(text, end)
        or (is_closed(text, source.end) and not is_question(text, source.end))) {
    return Scored { runs: count.value, source: source.value, end: source.end }
  }

  is_unmistakable =
    phrase(text, at, "single") is not none or (unit is not none and number(text, at) is not none)
  Scored { runs: count.value, source: :bat, end, is_unmistakable }
}

// Returns where "run" or "runs" ends, if it comes next. In "1 run out", it's left for the wicket.
fn unit_end(text: Str, at: Size) -> Size? {
  if phrase(text, at, "run out") is not none { return at }
  phrase(text, at, "runs") else phrase(text, at, "run")
}

// Reads "lbw", "Out! Caught", "Out! Root is caught" or "Wicket!", but not "Out comes the physio".
fn wicket(text: Str, at: Size, batters: [Batter], fielders: [Text]) -> HowOut? {
  end = phrase(text, at, "out") else phrase(text, at, "wicket") else return way_out(text, at)
  start = skip_link(text, end)
  unnamed = way_out(text, start)
  named = named_way_out(text, start, batters, fielders)

  // In "Out! Caught and bowled?", only the way of getting out is in doubt.
  if (unnamed else named) is some(how)
      and not is_question(text, phrase(text, how.end, "and bowled") else how.end) {
    return how
  }

  if unnamed is not none
      or is_closed(text, end)
      or is_before_name(text, end, batters, fielders)
      or is_before_small_name(text, end, players(batters, []))
      or (named is not none and non_striker(text, start) is not none) {
    HowOut { method: :other, end }
  } else {
    none
  }
}

fn way_out(text: Str, at: Size) -> HowOut? {
  method = try one_of(text, at, methods)
  HowOut { method: method.value, end: method.end }
}

// Reads "Duckett run out", "Zak Crawley is bowled" or "the non-striker is run out".
fn named_way_out(text: Str, at: Size, batters: [Batter], fielders: [Text]) -> HowOut? {
  start = skip_spaces(text, at)
  role_end = non_striker(text, start)
  end = role_end
    else (
      start + try names.size_at_start(text[start..], batters.map(batter => batter.name), fielders)
    )
  how = try way_out(text, phrase(text, end, "is") else end)
  if role_end is not none and how.method is not :run_out { return none }
  HowOut { ..how, batter: Span { start, end } }
}

// Whether "by" comes next, or a name that starts with a capital.
fn is_before_name(text: Str, at: Size, batters: [Batter], fielders: [Text]) -> Bool {
  start = skip_spaces(text, at)
  if phrase(text, start, "by") is not none { return true }
  if not is_capital(text, start) { return false }
  if names.looks_like_name(text[start..]) { return true }

  // A word that's all capitals could be prose, so it has to name a player on a sheet.
  var listed = copy fielders
  for place, batter in batters {
    if batter.name != innings.stand_in(place) { listed.push(batter.name) }
  }

  size = names.size_at_start(text[start..], listed) else return false
  names.leading(text[start..], listed) is not :missing
    or phrase(text, start + size, "by") is not none
}

// "de Kock" is a name, but one with no capital could be prose, as in "run out will have to wait".
fn is_before_small_name(text: Str, at: Size, known: [Text]) -> Bool {
  start = skip_spaces(text, at)
  if is_capital(text, start) { return false }
  size = names.size_at_start(text[start..], known) else return false
  text[start..start + size].chars.any(char => unicode.is_upper(char))
    or is_closed(text, start + size)
    or phrase(text, start + size, "by") is not none
}
