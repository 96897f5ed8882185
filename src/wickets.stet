// Reads the wicket in an outcome, and the names that come with it.
part of outcome

// A batter who is on no sheet has a stand-in's name, such as "Batter 3".
data Players { batters: [Batter], fielders: [Text] }

fn Players.batting(self) -> List<Text> { @batters.map(batter => batter.name) }

fn Players.everyone(self) -> List<Text> { @batting() + @fielders }

fn Players.on_sheets(self) -> List<Text> {
  var listed = copy @fielders
  for place, batter in @batters {
    if batter.name != innings.stand_in(place) { listed.push(batter.name) }
  }

  listed
}

// `batter` is a name that comes before the way of getting out.
data HowOut { method: Method, end: Size, batter: Span? = none }

// A phrase comes before any shorter one that it starts with.
const methods: [(Str, Method)] = [
  ("bowled", :bowled),
  ("clean bowled", :bowled),
  ("caught behind", :caught),
  ("caught", :caught),
  ("lbw", :lbw),
  ("leg before wicket", :lbw),
  ("leg before", :lbw),
  ("stumped", :stumped),
  ("hit wicket", :hit_wicket),
  ("run out", :run_out),
  ("runout", :run_out),
]

fn Outcome.read_wicket(edit self, text: Str, players: Players) {
  how = wicket(text, skip_link(text, @end), players) else return
  if @end > 0 and is_question(text, how.end) { return }
  if not can_fall(how.method, @ball, is_first: @end == 0) { return }

  // After punctuation, it may be the start of the prose, as in "Two, run out chance missed".
  if is_joined(text, @end) or is_closed(text, how.end) or how.has_name(text, players) {
    (@ball.wicket, @batter, @end) = (Wicket { method: how.method }, how.batter, how.end)
  }
}

// Whether a batter can be out this way from a ball with the call and the runs read so far.
fn can_fall(method: Method, ball: Delivery, is_first: Bool) -> Bool {
  is_first
    or method is :run_out
    or (ball.call is :wide and ball.runs == 0 and method is :stumped | :hit_wicket)
}

// Reads "lbw", "Out! Caught", "Out! Root is caught" or "Wicket!", but not "Out comes the physio".
fn wicket(text: Str, at: Size, players: Players) -> HowOut? {
  end = phrase(text, at, "out") else phrase(text, at, "wicket") else return way_out(text, at)
  start = skip_link(text, end)
  unnamed = way_out(text, start)
  named = named_way_out(text, start, players)

  // In "Out! Caught and bowled?", only the way of getting out is in doubt.
  if (unnamed else named) is some(how)
      and not is_question(text, phrase(text, how.end, "and bowled") else how.end) {
    return how
  }

  if unnamed is not none
      or is_closed(text, end)
      or is_before_name(text, end, players, in_small_letters: Players { ..players, fielders: [] })
      or (named is not none and non_striker(text, start) is not none) {
    HowOut { method: :other, end }
  } else {
    none
  }
}

fn way_out(text: Str, at: Size) -> HowOut? {
  method = try one_of(text, at, methods)
  HowOut { method: method.value, end: method.end }
}

// Reads "Duckett run out", "Zak Crawley is bowled" or "the non-striker is run out".
fn named_way_out(text: Str, at: Size, players: Players) -> HowOut? {
  start = skip_spaces(text, at)
  role_end = non_striker(text, start)
  end = role_end
    else (start + try names.size_at_start(text[start..], players.batting(), players.fielders))
  how = try way_out(text, phrase(text, end, "is") else end)
  if role_end is not none and how.method is not :run_out { return none }
  HowOut { ..how, batter: Span { start, end } }
}

// Whether someone is named just before the way of getting out, or just after it.
fn HowOut.has_name(self, text: Str, players: Players) -> Bool {
  @batter is not none
    or (@method is :run_out and non_striker(text, @end) is not none)
    or is_before_name(text, @end, players, in_small_letters: players)
}

// Whether "by" or a name comes next. Only the players `in_small_letters` can be named without a
// capital at the start.
fn is_before_name(text: Str, at: Size, players: Players, in_small_letters: Players) -> Bool {
  start = skip_spaces(text, at)
  (rest, has_capital) = (text[start..], is_capital(text, start))
  if phrase(text, start, "by") is not none { return true }
  if has_capital and names.looks_like_name(rest) { return true }

  // What's left starts in all capitals or in small letters. Either could be prose, as in "RUN OUT
  // CHANCE MISSED" or "run out will have to wait", so it has to be a player's name.
  known = if has_capital { players.on_sheets() } else { in_small_letters.everyone() }
  size = names.size_at_start(rest, known) else return false
  if phrase(text, start + size, "by") is not none { return true }
  if has_capital { return names.leading(rest, known) is not :missing }

  // The capital in "de Kock" shows that it's a name.
  rest[..size].chars.any(char => unicode.is_upper(char)) or is_closed(text, start + size)
}

// Skips what may follow a way of getting out: "and bowled", or a batter and a fielder.
fn wicket_end(text: Str, at: Size, method: Method, known: [Text]) -> Size {
  if method is :run_out and non_striker(text, at) is some(end) {
    return skip_player(text, end, known)
  }

  phrase(text, at, "and bowled") else skip_player(text, skip_player(text, at, known), known)
}

// Skips ", Duckett", "non-striker" or "by Smith", if that comes next.
pub fn skip_player(text: Str, at: Size, known: [Text]) -> Size {
  start = skip_spaces(text, phrase(text, at, "by") else skip_link(text, at))
  if phrase(text, start, "non striker") is some(end) { return end }
  if names.size_at_start(text[start..], known) is some(size) { start + size } else { at }
}

// Returns where "non-striker" or "the non-striker" ends, if it comes next.
pub fn non_striker(text: Str, at: Size) -> Size? {
  phrase(text, at, "non striker") else phrase(text, at, "the non striker")
}
