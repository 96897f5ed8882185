// Reads the wicket in an outcome, and the names that come with it.
part of outcome

// A batter who is on no sheet has a stand-in's name, such as "Batter 3".
data Players { batters: [Batter], fielders: [Text] }

fn Players.batting(self) -> List<Text> { @batters.map(batter => batter.name) }

fn Players.everyone(self) -> List<Text> { @batting() + @fielders }

fn Players.on_sheets(self) -> List<Text> {
  var listed = copy @fielders
  for place, batter in @batters {
    if batter.name != innings.stand_in(place) { listed.push(batter.name) }
  }

  listed
}

// `batter` is a name that comes before the way of getting out.
data HowOut { method: Method, end: Size, batter: Span? = none }

// A phrase comes before any shorter one that it starts with.
const methods: [(Str, Method)] = [
  ("bowled", :bowled),
  ("clean bowled", :bowled),
  ("caught behind", :caught),
  ("caught", :caught),
  ("lbw", :lbw),
  ("leg before wicket", :lbw),
  ("leg before", :lbw),
  ("stumped", :stumped),
  ("hit wicket", :hit_wicket),
  ("run out", :run_out),
  ("runout", :run_out),
]

fn Outcome.read_wicket(edit self, text: Str, players: Players) {
  how = wicket(text, skip_link(text, @end), players) else return
  if @end > 0 and is_question(text, how.end) { return }
  if not can_fall(how.method, @ball, is_first: @end == 0) { return }

  // After punctuation, it may be the start of the prose, as in "Two, run out chance missed".
  if is_joined(text, @end) or is_closed(text, how.end) or how.has_name(text, players) {
    (@ball.wicket, @batter, @end) = (Wicket { method: how.method }, how.batter, how.end)
  }
}

// Whether a batter can be out this way from a ball with the call and the runs read so far.
fn can_fall(method: Method, ball: Delivery, is_first: Bool) -> Bool {
  is_first
    or method is :run_out
    or (ball.call is :wide and ball.runs == 0 and method is :stumped | :hit_wicket)
}

// Reads "lbw", "Out! Caught", "Out! Root is caught" or "Wicket!", but not "Out comes the physio".
fn wicket(text: Str, at: Size, players: Players) -> HowOut? {
  end = phrase(text, at, "out") else phrase(text, at, "wicket") else return way_out(text, at)
  start = skip_link(text, end)
  unnamed = way_out(text, start)
  named = named_way_out(text, start, players)

  // In "Out! Caught and bowled?", only the way of getting out is in doubt.
  if (unnamed else named) is some(how)
      and not is_question(text, phrase(text, how.end, "and bowled") else how.end) {
    return how
  }

  if unnamed is not none
      or is_closed(text, end)
      or is_before_name(text, end, players, in_small_letters: Players { ..players, fielders: [] })
      or (named is not none and non_striker(text, start) is not none) {
    HowOut { method: :other, end }
  } else {
    none
  }
}

fn way_out(text: Str, at: Size) -> HowOut? {
  method = try one_of(text, at, methods)
  HowOut { method: method.value, end: method.end }
}

// Reads "Duckett run out", "Zak Crawley is bowled" or "the non-striker is run out".
fn named_way_out(text: Str, at: Size, players: Players) -> HowOut? {
  start = skip_spaces(text, at)
  role_end = non_striker(text, start)
  end = role_end
    else (start + try names.bytes_at_start(text[start..], players.batting(), players.fielders))
  how = try way_out(text, phrase(text, end, "is") else end)
  if role_end is not none and how.method is not :run_out { return none }
  HowOut { ..how, batter: Span { start, end } }
}

// Whether someone is named just before the way of getting out, or just after it.
fn HowOut.has_name(self, text: Str, players: Players) -> Bool {
  @batter is not none
    or (@method is :run_out and non_striker(text, @end) is not none)
    or is_before_name(text, @end, players, in_small_letters: players)
}

// Whether "by" or a name comes next. Only the players `in_small_letters` can be named without a
// capital at the start.
fn is_before_name(text: Str, at: Size, players: Players, in_small_letters: Players) -> Bool {
  start = skip_spaces(text, at)
  (rest, has_capital) = (text[start..], is_capital(text, start))
  if phrase(text, start, "by") is not none { return true }
  if has_capital and names.looks_like_name(rest) { return true }

  // What's left starts in all capitals or in small letters. Either could be prose, as in "RUN OUT
  // CHANCE MISSED" or "run out will have to wait", so it has to be a player's name.
  known = if has_capital { players.on_sheets() } else { in_small_letters.everyone() }
  size = names.bytes_at_start(rest, known) else return false
  if phrase(text, start + size, "by") is not none { return true }
  if has_capital { return names.leading(rest, known) is not :missing }

  // The capital in "de Kock" shows that it's a name.
  rest[..size].chars.any(char => unicode.is_upper(char)) or is_closed(text, start + size)
}

// Returns where "non-striker" or "the non-striker" ends, if it comes next.
fn non_striker(text: Str, at: Size) -> Size? {
  phrase(text, at, "non striker") else phrase(text, at, "the non striker")
}

// A place for a name after a way of getting out. There are two in "run out, Duckett by Smith".
data Slot {
  // Where the words before it end.
  at: Size,
  // Where a name would start, after any punctuation or "by".
  start: Size,
  is_after_by: Bool,
  // Where "non-striker" ends, if that stands for the name.
  role_end: Size?,
}

// Reads ", Duckett", "non-striker" or "by Smith". It `follows_run_out` if those are the last words
// before it, and only then does "the non-striker" count. After punctuation, that's probably the
// start of the prose.
fn next_slot(text: Str, at: Size, follows_run_out: Bool = false) -> Slot {
  by_end = phrase(text, at, "by")
  start = skip_spaces(text, by_end else skip_link(text, at))
  role_end = phrase(text, start, "non striker")
    else if follows_run_out { non_striker(text, at) } else { none }
  Slot { at, start, is_after_by: by_end is not none, role_end }
}

// Where the name in it ends, or `at` if it has none. This goes through all of `known`, so it's
// left until it's needed.
fn Slot.end(self, text: Str, known: [Text]) -> Size {
  @role_end else names.bytes_at_start(text[@start..], known).map(size => @start + size) else @at
}

// Where "and bowled", or else up to two names, end after a way of getting out. A late call can
// follow anyone's name, whichever side they're on.
fn names_end(text: Str, at: Size, method: Method, players: Players) -> Size {
  if phrase(text, at, "and bowled") is some(end) { return end }
  known = players.everyone()
  first_end = next_slot(text, at, follows_run_out: method is :run_out).end(text, known)
  if first_end == at { at } else { next_slot(text, first_end).end(text, known) }
}

pub type Fielder = bowler | named_at(Size)

// Whom a wicket names. Only a run out has a batter, since any other wicket takes the striker.
pub data Named { batter: Lookup = :missing, is_non_striker: Bool = false, fielder: Fielder? }

// Reads the batter in "run out Duckett" or "Out! Duckett run out", and the fielder in "caught by
// Smith". `look_up` finds the one of `batters` whose name a text starts with.
pub fn Outcome.named(self, text: Str, batters: [Batter], look_up: fn(Str) -> Lookup) -> Named {
  at = @prose_start()
  fielder = fielder_after(text, at)
  if @ball.wicket?.method != some(:run_out) { return Named { fielder } }
  if @batter is some(name) {
    if non_striker(text, name.start) is not none { return Named { is_non_striker: true, fielder } }
    return Named { batter: look_up(text[name.start..name.end]), fielder }
  }

  first = next_slot(text, at, follows_run_out: true)
  if first.is_after_by { return Named { fielder } }
  (batter, is_non_striker) = (look_up(text[first.start..]), first.role_end is not none)
  if batter is :missing and not is_non_striker { return Named { fielder } }

  // Once the batter has been named, the fielder needs a "by".
  end = first.end(text, batters.map(each => each.name))
  has_by = phrase(text, end, "by") is not none
  Named { batter, is_non_striker, fielder: if has_by { fielder_after(text, end) } else { none } }
}

// After punctuation, as in "Caught! Starc strikes", a name is probably not the fielder's.
fn fielder_after(text: Str, at: Size) -> Fielder? {
  start = skip_spaces(text, phrase(text, at, "by") else at)
  if phrase(text, start, "and bowled") is not none { return :bowler }
  if skip_link(text, start) == start { :named_at(start) } else { none }
}
