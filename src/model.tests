// A slow, plain scorer, written from the words of SPEC.md, NOTES.md and the help, for other tests
// to compare with. It keeps a batter and a bowler at each end of the pitch, adds everything up from
// a list of the balls, and calls none of the program's code.

pub const teams: List<Text> = ["Kent", "Essex"]

// Some names have several words, or share one with a teammate or an opponent. Essex has twelve.
pub const sides: List<List<Text>> = [
  [
    "Ann Abel", "Daryl Mitchell", "Ann Eady", "Bea Jo Bell", "Fay de Wit", "Gil O'Hare", "Hat",
    "Ida Sciver-Brunt", "José Núñez", "Kim King", "Lou Lamb",
  ],
  [
    "Mitchell Starc", "Zoe May Zane", "Bea Webb", "Yas York", "Xan Xu", "Val Vine", "Una Udal",
    "Tia Tate", "Sue Shaw", "Ria Ross", "Pam Penn", "Nia Nash",
  ],
]

pub fn sheets() -> List<Text> {
  List.filled_by(2, side => "Team: {teams[side]}: {sides[side].join(", ")}")
}

const middle_names = ["Jo", "May"]

// The ways to write a name: in full with or without a middle name, the first name, and the surname
// with or without an initial.
pub fn spellings(player: Text) -> List<Text> {
  if middle_names.first_where(name => player.contains(" {name} ")) is some(middle) {
    return [player] + spellings(player.replace(" {middle} ", " "))
  }

  (first, some(surname)) = player.cut(' ') else return [player]
  [player, first, surname, "{first[..1]} {surname}", "{first[..1]}. {surname}"]
}

pub fn without_initial(written: Text) -> Text {
  (first, rest) = written.cut(' ')
  if first.trim_suffix(".").size == 1 and rest is some(surname) { surname } else { written }
}

// `extras` leaves out the one run for a wide or a no-ball.
pub table Ball   | words: Str                   | call: Str | bat: Int | extras: Int | kind: Str {
  dot            | "dot"                        | ""        | 0        | 0           | ""
  single         | "single"                     | ""        | 1        | 0           | ""
  two            | "Two"                        | ""        | 2        | 0           | ""
  three          | "3 runs"                     | ""        | 3        | 0           | ""
  four           | "FOUR"                       | ""        | 4        | 0           | ""
  six            | "six"                        | ""        | 6        | 0           | ""
  wide           | "wide"                       | "w"       | 0        | 0           | ""
  two_wides      | "2 wides"                    | "w"       | 0        | 1           | "w"
  five_wides     | "five wides"                 | "w"       | 0        | 4           | "w"
  short_wides    | "3 wd"                       | "w"       | 0        | 2           | "w"
  wide_total     | "Wide! Four wides"           | "w"       | 0        | 3           | "w"
  no_ball        | "no-ball"                    | "nb"      | 0        | 0           | ""
  no_ball_hit    | "no ball, single"            | "nb"      | 1        | 0           | ""
  no_ball_bowled | "no ball, bowled"            | "nb"      | 0        | 0           | ""
  no_ball_driven | "no ball, 3 runs to cover"   | "nb"      | 3        | 0           | ""
  no_ball_missed | "no ball, leg bye"           | "nb"      | 0        | 1           | "lb"
  wide_missed    | "wide, bye past the keeper"  | "w"       | 0        | 1           | "w"
  close_run      | "single, run out? No"        | ""        | 1        | 0           | ""
  near_thing     | "Two, RUN OUT CHANCE MISSED" | ""        | 2        | 0           | ""
  close_call     | "four, no ball? No"          | ""        | 4        | 0           | ""
  bye            | "bye"                        | ""        | 0        | 1           | "b"
  leg_byes       | "2 leg byes"                 | ""        | 0        | 2           | "lb"
  bowled         | "bowled"                     | ""        | 0        | 0           | ""
  bare_wicket    | "Wicket!"                    | ""        | 0        | 0           | ""
  wide_stumped   | "wide, stumped"              | "w"       | 0        | 0           | ""
  run_out        | "1 run out"                  | ""        | 1        | 0           | ""
  backing_up     | "run out non-striker"        | ""        | 0        | 0           | ""
  sent_back      | "Out! Non-striker run out"   | ""        | 0        | 0           | ""
  stranded       | "1, run out the non-striker" | ""        | 1        | 0           | ""
}

// How the scorecard gives a ball's wicket, if it has one.
table fall(ball: Ball) -> Str? {
  :bowled       => "b"
  :bare_wicket  => "out"
  :wide_stumped => "st"
  :run_out or :backing_up or :sent_back or :stranded => "run out"
  else          => none
}

// The ways to name a batter and a fielder in a wicket.
pub table Way | words: Str                          | fall: Str {
  bowled      | "Out! BATTER is bowled"             | "b"
  caught      | "Wicket! BATTER caught by FIELDER"  | "c"
  lbw         | "OUT! BATTER lbw"                   | "lbw"
  stumped     | "Out, BATTER is stumped by FIELDER" | "st"
  hit_wicket  | "Out! BATTER hit wicket"            | "hit wicket"
  run_out     | "Out! BATTER run out by FIELDER"    | "run out"
  second_run  | "Single, run out BATTER"            | "run out"
}

// A paragraph's opening words. Names are as they're written, so a correction can change who's
// meant.
pub type Line =
  | ball(Ball)
  | wicket(Way, batter: Text, fielder: Text)
  | note
  | bowler(Text)
  | replacement(Text)
  | batter(Text)
  | strike(Text)
  | retired(Text)
  | penalty(Int)
  | penalty_to(Int, side: Text)
  | innings(Text)
  | overs(Int)
  | target(Int)

pub fn Line.words(self) -> Text {
  match self {
    :ball(ball) => ball.words
    :wicket(way, batter, fielder) => way.words.replace("BATTER", batter).replace("FIELDER", fielder)
    :note => "Note: Two slips"
    :bowler(name) => "Bowler: {name}"
    :replacement(name) => "Bowler: {name} Finishes the over"
    :batter(name) => "Batter: {name}"
    :strike(name) => "Strike: {name}"
    :retired(name) => "Retired: {name}"
    :penalty(runs) => "Penalty: {runs}"
    :penalty_to(runs, side) => "Penalty: {runs} to {side}"
    :innings(team) => "Innings: {team}"
    :overs(count) => "Overs: {count}"
    :target(runs) => "Target: {runs}"
  }
}

// `how` is as `fall` gives it.
pub data Out { batter: Text, how: Text, fielder: Text? = none }

pub data Bowled { ball: Ball, over: Int, striker: Text, bowler: Text, out: Out?, is_free_hit: Bool }

// One innings. `batters` and `bowlers` have whoever is at each end of the pitch.
pub data Card {
  side: Int,
  batters: List<Text>,
  bowlers: List<Text> = ["Bowler 1", "Bowler 2"],
  balls: List<Bowled> = [],
  // The total after each of them.
  totals: List<Int> = [],
  penalties: Int = 0,
  // Penalty runs from before the side first batted, which aren't among `penalties`.
  head_start: Int = 0,
  came_in: List<Text> = [],
  // These have only just come in unasked, so another can still be sent in instead.
  newcomers: List<Text>,
  limit: Int?,
  // Only a chase has one.
  target: Int? = none,
}

fn Card.new(side: Int, limit: Int? = none) -> Card {
  Card { side, batters: copy sides[side][..2], newcomers: copy sides[side][..2], limit }
}

pub fn Card.runs(self, batter: Str) -> Int {
  @balls.filter(each => each.striker == batter).sum(each => each.ball.bat)
}

pub fn Card.extras(self) -> Int {
  @head_start
    + @penalties
    + @balls.sum(each => each.ball.extras)
    + @balls.count(each => each.ball.call != "")
}

pub fn Card.total(self) -> Int { @balls.sum(each => each.ball.bat) + @extras() }
fn Card.legal(self) -> Int { @balls.count(each => each.ball.call == "") }
fn Card.outs(self) -> List<Out> { @balls.filter_map(each => each.out) }
pub fn Card.is_all_out(self) -> Bool { @outs().size == 10 }
fn Card.has_had_overs(self) -> Bool { @limit is some(most) and @legal() == most * 6 }
fn Card.has_won(self) -> Bool { @target is some(runs) and @total() >= runs }
pub fn Card.has_ended(self) -> Bool { @is_all_out() or @has_had_overs() or @has_won() }
fn Card.has_begun(self) -> Bool { not @balls.is_empty() or @penalties > 0 }
fn Card.is_out(self, batter: Str) -> Bool { @outs().any(out => out.batter == batter) }
fn Card.score(self) -> Text { "{@total()}/{@outs().size}" }

// The end that's in use alternates with the overs.
fn Card.end(self) -> Int { @legal() / 6 % 2 }
pub fn Card.striker(self) -> Text { @batters[@end()] }
pub fn Card.other(self) -> Text { @batters[1 - @end()] }

fn Card.waiting(self) -> List<Text> {
  sides[@side].filter(name => not @is_out(name) and not @batters.has(name))
}

fn Card.batters_named(self, written: Text) -> List<Text> {
  sides[@side].filter(name => spellings(name).has(written))
}

fn only(names: [Text]) -> Text? {
  if names is [name] { name } else { none }
}

fn Card.batter_named(self, written: Text) -> Text? {
  named = @batters_named(written)
  only(named) else only(named.filter(name => @batters.has(name)))
}

fn Card.fielder_named(self, written: Text) -> Text? {
  only(sides[1 - @side].filter(name => spellings(name).has(written)))
}

fn Card.confirm(edit self, batter: Text) {
  _ = @came_in.push_unique(batter)
  @newcomers.retain(name => name != batter)
}

fn Card.confirm_both(edit self) {
  for batter in [@striker(), @other()] { @confirm(batter) }
}

fn Card.swap_in(edit self, leaving: Text, coming: Text) {
  @batters[if @batters[0] == leaving { 0 } else { 1 }] = coming
  @newcomers.retain(name => name != leaving)
  @newcomers.push(coming)
}

fn Card.next_batter(self) -> Text? {
  waiting = @waiting()
  waiting.first_where(name => not @came_in.has(name)) else waiting.first()
}

pub data Faced {
  number: Text,
  striker: Text,
  other: Text,
  bowler: Text,
  score: Text,
  is_free_hit: Bool = false,
}

// What a paragraph's label says. It's marked if there's something wrong with the paragraph.
pub data Entry { faced: Faced? = none, is_marked: Bool = false }

fn Card.is_free_hit(self) -> Bool {
  last = @balls.last() else return false
  @limit is not none and (last.ball.call == "nb" or (last.is_free_hit and last.ball.call == "w"))
}

fn Card.starts_extra_over(self, bowler: Text) -> Bool {
  limit = @limit else return false
  had = Set.of(@balls.filter(each => each.bowler == bowler).map(each => each.over))
  not bowler.starts_with("Bowler ") and not had.has(@legal() / 6) and had.size * 5 >= limit
}

fn Card.bowl(edit self, ball: Ball, stated: Out?) -> Entry {
  @confirm_both()
  (legal, striker, other, bowler) = (@legal(), @striker(), @other(), copy @bowlers[@end()])
  is_marked = (@balls.all(each => each.over < legal / 6) and @bowlers[0] == @bowlers[1])
    or @starts_extra_over(bowler)
  is_free_hit = @is_free_hit()
  @balls.push(Bowled { ball, over: legal / 6, striker, bowler, out: none, is_free_hit })
  out = if @has_won() or (is_free_hit and stated?.how != "run out") { none } else { stated }
  @balls[@balls.size - 1].out = out
  @totals.push(@total())
  for _ in 0..ball.bat + ball.extras { @batters.reverse() }
  if out is some(wicket) and not @is_all_out() {
    @swap_in(wicket.batter, @next_batter() else panic("somebody is left"))
  }

  number = "{legal / 6}.{legal % 6 + 1}"
  Entry { faced: Faced { number, striker, other, bowler, score: @score(), is_free_hit }, is_marked }
}

fn Card.named_wicket(edit self, way: Way, batter: Text, fielder: Text) -> Entry {
  is_known = not @batters_named(batter).is_empty()
  var out = Out { batter: @striker(), how: way.fall }
  if way is :second_run {
    if not is_known { out.fielder = @fielder_named(batter) }
  } else if not is_known {
    out.how = "out"
  } else if way is :caught | :stumped | :run_out {
    out.fielder = @fielder_named(fielder)
  }

  var is_misnamed = false
  if is_known and way.fall == "run out" {
    named = @batter_named(batter)
    if named == @other() { out.batter = @other() }
    is_misnamed = named != out.batter
  }

  entry = @bowl(if way is :second_run { :single } else { :dot }, out)
  Entry { ..entry, is_marked: entry.is_marked or (is_misnamed and not @has_won()) }
}

// Returns none if the line can't be followed.
fn Card.follow(edit self, line: Line) -> Entry? {
  if @has_ended() and line is not :note | :penalty(_) { return none }
  match line {
    :ball(ball) => {
      batter = if ball is :backing_up | :sent_back | :stranded { @other() } else { @striker() }
      return @bowl(ball, fall(ball).map(how => Out { batter, how }))
    }
    :wicket(way, batter, fielder) => return @named_wicket(way, batter, fielder)
    :note | :innings(_) | :overs(_) | :target(_) | :penalty_to(..) => {}
    :penalty(runs) => @penalties += runs
    :bowler(name) => {
      was = replace(edit @bowlers[@end()], try @fielder_named(name))
      has_begun = @balls.any(each => each.over == @legal() / 6)
      return Entry { is_marked: has_begun and @bowlers[@end()] != was }
    }
    :replacement(name) => @bowlers[@end()] = try @fielder_named(name)
    :strike(name) => {
      batter = try @batter_named(name)
      if not @batters.has(batter) { return none }
      if batter != @striker() { @batters.reverse() }
    }
    :retired(name) => {
      (batter, next) = (try @batter_named(name), try @next_batter())
      if not @batters.has(batter) { return none }
      @confirm_both()
      @swap_in(batter, next)
    }
    :batter(name) => {
      batter = try only(@batters_named(name))
      if @is_out(batter) { return none }
      if not @batters.has(batter) {
        pair = [@striker(), @other()]
        @swap_in(try pair.first_where(each => @newcomers.has(each)), batter)
      }

      @confirm(batter)
    }
  }

  Entry {}
}

// There's an entry for each line.
pub data Book {
  entries: List<Entry> = [],
  finished: List<Card> = [],
  card: Card = Card.new(0),
  limit: Int? = none,
  given_target: Int? = none,
  // The side and the runs of each penalty that went to a fielding side before it had batted.
  early_penalties: List<(Int, Int)> = [],
}

fn Book.head_start(self, side: Int) -> Int {
  if @finished.any(card => card.side == side) { return 0 }
  @early_penalties.filter(each => each.0 == side).sum(each => each.1)
}

pub fn Book.add(edit self, line: Line) {
  // The line is tried on a copy, which is thrown away if that breaks a rule.
  var next = Book { ..self, entries: [] }
  if (line is :note or @result() is none)
      and next.follow(line) is some(entry)
      and next.is_lawful() {
    self = Book { ..next, entries: @entries + [entry] }
  } else {
    @entries.push(Entry { is_marked: true })
  }
}

fn Book.follow(edit self, line: Line) -> Entry? {
  match line {
    :innings(team) => {
      if @card.has_begun() { @finished.push(@card) }
      @card = Card.new(teams.find(team) else (1 - @card.side), @limit)
      @card.head_start = @head_start(@card.side)
    }
    :penalty_to(runs, name) => {
      side = match name {
        "the batting side" => @card.side
        "the fielding side" => 1 - @card.side
        else => try teams.find(name)
      }

      if side == @card.side { return @card.follow(:penalty(runs)) }
      if edit @finished.last_where(card => card.side == side) is some(latest) {
        latest.penalties += runs
      } else {
        @early_penalties.push((side, runs))
      }
    }
    :overs(count) => {
      if not 1 <= count <= 99 { return none }
      @limit = count
      if not (@finished.is_empty() and @card.has_ended()) { @card.limit = count }
    }
    :target(runs) => {
      if not 1 <= runs <= 999 or @card.target is none { return none }
      @given_target = runs
    }
    else => return @card.follow(line)
  }

  if @limit is not none and @finished is [first] {
    @card.target = @given_target else (first.total() + 1)
  }

  Entry {}
}

fn Book.is_lawful(self) -> Bool {
  if @limit is none { return true }
  batted = @finished.map(card => card.side) + [@card.side]
  batted.size == Set.of(batted).size
    and @card.balls.all(each => @card.limit.map(most => each.over < most) else true)
    and not (@card.has_won() and @card.is_all_out())
}

pub fn Book.result(self) -> Text? {
  (target, limit) = (try @card.target, try @card.limit)
  if not @card.has_ended() { return none }
  (short, spare) = (target - @card.total(), limit * 6 - @card.legal())
  if short == 1 { return "Match tied" }
  if short == 2 { return "{teams[1 - @card.side]} won by 1 run" }
  if short > 2 { return "{teams[1 - @card.side]} won by {short - 1} runs" }
  won = "{teams[@card.side]} won by {(10 - @card.outs().size).with_noun("wicket", "wickets")}"
  if spare == 0 { won } else { "{won} with {spare.with_noun("ball", "balls")} left" }
}

pub fn keep_score(lines: [Line]) -> Book {
  var book = Book {}
  for line in lines { book.add(line) }
  book
}

fn overs(balls: Int) -> Text { "{balls / 6}.{balls % 6}" }

// Nobody new comes in once the overs are up.
fn Card.at_crease(self) -> List<Text> {
  [@striker(), @other()].filter(name => not (@has_had_overs() and @newcomers.has(name)))
}

fn Card.status(self, batter: Text) -> Text {
  for each in @balls {
    out = each.out else continue
    if out.batter != batter { continue }
    return match (out.how, out.fielder) {
      ("b", _) => "b {each.bowler}"
      ("c", some(fielder)) if fielder == each.bowler => "c & b {fielder}"
      ("c", none) => "caught b {each.bowler}"
      ("st", none) => "stumped b {each.bowler}"
      ("run out", some(fielder)) => "run out ({fielder})"
      ("run out" | "out", _) => out.how
      (_, some(fielder)) => "{out.how} {fielder} b {each.bowler}"
      (_, none) => "{out.how} b {each.bowler}"
    }
  }

  if @at_crease().has(batter) { "not out" } else { "retired not out" }
}

fn Card.batter_row(self, batter: Text) -> Text {
  faced = @balls.filter(each => each.striker == batter and each.ball.call != "w")
  (fours, sixes) =
    (faced.count(each => each.ball.bat == 4), faced.count(each => each.ball.bat == 6))
  "{batter} {@status(batter)} {@runs(batter)} {faced.size} {fours} {sixes}"
}

fn Card.extras_row(self) -> Text {
  var parts = List<Text>()
  for kind in ["b", "lb", "w", "nb"] {
    runs = @balls.filter(each => each.ball.kind == kind).sum(each => each.ball.extras)
      + @balls.count(each => each.ball.call == kind)
    if runs > 0 { parts.push("{kind} {runs}") }
  }

  if @head_start + @penalties > 0 { parts.push("pen {@head_start + @penalties}") }
  if parts.is_empty() { "Extras 0" } else { "Extras ({parts.join(", ")}) {@extras()}" }
}

fn charged(ball: Ball) -> Int {
  if ball.call == "w" {
    1 + ball.extras
  } else if ball.call == "nb" {
    1 + ball.bat
  } else {
    ball.bat
  }
}

fn Card.bowler_row(self, bowler: Text) -> Text {
  own = @balls.filter(each => each.bowler == bowler)
  maidens = @balls
    .chunks_by(each => each.over)
    .count(
      over => over.size == 6 and over.all(each => each.bowler == bowler and charged(each.ball) == 0)
    )
  wickets = own.count(each => each.out is some(out) and out.how is not "run out" | "out")
  legal = own.count(each => each.ball.call == "")
  "{bowler} {overs(legal)} {maidens} {own.sum(each => charged(each.ball))} {wickets}"
}

// The lines of the innings' scorecard, with single spaces and no blank lines.
fn Card.rows(self) -> List<Text> {
  var batted = copy @came_in, falls = List<Text>(), bowlers = List<Text>()
  for batter in @at_crease() { _ = batted.push_unique(batter) }
  for index, each in @balls {
    _ = bowlers.push_unique(each.bowler)
    if each.out is some(out) {
      falls.push("{falls.size + 1}-{@totals[index]} ({out.batter})")
    }
  }

  wickets = if @is_all_out() { "all out" } else { falls.size.with_noun("wicket", "wickets") }
  waiting = sides[@side].filter(name => not batted.has(name))
  var rows: List<Text> = ["{teams[@side]} {@score()}", "Batter R B 4s 6s"]
  rows += batted.map(batter => @batter_row(batter))
  rows += [@extras_row(), "Total ({wickets}, {overs(@legal())} overs) {@total()}"]
  if not falls.is_empty() { rows.push("Fall of wickets: {falls.join(", ")}") }
  if not waiting.is_empty() { rows.push("Not batted: {waiting.join(", ")}") }
  if not bowlers.is_empty() { rows.push("Bowler O M R W") }
  rows + bowlers.map(bowler => @bowler_row(bowler))
}

pub fn Book.rows(self) -> List<Text> {
  var cards = (@finished + [@card]).flat_map(card => card.rows())
  (team, runs) = (teams[1 - @card.side], @head_start(1 - @card.side))
  if runs > 0 {
    cards.push("{team} will start with {runs} penalty run{if runs > 1 { "s" } else { "" }}")
  }

  if @result() is some(line) { [line] + cards } else { cards }
}
