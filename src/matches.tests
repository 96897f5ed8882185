// Makes up whole matches for the plain scorer and the program to agree on. Generated lists are too
// short to reach a last wicket or a second innings, and their names would seldom be at the crease.
import random { Rng }
import ./game { Crease, Label }
import ./model { Ball, Book, Card, Line, Way }

pub fn pick<T: Copy>(edit rng: Rng, items: [T]) -> T {
  rng.choice(items) else panic("there's something to pick")
}

// One of `likely` three times in four, and otherwise anyone on either side.
pub fn name(edit rng: Rng, likely: [Text]) -> Text {
  player =
    pick(edit rng, if rng.chance(0.75) { copy likely } else { model.sides[0] + model.sides[1] })
  pick(edit rng, model.spellings(player))
}

fn named_penalty(edit rng: Rng) -> Line {
  side = pick(edit rng, model.teams + ["the batting side", "the fielding side", "Surrey"])
  :penalty_to(rng.below(6), side)
}

// Most of these lines can be followed when the innings is as `card` has it.
pub fn line(edit rng: Rng, card: Card) -> Line {
  if card.is_all_out() and rng.chance(0.3) { return :innings("") }
  if rng.chance(0.05) { return named_penalty(edit rng) }
  fielders = model.sides[1 - card.side]
  match rng.below(100) {
    0..=49 => :ball(pick(edit rng, Ball.all))
    50..=57 =>
      :wicket(pick(edit rng, Way.all), name(edit rng, card.batters), name(edit rng, fielders))
    58..=61 => :note
    62..=70 => :bowler(name(edit rng, fielders[..3]))
    71..=73 => :replacement(name(edit rng, fielders[..3]))
    74..=83 => :batter(name(edit rng, model.sides[card.side]))
    84..=88 => :strike(name(edit rng, card.batters))
    89..=95 => :retired(name(edit rng, card.batters))
    96..=98 => :penalty(rng.below(6))
    else => :innings(pick(edit rng, model.teams + [""]))
  }
}

// Some matches are mostly dots, or there would be no maidens.
pub fn lines(seed: u64, count: Size) -> List<Line> {
  var rng = random.new(seed), book = Book {}, made = List<Line>()
  dots = pick(edit rng, [0.0, 0.0, 0.7])
  for _ in 0..count {
    next = if rng.chance(dots) { Line.ball(:dot) } else { line(edit rng, book.card) }
    book.add(next)
    made.push(next)
  }

  made
}

// Like `line`, with more limits, targets and no-balls than any real match has.
pub fn limited_line(edit rng: Rng, card: Card) -> Line {
  if card.has_ended() and rng.chance(0.3) { return :innings("") }
  match rng.below(100) {
    0..=3 => :overs(rng.below(7))
    4..=5 => :target(max(card.total() + rng.below(12) - 2, 0))
    6..=13 => :ball(:no_ball)
    14..=39 => :ball(pick(edit rng, Ball.all))
    else => line(edit rng, card)
  }
}

// Most of these matches have a limit from the start, and the rest get one late.
pub fn limited_lines(seed: u64) -> List<Line> {
  var rng = random.new(seed), book = Book {}, made = List<Line>()
  is_late = rng.chance(0.25)
  for at in 0..120 {
    next = if is_late and at < 60 {
      line(edit rng, book.card)
    } else if at == 0 {
      Line.overs(1 + rng.below(6))
    } else {
      limited_line(edit rng, book.card)
    }

    book.add(next)
    made.push(next)
  }

  made
}

// Short matches that are mostly penalties and changes of innings, so many innings have no ball.
pub fn penalty_lines(seed: u64) -> List<Line> {
  var rng = random.new(seed), made = List<Line>()
  for _ in 0..16 {
    made.push(match rng.below(20) {
      0..=8 => named_penalty(edit rng)
      9..=14 => :innings(pick(edit rng, model.teams + [""]))
      15 => :overs(1)
      else => :ball(pick(edit rng, Ball.all))
    })
  }

  made
}

// A label, as the plain scorer would give it.
pub fn entry(label: Label) -> model.Entry {
  is_marked = label.problem is not none
  :delivery(number, _, total) = label.reading else return model.Entry { is_marked }
  Crease { striker, non_striker, bowler, .. } = label.crease
  model.Entry {
    faced: model.Faced {
      number,
      striker,
      other: non_striker,
      bowler,
      score: total,
      is_free_hit: label.is_free_hit,
    },
    is_marked,
  }
}

// A printed scorecard, as the plain scorer would give it.
pub fn rows(card: Str) -> List<Text> {
  card.lines().map(line => line.words().list().join(" ")).filter(row => not row.is_empty())
}

test "the matches reach a last wicket, a third innings and a retired batter's return" {
  books = List.filled_by(20, seed => model.keep_score(lines(u64(seed), 150)))
  cards = books.flat_map(book => book.finished + [book.card])
  expect cards.count(card => card.is_all_out()) >= 5 and books.any(book => book.finished.size >= 2)
  expect cards.any(card => card.came_in.size == 12)
}

test "the limited matches reach each kind of result, a free hit and a target that's given" {
  books = List.filled_by(100, seed => model.keep_score(limited_lines(u64(seed))))
  results = books.filter_map(book => book.result())
  for words in ["tied", " runs", " balls left"] { expect results.any(line => line.contains(words)) }
  expect books.any(book => book.card.balls.any(each => each.is_free_hit and each.out is not none))
  expect books.any(book => book.given_target is not none)
}

test "the matches reach a head start that's waiting, one that's batted on and one that wins" {
  books = List.filled_by(200, seed => model.keep_score(penalty_lines(u64(seed))))
  expect books.any(book => book.rows().any(row => row.contains("will start")))
  expect books.any(book => book.finished.any(card => card.head_start > 0))
  expect books.any(book => book.result() is not none and book.card.total() == book.card.head_start)
}
