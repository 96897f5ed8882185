// Finds players' names in prose, and completes them.
import unicode

// `key` ignores case. `start` and `end` are byte offsets.
data Word { key: Text, start: Size, end: Size }

data Name { text: Str, parts: List<Word> }

fn Name.new(text: Str) -> Name { Name { text, parts: words(text) } }

pub data Span { start: Size, end: Size }

// `player` is a position in the list that was searched.
pub type Lookup = found(player: Size) | ambiguous | missing

// Each of `choices` would replace the text from `start` to the cursor.
pub data Completions { start: Size, choices: List<Text> }

fn starts_word(char: Char) -> Bool { unicode.is_letter(char) or char.is_digit() }

// An accent may be a character of its own. The invisible mark that ends many an emoji isn't one.
fn is_word_char(char: Char) -> Bool {
  starts_word(char)
    or (unicode.category(char) is :nonspacing_mark and not unicode.is_default_ignorable(char))
}

// Hyphens and apostrophes divide words, so that "Root's" names Root.
fn words(text: Str) -> List<Word> {
  var found = List<Word>(), rest = text
  loop {
    (_, from_word) = unicode.split_prefix_where(rest, char => not starts_word(char))
    (word, after) = unicode.split_prefix_where(from_word, is_word_char)
    if word.is_empty() { return found }
    found.push(Word {
      key: unicode.name_key(word),
      start: text.size - from_word.size,
      end: text.size - after.size,
    })

    rest = after
  }
}

pub fn word_spans(text: Str) -> List<Span> {
  words(text).map(word => Span { start: word.start, end: word.end })
}

// An initial isn't enough if the name has more to it, or every "a" would name A Smith.
fn Word.identifies(self, name: [Word]) -> Bool {
  @key.char_count() > 1 or name.all(part => part.key.char_count() == 1)
}

// How many words at the start of the two lists are the same.
fn shared_words(first: [Word], second: [Word]) -> Size {
  var count: Size = 0
  while count < first.size and count < second.size and first[count].key == second[count].key {
    count += 1
  }

  count
}

// Finds the player whose name, or part of it, `text` starts with. The longest match wins, and
// then a whole name beats a part of one. A longer match in `opponents` beats them all, so
// "Mitchell Starc" doesn't name Daryl Mitchell. "B Duckett" counts as a part of a person's name,
// and so does "Shaheen Afridi" of Shaheen Shah Afridi.
pub fn leading(
  text: Str,
  players: [Text],
  opponents: [Text] = [],
  is_person: Bool = true,
) -> Lookup {
  typed = words(text)
  var best = Lookup.missing, best_rank = (0, false)
  for player, name in players {
    rank = Name(name).rank(text, typed, is_person, opponents)
    if rank.0 == 0 { continue }
    if rank > best_rank {
      (best, best_rank) = (:found(player), rank)
    } else if rank == best_rank {
      best = :ambiguous
    }
  }

  is_opponent = 0 < best_rank.0 < typed.size
    and opponents.any(name => Name(name).rank(text, typed, is_person, players).0 > best_rank.0)

  if is_opponent { :missing } else { best }
}

// How many words at the start of `typed` fit the name, and whether they spell out all of it.
fn Name.rank(self, text: Str, typed: [Word], is_person: Bool, opponents: [Text]) -> (Int, Bool) {
  size = @leading_size(text, typed)
  shortened = if is_person { @shortened_size(text, typed, opponents) } else { 0 }
  (max(size, shortened), size == @parts.size)
}

// How many words at the start of `typed` are a short form of a person's name, or else 0.
fn Name.shortened_size(self, text: Str, typed: [Word], opponents: [Text]) -> Size {
  size = @size_without_middle(text, typed)
  is_taken = size > 0 and opponents.any(name => {
    other = Name(name)
    other.parts.size == size and other.size_from(0, text, typed) == size
  })

  max(@size_with_initial(text, typed), if is_taken { 0 } else { size })
}

// How many words at the start of `typed` are the name's first word, any of its middle words in
// order, and its last word, or else 0.
fn Name.size_without_middle(self, text: Str, typed: [Word]) -> Size {
  if @parts.size < 3 or shared_words(typed, @parts) == 0 { return 0 }
  if not (typed[0].identifies(@parts) or typed[0].is_capitalized(text)) { return 0 }

  var size: Size = 0, next: Size = 1
  for at in 1..min(typed.size, @parts.size) {
    skipped = @parts[next..].find_where(part => part.key == typed[at].key) else break
    has_own_gap =
      skipped == 0 and stands_for(gap_before(text, typed, at), gap_before(@text, @parts, next))
    if not (runs_on(text, typed, at) or has_own_gap) { break }
    if typed[at].key == @parts[@parts.size - 1].key { size = at + 1 }
    next += skipped + 1
  }

  size
}

// How many words at the start of `typed` are the name's first initial and its surname, or else 0.
fn Name.size_with_initial(self, text: Str, typed: [Word]) -> Size {
  if @parts.is_empty() or not starts_with_initial(text, typed) { return 0 }
  if typed[0].key != unicode.first_graphemes(@parts[0].key, 1) { return 0 }

  // A surname can start earlier than `surname` can tell, as in "Faf Du Plessis".
  least = words(surname(@text)).size
  for from in 1..@parts.size {
    size = @parts.size - from
    if size >= least and @size_from(from, text, typed[1..]) == size { return size + 1 }
  }

  0
}

// Whether the first word is one capital, with at most a full stop between it and another word.
fn starts_with_initial(text: Str, typed: [Word]) -> Bool {
  typed.size > 1
    and typed[0].is_capitalized(text)
    and unicode.grapheme_count(typed[0].key) == 1
    and unicode.trim(gap_before(text, typed, 1)) is "" | "."
}

// Whether its capital shows that `text` starts with a name, even one that's on no sheet. That's so
// of "Carey", "O'Rourke" and "A Carey", but not of "CHANCE", "I thought" or "I'd".
pub fn looks_like_name(text: Str) -> Bool {
  typed = words(text)
  if typed.first()?.start != some(0) or not typed[0].is_capitalized(text) { return false }
  if starts_with_initial(text, typed) { return typed[1].is_capitalized(text) }
  for at, word in typed {
    if at > 0
        and (not joins_words(gap_before(text, typed, at))
          or word.key is "d" | "ll" | "m" | "s" | "ve") {
      break
    }

    if text[word.start..word.end].chars.any(char => unicode.is_lower(char)) { return true }
  }

  false
}

fn joins_words(gap: Str) -> Bool { gap is "-" | "'" | "’" }

fn Word.is_capitalized(self, text: Str) -> Bool {
  text.decode_char(@start) is some((first, _)) and unicode.is_upper(first)
}

fn Name.leading_size(self, text: Str, typed: [Word]) -> Size {
  for from in 0..@parts.size {
    size = @size_from(from, text, typed)
    if size == 0 { continue }

    // "Mitchell Marsh" doesn't name Mitchell Starc.
    is_another = from + size < @parts.size
      and size < typed.size
      and runs_on(text, typed, size)
      and typed[size].is_capitalized(text)
    if not is_another { return size }
  }

  0
}

// How many words at the start of `typed` spell out the name from its part `from`. That's 0 if they
// aren't enough to identify it.
fn Name.size_from(self, from: Size, text: Str, typed: [Word]) -> Size {
  shared = shared_words(typed, @parts[from..])
  var size = min(shared, 1)
  while size < shared
      and (runs_on(text, typed, size)
        or stands_for(gap_before(text, typed, size), gap_before(@text, @parts, from + size))) {
    size += 1
  }

  if typed[..size].any(word => word.identifies(@parts)) { size } else { 0 }
}

// Whether any name could go on to the word at `next`, as in "ul-Haq" or "M.S. Dhoni", but not in
// "Ann. Eady".
fn runs_on(text: Str, typed: [Word], next: Size) -> Bool {
  gap = gap_before(text, typed, next)
  joins_words(gap)
    or unicode.trim(gap).is_empty()
    or (unicode.trim(gap) == "." and typed[next - 1].key.char_count() == 1)
}

// Returns the size in bytes of the longest name, or part of one, that's at the very start of
// `text`.
pub fn size_at_start(text: Str, players: [Text], opponents: [Text] = []) -> Size? {
  typed = words(text)
  if typed.first()?.start != some(0) { return none }
  var longest: Size = 0
  for name in players {
    whole = Name(name)
    longest = max(longest, whole.shortened_size(text, typed, opponents))
    for from in 0..whole.parts.size { longest = max(longest, whole.size_from(from, text, typed)) }
  }

  typed[..longest].last()?.end
}

// Returns each word of `text` that's part of a name in `wanted`. A word doesn't count where it's
// part of the full name of someone else in `everyone`, so "Ben Stokes" doesn't name Ben Duckett.
pub fn mentions(text: Str, wanted: [Text], everyone: [Text]) -> List<Span> {
  claim every span in result {
    any name in wanted { is_word_of(name, text, span) }
  }

  claim every name in wanted {
    every span: Span {
      if is_mention(name, text, span, everyone) { result.has(span) }
    }
  }

  typed = words(text)
  parts = wanted.flat_map(name => {
    whole = words(name)
    whole.filter(word => word.identifies(whole))
  })

  prove every name in wanted {
    every word in typed {
      if is_part_of(name, word) { parts.any(part => part.key == word.key) }
    }
  }

  var others = List<Name>()
  for name in everyone {
    invariant every other in others {
      other.parts == words(other.text)
        and other.parts.size > 1
        and everyone.has(other.text)
        and not wanted.has(other.text)
    }

    whole = words(name)
    if whole.size > 1 and not wanted.has(name) { others.push(Name { text: name, parts: whole }) }
  }

  var spans = List<Span>(), at: Size = 0
  while at < typed.size {
    invariant every span in spans {
      any name in wanted { is_word_of(name, text, span) }
    }

    invariant every name in wanted {
      every index in 0..min(at, typed.size) {
        if is_part_of(name, typed[index]) and not is_in_another(name, text, index, everyone) {
          spans.has(Span { start: typed[index].start, end: typed[index].end })
        }
      }
    }

    if others.first_where(name => name.is_written_in_full(text, typed[at..])) is some(other) {
      prove every name in wanted {
        every index in at..at + other.parts.size { is_in_another(name, text, index, everyone) }
      }

      at += other.parts.size
      continue
    }

    word = typed[at]
    if parts.any(part => part.key == word.key) {
      spans.push(Span { start: word.start, end: word.end })
    }

    at += 1
  }

  spans
}

// Whether `span` is a word of `text` that's also a word of `name`, and more than an initial.
pub spec fn is_word_of(name: Str, text: Str, span: Span) -> Bool {
  opaque

  any word in words(text) {
    word.start == span.start and word.end == span.end and is_part_of(name, word)
  }
}

// The same, for a word that isn't within the full name of someone else in `everyone`.
pub spec fn is_mention(name: Str, text: Str, span: Span, everyone: [Text]) -> Bool {
  opaque

  any index, word in words(text) {
    word.start == span.start
      and word.end == span.end
      and is_part_of(name, word)
      and not is_in_another(name, text, index, everyone)
  }
}

spec fn is_part_of(name: Str, word: Word) -> Bool {
  any part in words(name) { part.key == word.key and part.identifies(words(name)) }
}

spec fn is_in_another(name: Str, text: Str, index: Int, everyone: [Text]) -> Bool {
  typed = words(text)
  any other in everyone {
    other != name and words(other).size > 1 and any from in 0..typed.size {
      from <= index < from + words(other).size
        and Name { text: other, parts: words(other) }.is_written_in_full(text, typed[from..])
    }
  }
}

// Whether `typed`, which are words of `text`, start with the whole name.
fn Name.is_written_in_full(self, text: Str, typed: [Word]) -> Bool {
  if shared_words(typed, @parts) < @parts.size { return false }
  for next in 1..@parts.size {
    if not stands_for(gap_before(text, typed, next), gap_before(@text, @parts, next)) {
      return false
    }
  }

  true
}

fn gap_before(text: Str, parts: [Word], index: Size) -> Str {
  text[parts[index - 1].end..parts[index].start]
}

// Completes the word before the cursor to the end of a name, so "cra" gives "Crawley" and "za"
// gives "Zak Crawley". Between words it offers surnames. Choices that carry on a name come first,
// and otherwise they keep the order of `players`.
pub fn complete(before_cursor: Str, players: [Text]) -> Completions {
  (head, typed) = unicode.split_suffix_where(before_cursor, is_word_char)
  key = unicode.name_key(typed)
  var endings = continuations(head, key, players)
  for name in players {
    if typed.is_empty() {
      endings.push(Ending { start: head.size, rest: surname(name) })
      continue
    }

    for word in reverse words(name) {
      if word.key.starts_with(key) {
        endings.push(Ending { start: head.size, rest: name[word.start..] })
      }
    }
  }

  start = endings.map(ending => ending.start).min() else head.size
  var choices = List<Text>(), seen = Set<Text>()
  for ending in endings {
    if seen.add(ending.rest) {
      choices.push("{head[start..ending.start]}{ending.joined}{ending.rest}")
    }
  }

  Completions { start, choices }
}

// `rest` is a name from the word that's being typed. `joined` is any of it that comes before that
// with no space, such as the "O'" of "O'Rourke". Together they replace the text from `start`.
data Ending { start: Size, joined: Text = "", rest: Text }

// The rest of each name that `head` breaks off, if its next word starts with `key`. Those that
// match more words come first, so that "Sarah Jane S" is Sarah Jane Stone before it's Mary Jane
// Smith.
fn continuations(head: Str, key: Str, players: [Text]) -> List<Ending> {
  backward = words(head).reversed()
  last = backward.first() else return []
  var found = List<(Size, Ending)>()
  for name in players {
    parts = words(name)
    for next in 1..parts.size {
      matched = shared_words(backward, parts[..next].reversed())
      if matched > 0
          and parts[next].key.starts_with(key)
          and stands_for(head[last.end..], gap_before(name, parts, next)) {
        cut = parts[next].start
        var ending = Ending { start: head.size, rest: name[cut..] }
        for back, word in backward[..matched] {
          gap = head[word.end..ending.start]
          if unicode.trim(gap) != gap or not stands_for(gap, gap_before(name, parts, next - back)) {
            break
          }

          (ending.start, ending.joined) = (word.start, name[parts[next - back - 1].start..cut])
        }

        found.push((matched, ending))
      }
    }
  }

  found.sorted_by(((matched, _)) => -matched).map(((_, ending)) => ending)
}

// Whether what was typed between two words will do for what a name has there. "Ben, St" is no name.
fn stands_for(typed: Str, gap: Str) -> Bool {
  unicode.trim(typed).is_empty() or typed.replace("’", "'") == gap.replace("’", "'")
}

// The last word, with any particles before it, as in "van der Dussen".
pub fn surname(name: Str) -> Text {
  parts = name.words().list()
  var from = max(parts.size - 1, 0)
  while from > 1 and parts[from - 1].chars.first() is some(first) and unicode.is_lower(first) {
    from -= 1
  }

  parts[from..].join(" ")
}
