// Looks up the player that a wicket or an instruction names.
part of names

// `player` is a position in the list that was searched.
pub type Lookup = found(player: Size) | ambiguous | missing

// Finds the player whose name, or part of it, `text` starts with. The longest match wins, and
// then a whole name beats a part of one. A longer match in `opponents` beats them all, so
// "Mitchell Starc" doesn't name Daryl Mitchell. "B Duckett" counts as a part of a person's name,
// and so does "Shaheen Afridi" of Shaheen Shah Afridi.
pub fn leading(
  text: Str,
  players: [Text],
  opponents: [Text] = [],
  is_person: Bool = true,
) -> Lookup {
  typed = words(text)
  var best = Lookup.missing, best_fit = Fit { words: 0, is_whole: false }
  for player, name in players {
    fit = Name(name).fit(text, typed, is_person, opponents)
    if fit.words == 0 { continue }
    if fit > best_fit {
      (best, best_fit) = (:found(player), fit)
    } else if fit == best_fit {
      best = :ambiguous
    }
  }

  is_opponent = 0 < best_fit.words < typed.size
    and opponents.any(
      name => Name(name).fit(text, typed, is_person, players).words > best_fit.words
    )

  if is_opponent { :missing } else { best }
}

// How many words at the start of a text fit a name, and whether they spell out all of it. Fits are
// compared by those, in that order.
data Fit { words: Size, is_whole: Bool }

Fit is Ordered

fn Name.fit(self, text: Str, typed: [Word], is_person: Bool, opponents: [Text]) -> Fit {
  count = @leading_words(text, typed)
  shortened = if is_person { @shortened_words(text, typed, opponents) } else { 0 }
  Fit { words: max(count, shortened), is_whole: count == @parts.size }
}

// Returns the size in bytes of the longest name, or part of one, that's at the very start of
// `text`.
pub fn bytes_at_start(text: Str, players: [Text], opponents: [Text] = []) -> Size? {
  typed = words(text)
  if typed.first()?.start != some(0) { return none }
  var longest: Size = 0
  for name in players {
    whole = Name(name)
    longest = max(longest, whole.shortened_words(text, typed, opponents))
    for from in 0..whole.parts.size { longest = max(longest, whole.words_from(from, text, typed)) }
  }

  typed[..longest].last()?.end
}

// Whether its capital shows that `text` starts with a name, even one that's on no sheet. That's so
// of "Carey", "O'Rourke" and "A Carey", but not of "CHANCE", "I thought" or "I'd".
pub fn looks_like_name(text: Str) -> Bool {
  typed = words(text)
  if typed.first()?.start != some(0) or not typed[0].is_capitalized(text) { return false }
  if starts_with_initial(text, typed) { return typed[1].is_capitalized(text) }
  for at, word in typed {
    if at > 0
        and (not joins_words(gap_before(text, typed, at))
          or word.key is "d" | "ll" | "m" | "s" | "ve") {
      break
    }

    if text[word.start..word.end].chars.any(char => unicode.is_lower(char)) { return true }
  }

  false
}

// How many words at the start of `typed` spell out the name from any of its parts, or else 0.
fn Name.leading_words(self, text: Str, typed: [Word]) -> Size {
  for from in 0..@parts.size {
    count = @words_from(from, text, typed)
    if count == 0 { continue }

    // "Mitchell Marsh" doesn't name Mitchell Starc.
    is_another = from + count < @parts.size
      and count < typed.size
      and runs_on(text, typed, count)
      and typed[count].is_capitalized(text)
    if not is_another { return count }
  }

  0
}

// How many words at the start of `typed` spell out the name from its part `from`. That's 0 if they
// aren't enough to identify it.
fn Name.words_from(self, from: Size, text: Str, typed: [Word]) -> Size {
  shared = shared_words(typed, @parts[from..])
  var count = min(shared, 1)
  while count < shared
      and (runs_on(text, typed, count)
        or stands_for(gap_before(text, typed, count), gap_before(@text, @parts, from + count))) {
    count += 1
  }

  if typed[..count].any(word => word.identifies(@parts)) { count } else { 0 }
}

// How many words at the start of `typed` are a short form of a person's name, or else 0.
fn Name.shortened_words(self, text: Str, typed: [Word], opponents: [Text]) -> Size {
  count = @words_without_middle(text, typed)
  is_taken = count > 0 and opponents.any(name => {
    other = Name(name)
    other.parts.size == count and other.words_from(0, text, typed) == count
  })

  max(@words_with_initial(text, typed), if is_taken { 0 } else { count })
}

// How many words at the start of `typed` are the name's first word, any of its middle words in
// order, and its last word, or else 0.
fn Name.words_without_middle(self, text: Str, typed: [Word]) -> Size {
  if @parts.size < 3 or shared_words(typed, @parts) == 0 { return 0 }
  if not (typed[0].identifies(@parts) or typed[0].is_capitalized(text)) { return 0 }

  var count: Size = 0, next: Size = 1
  for at in 1..min(typed.size, @parts.size) {
    skipped = @parts[next..].find_where(part => part.key == typed[at].key) else break
    has_own_gap =
      skipped == 0 and stands_for(gap_before(text, typed, at), gap_before(@text, @parts, next))
    if not (runs_on(text, typed, at) or has_own_gap) { break }
    if typed[at].key == @parts[@parts.size - 1].key { count = at + 1 }
    next += skipped + 1
  }

  count
}

// How many words at the start of `typed` are the name's first initial and its surname, or else 0.
fn Name.words_with_initial(self, text: Str, typed: [Word]) -> Size {
  if @parts.is_empty() or not starts_with_initial(text, typed) { return 0 }
  if typed[0].key != unicode.first_graphemes(@parts[0].key, 1) { return 0 }

  // A surname can start earlier than `surname` can tell, as in "Faf Du Plessis".
  least = words(surname(@text)).size
  for from in 1..@parts.size {
    count = @parts.size - from
    if count >= least and @words_from(from, text, typed[1..]) == count { return count + 1 }
  }

  0
}

// Whether the first word is one capital, with at most a full stop between it and another word.
fn starts_with_initial(text: Str, typed: [Word]) -> Bool {
  typed.size > 1
    and typed[0].is_capitalized(text)
    and unicode.grapheme_count(typed[0].key) == 1
    and unicode.trim(gap_before(text, typed, 1)) is "" | "."
}

// Whether any name could go on to the word at `next`, as in "ul-Haq" or "M.S. Dhoni", but not in
// "Ann. Eady".
fn runs_on(text: Str, typed: [Word], next: Size) -> Bool {
  gap = gap_before(text, typed, next)
  joins_words(gap)
    or unicode.trim(gap).is_empty()
    or (unicode.trim(gap) == "." and typed[next - 1].key.char_count() == 1)
}

fn joins_words(gap: Str) -> Bool { gap is "-" | "'" | "’" }

fn Word.is_capitalized(self, text: Str) -> Bool {
  text.decode_char(@start) is some((first, _)) and unicode.is_upper(first)
}
