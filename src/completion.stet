// The names that Tab offers.
part of names

// Each of `choices` would replace the text from `start` to the cursor.
pub data Completions { start: Size, choices: List<Text> }

// `rest` is a name from the word that's being typed. `joined` is any of it that comes before that
// with no space, such as the "O'" of "O'Rourke". Together they replace the text from `start`.
data Ending { start: Size, joined: Text = "", rest: Text }

// Completes the word before the cursor to the end of a name, so "cra" gives "Crawley" and "za"
// gives "Zak Crawley". Between words it offers surnames. Choices that carry on a name come first,
// and otherwise they keep the order of `players`.
pub fn complete(before_cursor: Str, players: [Text]) -> Completions {
  (head, typed) = unicode.split_suffix_where(before_cursor, is_word_char)
  key = unicode.name_key(typed)
  var endings = continuations(head, key, players)
  for name in players {
    if typed.is_empty() {
      endings.push(Ending { start: head.size, rest: surname(name) })
      continue
    }

    for word in reverse words(name) {
      if word.key.starts_with(key) {
        endings.push(Ending { start: head.size, rest: name[word.start..] })
      }
    }
  }

  start = endings.map(ending => ending.start).min() else head.size
  var choices = List<Text>(), seen = Set<Text>()
  for ending in endings {
    if seen.add(ending.rest) {
      choices.push("{head[start..ending.start]}{ending.joined}{ending.rest}")
    }
  }

  Completions { start, choices }
}

// `matched` words of a name had been typed before its `ending`.
data Continuation { matched: Size, ending: Ending }

// The rest of each name that `head` breaks off, if its next word starts with `key`. Those that
// match more words come first, so that "Sarah Jane S" is Sarah Jane Stone before it's Mary Jane
// Smith.
fn continuations(head: Str, key: Str, players: [Text]) -> List<Ending> {
  typed = words(head)
  if typed.is_empty() { return [] }
  var found = List<Continuation>()
  for player in players {
    name = Name(player)
    for next in 1..name.parts.size {
      if not name.parts[next].key.starts_with(key) { continue }
      matched = name.words_before(next, head, typed)
      if matched == 0 { continue }
      ending = name.respelled_ending(next, head, typed.last_items(matched))
      found.push(Continuation { matched, ending })
    }
  }

  found.sorted_by(each => -each.matched).map(each => each.ending)
}

// How many words at the end of `head` are those before the name's part `next`. That's 0 if
// punctuation has broken the name off since.
fn Name.words_before(self, next: Size, head: Str, typed: [Word]) -> Size {
  count = shared_words(typed.last_items(next).reversed(), @parts[..next].reversed())
  gap = head[typed[typed.size - 1].end..]
  if count > 0 and stands_for(gap, gap_before(@text, @parts, next)) { count } else { 0 }
}

// The name from its part `next`. That takes in, as the sheet spells them, any of the `matched`
// words of `head` that are joined to it with no space.
fn Name.respelled_ending(self, next: Size, head: Str, matched: [Word]) -> Ending {
  var start = head.size, from = next
  for word in reverse matched {
    gap = head[word.end..start]
    if unicode.trim(gap) != gap or not stands_for(gap, gap_before(@text, @parts, from)) { break }
    (start, from) = (word.start, from - 1)
  }

  cut = @parts[next].start
  Ending { start, joined: @text[@parts[from].start..cut], rest: @text[cut..] }
}
