// The names that Tab offers.
part of names

// Each of `choices` would replace the text from `start` to the cursor.
pub data Completions { start: Size, choices: List<Text> }

// `rest` is a name from the word that's being typed. `joined` is any of it that comes before that
// with no space, such as the "O'" of "O'Rourke". Together they replace the text from `start`.
data Ending { start: Size, joined: Text = "", rest: Text }

// Completes the word before the cursor to the end of a name, so "cra" gives "Crawley" and "za"
// gives "Zak Crawley". Between words it offers surnames. Choices that carry on a name come first,
// and otherwise they keep the order of `players`.
pub fn complete(before_cursor: Str, players: [Text]) -> Completions {
  (head, typed) = unicode.split_suffix_where(before_cursor, is_word_char)
  key = unicode.name_key(typed)
  var endings = continuations(head, key, players)
  for name in players {
    if typed.is_empty() {
      endings.push(Ending { start: head.size, rest: surname(name) })
      continue
    }

    for word in reverse words(name) {
      if word.key.starts_with(key) {
        endings.push(Ending { start: head.size, rest: name[word.start..] })
      }
    }
  }

  start = endings.map(ending => ending.start).min() else head.size
  var choices = List<Text>(), seen = Set<Text>()
  for ending in endings {
    if seen.add(ending.rest) {
      choices.push("{head[start..ending.start]}{ending.joined}{ending.rest}")
    }
  }

  Completions { start, choices }
}

// The rest of each name that `head` breaks off, if its next word starts with `key`. Those that
// match more words come first, so that "Sarah Jane S" is Sarah Jane Stone before it's Mary Jane
// Smith.
fn continuations(head: Str, key: Str, players: [Text]) -> List<Ending> {
  backward = words(head).reversed()
  last = backward.first() else return []
  var found = List<(Size, Ending)>()
  for name in players {
    parts = words(name)
    for next in 1..parts.size {
      matched = shared_words(backward, parts[..next].reversed())
      if matched > 0
          and parts[next].key.starts_with(key)
          and stands_for(head[last.end..], gap_before(name, parts, next)) {
        cut = parts[next].start
        var ending = Ending { start: head.size, rest: name[cut..] }
        for back, word in backward[..matched] {
          gap = head[word.end..ending.start]
          if unicode.trim(gap) != gap or not stands_for(gap, gap_before(name, parts, next - back)) {
            break
          }

          (ending.start, ending.joined) = (word.start, name[parts[next - back - 1].start..cut])
        }

        found.push((matched, ending))
      }
    }
  }

  found.sorted_by(((matched, _)) => -matched).map(((_, ending)) => ending)
}
