// Finds the words in prose that name a player, for a flag to mark.
part of names

// Returns each word of `text` that's part of a name in `wanted`. A word doesn't count where it's
// part of the full name of someone else in `everyone`, so "Ben Stokes" doesn't name Ben Duckett.
pub fn mentions(text: Str, wanted: [Text], everyone: [Text]) -> List<Span> {
  claim every span in result {
    any name in wanted { is_word_of(name, text, span) }
  }

  claim every name in wanted {
    every span: Span {
      if is_mention(name, text, span, everyone) { result.has(span) }
    }
  }

  typed = words(text)
  parts = wanted.flat_map(name => {
    whole = words(name)
    whole.filter(word => word.identifies(whole))
  })

  prove every name in wanted {
    every word in typed {
      if is_part_of(name, word) { parts.any(part => part.key == word.key) }
    }
  }

  var others = List<Name>()
  for name in everyone {
    invariant every other in others {
      other.parts == words(other.text)
        and other.parts.size > 1
        and everyone.has(other.text)
        and not wanted.has(other.text)
    }

    whole = words(name)
    if whole.size > 1 and not wanted.has(name) { others.push(Name { text: name, parts: whole }) }
  }

  var spans = List<Span>(), at: Size = 0
  while at < typed.size {
    invariant every span in spans {
      any name in wanted { is_word_of(name, text, span) }
    }

    invariant every name in wanted {
      every index in 0..min(at, typed.size) {
        if is_part_of(name, typed[index]) and not is_in_another(name, text, index, everyone) {
          spans.has(Span { start: typed[index].start, end: typed[index].end })
        }
      }
    }

    if others.first_where(name => name.is_written_in_full(text, typed[at..])) is some(other) {
      prove every name in wanted {
        every index in at..at + other.parts.size { is_in_another(name, text, index, everyone) }
      }

      at += other.parts.size
      continue
    }

    word = typed[at]
    if parts.any(part => part.key == word.key) {
      spans.push(Span { start: word.start, end: word.end })
    }

    at += 1
  }

  spans
}

// Whether `typed`, which are words of `text`, start with the whole name.
fn Name.is_written_in_full(self, text: Str, typed: [Word]) -> Bool {
  if shared_words(typed, @parts) < @parts.size { return false }
  for next in 1..@parts.size {
    if not stands_for(gap_before(text, typed, next), gap_before(@text, @parts, next)) {
      return false
    }
  }

  true
}

// Whether `span` is a word of `text` that's also a word of `name`, and more than an initial.
pub spec fn is_word_of(name: Str, text: Str, span: Span) -> Bool {
  opaque

  any word in words(text) {
    word.start == span.start and word.end == span.end and is_part_of(name, word)
  }
}

// The same, for a word that isn't within the full name of someone else in `everyone`.
pub spec fn is_mention(name: Str, text: Str, span: Span, everyone: [Text]) -> Bool {
  opaque

  any index, word in words(text) {
    word.start == span.start
      and word.end == span.end
      and is_part_of(name, word)
      and not is_in_another(name, text, index, everyone)
  }
}

spec fn is_part_of(name: Str, word: Word) -> Bool {
  any part in words(name) { part.key == word.key and part.identifies(words(name)) }
}

spec fn is_in_another(name: Str, text: Str, index: Int, everyone: [Text]) -> Bool {
  typed = words(text)
  any other in everyone {
    other != name and words(other).size > 1 and any from in 0..typed.size {
      from <= index < from + words(other).size
        and Name { text: other, parts: words(other) }.is_written_in_full(text, typed[from..])
    }
  }
}
