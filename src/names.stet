// Divides names and prose into words that can be compared. Each part puts those to one use.
import unicode

part lookup, mentions, completion

// `key` ignores case. `start` and `end` are byte offsets.
data Word { key: Text, start: Size, end: Size }

data Name { text: Str, parts: List<Word> }

fn Name.new(text: Str) -> Name { Name { text, parts: words(text) } }

pub data Span { start: Size, end: Size }

fn starts_word(char: Char) -> Bool { unicode.is_letter(char) or char.is_digit() }

// An accent may be a character of its own. The invisible mark that ends many an emoji isn't one.
fn is_word_char(char: Char) -> Bool {
  starts_word(char)
    or (unicode.category(char) is :nonspacing_mark and not unicode.is_default_ignorable(char))
}

// Hyphens and apostrophes divide words, so that "Root's" names Root.
fn words(text: Str) -> List<Word> {
  var found = List<Word>(), rest = text
  loop {
    (_, from_word) = unicode.split_prefix_where(rest, char => not starts_word(char))
    (word, after) = unicode.split_prefix_where(from_word, is_word_char)
    if word.is_empty() { return found }
    found.push(Word {
      key: unicode.name_key(word),
      start: text.size - from_word.size,
      end: text.size - after.size,
    })

    rest = after
  }
}

pub fn word_spans(text: Str) -> List<Span> {
  words(text).map(word => Span { start: word.start, end: word.end })
}

// An initial isn't enough if the name has more to it, or every "a" would name A Smith.
fn Word.identifies(self, name: [Word]) -> Bool {
  @key.char_count() > 1 or name.all(part => part.key.char_count() == 1)
}

// How many words at the start of the two lists are the same.
fn shared_words(first: [Word], second: [Word]) -> Size {
  var count: Size = 0
  while count < first.size and count < second.size and first[count].key == second[count].key {
    count += 1
  }

  count
}

fn gap_before(text: Str, parts: [Word], index: Size) -> Str {
  text[parts[index - 1].end..parts[index].start]
}

// Whether what was typed between two words will do for what a name has there. "Ben, St" is no name.
fn stands_for(typed: Str, gap: Str) -> Bool {
  unicode.trim(typed).is_empty() or typed.replace("’", "'") == gap.replace("’", "'")
}

// The last word, with any particles before it, as in "van der Dussen".
pub fn surname(name: Str) -> Text {
  parts = name.words().list()
  var from = max(parts.size - 1, 0)
  while from > 1 and parts[from - 1].chars.first() is some(first) and unicode.is_lower(first) {
    from -= 1
  }

  parts[from..].join(" ")
}
