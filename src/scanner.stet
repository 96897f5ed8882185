// Finds words, numbers and punctuation at a place in a paragraph, for outcomes and instructions
// alike. Positions are byte offsets.
import unicode
import ./delivery { Runs }

pub data Found<T> { value: T, end: Size }

pub const number_words = [
  "zero", "one", "two", "three", "four", "five", "six", "seven", "eight", "nine",
]

// Reads a number up to nine, as a digit or a word.
pub fn number(text: Str, at: Size) -> Found<Runs>? {
  for value, word in number_words {
    if (phrase(text, at, word) else phrase(text, at, "{value}")) is some(end) {
      return Found { value: Runs(value), end }
    }
  }

  none
}

// Returns the value of the first of `choices` whose words come next.
pub fn one_of<T: Plain>(text: Str, at: Size, choices: [(Str, T)]) -> Found<T>? {
  for (words, value) in choices {
    if phrase(text, at, words) is some(end) { return Found { value, end } }
  }

  none
}

// Returns where `words` end, if they come next in any case, with spaces or a hyphen between them.
pub fn phrase(text: Str, at: Size, words: Str) -> Size? {
  var end = skip_spaces(text, at)
  for letter in words.bytes {
    next = try text.get(end)
    if letter == ' ' and next is ' ' | '-' {
      end = skip_spaces(text, end + 1)
    } else if next.lower_ascii() == letter {
      end += 1
    } else {
      return none
    }
  }

  if continues_word(text[end..], is_number: words[0].is_digit()) { none } else { end }
}

// "Fourth", "four-day", "one's", "1,000" and "2.30" don't start with outcomes.
pub fn continues_word(rest: Str, is_number: Bool) -> Bool {
  (next, size) = rest.decode_char(0) else return false
  if unicode.is_letter(next) or next.is_digit() { return true }
  (second, _) = rest.decode_char(size) else return false
  match next {
    '-' | '\'' | '’' => unicode.is_letter(second) or second.is_digit()
    '.' | ',' | ':' | '/' => is_number and second.is_digit()
    else => false
  }
}

pub fn skip_spaces(text: Str, at: Size) -> Size { text.skip(at, " ") }

// Skips what may come between two parts of an outcome, as in "no ball, four" or "wide and stumped".
pub fn skip_link(text: Str, at: Size) -> Size {
  if at == 0 { return skip_spaces(text, 0) }
  (marks, _) = unicode.split_prefix_where(text[at..], char => {
    char is ' ' | ',' | '!' | '.' | ':' | ';' | '+' | '-' | '–' | '—' | '…'
  })

  end = at + marks.size
  phrase(text, end, "and") else phrase(text, end, "plus") else end
}

// A part that follows only spaces or a plus sign belongs to the outcome. After other punctuation it
// may be the start of the prose, as in "No ball, two men were behind square", so it has to be
// closed unless it's unmistakable.
pub fn is_joined(text: Str, at: Size) -> Bool { text[at..skip_link(text, at)].trim() is "" | "+" }

// Whether punctuation or the paragraph's end comes next.
pub fn is_closed(text: Str, at: Size) -> Bool {
  (next, _) = text.decode_char(skip_spaces(text, at)) else return true
  unicode.is_punctuation_or_symbol(next)
}

// Any part but the first is prose if it's a question, as in "Single, run out? No, he's home".
pub fn is_question(text: Str, at: Size) -> Bool { text.get(at) == '?' }

pub fn is_capital(text: Str, at: Size) -> Bool {
  text.decode_char(at) is some((char, _)) and unicode.is_upper(char)
}
