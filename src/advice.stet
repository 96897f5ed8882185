// The line under a delivery, about words that look like a part of its outcome but weren't counted.
// It's worked out as the paragraph is drawn, and package.stet keeps it from all but the screen.
part of outcome

// What a phrase in the prose says of the ball.
type Remark = call(Call) | total(Runs) | out

// `stated` is what was read from `text`.
pub fn advice(text: Str, stated: Outcome) -> Text? {
  if stated.uncounted is some(count) {
    return "\"{count}\" wasn't counted. To count it, write \"{count}!\""
  }

  for start in starts_after_punctuation(text, stated.end) {
    remark = remark_at(text, start) else continue
    if ends_alone(text, start, remark.end) and not is_true_of(remark.value, stated.ball) {
      words = text[start..remark.end]
      return "\"{words}\" wasn't counted. Use a form like {forms_that_count(remark.value)}"
    }
  }

  none
}

table forms_that_count(remark: Remark) -> Str {
  :call(:wide) => `"Wide, stumped" or "4 wides"`
  :call(_)     => `"Bowled, no ball" or "No ball, single"`
  :total(_)    => `"2 leg byes" or "1 run out"`
  :out         => `"Single, run out"`
}

// Where each word from `from` on starts, if it has punctuation before it. The marks within
// "not-out", "2.30" and "4/1" don't count.
fn starts_after_punctuation(text: Str, from: Size) -> List<Size> {
  var starts = List<Size>(), last_end: Size = 0
  for word in names.word_spans(text) {
    if word.start >= from
        and text[last_end..word.start].chars.any(char => unicode.is_punctuation_or_symbol(char))
        and not continues_word(text[last_end..], is_number: text[last_end - 1].is_digit()) {
      starts.push(word.start)
    }

    last_end = word.end
  }

  starts
}

fn remark_at(text: Str, at: Size) -> Found<Remark>? {
  if counted_call(text, at) is some(counted) {
    return Found { value: :call(counted.ball.call), end: counted.end }
  }

  if one_of(text, at, calls) is some(call) {
    return Found { value: :call(call.value), end: call.end }
  }

  if phrase(text, at, "single") is some(end) { return Found { value: :total(1), end } }
  if number(text, at) is some(count) {
    return Found { value: :total(count.value), end: unit_end(text, count.end) else count.end }
  }

  Found { value: :out, end: try (phrase(text, at, "out") else phrase(text, at, "run out")) }
}

// In "Short, wide, and cut away", "wide" only describes the ball. But "2 wide" is "2 wides".
fn ends_alone(text: Str, start: Size, end: Size) -> Bool {
  next = skip_spaces(text, end)
  is_closed(text, end)
    and not is_question(text, next)
    and not (text.get(next) == ','
      and text[start..end].lower_ascii().ends_with("wide")
      and text[start] is not '2'..='9')
}

fn is_true_of(remark: Remark, ball: Delivery) -> Bool {
  match remark {
    :call(call) => ball.call == call
    :total(total) => ball.team_runs() == total
    :out => ball.wicket is not none
  }
}
