// The line under a delivery, about words that look like a part of its outcome but weren't counted.
// It's worked out as the paragraph is drawn, and package.stet keeps it from all but the screen.
part of outcome

// `stated` is what was read from `text`.
pub fn advice(_text: Str, stated: Outcome) -> Text? {
  count = try stated.uncounted
  "\"{count}\" wasn't counted. To count it, write \"{count}!\""
}
