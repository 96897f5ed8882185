fn named(text: Str, wanted: Text) -> List<Text> {
  mentions(text, [wanted], players).map(span => copy text[span.start..span.end])
}

test "a mention is a whole word in any case" {
  expect named("duckett's drive. Ben Duckett!", "Ben Duckett") == ["duckett", "Ben", "Duckett"]
  expect named("Ducketts bend the rules", "Ben Duckett").is_empty()
  expect named("a fine shot", "A Smith").is_empty()
  expect named("Nu\u{301}n\u{303}ez drives", "José Núñez").size == 1
}

test "someone else's full name isn't a mention" {
  expect named("Ben Stokes applauds", "Ben Duckett").is_empty()
  expect named("Mitchell Starc beats Mitchell", "Daryl Mitchell") == ["Mitchell"]
}

test "punctuation between two words keeps them from being someone else's name" {
  wanted = each(players)
  word = each(wanted.words().filter(part => part.size > 1))
  for other in players.flat_map(player => player.words().list()) {
    for mark in [", ", ". ", "! ", "? ", ": ", " - ", "—", " ("] {
      for (text, at) in [
        ("{word}{mark}{other}", 0),
        ("{other}{mark}{word}", other.size + mark.size),
      ] {
        expect (
          text,
          mentions(text, [wanted], players)
            .any(span => span.start >= at and span.end == at + word.size),
        ) == (text, true)
      }
    }
  }
}

test "only a letter, a number or an accent on it keeps a name from being found" {
  run_as_written()
  block = each(0x0, 0x2000, 0x3000, 0xf000, 0x1f000, 0xe0000)
  for code in block..block + 0x1000 {
    char = Char.of(u32(code)) else panic("these blocks have no surrogates")
    kind = unicode.category(char).label
    if kind[0] is 'L' | 'N' { continue }
    is_accent = kind[0] == 'M' and not unicode.is_default_ignorable(char)
    text = "⚡{char}Duckett{if is_accent { "" } else { "{char}" }}"
    expect (code, named(text, "Ben Duckett")) == (code, ["Duckett"])
  }
}
