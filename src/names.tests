const players: List<Text> = [
  "Mitchell Starc", "Daryl Mitchell", "Ben Duckett", "Ben Stokes", "Quinton de Kock", "A Smith",
  "Steve O'Keefe", "José Núñez",
]

fn named(text: Str, wanted: Text) -> List<Text> {
  mentions(text, [wanted], players).map(span => copy text[span.start..span.end])
}

test "a player is found by any part of their name" {
  expect leading(" starc, from the Pavilion End", players) == :found(0)
  expect leading("Mitchell Starc Root", players) == :found(0)
  expect leading("de Kock", players) == :found(4) and leading("o’keefe", players) == :found(6)
  expect leading("NÚÑEZ", players) == :found(7)
  expect leading("India", ["India A", "India"]) == :found(1)
    and leading("b", ["A", "B"]) == :found(1)
}

test "a name that fits two players or none finds nobody" {
  expect leading("Ben", players) == :ambiguous and leading("Mitchell", players) == :ambiguous
  for text in ["", "Star", "a beauty", "Quinton Jones", "then Starc"] {
    expect leading(text, players) == :missing
  }
}

test "a mention is a whole word in any case" {
  expect named("duckett's drive. Ben Duckett!", "Ben Duckett") == ["duckett", "Ben", "Duckett"]
  expect named("Ducketts bend the rules", "Ben Duckett").is_empty()
  expect named("a fine shot", "A Smith").is_empty()
  expect named("Nu\u{301}n\u{303}ez drives", "José Núñez").size == 1
}

test "someone else's full name isn't a mention" {
  expect named("Ben Stokes applauds", "Ben Duckett").is_empty()
  expect named("Mitchell Starc beats Mitchell", "Daryl Mitchell") == ["Mitchell"]
}

test "punctuation between two words keeps them from being someone else's name" {
  wanted = each(players)
  word = each(wanted.words().filter(part => part.size > 1))
  for other in players.flat_map(player => player.words().list()) {
    for mark in [", ", ". ", "! ", "? ", ": ", " - ", "—", " ("] {
      for (text, at) in [
        ("{word}{mark}{other}", 0),
        ("{other}{mark}{word}", other.size + mark.size),
      ] {
        expect (
          text,
          mentions(text, [wanted], players)
            .any(span => span.start >= at and span.end == at + word.size),
        ) == (text, true)
      }
    }
  }
}

test "a word is completed to the end of a name" {
  expect complete("four, duc", players) == Completions { start: 6, choices: ["Duckett"] }
  expect complete("be", players).choices == ["Ben Duckett", "Ben Stokes"]
  expect complete("st", players).choices == ["Starc", "Stokes", "Steve O'Keefe"]
  expect complete("é nú", players) == Completions { start: 3, choices: ["Núñez"] }
  expect complete("xyz", players).choices.is_empty()
  expect complete("four ", players[3..5]).choices == ["Stokes", "de Kock"]
}

test "choices that carry on a name come first, and the rest keep their order" {
  expect complete("BEN st", players)
    == Completions { start: 4, choices: ["Stokes", "Starc", "Steve O'Keefe"] }
  expect complete("Ben ", players[..4]).choices == ["Duckett", "Stokes", "Starc", "Mitchell"]
  expect complete("o’k", players) == Completions { start: 0, choices: ["O'Keefe", "o’Kock"] }
  expect complete("steve,o'kee", players) == Completions { start: 6, choices: ["O'Keefe"] }
  for before in ["Ben, ", "Ben. ", "Ben's ", "Ben and ", "Duckett ", "Reuben "] {
    expect complete("{before}st", players).choices == complete("st", players).choices
  }
}

// These share words and first letters, so that a wrong choice is always near.
const lookalikes: List<Text> = players + [
  "Rassie van der Dussen",
  "Logan van Beek",
  "Mary Jane Smith",
  "Sarah Jane Stone",
  "Nat Sciver-Brunt",
]

test "wherever a name is broken off after its first word, Tab gives a real player" {
  name = each(lookalikes)
  first_space = name.find(' ') else panic("it has two words")
  for cut in first_space + 1..=name.size {
    begun = name.slice(0, cut) else continue
    for typed in [begun, unicode.upper(begun), unicode.lower(begun)] {
      for order in [lookalikes, lookalikes.reversed()] {
        text = "dot, {typed}"
        offer = complete(text, order)
        given = text[5..offer.start] + (offer.choices.first() else panic("nothing for {text}"))
        expect (given, order.any(player => unicode.lower(player) == unicode.lower(given)))
          == (given, true)
      }
    }
  }
}

test "wherever a word of a name is broken off, Tab gives all of it as the sheet has it" {
  name = each(lookalikes + ["Inzamam-ul-Haq", "D’Arcy Short", "M.S. Dhoni"])
  word = each(name.words().list())
  for cut in 1..=word.trim_suffix(".").size {
    begun = word.slice(0, cut) else continue
    for typed in [
      unicode.upper(begun),
      unicode.lower(begun).replace("’", "'"),
      begun.replace("'", "’"),
    ] {
      for before in ["", "dot, ", "dot-", "'"] {
        text = "{before}{typed}"
        offer = complete(text, [name])
        given = offer.choices.map(choice => text[..offer.start] + choice)
        expect (text, given.any(result => result.starts_with("{before}{word}"))) == (text, true)
        expect Set.of(given.map(result => unicode.lower(result))).size == given.size
      }
    }
  }
}

test "any text can be searched for any name" (text: Text, name: Text) {
  _ = leading(text, [name])
  _ = size_at_start(text, [name])
  _ = complete(text, [name])
  for span in mentions("{text} Joe {name}", ["Joe {name}"], [text]) { expect span.start < span.end }
}

test "only a letter, a number or an accent on it keeps a name from being found" {
  run_as_written()
  block = each(0x0, 0x2000, 0x3000, 0xf000, 0x1f000, 0xe0000)
  for code in block..block + 0x1000 {
    char = Char.of(u32(code)) else panic("these blocks have no surrogates")
    kind = unicode.category(char).label
    if kind[0] is 'L' | 'N' { continue }
    is_accent = kind[0] == 'M' and not unicode.is_default_ignorable(char)
    text = "⚡{char}Duckett{if is_accent { "" } else { "{char}" }}"
    expect (code, named(text, "Ben Duckett")) == (code, ["Duckett"])
  }
}

test "what follows punctuation has no bearing on whom the words before it name" {
  for word in each(lookalikes).words() {
    for next in lookalikes.flat_map(player => player.words().list()) {
      for mark in [", ", ",", ". ", ".", "! ", "? ", ": ", " - ", "—", " ("] {
        // An initial may have a full stop.
        if word.size == 1 and mark[0] == '.' { continue }
        text = "{word}{mark}{next}"
        expect (text, leading(text, lookalikes), size_at_start(text, lookalikes))
          == (text, leading(word, lookalikes), size_at_start(word, lookalikes))
      }
    }
  }
}

test "no surname or full name of several words is taken for an opponent's" {
  name = each(lookalikes)
  opponents = lookalikes.filter(other => other != name)
  for written in [name, surname(name)] {
    if not written.contains(" ") { continue }
    text = "{written} hits the stumps"
    expect (text, leading(text, opponents, [name])) == (text, Lookup.missing)
    expect (text, leading(text, [name], opponents)) == (text, Lookup.found(0))
  }
}

test "a name is whole however its initials and hyphens are written" {
  sheet: List<Text> = ["M S Dhoni", "A. B. de Villiers", "Inzamam ul Haq", "Sam St. John"]
  (text, player) = each([
    ("M.S. Dhoni", 0),
    ("A.B. de Villiers", 1),
    ("A B de Villiers", 1),
    ("Inzamam-ul-Haq", 2),
    ("Inzamam\u{a0}ul Haq", 2),
    ("St. John", 3),
    ("Sam  St John", 3),
  ])
  expect leading(text, sheet) == :found(player) and size_at_start(text, sheet) == text.size
}

// Each is a first name and a surname. They share initials, surnames and parts of surnames.
const namesakes = [
  ("Sam", "Brunt"),
  ("Sue", "Sciver-Brunt"),
  ("Nat", "Sciver-Brunt"),
  ("Sal Jane", "Brunt"),
  ("Sid", "O'Keefe"),
  ("Oliver", "Keefe"),
  ("SJ", "de Kock"),
  ("Émile", "de Kock"),
  ("Ed", "de Kock"),
]

test "a capital and a surname name just the players who have that initial and that surname" {
  sheet = [each(namesakes), each(namesakes)]
  if sheet[0] == sheet[1] { return }
  listed = sheet.map(((first, last)) => "{first} {last}")
  for (_, last) in sheet {
    for initial in ["S", "N", "J", "O", "E", "É", "E\u{301}"] {
      fits = sheet.map(((first, name)) => name == last and first.starts_with(unicode.nfc(initial)))
      expected: Lookup = match fits {
        [true, true] => :ambiguous
        [true, false] => :found(0)
        [false, true] => :found(1)
        else => :missing
      }

      // "O Keefe" also spells O'Keefe.
      if initial == "O" and last.ends_with("Keefe") { continue }
      for gap in [" ", ". ", ".", "  "] {
        for name in ["{initial}{gap}{last}", "{initial}{gap}{unicode.upper(last)}"] {
          text = "{name} At last"
          expect (text, listed, leading(text, listed)) == (text, listed, expected)
          expect size_at_start(text, listed) == if fits.has(true) { some(name.size) } else { none }
        }
      }
    }
  }
}

test "an initial has to be a capital, and only a full stop may follow it" {
  for text in ["b Duckett", "B, Duckett", "B-Duckett", "B'Duckett", "B", "B Ben", "Be Duckett"] {
    expect (text, leading(text, players)) == (text, Lookup.missing)
  }

  expect leading("O'Keefe", ["Oliver Keefe"]) == :missing
}

test "a name as the sheet has it comes before another's initial" {
  expect leading("A Smith", ["Alex Smith", "A Smith"]) == :found(1)
  expect leading("F Du Plessis", ["Faf Du Plessis"]) == :found(0)
  expect leading("M Dhoni", ["M S Dhoni"]) == :found(0)
}

test "only middle words can be left out, and two players can share what's left" {
  sheet: List<Text> = ["Ann Bea Cat Dean", "A B Short", "Mohammad Ali Khan", "Mohammad Asif Khan"]
  for text in ["Ann Cat", "Ann Cat Bea Dean", "Ann Eve Dean", "a short single"] {
    expect (text, leading(text, sheet)) == (text, Lookup.missing)
  }

  expect leading("Mohammad Khan", sheet) == :ambiguous
  expect size_at_start("Mitchell. Starc", ["Mitchell A. Starc"]) == "Mitchell".size
}
