test "a word is completed to the end of a name" {
  expect complete("four, duc", players) == Completions { start: 6, choices: ["Duckett"] }
  expect complete("be", players).choices == ["Ben Duckett", "Ben Stokes"]
  expect complete("st", players).choices == ["Starc", "Stokes", "Steve O'Keefe"]
  expect complete("é nú", players) == Completions { start: 3, choices: ["Núñez"] }
  expect complete("xyz", players).choices.is_empty()
  expect complete("four ", players[3..5]).choices == ["Stokes", "de Kock"]
}

test "choices that carry on a name come first, and the rest keep their order" {
  expect complete("BEN st", players)
    == Completions { start: 4, choices: ["Stokes", "Starc", "Steve O'Keefe"] }
  expect complete("Ben ", players[..4]).choices == ["Duckett", "Stokes", "Starc", "Mitchell"]
  expect complete("o’k", players) == Completions { start: 0, choices: ["O'Keefe", "o’Kock"] }
  expect complete("steve,o'kee", players) == Completions { start: 6, choices: ["O'Keefe"] }
  for before in ["Ben, ", "Ben. ", "Ben's ", "Ben and ", "Duckett ", "Reuben "] {
    expect complete("{before}st", players).choices == complete("st", players).choices
  }
}

test "wherever a name is broken off after its first word, Tab gives a real player" {
  name = each(lookalikes)
  first_space = name.find(' ') else panic("it has two words")
  for cut in first_space + 1..=name.size {
    begun = name.slice(0, cut) else continue
    for typed in [begun, unicode.upper(begun), unicode.lower(begun)] {
      for order in [lookalikes, lookalikes.reversed()] {
        text = "dot, {typed}"
        offer = complete(text, order)
        given = text[5..offer.start] + (offer.choices.first() else panic("nothing for {text}"))
        expect (given, order.any(player => unicode.lower(player) == unicode.lower(given)))
          == (given, true)
      }
    }
  }
}

test "wherever a word of a name is broken off, Tab gives all of it as the sheet has it" {
  name = each(lookalikes + ["Inzamam-ul-Haq", "D’Arcy Short", "M.S. Dhoni"])
  word = each(name.words().list())
  for cut in 1..=word.trim_suffix(".").size {
    begun = word.slice(0, cut) else continue
    for typed in [
      unicode.upper(begun),
      unicode.lower(begun).replace("’", "'"),
      begun.replace("'", "’"),
    ] {
      for before in ["", "dot, ", "dot-", "'"] {
        text = "{before}{typed}"
        offer = complete(text, [name])
        given = offer.choices.map(choice => text[..offer.start] + choice)
        expect (text, given.any(result => result.starts_with("{before}{word}"))) == (text, true)
        expect Set.of(given.map(result => unicode.lower(result))).size == given.size
      }
    }
  }
}
