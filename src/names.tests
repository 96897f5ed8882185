const players: List<Text> = [
  "Mitchell Starc", "Daryl Mitchell", "Ben Duckett", "Ben Stokes", "Quinton de Kock", "A Smith",
  "Steve O'Keefe", "José Núñez",
]

// These share words and first letters, so that a wrong choice is always near.
const lookalikes: List<Text> = players + [
  "Rassie van der Dussen",
  "Logan van Beek",
  "Mary Jane Smith",
  "Sarah Jane Stone",
  "Nat Sciver-Brunt",
]

test "any text can be searched for any name" (text: Text, name: Text) {
  _ = leading(text, [name])
  _ = bytes_at_start(text, [name])
  _ = complete(text, [name])
  for span in mentions("{text} Joe {name}", ["Joe {name}"], [text]) { expect span.start < span.end }
}
