import sim
import system { FakeDisk }
import ./samples { reopened }

with Fs, Disk, FileInfo, FileControl = FakeDisk.new()

test "a flag is still there when the file is opened again" {
  flagged = Paragraph {
    text: "four, Bea drives",
    written_for: [Pair { striker: "Bea", non_striker: "Ann" }],
  }

  again = reopened(Commentary.new([Paragraph { text: "Team: Kent: Ann, Bea" }, flagged]))
  expect again.paragraphs[1] == flagged and again.flags[1] is not none
}

test "the pairs after a paragraph's first are saved apart from it" {
  line = `{"paragraphs":[{"text":"Note: Tea","written_for":{"striker":"Ann","non_striker":"Bea"},`
    + `"reworded_for":[{"striker":"Cat","non_striker":"Bea"}]},{"text":"Team: Kent: Ann, Bea"}]}`
  io.save("match", line)
  var (file, written) = open("match")
  expect written.paragraphs[0].written_for.map(each => each.striker) == ["Ann", "Cat"]

  io.remove("match")
  file.save(written)
  expect io.read_text("match") == "{line}\n"
}

test "any paragraphs read back the same" (paragraphs: List<Paragraph>) {
  written = Commentary.new(paragraphs)
  expect reopened(written).paragraphs == written.paragraphs
}

test "an empty file is an empty commentary, and any other file is refused" {
  io.save("empty", "")
  expect open("empty").1.paragraphs.is_empty()
  io.save("other", each("shopping list", "\{}", `{"paragraphs":[],"newer":1}`))
  expect open("other") fails json.Error { .. }
}

test "one editor doesn't save over another's work unless it's told to" {
  var (first, _) = open("match")
  var (second, _) = open("match")
  first.save(samples.written("four"))
  expect second.save(samples.written("six")) fails Changed {}
  first.save(samples.written("four!"))
  second.save(samples.written("six"), overwrites: true)
  expect open("match").1.paragraphs[0].text == "six"
}

test "a failing disk leaves one whole version, and the next save goes through" {
  var (file, _) = open("match")
  file.save(samples.written("dot"))
  simulate(() => {
    for text in ["single", "two"] {
      file.save(samples.written(text)) catch io.Error(_) {}
    }
  })

  expect open("match").1.paragraphs[0].text is "dot" | "single" | "two"
  file.save(samples.written("three"))
  expect open("match").1.paragraphs[0].text == "three"
}
