// Corrections that are made before the batters are on a team sheet.
import system { FakeDisk }
import ./app { App }
import ./commentary { Commentary }
import ./editor { Desk, sheets }
import ./export
import ./file

with Fs, Disk, FileInfo, FileControl = FakeDisk.new()

const crawley_flag = "Written with Zak Crawley on strike, but Ben Duckett faced it"

fn reopened(written: Commentary) -> Commentary {
  var (saved, _) = file.open("match")
  saved.save(written)
  file.open("match").1
}

test "a correction is flagged once the sheets give the batter's name" {
  var desk = editor.typed("two|Four! Crawley drives")
  desk.change("two", "three")
  if each(false, true) { desk = editor.with_match(reopened(desk.written().value)) }
  desk.write(sheets)
  expect desk.marked() == ["0.2 Four! Crawley drives"]
  expect desk.screen().contains("Written with Zak Crawley on strike")
  expect export.text(desk.written()).contains("\nFour! Crawley drives\n[Check: {crawley_flag}]")
}

test "late sheets flag nothing if there was no correction, or it was taken back" {
  var desk = editor.typed("two|Four! Crawley drives{each("", ", and Duckett claps")}")
  if each(false, true) {
    desk.change("two", "three")
    desk.change("three", "two")
  }

  desk.write(sheets)
  expect desk.marked().is_empty()
}

test "a correction is flagged once a short sheet gains the name, until it's accepted" {
  short = "Team: England: Zak Crawley, Ben Duckett"
  var desk = editor.typed("{short}|bowled|two|Four! Pope drives")
  desk.change("two", "three")
  desk.change(short, "{short}, Ollie Pope")
  expect desk.written().warnings(3)
    == ["Written with Ollie Pope on strike, but Ben Duckett faced it"]

  _ = desk.press("\x0e\x0b")
  expect desk.marked().is_empty() and reopened(desk.written().value).check_count() == 0
}
