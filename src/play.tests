import ./editor

test "a wicket's mark takes the place of the one for two overs in a row, but not for a share" {
  balls = "Bowler: Starc|{"dot|".repeat(6)}Bowler: Starc|Run out Pope"
  misnamed = "Ollie Pope isn't batting, so the striker is given out"
  (limit, share) =
    each([("", ""), ("Overs: 5|", ". Mitchell Starc has already had a bowler's share of 1 over")])
  desk = editor.with_sheets(limit + balls)
  written = desk.written()
  expect desk.last_remarks() == ["Ben Duckett run out 0 (1)"]
  expect written.warnings(written.paragraphs.size - 1) == [misnamed + share]
}

test "six dots aren't a maiden after another bowler's wide" {
  desk = editor.with_sheets("Bowler: Starc|wide|Bowler: Smith finishes the over{"|dot".repeat(6)}")
  expect desk.card().last_items(2) == ["Mitchell Starc 0.0 0 1 0", "Steve Smith 1.0 0 0 0"]
  expect desk.marked().is_empty()
}
