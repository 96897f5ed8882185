import ./editor { retype, type_text }

const sheet = "Team: Kent: Ann Abel, Bea Bell, Cat Cole, Bo Best"

fn App.texts(self) -> Text {
  @written().paragraphs.map(paragraph => paragraph.text).join("|")
}

fn app_after(paragraphs: Str) -> App { editor.typed(paragraphs).app() }

test "the score follows the draft as it's typed" {
  var app = app_after("four")
  type_text(edit app, "six")
  expect app.shown.game.current.innings.total == 10 and app.texts() == "four|six"
  type_text(edit app, "th")
  expect app.shown.game.current.innings.total == 4
}

test "a correction that ends with the same striker leaves no flag" {
  var app = app_after("{sheet}|single|dot, Abel backs up")
  retype(edit app, 1, "three")
  app.go_to_end()
  expect app.shown.check_count() == 0
}

test "a flag can be found and accepted, and undo brings it back" {
  var app = app_after("{sheet}|two|dot|four, Abel drives")
  retype(edit app, 1, "one")
  expect app.go_to_next_check() and app.position == 3
  expect app.accept_flag() and not app.go_to_next_check()
  expect app.texts() == "{sheet}|one|dot|four, Abel drives"
  expect app.undo() and app.shown.needs_check(3)
}

test "prose that's reworded for the new striker is flagged if the correction is taken back" {
  var app = app_after("{sheet}|two|four, Abel drives and Bell claps")
  retype(edit app, 1, "three")
  retype(edit app, 2, "four, Bell drives and Abel claps")
  retype(edit app, 1, "two")
  expect app.shown.flags[2]?.message == "Written with Bea Bell on strike, but Ann Abel faced it"
}

test "paragraphs are inserted, deleted and emptied" {
  var app = app_after("a|c|d|e")
  app.go_to(1)
  app.insert_above()
  type_text(edit app, "b")
  app.go_to(2)
  app.delete_paragraph()
  expect app.texts() == "a|b|d|e" and app.draft.text() == "d"
  retype(edit app, 1, " ")
  app.go_to(2)
  expect app.texts() == "a|d|e" and app.draft.text() == "d"
}

test "canceling drops only the draft's changes, which can be redone" {
  var app = app_after("a|b")
  app.cancel()
  retype(edit app, 0, "x")
  app.cancel()
  expect app.texts() == "a|b" and app.position == 2
  expect app.redo() and app.texts() == "x|b"
}

test "canceling leaves a blank paragraph that came from the file" {
  var app = App.new(Commentary.new([Paragraph { text: " " }, Paragraph { text: "a" }]))
  app.go_to(0)
  app.cancel()
  expect app.texts() == " |a"
}

test "a paste of several lines makes a paragraph of each" {
  var app = app_after("a")
  app.paste("b\n")
  app.paste("c\r\n\r\nd\te\r")
  expect app.texts() == "a|b|c|d e" and app.position == 4
}

test "Tab goes through the names that fit, starting with those at the crease" {
  var app = app_after("{sheet}|single")
  type_text(edit app, "four, ")
  expect app.complete() and app.draft.text() == "four, Bell"
  type_text(edit app, " and b")
  for expected in ["Bell", "Bea Bell", "Best", "Bo Best", "Bell"] {
    expect app.complete() and app.draft.text() == "four, Bell and {expected}"
  }

  type_text(edit app, " q")
  expect not app.complete()
}

test "Tab carries on the name that has been started" {
  england = "Team: England: Zak Crawley, Ben Duckett, Ollie Pope, Ben Stokes"
  var app = app_after("{england}|Team: Australia: Mitchell Starc, Steve Smith|Bowler: Starc")
  (keys, expected) = each(("dot, Ben St", "dot, Ben Stokes"), ("dot, St", "dot, Starc"))
  type_text(edit app, keys)
  expect app.complete() and app.draft.text() == expected
}

test "Tab spells all of a name with an apostrophe as the sheet does" {
  var app = app_after("Team: New Zealand: Will O'Rourke, Tom Latham, Rachin Ravindra")
  type_text(edit app, "Dot, o'r")
  for expected in ["O'Rourke", "o'Ravindra", "o'Rachin Ravindra", "O'Rourke"] {
    expect app.complete() and app.draft.text() == "Dot, {expected}"
  }
}

type Step =
  | single
  | wicket
  | prose
  | erase
  | enter
  | go_to(u8)
  | insert
  | delete
  | accept
  | next_check
  | complete
  | paste
  | cancel
  | undo
  | redo

fn App.take_step(edit self, step: Step) {
  match step {
    :single => type_text(edit self, "1 ")
    :wicket => type_text(edit self, "lbw ")
    :prose => type_text(edit self, "Abel ")
    :erase => _ = @edit_draft(:key(:char('u'), :ctrl))
    :enter => @go_to_end()
    :go_to(target) => @go_to(target % 6)
    :insert => @insert_above()
    :delete => @delete_paragraph()
    :accept => _ = @accept_flag()
    :next_check => _ = @go_to_next_check()
    :complete => _ = @complete()
    :paste => @paste("3 Bell\n2 Abel")
    :cancel => @cancel()
    :undo => _ = @undo()
    :redo => _ = @redo()
  }
}

test "after any edits, undo goes back to the start and redo to the end" (steps: List<Step>) {
  start = app_after("{sheet}|2|4 Abel|0 Bell").written()
  var app = App.new(start.value)
  for step in steps.first_items(40) {
    (before, revision) = (app.written(), app.revision)
    app.take_step(step)
    expect app.shown.paragraphs[app.position].text == app.draft.text()

    // Otherwise a change wouldn't be saved.
    expect app.revision > revision or app.written().paragraphs == before.paragraphs
  }

  end = app.written()
  var count = 0
  while app.undo() { count += 1 }
  expect app.written().paragraphs == start.paragraphs
  for _ in 0..count { expect app.redo() }
  expect app.written().paragraphs == end.paragraphs
}

// The first ball decides who faces the second, and with whom.
table Opening | words: Str {
  two         | "two"
  three       | "three"
  bowled      | "bowled"
  run_out     | "1 run out"
  backing_up  | "run out non-striker"
}

type Move = correct(Opening) | add_striker | name_striker | name_both | reopen

test "prose never goes unflagged with a name that was typed for another striker" (
  moves: List<Move>,
) {
  var app = app_after("{sheet}|two|four, Abel drives"), named: List<Text> = ["Ann Abel"]
  for move in moves.first_items(20) {
    crease = copy app.shown.game.labels[2].crease
    match move {
      :correct(opening) => retype(edit app, 1, opening.words)
      :reopen => app = App.new(Commentary.new(app.written().paragraphs))
      :add_striker => {
        app.go_to(2)
        type_text(edit app, " {crease.striker}")
        named.push(crease.striker)
      }
      :name_striker | :name_both => {
        partner = if move is :name_both { copy crease.non_striker } else { "nobody" }
        text = "four, {crease.striker} drives and {partner} claps"
        if text != app.shown.paragraphs[2].text { named = [crease.striker] }
        retype(edit app, 2, text)
      }
    }

    app.go_to_end()
    striker = app.shown.game.labels[2].crease.striker
    expect (app.texts(), app.shown.needs_check(2) or named.all(name => name == striker))
      == (app.texts(), true)
  }
}
