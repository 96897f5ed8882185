// These tests run the real main on a simulated machine, where waiting takes no time.
import tasks
import extra/tui
import server/scenarios {
  HostProcess, becomes_true, read_file, remove_file, run_command, set_disk_fault, start_command,
  write_file,
}
import ./keys

const leave_screen = "\x1b[?1049l"

fn with_machine(scene: fn()) { scenarios.run(main, autostart: false, scene) }

fn screen(editor: HostProcess) -> Text {
  var pane = tui.Pane.new(80, 24, 0)
  _ = pane.push(editor.terminal_output().bytes)
  pane.frame(0).text()
}

// Types the keys, and waits for the screen to show the text.
fn press(editor: HostProcess, pressed: Str, expected: Str) {
  editor.type_text(pressed)
  expect becomes_true(3s, () => screen(editor).contains(expected))
}

fn start(arguments: Str) -> HostProcess {
  editor = start_command(arguments, has_terminal: true)
  press(editor, "", "overs")
  editor
}

fn printed() -> Text { run_command("match.json --print").stdout }

test "an unfinished paragraph is saved however the editor is stopped" with scenarios {
  with_machine(() => {
    editor = start("match.json")
    press(editor, "four\rsix, over the", "10/0")
    match each(0..4) {
      0 => editor.type_text(keys.quit)
      1 => editor.type_text(keys.interrupt)
      2 => editor.signal(:term)
      else => editor.signal(:hup)
    }

    _ = editor.wait_for_exit(5s)
    expect printed().contains("(10/0)\nsix, over the\n")
  })
}

test "a killed editor has saved by itself, and the match carries on" with scenarios {
  with_machine(() => {
    first = start("match.json")
    press(first, "single\r", "1/0")
    _ = tasks.sleep(2s)
    first.signal(:kill)

    second = start("match.json")
    press(second, "four", "0.2 4      Batter 2      5/0")
    second.type_text(keys.quit)
    expect second.wait_for_exit(1s) == 0
  })
}

test "a saved match is scored afresh, and flagged where that changes who faced" with scenarios {
  with_machine(() => {
    pair = `"written_for":{"striker":"Ann","non_striker":"Bea"}`
    paragraphs = [
      `{"text":"Team: Kent: Ann, Bea"}`,
      `{"text":"No ball, single to cover",` + pair + "}",
      `{"text":"dot, Ann defends",` + pair + "}",
    ]
    write_file("match.json", `{"paragraphs":[` + paragraphs.join(",") + "]}")
    expect printed().contains("to Bea (2/0)\ndot, Ann defends\n[Check: Written with Ann on strike")
  })
}

test "Ctrl-X exports what --print prints" with scenarios {
  with_machine(() => {
    editor = start("match.json")
    press(editor, "wide{keys.export}", "Exported to ./match-export.txt")
    press(editor, keys.save, "Saved.")
    expect read_file("match-export.txt") == printed() and printed().contains("SCORECARD")

    press(start("match.json --out report"), keys.export, "Exported to report")
    expect read_file("report") == printed()
    press(start("match.json --out match.json"), keys.export, "Not exported")
  })
}

test "an export doesn't take the place of a commentary that's still to be saved" with scenarios {
  with_machine(() => {
    editor = start("match.json --out {each("match.json", "./match.json")}")
    press(editor, "four{keys.export}", "Not exported, since that's the commentary's own file")
    press(editor, keys.save, "Saved.")
    expect printed().contains("Team 1 4/0")
  })
}

test "an export says if it has a flag in it, or if it wasn't written" with scenarios {
  with_machine(() => {
    corrected =
      "Team: Kent: Ann, Bea\rtwo\rfour, Ann drives\r{keys.up}{keys.up}{keys.clear_line}three"
    press(start("match.json"), "{corrected}{keys.export}", "with 1 still to check")
    press(start("other.json --out missing/report"), keys.export, "Not exported")
  })
}

test "Ctrl-Z undoes while the scorecard is up" with scenarios {
  with_machine(() => {
    editor = start("match.json")
    press(editor, "four\rsix\r{keys.scorecard}", "Not batted")
    press(editor, keys.undo, "Team 1 4/0")
  })
}

test "no key but Ctrl-C and Ctrl-Q leaves the editor, on any screen" with scenarios {
  run_as_written()
  with_machine(() => {
    editor = start("match.json")
    opener = each("", keys.scorecard, keys.help)
    for code in 0..128 {
      key = "{Char(u8(code))}"
      if key == keys.interrupt or key == keys.quit { continue }

      // Typing goes back to the commentary, wherever the last key led.
      editor.type_text(" {opener}{key}")
      _ = tasks.sleep(1s)
      expect (code, editor.terminal_output().contains(leave_screen)) == (code, false)
    }
  })
}

test "two editors don't save over each other unless they're told to" with scenarios {
  with_machine(() => {
    (first, second) = (start("match.json"), start("match.json"))
    press(first, "four{keys.save}", "Saved.")
    press(second, "six{keys.save}", "another program has changed the file")
    expect printed().contains("Team 1 4/0")

    press(second, keys.save, "Saved.")
    expect printed().contains("Team 1 6/0") and not screen(second).contains("Not saved")
  })
}

test "commentary that can't be saved is printed at the end" with scenarios {
  with_machine(() => {
    editor = start("missing/match.json")
    press(editor, "four, what a shot", "Not saved")
    editor.type_text(keys.quit)
    expect editor.wait_for_exit(1s) == 1
    expect editor.terminal_output().contains("SCORECARD")
  })
}

test "a file that isn't a commentary is left alone" with scenarios {
  with_machine(() => {
    write_file("list", "shopping list")
    expect start_command("list", has_terminal: true).wait_for_exit(1s) == 1
    expect read_file("list") == "shopping list"
  })
}

test "it says so if there's no terminal, or nothing to print" with scenarios {
  with_machine(() => {
    expect run_command("match.json").stderr.contains("can't use the terminal")
    expect run_command("match.json --print").exit_code == 1
  })
}

test "Ctrl-C isn't a success, and leaves no file if nothing was typed" with scenarios {
  with_machine(() => {
    editor = start("match.json")
    editor.type_text(keys.interrupt)
    expect editor.wait_for_exit(1s) == 130 and read_file("match.json") is none
  })
}

const printed_warning = "can't save the commentary, so it's printed above"

// What's left on the terminal once the editor has gone.
fn last_words(editor: HostProcess) -> Text {
  (_, some(after)) = editor.terminal_output().cut_text(leave_screen) else panic("it's still up")
  after
}

// Types a four, waits for it to be saved, and quits once `meanwhile` has happened.
fn quit_after(meanwhile: fn()) -> (Int?, Text) {
  editor = start("match.json")
  press(editor, "four", "4/0")
  expect becomes_true(3s, () => read_file("match.json") is not none)
  meanwhile()
  editor.type_text(keys.quit)
  (editor.wait_for_exit(1s), last_words(editor))
}

test "commentary is printed at the end if its file was changed after the last save" with scenarios {
  with_machine(() => {
    (code, said) = quit_after(() => write_file("match.json", "junk"))
    expect code == 1 and read_file("match.json") == "junk"
    expect said.contains("four") and said.contains(printed_warning)
  })
}

test "commentary is saved at the end if its file was removed after the last save" with scenarios {
  with_machine(() => {
    (code, _) = quit_after(() => remove_file("match.json"))
    expect code == 0 and printed().contains("(4/0)\nfour\n")
  })
}

test "commentary is printed at the end if a folder has taken its file's place" with scenarios {
  with_machine(() => {
    (code, said) = quit_after(() => {
      remove_file("match.json")
      write_file("match.json/theirs", "junk")
    })

    expect code == 1 and read_file("match.json/theirs") == "junk"
    expect said.contains("four") and said.contains(printed_warning)
  })
}

test "a file that's replaced by an exact copy hasn't changed" with scenarios {
  with_machine(() => {
    (code, said) = quit_after(() => {
      contents = read_file("match.json") else panic("it was saved")
      remove_file("match.json")
      write_file("match.json", contents)
    })

    expect code == 0 and not said.contains("four") and not said.contains(printed_warning)
  })
}

// How the commentary came to be in the editor, and what then happens to its file.
type Origin = opened | saved | typed_since
type Mishap = nothing | removed | emptied | overwritten | rolled_back | failed_overwrite

fn leave(editor: HostProcess) -> Int? {
  match each(0..3) {
    0 => editor.type_text(keys.quit)
    1 => editor.type_text(keys.interrupt)
    else => editor.signal(:term)
  }

  editor.wait_for_exit(5s)
}

test "however I leave, my commentary is in its file or printed with a warning" with scenarios {
  run_as_written()
  with_machine(() => {
    (origin, mishap) = (each(Origin.all), each(Mishap.all))
    older = `{"paragraphs":[{"text":"dot"}]}`
    write_file("match.json", if origin is :opened { older.replace("dot", "six") } else { older })
    editor = start("match.json")
    if origin is :saved { press(editor, "six{keys.save}", "Saved.") }
    match mishap {
      :nothing => {}
      :removed => remove_file("match.json")
      :emptied => write_file("match.json", "")
      :overwritten => write_file("match.json", "junk")
      :rolled_back => write_file("match.json", older)
      :failed_overwrite => {
        write_file("match.json", "junk")
        press(editor, keys.save, "Ctrl-S saves over it")
        set_disk_fault(:full)
        press(editor, keys.save, "Not saved: \"match.json\"")
        set_disk_fault(:ok)
      }
    }

    if origin is :typed_since { press(editor, "six", "6/0") }
    theirs = read_file("match.json")
    code = leave(editor)
    said = last_words(editor)
    if mishap is :emptied | :overwritten
        or (mishap is :rolled_back and origin is not :typed_since) {
      expect code != 0 and read_file("match.json") == theirs
      expect said.contains("six") and said.contains(printed_warning)
    } else {
      expect printed().contains("(6/0)\nsix\n") and not said.contains(printed_warning)
    }
  })
}

test "a match that's only looked at isn't written again, even on a full disk" with scenarios {
  with_machine(() => {
    contents = `{ "paragraphs": [{ "text": "four" }] }`
    write_file("match.json", contents)
    editor = start("match.json")
    set_disk_fault(each(:ok, :full), optional: true)
    editor.type_text(keys.quit)
    expect editor.wait_for_exit(1s) == 0 and read_file("match.json") == contents
  })
}

test "a new match with nothing typed ends quietly, whatever has become of its file" with scenarios {
  with_machine(() => {
    if each(false, true) { write_file("match.json", "") }
    editor = start("match.json")
    write_file("match.json", "junk")
    if each(false, true) { remove_file("match.json") }
    theirs = read_file("match.json")
    editor.type_text(keys.quit)
    expect editor.wait_for_exit(1s) == 0 and read_file("match.json") == theirs
  })
}
