// Team sheets, such as "England: Zak Crawley, Ben Duckett, Ben Stokes (c)".
import unicode

pub data Team { name: Text, players: List<Text> = [] }

// What's wrong with a paragraph, in words for the commentator.
pub data Problem { message: Text }

pub fn read(sheet: Str) -> Team {
  (title, listed) = sheet.cut(':')
  var team = Team { name: unicode.trim(title) }, keys = Set<Text>()
  if team.name.is_empty() or team.name.contains(",") {
    fail Problem { message: "Write it as Team: England: Zak Crawley, Ben Duckett" }
  }

  for item in without_asides(listed else "").split(',') {
    name = unicode.words(unicode.trim(item).trim_suffix(".")).join(" ")
    if name.is_empty() { continue }
    if not keys.add(unicode.name_key(name)) { fail Problem { message: "{name} is listed twice" } }
    team.players.push(name)
  }

  team
}

// Leaves out what's in parentheses, such as "(capt, wk)".
fn without_asides(text: Str) -> Text {
  var kept = "", is_aside = false
  for char in text.chars {
    match char {
      '(' => is_aside = true
      ')' => is_aside = false
      else => if not is_aside { kept.push_char(char) }
    }
  }

  kept
}

expect read(" New Zealand: Tom  Latham (capt, wk), Will Young, .")
  == Team { name: "New Zealand", players: ["Tom Latham", "Will Young"] }

expect read("Kent") == Team { name: "Kent" }
expect read("Ann, Bea") fails Problem { .. }
expect read("Kent: Ann, ann") fails Problem { message: "ann is listed twice" }
