// The commentary and its scorecard, as plain text for publishing.
import ./commentary { Commentary }
import ./scorecard

// Each paragraph stays on one line, so that it can be pasted elsewhere without breaks in it.
pub fn text(written: Commentary) -> Text {
  var blocks: List<Text> = ["{written.game.teams[0].name} v {written.game.teams[1].name}"]
  for index, paragraph in written.paragraphs {
    label = written.game.labels[index]
    var lines: List<Text> = [
      match label.reading {
        :delivery(number, _, score) => {
          heading = "{number}  {label.crease.bowler} to {label.crease.striker} ({score})"
          "{heading}{if label.is_free_hit { "  Free hit" } else { "" }}\n{paragraph.text}"
        }
        :prose => paragraph.text[label.head_size..].trim_start()
        :instruction(_) | :ignored => paragraph.text
      },
    ]
    for warning in written.warnings(index) { lines.push("[Check: {warning}]") }
    blocks.push(lines.join("\n"))
    for remark in label.remarks { blocks.push("-- {remark} --") }
  }

  blocks.push("SCORECARD")
  blocks.push(scorecard.text(written.game))
  blocks.join("\n\n")
}
