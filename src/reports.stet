// Writes the choices out, for a person or for a program.
import json { Json }
import printf
import ./answers { Area, Choice, Padding }

data Report { crops: List<Choice> }

Report is Json

pub fn as_json(take crops: List<Choice>) -> Text {
  claim json.means(result, Report { crops: old crops })

  json.encode(Report { crops }) + "\n"
}

pub fn as_text(choices: [Choice]) -> Text { choices.map(describe).join("\n") }

fn describe(choice: Choice) -> Text {
  shape = printf.replace_control_chars(choice.shape)
  var text = "{shape}: {describe_area(choice.crop)}, score {choice.score}\n"
  if choice.over_max_width is some(excess) { text.add("  over max_width by {excess}\n") }
  if choice.padding is some(padding) { text.add(describe_padding(padding)) }
  if choice.caption is some(caption) { text.add("  caption: {describe_area(caption)}\n") }
  if choice.margin is some(margin) {
    text.add("  margin: {margin.percent}%\n")
    text.add(names_line("tight", margin.tight))
  }

  text.add(names_line("kept", choice.kept))
  text.add(names_line("left out", choice.left_out))
  text.add(names_line("blemishes", choice.blemishes))
  text
}

fn describe_area(area: Area) -> Text { "{area.width}x{area.height} at ({area.x}, {area.y})" }

fn describe_padding(padding: Padding) -> Text {
  Padding { left, top, right, bottom, forced_by, worsened_by, too_small } = padding
  var text = "  padding: left {left}, top {top}, right {right}, bottom {bottom}\n"
  if too_small { text.add("  the image is too small for this shape\n") }
  text + names_line("forced by", forced_by) + names_line("worsened by", worsened_by)
}

// Names may come from whoever uploaded the photo, so they mustn't control the terminal.
fn names_line(label: Str, names: [Text]) -> Text {
  if names.is_empty() { return "" }
  "  {label}: {printf.replace_control_chars(names.join(", "))}\n"
}
