// Compares the whole text report with the model's, on tiny photos.
import server/scenarios { CommandResult, run_command }
import ../choices
import ../geometry { Rect }
import ../main { with_tool }
import ../model { Scene, SceneKind, draw_scenes }

with scenarios

fn mark_fields(rect: Rect) -> Text {
  Rect { left, top, right, bottom } = rect
  """
    "x": {left}, "y": {top}, "width": {right - left}, "height": {bottom - top}
    """
}

// The scenes are all of the same photo, and each has a shape of its own.
fn request_for(scenes: [Scene]) -> Text {
  photo = scenes[0].photo()
  marks = photo.marks.map(mark => """
    \{"name": "{mark.name}", "kind": "{mark.kind.name}", "weight": {mark.weight},
     {mark_fields(mark.rect)}}
    """)
  var shapes = List<Text>()
  for index, scene in scenes {
    limit = if scene.max_width is some(widest) { `"max_width": ` + "{widest}," } else { "" }
    shapes.push("""
      \{"name": "shape {index}", "ratio": "{scene.ratio.0}:{scene.ratio.1}",
       "caption_percent": {scene.caption_percent}, "caption_edge": "{scene.caption_edge.name}",
       "min_width": {scene.min_width}, "min_margin_percent": {scene.min_margin_percent},
       {limit} "margin_percent": {scene.margin_percent()}}
      """)
  }

  """
    \{"width": {photo.width}, "height": {photo.height},
     "marks": [{marks.join(", ")}], "shapes": [{shapes.join(", ")}]}
    """
}

fn size_and_place(rect: Rect) -> Text {
  "{rect.right - rect.left}x{rect.bottom - rect.top} at ({rect.left}, {rect.top})"
}

fn listing(label: Str, names: [Text]) -> Text {
  if names.is_empty() { "" } else { "  {label}: {names.join(", ")}\n" }
}

// More than one set of names may be fair to blame, so those alone come from the real code. It's
// asked with no wish beyond the minimum, since a wish mustn't change them.
fn expected_report(drawn: Scene, name: Str) -> Text {
  scene = drawn.in_force()
  model.Candidate { frame, caption, score, padding, margin } = scene.best()
  var text = "{name}: {size_and_place(frame)}, score {score}\n"
  if drawn.max_width is some(widest) and frame.right - frame.left > widest {
    text += "  over max_width by {frame.right - frame.left - widest}\n"
  }

  if padding > 0 {
    text += "  padding: left {max(-frame.left, 0)}, top {max(-frame.top, 0)}, "
    text += "right {max(frame.right - scene.width, 0)}, "
    text += "bottom {max(frame.bottom - scene.height, 0)}\n"
    chosen = choices.choose(scene.photo(), name, scene.shape(), scene.min_margin_percent).padding
      else panic("it's padded")
    if scene.is_too_small() { text += "  the image is too small for this shape\n" }
    text += listing("forced by", chosen.forced_by) + listing("worsened by", chosen.worsened_by)
  }

  if scene.caption_percent > 0 { text += "  caption: {size_and_place(caption)}\n" }
  if scene.margin_percent() > 0 {
    text += "  margin: {margin}%\n" + listing("tight", scene.tight_names(frame, caption))
  }

  text
    + listing("kept", scene.names(frame, [:required, :optional], is_in: true))
    + listing("left out", scene.names(frame, [:optional], is_in: false))
    + listing("blemishes", scene.names(frame, [:blemish], is_in: true))
}

// Crops the first scene's photo to the shapes of both.
fn expect_as_model(first: Scene, other: Scene) {
  second = Scene { ..other, width: first.width, height: first.height, sketches: first.sketches }
  stdout = expected_report(first, "shape 0") + "\n" + expected_report(second, "shape 1")
  expect run_command("", input: request_for([first, second])) == CommandResult { stdout }
}

test "all that's printed agrees with trying every frame, for each of two shapes" {
  (kind, seed, requests) = each<(SceneKind, Int, Int)>(
    (:plain, 5, 200),
    (:with_margin, 11, 300),
    (:with_max_width, 16, 300),
  )
  with_tool(() => {
    for pair in draw_scenes(kind, seed, count: 2 * requests).chunks(2) {
      expect_as_model(pair[0], pair[1])
    }
  })
}
