import ./model { Scene, SceneKind, draw_scenes }
import ./shapes { Ratio }

test "a blemish is listed, and costs its weight, if any of it is in the frame" {
  marks: List<Mark> = [
    Mark { name: "Ann", kind: :required, rect: Rect.at(0, 0, 10, 5) },
    Mark { name: "clear", kind: :blemish, rect: Rect.at(1, 1, 1, 1), weight: 1 },
    Mark { name: "cut", kind: :blemish, rect: Rect.at(9, 0, 2, 2), weight: 10 },
    Mark { name: "covered", kind: :blemish, rect: Rect.at(0, 8, 2, 2), weight: 100 },
    Mark { name: "touching", kind: :blemish, rect: Rect.at(10, 0, 2, 2), weight: 1000 },
  ]
  shape = Shape { ratio: Ratio(1, 1), caption_percent: 20 }
  choice = choose(Photo { width: 20, height: 10, marks }, "square", shape, 0)
  expect choice.crop == Area { x: 0, y: 0, width: 10, height: 10 }
  expect (choice.blemishes, choice.score) == (["clear", "cut", "covered"], -111)
}

test "those who force padding are named, and not a required subject between them" {
  marks: List<Mark> = [
    Mark { name: "Ann", kind: :required, rect: Rect.at(0, 0, 2, 10) },
    Mark { name: "Bob", kind: :required, rect: Rect.at(5, 0, 2, 10) },
    Mark { name: "bin", kind: :blemish, rect: Rect.at(0, 0, 20, 10) },
    Mark { name: "Cy", kind: :required, rect: Rect.at(9, 0, 2, 10) },
  ]
  choice = choose(Photo { width: 20, height: 10, marks }, "square", Shape { ratio: Ratio(1, 1) }, 0)
  expect choice.padding is some(padding) and padding.forced_by == ["Ann", "Cy"]
}

test "max_width is raised just when no crop within it is allowed" {
  square = Shape { ratio: Ratio(1, 1) }
  ann = Mark { name: "Ann", kind: :required, rect: Rect.at(100, 100, 50, 50) }
  wall = Mark { name: "wall", kind: :optional, rect: Rect.at(0, 0, 400, 300) }
  (mark, shape, narrowest) = each(
    (ann, square, 50),
    (ann, Shape { ..square, caption_percent: 50 }, 100),
    (ann, Shape { ..square, min_margin_percent: 10 }, 60),
    (ann, Shape { ratio: Ratio(3, 1), min_width: 199 }, 201),
    (ann, Shape { ratio: Ratio(191, 100) }, 191),
    (wall, Shape { ..square, caption_percent: 50 }, 600),
  )

  photo = Photo { width: 400, height: 300, marks: [mark] }
  wish = each(shape.min_margin_percent, 100)
  within = choose(photo, "it", Shape { ..shape, max_width: narrowest }, wish)
  expect within.crop.width == narrowest and within.over_max_width is none

  excess = each(1, 2)
  expect choose(photo, "it", Shape { ..shape, max_width: narrowest - excess }, wish)
    == Choice { ..within, over_max_width: excess }
}

test "a crop is padded sooner than pass max_width, and those who force that are named" {
  marks: List<Mark> = [
    Mark { name: "Ann", kind: :required, rect: Rect.at(0, 0, 20, 50) },
    Mark { name: "bus", kind: :optional, rect: Rect.at(30, 0, 60, 100) },
  ]
  photo = Photo { width: 200, height: 100, marks }
  expect choose(photo, "it", Shape { ratio: Ratio(1, 1) }, 0).padding is none

  choice = choose(photo, "it", Shape { ratio: Ratio(1, 1), max_width: 99 }, 0)
  expect choice.crop == Area { x: -20, y: 0, width: 50, height: 50 }
  expect choice.padding is some(padding) and padding.forced_by == ["Ann", "bus"]
}

fn expect_fair_forced_by(scene: Scene, names: [Text]) {
  marks = scene.photo().marks
  expect names.is_empty() == not scene.forces_padding(marks)

  blamed = marks.filter(mark => names.has(mark.name))
  expect blamed.map(mark => mark.name) == names
  expect not scene.forces_padding(marks.filter(mark => not blamed.has(mark)))
  expect scene.forces_padding(blamed.filter(mark => mark.kind is :required))
    == scene.forces_padding(marks.filter(mark => mark.kind is :required))
}

fn expect_fair_worsened_by(scene: Scene, padding: Padding) {
  Padding { forced_by, worsened_by, .. } = padding
  named = scene.photo().marks.filter(mark => forced_by.has(mark.name) or worsened_by.has(mark.name))
  expect scene.needs_all_padding(named)
  expect worsened_by == named.map(mark => mark.name).filter(name => not forced_by.has(name))
  for spared in worsened_by {
    expect not scene.needs_all_padding(named.filter(mark => mark.name != spared))
  }
}

fn expect_as_model(drawn: Scene) {
  choice = choose(drawn.photo(), "it", drawn.shape(), drawn.margin_percent())
  scene = drawn.in_force()
  best = scene.best()
  expect choice.score == best.score
  expect choice.kept == scene.names(best.frame, [:required, :optional], is_in: true)
  expect choice.left_out == scene.names(best.frame, [:optional], is_in: false)
  expect choice.blemishes == scene.names(best.frame, [:blemish], is_in: true)
  room = Room { percent: best.margin, tight: scene.tight_names(best.frame, best.caption) }
  expect choice.margin == if scene.margin_percent() > 0 { some(room) } else { none }
  expect (choice.padding is not none) == (best.padding > 0)
  expect (choice.padding?.too_small == true) == scene.is_too_small()
  if choice.padding is some(padding) {
    expect_fair_forced_by(scene, padding.forced_by)
    expect_fair_worsened_by(scene, padding)
  }
}

test "the answer agrees with trying every frame" (scene: Scene) { expect_as_model(scene) }

test "the answer agrees with trying every frame, on drawn scenes" {
  (kind, seed) = each<(SceneKind, Int)>((:plain, 3), (:with_max_width, 15))
  for scene in draw_scenes(kind, seed, count: 500) { expect_as_model(scene) }
}

// Whether this mark is the last straw for these others and some of the candidates.
fn is_last_straw(scene: Scene, mark: Mark, others: [Mark], candidates: [Mark]) -> Bool {
  if scene.forces_padding(others) { return false }
  if scene.forces_padding(copy others + [mark]) { return true }
  for index, next in candidates {
    if is_last_straw(scene, mark, copy others + [next], candidates[index + 1..]) { return true }
  }

  false
}

// This tries every subset of the blamed marks, so it's only for scenes that have few.
test "each subject that's named is the last straw for some of the others" {
  for scene in draw_scenes(:plain, seed: 4, count: 500) {
    padding = choose(scene.photo(), "it", scene.shape(), 0).padding else continue
    blamed = scene.photo().marks.filter(mark => padding.forced_by.has(mark.name))
    for mark in blamed {
      expect is_last_straw(scene, mark, [], blamed.filter(other => other != mark))
    }
  }
}
