import random
import ./model { Scene }
import ./shapes { Ratio }

test "a blemish is listed, and costs its weight, if any of it is in the frame" {
  marks: List<Mark> = [
    Mark { name: "Ann", kind: :required, rect: Rect.at(0, 0, 10, 5) },
    Mark { name: "clear", kind: :blemish, rect: Rect.at(1, 1, 1, 1), weight: 1 },
    Mark { name: "cut", kind: :blemish, rect: Rect.at(9, 0, 2, 2), weight: 10 },
    Mark { name: "covered", kind: :blemish, rect: Rect.at(0, 8, 2, 2), weight: 100 },
    Mark { name: "touching", kind: :blemish, rect: Rect.at(10, 0, 2, 2), weight: 1000 },
  ]
  shape = Shape { ratio: Ratio(1, 1), caption_percent: 20 }
  choice = choose(Photo { width: 20, height: 10, marks }, "square", shape)
  expect choice.crop == Area { x: 0, y: 0, width: 10, height: 10 }
  expect (choice.blemishes, choice.score) == (["clear", "cut", "covered"], -111)
}

fn expect_as_model(scene: Scene) {
  choice = choose(scene.photo(), "it", scene.shape())
  best = scene.best()
  expect choice.score == best.score
  expect choice.kept == scene.names(best.frame, [:required, :optional], is_in: true)
  expect choice.left_out == scene.names(best.frame, [:optional], is_in: false)
  expect choice.blemishes == scene.names(best.frame, [:blemish], is_in: true)
}

test "the answer agrees with trying every frame" (scene: Scene) { expect_as_model(scene) }

test "the answer agrees with trying every frame, on evenly drawn scenes" {
  var rng = random.new(3)
  for _ in 0..500 { expect_as_model(model.draw_scene(edit rng)) }
}
