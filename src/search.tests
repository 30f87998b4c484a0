import random
import ./geometry { Rect }
import ./model { Scene }
import ./photos { Kind, Photo }
import ./shapes { Ratio, Shape }

const square = Shape { ratio: Ratio(1, 1) }

fn mark(kind: Kind, rect: Rect, weight: Int = 1) -> Mark { Mark { name: "it", kind, rect, weight } }

// The best frame for a photo of 400 by 300.
fn frame_for(shape: Shape, take marks: List<Mark>) -> Rect {
  shape.crop(best_crop(Job(Photo { width: 400, height: 300, marks }, shape))).frame
}

test "with nothing marked, the crop is the largest, in the middle" {
  expect frame_for(square, []) == Rect.at(50, 0, 300, 300)
  expect frame_for(Shape { ratio: Ratio(16, 9) }, []) == Rect.at(0, 37, 400, 225)
}

test "the crop slides to keep an optional subject, and the heavier of two" {
  ann = mark(:required, Rect.at(180, 100, 40, 40))
  cat = Rect.at(10, 0, 20, 20)
  dog = mark(:optional, Rect.at(370, 0, 20, 20), 5)
  expect frame_for(square, [ann, mark(:optional, cat, 4), dog]) == Rect.at(90, 0, 300, 300)
  expect frame_for(square, [ann, mark(:optional, cat, 6), dog]) == Rect.at(10, 0, 300, 300)
}

test "the crop shrinks to lose a blemish, but not below the least width" {
  marks: List<Mark> = [mark(:blemish, Rect.at(190, 140, 30, 20))]
  expect frame_for(square, marks) == Rect.at(0, 55, 190, 190)
  expect frame_for(Shape { ..square, min_width: 191 }, marks) == Rect.at(50, 0, 300, 300)
}

test "subjects that are too far apart get the least padding that holds them" {
  marks: List<Mark> = [
    mark(:required, Rect.at(20, 0, 9, 9)),
    mark(:required, Rect.at(351, 0, 9, 9)),
  ]
  expect frame_for(square, marks) == Rect.at(20, -40, 340, 340)
}

test "the caption moves into padding sooner than cover a subject" {
  ann = mark(:required, Rect.at(150, 20, 100, 275))

  // Sizes from 306 to 310 all need 26 rows of padding, which is the least share of the largest.
  expect frame_for(Shape { ..square, caption_percent: 10 }, [ann]) == Rect.at(45, 16, 310, 310)
}

fn expect_as_model(scene: Scene) {
  job = Job(scene.photo(), scene.shape())
  crop = job.shape.crop(best_crop(job))
  expected = scene.best()
  expect (crop.frame, crop.caption) == (expected.frame, expected.caption)
  expect (find_unpadded(job, job.photo.marks) is not none) == (expected.padding == 0)
}

test "the search agrees with trying every frame" (scene: Scene) { expect_as_model(scene) }

test "the search agrees with trying every frame, on evenly drawn scenes" {
  var rng = random.new(1)
  for _ in 0..1000 { expect_as_model(model.draw_scene(edit rng)) }
}
