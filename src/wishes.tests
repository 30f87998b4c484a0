import ./geometry { Rect }
import ./model { Scene, SceneKind, draw_scenes }
import ./photos { Mark, Photo }
import ./shapes { Ratio, Shape }

// The best square and its margin, in a photo of 400 by 100.
fn square_for(take marks: List<Mark>, wish: Int) -> (Rect, Int) {
  job = Job(Photo { width: 400, height: 100, marks }, Shape { ratio: Ratio(1, 1) })
  (at, margin) = roomiest_crop(job, wish) else panic("some crop is allowed")
  (job.shape.crop(at).frame, margin)
}

const ann = Mark { name: "Ann", kind: :required, rect: Rect.at(195, 45, 10, 10) }

test "a crop moves off centre for the margin, as far as that gains any" {
  dog = Mark { name: "dog", kind: :optional, rect: Rect.at(220, 45, 40, 10) }
  expect square_for([ann, dog], 0) == (Rect.at(160, 0, 100, 100), 0)
  expect square_for([ann, dog], 25) == (Rect.at(170, 0, 100, 100), 25)
  expect square_for([ann, dog], each(70, 71, 100)) == (Rect.at(188, 0, 100, 100), 70)
}

test "a subject is left out for the margin's sake only if it weighs nothing" {
  dog = Mark { name: "dog", kind: :optional, rect: Rect.at(220, 45, 70, 10) }
  expect square_for([ann, dog], 50) == (Rect.at(194, 0, 100, 100), 5)
  expect square_for([ann, Mark { ..dog, weight: 0 }], 50) == (Rect.at(120, 0, 100, 100), 50)
}

fn expect_as_model(drawn: Scene) {
  scene = drawn.in_force()
  job = Job(scene.photo(), scene.shape())
  (at, margin) = roomiest_crop(job, scene.margin_percent()) else panic("some crop is allowed")
  expected = scene.best()
  expect (job.shape.crop(at).frame, margin) == (expected.frame, expected.margin)
}

test "the margin agrees with trying every frame" (scene: Scene) { expect_as_model(scene) }

test "the margin agrees with trying every frame, on drawn scenes" {
  (kind, seed) = each<(SceneKind, Int)>((:with_margin, 10), (:with_max_width, 13))
  for scene in draw_scenes(kind, seed, count: 1000) { expect_as_model(scene) }
}
