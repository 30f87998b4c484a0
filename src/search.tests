import random
import ./geometry { Rect, max_side }
import ./model { Scene, SceneKind, draw_scenes }
import ./photos { Kind, Photo }
import ./shapes { Edge, Ratio, Shape }

const square = Shape { ratio: Ratio(1, 1) }

fn mark(kind: Kind, rect: Rect, weight: Int = 1) -> Mark { Mark { name: "it", kind, rect, weight } }

fn allowed_crop(job: Job) -> Placement { best_crop(job) else panic("some crop is allowed") }

// The best frame for a photo of 400 by 300.
fn frame_for(shape: Shape, take marks: List<Mark>) -> Rect {
  shape.crop(allowed_crop(Job(Photo { width: 400, height: 300, marks }, shape))).frame
}

test "with nothing marked, the crop is the largest, in the middle" {
  expect frame_for(square, []) == Rect.at(50, 0, 300, 300)
  expect frame_for(Shape { ratio: Ratio(16, 9) }, []) == Rect.at(0, 37, 400, 225)
}

test "the crop slides to keep an optional subject, and the heavier of two" {
  ann = mark(:required, Rect.at(180, 100, 40, 40))
  cat = Rect.at(10, 0, 20, 20)
  dog = mark(:optional, Rect.at(370, 0, 20, 20), 5)
  expect frame_for(square, [ann, mark(:optional, cat, 4), dog]) == Rect.at(90, 0, 300, 300)
  expect frame_for(square, [ann, mark(:optional, cat, 6), dog]) == Rect.at(10, 0, 300, 300)
}

test "the crop shrinks to lose a blemish, but not below min_width" {
  marks: List<Mark> = [mark(:blemish, Rect.at(190, 140, 30, 20))]
  expect frame_for(square, marks) == Rect.at(0, 55, 190, 190)
  expect frame_for(Shape { ..square, min_width: 191 }, marks) == Rect.at(50, 0, 300, 300)
}

test "subjects that are too far apart get the least padding that holds them" {
  marks: List<Mark> = [
    mark(:required, Rect.at(20, 0, 9, 9)),
    mark(:required, Rect.at(351, 0, 9, 9)),
  ]
  expect frame_for(square, marks) == Rect.at(20, -40, 340, 340)
}

test "the caption moves into padding sooner than cover a subject" {
  ann = mark(:required, Rect.at(150, 20, 100, 275))

  // Sizes from 306 to 310 all need 26 rows of padding, which is the least share of the largest.
  expect frame_for(Shape { ..square, caption_percent: 10 }, [ann]) == Rect.at(45, 16, 310, 310)
}

test "the crop is the largest exact size that's within max_width" {
  expect frame_for(Shape { ratio: Ratio(3, 1), max_width: each(198, 200) }, [])
    == Rect.at(101, 117, 198, 66)
  expect frame_for(Shape { ..square, max_width: each(300, 301, max_side) }, [])
    == Rect.at(50, 0, 300, 300)
}

fn expect_as_model(drawn: Scene) {
  scene = drawn.in_force()
  expect (best_crop(Job(drawn.photo(), drawn.shape())) is none) == (scene != drawn)

  job = Job(scene.photo(), scene.shape())
  crop = job.shape.crop(allowed_crop(job))
  expected = Scene { ..scene, wish: 0 }.best()
  expect (crop.frame, crop.caption) == (expected.frame, expected.caption)
  expect (find_fitting(job, :no_extra_padding, job.photo.marks) is none)
    == scene.forces_padding(job.photo.marks)
}

test "the search agrees with trying every frame" (scene: Scene) { expect_as_model(scene) }

test "the search agrees with trying every frame, on drawn scenes" {
  (kind, seed) = each<(SceneKind, Int)>((:plain, 1), (:with_margin, 7), (:with_max_width, 12))
  for scene in draw_scenes(kind, seed, count: 1000) { expect_as_model(scene) }
}

// From 1 to `most`. Half of these are about as likely to have one number of digits as another.
fn draw_length(edit rng: random.Rng, most: Int) -> Int {
  1 + rng.below(if rng.below(2) == 0 { most } else { min(most, 10.pow(rng.below(7))) })
}

// A start and a length along one side of an image, which often reach one of its ends.
fn draw_extent(edit rng: random.Rng, side: Int) -> (Int, Int) {
  length = draw_length(edit rng, side)
  slack = side - length
  ([0, slack, rng.below(slack + 1), rng.below(slack + 1)][rng.below(4)], length)
}

// A few marks, in an image and for a shape of any size and proportions that a request may have.
fn draw_extreme_job(edit rng: random.Rng) -> Job {
  width = draw_length(edit rng, max_side)
  height = draw_length(edit rng, max_side)
  var marks = List<Mark>()
  for _ in 0..=rng.below(8) {
    (x, mark_width) = draw_extent(edit rng, width)
    (y, mark_height) = draw_extent(edit rng, height)
    kind = [Kind.required, :blemish, :optional, :optional, :optional][rng.below(5)]
    marks.push(mark(kind, Rect.at(x, y, mark_width, mark_height), rng.below(4)))
  }

  largest_term = [4, 20, max_side][rng.below(3)]
  shape = Shape {
    ratio: Ratio(draw_length(edit rng, largest_term), draw_length(edit rng, largest_term)),
    caption_percent: [0, 15, 90, rng.below(91)][rng.below(4)],
    caption_edge: Edge.all[rng.below(2)],
    min_width: if rng.below(2) == 0 { 1 } else { draw_length(edit rng, max_side) },
  }

  Job(Photo { width, height, marks }, shape)
}

fn mirrored(photo: Photo) -> Photo {
  marks = photo.marks.map(each => Mark {
    ..each,
    rect: Rect {
      ..each.rect,
      left: photo.width - each.rect.right,
      right: photo.width - each.rect.left,
    },
  })

  Photo { ..photo, marks }
}

fn expect_as_mirror_image(job: Job) {
  mirror = Job(mirrored(job.photo), job.shape)
  rank = job.rank(allowed_crop(job))
  other = mirror.rank(allowed_crop(mirror))
  expect job.allows(rank.at)
  expect other == Rank { ..rank, at: Placement { ..rank.at, x: other.at.x } }
}

// Stet's own limit on a test's steps is the check on speed, so don't lift it with set_time_limit.
// One search that tries a million sizes one at a time can use up all of it.
test "a few marks are quick to crop at any size, and a mirror image gets as good a crop" {
  var rng = random.new(6)
  for _ in 0..2000 { expect_as_mirror_image(draw_extreme_job(edit rng)) }
}

test "a few marks are quick to crop with any minimum margin" {
  var rng = random.new(8)
  for _ in 0..2000 {
    job = draw_extreme_job(edit rng)
    shape = Shape { ..job.shape, min_margin_percent: draw_length(edit rng, 100) }
    expect_as_mirror_image(Job { ..job, shape })
  }
}
