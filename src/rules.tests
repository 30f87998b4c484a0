import ./geometry { Rect }
import ./photos { Kind }
import ./shapes { Ratio }

// A 200 by 100 photo with one mark, and a square whose bottom fifth is the caption.
fn job_with(kind: Kind, rect: Rect) -> Job {
  photo = Photo { width: 200, height: 100, marks: [Mark { name: "it", kind, rect, weight: 7 }] }
  Job(photo, Shape { ratio: Ratio(1, 1), caption_percent: 20, min_width: 10 })
}

fn square(scale: Int, x: Int, y: Int) -> Placement { Placement { scale, x, y } }

// Where a mark is, for the square of 50 at 50, 0.
table Spot      | rect: Rect {
  in_the_clear  | Rect.at(50, 0, 50, 40)
  cut           | Rect.at(49, 0, 10, 10)
  part_covered  | Rect.at(60, 31, 10, 10)
  fully_covered | Rect.at(60, 40, 10, 10)
  outside       | Rect.at(100, 0, 10, 10)
}

test "a required subject has to be in the clear" (spot: Spot) {
  expect job_with(:required, spot.rect).allows(square(50, 50, 0)) == (spot is :in_the_clear)
}

test "an optional subject is in the clear, where it scores, or outside" (spot: Spot) {
  job = job_with(:optional, spot.rect)
  expect job.allows(square(50, 50, 0)) == (spot is :in_the_clear | :outside)
  expect job.score(square(50, 50, 0)) == if spot is :in_the_clear { 7 } else { 0 }
}

test "a blemish may be anywhere, and costs its weight if any of it is in the frame" (spot: Spot) {
  job = job_with(:blemish, spot.rect)
  expect job.allows(square(50, 50, 0))
  expect job.score(square(50, 50, 0)) == if spot is :outside { 0 } else { -7 }
}

test "a crop is wide enough, and shows some of the image" {
  job = job_with(:blemish, Rect.at(0, 0, 1, 1))
  expect job.allows(square(10, -9, 0))
  expect not job.allows(each(square(9, 0, 0), square(10, -10, 0)))
}

test "some of the image is in the clear part" {
  job = job_with(:blemish, Rect.at(0, 0, 1, 1))
  expect job.allows(square(10, 0, -7))
  expect not job.allows(square(10, 0, -8))

  // The smallest square is all caption, even in the middle of the image.
  any_width = Job(job.photo, Shape { ..job.shape, min_width: 1 })
  expect any_width.allows(square(2, 50, 50))
  expect not any_width.allows(square(1, 50, 50))
}

test "crops rank by padding, score, size, centring and position" {
  job = job_with(:optional, Rect.at(0, 0, 10, 10))
  best_first = [
    square(20, 0, 0),
    square(100, 100, 0),
    square(50, 75, 30),
    square(50, 75, 29),
    square(50, 74, 30),
    square(50, 76, 30),
    square(100, -2, 0),
    square(20, -1, 0),
  ]
  i = each(0..best_first.size)
  j = each(0..best_first.size)
  expect job.rank(best_first[i]).beats(job.rank(best_first[j])) == (i < j)
}
