import ./model { Scene, SceneKind, draw_scenes }
import ./photos { Kind, Photo }
import ./shapes { Ratio, Shape }

fn subject(name: Str, kind: Kind, x: Int, width: Int) -> Mark {
  Mark { name, kind, rect: Rect.at(x, 0, width, 100) }
}

// Who is blamed in a photo of 400 by 100, whose subjects are all as tall as it is.
fn blamed_for_square(take marks: List<Mark>) -> List<Text> {
  job = Job(Photo { width: 400, height: 100, marks }, Shape { ratio: Ratio(1, 1) })
  blamed = cause_of_padding(job) else return []
  blamed.map(mark => mark.name)
}

test "people who are too far apart are blamed, and not those between or beside them" {
  expect blamed_for_square([
    subject("Ann", :required, 100, 10),
    subject("Bob", :required, 105, 10),
    subject("dog", :optional, 90, 30),
    subject("Cy", :required, 280, 10),
    subject("Di", :required, 290, 10),
    subject("Ed", :required, 195, 10),
  ]) == ["Ann", "Bob", "Cy", "Di"]
}

test "an optional subject is blamed if every crop would slice it" {
  ann = subject("Ann", :required, 100, 50)
  expect blamed_for_square([ann, subject("bus", :optional, 149, 52)]) == ["Ann", "bus"]
  expect blamed_for_square([ann, subject("bus", :optional, each(148, 150), 52)]) == []
}

test "a subject that's too wide is blamed alone" {
  marks: List<Mark> = [subject("Ann", :required, 10, 10), subject("bus", :required, 0, 101)]
  expect blamed_for_square(marks) == ["bus"]
}

test "a required subject is blamed before an optional one that sticks out further" {
  ann = subject("Ann", :required, 0, 100)
  bob = subject("Bob", :required, 100, 10)
  bus = each(subject("bus", :optional, 60, 80), subject("bus", :optional, 0, 120))
  expect blamed_for_square([ann, bob, bus]) == ["Ann", "Bob"]
  expect blamed_for_square([bus, ann, bob]) == ["Ann", "Bob"]
  expect blamed_for_square([ann, bus]) == ["Ann", "bus"]
}

// Ann fills a square in the middle of a long photo. Two others stand on one side of her.
table Beside | size: (Int, Int) | ann: Rect                 | near: Rect             | far: Rect {
  left       | (400, 100)       | Rect.at(150, 0, 100, 100) | Rect.at(145, 45, 5, 5) | Rect.at(135, 45, 5, 5)
  right      | (400, 100)       | Rect.at(150, 0, 100, 100) | Rect.at(250, 45, 5, 5) | Rect.at(260, 45, 5, 5)
  above      | (100, 400)       | Rect.at(0, 150, 100, 100) | Rect.at(45, 145, 5, 5) | Rect.at(45, 135, 5, 5)
  below      | (100, 400)       | Rect.at(0, 150, 100, 100) | Rect.at(45, 250, 5, 5) | Rect.at(45, 260, 5, 5)
}

test "of two who could be blamed, it's the one who sticks out further" (side: Beside) {
  ann = Mark { name: "Ann", kind: :required, rect: side.ann, weight: 1000 }
  near = Mark { name: "near", kind: :required, rect: side.near }
  far = Mark { name: "far", kind: :required, rect: side.far }
  marks: List<Mark> = each([ann, near, far], [ann, far, near])
  job = Job(Photo { width: side.size.0, height: side.size.1, marks }, Shape { ratio: Ratio(1, 1) })
  expect cause_of_padding(job) == some([ann, far])
}

test "a subject's minimum margin counts toward how far it sticks out" {
  marks: List<Mark> = [
    Mark { name: "Ann", kind: :required, rect: Rect.at(175, 0, 50, 100), weight: 1000 },
    Mark { name: "slim", kind: :required, rect: Rect.at(268, 45, 2, 5) },
    Mark { name: "wide", kind: :required, rect: Rect.at(235, 45, 30, 5) },
  ]
  shape = Shape { ratio: Ratio(1, 1), min_margin_percent: 50 }
  expect cause_of_padding(Job(Photo { width: 400, height: 100, marks }, shape)) is some(blamed)
    and blamed.map(mark => mark.name) == ["Ann", "wide"]
}

test "where either of two pairs would be fair to blame, just one is named" {
  // The dog forces padding with either of the others. Their centre is 1.67 across, and then 1.5.
  marks: List<Mark> = [
    Mark { name: "dog", kind: :optional, rect: Rect.at(1, 4, 2, 3) },
    Mark { name: "Ann", kind: :required, rect: Rect.at(0, 2, 1, 3), weight: each(4, 5) },
    Mark { name: "Bob", kind: :required, rect: Rect.at(3, 2, 2, 3), weight: 2 },
  ]
  job = Job(Photo { width: 5, height: 7, marks }, Shape { ratio: Ratio(1, 1), caption_percent: 15 })
  expect cause_of_padding(job) is some(blamed)
    and blamed.map(mark => mark.name) is ["dog", "Ann" | "Bob"]
}

test "in an image that's too small, a subject is only blamed if it adds to the padding" {
  width = each(100, 101, 102, 400)
  ann = subject("Ann", :required, 0, width)
  photo = Photo { width: 400, height: 100, marks: [ann] }
  blamed = cause_of_padding(Job(photo, Shape { ratio: Ratio(1, 1), min_width: 101 }))
  if width > 101 { expect blamed == some([ann]) } else { expect blamed is none }
}

// The blamed marks are those of separate conflicts, and the model agrees that each is one.
fn expect_true_conflicts(drawn: Scene) {
  scene = drawn.in_force()
  job = Job(scene.photo(), scene.shape())
  marks = job.photo.marks
  match cause_of_padding(job) {
    none => expect not scene.forces_padding(marks)
    some(blamed) => {
      expect not scene.forces_padding(marks.filter(mark => not blamed.has(mark)))
      found = conflicts(job)
      expect is_same_set(blamed, found.flat_map(conflict => conflict))
      for conflict in found {
        expect scene.forces_padding(conflict)
        expect conflict.all(
          spared => not scene.forces_padding(conflict.filter(mark => mark != spared))
        )
      }
    }
  }
}

fn is_same_set(a: [Mark], b: [Mark]) -> Bool {
  a.size == b.size and a.all(mark => b.has(mark)) and not a.is_empty()
}

test "blame agrees with trying every frame" (scene: Scene) { expect_true_conflicts(scene) }

test "blame agrees with trying every frame, on drawn scenes" {
  (kind, seed) = each<(SceneKind, Int)>((:plain, 2), (:with_margin, 9), (:with_max_width, 14))
  for scene in draw_scenes(kind, seed, count: 1000) { expect_true_conflicts(scene) }
}
