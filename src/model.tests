// A slow model for tests, which tries every frame on a tiny photo. It calls none of the real code.
import random
import ./geometry { Rect }
import ./photos { Kind, Mark, Photo }
import ./shapes { Edge, Ratio, Shape }

type Small = Int where 1 <= it <= 7
type Term = Int where 1 <= it <= 4
type Widest = Int where 1 <= it <= 56  // The largest scene fits beside any caption in this.
type Light = Int where 0 <= it <= 3
type Percent = Int where it is 0 | 15 | 25 | 34 | 50
type Room = Int where it is 0 | 1 | 33 | 34 | 50 | 51 | 100

pub data Sketch { kind: Kind, x: Small, y: Small, width: Term, height: Term, weight: Light }

pub data Scene {
  width: Small,
  height: Small,
  sketches: List<Sketch>,
  ratio: (Term, Term),
  caption_percent: Percent,
  caption_edge: Edge,
  min_width: Term,
  max_width: Widest?,
  min_margin_percent: Room,
  wish: Room,
}

// Each sketch is moved and trimmed to fit the image.
pub fn Scene.photo(self) -> Photo {
  var marks = List<Mark>()
  for index, sketch in @sketches {
    left = sketch.x % @width
    top = sketch.y % @height
    right = min(left + sketch.width, @width)
    bottom = min(top + sketch.height, @height)
    rect = Rect { left, top, right, bottom }
    marks.push(Mark { name: "{index}", kind: sketch.kind, rect, weight: sketch.weight })
  }

  Photo { width: @width, height: @height, marks }
}

pub fn Scene.shape(self) -> Shape {
  Shape {
    ratio: Ratio(@ratio.0, @ratio.1),
    caption_percent: @caption_percent,
    caption_edge: @caption_edge,
    min_width: @min_width,
    max_width: @max_width,
    min_margin_percent: @min_margin_percent,
  }
}

// A wish that's below the minimum stands for none.
pub fn Scene.margin_percent(self) -> Int { max(@wish, @min_margin_percent) }

pub data Candidate { frame: Rect, caption: Rect, score: Int, padding: Int, margin: Int }

fn pixels(rect: Rect) -> Int { (rect.right - rect.left) * (rect.bottom - rect.top) }

fn Candidate.share_of_padding(self) -> F64 { F64(@padding) / F64(pixels(@frame)) }

fn shared_pixels(a: Rect, b: Rect) -> Int {
  max(min(a.right, b.right) - max(a.left, b.left), 0)
    * max(min(a.bottom, b.bottom) - max(a.top, b.top), 0)
}

// The score, or none if the crop isn't allowed.
fn score_of(marks: [Mark], frame: Rect, caption: Rect) -> Int? {
  var score = 0
  for mark in marks {
    in_frame = shared_pixels(mark.rect, frame)
    is_whole = in_frame - shared_pixels(mark.rect, caption) == pixels(mark.rect)
    match mark.kind {
      :required => if not is_whole { return none }
      :optional => if is_whole { score += mark.weight } else if in_frame > 0 { return none }
      :blemish => if in_frame > 0 { score -= mark.weight }
    }
  }

  score
}

// The fewest whole pixels that are at least this share of a length.
fn share_of(length: Int, percent: Int) -> Int {
  var share = 0
  while share * 100 < length * percent { share += 1 }
  share
}

// Whether this is a subject in the frame, and some of the image within its margin isn't clear.
fn Scene.is_tight(self, mark: Mark, frame: Rect, caption: Rect, percent: Int) -> Bool {
  if mark.kind is :blemish or shared_pixels(mark.rect, frame) == 0 { return false }
  Rect { left, top, right, bottom } = mark.rect
  across = share_of(right - left, percent)
  down = share_of(bottom - top, percent)
  surround = Rect {
    left: max(left - across, 0),
    top: max(top - down, 0),
    right: min(right + across, @width),
    bottom: min(bottom + down, @height),
  }

  shared_pixels(surround, frame) - shared_pixels(surround, caption) < pixels(surround)
}

fn Scene.margin_of(self, marks: [Mark], frame: Rect, caption: Rect) -> Int {
  var percent = @margin_percent()
  while marks.any(mark => @is_tight(mark, frame, caption, percent)) { percent -= 1 }
  percent
}

// The names of the marks of these kinds that have some pixel in the frame, or that have none.
pub fn Scene.names(self, frame: Rect, kinds: [Kind], is_in: Bool) -> List<Text> {
  @photo().marks
    .filter(mark => kinds.has(mark.kind) and (shared_pixels(mark.rect, frame) > 0) == is_in)
    .map(mark => mark.name)
}

pub fn Scene.tight_names(self, frame: Rect, caption: Rect) -> List<Text> {
  @photo().marks
    .filter(mark => @is_tight(mark, frame, caption, @margin_percent()))
    .map(mark => mark.name)
}

// Every allowed crop, up to one that's taller than it takes to hold the whole image.
fn Scene.candidates(self, marks: [Mark]) -> List<Candidate> {
  max_height = max(2 * @height, max(@width, @min_width) * @ratio.1 / @ratio.0) + 2 * @ratio.1
  image = Rect { left: 0, top: 0, right: @width, bottom: @height }
  var found = List<Candidate>()
  for height in 1..=max_height {
    width = height * @ratio.0 / @ratio.1
    if width * @ratio.1 != height * @ratio.0 or width < @min_width { continue }
    if @max_width is some(widest) and width > widest { continue }

    strip = share_of(height, @caption_percent)
    for top in 1 - height..@height {
      for left in 1 - width..@width {
        frame = Rect { left, top, right: left + width, bottom: top + height }
        caption = match @caption_edge {
          :top => Rect { ..frame, bottom: top + strip }
          :bottom => Rect { ..frame, top: top + height - strip }
        }

        if shared_pixels(frame, image) == shared_pixels(caption, image) { continue }
        score = score_of(marks, frame, caption) else continue
        margin = @margin_of(marks, frame, caption)
        if margin < @min_margin_percent { continue }
        padding = pixels(frame) - shared_pixels(frame, image)
        found.push(Candidate { frame, caption, score, padding, margin })
      }
    }
  }

  found
}

// The scene that the answer is for. Its `max_width` is raised until some crop is allowed.
pub fn Scene.in_force(self) -> Scene {
  widest = @max_width else return self
  if not @candidates(@photo().marks).is_empty() { return self }
  Scene { ..self, max_width: widest + 1 }.in_force()
}

pub fn Scene.best(self) -> Candidate {
  marks = @photo().marks
  required = marks.filter(mark => mark.kind is :required and mark.weight > 0)
  pulls: List<(Int, Rect)> = if required.is_empty() {
    [(1, Rect { left: 0, top: 0, right: @width, bottom: @height })]
  } else {
    required.map(mark => (mark.weight, mark.rect))
  }

  best = @candidates(marks).min_by(candidate => {
    Candidate { frame, caption, score, margin, .. } = candidate
    clear_y = match @caption_edge {
      :top => caption.bottom + frame.bottom
      :bottom => frame.top + caption.top
    }

    // The pulls cancel out at the weighted centre, and grow evenly with the distance from it.
    across = pulls.sum(((weight, to)) => weight * (to.left + to.right - frame.left - frame.right))
    down = pulls.sum(((weight, to)) => weight * (to.top + to.bottom - clear_y))
    off_centre = across.abs() + down.abs()
    (
      candidate.share_of_padding(),
      (-score, -pixels(frame), -margin),
      (off_centre, frame.top, frame.left),
    )
  })

  best else panic("a scene that's in force has an allowed crop")
}

// The least share of padding that an allowed crop has, if these are the only marks.
fn Scene.least_padding(self, marks: [Mark]) -> F64 {
  least = @candidates(marks).min_by(candidate => candidate.share_of_padding())
  least?.share_of_padding() else panic("a scene that's in force has an allowed crop")
}

pub fn Scene.is_too_small(self) -> Bool { @least_padding([]) > 0.0 }

pub fn Scene.forces_padding(self, marks: [Mark]) -> Bool {
  @least_padding(marks) > @least_padding([])
}

pub fn Scene.needs_all_padding(self, marks: [Mark]) -> Bool {
  @least_padding(marks) >= @least_padding(@photo().marks)
}

pub type SceneKind = plain | with_margin | with_max_width

// Generated values lean toward the smallest, so this draws evenly, for scenes with more going on.
pub fn draw_scenes(kind: SceneKind, seed: Int, count: Int) -> List<Scene> {
  var rng = random.new(seed)
  List.filled_by(count, _ => match kind {
    :plain => draw_plain_scene(edit rng)
    :with_margin => draw_scene_with_margin(edit rng)
    :with_max_width => draw_scene_with_max_width(edit rng)
  })
}

fn draw_plain_scene(edit rng: random.Rng) -> Scene {
  var sketches = List<Sketch>()
  for _ in 0..rng.below(7) {
    sketches.push(Sketch {
      kind: Kind.all[rng.below(3)],
      x: 1 + rng.below(7),
      y: 1 + rng.below(7),
      width: 1 + rng.below(3),
      height: 1 + rng.below(3),
      weight: rng.below(4),
    })
  }

  Scene {
    width: 2 + rng.below(6),
    height: 2 + rng.below(6),
    sketches,
    ratio: (1 + rng.below(4), 1 + rng.below(4)),
    caption_percent: [0, 15, 25, 34, 50][rng.below(5)],
    caption_edge: Edge.all[rng.below(2)],
    min_width: 1 + rng.below(3),
    max_width: none,
    min_margin_percent: 0,
    wish: 0,
  }
}

fn draw_scene_with_margin(edit rng: random.Rng) -> Scene {
  percents = [0, 1, 33, 34, 50, 51, 100]
  Scene {
    ..draw_plain_scene(edit rng),
    min_margin_percent: if rng.below(2) == 0 { 0 } else { percents[rng.below(7)] },
    wish: percents[rng.below(7)],
  }
}

fn draw_scene_with_max_width(edit rng: random.Rng) -> Scene {
  scene = if rng.below(2) == 0 {
    draw_plain_scene(edit rng)
  } else {
    draw_scene_with_margin(edit rng)
  }

  Scene { ..scene, max_width: scene.min_width + rng.below(7) }
}
