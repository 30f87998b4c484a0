// What can be said about all of a zone's crops at once.
import ./margins { Margin }
import ./photos { Mark }
import ./rules { gives_room, shows }
import ./shapes { Crop }

// The edges of every crop in a zone lie between those of these two. `Zone.bounds` makes them.
pub data Bounds {
  outer: Crop,  // This contains every crop, so no crop keeps or shows what it doesn't.
  inner: Crop,  // Every crop keeps and shows what this does. Its edges may have crossed.
}

// Whether each crop either keeps this mark or harms it. A crowd spends much of its time here, and
// measured a few percent slower with a `match`.
pub fn Bounds.has_to_keep(self, mark: Mark) -> Bool {
  if mark.kind is :optional { shows(@inner, mark) } else { mark.kind is :required }
}

pub fn Bounds.always_harms(self, mark: Mark, margin: Margin) -> Bool {
  @has_to_keep(mark) and not gives_room(@outer, mark, margin)
}

pub fn Bounds.may_harm(self, mark: Mark, margin: Margin) -> Bool {
  match mark.kind {
    :required => not gives_room(@inner, mark, margin)
    :optional => shows(@outer, mark) and not gives_room(@inner, mark, margin)
    :blemish => false
  }
}

// The most that a mark adds to the score of a crop that doesn't harm it.
pub fn Bounds.best_worth(self, mark: Mark, margin: Margin) -> Int {
  match mark.kind {
    :required => 0
    :optional => if gives_room(@outer, mark, margin) { mark.weight } else { 0 }
    :blemish => if shows(@inner, mark) { -mark.weight } else { 0 }
  }
}

// Whether this crop lies between the inner bound and the outer one.
pub spec fn Bounds.hold_for(self, crop: Crop) -> Bool {
  @outer.frame.contains(crop.frame)
    and @outer.clear.contains(crop.clear)
    and crop.frame.contains(@inner.frame)
    and crop.clear.contains(@inner.clear)
}
