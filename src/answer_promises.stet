// What's promised of an answer's own fields, for the claims on `choose` to use.
//
// Like promises.stet, these must never call the code that they judge, however alike the two look.
import ./answers { Area, Blame, Choice, Padding }
import ./geometry { Rect }
import ./photos { Mark, Photo }
import ./promises { Frame, is_kept, is_left_out, is_tight, is_visible_blemish, names_of, score_of }
import ./shapes { Shape }

pub spec fn blame_in(choice: Choice) -> Blame {
  padding = choice.padding else return Blame {}
  Blame { forced_by: padding.forced_by, worsened_by: padding.worsened_by }
}

pub spec fn marks_named(padding: Padding, photo: Photo) -> [Mark] {
  photo.marks.filter(mark => padding.forced_by.has(mark.name) or padding.worsened_by.has(mark.name))
}

// The score and the lists of names are those of the crop. Names are in the order of the input.
pub spec fn is_described(choice: Choice, marks: [Mark], shape: Shape) -> Bool {
  frame = choice.crop.frame()
  choice.score == score_of(marks, shape, frame)
    and choice.kept == names_of(marks.filter(mark => is_kept(shape, frame, mark)))
    and choice.left_out == names_of(marks.filter(mark => is_left_out(frame, mark)))
    and choice.blemishes == names_of(marks.filter(mark => is_visible_blemish(frame, mark)))
}

pub spec fn tight_names(photo: Photo, shape: Shape, frame: Frame, wish: Int) -> [Text] {
  names_of(photo.marks.filter(mark => is_tight(photo, shape, frame, mark, wish)))
}

spec fn has_pixel(area: Area, x: Int, y: Int) -> Bool {
  area.x <= x < area.x + area.width and area.y <= y < area.y + area.height
}

spec fn is_visible(choice: Choice, x: Int, y: Int) -> Bool {
  has_pixel(choice.crop, x, y) and not (choice.caption is some(strip) and has_pixel(strip, x, y))
}

pub spec fn is_all_visible(choice: Choice, rect: Rect) -> Bool {
  every x in rect.left..rect.right, y in rect.top..rect.bottom { is_visible(choice, x, y) }
}

pub spec fn is_partly_visible(choice: Choice, rect: Rect) -> Bool {
  any x in rect.left..rect.right, y in rect.top..rect.bottom { is_visible(choice, x, y) }
}

pub spec fn is_all_outside(choice: Choice, rect: Rect) -> Bool {
  every x in rect.left..rect.right, y in rect.top..rect.bottom { not has_pixel(choice.crop, x, y) }
}

pub spec fn has_caption_strip(choice: Choice, shape: Shape) -> Bool {
  crop = choice.crop
  strip = choice.caption else return shape.caption_percent == 0
  shape.caption_percent > 0
    and strip.x == crop.x
    and strip.width == crop.width
    and 0 <= 100 * strip.height - shape.caption_percent * crop.height < 100
    and strip.y
      == if shape.caption_edge is :top { crop.y } else { crop.y + crop.height - strip.height }
}

pub spec fn has_exact_padding(choice: Choice, photo: Photo) -> Bool {
  Area { x, y, width, height } = choice.crop
  beyond = [-x, -y, x + width - photo.width, y + height - photo.height]
  padding = choice.padding else return beyond.all(pixels => pixels <= 0)
  padding.left == max(beyond[0], 0)
    and padding.top == max(beyond[1], 0)
    and padding.right == max(beyond[2], 0)
    and padding.bottom == max(beyond[3], 0)
}
