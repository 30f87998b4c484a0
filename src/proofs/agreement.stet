// Proofs that the rules which the search goes by mean just what promises.stet says. The search
// speaks of placements and fills, and the promises of frames and padding. This file relates those
// terms, and each part builds on the ones before it.
part agreement/crops, agreement/reach, agreement/padding, agreement/blame, agreement/order

import ../geometry { Rect }
import ../margins { Margin, MarginPercent }
import ../photos { Mark, Photo, is_in_image }
import ../promises {
  Frame, edges_decide, forces_padding, has_extra_padding, has_margin, has_pixels, has_shape,
  has_smaller_share_of_padding, is_allowed, is_best, is_better, is_kept, is_least_padded,
  is_left_out, is_tight, is_visible_blemish, least_padding_decides, margin_of, names_of,
  needs_all_padding, needs_padding, off_centre, padding_is_outside, padding_pixels,
  paddings_are_ordered, score_of, shows_image,
}
import ../rules {
  Fill, Job, gives_room, is_ahead_of, is_fuller, keeps, none_is_fuller, outranks, shows,
  ties_are_level,
}
import ../search { whole_image }
import ../shapes { Placement, Shape, max_scale, only_multiples_match }
import ../wishes { is_roomiest }

pub spec fn frame_at(shape: Shape, at: Placement) -> Frame {
  Frame {
    x: at.x,
    y: at.y,
    width: shape.ratio.width * at.scale,
    height: shape.ratio.height * at.scale,
  }
}

pub spec fn has_fill(photo: Photo, frame: Frame, fill: Fill) -> Bool {
  fill.frame_pixels == frame.pixels()
    and fill.image_pixels == frame.pixels() - padding_pixels(photo, frame)
}
