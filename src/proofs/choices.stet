part of choices

proof fn names_find_the_blamed(photo: Photo, shape: Shape, frame: Frame, padding: Padding) {
  require is_whole_blame(photo, shape, frame, padding.forced_by, padding.worsened_by)

  claim needs_all_padding(photo, shape, marks_named(padding, photo), frame)
}

proof fn clear_part_is_visible(choice: Choice, shape: Shape, rect: Rect) {
  spec clear = choice.crop.frame().clear_part(shape)

  require has_caption_strip(choice, shape), clear.has_some_of(rect)

  claim is_partly_visible(choice, rect)
}
