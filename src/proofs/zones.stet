part of zones

spec fn are_between(gaps: Gaps, least: Gaps, most: Gaps) -> Bool {
  least.across <= gaps.across <= most.across
    and least.above_line <= gaps.above_line <= most.above_line
    and least.below_line <= gaps.below_line <= most.below_line
}

proof fn gaps_grow(shape: Shape, small: Scale, at: Placement, large: Scale) {
  require small <= at.scale <= large

  claim are_between(
    gaps_of(shape.crop(at), shape.caption_edge),
    gaps_at(shape, small),
    gaps_at(shape, large),
  )

  parts_grow(shape, Placement { scale: small, x: 0, y: 0 }, at)
  parts_grow(shape, at, Placement { scale: large, x: 0, y: 0 })
}
