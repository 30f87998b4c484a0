# Notes

## Open questions
There are none.

## Rules that must always hold
1. A required subject is never cut, and never covered by the caption.
2. An optional subject is never sliced. It's wholly in, clear of the caption, or wholly out.
3. A crop is whole pixels, in exactly the proportions that I asked for, with room for my caption.
4. My photo is padded only if no crop would do, and then by as little as will do.
5. No crop that keeps these rules is better than the one that I get.
6. If my subjects make the padding greater than my image's size alone would, I'm told who. They
   really force it, and without them it would be no greater.
7. Of the allowed crops with the best padding, score, size and margin, none is nearer the exact
   weighted centre of my required subjects than the one that I get.
8. Some of my photo always shows clear of the caption.
9. I'm told that my image is too small just when it is.
10. Every kept subject has at least the margin that I'm told, which is never below my minimum.
11. Wishing for more margin than my minimum never costs me padding, score or size, and never changes
    who is blamed.
12. No allowed crop with the same padding share, score and size has a greater margin than mine.
13. My crop is over `max_width` only if no allowed crop is within it. Then no allowed crop is
    narrower than mine, and I'm told how far over it is. The limit is raised to my crop's width,
    even beyond 1,000,000. Rules 4 to 7, 12 and 16 go by the crops within the limit, raised or not.
14. A shape without `max_width` has no limit on its width.
15. If the crop that I'd get without `max_width` is no wider than it, I still get that crop.
16. The subjects that I'm told of need all of my padding by themselves, and nobody is said to worsen
    it needlessly.

## Rules that the owner has settled
- The caption never covers an optional subject. It's wholly in the clear or wholly outside.
- If the required subjects can only be kept by slicing an optional one, the image is padded, and the
  optional subject is named among those that forced it.
- The caption doesn't hide a blemish, since a caption may be see-through.
- The best crop has, in order, the least share of padding, the highest score, the largest size, the
  greatest margin and the best centring. So a crop shrinks as far as it must to lose a blemish or to
  do without padding, unless its shape has a `min_width`.
- A crop is only allowed if its margin is at least `min_margin_percent`. That may cost score or
  size, or call for padding, and blame goes by it. It has no bearing on whether the image is too
  small.
- A subject needs no margin beyond the photo's edge, and none if it's left out. Centring is measured
  from the subjects' own rectangles.
- Keeping within `max_width` may cost score or wished margin. Padding and blame are worked out among
  the crops that are within it, so it may call for padding that a wider crop wouldn't need.
- The best crop, padding and all blame go by a raised `max_width`, and the narrowest crop sets it
  even if it's padded. Blame keeps that limit while it judges fewer subjects. Really taking a
  subject out may lower the limit again, and then the others may force padding.
- The three shapes are a square of 1:1, a banner of 3:1 and a card of 2:3, each with a caption over
  its bottom 15%, no `min_width` or `max_width` and no margin. The input can ask for others.
- Sizes, weights and the terms of a ratio go up to 1,000,000, and a caption up to 90%, so that all
  arithmetic is exact.
- There's no limit on time or on the number of marks. A few marks take a fraction of a second, with
  any margins and any `max_width`.
- Where several sets of subjects would be fair to blame, a new version may name a different one. The
  same input always gives the same names.
- A name is only refused if it's blank or repeated. The text report replaces control characters in
  names, and `--json` gives them back exactly.

## Other rules
- A rectangle that only touches the edge of the frame or of the caption isn't cut or covered.
- Where several sets of subjects could take the blame for padding, one is named. It favours required
  subjects, and those that stick out furthest, counting their minimum margin.
- No bystander is blamed. Each subject in `forced_by` is one of a group that forces padding, and
  wouldn't without that subject. No subject is counted in two groups.
- Names are listed in the order of the input.
