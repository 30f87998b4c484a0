# Notes

## Open questions
SPEC.md leaves these open. Each is followed by what the program does today.

- **May the caption cover an optional subject?** No. A subject that's half under the caption looks
  as sliced as one that's half out of the frame, so it's wholly in the clear or wholly outside.
- **What if the required subjects can only be kept by slicing an optional one?** "Never slice" wins.
  The image is padded, and the optional subject is named among those that forced it.
- **Does the caption hide a blemish?** No, since a caption may be see-through.
- **What makes a crop the best?** In order: the least share of padding, the highest score, the
  largest size, and the best centring. So a crop shrinks as far as it must to lose a blemish or to
  do without padding, unless its shape has a `min_width`.
- **What are the three shapes?** A square of 1:1, a banner of 3:1 and a card of 2:3, each with a
  caption over its bottom 15%. The input can ask for others.
- **How large may the numbers be?** Sizes, weights and the terms of a ratio go up to 1,000,000, and
  a caption up to 90%, so that all arithmetic is exact. The number of marks has no limit.

## Rules that must always hold
1. A required subject is never cut, and never covered by the caption.
2. An optional subject is never sliced. It's wholly in, clear of the caption, or wholly out.
3. A crop is whole pixels, in exactly the proportions that I asked for, with room for my caption.
4. My photo is padded only if no crop would do, and then by as little as will do.
5. No crop that keeps these rules is better than the one that I get.
6. The subjects that are blamed for padding really force it, and without them there would be none.

## Other rules
- A rectangle that only touches the edge of the frame or of the caption isn't cut or covered.
- A padded frame always shows some of the image.
- Where several sets of subjects could take the blame for padding, one is named. It favours required
  subjects, and those that stick out furthest.
