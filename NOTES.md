# Notes

## Open questions
There are none.

## Rules that must always hold
Comments in src/promises.stet cite these by number.

1. A required subject is never cut, and never covered by the caption.
2. An optional subject is never sliced. It's wholly in, clear of the caption, or wholly out.
3. A crop is whole pixels, in exactly the proportions that I asked for, with room for my caption.
4. My photo is padded only if no crop would do, and then by as little as will do.
5. No crop that keeps these rules is better than the one that I get. So none with the same share of
   padding, score and size has a greater margin, and none that's otherwise as good is nearer the
   exact weighted centre of my required subjects.
6. If my subjects make the padding greater than my image's size alone would, I'm told who. Those who
   are said to force it really do, and without them it would be no greater. Together with those who
   are said to worsen it, they need all of it, and nobody is said to worsen it needlessly.
7. Some of my photo always shows clear of the caption.
8. I'm told that my image is too small just when it is.
9. Every kept subject has at least the margin that I'm told, which is never below my minimum.
10. Wishing for more margin than my minimum never costs me padding, score or size, and never changes
    who is blamed.
11. If the crop that I'd get without `max_width` is no wider than it, I still get that crop. My crop
    is over `max_width` only if no allowed crop is within it. Then no allowed crop is narrower than
    mine, I'm told how far over it is, and the limit is raised to my crop's width, even beyond
    1,000,000. Rules 4 to 6 go by the crops within the limit, raised or not.

## Other rules
- A rectangle that only touches the edge of the frame or of the caption isn't cut or covered.
- The caption doesn't hide a blemish, since a caption may be see-through.
- If the required subjects can only be kept by slicing an optional one, the image is padded, and the
  optional subject is named among those that forced it.
- Where several sets of subjects would be fair to blame, one is named. It favours required subjects,
  and those that stick out furthest, counting their minimum margin. The same input always gives the
  same names, but a new version may name a different set.
- Like the other lists of names, `forced_by` is in the order of the input.
- A name is only refused if it's blank or repeated.
