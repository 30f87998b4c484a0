# Reviews

## 2027-01-08, at 6a71f5b: no bug found

### What was tried
- About 23,000 tiny photos, against a new model that tries every frame, with margins, both caption
  edges, `min_width` and `max_width`. Crops, scores, lists, margins and `too_small` all agreed. The
  blamed subjects forced padding, and the others didn't.
- About 1.9 million requests with up to 8 marks and sides up to 1,000,000, drawn at random and then
  changed step by step to be slower. None panicked, and none that the search kept took 0.02 s.
- Crowds, rows, grids and mosaics of 300 to 3,000 marks. See 4 below.
- Each edge of `max_width`, odd numbers, ratios and names, repeated and unknown fields, a byte-order
  mark, deep nesting, empty, doubled and unfinished input, a link, a pipe, a folder, closed output,
  and the program's own output as its input. Each was answered, or refused with the right exit code.

### For the owner to decide
These follow from what README.md or NOTES.md says, so they aren't counted as bugs, but they could
hurt a user. The first three come from the open question in NOTES.md.

1. **A `max_width` that's a pixel too small gives the largest crop, with no warning.** In a 1200x900
   photo with a required 120x150 face at (500, 300), a 1:1 shape with a `max_width` of 177 gets
   177x177. With 176 it gets 900x900 and exit code 0, and neither report says that the limit was
   dropped. That's the speck that the ticket complains of. A service with one limit for all uploads
   will meet it whenever a face is a little too large.

2. **A range of widths with no exact size is dropped in the same way, for every photo.** The ticket
   lets `max_width` equal `min_width`. But this gets 4000x2250, since a 16:9 width is a multiple of
   16. The shape alone shows that it can't be met, so it could be refused as a mistake.

       {"width": 4000, "height": 3000,
        "shapes": [{"name": "a", "ratio": "16:9", "min_width": 1000, "max_width": 1000}]}

3. **Once the limit is dropped, taking out the blamed subject can bring more padding.** This gets
   950x950 with 5% padding, forced by the bus alone. Without the bus the limit applies again, and it
   gets 300x300 with 30% padding, forced by the tree. So "without them it would be no greater", in
   rule 6 of NOTES.md, only holds here if `max_width` is taken out too.

       {"width": 1200, "height": 900, "marks": [
         {"name": "Ann", "kind": "required", "x": 100, "y": 100, "width": 100, "height": 100},
         {"name": "tree", "kind": "optional", "x": 210, "y": 0, "width": 700, "height": 700},
         {"name": "bus", "kind": "required", "x": 100, "y": 710, "width": 950, "height": 50}],
        "shapes": [{"name": "a", "ratio": "1:1", "min_width": 300, "max_width": 400}]}

4. **An ordinary `min_width` can make a scattered crowd slow.** With `n = 1000`, this request takes
   about 9 s and blames 144 subjects, against 0.2 s with no `min_width`. With `n = 2000` it takes
   about 77 s and blames 809. Those times were taken with four runs at once on four cores. README.md
   warns of hundreds of subjects that force padding together, but it also says that a thousand
   scattered marks take under a second, so a reader may not expect this.

       import json, random
       n, r = 1000, random.Random(1)
       marks = [dict(name=str(i), kind="optional", x=r.randrange(5970), y=r.randrange(3970),
                     width=30, height=30) for i in range(n)]
       shape = dict(name="s", ratio="1:1", min_width=1080)
       print(json.dumps(dict(width=6000, height=4000, marks=marks, shapes=[shape])))

## 2027-01-08, at 71d37cb: one small bug, of speed, and no wrong answer

### What was tried
- About 530 requests with 40 to 1,000 marks, in scenes that the last review didn't list: dust,
  scratches, a blemish on every subject, the same rectangle twice, nested marks, weights of 0, and
  crowds in perspective. Then a million marks (4 s) and 100,000 shapes (0.4 s). None panicked.
- Over 600,000 requests with 3 to 40 marks, changed step by step to be slower. That found the bug.
- Odd options and file names, pipes that don't block, a socket, a full disk, UTF-8 names with
  joiners and direction marks, UTF-16, half a surrogate pair, escaped field names, and numbers that
  are fractions or past 64 bits. Each was answered, or ended with the right exit code.
- What the claims permit: the worst crop that's still the best, and the least useful fair blame.

### The bug
**A few marks can take over a second in a huge image.** The request that this prints has eight:

    import json
    f = 10_000
    rects = [(24, 89, 17, 7), (99, 99, 1, 1), (42, 91, 1, 1), (12, 89, 1, 1),
             (9, 81, 3, 7), (3, 82, 4, 8), (77, 92, 1, 1), (71, 92, 1, 7)]
    marks = [dict(name=str(i), kind="optional" if i else "required", x=x * f, y=y * f,
                  width=w * f, height=h * f) for i, (x, y, w, h) in enumerate(rects)]
    shape = dict(name="s", ratio="1:2", caption_percent=50)
    print(json.dumps(dict(width=100 * f, height=100 * f, marks=marks, shapes=[shape])))

- It should take a fraction of a second, by NOTES.md. README.md says milliseconds, whatever the
  image's size.
- It takes 1.4 to 1.6 s of processor time on an idle machine, where test/quick.py allows 0.5 s for
  as many marks. Without the second mark, which the crop leaves out, it takes 0.001 s.
- Three marks take 0.6 s, with `rects = [(19, 95, 3, 3), (98, 99, 1, 1), (1, 95, 1, 1)]`. Eight
  others took 0.9 s for the three usual shapes together.
- The time grows with the image's side. At 6000x6000 (`f = 60`) it's 0.01 s, so nobody would notice
  with an ordinary photo. It's counted because the owner has asked for this speed at any size.

### For the owner to decide
The first three follow from README.md or NOTES.md, and the last takes only seconds, so they aren't
counted as bugs. Rectangles are x, y, width and height. The shape in 1 to 3 is the usual square.

1. **The subject that causes nearly all of the padding may not be named.** In a 1200x900 photo, Ann
   (150, 300, 100, 300) and Bob (951, 300, 100, 300) are required, and need 1 row of padding. Add an
   optional train (0, 500, 1200, 80), and it's 300 rows, but still "forced by: Ann, Bob". Taking out
   Bob leaves the same crop, and only then is the train named. NOTES.md favours required subjects,
   but also says that an optional subject is named if it would have to be sliced.

2. **An optional subject that fills the photo leaves a scrap of background, with no warning.** In a
   1200x900 photo with one optional subject (20, 20, 1160, 880), of weight 1,000,000, the square is
   20x20 at (590, 0). README.md's warning about shrinking only speaks of blemishes, and the usual
   shapes have no `min_width`.

3. **A slightly smaller share of padding outweighs any score.** In a 4000x3000 photo, Ann
   (1900, 2600, 200, 400) is required and a dog (2600, 2000, 300, 300) is optional, of weight
   1,000,000. The square is 3520x3520 and keeps the dog. Move Ann up one pixel, and it's 480x480
   without the dog, to have 14.8% of padding in place of 15%.

4. **A thousand scattered marks can take seconds with no padding at all.** Scatter 500 optional
   30x30 faces over a 6000x4000 photo, with a 4x4 blemish on each, and leave the weights at 1. The
   three usual shapes take 4 to 5 s together, where README.md says under a second.
