# Reviews

## 2027-01-08, at 6a71f5b: no bug found

### What was tried
- About 23,000 tiny photos, against a new model that tries every frame, with margins, both caption
  edges, `min_width` and `max_width`. Crops, scores, lists, margins and `too_small` all agreed. The
  blamed subjects forced padding, and the others didn't.
- About 1.9 million requests with up to 8 marks and sides up to 1,000,000, drawn at random and then
  changed step by step to be slower. None panicked, and none that the search kept took 0.02 s.
- Crowds, rows, grids and mosaics of 300 to 3,000 marks. See 4 below.
- Each edge of `max_width`, odd numbers, ratios and names, repeated and unknown fields, a byte-order
  mark, deep nesting, empty, doubled and unfinished input, a link, a pipe, a folder, closed output,
  and the program's own output as its input. Each was answered, or refused with the right exit code.

### For the owner to decide
These follow from what README.md or NOTES.md says, so they aren't counted as bugs, but they could
hurt a user. The first three come from the open question in NOTES.md.

1. **A `max_width` that's a pixel too small gives the largest crop, with no warning.** In a 1200x900
   photo with a required 120x150 face at (500, 300), a 1:1 shape with a `max_width` of 177 gets
   177x177. With 176 it gets 900x900 and exit code 0, and neither report says that the limit was
   dropped. That's the speck that the ticket complains of. A service with one limit for all uploads
   will meet it whenever a face is a little too large.

2. **A range of widths with no exact size is dropped in the same way, for every photo.** The ticket
   lets `max_width` equal `min_width`. But this gets 4000x2250, since a 16:9 width is a multiple of
   16. The shape alone shows that it can't be met, so it could be refused as a mistake.

       {"width": 4000, "height": 3000,
        "shapes": [{"name": "a", "ratio": "16:9", "min_width": 1000, "max_width": 1000}]}

3. **Once the limit is dropped, taking out the blamed subject can bring more padding.** This gets
   950x950 with 5% padding, forced by the bus alone. Without the bus the limit applies again, and it
   gets 300x300 with 30% padding, forced by the tree. So "without them it would be no greater", in
   rule 6 of NOTES.md, only holds here if `max_width` is taken out too.

       {"width": 1200, "height": 900, "marks": [
         {"name": "Ann", "kind": "required", "x": 100, "y": 100, "width": 100, "height": 100},
         {"name": "tree", "kind": "optional", "x": 210, "y": 0, "width": 700, "height": 700},
         {"name": "bus", "kind": "required", "x": 100, "y": 710, "width": 950, "height": 50}],
        "shapes": [{"name": "a", "ratio": "1:1", "min_width": 300, "max_width": 400}]}

4. **An ordinary `min_width` can make a scattered crowd slow.** With `n = 1000`, this request takes
   about 9 s and blames 144 subjects, against 0.2 s with no `min_width`. With `n = 2000` it takes
   about 77 s and blames 809. Those times were taken with four runs at once on four cores. README.md
   warns of hundreds of subjects that force padding together, but it also says that a thousand
   scattered marks take under a second, so a reader may not expect this.

       import json, random
       n, r = 1000, random.Random(1)
       marks = [dict(name=str(i), kind="optional", x=r.randrange(5970), y=r.randrange(3970),
                     width=30, height=30) for i in range(n)]
       shape = dict(name="s", ratio="1:1", min_width=1080)
       print(json.dumps(dict(width=6000, height=4000, marks=marks, shapes=[shape])))
