# Subject Safe Photo Crops

A photo sharing service shows each upload in several shapes, such as a square, a banner and a tall
card. `safecrop` is a command that chooses the crop for each shape. You give it the photo's size and
rectangles that mark what's in it, and it never opens the picture itself.

Each crop has exactly the proportions that you asked for. It keeps the required subjects whole,
never slices an optional one and leaves room for a caption. When no crop inside the photo will do,
the command says how to pad the image and which subjects forced that.

## Running it

The file examples/picnic.json describes a photo of a picnic. Ann and Bob have to be in every crop,
the dog and the kite would be good to keep, and the bin is better left out:

    {
      "width": 4000,
      "height": 3000,
      "marks": [
        {"name": "Ann", "kind": "required", "x": 900, "y": 900, "width": 600, "height": 900},
        {"name": "Bob", "kind": "required", "x": 2400, "y": 950, "width": 650, "height": 900},
        {"name": "dog", "kind": "optional", "x": 3150, "y": 1500, "width": 500, "height": 400, "weight": 5},
        {"name": "kite", "kind": "optional", "x": 200, "y": 100, "width": 300, "height": 300, "weight": 2},
        {"name": "bin", "kind": "blemish", "x": 100, "y": 2300, "width": 400, "height": 600, "weight": 3}
      ]
    }

From the top of the project, build the command and run it on that file:

    stet build -o tmp/safecrop
    tmp/safecrop examples/picnic.json

It prints a crop for each of the three usual shapes:

    square: 3000x3000 at (650, 0), score 5
      caption: 3000x450 at (650, 2550)
      kept: Ann, Bob, dog
      left out: kite

    banner: 3999x1333 at (0, 808), score 5
      caption: 3999x200 at (0, 1941)
      kept: Ann, Bob, dog
      left out: kite

    card: 2150x3225 at (900, 0), score 0
      padding: left 0, top 0, right 0, bottom 225
      forced by: Ann, Bob
      caption: 2150x484 at (900, 2741)
      kept: Ann, Bob
      left out: dog, kite

Each crop is given by its size and its top left corner, and so is the strip for its caption. The
square and the banner score 5 for keeping the dog. No card inside the photo is wide enough for both
Ann and Bob, so that one needs 225 rows of padding below the image.

With no file, it reads standard input. `--json` prints the same answer on one line:

    echo '{"width": 400, "height": 300,
      "marks": [{"name": "bus", "kind": "required", "x": 20, "y": 100, "width": 340, "height": 50}],
      "shapes": [{"name": "tile", "ratio": "1:1", "caption_percent": 10}]}' | tmp/safecrop --json

    {"crops":[{"shape":"tile","crop":{"x":20,"y":-28,"width":340,"height":340},"caption":{"x":20,"y":278,"width":340,"height":34},"score":0,"kept":["bus"],"left_out":[],"blemishes":[],"padding":{"left":0,"top":28,"right":0,"bottom":12,"forced_by":["bus"]}}]}

Positions count from the top left corner of the unpadded image, so they're negative in padding above
it or to its left. `padding` and `caption` are left out where there's none.

Programs must read `--json`, since the text report can be ambiguous: a subject named "Ann, Bob"
reads as two, and control characters in names are replaced. `--json` gives names back exactly,
including characters that could control a terminal, so it isn't meant to be shown on one.

It exits with 0, even if it pads. It exits with 1 for a mistake in the input, with 2 for a wrong
option or a file that can't be read, and with 3 if output was lost.

## The input

The input is one JSON object, which gives the image's size, its *marks* and the *shapes* to crop it
to. A mark is a rectangle of one of three kinds:

- A *required* subject is always kept whole, and clear of the caption. Its weight is how strongly it
  draws the crop's centre toward itself.
- An *optional* subject is either kept like that or left out altogether. Keeping it adds its weight
  to the crop's score.
- A *blemish* is something that you'd rather not show. Showing any of it takes its weight from the
  score.

A shape gives a crop's proportions, the strip that it leaves for a caption and any limits on its
width. The part of a crop that the caption leaves is its *clear part*.

| Field | Meaning | Default |
|-|-|-|
| `width`, `height` | The image's size in pixels | |
| `marks` | A list of rectangles, each inside the image | none |
| `marks[].name` | A name that no other mark has | |
| `marks[].kind` | `required`, `optional` or `blemish` | |
| `marks[].x`, `y`, `width`, `height` | Its top left corner and its size | |
| `marks[].weight` | How much it matters, from 0 | 1 |
| `shapes` | A list of the shapes to crop to | square 1:1, banner 3:1, card 2:3 |
| `shapes[].name` | A name that no other shape has | |
| `shapes[].ratio` | Width to height, as in `"16:9"` | |
| `shapes[].caption_percent` | The caption's share of the height, 0 to 90, rounded up to a pixel | 15 |
| `shapes[].caption_edge` | `top` or `bottom` | `bottom` |
| `shapes[].min_width` | The narrowest crop that's of any use | 1 |
| `shapes[].max_width` | The widest crop that's wanted, no less than `min_width` | no limit |
| `shapes[].min_margin_percent` | The margin to insist on, 0 to 100 | 0 |
| `shapes[].margin_percent` | The margin to wish for, from that minimum to 100 | the minimum |

Numbers are whole, and at most 1,000,000. An unknown field is refused.

## Margins

A shape can ask for room around the subjects that it keeps. It insists on `min_margin_percent`, and
wishes for `margin_percent`.

A subject's *surround* at p percent is its rectangle, grown left and right by p% of its width each,
and up and down by p% of its height each. Each amount is rounded up to a pixel. The surround is then
cut back to the image, so a subject needs no room beyond the photo's edge. Surrounds may overlap
other marks, and blemishes have none.

A crop's *margin* is the greatest whole percent, up to `margin_percent`, at which the surround of
every kept subject is wholly in the clear part. If no subject is kept, it's `margin_percent`.

The minimum may cost score or size, or call for padding. Wishing for more than that costs none of
them. If `margin_percent` is above 0, the answer gives the margin, and the *tight* subjects: those
that are kept with less room than was wished for. The picnic's square with a `margin_percent` of 30
is:

    square: 3000x3000 at (760, 0), score 5
      caption: 3000x450 at (760, 2550)
      margin: 22%
      tight: Ann, dog
      kept: Ann, Bob, dog
      left out: kite

In JSON, that answer ends with `"margin":{"percent":22,"tight":["Ann","dog"]}`.

## Which crop is best

A crop is allowed if at least one pixel of the image is in its clear part, and its margin is at
least `min_margin_percent`. Each required subject has to be wholly in the clear part, and each
optional subject either that or wholly outside the crop. The surround of one that's left out may be
in the crop. Among the allowed crops, the first difference decides:

1. The least padding, as a share of the crop.
2. The highest score: the weights of the optional subjects that it keeps, less those of the
   blemishes that are even partly in it.
3. The largest size.
4. The greatest margin.
5. The clear part's centre nearest the weighted centre of the required subjects' own rectangles,
   across plus down. If they weigh nothing, it's the image's centre. Nothing is rounded, so the
   nearer crop wins, however slightly nearer it is.
6. The highest up, and then the furthest left.

### Keeping a crop large with `min_width`

Size only comes third, so a crop may shrink a long way to lose a blemish. It also shrinks to avoid
padding or to lessen its share, at any cost in score. Set `min_width` to limit both. Here, an
optional painting nearly fills the photo:

    echo '{"width": 1200, "height": 900,
      "marks": [{"name": "painting", "kind": "optional", "x": 20, "y": 20,
                 "width": 1160, "height": 880, "weight": 1000000}],
      "shapes": [{"name": "scrap", "ratio": "1:1"},
                 {"name": "usable", "ratio": "1:1", "min_width": 300}]}' | tmp/safecrop

Keeping it takes padding, so without a `min_width` the best square is a scrap of background:

    scrap: 20x20 at (590, 0), score 0
      caption: 20x3 at (590, 17)
      left out: painting

    usable: 1160x1160 at (20, -43), score 1000000
      padding: left 0, top 43, right 0, bottom 217
      forced by: painting
      caption: 1160x174 at (20, 943)
      kept: painting

In the same way, a crop that has to be padded will give up a subject of any weight for a slightly
smaller share of padding.

### Getting closer with `max_width`

To get in closer, set `max_width`. Only the allowed crops that are no wider are then compared, and
padding and blame are worked out among them. That may cost score or wished margin, or call for
padding. The crop may be narrower than the limit: at 3:1, a `max_width` of 500 gives at most
498x166.

**If no allowed crop is that narrow, `max_width` is raised** to the width of the narrowest that is,
padded or not, even beyond 1,000,000. That happens if a required subject or its minimum margin
doesn't fit, if every such crop would slice an optional subject, or if no size in the exact
proportions has both a width in range and room beside its caption. The report says how far the crop
is over, and the exit code is still 0:

    close: 177x177 at (471, 300), score 0
      over max_width by 1
      caption: 177x27 at (471, 450)
      kept: Ann

In JSON, that answer ends with `"over_max_width":1`, after any `margin`. The best crop, padding and
all blame go by the raised limit. Taking out a subject may lower the limit again, and the others may
then force padding, even more than before.

## Who is blamed for padding

Padding has two causes, and both may be given:

- The image is *too small* for a shape if it would need padding with no marks at all. The text
  report says so, and in JSON `padding` has `"too_small":true`. Otherwise that field is left out.
- Subjects *force* padding if every crop that's allowed with them alone has a greater share of
  padding than the least that the unmarked image needs. `forced_by` names them, and is empty if the
  photo's marks force nothing.

If the subjects in `forced_by` would by themselves allow a smaller share of padding than the crop
has, `worsened by` names others. The two lists together need all of the padding, and wouldn't
without any one subject of the second. In JSON, `"worsened_by"` directly follows `forced_by`. Both
reports leave it out if it's empty.

## How long it takes

A few marks take milliseconds a shape, with both lists of blame, whatever the image's size, the
proportions, the margins and `max_width`, raised or not.

Crowds can take many seconds, and each shape is worked out by itself. These times are for a
6000x4000 photo, in which a face is an optional 30x30 subject, placed at random. They're from one
idle machine, and another has taken about twice as long.

| Scene | One shape (square) | Three shapes (square, banner, card) |
|-|-:|-:|
| 1,000 faces | 0.3 s | 0.8 s |
| 3,000 faces | 2.2 s | 6.8 s |
| 1,000 faces, `margin_percent` 50 | 0.4 s | 1.3 s |
| 1,000 faces, `min_width` 1080 | 11.8 s | 19.0 s |
| 500 faces, with a blemish on each | 0.7 s | 2.1 s |
| 1,000 faces, and two required people who force padding | 3.0 s | 4.5 s |
| 1,000 faces, and one required person who raises `max_width` | 3.2 s | 4.8 s |
| A mosaic of 400 subjects that all touch | 3.7 s | 9.2 s |

These are examples, and not limits. Time grows about with the square of the number of faces, and
faster where a hundred or more subjects are blamed together. There's no limit on time or on the
number of marks, so a service needs a timeout of its own.

To measure them on your machine, build the program and name it in `PROGRAM`. This takes a minute or
two, and prints the table:

    stet build -o tmp/safecrop
    PROGRAM=tmp/safecrop python3 slow/timings.py

## What's proved, and what's tested

What's proved holds for every input, and what's tested has only been tried on some.
`stet prove --thorough` checks the proofs, and `stet test --thorough --scripts` runs the tests.

### Proved of every answer

These hold of each answer as it's worked out. Reading and printing are covered further down.

**Your subjects are safe.**

- No pixel of a required subject is cut off or under the caption. The same goes for an optional
  subject, unless none of it is in the crop.
- At least one pixel of the image shows clear of the caption.

**The crop has the shape that you asked for.**

- It has exactly the requested proportions, is at least `min_width` wide, and has a caption strip of
  the requested height along the requested edge.
- It's within `max_width` if any allowed crop is. If none is, no allowed crop is narrower. The
  answer says how far it's over, just when it is.
- If the crop that would be chosen with no limit is within `max_width`, it's still the one chosen.

**It's the best crop, and it's described truly.**

- It's better than every other allowed crop, of any size and in any place, by the six steps above.
  So it has the least padding, none with the same padding, score and size has a greater margin, and
  none that's otherwise as good is nearer the exact centre.
- The score is that crop's. The lists of what's kept, what's left out, who is tight and which
  blemishes show have just the names that they should, in the order of the input.

**You get the margin that you're told, and wishing for more is free.**

- A margin is given just when `margin_percent` is above 0. It's exactly that crop's margin, so every
  kept subject has that much room, and it's never below the minimum.
- Wishing for more than the minimum margin doesn't change the amount of padding, the score, the size
  or who is in either list of blame.

**The image is only padded when it has to be.**

- There's padding only if no crop without padding is allowed, and it's exactly what the crop reaches
  beyond the image.
- The image is called too small just when it would need padding with no marks.

**The blame is fair.**

- Somebody is named just when the crop has a greater share of padding than the unmarked image needs.
- Any subjects in `forced_by` force padding by themselves, and the other marks don't. If the
  required subjects force padding by themselves, so do those of them that are named.
- Nobody in `forced_by` is a bystander. They make up separate groups, each of which forces padding,
  and wouldn't without any one of its members.
- With only the subjects in `forced_by` and `worsened_by`, every allowed crop has at least this
  crop's share of padding. Without any one of those in `worsened_by`, that's no longer so.
- Those in `worsened_by` are in the order of the input, and none of them is in `forced_by`.

**You get an answer.**

- Choosing a crop comes to an end, though the proof doesn't say how soon.
- It doesn't overflow or crash, unless it runs out of stack or memory, or the score doesn't fit in
  64 bits. That would take trillions of marks, and is checked as it runs.

With a `max_width`, what's proved about the best crop, padding and blame goes by the crops within
that limit, or within the raised limit if it had to be raised. That same limit is used where blame
speaks of only some of the marks.

### Proved of the input and the output

These hold given that Stet's JSON library is right.

- Once the JSON is decoded, the size and every mark and shape reach the request unchanged, apart
  from putting ratios in their lowest terms and taking the minimum for a missing `margin_percent`.
- Input that can't be decoded is refused. Other input is refused just when it has an empty list of
  shapes, a repeated name, a mark outside the image, a ratio that isn't two numbers in range, a
  `max_width` below `min_width` or a `margin_percent` below its minimum.
- The JSON that's made for `--json` gives the answers' numbers and names unchanged.

### Only tested

- The JSON's field names, defaults and limits, the error messages and the exit codes.
- That the command passes the photo, each shape and its wished margin to `choose`, and prints the
  answers in order.
- The text report. It's compared with a model that tries every frame on tiny photos, and with the
  JSON on the largest image. The model also checks the crops, scores, margins, lists and blame a
  second way.
- Which subjects are blamed, when more than one set of them would be fair.
- That a few marks are quick to crop and to blame, at any size and with any margins or `max_width`.
- That reading and printing don't crash, and that the search doesn't run out of stack.

## Finding your way in the code

- Start with `choose` in src/choices.stet. The claims about every answer are on it, and on
  `wishing_is_free` and `max_width_spares_narrow_crops` below it. NOTES.md lists their rules.
- Those claims use the words of src/promises.stet and src/answer_promises.stet, which are kept apart
  from the search's own rules in src/rules.stet. src/proofs/agreement.stet proves that the two
  wordings agree. Only the claim that a wish doesn't change who is blamed refers to the search's own
  code.
- Every lemma is in src/proofs/. Apart from the agreement, each file is named for its module.
- A module's tests are beside it, and those of the whole command are in src/main.tests and
  src/end_to_end/. src/model.tests is the model that tries every frame. The scripts in test/ run the
  built program.
