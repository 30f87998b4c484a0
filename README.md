# Subject Safe Photo Crops

`safecrop` chooses crops at exact proportions that keep required subjects whole, never slice
optional ones and leave room for a caption. When no crop will do, it says how to pad the image and
which subjects forced that. It works on sizes and rectangles, and never opens the picture itself.

## Running it

    stet build -o tmp/safecrop
    tmp/safecrop examples/picnic.json

This prints:

    square: 3000x3000 at (650, 0), score 5
      caption: 3000x450 at (650, 2550)
      kept: Ann, Bob, dog
      left out: kite

    banner: 3999x1333 at (0, 808), score 5
      caption: 3999x200 at (0, 1941)
      kept: Ann, Bob, dog
      left out: kite

    card: 2150x3225 at (900, 0), score 0
      padding: left 0, top 0, right 0, bottom 225
      forced by: Ann, Bob
      caption: 2150x484 at (900, 2741)
      kept: Ann, Bob
      left out: dog, kite

With no file, it reads standard input. `--json` prints the same answer on one line:

    echo '{"width": 400, "height": 300,
      "marks": [{"name": "bus", "kind": "required", "x": 20, "y": 100, "width": 340, "height": 50}],
      "shapes": [{"name": "tile", "ratio": "1:1", "caption_percent": 10}]}' | tmp/safecrop --json

    {"crops":[{"shape":"tile","crop":{"x":20,"y":-28,"width":340,"height":340},"caption":{"x":20,"y":278,"width":340,"height":34},"score":0,"kept":["bus"],"left_out":[],"blemishes":[],"padding":{"left":0,"top":28,"right":0,"bottom":12,"forced_by":["bus"]}}]}

Positions count from the top left corner of the unpadded image, so they're negative in padding above
it or to its left. `padding` and `caption` are left out where there's none. `forced_by` is empty if
the image is too small for the shape, whatever is in it.

It exits with 0, even if it pads. It exits with 1 for a mistake in the input, with 2 for a wrong
option or a file that can't be read, and with 3 if output was lost.

## The input

| Field | Meaning | Default |
|-|-|-|
| `width`, `height` | The image's size in pixels | |
| `marks` | A list of rectangles, each inside the image | none |
| `marks[].name` | A name that no other mark has | |
| `marks[].kind` | `required`, `optional` or `blemish` | |
| `marks[].x`, `y`, `width`, `height` | Its top left corner and its size | |
| `marks[].weight` | How much it matters, from 0 | 1 |
| `shapes` | A list of the shapes to crop to | square 1:1, banner 3:1, card 2:3 |
| `shapes[].name` | A name that no other shape has | |
| `shapes[].ratio` | Width to height, as in `"16:9"` | |
| `shapes[].caption_percent` | The caption's share of the height, 0 to 90, rounded up to a pixel | 15 |
| `shapes[].caption_edge` | `top` or `bottom` | `bottom` |
| `shapes[].min_width` | The narrowest crop that's of any use | 1 |

Numbers are whole, and at most 1,000,000. An unknown field is refused.

## Which crop is best

A crop is allowed if each required subject is wholly in it and clear of the caption, and each
optional subject is either that or wholly outside it. Among those, the first difference decides:

1. The least padding, as a share of the crop.
2. The highest score: the weights of the optional subjects that it keeps, less those of the
   blemishes that are even partly in it.
3. The largest size.
4. The clear part's centre nearest the weighted centre of the required subjects, across plus down.
   If they weigh nothing, it's the image's centre. Nothing is rounded, so the nearer crop wins,
   however slightly nearer it is.
5. The highest up, and then the furthest left.

So a crop may shrink a long way to lose a blemish. Set `min_width` to stop that.

A thousand scattered marks take about a second. Time grows steeply beyond that, or if hundreds of
subjects force padding together: a mosaic of 400 subjects that all touch takes about 25 seconds.

## What's proved, and what's tested

These are proved of every answer, from the parsed input to the numbers that are to be printed:

- No pixel of a required subject is cut off or under the caption. The same goes for an optional
  subject, unless none of it is in the crop.
- The crop has exactly the requested proportions, is at least `min_width` wide, and has a caption
  strip of the requested height along the requested edge.
- No allowed crop, of any size in those proportions, ranks above it.
- No allowed crop with the same padding, score and size is nearer the exact weighted centre of the
  required subjects. Any that's just as near is lower down, or is level with it and further right.
- There's padding only if no crop without padding is allowed, and it's exactly what the crop reaches
  beyond the image.
- The subjects that are blamed force padding by themselves, and the other marks don't.

The last four are proved in terms of the program's own test of what's allowed, and its own measures
of padding and score. That those match the section above is only tested, against a model that tries
every frame on tiny photos. So is the rule that each blamed subject belongs to a group that forces
padding, and wouldn't without that subject. Reading the input, printing the answer with its score
and lists of names, and finishing without a crash are only tested. Finding the weighted centre and
measuring from it are proved not to overflow, with any number of marks. Arithmetic that isn't proved
to fit is checked as it runs.
