// The answer for one shape, as it's reported. These fields are those of `--json`.
import json { Json }
import ./promises { Frame }

pub data Choice {
  shape: Text,
  crop: Area,
  caption: Area?,
  score: Int,
  kept: List<Text>,
  left_out: List<Text>,
  blemishes: List<Text>,
  padding: Padding?,
  margin: Room?,
  over_max_width: Int?,
}

pub Choice is Json

// These are the unpadded image's coordinates, so x and y are negative in padding.
pub data Area { x: Int, y: Int, width: Int, height: Int }

// The pixels to add on each side of the image, and why. Both reasons may apply.
pub data Padding {
  left: Int,
  top: Int,
  right: Int,
  bottom: Int,
  forced_by: List<Text>,         // These make its share greater than the image's size alone would.
  worsened_by: List<Text> = [],  // Together with those, these need all of it.
  too_small: Bool = false,       // The image would need padding with no marks at all.
}

pub Padding is Json { omits_defaults = true }

// The two lists of names that a Padding gives.
pub data Blame { forced_by: List<Text> = [], worsened_by: List<Text> = [] }

// Every kept subject has a margin of `percent`. The tight ones have less than was wished for.
pub data Room { percent: Int, tight: List<Text> }

pub spec fn Area.frame(self) -> Frame { Frame { x: @x, y: @y, width: @width, height: @height } }
