// The answer for one shape, as it's reported.
import json { Json }
import ./causes { cause_of_padding }
import ./geometry { Rect }
import ./photos { Mark, Photo }
import ./rules { Job, keeps, shows }
import ./search { best_crop }
import ./shapes { Shape }

pub data Choice {
  shape: Text,
  crop: Area,
  caption: Area?,
  score: Int,
  kept: List<Text>,
  left_out: List<Text>,
  blemishes: List<Text>,
  padding: Padding?,
}

pub Choice is Json

// These are the unpadded image's coordinates, so x and y are negative in padding.
pub data Area { x: Int, y: Int, width: Int, height: Int }

// The pixels to add on each side of the image. `forced_by` is empty if the image is just too small.
pub data Padding { left: Int, top: Int, right: Int, bottom: Int, forced_by: List<Text> }

pub fn choose(photo: Photo, name: Str, shape: Shape) -> Choice {
  job = Job(photo, shape)
  at = best_crop(job)
  crop = shape.crop(at)
  Choice {
    shape: name,
    crop: area_of(crop.frame),
    caption: if shape.caption_percent > 0 { area_of(crop.caption) } else { none },
    score: Int(job.score(at)),
    kept: names_where(photo.marks, mark => mark.kind is not :blemish and keeps(crop, mark)),
    left_out: names_where(photo.marks, mark => mark.kind is :optional and not shows(crop, mark)),
    blemishes: names_where(photo.marks, mark => mark.kind is :blemish and shows(crop, mark)),
    padding: if job.is_padded(at) { padding_for(job, crop.frame) } else { none },
  }
}

fn area_of(rect: Rect) -> Area {
  Area { x: rect.left, y: rect.top, width: rect.width(), height: rect.height() }
}

fn names_where(marks: [Mark], is_wanted: fn(Mark) -> Bool) -> List<Text> {
  marks.filter(is_wanted).map(mark => mark.name)
}

fn padding_for(job: Job, frame: Rect) -> Padding {
  cause = cause_of_padding(job) else panic("the best crop is padded only if every crop is")
  Padding {
    left: max(-frame.left, 0),
    top: max(-frame.top, 0),
    right: max(frame.right - job.photo.width, 0),
    bottom: max(frame.bottom - job.photo.height, 0),
    forced_by: match cause {
      :image_too_small => []
      :subjects(marks) => marks.map(mark => mark.name)
    },
  }
}
