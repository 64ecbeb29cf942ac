// The sizes of frames, entries and walls, in whole millimeters.
import json { Json }

pub type Length = Int where 1 <= it <= 100_000
pub type Gap = Int where 0 <= it <= 1_000

pub type Name = Text
  where not it.is_blank() and it.char_count() <= 80, "must have 1 to 80 characters"

// The part of a wall that frames may cover.
pub data Wall is Json { name: Name, width_mm: Length, height_mm: Length }

// A frame's outer size, the way up that it hangs.
pub data Frame is Json { width_mm: Length, height_mm: Length }

// One frame for a single print, or several for a series, from left to right.
pub type Frames = List<Frame> where 1 <= it.size <= 10, "must have 1 to 10 frames"

// The room that an entry's frames take when they hang side by side.
pub data Extent { width: Int, height: Int }

pub fn measure(frames: Frames, gap: Gap) -> Extent {
  claim result.width == width_of(frames, gap) and result.height == height_of(frames)

  tallest = frames.max_by(frame => frame.height_mm) else panic("an entry has a frame")
  Extent { width: frames.sum(frame => frame.width_mm + gap) - gap, height: tallest.height_mm }
}

// Whether an entry of this extent could hang on this wall, if it were empty.
pub fn Wall.has_room_for(self, extent: Extent) -> Bool {
  extent.width <= @width_mm and extent.height <= @height_mm
}

// ## The terms for claims, which check `measure` and so mustn't call it

// An entry is as wide as its frames with the gaps between them, and as tall as its tallest frame.
pub spec fn width_of(frames: [Frame], gap: Int) -> Int {
  frames.sum(frame => frame.width_mm + gap) - gap
}

pub spec fn height_of(frames: [Frame]) -> Int {
  opaque

  claim every frame in frames { frame.height_mm <= result }
  claim frames.size == 0 or any frame in frames { frame.height_mm == result }

  frames.map(frame => Int(frame.height_mm)).max() else 0
}
