// The sizes of frames and walls, in whole millimeters.
import json { Json }

pub type Length = Int where 1 <= it <= 100_000
pub type Gap = Int where 0 <= it <= 1_000

pub type Name = Text
  where not it.is_blank() and it.char_count() <= 80, "must have 1 to 80 characters"

// The part of a wall that frames may cover.
pub data Wall is Json { name: Name, width_mm: Length, height_mm: Length }

// A frame's outer size, the way up that it hangs.
pub data Frame is Json { width_mm: Length, height_mm: Length }

// One frame for a single print, or several for a series, from left to right.
pub type Frames = List<Frame> where 1 <= it.size <= 10, "must have 1 to 10 frames"

// Whether these frames could hang side by side on this wall, if it were empty.
pub fn Wall.has_room_for(self, frames: Frames, gap: Gap) -> Bool {
  frames.sum(frame => frame.width_mm + gap) - gap <= @width_mm
    and frames.all(frame => frame.height_mm <= @height_mm)
}
