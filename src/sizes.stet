// The sizes of frames and walls, in whole millimeters.
import json { Json }

pub type Length = Int where 1 <= it <= 100_000
pub type Gap = Int where 0 <= it <= 1_000

pub type Name = Text
  where not it.is_blank() and it.char_count() <= 80, "must have 1 to 80 characters"

// The part of a wall that frames may cover.
pub data Wall is Json { name: Name, width_mm: Length, height_mm: Length }
