// What the organizer decides about a show.
import json { Json }
import ./grades { Grade }
import ./sizes { Frames, Gap, Name, Wall }

pub type Walls = List<Wall> where 1 <= it.size <= 50, "must have 1 to 50 walls"
pub type Count = Int where 1 <= it <= 1_000

pub data Settings is Json {
  title: Name,
  walls: Walls,
  gap_mm: Gap = 50,            // The least space between two frames.
  selection_size: Count = 12,  // How many prints a member is dealt at a time.
  min_grades: Count = 3,       // How many grades a print needs to be ranked.
  pass_grade: Grade = :fair,   // The lowest median that may hang.
}

pub fn Settings.has_wall_for(self, frames: Frames) -> Bool {
  extent = sizes.measure(frames, @gap_mm)
  @walls.any(wall => wall.has_room_for(extent))
}

// What the organizer sends to change a show. A setting that's none was left out.
pub data Correction {
  title: Name,
  walls: Walls,
  gap_mm: Gap? = none,
  selection_size: Count? = none,
  min_grades: Count? = none,
  pass_grade: Grade? = none,
}

pub Correction is Json { null_is_none = false }

pub fn Correction.applied_to(self, current: Settings) -> Settings {
  Settings {
    title: @title,
    walls: @walls,
    gap_mm: @gap_mm else current.gap_mm,
    selection_size: @selection_size else current.selection_size,
    min_grades: @min_grades else current.min_grades,
    pass_grade: @pass_grade else current.pass_grade,
  }
}
