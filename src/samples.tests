// Settings and frames for tests, which name just the values that they're about.
import ./grades { Grade }
import ./setup { Count, Settings, Walls }
import ./sizes { Frame, Gap, Length, Wall }

// A show with one wall, which by default has room for a row of three default `frames`.
pub fn settings_with(
  width_mm: Length = 1300,
  height_mm: Length = 600,
  gap_mm: Gap = 50,
  selection_size: Count = 12,
  min_grades: Count = 3,
  pass_grade: Grade = :fair,
  title: Str = "Spring",
) -> Settings {
  walls: Walls = [Wall { name: "North", width_mm, height_mm }]
  Settings { title, walls, gap_mm, selection_size, min_grades, pass_grade }
}

// A single print's frame, or a series of equal ones.
pub fn frames(width_mm: Length = 400, height_mm: Length = 500, count: Size = 1) -> List<Frame> {
  List.filled(count, Frame { width_mm, height_mm })
}
