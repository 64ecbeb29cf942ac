// Calls up reserves for the place that a withdrawn entry leaves on a wall.
import ./hanging { Hung, Position }
import ./sizes { Frame, Frames, Gap, Wall }

// Each side is measured from the wall's top left corner.
pub data Rectangle { left: Int, top: Int, right: Int, bottom: Int }

// The smallest rectangle around an entry's frames.
pub fn around(positions: [Position]) -> Rectangle {
  require not positions.is_empty()

  Rectangle {
    left: positions.map(it => it.left_mm).min() else panic("there's a frame"),
    top: positions.map(it => it.top_mm).min() else panic("there's a frame"),
    right: positions.map(it => it.left_mm + it.width_mm).max() else panic("there's a frame"),
    bottom: positions.map(it => it.top_mm + it.height_mm).max() else panic("there's a frame"),
  }
}

// `place` is the rectangle around the withdrawn entry, and `others` those around the wall's others.
pub data Vacancy { wall: Wall, gap: Gap, place: Rectangle, others: List<Rectangle> }

// Where something of this height starts, if it's on the place's center line.
fn Vacancy.top_for(self, height: Int) -> Int { (@place.top + @place.bottom - height).floor_div(2) }

// Where a row of this size starts, or none if it doesn't fit. The whole rectangle has to be free,
// even above a low frame. Otherwise a reserve could be skipped where a later, larger one then fits.
fn Vacancy.left_for(self, width: Int, height: Int) -> Int? {
  top = @top_for(height)
  if top < 0 or top + height > @wall.height_mm { return none }

  // The center may be on a half millimeter.
  twice_center = @place.left + @place.right
  var least = max(twice_center.ceil_div(2) - width, 0)
  var most = min(twice_center.floor_div(2), @wall.width_mm - width)
  for other in @others {
    if other.bottom + @gap <= top or top + height + @gap <= other.top { continue }

    // The row has to reach the center, so there's only one side of this entry that it can be on.
    if 2 * (other.right + @gap) <= twice_center {
      least = max(least, other.right + @gap)
    } else {
      most = min(most, other.left - @gap - width)
    }
  }

  if least > most { return none }
  (twice_center - width).floor_div(2).clamp(least, most)
}

// Lays an entry's frames out from `left`, one gap apart.
fn Vacancy.positions_from(self, left: Int, frames: Frames) -> List<Position> {
  var positions = List<Position>(), left_mm = left
  for Frame { width_mm, height_mm } in frames {
    positions.push(Position { left_mm, top_mm: @top_for(height_mm), width_mm, height_mm })
    left_mm += width_mm + @gap
  }

  positions
}

// Tries the reserves in order, and takes each one that fits at the end of the row. Returns the row.
pub fn Vacancy.call_up(self, reserves: [Frames]) -> List<Hung> {
  // Each entry in the row, with how far it is from the row's start.
  var row = List<(Size, Int)>(), left = 0, next_offset = 0, height = 0
  for at, frames in reserves {
    (own_width, own_height) = (frames.sum(it => it.width_mm + @gap) - @gap, tallest(frames))
    left = @left_for(next_offset + own_width, max(height, own_height)) else continue
    row.push((at, next_offset))
    next_offset += own_width + @gap
    height = max(height, own_height)
  }

  row.map(((entry, offset)) => Hung {
    entry,
    positions: @positions_from(left + offset, reserves[entry]),
  })
}

fn tallest(frames: Frames) -> Int {
  frames.map(frame => Int(frame.height_mm)).max() else panic("an entry has a frame")
}
