// Calls up reserves for the place that a withdrawn entry leaves on a wall.
import ./hanging { Hung, Position }
import ./sizes { Frame, Frames, Gap, Wall, height_of, width_of }

// Each side is measured from the wall's top left corner.
pub data Rectangle { left: Int, top: Int, right: Int, bottom: Int } where left < right

pub spec fn Rectangle.holds(self, position: Position) -> Bool {
  @left <= position.left_mm
    and position.left_mm + position.width_mm <= @right
    and @top <= position.top_mm
    and position.top_mm + position.height_mm <= @bottom
}

// Whether something of this size, with this corner, is at least a gap away on one of the four
// sides.
pub spec fn Rectangle.is_clear_of(
  self,
  left: Int,
  top: Int,
  width: Int,
  height: Int,
  gap: Int,
) -> Bool {
  @right + gap <= left
    or left + width + gap <= @left
    or @bottom + gap <= top
    or top + height + gap <= @top
}

// The smallest rectangle around an entry's frames.
pub fn around(positions: [Position]) -> Rectangle {
  require not positions.is_empty()
  claim every position in positions { result.holds(position) }

  Rectangle {
    left: positions.map(it => it.left_mm).min() else panic("there's a frame"),
    top: positions.map(it => it.top_mm).min() else panic("there's a frame"),
    right: positions.map(it => it.left_mm + it.width_mm).max() else panic("there's a frame"),
    bottom: positions.map(it => it.top_mm + it.height_mm).max() else panic("there's a frame"),
  }
}

// `place` is the rectangle around the withdrawn entry, and `others` those around the wall's others.
pub data Vacancy { wall: Wall, gap: Gap, place: Rectangle, others: List<Rectangle> }

// Whether a row of this size may start at `left`. It has to be on the wall, reach the place's
// center and keep the gap from every other entry.
spec fn Vacancy.fits(self, left: Int, width: Int, height: Int) -> Bool {
  top = (@place.top + @place.bottom - height).floor_div(2)
  0 <= left <= @wall.width_mm - width
    and 0 <= top <= @wall.height_mm - height
    and 2 * left <= @place.left + @place.right <= 2 * (left + width)
    and every other in @others { other.is_clear_of(left, top, width, height, @gap) }
}

spec fn Vacancy.has_room(self, width: Int, height: Int) -> Bool {
  opaque
  any left: Int { @fits(left, width, height) }
}

// Where a row fits, so does any that's no wider and no taller.
proof fn smaller_row_fits(vacancy: Vacancy, size: (Int, Int), smaller: (Int, Int)) {
  claim if vacancy.has_room(size.0, size.1) and 1 <= smaller.0 <= size.0 and smaller.1 <= size.1 {
    vacancy.has_room(smaller.0, smaller.1)
  }

  reaching = (vacancy.place.left + vacancy.place.right).ceil_div(2) - smaller.0
  prove every left: Int {
    if vacancy.fits(left, size.0, size.1) and 1 <= smaller.0 <= size.0 and smaller.1 <= size.1 {
      vacancy.fits(max(left, reaching), smaller.0, smaller.1)
    }
  }
}

// Where something of this height starts, if it's on the place's center line.
fn Vacancy.top_for(self, height: Int) -> Int { (@place.top + @place.bottom - height).floor_div(2) }

// Where a row of this size starts, or none if it doesn't fit. The whole rectangle has to be free,
// even above a low frame. Otherwise a reserve could be skipped where a later, larger one then fits.
fn Vacancy.left_for(self, width: Int, height: Int) -> Int? {
  claim if result is some(left) { @fits(left, width, height) } else { not @has_room(width, height) }

  // The row slides as little as it can.
  claim if result is some(left) {
    centered = (@place.left + @place.right - width).floor_div(2)
    every other: Int {
      if @fits(other, width, height) { (left - centered).abs() <= (other - centered).abs() }
    }
  }

  top = @top_for(height)
  if top < 0 or top + height > @wall.height_mm { return none }

  // The center may be on a half millimeter.
  twice_center = @place.left + @place.right
  var least = max(twice_center.ceil_div(2) - width, 0)
  var most = min(twice_center.floor_div(2), @wall.width_mm - width)
  for at, other in @others {
    invariant every left: Int {
      (least <= left <= most)
        == (0 <= left <= @wall.width_mm - width
          and 2 * left <= twice_center <= 2 * (left + width)
          and every done in @others[..at] { done.is_clear_of(left, top, width, height, @gap) })
    }

    if other.bottom + @gap <= top or top + height + @gap <= other.top { continue }

    // The row has to reach the center, so there's only one side of this entry that it can be on.
    if 2 * (other.right + @gap) <= twice_center {
      least = max(least, other.right + @gap)
    } else {
      most = min(most, other.left - @gap - width)
    }
  }

  if least > most { return none }
  (twice_center - width).floor_div(2).clamp(least, most)
}

// Lays an entry's frames out from `left`, one gap apart.
fn Vacancy.positions_from(self, left: Int, frames: Frames) -> List<Position> {
  claim hanging.is_complete(result, frames, @gap)
  claim every position in result {
    left <= position.left_mm
      and position.left_mm + position.width_mm <= left + width_of(frames, @gap)
      and position.top_mm == (@place.top + @place.bottom - position.height_mm).floor_div(2)
  }

  var positions = List<Position>(), left_mm = left
  for Frame { width_mm, height_mm } in frames {
    positions.push(Position { left_mm, top_mm: @top_for(height_mm), width_mm, height_mm })
    left_mm += width_mm + @gap
  }

  positions
}

// A reserve's index, and how far it is from the start of its row.
data Slot { entry: Size, offset: Int }

// `width` has the gaps between the entries, and none after the last.
data Row { slots: List<Slot>, left: Int, width: Int, height: Int }

spec fn Row.has(self, entry: Int) -> Bool {
  any slot in @slots { slot.entry == entry }
}

// The row is large enough for its entries, which are in order and a gap apart.
spec fn Row.is_laid_out(self, reserves: [Frames], gap: Int) -> Bool {
  every j, slot in @slots {
    slot.entry < reserves.size
      and 0 <= slot.offset <= @width - width_of(reserves[slot.entry], gap)
      and height_of(reserves[slot.entry]) <= @height
      and every earlier in @slots[..j] {
        earlier.entry < slot.entry
          and earlier.offset + width_of(reserves[earlier.entry], gap) + gap <= slot.offset
      }
  }
}

// No reserve is skipped for a later one that's at least as wide and at least as tall.
spec fn Row.is_fair(self, reserves: [Frames], gap: Int) -> Bool {
  every later in 0..reserves.size {
    every earlier in 0..later {
      if @has(later) and hanging.is_no_larger(reserves[earlier], reserves[later], gap) {
        @has(earlier)
      }
    }
  }
}

// The size that the row would have with these frames at its end.
spec fn Row.size_with(self, frames: [Frame], gap: Int) -> (Int, Int) {
  (@width + gap + width_of(frames, gap), max(@height, height_of(frames)))
}

spec fn Vacancy.has_room_after(self, row: Row, frames: [Frame]) -> Bool {
  (width, height) = row.size_with(frames, @gap)
  @has_room(width, height)
}

// Tries the reserves in order, and takes each one that fits at the end of the row.
fn Vacancy.choose(self, reserves: [Frames]) -> Row {
  claim result.is_laid_out(reserves, @gap) and result.is_fair(reserves, @gap)
  claim result.slots.is_empty() or @fits(result.left, result.width, result.height)
  claim every at, frames in reserves { result.has(at) or not @has_room_after(result, frames) }
  claim if result.slots.is_empty() { result.width == -@gap and result.height == 0 }

  var row = Row { slots: [], left: 0, width: -@gap, height: 0 }
  for at, frames in reserves {
    invariant row.width >= -@gap and every slot in row.slots { slot.entry < at }
    invariant every i in 0..at { row.has(i) or not @has_room_after(row, reserves[i]) }

    own = sizes.measure(frames, @gap)
    offset = row.width + @gap
    (width, height) = (offset + own.width, max(row.height, own.height))
    left = @left_for(width, height) else continue
    prove every i in 0..at {
      if hanging.is_no_larger(reserves[i], frames, @gap) { @has_room_after(row, reserves[i]) }
    } by {
      smaller_row_fits(self, (width, height), row.size_with(reserves[i], @gap))
    }

    row.slots.push(Slot { entry: at, offset })
    (row.left, row.width, row.height) = (left, width, height)
  }

  row
}

// Returns the reserves that are called up, from left to right.
pub fn Vacancy.call_up(self, reserves: [Frames]) -> List<Hung> {
  claim hanging.is_sound(result, @wall, @gap, reserves)
  claim every one in result {
    every it in one.positions {
      every other in @others {
        other.is_clear_of(it.left_mm, it.top_mm, it.width_mm, it.height_mm, @gap)
      }
    }
  }

  claim result.all_distinct(one => one.entry)

  // No reserve is skipped for a later one that's at least as wide and at least as tall.
  claim every later in result {
    every earlier in 0..later.entry {
      if hanging.is_no_larger(reserves[earlier], reserves[later.entry], @gap) {
        any one in result { one.entry == earlier }
      }
    }
  }

  // The place only stays empty if no reserve fits it.
  claim if result.is_empty() {
    every frames in reserves { not @has_room(width_of(frames, @gap), height_of(frames)) }
  }

  row = @choose(reserves)
  row.slots.map(slot => Hung {
    entry: slot.entry,
    positions: @positions_from(row.left + slot.offset, reserves[slot.entry]),
  })
}
