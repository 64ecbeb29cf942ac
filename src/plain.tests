// A slow, plain version of the whole plan, for tests to compare with. It shares only types with the
// real one, and works on the grades themselves and in real millimeters.
import ./grades { Grade, Standing, Tally }
import ./hanging { Position }
import ./plan {
  Change, HungEntry, HungPrint, JudgedEntry, JudgedPrint, LeftOut, Plan, RankedPrint, Reason,
  WallPlan,
}
import ./setup { Settings }
import ./sizes { Wall }

pub fn print_with(number: Int, given: [Grade]) -> JudgedPrint {
  var counts: [Size; 6] = [0; 6]
  for grade in given { counts[Int(grade)] += 1 }
  JudgedPrint { number, tally: Tally { counts } }
}

// ## Ranking

fn standing_of(print: JudgedPrint) -> Standing {
  given = [0, 1, 2, 3, 4, 5].flat_map(grade => List.filled(print.tally.counts[grade], grade))
  median = given[(given.size - 1) / 2]
  Standing {
    median: Grade.all[median],
    above: given.count(grade => grade > median),
    below: given.count(grade => grade < median),
    total: given.size,
  }
}

// Sorts from best to worst. The shares are in sixtieths, which are exact for up to six grades.
fn print_key(print: JudgedPrint) -> (Int, Int, Int, Int) {
  standing = standing_of(print)
  expect standing.total <= 6
  (above, below) = (60 * standing.above / standing.total, 60 * standing.below / standing.total)
  if above > below {
    (-Int(standing.median), -above, below, print.number)
  } else {
    (-Int(standing.median), below, -above, print.number)
  }
}

fn entry_key(entry: JudgedEntry) -> (Int, Int, Int, Int) {
  entry.prints.map(print_key).sorted()[entry.prints.size / 2]
}

fn fault_of(entry: JudgedEntry, settings: Settings) -> Reason? {
  if entry.prints.any(print => print.tally.counts.sum() < settings.min_grades) {
    return :too_few_grades
  }

  if -entry_key(entry).0 < Int(settings.pass_grade) { :below_pass_grade } else { none }
}

// The entries that qualify, in the order that they're considered.
pub fn queue_of(entries: [JudgedEntry], settings: Settings) -> List<JudgedEntry> {
  var waiting = entries.filter(entry => fault_of(entry, settings) is none).sorted_by(entry_key)
  var queue = List<JudgedEntry>()
  while not waiting.is_empty() {
    var has_had_turn = Set<Text>()
    for entry in replace(edit waiting, []) {
      if has_had_turn.has(entry.maker) { waiting.push(entry) } else { queue.push(entry) }
      has_had_turn.add(entry.maker)
    }
  }

  queue
}

// ## Choosing

// An entry's size, and its place in the queue.
data Piece { turn: Size, width: Int, height: Int }

// For each wall, its rows, and for each row, its pieces.
type Layout = List<List<List<Piece>>>

fn length_with_gaps(lengths: [Int], gap: Int) -> Int { lengths.sum() + gap * (lengths.size - 1) }

fn height_of(row: [Piece]) -> Int {
  row.map(piece => piece.height).max() else panic("it's empty")
}

fn fits(rows: [List<Piece>], wall: Wall, gap: Int) -> Bool {
  rows.all(row => length_with_gaps(row.map(piece => piece.width), gap) <= wall.width_mm)
    and length_with_gaps(rows.map(row => height_of(row)), gap) <= wall.height_mm
}

// Tries every place. The best is the row that grows least, or else a new row on the wall that has
// the fewest.
fn with_piece(layout: Layout, piece: Piece, settings: Settings) -> Layout? {
  var options = List<((Int, Int), Layout)>()
  for wall_at, rows in layout {
    for row_at in 0..=rows.size {
      var tried = copy layout
      if row_at == rows.size { tried[wall_at].push([]) }
      tried[wall_at][row_at].push(piece)
      if not fits(tried[wall_at], settings.walls[wall_at], settings.gap_mm) { continue }
      cost = if row_at == rows.size {
        (1, Int(rows.size))
      } else {
        (0, height_of(tried[wall_at][row_at]) - height_of(rows[row_at]))
      }

      options.push((cost, tried))
    }
  }

  options.min_by(option => option.0)?.1
}

fn packed(pieces: [Piece], settings: Settings) -> Layout? {
  var layout: Layout = List.filled(settings.walls.size, [])
  for piece in pieces { layout = try with_piece(layout, piece, settings) }
  layout
}

fn pieces_in(layout: Layout) -> List<Piece> { layout.flat_map(rows => rows.flat_map(row => row)) }

// The first of the earlier pieces that doesn't hang, and is no larger than this one.
fn waiting_for(piece: Piece, layout: Layout, pieces: [Piece]) -> Piece? {
  hung = pieces_in(layout)
  pieces[..piece.turn].first_where(earlier => {
    not hung.has(earlier) and earlier.width <= piece.width and earlier.height <= piece.height
  })
}

fn offer_spaces(edit layout: Layout, pieces: [Piece], settings: Settings) {
  for piece in pieces {
    if pieces_in(layout).has(piece) { continue }
    layout = with_piece(layout, piece, settings) else continue
  }
}

fn chosen(pieces: [Piece], settings: Settings) -> Layout {
  var layout: Layout = List.filled(settings.walls.size, [])
  for piece in pieces {
    loop {
      offer_spaces(edit layout, pieces[..piece.turn + 1], settings)
      if pieces_in(layout).has(piece) { break }

      all = pieces_in(layout) + [piece]
      layout = packed(all.sorted_by(one => (-one.height, -one.width, one.turn)), settings)
        else packed(all.sorted_by(one => (-one.width, -one.height, one.turn)), settings)
        else break
      offer_spaces(edit layout, pieces[..piece.turn], settings)
      earlier = waiting_for(piece, layout, pieces) else break
      layout = layout.map(rows => {
        rows.map(row => row.map(one => if one == piece { earlier } else { one }))
      })
    }
  }

  layout
}

// ## Positions

// Where each length starts. The spare room is shared evenly, and the last margins take what's over.
fn starts_of(lengths: [Int], gap: Int, room: Int) -> List<Int> {
  (spare, margins) = (room - length_with_gaps(lengths, gap), lengths.size + 1)
  List.filled_by(lengths.size, at => {
    wider = max(at + 1 - (margins - spare % margins), 0)
    lengths[..at].sum() + at * gap + (at + 1) * (spare / margins) + wider
  })
}

fn signed(entry: JudgedEntry, piece: Piece, left: Int, top: Int, gap: Int) -> HungEntry {
  prints = List.filled_by(entry.frames.size, at => {
    frame = entry.frames[at]
    position = Position {
      left_mm: left + entry.frames[..at].sum(other => other.width_mm + gap),
      top_mm: top + (piece.height - frame.height_mm) / 2,
      width_mm: frame.width_mm,
      height_mm: frame.height_mm,
    }

    HungPrint { number: entry.prints[at].number, position }
  })

  HungEntry { maker: entry.maker, title: entry.title, prints }
}

fn wall_plan(wall: Wall, rows: [List<Piece>], queue: [JudgedEntry], gap: Int) -> WallPlan {
  var entries = List<HungEntry>()
  tops = starts_of(rows.map(row => height_of(row)), gap, wall.height_mm)
  for row_at, row in rows {
    lefts = starts_of(row.map(piece => piece.width), gap, wall.width_mm)
    for at, piece in row {
      top = tops[row_at] + (height_of(row) - piece.height) / 2
      entries.push(signed(queue[piece.turn], piece, lefts[at], top, gap))
    }
  }

  WallPlan { wall, entries }
}

// ## The plan

pub fn make(settings: Settings, entries: [JudgedEntry]) -> Plan {
  ranked = entries
    .flat_map(entry => entry.prints)
    .filter(print => print.tally.counts.sum() >= settings.min_grades)
    .sorted_by(print_key)
  ranking = List.filled_by(ranked.size, at => {
    RankedPrint { rank: at + 1, number: ranked[at].number, standing: standing_of(ranked[at]) }
  })

  queue = queue_of(entries, settings)
  pieces = List.filled_by(queue.size, turn => {
    frames = queue[turn].frames
    width = length_with_gaps(frames.map(frame => Int(frame.width_mm)), settings.gap_mm)
    Piece {
      turn,
      width,
      height: frames.map(frame => Int(frame.height_mm)).sorted()[frames.size - 1],
    }
  })

  layout = chosen(pieces, settings)
  walls = List.filled_by(layout.size, at => {
    wall_plan(settings.walls[at], layout[at], queue, settings.gap_mm)
  })

  hung = pieces_in(layout).map(piece => queue[piece.turn])
  left_out = entries.filter(entry => not hung.has(entry)).map(entry => LeftOut {
    numbers: entry.prints.map(print => print.number),
    reason: fault_of(entry, settings) else :no_room,
  })

  Plan { walls, ranking, left_out: left_out.sorted_by(entry => entry.numbers[0]) }
}

// ## Withdrawing

// The left, top, right and bottom of the rectangle around an entry's frames.
fn bounds_of(entry: HungEntry) -> (Int, Int, Int, Int) {
  frames = entry.prints.map(print => print.position)
  xs = frames.flat_map(it => List.filled_by(2, i => it.left_mm + i * it.width_mm)).sorted()
  ys = frames.flat_map(it => List.filled_by(2, i => it.top_mm + i * it.height_mm)).sorted()
  (xs[0], ys[0], xs[xs.size - 1], ys[ys.size - 1])
}

// Hangs a row in the place of the entry `gone`, if it fits. It slides a millimeter at a time.
fn row_for(row: [JudgedEntry], on_wall: WallPlan, gone: HungEntry, gap: Int) -> List<HungEntry>? {
  frames = row.flat_map(entry => entry.frames)
  width = length_with_gaps(frames.map(frame => Int(frame.width_mm)), gap)
  height = frames.map(frame => Int(frame.height_mm)).sorted()[frames.size - 1]
  place = bounds_of(gone)
  (twice_x, twice_y) = (place.0 + place.2, place.1 + place.3)
  (centered, top) = ((twice_x - width) >> 1, (twice_y - height) >> 1)
  others = on_wall.entries.filter(entry => entry != gone).map(bounds_of)
  if top < 0 or top + height > on_wall.wall.height_mm or width > on_wall.wall.width_mm {
    return none
  }

  for step in 0..=2 * width {
    var left = if step % 2 == 0 { centered + step / 2 } else { centered - 1 - step / 2 }
    if left < 0 or left + width > on_wall.wall.width_mm { continue }
    if 2 * left > twice_x or 2 * (left + width) < twice_x { continue }
    is_in_the_way = others.any(other => {
      max(other.0 - (left + width), left - other.2) < gap
        and max(other.1 - (top + height), top - other.3) < gap
    })

    if is_in_the_way { continue }
    var hung = List<HungEntry>()
    for entry in row {
      var prints = List<HungPrint>()
      for at, frame in entry.frames {
        position = Position {
          left_mm: left,
          top_mm: (twice_y - frame.height_mm) >> 1,
          width_mm: frame.width_mm,
          height_mm: frame.height_mm,
        }

        prints.push(HungPrint { number: entry.prints[at].number, position })
        left += frame.width_mm + gap
      }

      hung.push(HungEntry { maker: entry.maker, title: entry.title, prints })
    }

    return hung
  }

  none
}

// The plan once these entries have been withdrawn. `early` went during grading, and `late` after
// closing, in that order. Each is given by its numbers.
pub fn make_without(
  settings: Settings,
  entered: [JudgedEntry],
  early: [List<Int>],
  late: [List<Int>],
) -> Plan {
  entries = entered.filter(entry => not early.has(numbers_of(entry)))
  var plan = make(settings, entries)
  var reserves = queue_of(entries, settings)
    .filter(entry => { plan.left_out.any(one => one.numbers == numbers_of(entry)) })

  for numbers in late {
    var row = List<JudgedEntry>()
    for edit on_wall in plan.walls {
      at = on_wall.entries.find_where(one => one.prints[0].number == numbers[0]) else continue
      var hung = List<HungEntry>()
      for reserve in reserves {
        hung = row_for(row + [reserve], on_wall, on_wall.entries[at], settings.gap_mm) else continue
        row.push(reserve)
      }

      _ = on_wall.entries.remove(at)
      for i, entry in hung { on_wall.entries.insert(at + i, entry) }
    }

    reserves.retain(entry => numbers_of(entry) != numbers and not row.has(entry))
    plan.changes.push(Change { withdrawn: numbers, called_up: row.map(numbers_of) })
  }

  gone = early + late
  called_up = plan.changes.flat_map(change => change.called_up)
  plan.left_out.retain(one => not gone.has(one.numbers) and not called_up.has(one.numbers))
  plan.left_out += gone.map(numbers => LeftOut { numbers, reason: :withdrawn })
  plan.left_out.sort_by(entry => entry.numbers[0])
  plan
}

pub fn numbers_of(entry: JudgedEntry) -> List<Int> { entry.prints.map(print => print.number) }
