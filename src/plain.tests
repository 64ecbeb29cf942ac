// A slow, plain version of the whole plan, for tests to compare with. It shares only types with the
// real one, and works on the grades themselves and in real millimeters.
import ./grades { Grade, Standing, Tally }
import ./hanging { Position }
import ./plan {
  HungEntry, HungPrint, JudgedEntry, JudgedPrint, LeftOut, Plan, RankedPrint, Reason, WallPlan,
}
import ./setup { Settings }
import ./sizes { Wall }

pub fn print_with(number: Int, given: [Grade]) -> JudgedPrint {
  var counts: [Size; 6] = [0; 6]
  for grade in given { counts[Int(grade)] += 1 }
  JudgedPrint { number, tally: Tally { counts } }
}

// ## Ranking

fn standing_of(print: JudgedPrint) -> Standing {
  given = [0, 1, 2, 3, 4, 5].flat_map(grade => List.filled(print.tally.counts[grade], grade))
  median = given[(given.size - 1) / 2]
  Standing {
    median: Grade.all[median],
    above: given.count(grade => grade > median),
    below: given.count(grade => grade < median),
    total: given.size,
  }
}

// Sorts from best to worst. The shares are in sixtieths, which are exact for up to six grades.
fn print_key(print: JudgedPrint) -> (Int, Int, Int, Int) {
  standing = standing_of(print)
  expect standing.total <= 6
  (above, below) = (60 * standing.above / standing.total, 60 * standing.below / standing.total)
  if above > below {
    (-Int(standing.median), -above, below, print.number)
  } else {
    (-Int(standing.median), below, -above, print.number)
  }
}

fn entry_key(entry: JudgedEntry) -> (Int, Int, Int, Int) {
  entry.prints.map(print_key).sorted()[entry.prints.size / 2]
}

fn fault_of(entry: JudgedEntry, settings: Settings) -> Reason? {
  if entry.prints.any(print => print.tally.counts.sum() < settings.min_grades) {
    return :too_few_grades
  }

  if -entry_key(entry).0 < Int(settings.pass_grade) { :below_pass_grade } else { none }
}

// The entries that qualify, in the order that they're considered.
pub fn queue_of(entries: [JudgedEntry], settings: Settings) -> List<JudgedEntry> {
  var waiting = entries.filter(entry => fault_of(entry, settings) is none).sorted_by(entry_key)
  var queue = List<JudgedEntry>()
  while not waiting.is_empty() {
    var has_had_turn = Set<Text>()
    for entry in replace(edit waiting, []) {
      if has_had_turn.has(entry.maker) { waiting.push(entry) } else { queue.push(entry) }
      has_had_turn.add(entry.maker)
    }
  }

  queue
}

// ## Choosing

// An entry's size, and its place in the queue.
data Piece { turn: Size, width: Int, height: Int }

// For each wall, its rows, and for each row, its pieces.
type Layout = List<List<List<Piece>>>

fn length_with_gaps(lengths: [Int], gap: Int) -> Int { lengths.sum() + gap * (lengths.size - 1) }

fn height_of(row: [Piece]) -> Int {
  row.map(piece => piece.height).max() else panic("it's empty")
}

fn fits(rows: [List<Piece>], wall: Wall, gap: Int) -> Bool {
  rows.all(row => length_with_gaps(row.map(piece => piece.width), gap) <= wall.width_mm)
    and length_with_gaps(rows.map(row => height_of(row)), gap) <= wall.height_mm
}

// Tries every place. The best is the row that grows least, or else a new row on the wall that has
// the fewest.
fn with_piece(layout: Layout, piece: Piece, settings: Settings) -> Layout? {
  var options = List<((Int, Int), Layout)>()
  for wall_at, rows in layout {
    for row_at in 0..=rows.size {
      var tried = copy layout
      if row_at == rows.size { tried[wall_at].push([]) }
      tried[wall_at][row_at].push(piece)
      if not fits(tried[wall_at], settings.walls[wall_at], settings.gap_mm) { continue }
      cost = if row_at == rows.size {
        (1, Int(rows.size))
      } else {
        (0, height_of(tried[wall_at][row_at]) - height_of(rows[row_at]))
      }

      options.push((cost, tried))
    }
  }

  options.min_by(option => option.0)?.1
}

fn packed(pieces: [Piece], settings: Settings) -> Layout? {
  var layout: Layout = List.filled(settings.walls.size, [])
  for piece in pieces { layout = try with_piece(layout, piece, settings) }
  layout
}

fn pieces_in(layout: Layout) -> List<Piece> { layout.flat_map(rows => rows.flat_map(row => row)) }

// The first of the earlier pieces that doesn't hang, and is no larger than this one.
fn waiting_for(piece: Piece, layout: Layout, pieces: [Piece]) -> Piece? {
  hung = pieces_in(layout)
  pieces[..piece.turn].first_where(earlier => {
    not hung.has(earlier) and earlier.width <= piece.width and earlier.height <= piece.height
  })
}

fn offer_spaces(edit layout: Layout, pieces: [Piece], settings: Settings) {
  for piece in pieces {
    if pieces_in(layout).has(piece) { continue }
    layout = with_piece(layout, piece, settings) else continue
  }
}

fn chosen(pieces: [Piece], settings: Settings) -> Layout {
  var layout: Layout = List.filled(settings.walls.size, [])
  for piece in pieces {
    loop {
      offer_spaces(edit layout, pieces[..piece.turn + 1], settings)
      if pieces_in(layout).has(piece) { break }

      all = pieces_in(layout) + [piece]
      layout = packed(all.sorted_by(one => (-one.height, -one.width, one.turn)), settings)
        else packed(all.sorted_by(one => (-one.width, -one.height, one.turn)), settings)
        else break
      offer_spaces(edit layout, pieces[..piece.turn], settings)
      earlier = waiting_for(piece, layout, pieces) else break
      layout = layout.map(rows => {
        rows.map(row => row.map(one => if one == piece { earlier } else { one }))
      })
    }
  }

  layout
}

// ## Positions

// Where each length starts. The spare room is shared evenly, and the last margins take what's over.
fn starts_of(lengths: [Int], gap: Int, room: Int) -> List<Int> {
  (spare, margins) = (room - length_with_gaps(lengths, gap), lengths.size + 1)
  List.filled_by(lengths.size, at => {
    wider = max(at + 1 - (margins - spare % margins), 0)
    lengths[..at].sum() + at * gap + (at + 1) * (spare / margins) + wider
  })
}

fn signed(entry: JudgedEntry, piece: Piece, left: Int, top: Int, gap: Int) -> HungEntry {
  prints = List.filled_by(entry.frames.size, at => {
    frame = entry.frames[at]
    position = Position {
      left_mm: left + entry.frames[..at].sum(other => other.width_mm + gap),
      top_mm: top + (piece.height - frame.height_mm) / 2,
      width_mm: frame.width_mm,
      height_mm: frame.height_mm,
    }

    HungPrint { number: entry.prints[at].number, position }
  })

  HungEntry { maker: entry.maker, title: entry.title, prints }
}

fn wall_plan(wall: Wall, rows: [List<Piece>], queue: [JudgedEntry], gap: Int) -> WallPlan {
  var entries = List<HungEntry>()
  tops = starts_of(rows.map(row => height_of(row)), gap, wall.height_mm)
  for row_at, row in rows {
    lefts = starts_of(row.map(piece => piece.width), gap, wall.width_mm)
    for at, piece in row {
      top = tops[row_at] + (height_of(row) - piece.height) / 2
      entries.push(signed(queue[piece.turn], piece, lefts[at], top, gap))
    }
  }

  WallPlan { wall, entries }
}

// ## The plan

pub fn make(settings: Settings, entries: [JudgedEntry]) -> Plan {
  ranked = entries
    .flat_map(entry => entry.prints)
    .filter(print => print.tally.counts.sum() >= settings.min_grades)
    .sorted_by(print_key)
  ranking = List.filled_by(ranked.size, at => {
    RankedPrint { rank: at + 1, number: ranked[at].number, standing: standing_of(ranked[at]) }
  })

  queue = queue_of(entries, settings)
  pieces = List.filled_by(queue.size, turn => {
    frames = queue[turn].frames
    width = length_with_gaps(frames.map(frame => Int(frame.width_mm)), settings.gap_mm)
    Piece {
      turn,
      width,
      height: frames.map(frame => Int(frame.height_mm)).sorted()[frames.size - 1],
    }
  })

  layout = chosen(pieces, settings)
  walls = List.filled_by(layout.size, at => {
    wall_plan(settings.walls[at], layout[at], queue, settings.gap_mm)
  })

  hung = pieces_in(layout).map(piece => queue[piece.turn])
  left_out = entries.filter(entry => not hung.has(entry)).map(entry => LeftOut {
    numbers: entry.prints.map(print => print.number),
    reason: fault_of(entry, settings) else :no_room,
  })

  Plan { walls, ranking, left_out: left_out.sorted_by(entry => entry.numbers[0]) }
}
