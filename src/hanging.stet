// Chooses the entries that hang, and where each frame goes.
//
// Here every frame and every wall is one gap wider and taller than it really is. Frames that touch
// are then a gap apart, and a frame can still reach a wall's edge.
part never_dropped

import json { Json }
import ./pairwise { counts_agree, sums_agree }
import ./rows { Block, Rows, Spot }
import ./sizes { Frame, Frames, Gap, Wall, height_of, width_of }

// ## Choosing

// A series is a single block, so it can only be placed whole.
fn block_for(entry: Size, frames: Frames, gap: Gap) -> Block {
  claim result.entry == entry
  claim result.width == width_of(frames, gap) + gap and result.height == height_of(frames) + gap

  extent = sizes.measure(frames, gap)
  Block { entry, width: u32(extent.width + gap), height: u32(extent.height + gap) }
}

// How many times this block is on the walls.
spec fn copies(layout: [Rows], block: Block) -> Int {
  opaque

  claim result >= 0

  layout.sum(wall => wall.copies(block))
}

spec fn holds(layout: [Rows], block: Block) -> Bool { copies(layout, block) > 0 }

spec fn has_space_for(layout: [Rows], block: Block) -> Bool {
  opaque
  any wall in layout { wall.has_space_for(block) }
}

spec fn is_layout_of(layout: [Rows], walls: [Wall], gap: Int) -> Bool {
  layout.size == walls.size and every at in 0..walls.size {
    layout[at].width == walls[at].width_mm + gap and layout[at].height == walls[at].height_mm + gap
  }
}

spec fn has_same_walls(layout: [Rows], was: [Rows]) -> Bool {
  layout.size == was.size and every at in 0..was.size {
    layout[at].width == was[at].width and layout[at].height == was[at].height
  }
}

fn empty_walls(walls: [Wall], gap: Gap) -> List<Rows> {
  claim is_layout_of(result, walls, gap)
  claim every block: Block { not holds(result, block) }

  walls.map(wall => Rows(u32(wall.width_mm + gap), u32(wall.height_mm + gap)))
}

// The wall and the row that would grow least by taking this block.
fn best_row(layout: [Rows], block: Block) -> (Size, Size)? {
  claim if result is none {
    every wall in layout {
      every row in wall.rows { wall.growth(row, block) is none }
    }
  }

  var best: (Size, Size)? = none, least_growth = Int.max_value()
  for wall_at, wall in layout {
    invariant if best is none {
      least_growth == Int.max_value() and every done in layout[..wall_at] {
        every row in done.rows { done.growth(row, block) is none }
      }
    }

    for row_at, row in wall.rows {
      growth = wall.growth(row, block) else continue
      if growth == 0 { return (wall_at, row_at) }
      if growth < least_growth {
        (best, least_growth) = (some((wall_at, row_at)), Int(growth))
      }
    }
  }

  best
}

// Returns false if there's no room. A new row goes on the wall that has the fewest.
fn try_add(edit layout: [Rows], block: Block) -> Bool {
  claim has_same_walls(layout, old layout)
  claim result or not has_space_for(layout, block)
  claim every other: Block {
    if has_space_for(layout, other) { has_space_for(old layout, other) }
  }

  claim every other: Block {
    copies(layout, other) == copies(old layout, other) + Int(result and other == block)
  }

  if best_row(layout, block) is some((wall_at, row_at)) {
    layout[wall_at].add_to_row(row_at, block)
    return true
  }

  at = layout.find_min_by(wall => (not wall.can_add_row(block), wall.rows.size)) else return false
  if not layout[at].can_add_row(block) { return false }
  layout[at].add_row(block)
  true
}

fn try_pack(walls: [Wall], gap: Gap, blocks: [Block]) -> List<Rows>? {
  claim if result is some(packed) { is_layout_of(packed, walls, gap) }
  claim if result is some(packed) {
    every block: Block { copies(packed, block) == blocks.count_of(block) }
  }

  var layout = empty_walls(walls, gap)
  for block in blocks {
    if not try_add(edit layout, block) { return none }
  }

  layout
}

// Starts again from bare walls, with the tallest blocks first, or else with the widest.
fn try_rearrange(walls: [Wall], gap: Gap, blocks: [Block]) -> List<Rows>? {
  claim if result is some(packed) { is_layout_of(packed, walls, gap) }
  claim if result is some(packed) {
    every block: Block { copies(packed, block) == blocks.count_of(block) }
  }

  tallest_first = blocks.sorted_by(block => (-Int(block.height), -Int(block.width), block.entry))
  try_pack(walls, gap, tallest_first)
    else try_pack(walls, gap, tallest_first.sorted_by(block => -Int(block.width)))
}

fn blocks_in(layout: [Rows]) -> List<Block> {
  claim every block: Block { result.count_of(block) == copies(layout, block) }

  layout.flat_map(wall => wall.blocks())
}

fn substitute(edit layout: [Rows], block: Block, smaller: Block) {
  require smaller.fits_in(block)
  proved require copies(layout, block) == 1
  claim has_same_walls(layout, old layout)
  claim every other: Block {
    copies(layout, other) == copies(old layout, other) - Int(other == block) + Int(other == smaller)
  }

  for edit wall in layout { wall.substitute(block, smaller) }
}

// Whether this block has a better right than the other to any place that the other could take.
fn goes_before(block: Block, other: Block) -> Bool {
  block.entry < other.entry and block.fits_in(other)
}

spec fn is_in_order(blocks: [Block]) -> Bool {
  every j in 0..blocks.size {
    every i in 0..j { blocks[i].entry < blocks[j].entry }
  }
}

// Whether any of the blocks that were passed over goes before this one.
spec fn must_wait(block: Block, passed_over: [Block]) -> Bool {
  any earlier in passed_over { goes_before(earlier, block) }
}

// Nothing hangs while a block that goes before it is passed over.
spec fn is_fair(layout: [Rows], passed_over: [Block]) -> Bool {
  every block: Block {
    if holds(layout, block) { not must_wait(block, passed_over) }
  }
}

// None of the blocks that were passed over would fit as the walls now are.
spec fn is_full(layout: [Rows], passed_over: [Block]) -> Bool {
  every block in passed_over { not has_space_for(layout, block) }
}

spec fn times_considered(block: Block, layout: [Rows], passed_over: [Block]) -> Int {
  copies(layout, block) + passed_over.count_of(block)
}

// Adds a block where there's free space, unless one that was passed over goes before it.
fn try_add_in_turn(edit layout: [Rows], passed_over: [Block], block: Block) -> Bool {
  not passed_over.any(earlier => goes_before(earlier, block)) and try_add(edit layout, block)
}

// Offers the free space to the blocks that were passed over, in order.
fn fill_spaces(edit layout: [Rows], edit passed_over: List<Block>) {
  proved require is_in_order(passed_over)
  claim has_same_walls(layout, old layout) and is_full(layout, passed_over)
  claim passed_over.size <= (old passed_over).size
  claim is_in_order(passed_over) and every block in passed_over { (old passed_over).has(block) }
  claim every block: Block {
    times_considered(block, layout, passed_over)
      == times_considered(block, old layout, old passed_over)
  }

  claim every block: Block {
    if holds(old layout, block) { holds(layout, block) }
  }

  claim every block: Block {
    if holds(layout, block) and not holds(old layout, block) { not must_wait(block, passed_over) }
  }

  for block in replace(edit passed_over, []) {
    if not try_add_in_turn(edit layout, passed_over, block) { passed_over.push(block) }
  }
}

// What has become of the first `considered` entries.
type Choice {
  walls: List<Wall>,
  gap: Gap,
  layout: List<Rows>,
  passed_over: List<Block> = [],
  considered: Size = 0,
}
  claim is_layout_of(@layout, @walls, @gap) and is_full(@layout, @passed_over)
  claim is_in_order(@passed_over) and is_fair(@layout, @passed_over)
  claim every block: Block {
    if times_considered(block, @layout, @passed_over) > 0 { block.entry < @considered }
  }

// Hangs the next entry, or passes it over. Rearranging can find it a place that would also suit an
// earlier one that was passed over. That one then gets the place, and this one tries again.
fn Choice.consider(edit self, frames: Frames) {
  claim terminates
  claim @considered == old @considered + 1
  claim every other: Block {
    times_considered(other, @layout, @passed_over)
      == times_considered(other, old @layout, old @passed_over)
        + Int(other == block_for(old @considered, frames, @gap))
  }

  claim every other: Block {
    if holds(old @layout, other) { holds(@layout, other) }
  }

  block = block_for(@considered, frames, @gap)
  @considered += 1
  while not try_add_in_turn(edit @layout, @passed_over, block) {
    decreases @passed_over.size
    invariant is_layout_of(@layout, @walls, @gap) and is_full(@layout, @passed_over)
    invariant is_in_order(@passed_over) and is_fair(@layout, @passed_over)
    invariant every other: Block {
      times_considered(other, @layout, @passed_over)
        == times_considered(other, old @layout, old @passed_over)
    }

    invariant every other: Block {
      if holds(old @layout, other) { holds(@layout, other) }
    }

    @layout = try_rearrange(@walls, @gap, blocks_in(@layout) + [block]) else {
      @passed_over.push(block)
      return
    }

    // There may be room for both now.
    fill_spaces(edit @layout, edit @passed_over)
    at = @passed_over.find_where(earlier => goes_before(earlier, block)) else return
    earlier = @passed_over.remove(at)
    substitute(edit @layout, block, earlier)
    fill_spaces(edit @layout, edit @passed_over)
  }
}

spec fn is_for_entry(block: Block, entries: [Frames], gap: Gap) -> Bool {
  block.entry < entries.size and block == block_for(block.entry, entries[block.entry], gap)
}

// An entry that has been chosen may be moved to make room for a later one, but is never dropped.
fn choose(walls: [Wall], gap: Gap, entries: [Frames]) -> List<Rows> {
  claim is_layout_of(result, walls, gap)
  claim every at in 0..entries.size {
    holds(result, block_for(at, entries[at], gap))
      or not has_space_for(result, block_for(at, entries[at], gap))
  }

  claim every block: Block {
    if holds(result, block) {
      is_for_entry(block, entries, gap) and copies(result, block) == 1
    }
  }

  claim every later: Block {
    every at in 0..entries.size {
      if holds(result, later) and goes_before(block_for(at, entries[at], gap), later) {
        holds(result, block_for(at, entries[at], gap))
      }
    }
  }

  var choice = Choice { walls, gap, layout: empty_walls(walls, gap) }
  for at, frames in entries {
    invariant every block: Block {
      times_considered(block, choice.layout, choice.passed_over)
        == Int(block.entry < at and is_for_entry(block, entries, gap))
    }

    choice.consider(frames)
  }

  choice.layout
}

// ## Positions

// A frame on a wall. It's measured from the wall's top left corner to its own.
pub data Position is Json { left_mm: Int, top_mm: Int, width_mm: Int, height_mm: Int }

// An entry's index, and the position of each of its frames.
pub data Hung { entry: Size, positions: List<Position> }

pub spec fn Position.is_on(self, wall: Wall) -> Bool {
  0 <= @left_mm
    and @left_mm + @width_mm <= wall.width_mm
    and 0 <= @top_mm
    and @top_mm + @height_mm <= wall.height_mm
}

// Whether this is at least a gap to the left of the other, or a gap above it.
pub spec fn Position.is_left_of_or_above(self, other: Position, gap: Int) -> Bool {
  @left_mm + @width_mm + gap <= other.left_mm or @top_mm + @height_mm + gap <= other.top_mm
}

spec fn Position.is_in(self, spot: Spot, gap: Int) -> Bool {
  spot.left <= @left_mm
    and @left_mm + @width_mm + gap <= spot.left + spot.block.width
    and spot.top <= @top_mm
    and @top_mm + @height_mm + gap <= spot.top + spot.block.height
}

pub spec fn has_sizes_of(positions: [Position], frames: [Frame]) -> Bool {
  positions.size == frames.size and every i in 0..frames.size {
    positions[i].width_mm == frames[i].width_mm and positions[i].height_mm == frames[i].height_mm
  }
}

// Whether every frame is there at its own size, from left to right.
pub spec fn is_complete(positions: [Position], frames: [Frame], gap: Int) -> Bool {
  has_sizes_of(positions, frames) and every j in 0..frames.size {
    every i in 0..j {
      positions[i].left_mm + positions[i].width_mm + gap <= positions[j].left_mm
    }
  }
}

pub spec fn is_sound(hung: [Hung], wall: Wall, gap: Int, entries: [Frames]) -> Bool {
  every one in hung {
    one.entry < entries.size
      and is_complete(one.positions, entries[one.entry], gap)
      and every position in one.positions { position.is_on(wall) }
  }
    and every j in 0..hung.size {
      every i in 0..j {
        every a in hung[i].positions {
          every b in hung[j].positions { a.is_left_of_or_above(b, gap) }
        }
      }
    }
}

// Whether these frames would fit on the wall below its entries, even if each had a row to itself.
pub spec fn fits_below(
  frames: [Frame],
  hung: [Hung],
  wall: Wall,
  gap: Int,
  entries: [Frames],
) -> Bool {
  used = hung.sum(one => height_of(entries.get(one.entry) else []) + gap)
  width_of(frames, gap) <= wall.width_mm and used + height_of(frames) <= wall.height_mm
}

fn positions_in(spot: Spot, frames: Frames, gap: Gap) -> List<Position> {
  proved require width_of(frames, gap) + gap <= spot.block.width
  proved require height_of(frames) + gap <= spot.block.height
  claim is_complete(result, frames, gap)
  claim every position in result { position.is_in(spot, gap) }

  lefts = rows.spread(frames.map(frame => frame.width_mm + gap), spot.block.width)
  List.filled_by(frames.size, at => {
    Frame { width_mm, height_mm } = frames[at]
    top_mm = spot.top + (spot.block.height - height_mm - gap) / 2
    Position { left_mm: spot.left + lefts[at], top_mm, width_mm, height_mm }
  })
}

fn hang_wall(layout: Rows, wall: Wall, gap: Gap, entries: [Frames]) -> List<Hung> {
  proved require layout.width == wall.width_mm + gap and layout.height == wall.height_mm + gap
  proved require every block: Block {
    if layout.copies(block) > 0 { is_for_entry(block, entries, gap) }
  }

  claim is_sound(result, wall, gap, entries)
  claim every at in 0..entries.size {
    result.count(one => one.entry == at) == layout.copies(block_for(at, entries[at], gap))
  }

  claim every at in 0..entries.size {
    if fits_below(entries[at], result, wall, gap, entries) {
      layout.has_space_for(block_for(at, entries[at], gap))
    }
  }

  spots = layout.spots()
  hung = spots.map(spot => {
    entry = spot.block.entry
    Hung { entry, positions: positions_in(spot, entries[entry], gap) }
  })

  proof sums_agree(
    hung,
    spots,
    one => height_of(entries.get(one.entry) else []) + gap,
    spot => Int(spot.block.height),
  )
  prove every spot in spots { layout.copies(spot.block) > 0 }
  prove every at in 0..entries.size {
    hung.count(one => one.entry == at)
      == spots.count(spot => spot.block == block_for(at, entries[at], gap))
  } by {
    spec block = block_for(at, entries[at], gap)
    counts_agree(hung, spots, one => one.entry == at, spot => spot.block == block)
  }

  hung
}

pub spec fn times_hung(hung: [List<Hung>], entry: Int) -> Int {
  hung.sum(on_wall => on_wall.count(one => one.entry == entry))
}

pub spec fn is_hung(hung: [List<Hung>], entry: Int) -> Bool { times_hung(hung, entry) > 0 }

pub spec fn is_no_larger(frames: [Frame], other: [Frame], gap: Int) -> Bool {
  width_of(frames, gap) <= width_of(other, gap) and height_of(frames) <= height_of(other)
}

// Considers the entries in order, and takes each one for which it finds room. Returns what hangs on
// each wall.
pub fn hang(walls: [Wall], gap: Gap, entries: [Frames]) -> List<List<Hung>> {
  claim result.size == walls.size
  claim every at in 0..walls.size { is_sound(result[at], walls[at], gap, entries) }

  // No entry hangs twice, on one wall or on two.
  claim every at in 0..entries.size { times_hung(result, at) <= 1 }

  // An entry is only left out if every wall is too narrow for it, or too full.
  claim every at in 0..entries.size {
    every wall_at in 0..walls.size {
      is_hung(result, at)
        or not fits_below(entries[at], result[wall_at], walls[wall_at], gap, entries)
    }
  }

  // No entry is left out while a later one hangs that's at least as wide and at least as tall.
  claim every later in 0..entries.size {
    every earlier in 0..later {
      if is_hung(result, later) and is_no_larger(entries[earlier], entries[later], gap) {
        is_hung(result, earlier)
      }
    }
  }

  // What hangs is what was chosen. never_dropped.stet builds on this.
  claim every at in 0..entries.size {
    times_hung(result, at) == copies(choose(walls, gap, entries), block_for(at, entries[at], gap))
  }

  layout = choose(walls, gap, entries)
  hung = List.filled_by(walls.size, at => hang_wall(layout[at], walls[at], gap, entries))

  // This carries what `choose` claims of blocks over to the entries.
  prove every at in 0..entries.size {
    times_hung(hung, at) == copies(layout, block_for(at, entries[at], gap))
  } by {
    spec block = block_for(at, entries[at], gap)
    sums_agree(
      hung,
      layout,
      on_wall => on_wall.count(one => one.entry == at),
      wall => wall.copies(block),
    )
  }

  hung
}
