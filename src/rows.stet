// Rectangles in rows on one wall. They may touch, since hanging.stet has added the gap to each.

// The space that one entry takes. `entry` is whatever the caller knows it by.
pub data Block { entry: Size, width: u32, height: u32 }

pub fn Block.fits_in(self, other: Block) -> Bool {
  @width <= other.width and @height <= other.height
}

pub type Row { blocks: List<Block>, pub readonly width: u32, pub readonly height: u32 }
  claim @width == @blocks.sum(block => Int(block.width))
  claim every block in @blocks { block.height <= @height }
  claim @height <= @blocks.sum(block => Int(block.height))

pub type Rows {
  pub readonly width: u32,
  pub readonly height: u32,
  pub readonly rows: List<Row>,  // from top to bottom
  used_height: u32,
}
  claim @used_height == @rows.sum(row => Int(row.height)) and @used_height <= @height
  claim every row in @rows { row.width <= @width }

// How many times this block is on the wall.
pub spec fn Rows.copies(self, block: Block) -> Int {
  opaque

  claim result >= 0

  @rows.sum(row => row.blocks.count_of(block))
}

// Whether this block would fit in a new row, or at the end of a row, which may grow taller for it.
pub spec fn Rows.has_space_for(self, block: Block) -> Bool {
  opaque
  spare = @height - @rows.sum(row => Int(row.height))
  (block.width <= @width and block.height <= spare) or any row in @rows {
    row.width + block.width <= @width and block.height <= row.height + spare
  }
}

// Whether this is a wall of the same size as `was`, with no space that `was` didn't have.
pub spec fn Rows.is_no_emptier_than(self, was: Rows) -> Bool {
  @width == was.width and @height == was.height and every block: Block {
    if @has_space_for(block) { was.has_space_for(block) }
  }
}

pub fn Rows.new(width: u32, height: u32) -> Rows {
  claim result.width == width and result.height == height
  claim every block: Block { result.copies(block) == 0 }

  Rows { width, height, rows: [], used_height: 0 }
}

// How much taller a row would get with this block at its end, or none if the block doesn't fit.
pub fn Rows.growth(self, row: Row, block: Block) -> u32? {
  growth = max(row.height, block.height) - row.height
  if block.width <= @width - row.width and growth <= @height - @used_height { growth } else { none }
}

pub fn Rows.add_to_row(edit self, at: Size, block: Block) {
  require at < @rows.size, @growth(@rows[at], block) is not none
  claim @is_no_emptier_than(old self)
  claim every other: Block {
    @copies(other) == (old self).copies(other) + Int(other == block)
  }

  edit row = @rows[at]
  height = max(row.height, block.height)
  @used_height += height - row.height
  row.blocks.push(block)
  row.width += block.width
  row.height = height
}

pub fn Rows.can_add_row(self, block: Block) -> Bool {
  block.width <= @width and block.height <= @height - @used_height
}

pub fn Rows.add_row(edit self, block: Block) {
  require @can_add_row(block)
  claim @is_no_emptier_than(old self)
  claim every other: Block {
    @copies(other) == (old self).copies(other) + Int(other == block)
  }

  @rows.push(Row { blocks: [block], width: block.width, height: block.height })
  @used_height += block.height
}

pub fn Rows.blocks(self) -> List<Block> {
  claim every block: Block { result.count_of(block) == @copies(block) }

  @rows.flat_map(row => row.blocks)
}

// The row shrinks to fit what it then holds.
fn Row.substitute(edit self, block: Block, smaller: Block) {
  require smaller.fits_in(block)
  claim @width <= old @width and @height <= old @height
  claim every other: Block {
    @blocks.count_of(other)
      == (if other == block { 0 } else { (old @blocks).count_of(other) })
        + (if other == smaller { (old @blocks).count_of(block) } else { 0 })
  }

  @blocks = @blocks.map(other => if other == block { smaller } else { other })
  @width = u32(@blocks.sum(other => Int(other.width)))
  @height = @blocks.map(other => other.height).max() else 0
}

// Puts `smaller` in the place of `block`, if that's on this wall. The room that's left over is
// free.
pub fn Rows.substitute(edit self, block: Block, smaller: Block) {
  require smaller.fits_in(block)
  claim @width == old @width and @height == old @height
  claim every other: Block {
    @copies(other)
      == (if other == block { 0 } else { (old self).copies(other) })
        + (if other == smaller { (old self).copies(block) } else { 0 })
  }

  for edit row in @rows { row.substitute(block, smaller) }
  @used_height = u32(@rows.sum(row => Int(row.height)))
}

// Returns where each length starts, if they're laid out in order with the spare room shared evenly
// between and around them.
pub fn spread(lengths: [Int], room: Int) -> List<Int> {
  proved require lengths.sum() <= room and every length in lengths { length >= 0 }
  claim result.size == lengths.size
  claim every i in 0..result.size { 0 <= result[i] and result[i] + lengths[i] <= room }
  claim every j in 0..result.size {
    every i in 0..j { result[i] + lengths[i] <= result[j] }
  }

  var starts = List<Int>(), end = 0, spare = room - lengths.sum()
  for at, length in lengths {
    invariant starts.size == at and end >= 0 and spare >= 0
    invariant end + spare + lengths[at..].sum() == room
    invariant every i in 0..at { 0 <= starts[i] and starts[i] + lengths[i] <= end }

    margin = spare / (lengths.size - at + 1)
    starts.push(end + margin)
    spare -= margin
    end += margin + length
  }

  starts
}

// Where a block's top left corner is, from the wall's.
pub data Spot { block: Block, left: Int, top: Int }

pub spec fn Spot.is_inside(self, top: Int, right: Int, bottom: Int) -> Bool {
  0 <= @left and @left + @block.width <= right and top <= @top and @top + @block.height <= bottom
}

// Whether this is wholly above the other, or wholly to its left.
pub spec fn Spot.precedes(self, other: Spot) -> Bool {
  @top + @block.height <= other.top or @left + @block.width <= other.left
}

// Each precedes all the later ones, so no two overlap.
pub spec fn are_in_reading_order(spots: [Spot]) -> Bool {
  every j in 0..spots.size {
    every i in 0..j { spots[i].precedes(spots[j]) }
  }
}

// The blocks of a row share a center line.
fn Row.spots(self, top: Int, room: Int) -> List<Spot> {
  proved require @width <= room
  claim every spot in result { spot.is_inside(top, room, top + @height) }
  claim are_in_reading_order(result)
  claim result.map(spot => spot.block) == @blocks
  claim result.sum(spot => Int(spot.block.height)) >= @height

  lefts = spread(@blocks.map(block => Int(block.width)), room)
  List.filled_by(@blocks.size, at => {
    block = @blocks[at]
    Spot { block, left: lefts[at], top: top + (@height - block.height) / 2 }
  })
}

// Returns a spot for each block, in reading order.
pub fn Rows.spots(self) -> List<Spot> {
  claim every spot in result { spot.is_inside(0, @width, @height) }
  claim are_in_reading_order(result)
  claim every block: Block { result.count(spot => spot.block == block) == @copies(block) }

  // There's space at least for whatever would fit below these blocks, if they were stacked.
  claim every block: Block {
    if block.width <= @width
        and result.sum(spot => Int(spot.block.height)) + block.height <= @height {
      @has_space_for(block)
    }
  }

  tops = spread(@rows.map(row => Int(row.height)), @height)
  var spots = List<Spot>()
  for at, row in @rows {
    invariant every spot in spots {
      spot.is_inside(0, @width, if at < tops.size { tops[at] } else { @height })
    }

    invariant spots.sum(spot => Int(spot.block.height))
      >= @rows[..at].sum(other => Int(other.height))

    spots.append(row.spots(tops[at], @width))
  }

  spots
}
