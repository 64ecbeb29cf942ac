import random
import ./sizes { Length }

fn wall_of(width_mm: Length, height_mm: Length) -> Wall {
  Wall { name: "Wall", width_mm, height_mm }
}

fn series(count: Size, width_mm: Length, height_mm: Length) -> Frames {
  List.filled(count, Frame { width_mm, height_mm })
}

fn single(width_mm: Length, height_mm: Length) -> Frames { series(1, width_mm, height_mm) }

// The indexes of the entries that hang, in order.
fn chosen_of(walls: [Wall], gap: Gap, entries: [Frames]) -> List<Size> {
  hang(walls, gap, entries).flat_map(hung => hung.map(one => one.entry)).sorted()
}

test "a series hangs on one center line, a gap apart, in the middle of its wall" {
  frames: Frames = [
    Frame { width_mm: 200, height_mm: 400 },
    Frame { width_mm: 300, height_mm: 200 },
  ]
  expect hang([wall_of(1000, 1000)], 100, [frames])[0][0].positions == [
    Position { left_mm: 200, top_mm: 300, width_mm: 200, height_mm: 400 },
    Position { left_mm: 500, top_mm: 400, width_mm: 300, height_mm: 200 },
  ]
}

test "a series isn't split between walls, and later entries take the room" {
  walls = [wall_of(900, 500), wall_of(900, 500)]
  expect chosen_of(walls, 50, [series(3, 400, 500), series(2, 400, 500), single(400, 500)])
    == [1, 2]
}

test "a wall fills to its edges, in several rows" {
  entries = List.filled(7, single(400, 500))
  expect chosen_of([wall_of(1300, 1050)], 50, entries) == [0, 1, 2, 3, 4, 5]
  expect chosen_of([wall_of(1299, 1049)], 50, entries) == [0, 1]
}

test "earlier entries are moved to make room" {
  // The first has to go to the small wall.
  expect chosen_of([wall_of(1000, 500), wall_of(400, 500)], 0, [
    single(400, 500),
    single(1000, 300),
  ]) == [0, 1]

  // The two tall ones have to share a row.
  mixed = [single(500, 100), single(500, 400), single(500, 100), single(500, 400)]
  expect chosen_of([wall_of(1000, 500)], 0, mixed) == [0, 1, 2, 3]
}

test "an entry that was passed over gets a space that opens later" {
  walls = [wall_of(7, 5), wall_of(4, 2), wall_of(2, 5)]
  entries = [single(1, 4), single(5, 1), single(2, 4), single(2, 1), single(2, 5), single(2, 3)]
  expect not chosen_of(walls, 0, entries[..5]).has(4)
  expect chosen_of(walls, 0, entries) == [0, 1, 2, 3, 4, 5]
}

test "a later entry keeps its place if a space opens for the earlier, smaller one too" {
  walls = [wall_of(9, 7), wall_of(4, 9)]
  entries = [single(3, 4), single(4, 2), single(2, 6), single(5, 2), single(7, 2)]
  expect not chosen_of(walls, 0, entries[..4]).has(3)
  expect chosen_of(walls, 0, entries) == [0, 1, 2, 3, 4]
}

// This doesn't use `sizes.measure`, since `hang` does.
fn fits_alone(frames: Frames, wall: Wall, gap: Gap) -> Bool {
  frames.sum(frame => frame.width_mm) + gap * (frames.size - 1) <= wall.width_mm
    and frames.all(frame => frame.height_mm <= wall.height_mm)
}

// Small sizes, so that entries often compete for the last room.
type Side = Int where 1 <= it <= 6
type SmallGap = Int where 0 <= it <= 2
type SmallEntry { first: (Side, Side), second: (Side, Side)? }

fn frames_of(entry: SmallEntry) -> Frames {
  first = single(entry.first.0, entry.first.1)
  if entry.second is some((width, height)) { first + single(width, height) } else { first }
}

test "an entry hangs at most once, and never loses its place to a later one" (
  rooms: List<(Side, Side)>,
  gap: SmallGap,
  small: List<SmallEntry>,
) {
  walls = rooms.first_items(3).map(((width, height)) => wall_of(3 * width, 2 * height))
  entries = small.first_items(20).map(frames_of)
  chosen = chosen_of(walls, gap, entries)
  expect Set.of(chosen).size == chosen.size
  for count in 0..entries.size {
    expect chosen_of(walls, gap, entries[..count]).all(at => chosen.has(at))
  }
}

test "no wall stays bare if an entry that was left out would fit on it" (
  rooms: List<(Side, Side)>,
  gap: SmallGap,
  small: List<SmallEntry>,
) {
  walls = rooms.first_items(3).map(((width, height)) => wall_of(3 * width, 2 * height))
  entries = small.first_items(20).map(frames_of)
  chosen = chosen_of(walls, gap, entries)
  for wall_at, hung in hang(walls, gap, entries) {
    for at, frames in entries {
      expect not hung.is_empty() or chosen.has(at) or not fits_alone(frames, walls[wall_at], gap)
    }
  }
}

// ## Crowded shows of ordinary frames

type CrowdedShow { walls: List<Wall>, gap: Gap, entries: List<Frames> }

// Two to four walls, and 30 entries, of which about one in five is a series.
fn crowded_show(seed: Int) -> CrowdedShow {
  var rng = random.new(seed)
  walls = List.filled_by(2 + rng.below(3), _ => {
    wall_of(900 + 100 * rng.below(15), 600 + 100 * rng.below(10))
  })

  entries: List<Frames> = List.filled_by(30, _ => {
    count = if rng.below(5) == 0 { 2 + rng.below(2) } else { 1 }
    List.filled_by(count, _ => {
      Frame { width_mm: 300 + 100 * rng.below(8), height_mm: 300 + 100 * rng.below(8) }
    })
  })

  CrowdedShow { walls, gap: 50 * rng.below(3), entries }
}

// Whether the first entry would fit on a wall that's just the size of the second.
fn CrowdedShow.could_replace(self, first: Size, second: Size) -> Bool {
  frames = @entries[second]
  width = frames.sum(frame => frame.width_mm) + @gap * (frames.size - 1)
  height = frames.map(frame => frame.height_mm).max() else panic("an entry has a frame")
  fits_alone(@entries[first], wall_of(width, height), @gap)
}

test "no entry is left out while a later one hangs that's as wide and as tall" {
  show = crowded_show(each(0..500))
  chosen = chosen_of(show.walls, show.gap, show.entries)
  for later in chosen {
    for earlier in 0..later {
      expect chosen.has(earlier) or not show.could_replace(earlier, later)
    }
  }
}

// Leaving both entries out would satisfy the test above, but not this one.
test "a place that's found for an entry goes to it, or to the first left out that's no larger" {
  show = crowded_show(each(0..500))
  CrowdedShow { walls, gap, entries } = show
  var before = List<Size>()
  for at in 0..entries.size {
    after = chosen_of(walls, gap, entries[..at + 1])
    expect Set.of(after).size == after.size and before.all(entry => after.has(entry))

    blocks = (before + [at]).map(entry => block_for(entry, entries[entry], gap))
    if try_rearrange(walls, gap, blocks) is not none {
      var first = 0
      while before.has(first) or not show.could_replace(first, at) { first += 1 }
      expect after.has(first)
    }

    before = after
  }
}
