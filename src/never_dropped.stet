// Proves that an entry never loses its place to a later one. Nothing here runs.
part of hanging

// An entry that would hang if the queue ended after `count` entries still hangs, whatever follows
// them. So a second entry can't cost anyone's best its place.
pub proof fn chosen_is_never_dropped(
  walls: [Wall],
  gap: Gap,
  entries: [Frames],
  count: Size,
  at: Size,
) {
  require at < count <= entries.size
  require hang(walls, gap, entries[..count]) returns _, hang(walls, gap, entries) returns _
  claim if is_hung(hang(walls, gap, entries[..count]), at) {
    is_hung(hang(walls, gap, entries), at)
  }

  runs_agree(walls, gap, entries, count, count)
  run_grows(walls, gap, entries, count, entries.size, block_for(at, entries[at], gap))
}

// These two follow the loop in `choose`, where `after(n)` is its state after n entries.

// The state after n entries doesn't depend on those that follow.
proof fn runs_agree(walls: [Wall], gap: Gap, entries: [Frames], count: Size, n: Size) {
  require n <= count <= entries.size
  require choose.given(walls, gap, entries).reaches(n),
    choose.given(walls, gap, entries[..count]).reaches(n)
  decreases n
  claim identical(
    choose.given(walls, gap, entries[..count]).after(n).choice,
    choose.given(walls, gap, entries).after(n).choice,
  )

  if n > 0 { runs_agree(walls, gap, entries, count, n - 1) }
}

// What hangs after `count` entries still hangs after n.
proof fn run_grows(walls: [Wall], gap: Gap, entries: [Frames], count: Size, n: Size, block: Block) {
  require count <= n <= entries.size, choose.given(walls, gap, entries).reaches(n)
  decreases n
  claim if holds(choose.given(walls, gap, entries).after(count).choice.layout, block) {
    holds(choose.given(walls, gap, entries).after(n).choice.layout, block)
  }

  if n > count { run_grows(walls, gap, entries, count, n - 1, block) }
}
