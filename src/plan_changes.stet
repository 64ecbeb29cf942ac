// What a withdrawal does to a plan.
part of plan

// Adds an entry to those that are left out, which stay in order of their first numbers.
pub fn Plan.list_as_withdrawn(edit self, numbers: [Int]) {
  at = @left_out.partition_point(one => one.numbers[0] < numbers[0])
  @left_out.insert(at, LeftOut { numbers, reason: :withdrawn })
}

// The entries that qualified, in the order in which `make` considered them.
pub fn closing_order(settings: Settings, entries: [JudgedEntry]) -> List<JudgedEntry> {
  require is_numbered_once(entries)

  verdicts = judge(entries, rank_prints(entries, settings), settings)
  queue_of(entries, verdicts).map(one => entries[one.entry])
}

// Takes down the entry at this index, and returns those that are called up in its place.
fn WallPlan.replace(edit self, at: Size, waiting: [JudgedEntry], gap: Gap) -> List<HungEntry> {
  var others = @entries.map(one => reserves.around(one.prints.map(print => print.position)))
  place = others.remove(at)
  row = Vacancy { wall: @wall, gap, place, others }.call_up(waiting.map(entry => entry.frames))
  called_up = row.map(one => waiting[one.entry].signed(one.positions))
  @entries = @entries[..at] + called_up + @entries[at + 1..]
  called_up
}

// Withdraws the entry with these numbers after closing. `queued` is the `closing_order`.
pub fn Plan.withdraw(edit self, numbers: [Int], queued: [JudgedEntry], gap: Gap) {
  no_room = Set.of(@left_out.filter(one => one.reason == :no_room).map(one => one.numbers))
  waiting = queued.filter(entry => no_room.has(entry.prints.map(print => print.number)))
  var called_up = List<List<Int>>()
  for edit wall in @walls {
    at = wall.entries.find_where(one => one.prints.map(print => print.number) == numbers)
      else continue
    called_up = wall.replace(at, waiting, gap).map(one => one.prints.map(print => print.number))
    break
  }

  @left_out.retain(one => one.numbers != numbers and not called_up.has(one.numbers))
  @list_as_withdrawn(numbers)
  @changes.push(Change { withdrawn: numbers, called_up })
}
