// What a withdrawal does to a plan.
part of plan

// Adds an entry to those that are left out, which stay in order of their first numbers.
pub fn Plan.list_as_withdrawn(edit self, numbers: [Int]) {
  claim identical(self, Plan { ..old self, left_out: @left_out })
  claim every other: List<Int> {
    times_left_out(@left_out, other) == times_left_out(old @left_out, other) + Int(other == numbers)
  }

  claim every other: List<Int> {
    every reason: Reason {
      @leaves_out(other, reason)
        == ((old self).leaves_out(other, reason) or (other == numbers and reason == :withdrawn))
    }
  }

  at = @left_out.partition_point(one => one.numbers[0] < numbers[0])
  @left_out.insert(at, LeftOut { numbers, reason: :withdrawn })
}

// Takes down the entry at this index, and returns those that are called up in its place.
fn WallPlan.replace(edit self, at: Size, waiting: [JudgedEntry], gap: Gap) -> List<HungEntry> {
  require at < @entries.size
  proved require waiting.all_distinct(entry => entry.numbers())
  claim @wall == old @wall and @entries == (old @entries)[..at] + result + (old @entries)[at + 1..]
  claim if (old self).keeps_gap(gap) { @keeps_gap(gap) }
  claim every one in result {
    any entry in waiting { one.is_signed(entry) }
  }

  claim result.all_distinct(one => one.numbers())
  claim is_fair_call(result.map(one => one.numbers()), waiting, gap)

  var others = @entries.map(one => reserves.around(one.prints.map(print => print.position)))
  place = others.remove(at)
  row = Vacancy { wall: @wall, gap, place, others }.call_up(waiting.map(entry => entry.frames))
  called_up = row.map(one => waiting[one.entry].signed(one.positions))
  prove every i, one in called_up { one.numbers() == waiting[row[i].entry].numbers() }
  prove every i, entry in waiting {
    called_up.map(one => one.numbers()).has(entry.numbers()) == any one in row { one.entry == i }
  }

  prove are_spaced_on(called_up, @wall, gap)
  prove every i, entry in @entries {
    if i != at {
      every one in called_up {
        one.is_apart_from(entry, gap) and entry.is_apart_from(one, gap)
      }
    }
  }

  @entries = @entries[..at] + called_up + @entries[at + 1..]
  called_up
}

// The wall that this entry hangs on, and its index there.
fn find_hung(walls: [WallPlan], numbers: [Int]) -> (Size, Size)? {
  claim if result is some((wall_at, at)) {
    wall_at < walls.size
      and at < walls[wall_at].entries.size
      and walls[wall_at].entries[at].numbers() == numbers
  } else {
    times_on_walls(walls, numbers) == 0
  }

  for wall_at, wall in walls {
    at = wall.entries.find_where(one => one.prints.map(print => print.number) == numbers)
      else continue
    return (wall_at, at)
  }

  none
}

// If this entry hangs, offers its place to those waiting. Returns the numbers of those called up.
fn take_down(
  edit walls: [WallPlan],
  numbers: [Int],
  waiting: [JudgedEntry],
  gap: Gap,
) -> List<List<Int>> {
  proved require waiting.all_distinct(entry => entry.numbers())
  claim walls.size == (old walls).size
  claim every at, was in old walls {
    walls[at].wall == was.wall
      and (not was.keeps_gap(gap) or walls[at].keeps_gap(gap))
      and every one in was.entries { one.numbers() == numbers or walls[at].entries.has(one) }
      and every one in walls[at].entries {
        was.entries.has(one) or any entry in waiting { one.is_signed(entry) }
      }
  }

  claim every other: List<Int> {
    times_on_walls(walls, other)
      == times_on_walls(old walls, other)
        + Int(result.has(other))
        - Int(other == numbers and times_on_walls(old walls, numbers) > 0)
  }

  claim every one in result {
    any entry in waiting { entry.numbers() == one }
  }

  claim times_on_walls(old walls, numbers) > 0 or result.is_empty()
  claim is_fair_call(result, waiting, gap)

  (wall_at, at) = find_hung(walls, numbers) else return []
  row = walls[wall_at].replace(at, waiting, gap)
  called_up = row.map(one => one.prints.map(print => print.number))
  prove every other: List<Int> {
    row.count(one => one.numbers() == other) == Int(called_up.has(other))
  }

  prove every other: List<Int> {
    walls[wall_at].entries.count(one => one.numbers() == other)
      == (old walls)[wall_at].entries.count(one => one.numbers() == other)
        + row.count(one => one.numbers() == other)
        - Int(other == numbers)
  }

  called_up
}

// The entries that are left out for lack of room, in the queue's order.
fn Plan.reserves_in(self, queued: [JudgedEntry]) -> List<JudgedEntry> {
  claim result == queued.filter(entry => @leaves_out(entry.numbers(), :no_room))

  no_room = Set.of(@left_out.filter(one => one.reason == :no_room).map(one => one.numbers))
  prove every other: List<Int> { no_room.has(other) == @leaves_out(other, :no_room) }
  queued.filter(entry => no_room.has(entry.prints.map(print => print.number)))
}

// Withdraws the entry with these numbers after closing. `queued` is the `closing_order`.
pub fn Plan.withdraw(edit self, numbers: [Int], queued: [JudgedEntry], gap: Gap) {
  proved require queued.all_distinct(entry => entry.numbers())
  claim @ranking == old @ranking and @walls.size == (old @walls).size

  // Every other entry that hangs stays where it is.
  claim every at, was in old @walls {
    @walls[at].wall == was.wall
      and every one in was.entries { one.numbers() == numbers or @walls[at].entries.has(one) }
  }

  // Whatever is new on a wall is a whole reserve, under its own maker's name.
  claim every at, was in old @walls {
    every one in @walls[at].entries {
      was.entries.has(one) or any entry in queued {
        one.is_signed(entry) and (old self).leaves_out(entry.numbers(), :no_room)
      }
    }
  }

  claim every at, was in old @walls {
    if was.keeps_gap(gap) { @walls[at].keeps_gap(gap) }
  }

  claim if (old self).is_fair(queued, gap) { @is_fair(queued, gap) }

  // Each entry still either hangs or is left out, once.
  claim every other: List<Int> {
    if (old self).is_listed_once(other) { @is_listed_once(other) }
  }

  // So what's withdrawn, now or earlier, doesn't hang.
  claim every other: List<Int> {
    if (old self).is_listed_once(other)
        and (other == numbers or (old self).leaves_out(other, :withdrawn)) {
      @leaves_out(other, :withdrawn) and not @hangs(other)
    }
  }

  waiting = @reserves_in(queued)
  called_up = take_down(edit @walls, numbers, waiting, gap)
  @left_out.retain(one => one.numbers != numbers and not called_up.has(one.numbers))
  @list_as_withdrawn(numbers)
  @changes.push(Change { withdrawn: numbers, called_up })
}

// Leaves the maker and the title empty on each entry that doesn't hang in the `real` plan, unless
// its maker is the `viewer`, which is a member's name.
pub fn Plan.as_preview(self, real: Plan, viewer: Str) -> Plan {
  claim result.has_layout_of(self)
  claim result.is_safe_to_show(real, viewer)

  // Nothing else loses its maker or its title.
  claim every at, wall in @walls {
    every i, one in wall.entries {
      if one.maker == viewer or real.has_on_wall(one) { result.walls[at].entries[i] == one }
    }
  }

  hung = real.walls.flat_map(wall => wall.entries)
  walls = @walls.map(on_wall => {
    entries = on_wall.entries.map(one => {
      if one.maker == viewer or hung.has(one) {
        one
      } else {
        HungEntry { maker: "", title: "", prints: one.prints }
      }
    })

    WallPlan { wall: on_wall.wall, entries }
  })

  Plan { ..self, walls }
}
