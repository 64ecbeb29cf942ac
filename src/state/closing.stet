// Ending the grading, and making, saving and reading the plan.
part of state

// Each entry that hasn't been withdrawn could hang on one of the show's walls, if that were empty.
spec fn State.has_wall_for_each_entry(self, show_id: Str, settings: Settings) -> Bool {
  every id: Text {
    if @entries.row((show_id, id)) is some(entry) and not @has_left_grading(show_id, id) {
      any wall in settings.walls {
        sizes.width_of(entry.frames, settings.gap_mm) <= wall.width_mm
          and sizes.height_of(entry.frames) <= wall.height_mm
      }
    }
  }
}

// This can't be undone, so it has to be allowed while an entry is too large for every wall, and
// forced while a print would lose out for lack of grades. It does nothing while the show is
// counting, so a closing that was cut off can be sent again.
pub fn State.end_grading(edit self, show_id: Str, is_forced: Bool, allows_too_large: Bool) {
  claim if (old self).is_in(show_id, :grading)
      and @shows.row(show_id) is some(ended)
      and ended.phase != :grading {
    allows_too_large or @has_wall_for_each_entry(show_id, ended.settings)
  }

  // Nothing else stops a closing that's forced.
  claim if (old @shows).row(show_id) is some(was)
      and was.phase == :grading
      and is_forced
      and (allows_too_large or (old self).has_wall_for_each_entry(show_id, was.settings)) {
    succeeds and @is_in(show_id, :counting)
  }

  if @is_in(show_id, :counting) { return }
  show = @show_in(show_id, :grading)
  too_large = @entries.all().under(show_id).to_list().count((((_, id), entry)) => {
    not @has_left_grading(show_id, id) and not show.settings.has_wall_for(entry.frames)
  })

  if too_large > 0 and not allows_too_large {
    fail error.conflict("entries that are too large for every wall: {too_large}", code: "too_large")
  }

  short = @progress(show_id).short_of_grades
  if short > 0 and not is_forced {
    fail error.conflict("prints that need more grades: {short}", code: "too_few_grades")
  }

  @shows.put(show_id, Show { ..show, phase: :counting })
}

// The entries that were still in the show when grading ended.
fn State.judged_entries(self, show_id: Str, accounts: Members) -> List<JudgedEntry> {
  var rows = @entries.all().under(show_id).to_list()
  rows.retain((((_, id), _)) => not @has_left_grading(show_id, id))
  rows.map((((_, id), entry)) => {
    maker = accounts.get(entry.maker)?.name else panic("an account is never removed")
    prints = @numbers_of(id).map(number => JudgedPrint { number, tally: @tally(show_id, number) })
    JudgedEntry { maker, title: entry.title, frames: entry.frames, prints }
  })
}

// A plan has the makers' names, so there's none until the grades are final.
pub fn State.make_plan(self, show_id: Str, accounts: Members) -> Plan {
  if @plans.get(show_id) is some(saved) { return saved }
  show = @show_in(show_id, :counting)
  var made = plan.make(show.settings, @judged_entries(show_id, accounts))
  for (_, id) in @withdrawals.all().under(show_id).keys() {
    made.list_as_withdrawn(@numbers_of(id))
  }

  made
}

// Closings that overlap make the same plan, and the first saves it.
pub fn State.publish(edit self, show_id: Str, take made: Plan) {
  if @is_in(show_id, :closed) { return }
  show = @show_in(show_id, :counting)
  @plans.insert(show_id, made)
  @shows.put(show_id, Show { ..show, phase: :closed })
}

pub fn State.plan(self, show_id: Str) -> Plan {
  claim succeeds == (@shows.row(show_id)?.phase == some(:closed))
  claim if succeeds { @plans.row(show_id) == some(result) }

  _ = @show_in(show_id, :closed)
  @plans.get(show_id) else panic("closing saves a plan")
}
