// Entering work, removing it before grading opens, and listing a member's own.
part of state

const max_entries_per_member = 20
const max_entries_per_show = 1_000

// Returns the new entry's id.
pub fn State.enter(edit self, edit tx: Tx, show_id: Str, title: Name, frames: Frames) -> Text {
  settings = @show_in(show_id, :entering).settings
  if not settings.has_wall_for(frames) {
    fail error.conflict("no wall is large enough for this entry", code: "too_large")
  }

  if @entries.count_by(it => it.maker, (show_id, tx.user_id)) >= max_entries_per_member {
    fail error.conflict("you have as many entries as a member may", code: "too_many_entries")
  }

  if @entries.count_under(show_id) >= max_entries_per_show {
    fail error.conflict("the show can't take any more entries", code: "show_full")
  }

  id = tx.new_id()
  @entries.insert((show_id, id), Entry { maker: tx.user_id, title, frames })
  id
}

// Unlike a withdrawal, this leaves no trace. Someone else's entry gets 404, as if it didn't exist.
pub fn State.remove_entry(edit self, tx: Tx, show_id: Str, id: Str) {
  _ = @show_in(show_id, :entering)
  if @entries.get((show_id, id))?.maker != some(tx.user_id) { fail error.not_found() }
  @entries.remove((show_id, id))
}

// `numbers` has one for each frame, once grading has opened.
pub data OwnEntry is Json {
  id: Text,
  title: Name,
  frames: Frames,
  numbers: List<Int> = [],
  withdrawn: Bool = false,
}

// The oldest comes first.
pub fn State.own_entries(self, member: Member, show_id: Str) -> List<OwnEntry> {
  claim if succeeds {
    every own in result {
      @entries.row((show_id, own.id)) is some(entry)
        and entry.maker == member.caller.id
        and entry.title == own.title
        and entry.frames == own.frames
        and own.withdrawn == (@withdrawals.row((show_id, own.id)) is not none)
    }
  }

  claim if succeeds {
    every id: Text {
      if @entries.row((show_id, id))?.maker == some(member.caller.id) {
        any own in result { own.id == id }
      }
    }
  }

  _ = @show(show_id)
  rows = @entries.all_with_key(it => it.maker, (show_id, member.caller.id)).to_list()
  rows.map((((_, id), entry)) => {
    withdrawn = @withdrawals.has((show_id, id))
    OwnEntry { id, title: entry.title, frames: entry.frames, numbers: @numbers_of(id), withdrawn }
  })
}
