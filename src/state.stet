// The stored data, and the rules that every change has to follow.
import error
import json { Json }
import server/saved_state { Tx }
import server/store
import ./sizes { Gap, Name, Wall }

// An account starts with role 0, which may do nothing until the organizer admits it.
pub const member_role = 1
pub const organizer_role = 2

pub type Phase = entering | grading | closed

pub type Walls = List<Wall> where 1 <= it.size <= 50, "must have 1 to 50 walls"

// What the organizer decides about a show.
pub data Settings is Json {
  title: Name,
  walls: Walls,
  gap_mm: Gap = 50,  // The least space between two frames.
}

pub data Show { settings: Settings, phase: Phase = :entering }

pub type State { pub shows: store.Table<Text, Show> = store.Table() }
pub State is store.Tables

pub const database = saved_state.Database<State>.new()

pub fn State.show(self, id: Str) -> Show { error.found(@shows.get(id)) }

pub State is saved_state.Stored {
  keeps_members = true

  fn rules(before: State, after: State, edit tx: Tx) {
    // A new table won't compile until it's listed here.
    State { shows } = after

    by_organizer = shows.all_changes(before.shows, (_, _, _) => tx.role >= organizer_role)
    tx.guard_rule("only the organizer runs a show", by_organizer)
  }
}
