// Finding a show, checking its phase and correcting its settings.
part of state

pub fn State.show(self, id: Str) -> Show { error.found(@shows.get(id)) }

fn State.is_in(self, show_id: Str, phase: Phase) -> Bool {
  @shows.get(show_id) is some(show) and show.phase == phase
}

// Fails unless the show is in this phase.
fn State.show_in(self, id: Str, phase: Phase) -> Show {
  show = @show(id)
  if show.phase != phase {
    fail error.conflict("the show's phase is {show.phase}, not {phase}", code: "wrong_phase")
  }

  show
}

pub fn State.correct_settings(edit self, id: Str, correction: Correction) {
  show = @show(id)
  if show.phase is :counting | :closed {
    fail error.conflict("grading has ended", code: "wrong_phase")
  }

  settings = correction.applied_to(show.settings)

  // The organizer could otherwise size a selection to hold just one member's prints.
  if show.phase is :grading and settings.selection_size != show.settings.selection_size {
    fail error.conflict("selection_size can't change once grading opens", code: "wrong_phase")
  }

  @shows.put(id, Show { ..show, settings })
}
