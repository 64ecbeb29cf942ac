// Opening the grading, which gives each print its number, and going between numbers and entries.
part of state

// The numbers of an entry's prints, from left to right.
fn State.numbers_of(self, entry_id: Str) -> List<Int> {
  rows = @prints.all_with_key(it => it.entry, entry_id).to_list()
  rows.sorted_by(((_, print)) => print.frame).map((((_, number), _)) => number)
}

fn State.maker_of(self, show_id: Str, number: Int) -> Text? {
  // The rules and the dealing both call this, so only this claim would notice a mistake in it.
  claim if @prints.get((show_id, number)) is some(numbered)
      and @entries.get((show_id, numbered.entry_id)) is some(entry) {
    result == some(entry.maker)
  } else {
    result is none
  }

  print = try @prints.get((show_id, number))
  @entries.get((show_id, print.entry_id))?.maker
}

// A sort key that puts things in an order which nobody can predict.
fn draw_lot() -> Int { Random.below(Int.max_value()) }

// The numbers are drawn by lot, so they don't tell who entered when, or which prints go together.
pub fn State.open_grading(edit self, show_id: Str) {
  show = @show_in(show_id, :entering)
  var prints = @entries.all().under(show_id).to_list().flat_map((((_, entry_id), entry)) => {
    List.filled_by(entry.frames.size, frame => Print { entry_id, frame })
  })

  if prints.is_empty() {
    fail error.conflict("nothing has been entered", code: "no_entries")
  }

  prints.sort_by(_ => draw_lot())
  for at, print in prints { @prints.insert((show_id, at + 1), print) }
  @shows.put(show_id, Show { ..show, phase: :grading })
}
