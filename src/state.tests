// These tests break each rule in `State.rules` on purpose. The routes never do, so nothing else
// would notice if a rule were weakened or removed.
import ./grades { Standing }
import ./plan { LeftOut, RankedPrint }
import ./samples { settings_with }
import ./sizes { Frame }

fn show_in(phase: Phase) -> Show { Show { settings: settings_with(), phase } }

fn entry_by(maker: Str) -> Entry {
  Entry { maker, title: "Fog", frames: [Frame { width_mm: 400, height_mm: 500 }] }
}

// The show "s", in which Ann has the entry "a". Once grading opens, its print is number 1.
fn sample_state(phase: Phase) -> State {
  var sample = State {}
  sample.shows.insert("s", show_in(phase))
  sample.entries.insert(("s", "a"), entry_by("ann"))
  if phase != :entering {
    sample.prints.insert(("s", 1), Print { entry_id: "a", frame: 0 })
  }

  sample
}

fn is_allowed(user_id: Str, phase: Phase, make_edit: fn(edit State)) -> Bool {
  is_allowed_from(sample_state(phase), user_id, make_edit)
}

// Whether the rules let this user edit the state in this way. Olga is the organizer.
fn is_allowed_from(before: State, user_id: Str, make_edit: fn(edit State)) -> Bool {
  role = if user_id == "olga" { organizer_role } else { member_role }
  var after = copy before, tx = saved_state.fake_tx(user_id, Moment.epoch(), role)
  make_edit(edit after)
  saved_state.run_rules(before, after, edit tx)
  tx.broken_rule is none
}

test "only the organizer runs a show" {
  expect is_allowed("olga", :entering, state => state.shows.insert("t", show_in(:entering)))
  expect not is_allowed("ann", :entering, state => state.shows.insert("t", show_in(:entering)))
}

test "only its maker changes an entry" {
  expect is_allowed("ann", :entering, state => state.entries.remove(("s", "a")))
  expect not is_allowed(each("bo", "olga"), :entering, state => state.entries.remove(("s", "a")))
  expect not is_allowed("bo", :entering, state => state.entries.put(("s", "a"), entry_by("bo")))
  expect not is_allowed("bo", :entering, state => state.entries.put(("s", "b"), entry_by("ann")))
}

test "entries are fixed once grading opens" {
  phase = each(Phase.grading, Phase.counting, Phase.closed)
  expect not is_allowed("ann", phase, state => state.entries.remove(("s", "a")))
  expect not is_allowed("bo", phase, state => state.entries.put(("s", "b"), entry_by("bo")))
}

test "a show only goes forward" {
  (was, now) = (each(Phase.all), each(Phase.all))
  if was != now {
    expect is_allowed("olga", was, state => state.shows.put("s", show_in(now)))
      == (Int(now) == Int(was) + 1)
  }

  expect not is_allowed("olga", was, state => state.shows.remove("s"))
  expect not is_allowed("olga", each(Phase.counting, Phase.closed), state => {
    _ = state.shows.update("s", show => { show.settings.gap_mm = 0 })
  })
}

test "a selection's size is fixed once grading opens" {
  (was, now) = each(
    (Phase.entering, Phase.entering),
    (Phase.grading, Phase.grading),
    (Phase.grading, Phase.counting),
    (Phase.counting, Phase.closed),
  )
  var resized = show_in(now)
  resized.settings.selection_size = each(11, 13)
  expect is_allowed("olga", was, state => state.shows.put("s", resized)) == (was == :entering)
}

test "prints are numbered once, as grading opens" {
  print = Print { entry_id: "a", frame: 0 }
  expect is_allowed("olga", :entering, state => {
    state.prints.put(("s", 1), print)
    state.shows.put("s", show_in(:grading))
  })

  expect not is_allowed("olga", each(Phase.all), state => state.prints.put(("s", 2), print))
  expect not is_allowed("olga", :grading, state => state.prints.remove(("s", 1)))
}

fn set_grade(edit state: State, grader: Str, number: Int) {
  state.ballots.put(("s", grader, number), Ballot { grade: :good })
}

test "nobody grades their own print" {
  expect is_allowed("bo", :grading, state => set_grade(edit state, "bo", 1))
  expect not is_allowed("ann", :grading, state => set_grade(edit state, "ann", 1))
  expect not is_allowed("bo", :grading, state => set_grade(edit state, "bo", 2))
}

test "only its giver changes a grade, and only until closing" {
  expect not is_allowed(each("ann", "olga"), :grading, state => set_grade(edit state, "bo", 1))
  expect not is_allowed(
    "bo",
    each(Phase.counting, Phase.closed),
    state => set_grade(edit state, "bo", 1),
  )
}

fn mark_withdrawn(edit state: State, id: Str, phase: Phase) {
  state.withdrawals.put(("s", id), Withdrawal { phase })
}

test "only its maker or the organizer withdraws an entry" {
  user = each("ann", "olga", "bo", "")
  expect is_allowed(user, :grading, state => mark_withdrawn(edit state, "a", :grading))
    == (user == "ann" or user == "olga")
  expect not is_allowed(user, :grading, state => mark_withdrawn(edit state, "b", :grading))
}

test "an entry is withdrawn during grading or after closing, and the phase is saved" {
  (phase, saved) = (each(Phase.all), each(Phase.all))
  expect is_allowed("ann", phase, state => mark_withdrawn(edit state, "a", saved))
    == (saved == phase and phase is :grading | :closed)
}

test "a withdrawal is for good" {
  (user, phase) = (each("ann", "olga"), each(Phase.grading, Phase.closed))
  var withdrawn = sample_state(phase)
  mark_withdrawn(edit withdrawn, "a", :grading)
  expect not is_allowed_from(withdrawn, user, state => state.withdrawals.remove(("s", "a")))
  expect not is_allowed_from(withdrawn, user, state => mark_withdrawn(edit state, "a", :closed))
}

test "a withdrawn print isn't dealt or graded" {
  var withdrawn = sample_state(:grading)
  mark_withdrawn(edit withdrawn, "a", :grading)
  ballot = each(Ballot {}, Ballot { grade: :good })
  expect not is_allowed_from(withdrawn, "bo", state => state.ballots.put(("s", "bo", 1), ballot))
}

test "a plan is made once, at closing" {
  empty = Plan { walls: [], ranking: [], left_out: [] }
  expect is_allowed("olga", :counting, state => {
    state.plans.put("s", empty)
    state.shows.put("s", show_in(:closed))
  })

  expect not is_allowed("olga", each(Phase.all), state => state.plans.put("s", empty))
}

// The sample show has closed, with Ann's print ranked and no room for it.
fn planned_state() -> State {
  var planned = sample_state(:closed)
  standing = Standing { median: :good, above: 0, below: 0, total: 1 }
  planned.plans.insert("s", Plan {
    walls: [],
    ranking: [RankedPrint { rank: 1, number: 1, standing }],
    left_out: [LeftOut { numbers: [1], reason: :no_room }],
  })

  planned
}

test "only a withdrawal changes a plan" {
  is_withdrawn = each(true, false)
  expect is_allowed_from(planned_state(), each("ann", "olga"), state => {
    if is_withdrawn { mark_withdrawn(edit state, "a", :closed) }
    _ = state.plans.update("s", saved => { saved.left_out[0].reason = :withdrawn })
  }) == is_withdrawn
}

test "a ranking never changes" {
  is_removed = each(true, false)
  expect not is_allowed_from(planned_state(), "olga", state => {
    mark_withdrawn(edit state, "a", :closed)
    _ = state.plans.update("s", saved => { saved.ranking.clear() })
    if is_removed { state.plans.remove("s") }
  })
}

fn add_code(edit state: State) {
  state.reset_codes.put("ann", ResetCode { hash: [7; 32], issued: Moment.epoch() })
}

test "only the organizer issues a reset code" {
  expect is_allowed("olga", :grading, add_code)
  expect not is_allowed(each("ann", "bo", ""), :grading, add_code)
}

test "a dismissal ends that account's reset code" {
  (role, keeps_code) = (each(non_member_role, member_role), each(false, true))
  var tx = saved_state.fake_tx("olga", Moment.epoch(), organizer_role)
  id = members.add_account(edit tx, "cat", members.no_password(), database).id
  var before = State {}
  before.issue_code(tx, id, [7; 32])

  members.set_role(edit tx, id, role, members.allowed_by_app(), database)
  saved_state.run_rules(before, if keeps_code { copy before } else { State {} }, edit tx)
  expect (tx.broken_rule is none) == (role == member_role or not keeps_code)
}

// Olga may make each of these edits by itself.
test "a reset changes nothing in any show" {
  (table_name, with_code) = (each("shows", "entries", "ballots", "withdrawals"), each(false, true))
  phase: Phase = if table_name is "shows" | "entries" { :entering } else { :grading }
  expect is_allowed("olga", phase, state => {
    if with_code { add_code(edit state) }
    match table_name {
      "shows" => state.shows.insert("t", show_in(:entering))
      "entries" => state.entries.insert(("s", "b"), entry_by("olga"))
      "withdrawals" => mark_withdrawn(edit state, "a", :grading)
      else => set_grade(edit state, "olga", 1)
    }
  }) == not with_code
}

// ## What the tests of the server leave open

test "while a show is counting, its settings and withdrawals are refused, and it has no plan yet" {
  var state = sample_state(:counting)
  correction = Correction { title: "Autumn", walls: show_in(:counting).settings.walls }
  expect state.correct_settings("s", correction) fails error.Error { status: 409, .. }
  tx = saved_state.fake_tx("ann", Moment.epoch(), member_role)
  expect state.withdraw_by_number(tx, "s", 1) fails error.Error { status: 409, .. }
  expect state.plan("s") fails error.Error { status: 409, .. }
}

test "a closing that was cut off can be finished, though an entry is too large" {
  var state = sample_state(:counting)
  _ = state.shows.update("s", show => { show.settings.walls[0].height_mm = 100 })
  state.end_grading("s", is_forced: false, allows_too_large: false)
  expect state.is_in("s", :counting)
}

test "a series' numbers go with its frames from left to right, whatever the lot gave them" {
  var state = State {}
  for number, frame in [2, 0, 1] {
    state.prints.insert(("s", number + 1), Print { entry_id: "a", frame })
  }

  state.prints.insert(("s", 4), Print { entry_id: "b", frame: 0 })
  expect state.numbers_of("a") == [2, 3, 1]
}

// If some orders never came up, the numbers would hint at who entered first, or at what's a series.
test "the lot can give a print and a series of two their numbers in any order" {
  var entered = sample_state(:entering)
  single = entry_by("bo")
  entered.entries.insert(("s", "b"), Entry { ..single, frames: single.frames + single.frames })
  orders = List.filled_by(200, _ => {
    var opened = copy entered
    opened.open_grading("s")
    opened.numbers_of("a") + opened.numbers_of("b")
  })

  expect Set.of(orders).size == 6
}
