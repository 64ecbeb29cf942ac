// Who may see and do what. The tables that say who made a print are private to this module, so the
// routes get their rows from these functions, which go by who is asking.
part of state

// A caller whom the organizer has admitted, or the organizer.
pub type Member = verbs.HasRole<Text, member_role>

pub fn State.show(self, id: Str) -> Show { error.found(@shows.get(id)) }

// Fails unless the show is in this phase.
fn State.show_in(self, id: Str, phase: Phase) -> Show {
  show = @show(id)
  if show.phase != phase {
    fail error.conflict("the show's phase is {show.phase}, not {phase}", code: "wrong_phase")
  }

  show
}

pub fn State.correct_settings(edit self, id: Str, correction: Correction) {
  show = @show(id)
  if show.phase is :counting | :closed {
    fail error.conflict("grading has ended", code: "wrong_phase")
  }

  settings = correction.applied_to(show.settings)

  // The organizer could otherwise size a selection to hold just one member's prints.
  if show.phase is :grading and settings.selection_size != show.settings.selection_size {
    fail error.conflict("selection_size can't change once grading opens", code: "wrong_phase")
  }

  @shows.put(id, Show { ..show, settings })
}

// ## Entries

const max_entries_per_member = 20
const max_entries_per_show = 1_000

// Returns the new entry's id.
pub fn State.enter(edit self, edit tx: Tx, show_id: Str, title: Name, frames: Frames) -> Text {
  settings = @show_in(show_id, :entering).settings
  if not settings.has_wall_for(frames) {
    fail error.conflict("no wall is large enough for this entry", code: "too_large")
  }

  if @entries.count_by(it => it.maker, (show_id, tx.user_id)) >= max_entries_per_member {
    fail error.conflict("you have as many entries as a member may", code: "too_many_entries")
  }

  if @entries.count_under(show_id) >= max_entries_per_show {
    fail error.conflict("the show can't take any more entries", code: "show_full")
  }

  id = tx.new_id()
  @entries.insert((show_id, id), Entry { maker: tx.user_id, title, frames })
  id
}

// Someone else's entry gets 404, as if it didn't exist.
pub fn State.withdraw(edit self, tx: Tx, show_id: Str, id: Str) {
  _ = @show_in(show_id, :entering)
  if @entries.get((show_id, id))?.maker != some(tx.user_id) { fail error.not_found() }
  @entries.remove((show_id, id))
}

// `numbers` has one for each frame, once grading has opened.
pub data OwnEntry is Json {
  id: Text,
  title: Name,
  frames: Frames,
  numbers: List<Int> = [],
  withdrawn: Bool = false,
}

// The oldest comes first.
pub fn State.own_entries(self, member: Member, show_id: Str) -> List<OwnEntry> {
  claim if succeeds {
    every own in result {
      @entries.row((show_id, own.id)) is some(entry)
        and entry.maker == member.caller.id
        and entry.title == own.title
        and entry.frames == own.frames
        and own.withdrawn == (@withdrawals.row((show_id, own.id)) is not none)
    }
  }

  claim if succeeds {
    every id: Text {
      if @entries.row((show_id, id))?.maker == some(member.caller.id) {
        any own in result { own.id == id }
      }
    }
  }

  _ = @show(show_id)
  rows = @entries.all_with_key(it => it.maker, (show_id, member.caller.id)).to_list()
  rows.map((((_, id), entry)) => {
    withdrawn = @withdrawals.has((show_id, id))
    OwnEntry { id, title: entry.title, frames: entry.frames, numbers: @numbers_of(id), withdrawn }
  })
}

// ## Numbering

// The numbers of an entry's prints, from left to right.
fn State.numbers_of(self, entry_id: Str) -> List<Int> {
  rows = @prints.all_with_key(it => it.entry, entry_id).to_list()
  rows.sorted_by(((_, print)) => print.frame).map((((_, number), _)) => number)
}

// A sort key that puts things in an order which nobody can predict.
fn draw_lot() -> Int { Random.below(Int.max_value()) }

// The numbers are drawn by lot, so they don't tell who entered when, or which prints go together.
pub fn State.open_grading(edit self, show_id: Str) {
  show = @show_in(show_id, :entering)
  var prints = @entries.all().under(show_id).to_list().flat_map((((_, entry_id), entry)) => {
    List.filled_by(entry.frames.size, frame => Print { entry_id, frame })
  })

  if prints.is_empty() {
    fail error.conflict("nothing has been entered", code: "no_entries")
  }

  prints.sort_by(_ => draw_lot())
  for at, print in prints { @prints.insert((show_id, at + 1), print) }
  @shows.put(show_id, Show { ..show, phase: :grading })
}

// ## Grading

// All that a grader learns about a print.
pub data DealtPrint { number: Int, grade: Grade? }
pub DealtPrint is Json { writes_null = true }

// Every print that the member has been dealt and that's still in the grading, in order of number.
pub fn State.selection(self, member: Member, show_id: Str) -> List<DealtPrint> {
  claim if succeeds {
    every dealt in result {
      @ballots.row((show_id, member.caller.id, dealt.number)) is some(own)
        and own.grade == dealt.grade
        and @is_in_grading(show_id, dealt.number)
    }
  }

  claim if succeeds {
    every number: Int {
      if @ballots.row((show_id, member.caller.id, number)) is not none
          and @is_in_grading(show_id, number) {
        any dealt in result { dealt.number == number }
      }
    }
  }

  _ = @show(show_id)
  @dealt_to(member.caller.id, show_id)
}

// A withdrawn print's ballots stay in their table, so they're left out here.
fn State.dealt_to(self, grader: Str, show_id: Str) -> List<DealtPrint> {
  claim every one in result { @is_in_grading(show_id, one.number) }

  rows = @ballots.all().under((show_id, grader)).to_list()
  var dealt = rows.map((((_, _, number), ballot)) => DealtPrint { number, grade: ballot.grade })
  prove every one in dealt {
    @ballots.row((show_id, grader, one.number)) is some(own) and own.grade == one.grade
  }

  prove every number: Int {
    if @ballots.row((show_id, grader, number)) is not none {
      any one in dealt { one.number == number }
    }
  }

  dealt.retain(one => @is_in_grading(show_id, one.number))
  dealt
}

fn State.may_grade(self, grader: Str, show_id: Str, number: Int) -> Bool {
  @maker_of(show_id, number) is some(maker) and maker != grader and @is_in_grading(show_id, number)
}

// The member could be dealt this print: it's someone else's, isn't withdrawn, and they haven't had
// it.
spec fn State.is_open_to(self, grader: Str, show_id: Str, number: Int) -> Bool {
  @maker_of(show_id, number) is some(maker)
    and maker != grader
    and @is_in_grading(show_id, number)
    and @ballots.row((show_id, grader, number)) is none
}

// Print `a` has more need of a grader than `b`.
spec fn State.comes_before(self, show_id: Str, min_grades: Int, a: Int, b: Int) -> Bool {
  (a_grades, b_grades) = (@grade_count(show_id, a), @grade_count(show_id, b))
  (a_dealt, b_dealt) = (@dealt_count(show_id, a), @dealt_count(show_id, b))
  if (a_grades < min_grades) != (b_grades < min_grades) { return a_grades < min_grades }
  a_dealt < b_dealt or (a_dealt == b_dealt and a_grades < b_grades)
}

// The prints that this member could be dealt, with those that need a grader most first.
fn State.in_dealing_order(self, grader: Str, show_id: Str, min_grades: Int) -> List<Int> {
  claim every number: Int { result.has(number) == @is_open_to(grader, show_id, number) }
  claim every i in 0..result.size {
    every j in i..result.size { not @comes_before(show_id, min_grades, result[j], result[i]) }
  }

  var numbers = @prints.all().under(show_id).keys().map(((_, number)) => number)
  prove every number: Int {
    if @prints.row((show_id, number)) is not none { numbers.has(number) }
  }

  numbers.retain(
    number => @may_grade(grader, show_id, number) and not @ballots.has((show_id, grader, number))
  )
  prove every number: Int { numbers.has(number) == @is_open_to(grader, show_id, number) }
  numbers.sort_by(_ => draw_lot())
  prove every number: Int { numbers.has(number) == @is_open_to(grader, show_id, number) }

  // The sort is stable, so ties stay as the lot put them.
  numbers.sort_by(number => {
    grades = @grade_count(show_id, number)
    (grades >= min_grades, @dealt_count(show_id, number), grades)
  })

  numbers
}

// Deals the member more prints, unless they still have some to grade, since they could otherwise
// keep drawing until a friend's came up.
pub fn State.deal(edit self, tx: Tx, show_id: Str) {
  // No print is passed over for one that comes after it.
  claim if succeeds and (old @shows).row(show_id) is some(show) {
    every dealt: Int {
      every passed: Int {
        if (old @ballots).row((show_id, tx.user_id, dealt)) is none
            and @ballots.row((show_id, tx.user_id, dealt)) is not none
            and (old self).is_open_to(tx.user_id, show_id, passed)
            and @ballots.row((show_id, tx.user_id, passed)) is none {
          not (old self).comes_before(show_id, show.settings.min_grades, passed, dealt)
        }
      }
    }
  }

  settings = @show_in(show_id, :grading).settings
  grader = tx.user_id
  if @dealt_to(grader, show_id).any(dealt => dealt.grade is none) { return }

  numbers = @in_dealing_order(grader, show_id, settings.min_grades)
  for at, number in numbers.first_items(settings.selection_size) {
    invariant every other: Int {
      (@ballots.row((show_id, grader, other)) is not none)
        == ((old @ballots).row((show_id, grader, other)) is not none or numbers[..at].has(other))
    }

    @ballots.insert((show_id, grader, number), Ballot {})
  }
}

fn State.dealt_count(self, show_id: Str, number: Int) -> Int {
  @ballots.count_by(it => it.dealt, (show_id, number))
}

fn State.grade_count(self, show_id: Str, number: Int) -> Int {
  @ballots.count_by(it => it.graded, (show_id, number))
}

pub fn State.give_grade(edit self, tx: Tx, show_id: Str, number: Int, grade: Grade) {
  _ = @show_in(show_id, :grading)
  key = (show_id, tx.user_id, number)
  if not (@ballots.has(key) and @may_grade(tx.user_id, show_id, number)) {
    fail error.not_found("that print isn't in your selection")
  }

  @ballots.put(key, Ballot { grade })
}

// ## Closing

// This says how many grades there are, but nothing about what they are.
pub data Progress is Json { prints: Int, short_of_grades: Int }

pub fn State.progress(self, show_id: Str) -> Progress {
  min_grades = @show(show_id).settings.min_grades
  keys = @prints.all().under(show_id).keys()
  prints = keys.count(((_, number)) => @is_in_grading(show_id, number))
  short_of_grades = keys.count(((_, number)) => {
    @grade_count(show_id, number) < min_grades and @is_in_grading(show_id, number)
  })

  Progress { prints, short_of_grades }
}

spec fn State.ballots_giving(
  self,
  show_id: Str,
  number: Int,
  grade: Grade,
) -> SpecMap<(Text, Text, Int), Ballot> {
  @ballots.rows_with(it => it.word, (show_id, number, grade.name))
}

fn State.tally(self, show_id: Str, number: Int) -> Tally {
  // The store stops counting at 2^50.
  claim every grade: Grade {
    result.counts[Int(grade)] == min(@ballots_giving(show_id, number, grade).size(), 1 << 50)
  }

  // The index finds every grade that the print was given in this show, and no others.
  claim every grade: Grade {
    every key: (Text, Text, Int) {
      @ballots_giving(show_id, number, grade).has(key)
        == (key.0 == show_id and key.2 == number and @ballots.row(key)?.grade == some(grade))
    }
  }

  var counts: [Size; 6] = [0; 6]
  for grade in Grade.all {
    counts[Int(grade)] = @ballots.count_by(it => it.word, (show_id, number, grade.name))
  }

  Tally { counts }
}

// Each entry that hasn't been withdrawn could hang on one of the show's walls, if that were empty.
spec fn State.has_wall_for_each_entry(self, show_id: Str, settings: Settings) -> Bool {
  every id: Text {
    if @entries.row((show_id, id)) is some(entry) and not @has_left_grading(show_id, id) {
      any wall in settings.walls { wall.has_room_for(entry.frames, settings.gap_mm) }
    }
  }
}

// This can't be undone, so it has to be allowed while an entry is too large for every wall, and
// forced while a print would lose out for lack of grades. It does nothing while the show is
// counting, so a closing that was cut off can be sent again.
pub fn State.end_grading(edit self, show_id: Str, is_forced: Bool, allows_too_large: Bool) {
  claim if (old self).is_in(show_id, :grading)
      and @shows.row(show_id) is some(ended)
      and ended.phase != :grading {
    allows_too_large or @has_wall_for_each_entry(show_id, ended.settings)
  }

  // Nothing else stops a closing that's forced.
  claim if (old @shows).row(show_id) is some(was)
      and was.phase == :grading
      and is_forced
      and (allows_too_large or (old self).has_wall_for_each_entry(show_id, was.settings)) {
    succeeds and @is_in(show_id, :counting)
  }

  if @is_in(show_id, :counting) { return }
  show = @show_in(show_id, :grading)
  too_large = @entries.all().under(show_id).to_list().count((((_, id), entry)) => {
    not @has_left_grading(show_id, id) and not show.settings.has_wall_for(entry.frames)
  })

  if too_large > 0 and not allows_too_large {
    fail error.conflict("entries that are too large for every wall: {too_large}", code: "too_large")
  }

  short = @progress(show_id).short_of_grades
  if short > 0 and not is_forced {
    fail error.conflict("prints that need more grades: {short}", code: "too_few_grades")
  }

  @shows.put(show_id, Show { ..show, phase: :counting })
}

// The entries that were still in the show when grading ended.
fn State.judged_entries(self, show_id: Str, accounts: Members) -> List<JudgedEntry> {
  var rows = @entries.all().under(show_id).to_list()
  rows.retain((((_, id), _)) => not @has_left_grading(show_id, id))
  rows.map((((_, id), entry)) => {
    maker = accounts.get(entry.maker)?.name else panic("an account is never removed")
    prints = @numbers_of(id).map(number => JudgedPrint { number, tally: @tally(show_id, number) })
    JudgedEntry { maker, title: entry.title, frames: entry.frames, prints }
  })
}

// A plan has the makers' names, so there's none until the grades are final.
pub fn State.make_plan(self, show_id: Str, accounts: Members) -> Plan {
  if @plans.get(show_id) is some(saved) { return saved }
  show = @show_in(show_id, :counting)
  var made = plan.make(show.settings, @judged_entries(show_id, accounts))
  for (_, id) in @withdrawals.all().under(show_id).keys() {
    made.list_as_withdrawn(@numbers_of(id))
  }

  made
}

// Closings that overlap make the same plan, and the first saves it.
pub fn State.publish(edit self, show_id: Str, take made: Plan) {
  if @is_in(show_id, :closed) { return }
  show = @show_in(show_id, :counting)
  @plans.insert(show_id, made)
  @shows.put(show_id, Show { ..show, phase: :closed })
}

pub fn State.plan(self, show_id: Str) -> Plan {
  claim succeeds == (@shows.row(show_id)?.phase == some(:closed))
  claim if succeeds { @plans.row(show_id) == some(result) }

  _ = @show_in(show_id, :closed)
  @plans.get(show_id) else panic("closing saves a plan")
}

// ## Withdrawing a numbered entry

// Returns the id of the entry that has this print. Someone else's gets 404, as if it didn't exist,
// unless the organizer asks. Only those who pass that check learn whether it's already withdrawn.
fn State.entry_to_withdraw(self, caller: Str, role: Int, show_id: Str, number: Int) -> Text {
  claim succeeds
    == (@maker_of(show_id, number) is some(maker)
      and (maker == caller or role >= organizer_role)
      and @prints.row((show_id, number)) is some(numbered)
      and @withdrawals.row((show_id, numbered.entry_id)) is none)
  claim if succeeds { @prints.row((show_id, number))?.entry_id == some(result) }

  if @prints.get((show_id, number)) is some(print)
      and @entries.get((show_id, print.entry_id)) is some(entry)
      and (entry.maker == caller or role >= organizer_role) {
    if @withdrawals.has((show_id, print.entry_id)) {
      fail error.conflict("that entry has already been withdrawn", code: "already_withdrawn")
    }

    return print.entry_id
  }

  fail error.not_found()
}

// What a closed show's plan becomes if this entry is withdrawn.
fn State.plan_without(self, show_id: Str, entry_id: Str, accounts: Members) -> Plan {
  settings = @show(show_id).settings

  // The grades and settings are final, so the order can be worked out again and isn't saved.
  queued = plan.closing_order(settings, @judged_entries(show_id, accounts))
  var changed = @plan(show_id)
  changed.withdraw(@numbers_of(entry_id), queued, settings.gap_mm)
  changed
}

// Withdraws the whole entry that has this print.
pub fn State.withdraw_by_number(edit self, tx: Tx, show_id: Str, number: Int) {
  show = @show(show_id)
  if show.phase is :entering | :counting {
    fail error.conflict(
      "the show's phase is {show.phase}, not grading or closed",
      code: "wrong_phase",
    )
  }

  id = @entry_to_withdraw(tx.user_id, tx.role, show_id, number)
  if show.phase is :closed { @plans.put(show_id, @plan_without(show_id, id, tx.members)) }
  @withdrawals.insert((show_id, id), Withdrawal { phase: show.phase })
}

// The plan as it would be if this print's entry were withdrawn now. The reserves that it would call
// up are still left out, so only their own maker sees them signed.
pub fn State.preview_withdrawal(
  self,
  member: Member,
  show_id: Str,
  number: Int,
  accounts: Members,
) -> Plan {
  claim succeeds
    == (@shows.row(show_id)?.phase == some(:closed)
      and @maker_of(show_id, number) is some(maker)
      and (maker == member.caller.id or member.caller.role >= organizer_role)
      and @prints.row((show_id, number)) is some(numbered)
      and @withdrawals.row((show_id, numbered.entry_id)) is none)
  claim if succeeds {
    @plans.row(show_id) is some(saved)
      and accounts.get(member.caller.id) is some(account)
      and result.is_safe_to_show(saved, account.name)
  }

  real = @plan(show_id)
  id = @entry_to_withdraw(member.caller.id, member.caller.role, show_id, number)
  viewer = accounts.get(member.caller.id)?.name else panic("an account is never removed")
  @plan_without(show_id, id, accounts).as_preview(real, viewer)
}

// The member who saw a preview may withdraw the entry next. Whoever does, the saved plan is then
// the one that was seen, but for makers and titles. Nothing calls this code.
pub fn preview_comes_true(
  edit state: State,
  member: Member,
  tx: Tx,
  show: Str,
  number: Int,
) -> ProofOnly<Bool> fails nothing {
  claim result

  is_same_caller = tx.user_id == member.caller.id and tx.role == member.caller.role
  seen = state.preview_withdrawal(member, show, number, tx.members) catch _ {
    return proof_only(true)
  }

  state.withdraw_by_number(tx, show, number) catch _ { return proof_only(not is_same_caller) }
  proof_only(state.plans.row(show) is some(saved) and seen.has_layout_of(saved))
}

// ## Reset codes

const code_lifetime = 24h

// An account has one row, so this ends its earlier code.
pub fn State.issue_code(edit self, tx: Tx, account_id: Str, hash: [u8; 32]) {
  @reset_codes.put(account_id, ResetCode { hash, issued: tx.now })
}

pub fn State.end_code(edit self, account_id: Str) { @reset_codes.remove(account_id) }

spec fn State.has_live_code(self, account_id: Str, hash: [u8; 32], now: Moment) -> Bool {
  @reset_codes.row(account_id) is some(code) and code.hash == hash and now - code.issued <= 24h
}

// Fails unless the code is live.
pub fn State.account_of_code(self, hash: [u8; 32], now: Moment) -> Text {
  if @reset_codes.find(it => it.hash, hash) is some((account_id, code))
      and now - code.issued <= code_lifetime {
    return account_id
  }

  fail error.new(401, "that code is wrong, or no longer works", code: "bad_code")
}

// Gives the code's account a new password, which ends its sessions.
pub fn State.use_code(edit self, edit tx: Tx, hash: [u8; 32], password: members.PasswordHash) {
  claim before members.set_password(_, id, _, _, _) {
    (old self).has_live_code(id, hash, old tx.now)
  }

  // No account has the code afterward.
  claim if succeeds {
    every id: Text { @reset_codes.row(id)?.hash != some(hash) }
  }

  account_id = @account_of_code(hash, tx.now)
  @reset_codes.remove(account_id)
  members.set_password(edit tx, account_id, password, members.allowed_by_app(), database)
}

// Gives an organizer a new password, which ends their sessions. Every code ends too, since whoever
// had the old password could have issued it.
pub fn State.reset_organizer(edit self, edit tx: Tx, id: Str, password: members.PasswordHash) {
  require tx.members.get(id) is some(account) and account.role >= organizer_role
  claim before members.set_password(_, changed, _, _, _) { changed == id }
  claim identical(self, State { ..old self, reset_codes: @reset_codes })
  claim if succeeds {
    every account_id: Text { @reset_codes.row(account_id) is none }
  }

  @reset_codes.clear()
  members.set_password(edit tx, id, password, members.allowed_by_app(), database)
}
