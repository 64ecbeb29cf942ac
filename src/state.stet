// The stored data. The tables that say who made or graded a print are private to this module, so
// the routes get their rows from the functions in its parts, which go by who is asking.
part state/shows, state/entries, state/numbering, state/dealing, state/grading, state/closing
part state/withdrawals, state/reset_codes

// These two never run.
part state/preview_proof, state/secrecy_proofs

import error
import json { Json }
import server/members { Members }
import server/saved_state { Tx }
import server/store
import server/verbs
import ./grades { Grade, Tally }
import ./plan { JudgedEntry, JudgedPrint, Plan }
import ./sizes { Frames, Gap, Name, Wall }
import ./setup { Correction, Settings }

// An account starts with role 0, which may do nothing until the organizer admits it.
pub const member_role = 1
pub const organizer_role = 2

// A caller whom the organizer has admitted, or the organizer.
pub type Member = verbs.HasRole<Text, member_role>

// While a show is `counting`, its grades and settings are final, and its plan is being made.
pub type Phase = entering | grading | counting | closed

pub data Show { settings: Settings, phase: Phase = :entering }

// A single print or a series. `maker` is an account's id.
pub data Entry { maker: Text, title: Name, frames: Frames }

pub data EntryIndexes { maker: store.Index<(Text, Text)> }

pub EntryIndexes is store.Indexes<(Text, Text), Entry> {
  fn add_keys(edit self, key: (Text, Text), entry: Entry) { @maker.add((key.0, entry.maker)) }
}

// One print of an entry, once it has a number. `frame` is its index among the entry's frames.
pub data Print { entry_id: Text, frame: Size }

pub data PrintIndexes { entry: store.Index<Text> }

pub PrintIndexes is store.Indexes<(Text, Int), Print> {
  fn add_keys(edit self, _key: (Text, Int), print: Print) { @entry.add(print.entry_id) }
}

// An entry was withdrawn while its show was in this phase. Who did it isn't saved.
pub data Withdrawal { phase: Phase }

// A print that was dealt to a member, and the grade once they've given it.
pub data Ballot { grade: Grade? = none }

// These count a print's ballots, by show and number. `word` also goes by the grade's name.
pub data BallotIndexes {
  dealt: store.Index<(Text, Int)>,
  graded: store.Index<(Text, Int)>,
  word: store.Index<(Text, Int, Text)>,
}

pub BallotIndexes is store.Indexes<(Text, Text, Int), Ballot> {
  fn add_keys(edit self, key: (Text, Text, Int), ballot: Ballot) {
    (show, _, number) = key
    @dealt.add((show, number))
    if ballot.grade is some(grade) {
      @graded.add((show, number))
      @word.add((show, number, grade.name))
    }
  }
}

// An account's latest code for choosing a new password. The code itself is never saved.
pub data ResetCode { hash: [u8; 32], issued: Moment }

pub data ResetCodeIndexes { hash: store.Index<[u8; 32]> }

pub ResetCodeIndexes is store.Indexes<Text, ResetCode> {
  fn add_keys(edit self, _account: Text, code: ResetCode) { @hash.add_unique(code.hash) }
}

pub type State {
  pub shows: store.Table<Text, Show> = store.Table(),

  // By show and id.
  entries: store.Table<(Text, Text), Entry, store.InMemory, EntryIndexes> = store.Table(),

  // By show and number.
  prints: store.Table<(Text, Int), Print, store.InMemory, PrintIndexes> = store.Table(),

  // By show, grader and number.
  ballots: store.Table<(Text, Text, Int), Ballot, store.InMemory, BallotIndexes> = store.Table(),

  // By show and entry.
  withdrawals: store.Table<(Text, Text), Withdrawal> = store.Table(),

  // By show.
  plans: store.Table<Text, Plan> = store.Table(),

  // By account.
  reset_codes: store.Table<Text, ResetCode, store.InMemory, ResetCodeIndexes> = store.Table(),
}

pub State is store.Tables

pub const database = saved_state.Database<State>.new()

pub State is saved_state.Stored {
  keeps_members = true

  fn rules(before: State, after: State, edit tx: Tx) {
    // A new table won't compile until it's listed here.
    State { shows, entries, prints, ballots, withdrawals, plans, reset_codes } = after

    by_organizer = shows.all_changes(before.shows, (_, _, _) => tx.role >= organizer_role)
    tx.guard_rule("only the organizer runs a show", by_organizer)

    goes_forward =
      shows.all_changes(before.shows, (_, was, now) => may_follow(was?.phase, now?.phase))
    kept_goes_forward = tx.keeps_rule("a show only goes forward", goes_forward)
    proved require kept_goes_forward

    sized_in_time = shows.all_changes(before.shows, (_, was, now) => {
      was is none
        or was?.phase == :entering
        or was?.settings.selection_size == now?.settings.selection_size
    })

    kept_sized_in_time =
      tx.keeps_rule("a selection's size is fixed once grading opens", sized_in_time)
    proved require kept_sized_in_time

    own_entries = entries.all_old_rows(before.entries, entry => entry.maker == tx.user_id)
      and entries.all_new_values(before.entries, entry => entry.maker, id => id == tx.user_id)
    kept_own_entries = tx.keeps_rule("only its maker changes an entry", own_entries)
    proved require kept_own_entries

    entered_in_time =
      entries.all_changes(before.entries, ((show, _), _, _) => before.is_in(show, :entering))
    kept_entered_in_time = tx.keeps_rule("entries are fixed once grading opens", entered_in_time)
    proved require kept_entered_in_time

    numbered_once = prints.all_changes(before.prints, ((show, _), _, _) => {
      before.is_in(show, :entering) and after.is_in(show, :grading)
    })

    kept_numbered_once = tx.keeps_rule("prints are numbered once, as grading opens", numbered_once)
    proved require kept_numbered_once

    // The rules above keep a print's maker from changing while it's being graded.
    never_own = ballots.all_changes(before.ballots, ((show, grader, number), _, _) => {
      before.maker_of(show, number) is some(maker) and maker != grader
    })

    kept_never_own = tx.keeps_rule("nobody grades their own print", never_own)
    proved require kept_never_own

    own_ballots = ballots.all_changes(before.ballots, ((show, grader, _), _, _) => {
      grader == tx.user_id and before.is_in(show, :grading)
    })

    kept_own_ballots =
      tx.keeps_rule("only its giver changes a grade, and only until closing", own_ballots)
    proved require kept_own_ballots

    never_withdrawn = ballots.all_changes(before.ballots, ((show, _, number), _, _) => {
      before.is_in_grading(show, number)
    })

    kept_never_withdrawn = tx.keeps_rule("a withdrawn print isn't dealt or graded", never_withdrawn)
    proved require kept_never_withdrawn

    own_withdrawals = withdrawals.all_changes(before.withdrawals, (key, _, _) => {
      before.entries.get(key) is some(entry)
        and (entry.maker == tx.user_id or tx.role >= organizer_role)
    })

    kept_own_withdrawals =
      tx.keeps_rule("only its maker or the organizer withdraws an entry", own_withdrawals)
    proved require kept_own_withdrawals

    withdrawn_once = withdrawals.all_changes(before.withdrawals, ((show, _), was, now) => {
      was is none
        and now is some(withdrawal)
        and withdrawal.phase is :grading | :closed
        and before.is_in(show, withdrawal.phase)
    })

    kept_withdrawn_once = tx.keeps_rule(
      "an entry is withdrawn for good, during grading or after closing",
      withdrawn_once,
    )
    proved require kept_withdrawn_once

    planned_once = plans.all_changes(before.plans, (show, _, _) => {
      after.is_in(show, :closed)
        and (before.is_in(show, :counting)
          or withdrawals.count_under(show) > before.withdrawals.count_under(show))
    })

    kept_planned_once =
      tx.keeps_rule("a plan is made at closing, and only a withdrawal changes it", planned_once)
    proved require kept_planned_once

    ranked_once = plans.all_changes(before.plans, (_, was, now) => {
      was is none or was?.ranking == now?.ranking
    })

    kept_ranked_once = tx.keeps_rule("a ranking never changes", ranked_once)
    proved require kept_ranked_once

    issued_by_organizer = reset_codes.all_changes(before.reset_codes, (_, _, now) => {
      now is none or tx.role >= organizer_role
    })

    tx.guard_rule("only the organizer issues a reset code", issued_by_organizer)

    dismissed_have_none =
      tx.members.new_roles().all(new => new.role >= member_role or not reset_codes.has(new.id))
    tx.guard_rule("a dismissal ends that account's reset code", dismissed_have_none)

    shows_left_alone = reset_codes.all_changes(before.reset_codes, (_, _, _) => false)
      or (shows.all_changes(before.shows, (_, _, _) => false)
        and entries.all_changes(before.entries, (_, _, _) => false)
        and prints.all_changes(before.prints, (_, _, _) => false)
        and ballots.all_changes(before.ballots, (_, _, _) => false)
        and withdrawals.all_changes(before.withdrawals, (_, _, _) => false)
        and plans.all_changes(before.plans, (_, _, _) => false))
    kept_shows_left_alone = tx.keeps_rule("a reset changes nothing in any show", shows_left_alone)
    proved require kept_shows_left_alone
  }
}

// A show's phase before and after a change to it. None means that the show doesn't exist.
fn may_follow(was: Phase?, now: Phase?) -> Bool {
  match was {
    none => now == :entering
    some(:entering) => now == :entering or now == :grading
    some(:grading) => now == :grading or now == :counting
    some(:counting) => now == :closed
    some(:closed) => false
  }
}
