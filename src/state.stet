// The stored data. The tables that say who made or graded a print are private to this module, so
// the routes get their rows from the functions in its parts, which go by who is asking. Every
// change has to pass the rules in state/rules.stet.
part state/shows, state/entries, state/numbering, state/dealing, state/grading, state/closing
part state/withdrawals, state/reset_codes, state/rules

// These two never run.
part state/preview_proof, state/secrecy_proofs

import error
import json { Json }
import server/members { Members }
import server/saved_state { Tx }
import server/store
import server/verbs
import ./grades { Grade, Tally }
import ./plan { JudgedEntry, JudgedPrint, Plan }
import ./sizes { Frames, Gap, Name, Wall }
import ./setup { Correction, Settings }

// An account is a non-member until the organizer admits it, and again once it's dismissed.
pub const non_member_role = 0
pub const member_role = 1
pub const organizer_role = 2

// A caller whom the organizer has admitted, or the organizer.
pub type Member = verbs.HasRole<Text, member_role>

// While a show is `counting`, its grades and settings are final, and its plan is being made.
pub type Phase = entering | grading | counting | closed

pub data Show { settings: Settings, phase: Phase = :entering }

// A single print or a series. `maker` is an account's id.
pub data Entry { maker: Text, title: Name, frames: Frames }

pub data EntryIndexes { maker: store.Index<(Text, Text)> }

pub EntryIndexes is store.Indexes<(Text, Text), Entry> {
  fn add_keys(edit self, key: (Text, Text), entry: Entry) { @maker.add((key.0, entry.maker)) }
}

// One print of an entry, once it has a number. `frame` is its index among the entry's frames.
pub data Print { entry_id: Text, frame: Size }

pub data PrintIndexes { entry: store.Index<Text> }

pub PrintIndexes is store.Indexes<(Text, Int), Print> {
  fn add_keys(edit self, _key: (Text, Int), print: Print) { @entry.add(print.entry_id) }
}

// An entry was withdrawn while its show was in this phase. Who did it isn't saved.
pub data Withdrawal { phase: Phase }

// A print that was dealt to a member, and the grade once they've given it.
pub data Ballot { grade: Grade? = none }

// These count a print's ballots, by show and number. `word` also goes by the grade's name.
pub data BallotIndexes {
  dealt: store.Index<(Text, Int)>,
  graded: store.Index<(Text, Int)>,
  word: store.Index<(Text, Int, Text)>,
}

pub BallotIndexes is store.Indexes<(Text, Text, Int), Ballot> {
  fn add_keys(edit self, key: (Text, Text, Int), ballot: Ballot) {
    (show, _, number) = key
    @dealt.add((show, number))
    if ballot.grade is some(grade) {
      @graded.add((show, number))
      @word.add((show, number, grade.name))
    }
  }
}

// An account's latest code for choosing a new password. The code itself is never saved.
pub data ResetCode { hash: [u8; 32], issued: Moment }

pub data ResetCodeIndexes { hash: store.Index<[u8; 32]> }

pub ResetCodeIndexes is store.Indexes<Text, ResetCode> {
  fn add_keys(edit self, _account: Text, code: ResetCode) { @hash.add_unique(code.hash) }
}

pub type State {
  pub shows: store.Table<Text, Show> = store.Table(),

  // By show and id.
  entries: store.Table<(Text, Text), Entry, store.InMemory, EntryIndexes> = store.Table(),

  // By show and number.
  prints: store.Table<(Text, Int), Print, store.InMemory, PrintIndexes> = store.Table(),

  // By show, grader and number.
  ballots: store.Table<(Text, Text, Int), Ballot, store.InMemory, BallotIndexes> = store.Table(),

  // By show and entry.
  withdrawals: store.Table<(Text, Text), Withdrawal> = store.Table(),

  // By show.
  plans: store.Table<Text, Plan> = store.Table(),

  // By account.
  reset_codes: store.Table<Text, ResetCode, store.InMemory, ResetCodeIndexes> = store.Table(),
}

pub State is store.Tables

pub const database = saved_state.Database<State>.new()
