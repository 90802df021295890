// The stored data, and the rules that every change to it follows.
import server/saved_state { Tx }
import server/store
import ./calendar { Date, Window }
import ./code { Code }

// The account role of those who appoint staff.
pub const admin_role = 1

pub type Role = field | supervisor | statistician

// What someone is appointed to do. A statistician works in every district, and so lists none.
pub data Posting { role: Role, districts: List<Code> }

// One district's survey of one crop in one season. It's open through the day `closes_on`.
pub data Round { district: Code, crop: Code, season: Code, window_days: Window, closes_on: Date }

pub data RoundIndexes { survey: store.Index<(Text, Text, Text)> }

pub RoundIndexes is store.Indexes<Text, Round> {
  fn add_keys(edit self, _id: Text, round: Round) {
    @survey.add_unique((round.district, round.crop, round.season))
  }
}

pub type State {
  pub postings: store.Table<Text, Posting> = store.Table(),  // by member id
  pub rounds: store.Table<Text, Round, store.InMemory, RoundIndexes> = store.Table(),
}

pub State is store.Tables

pub const database = saved_state.Database<State>.new()

pub State is saved_state.Stored {
  keeps_members = true

  fn rules(before: State, after: State, edit tx: Tx) {
    State { postings, rounds } = after  // A new table won't compile until it's listed here.

    by_admin = postings.all_changes(before.postings, (_, _, _) => tx.role >= admin_role)
    tx.guard_rule("only an admin appoints staff", by_admin)

    is_statistician = before.postings.get(tx.user_id)?.role == :statistician
    sets_windows = rounds.all_changes(before.rounds, (_, _, _) => is_statistician)
    tx.guard_rule("only a statistician plans a round", sets_windows)
  }
}
