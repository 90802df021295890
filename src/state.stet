// The stored data, and the rules that every change to it follows.
import server/saved_state { Tx }
import server/store
import ./code { Code }

// The account role of those who appoint staff.
pub const admin_role = 1

pub type Role = field | supervisor | statistician

// What someone is appointed to do. A statistician works in every district, and so lists none.
pub data Posting { role: Role, districts: List<Code> }

pub type State {
  pub postings: store.Table<Text, Posting> = store.Table(),  // by member id
}

pub State is store.Tables

pub const database = saved_state.Database<State>.new()

pub State is saved_state.Stored {
  keeps_members = true

  fn rules(before: State, after: State, edit tx: Tx) {
    State { postings } = after  // A new table won't compile until it's listed here.

    by_admin = postings.all_changes(before.postings, (_, _, _) => tx.role >= admin_role)
    tx.guard_rule("only an admin appoints staff", by_admin)
  }
}
