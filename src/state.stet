// The stored data, and the rules that every change to it follows.
import server/saved_state { Tx }
import server/store
import ./calendar { Date, Window }
import ./code { Code }
import ./group { Group }
import ./village { Report }

// The account role of those who appoint staff.
pub const admin_role = 1

pub type Role = field | supervisor | statistician

// What someone is appointed to do. A statistician works in every district, and so lists none.
pub data Posting { role: Role, districts: List<Code> }

// One district's survey of one crop in one season. It's open through the day `closes_on`.
pub data Round { district: Code, crop: Code, season: Code, window_days: Window, closes_on: Date }

pub data RoundIndexes { survey: store.Index<(Text, Text, Text)> }

pub RoundIndexes is store.Indexes<Text, Round> {
  fn add_keys(edit self, _id: Text, round: Round) {
    @survey.add_unique((round.district, round.crop, round.season))
  }
}

pub data GroupIndexes { village: store.Index<(Text, Text)> }

pub GroupIndexes is store.Indexes<(Text, Code), Group> {
  fn add_keys(edit self, key: (Text, Code), group: Group) {
    (round_id, _) = key
    for member in group.members { @village.add_unique((round_id, member.village.code)) }
  }
}

pub data FiledReport { report: Report, filed_by: Text, filed_at: Moment }

pub type State {
  pub postings: store.Table<Text, Posting> = store.Table(),  // by member id
  pub rounds: store.Table<Text, Round, store.InMemory, RoundIndexes> = store.Table(),

  // by round id and group
  pub groups: store.Table<(Text, Code), Group, store.InMemory, GroupIndexes> = store.Table(),

  // by round id, village and number
  pub reports: store.Table<(Text, Code, Int), FiledReport> = store.Table(),
}

pub State is store.Tables

pub const database = saved_state.Database<State>.new()

pub fn State.groups_of(self, round_id: Str) -> List<(Code, Group)> {
  @groups.all().under(round_id).map(row => (row.key().1, row.value()))
}

pub State is saved_state.Stored {
  keeps_members = true

  fn rules(before: State, after: State, edit tx: Tx) {
    // A new table won't compile until it's listed here.
    State { postings, rounds, groups, reports } = after

    by_admin = postings.all_changes(before.postings, (_, _, _) => tx.role >= admin_role)
    tx.guard_rule("only an admin appoints staff", by_admin)

    is_statistician = before.postings.get(tx.user_id)?.role == :statistician
    sets_windows = rounds.all_changes(before.rounds, (_, _, _) => is_statistician)
    sets_thresholds = groups.all_changes(
      before.groups,
      (_, was, now) => is_statistician or was?.threshold == now?.threshold,
    )
    tx.guard_rule("only a statistician plans a round", sets_windows and sets_thresholds)

    by_own_staff = reports.all_changes(before.reports, ((round_id, _, _), _, _) => {
      before.postings.get(tx.user_id) is some(posting)
        and before.rounds.get(round_id) is some(round)
        and posting.districts.has(round.district)
    })

    tx.guard_rule("only a district's own staff report for it", by_own_staff)
    tx.guard_rule("a filed report never changes", reports.all_old_rows(before.reports, _ => false))
  }
}
