// A district's figures, and whether they're good enough to be final.
import server/store
import ./coverage { Coverage, mean_yield, meets_threshold }
import ./village { KgPerAcre }

pub type Grade = final | provisional

pub type Estimate {
  pub readonly grade: Grade,
  pub readonly kg_per_acre: KgPerAcre?,
  pub readonly groups: List<Coverage>,
}
  claim if @grade is :final {
    every group in @groups { meets_threshold(group) }
  }

pub Estimate is store.Row

pub fn Estimate.new(groups: [Coverage]) -> Estimate {
  claim result.groups == groups

  // With no groups, or no crop, every threshold is met. That mustn't make a district final.
  claim (result.grade is :final)
    == ((every group in groups { meets_threshold(group) })
      and any group in groups { group.covered > 0 })

  is_final = groups.all(group => group.gap() == 0) and groups.any(group => group.covered > 0)
  Estimate {
    grade: if is_final { :final } else { :provisional },
    kg_per_acre: mean_yield(groups.map(group => (group.planted, group.kg_per_acre))),
    groups,
  }
}
