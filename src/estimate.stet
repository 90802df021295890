// A district's figures, and whether they're good enough to be final.
import server/store
import ./coverage { Coverage, is_mean, mean_yield, meets_threshold }
import ./village { KgPerAcre }

pub type Grade = final | provisional

pub type Estimate {
  pub readonly grade: Grade,
  pub readonly kg_per_acre: KgPerAcre?,
  pub readonly groups: List<Coverage>,
}
  claim if @grade is :final {
    every group in @groups { meets_threshold(group) }
  }

pub Estimate is store.Row

pub fn Estimate.new(groups: [Coverage]) -> Estimate {
  claim result.groups == groups and result.is_graded_rightly()
  claim if every group in groups { group.planted >= 0 and (group.kg_per_acre else 0) >= 0 } {
    result.has_mean_yield()
  }

  is_final = groups.all(group => group.gap() == 0) and groups.any(group => group.covered > 0)
  Estimate {
    grade: if is_final { :final } else { :provisional },
    kg_per_acre: mean_yield(groups.map(group => (group.planted, group.kg_per_acre))),
    groups,
  }
}

// With no groups, or no crop, every threshold is met. That mustn't make a district final.
pub spec fn Estimate.is_graded_rightly(self) -> Bool {
  (@grade is :final)
    == ((every group in @groups { meets_threshold(group) })
      and any group in @groups { group.covered > 0 })
}

// Each group that has a yield is weighted by its planted area.
pub spec fn Estimate.has_mean_yield(self) -> Bool {
  is_mean(
    @kg_per_acre,
    @groups.sum(group => group.planted.units * (group.kg_per_acre?.units else 0)),
    @groups.sum(group => if group.kg_per_acre is none { 0 } else { group.planted.units }),
  )
}
