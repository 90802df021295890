// The few villages that an estimate is most waiting for.
part of chase

const max_holdups = 5  // They go in a footnote.

// Editions save these, so this has its own copy of all that's shown.
pub data Holdup { village: Code, name: Name, status: Status, closes: Acres }

pub fn holdups(groups: [(Code, Group)], window: Window, today: time.Date) -> List<Holdup> {
  most_needed(groups).map(entry => Holdup {
    village: entry.village.code,
    name: entry.village.name,
    status: entry.village.status(window, today),
    closes: entry.closes,
  })
}

fn most_needed(groups: [(Code, Group)]) -> List<Missing> {
  // The sort is stable, so in a tie a return comes before a vacancy, and each list keeps its order.
  (list(groups).first_items(max_holdups) + vacancies(groups).first_items(max_holdups))
    .filter(entry => entry.holds_up_estimate())
    .sorted_by(entry => -entry.closes.units)
    .first_items(max_holdups)
}
