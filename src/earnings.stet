// Earned premium, less refunds, as it was known at the end of a day.
import time { Date }
import ./losses { Money }
import ./premiums { Premium }
import ./state { State }

// The totals are by building type, and then by year.
pub type Earnings { totals: Map<Text, Map<Int, Money>> = Map() }

// Only the totals are kept, so this takes little memory however many premiums there are.
pub fn Earnings.of(state: State, day: Date) -> Earnings {
  var earnings = Earnings {}
  for row in state.premiums.all() {
    premium = row.value()
    if premium.recorded_on <= day { earnings.add(premium) }
  }

  earnings
}

fn Earnings.add(edit self, premium: Premium) {
  edit by_year = @totals.get_or_insert(premium.building_type, Map())
  for year in premium.starts.year..premium.ends.year + 1 {
    by_year.get_or_insert(year, 0) += premium.earned_in(year)
  }
}

pub fn Earnings.earned(self, building_type: Str, year: Int) -> Money {
  by_year = @totals.get(building_type) else return 0
  by_year.get(year) else 0
}

pub fn Earnings.building_types(self) -> List<Text> { @totals.keys() }
