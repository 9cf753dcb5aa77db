// Earned premium, less refunds, as it was known at the end of a day.
part proofs/earnings

import time { Date }
import ./losses { Money }
import ./premiums { Premium, earned_cents }
import ./state { State }

// The totals are by building type, and then by year.
pub type Earnings { totals: Map<Text, Map<Int, Money>> = Map() }

// Only the totals are kept, so this takes little memory however many premiums there are.
pub fn Earnings.of(state: State, day: Date) -> Earnings {
  // Each stored premium and refund that was recorded by then counts once, and nothing else does.
  claim every name: Text {
    every year: Int {
      result.cents(name, year) == stored_cents(state, day, name, year)
    }
  }

  var earnings = Earnings {}
  spec var walked = List<PremiumRow>()
  for row in state.premiums.all() {
    invariant is_walked_so_far(state, walked, _rest.rows_left())
    invariant every name: Text {
      every year: Int {
        earnings.cents(name, year) == walked.sum(done => cents_by(done.1, day, name, year))
      }
    }

    spec walked += [(row.key(), row.value())]
    premium = row.value()
    if premium.recorded_on <= day { earnings.add(premium) }
  }

  proof same_members_sorted(walked, state.premiums.entries(), (a, b) => a.0 < b.0)
  earnings
}

fn Earnings.add(edit self, premium: Premium) {
  claim every name: Text {
    every year: Int {
      @cents(name, year) == (old self).cents(name, year) + cents_for(premium, name, year)
    }
  } by {
    premiums.is_earned_within_cover(premium, year)
  }

  edit by_year = @totals.get_or_insert(premium.building_type, Map())
  for year in premium.starts.year..premium.ends.year + 1 {
    invariant every other: Int {
      (by_year.get(other)?.units else 0)
        == (old self).cents(premium.building_type, other)
          + if premium.starts.year <= other < year { earned_cents(premium, other) } else { 0 }
    }

    by_year.get_or_insert(year, 0) += premium.earned_in(year)
  }
}

pub fn Earnings.earned(self, building_type: Str, year: Int) -> Money {
  claim result.units == @cents(building_type, year)

  by_year = @totals.get(building_type) else return 0
  by_year.get(year) else 0
}

pub fn Earnings.building_types(self) -> List<Text> {
  claim every name: Text {
    every year: Int {
      if @cents(name, year) != 0 { result.has(name) }
    }
  }

  @totals.keys()
}

pub spec fn Earnings.cents(self, building_type: Str, year: Int) -> Int {
  if @totals.get(building_type) is some(by_year) and by_year.get(year) is some(total) {
    total.units
  } else {
    0
  }
}

// What a type earned in `year`, from all the premiums and refunds that were recorded by `day`.
pub spec fn stored_cents(state: State, day: Date, building_type: Str, year: Int) -> Int {
  state.premiums.entries().sum(row => cents_by(row.1, day, building_type, year))
}

spec fn cents_by(premium: Premium, day: Date, building_type: Str, year: Int) -> Int {
  if premium.recorded_on <= day { cents_for(premium, building_type, year) } else { 0 }
}

spec fn cents_for(premium: Premium, building_type: Str, year: Int) -> Int {
  if premium.building_type == building_type { earned_cents(premium, year) } else { 0 }
}

// No premium or refund that's recorded after a day makes any difference to that day's earnings.
pub proof fn past_earnings_are_fixed(
  earlier: State,
  later: State,
  day: Date,
  building_type: Str,
  year: Int,
) {
  require agree_up_to(earlier, later, day)
  claim stored_cents(earlier, day, building_type, year)
      == stored_cents(later, day, building_type, year) by {
    // Both books have the same premiums up to that day, and only those count in either.
    same_premiums(earlier, later, day)
    only_known_count(earlier, day, building_type, year)
    only_known_count(later, day, building_type, year)
  }
}

spec fn agree_up_to(a: State, b: State, day: Date) -> Bool {
  every id: Text {
    a.premiums.row(id) == b.premiums.row(id)
      or ((a.premiums.row(id) is not some(first) or first.recorded_on > day)
        and (b.premiums.row(id) is not some(second) or second.recorded_on > day))
  }
}
