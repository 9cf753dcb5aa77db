// The claims as they stood at the end of a day. Analysts' routes read the tables only through here,
// and through earnings.stet.
part proofs/views

import time { Date }
import ./corrections { CorrectionKey, is_corrected, last_known }
import ./losses { Entry, Kind, Loss, Money, Report, cents, cents_at_end_of, counts_as_large }
import ./proofs/sums { just_one, sum_by_keys }
import ./state { State }

pub spec fn was_recorded_by(loss: Loss, day: Date) -> Bool {
  loss.report.recorded_on <= day and every entry in loss.entries { entry.recorded_on <= day }
}

// The claim has its stored report, as last corrected by `day`, and its own stored entries up to
// that day, each once.
pub spec fn is_as_stored(loss: Loss, state: State, day: Date) -> Bool {
  state.reports.row(loss.claim_id) is some(report)
    and is_corrected(loss.report, report, last_known(state.corrections, loss.claim_id, day))
    and loss.entries == entries_of(state, loss.claim_id).filter(entry => entry.recorded_on <= day)
}

type EntryRow = ((Text, Text), Entry)

spec fn entries_of(state: State, claim_id: Str) -> [Entry] {
  state.entries.entries().filter(row => row.0.0 == claim_id).map(row => row.1)
}

// This is a loop because a proof can't tell which row each of a walk's `values()` came from.
fn read_entries(state: State, claim_id: Str) -> List<Entry> {
  claim result == entries_of(state, claim_id)

  var entries = List<Entry>()
  spec var walked = List<EntryRow>()
  for row in state.entries.all().under(claim_id) {
    invariant entries == walked.map(done => done.1)
    invariant is_walked_so_far(state, claim_id, walked, _rest.rows_left())

    spec walked += [(row.key(), row.value())]
    entries.push(row.value())
  }

  proof same_rows(walked, state.entries.entries(), (a, b) => a.0 < b.0, row => row.0.0 == claim_id)
  entries
}

pub fn loss_as_of(state: State, claim_id: Str, day: Date) -> Loss? {
  // Nothing that was recorded after the day is used.
  claim if result is some(loss) { was_recorded_by(loss, day) }

  // A claim is found just if it had been reported by then.
  claim (result is not none)
    == (state.reports.row(claim_id) is some(report) and report.recorded_on <= day)

  // Nothing is left out, altered, doubled or taken from another claim.
  claim if result is some(loss) { loss.claim_id == claim_id and is_as_stored(loss, state, day) }

  report = try state.reports.get(claim_id)
  if report.recorded_on > day { return none }
  entries = read_entries(state, claim_id).filter(entry => entry.recorded_on <= day)
  Loss { claim_id, report: corrections.apply(state.corrections, claim_id, report, day), entries }
}

// Some of the claims that were known at the end of `as_of`.
pub type View { pub readonly as_of: Date, pub readonly losses: List<Loss> }
  // A view has nothing that was recorded after its date.
  claim every loss in @losses { was_recorded_by(loss, @as_of) }

spec fn reported_by(reports: [(Text, Report)], day: Date) -> [Text] {
  reports.filter(row => row.1.recorded_on <= day).map(row => row.0)
}

// These are the stored claims that were reported by `day`, each just once and just as it's stored.
pub spec fn is_whole_book(losses: [Loss], state: State, day: Date) -> Bool {
  losses.map(loss => loss.claim_id) == reported_by(state.reports.entries(), day)
    and every loss in losses { is_as_stored(loss, state, day) }
}

// The total of all the stored entries of one kind that were recorded by `day`.
pub spec fn stored_cents(state: State, kind: Kind, day: Date) -> Int {
  state.entries.entries().sum(row => cents_by(row.1, kind, day))
}

spec fn cents_by(entry: Entry, kind: Kind, day: Date) -> Int {
  if entry.kind == kind and entry.recorded_on <= day { entry.amount.units } else { 0 }
}

// Every claim that was known at the end of `day`.
pub fn View.of(state: State, day: Date) -> View {
  claim result.as_of == day

  // No claim or entry is left out, altered, doubled or made up.
  claim is_whole_book(result.losses, state, day)

  // A claim isn't there under both its old type or year and its new.
  claim result.losses.all_distinct(loss => loss.claim_id)

  // Its money is that of the stored entries, to the cent.
  claim every kind: Kind {
    if state.is_chronological() {
      result.losses.sum(loss => cents(loss, kind)) == stored_cents(state, kind, day)
    }
  } by {
    book_adds_up(result.losses, state, day, kind)
  }

  ids = state.reports.all().keys()
  var losses = List<Loss>()
  for done, id in ids {
    invariant losses.map(loss => loss.claim_id) == reported_by(state.reports.entries()[..done], day)

    if loss_as_of(state, id, day) is some(loss) { losses.push(loss) }
  }

  View { as_of: day, losses }
}

// Two sets of books differ only in what was recorded after `day`.
spec fn agree_up_to(a: State, b: State, day: Date) -> Bool {
  same_reports = every id: Text {
    a.reports.row(id) == b.reports.row(id)
      or ((a.reports.row(id) is not some(first) or first.recorded_on > day)
        and (b.reports.row(id) is not some(second) or second.recorded_on > day))
  }

  same_entries = every key: (Text, Text) {
    a.entries.row(key) == b.entries.row(key)
      or ((a.entries.row(key) is not some(first) or first.recorded_on > day)
        and (b.entries.row(key) is not some(second) or second.recorded_on > day))
  }

  same_corrections = every key: CorrectionKey {
    a.corrections.row(key) == b.corrections.row(key)
      or ((a.corrections.row(key) is not some(first) or first.recorded_on > day)
        and (b.corrections.row(key) is not some(second) or second.recorded_on > day))
  }

  same_reports and same_entries and same_corrections
}

// Nothing that's recorded after a day makes any difference to that day's view.
pub proof fn past_view_is_fixed(earlier: State, later: State, day: Date) {
  require agree_up_to(earlier, later, day)
  claim View.of(earlier, day).losses == View.of(later, day).losses by {
    same_book(View.of(earlier, day).losses, View.of(later, day).losses, earlier, later, day)
  }
}

pub fn View.only(self, is_wanted: pure fn(Loss) -> Bool) -> View {
  claim result.as_of == @as_of and identical(result.losses, @losses.filter(is_wanted))

  View { as_of: @as_of, losses: @losses.filter(is_wanted) }
}

pub fn View.total(self, kind: Kind) -> Money {
  claim result.units == @losses.sum(loss => cents(loss, kind))

  @losses.sum(loss => loss.total(kind))
}

pub fn View.loss_years(self) -> List<Int> {
  claim result.strictly_sorted((a, b) => a < b)
  claim every loss in @losses { result.has(loss.year()) }
  claim every year in result {
    any loss in @losses { loss.year() == year }
  }

  Set.of(@losses.map(loss => loss.year())).keys().sorted()
}

pub spec fn ordinary_of(losses: [Loss], large_from: Money) -> [Loss] {
  losses.filter(loss => not counts_as_large(loss, large_from))
}

pub spec fn large_of(losses: [Loss], large_from: Money) -> [Loss] {
  losses.filter(loss => counts_as_large(loss, large_from))
}

pub spec fn of_type(losses: [Loss], building_type: Str) -> [Loss] {
  losses.filter(loss => loss.report.building_type == building_type)
}

pub data BySize { ordinary: View, large: View }

// A claim is large or not by what's known at the view's date, and its whole past goes with it.
pub fn View.by_size(self, large_from: Money) -> BySize {
  claim result.ordinary.as_of == @as_of and result.large.as_of == @as_of

  // Every claim is counted once.
  claim is_permutation(result.ordinary.losses + result.large.losses, @losses)

  // No claim that's now expected to cost a large sum is among the ordinary ones.
  claim every loss in result.ordinary.losses { loss.expected_cost() < large_from }

  // Nor is one that ever stood at a large sum, above or below zero. So no one claim puts that much
  // into a pattern's totals, or takes that much out.
  claim every loss in result.ordinary.losses {
    every day: Date { cents_at_end_of(loss, day).abs() < large_from.units }
  }

  // No claim is set apart without one of those reasons.
  claim every loss in result.large.losses {
    loss.expected_cost() >= large_from
      or any day: Date { cents_at_end_of(loss, day).abs() >= large_from.units }
  }

  // Each side has just the claims of its size.
  claim identical(result.ordinary.losses, ordinary_of(@losses, large_from))
  claim identical(result.large.losses, large_of(@losses, large_from))

  var ordinary = List<Loss>(), large = List<Loss>()
  for done, loss in @losses {
    invariant is_permutation(ordinary + large, @losses[..done])

    if loss.is_large(large_from) { large.push(loss) } else { ordinary.push(loss) }
  }

  BySize {
    ordinary: View { as_of: @as_of, losses: ordinary },
    large: View { as_of: @as_of, losses: large },
  }
}

// A view for each building type, in the order of their names.
pub fn View.by_building_type(self) -> List<(Text, View)> {
  // Every claim's type is listed, just once, with all of its own claims and no others.
  claim every loss in @losses {
    any (name, _) in result { name == loss.report.building_type }
  }

  claim result.all_distinct(((name, _)) => name)
  claim every (name, group) in result {
    group.as_of == @as_of
      and group.losses.size > 0
      and identical(group.losses, of_type(@losses, name))
  }

  // Together the groups are as large as the view, so they're moved, and sorted in place.
  var groups = List<(Text, View)>()
  for name, losses in take @losses.group_by(loss => copy loss.report.building_type) {
    groups.push((name, View { as_of: @as_of, losses }))
  }

  // Without this step, the proof that sorting keeps them distinct needs a long search.
  prove groups.all_distinct(((name, _)) => name)
  groups.sort_by(((name, _)) => name[..])
  groups
}
