// The books as they stood at the end of a day. Analysts' routes read the tables only through here.
import time { Date }
import ./losses { Loss }
import ./state { State }

pub spec fn was_recorded_by(loss: Loss, day: Date) -> Bool {
  loss.report.recorded_on <= day and every entry in loss.entries { entry.recorded_on <= day }
}

pub fn loss_as_of(state: State, claim_id: Str, day: Date) -> Loss? {
  // Nothing that was recorded after the day is used.
  claim if result is some(loss) { was_recorded_by(loss, day) }

  // Nothing that was recorded by then is left out.
  claim (result is not none)
    == (state.reports.row(claim_id) is some(report) and report.recorded_on <= day)

  claim if result is some(loss) {
    every id: Text {
      if state.entries.row((claim_id, id)) is some(entry) and entry.recorded_on <= day {
        loss.entries.has(entry)
      }
    }
  }

  report = try state.reports.get(claim_id)
  if report.recorded_on > day { return none }
  entries = state.entries.all().under(claim_id).values().filter(entry => entry.recorded_on <= day)
  Loss { claim_id, report, entries }
}
