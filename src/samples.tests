// Values for the tests that don't run the server.
import time { Date }
import ./growth { Step }
import ./losses { Money }

pub fn june(day: Int) -> Date { Date.of(2026, 6, day) else panic("June has that day") }

pub fn step(from: Money, to: Money) -> Step { Step { from, to } }
