// Helpers that the tests of the rules share.
import time { Date }
import ./seasons { MonthDay, Period }

pub fn date(text: Str) -> Date { Date.parse(text) else panic("a test has a bad date") }

pub fn period(from: (time.Month, time.Day), to: (time.Month, time.Day)) -> Period {
  Period { from: MonthDay { month: from.0, day: from.1 }, to: MonthDay { month: to.0, day: to.1 } }
}
