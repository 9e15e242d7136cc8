// Days, by the clocks in the office.
import error
import settings
import time { Date }
import zone { Zone }

pub fn today() -> Date { settings.Given<Zone>.get().to_local(Clock.now()).date }

// Fails with 400 unless these are the days of a period that isn't over yet.
pub fn check_period(first_day: Date, last_day: Date) {
  error.check(first_day <= last_day, "The last day is before the first.", code: "backwards")
  error.check(last_day >= today(), "Those days are over.", code: "in_the_past")

  // A Date can be in the year 0, which Postgres doesn't have.
  error.check(first_day.year >= 1, "There's no year 0.", code: "no_such_day")
}
