// Checking and wording a date that the registrar enters: an offer's deadline, or a reservation's
// last day.
import calls
import time
import zone
import ../share/calendar { latest_date, school_day }

pub fn check_within_a_year(day: time.Date, now: Moment, field: Str) {
  if day < school_day(now) {
    fail calls.invalid("That date has already passed.", field: field)
  }

  if day > latest_date(now) {
    fail calls.invalid("Choose a date within a year.", field: field)
  }
}

pub fn in_words(day: time.Date) -> Text { zone.format("%b %-d, %Y", day.start_of_day()) }
