// The laboratory's calendar.
import calls
import time { Date }
import tzdata

// The date at the laboratory.
pub fn today(now: Moment) -> Date {
  zone = tzdata.load("Europe/Amsterdam") else panic("that zone is built in")
  zone.to_local(now).date
}

// For a refusal's message, as in "1 March 2027".
pub fn in_words(date: Date) -> Text { "{date.day} {time.month_names[date.month - 1]} {date.year}" }

// Refuses a date before today, with a message at the form's `field`.
pub fn check_is_ahead(chosen: Date, current: Date, field: Str) {
  if chosen < current {
    fail calls.invalid("That date has already passed.", field: field)
  }
}

test "the day changes at midnight in the Netherlands" {
  expect "{today(time.parse("2027-03-01T22:59:00Z") else never)}" == "2027-03-01"
  expect "{today(time.parse("2027-03-01T23:00:00Z") else never)}" == "2027-03-02"
}

test "in summer it changes an hour sooner" {
  expect "{today(time.parse("2027-07-01T21:59:00Z") else never)}" == "2027-07-01"
  expect "{today(time.parse("2027-07-01T22:00:00Z") else never)}" == "2027-07-02"
}
