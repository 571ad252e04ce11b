// The tests' one way to number days. Day 1 is 2027-01-01, and a scene begins on day 60, which is
// 2027-03-01, just after 09:00 UTC.
import ./period { Period }

// The number of the day that began this many days before a scene's first.
pub fn ago(count: Int) -> Int { 60 - count }

// Midnight at the start of a day.
pub fn day(number: Int) -> Moment { Moment.from_seconds(1_798_761_600) + 24h * (number - 1) }

pub fn days(from: Int, until: Int) -> Period { Period { from: day(from), until: day(until) } }

// A day as a reply shows it.
pub fn date(number: Int) -> Text { "{day(number)}".first_bytes(10) }

expect date(1) == "2027-01-01" and date(ago(0)) == "2027-03-01"
