// A report on a long history holds a connection for seconds, and much memory. So reports take
// turns, and a rush of them leaves half of the database's 16 connections free for entries.
import error
import server/slots

// A forecast is much slower than a report of miles, which shouldn't have to wait behind it.
pub type Queue = forecasts | miles

const reports_at_once = 4
const longest_wait = 90s

// A report's route needs this long, to wait and then to run.
pub const time_limit = longest_wait + 30s

pub fn run<R>(queue: Queue, report: fn() -> R fails error.Error) -> R {
  slots.run_when_free(queue.name, () => reports_at_once, longest_wait, report)
    else fail error.new(429, "Too many reports are waiting. Try again later.", "busy")
}
