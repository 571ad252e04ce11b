// A report on a long history holds a connection for seconds, and much memory. So reports take
// turns, and a rush of them leaves half of the database's 16 connections free for entries.
import error
import server/db { Tx }
import server/http
import server/slots

// A forecast is much slower than a report of miles, which shouldn't have to wait behind it.
type Queue = forecasts | miles

const reports_at_once = 4
const longest_wait = 90s

// A report's route needs this long, to wait and then to run.
const time_limit = longest_wait + 30s

fn run<R>(queue: Queue, report: fn() -> R fails error.Error) -> R {
  slots.run_when_free(queue.name, () => reports_at_once, longest_wait, report)
    else fail error.new(429, "Too many reports are waiting. Try again later.", "busy")
}

// For a route that calls `run_miles`.
pub fn miles_options() -> http.Options { http.Options { time_limit } }

pub fn run_miles<R>(report: fn(edit Tx) -> R fails error.Error) -> R {
  run(:miles, () => db.snapshot(tx => report(edit tx)))
}

// For a route that calls `run_forecast`. A forecast reads the history of every tire that counts,
// and its trailers' couplings since it was first measured. Decoding a large fleet's rows can't go
// in `compute`, and can take more than the usual 250 ms at a stretch.
pub fn forecast_options() -> http.Options { http.Options { memory: 1 << 30, cpu: 10s, time_limit } }

// The snapshot ends before the work begins, so a large fleet doesn't hold a connection through it.
pub fn run_forecast<T, R: Copy + Owned>(
  request: http.Request,
  load: fn(edit Tx) -> T fails error.Error,
  work_out: pure fn(T) -> R,
) -> R {
  run(:forecasts, () => {
    loaded = db.snapshot(tx => load(edit tx))
    request.compute(() => work_out(loaded))
  })
}
