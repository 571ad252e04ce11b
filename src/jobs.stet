// Chooses tires from the storeroom for the wheels that need work.
import json { Json }
import time { Date }
import ./outlook { Outlook }
import ./partners
import ./storeroom { Storeroom }
import ./wear { Limits }
import ./wheels { Need, Reason, Wheel }

pub type State = ready | inspect | short
pub State is Json

// One tire takes another's position.
pub data Swap { off: Outlook, on: Outlook }

// The outer swap comes first. A job has none unless it's ready.
pub data Job { wheel: Wheel, reason: Reason, state: State, swaps: List<Swap> = [] }

// The tires that come off, and the index in the storeroom of the run that replaces them.
data Choice { off: List<Outlook>, first: Size }

fn keep_one(wheel: Wheel, stock: Storeroom, last_day: Date) -> Choice? {
  [a, b] = wheel.tires else return none
  is_a_deeper = partners.estimated_tenths(a) >= partners.estimated_tenths(b)
  (deeper, shallower) = if is_a_deeper { (a, b) } else { (b, a) }
  keep(deeper, shallower, stock, last_day) else keep(shallower, deeper, stock, last_day)
}

fn keep(staying: Outlook, other: Outlook, stock: Storeroom, last_day: Date) -> Choice? {
  if staying.status() == :worn_out or wheels.is_due(staying, last_day) { return none }
  Choice { off: [other], first: try stock.find_match(staying) }
}

fn replace_all(need: Need, stock: Storeroom) -> Choice? {
  if need.reason == :mismatched { return none }
  size = need.wheel.size()
  first = if need.wheel.tires.size == 1 {
    stock.find_deepest(size)
  } else {
    stock.find_deepest_pair(size)
  }

  Choice { off: need.wheel.tires, first: try first }
}

fn job_for(need: Need, edit stock: Storeroom, last_day: Date) -> Job {
  Need { wheel, reason } = need
  if wheel.has_two_sizes() or wheel.tires.any(tire => tire.status() == :unmeasured) {
    return Job { wheel, reason, state: :inspect }
  }

  choice = (keep_one(wheel, stock, last_day) else replace_all(need, stock))
    else return Job { wheel, reason, state: :short }

  // Its moves would be refused for the next few minutes.
  if choice.off.any(tire => tire.has_future_move) { return Job { wheel, reason, state: :inspect } }

  var swaps = List<Swap>()
  for off in choice.off { swaps.push(Swap { off, on: stock.remove(choice.first) }) }
  Job { wheel, reason, state: :ready, swaps }
}

// The whole fleet's jobs up to the end of `last_day`, in the order that they chose their tires.
pub fn plan(outlooks: [Outlook], limits: Limits, last_day: Date) -> List<Job> {
  var stock = Storeroom(outlooks, limits), jobs = List<Job>()
  for need in wheels.needs(outlooks, limits, last_day) {
    jobs.push(job_for(need, edit stock, last_day))
  }

  jobs
}

pub data Purchase is Json { size: Text, count: Int }

pub fn to_buy(jobs: [Job]) -> List<Purchase> {
  var counts = Map<Text, Int>()
  for job in jobs {
    if job.state == :short and job.reason != :mismatched {
      counts.get_or_insert(job.wheel.size(), 0) += job.wheel.tires.size
    }
  }

  counts.map((size, count) => Purchase { size, count }).sorted_by(each => each.size[..])
}
