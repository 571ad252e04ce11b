// Chooses tires from the storeroom for the wheels that need work.
import json { Json }
import ./access { TireId }
import ./outlook { Outlook }
import ./requirements { Requirement }
import ./storeroom { Pick, Storeroom }
import ./wear { Depth, Limits }
import ./wheels { Criteria, Need, Reason, Wheel }

pub type State = ready | inspect | short
pub State is Json

// One tire takes another's position.
pub data Swap { off: Outlook, on: Outlook }

// The outer swap comes first. A job has none unless it's ready.
pub data Job { wheel: Wheel, reason: Reason, state: State, swaps: List<Swap> = [] }

// What's in this tire's position once the job is done.
spec fn Job.in_place_of(self, tire: Outlook) -> Outlook {
  @swaps.first_where(swap => swap.off == tire)?.on else tire
}

spec fn can_run_together(one: Outlook, other: Outlook, limits: Limits) -> Bool {
  tolerance = limits.tread_tolerance_mm.units
  one.tire.size == other.tire.size
    and one.tread is some(a)
    and other.tread is some(b)
    and -tolerance <= a.estimated.units - b.estimated.units <= tolerance
}

// A ready job leaves no worn-out tire on its wheel, fits none that would be worn out there, and
// leaves no two that don't match.
spec fn Job.mends_wheel(self, limits: Limits) -> Bool {
  if @state == :ready {
    (every tire in @wheel.tires { @in_place_of(tire).status() != :worn_out })
      and (every swap in @swaps { not (swap.off.is_steer() and swap.on.is_too_worn_to_steer) })
      and if @wheel.tires is [a, b] { can_run_together(@in_place_of(a), @in_place_of(b), limits) }
  }
}

// Only a ready job moves tires. It takes them off its own wheel, and fits usable ones of their
// size.
spec fn Job.has_fair_swaps(self) -> Bool {
  (@state == :ready) == (@swaps.size > 0) and every swap in @swaps {
    @wheel.tires.has(swap.off)
      and not swap.off.has_future_move
      and requirements.is_fit_to_use(swap.on)
      and swap.on.tire.size == swap.off.tire.size
  }
}

spec fn is_deeper(tire: Outlook, than: Depth, tenths: Int) -> Bool {
  tire.tread is some(tread) and tread.estimated.units - than.units >= tenths
}

// Each tire that's fitted has 2 mm to wear where it's going. In a `due` job, it also has 1 mm more
// than each due tire on the wheel, so two tires aren't swapped back and forth.
spec fn Job.is_worth_doing(self, criteria: Criteria) -> Bool {
  every swap in @swaps {
    is_deeper(swap.on, criteria.limits.wear_limit_mm, 20)
      and (if swap.off.is_steer() and criteria.limits.steer_limit_mm is some(limit) {
        is_deeper(swap.on, limit, 20)
      })
      and every tire in @wheel.tires {
        if @reason == :due and wheels.counts_as_due(tire, criteria) and tire.tread is some(tread) {
          is_deeper(swap.on, tread.estimated, 10)
        }
      }
  }
}

spec fn Job.times_fitted(self, id: TireId) -> Int { @swaps.count(swap => swap.on.tire.id == id) }

// The tires that come off, and the storeroom's that replace them. In both, the outer comes first.
data Choice { off: List<Outlook>, replacements: Pick }

// A sound tire stays if it has a match. If both could stay, the deeper does.
fn keep_one(wheel: Wheel, wanted: Requirement, stock: Storeroom, criteria: Criteria) -> Choice? {
  [a, b] = wheel.tires else return none
  (deeper, shallower) = if a.tenths() >= b.tenths() { (a, b) } else { (b, a) }
  keep(deeper, shallower, wanted, stock, criteria)
    else keep(shallower, deeper, wanted, stock, criteria)
}

fn keep(
  staying: Outlook,
  other: Outlook,
  wanted: Requirement,
  stock: Storeroom,
  criteria: Criteria,
) -> Choice? {
  if staying.status() == :worn_out or wheels.is_due(staying, criteria) { return none }
  Choice { off: [other], replacements: try stock.find_match(wanted, staying) }
}

fn replace_all(need: Need, wanted: Requirement, stock: Storeroom) -> Choice? {
  if need.reason == :mismatched { return none }
  off = need.wheel.tires
  found = if off.size == 1 { stock.find_deepest(wanted) } else { stock.find_deepest_pair(wanted) }
  Choice { off, replacements: try found }
}

fn job_for(need: Need, edit stock: Storeroom, criteria: Criteria) -> Job {
  claim result.wheel == need.wheel
  claim result.mends_wheel(criteria.limits) and result.has_fair_swaps()
  claim result.is_worth_doing(criteria)
  claim every id: TireId {
    result.times_fitted(id) + stock.count(id) == (old stock).count(id)
  }

  Need { wheel, reason } = need
  if wheel.has_two_sizes() or wheel.tires.any(tire => tire.status() == :unmeasured) {
    return Job { wheel, reason, state: :inspect }
  }

  wanted = Requirement(need, criteria)
  choice = (keep_one(wheel, wanted, stock, criteria) else replace_all(need, wanted, stock))
    else return Job { wheel, reason, state: :short }

  // Its moves would be refused for the next few minutes.
  if choice.off.any(tire => tire.has_future_move) { return Job { wheel, reason, state: :inspect } }

  on = stock.take_out(choice.replacements)
  swaps = List.filled_by(on.size, i => Swap { off: choice.off[i], on: on[i] })
  Job { wheel, reason, state: :ready, swaps }
}

// The whole fleet's jobs up to the end of the last day, in the order that they chose their tires.
pub fn plan(outlooks: [Outlook], criteria: Criteria) -> List<Job> {
  claim every job in result { job.mends_wheel(criteria.limits) and job.has_fair_swaps() }
  claim every job in result { job.is_worth_doing(criteria) }

  // A tire that the forecast lists once is in one job at most, whether on the wheel or to be
  // fitted.
  claim every id: TireId {
    result.sum(job => job.wheel.count(id) + job.times_fitted(id))
      <= outlooks.count(each => each.tire.id == id)
  }

  // No tire is left without a job if it's worn out on a vehicle, or nearly so on the road.
  claim every tire in outlooks {
    if wheels.cannot_wait(tire, criteria.limits) {
      any job in result { job.wheel.tires.has(tire) }
    }
  }

  var stock = Storeroom(outlooks), jobs = List<Job>()
  needs = wheels.needs(outlooks, criteria)
  for at, need in needs {
    invariant every id: TireId {
      jobs.sum(job => job.wheel.count(id) + job.times_fitted(id)) + stock.count(id)
        <= needs[..at].sum(each => each.wheel.count(id))
          + outlooks.count(each => each.tire.id == id and each.place is none)
    }

    jobs.push(job_for(need, edit stock, criteria))
  }

  prove every id: TireId {
    outlooks.count(each => each.tire.id == id)
      == outlooks.count(each => each.tire.id == id and each.place is none)
        + outlooks.count(each => each.tire.id == id and each.place is not none)
  }

  jobs
}

pub data Purchase is Json { size: Text, count: Int }

pub fn to_buy(jobs: [Job]) -> List<Purchase> {
  var counts = Map<Text, Int>()
  for job in jobs {
    if job.state == :short and job.reason != :mismatched {
      counts.get_or_insert(job.wheel.tire_size(), 0) += job.wheel.tires.size
    }
  }

  counts.map((size, count) => Purchase { size, count }).sorted_by(each => each.size[..])
}
