// The routes that look ahead.
import error
import format { Flat }
import json { Json }
import time
import server/db
import server/http { SignedIn }
import server/verbs { Verbs }
import ./access { TireId }
import ./forecast_records
import ./outlook { Outlook, Place, Status }
import ./partners
import ./tires
import ./turns
import ./wear { Basis, Depth, Limits }
import ./workshop

// A forecast reads the history of every tire that counts, and its trailers' couplings since it was
// first measured. Decoding a large fleet's rows can't go in `compute`, and can take more than the
// usual 250 ms at a stretch.
pub fn route_options() -> http.Options {
  http.Options { memory: 1 << 30, cpu: 10s, time_limit: turns.time_limit }
}

pub fn add_routes(edit router: http.Router<Text>) {
  router.with(route_options(), group => {
    group.read("GET /forecast", show_forecast)
    group.read("GET /tires/:id/partners", show_partners)
  })
}

pub data Prediction {
  tire_id: TireId,
  serial: Text,
  size: Text,
  place: Place?,
  status: Status,
  measured_at: Moment?,
  measured_mm: Depth?,
  estimated_mm: Depth?,
  miles_left: Int?,
  due_on: time.Date?,
  rate_from: Basis?,
}

pub Prediction is Json { writes_null = true }

pub fn shown(each: Outlook) -> Prediction {
  Prediction {
    tire_id: each.tire.id,
    serial: each.tire.serial,
    size: each.tire.size,
    place: each.place,
    status: each.status(),
    measured_at: each.measured_at,
    measured_mm: each.tread?.measured,
    estimated_mm: each.tread?.estimated,
    miles_left: each.tread?.miles_left,
    due_on: each.due_on(),
    rate_from: each.basis,
  }
}

data Partnered is Json { prediction: Flat<Prediction>, partners: List<Prediction> }

spec fn Prediction.is_down_to(self, limit: Depth) -> Bool {
  (@measured_mm is some(measured) and measured <= limit)
    or (@estimated_mm is some(estimated) and estimated <= limit)
}

spec fn Prediction.is_on_steer_axle(self) -> Bool {
  @place is some(place)
    and place.kind == :truck
    and place.position[..] is "1L" | "1LO" | "1LI" | "1R" | "1RO" | "1RI"
}

spec fn Prediction.is_at_limit(self, limits: Limits) -> Bool {
  @is_down_to(limits.wear_limit_mm)
    or (@is_on_steer_axle() and limits.steer_limit_mm is some(limit) and @is_down_to(limit))
}

spec fn are_close(one: Depth?, other: Depth?, limits: Limits) -> Bool {
  one is some(a)
    and other is some(b)
    and max(a.units - b.units, b.units - a.units) <= limits.tread_tolerance_mm.units
}

// The rules about worn tires and partners, as a mechanic would check them from a reply.
spec fn Partnered.keeps(self, limits: Limits) -> Bool {
  own = @prediction.value
  (not own.is_at_limit(limits)
      or (own.status == :worn_out and own.miles_left == some(0) and own.due_on is none))
    and every other in @partners {
      other.tire_id != own.tire_id
        and other.size == own.size
        and are_close(own.estimated_mm, other.estimated_mm, limits)
        and not other.is_at_limit(limits)
        and other.status != :worn_out
        and if own.is_on_steer_axle() and limits.steer_limit_mm is some(limit) {
          not other.is_down_to(limit)
        }
    }
}

fn partnered(tire: Outlook, outlooks: [Outlook], limits: Limits, most: Size) -> Partnered {
  claim if tire.respects(limits) and outlooks.all(each => each.respects(limits)) {
    result.keeps(limits)
  }

  Partnered {
    prediction: Flat(shown(tire)),
    partners: partners.suggest(tire, outlooks, limits, most).map(partner => shown(partner)),
  }
}

const partners_in_forecast = 3

pub type Count = Int where 1 <= it <= 500

pub fn page<T>(items: [T], offset: Size, limit: Count) -> [T] {
  items.first_items(offset + limit)[min(offset, items.size)..]
}

data Wanted is http.Query { offset: Size = 0, limit: Count = 50 }
data Forecast is Json { limits: Limits, total: Int, items: List<Partnered> }

// The snapshot ends before the work begins, so a large fleet doesn't hold a connection through it.
fn show_forecast(_: SignedIn<Text>, request: http.Request, wanted: Wanted) -> Forecast {
  claim if succeeds {
    last workshop.limits returned stored and result.limits == stored
  }

  claim if succeeds {
    every item in result.items { item.keeps(result.limits) }
  }

  turns.run(:forecasts, () => {
    records = db.snapshot(tx => forecast_records.load(edit tx, none))
    request.compute(() => {
      outlooks = records.outlooks()
      listed = page(outlooks, wanted.offset, wanted.limit)
      items = listed.map(tire => partnered(tire, outlooks, records.limits, partners_in_forecast))
      Forecast { limits: records.limits, total: outlooks.size, items }
    })
  })
}

data PartnersWanted is http.Query { limit: Count = 20 }

fn show_partners(
  _: SignedIn<Text>,
  request: http.Request,
  id: TireId,
  wanted: PartnersWanted,
) -> Partnered {
  claim if succeeds {
    last workshop.limits returned stored and result.keeps(stored)
  }

  turns.run(:forecasts, () => {
    records = db.snapshot(tx => {
      tire = tires.find(edit tx, id)
      if tire.is_scrapped { fail error.conflict("That tire is scrapped.", "scrapped") }
      forecast_records.load(edit tx, tire.size)
    })

    request.compute(() => {
      outlooks = records.outlooks()
      own = outlooks.first_where(each => each.tire.id == id)
        else panic("it was loaded with its size")
      prove own.respects(records.limits)
      partnered(own, outlooks, records.limits, wanted.limit)
    })
  })
}
