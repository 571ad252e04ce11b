// The routes for the fleet's forecast, and for one tire's partners.
import error
import json { Json }
import server/db { Tx }
import server/http { SignedIn }
import server/verbs { Verbs }
import ./access { TireId }
import ./forecast_records { Records }
import ./paging { Count }
import ./predictions { Partnered }
import ./tires
import ./turns
import ./wear { Limits }
import ./workshop

pub fn add_routes(edit router: http.Router<Text>) {
  router.with(turns.forecast_options(), group => {
    group.read("GET /forecast", show_forecast)
    group.read("GET /tires/:id/partners", show_partners)
  })
}

const partners_in_forecast = 3

data Wanted is http.Query { offset: Size = 0, limit: Count = 50 }
data Forecast is Json { limits: Limits, total: Int, items: List<Partnered> }

fn show_forecast(_: SignedIn<Text>, request: http.Request, wanted: Wanted) -> Forecast {
  claim if succeeds {
    last workshop.limits returned stored and result.limits == stored
  }

  claim if succeeds {
    every item in result.items { item.keeps(result.limits) }
  }

  turns.run_forecast(
    request,
    tx => forecast_records.load(edit tx, none),
    records => {
      outlooks = records.outlooks()
      listed = paging.page(outlooks, wanted.offset, wanted.limit)
      items = listed.map(
        tire => predictions.partnered(tire, outlooks, records.limits, partners_in_forecast)
      )
      Forecast { limits: records.limits, total: outlooks.size, items }
    },
  )
}

fn load_size_of(edit tx: Tx, id: TireId) -> Records {
  tire = tires.find(edit tx, id)
  if tire.is_scrapped { fail error.conflict("That tire is scrapped.", "scrapped") }
  forecast_records.load(edit tx, tire.size)
}

data PartnersWanted is http.Query { limit: Count = 20 }

fn show_partners(
  _: SignedIn<Text>,
  request: http.Request,
  id: TireId,
  wanted: PartnersWanted,
) -> Partnered {
  claim if succeeds {
    last workshop.limits returned stored and result.keeps(stored)
  }

  turns.run_forecast(
    request,
    tx => load_size_of(edit tx, id),
    records => {
      outlooks = records.outlooks()
      own = outlooks.first_where(each => each.tire.id == id)
        else panic("it was loaded with its size")
      prove own.respects(records.limits)
      predictions.partnered(own, outlooks, records.limits, wanted.limit)
    },
  )
}
