// Asks a scene's server for its reports, and sums them up for a test to compare.
import json { Json }
import server/scenarios { Reply, move_clock }
import ./replies { ShownForecast, ShownItem, ShownJob, ShownOutlook, ShownWork }
import ./scenes { admin }

pub fn report<T: Json + Owned>(path: Str) -> T {
  reply = admin().get(path)
  expect reply.status() == 200
  json.decode<T>(reply.body)
}

// ## Forecasts

// The serials of the tires in one of a reply's lists.
pub fn serials(reply: Reply, list: Str) -> List<Text> {
  List.filled_by(reply.int_at("{list}.size"), i => reply.text_at("{list}.{i}.serial"))
}

// The forecast and the tire's own route have to agree. `get_ready` is called before each request.
fn from_both_routes(tire: Int, get_ready: fn()) -> ShownOutlook {
  get_ready()
  item = report<ShownItem>("/tires/{tire}/partners?limit=3")
  get_ready()
  expect report<ShownForecast>("/forecast").items.has(item)
  item.own.value
}

pub fn shown(tire: Int) -> ShownOutlook {
  from_both_routes(tire, () => {})
}

// A tire's status, estimated_mm, miles_left, rate_from and due_on, as in "at_rest 15.0 120000
// same_size null". The clock is put back to midnight, so that every entry is a whole number of days
// old.
pub fn outlook_of(tire: Int) -> Text {
  own = from_both_routes(tire, () => move_clock(Clock.now().round_down(24h) - Clock.now()))
  (depth, miles) = (json.encode(own.estimated_mm), json.encode(own.miles_left))
  due_on = own.due_on.map(day => "{day}") else "null"
  "{own.status} {depth} {miles} {own.rate_from else "null"} {due_on}"
}

// ## Work lists

// Each job's vehicle, positions, reason and state, and the depth that it sends to each position, as
// in "Red 2LO+2LI worn_out ready 2LO=7.5".
pub fn jobs(query: Str = "") -> List<Text> {
  report<ShownWork>("/work?{query}").items.map(job => summary(job))
}

fn summary(job: ShownJob) -> Text {
  positions = job.tires.map(tire => tire.place?.position else panic("it's on a wheel")).join("+")
  var text = "{job.vehicle_name} {positions} {job.reason} {job.state}"
  expect job.moves.size == 2 * job.fit.size
  for i, tire in job.fit {
    move = job.moves[2 * i + 1]
    expect move.tire_id == tire.tire_id
    to = move.to else panic("each tire that comes off is followed by one that goes on")
    text += " {to.position}={json.encode(tire.estimated_mm)}"
  }

  text
}

// As in "2 of 11R22.5".
pub fn to_buy(query: Str = "") -> List<Text> {
  report<ShownWork>("/work?{query}").to_buy.map(each => "{each.count} of {each.size}")
}

// A body for POST /moves, with a job's moves just as the work list wrote them.
pub fn moves_of(job: Int, query: Str = "") -> Text {
  "\{\"moves\":{admin().get("/work?{query}").json_at("items.{job}.moves")}}"
}

pub fn do_job(job: Int, query: Str = "") {
  expect admin().post("/moves", moves_of(job, query)).status() == 200
}
