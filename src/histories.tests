// Runs generated histories through the server and through the model, and compares the two.
import keys { KeyChecks }
import random
import server/scenarios
import ./model { Entry, Fit, Model, Pull, Read, Tire, Truck }
import ./model_entries { tire_id, truck_id }
import ./scenes { admin, with_server }

with scenarios, Keys, KeyChecks = scenes.server_keys()

fn enter_in_both(edit records: Model, entry: Entry) {
  status = records.enter(entry)
  expect (entry, model_entries.send(entry).status()) == (entry, status)
}

fn compare_reports(records: Model) {
  for tire in Tire.all {
    expect admin().get("/tires/{tire_id(tire)}/mileage").int_at("miles") == records.miles(tire)
  }

  for truck in Truck.all {
    report = admin().get("/vehicles/{truck_id(truck)}/intervals")
    shares =
      List.filled_by(report.int_at("intervals.size"), i => report.int_at("intervals.{i}.miles"))
    shown = records.reads.filter(each => each.truck == truck).map(each => Int(each.miles))
    expect shares.sum() == (shown.max() else 0) - (shown.min() else 0)
  }
}

type Fits = List<Fit> where it.size <= 6
type Pulls = List<Pull> where it.size <= 5
type Reads = List<Read> where it.size <= 6

// These histories are short, and one that fails is shrunk.
test "entries in any order give the model's refusals and reports" (
  fits: Fits,
  pulls: Pulls,
  reads: Reads,
) {
  set_time_limit(5m)
  with_server(() => {
    model_entries.register_fleet()
    var records = Model {}

    // These give most runs some miles to share out, and leave room for readings before and after.
    usual: List<Read> = [
      Read { truck: :red, at: 1, miles: 0 },
      Read { truck: :red, at: 12, miles: 65_535 },
      Read { truck: :blue, at: 3, miles: 10 },
      Read { truck: :blue, at: 9, miles: 1010 },
    ]

    for new in reads + usual { enter_in_both(edit records, :reading(new)) }
    for new in pulls { enter_in_both(edit records, :pull(new)) }
    for new in fits { enter_in_both(edit records, :fit(new)) }
    compare_reports(records)
  })
}

test "a long history with moves, corrections and deletions agrees with the model" (seed: u64) {
  set_time_limit(5m)
  with_server(() => {
    model_entries.register_fleet()
    var records = Model {}, rng = random.new(seed)
    for _ in 0..4 {
      for _ in 0..30 {
        enter_in_both(edit records, model_entries.draw(edit rng, records) else continue)
      }

      compare_reports(records)
    }
  })
}
