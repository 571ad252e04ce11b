# Miles on Every Tire

This is an HTTP service for the workshop of a haulage fleet, and it keeps its data in Postgres. Its main job is to tell the mechanics which wheels need new tires, which tires from the storeroom to fit, and what to buy.

Mechanics record where each tire is fitted and how deep its tread is. Dispatchers record the trucks' odometer readings, and which truck pulled which trailer. Trailers have no odometers, so the service joins those records to find how far each tire has gone. From that it predicts when each will reach the wear limit, and suggests similarly worn partners for it.

## Running it
You need Stet, curl 7.82 or later, and Postgres 14 or later with the `btree_gist` extension that comes with it. In the project's folder, start the server on a development database. It listens on http://127.0.0.1:8080.

    ADMIN_TOKEN=only-for-this-example stet run

The example needs that database to be empty, as it is the first time, so that ids begin at 1. Once the server is ready, open another shell and define a command that calls it.

    api() {
      curl -s -H 'Authorization: Bearer only-for-this-example' "127.0.0.1:8080$1" ${2:+--json} ${2:+"$2"}
      echo
    }

Enter a truck, a trailer and two tires. One tire spends December on the trailer, and the other is in the storeroom.

    api /vehicles  '{"name": "Red", "kind": "truck", "axles": ["single", "dual"]}'
    api /vehicles  '{"name": "Box", "kind": "trailer", "axles": ["single", "single"]}'
    api /tires     '{"serial": "A1", "size": "295/75R22.5"}'
    api /tires     '{"serial": "A2", "size": "295/75R22.5"}'
    api /fittings  '{"tire_id": 1, "vehicle_id": 2, "position": "1L", "fitted_at": "2026-12-01T00:00:00Z"}'
    api /readings  '{"truck_id": 1, "miles": 50000, "read_at": "2026-12-01T00:00:00Z"}'
    api /couplings '{"truck_id": 1, "trailer_id": 2, "coupled_at": "2026-12-11T00:00:00Z"}'
    api /readings  '{"truck_id": 1, "miles": 65000, "read_at": "2026-12-31T00:00:00Z"}'
    api /treads    '{"tire_id": 1, "depth_mm": 6.0, "measured_at": "2026-12-01T00:00:00Z"}'
    api /treads    '{"tire_id": 1, "depth_mm": 4.5, "measured_at": "2026-12-31T00:00:00Z"}'
    api /treads    '{"tire_id": 2, "depth_mm": 14.0}'

Now ask for the reports.

    api /tires/1/mileage
    api /forecast
    api /work

The first says that A1 has gone 10,000 miles, which is an estimate because the trailer was coupled between two readings. The forecast gives it 10,000 miles more, and has it due in January 2027. So the work list has one job, which is `ready` to replace it with A2. When the mechanic has changed the tires, send that job's `moves` back.

    api /moves '{"moves": [{"tire_id": 1}, {"tire_id": 2, "to": {"vehicle_id": 2, "position": "1L"}}]}'
    api /work

A2 is now on the trailer, A1 is in the storeroom, and the work list is empty.

For real use, `stet release` writes a program to out/. Run it with `DATABASE_URL` naming your Postgres, and a secret `ADMIN_TOKEN` of at least 16 bytes, such as `openssl rand -hex 16` prints. Then give each person an account and a token of their own.

## The API
Everyone with a token can use each GET, apart from /accounts. A manager can do everything, and `ADMIN_TOKEN` is a manager's. A `?` marks what can be left out. Times are RFC 3339; a start that's left out is now, and an end that's left out hasn't come yet.

| Who writes | Route | Body or query |
|-|-|-|
| manager | `POST /accounts`, `GET /accounts` | `name`, `role` (`mechanic`, `dispatcher` or `manager`) |
| | `POST /accounts/:id/token` | Returns a new token, and ends the last |
| | `GET`, `PUT /workshop` | `wear_limit_mm` (3.0 at first), `tread_tolerance_mm` (1.5), `steer_limit_mm?` (null, for none). Leaving that out keeps it, and null clears it |
| | `POST /vehicles`, `GET /vehicles` | `name`, `kind` (`truck` or `trailer`), `axles` (each `single` or `dual`), `spares?` |
| | `GET`, `DELETE /vehicles/:id` | Shows the tire in each position: `1L` and `1R` on a single axle, `2LO`, `2LI`, `2RI` and `2RO` on a dual, and `S1` for a spare |
| mechanic | `POST /tires`, `GET /tires?serial&size` | `serial`, `size` |
| | `GET`, `PATCH /tires/:id` | `serial?`, `size?`, `is_scrapped?` |
| | `POST /fittings`, `GET /fittings?tire_id&vehicle_id` | `tire_id`, `vehicle_id`, `position`, `fitted_at?`, `removed_at?` |
| | `PATCH`, `DELETE /fittings/:id` | `fitted_at?`, `removed_at?` |
| | `POST /moves` | `at?`, `moves`: a list of `tire_id` and `to?` (`vehicle_id`, `position`). All are made or none. With no `to`, a tire goes to the storeroom |
| | `POST /treads`, `GET /treads?tire_id`, `DELETE /treads/:id` | `tire_id`, `depth_mm`, `measured_at?` |
| dispatcher | `POST /couplings`, `GET /couplings?truck_id&trailer_id` | `truck_id`, `trailer_id`, `hitch?` (2 for a second trailer), `coupled_at?`, `uncoupled_at?` |
| | `PATCH`, `DELETE /couplings/:id` | `coupled_at?`, `uncoupled_at?` |
| | `POST /readings`, `GET /readings?truck_id`, `DELETE /readings/:id` | `truck_id`, `miles`, `read_at?` |

These lists take a `limit`, and an `after` that's the last page's `next`. An entry that contradicts another gets 409. A write that's sent again with the same `Idempotency-Key` header is made once. In a rush, reports take turns, and one that has waited too long gets 429.

| Report | What it shows |
|-|-|
| `GET /tires/:id/mileage` | The tire's miles, by fitting and by truck |
| `GET /vehicles/:id/intervals?from&until` | A truck's miles, divided at each change of trailer or tire. It runs from the first reading to the last unless you say |
| `GET /forecast?offset&limit` | Tires in service, in the order that they'll reach their limits, each with `estimated_mm`, `miles_left`, `due_on` and up to three `partners` |
| `GET /tires/:id/partners?limit` | One tire's forecast, with more partners |
| `GET /work?days&vehicle_id&offset&limit` | A job for each wheel that's worn out, due or mismatched, most urgent first, and the tires `to_buy`. A tire is due if its date is past or within `days` (0 to 365, and 30 if left out), or if it's on the road and within 0.5 mm of its limit |

Each distance has `miles`, `is_estimate` and `uncounted_seconds`. The last is time on the road before a truck's first reading or after its last, whose miles aren't known and aren't included.

A steer tire is one that's now on axle 1 of a truck. Its wear limit is the higher of `steer_limit_mm` and `wear_limit_mm`, and every other tire's is `wear_limit_mm`. So one that's pulled from the front can finish its life on a trailer.

A wheel is a single position, a spare, or the two positions on one side of a dual axle. Its job has a `reason`, the `tires` on its wheel and a `state`. One that's `ready` has the storeroom's tires to `fit`, and `moves` to send to `POST /moves` as `{"moves": …}`. One that's `short` lacks suitable tires. One that's `inspect` needs a look first, since its tires differ in size or one is unmeasured. It's also `inspect` for a few minutes if a fast clock dated the fitting of a tire that has to come off. NOTES.md says how tires are chosen. The list reserves nothing, so ask for it again after any other entry.

## Limits, and what to do about them

### Wear and dates
Tires of one size share a rate of wear until each has its own, so one bad record can affect them all.
- **A mistyped depth is taken for wear** once its tire has 2,000 miles between measurements, and measuring again may not undo that. Find it with `GET /treads?tire_id`, remove it with `DELETE /treads/:id`, and enter the right depth with the same `measured_at`.
- **A damaged tire's lost tread is taken for wear too,** even after it's scrapped, so others of its size can be shown as worn out. Measure those before you replace them. Each that has worn 1 mm in 2,000 miles or more then goes by its own rate.
- **A fitting that's entered from too late a date** puts all of the tire's wear down to too few miles, so it and others of its size can be shown as worn out. Correct its `fitted_at` with `PATCH /fittings/:id`.
- **A trailer counts as parked before its first coupling,** which has the same effect on a tire that was measured earlier. Measure a trailer's tires when its records begin.
- **A trailer that's back from a rest can have late dates,** since its pace includes the rest. Until it has been back for 90 days, go by its tires' `miles_left`, and look at them before they're due.
- **A tire with no date has no job until it's within 0.5 mm of its limit.** It has no date if there's no rate of wear for it or no pace for its vehicle, as when readings are late or a trailer has been parked for 90 days. Look in the forecast for `on_the_road` tires whose `due_on` is null. Enter any missing readings and couplings, and until those tires have dates, measure them often, and before a parked trailer goes out.

### Odometers
- **A truck that isn't read is taken to be still driving,** at its last known pace. So a laid-up truck's tires stay overdue until you enter a reading.
- **A tire that comes off an unread truck can look sound.** Its depth and miles left leave out the miles since the last reading, and in the storeroom it has no date to show that it was overdue. A job may then fit it. Read the truck or measure the tire when it comes off. Its mileage report shows the missing time as `uncounted_seconds`.
- **A truck's intervals end at its last reading unless you give `until`.** With a later `from`, the report has 0 miles, no uncounted time and no intervals, which doesn't mean that the truck stood still. Give `until` to see the uncounted time.
- **A reading that runs backwards is refused,** also after an odometer is replaced or rolls over. From then on, enter that truck's readings with the old total added on.

### Work lists
- **Looking far ahead can give a wheel shallower tires.** With `days=365`, a good tire beside a worn-out one may count as due, and both are then replaced by a pair that may have less tread than it has. Do jobs from a short list, such as the usual 30 days, and use a long one only to plan.
- **Steer wheels don't choose first.** An earlier job may take the only tire that's deep enough to steer, and leave a steer wheel `short`, though a shallower one would have done for that earlier job. Before you buy, look at what the earlier jobs would fit. Move the deep tire to the steer wheel yourself, and ask for the list again.

### The server
- **One server keeps one fleet,** and everyone who's signed in can read all of it. For another fleet, run another server with a database of its own.
- **Accounts aren't closed.** When someone leaves, replace their token with `POST /accounts/:id/token`, and give the new one to nobody. After a manager leaves, do that for every account, `admin` included, since they could have taken a token for any, and hand the new ones to those who stay. If they knew `ADMIN_TOKEN`, restart the server with a new one.
- **A forecast has to fit in 1 GiB,** and so do the work list and partners, or they get 507. Measurements and trailers' couplings fill that, and trucks may be read as often as you like. With hourly readings, 1.5 million couplings and a million measurements took 730 MB and 40 s, so expect the limit at about 2 million couplings. Nearer that, scrap the tires that are out of use, or divide the fleet between servers.

## What's proved, and what's only tested
`stet prove` checks the proofs, which cover every input, and `stet test --scripts` runs the tests. A proof says what's true of an answer, and doesn't promise that every request gets one. No proof can see what a SQL statement does, so saving the records, loading the right ones and writing the JSON are only tested.

**A tire is never in two positions at once.** The database checks this on every write, and it's tested with racing requests. So are its other checks: a position holds one tire, a trailer is behind one truck, a hitch holds one trailer, a scrapped tire is off its vehicle, and an odometer never runs backwards.

**A tire at its limit is shown as worn out.** It's proved that the forecast and partners routes show a tire as worn out, with no miles left and no date, if it's measured or estimated to be at or below the wear limit. On axle 1 of a truck, the same goes for the steer limit. It's only tested that a sound tire isn't shown as worn out, and that no other position counts as a steer tire's.

**A worn tire isn't left without a job.** It's proved that the plan has a job for every worn-out tire on a vehicle, and for every tire on the road that's estimated to be within 0.5 mm of its limit. It's only tested that a tire gets a job because of its date, or because it doesn't match its neighbor.

**A `ready` job leaves its wheel sound.** These are proved of the plan, by the forecast's figures:
- Afterwards the wheel has no worn-out tire, and two tires on it match in size and are within the tolerance.
- Each tire that's fitted comes from the storeroom, and has the size of the one that it replaces. It's at least 2.0 mm above the limit that it will have there, and isn't worn out there.
- If the job's reason is `due`, each tire that's fitted is at least 1.0 mm deeper than each due tire on the wheel. It may still be due within `days` itself, or be shallower than a tire that comes off without being due.
- Only a `ready` job changes tires. No tire is in two jobs, so long as the forecast lists it once.

The rest of the work list is only tested: which positions make a wheel, each job's reason and state, their order, which suitable tire is chosen, what to buy, turning the plan into the reply, and that `POST /moves` accepts its moves.

**A suggested partner matches.** It's proved that each partner in those two routes' answers is another tire of the same size, with an estimated depth within the tolerance. It's above its own limit, both as measured and as estimated, and a steer tire's partner is above the steer limit too. The search is proved to find as many as there's room for, among the tires that it's given. Their order is only tested.

**No mile is lost or counted twice, and a guess is marked.** These are proved of the arithmetic:
- A truck's intervals add up to exactly the difference between two readings, or to the miles of any other window. None is negative.
- A spare gains no miles. Any other tire is counted with a truck, by its odometer, at just those moments when it was on that truck or behind it.
- Between two readings, the odometer is put within half a mile of where a steady speed would have it.
- A truck's distance is marked as an estimate just when one of its ends falls between two readings that differ, and a fitting's just when one of its parts is.
- A truck's uncounted time is just what falls outside its readings, and a fitting has at least as much as any of its parts. A truck's distance with no mark and no uncounted time is just how far it went.

Putting those figures together into the two reports is only tested, and so are totals of uncounted time.

**The forecast follows from the measurements.** These are proved of its arithmetic:
- Every tire that's loaded and isn't scrapped is listed, with its latest measurement, in order of status and then of date. No scrapped tire is listed, and no tire's date is before its latest measurement.
- Wear over fewer than 2,000 miles affects no rate. A tire has its own rate just when it has worn 1 mm in 2,000 miles or more. Otherwise it has the rate of the tires that are pooled with it, if one of them has done that and together they've lost depth.
- The estimated depth is what that rate and the miles since leave of the last measurement, rounded up to a tenth. The miles left are the most that it can go without passing the limit. A tire that has only been a spare or in the storeroom keeps its measured depth.
- At a given rate, the steer limit changes no estimated depth, and no miles left or date but a steer tire's. A tire counts as too worn to steer just when it would be worn out on axle 1 of a truck.

The steps around that are only tested: finding each tire's miles and wear, pooling it with its size, giving it the right rate and limit, and showing the right page. So it's only tested that a steer tire's miles left count down to its higher limit, and that this limit changes no rate or mileage. Paces and dates are only tested too, including that time alone doesn't put off a date while a vehicle goes unread.

**Who may write what is only tested.** So is speed: that entries don't wait for a rush of reports, that a report loads few more readings than it needs, and that long-scrapped tires don't slow the forecast.

### How it's tested
Besides the tests of each route, generated histories are run through the server and through a plain model that shares no code with it (src/against_model.tests). The two have to agree on each entry's status, and on all five reports apart from fittings' ids. Those histories have five tires, four vehicles and no duals, so src/jobs.tests and src/crowded_workshop.tests also compare the work list with the model in larger workshops.

The model follows the same rules as the server, so src/steady_fleet.tests also compares forecasts with a fleet whose true wear is known, and src/unread_fleet.tests lets time pass with no readings. src/fleet_history.tests compares forecasts with those that the whole history gives. src/known_limits.tests shows several of the limits above, and what puts them right.

## A large fleet
With 500 trucks, 15,000 tires in service and five years of daily readings and couplings (slow/large_fleet.sh), a tire's mileage takes about 30 ms. The forecast and a tire's partners take about 4 s and up to about 250 MB, since they're worked out afresh each time. Scrapped tires that still count add their own histories: 7,500 that go back four years make it 8 to 9 s. Older ones aren't loaded. The work list takes as long as the forecast, even with a job for each of 9,000 wheels and 15,000 more tires in the storeroom. If that fleet is read hourly, a forecast takes about four times as long, and 400 MB. This runs that fleet on the test database, with a slower development build, in about ten minutes:

    TRUCKS=500 DAYS=1825 stet test --scripts --only fleet.py --script-env TRUCKS,DAYS --script-limit 1200

150 trucks with no trailers, read hourly for five years, get their forecast in about 0.1 s, however old their tires are (slow/hourly_readings.sh). This runs them, in about two minutes:

    TRUCKS=150 stet test --scripts --only hourly_readings.py --script-env TRUCKS --script-limit 1200
