# Miles on Every Tire

A fleet workshop's HTTP service, on Postgres. Trailers have no odometers, so it works out each tire's mileage from where the tire was fitted and which trucks pulled its trailer at the time. It predicts which tires will reach the wear limit first, suggests similarly worn partners for them, and plans which wheels to change with which tires.

## Running it
It needs Postgres 14 or later, with the `btree_gist` extension that comes with it.

    export ADMIN_TOKEN=$(openssl rand -hex 16)
    stet run        # serves http://127.0.0.1:8080, on a development database
    stet release    # writes a release to out/, which runs on the Postgres that DATABASE_URL names

With the same `ADMIN_TOKEN`, in another shell:

    api() { curl -s -H "Authorization: Bearer $ADMIN_TOKEN" "127.0.0.1:8080$1" ${2:+--json "$2"}; echo; }
    api /vehicles  '{"name": "Red", "kind": "truck", "axles": ["single", "dual"]}'
    api /vehicles  '{"name": "Box", "kind": "trailer", "axles": ["dual", "dual"], "spares": 1}'
    api /tires     '{"serial": "A1", "size": "295/75R22.5"}'
    api /fittings  '{"tire_id": 1, "vehicle_id": 2, "position": "1LO", "fitted_at": "2026-12-01T00:00:00Z"}'
    api /readings  '{"truck_id": 1, "miles": 50000, "read_at": "2026-12-01T00:00:00Z"}'
    api /couplings '{"truck_id": 1, "trailer_id": 2, "coupled_at": "2026-12-11T00:00:00Z"}'
    api /readings  '{"truck_id": 1, "miles": 65000, "read_at": "2026-12-31T00:00:00Z"}'
    api /treads    '{"tire_id": 1, "depth_mm": 9, "measured_at": "2026-12-01T00:00:00Z"}'
    api /treads    '{"tire_id": 1, "depth_mm": 7.5, "measured_at": "2026-12-31T00:00:00Z"}'
    api /tires/1/mileage    # 10000 miles, an estimate, since the coupling fell between readings
    api /forecast           # 30000 miles left
    api '/work?days=365'    # 1LO is due, and there's one tire to buy

## The API
Everyone with a token can use each GET, apart from /accounts. A manager can do everything, and `ADMIN_TOKEN` is a manager's. A `?` marks what can be left out. Times are RFC 3339; a start that's left out is now, and an end that's left out hasn't come yet.

| Who writes | Route | Body or query |
|-|-|-|
| manager | `POST /accounts`, `GET /accounts` | `name`, `role` (`mechanic`, `dispatcher` or `manager`) |
| | `POST /accounts/:id/token` | Returns a new token, and ends the last |
| | `GET`, `PUT /workshop` | `wear_limit_mm` (3.0 at first), `tread_tolerance_mm` (1.5), `steer_limit_mm?` (null, for none). Leaving that out keeps it, and null clears it |
| | `POST /vehicles`, `GET /vehicles` | `name`, `kind` (`truck` or `trailer`), `axles` (each `single` or `dual`), `spares?` |
| | `GET`, `DELETE /vehicles/:id` | Shows the tire in each position: `1L` and `1R` on a single axle, `2LO`, `2LI`, `2RI` and `2RO` on a dual, and `S1` for a spare |
| mechanic | `POST /tires`, `GET /tires?serial&size` | `serial`, `size` |
| | `GET`, `PATCH /tires/:id` | `serial?`, `size?`, `is_scrapped?` |
| | `POST /fittings`, `GET /fittings?tire_id&vehicle_id` | `tire_id`, `vehicle_id`, `position`, `fitted_at?`, `removed_at?` |
| | `PATCH`, `DELETE /fittings/:id` | `fitted_at?`, `removed_at?` |
| | `POST /moves` | `at?`, `moves`: a list of `tire_id` and `to?` (`vehicle_id`, `position`). All are made or none. With no `to`, a tire goes to the storeroom |
| | `POST /treads`, `GET /treads?tire_id`, `DELETE /treads/:id` | `tire_id`, `depth_mm`, `measured_at?` |
| dispatcher | `POST /couplings`, `GET /couplings?truck_id&trailer_id` | `truck_id`, `trailer_id`, `hitch?` (2 for a second trailer), `coupled_at?`, `uncoupled_at?` |
| | `PATCH`, `DELETE /couplings/:id` | `coupled_at?`, `uncoupled_at?` |
| | `POST /readings`, `GET /readings?truck_id`, `DELETE /readings/:id` | `truck_id`, `miles`, `read_at?` |

These lists take a `limit`, and an `after` that's the last page's `next`. An entry that contradicts another gets 409. A write that's sent again with the same `Idempotency-Key` header is made once. In a rush, reports take turns, and one that has waited too long gets 429.

| Report | What it shows |
|-|-|
| `GET /tires/:id/mileage` | The tire's miles, by fitting and by truck |
| `GET /vehicles/:id/intervals?from&until` | A truck's miles, divided at each change of trailer or tire. It runs from the first reading to the last unless you say |
| `GET /forecast?offset&limit` | Tires in service, in the order that they'll reach their limits, each with `estimated_mm`, `miles_left`, `due_on` and up to three `partners` |
| `GET /tires/:id/partners?limit` | One tire's forecast, with more partners |
| `GET /work?days&vehicle_id&offset&limit` | A job for each wheel that's worn out, due or mismatched, most urgent first, and the tires `to_buy`. A tire is due if its date is within `days` (0 to 365, and 30 if left out), or if it's on the road and within 0.5 mm of its limit |

Each distance has `miles`, `is_estimate` and `uncounted_seconds`. The last is time on the road before a truck's first reading or after its last, whose miles aren't known and aren't included.

A steer tire is one that's now on axle 1 of a truck. Its wear limit is the higher of `steer_limit_mm` and `wear_limit_mm`, and every other tire's is `wear_limit_mm`. So one that's pulled from the front can finish its life on a trailer. A job only fits a tire that's at least 2.0 mm above the limit that it would have on that wheel, and no tire that would be worn out at the front is suggested as a steer tire's partner.

Each job has a `reason`, the `tires` on its wheel and a `state`. One that's `ready` has the storeroom's tires to `fit`, and `moves` to send to `POST /moves` as `{"moves": …}`. One that's `short` lacks suitable tires. One that's `inspect` needs a look first, since its tires differ in size or one is unmeasured. It's also `inspect` for a few minutes if a fast clock dated the fitting of a tire that has to come off. NOTES.md says how tires are chosen. The list reserves nothing, so ask for it again after any other entry.

## Limits, and what to do about them
- **One server keeps one fleet,** and everyone who's signed in can read all of it. For another fleet, run another server with a database of its own.
- **A forecast has to fit in 1 GiB,** and so do the work list and partners, or they get 507. What fills that is the measurements of the tires that count, and their trailers' couplings since each was first measured. However often trucks are read, only a few readings are loaded for each of those. With hourly readings, 1.5 million couplings and a million measurements took 730 MB and 40 s, so expect the limit at about 2 million couplings. Nearer that, scrap the tires that are out of use, or divide the fleet between servers.
- **A reading that runs backwards is refused,** also after an odometer is replaced or rolls over. From then on, enter that truck's readings with the old total added on.
- **A trailer that's back from a rest goes by all of its 90 days,** rest included, so its tires' dates can be late. Until it has been back for 90 days, go by their `miles_left`, and look at them before they're due.
- **A trailer counts as parked before its first coupling,** so measure its tires when its records begin. Otherwise the wear since an older measurement is all put down to the later miles, and they're shown as worn out too soon.
- **Accounts aren't closed.** When someone leaves, replace their token with `POST /accounts/:id/token`, and give the new one to nobody. After a manager leaves, do that for every account, `admin` included, since they could have taken a token for any, and hand the new ones to those who stay. If they knew `ADMIN_TOKEN`, restart the server with a new one.
- **A mistyped depth is taken for wear once its tire has 2,000 miles between measurements.** Before that it gives no rate. After a longer run a slip can't be told from wear, and skews the rate of that tire and of its size. To correct one, find it with `GET /treads?tire_id`, remove it with `DELETE /treads/:id`, and `POST /treads` the right depth with the same `measured_at`. The next forecast uses it.
- **A tire with no date has no job until it's within 0.5 mm of its limit,** whatever `days` is. It has no date if there's no rate of wear for it, or no pace for its vehicle, as when readings are late or a trailer has been parked for 90 days. Look in `GET /forecast` for `on_the_road` tires whose `due_on` is null, which come after those with dates. Enter any readings and couplings that are missing, and until those tires have dates, measure them often, and before a parked trailer goes out.
- **A truck that isn't read is taken to be still driving,** at its last known pace. So a laid-up truck's tires stay overdue until you enter a reading of its odometer.

## What's sure
No proof can see what a SQL statement does, so each is about the records as they were loaded. The proofs say what's true of an answer, and don't promise that every request gets one.

**Proved of the arithmetic of miles.** Feeding it the right records, and putting its answers together into the mileage and interval reports, are only tested.
- From one odometer reading to another, a truck's intervals add up to exactly the difference, wherever the changes fall. In any other window they add up to the window's miles. None is negative.
- A spare gains no miles. In any other position, a tire is counted with a truck at just those moments when it was on that truck or on a trailer coupled to it, and by that truck's odometer. No moment of a fitting is counted twice.
- Between two readings, the odometer is put within half a mile of where a steady speed would have it.
- A truck's distance is marked as an estimate just when one of its ends falls between two readings that differ. A fitting's is marked just when one of its parts is.
- A truck's uncounted time is just what falls outside its readings, and a fitting has at least as much as any of its parts.
- A truck's distance with no mark and no uncounted time is just how far it went, however it was driven between its readings.

**Proved of the forecast's arithmetic.** The steps around it are only tested: loading the right tires, finding each one's wear, putting that in its size's pool, giving each tire the right rate, miles and limit, and showing the right page. So it's only tested that a sound tire isn't shown as worn out, and that a steer tire's miles left count down to its higher limit.
- Every tire in service is listed, with its latest measurement, in order of status and then of date. No scrapped tire is.
- Wear over fewer than 2,000 miles adds nothing to a size's pool and has no bearing on its own tire's rate, and any other is pooled in full. A tire has its own rate just when it has worn 1 mm in 2,000 miles or more. Otherwise it has its pool's, if a tire there has done that and together they've lost depth.
- The estimated depth is what the tire's rate and miles leave of its last measurement, rounded up to a tenth. Its miles left are the most that it can go without passing the limit. A tire that has only been a spare or in the storeroom keeps its measured depth.
- At a given rate of wear, the steer limit changes no tire's estimated depth, and no miles left or date but a steer tire's. That it changes no rate or mileage is only tested.
- At a given rate, a tire counts as too worn to steer just when it would be worn out on axle 1 of a truck. That includes every tire at or below the steer limit. With no steer limit, it's only those that are worn out already. The work list and the search for partners use this, and no reply shows it.
- No tire's date is before its latest measurement.
- The search for partners finds as many as there are, up to the room in the list.

**Proved of every answer from the forecast and partners handlers,** with the limits that the request read from the workshop's table:
- A suggested partner is another tire of the same size, above its own wear limit both as measured and as estimated, and with an estimated depth within the tolerance. A steer tire's partner is above the steer limit too.
- A tire that's measured or estimated to be at or below the wear limit is shown as worn out, with no miles left and no date. So is one on axle 1 of a truck that's at or below the steer limit. That no other position counts as a steer tire's is only tested.

**Proved of the work list's jobs,** for the forecast and limits that they're planned from:
- Once a `ready` job's tires are changed, its wheel has no worn-out tire, and two tires on it match in size and are within the tolerance. No steer tire is replaced by one that's too worn to steer.
- Only a `ready` job changes tires. Each that it fits is from the storeroom, has the size of the one that it replaces, and is estimated to be at least 2.0 mm above `wear_limit_mm`, and as much above the steer limit if it replaces a steer tire.
- In a job whose reason is `due`, each tire that's fitted is at least 1.0 mm deeper than each due tire on the wheel. It may still be due within `days` itself, or be shallower than a tire that isn't due and comes off with the other.
- No tire is in two jobs, whether on the wheel or to be fitted, so long as the forecast lists it once.
- Every worn-out tire on a vehicle is in a job. So is every tire on the road that's estimated to be within 0.5 mm of its limit.

The rest of the work list is only tested: which positions make a wheel, each job's reason and state, their order, which of the suitable tires is chosen, `to_buy`, turning the jobs into the reply, and that `POST /moves` accepts their moves.

**Checked by the database on every write,** and tested with racing requests: a tire is in one position at a time, a position holds one tire, a trailer is behind one truck, a hitch holds one trailer, a scrapped tire is off its vehicle, and an odometer never runs backwards.

**Only tested,** besides those named above: saving and loading the records and settings, writing the JSON, totals of uncounted time, the miles since and between measurements, paces and dates, that time alone doesn't put off a date or take it away while a vehicle goes unread, that a forecast loads enough readings and not many more, that long-scrapped tires don't slow the forecast, the order of partners and of tires with the same date, that entries don't wait for a rush of reports, and who may write what.

Generated histories, with moves, corrections, deletions and changes of limits, are run through the server and through a plain model that shares no code with it (src/against_model.tests). The two have to agree on each entry's status, and on all five reports apart from fittings' ids. Those histories have five tires and four vehicles, and their times are ten days apart. They have no duals, so src/jobs.tests and src/crowded_workshop.tests also compare the work list with the model in larger workshops, and the second makes the ready jobs' moves in any order.

The model follows the same rules as the server, so src/steady_fleet.tests also compares forecasts with a fleet whose true wear is known, and src/unread_fleet.tests lets time pass with no readings. src/fleet_history.tests compares forecasts with those that the whole history gives, for trucks that are read hourly, seldom or never. The limits above, and REVIEWS.md, name the known cases where a forecast can still be far off.

## A large fleet
With 500 trucks, 15,000 tires in service and five years of daily readings and couplings (slow/large_fleet.sh), a tire's mileage takes about 30 ms. The forecast and a tire's partners take about 4 s and up to about 250 MB, since they're worked out afresh each time. Scrapped tires that still count add their own histories: 7,500 that go back four years make it 8 to 9 s. Older ones aren't loaded. The work list takes as long as the forecast, even with a job for each of 9,000 wheels and 15,000 more tires in the storeroom. If that fleet is read hourly, a forecast takes about four times as long, and 400 MB. This runs that fleet on the test database, with a slower development build, in about ten minutes:

    TRUCKS=500 DAYS=1825 stet test --scripts --only fleet.py --script-env TRUCKS,DAYS --script-limit 1200

150 trucks with no trailers, read hourly for five years, get their forecast in about 0.1 s, however old their tires are (slow/hourly_readings.sh). This runs them, in about two minutes:

    TRUCKS=150 stet test --scripts --only hourly_readings.py --script-env TRUCKS --script-limit 1200
