#!/usr/bin/env python3
"""Runs the built server on a generated fleet, checks its reports and times them.

TRUCKS and DAYS set the fleet's size.
"""
import os, timeit
from concurrent.futures import ThreadPoolExecutor

from server import call, run_sql, running_server, timed

TRUCKS, DAYS = int(os.environ.get("TRUCKS", 20)), int(os.environ.get("DAYS", 400))

# Each truck drives 400 miles a day and is read at midnight. It takes another of twice as many
# trailers each noon. Each of a vehicle's ten positions gets a new tire every 730 days, which is
# measured every 30. Half of the last set to be scrapped were measured again within the year, so
# they count toward the rate.
#
# Each day's readings are a transaction of their own. The odometer's rule keeps a note of every new
# row until the commit, and the notes for a large fleet's whole history pass temp_file_limit.
HISTORY = f"""
select date_trunc('day', now()) - interval '{DAYS} days' as start \\gset
insert into vehicle (name, kind)
  select 'V' || n, case when n <= {TRUCKS} then 'truck' else 'trailer' end
  from generate_series(1, 3 * {TRUCKS}) n;
insert into position select id, wheel, false
  from vehicle, unnest('{{1L,1R,2LO,2LI,2RI,2RO,3LO,3LI,3RI,3RO}}'::text[]) wheel;
select format(
    'insert into reading (truck_id, read_at, miles) select generate_series(1, {TRUCKS}), %L, %s',
    :'start'::timestamptz + day * interval '24h', day * 400)
  from generate_series(0, {DAYS}) day \\gexec
insert into coupling (truck_id, trailer_id, hitch, coupled_at, uncoupled_at)
  select truck, {TRUCKS} + 1 + (truck + day * 7) % (2 * {TRUCKS}), 1, noon, noon + interval '24h'
  from generate_series(0, {DAYS} - 2) day, generate_series(1, {TRUCKS}) truck,
    lateral (select :'start'::timestamptz + (day * 24 + 12) * interval '1h' as noon) times;
create temporary table plan as
  select row_number() over (order by day desc, vehicle_id, name) as tire_id, vehicle_id, name,
    :'start'::timestamptz + greatest(day - 730, 0) * interval '24h' as fitted_at,
    case when day < {DAYS} then :'start'::timestamptz + day * interval '24h' end as removed_at
  from position, generate_series({DAYS}, 1, -730) day;
insert into tire (id, serial, size, is_scrapped)
  select tire_id, 'S' || tire_id, '11R22.5', removed_at is not null from plan;
insert into fitting (tire_id, vehicle_id, position, fitted_at, removed_at) select * from plan;
select setval('tire_id_seq', max(id)) from tire;
insert into tread (tire_id, measured_at, depth_mm)
  select tire_id, fitted_at + month * interval '720h', 18 - month * (0.3 + tire_id % 30 * 0.01)
  from fitting, generate_series(0, 24) month
  where fitted_at + month * interval '720h' < coalesce(removed_at, now());
insert into tread (tire_id, measured_at, depth_mm)
  select tire_id, now() - interval '300 days', 3 from fitting
  where tire_id % 2 = 0 and removed_at = (select max(removed_at) from fitting);
analyze vehicle, position, tire, fitting, coupling, reading, tread;
"""

# Each of these wore out in an hour on the first truck, before the rest of the history.
SCRAPPED_LONG_AGO = f"""
insert into tire (serial, size, is_scrapped) select 'OLD' || n, '11R22.5', true from generate_series(1, 20000) n;
insert into fitting (tire_id, vehicle_id, position, fitted_at, removed_at)
  select id, 1, '1L', began, began + interval '1h' from tire,
    lateral (select now() - interval '{DAYS + 366} days' - id * interval '1h' as began) times
  where serial like 'OLD%';
insert into tread (tire_id, measured_at, depth_mm)
  select tire_id, fitted_at + n * interval '6m', 18 - 1.5 * n
  from fitting join tire on tire.id = tire_id, generate_series(0, 10) n where serial like 'OLD%';
analyze tire, fitting, tread;
"""

# As many tires as are on the road, from 15 to 25 mm deep.
FULL_STOREROOM = f"""
insert into tire (serial, size) select 'STORED' || n, '11R22.5' from generate_series(1, 30 * {TRUCKS}) n;
insert into tread (tire_id, measured_at, depth_mm)
  select id, now() - interval '1 day', 15 + id % 101 * 0.1 from tire where serial like 'STORED%';
analyze tire, tread;
"""

EMPTY_STOREROOM = """
delete from tread where tire_id in (select id from tire where serial like 'STORED%');
delete from tire where serial like 'STORED%';
analyze tire, tread;
"""


def check_reports():
    truck = timed("/vehicles/1/intervals")
    assert sum(each["miles"] for each in truck["intervals"]) == truck["miles"] == 400 * DAYS
    assert timed("/tires/1/mileage")["miles"] == 400 * min(DAYS, 730)

    legs = timed(f"/tires/{30 * TRUCKS}/mileage")["fittings"][0]["legs"]
    assert legs and all(leg["miles"] == 400 and leg["is_estimate"] for leg in legs[1:])

    forecast = timed("/forecast?limit=500")
    assert forecast["total"] == 30 * TRUCKS
    dates = [each["due_on"] for each in forecast["items"] if each["status"] == "on_the_road"]
    assert dates == sorted(dates)

    tire = timed("/tires/1/partners?limit=500")
    assert tire["partners"]
    assert all(abs(each["estimated_mm"] - tire["estimated_mm"]) < 1.51 for each in tire["partners"])

    timed("/readings", {"truck_id": 1, "miles": 400 * DAYS + 1})
    with ThreadPoolExecutor(4) as pool:
        assert all(r["total"] == 30 * TRUCKS for r in pool.map(timed, ["/forecast"] * 4))


def best_time(path):
    return min(timeit.repeat(lambda: call(path), number=1, repeat=3))


# With a wear limit of 13 mm, each of a vehicle's six wheels is worn out or due within the year.
def check_work_list():
    path, limits = "/work?days=365&limit=500", call("/workshop")
    call("/workshop", {**limits, "wear_limit_mm": 13}, "PUT")
    work = timed(path)
    assert work["total"] == 18 * TRUCKS
    assert work["to_buy"] == [{"size": "11R22.5", "count": 30 * TRUCKS}]

    run_sql(FULL_STOREROOM)
    work = timed(path)
    assert work["total"] == 18 * TRUCKS and work["to_buy"] == []
    assert all(job["state"] == "ready" for job in work["items"])
    took, usual = best_time(path), best_time("/forecast")
    print(f"{took:6.2f} s  /work with a full storeroom, against {usual:.2f} s for /forecast", flush=True)
    assert took < 2 * usual + 0.25

    # No stored tire is deep enough for a steer wheel, and finding that out mustn't mean trying them all.
    call("/workshop", {**limits, "wear_limit_mm": 13, "steer_limit_mm": 100}, "PUT")
    work = call(path)
    assert work["total"] == 18 * TRUCKS
    assert work["to_buy"] == [{"size": "11R22.5", "count": 2 * TRUCKS}]
    took = best_time(path)
    print(f"{took:6.2f} s  /work with no tire deep enough to steer", flush=True)
    assert took < 2 * usual + 0.25

    run_sql(EMPTY_STOREROOM)
    call("/workshop", limits, "PUT")


def check_speed_after(change, script, usual):
    run_sql(script)
    took = best_time("/forecast")
    print(f"{took:6.2f} s  /forecast {change}, against {usual:.2f} s", flush=True)
    assert took < 2 * usual + 0.25


def check_neglected_fleet():
    usual = best_time("/forecast")
    check_speed_after("with 20,000 more old tires", SCRAPPED_LONG_AGO, usual)
    check_speed_after("unread for 120 days", "delete from reading where read_at > now() - interval '120 days'", usual)
    last = call(f"/forecast?offset={30 * TRUCKS - 1}")["items"][0]
    assert last["status"] == "on_the_road" and last["due_on"]
    check_speed_after("with no readings", "delete from reading", usual)


def check_largest_vehicle():
    rig = timed("/vehicles", {"name": "Rig", "kind": "trailer", "axles": ["dual"] * 50, "spares": 50})
    names = [each["name"] for each in call(f"/vehicles/{rig['id']}")["positions"]]
    ids = [call("/tires", {"serial": "RIG" + name, "size": "X"})["id"] for name in names]
    for order in (names, names[::-1]):
        moves = [
            {"tire_id": id, "to": {"vehicle_id": rig["id"], "position": name}}
            for id, name in zip(ids, order)
        ]
        assert len(timed("/moves", {"moves": moves})["begun"]) == 250

    for id in ids:
        call("/treads", {"tire_id": id, "depth_mm": 2})
        new = call("/tires", {"serial": f"NEW{id}", "size": "X"})
        call("/treads", {"tire_id": new["id"], "depth_mm": 15})
    path = f"/work?vehicle_id={rig['id']}&limit=500"
    jobs = timed(path)["items"]
    assert len(jobs) == 150 and all(job["state"] == "ready" for job in jobs)
    for job in reversed(jobs):
        call("/moves", {"moves": job["moves"]})
    assert call(path)["total"] == 0


with running_server():
    run_sql(HISTORY)
    check_reports()
    check_work_list()
    check_neglected_fleet()
    check_largest_vehicle()
