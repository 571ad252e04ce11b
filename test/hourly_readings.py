#!/usr/bin/env python3
"""Runs the built server on trucks that have been read hourly for five years, and have old tires.

TRUCKS sets the fleet's size.
"""
import os

from server import call, run_sql, running_server, timed

TRUCKS = int(os.environ.get("TRUCKS", 3))

# Each truck gains 10 miles an hour. The odometer's rule is off while its readings are loaded, since
# checking millions of them would take far longer than the rest of this script.
HISTORY = f"""
insert into vehicle (name, kind) select 'V' || n, 'truck' from generate_series(1, {TRUCKS}) n;
insert into position select id, wheel, wheel = 'S1'
  from vehicle, unnest('{{1L,1R,2LO,2LI,2RI,2RO,S1}}'::text[]) wheel;
alter table reading disable trigger user;
insert into reading (truck_id, read_at, miles)
  select truck, now() - (1825 * 24 - hour) * interval '1h', hour * 10
  from generate_series(0, 1825 * 24) hour, generate_series(1, {TRUCKS}) truck;
alter table reading enable trigger user;
analyze vehicle, position, reading;
"""


def add_tires(position, trucks, depths):
    """Gives some trucks a tire each, fitted when it was first measured. `depths` is by days ago."""
    ago = "(select max(read_at) from reading where truck_id = 1) - interval '24h' *"
    measured = ", ".join(f"({days}, {depth})" for days, depth in depths.items())
    run_sql(f"""
    insert into tire (serial, size) select '{position}-' || n, '11R22.5' from generate_series(1, {trucks}) n;
    insert into fitting (tire_id, vehicle_id, position, fitted_at)
      select id, split_part(serial, '-', 2)::int, '{position}', {ago} {max(depths)}
      from tire where serial like '{position}-%';
    insert into tread (tire_id, measured_at, depth_mm)
      select id, {ago} days, depth from tire, (values {measured}) measured (days, depth)
      where serial like '{position}-%';
    """)


def check_reports(worn_out):
    tires = timed("/forecast?limit=500")["items"]
    at = lambda position: [each for each in tires if each["place"]["position"] == position]
    figures = lambda each: (each["status"], each["estimated_mm"], each["miles_left"])
    assert [figures(each) for each in at("1L")] == [("on_the_road", 8.2, 46_400)] * TRUCKS
    assert [figures(each)[:2] for each in at("S1")] == [("at_rest", 18.0)]
    assert [each["status"] for each in at("1R")] == ["worn_out"] * worn_out

    assert timed("/work")["total"] == worn_out
    assert figures(timed("/tires/1/partners")) == ("on_the_road", 8.2, 46_400)
    assert call("/vehicles/1/intervals")["miles"] == 1825 * 240


with running_server():
    run_sql(HISTORY)
    add_tires("1L", TRUCKS, {365: 18.0, 30: 9.0})
    add_tires("S1", 1, {1825: 18.0})
    check_reports(worn_out=0)
    add_tires("1R", TRUCKS, {1825: 18.0})
    check_reports(worn_out=TRUCKS)
