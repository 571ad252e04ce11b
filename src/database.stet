// The tables. `stet test` checks every statement in the program against them.
import server/db
import server/db_rules
import server/idempotency_sql

pub type Migrations {}

// At startup the server runs any of these that it hasn't run before. To change a table, add a step
// at the end, and never edit one that has run. For a rule that spans rows, such as a total, add a
// step from server/db_rules (`stet doc SQL-RULES.checked`).
pub Migrations is db.Schema {
  steps = [
    // Another app has another id, so neither starts on the other's database. Only change it if you
    // copy this project to begin a new app.
    db.app_id("83d7c9faf14a2306"),
    idempotency_sql.create_table,
    db.step(
      "create_account",
      """
        create table account (
          id bigserial primary key,
          name text not null,
          role text not null,
          token_hash bytea unique);
        insert into account (name, role) values ('admin', 'manager')
        """,
    ),
    db.step(
      "create_tire",
      """
        create table tire (
          id bigserial primary key,
          serial text not null unique,
          size text not null,
          is_scrapped boolean not null default false)
        """,
    ),
    db.step(
      "create_vehicle",
      """
        create table vehicle (
          id bigserial primary key,
          name text not null unique,
          kind text not null check (kind in ('truck', 'trailer')));
        create table position (
          vehicle_id bigint not null references vehicle on delete cascade,
          name text not null,
          is_spare boolean not null,
          primary key (vehicle_id, name))
        """,
    ),
    db.step("add_btree_gist", "create extension if not exists btree_gist"),
    db.step(
      "create_fitting",
      """
        create table fitting (
          id bigserial primary key,
          tire_id bigint not null references tire,
          vehicle_id bigint not null,
          position text not null,
          fitted_at timestamptz not null,
          removed_at timestamptz check (fitted_at < removed_at),
          constraint vehicle_has_fittings foreign key (vehicle_id, position) references position,
          constraint tire_in_one_position exclude using gist
            (tire_id with =, tstzrange(fitted_at, removed_at) with &&),
          constraint position_holds_one_tire exclude using gist
            (vehicle_id with =, position with =, tstzrange(fitted_at, removed_at) with &&));
        create index fitting_by_tire on fitting (tire_id, fitted_at);
        create index fitting_by_vehicle on fitting (vehicle_id, position, fitted_at)
        """,
    ),
    db_rules.always(
      "scrapped_tire_is_off",
      "tire",
      "not is_scrapped or not exists (select 1 from fitting where tire_id = tire.id and removed_at is null)",
      message: "A tire can't be both scrapped and on a vehicle.",
    ),
    db.step(
      "create_coupling",
      """
        create table coupling (
          id bigserial primary key,
          truck_id bigint not null references vehicle,
          trailer_id bigint not null references vehicle,
          hitch integer not null,
          coupled_at timestamptz not null,
          uncoupled_at timestamptz check (coupled_at < uncoupled_at),
          constraint trailer_behind_one_truck exclude using gist
            (trailer_id with =, tstzrange(coupled_at, uncoupled_at) with &&),
          constraint hitch_holds_one_trailer exclude using gist
            (truck_id with =, hitch with =, tstzrange(coupled_at, uncoupled_at) with &&));
        create index coupling_by_truck on coupling (truck_id, coupled_at);
        create index coupling_by_trailer on coupling (trailer_id, coupled_at)
        """,
    ),
    db.step(
      "create_reading",
      """
        create table reading (
          id bigserial primary key,
          truck_id bigint not null references vehicle,
          read_at timestamptz not null,
          miles integer not null check (miles between 0 and 9999999),
          constraint one_reading_at_a_time unique (truck_id, read_at))
        """,
    ),
    db_rules.on_insert(
      "odometer_runs_forward",
      "reading",
      """
        new.miles >= coalesce((select miles from reading where truck_id = new.truck_id
            and read_at < new.read_at order by read_at desc limit 1), new.miles)
        and new.miles <= coalesce((select miles from reading where truck_id = new.truck_id
            and read_at > new.read_at order by read_at limit 1), new.miles)
        """,
      message: "With that reading, the odometer would run backwards.",
    ),
    db_rules.on_update("reading_is_final", "reading", "false"),
    db.step(
      "create_tread",
      """
        create table tread (
          id bigserial primary key,
          tire_id bigint not null references tire,
          measured_at timestamptz not null,
          depth_mm numeric(4, 1) not null check (depth_mm between 0 and 100),
          constraint one_depth_at_a_time unique (tire_id, measured_at))
        """,
    ),
    db.step(
      "create_workshop",
      """
        create table workshop (
          is_only_row boolean primary key default true check (is_only_row),
          wear_limit_mm numeric(4, 1) not null check (wear_limit_mm between 0 and 100),
          tread_tolerance_mm numeric(4, 1) not null check (tread_tolerance_mm between 0 and 100));
        insert into workshop (wear_limit_mm, tread_tolerance_mm) values (3.0, 1.5)
        """,
    ),
    db.step(
      "index_tires_for_forecasts",
      """
        create index tire_in_service on tire (size) where not is_scrapped;
        create index tread_by_time on tread (measured_at, tire_id)
        """,
    ),
    db.step(
      "add_steer_limit",
      """
        alter table workshop
          add column steer_limit_mm numeric(4, 1) check (steer_limit_mm between 0 and 100)
        """,
    ),
  ]
}
