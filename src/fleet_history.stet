// Loads the couplings and readings that distances are worked out from. A report about tires calls
// `load` with their stays, and one about a truck alone calls `odometers_around`. No total is
// stored, so a late entry or a correction shows in the next report.
import sql { Row }
import server/db { Tx }
import ./access { VehicleId }
import ./mileage { Couplings, Fleet, Haul, Stay }
import ./odometer { Miles, Odometer, Reading }
import ./period { Period }

// Returns enough of the fleet to find the distances of these stays, and of no others. Its size goes
// by the stays and their trailers' couplings, however often the trucks are read.
pub fn load(edit tx: Tx, stays: [Stay], now: Moment) -> Fleet {
  pieces = pieces_on_the_road(stays)
  var fleet = Fleet { couplings: couplings_for(edit tx, pieces, now) }
  var ends: Moments = Map()
  for piece in pieces {
    for haul in fleet.hauls(piece) {
      ends.get_or_insert(haul.truck, []).extend([haul.period.from, haul.period.until])
    }
  }

  for _, edit moments in ends { moments = in_order(moments) }
  fleet.odometers = odometers_around(edit tx, ends)
  fleet
}

// Cuts the time that these stays cover, apart from spares', wherever one of them begins or ends. A
// trailer's tires share its couplings, so this way each is gone through once for all of them.
fn pieces_on_the_road(stays: [Stay]) -> List<Stay> {
  var pieces = List<Stay>()
  for _, own in stays.filter(stay => not stay.is_spare).group_by(stay => stay.vehicle) {
    cuts = in_order(own.map(stay => stay.period.from) + own.map(stay => stay.period.until))

    // How many more stays begin than end at each cut.
    var changes = List.filled(cuts.size, 0)
    for stay in own {
      changes[cuts.partition_point(cut => cut < stay.period.from)] += 1
      changes[cuts.partition_point(cut => cut < stay.period.until)] -= 1
    }

    var under_way = 0
    for i in 1..cuts.size {
      under_way += changes[i - 1]
      if under_way > 0 {
        pieces.push(Stay { ..own[0], period: Period { from: cuts[i - 1], until: cuts[i] } })
      }
    }
  }

  pieces
}

fn in_order(take moments: List<Moment>) -> List<Moment> {
  moments.sort_by_int(moment => moment.micros())
  moments.dedup()
  moments
}

// ## Couplings

data Coupling is Row {
  truck_id: VehicleId,
  trailer_id: VehicleId,
  coupled_at: Moment,
  uncoupled_at: Moment?,
}

// For each trailer in the stays, its couplings from the last one that began no later than they did.
// That one may have ended long before, but it shows that the trailer isn't new to the records.
fn couplings_for(edit tx: Tx, stays: [Stay], now: Moment) -> Map<VehicleId, Couplings> {
  var starts = Map<VehicleId, Moment>()
  for stay in stays {
    if stay.kind == :truck { continue }
    edit start = starts.get_or_insert(stay.vehicle, stay.period.from)
    start = min(start, stay.period.from)
  }

  if starts.is_empty() { return Map() }
  var rows = tx.all<Coupling>("""
    with start as materialized (
      select vehicle_id, coalesce(
        (select max(coupled_at) from {access.couplings()}
          where trailer_id = wanted.vehicle_id and coupled_at <= wanted.since),
        since) as moment
      from unnest({starts.keys()}::bigint[], {starts.values()}::timestamptz[]) as wanted (vehicle_id, since))
    select truck_id, trailer_id, coupled_at, uncoupled_at from {access.couplings()}
    join start on start.vehicle_id = trailer_id and coupled_at >= start.moment
    """)

  // Postgres would sort a large fleet's on disk, which takes longer than finding them.
  rows.sort_by_int(row => row.coupled_at.micros())
  var couplings = Map<VehicleId, Couplings>()
  for row in rows {
    so_far = period.between(row.coupled_at, row.uncoupled_at else now) else continue
    edit own = couplings.get_or_insert(row.trailer_id, Couplings())
    if not own.add(Haul { truck: row.truck_id, period: so_far }) {
      panic("the database keeps each trailer's couplings apart")
    }
  }

  couplings
}

// ## Readings

// For each of some trucks, at least one moment. They're in order.
pub type Moments = Map<VehicleId, List<Moment>>

// Has the readings on either side of each moment, since no others bear on it. Each truck's are
// fetched in whichever of two ways is quicker.
pub fn odometers_around(edit tx: Tx, wanted: Moments) -> Map<VehicleId, Odometer> {
  var odometers = read_through(edit tx, wanted.filter((_, own) => own.size > lookups_per_run))
  left = wanted.filter((truck, _) => not odometers.has(truck))
  for truck, gauge in look_up(edit tx, left) { odometers[truck] = gauge }
  odometers
}

// Finding where a truck's run of readings begins and ends takes about as long as this many lookups.
const lookups_per_run = 6

// Looking up the readings around one moment takes longer than reading this many in a row.
const readings_per_lookup = 8

// One truck's readings, in order.
data Run is Row { truck_id: VehicleId, times: List<Moment>, miles: List<Miles> }

// Has every reading from before a truck's first moment to after its last. A truck is left out if it
// has so many that lookups would be quicker.
fn read_through(edit tx: Tx, wanted: Moments) -> Map<VehicleId, Odometer> {
  if wanted.is_empty() { return Map() }
  runs = tx.all<Run>("""
    with seldom_read as materialized (
      select truck,
        coalesce((select max(read_at) from {access.readings()}
          where truck_id = wanted.truck and read_at <= wanted.since), since) as since,
        coalesce((select min(read_at) from {access.readings()}
          where truck_id = wanted.truck and read_at > wanted.until), until) as until
      from unnest(
        {wanted.keys()}::bigint[],
        {wanted.map((_, own) => own[0])}::timestamptz[],
        {wanted.map((_, own) => own[own.size - 1])}::timestamptz[],
        {wanted.map((_, own) => own.size * readings_per_lookup)}::bigint[]
      ) as wanted (truck, since, until, most)
      where not exists (
        select from {access.readings()}
        where truck_id = wanted.truck and read_at between wanted.since and wanted.until
        order by read_at offset wanted.most limit 1))
    select truck as truck_id, run.* from seldom_read, lateral (
      select coalesce(array_agg(read_at), array[]::timestamptz[]) as times,
        coalesce(array_agg(miles), array[]::integer[]) as miles
      from (
        select read_at, miles from {access.readings()} where truck_id = seldom_read.truck
          and read_at between seldom_read.since and seldom_read.until order by read_at) in_order) run
    """)

  Map.of(
    runs,
    run => (
      run.truck_id,
      odometer_of(run.times.size, i => Reading { at: run.times[i], miles: run.miles[i] }),
    ),
  )
}

data TruckReading is Row { truck_id: VehicleId, read_at: Moment, miles: Miles }

// Has just the readings on either side of each moment.
fn look_up(edit tx: Tx, wanted: Moments) -> Map<VehicleId, Odometer> {
  if wanted.is_empty() { return Map() }
  var trucks = List<VehicleId>(), times = List<Moment>()
  for truck, own in wanted {
    trucks.grow_by(own.size, truck)
    times.extend(own)
  }

  rows = tx.all<TruckReading>("""
    select distinct near.*
    from unnest({trucks}::bigint[], {times}::timestamptz[]) as wanted (truck, moment), lateral (
      (select truck_id, read_at, miles from {access.readings()}
        where truck_id = wanted.truck and read_at <= wanted.moment order by read_at desc limit 1)
      union all
      (select truck_id, read_at, miles from {access.readings()}
        where truck_id = wanted.truck and read_at > wanted.moment order by read_at limit 1)
    ) near order by truck_id, read_at
    """)

  Map.of(
    rows.chunks_by(row => row.truck_id),
    own => (
      own[0].truck_id,
      odometer_of(own.size, i => Reading { at: own[i].read_at, miles: own[i].miles }),
    ),
  )
}

fn odometer_of(count: Size, reading: fn(Size) -> Reading) -> Odometer {
  var gauge = Odometer()
  for i in 0..count {
    if not gauge.add(reading(i)) { panic("the database keeps each truck's readings in order") }
  }

  gauge
}
