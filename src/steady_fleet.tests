// Forecasts for a fleet whose true wear is known: every truck drives 500 miles a day, and that
// takes a tenth of a millimeter off each tire. Unlike the model, this knows none of the forecast's
// rules, so it can show that a rule is wrong.
import ./access { TireId, VehicleId }
import ./calendar { day }
import ./mileage { Couplings, Fleet, Haul, Stay }
import ./odometer { Odometer, Reading }
import ./outlook { Life, Outlook, Place }
import ./period { Period }
import ./tires { Tire }
import ./wear { Depth, Limits, Measurement, Millimeters }

const miles_a_day = 500
const own_truck = VehicleId(1)
const hired_truck = VehicleId(2)  // Nobody reads its odometer.
const trailer = VehicleId(3)

type Doing = behind_own_truck | behind_hired_truck | parked | spare | stored

fn wear_limit(depth: Depth) -> Limits {
  Limits { wear_limit_mm: depth, tread_tolerance_mm: 1.5, steer_limit_mm: none }
}

// One trailer and one tire, which is at the wear limit when it has no tread left.
data World {
  today: Int = 0,
  days_of_tread: Int,
  couplings: Couplings = Couplings(),
  stays: List<Stay> = [],
  measurements: List<Measurement> = [],
}

fn World.measure(edit self) {
  @measurements.push(Measurement { at: day(@today), depth: Millimeters.units(@days_of_tread) })
}

fn World.spend(edit self, days: Int, doing: Doing) {
  during = Period { from: day(@today), until: day(@today + days) }
  @today += days
  if doing is :behind_own_truck | :behind_hired_truck { @days_of_tread -= days }
  if doing != :stored {
    @stays.push(Stay {
      vehicle: trailer,
      kind: :trailer,
      is_spare: doing == :spare,
      period: during,
    })
  }

  if doing != :parked {
    truck = if doing == :behind_hired_truck { hired_truck } else { own_truck }
    expect @couplings.add(Haul { truck, period: during })
  }
}

fn World.fleet(self, last_read: Int) -> Fleet {
  var gauge = Odometer()
  for n in [0, last_read] {
    expect gauge.add(Reading { at: day(n), miles: n * miles_a_day })
  }

  Fleet {
    couplings: Map.of_pairs([(trailer, @couplings)]),
    odometers: Map.of_pairs([(own_truck, gauge)]),
  }
}

fn World.life(self, id: Int) -> Life {
  Life {
    tire: Tire { id: TireId(id), serial: "{id}", size: "11R22.5", is_scrapped: false },
    place: Place { vehicle_id: trailer, kind: :trailer, position: "1L", is_spare: false },
    stays: @stays,
    measurements: @measurements,
  }
}

fn World.forecast(self, last_read: Int) -> Outlook {
  outlook.predict([@life(1)], @fleet(last_read), wear_limit(0), day(@today))[0]
}

type Days = Int where 1 <= it <= 80
data Spell { doing: Doing, days: Days, is_measured_after: Bool }
type Spells = List<Spell> where it.size <= 10

// The tire is measured on the day that the records begin. README.md warns of one that isn't.
test "whatever goes unread, the miles left are unknown or at most a tenth short of the truth" (
  days_before_the_records: Days?,
  spells: Spells,
) {
  var world = World { days_of_tread: 1000 }
  if days_before_the_records is some(days) {
    world.measure()
    world.today += days
    world.days_of_tread -= days
  }

  for i, spell in spells {
    if i == 0 or spells[i - 1].is_measured_after { world.measure() }
    world.spend(spell.days, spell.doing)
  }

  world.measure()
  truth = world.days_of_tread * miles_a_day
  told = world.forecast(last_read: world.today + 1).tread?.miles_left
  if told is some(miles) { expect truth * 9 / 10 <= miles <= truth }

  // If all of its recorded miles were read, they're known exactly once it has worn a millimeter.
  doings = spells.map(spell => spell.doing)
  if doings.has(:behind_own_truck) and not doings.has(:behind_hired_truck) {
    days_on_road = spells.filter(spell => spell.doing == :behind_own_truck).sum(spell => spell.days)
    expect told == if days_on_road >= 10 { some(truth) } else { none }
  }
}

type Usual = Doing where it is :behind_own_truck | :behind_hired_truck | :parked
type DaysOfTread = Int where 1 <= it <= 200
type DaysUnread = Int where 1 <= it <= 400

// The trailer does the same every ten days, and did through all 90 that its pace comes from.
test "however far behind the readings are, a date is within ten days of the truth" (
  other_days: [Usual; 9],
  days_unread: DaysUnread,
  days_of_tread: DaysOfTread,
) {
  var world = World { days_of_tread: days_of_tread + 10 }
  world.measure()
  world.spend(10, :behind_own_truck)
  world.measure()

  var routine: List<Doing> = [:behind_own_truck]
  for doing in other_days { routine.push(doing) }
  var future = copy world
  while future.days_of_tread > 0 { future.spend(1, routine[future.today % 10]) }
  truth = day(future.today)

  days_of_routine = max(120, days_unread + 100)
  for n in 0..days_of_routine { world.spend(1, routine[n % 10]) }
  told = world.forecast(last_read: world.today - days_unread)
  if told.status() == :worn_out {
    expect truth <= day(world.today)
  } else {
    expect told.due is some(due) and truth - 240h <= due <= truth + 240h
  }
}

type Tenths = Int where 0 <= it <= 8
type GaugeErrors = List<(Tenths, Tenths)> where it.size <= 10

// Each tire is measured on its first day and its second, by gauges that read a little low.
test "however many tires are measured, gauges' small errors aren't multiplied by the miles since" (
  errors: GaugeErrors,
  days_since: Days,
) {
  var world = World { days_of_tread: 140 }
  world.measure()
  world.spend(1, :behind_own_truck)
  world.measure()
  world.spend(days_since, :behind_own_truck)

  var lives = List.filled_by(errors.size, id => world.life(id))
  for i, (first, second) in errors {
    lives[i].measurements[0].depth -= Millimeters.units(first)
    lives[i].measurements[1].depth -= Millimeters.units(second)
  }

  for told in outlook.predict(
    lives,
    world.fleet(last_read: world.today),
    wear_limit(0),
    day(world.today),
  ) {
    expect told.tread is some(tread) and tread.estimated.units > world.days_of_tread - 10
  }
}

type Slips = List<[Depth; 4]> where it.size <= 5

// Each of these tires is measured daily for its first 1,500 miles, and given any depths at all.
test "whatever is entered after a short run, every forecast is as if those tires were measured once" (
  slips: Slips,
  days_since: Days,
  has_true_wear: Bool,
) {
  var world = World { days_of_tread: 140 }
  world.measure()
  world.spend(3 + days_since, :behind_own_truck)
  if has_true_wear { world.measure() }

  var lives = List.filled_by(slips.size + 1, id => world.life(id))
  var measured_once = copy lives
  for i, depths in slips {
    lives[i].measurements = List.filled_by(4, n => Measurement { at: day(n), depth: depths[n] })
    measured_once[i].measurements = copy lives[i].measurements[3..]
  }

  (fleet, now) = (world.fleet(last_read: world.today), day(world.today))
  limits = wear_limit(3)
  expect outlook.predict(lives, fleet, limits, now)
    == outlook.predict(measured_once, fleet, limits, now)
}
