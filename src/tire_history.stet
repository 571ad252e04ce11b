// Loads what's recorded about tires: where each has been, and what it measured.
import sql { Row }
import server/db { Tx }
import ./access { FittingId, TireId, VehicleId }
import ./mileage { Stay }
import ./outlook { Life, Place }
import ./period
import ./tires { Tire }
import ./vehicles { Kind }
import ./wear { Depth, Measurement }

pub data Fitting is Row {
  id: FittingId,
  tire_id: TireId,
  vehicle_id: VehicleId,
  kind: Kind,
  position: Text,
  is_spare: Bool,
  fitted_at: Moment,
  removed_at: Moment?,
}

// Returns none if the fitting has only just begun.
pub fn Fitting.stay(self, now: Moment) -> Stay? {
  so_far = try period.between(@fitted_at, @removed_at else now)
  Stay { vehicle: @vehicle_id, kind: @kind, is_spare: @is_spare, period: so_far }
}

// Oldest first.
pub fn fittings_of(edit tx: Tx, tire_ids: [TireId]) -> List<Fitting> {
  tx.all<Fitting>("""
    select fitting.*, kind, is_spare from {access.fittings()}
    join {access.vehicles()} on vehicle.id = fitting.vehicle_id
    join {access.positions()} on position.vehicle_id = vehicle.id and position.name = fitting.position
    where tire_id = any({tire_ids}) order by fitted_at
    """)
}

data MeasurementRow is Row { tire_id: TireId, measured_at: Moment, depth_mm: Depth }

pub fn lives_of(edit tx: Tx, wanted: [Tire], now: Moment) -> List<Life> {
  var lives = Map.of(wanted, tire => (tire.id, Life { tire }))
  ids = lives.keys()
  for fitting in fittings_of(edit tx, ids) {
    edit life = lives.get(fitting.tire_id) else panic("only these tires were asked for")
    if fitting.stay(now) is some(stay) { life.stays.push(stay) }
    if (fitting.removed_at else fitting.fitted_at) >= now { life.has_future_move = true }
    if fitting.removed_at is none {
      Fitting { vehicle_id, kind, position, is_spare, .. } = fitting
      life.place = Place { vehicle_id, kind, position, is_spare }
      life.fitted_at = fitting.fitted_at
    }
  }

  treads = tx.all<MeasurementRow>("""
    select tire_id, measured_at, depth_mm from {access.treads()} where tire_id = any({ids})
    order by tire_id, measured_at
    """)

  for tread in treads {
    edit life = lives.get(tread.tire_id) else panic("only these tires were asked for")
    life.measurements.push(Measurement { at: tread.measured_at, depth: tread.depth_mm })
  }

  lives.values()
}
