// The forecast and the work list, as a client reads them.
import format { Flat }
import json { Json }
import time

pub type Millimeters = Decimal(1)

pub data ShownPlace is Json { vehicle_id: Int, kind: Text, position: Text, is_spare: Bool }

pub data ShownOutlook is Json {
  tire_id: Int,
  serial: Text,
  size: Text,
  place: ShownPlace?,
  status: Text,
  measured_at: Moment?,
  measured_mm: Millimeters?,
  estimated_mm: Millimeters?,
  miles_left: Int?,
  due_on: time.Date?,
  rate_from: Text?,
}

pub data ShownItem is Json { own: Flat<ShownOutlook>, partners: List<ShownOutlook> }

pub data ShownLimits is Json {
  wear_limit_mm: Millimeters,
  tread_tolerance_mm: Millimeters,
  steer_limit_mm: Millimeters?,
}

pub data ShownForecast is Json { limits: ShownLimits, total: Int, items: List<ShownItem> }

pub data ShownTarget is Json { vehicle_id: Int, position: Text }
pub data ShownMove is Json { tire_id: Int, to: ShownTarget? }

pub data ShownJob is Json {
  vehicle_id: Int,
  vehicle_name: Text,
  reason: Text,
  state: Text,
  tires: List<ShownOutlook>,
  fit: List<ShownOutlook>,
  moves: List<ShownMove>,
}

pub data ShownPurchase is Json { size: Text, count: Int }
pub data ShownWork is Json { total: Int, items: List<ShownJob>, to_buy: List<ShownPurchase> }
