// How tread wears with mileage.
import json { Json }
import sql { Row }

pub type Millimeters = Decimal(1)
pub type Depth = Millimeters where 0 <= it <= 100

pub data Limits is Json, Row { wear_limit_mm: Depth, tread_tolerance_mm: Depth }
