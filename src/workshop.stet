// The workshop's wear limits, and how far apart two partners' treads may be.
import json { Json }
import server/db { Tx }
import server/http { SignedIn, Staff }
import server/row
import server/verbs { Verbs }
import ./access
import ./wear { Depth, Limits }

pub fn add_routes(edit router: http.Router<Text>) {
  router.query("GET /workshop", show)
  router.change("PUT /workshop", set_limits)
}

pub fn limits(edit tx: Tx) -> Limits {
  row.required(tx.one<Limits>("select * from {access.workshop()}"))
}

fn show(_: SignedIn<Text>, edit tx: Tx) -> Limits { limits(edit tx) }

// A null clears the steer limit, and leaving it out keeps it.
data NewLimits is Json { wear_limit_mm: Depth, tread_tolerance_mm: Depth, steer_limit_mm: Depth?? }

fn set_limits(manager: Staff<Text>, edit tx: Tx, sent: NewLimits) -> Limits {
  new = Limits {
    wear_limit_mm: sent.wear_limit_mm,
    tread_tolerance_mm: sent.tread_tolerance_mm,
    steer_limit_mm: sent.steer_limit_mm else limits(edit tx).steer_limit_mm,
  }

  tx.must_change("""
    update {access.workshop_for(manager)}
    set wear_limit_mm = {new.wear_limit_mm}, tread_tolerance_mm = {new.tread_tolerance_mm},
      steer_limit_mm = {new.steer_limit_mm}
    """)
  new
}
