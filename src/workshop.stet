// The workshop's wear limit, and how far apart two partners' treads may be.
import server/db { Tx }
import server/http { SignedIn, Staff }
import server/row
import server/verbs { Verbs }
import ./access
import ./wear { Limits }

pub fn add_routes(edit router: http.Router<Text>) {
  router.query("GET /workshop", show)
  router.change("PUT /workshop", set_limits)
}

pub fn limits(edit tx: Tx) -> Limits {
  row.required(tx.one<Limits>("select * from {access.workshop()}"))
}

fn show(_: SignedIn<Text>, edit tx: Tx) -> Limits { limits(edit tx) }

fn set_limits(manager: Staff<Text>, edit tx: Tx, new: Limits) -> Limits {
  tx.must_change("""
    update {access.workshop_for(manager)}
    set wear_limit_mm = {new.wear_limit_mm}, tread_tolerance_mm = {new.tread_tolerance_mm}
    """)
  new
}
