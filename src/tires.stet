// The register of tires.
import error
import json { Json }
import sql { Row }
import server/db { Page, Tx }
import server/http { Created, SignedIn }
import server/owned
import server/row
import server/verbs { Verbs }
import ./access { Mechanic, TireId }

pub fn add_routes(edit router: http.Router<Text>) {
  router.change("POST /tires", add)
  router.read("GET /tires", list)
  router.query("GET /tires/:id", show)
  router.change("PATCH /tires/:id", amend)
}

// What's written on a sidewall: a serial number or a size.
type Marking = Text where is_marking(it), "must be 1 to 60 printable ASCII characters"

fn is_marking(text: Str) -> Bool {
  text.size <= 60 and not text.is_blank() and text.bytes.all(byte => byte is ' '..='~')
}

// People write one size in several ways, and sizes have to compare equal to find partners.
fn standard_spelling(marking: Str) -> Text { marking.replace(" ", "").upper_ascii() }

expect standard_spelling(" 295/75 r22.5") == "295/75R22.5"

pub data Tire is Json, Row { id: TireId, serial: Text, size: Text, is_scrapped: Bool }

pub fn find(edit tx: Tx, id: TireId) -> Tire {
  tx.find<Tire>(access.tires(), id) else fail error.new(404, "There's no tire {id.value}.")
}

// Those that aren't scrapped, and any others that have been measured since a moment, of one size or
// of all. Each half has an index, and the array keeps Postgres from scanning the tires for a join.
pub fn in_service_or_measured(edit tx: Tx, size: Text?, since: Moment) -> List<Tire> {
  var rows = access.tires()
  if size is some(wanted) { rows = rows.where("size = {wanted}") }
  tx.all<Tire>("""
    select * from {rows} where not is_scrapped
    union all
    select * from {rows} where is_scrapped
      and id = any(array(select distinct tire_id from {access.treads()} where measured_at >= {since}))
    """)
}

data NewTire is Json { serial: Marking, size: Marking }

fn add(mechanic: Mechanic, edit tx: Tx, new: NewTire) -> Created<Tire> {
  Created(row.required(tx.execute_one<Tire>("""
    insert into {access.tires_for(mechanic)} (serial, size)
    values ({standard_spelling(new.serial)}, {standard_spelling(new.size)}) returning *
    """)))
}

data Filter is http.Query { serial: Marking?, size: Marking? }

fn list(_: SignedIn<Text>, filter: Filter, paging: owned.Wanted<500>) -> Page<Tire> {
  var rows = access.tires()
  if filter.serial is some(serial) { rows = rows.where("serial = {standard_spelling(serial)}") }
  if filter.size is some(size) { rows = rows.where("size = {standard_spelling(size)}") }
  db.page<Tire>(rows, "id", paging.page())
}

fn show(_: SignedIn<Text>, edit tx: Tx, id: TireId) -> Tire { find(edit tx, id) }

data Changes { serial: Marking?, size: Marking?, is_scrapped: Bool? }
Changes is Json { null_is_none = false }

fn amend(mechanic: Mechanic, edit tx: Tx, id: TireId, changes: Changes) -> Tire {
  before = find(edit tx, id)
  after = Tire {
    id,
    serial: standard_spelling(changes.serial else before.serial),
    size: standard_spelling(changes.size else before.size),
    is_scrapped: changes.is_scrapped else before.is_scrapped,
  }

  tx.save(access.tires_for(mechanic), before, after)
  after
}
