// The register of tires.
import error
import json { Json }
import sql { Row }
import server/db { Tx }
import server/http { Created }
import server/verbs { Verbs }
import ./access { Mechanic, TireId }

pub fn add_routes(edit router: http.Router<Text>) { router.change("POST /tires", add) }

// What's written on a sidewall: a serial number or a size.
type Marking = Text where is_marking(it), "must be 1 to 60 printable ASCII characters"

fn is_marking(text: Str) -> Bool {
  text.size <= 60 and not text.is_blank() and text.bytes.all(byte => byte is ' '..='~')
}

// People write one size in several ways, and sizes have to compare equal to find partners.
fn standard_spelling(marking: Str) -> Text { marking.replace(" ", "").upper_ascii() }

expect standard_spelling(" 295/75 r22.5") == "295/75R22.5"

pub data Tire is Json, Row { id: TireId, serial: Text, size: Text, is_scrapped: Bool }

data NewTire is Json { serial: Marking, size: Marking }

fn add(mechanic: Mechanic, edit tx: Tx, new: NewTire) -> Created<Tire> {
  Created(
    tx.execute_one<Tire>("""
      insert into {access.tires_for(mechanic)} (serial, size)
      values ({standard_spelling(new.serial)}, {standard_spelling(new.size)})
      on conflict (serial) do nothing returning *
      """)
      else fail error.conflict("Another tire has that serial.", code: "serial_taken")
  )
}
