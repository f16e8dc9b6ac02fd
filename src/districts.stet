// The admin adds districts. Each town is in one, and each officer works for one.
import error
import json { Json }
import sql { Row }
import server/db { Page, Tx }
import server/http { Created, SignedIn }
import server/verbs { Verbs }
import ./access { Admin }
import ./replies { Added, Name, Paging }

pub fn add_routes(edit router: http.Router<Text>) {
  router.read("GET /districts", list_districts)
  router.change("POST /districts", add_district)
}

data District is Json, Row { id: Int, name: Text }

fn list_districts(_: SignedIn<Text>, paging: Paging) -> Page<District> {
  db.page<District>(access.districts(), "id", paging.page())
}

data NewDistrict is Json { name: Name }

// If the unique key refuses the name, the reply is a 409.
fn add_district(admin: Admin, edit tx: Tx, new: NewDistrict) -> Created<Added> {
  replies.created(
    edit tx,
    "insert into {access.editable_districts(admin)} (name) values ({new.name}) returning id",
  )
}

// For an id in a request's body.
pub fn check_id(edit tx: Tx, id: Int) {
  _ = error.check_field(
    "district_id",
    tx.find<District>(access.districts(), id),
    "isn't a district",
  )
}
