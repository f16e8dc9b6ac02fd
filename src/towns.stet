// Hydrologists place towns on the river, and set the level that each is warned about.
import error
import format
import json { Json }
import sql { Row }
import server/db { Page, Tx }
import server/http { Created, MaybeStaff }
import server/verbs { Verbs }
import ./access { Hydrologist }
import ./districts
import ./replies { Added, Name, Paging }
import ./routing { Volume }

pub fn add_routes(edit router: http.Router<Text>) {
  router.read("GET /towns", list_towns)
  router.read("GET /towns/:id", show_town)
  router.change("POST /towns", add_town)
  router.change("PATCH /towns/:id", change_town)
  router.change("DELETE /towns/:id", remove_town)
}

// A town is at the foot of its catchment, below any reservoir there.
pub data Settings is Json, Row {
  name: Name,
  district_id: Int,
  catchment_id: Int,
  level_m3_per_hour: Volume,
}

pub data Town is Row { id: Int, settings: Settings }

pub data ShownTown is Json { id: Int, settings: format.Flat<Settings> }

pub fn Town.shown(self) -> ShownTown {
  ShownTown { id: @id, settings: format.Flat { value: @settings } }
}

fn list_towns(user: MaybeStaff<Text>, paging: Paging) -> Page<ShownTown> {
  page = db.page<Town>(access.visible_towns(user), "id", paging.page())
  Page { items: page.items.map(town => town.shown()), next: page.next }
}

fn show_town(user: MaybeStaff<Text>, id: Int) -> ShownTown {
  error.found(db.find<Town>(access.visible_towns(user), id)).shown()
}

fn add_town(by: Hydrologist, edit tx: Tx, new: Settings) -> Created<Added> {
  check_ids(edit tx, new)
  replies.created(edit tx, """
    insert into {access.editable_towns(by)} (name, district_id, catchment_id, level_m3_per_hour)
    values ({new.name}, {new.district_id}, {new.catchment_id}, {new.level_m3_per_hour})
    returning id
    """)
}

fn change_town(by: Hydrologist, edit tx: Tx, id: Int, patch: http.Patch<Settings>) {
  before = error.found(tx.find<Town>(access.editable_towns(by), id))
  settings = patch.applied_to(before.settings)
  check_ids(edit tx, settings)
  tx.save(access.editable_towns(by), before, Town { id, settings })
}

fn remove_town(by: Hydrologist, edit tx: Tx, id: Int) {
  tx.must_change("delete from {access.editable_towns(by)} where id = {id}")
}

fn check_ids(edit tx: Tx, settings: Settings) {
  districts.check_id(edit tx, settings.district_id)
  found = tx.one<Int>("select id from {access.catchments()} where id = {settings.catchment_id}")
  _ = error.check_field("catchment_id", found, "isn't a catchment")
}
