// Hydrologists enter the river network, and everyone who's signed in may read it.
import error
import format
import json { Json }
import server/db { Page, Tx }
import server/http { Created, SignedIn }
import server/verbs { Verbs }
import ./access { Hydrologist }
import ./network { Catchment, Flaw, Network, Settings }
import ./replies { Added, Paging }

pub fn add_routes(edit router: http.Router<Text>) {
  router.read("GET /catchments", list_catchments)
  router.read("GET /catchments/:id", show_catchment)
  router.change("POST /catchments", add_catchment)
  router.change("PATCH /catchments/:id", change_catchment)
  router.change("DELETE /catchments/:id", remove_catchment)
}

pub fn must_exist(edit tx: Tx, id: Int) {
  _ = error.found(tx.one<Int>("select id from {access.catchments()} where id = {id}"))
}

data Shown is Json { id: Int, settings: format.Flat<Settings> }

fn shown(catchment: Catchment) -> Shown {
  Shown { id: catchment.id, settings: format.Flat { value: catchment.settings } }
}

fn list_catchments(_: SignedIn<Text>, paging: Paging) -> Page<Shown> {
  page = db.page<Catchment>(access.catchments(), "id", paging.page())
  Page { items: page.items.map(shown), next: page.next }
}

fn show_catchment(_: SignedIn<Text>, id: Int) -> Shown {
  shown(error.found(db.find<Catchment>(access.catchments(), id)))
}

fn add_catchment(by: Hydrologist, edit tx: Tx, new: Settings) -> Created<Added> {
  claim if succeeds {
    after replies.created(_, _) returned _ { check_river returned _ }
  }

  added = replies.created(edit tx, """
    insert into {access.editable_catchments(by)}
      (name, area_km2, runoff_share, downstream_id, travel_hours, surge_above_m3_per_hour)
    values
      ({new.name}, {new.area_km2}, {new.runoff_share}, {new.downstream_id}, {new.travel_hours},
        {new.surge_above_m3_per_hour})
    returning id
    """)
  check_river(edit tx)
  added
}

fn change_catchment(by: Hydrologist, edit tx: Tx, id: Int, patch: http.Patch<Settings>) {
  claim if succeeds {
    after Tx.save returned _ { check_river returned _ }
  }

  before = error.found(tx.find<Catchment>(access.catchments(), id))
  after = Catchment { id, settings: patch.applied_to(before.settings) }
  tx.save(access.editable_catchments(by), before, after)
  check_river(edit tx)
}

// A foreign key refuses this while it has a town, or another catchment flows into it.
fn remove_catchment(by: Hydrologist, edit tx: Tx, id: Int) {
  tx.must_change("delete from {access.editable_catchments(by)} where id = {id}")
}

// A failure here rolls the change back. Transactions are serializable, so two changes that are each
// sound can't both be saved if they make a circle together.
fn check_river(edit tx: Tx) {
  claim if succeeds { Network.of returned _ }

  entered = tx.all<Catchment>("select * from {access.catchments()}")
  _ = Network.of(entered) catch flaw { fail refusal(flaw) }
}

fn refusal(flaw: Flaw) -> error.Error {
  match flaw {
    :unknown_downstream =>
      error.bad_request("downstream_id isn't a catchment", code: "unknown_downstream")
    :circle => error.conflict("the river would flow in a circle", code: "circle")
    :journey_too_long => error.conflict(
      "water would take over 336 hours to leave the network",
      code: "journey_too_long",
    )
    :too_many_catchments =>
      error.conflict("there are 2,000 catchments already", code: "too_many_catchments")
  }
}
