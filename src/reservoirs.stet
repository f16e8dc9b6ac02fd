// Hydrologists say how much free space a catchment's reservoir had as an hour began.
import json { Json }
import sql { Row }
import server/db { Page, Tx }
import server/http { SignedIn }
import server/verbs { Verbs }
import ./access { Hydrologist }
import ./catchments
import ./hours { Hour }
import ./replies { Paging }
import ./routing { Volume }

pub fn add_routes(edit router: http.Router<Text>) {
  router.change("POST /catchments/:id/reservoir-space", set_space)
  router.query("GET /catchments/:id/reservoir-space", list_figures)
}

// Without its hour, a figure that's sent again would look like a new one, and give its space twice.
data NewFigure is Json { as_of: Hour, space_m3: Volume }

fn set_space(by: Hydrologist, edit tx: Tx, id: Int, new: NewFigure) {
  catchments.must_exist(edit tx, id)
  new.as_of.check_is_past(Hour.current())
  tx.execute("""
    insert into {access.editable_space_figures(by)} (catchment_id, as_of, space_m3)
    values ({id}, {new.as_of.start()}, {new.space_m3})
    on conflict (catchment_id, as_of) do update set space_m3 = excluded.space_m3
    """)
}

data Figure is Row { as_of: Moment, space_m3: Volume }
data ShownFigure is Json { as_of: Hour, space_m3: Volume }

fn list_figures(_: SignedIn<Text>, edit tx: Tx, id: Int, paging: Paging) -> Page<ShownFigure> {
  catchments.must_exist(edit tx, id)
  rows = access.space_figures().where("catchment_id = {id}")
  page = tx.page<Figure>(rows, "as_of desc", paging.page())
  items = page.items.map(figure => ShownFigure {
    as_of: Hour.containing(figure.as_of),
    space_m3: figure.space_m3,
  })

  Page { items, next: page.next }
}
