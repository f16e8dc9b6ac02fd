// Hydrologists say how much a catchment's dam has let out, or will, in each hour.
import error
import json { Json }
import sql { Row }
import server/db { Page, Tx }
import server/http { SignedIn }
import server/verbs { Verbs }
import ./access { Hydrologist }
import ./catchments
import ./hours { Hour }
import ./replies { Paging }
import ./routing { Volume }

pub fn add_routes(edit router: http.Router<Text>) {
  router.change("POST /catchments/:id/releases", set_release)
  router.query("GET /catchments/:id/releases", list_releases)
}

const max_hours = 744
const max_hours_ahead = 7 * 24

type Rate = Int where 0 <= it <= 1_000_000_000

data NewRelease is Json { from: Hour, until: Hour, m3_per_hour: Rate }

data Release is Row { catchment_id: Int, hour: Moment, m3: Volume }

// It replaces what those hours had. An hour that releases nothing has no row.
fn set_release(by: Hydrologist, edit tx: Tx, id: Int, new: NewRelease) {
  catchments.must_exist(edit tx, id)
  check_hours(new.from, new.until, Hour.current())

  rows = access.editable_releases(by)
  if new.m3_per_hour == 0 {
    tx.execute("""
      delete from {rows}
      where catchment_id = {id} and hour >= {new.from.start()} and hour < {new.until.start()}
      """)
    return
  }

  hourly = List.filled_by(new.until.since(new.from), at => Release {
    catchment_id: id,
    hour: new.from.plus(at).start(),
    m3: new.m3_per_hour,
  })

  _ = tx.insert_all(
    rows,
    hourly,
    on_conflict: "(catchment_id, hour) do update set m3 = excluded.m3",
  )
}

fn check_hours(from: Hour, until: Hour, now: Hour) {
  claim succeeds
    == (1 <= until.number - from.number <= 744
      and from.number >= now.number - 8_784
      and until.number <= now.number + 168)

  if not (1 <= until.since(from) <= max_hours) {
    fail error.bad_request("a release must cover 1 to 744 hours", code: "bad_span")
  }

  from.check_is_recent(now)
  if until.since(now) > max_hours_ahead {
    fail error.bad_request("a release must end within 168 hours", code: "future_hour")
  }
}

data Shown is Json { hour: Hour, m3: Volume }

fn list_releases(_: SignedIn<Text>, edit tx: Tx, id: Int, paging: Paging) -> Page<Shown> {
  catchments.must_exist(edit tx, id)
  rows = access.releases().where("catchment_id = {id}")
  page = tx.page<Release>(rows, "hour desc", paging.page())
  items = page.items.map(release => Shown { hour: Hour.containing(release.hour), m3: release.m3 })
  Page { items, next: page.next }
}
