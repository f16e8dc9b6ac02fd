// Observers report each hour's rain for their catchments.
import error
import json { Json }
import sql { Row }
import server/db { Page, Tx }
import server/http { MaybeStaff, SignedIn }
import server/verbs { Verbs }
import ./access
import ./catchments
import ./hours { Hour }
import ./network { Rain }
import ./replies { Paging }

pub fn add_routes(edit router: http.Router<Text>) {
  // That's room for the most readings that a report may have, with generous indenting.
  router.with(http.Options { max_body: 256 << 10 }, group => {
    group.change("POST /catchments/:id/rainfall", report)
  })

  router.query("GET /catchments/:id/rainfall", list_readings)
}

data Reported is Json { hour_ending: Hour, mm: Rain?? }
type Batch = List<Reported> where 1 <= it.size <= 744, "must have 1 to 744 readings"
data Report is Json { readings: Batch }

data Reading is Row { catchment_id: Int, hour_ending: Moment, mm: Rain, reported_by: Int }

// A reading for an hour that has one already is a correction, and replaces it. A null withdraws it,
// but has to be written out, so that a slip can't do that.
fn report(user: MaybeStaff<Text>, edit tx: Tx, id: Int, report: Report) {
  for at, reading in report.readings {
    _ = error.check_field("readings[{at}].mm", reading.mm, "is needed")
  }

  catchments.must_exist(edit tx, id)
  rows = access.reportable_readings(edit tx, user, id)

  for reading in report.readings { replies.check_is_past(reading.hour_ending) }
  if Set.of(report.readings.map(reading => reading.hour_ending)).size < report.readings.size {
    fail error.bad_request("two readings are for the same hour", code: "repeated_hour")
  }

  var readings = report.readings.map(reading => Reading {
    catchment_id: id,
    hour_ending: reading.hour_ending.start(),
    mm: if reading.mm is some(some(rain)) { rain } else { 0 },
    reported_by: access.account_id(user.caller),
  })

  // Reports that overlap lock their rows in the same order, and so can't deadlock. That's why a
  // withdrawn hour is written with the rest, as a 0, before it's deleted.
  readings.sort_by(reading => reading.hour_ending)
  _ = tx.insert_all(rows, readings, on_conflict: """
    (catchment_id, hour_ending) do update set mm = excluded.mm, reported_by = excluded.reported_by
    """)

  withdrawn = report.readings
    .filter(reading => reading.mm is some(none))
    .map(reading => reading.hour_ending.start())
  if not withdrawn.is_empty() {
    tx.execute("delete from {rows} where catchment_id = {id} and hour_ending = any({withdrawn})")
  }
}

data Shown is Json { hour_ending: Hour, mm: Rain, reported_by: Int }

fn list_readings(_: SignedIn<Text>, edit tx: Tx, id: Int, paging: Paging) -> Page<Shown> {
  catchments.must_exist(edit tx, id)
  rows = access.readings().where("catchment_id = {id}")
  page = tx.page<Reading>(rows, "hour_ending desc", paging.page())
  items = page.items.map(reading => Shown {
    hour_ending: Hour.containing(reading.hour_ending),
    mm: reading.mm,
    reported_by: reading.reported_by,
  })

  Page { items, next: page.next }
}
