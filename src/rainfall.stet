// Observers report each hour's rain for their catchments.
import error
import json { Json }
import sql { Row }
import server/db { Page, Tx }
import server/http { MaybeStaff, SignedIn }
import server/verbs { Verbs }
import ./access
import ./catchments
import ./hours { Hour }
import ./network { Rain }
import ./replies { Paging }

pub fn add_routes(edit router: http.Router<Text>) {
  // That's room for the most readings that a report may have, with generous indenting.
  router.with(http.Options { max_body: 256 << 10 }, group => {
    group.change("POST /catchments/:id/rainfall", report)
  })

  router.query("GET /catchments/:id/rainfall", list_readings)
}

// `mm` is a number to give the hour's rain, or null to withdraw it. If it's left out, the report is
// refused, so that a slip can't withdraw a reading.
data Reported is Json { hour_ending: Hour, mm: Rain?? }
type Batch = List<Reported> where 1 <= it.size <= 744, "must have 1 to 744 readings"
data Report is Json { readings: Batch }

// What a report says of one hour. It has no rain if it withdraws that hour's reading.
data Entry { hour_ending: Hour, rain: Rain? }

data Reading is Row { catchment_id: Int, hour_ending: Moment, mm: Rain, reported_by: Int }

// Callers see the order of these refusals. As with any other malformed body, a missing `mm` comes
// first, while the hours are only judged for someone who may report.
fn report(user: MaybeStaff<Text>, edit tx: Tx, id: Int, report: Report) {
  entries = report.entries()
  catchments.must_exist(edit tx, id)
  rows = access.reportable_readings(edit tx, user, id)
  check_hours(entries, Hour.current())
  save(edit tx, rows, id, entries, access.account_id(user.caller))
}

fn Report.entries(self) -> List<Entry> {
  List.filled_by(@readings.size, at => Entry {
    hour_ending: @readings[at].hour_ending,
    rain: error.check_field("readings[{at}].mm", @readings[at].mm, "is needed"),
  })
}

fn check_hours(entries: [Entry], now: Hour) {
  for entry in entries { entry.hour_ending.check_is_past(now) }
  if Set.of(entries.map(entry => entry.hour_ending)).size < entries.size {
    fail error.bad_request("two readings are for the same hour", code: "repeated_hour")
  }
}

// Each entry replaces what its hour had.
fn save(
  edit tx: Tx,
  rows: sql.Writable<access.Readings, sql.Everyone>,
  id: Int,
  entries: [Entry],
  reported_by: Int,
) {
  var readings = entries.map(entry => Reading {
    catchment_id: id,
    hour_ending: entry.hour_ending.start(),
    mm: entry.rain else 0,
    reported_by,
  })

  // Reports that overlap lock their rows in the same order, and so can't deadlock. That's why a
  // withdrawn hour is written with the rest, as a 0, before it's deleted.
  readings.sort_by(reading => reading.hour_ending)
  _ = tx.insert_all(rows, readings, on_conflict: """
    (catchment_id, hour_ending) do update set mm = excluded.mm, reported_by = excluded.reported_by
    """)

  withdrawn = entries.filter(entry => entry.rain is none).map(entry => entry.hour_ending.start())
  if not withdrawn.is_empty() {
    tx.execute("delete from {rows} where catchment_id = {id} and hour_ending = any({withdrawn})")
  }
}

data Shown is Json { hour_ending: Hour, mm: Rain, reported_by: Int }

fn list_readings(_: SignedIn<Text>, edit tx: Tx, id: Int, paging: Paging) -> Page<Shown> {
  catchments.must_exist(edit tx, id)
  rows = access.readings().where("catchment_id = {id}")
  page = tx.page<Reading>(rows, "hour_ending desc", paging.page())
  items = page.items.map(reading => Shown {
    hour_ending: Hour.containing(reading.hour_ending),
    mm: reading.mm,
    reported_by: reading.reported_by,
  })

  Page { items, next: page.next }
}
