# Rain Moving Downriver

This service tells district officers when monsoon rain that has fallen upstream may flood their towns. Observers report each hour's rain, and hydrologists describe the rivers and their reservoirs. The service moves that water down the rivers hour by hour. It shows when each town will get too much of it, where it comes from and which readings are missing. It's an HTTP service, and keeps its data in Postgres 14 or later.

## The words that it uses

- A **catchment** is the area that drains into one stretch of river. Its **runoff** is the rain that reaches the river, and its **share** says what part of the rain that is. Its water reaches the next catchment after a **travel time**.
- A **reading** is one hour's rain in one catchment, in millimeters. It's named by the hour that it ends at.
- A **figure** says how much free space a catchment's reservoir had as an hour began. A **release** is water that its dam has let out, or plans to.
- A town's **level** is the flow above which it's warned, in cubic meters an hour. A **spell** is a run of hours in which its flow is above that level.
- A town's **outlook** is its forecast. Its status is `warning` if it has a spell now or later. Otherwise it's `incomplete` if a reading that matters is missing, and `all_clear` if none is.
- A **surge** is a flow out of a catchment that's above the threshold that a hydrologist has set for it, which is 0 until they do. A **meeting** is a run of hours in which surges from two or more tributaries reach one catchment.

## Running it

You need Stet and Postgres installed, and the example uses openssl, curl and GNU date. `ADMIN_TOKEN` is the first admin's token. The server won't start unless it has at least 16 bytes.

    export ADMIN_TOKEN=$(openssl rand -hex 16)
    stet build
    kit/bin/with-database tmp/main > server.log 2>&1 &
    curl -s --retry 10 --retry-connrefused -o /dev/null 127.0.0.1:8080/healthz

That starts the server on a development database, and waits until it answers. The next commands expect the database to be empty, as it is the first time. They make two rivers that join above a town, and report rain on both.

    api() { curl -s "127.0.0.1:8080$1" -H "Authorization: Bearer $ADMIN_TOKEN" ${2:+--json} ${2:+"$2"}; echo; }
    hour() { TZ=UTC-5:30 date -d "$1 hours ago" +%Y-%m-%dT%H:00:00+05:30; }

    api /districts '{"name": "Cuttack"}'
    api /catchments '{"name": "Delta", "area_km2": 80, "runoff_share": 0.3}'
    api /catchments '{"name": "East", "area_km2": 100, "runoff_share": 0.5, "downstream_id": 1, "travel_hours": 5}'
    api /catchments '{"name": "West", "area_km2": 100, "runoff_share": 0.5, "downstream_id": 1, "travel_hours": 2}'
    api /towns '{"name": "Banki", "district_id": 1, "catchment_id": 1, "level_m3_per_hour": 400000}'
    api /catchments/2/rainfall '{"readings": [{"hour_ending": "'$(hour 3)'", "mm": 6}]}'
    api /catchments/3/rainfall '{"readings": [{"hour_ending": "'$(hour 0)'", "mm": 4}]}'
    api /outlook

The last reply is this, apart from its times and spacing:

```json
{
  "as_of": "2027-07-01T14:00:00+05:30",
  "items": [{
    "town": {"id": 1, "name": "Banki", "district_id": 1, "catchment_id": 1, "level_m3_per_hour": 400000},
    "status": "warning",
    "is_incomplete": true,
    "peak": {"hour": "2027-07-01T16:00:00+05:30", "m3": 500000},
    "over_level": [{
      "from": "2027-07-01T16:00:00+05:30",
      "until": "2027-07-01T17:00:00+05:30",
      "peak": {"hour": "2027-07-01T16:00:00+05:30", "m3": 500000}
    }]
  }]
}
```

East sends 300,000 m³ and West 200,000. Neither is enough alone, but they meet in two hours, so Banki is warned. It's also marked incomplete, since the other hours have no readings. `api /towns/1/outlook` lists those hours and what each catchment contributes, and `api /meetings` shows the two surges. Stop the server with `kill $!`.

In production, run the program itself, and set `ADMIN_TOKEN`, `DATABASE_URL`, `HOST`, `PORT` and `HOSTS` (the names that it answers to).

## Routes

Each takes `Authorization: Bearer TOKEN`, apart from `GET /healthz`. The admin may do all that a hydrologist may.

| Route | Who | What |
|-|-|-|
| `GET /outlook` | Officers for their district, hydrologists for all | Each town's `status` (`warning`, `incomplete` or `all_clear`), `is_incomplete`, `peak`, and its spells `over_level`. Takes `hours`, and may then have a `next_over_level` |
| `GET /towns/:id/outlook` | The same | That, with its `contributors`, `missing_readings` and hourly `flow`. Takes `hours` |
| `GET /towns`, `/towns/:id` | The same | Towns' settings |
| `GET /meetings` | All roles | Where and when surges meet, soonest first, and which catchments feed each. Takes `catchment_id`, `skip` and `limit` (up to 50) |
| `GET /missing-readings` | All roles | The readings that some forecast is waiting for |
| `GET /water-balance` | All roles | The last week's runoff and releases, and how much is stored, traveling and discharged at the end of this hour, or `at` a later one |
| `GET /catchments`, `/catchments/:id`, `/catchments/:id/rainfall`, `/catchments/:id/reservoir-space`, `/catchments/:id/releases`, `/districts` | All roles | What has been entered. Releases are listed by the `hour`, latest first, with their `m3` |
| `POST /catchments/:id/rainfall` | Its observers, hydrologists | `readings`, each with `hour_ending` and `mm`. A null for `mm` withdraws that hour's reading, so that it's missing again |
| `POST /catchments`, `PATCH` or `DELETE /catchments/:id` | Hydrologists | `name`, `area_km2`, `runoff_share` (0 to 1), and optionally `downstream_id` with `travel_hours`, and `surge_above_m3_per_hour`. An edit also applies to past rain, so first read "When it can be wrong" |
| `POST /catchments/:id/reservoir-space` | Hydrologists | `as_of`, and the `space_m3` that it had as that hour began. Both are required |
| `POST /catchments/:id/releases` | Hydrologists | `m3_per_hour`, for each hour `from` one `until` the start of another, past or planned. 0 cancels |
| `POST /towns`, `PATCH` or `DELETE /towns/:id` | Hydrologists | `name`, `district_id`, `catchment_id`, `level_m3_per_hour` |
| `POST /districts` | Admin | `name` |
| `GET` or `POST /accounts` | Admin | `name`, `role` (`observer`, `officer`, `hydrologist` or `admin`), and an officer's `district_id` |
| `POST` or `DELETE /accounts/:id/token` | Admin | Issues a token in place of the last, or revokes it. Account 1 only has `ADMIN_TOKEN` |
| `GET /accounts/:id/catchments`, `PUT` or `DELETE /accounts/:id/catchments/:catchment_id` | Admin | An observer's catchments |

To see just the next few hours of an outlook, give `hours`, from 1 to 1,000, as in `/outlook?hours=24`. The `flow`, `peak` and `contributors` are then of those hours, beginning with the current one, or of the whole forecast if that's shorter. `over_level` has the spells that begin in them or are under way, each shown to its true end. `next_over_level` is the first spell that begins after them, in the same form, and is left out if there's none. The `status`, `is_incomplete` and `missing_readings` are still those of the whole forecast, so a `warning` always has a spell in one or the other.

Each entry in `contributors` and `fed_by` has a `catchment`, its `m3`, and the `released_m3` of that which its dam let out.

Times are whole hours of India's clocks, such as `2027-07-01T14:00:00+05:30`. A spell or a meeting lasts `from` one hour `until` the start of another. One that's under way is shown from the current hour, so its peak is the highest still to come. Other lists with `items` have up to 200, and give a `next` to pass as `after`. A write that's repeated with the same `Idempotency-Key` header is done once, apart from issuing a token.

## When it can be wrong

The service forecasts only from the rain that has fallen and from what people have entered. No reply points out the limits below.

**These can give a false all clear.**
- **A release isn't made as it was entered.** A planned release counts as made, so one that never happened leaves room that the reservoir doesn't have. Cancel it, or enter a newer figure. A release that nobody entered isn't in the forecast, and doesn't make a town incomplete.
- **A figure is about to lapse.** A figure counts for 7 days, but all the hours to come go by the one that counts now. If it isn't renewed, an all clear can turn into a warning at the turn of an hour, with no new rain.
- **A travel time is shortened, or a catchment is deleted.** An edit applies to water that's already on its way, so that water can seem to have passed, or can vanish.
- **A share or an area is lowered.** Since that may be a correction, it applies to all of the catchment's rain, including what reservoirs have already kept. So a full reservoir can seem to have room. If the ground has changed, give each reservoir at or below the catchment a fresh figure first. If one has spilled water that's still on its way, also give it a figure for the hour in which the spill began.

**These can give a false warning.**
- **A reservoir has no figure that counts.** It's then taken to be full.
- **Water passes three or more reservoirs whose figures are days apart.** A forecast looks back 14 days plus the journey to the outlet, and takes each reservoir to be full before that. That's exact through any two reservoirs in a row, or through 14 with daily figures. Beyond that, a flow may be too high, but is never too low. The water balance begins a week ago and looks back 21 days, so it may disagree with the outlook, and it too can call stored water traveling or discharged.
- **A planned release isn't made.** Its water stays in the forecast until it's canceled.
- **A travel time, a share or an area is raised.** That also applies to past rain, so water that has gone by can seem to be on its way, and a reservoir with room can seem full.

## How sure it is

SPEC.md makes three promises, and each is proved for any river, any rain and any releases.

1. **All runoff is accounted for.** At every hour, each whole cubic meter is stored, traveling or discharged. The water balance gives the forecast's amount of each.
2. **Water never arrives too soon.** A stretch of river gets its own runoff, and what left each tributary exactly one travel time ago.
3. **A town with a missing upstream reading is marked incomplete, and gets no all clear.** A reading matters while its rain would still be on its way to the town, or could have used up space in a reservoir on the way. Whatever the missing readings turn out to say, they can't turn an all clear into a warning, or take a warning away.

### What else is proved

Each reading, figure and release that counts is put in its own hour and catchment, and none is made up. Runoff is the rain × the area × the share, to the nearest cubic meter. A release leaves once, in its own hour, and makes exactly that much space. The reservoir then keeps what fits, and spills the rest.

A town is warned exactly when its forecast flow goes above its level, and the forecast runs until all the water has had time to arrive. A town's flow, peak and spells are the forecast's, for the hours asked for. Those hours never change its status, and a warning always comes with a spell.

Every meeting from now on is found, soonest first, and none is made up. One is marked incomplete exactly when a town there would be. The catchments that are named as feeding a town or a surge add up to its water. When water is traced, no catchment is credited with more than it could have sent.

The proofs are about the forecast, so the limits under "When it can be wrong" still apply. They begin once the data is loaded and the catchments are sorted, and end before meetings are put in pages and replies are written as JSON. They don't rule out a panic, which fails that request. That no river flows in a circle is checked on every forecast, and whenever a catchment is added or changed.

### What is only tested

- Tests compare the forecast and the server's replies with a plain model, on generated rivers. That covers reading the database, sorting the network, and that the forecast looks back far enough for two reservoirs. It also covers the lists of missing readings, each meeting's surges, and each source's share below a reservoir.
- Tests cover reading and saving requests, including India's hours, the limits, paging, withdrawing a reading and sending a write again.
- Tests try who may see and change what on every route, and that no reply tells an officer or an observer of another district's town.
- Tests make edits and reports at the same time, crowd the server with forecasts, and stall or stop the database.
- Scripts run the largest river, of 2,000 catchments and over a million readings. A forecast of that takes about two seconds, or up to five if every catchment also has a figure and a release in every hour.

## Working on it

NOTES.md has the rules that must always hold, and the finer ones. `stet prove --thorough` checks the proofs, and `stet test --thorough --scripts` runs the tests. Run slow/largest_releases.py by hand, as its first lines say.

src/routing.stet moves the water, src/forecast.stet feeds it, and src/gaps.stet, src/outlook.stet, src/sources.stet and src/meetings.stet read the result. src/access.stet says who may reach which rows. The tests of the whole server are in src/scenes, with a file for each subject, and src/model.tests is the plain model.
