# Rain Moving Downriver

A monsoon service that carries reported rainfall down a river network, hour by hour. Observers report rain, and hydrologists describe the rivers and enter what dams release. District officers see when their towns may pass a set level, which catchments contribute most, where surges will meet and which readings are missing. It's an HTTP service, with its data in Postgres 14 or later.

It forecasts only from rain that has fallen, and from the releases that have been entered, past or planned. NOTES.md has the finer rules.

## Running it

    export ADMIN_TOKEN=$(openssl rand -hex 16)
    stet build
    kit/bin/with-database tmp/main

That serves http://127.0.0.1:8080, on a development database. In production, run the program itself, and set `DATABASE_URL`, `HOST`, `PORT` and `HOSTS` (the names that it answers to).

In another shell with the same `ADMIN_TOKEN`, make two rivers that join above a town, and rain on them:

    api() { curl -s "127.0.0.1:8080$1" -H "Authorization: Bearer $ADMIN_TOKEN" ${2:+--json} ${2:+"$2"}; echo; }
    hour() { TZ=UTC-5:30 date -d "$1 hours ago" +%Y-%m-%dT%H:00:00+05:30; }

    api /districts '{"name": "Cuttack"}'
    api /catchments '{"name": "Delta", "area_km2": 80, "runoff_share": 0.3}'
    api /catchments '{"name": "East", "area_km2": 100, "runoff_share": 0.5, "downstream_id": 1, "travel_hours": 5}'
    api /catchments '{"name": "West", "area_km2": 100, "runoff_share": 0.5, "downstream_id": 1, "travel_hours": 2}'
    api /towns '{"name": "Banki", "district_id": 1, "catchment_id": 1, "level_m3_per_hour": 400000}'
    api /catchments/2/rainfall '{"readings": [{"hour_ending": "'$(hour 3)'", "mm": 6}]}'
    api /catchments/3/rainfall '{"readings": [{"hour_ending": "'$(hour 0)'", "mm": 4}]}'
    api /towns/1/outlook
    api '/towns/1/outlook?hours=3'
    api /meetings

Neither surge is enough alone, but they meet in two hours, so Banki gets a `warning` with a peak of 500,000 m³. It's also marked `is_incomplete`, since the other hours have no readings.

## Routes

Each takes `Authorization: Bearer TOKEN`, apart from `GET /healthz`. The admin may do all that a hydrologist may.

| Route | Who | What |
|-|-|-|
| `GET /outlook` | Officers for their district, hydrologists for all | Each town's `status` (`warning`, `incomplete` or `all_clear`), `is_incomplete`, `peak`, and its spells `over_level`. Takes `hours` |
| `GET /towns/:id/outlook` | The same | That, with its `contributors`, `missing_readings` and hourly `flow`. Takes `hours` |
| `GET /towns`, `/towns/:id` | The same | Towns' settings |
| `GET /meetings` | All roles | Where and when surges meet, soonest first, and which catchments feed each. Takes `catchment_id`, `skip` and `limit` (up to 50) |
| `GET /missing-readings` | All roles | The readings that some forecast is waiting for |
| `GET /water-balance` | All roles | The last week's runoff and releases, and how much is stored, traveling and discharged at the end of this hour, or `at` a later one |
| `GET /catchments`, `/catchments/:id`, `/catchments/:id/rainfall`, `/catchments/:id/reservoir-space`, `/catchments/:id/releases`, `/districts` | All roles | What has been entered. Releases are listed by the `hour`, latest first, with their `m3` |
| `POST /catchments/:id/rainfall` | Its observers, hydrologists | `readings`, each with `hour_ending` and `mm` |
| `POST /catchments`, `PATCH` or `DELETE /catchments/:id` | Hydrologists | `name`, `area_km2`, `runoff_share` (0 to 1), and optionally `downstream_id` with `travel_hours`, and `surge_above_m3_per_hour` |
| `POST /catchments/:id/reservoir-space` | Hydrologists | `space_m3`, as the current hour or the hour `as_of` began |
| `POST /catchments/:id/releases` | Hydrologists | `m3_per_hour`, for each hour `from` one `until` the start of another, past or planned. 0 cancels |
| `POST /towns`, `PATCH` or `DELETE /towns/:id` | Hydrologists | `name`, `district_id`, `catchment_id`, `level_m3_per_hour` |
| `POST /districts` | Admin | `name` |
| `GET` or `POST /accounts` | Admin | `name`, `role` (`observer`, `officer`, `hydrologist` or `admin`), and an officer's `district_id` |
| `POST` or `DELETE /accounts/:id/token` | Admin | Issues a token in place of the last, or revokes it. Account 1 only has `ADMIN_TOKEN` |
| `GET /accounts/:id/catchments`, `PUT` or `DELETE /accounts/:id/catchments/:catchment_id` | Admin | An observer's catchments |

To see just the next few hours of an outlook, give `hours`, from 1 to 1,000, as in `/outlook?hours=24`. The `flow`, `peak` and `contributors` are then of those hours, beginning with the current one. `over_level` has the spells that begin in them or are under way, each shown whole. The `status`, `is_incomplete` and `missing_readings` are still those of the whole forecast, so a `warning` with no spell means that the level is passed after those hours.

Each entry in `contributors` and `fed_by` has a `catchment`, its `m3`, and the `released_m3` of that which its dam let out.

Times are whole hours of India's clocks, such as `2027-07-01T14:00:00+05:30`. A spell or a meeting lasts `from` one hour `until` the start of another. Other lists with `items` have up to 200, and give a `next` to pass as `after`. A write that's repeated with the same `Idempotency-Key` header is done once, apart from issuing a token.

## How sure it is

**Proved,** for any river, any rain and any releases:
- Each reading, reservoir figure and release that counts is put in its own hour and catchment, and nothing else is, apart from a figure of 0 in each hour where none counts. Runoff is that rain × the catchment's area × its share, to the nearest cubic meter.
- At every hour, all runoff is stored, traveling or discharged, and the water balance gives each of those amounts, and what was released.
- A stretch of river gets its own runoff, and what left each tributary exactly one travel time ago. It stays dry until some runoff or release has had time for the whole journey.
- Each hour's release leaves its reservoir in that hour, once, and makes exactly that much space. With it goes just the inflow that doesn't then fit in the space that's left since the last figure.
- A town is marked incomplete exactly when a reading is missing whose rain would still be on its way there, or could have used up a reservoir's space on the way, whether a figure or a release gave it that. It then gets no all clear.
- Whatever the missing readings turn out to say, they can't turn an all clear into a warning, or take a warning away.
- A town is warned exactly when its forecast flow goes above its level, now or later. The forecast is long enough for every journey, and runs on by just the hours until the last release that's planned.
- A town's hourly flow and its peak are of what gets past its catchment's reservoir, in just the hours asked for, or in the whole forecast if that's shorter or `hours` isn't given. Its spells are the runs of hours over its level that begin in those hours or are under way. Each is whole, and has its own peak.
- `hours` changes neither an hour's flow, nor whether a town is warned or marked incomplete. An hour that's shown over the level always comes with a warning and a spell.
- Every meeting from now on is found, with its start and end, soonest first, and none is made up. Its peak is of what flows in, and it's marked incomplete exactly when a town there would be.
- A town's contributors add up to the water of the hours shown that are over its level, or of them all if none is, and a surge's sources add up to that surge. Tracing credits no catchment with more runoff, or more released water, than it could have sent, and each source is shown with its own catchment's id and amounts.

**Where the proofs stop.** They start from the sorted network, and the readings, figures and releases that were loaded for it, which go back 14 days plus the longest journey. They end at the records for towns, one meeting and the balance, before meetings are put in pages and anything is written as JSON. They cover the calls that return, so they don't rule out a panic, which fails that request.

**Checked at run time:** each change to the network is refused if it makes a circle, and each forecast checks that again. It's proved that adding or changing a catchment makes that check after its write, and the compiler keeps any other route but deleting one from writing to the network.

**Only tested:**
- Reading the database, that sorting the network loses no catchment, and that the forecast starts early enough (NOTES.md says for how many reservoirs). On generated basins, both the forecast and the server's replies are compared with a plain model.
- That a reservoir holds back the same share of each source, released water included, the names given to sources, and which tributaries a meeting lists as its surges.
- That a release is saved whole and replaces what its hours had, and the limits on it.
- Reading `hours` from a request, and the limits on it.
- The lists of missing readings in replies, paging, and choosing meetings by catchment.
- Who may see and change what, on every route, and that no reply tells an officer or an observer of another district's town.
- Simultaneous edits and reports, accounts' turns at forecasts, retries, and a database that's down or stalled.
- The largest river, of 2,000 catchments and over a million readings. A forecast of that takes about two seconds, or up to five if every catchment also has a figure and a release in every hour. slow/largest_releases.py tries that, and is run by hand.

src/routing.stet moves the water, src/forecast.stet feeds it, and src/gaps.stet, src/outlook.stet, src/sources.stet and src/meetings.stet read the result. src/access.stet says who may reach which rows. src/model.tests is the plain model.
