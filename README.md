# Rain Moving Downriver

A monsoon service that carries reported rainfall down a river network, hour by hour. Observers report rain, and hydrologists describe the rivers. District officers see when their towns may pass a set level, which catchments contribute most, where surges will meet and which readings are missing. It's an HTTP service, with its data in Postgres 14 or later.

It forecasts only from rain that has fallen, and knows nothing of releases from dams. NOTES.md has the open questions and the finer rules.

## Running it

    export ADMIN_TOKEN=$(openssl rand -hex 16)
    stet build
    kit/bin/with-database tmp/main

That serves http://127.0.0.1:8080, on a development database. In production, run the program itself, and set `DATABASE_URL`, `HOST`, `PORT` and `HOSTS` (the names that it answers to).

In another shell with the same `ADMIN_TOKEN`, make two rivers that join above a town, and rain on them:

    api() { curl -s "127.0.0.1:8080$1" -H "Authorization: Bearer $ADMIN_TOKEN" ${2:+--json} ${2:+"$2"}; echo; }
    hour() { TZ=UTC-5:30 date -d "$1 hours ago" +%Y-%m-%dT%H:00:00+05:30; }

    api /districts '{"name": "Cuttack"}'
    api /catchments '{"name": "Delta", "area_km2": 80, "runoff_share": 0.3}'
    api /catchments '{"name": "East", "area_km2": 100, "runoff_share": 0.5, "downstream_id": 1, "travel_hours": 5}'
    api /catchments '{"name": "West", "area_km2": 100, "runoff_share": 0.5, "downstream_id": 1, "travel_hours": 2}'
    api /towns '{"name": "Banki", "district_id": 1, "catchment_id": 1, "level_m3_per_hour": 400000}'
    api /catchments/2/rainfall '{"readings": [{"hour_ending": "'$(hour 3)'", "mm": 6}]}'
    api /catchments/3/rainfall '{"readings": [{"hour_ending": "'$(hour 0)'", "mm": 4}]}'
    api /towns/1/outlook
    api /meetings

Neither surge is enough alone, but they meet in two hours, so Banki gets a `warning` with a peak of 500,000 m³. It's also marked `is_incomplete`, since the other hours have no readings.

## Routes

Each takes `Authorization: Bearer TOKEN`, apart from `GET /healthz`. The admin may do all that a hydrologist may.

| Route | Who | What |
|-|-|-|
| `GET /outlook` | Officers for their district, hydrologists for all | Each town's `status` (`warning`, `incomplete` or `all_clear`), `is_incomplete`, `peak`, and its spells `over_level` |
| `GET /towns/:id/outlook` | The same | That, with its `contributors`, `missing_readings` and hourly `flow` |
| `GET /towns`, `/towns/:id` | The same | Towns' settings |
| `GET /meetings` | All roles | Where and when surges meet, soonest first, and which catchments feed each. Takes `catchment_id`, `skip` and `limit` (up to 50) |
| `GET /missing-readings` | All roles | The readings that some forecast is waiting for |
| `GET /water-balance` | All roles | Runoff, and how much is stored, traveling and discharged at the end of this hour, or `at` a later one |
| `GET /catchments`, `/catchments/:id`, `/catchments/:id/rainfall`, `/catchments/:id/reservoir-space`, `/districts` | All roles | What has been entered |
| `POST /catchments/:id/rainfall` | Its observers, hydrologists | `readings`, each with `hour_ending` and `mm` |
| `POST /catchments`, `PATCH` or `DELETE /catchments/:id` | Hydrologists | `name`, `area_km2`, `runoff_share` (0 to 1), and optionally `downstream_id` with `travel_hours`, and `surge_above_m3_per_hour` |
| `POST /catchments/:id/reservoir-space` | Hydrologists | `space_m3`, as the current hour or the hour `as_of` began |
| `POST /towns`, `PATCH` or `DELETE /towns/:id` | Hydrologists | `name`, `district_id`, `catchment_id`, `level_m3_per_hour` |
| `POST /districts` | Admin | `name` |
| `GET` or `POST /accounts` | Admin | `name`, `role` (`observer`, `officer`, `hydrologist` or `admin`), and an officer's `district_id` |
| `POST` or `DELETE /accounts/:id/token` | Admin | Issues a token in place of the last, or revokes it |
| `GET /accounts/:id/catchments`, `PUT` or `DELETE /accounts/:id/catchments/:catchment_id` | Admin | An observer's catchments |

Times are whole hours of India's clocks, such as `2027-07-01T14:00:00+05:30`. A spell or a meeting lasts `from` one hour `until` the start of another. Other lists with `items` have up to 200, and give a `next` to pass as `after`. A write that's repeated with the same `Idempotency-Key` header is done once, apart from issuing a token.

## How sure it is

**Proved,** for any river and any rain:
- At every hour, all runoff is stored, traveling or discharged, and the water balance's amounts add up. Runoff is rain × area × share, to the nearest cubic meter.
- A stretch of river gets its own runoff, and what left each tributary exactly one travel time ago. It stays dry until some runoff has had time for the whole journey. A reservoir lets through just what doesn't fit.
- A town is marked incomplete, and gets no all clear, if a reading is missing whose rain would still be on its way there. It's only marked incomplete if a reading at or above it is missing.
- A town is warned exactly when its forecast flow goes above its level, now or later, whatever is missing. The forecast is long enough for every journey.
- Tracing a flow back to catchments, and ranking them, neither loses nor adds a cubic meter.

**Checked at run time:** each change to the network is refused if it makes a circle, and each forecast checks that again.

**Only tested:**
- Reading the database, and putting readings and reservoir figures in their hours. Forecasts are compared with a plain model on generated basins.
- That older gaps above a reservoir make a town incomplete, and that a gap that isn't listed couldn't have changed its forecast.
- Which catchments the traced water is credited to, finding meetings, and the times and peaks in replies.
- Who may see and change what, simultaneous edits and reports, and retries.
- The largest river, of 2,000 catchments and a million readings. A forecast of that takes about a second.

src/routing.stet moves the water, src/forecast.stet feeds it, and src/gaps.stet, src/outlook.stet, src/sources.stet and src/meetings.stet read the result. src/access.stet says who may reach which rows.
