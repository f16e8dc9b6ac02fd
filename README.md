# Rain Moving Downriver

A monsoon service that carries reported rainfall down a river network, hour by hour. Observers report rain, and hydrologists describe the rivers and enter what dams release. District officers see when their towns may pass a set level, which catchments contribute most, where surges will meet and which readings are missing. It's an HTTP service, with its data in Postgres 14 or later.

It forecasts only from rain that has fallen, and from the releases that have been entered, past or planned. NOTES.md has the finer rules.

## Running it

    export ADMIN_TOKEN=$(openssl rand -hex 16)
    stet build
    kit/bin/with-database tmp/main

That serves http://127.0.0.1:8080, on a development database. In production, run the program itself, and set `DATABASE_URL`, `HOST`, `PORT` and `HOSTS` (the names that it answers to).

In another shell with the same `ADMIN_TOKEN`, make two rivers that join above a town, and rain on them:

    api() { curl -s "127.0.0.1:8080$1" -H "Authorization: Bearer $ADMIN_TOKEN" ${2:+--json} ${2:+"$2"}; echo; }
    hour() { TZ=UTC-5:30 date -d "$1 hours ago" +%Y-%m-%dT%H:00:00+05:30; }

    api /districts '{"name": "Cuttack"}'
    api /catchments '{"name": "Delta", "area_km2": 80, "runoff_share": 0.3}'
    api /catchments '{"name": "East", "area_km2": 100, "runoff_share": 0.5, "downstream_id": 1, "travel_hours": 5}'
    api /catchments '{"name": "West", "area_km2": 100, "runoff_share": 0.5, "downstream_id": 1, "travel_hours": 2}'
    api /towns '{"name": "Banki", "district_id": 1, "catchment_id": 1, "level_m3_per_hour": 400000}'
    api /catchments/2/rainfall '{"readings": [{"hour_ending": "'$(hour 3)'", "mm": 6}]}'
    api /catchments/3/rainfall '{"readings": [{"hour_ending": "'$(hour 0)'", "mm": 4}]}'
    api /towns/1/outlook
    api '/towns/1/outlook?hours=3'
    api /meetings

Neither surge is enough alone, but they meet in two hours, so Banki gets a `warning` with a peak of 500,000 m³. It's also marked `is_incomplete`, since the other hours have no readings.

## Routes

Each takes `Authorization: Bearer TOKEN`, apart from `GET /healthz`. The admin may do all that a hydrologist may.

| Route | Who | What |
|-|-|-|
| `GET /outlook` | Officers for their district, hydrologists for all | Each town's `status` (`warning`, `incomplete` or `all_clear`), `is_incomplete`, `peak`, and its spells `over_level`. Takes `hours`, and may then have a `next_over_level` |
| `GET /towns/:id/outlook` | The same | That, with its `contributors`, `missing_readings` and hourly `flow`. Takes `hours` |
| `GET /towns`, `/towns/:id` | The same | Towns' settings |
| `GET /meetings` | All roles | Where and when surges meet, soonest first, and which catchments feed each. Takes `catchment_id`, `skip` and `limit` (up to 50) |
| `GET /missing-readings` | All roles | The readings that some forecast is waiting for |
| `GET /water-balance` | All roles | The last week's runoff and releases, and how much is stored, traveling and discharged at the end of this hour, or `at` a later one. It's exact through any two reservoirs in a row |
| `GET /catchments`, `/catchments/:id`, `/catchments/:id/rainfall`, `/catchments/:id/reservoir-space`, `/catchments/:id/releases`, `/districts` | All roles | What has been entered. Releases are listed by the `hour`, latest first, with their `m3` |
| `POST /catchments/:id/rainfall` | Its observers, hydrologists | `readings`, each with `hour_ending` and `mm`. A null for `mm` withdraws that hour's reading, so that it's missing again |
| `POST /catchments`, `PATCH` or `DELETE /catchments/:id` | Hydrologists | `name`, `area_km2`, `runoff_share` (0 to 1), and optionally `downstream_id` with `travel_hours`, and `surge_above_m3_per_hour`. A new share or area also applies to past rain, so read the warning below first |
| `POST /catchments/:id/reservoir-space` | Hydrologists | `as_of`, and the `space_m3` that it had as that hour began. Both are required |
| `POST /catchments/:id/releases` | Hydrologists | `m3_per_hour`, for each hour `from` one `until` the start of another, past or planned. 0 cancels |
| `POST /towns`, `PATCH` or `DELETE /towns/:id` | Hydrologists | `name`, `district_id`, `catchment_id`, `level_m3_per_hour` |
| `POST /districts` | Admin | `name` |
| `GET` or `POST /accounts` | Admin | `name`, `role` (`observer`, `officer`, `hydrologist` or `admin`), and an officer's `district_id` |
| `POST` or `DELETE /accounts/:id/token` | Admin | Issues a token in place of the last, or revokes it. Account 1 only has `ADMIN_TOKEN` |
| `GET /accounts/:id/catchments`, `PUT` or `DELETE /accounts/:id/catchments/:catchment_id` | Admin | An observer's catchments |

**Before you edit a catchment:** a new `runoff_share` or `area_km2` applies to all of its rain, including what reservoirs have already kept, since an edit may be a correction. So lowering either can make a full reservoir seem to have room, and turn a warning into an all clear. If the ground has changed, give each reservoir at or below the catchment a fresh figure first. If one has spilled water that's still on its way, also give it a figure for the hour in which that water began to leave.

To see just the next few hours of an outlook, give `hours`, from 1 to 1,000, as in `/outlook?hours=24`. The `flow`, `peak` and `contributors` are then of those hours, beginning with the current one. `over_level` has the spells that begin in them or are under way, each shown to its true end. `next_over_level` is the first spell that begins after them, in the same form, and is left out if there's none. The `status`, `is_incomplete` and `missing_readings` are still those of the whole forecast, so a `warning` always has a spell in one or the other.

Each entry in `contributors` and `fed_by` has a `catchment`, its `m3`, and the `released_m3` of that which its dam let out.

Times are whole hours of India's clocks, such as `2027-07-01T14:00:00+05:30`. A spell or a meeting lasts `from` one hour `until` the start of another. One that's under way is shown from the current hour, so its peak is the highest still to come. Other lists with `items` have up to 200, and give a `next` to pass as `after`. A write that's repeated with the same `Idempotency-Key` header is done once, apart from issuing a token.

## How sure it is

**Proved,** for any river, any rain and any releases:
- Each reading, reservoir figure and release that counts is put in its own hour and catchment, and none is made up. A reservoir begins an hour full if no figure counts then.
- Runoff is the rain × the catchment's area × its share, to the nearest cubic meter.
- At every hour, all runoff is stored, traveling or discharged. The water balance gives the forecast's amount of each since a week ago, and what was released.
- A stretch of river gets its own runoff, and what left each tributary exactly one travel time ago. It stays dry until some runoff or release has had time for the whole journey.
- Each hour's release leaves its reservoir in that hour, once, and makes exactly that much space. The reservoir then keeps what fits of the inflow, and spills the rest.
- A town is marked incomplete exactly when it lacks a reading that matters, and it then gets no all clear. A reading matters if its rain would still be on its way there. It also matters if its rain would have reached a reservoir on the way since that got its space from a figure or a release, even if other rain had filled it.
- Whatever the missing readings turn out to say, they can't turn an all clear into a warning, or take a warning away. So nor can making a reading missing again turn a warning into an all clear.
- A town is warned exactly when its forecast flow goes above its level, now or later. The forecast runs until all the rain that has fallen, and the last planned release, have had time to arrive.
- A town's flow is what gets past its catchment's reservoir. Its `flow` and `peak` cover just the hours asked for, or the whole forecast if that's shorter or `hours` isn't given.
- A town's spells are the runs of hours over its level, from now on, that begin in the hours shown. Its `next_over_level` is the first run that begins after them, if there is one. Each runs to its true end, and has its own peak.
- Whatever `hours` is, a town is warned exactly when it has a spell in `over_level` or a `next_over_level`.
- `hours` changes neither an hour's flow, nor whether a town is warned or marked incomplete. An hour that's shown over the level always comes with a warning and a spell.
- Every meeting from now on is found, with its hours, soonest first, and none is made up. Its peak is of what flows in, and it's marked incomplete exactly when a town there would be.
- A town's contributors add up to the water of the hours shown that are over its level, or of them all if none is. A surge's sources add up to that surge.
- When water is traced to its sources, no catchment is credited with more runoff or release than it could have sent with no reservoir in the way. Each source keeps its own catchment's id and amounts when they're ranked.

**Where the proofs stop.**
- They're about a forecast that looks back 14 days plus the journey to the outlet, or 21 for the balance, and takes each reservoir to be full before that. That flows and the balance are then exact through any two reservoirs in a row is only tested. With three whose figures are days apart, a town can be warned of water that was really stored, and the balance can call such water traveling or discharged.
- They take each release as made, even if it was only a plan. One that never happened can turn a warning into an all clear, until it's canceled or a newer figure is entered.
- They begin once the data is loaded and the catchments are sorted, and end before meetings are put in pages and replies are written as JSON.
- They don't rule out a panic, which fails that request.

**Checked at run time:** each change to the network is refused if it makes a circle, and each forecast checks that again. It's proved that adding or changing a catchment makes that check after its write, and the compiler keeps any other route but deleting one from writing to the network.

**Only tested:**
- Reading the database, turning times into India's hours, that sorting the network loses no catchment, and that the forecast starts early enough (NOTES.md says for how many reservoirs). On generated basins, both the forecast and the server's replies are compared with a plain model.
- How much each catchment is credited with below a reservoir, which holds back the same share of each source, released water included.
- The names given to sources, and which tributaries a meeting lists as its surges.
- That withdrawing a reading makes it missing again, and that a report is saved whole.
- That a reading, a figure or a release that's sent again in a later hour isn't counted twice.
- That a release is saved whole and replaces what its hours had, and the limits on it.
- Reading `hours` from a request, and the limits on it.
- The lists of missing readings in replies, paging, and choosing meetings by catchment.
- Who may see and change what, on every route, and that no reply tells an officer or an observer of another district's town.
- Simultaneous edits and reports, accounts' turns at forecasts, retries, and a database that's down or stalled.
- The largest river, of 2,000 catchments and over a million readings. A forecast of that takes about two seconds, or up to five if every catchment also has a figure and a release in every hour. slow/largest_releases.py tries that, and is run by hand.

src/routing.stet moves the water, src/forecast.stet feeds it, and src/gaps.stet, src/outlook.stet, src/sources.stet and src/meetings.stet read the result. src/access.stet says who may reach which rows. src/model.tests is the plain model.
