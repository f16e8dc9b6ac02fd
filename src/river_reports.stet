// Forecasts for the river as a whole, which everyone who's signed in may read. Each handler lets go
// of the database before it computes.
import error
import json { Json }
import server/db
import server/http { SignedIn }
import server/verbs { Verbs }
import ./forecast { Forecast }
import ./gaps
import ./hours { Hour }
import ./snapshot
import ./views { MissingReadings }

pub fn add_routes(edit router: http.Router<Text>) {
  router.read("GET /water-balance", show_balance)
  router.read("GET /missing-readings", list_missing)
}

data When is http.Query { at: Hour? = none }

data WaterBalance is Json {
  since: Hour,
  at: Hour,
  runoff_m3: Int,
  stored_m3: Int,
  traveling_m3: Int,
  discharged_m3: Int,
}

fn show_balance(_: SignedIn<Text>, request: http.Request, when: When) -> WaterBalance {
  data = db.snapshot(tx => snapshot.load(edit tx))
  request.compute(() => water_balance(data.forecast(), when.at))
}

// By default it's at the end of the current hour, when the latest readings have entered the river.
fn water_balance(forecast: Forecast, wanted: Hour?) -> WaterBalance {
  claim if succeeds {
    result.runoff_m3 == result.stored_m3 + result.traveling_m3 + result.discharged_m3
  }

  at = wanted else forecast.hour_at(forecast.now + 1)
  hours = at.since(forecast.start)
  if hours < forecast.now {
    fail error.bad_request("that hour is over", code: "past_hour")
  }

  // Nothing moves after the forecast's last hour.
  balance = forecast.river.balance_after(min(hours, forecast.river.hours))
  WaterBalance {
    since: forecast.start,
    at,
    runoff_m3: balance.runoff,
    stored_m3: balance.stored,
    traveling_m3: balance.traveling,
    discharged_m3: balance.discharged,
  }
}

data Missing is Json { as_of: Hour, missing_readings: List<MissingReadings> }

fn list_missing(_: SignedIn<Text>, request: http.Request) -> Missing {
  data = db.snapshot(tx => snapshot.load(edit tx))
  request.compute(() => {
    forecast = data.forecast()
    Missing {
      as_of: forecast.hour_at(forecast.now),
      missing_readings: views.missing_readings(forecast, gaps.all_gaps(forecast)),
    }
  })
}
