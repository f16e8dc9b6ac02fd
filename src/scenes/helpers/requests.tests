// What scenes send to the server. An hour is given as its offset from the one that a scene begins
// in.
import json
import server/scenarios { Reply, TestClient, as_user }
import /src/access { Role }
import /src/hours { Hour }
import /src/main { admin_token }

// ## Hours

// The clock starts at 14:30 in India, so hour 0 is 14:00 on 2027-03-01.
pub fn hour_zero() -> Hour {
  Hour.read("2027-03-01T14:00:00+05:30") else panic("that's an hour")
}

pub fn hour(offset: Int) -> Text { "{hour_zero().plus(offset)}" }

// ## Accounts

pub fn with_token(name: Str, token: Str) -> TestClient {
  as_user(name).with_header("authorization", "Bearer {token}")
}

pub fn admin() -> TestClient { with_token("admin", admin_token) }

pub data Person { id: Int, client: TestClient }

pub fn add_person(name: Str, role: Role, district_id: Int? = none) -> Person {
  body = json.object().put("name", name).put("role", role).put("district_id", district_id).finish()
  id = admin().post("/accounts", body).int_at("id")
  Person { id, client: with_token(name, admin().post("/accounts/{id}/token", "").text_at("token")) }
}

pub fn add_observer(name: Str, catchment_id: Int) -> Person {
  observer = add_person(name, :observer)
  expect admin().put("/accounts/{observer.id}/catchments/{catchment_id}", "").status() == 204
  observer
}

// ## Places

// It has 100 km², and half of its rain runs off, so 1 mm makes 50,000 m³.
pub fn catchment_json(name: Str, downstream: (Int, Int)? = none) -> Text {
  link = if downstream is some((id, hours)) {
    ", \"downstream_id\": {id}, \"travel_hours\": {hours}"
  } else {
    ""
  }

  "\{\"name\": {json.quote(name)}, \"area_km2\": 100, \"runoff_share\": 0.5{link}}"
}

pub fn add_catchment(name: Str, downstream: (Int, Int)? = none) -> Int {
  admin().post("/catchments", catchment_json(name, downstream)).int_at("id")
}

pub fn link(from: Int, to: Int, hours: Int = 1) -> Reply {
  body = json.object().put("downstream_id", to).put("travel_hours", hours).finish()
  admin().patch("/catchments/{from}", body)
}

pub fn add_district(name: Str) -> Int {
  admin().post("/districts", json.object().put("name", name).finish()).int_at("id")
}

pub fn town_json(name: Str, district_id: Int, catchment_id: Int, level: Int) -> Text {
  json.object()
    .put("name", name)
    .put("district_id", district_id)
    .put("catchment_id", catchment_id)
    .put("level_m3_per_hour", level)
    .finish()
}

pub fn add_town(name: Str, district_id: Int, catchment_id: Int, level: Int) -> Int {
  admin().post("/towns", town_json(name, district_id, catchment_id, level)).int_at("id")
}

// ## Water

pub const no_mm: Str = "left out"

// Each reading is the hour that it ends at, and its millimeters as JSON, or `no_mm`.
pub fn report(client: TestClient, id: Int, readings: [(Int, Str)]) -> Reply {
  items = readings.map(((offset, mm)) => {
    amount = if mm == no_mm { "" } else { ", \"mm\": {mm}" }
    "\{\"hour_ending\": \"{hour(offset)}\"{amount}}"
  })

  client.post("/catchments/{id}/rainfall", "\{\"readings\": [{items.join(", ")}]}")
}

pub fn set_space(id: Int, as_of: Int, space: Int, by: TestClient = admin()) -> Reply {
  body = json.object().put("as_of", hour(as_of)).put("space_m3", space).finish()
  by.post("/catchments/{id}/reservoir-space", body)
}

pub fn release_json(from: Str, until: Str, m3: Str) -> Text {
  "\{\"from\": \"{from}\", \"until\": \"{until}\", \"m3_per_hour\": {m3}}"
}

pub fn release(id: Int, from: Int, until: Int, m3: Int, by: TestClient = admin()) -> Reply {
  by.post("/catchments/{id}/releases", release_json(hour(from), hour(until), "{m3}"))
}
