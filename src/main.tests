// These tests run the real server beside an empty database, on a simulated network and clock.
import json
import keys { FakeKeys }
import tasks
import server/db { Schema }
import server/scenarios { Reply, TestClient, anonymous, as_user }
import server/test_db

with scenarios

const admin_token: Str = "the admin's token for tests"

// The test database accepts any client, so its password is empty.
with Keys, KeyChecks =
  FakeKeys.with_keys([("DATABASE_URL", "".bytes), ("ADMIN_TOKEN", admin_token.bytes)])

fn with_server(scene: fn()) { test_db.run(main, database.Migrations.steps, scene) }

fn with_token(name: Str, token: Str) -> TestClient {
  as_user(name).with_header("authorization", "Bearer {token}")
}

fn admin() -> TestClient { with_token("admin", admin_token) }

// ## Accounts

data Person { id: Int, client: TestClient }

fn add_person(name: Str, role: Role) -> Person {
  body = json.object().put("name", name).put("role", role).finish()
  id = admin().post("/accounts", body).int_at("id")
  Person { id, client: with_token(name, admin().post("/accounts/{id}/token", "").text_at("token")) }
}

test "only the admin hands out tokens, and a replaced or revoked one stops working" {
  with_server(() => {
    hema = add_person("hema", :hydrologist)
    path = "/accounts/{hema.id}/token"
    expect admin().get("/accounts").text_at("items.1.role") == "hydrologist"
    expect anonymous().get("/accounts").status() == 401
    expect hema.client.post(path, "").status() == 403

    renewed = with_token("hema again", admin().post(path, "").text_at("token"))
    expect hema.client.get("/accounts").status() == 401
    expect renewed.get("/accounts").status() == 403
    expect admin().delete(path).status() == 204
    expect renewed.get("/accounts").status() == 401
  })
}

// ## The river network

// It has 100 km², and half of its rain runs off, so 1 mm makes 50,000 m³.
fn catchment_json(name: Str, downstream: (Int, Int)? = none) -> Text {
  link = if downstream is some((id, hours)) {
    ", \"downstream_id\": {id}, \"travel_hours\": {hours}"
  } else {
    ""
  }

  "\{\"name\": {json.quote(name)}, \"area_km2\": 100, \"runoff_share\": 0.5{link}}"
}

fn add_catchment(name: Str, downstream: (Int, Int)? = none) -> Int {
  admin().post("/catchments", catchment_json(name, downstream)).int_at("id")
}

fn link(from: Int, to: Int, hours: Int = 1) -> Reply {
  body = json.object().put("downstream_id", to).put("travel_hours", hours).finish()
  admin().patch("/catchments/{from}", body)
}

test "a hydrologist adds, changes and removes catchments" {
  with_server(() => {
    hema = add_person("hema", :hydrologist).client
    delta = hema.post("/catchments", catchment_json("Delta")).int_at("id")
    hills = hema.post("/catchments", catchment_json("Hills", (delta, 6))).int_at("id")
    expect hema.patch("/catchments/{hills}", `{"runoff_share": 0.625}`).status() == 204
    expect hema.get("/catchments/{hills}").body
      == `{"id":2,"name":"Hills","area_km2":100.00,"runoff_share":0.625,"downstream_id":1,"travel_hours":6}`

    expect hema.delete("/catchments/{delta}").status() == 409
    unlink = `{"downstream_id": null, "travel_hours": null}`
    expect hema.patch("/catchments/{hills}", unlink).status() == 204
    expect hema.delete("/catchments/{delta}").status() == 204
    expect hema.get("/catchments").int_at("items.size") == 1
  })
}

test "a change that makes no sense as a river is refused" {
  with_server(() => {
    delta = add_catchment("Delta")
    hills = add_catchment("Hills", (delta, 300))
    expect link(delta, hills).text_at("code") == "circle"
    expect link(delta, delta).text_at("code") == "circle"
    expect link(delta, 99).text_at("code") == "unknown_downstream"
    expect admin().post("/catchments", catchment_json("Lost", (0, 1))).text_at("code")
      == "unknown_downstream"
    expect link(delta, add_catchment("Coast"), 37).text_at("code") == "journey_too_long"

    for bad in [
      `{"travel_hours": 0}`,
      `{"travel_hours": null}`,
      `{"runoff_share": 1.001}`,
      `{"area_km2": 0}`,
      `{"area_km2": 1.234}`,
      `{"name": " "}`,
      `{"id": 7}`,
    ] {
      expect admin().patch("/catchments/{hills}", bad).status() == 400
    }
  })
}

test "two links that are made at once can't close a circle" {
  with_server(() => {
    ids = [add_catchment("East"), add_catchment("West")]
    statuses = tasks.map_index(2, i => link(ids[i], ids[1 - i]).status())
    expect statuses.sorted() == [204, 409]
  })
}
