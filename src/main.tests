// These tests run the real server beside an empty database, on a simulated network and clock.
import json
import keys { FakeKeys }
import server/db { Schema }
import server/scenarios { TestClient, anonymous, as_user }
import server/test_db

with scenarios

const admin_token: Str = "the admin's token for tests"

// The test database accepts any client, so its password is empty.
with Keys, KeyChecks =
  FakeKeys.with_keys([("DATABASE_URL", "".bytes), ("ADMIN_TOKEN", admin_token.bytes)])

fn with_server(scene: fn()) { test_db.run(main, database.Migrations.steps, scene) }

fn with_token(name: Str, token: Str) -> TestClient {
  as_user(name).with_header("authorization", "Bearer {token}")
}

fn admin() -> TestClient { with_token("admin", admin_token) }

// ## Accounts

data Person { id: Int, client: TestClient }

fn add_person(name: Str, role: Role) -> Person {
  body = json.object().put("name", name).put("role", role).finish()
  id = admin().post("/accounts", body).int_at("id")
  Person { id, client: with_token(name, admin().post("/accounts/{id}/token", "").text_at("token")) }
}

test "only the admin hands out tokens, and a replaced or revoked one stops working" {
  with_server(() => {
    hema = add_person("hema", :hydrologist)
    path = "/accounts/{hema.id}/token"
    expect admin().get("/accounts").text_at("items.1.role") == "hydrologist"
    expect anonymous().get("/accounts").status() == 401
    expect hema.client.post(path, "").status() == 403

    renewed = with_token("hema again", admin().post(path, "").text_at("token"))
    expect hema.client.get("/accounts").status() == 401
    expect renewed.get("/accounts").status() == 403
    expect admin().delete(path).status() == 204
    expect renewed.get("/accounts").status() == 401
  })
}
