// Accounts, their tokens, and who may see and change what.
import server/access_test { Customer }
import server/request_search
import server/scenarios { anonymous }
import server/two_worlds
import /src/access { Role }
import /src/main { with_server }
import ./helpers/requests {
  Person, add_catchment, add_district, add_observer, add_person, add_town, admin, catchment_json,
  link, release, report, set_space, town_json, with_token,
}
import ./helpers/rivers { add_valley }

with main

// ## Tokens

test "only the admin hands out tokens, and a replaced or revoked one stops working" {
  with_server(() => {
    hema = add_person("hema", :hydrologist)
    path = "/accounts/{hema.id}/token"
    expect admin().get("/accounts").text_at("items.1.role") == "hydrologist"
    expect anonymous().get("/accounts").status() == 401
    expect hema.client.post(path, "").status() == 403

    renewed = with_token("hema again", admin().post(path, "").text_at("token"))
    expect hema.client.get("/accounts").status() == 401
    expect renewed.get("/accounts").status() == 403
    expect admin().delete(path).status() == 204
    expect renewed.get("/accounts").status() == 401
  })
}

test "any account's old token stops working exactly when it's said to be revoked or replaced" {
  with_server(() => {
    district = add_district("Puri")
    var people: List<Person> = [Person { id: 1, client: admin() }]
    for role in Role.all {
      people.push(add_person("{role}", role, if role is :officer { district } else { none }))
    }

    (boss, method) = (add_person("boss", :admin).client, each("POST", "DELETE"))
    for person in people {
      path = "/accounts/{person.id}/token"
      reply = if method == "POST" { boss.post(path, "") } else { boss.delete(path) }
      expect person.client.get("/districts").status()
        == if reply.status() < 300 { 401 } else { 200 }
    }
  })
}

test "revoking the first admin's token isn't reported as done while it still works" {
  with_server(() => {
    expect admin().delete("/accounts/1/token").status() == 409
    expect admin().post("/accounts/1/token", "").status() == 409
    expect admin().get("/accounts").status() == 200
  })
}

// ## Who may do what

test "an officer sees the towns that are in their district now" {
  with_server(() => {
    (cuttack, puri, delta) = (add_district("Cuttack"), add_district("Puri"), add_catchment("Delta"))
    (banki, gop) = (add_town("Banki", cuttack, delta, 10), add_town("Gop", puri, delta, 10))
    dev = add_person("dev", :officer, cuttack).client
    expect dev.get("/towns").json_at("items")
      == `[{"id":1,"name":"Banki","district_id":1,"catchment_id":1,"level_m3_per_hour":10}]`
    expect dev.get("/towns/{gop}").status() == 404
    expect add_observer("omar", delta).client.get("/towns").int_at("items.size") == 0
    expect add_person("hema", :hydrologist).client.get("/towns").int_at("items.size") == 2

    expect admin().patch("/towns/{banki}", `{"district_id": 2}`).status() == 204
    expect dev.get("/towns/{banki}").status() == 404
  })
}

test "another district's officer isn't shown the outlook" {
  with_server(() => {
    valley = add_valley()
    other = add_person("piya", :officer, add_district("Puri")).client
    expect other.get("/towns/{valley.town}/outlook").status() == 404
    expect other.get("/towns/{valley.town}/outlook?hours=1").status() == 404
    expect other.get("/outlook").int_at("items.size") == 0
    expect other.get("/outlook?hours=1").int_at("items.size") == 0
    expect valley.officer.get("/towns/{valley.town}/outlook?hours=1").int_at("flow.size") == 1
  })
}

test "each write is refused to every role that it isn't for" {
  with_server(() => {
    valley = add_valley()
    (omar, hema) = (add_observer("omar", valley.east), add_person("hema", :hydrologist).client)
    (east, town) = ("/catchments/{valley.east}", "/towns/{valley.town}")
    for client in [omar.client, valley.officer] {
      expect client.post("/catchments", catchment_json("New")).status() == 403
      expect client.patch(east, `{"runoff_share": 0}`).status() == 403
      expect client.delete(east).status() == 403
      expect set_space(valley.east, 0, 9, client).status() == 403
      expect release(valley.east, 0, 1, 9, client).status() == 403
      expect client.post("/towns", town_json("New", 1, valley.east, 1)).status() == 403
      expect client.patch(town, `{"level_m3_per_hour": 9}`).status() == 403
      expect client.delete(town).status() == 403
      expect report(client, valley.west, [(0, "1")]).status() == 403
    }

    for client in [omar.client, valley.officer, hema] {
      expect client.post("/accounts", `{"name": "me", "role": "admin"}`).status() == 403
      expect client.post("/accounts/1/token", "").status() == 403
      expect client.delete("/accounts/{omar.id}/token").status() == 403
      expect client.put("/accounts/{omar.id}/catchments/{valley.west}", "").status() == 403
      expect client.delete("/accounts/{omar.id}/catchments/{valley.east}").status() == 403
      expect client.post("/districts", `{"name": "New"}`).status() == 403
    }

    dev = add_person("dev", :officer, 1)
    expect admin().put("/accounts/{dev.id}/catchments/{valley.west}", "").status() == 409
    expect report(hema, valley.west, [(0, "1")]).status() == 204
  })
}

// Districts and catchments are for all to see, so only the towns and the people have the name.
fn set_up_district(name: Str) -> Customer {
  count = admin().get("/districts").int_at("items.size")
  (district, delta) = (add_district("District {count}"), add_catchment("Delta"))
  for town in ["{name} east", "{name} west"] { _ = add_town(town, district, delta, 10) }

  officer = add_person(name, :officer, district).client
  for list in ["/towns", "/outlook"] {
    _ = officer.get("{list}?after={officer.get("{list}?limit=1").text_at("next")}")
  }

  observer = add_observer("{name} observer", delta)
  _ = report(observer.client, delta, [(-1, "1"), (0, "2")])
  _ = set_space(delta, 0, 5)
  _ = release(delta, 0, 2, 5)
  _ = link(add_catchment("Hills", (delta, 1)), delta, 2)
  _ = add_person("admin {count}", :admin)
  hydrologist = add_person("hydrologist {count}", :hydrologist).client

  Customer {
    people: [officer, observer.client],
    staff: [admin(), hydrologist],
    staff_only: ["/accounts/*", "POST /towns", "PATCH /towns/:id", "DELETE /towns/:id"],
    refused: [
      (officer, "POST PUT PATCH DELETE /*"),
      (observer.client, "POST PUT PATCH DELETE /* except /catchments/:id/rainfall"),
      (hydrologist, "/accounts/*"),
      (hydrologist, "POST /districts"),
    ],
  }
}

// This finds each route by itself, including any that's added later.
test "each route keeps districts' towns apart" {
  set_time_limit(5m)
  access_test.run(with_server, set_up_district, [
    :shared("/catchments/*"),
    :shared("/districts"),
    :shared("/meetings"),
    :shared("/missing-readings"),
    :shared("/water-balance"),
  ])
}

test "no reply tells an officer or an observer that another district has a town" {
  set_time_limit(5m)
  two_worlds.run(with_server, worlds => {
    (valley, puri) = (add_valley(), add_district("Puri"))
    (piya, omar) =
      (add_person("piya", :officer, puri).client, add_observer("omar", valley.east).client)
    _ = report(admin(), valley.east, [(0, "9")])
    _ = worlds.secretly(
      owner: piya,
      outsiders: [valley.officer, omar, anonymous()],
      () => admin().post("/towns", town_json("Gop", puri, valley.east, 10)),
    )
    worlds.also_get(["/towns?limit=1", "/outlook?limit=1"])
  })
}

// A seed takes about 15 seconds, so this tries two of the 128.
test "no request makes the server panic or send a 500" {
  set_time_limit(5m)
  request_search.run(with_server, each(0, 1), set_up_district)
}
