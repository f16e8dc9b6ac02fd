// Sending a write again.
import json
import server/scenarios { wait }
import /src/main { with_server }
import /src/model { Peak, Spell }
import ./helpers/answers { listed_spells, town_outlook, town_status }
import ./helpers/requests { add_catchment, add_observer, admin, hour, report, set_space }
import ./helpers/rivers { dam_id, hill_id, with_dam }

with main

test "a late retry doesn't undo a correction, even if its first reply was lost" {
  with_server(() => {
    id = add_catchment("Hills")
    omar = add_observer("omar", id).client
    retrying = omar.with_header("idempotency-key", "first")
    _ = simulate(only: [:lost_reply], () => report(retrying, id, [(0, "5")]))
    expect report(retrying, id, [(0, "5")]).status() == 204
    expect report(omar, id, [(0, "50")]).status() == 204
    expect report(retrying, id, [(0, "5")]).status() == 204
    expect omar.get("/catchments/{id}/rainfall").json_at("items.0.mm") == "50.0"
  })
}

test "a figure needs its hour, so that sending it again can't give its space twice" {
  with_dam(() => {
    _ = report(admin(), hill_id, [(-3, "20"), (-2, "20")])
    _ = set_space(dam_id, -1, 1_000_000)
    warned = town_outlook()
    expect town_status() == :warning
    expect listed_spells(warned)
      == [Spell { from: 3, until: 4, peak: Peak { hour: 3, m3: 1_000_000 } }]

    path = "/catchments/{dam_id}/reservoir-space"
    for no_hour in [`{"space_m3": 1000000}`, `{"space_m3": 1000000, "as_of": null}`] {
      refusal = admin().post(path, no_hour)
      expect town_status() == :warning
      expect refusal.status() == 400 and refusal.text_at("error").contains("as_of")
    }

    expect set_space(dam_id, -1, 1_000_000).status() == 204
    expect admin().get(path).json_at("items")
      == `[{"as_of":"2027-03-01T13:00:00+05:30","space_m3":1000000}]`
    expect town_outlook().body == warned.body
  })
}

type Field = given | null | left_out

// An object with each of these fields, or a null or nothing in its place.
fn sloppy_json(fields: [(Str, Text)]) -> Text {
  members = fields.filter_map(((name, value)) => match each(Field.all) {
    :given => "{json.quote(name)}: {value}"
    :null => "{json.quote(name)}: null"
    :left_out => none
  })

  "\{{members.join(", ")}}"
}

test "whatever a write leaves out, sending it again in a later hour changes nothing" {
  set_time_limit(120s)
  (earlier, later) = (json.quote(hour(-1)), json.quote(hour(5)))
  list = each("rainfall", "reservoir-space", "releases")
  body = match list {
    "rainfall" => "\{\"readings\": [{sloppy_json([("hour_ending", earlier), ("mm", "5")])}]}"
    "reservoir-space" => sloppy_json([("as_of", earlier), ("space_m3", "5")])
    else => sloppy_json([("from", earlier), ("until", later), ("m3_per_hour", "5")])
  }

  with_server(() => {
    path = "/catchments/{add_catchment("Dam")}/{list}"
    status = admin().post(path, body).status()
    saved = admin().get(path).body

    wait(1h)
    expect admin().post(path, body).status() == status
    expect admin().get(path).body == saved
  })
}
