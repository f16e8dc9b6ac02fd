// The two rivers that most scenes start from.
import server/scenarios { Reply, TestClient }
import /src/main { with_server }
import ./answers { Status, listed_status, town_outlook }
import ./requests { add_catchment, add_district, add_person, add_town, admin, report }

// ## The valley

// Two rivers join above the town, whose level is 400,000 m³ an hour. Every reading so far is dry.
pub data Valley { east: Int, west: Int, delta: Int, town: Int, officer: TestClient }

pub fn add_valley() -> Valley {
  (district, delta) = (add_district("Cuttack"), add_catchment("Delta"))
  (east, west) = (add_catchment("East", (delta, 5)), add_catchment("West", (delta, 2)))
  for id in [east, west, delta] {
    _ = report(admin(), id, List.filled_by(6, age => (-age, "0")))
  }

  town = add_town("Banki", district, delta, 400_000)
  Valley { east, west, delta, town, officer: add_person("dev", :officer, district).client }
}

pub fn Valley.outlook(self) -> Reply { town_outlook(@town, by: @officer) }

pub fn Valley.status(self) -> Status { listed_status(@outlook()) }

// ## The river with a dam

// Hill flows into Dam in 2 hours, Dam into Plain in 3, and Side into Plain in 1. The town is in
// Plain, and its level is 400,000 m³ an hour.
pub const plain_id = 1
pub const dam_id = 2
pub const hill_id = 3
pub const side_id = 4

// Every reading of the last 600 hours is 0, apart from the `unreported` catchments' hours.
pub fn with_dam(unreported: [(Int, Int)] = [], scene: fn()) {
  with_server(() => {
    expect add_catchment("Plain") == plain_id
    expect add_catchment("Dam", (plain_id, 3)) == dam_id
    expect add_catchment("Hill", (dam_id, 2)) == hill_id
    expect add_catchment("Side", (plain_id, 1)) == side_id
    for id in [plain_id, dam_id, hill_id, side_id] {
      var dry: List<(Int, Str)> = List.filled_by(600, age => (-age, "0"))
      dry.retain(((at, _)) => not unreported.has((id, at)))
      expect report(admin(), id, dry).status() == 204
    }

    _ = add_town("Banki", add_district("Cuttack"), plain_id, 400_000)
    scene()
  })
}
