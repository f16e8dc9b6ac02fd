// Reads the server's answers as plain values, with each hour as its offset from hour 0.
import json
import server/scenarios { Reply, TestClient }
import /src/hours { Hour }
import /src/model { Meeting, Peak, Spell }
import ./requests { admin, hour, hour_zero }

// The paths of a list's items.
pub fn items(reply: Reply, list: Str) -> List<Text> {
  List.filled_by(reply.int_at("{list}.size"), at => "{list}.{at}")
}

pub fn hours_from_now(reply: Reply, path: Str) -> Int {
  (Hour.read(reply.text_at(path)) else panic("that's no hour")).since(hour_zero())
}

// ## What's been entered

// Gives the hour and the millimeters of a catchment's latest readings.
pub fn latest_readings(id: Int, count: Int) -> List<(Int, Text)> {
  page = admin().get("/catchments/{id}/rainfall?limit={count}")
  items(page, "items").map(item => {
    (hours_from_now(page, "{item}.hour_ending"), page.json_at("{item}.mm"))
  })
}

// ## Outlooks

// Gives the town's own outlook, after checking that its entry in /outlook says just the same.
pub fn town_outlook(id: Int = 1, hours: Int? = none, by: TestClient = admin()) -> Reply {
  query = if hours is some(count) { "?hours={count}" } else { "" }
  (outlook, overview) = (by.get("/towns/{id}/outlook{query}"), by.get("/outlook{query}"))

  // Towns are listed in order of their ids.
  (own, listed) = (json.parse(outlook.body), json.parse(overview.json_at("items.{id - 1}")))
  for field in ["town", "status", "is_incomplete", "peak", "over_level", "next_over_level"] {
    expect listed.root().get(field)?.json() == own.root().get(field)?.json()
  }

  outlook
}

// An outlook's `status` and `is_incomplete` together.
pub type Status = all_clear | incomplete | warning | incomplete_warning

pub fn listed_status(outlook: Reply) -> Status {
  match (outlook.text_at("status"), outlook.json_at("is_incomplete")) {
    ("all_clear", "false") => :all_clear
    ("incomplete", "true") => :incomplete
    ("warning", "false") => :warning
    ("warning", "true") => :incomplete_warning
    else => panic("the status and is_incomplete contradict each other")
  }
}

pub fn town_status() -> Status { listed_status(town_outlook()) }

pub fn hourly_flow(outlook: Reply) -> List<Int> {
  items(outlook, "flow").map(flow => outlook.int_at("{flow}.m3"))
}

pub fn listed_hours(outlook: Reply) -> List<Int> {
  items(outlook, "flow").map(flow => hours_from_now(outlook, "{flow}.hour"))
}

pub fn listed_peak(reply: Reply, path: Str = "peak") -> Peak {
  Peak { hour: hours_from_now(reply, "{path}.hour"), m3: reply.int_at("{path}.m3") }
}

fn listed_spell(reply: Reply, path: Str) -> Spell {
  Spell {
    from: hours_from_now(reply, "{path}.from"),
    until: hours_from_now(reply, "{path}.until"),
    peak: listed_peak(reply, "{path}.peak"),
  }
}

pub fn listed_spells(outlook: Reply) -> List<Spell> {
  items(outlook, "over_level").map(spell => listed_spell(outlook, spell))
}

// It's none only if the field is left out.
pub fn listed_next_spell(outlook: Reply) -> Spell? {
  if not outlook.body.contains("next_over_level") { return none }
  listed_spell(outlook, "next_over_level")
}

pub data Source { id: Int, m3: Int, released: Int = 0 }

pub fn listed_sources(reply: Reply, list: Str = "contributors") -> List<Source> {
  items(reply, list).map(source => Source {
    id: reply.int_at("{source}.catchment.id"),
    m3: reply.int_at("{source}.m3"),
    released: reply.int_at("{source}.released_m3"),
  })
}

// Gives each missing reading's catchment and hour.
pub fn listed_gaps(reply: Reply) -> List<(Int, Int)> {
  var listed = List<(Int, Int)>()
  for gap in items(reply, "missing_readings") {
    id = reply.int_at("{gap}.catchment.id")
    for outage in items(reply, "{gap}.outages") {
      first = hours_from_now(reply, "{outage}.first_hour_ending")
      for offset in first..=hours_from_now(reply, "{outage}.last_hour_ending") {
        listed.push((id, offset))
      }
    }
  }

  listed
}

// ## Meetings

pub fn listed_meetings(page: Reply) -> List<Meeting> {
  items(page, "items").map(meeting => Meeting {
    id: page.int_at("{meeting}.catchment.id"),
    from: hours_from_now(page, "{meeting}.from"),
    until: hours_from_now(page, "{meeting}.until"),
    is_incomplete: json.decode<Bool>(page.json_at("{meeting}.is_incomplete")),
    peak: page.int_at("{meeting}.peak_inflow.m3"),
    surges: items(page, "{meeting}.surges").map(surge => {
      (page.int_at("{surge}.tributary.id"), page.int_at("{surge}.m3"))
    }),
  })
}

// ## The water balance

// In cubic meters. A test leaves out the amounts that it expects to be 0.
pub data Balance {
  runoff: Int = 0,
  carried_over: Int = 0,
  released: Int = 0,
  stored: Int = 0,
  traveling: Int = 0,
  discharged: Int = 0,
}

pub fn listed_balance(reply: Reply) -> Balance {
  Balance {
    runoff: reply.int_at("runoff_m3"),
    carried_over: reply.int_at("carried_over_m3"),
    released: reply.int_at("released_m3"),
    stored: reply.int_at("stored_m3"),
    traveling: reply.int_at("traveling_m3"),
    discharged: reply.int_at("discharged_m3"),
  }
}

pub fn balance(at: Int? = none) -> Balance {
  query = if at is some(offset) { "?at={hour(offset).percent_encode()}" } else { "" }
  listed_balance(admin().get("/water-balance{query}"))
}
