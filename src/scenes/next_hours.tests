// Asking for just the next few `hours` of an outlook.
import /src/main
import /src/model { Peak, Spell }
import ./helpers/answers {
  Source, items, listed_gaps, listed_hours, listed_next_spell, listed_peak, listed_sources,
  listed_spells, listed_status, town_outlook,
}
import ./helpers/requests { add_town, admin, release, report }
import ./helpers/rivers { dam_id, hill_id, plain_id, side_id, with_dam }

with main

fn first_hours(count: Int) -> List<Int> { List.filled_by(count, at => at) }

// The spells that `add_rain_tonight_and_a_later_release` brings.
const tonight = Spell { from: 1, until: 2, peak: Peak { hour: 1, m3: 500_000 } }
const next_week = Spell { from: 103, until: 113, peak: Peak { hour: 103, m3: 600_000 } }

fn add_rain_tonight_and_a_later_release() {
  expect report(admin(), side_id, [(0, "10")]).status() == 204
  expect release(dam_id, 100, 110, 600_000).status() == 204
}

test "a large release next week doesn't hide tonight's water" {
  with_dam(() => {
    add_rain_tonight_and_a_later_release()
    whole = town_outlook()
    expect listed_peak(whole) == Peak { hour: 103, m3: 600_000 }
      and listed_hours(whole) == first_hours(115)
    expect listed_spells(whole) == [tonight, next_week]

    for count in [24, 103] {
      outlook = town_outlook(hours: count)
      expect listed_status(outlook) == :warning and listed_hours(outlook) == first_hours(count)
      expect listed_peak(outlook) == Peak { hour: 1, m3: 500_000 }
      expect listed_spells(outlook) == [tonight]
      expect listed_sources(outlook) == [Source { id: side_id, m3: 500_000 }]
    }
  })
}

test "a spell that begins in the hours is shown whole, but only its water in them is shared out" {
  with_dam(() => {
    add_rain_tonight_and_a_later_release()
    outlook = town_outlook(hours: 105)
    expect listed_hours(outlook) == first_hours(105)
    expect listed_peak(outlook) == Peak { hour: 103, m3: 600_000 }
    expect listed_spells(outlook) == [tonight, next_week]
    expect listed_sources(outlook) == [
      Source { id: dam_id, m3: 1_200_000, released: 1_200_000 },
      Source { id: side_id, m3: 500_000 },
    ]
  })
}

test "a spell that's under way keeps its own peak, even if that's after the hours" {
  with_dam(() => {
    _ = release(dam_id, -5, 0, 450_000)
    _ = release(dam_id, 0, 2, 700_000)
    outlook = town_outlook(hours: 2)
    expect listed_status(outlook) == :warning
    expect listed_peak(outlook) == Peak { hour: 0, m3: 450_000 }
    expect listed_spells(outlook)
      == [Spell { from: 0, until: 5, peak: Peak { hour: 3, m3: 700_000 } }]
    expect listed_sources(outlook) == [Source { id: dam_id, m3: 900_000, released: 900_000 }]
  })
}

test "if none of the hours is over the level, the water of them all is shared out" {
  with_dam(() => {
    _ = report(admin(), side_id, [(0, "2")])
    _ = report(admin(), hill_id, [(0, "6")])
    (one, five, whole) = (town_outlook(hours: 1), town_outlook(hours: 5), town_outlook())
    for outlook in [one, five, whole] { expect listed_status(outlook) == :all_clear }

    expect listed_hours(one) == [0]
    expect listed_peak(one) == Peak { hour: 0, m3: 0 }
    expect listed_sources(one).is_empty()
    expect listed_peak(five) == Peak { hour: 1, m3: 100_000 }
    expect listed_sources(five) == [Source { id: side_id, m3: 100_000 }]
    expect listed_peak(whole) == Peak { hour: 5, m3: 300_000 }
    expect listed_sources(whole)
      == [Source { id: hill_id, m3: 300_000 }, Source { id: side_id, m3: 100_000 }]
    for count in [6, 1_000] { expect town_outlook(hours: count).body == whole.body }
  })
}

test "a town is still warned if its level is only passed after the hours" {
  with_dam(() => {
    _ = report(admin(), side_id, [(0, "2")])
    _ = release(dam_id, 21, 22, 600_000)
    outlook = town_outlook(hours: 24)
    expect listed_status(outlook) == :warning and listed_spells(outlook).is_empty()
    expect listed_peak(outlook) == Peak { hour: 1, m3: 100_000 }
    expect listed_sources(outlook) == [Source { id: side_id, m3: 100_000 }]
  })
}

test "a town is told of the first spell that begins after the hours" {
  with_dam(() => {
    _ = report(admin(), hill_id, [(0, "12")])
    _ = release(dam_id, 100, 110, 700_000)
    rain = Spell { from: 5, until: 6, peak: Peak { hour: 5, m3: 600_000 } }
    released = Spell { from: 103, until: 113, peak: Peak { hour: 103, m3: 700_000 } }

    outlook = town_outlook(hours: 5)
    expect listed_status(outlook) == :warning
    expect listed_peak(outlook) == Peak { hour: 0, m3: 0 }
    expect listed_spells(outlook).is_empty() and listed_next_spell(outlook) == rain
    for longer in [town_outlook(hours: 6), town_outlook(hours: 103)] {
      expect listed_spells(longer) == [rain] and listed_next_spell(longer) == released
    }

    for whole in [town_outlook(hours: 104), town_outlook()] {
      expect listed_spells(whole) == [rain, released] and listed_next_spell(whole) is none
    }
  })
}

test "a later flow that only equals the level is no spell" {
  with_dam(() => {
    _ = report(admin(), hill_id, [(0, "8")])
    outlook = town_outlook(hours: 1)
    expect listed_status(outlook) == :all_clear and listed_next_spell(outlook) is none
  })
}

test "a missing reading makes a town incomplete, whether its rain is due in the hours or after" {
  // The first one's rain would pass the town in hour 0, and the others' in hours 1 and 5.
  (id, at) = each((side_id, -1), (side_id, 0), (hill_id, 0))
  with_dam([(id, at)], () => {
    outlook = town_outlook(hours: 1)
    expect listed_status(outlook) == :incomplete
    expect listed_gaps(outlook) == [(id, at)]
  })
}

test "the hours apply to every town, on each page" {
  with_dam(() => {
    add_rain_tonight_and_a_later_release()
    for _ in 0..200 { _ = add_town("Town", 1, plain_id, 400_000) }
    first = admin().get("/outlook?hours=24")
    last = admin().get("/outlook?after={first.text_at("next")}&hours=24")
    expect first.int_at("items.size") == 200 and last.int_at("items.size") == 1
    expect last.int_at("items.0.town.id") == 201
    for page in [first, last] {
      for town in items(page, "items") {
        expect listed_peak(page, "{town}.peak") == Peak { hour: 1, m3: 500_000 }
      }
    }
  })
}

test "hours that aren't a whole number from 1 to 1,000 are refused" {
  with_dam(() => {
    for bad in ["0", "-1", "1.5", "1001", "soon", "", "1e1", "99999999999999999999", "1&hours=2"] {
      expect admin().get("/towns/1/outlook?hours={bad}").status() == 400
      expect admin().get("/outlook?hours={bad}").status() == 400
    }
  })
}
