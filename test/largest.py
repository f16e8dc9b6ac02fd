#!/usr/bin/env python3
"""Runs the built server on the largest river that it accepts, and sends it the largest requests."""
import time
from concurrent.futures import ThreadPoolExecutor
from datetime import datetime, timedelta

import largest_river as river
from largest_river import CATCHMENTS, LONGEST_JOURNEY, PAST_HOURS, PLANNED_HOURS, TOWNS, call, timed

MOST_HOURS = 744  # In one report or release.


def hours_before(now, count):
    return (now - timedelta(hours=count)).isoformat()


def report_of(now, mm, ages=range(MOST_HOURS)):
    return {"readings": [{"hour_ending": hours_before(now, age), "mm": mm} for age in ages]}


def send_report(report, ids, at_once=1):
    with ThreadPoolExecutor(at_once) as pool:
        list(pool.map(lambda id: call("POST", f"/catchments/{id}/rainfall", report, 204), ids))


def check_one_more_catchment_is_refused():
    extra = {"name": "One too many", "area_km2": 1, "runoff_share": 1}
    assert call("POST", "/catchments", extra, 409)["code"] == "too_many_catchments"


def check_with_every_reading_missing():
    """That's the most work for finding gaps."""
    assert all(town["status"] == "incomplete" for town in timed("/outlook")["items"])
    assert len(timed("/missing-readings")["missing_readings"]) == CATCHMENTS


def add_heaviest_rain(ids, now):
    began = time.monotonic()
    for ages in [range(MOST_HOURS, PAST_HOURS + 1), range(MOST_HOURS)]:
        send_report(report_of(now, 1000, ages), ids, at_once=4)
    print(f"{time.monotonic() - began:5.2f} s  to report {len(ids) * (PAST_HOURS + 1)} readings")


def add_100_reservoirs(ids, now):
    for id in ids[::20]:
        figure = {"as_of": hours_before(now, 160), "space_m3": 10**12}
        call("POST", f"/catchments/{id}/reservoir-space", figure, 204)


def check_balance(now):
    balance = timed("/water-balance")

    # An hour may have ended since `now`, so count the readings from where the balance starts.
    counted = (now - datetime.fromisoformat(balance["since"])) // timedelta(hours=1) + 1
    assert balance["runoff_m3"] - balance["carried_over_m3"] == CATCHMENTS * counted * 10**11
    assert balance["stored_m3"] == 100 * 10**12
    river.check_balance_adds_up(balance)


def check_outlooks(now):
    river.check_every_town_is_warned(timed("/outlook"))
    outlook = timed("/towns/1/outlook")
    is_same_hour = outlook["as_of"] == now.isoformat()  # If not, the outlet's own rain has gone by.
    assert len(outlook["contributors"]) == (CATCHMENTS if is_same_hour else CATCHMENTS - 1)
    river.check_contributors_add_up(outlook)


def check_rush(ids, now):
    """Every officer is answered, and observers can still report."""
    with ThreadPoolExecutor(12) as pool:
        outlooks = pool.map(timed, ["/outlook", "/towns/1/outlook"] * 6)
        send_report(report_of(now, 1000), ids[:1])
        list(outlooks)


def check_with_a_figure_for_every_hour():
    """That's when a forecast needs most memory."""
    river.run_sql("""
        insert into space_figure select catchment_id, hour_ending, 1 from reading
        on conflict do nothing""")
    for path in ["/water-balance", "/outlook", "/towns/1/outlook", "/meetings?limit=50"]:
        timed(path)


def check_largest_release(ids, now):
    """From the top of the main stem, it makes the longest forecast."""
    releases = f"/catchments/{ids[LONGEST_JOURNEY]}/releases"
    until = now + timedelta(hours=PLANNED_HOURS)
    release = {"from": hours_before(until, MOST_HOURS), "until": until.isoformat(), "m3_per_hour": 10**9}
    call("POST", releases, release, 204)
    assert len(timed(releases)["items"]) == 200
    last_hour = until + timedelta(hours=LONGEST_JOURNEY - 1)
    assert timed("/towns/1/outlook")["flow"][-1] == {"hour": last_hour.isoformat(), "m3": 10**9}

    # The most hours that can be asked for reach the end of even that forecast.
    assert timed("/towns/1/outlook?hours=1000")["flow"][-1]["hour"] == last_hour.isoformat()


def check_largest_withdrawals(ids, now):
    """Many observers at once each withdraw as many readings as a report may have."""
    send_report(report_of(now, None), ids[:TOWNS], at_once=16)
    latest = call("GET", f"/catchments/{ids[0]}/rainfall")["items"][0]
    assert latest["hour_ending"] == hours_before(now, MOST_HOURS)
    towns = timed("/outlook?hours=1")["items"]
    assert all(town["is_incomplete"] for town in towns)
    assert all(town["over_level"] or town["next_over_level"] for town in towns)


def main():
    """The river takes a while to enter, so each check goes on from what the last one left."""
    ids = river.add_river()
    river.add_towns(ids)
    check_one_more_catchment_is_refused()
    check_with_every_reading_missing()

    now = river.current_hour()
    add_heaviest_rain(ids, now)
    add_100_reservoirs(ids, now)
    check_balance(now)
    check_outlooks(now)
    river.check_largest_page_of_meetings()
    check_rush(ids, now)

    # These change the data.
    check_with_a_figure_for_every_hour()
    check_largest_release(ids, now)
    check_largest_withdrawals(ids, now)


river.with_server(main)
