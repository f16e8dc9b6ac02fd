#!/usr/bin/env python3
"""Runs the built server on the largest river that it accepts, with every reading present."""
import http.client
import json
import os
import random
import subprocess
import time
from concurrent.futures import ThreadPoolExecutor
from datetime import datetime, timedelta, timezone

CATCHMENTS, LONGEST_JOURNEY, TOWNS = 2000, 336, 200
PAST_HOURS, PLANNED_HOURS = 504 + LONGEST_JOURNEY, 168  # The balance looks back furthest.
TOKEN = "a token for the largest river"
INDIA = timezone(timedelta(hours=5, minutes=30))


def call(method, path, body=None, status=200):
    connection = http.client.HTTPConnection("127.0.0.1", int(os.environ["PORT"]), timeout=60)
    headers = {"authorization": f"Bearer {TOKEN}", "content-type": "application/json"}
    connection.request(method, path, None if body is None else json.dumps(body), headers)
    reply = connection.getresponse()
    text = reply.read()
    connection.close()
    assert reply.status == status, (method, path, reply.status, text[:300])
    return json.loads(text) if text else None


def timed(path):
    began = time.monotonic()
    reply = call("GET", path)
    print(f"{time.monotonic() - began:5.2f} s  GET {path}", flush=True)
    return reply


def wait_until_up():
    for _ in range(300):
        try:
            return call("GET", "/catchments")
        except OSError:
            time.sleep(0.1)
    raise TimeoutError("the server didn't start")


def add_river():
    """A main stem of the longest journey, with the other catchments joining it at random."""
    rng, to_outlet = random.Random(1), {}
    for number in range(CATCHMENTS):
        settings = {"name": f"Catchment {number}", "area_km2": 100_000, "runoff_share": 1}
        hours = 0
        if to_outlet:
            room = [id for id, hours in to_outlet.items() if hours < LONGEST_JOURNEY]
            below = room[-1] if number <= LONGEST_JOURNEY else rng.choice(room)
            settings.update(downstream_id=below, travel_hours=1)
            hours = to_outlet[below] + 1
        to_outlet[call("POST", "/catchments", settings, 201)["id"]] = hours
    return list(to_outlet)


def check():
    ids = add_river()
    extra = {"name": "One too many", "area_km2": 1, "runoff_share": 1}
    assert call("POST", "/catchments", extra, 409)["code"] == "too_many_catchments"

    district = call("POST", "/districts", {"name": "Coast"}, 201)["id"]
    for id in ids[:TOWNS]:
        town = {"name": "Town", "district_id": district, "catchment_id": id, "level_m3_per_hour": 0}
        call("POST", "/towns", town, 201)

    # The most work for finding gaps is when every reading is missing.
    assert all(town["status"] == "incomplete" for town in timed("/outlook")["items"])
    assert len(timed("/missing-readings")["missing_readings"]) == CATCHMENTS

    now = datetime.now(INDIA).replace(minute=0, second=0, microsecond=0)
    hours = [(now - timedelta(hours=age)).isoformat() for age in range(PAST_HOURS + 1)]
    readings = [{"hour_ending": hour, "mm": 1000} for hour in hours]
    report, older = {"readings": readings[:744]}, {"readings": readings[744:]}
    began = time.monotonic()
    with ThreadPoolExecutor(4) as pool:
        for part in [older, report]:
            list(pool.map(lambda id: call("POST", f"/catchments/{id}/rainfall", part, 204), ids))
    print(f"{time.monotonic() - began:5.2f} s  to report {len(ids) * len(hours)} readings")
    for id in ids[::20]:
        figure = {"as_of": hours[160], "space_m3": 10**12}
        call("POST", f"/catchments/{id}/reservoir-space", figure, 204)

    # An hour may have ended since `now`, so count the readings from where the balance starts.
    balance = timed("/water-balance")
    counted = (now - datetime.fromisoformat(balance["since"])) // timedelta(hours=1) + 1
    assert balance["runoff_m3"] - balance["carried_over_m3"] == CATCHMENTS * counted * 10**11
    assert balance["stored_m3"] == 100 * 10**12
    assert balance["runoff_m3"] == sum(balance[f"{p}_m3"] for p in ["stored", "traveling", "discharged"])

    assert [town["status"] for town in timed("/outlook")["items"]] == ["warning"] * TOWNS
    outlook = timed("/towns/1/outlook")
    is_same_hour = outlook["as_of"] == now.isoformat()  # If not, the outlet's own rain has gone by.
    assert len(outlook["contributors"]) == (CATCHMENTS if is_same_hour else CATCHMENTS - 1)
    assert sum(c["m3"] for c in outlook["contributors"]) == sum(f["m3"] for f in outlook["flow"])

    meetings = timed("/meetings?limit=50")["items"]
    assert len(meetings) == 50
    for surge in [surge for meeting in meetings for surge in meeting["surges"]]:
        assert sum(source["m3"] for source in surge["fed_by"]) == surge["m3"]

    # In a rush every officer is answered, and observers can still report.
    with ThreadPoolExecutor(12) as pool:
        outlooks = pool.map(timed, ["/outlook", "/towns/1/outlook"] * 6)
        call("POST", f"/catchments/{ids[0]}/rainfall", report, 204)
        list(outlooks)

    # A forecast needs most memory if each catchment has a figure for every hour. It would take
    # too long to send those one at a time.
    fill = "insert into space_figure select catchment_id, hour_ending, 1 from reading on conflict do nothing"
    subprocess.run(["psql", "-q", os.environ["DATABASE_URL"], "-c", fill], check=True)
    for path in ["/water-balance", "/outlook", "/towns/1/outlook", "/meetings?limit=50"]:
        timed(path)

    # The largest release, from the top of the main stem, makes the longest forecast.
    start, until = now - timedelta(hours=576), now + timedelta(hours=PLANNED_HOURS)
    release = {"from": start.isoformat(), "until": until.isoformat(), "m3_per_hour": 10**9}
    call("POST", f"/catchments/{ids[LONGEST_JOURNEY]}/releases", release, 204)
    assert len(timed(f"/catchments/{ids[LONGEST_JOURNEY]}/releases")["items"]) == 200
    last_hour = until + timedelta(hours=LONGEST_JOURNEY - 1)
    assert timed("/towns/1/outlook")["flow"][-1] == {"hour": last_hour.isoformat(), "m3": 10**9}

    # The most hours that can be asked for reach the end of even that forecast.
    assert timed("/towns/1/outlook?hours=1000")["flow"][-1]["hour"] == last_hour.isoformat()

    # Many observers at once each withdraw as many readings as a report may have.
    withdrawal = {"readings": [{"hour_ending": hour, "mm": None} for hour in hours[:744]]}
    with ThreadPoolExecutor(16) as pool:
        list(pool.map(lambda id: call("POST", f"/catchments/{id}/rainfall", withdrawal, 204), ids[:TOWNS]))
    assert call("GET", f"/catchments/{ids[0]}/rainfall")["items"][0]["hour_ending"] == hours[744]
    towns = timed("/outlook?hours=1")["items"]
    assert all(town["is_incomplete"] for town in towns)
    assert all(town["over_level"] or town["next_over_level"] for town in towns)


def with_server(work):
    server = subprocess.Popen([os.environ["PROGRAM"]], env={**os.environ, "ADMIN_TOKEN": TOKEN})
    try:
        wait_until_up()
        work()
    finally:
        server.terminate()
        server.wait()


if __name__ == "__main__":
    with_server(check)
