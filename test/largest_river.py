"""The largest river that the server accepts, and the checks that test/largest.py and
slow/largest_releases.py both make of it."""
import http.client
import json
import os
import random
import subprocess
import time
from datetime import datetime, timedelta, timezone

CATCHMENTS, LONGEST_JOURNEY, TOWNS = 2000, 336, 200
PAST_HOURS, PLANNED_HOURS = 504 + LONGEST_JOURNEY, 168  # The balance looks back furthest.
TOKEN = "a token for the largest river"
INDIA = timezone(timedelta(hours=5, minutes=30))


def call(method, path, body=None, status=200):
    connection = http.client.HTTPConnection("127.0.0.1", int(os.environ["PORT"]), timeout=60)
    headers = {"authorization": f"Bearer {TOKEN}", "content-type": "application/json"}
    connection.request(method, path, None if body is None else json.dumps(body), headers)
    reply = connection.getresponse()
    text = reply.read()
    connection.close()
    assert reply.status == status, (method, path, reply.status, text[:300])
    return json.loads(text) if text else None


def timed(path):
    began = time.monotonic()
    reply = call("GET", path)
    print(f"{time.monotonic() - began:5.2f} s  GET {path}", flush=True)
    return reply


def run_sql(statement):
    """For data that would take too long to send one request at a time."""
    subprocess.run(["psql", "-q", os.environ["DATABASE_URL"], "-c", statement], check=True)


def current_hour():
    return datetime.now(INDIA).replace(minute=0, second=0, microsecond=0)


def wait_until_up():
    for _ in range(300):
        try:
            return call("GET", "/catchments")
        except OSError:
            time.sleep(0.1)
    raise TimeoutError("the server didn't start")


def with_server(work):
    server = subprocess.Popen([os.environ["PROGRAM"]], env={**os.environ, "ADMIN_TOKEN": TOKEN})
    try:
        wait_until_up()
        work()
    finally:
        server.terminate()
        server.wait()


def add_river():
    """A main stem of the longest journey, with the other catchments joining it at random."""
    rng, to_outlet = random.Random(1), {}
    for number in range(CATCHMENTS):
        settings = {"name": f"Catchment {number}", "area_km2": 100_000, "runoff_share": 1}
        hours = 0
        if to_outlet:
            room = [id for id, hours in to_outlet.items() if hours < LONGEST_JOURNEY]
            below = room[-1] if number <= LONGEST_JOURNEY else rng.choice(room)
            settings.update(downstream_id=below, travel_hours=1)
            hours = to_outlet[below] + 1
        to_outlet[call("POST", "/catchments", settings, 201)["id"]] = hours
    return list(to_outlet)


def add_towns(ids):
    """A full page of towns, which any water at all will warn. Town 1 is at the outlet."""
    district = call("POST", "/districts", {"name": "Coast"}, 201)["id"]
    for id in ids[:TOWNS]:
        town = {"name": "Town", "district_id": district, "catchment_id": id, "level_m3_per_hour": 0}
        call("POST", "/towns", town, 201)


def check_every_town_is_warned(overview):
    assert [town["status"] for town in overview["items"]] == ["warning"] * TOWNS


def check_balance_adds_up(balance):
    assert balance["runoff_m3"] == balance["stored_m3"] + balance["traveling_m3"] + balance["discharged_m3"]


def check_contributors_add_up(outlook):
    assert sum(c["m3"] for c in outlook["contributors"]) == sum(f["m3"] for f in outlook["flow"])


def check_largest_page_of_meetings():
    meetings = timed("/meetings?limit=50")["items"]
    assert len(meetings) == 50
    for surge in [surge for meeting in meetings for surge in meeting["surges"]]:
        assert sum(source["m3"] for source in surge["fed_by"]) == surge["m3"]
