#!/usr/bin/env python3
"""Runs the built server on the largest river, with a reading, a figure and a release for every hour
that can have one. That's the most time and memory that a forecast can take.

    stet build && DATA=$(mktemp -d) PORT=8090 PROGRAM=tmp/main kit/bin/with-database slow/largest_releases.py
"""
import os
import subprocess
import sys
from concurrent.futures import ThreadPoolExecutor
from datetime import datetime
from pathlib import Path

sys.path.append(str(Path(__file__).parent.parent / "test"))
from largest import CATCHMENTS, INDIA, PAST_HOURS, PLANNED_HOURS, TOWNS, add_river, call, timed, with_server


def fill(table, values, last_hour):
    """It would take too long to send these one at a time."""
    now = f"'{datetime.now(INDIA).replace(minute=0, second=0, microsecond=0)}'::timestamptz"
    insert = f"""
        insert into {table} select id, {now} + hours * interval '1 hour', {values}
        from catchment, generate_series({-PAST_HOURS}, {last_hour}) hours order by id, hours"""
    subprocess.run(["psql", "-q", os.environ["DATABASE_URL"], "-c", insert], check=True)


def check():
    ids = add_river()
    district = call("POST", "/districts", {"name": "Coast"}, 201)["id"]
    for id in ids[:TOWNS]:
        town = {"name": "Town", "district_id": district, "catchment_id": id, "level_m3_per_hour": 0}
        call("POST", "/towns", town, 201)

    fill("reading", "1000, 1", 0)
    fill("space_figure", "1", 0)
    fill("release", 10**9, PLANNED_HOURS - 1)

    balance = timed("/water-balance")
    assert balance["released_m3"] == CATCHMENTS * 169 * 10**9
    assert balance["runoff_m3"] == sum(balance[f"{p}_m3"] for p in ["stored", "traveling", "discharged"])

    assert [town["status"] for town in timed("/outlook")["items"]] == ["warning"] * TOWNS
    outlook = timed("/towns/1/outlook")
    assert sum(c["m3"] for c in outlook["contributors"]) == sum(f["m3"] for f in outlook["flow"])
    assert all(0 <= c["released_m3"] <= c["m3"] for c in outlook["contributors"])
    assert any(c["released_m3"] > 0 for c in outlook["contributors"])

    assert [town["status"] for town in timed("/outlook?hours=1000")["items"]] == ["warning"] * TOWNS
    tonight = timed("/towns/1/outlook?hours=24")
    assert len(tonight["flow"]) == 24
    assert sum(c["m3"] for c in tonight["contributors"]) == sum(f["m3"] for f in tonight["flow"])

    meetings = timed("/meetings?limit=50")["items"]
    assert len(meetings) == 50
    for surge in [surge for meeting in meetings for surge in meeting["surges"]]:
        assert sum(source["m3"] for source in surge["fed_by"]) == surge["m3"]

    # In a rush everyone is answered.
    paths = ["/outlook", "/towns/1/outlook", "/meetings?limit=50", "/missing-readings", "/water-balance"]
    with ThreadPoolExecutor(15) as pool:
        list(pool.map(timed, paths * 3))


with_server(check)
