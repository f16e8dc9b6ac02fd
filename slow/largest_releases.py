#!/usr/bin/env python3
"""Runs the built server on the largest river, with a reading, a figure and a release for every hour
that can have one. That's the most time and memory that a forecast can take.

    stet build && DATA=$(mktemp -d) PORT=8090 PROGRAM=tmp/main kit/bin/with-database slow/largest_releases.py
"""
import sys
from concurrent.futures import ThreadPoolExecutor
from pathlib import Path

sys.path.append(str(Path(__file__).parent.parent / "test"))
import largest_river as river
from largest_river import CATCHMENTS, PAST_HOURS, PLANNED_HOURS, timed


def fill(table, values, last_hour):
    now = f"'{river.current_hour()}'::timestamptz"
    river.run_sql(f"""
        insert into {table} select id, {now} + hours * interval '1 hour', {values}
        from catchment, generate_series({-PAST_HOURS}, {last_hour}) hours order by id, hours""")


def check_balance():
    balance = timed("/water-balance")
    assert balance["released_m3"] == CATCHMENTS * 169 * 10**9
    river.check_balance_adds_up(balance)


def check_outlooks():
    river.check_every_town_is_warned(timed("/outlook"))
    outlook = timed("/towns/1/outlook")
    river.check_contributors_add_up(outlook)
    assert all(0 <= c["released_m3"] <= c["m3"] for c in outlook["contributors"])
    assert any(c["released_m3"] > 0 for c in outlook["contributors"])


def check_next_hours():
    river.check_every_town_is_warned(timed("/outlook?hours=1000"))
    tonight = timed("/towns/1/outlook?hours=24")
    assert len(tonight["flow"]) == 24
    river.check_contributors_add_up(tonight)


def check_rush():
    """Everyone is answered."""
    paths = ["/outlook", "/towns/1/outlook", "/meetings?limit=50", "/missing-readings", "/water-balance"]
    with ThreadPoolExecutor(15) as pool:
        list(pool.map(timed, paths * 3))


def main():
    river.add_towns(river.add_river())
    fill("reading", "1000, 1", 0)
    fill("space_figure", "1", 0)
    fill("release", 10**9, PLANNED_HOURS - 1)

    check_balance()
    check_outlooks()
    check_next_hours()
    river.check_largest_page_of_meetings()
    check_rush()


river.with_server(main)
