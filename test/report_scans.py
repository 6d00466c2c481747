#!/usr/bin/env python3
"""Saves a large report once Postgres knows that there are few others, and counts how it finds it."""
import time

from client import Team, psql, with_server
from maps import scattered, segment

AREAS = 20_000


def check():
    team = Team()
    for _ in range(20):
        team.submit([segment("high", "A", "B", is_main=True)])
    psql("analyze report")
    team.submit(scattered(AREAS // 4))

    # Each area's foreign key looks its report up once. Postgres publishes its counts a little late.
    for _ in range(120):
        counts = psql("select seq_scan, idx_scan from pg_stat_user_tables where relname = 'report'")
        whole_scans, lookups = map(int, counts.split("|"))
        if whole_scans + lookups >= AREAS:
            break
        team.submit([segment("high", "A", "B", is_main=True)])
        time.sleep(0.5)
    assert lookups >= AREAS, counts


if __name__ == "__main__":
    with_server(check)
