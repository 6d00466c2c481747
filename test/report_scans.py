#!/usr/bin/env python3
"""Saves a large report once Postgres knows that there are few others, and counts how it finds it."""
import os
import subprocess
import time

from largest_map import add_account, segment, submit, with_server

AREAS = 20_000


def psql(statement):
    command = ["psql", os.environ["DATABASE_URL"], "-Atc", statement]
    return subprocess.run(command, check=True, capture_output=True, text=True).stdout


def check():
    editor = add_account("editor")
    for _ in range(20):
        submit(editor, [segment("high", "A", "B", is_main=True)])
    psql("analyze report")
    submit(editor, [segment(f"s{i}", f"a{i}", f"b{i}") for i in range(AREAS // 4)])

    # Each area's foreign key looks its report up once. Postgres publishes its counts a little late.
    for _ in range(120):
        counts = psql("select seq_scan, idx_scan from pg_stat_user_tables where relname = 'report'")
        whole_scans, lookups = map(int, counts.split("|"))
        if whole_scans + lookups >= AREAS:
            break
        submit(editor, [segment("high", "A", "B", is_main=True)])
        time.sleep(0.5)
    assert lookups >= AREAS, counts


if __name__ == "__main__":
    with_server(check)
