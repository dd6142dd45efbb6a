#!/usr/bin/env python3
"""A closing needs no more memory with any number of records than with none.

It needs the built server in PROGRAM, an empty database in DATABASE_URL, psql and Linux.
"""
import os
import re
import sys
from datetime import date

sys.path.append(os.path.join(os.path.dirname(__file__), "../test"))
from built_server import account, call, days_from, serving
from large_city import companies, save_days


def peak_megabytes(auditor, month):
    with serving() as server:
        call(auditor, f"/months/{month}/close", {})
        with open(f"/proc/{server.pid}/status") as status:
            return int(re.search(r"VmHWM:\s*(\d+)", status.read())[1]) // 1024


with serving():
    companies(400)
    ana = account("Ana", "auditor")

with_none = peak_megabytes(ana, "2024-01")
for month, day_count in [(3, 5), (5, 31)]:
    save_days(days_from(date(2024, month, 1), day_count))
    peak = peak_megabytes(ana, f"2024-{month:02}")
    print(f"{400 * day_count * 71} records: {peak} MB, against {with_none} with none", flush=True)
    assert peak <= with_none + 4
