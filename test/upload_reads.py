#!/usr/bin/env python3
"""An upload of any shape reads only about as many records as its own routes have on its own days.

This goes by Postgres's counts and not by time, so a short history shows it, whichever statement,
trigger or constraint does the reading.
"""
import random
import time
from datetime import date

from built_server import JANUARY, call, serving
from large_city import MINUTES, companies, save_days, sql, trip_record

SAVED_DAYS = JANUARY[:20]


def records_read():
    # A session may keep its counts to itself until it ends.
    others = "select count(*) - 1 from pg_stat_activity where datname = current_database() and usename = user"
    for _ in range(600):
        if sql(others) == "0":
            return int(sql("""
                select seq_tup_read + (select sum(idx_tup_read) from pg_stat_user_indexes where relname = 'record')
                from pg_stat_user_tables where relname = 'record'
                """))
        time.sleep(0.1)
    raise SystemExit("the server's sessions didn't end")


with serving():
    city = companies(80)
save_days(SAVED_DAYS)
sql("analyze record")

for seed in range(12):
    draw = random.Random(seed)
    operator, owned = draw.choice(city)
    routes = draw.sample(owned, draw.choice([1, 5, 10, 20]))
    days = draw.sample(SAVED_DAYS[-3:] + [date(2024, 2, 1 + seed)], draw.randint(1, 4))
    minutes = draw.sample(MINUTES, draw.choice([1, 10, len(MINUTES)]))
    batch = [trip_record(route, day, minute) for route in routes for day in days for minute in minutes]

    before = records_read()
    with serving():
        call(operator, "/records", {"records": batch})
    read, own = records_read() - before, len(routes) * len(days) * len(MINUTES)
    print(f"{len(batch)} records on days that have up to {own}: read {read}", flush=True)
    assert 0 < read <= 4 * own
