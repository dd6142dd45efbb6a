#!/usr/bin/env python3
"""Times uploads in a city of 800 routes, with one month of records and then with ten.

It needs the built server in PROGRAM, an empty database in DATABASE_URL, and psql.
"""
import os
import sys
import time
from datetime import date, timedelta

sys.path.append(os.path.join(os.path.dirname(__file__), "../test"))
from built_server import JANUARY, call, days_from, serving, timed, upload
from large_city import EIGHT, MINUTES, companies, save_days, sql, trip_record

FEBRUARY_TO_OCTOBER = days_from(date(2024, 2, 1), 274)


def time_uploads(city, last_day):
    """Returns the seconds that each size of upload took on average, and takes the records back."""
    last_id = sql("select max(id) from record")
    day_before, next_day = last_day - timedelta(1), last_day + timedelta(1)
    seconds = {199: 0, 10: 0, 10_000: 0}
    for operator, routes in city:
        for batch in [
            [trip_record(route, last_day, EIGHT) for route in routes[:199]],
            [trip_record(route, day_before, EIGHT) for route in routes[:10]],
            [trip_record(route, next_day, minute) for minute in MINUTES[:50] for route in routes],
        ]:
            began = time.time()
            upload(operator, batch)
            seconds[len(batch)] += (time.time() - began) / len(city)

        missed = trip_record(routes[199], last_day, EIGHT)
        extras = [{**missed, "reference": f"X{n}", "vehicle": f"X{n}"} for n in range(71, 3001)]
        upload(operator, extras[:-1])
        assert call(operator, "/records", {"records": extras[-1:]}, expected=[409])["code"] == "too_many_records"

    sql(f"delete from record where id > {last_id}")
    for size, taken in seconds.items():
        print(f"upload of {size}: {taken:.2f} s", flush=True)
    return seconds


with serving():
    city = companies(800)
    timed("one month", lambda: save_days(JANUARY))
    at_first = time_uploads(city, JANUARY[-1])
    timed("nine more", lambda: save_days(FEBRUARY_TO_OCTOBER))
    at_last = time_uploads(city, FEBRUARY_TO_OCTOBER[-1])
    assert all(at_last[size] < 2 * at_first[size] + 0.25 for size in at_first)
