#!/usr/bin/env python3
"""Closes a month of 2,500 routes and 5,502,500 records, after finding a vehicle clash in it.

It needs the built server in PROGRAM, an empty database in DATABASE_URL, and psql.
"""
import os
import sys

sys.path.append(os.path.join(os.path.dirname(__file__), "../test"))
from built_server import JANUARY, account, call, serving, timed, upload
from large_city import EIGHT, close_and_check, companies, save_days, sql, trip_record

ROUTE_COUNT = 2500


def refuse_a_clash(auditor, city):
    ids = []
    for operator, routes in [city[0], city[3]]:
        missed = trip_record(routes[-1], JANUARY[-1], EIGHT)
        upload(operator, [{**missed, "reference": "clash", "vehicle": "BOTH"}])
        ids.append(call(operator, "/records?reference=clash")["items"][0]["id"])

    refusal = timed("clash", lambda: call(auditor, "/months/2024-01/close", {}, expected=[409]))
    assert refusal["code"] == "vehicle_clash" and f"Records {ids[0]} and {ids[1]} " in refusal["error"]
    sql("delete from record where reference = 'clash'")


with serving():
    city, ana = companies(ROUTE_COUNT), account("Ana", "auditor")
    timed("records", lambda: save_days(JANUARY))
    refuse_a_clash(ana, city)
    close_and_check(ana, ROUTE_COUNT)
