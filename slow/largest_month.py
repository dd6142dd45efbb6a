#!/usr/bin/env python3
"""Closes a month of 2,500 routes and 5,502,500 records, after finding a vehicle clash in it.

It needs the built server in PROGRAM, an empty database in DATABASE_URL, and psql.
"""
import os
import sys
from datetime import date

sys.path.append(os.path.join(os.path.dirname(__file__), "../test"))
from built_server import account, call, serving, timed, upload
from saved_city import EIGHT, companies, record, save_days, sql

FIRST, LAST = date(2024, 1, 1), date(2024, 1, 31)


def refuse_a_clash(auditor, city):
    ids = []
    for operator, routes in [city[0], city[3]]:
        upload(operator, [{**record(routes[-1], LAST, EIGHT), "reference": "clash", "vehicle": "BOTH"}])
        ids.append(call(operator, "/records?reference=clash")["items"][0]["id"])

    refusal = timed("clash", lambda: call(auditor, "/months/2024-01/close", {}, expected=[409]))
    assert refusal["code"] == "vehicle_clash" and f"Records {ids[0]} and {ids[1]} " in refusal["error"]
    sql("delete from record where reference = 'clash'")


def close(auditor):
    draft = timed("draft", lambda: call(auditor, "/months/2024-01"))
    closed = timed("close", lambda: call(auditor, "/months/2024-01/close", {}))
    assert closed["payments"] == draft["payments"]
    assert sum(payment["payable_centavos"] for payment in closed["payments"]) == 27_357_500_000


with serving():
    city, ana = companies(2500), account("Ana", "auditor")
    timed("records", lambda: save_days(FIRST, LAST))
    refuse_a_clash(ana, city)
    close(ana)
