#!/usr/bin/env python3
"""Uploads a month of 800 routes and 1.8 million records over HTTP, and closes it.

It needs the built server in PROGRAM, and an empty database in DATABASE_URL.
"""
import os
import sys

sys.path.append(os.path.join(os.path.dirname(__file__), "../test"))
from built_server import JANUARY, account, serving, timed
from large_city import close_and_check, companies, upload_days

ROUTE_COUNT = 800

with serving():
    city, ana = companies(ROUTE_COUNT), account("Ana", "auditor")
    timed("upload", lambda: upload_days(city, JANUARY))
    close_and_check(ana, ROUTE_COUNT)
