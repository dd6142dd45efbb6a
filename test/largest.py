#!/usr/bin/env python3
"""Runs the built server on the largest upload, route, ruling, excuse and list of holidays
that its limits allow.
"""
from datetime import date, timedelta

from built_server import (
    ADMIN, JANUARY, account, call, clock, close_january, company, record, serving, timed, upload,
)

DAYS = len(JANUARY)


def fullest_route(auditor):
    """A trip each minute, each with its bus, and extra buses up to the day's quota."""
    operator = company("Real", ["R"], range(1440))
    seconds = [m * 60 for m in range(1440)] + [n * 55 for n in range(1560)]
    records = [record("R", day, n, f"V{n}", s) for day in JANUARY for n, s in enumerate(seconds)]
    call(operator, "/records", {"records": records[:10_001]}, expected=[400])
    timed(f"upload of {len(records)}", lambda: upload(operator, records))

    one_more = record("R", JANUARY[0], 3000, "V3000", 0)
    refusal = call(operator, "/records", {"records": [one_more]}, expected=[409])
    assert refusal["code"] == "too_many_records"
    day = timed("one day", lambda: call(operator, "/orders/1/days/2024-01-01"))
    assert (len(day["trips"]), len(day["unmatched_record_ids"])) == (1440, 1560)
    longest_ruling(auditor)
    widest_excuse(operator, auditor)
    most_excuses(auditor)
    add_and_remove_holiday("fullest route", 1, "2024-01-02")
    payments = close_january(auditor)["payments"]
    assert [payment["payable_centavos"] for payment in payments] == [DAYS * 1440 * 5000, 0, 0]
    assert [payment["waived_centavos"] for payment in payments] == [0, 0, DAYS * (240 * 2000 + 1200 * 500)]
    assert (payments[2]["fines_centavos"], payments[2]["service"]["missing_excused"]) == (0, DAYS * 1440)
    most_holidays()


def longest_ruling(auditor):
    """Another company claims one trip with a day's quota of route R's vehicles. All are struck."""
    operator = company("Pégaso", ["S"], [540])
    upload(operator, [record("S", JANUARY[0], n, f"V{n}", 540 * 60 + abs(n - 540)) for n in range(3000)])
    refusal = timed("clash", lambda: call(auditor, "/months/2024-01/close", {}, expected=[409]))
    assert refusal["code"] == "vehicle_clash" and "order 2's 12:00 of 2024-01-01" in refusal["error"]

    trip = {"order_id": 2, "day": "2024-01-01", "scheduled": "12:00", "reason": "It never came."}
    call(account("Rui", "representative"), "/challenges", trip)
    first_id = call(operator, "/records")["items"][0]["id"]
    ids = list(range(first_id, first_id + 3000))
    ruling = {"status": "upheld", "ruling": "ã" * 5000, "false_record_ids": ids[::-1]}
    assert timed("ruling", lambda: call(auditor, "/challenges/1/ruling", ruling))["false_record_ids"] == ids


def excuse(order_id, start, through):
    return {
        "order_id": order_id, "first_day": "2024-01-01", "last_day": "2024-01-31",
        "from": start, "through": through, "reason": "ã" * 5000,
    }


def widest_excuse(operator, auditor):
    """One excuse covers every trip of route R's month."""
    whole = excuse(1, "03:00", "02:59")
    filed = timed("excuse", lambda: call(operator, "/excuses", whole))
    assert call(operator, "/excuses", whole, expected=[409])["code"] == "already_asked"
    call(auditor, f"/excuses/{filed['id']}/ruling", {"status": "granted", "ruling": "ã" * 5000})


def most_excuses(auditor):
    """A third company runs nothing, and each of a day's 1,440 trips has a grant of its own."""
    operator = company("Chuva", ["T"], range(1440))

    def ask_and_grant(minute):
        filed = call(operator, "/excuses", excuse(3, clock(minute), clock(minute)))
        call(auditor, f"/excuses/{filed['id']}/ruling", {"status": "granted", "ruling": "A flood."})
        return filed["id"]

    ids = timed("1440 grants", lambda: [ask_and_grant(minute) for minute in range(1440)])
    day = timed("excused day", lambda: call(operator, "/orders/3/days/2024-01-31"))
    assert [trip["excuse_id"] for trip in day["trips"]] == ids
    assert len(call(operator, "/excuses?limit=200")["items"]) == 200


def add_and_remove_holiday(what, order_id, day):
    path = f"/orders/{order_id}"
    issued = call(ADMIN, path)
    added = timed(f"holiday on the {what}", lambda: call(ADMIN, f"{path}/holidays", {"day": day}))
    assert added["timetables"]["holidays"] == issued["timetables"]["holidays"] + [day]
    assert timed("its removal", lambda: call(ADMIN, f"{path}/holidays/{day}", method="DELETE")) == issued


def most_holidays():
    """An order that runs to the end of the calendar comes with a body full of holidays."""
    holidays = [str(date(2024, 2, 1) + timedelta(days=600 * n)) for n in range(4660)]
    order = call(ADMIN, "/orders", {
        "contract_id": 1, "route": "U", "route_meters": 10_000,
        "first_day": "2024-02-01", "last_day": "9999-12-31", "timetables": {"holidays": holidays},
    })
    add_and_remove_holiday("longest list", order["id"], "9999-12-31")


with serving():
    fullest_route(account("Ana", "auditor"))
