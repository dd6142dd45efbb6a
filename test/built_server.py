"""Steps for the scripts that drive the built server."""
import json
import os
import subprocess
import time
import urllib.error
import urllib.request
from contextlib import contextmanager
from datetime import date, datetime, timedelta, timezone

PORT = int(os.environ.get("PORT", "8080"))
ADMIN = "an admin's token for this script"
CITY = timezone(timedelta(hours=-3))

# These are README.md's terms, but with the widest max_ limits that a contract may have. That gives
# the alignment the most buses to weigh for each trip, and lets one ruling list a day's whole quota.
WIDEST_TERMS = {
    "centavos_per_km": 500,
    "on_time_early_seconds": 60, "on_time_late_seconds": 300,
    "max_early_seconds": 3600, "max_late_seconds": 3600,
    "min_distance_percent": 20, "bunching_gap_percent": 25,
    "off_schedule_deduction_percent": 10, "bunched_deduction_percent": 30,
    "rush_fine_centavos": 2000, "quiet_fine_centavos": 500,
}


def days_from(first, count):
    return [first + timedelta(number) for number in range(count)]


JANUARY = days_from(date(2024, 1, 1), 31)


def call(token, path, body=None, expected=(200, 201), method=None):
    request = urllib.request.Request(
        f"http://127.0.0.1:{PORT}{path}",
        data=None if body is None else json.dumps(body).encode(),
        headers={"authorization": f"Bearer {token}", "content-type": "application/json"},
        method=method,
    )
    try:
        reply = urllib.request.urlopen(request, timeout=600)
    except urllib.error.HTTPError as refusal:
        reply = refusal
    text = reply.read()
    assert reply.status in expected, (path, reply.status, text[:300])
    return json.loads(text)


def timed(what, action):
    began = time.time()
    result = action()
    print(f"{what}: {time.time() - began:.2f} s", flush=True)
    return result


def account(name, role, **rest):
    added = call(ADMIN, "/accounts", {"name": name, "role": role, **rest})
    return call(ADMIN, f"/accounts/{added['id']}/token", {})["token"]


def clock(minute):
    return f"{(3 + minute // 60) % 24:02}:{minute % 60:02}"


def company(name, routes, minutes, last_day="2024-01-31"):
    """Orders a trip at each of these minutes of every service day, and returns an operator."""
    company_id = call(ADMIN, "/companies", {"name": name})["id"]
    contract = call(ADMIN, "/contracts", {"number": name, "company_id": company_id, "terms": WIDEST_TERMS})
    timetable = {
        "departures": [clock(m) for m in minutes],
        "rush_hours": [{"from": "07:00", "until": "09:00"}, {"from": "17:00", "until": "19:00"}],
    }
    for route in routes:
        call(ADMIN, "/orders", {
            "contract_id": contract["id"], "route": route, "route_meters": 10_000,
            "first_day": "2024-01-01", "last_day": last_day,
            "timetables": {"weekday": timetable, "saturday": timetable, "sunday": timetable},
        })
    return account(name, "operator", company_id=company_id)


def record(route, day, number, vehicle, second):
    """A whole trip of 40 minutes, which leaves this many seconds into its service day."""
    departure = datetime(day.year, day.month, day.day, 3, tzinfo=CITY) + timedelta(seconds=second)
    return {
        "reference": f"{route}/{day}/{number}", "route": route, "vehicle": vehicle,
        "departed_at": departure.isoformat(),
        "arrived_at": (departure + timedelta(minutes=40)).isoformat(), "meters": 10_000,
    }


def upload(operator, records):
    for start in range(0, len(records), 10_000):
        batch = records[start:start + 10_000]
        assert call(operator, "/records", {"records": batch})["added"] == len(batch)


def close_january(auditor):
    """Returns the whole statement, which has to be what the draft was."""
    draft = timed("draft", lambda: call(auditor, "/months/2024-01?limit=100000"))
    closed = timed("close", lambda: call(auditor, "/months/2024-01/close?limit=100000", {}))
    assert (closed["payments"], closed["worst_served"]) == (draft["payments"], draft["worst_served"])
    return closed


@contextmanager
def started(port, stderr=None, **settings):
    """Runs a copy of the server until the block ends, and doesn't wait for it to serve."""
    environment = {**os.environ, "ADMIN_TOKEN": ADMIN, "PORT": str(port), **settings}
    server = subprocess.Popen([os.environ["PROGRAM"]], env=environment, stderr=stderr, text=True)
    try:
        yield server
    finally:
        server.terminate()
        server.wait()


def serves(server, port):
    """Waits until the server either answers or stops."""
    for _ in range(600):
        if server.poll() is not None:
            return False
        try:
            return urllib.request.urlopen(f"http://127.0.0.1:{port}/healthz").status == 200
        except OSError:
            time.sleep(0.1)
    raise SystemExit("the server neither served nor stopped")


@contextmanager
def serving():
    with started(PORT) as server:
        assert serves(server, PORT), "the server didn't start"
        yield server
