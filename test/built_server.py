"""Steps for the scripts that drive the built server."""
import json
import os
import subprocess
import time
import urllib.error
import urllib.request
from contextlib import contextmanager
from datetime import timedelta, timezone

URL = "http://127.0.0.1:" + os.environ.get("PORT", "8080")
ADMIN = "an admin's token for this script"
CITY = timezone(timedelta(hours=-3))
TERMS = {
    "centavos_per_km": 500,
    "on_time_early_seconds": 60, "on_time_late_seconds": 300,
    "max_early_seconds": 3600, "max_late_seconds": 3600,
    "min_distance_percent": 20, "bunching_gap_percent": 25,
    "off_schedule_deduction_percent": 10, "bunched_deduction_percent": 30,
    "rush_fine_centavos": 2000, "quiet_fine_centavos": 500,
}


def call(token, path, body=None, expected=(200, 201), method=None):
    request = urllib.request.Request(
        URL + path,
        data=None if body is None else json.dumps(body).encode(),
        headers={"authorization": f"Bearer {token}", "content-type": "application/json"},
        method=method,
    )
    try:
        reply = urllib.request.urlopen(request, timeout=600)
    except urllib.error.HTTPError as refusal:
        reply = refusal
    text = reply.read()
    assert reply.status in expected, (path, reply.status, text[:300])
    return json.loads(text)


def timed(what, action):
    began = time.time()
    result = action()
    print(f"{what}: {time.time() - began:.2f} s", flush=True)
    return result


def account(name, role, **rest):
    added = call(ADMIN, "/accounts", {"name": name, "role": role, **rest})
    return call(ADMIN, f"/accounts/{added['id']}/token", {})["token"]


def clock(minute):
    return f"{(3 + minute // 60) % 24:02}:{minute % 60:02}"


def company(name, routes, minutes, last_day="2024-01-31"):
    """Orders a trip at each of these minutes of every service day, and returns an operator."""
    company_id = call(ADMIN, "/companies", {"name": name})["id"]
    contract = call(ADMIN, "/contracts", {"number": name, "company_id": company_id, "terms": TERMS})
    timetable = {
        "departures": [clock(m) for m in minutes],
        "rush_hours": [{"from": "07:00", "until": "09:00"}, {"from": "17:00", "until": "19:00"}],
    }
    for route in routes:
        call(ADMIN, "/orders", {
            "contract_id": contract["id"], "route": route, "route_meters": 10_000,
            "first_day": "2024-01-01", "last_day": last_day,
            "timetables": {"weekday": timetable, "saturday": timetable, "sunday": timetable},
        })
    return account(name, "operator", company_id=company_id)


def upload(operator, records):
    for start in range(0, len(records), 10_000):
        batch = records[start:start + 10_000]
        assert call(operator, "/records", {"records": batch})["added"] == len(batch)


def wait_until_ready():
    for _ in range(600):
        try:
            return urllib.request.urlopen(URL + "/healthz")
        except OSError:
            time.sleep(0.1)
    raise SystemExit("the server didn't start")


@contextmanager
def serving():
    server = subprocess.Popen([os.environ["PROGRAM"]], env={**os.environ, "ADMIN_TOKEN": ADMIN})
    try:
        wait_until_ready()
        yield server
    finally:
        server.terminate()
        server.wait()
