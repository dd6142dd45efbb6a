"""A city of four companies, with any number of routes.

Each route has a trip every 15 minutes from 05:00 through 22:45, and six vehicles that take turns.
Every trip runs 90 seconds late, except the 08:00, which doesn't run.
"""
import os
import subprocess
from concurrent.futures import ThreadPoolExecutor

from built_server import JANUARY, close_january, company, record, upload

# These count from 03:00.
MINUTES = range(120, 1200, 15)
EIGHT = 300


def sql(statement):
    command = ["psql", os.environ["DATABASE_URL"], "--no-psqlrc", "-qAt", "-c", statement]
    return subprocess.run(command, check=True, stdout=subprocess.PIPE, text=True).stdout.strip()


def companies(route_count):
    """Returns each one's operator and routes."""
    owned = [[f"C{index}R{n}" for n in range(route_count // 4)] for index in range(4)]
    return [(company(routes[0], routes, MINUTES, "2026-12-31"), routes) for routes in owned]


def trip_record(route, day, minute):
    return record(route, day, minute, f"{route}V{minute // 15 % 6}", minute * 60 + 90)


def upload_days(city, days):
    """The four companies upload their records over HTTP, all at once."""
    minutes = [minute for minute in MINUTES if minute != EIGHT]

    def upload_company(owner):
        operator, routes = owner
        for day in days:
            upload(operator, [trip_record(route, day, minute) for route in routes for minute in minutes])

    with ThreadPoolExecutor(4) as pool:
        list(pool.map(upload_company, city))


def save_days(days):
    """Inserts the same records by SQL, which is quicker."""
    def save_company(company_id):
        for day in days:
            sql(f"""
                insert into record
                  (company_id, reference, order_id, day, second, vehicle, departed_at, arrived_at, meters)
                select company_id, concat_ws('/', route, day, minute), id, day, minute * 60 + 90,
                  route || 'V' || minute / 15 % 6, departure, departure + interval '40 minutes', 10000
                from service_order, cast('{day}' as date) day,
                  unnest(array{list(MINUTES)}) minute,
                  cast(day + timetz '03:01:30-03' + minute * interval '1 minute' as timestamptz) departure
                where company_id = {company_id} and minute <> {EIGHT} order by minute, id
                """)

    with ThreadPoolExecutor(4) as pool:
        list(pool.map(save_company, range(1, 5)))


def close_and_check(auditor, route_count):
    """On each day of January, each route earns for 71 trips, and is fined for its 08:00."""
    closed = close_january(auditor)
    total = sum(payment["payable_centavos"] for payment in closed["payments"])
    assert total == route_count * len(JANUARY) * (71 * 5000 - 2000)
    assert [row["hour"] for row in closed["worst_served"]] == [8] * route_count
