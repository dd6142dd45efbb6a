"""A city of four companies, whose past records are inserted by SQL, since that's quicker.

Each route has a trip every 15 minutes from 05:00 through 22:45, and six vehicles that take turns.
"""
import os
import subprocess
from concurrent.futures import ThreadPoolExecutor
from datetime import datetime, time, timedelta

from built_server import CITY, company

# These count from 03:00.
MINUTES = range(120, 1200, 15)
EIGHT = 300


def sql(statement):
    command = ["psql", os.environ["DATABASE_URL"], "--no-psqlrc", "-qAt", "-c", statement]
    return subprocess.run(command, check=True, stdout=subprocess.PIPE, text=True).stdout.strip()


def companies(route_count):
    """Returns each one's operator and routes."""
    owned = [[f"C{index}R{n}" for n in range(route_count // 4)] for index in range(4)]
    return [(company(routes[0], routes, MINUTES, "2026-12-31"), routes) for routes in owned]


def record(route, day, minute):
    departure = datetime.combine(day, time(3), CITY) + timedelta(minutes=minute, seconds=90)
    return {
        "reference": f"{route}/{day}/{minute}", "route": route, "vehicle": f"{route}V{minute // 15 % 6}",
        "departed_at": departure.isoformat(),
        "arrived_at": (departure + timedelta(minutes=40)).isoformat(), "meters": 10_000,
    }


def save_days(first, last):
    """Gives every trip but the 08:00 its `record`."""
    def save_company(company_id):
        for number in range((last - first).days + 1):
            sql(f"""
                insert into record
                  (company_id, reference, order_id, day, second, vehicle, departed_at, arrived_at, meters)
                select company_id, concat_ws('/', route, day, minute), id, day, minute * 60 + 90,
                  route || 'V' || minute / 15 % 6, departure, departure + interval '40 minutes', 10000
                from service_order, cast('{first + timedelta(number)}' as date) day,
                  unnest(array{list(MINUTES)}) minute,
                  cast(day + timetz '03:01:30-03' + minute * interval '1 minute' as timestamptz) departure
                where company_id = {company_id} and minute <> {EIGHT} order by minute, id
                """)

    with ThreadPoolExecutor(4) as pool:
        list(pool.map(save_company, range(1, 5)))
