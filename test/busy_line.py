#!/usr/bin/env python3
"""Has eight callers order at once from the built server, on the largest line that it allows, and
then checks the schedule that it shows. Pass a number of orders to try more than the usual 300."""
import contextlib
import datetime
import json
import os
import subprocess
import sys
import time
import urllib.error
import urllib.request
from concurrent.futures import ThreadPoolExecutor

ORDER_COUNT = int(sys.argv[1]) if len(sys.argv) > 1 else 300
LOGIN = {"email": "admin@example.com", "password": "a-long-password"}
WEEKDAYS = ["monday", "tuesday", "wednesday", "thursday", "friday", "saturday", "sunday"]
LIMITS = [(2, 5), (1, 3), (1, 6), (3, 4), (1, 2), (7, 20), (4, 9), (2, 3)]

opener = urllib.request.build_opener(
    urllib.request.ProxyHandler({}), urllib.request.HTTPCookieProcessor()
)


def call(export, **arguments):
    request = urllib.request.Request(
        f"{os.environ['URL']}/_calls/{export}",
        json.dumps(arguments).encode(),
        {"content-type": "application/json"},
    )
    with opener.open(request, timeout=60) as reply:
        return json.loads(reply.read() or "null")


def sign_in():
    for _ in range(300):
        try:
            return call("account/sign_in", **LOGIN)
        except urllib.error.URLError:
            time.sleep(0.1)
    sys.exit("The server didn't start.")


def days_after(date, days):
    return str(datetime.date.fromisoformat(date) + datetime.timedelta(days))


def set_up_line():
    """Returns today's date, and the ids of models that have from none to three features."""
    calendar = call("calendar/get")
    pace = {"units_per_day": 500, "weekdays": WEEKDAYS}
    start = {"from": days_after(calendar["today"], 2)}  # in case midnight is about to pass
    call("calendar/set_pace", seen=calendar["paces"], pace=pace, **start)
    features = [
        call("features/add", name=f"Feature {i}", limit={"most": most, "span": span})
        for i, (most, span) in enumerate(LIMITS)
    ]
    models = [
        call("models/add", details={
            "code": f"M{i}", "name": "A model", "feature_ids": features[i : i + i % 4],
        })
        for i in range(9)
    ]
    return calendar["today"], models


def place_orders(today, models):
    """Returns each order's promised date, by its number."""
    def place(i):
        request = {"model_id": models[i % 9], "quantity": 20, "ship_by": days_after(today, 180)}
        promise = call("orders/place", request=request, customer=f"Customer {i}")
        return promise["number"], promise["date"]

    with ThreadPoolExecutor(8) as pool:
        return dict(pool.map(place, range(ORDER_COUNT)))


def read_schedule(first, last):
    columns = []
    while first <= last:
        for day in call("schedule/week", **{"from": first})["days"]:
            columns += day["columns"]
        first = days_after(first, 7)
    return columns


def check(columns, last_days):
    for lane, (most, span) in enumerate(LIMITS):
        fitted = [column["marks"][lane] == "fitted" for column in columns]
        assert max(sum(fitted[i : i + span]) for i in range(len(fitted))) <= most, (most, span)

    dates = {}
    for column in columns:
        if unit := column.get("unit"):
            dates.setdefault(unit["order_number"], []).append(column["date"])
    assert {number: max(built) for number, built in dates.items()} == last_days
    assert all(len(built) == 20 for built in dates.values())


@contextlib.contextmanager
def signed_in_to_server():
    settings = {"ADMIN_EMAIL": LOGIN["email"], "ADMIN_PASSWORD": LOGIN["password"], "DATA": "data"}
    with open("server.log", "w") as log:
        server = subprocess.Popen(os.environ["PROGRAM"], env=os.environ | settings, stderr=log)
    try:
        sign_in()
        yield
    finally:
        server.terminate()
        server.wait()


def main():
    with signed_in_to_server():
        today, models = set_up_line()
        began = time.monotonic()
        promises = place_orders(today, models)
        print(f"{ORDER_COUNT} orders took {time.monotonic() - began:.1f} s.")
        assert len(promises) == ORDER_COUNT
        check(read_schedule(today, max(promises.values())), promises)


if __name__ == "__main__":
    main()
