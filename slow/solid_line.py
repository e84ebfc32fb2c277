#!/usr/bin/env python3
"""Books the largest line solid with orders that can wait, and checks that each rush order and its
quote are answered within a second. Then it cancels all but the rush orders in one go, and fills
one feature's lane, so that the search for offers has to stop early. It takes about a minute, and
shouldn't span midnight in UTC. Run `stet build` first."""
import contextlib
import os
import pathlib
import sys
import tempfile
import time
import urllib.error

TOP = pathlib.Path(__file__).resolve().parent.parent
sys.path.append(str(TOP / "test"))
from busy_line import call, check, days_after, read_schedule, set_up_line, signed_in_to_server


def timed(export, **arguments):
    """Returns None if the call is refused."""
    began = time.monotonic()
    try:
        reply = call(export, **arguments)
    except urllib.error.HTTPError as error:
        assert error.code == 400
        reply = None
    seconds = time.monotonic() - began
    print(f"{export} by {arguments['request']['ship_by']}: {seconds:.2f} s")
    assert seconds < 1
    return reply


def main():
    today, models = set_up_line()
    horizon = days_after(today, 180)
    size = sum(today < column["date"] <= horizon for column in read_schedule(today, horizon))

    def twenty(model, days, can_wait=False):
        ship_by = days_after(today, days)
        return {"model_id": models[model], "quantity": 20, "ship_by": ship_by, "can_wait": can_wait}

    # This leaves room for three more orders, at the far end of the line.
    last_days = {}
    for _ in range(size // 20 - 3):
        promise = call("orders/place", request=twenty(0, 365, can_wait=True), customer="Acme")
        last_days[promise["number"]] = promise["last_day"]

    for done, (model, days) in enumerate([(0, 2), (3, 2), (7, 179), (0, 2), (3, 2), (7, 180)]):
        quote = timed("order_form/quote", request=twenty(model, days))
        promise = timed("orders/place", request=twenty(model, days), customer="Rush")
        assert (promise is not None) == (done < 3)
        if promise:
            assert promise["moved"] and quote["days"]
            for number in promise["moved"] + [promise["number"]]:
                last_days[number] = call("order_book/get", number=number)["summary"]["last_day"]

    check(read_schedule(today, horizon), last_days)

    began = time.monotonic()
    numbers = [order["number"] for order in call("customer_orders/list", number=1001)]
    call("customer_orders/cancel", numbers=numbers)
    print(f"Canceling {len(numbers)} orders took {time.monotonic() - began:.2f} s.")
    assert numbers == sorted(last_days)[:-3]
    check(read_schedule(today, horizon), {rush: last_days[rush] for rush in sorted(last_days)[-3:]})

    # Each date leaves most of the line open to be checked, and none works until the lane has room.
    with contextlib.suppress(urllib.error.HTTPError):
        while True:
            call("orders/place", request=twenty(2, 170, can_wait=True), customer="Acme")
    miss = timed("order_form/quote", request=twenty(2, 2))["outcome"]["missed"]
    assert miss["is_cut_short"] and miss["earliest"] <= days_after(today, 171)
    assert timed("orders/place", request=twenty(2, 2), customer="Rush") is None
    offered = twenty(2, 2) | {"ship_by": miss["earliest"]}
    assert timed("orders/place", request=offered, customer="Rush")


os.environ.update(PROGRAM=str(TOP / "tmp/main"), PORT="8093", URL="http://127.0.0.1:8093")
with tempfile.TemporaryDirectory() as folder:
    os.chdir(folder)
    with signed_in_to_server():
        main()
