#!/usr/bin/env python3
"""Passes one load between two orders 2,500 times, and then has its first record condemned.

It needs the built program in PROGRAM, a free PORT, and an empty database in DATABASE_URL.
"""
import pathlib
import sys

sys.dont_write_bytecode = True
sys.path.append(str(pathlib.Path(__file__).resolve().parent.parent / "test"))
from service import add_foreman, call, new_order, ok, open_plant, record, server, timing

with server(), timing("a diversion") as stopwatch:
    open_plant(trucks=1)
    foreman = add_foreman()
    order, other = (ok("POST", "/orders", new_order(8))["id"] for _ in range(2))
    ok("POST", f"/orders/{order}/tickets", {"truck_id": 1})
    record(order, 1, 0, "site_not_ready")
    corrections = f"/orders/{order}/tickets/1/corrections"
    diversions = f"/orders/{order}/tickets/1/diversions"
    for _ in range(2500):
        with stopwatch():
            number = ok("POST", diversions, {"order_id": other})["number"]
        order, other = other, order
        record(order, number, 0, "site_not_ready")
        diversions = f"/orders/{order}/tickets/{number}/diversions"

    wrong = {"outcome": {"poured": 0, "reason": "wrong_mix"}, "note": "the wrong mix"}
    assert call("POST", corrections, wrong, token=foreman)[0] == 201
    assert call("GET", diversions)[1]["code"] == "correction_open"
    ok("PUT", f"{corrections}/1/status", {"status": "accepted"})
    assert call("POST", diversions, {"order_id": other})[1]["code"] == "unsound_load"
