#!/usr/bin/env python3
"""Fills the largest order, with a cancelled ticket before each of its 2,500 loads.

It needs the built program in PROGRAM, a free PORT, and an empty database in DATABASE_URL.
"""
import pathlib
import sys

sys.dont_write_bytecode = True
sys.path.append(str(pathlib.Path(__file__).resolve().parent.parent / "test"))
from service import new_order, ok, open_plant, record, server, timed, timing

with server(), timing("a cancellation") as stopwatch:
    open_plant(trucks=1)
    order = ok("POST", "/orders", new_order(20_000))["id"]
    tickets = f"/orders/{order}/tickets"
    for number in range(1, 5001, 2):
        ok("POST", tickets, {"truck_id": 1})
        with stopwatch():
            assert ok("POST", f"{tickets}/{number}/cancellation")["on_the_road"] == 0
        ok("POST", tickets, {"truck_id": 1})
        record(order, number + 1, 8)

    with timed("the invoice"):
        invoice = ok("POST", f"/orders/{order}/invoice")
    assert invoice["total"] == 2_000_000 and len(invoice["lines"]) == 5000
