#!/usr/bin/env python3
"""Fills the largest order, in 2,500 loads, and invoices it.

It needs the built program in PROGRAM, a free PORT, and an empty database in DATABASE_URL.
"""
import pathlib
import sys

sys.dont_write_bytecode = True
sys.path.append(str(pathlib.Path(__file__).resolve().parent.parent / "test"))
from service import new_order, ok, open_plant, record, server, timing

with server(), timing("a load") as stopwatch:
    open_plant(trucks=1)
    order = ok("POST", "/orders", new_order(20_000))["id"]
    for number in range(1, 2501):
        with stopwatch():
            assert ok("POST", f"/orders/{order}/tickets", {"truck_id": 1})["volume"] == 8
            record(order, number, 8)

    assert len(ok("GET", f"/orders/{order}")["tickets"]) == 2500
    assert ok("POST", f"/orders/{order}/invoice")["total"] == 2_000_000
    assert len(ok("GET", f"/orders/{order}/bill")["lines"]) == 2500
