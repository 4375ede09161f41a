#!/usr/bin/env python3
"""Records the first of 2,500 loads as broken down, once all the others have been given a fee.

It needs the built program in PROGRAM, a free PORT, and an empty database in DATABASE_URL.
"""
import pathlib
import sys

sys.dont_write_bytecode = True
sys.path.append(str(pathlib.Path(__file__).resolve().parent.parent / "test"))
from service import new_order, ok, open_plant, record, server, timed

with server():
    open_plant(trucks=2)
    order = ok("POST", "/orders", new_order(8))["id"]
    ok("POST", f"/orders/{order}/tickets", {"truck_id": 1})
    for number in range(2, 2501):
        ok("PUT", f"/orders/{order}/quantity", {"quantity": number + 7, "is_final": True})
        assert ok("POST", f"/orders/{order}/tickets", {"truck_id": 2})["has_small_load_fee"]
        record(order, number, 1)

    with timed("the late record"):
        tickets = record(order, 1, 0, "breakdown")["tickets"]
    assert not any(ticket["has_small_load_fee"] for ticket in tickets)
    assert ok("GET", f"/orders/{order}/bill")["total"] == 249_900
