#!/usr/bin/env python3
"""Disputes every one of the largest order's 2,500 loads, with the longest notes.

It needs the built program in PROGRAM, a free PORT, and an empty database in DATABASE_URL.
"""
import pathlib
import sys
import time

sys.dont_write_bytecode = True
sys.path.append(str(pathlib.Path(__file__).resolve().parent.parent / "test"))
from service import TOKEN, call, new_order, ok, open_plant, record, server


def timed(method, path, body=None, token=TOKEN):
    started = time.monotonic()
    _, reply = call(method, path, body, token=token)
    print(f"{method} {path} took {time.monotonic() - started:.2f} s")
    return reply


with server():
    open_plant(trucks=1)
    account = ok("POST", "/accounts", {"name": "Al", "role": "foreman", "builder_id": 1})["id"]
    foreman = ok("POST", f"/accounts/{account}/token")["token"]
    order = f"/orders/{ok('POST', '/orders', new_order(20_000))['id']}"
    for number in range(1, 2501):
        ok("POST", f"{order}/tickets", {"truck_id": 1})
        record(1, number, 8)

    broken = {"outcome": {"poured": 0, "reason": "breakdown"}, "note": "\N{DELIVERY TRUCK}" * 500}
    for number in range(2, 2501):
        assert call("POST", f"{order}/tickets/{number}/corrections", broken, token=foreman)[0] == 201

    first = f"{order}/tickets/1/corrections"
    assert timed("POST", first, broken, foreman)["number"] == 1
    assert timed("GET", first)["items"][0]["note"] == broken["note"]
    assert len(timed("GET", "/orders?only_disputed=true")["items"]) == 1
    assert all(ticket["has_open_correction"] for ticket in timed("GET", order)["tickets"])
    assert timed("GET", f"{order}/bill")["total"] == 2_000_000
    assert timed("GET", f"{order}/bill?if_corrected=true")["total"] == 0
    assert timed("POST", f"{order}/invoice")["code"] == "correction_open"
    assert timed("PUT", f"{first}/1/status", {"status": "accepted"})["status"] == "accepted"
    assert timed("GET", f"{order}/next-load")["volume"] == 8
    assert timed("POST", f"{order}/tickets", {"truck_id": 1})["number"] == 2501
