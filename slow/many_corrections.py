#!/usr/bin/env python3
"""Disputes every one of the largest order's 2,500 loads, with the longest notes.

It needs the built program in PROGRAM, a free PORT, and an empty database in DATABASE_URL.
"""
import pathlib
import sys

sys.dont_write_bytecode = True
sys.path.append(str(pathlib.Path(__file__).resolve().parent.parent / "test"))
from service import TOKEN, add_foreman, call, new_order, ok, open_plant, record, server, timed


def timed_call(method, path, body=None, token=TOKEN):
    with timed(f"{method} {path}"):
        return call(method, path, body, token=token)[1]


with server():
    open_plant(trucks=1)
    foreman = add_foreman()
    order = f"/orders/{ok('POST', '/orders', new_order(20_000))['id']}"
    for number in range(1, 2501):
        ok("POST", f"{order}/tickets", {"truck_id": 1})
        record(1, number, 8)

    broken = {"outcome": {"poured": 0, "reason": "breakdown"}, "note": "\N{DELIVERY TRUCK}" * 500}
    for number in range(2, 2501):
        assert call("POST", f"{order}/tickets/{number}/corrections", broken, token=foreman)[0] == 201

    first = f"{order}/tickets/1/corrections"
    assert timed_call("POST", first, broken, foreman)["number"] == 1
    assert timed_call("GET", first)["items"][0]["note"] == broken["note"]
    assert len(timed_call("GET", "/orders?only_disputed=true")["items"]) == 1
    assert all(ticket["has_open_correction"] for ticket in timed_call("GET", order)["tickets"])
    assert timed_call("GET", f"{order}/bill")["total"] == 2_000_000
    assert timed_call("GET", f"{order}/bill?if_corrected=true")["total"] == 0
    assert timed_call("POST", f"{order}/invoice")["code"] == "correction_open"
    assert timed_call("PUT", f"{first}/1/status", {"status": "accepted"})["status"] == "accepted"
    assert timed_call("GET", f"{order}/next-load")["volume"] == 8
    assert timed_call("POST", f"{order}/tickets", {"truck_id": 1})["number"] == 2501
