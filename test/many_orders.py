#!/usr/bin/env python3
"""A builder places as many orders as they may, and a refused load is offered to all of them."""
import sys

sys.dont_write_bytecode = True
from service import call, new_order, ok, open_plant, record, server, timed

with server():
    open_plant(trucks=1)
    for _ in range(1000):
        ok("POST", "/orders", new_order(20_000))
    status, refusal = call("POST", "/orders", new_order(1))
    assert (status, refusal["code"]) == (409, "too_many_orders"), refusal

    ok("POST", "/orders/1/tickets", {"truck_id": 1})
    record(1, 1, 0, "site_not_ready")
    with timed("listing the offers"):
        offers = ok("GET", "/orders/1/tickets/1/diversions")["orders"]
    assert [offer["order_id"] for offer in offers] == list(range(2, 1001))
