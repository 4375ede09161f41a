#!/usr/bin/env python3
"""Two copies of the server share a database, and twelve dispatchers fill one order at once."""
import sys
from concurrent.futures import ThreadPoolExecutor

sys.dont_write_bytecode = True
from service import PORT, call, new_order, ok, open_plant, record, server

with server(PORT), server(PORT + 1):
    open_plant(trucks=12)
    order = ok("POST", "/orders", new_order(33))["id"]

    def batch(truck):
        return call("POST", f"/orders/{order}/tickets", {"truck_id": truck}, PORT + truck % 2)

    with ThreadPoolExecutor(12) as pool:
        replies = list(pool.map(batch, range(1, 13)))
        tickets = [reply for status, reply in replies if status == 201]
        refusals = [reply.get("code") for status, reply in replies if status != 201]
        assert sorted(ticket["volume"] for ticket in tickets) == [4, 5, 8, 8, 8], replies
        assert refusals == ["nothing_to_batch"] * 7, replies
        list(pool.map(lambda ticket: record(order, ticket["number"], ticket["volume"]), tickets))

    invoice = ok("POST", f"/orders/{order}/invoice")
    assert invoice["total"] == 3300, invoice

with server():
    assert ok("GET", f"/orders/{order}/bill") == invoice
