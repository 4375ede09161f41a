#!/usr/bin/env python3
"""Bills 4,000 trucks that are poured, sent away, refused part way or broken, in one crowd.

It needs the built program in PROGRAM, a free PORT, and an empty database in DATABASE_URL.
"""
import datetime
import pathlib
import sys

sys.dont_write_bytecode = True
sys.path.append(str(pathlib.Path(__file__).resolve().parent.parent / "test"))
from service import new_order, now, ok, open_plant, server, timed

with server():
    open_plant(trucks=1)
    order = f"/orders/{ok('POST', '/orders', new_order(20_000))['id']}"
    fates = [(8, None), (0, "site_not_ready"), (4, "off_spec"), (0, "breakdown")] * 1000
    for number, (poured, reason) in enumerate(fates, start=1):
        ok("POST", f"{order}/tickets", {"truck_id": 1})
        leaves_at = datetime.datetime.now(datetime.timezone.utc) + datetime.timedelta(minutes=4)
        visit = {"arrived_at": now(), "finished_at": leaves_at.isoformat()}
        ok("POST", f"{order}/tickets/{number}/outcome",
           {"poured": poured, "reason": reason, "visit": visit})

    with timed("the bill"):
        bill = ok("GET", f"{order}/bill")
    assert bill["total"] == 2_000_000
