"""Starts the built program, and calls it. The scripts here and in slow/ import this."""
import contextlib
import datetime
import json
import os
import subprocess
import time
import urllib.error
import urllib.request

TOKEN = "a token for the test scripts"
PORT = int(os.environ["PORT"])
opener = urllib.request.build_opener(urllib.request.ProxyHandler({}))


def call(method, path, body=None, port=PORT, token=TOKEN):
    """Calls as the plant by default, and returns the status and the reply's JSON."""
    request = urllib.request.Request(
        f"http://127.0.0.1:{port}{path}",
        method=method,
        data=None if body is None else json.dumps(body).encode(),
        headers={"authorization": f"Bearer {token}", "content-type": "application/json"},
    )
    try:
        reply = opener.open(request, timeout=60)
    except urllib.error.HTTPError as refusal:
        reply = refusal
    with reply:
        return reply.status, json.loads(reply.read() or "null")


def ok(method, path, body=None):
    status, reply = call(method, path, body)
    assert status < 300, (method, path, status, reply)
    return reply


@contextlib.contextmanager
def server(port=PORT):
    settings = {**os.environ, "PORT": str(port), "ADMIN_TOKEN": TOKEN}
    with open(f"server-{port}.log", "w") as log:
        process = subprocess.Popen([os.environ["PROGRAM"]], env=settings, stdout=log, stderr=log)
    try:
        deadline = time.monotonic() + 60
        while True:
            assert process.poll() is None and time.monotonic() < deadline, open(log.name).read()
            with contextlib.suppress(urllib.error.URLError):
                if call("GET", "/mixes", port=port)[0] == 200:
                    break
            time.sleep(0.1)
        yield process
    finally:
        process.terminate()
        process.wait()


@contextlib.contextmanager
def timing(what):
    """Gives a stopwatch to put around each try, and at the end prints how long the slowest took."""
    times = []

    @contextlib.contextmanager
    def stopwatch():
        started = time.monotonic()
        yield
        times.append(time.monotonic() - started)

    yield stopwatch
    last = f" at most, and {times[-1]:.2f} s the last time" if len(times) > 1 else ""
    print(f"{what} took {max(times):.2f} s{last}")


@contextlib.contextmanager
def timed(what):
    """The same, for something that's done once."""
    with timing(what) as stopwatch, stopwatch():
        yield


def now():
    return datetime.datetime.now(datetime.timezone.utc).isoformat()


def open_plant(trucks):
    """Adds mix 1, builder 1 with site 1, and trucks of 8 cubic metres."""
    ok("PUT", "/tariff",
       {"minimum_load": 4, "small_load_fee": 75, "free_minutes": 30, "waiting_per_minute": 1.5})
    grade = {"strength_mpa": 30, "exposure_class": "XC2", "slump_class": "S3", "aggregate_mm": 20,
             "life_minutes": 90}
    ok("POST", "/mixes", {"name": "C30", "price": 100, "grade": grade})
    ok("POST", "/builders", {"name": "Ann"})
    ok("POST", "/sites", {"builder_id": 1, "name": "Mill Lane", "travel_minutes": 20})
    for number in range(trucks):
        ok("POST", "/trucks", {"name": f"T{number}", "capacity": 8})


def add_foreman():
    """Returns the token of a new foreman of builder 1."""
    account = ok("POST", "/accounts", {"name": "Al", "role": "foreman", "builder_id": 1})["id"]
    return ok("POST", f"/accounts/{account}/token")["token"]


def new_order(quantity):
    return {"site_id": 1, "mix_id": 1, "quantity": quantity, "is_final": True, "rate": 1000,
            "starts_at": now()}


def record(order_id, number, poured, reason=None):
    visit = {"arrived_at": now(), "finished_at": now()}
    return ok("POST", f"/orders/{order_id}/tickets/{number}/outcome",
              {"poured": poured, "reason": reason, "visit": visit})
