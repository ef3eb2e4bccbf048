"""What the scripts in test/ share: the built server, and the largest voyage that its limits allow.

Fifty deliveries wait side by side for five years. A request that passes its CPU limit gets a 500.
"""
import http.client
import json
import os
import subprocess
import time
from datetime import datetime, timedelta, timezone

ADMIN = "a token for the largest voyage"
PORT = int(os.environ["PORT"])
connection = http.client.HTTPConnection("127.0.0.1", PORT, timeout=60)
slowest = {}

# The service's limits.
NAME = "\N{SHIP}" * 100
DELIVERIES = 50
LINES = 20
LINE_KG = 100_000_000
MAX_ENTRIES = 2_000
MAX_DAYS = 5 * 366

# How many more entries a voyage can hold, once each delivery has its notice.
ROOM = MAX_ENTRIES - DELIVERIES

# Times are minutes since the loading, and END is when the script began. The loading is a day short
# of the limit, so that it isn't too old by the time that it's sent.
DAY = 24 * 60
END = (MAX_DAYS - 1) * DAY
LOADED = datetime.now(timezone.utc).replace(second=0, microsecond=0) - timedelta(minutes=END)

# Entries that begin this far apart fill all of the room but one place, and all but the last day.
SPACING = (END - DAY) // (ROOM - 1)

SLIP_MINUTES = 7

# When the slip of `Voyage.unload_at_the_end` ends.
UNLOADED = END - 3


def call(token, method, path, body=None, status=None):
    headers = {"authorization": f"Bearer {token}", "content-type": "application/json"}
    began = time.monotonic()
    connection.request(method, path, None if body is None else json.dumps(body), headers)
    reply = connection.getresponse()
    text = reply.read()
    route = method + " " + "".join(c for c in path if not c.isdigit())
    slowest[route] = max(slowest.get(route, 0), time.monotonic() - began)
    assert reply.status == status if status else reply.status < 300, (path, reply.status, text)
    return json.loads(text)


def wait_until_up():
    for _ in range(600):
        try:
            return call(ADMIN, "GET", "/accounts")
        except OSError:
            connection.close()
            time.sleep(0.1)
    raise SystemExit("the server didn't start")


def add_account(role):
    account = call(ADMIN, "POST", "/accounts", {"name": role, "role": role})["id"]
    return account, call(ADMIN, "POST", f"/accounts/{account}/token")["token"]


def at(minute):
    return (LOADED + timedelta(minutes=minute)).isoformat()


def uphold(entry, start, end):
    ruling = {"outcome": "upheld", "reason": NAME * 5, "starts_at": at(start), "ends_at": at(end)}
    call(ADMIN, "POST", entry + "/ruling", ruling)


class Voyage:
    """The largest contract, with a confirmed notice for each delivery."""

    def __init__(self, skipper=None, reference=NAME, last_terminal=None):
        self.skipper = skipper or add_account("skipper")[1]
        usual = add_account("terminal")
        self.terminal = usual[1]
        terminals = [usual] * (DELIVERIES - 1) + [last_terminal or usual]
        lines = [{"goods": NAME, "loaded_kg": LINE_KG}] * LINES
        contract = call(self.skipper, "POST", "/voyages", {
            "reference": reference,
            "barge": NAME,
            "loaded_at": at(0),
            "terms": {
                "allowed_hours": 10_000,
                "hourly_rate_cents": 10_000_000,
                "rain_counts": False,
                "night": {"from": "22:00", "to": "05:00"},
                "holidays": [(LOADED + timedelta(days=4 * i)).date().isoformat() for i in range(400)],
            },
            "deliveries": [{"receiver": NAME, "terminal_id": id, "lines": lines} for id, _ in terminals],
        })
        self.id = contract["voyage"]["id"]
        self.path = f"/voyages/{self.id}"
        self.deliveries = [delivery["id"] for delivery in contract["deliveries"]]
        self.lines = [line["id"] for line in contract["lines"]]
        for delivery, (_, terminal) in zip(self.deliveries, terminals):
            call(terminal, "POST", self.enter(f"/deliveries/{delivery}/notices", {"at": at(0)}) + "/confirm")

    def enter(self, path, body):
        entry = call(self.skipper, "POST", path, {**body, "note": NAME * 5})
        return f"/entries/{entry['id']}"

    def confirm(self, entry):
        call(self.terminal, "POST", entry + "/confirm")

    def unload_a_kilogram(self, start):
        slip = {"slip_number": str(start), "kg": 1, "starts_at": at(start), "ends_at": at(start + SLIP_MINUTES)}
        self.confirm(self.enter(f"/lines/{self.lines[0]}/slips", slip))

    def unload_at_the_end(self):
        """This slip keeps the first delivery's clock running for all five years."""
        self.unload_a_kilogram(UNLOADED - SLIP_MINUTES)

    def stoppage(self, cause, start, end, delivery=0):
        body = {"cause": cause, "starts_at": at(start), "ends_at": at(end)}
        return self.enter(f"/deliveries/{self.deliveries[delivery]}/stoppages", body)

    def dispute(self, entry):
        call(self.terminal, "POST", entry + "/dispute", {"reason": NAME * 5})
        return entry

    def withdraw(self, entry):
        call(self.skipper, "POST", entry + "/withdraw")

    def check_is_relied_on(self, stoppage):
        assert call(self.skipper, "POST", stoppage + "/withdraw", status=409)["code"] == "delay_relied_on"

    def check_is_full(self):
        stoppage = {"cause": "terminal", "starts_at": at(0), "ends_at": at(1)}
        refusal = call(self.skipper, "POST", f"/deliveries/{self.deliveries[0]}/stoppages", stoppage, status=409)
        assert refusal["code"] == "too_many_entries"

    def statement(self):
        return call(self.skipper, "GET", self.path + "/statement")["deliveries"]

    def check_every_minute_is_booked(self):
        running = self.statement()
        elapsed = (datetime.now(timezone.utc) - LOADED) // timedelta(minutes=1)
        assert elapsed - 1 <= sum(sum(row["minutes"].values()) for row in running) <= elapsed

    def close(self, unloaded_kg, status=200):
        for i, line in enumerate(self.lines):
            call(self.skipper, "PUT", f"/lines/{line}/shortage", {"kg": LINE_KG - (0 if i else unloaded_kg)})
        return call(self.skipper, "POST", self.path + "/close", status=status)

    def correct(self, status=200, **names):
        return call(self.skipper, "PATCH", self.path, names, status=status)

    def first_claim(self):
        """Returns the first delivery's agreed and disputed cents, once all claims match the statement."""
        saved, shown = [
            [(row["agreed_cents"], row["disputed_cents"]) for row in rows]
            for rows in [call(self.skipper, "GET", f"/claims?voyage_id={self.id}&limit={DELIVERIES}")["items"], self.statement()]
        ]
        assert saved == shown
        return saved[0]


def run(scene):
    with open("server.log", "w") as log:
        server = subprocess.Popen([os.environ["PROGRAM"]], env={**os.environ, "ADMIN_TOKEN": ADMIN}, stderr=log)
    try:
        wait_until_up()
        scene()
    finally:
        server.terminate()
        server.wait()
        for route, seconds in sorted(slowest.items()):
            print(f"{seconds:6.3f} s  {route}")
