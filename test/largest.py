#!/usr/bin/env python3
"""Takes the largest voyages that the limits allow through the built program, from contract to payment.

Fifty deliveries wait side by side for five years. In one voyage nearly all of the 2,000 entries are
slips, and in another they're disputed stoppages. A third has the second's barge and its time.
In a fourth the stoppages are narrowed by rulings, and it can't be moved to that barge once it's
closed. A request that passes its CPU limit gets a 500.
"""
import http.client
import json
import os
import random
import subprocess
import time
from datetime import datetime, timedelta, timezone

ADMIN = "a token for the largest voyage"
PORT = int(os.environ["PORT"])
connection = http.client.HTTPConnection("127.0.0.1", PORT, timeout=60)
slowest = {}

NAME = "\N{SHIP}" * 100
LOADED = datetime.now(timezone.utc).replace(second=0, microsecond=0) - timedelta(days=1829)
LINE_KG = 100_000_000


def call(token, method, path, body=None, status=None):
    headers = {"authorization": f"Bearer {token}", "content-type": "application/json"}
    began = time.monotonic()
    connection.request(method, path, None if body is None else json.dumps(body), headers)
    reply = connection.getresponse()
    text = reply.read()
    route = method + " " + "".join(c for c in path if not c.isdigit())
    slowest[route] = max(slowest.get(route, 0), time.monotonic() - began)
    assert reply.status == status if status else reply.status < 300, (path, reply.status, text)
    return json.loads(text)


def wait_until_up():
    for _ in range(600):
        try:
            return call(ADMIN, "GET", "/accounts")
        except OSError:
            connection.close()
            time.sleep(0.1)
    raise SystemExit("the server didn't start")


def add_account(role):
    account = call(ADMIN, "POST", "/accounts", {"name": role, "role": role})["id"]
    return account, call(ADMIN, "POST", f"/accounts/{account}/token")["token"]


def at(minute):
    return (LOADED + timedelta(minutes=minute)).isoformat()


def uphold(entry, start, end):
    ruling = {"outcome": "upheld", "reason": NAME * 5, "starts_at": at(start), "ends_at": at(end)}
    call(ADMIN, "POST", entry + "/ruling", ruling)


class Voyage:
    """The largest contract, with a confirmed notice for each delivery."""

    def __init__(self, skipper=None, reference=NAME, last_terminal=None):
        self.skipper = skipper or add_account("skipper")[1]
        self.terminal_id, self.terminal = add_account("terminal")
        terminals = [(self.terminal_id, self.terminal)] * 49 + [last_terminal or (self.terminal_id, self.terminal)]
        lines = [{"goods": NAME, "loaded_kg": LINE_KG}] * 20
        contract = call(self.skipper, "POST", "/voyages", {
            "reference": reference,
            "barge": NAME,
            "loaded_at": at(0),
            "terms": {
                "allowed_hours": 10_000,
                "hourly_rate_cents": 10_000_000,
                "rain_counts": False,
                "night": {"from": "22:00", "to": "05:00"},
                "holidays": [(LOADED + timedelta(days=4 * i)).date().isoformat() for i in range(400)],
            },
            "deliveries": [{"receiver": NAME, "terminal_id": id, "lines": lines} for id, _ in terminals],
        })
        self.id = contract["voyage"]["id"]
        self.path = f"/voyages/{self.id}"
        self.deliveries = [delivery["id"] for delivery in contract["deliveries"]]
        self.lines = [line["id"] for line in contract["lines"]]
        for delivery, (_, terminal) in zip(self.deliveries, terminals):
            call(terminal, "POST", self.enter(f"/deliveries/{delivery}/notices", {"at": at(0)}) + "/confirm")

    def enter(self, path, body):
        entry = call(self.skipper, "POST", path, {**body, "note": NAME * 5})
        return f"/entries/{entry['id']}"

    def confirm(self, entry):
        call(self.terminal, "POST", entry + "/confirm")

    def unload_a_kilogram(self, start):
        slip = {"slip_number": str(start), "kg": 1, "starts_at": at(start), "ends_at": at(start + 7)}
        self.confirm(self.enter(f"/lines/{self.lines[0]}/slips", slip))

    def dispute_stoppage(self, start, end):
        stoppage = {"cause": "terminal", "starts_at": at(start), "ends_at": at(end)}
        entry = self.enter(f"/deliveries/{self.deliveries[0]}/stoppages", stoppage)
        call(self.terminal, "POST", entry + "/dispute", {"reason": NAME * 5})
        return entry

    def check_is_full(self):
        stoppage = {"cause": "terminal", "starts_at": at(0), "ends_at": at(1)}
        refusal = call(self.skipper, "POST", f"/deliveries/{self.deliveries[0]}/stoppages", stoppage, status=409)
        assert refusal["code"] == "too_many_entries"

    def statement(self):
        return call(self.skipper, "GET", self.path + "/statement")["deliveries"]

    def check_every_minute_is_booked(self):
        running = self.statement()
        elapsed = (datetime.now(timezone.utc) - LOADED) // timedelta(minutes=1)
        assert elapsed - 1 <= sum(sum(row["minutes"].values()) for row in running) <= elapsed

    def close(self, unloaded_kg, status=200):
        for i, line in enumerate(self.lines):
            call(self.skipper, "PUT", f"/lines/{line}/shortage", {"kg": LINE_KG - (0 if i else unloaded_kg)})
        return call(self.skipper, "POST", self.path + "/close", status=status)

    def correct(self, status=200, **names):
        return call(self.skipper, "PATCH", self.path, names, status=status)

    def first_claim(self):
        """Returns the first delivery's agreed and disputed cents, once all claims match the statement."""
        saved, shown = [
            [(row["agreed_cents"], row["disputed_cents"]) for row in rows]
            for rows in [call(self.skipper, "GET", f"/claims?voyage_id={self.id}&limit=50")["items"], self.statement()]
        ]
        assert saved == shown
        return saved[0]


def many_slips():
    voyage = Voyage()
    for i in range(1949):
        voyage.unload_a_kilogram(1350 * i + 1)
    disputed = voyage.dispute_stoppage(0, 10_000)
    voyage.check_is_full()

    voyage.check_every_minute_is_booked()
    assert call(ADMIN, "GET", "/reports/terminals")["items"][0]["undelivered_kg"] == 10**11 - 1949
    for path in [voyage.path, "/voyages", "/entries", "/reports/undelivered"]:
        call(ADMIN, "GET", path)

    voyage.close(unloaded_kg=1949)
    agreed, in_dispute = voyage.first_claim()
    assert agreed > 0 and in_dispute > 0
    voyage.confirm(disputed)
    payment = {"cents": agreed + in_dispute, "reference": NAME}
    call(voyage.skipper, "POST", f"/claims/{voyage.deliveries[0]}/payments", payment)
    assert call(ADMIN, "GET", "/claims?only_unpaid=true")["items"] == []


def many_stoppages():
    # Short stoppages in no order took longer to count than long, nested or sorted ones.
    starts = random.Random(1).sample(range(1, 1828 * 1440, 1350), 1949)
    voyage = Voyage()
    voyage.unload_a_kilogram(1829 * 1440 - 10)
    disputed = [voyage.dispute_stoppage(start, start + 300) for start in starts]
    voyage.check_is_full()
    voyage.check_every_minute_is_booked()

    voyage.close(unloaded_kg=1)
    agreed, in_dispute = voyage.first_claim()
    assert agreed > 0 and in_dispute > 0
    for entry in disputed[:10]:
        voyage.confirm(entry)
    raised, left = voyage.first_claim()
    assert raised > agreed and raised + left == agreed + in_dispute
    return voyage


def same_barge(closed):
    """Only its last two minutes come after the closed voyage's."""
    voyage = Voyage(closed.skipper, "the same barge")
    shared_until = 1829 * 1440 - 3
    voyage.unload_a_kilogram(shared_until - 5)
    assert NAME in voyage.close(unloaded_kg=1, status=409)["error"]

    stoppage = {"cause": "barge", "starts_at": at(0), "ends_at": at(shared_until)}
    delay = voyage.enter(f"/deliveries/{voyage.deliveries[0]}/stoppages", stoppage)
    assert call(voyage.skipper, "POST", delay + "/withdraw", status=409)["code"] == "delay_relied_on"
    voyage.confirm(delay)
    call(voyage.skipper, "POST", voyage.path + "/close")
    assert voyage.first_claim() == (0, 0)

    shown = closed.statement()
    for name in ["another", NAME]:
        closed.correct(reference=name, barge=name)
    assert closed.statement() == shown


def many_rulings(closed):
    """Each ruling cuts its stoppage in three. The rain and the last stoppage outlast the closing."""
    *starts, last = random.Random(2).sample(range(3000, 1827 * 1440, 1345), 1948)
    voyage = Voyage(closed.skipper, "another barge")
    voyage.correct(barge="another")
    voyage.unload_a_kilogram(1829 * 1440 - 10)
    stoppage = {"cause": "rain", "starts_at": at(0), "ends_at": at(2880)}
    rain = voyage.enter(f"/deliveries/{voyage.deliveries[0]}/stoppages", stoppage)
    disputed = [voyage.dispute_stoppage(start, start + 300) for start in starts + [last]]
    assert call(ADMIN, "GET", "/reports/terminals")["items"][-1]["awaiting_ruling"] == 1948
    assert len(call(ADMIN, "GET", "/reports/disputes?limit=100")["items"]) == 100
    for entry, start in zip(disputed, starts):
        uphold(entry, start + 100, start + 200)
    voyage.check_is_full()
    voyage.check_every_minute_is_booked()
    assert call(voyage.skipper, "POST", rain + "/withdraw", status=409)["code"] == "delay_relied_on"

    call(voyage.terminal, "POST", rain + "/dispute", {"reason": NAME})
    voyage.close(unloaded_kg=1)
    agreed, in_dispute = voyage.first_claim()
    uphold(disputed[-1], last, last + 300)
    call(voyage.terminal, "POST", rain + "/release")
    call(voyage.skipper, "POST", rain + "/withdraw")
    assert in_dispute > 0 and voyage.first_claim() == (agreed + in_dispute, 0)
    assert voyage.correct(barge=NAME, status=409)["code"] == "overlapping_voyage"


def run(scene):
    with open("server.log", "w") as log:
        server = subprocess.Popen([os.environ["PROGRAM"]], env={**os.environ, "ADMIN_TOKEN": ADMIN}, stderr=log)
    try:
        wait_until_up()
        scene()
    finally:
        server.terminate()
        server.wait()
        for route, seconds in sorted(slowest.items()):
            print(f"{seconds:6.3f} s  {route}")


def four_voyages():
    many_slips()
    disputed_voyage = many_stoppages()
    same_barge(disputed_voyage)
    many_rulings(disputed_voyage)


if __name__ == "__main__":
    run(four_voyages)
