#!/usr/bin/env python3
"""Takes the largest voyage that the limits allow through the built program, from contract to payment.

Fifty deliveries wait side by side for five years, and the first has nearly all of the 2,000 entries.
"""
import http.client
import json
import os
import subprocess
import time
from datetime import datetime, timedelta, timezone

ADMIN = "a token for the largest voyage"
PORT = int(os.environ["PORT"])
connection = http.client.HTTPConnection("127.0.0.1", PORT, timeout=60)
slowest = {}


def call(token, method, path, body=None, status=None):
    headers = {"authorization": f"Bearer {token}", "content-type": "application/json"}
    began = time.monotonic()
    connection.request(method, path, None if body is None else json.dumps(body), headers)
    reply = connection.getresponse()
    text = reply.read()
    route = method + " " + "".join(c for c in path if not c.isdigit())
    slowest[route] = max(slowest.get(route, 0), time.monotonic() - began)
    assert reply.status == status if status else reply.status < 300, (path, reply.status, text)
    return json.loads(text)


def wait_until_up():
    for _ in range(600):
        try:
            return call(ADMIN, "GET", "/accounts")
        except OSError:
            connection.close()
            time.sleep(0.1)
    raise SystemExit("the server didn't start")


def add_account(role):
    account = call(ADMIN, "POST", "/accounts", {"name": role, "role": role})["id"]
    return account, call(ADMIN, "POST", f"/accounts/{account}/token")["token"]


def run():
    (_, skipper), (terminal_id, terminal) = add_account("skipper"), add_account("terminal")
    loaded = datetime.now(timezone.utc).replace(second=0, microsecond=0) - timedelta(days=1829)

    def at(minute):
        return (loaded + timedelta(minutes=minute)).isoformat()

    name = "\N{SHIP}" * 100
    lines = [{"goods": name, "loaded_kg": 100_000_000}] * 20
    contract = call(skipper, "POST", "/voyages", {
        "reference": name,
        "barge": name,
        "loaded_at": at(0),
        "terms": {
            "allowed_hours": 10_000,
            "hourly_rate_cents": 10_000_000,
            "rain_counts": False,
            "night": {"from": "22:00", "to": "05:00"},
            "holidays": [(loaded + timedelta(days=4 * i)).date().isoformat() for i in range(400)],
        },
        "deliveries": [{"receiver": name, "terminal_id": terminal_id, "lines": lines}] * 50,
    })
    voyage = f"/voyages/{contract['voyage']['id']}"
    deliveries = [delivery["id"] for delivery in contract["deliveries"]]
    line_ids = [line["id"] for line in contract["lines"]]

    def enter(path, body):
        entry = call(skipper, "POST", path, {**body, "note": name * 5})
        return f"/entries/{entry['id']}"

    for delivery in deliveries:
        call(terminal, "POST", enter(f"/deliveries/{delivery}/notices", {"at": at(0)}) + "/confirm")
    for i in range(1949):
        slip = {"slip_number": str(i), "kg": 1, "starts_at": at(1350 * i + 1), "ends_at": at(1350 * i + 8)}
        call(terminal, "POST", enter(f"/lines/{line_ids[0]}/slips", slip) + "/confirm")
    stoppages = f"/deliveries/{deliveries[0]}/stoppages"
    stoppage = {"cause": "terminal", "starts_at": at(0), "ends_at": at(10_000)}
    disputed = enter(stoppages, stoppage)
    call(terminal, "POST", disputed + "/dispute", {"reason": name * 5})
    assert call(skipper, "POST", stoppages, stoppage, status=409)["code"] == "too_many_entries"

    running = call(skipper, "GET", voyage + "/statement")["deliveries"]
    elapsed = (datetime.now(timezone.utc) - loaded) // timedelta(minutes=1)
    assert elapsed - 1 <= sum(sum(row["minutes"].values()) for row in running) <= elapsed
    assert call(ADMIN, "GET", "/reports/terminals")["items"][0]["undelivered_kg"] == 10**11 - 1949
    for path in [voyage, "/voyages", "/entries", "/reports/undelivered"]:
        call(ADMIN, "GET", path)

    for i, line in enumerate(line_ids):
        call(skipper, "PUT", f"/lines/{line}/shortage", {"kg": 100_000_000 - (0 if i else 1949)})
    call(skipper, "POST", voyage + "/close")
    before = call(skipper, "GET", "/claims")["items"][0]
    call(terminal, "POST", disputed + "/confirm")
    owed = before["agreed_cents"] + before["disputed_cents"]
    assert 0 < before["agreed_cents"] < owed
    call(skipper, "POST", f"/claims/{deliveries[0]}/payments", {"cents": owed, "reference": name})
    assert call(ADMIN, "GET", "/claims?only_unpaid=true")["items"] == []


with open("server.log", "w") as log:
    server = subprocess.Popen([os.environ["PROGRAM"]], env={**os.environ, "ADMIN_TOKEN": ADMIN}, stderr=log)
try:
    wait_until_up()
    run()
finally:
    server.terminate()
    server.wait()
    for route, seconds in sorted(slowest.items()):
        print(f"{seconds:6.3f} s  {route}")
