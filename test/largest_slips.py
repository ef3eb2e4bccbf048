#!/usr/bin/env python3
"""Takes the largest voyage from contract to payment, with slips for nearly all of its entries."""
import sys

sys.dont_write_bytecode = True
from support.largest_voyage import ADMIN, DELIVERIES, LINE_KG, LINES, NAME, ROOM, SPACING, Voyage, call, run


def many_slips():
    voyage = Voyage()
    slips = ROOM - 1  # The last place is for a stoppage.
    for i in range(slips):
        voyage.unload_a_kilogram(SPACING * i + 1)
    disputed = voyage.dispute(voyage.stoppage("terminal", 0, 10_000))
    voyage.check_is_full()

    voyage.check_every_minute_is_booked()
    assert call(ADMIN, "GET", "/reports/terminals")["items"][0]["undelivered_kg"] == DELIVERIES * LINES * LINE_KG - slips
    for path in [voyage.path, "/voyages", "/entries", "/reports/undelivered"]:
        call(ADMIN, "GET", path)

    voyage.close(unloaded_kg=slips)
    agreed, in_dispute = voyage.first_claim()
    assert agreed > 0 and in_dispute > 0
    voyage.confirm(disputed)
    payment = {"cents": agreed + in_dispute, "reference": NAME}
    call(voyage.skipper, "POST", f"/claims/{voyage.deliveries[0]}/payments", payment)
    assert call(ADMIN, "GET", "/claims?only_unpaid=true")["items"] == []


run(many_slips)
