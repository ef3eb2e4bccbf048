#!/usr/bin/env python3
"""Takes three of the largest voyages through closing, with stoppages that are disputed or ruled on.

In the first nearly all of the entries are disputed stoppages. The second has the first's barge and
its time. In the third the stoppages are narrowed by rulings, and it can't be moved to that barge
once it's closed.
"""
import random
import sys

sys.dont_write_bytecode = True
from support.largest_voyage import (
    ADMIN, DAY, END, NAME, ROOM, SLIP_MINUTES, SPACING, UNLOADED, Voyage, call, run, uphold,
)


def many_stoppages():
    stoppages = ROOM - 1  # The other place is for a slip.
    # Short stoppages in no order took longer to count than long, nested or sorted ones.
    starts = random.Random(1).sample(range(1, END - DAY, SPACING), stoppages)
    voyage = Voyage()
    voyage.unload_at_the_end()
    disputed = [voyage.dispute(voyage.stoppage("terminal", start, start + 300)) for start in starts]
    voyage.check_is_full()
    voyage.check_every_minute_is_booked()

    voyage.close(unloaded_kg=1)
    agreed, in_dispute = voyage.first_claim()
    assert agreed > 0 and in_dispute > 0
    for entry in disputed[:10]:
        voyage.confirm(entry)
    raised, left = voyage.first_claim()
    assert raised > agreed and raised + left == agreed + in_dispute
    return voyage


def same_barge(closed):
    """Only its last two minutes come after the closed voyage's."""
    voyage = Voyage(closed.skipper, "the same barge")
    voyage.unload_a_kilogram(UNLOADED + 2 - SLIP_MINUTES)
    assert NAME in voyage.close(unloaded_kg=1, status=409)["error"]

    delay = voyage.stoppage("barge", 0, UNLOADED)
    voyage.check_is_relied_on(delay)
    voyage.confirm(delay)
    call(voyage.skipper, "POST", voyage.path + "/close")
    assert voyage.first_claim() == (0, 0)

    shown = closed.statement()
    for name in ["another", NAME]:
        closed.correct(reference=name, barge=name)
    assert closed.statement() == shown


def many_rulings(closed):
    """Each ruling cuts its stoppage in three. The rain and the last stoppage outlast the closing."""
    stoppages = ROOM - 2  # The other places are for a slip and the rain.
    rain_ends = 2 * DAY
    # They have fewer days than usual, after the rain, so they're a little closer together.
    *starts, last = random.Random(2).sample(range(rain_ends + 120, END - 2 * DAY, SPACING - 5), stoppages)
    voyage = Voyage(closed.skipper, "another barge")
    voyage.correct(barge="another")
    voyage.unload_at_the_end()
    rain = voyage.stoppage("rain", 0, rain_ends)
    disputed = [voyage.dispute(voyage.stoppage("terminal", start, start + 300)) for start in starts + [last]]
    assert call(ADMIN, "GET", "/reports/terminals")["items"][-1]["awaiting_ruling"] == stoppages
    assert len(call(ADMIN, "GET", "/reports/disputes?limit=100")["items"]) == 100
    for entry, start in zip(disputed, starts):
        uphold(entry, start + 100, start + 200)
    voyage.check_is_full()
    voyage.check_every_minute_is_booked()
    voyage.check_is_relied_on(rain)

    voyage.dispute(rain)
    voyage.close(unloaded_kg=1)
    agreed, in_dispute = voyage.first_claim()
    uphold(disputed[-1], last, last + 300)
    call(voyage.terminal, "POST", rain + "/release")
    voyage.withdraw(rain)
    assert in_dispute > 0 and voyage.first_claim() == (agreed + in_dispute, 0)
    assert voyage.correct(barge=NAME, status=409)["code"] == "overlapping_voyage"


def three_voyages():
    disputed_voyage = many_stoppages()
    same_barge(disputed_voyage)
    many_rulings(disputed_voyage)


run(three_voyages)
