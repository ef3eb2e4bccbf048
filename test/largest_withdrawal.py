#!/usr/bin/env python3
"""Withdraws a stoppage from the largest voyage, once another delivery has taken it over in 1,948 parts."""
import random
import sys

sys.dont_write_bytecode = True
from largest import Voyage, add_account, at, call, run


def misplaced_stoppage():
    """The last delivery has the barge for five years, and without that the first would."""
    voyage = Voyage(last_terminal=add_account("terminal"))
    voyage.unload_a_kilogram(1829 * 1440 - 10)

    def enter(delivery, start, end):
        stoppage = {"cause": "terminal", "starts_at": at(start), "ends_at": at(end)}
        return voyage.enter(f"/deliveries/{delivery}/stoppages", stoppage)

    wrong = enter(voyage.deliveries[-1], 0, 1948 * 1350)
    starts = random.Random(3).sample(range(0, 1948 * 1350, 1350), 1948)
    *parts, last = [enter(voyage.deliveries[0], start, start + 1350) for start in starts]
    for part in parts:
        voyage.confirm(part)
    voyage.check_is_full()
    call(voyage.skipper, "POST", last + "/withdraw")
    assert call(voyage.skipper, "POST", wrong + "/withdraw", status=409)["code"] == "delay_relied_on"
    voyage.confirm(enter(voyage.deliveries[0], starts[-1], starts[-1] + 1350))
    call(voyage.skipper, "POST", wrong + "/withdraw")


run(misplaced_stoppage)
