#!/usr/bin/env python3
"""Withdraws a stoppage from the largest voyage, once another delivery has taken it over in as many parts as fit."""
import random
import sys

sys.dont_write_bytecode = True
from support.largest_voyage import ROOM, SPACING, Voyage, add_account, run


def misplaced_stoppage():
    """The last delivery has the barge for five years, and without that the first would."""
    voyage = Voyage(last_terminal=add_account("terminal"))
    voyage.unload_at_the_end()

    part_count = ROOM - 2  # The other places are for the slip and the misplaced stoppage.
    wrong = voyage.stoppage("terminal", 0, part_count * SPACING, delivery=-1)
    starts = random.Random(3).sample(range(0, part_count * SPACING, SPACING), part_count)
    *parts, last = [voyage.stoppage("terminal", start, start + SPACING) for start in starts]
    for part in parts:
        voyage.confirm(part)
    voyage.check_is_full()
    voyage.withdraw(last)
    voyage.check_is_relied_on(wrong)
    voyage.confirm(voyage.stoppage("terminal", starts[-1], starts[-1] + SPACING))
    voyage.withdraw(wrong)


run(misplaced_stoppage)
