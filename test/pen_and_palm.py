#!/usr/bin/env python3
"""A pen takes over from a finger. Places are in pixels of the 1200 by 800 panel."""
import math, sys

sys.dont_write_bytecode = True
from lib.chromium import open_tab, served_site
from lib.desk import Desk


def a_resting_palm_does_not_block_the_pen(tab, address):
    desk = Desk(tab, address)
    desk.clear()
    desk.finger("Start", 900, 650)
    desk.loop_with_pen(400, 200)
    desk.finger("End")
    outcome = desk.outcome()
    assert len(outcome["places"]) == 1 and math.dist(outcome["places"][0], (400, 200)) < 5, outcome
    assert outcome["messages"] == [], outcome


# Where a finger has been on the sample, by the time that the pen comes down.
finger_paths = {
    "resting on the lane": [(900, 750)],
    "resting on a balloon": [(890, 160)],
    "carrying a balloon": [(230, 130), (230, 200), (200, 330)],
    "flicking a tail": [(390, 140), (430, 165), (470, 190)],
    "drawing a loop": [(400, 600), (550, 600), (550, 720), (400, 720), (400, 610)],
}


def the_pen_does_what_it_would_with_no_finger_there(tab, address):
    desk = Desk(tab, address)
    desk.loop_with_pen(530, 90)
    expected = desk.outcome()
    assert len(expected["places"]) == 5 and expected["focus"] == "words-5", expected

    for name, path in finger_paths.items():
        for is_lifted_midway in [False, True]:
            desk = Desk(tab, address)
            desk.finger("Start", *path[0])
            for at in path[1:]:
                desk.finger("Move", *at)
            if is_lifted_midway:
                desk.loop_with_pen(530, 90, midway=lambda: desk.finger("End"))
            else:
                desk.loop_with_pen(530, 90)
                desk.finger("End")
            outcome = desk.outcome()
            assert outcome == expected, (name, is_lifted_midway, outcome, expected)

    # It's only the pen that takes over.
    desk = Desk(tab, address)
    desk.loop_with_pen(530, 90, midway=lambda: desk.finger("Start", 900, 750))
    desk.finger("End")
    assert desk.outcome() == expected


with served_site() as address, open_tab() as tab:
    the_pen_does_what_it_would_with_no_finger_there(tab, address)
    a_resting_palm_does_not_block_the_pen(tab, address)
