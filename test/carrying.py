#!/usr/bin/env python3
"""Some drags of the mouse leave a balloon where it was. Places are in pixels of the 1200 by 800 panel."""
import math, sys

sys.dont_write_bytecode = True
from lib.chromium import open_tab, served_site
from lib.desk import Desk

start, end = (230, 130), (330, 130)


def is_first_balloon_at(place, desk):
    return math.dist(desk.outcome()["places"][0], place) < 0.2


def a_balloon_goes_back_if_the_window_loses_the_focus(tab, address):
    desk = Desk(tab, address)
    desk.mouse("Pressed", start)
    desk.mouse("Moved", end)
    assert is_first_balloon_at(end, desk)
    tab.ask("dispatchEvent(new FocusEvent('blur'))")
    desk.mouse("Released", end)
    assert is_first_balloon_at(start, desk) and not desk.can_undo()


def the_right_button_carries_nothing(tab, address):
    desk = Desk(tab, address)
    for kind, at in [("Pressed", start), ("Moved", end), ("Released", end)]:
        desk.mouse(kind, at, button="right")
        assert is_first_balloon_at(start, desk) and not desk.can_undo(), kind


with served_site() as address, open_tab() as tab:
    a_balloon_goes_back_if_the_window_loses_the_focus(tab, address)
    the_right_button_carries_nothing(tab, address)
