#!/usr/bin/env -S python3 -B
# Chooses a full group's files in a real Chromium, times its results by a real clock, and checks
# that the group outlasts a killed browser.
import sys, time

from helpers import made_up
from helpers.browser import new_profile, tab_until_killed
from helpers.group_page import count, open_group


def seconds_to_clear(tab):
    started = time.monotonic()
    tab.click("Clear the group’s amber")
    tab.wait_for_text("10,800")
    tab.repeat_until_true("document.querySelector('#pulls').width != 300", "the picture of pulls")
    tab.call("Page.captureScreenshot")
    return time.monotonic() - started


paths = made_up.write_players(["🪶" * 30] * 101)

with new_profile() as profile:
    with tab_until_killed(profile) as tab:
        open_group(tab)
        assert count(tab) == 0
        started = time.monotonic()
        tab.choose(paths)
        tab.wait_for_text("100.json was refused")
        print(f"Adding the files took {time.monotonic() - started:.2f} s")

    with tab_until_killed(profile, alone=True) as tab:
        open_group(tab)
        tab.wait_for_text("100 of 100 players")
        seconds = seconds_to_clear(tab)
        print(f"The results took {seconds:.2f} s")
        if seconds > 3:
            sys.exit("A full group has to take three seconds at most")
