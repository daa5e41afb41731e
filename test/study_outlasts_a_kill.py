#!/usr/bin/env -S python3 -B
# Kills a real Chromium in the middle of a round, which a page test can't do, and checks that the
# page comes back as the player left it.
import time

from helpers.browser import new_profile, tab_until_killed

with new_profile() as profile:
    with tab_until_killed(profile) as tab:
        tab.click("Begin")
        for _ in range(3):
            tab.click("Seal it")
        tab.wait_for_text("Feather 4 of 37")

    with tab_until_killed(profile) as tab:
        tab.wait_for_text("3 of 37 feathers sealed")
        tab.click("Start over")
        tab.click("Melt it")
        tab.wait_for_text("Try one first")

    # Nor do melted answers come back, once the page has had time to restore what it can.
    with tab_until_killed(profile) as tab:
        tab.wait_for_text("Try one first")
        time.sleep(2)
        tab.wait_for_text("Try one first")
