#!/usr/bin/env python3
# Kills a real Chromium in the middle of a round, which a page test can't do, and checks that the
# page comes back as the player left it.
import sys, tempfile, time

sys.dont_write_bytecode = True
from helpers.browser import doomed_tab, url

with tempfile.TemporaryDirectory(ignore_cleanup_errors=True) as profile:
    with doomed_tab(profile, url) as tab:
        tab.click("Begin")
        for _ in range(3):
            tab.click("Seal it")
        tab.wait_for_text("Feather 4 of 37")

    with doomed_tab(profile, url) as tab:
        tab.wait_for_text("3 of 37 feathers sealed")
        tab.click("Start over")
        tab.click("Melt it")
        tab.wait_for_text("Try one first")

    # Nor do melted answers come back, once the page has had time to restore what it can.
    with doomed_tab(profile, url) as tab:
        tab.wait_for_text("Try one first")
        time.sleep(2)
        tab.wait_for_text("Try one first")
