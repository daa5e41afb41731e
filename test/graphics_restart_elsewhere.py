#!/usr/bin/env -S python3 -B
# Restarts the graphics on the screens that the other graphics scripts leave out, and at awkward
# moments. Every canvas on the page has to end up as it would have without the restart.
import time

from helpers import graphics
from helpers.browser import fresh_tab


def settled_pictures(tab, words):
    tab.wait_for_text(words)
    time.sleep(1)
    return graphics.pictures(tab)


with fresh_tab() as tab:
    graphics.use_phone(tab)
    welcome = settled_pictures(tab, "Try one first")

    # While the amber is clearing.
    tab.click("See an example")
    graphics.wait_for_amber_to_clear(tab)
    example = graphics.pictures(tab)
    tab.click("Try it yourself")
    tab.click("See an example")
    graphics.restart(tab)
    graphics.wait_for_amber_to_clear(tab)
    graphics.wait_for_pictures(tab, example)

    # While one screen gives way to another, whose canvases are made when nothing can be drawn.
    tab.value_of("""addEventListener(
        "contextlost", () => document.querySelector(".primary").click(),
        {capture: true, once: true})""")
    tab.call("Browser.crashGpuProcess")
    tab.wait_for_text("Try one first")
    graphics.wait_for_pictures(tab, welcome)
    graphics.expect_to_survive(tab)

    # On a practice feather's review.
    tab.click("Try one first")
    tab.click("Seal it")
    settled_pictures(tab, "The pale ghost")
    graphics.expect_to_survive(tab)

    # In the middle of a trial, which can't go on unseen.
    tab.click("Begin")
    tab.click("Pause")
    paused = settled_pictures(tab, "0 of 37 feathers sealed")
    tab.click("Continue")
    tab.wait_for_text("Turn the needle")
    graphics.restart(tab)
    graphics.wait_for_pictures(tab, paused)
    tab.wait_for_text("0 of 37 feathers sealed")
