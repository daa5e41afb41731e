#!/usr/bin/env -S python3 -B
# Restarts the graphics during a round on a phone, and checks that the needle is where it's touched.
import math, time

from helpers import graphics
from helpers.browser import fresh_tab

# The amber, on a screen of 390 by 780.
middle_x, middle_y, radius = 195, 335.4, 144.3


def on_amber(degrees, distance):
    angle = math.radians(degrees)
    return middle_x + distance * math.sin(angle), middle_y - distance * math.cos(angle)


def expect_needle_at_touch(tab, degrees, name):
    tab.wait_for_text("Turn the needle")
    x, y = on_amber(degrees, radius * 0.9)
    tab.call("Input.dispatchTouchEvent", type="touchStart", touchPoints=[{"x": x, "y": y}])
    tab.call("Input.dispatchTouchEvent", type="touchEnd", touchPoints=[])
    tab.repeat_until_true(f"dial.ariaValueText == '{name}'", f"a needle that's {name}")

    # The needle ends in a pale bead, just outside the amber.
    x, y = on_amber(degrees, radius * 1.09)
    bead = f"stage.getContext('2d').getImageData({x * 2}, {y * 2}, 1, 1).data.join()"
    tab.repeat_until_true(f"{bead} == '255,243,214,255'", f"a needle that's drawn {name}")


with fresh_tab() as tab:
    graphics.use_phone(tab)
    tab.click("Begin")
    tab.click("Seal it")
    tab.click("Pause")
    tab.wait_for_text("1 of 37 feathers sealed")
    time.sleep(1)
    study = tab.saved("study")
    graphics.expect_to_survive(tab)
    tab.click("Continue")
    expect_needle_at_touch(tab, 180, "upright")
    expect_needle_at_touch(tab, 90, "level")
    assert study and tab.saved("study") == study
