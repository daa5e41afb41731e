#!/usr/bin/env -S python3 -B
# Presses the right mouse button on the dial. A page test can only do that at the pivot, where no
# button turns the needle.
from helpers.browser import fresh_tab

# This is in a window of 1280 by 800.
pivot_x, pivot_y = 640, 344


def needle_after_press(tab, button, right, up):
    for event in ["mousePressed", "mouseReleased"]:
        tab.call("Input.dispatchMouseEvent",
                 type=event, button=button, clickCount=1, x=pivot_x + right, y=pivot_y - up)
    tab.value_of("new Promise(go => requestAnimationFrame(() => setTimeout(go)))")
    return tab.value_of("dial.ariaValueText")


with fresh_tab() as tab:
    tab.resize(1280, 800)
    tab.click("Begin")
    tab.wait_for_text("Turn the needle")
    assert needle_after_press(tab, "left", 0, 150) == "upright"
    assert needle_after_press(tab, "right", 150, 0) == "upright"
    assert needle_after_press(tab, "left", 150, 0) == "level"
