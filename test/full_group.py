#!/usr/bin/env python3
# Chooses a full group's files in a real Chromium, times its results by a real clock, and checks that
# the group outlasts a killed browser.
import json, pathlib, random, sys, tempfile, time

sys.dont_write_bytecode = True
from real_browser import doomed_tab, url

luck = random.Random(1)


def any_round():
    steps = [side * size for side in (-1, 1) for size in (10, 20, 30, 45, 60, 75)] * 3
    luck.shuffle(steps)
    feathers = [luck.randrange(360)]
    for step in steps:
        feathers.append((feathers[-1] + step) % 360)
    needles = [(feather + round(luck.gauss(0, 9))) % 360 for feather in feathers]
    return {"feathers": feathers, "needles": needles}


def choose(tab, paths):
    field = tab.call("Runtime.evaluate", expression="document.querySelector('[type=file]')")
    tab.call("DOM.setFileInputFiles", files=paths, objectId=field["result"]["objectId"])


def seconds_to_clear(tab):
    started = time.monotonic()
    tab.click("Clear the group’s amber")
    tab.expect("10,800")
    tab.repeat_until_true("document.querySelector('#pulls').width != 300", "the picture of pulls")
    tab.call("Page.captureScreenshot")
    return time.monotonic() - started


with tempfile.TemporaryDirectory(ignore_cleanup_errors=True) as folder:
    paths = [f"{folder}/{number}.json" for number in range(101)]
    for path in paths:
        answers = {"name": "🪶" * 30, "rounds": [any_round() for _ in range(3)]}
        pathlib.Path(path).write_text(json.dumps(answers))

    with doomed_tab(f"{folder}/profile", url) as tab:
        tab.click("Measure a group")
        tab.expect("0 of 100 players")
        started = time.monotonic()
        choose(tab, paths)
        tab.expect("100.json was refused")
        print(f"Adding the files took {time.monotonic() - started:.2f} s")

    with doomed_tab(f"{folder}/profile", url) as tab:
        tab.click("Measure a group")
        tab.expect("100 of 100 players")
        seconds = seconds_to_clear(tab)
        print(f"The results took {seconds:.2f} s")
        if seconds > 3:
            sys.exit("A full group has to take three seconds at most")
