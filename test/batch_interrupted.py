#!/usr/bin/env -S python3 -B
# Does other things while a batch of files is going in, which a page test would wait for.
import json, time

from helpers import made_up
from helpers.browser import fresh_tab
from helpers.group_page import count, empty, hold_files, let_through, open_group, report, unreadable
from helpers.waiting import wait_for


def start_afresh(tab):
    open_group(tab)
    if count(tab) > 0:
        empty(tab)
        wait_for(lambda: count(tab), 0)
    tab.reload()
    open_group(tab)
    hold_files(tab)


def add_some_of(tab, paths):
    tab.choose(paths)
    let_through(tab, 10)
    wait_for(lambda: count(tab) >= 9, True)


def batches_that_overlap_get_one_report(tab):
    add_some_of(tab, good[:90] + [bad])
    tab.choose([good[90]])
    let_through(tab, 100)
    wait_for(lambda: (count(tab), report(tab)), (91, ["91 players went in.", refusal]))
    tab.choose([good[91]])
    wait_for(lambda: (count(tab), report(tab)), (92, ["1 player went in."]))


def the_whole_report_is_there_after_back(tab):
    add_some_of(tab, [bad] + good[:80])
    tab.click("Back")
    let_through(tab, 100)
    wait_for(lambda: len(json.loads(tab.saved("group"))["players"]), 80)
    open_group(tab)
    wait_for(lambda: (count(tab), report(tab)), (80, ["80 players went in.", refusal]))


def ask_to_empty_with_95_coming(tab, answer):
    add_some_of(tab, good[:90])
    tab.choose(good[90:95])
    empty(tab, answer)
    let_through(tab, 100)


def emptying_stops_the_files(tab):
    ask_to_empty_with_95_coming(tab, "Empty it")
    time.sleep(2)
    wait_for(lambda: (count(tab), report(tab)), (0, []))
    tab.reload()
    open_group(tab)
    wait_for(lambda: count(tab), 0)
    tab.choose([good[95]])
    wait_for(lambda: (count(tab), report(tab)), (1, ["1 player went in."]))


def cancelling_stops_nothing(tab):
    ask_to_empty_with_95_coming(tab, "Cancel")
    wait_for(lambda: (count(tab), report(tab)), (95, ["95 players went in."]))


cases = [
    batches_that_overlap_get_one_report,
    the_whole_report_is_there_after_back,
    emptying_stops_the_files,
    cancelling_stops_nothing,
]

good = made_up.write_players([f"Player {number}" for number in range(96)])
bad, refusal = made_up.write_file("bad.json", "nope"), f"bad.json {unreadable}"

with fresh_tab() as tab:
    for case in cases:
        start_afresh(tab)
        case(tab)
        tab.reload()
