#!/usr/bin/env python3
# Adds files in two windows at the same moment. Only a real browser lets each miss the other's saves.
import sys, tempfile

sys.dont_write_bytecode = True
from helpers import made_up
from helpers.browser import Tab, doomed_tab, url
from helpers.group_page import add_at_once, count, empty, listed, open_group, wait_for_reports
from helpers.group_page import went_in
from helpers.waiting import wait_for


def expect_to_gather(players, first_paths, second_paths):
    batches = [(first, first_paths), (second, second_paths)]
    add_at_once(batches)
    wait_for_reports(batches)
    wait_for(lambda: (went_in(first) + went_in(second), count(first), count(second)),
             (players,) * 3)
    names = listed(first)
    assert len(set(names)) == players and listed(second) == names
    second.reload()
    open_group(second)
    assert listed(second) == names
    empty(first)
    wait_for(lambda: count(second), 0)


with tempfile.TemporaryDirectory(ignore_cleanup_errors=True) as folder:
    paths = made_up.write_files(folder, [f"Player {number}" for number in range(110)])
    with doomed_tab(f"{folder}/profile", url) as first:
        second = Tab(first.tools, url)
        expect_to_gather(100, paths[:50], paths[50:100])
        expect_to_gather(6, paths[:3], paths[3:6])
        expect_to_gather(100, paths[:60], paths[:10] + paths[60:])
