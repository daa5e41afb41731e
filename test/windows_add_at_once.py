#!/usr/bin/env -S python3 -B
# Adds files in two windows at the same moment. Only a real browser lets each miss the other's
# saves.
from helpers import made_up
from helpers.browser import fresh_tab
from helpers.group_page import add_at_once, count, empty, listed, open_group, wait_for_reports
from helpers.group_page import went_in
from helpers.waiting import wait_for


def expect_to_gather(players, first_paths, second_paths):
    batches = [(first, first_paths), (second, second_paths)]
    add_at_once(batches)
    wait_for_reports(batches)
    wait_for(lambda: (went_in(first) + went_in(second), count(first), count(second)),
             (players,) * 3)
    names = listed(first)
    assert len(set(names)) == players and listed(second) == names
    second.reload()
    open_group(second)
    assert listed(second) == names
    empty(first)
    wait_for(lambda: count(second), 0)


paths = made_up.write_players([f"Player {number}" for number in range(110)])

with fresh_tab() as first:
    second = first.another_window()
    expect_to_gather(100, paths[:50], paths[50:100])
    expect_to_gather(6, paths[:3], paths[3:6])
    expect_to_gather(100, paths[:60], paths[:10] + paths[60:])
