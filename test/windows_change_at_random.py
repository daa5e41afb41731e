#!/usr/bin/env -S python3 -B
# Has three windows of different speeds change one group at once, in every way that there is.
# Whoever is said to have gone in has to stay, unless they're taken out, and then has to stay out.
import pathlib, random, time

from helpers import made_up
from helpers.browser import fresh_tab
from helpers.group_page import add_at_once, add_own_rounds, empty, listed, open_group, remarks
from helpers.group_page import remove, wait_for_reports
from helpers.waiting import wait_for

luck = random.Random(1)


def said_to_be_in(batches):
    """Each player goes in once at most, however many windows are given their file."""
    wait_for_reports(batches)
    players = []
    for tab, paths in batches:
        left_out = remarks(tab)
        players += [names[path] for path in paths if pathlib.Path(path).name not in left_out]
    assert len(set(players)) == len(players), f"Someone went in twice: {players}"
    return players


def expect_everywhere(players):
    windows[2].reload()
    open_group(windows[2])
    for tab in windows:
        wait_for(lambda: sorted(listed(tab)), sorted(players))


def add_while_another_edits(before):
    new = [path for path in names if names[path] not in before]
    batches = [(tab, luck.sample(new[:20], 12)) for tab in windows[:2]]
    add_at_once(batches)
    removed = luck.sample(before, len(before) // 2)
    for name in removed:
        remove(windows[2], name)
    add_own_rounds(windows[2], "Gil")
    wait_for_reports([(windows[2], ["Your study"])])
    after = sorted(set(before) - set(removed) | {*said_to_be_in(batches), "Gil"})
    expect_everywhere(after)
    return after


def add_while_another_empties(before):
    paths = [path for path in names if names[path] not in before][:30]
    add_at_once([(windows[0], paths)])
    time.sleep(luck.random() / 5)
    empty(windows[2])
    added = said_to_be_in([(windows[0], paths)])
    wait_for(lambda: set(listed(windows[0])) & set(before), set())

    # Only those who came after the emptying are left.
    after = added[len(added) - len(listed(windows[0])):]
    expect_everywhere(after)
    return after


players = [f"Player {number}" for number in range(100)]
names = dict(zip(made_up.write_players(players), players))

with fresh_tab() as first:
    first.open_study(made_up.finished_study())
    windows = [first, first.another_window(), first.another_window()]
    windows[0].call("Emulation.setCPUThrottlingRate", rate=2)
    for tab in windows:
        open_group(tab)
    group = []
    for step in [add_while_another_edits, add_while_another_edits, add_while_another_empties] * 2:
        luck.shuffle(windows)
        group = step(group)
