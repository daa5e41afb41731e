#!/usr/bin/env -S python3 -B
# Checks that windows still change a group one at a time when the browser lets them down, or warn.
import time

from helpers import made_up
from helpers.browser import fresh_tab
from helpers.group_page import add_at_once, count, listed, open_group, texts, went_in
from helpers.waiting import wait_for


def a_late_save_is_waited_for():
    second.value_of("""var stale = {...localStorage}, realGet = Storage.prototype.getItem
        Storage.prototype.getItem = key => stale[key] ?? null""")
    first.choose([paths[0]])
    wait_for(lambda: went_in(first), 1)
    second.choose([paths[1]])
    second.value_of("void setTimeout(() => Storage.prototype.getItem = realGet, 200)")
    wait_for(lambda: went_in(second), 1)
    wait_for(lambda: listed(first), ["Player 0", "Player 1"])


def an_erased_count_is_not_waited_for_long():
    first.erase("group.turns")
    started = time.monotonic()
    first.choose(paths[2:12])
    wait_for(lambda: count(first), 12)
    print(f"Going on without the count took {time.monotonic() - started:.2f} s")


def a_window_that_closes_holds_nobody_up():
    closing = first.another_window()
    add_at_once([(closing, paths[12:60]), (second, paths[60:90])])
    wait_for(lambda: went_in(closing) > 2, True)
    closing.call("Page.close")
    wait_for(lambda: went_in(second), 30)
    wait_for(lambda: {*names[:15], *names[60:90]} - set(listed(second)), set())


def a_browser_with_no_database_warns():
    before = count(second)
    assert texts(second, "#listed .warning") == []
    second.value_of("indexedDB.open = () => { throw new DOMException('', 'SecurityError') }")
    second.choose([paths[90]])
    wait_for(lambda: count(second), before + 1)
    second.wait_for_text("two windows that change the group at once can lose players")


names = [f"Player {number}" for number in range(91)]
paths = made_up.write_players(names)

with fresh_tab() as first:
    second = first.another_window()
    open_group(first)
    open_group(second)
    a_late_save_is_waited_for()
    an_erased_count_is_not_waited_for_long()
    a_window_that_closes_holds_nobody_up()
    a_browser_with_no_database_warns()
