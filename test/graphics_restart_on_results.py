#!/usr/bin/env -S python3 -B
# Restarts the graphics on a player's results and a group's, and checks that they all come back.
from helpers import graphics, made_up
from helpers.browser import fresh_tab
from helpers.group_page import count, open_group, pick

with fresh_tab() as tab:
    graphics.use_phone(tab)
    tab.open_study(made_up.finished_study())
    graphics.wait_for_amber_to_clear(tab)
    tab.value_of("document.querySelector('[aria-label=\"Feather 12\"]').click()")
    tab.wait_for_text("Feather 12 lay")
    assert len(graphics.pictures(tab)) == 7
    graphics.expect_to_survive(tab)
    graphics.expect_to_survive(tab)

    open_group(tab)
    assert count(tab) == 0
    tab.choose(made_up.write_players(["Ann", "Ben", "Cal"]))
    tab.click("Clear the group’s amber")
    tab.wait_for_text("Each player’s own pull")
    pick(tab, 2)
    graphics.wait_for_amber_to_clear(tab)
    graphics.expect_to_survive(tab)
    assert tab.value_of("document.querySelector('#group-results select').value") == "2"
