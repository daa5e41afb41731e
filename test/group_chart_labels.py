#!/usr/bin/env -S python3 -B
# Reads the words on the chart of each player's own pull, where a page test sees only pixels. Up to
# 37 players, every row is labeled, and beyond that only the picked one.
import json

from helpers import made_up
from helpers.browser import fresh_tab
from helpers.group_page import count, open_group, pick
from helpers.waiting import wait_for


def note_labels(tab):
    """Keeps each text that's drawn on the newest chart, with its alignment and place."""
    tab.value_of("""var pens = CanvasRenderingContext2D.prototype, realFillText = pens.fillText
        pens.fillText = function (text, x, y) {
          (this.canvas.labels ??= []).push([text, this.textAlign, x, y])
          realFillText.call(this, text, x, y)
        }""")


def row_labels(tab):
    """Leaves out the group's own figure, above the rows, and the axis below them."""
    labels = json.loads(tab.value_of("JSON.stringify(pulls.labels ?? [])"))
    return [(text, side, round(x, 1), round(y, 1)) for text, side, x, y in labels if 30 < y < 590]


def row_y(row, players):
    return round(30 + (row + 0.5) * 560 / players, 1)


def clear_amber(tab, players):
    """Returns each row's name and figure, from the list beside the chart."""
    wait_for(lambda: count(tab), players)
    tab.click("Clear the group’s amber")
    tab.wait_for_text("Each player’s own pull")
    rows = json.loads(tab.value_of("""JSON.stringify([...document.querySelectorAll(
        "#group-results option")].map(option => [+option.value, option.text]))"""))
    return [name_and_figure(*text.split(": ")) for _, text in sorted(rows)]


def name_and_figure(name, pull):
    return name, "−" * pull.endswith("away") + pull.split()[0]


paths = made_up.write_players([f"Player {number}" for number in range(1, 39)])

with fresh_tab() as tab:
    tab.resize(1280, 800)
    open_group(tab)
    note_labels(tab)

    tab.choose(paths[:37])
    rows = clear_amber(tab, 37)
    width = tab.value_of("pulls.clientWidth")
    names = [(name, "left", 6, row_y(at, 37)) for at, (name, _) in enumerate(rows)]
    figures = [(figure, "right", width - 6, row_y(at, 37)) for at, (_, figure) in enumerate(rows)]
    assert len(rows) == 37
    wait_for(lambda: sorted(row_labels(tab)), sorted(names + figures))

    # The first row leans most toward, and the last most away.
    tab.choose(paths[37:])
    rows = clear_amber(tab, 38)
    for at, side, x in [(0, "right", width / 2 - 10), (37, "left", width / 2 + 10)]:
        pick(tab, at)
        wait_for(lambda: row_labels(tab), [(": ".join(rows[at]), side, x, row_y(at, 38))])
