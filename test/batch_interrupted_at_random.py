#!/usr/bin/env -S python3 -B
# Takes steps at random while files are going in. After each one, the list and the report have to be
# those of a plain model, in which every file is accounted for.
import pathlib, random

from helpers import made_up
from helpers.browser import fresh_tab
from helpers.group_page import add_own_rounds, empty, hold_files, let_through, listed, open_group
from helpers.group_page import remove, report, unreadable
from helpers.waiting import wait_for

luck = random.Random(1)


class Model:
    def __init__(self):
        self.empty()

    def empty(self):
        self.players, self.waiting, self.went_in, self.remarks = [], [], 0, []

    def take(self, source, name):
        if name is None:
            self.remarks.append(f"{source} {unreadable}")
        elif name in self.players:
            self.remarks.append(f"{source} is already in, as {name}.")
        else:
            self.players.append(name)
            self.went_in += 1

    def clear_report_if_all_are_in(self):
        if not self.waiting:
            self.went_in, self.remarks = 0, []

    def screen(self):
        count = f"{self.went_in} player{'s' * (self.went_in != 1)} went in."
        return self.players, [count] * (self.went_in > 0) + self.remarks


def add_files():
    paths = luck.sample(list(names), luck.randint(1, 3))
    tab.choose(paths)
    model.clear_report_if_all_are_in()
    model.waiting += paths


def let_one_in():
    if model.waiting:
        let_through(tab, 1)
        path = model.waiting.pop(0)
        model.take(pathlib.Path(path).name, names[path])


def go_back_and_return():
    tab.click("Back")
    tab.wait_for_text("Your amber has cleared".upper())
    model.clear_report_if_all_are_in()
    if luck.random() < 0.5:
        let_one_in()
    open_group(tab)


def remove_a_player():
    if model.players:
        name = model.players.pop(luck.randrange(len(model.players)))
        remove(tab, name)
        model.clear_report_if_all_are_in()


def add_own_rounds_as_gil():
    add_own_rounds(tab, "Gil")
    model.clear_report_if_all_are_in()
    model.take("Your study", "Gil")


def ask_to_empty():
    if not model.players and not model.waiting:
        return
    is_confirmed = luck.random() < 0.5
    empty(tab, "Empty it" if is_confirmed else "Cancel")
    if is_confirmed:
        # The file that was being read still arrives.
        let_through(tab, min(len(model.waiting), 1))
        model.empty()


steps = [add_files] * 2 + [let_one_in] * 6
steps += [go_back_and_return, remove_a_player, add_own_rounds_as_gil, ask_to_empty]

players = [f"Player {number}" for number in range(12)]
names = dict(zip(made_up.write_players(players), players))
names |= {made_up.write_file(f"bad{number}.json", "nope"): None for number in range(4)}

with fresh_tab() as tab:
    tab.open_study(made_up.finished_study())
    open_group(tab)
    hold_files(tab)
    model, taken = Model(), []
    for step in luck.choices(steps, k=200):
        step()
        taken.append(step.__name__)
        wait_for(lambda: (listed(tab), report(tab)), model.screen(), lambda: f"After {taken}")
