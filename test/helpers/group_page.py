# Works the screen where a group is gathered, in a real Chromium.
import json

from .waiting import wait_for

unreadable = "was refused. It can’t be read as a player’s answers."


def open_group(tab):
    tab.click("Measure a group")
    tab.wait_for_text("of 100 players")


def texts(tab, selector):
    return json.loads(tab.value_of(f"""JSON.stringify(
        [...document.querySelectorAll({json.dumps(selector)})].map(each => each.textContent))"""))


def report(tab):
    return texts(tab, ".reports p")


def listed(tab):
    """A long list draws only the rows that are in view, so this scrolls through it."""
    return json.loads(tab.value_of("""(async () => {
        const names = [], rows = () => [...document.querySelectorAll("#listed tr:has(td button)")]
        const note = () => rows().forEach(row => names[row.ariaRowIndex] = row.cells[0].textContent)
        const total = document.querySelector("#listed table").ariaRowCount - 1
        note()
        for (const end of [0, -1]) {
          for (let step = 0; step < 30 && names.flat().length < total; step++) {
            if (end == 0 && names[2]) break
            rows().at(end).scrollIntoView({block: "center"})
            await new Promise(go => requestAnimationFrame(() => setTimeout(go)))
            note()
          }
        }
        return JSON.stringify(names.flat())
    })()"""))


def count(tab):
    return int(texts(tab, "#listed h2")[0].split()[0])


def hold_files(tab):
    """Until the next reload, a file is read only when `let_through` allows it."""
    tab.value_of("""var gate = Object.assign(new EventTarget(), {begun: 0, allowed: 0})
        File.prototype.arrayBuffer = async function () {
          const place = ++gate.begun
          while (gate.allowed < place) await new Promise(go => gate.addEventListener("open", go))
          return Blob.prototype.arrayBuffer.call(this)
        }""")


def let_through(tab, files):
    tab.value_of(f"gate.allowed += {files}; gate.dispatchEvent(new Event('open'))")


def went_in(tab):
    return sum(int(line.split()[0]) for line in report(tab) if line.endswith(" went in."))


def remarks(tab):
    """What the report says of each file that didn't go in, by the file's name."""
    return dict(line.split(" ", 1) for line in report(tab) if not line.endswith(" went in."))


def add_at_once(batches):
    """Each batch is a tab and its paths. They all begin at the same moment."""
    for tab, paths in batches:
        tab.reload()
        open_group(tab)
        hold_files(tab)
        tab.choose(paths)
    for tab, paths in batches:
        let_through(tab, 1000)


def wait_for_reports(batches):
    for tab, paths in batches:
        wait_for(lambda: went_in(tab) + len(remarks(tab)), len(paths))


def add_own_rounds(tab, name):
    tab.click("Add my rounds")
    tab.wait_for_text("Your name")
    tab.call("Input.insertText", text=name)
    tab.click("Add them")


def remove(tab, name):
    tab.value_of(f"document.querySelector('[aria-label=\"Remove {name}\"]').click()")


def empty(tab, answer="Empty it"):
    tab.click("Empty the group")
    tab.click(answer)
    tab.repeat_until_true("!document.querySelector('dialog')", "the question to close")


def pick(tab, row):
    """Picks the player in this row of the results' chart, by way of the list beside it."""
    tab.value_of(f"""var list = document.querySelector("#group-results select")
        list.value = {row}
        for (const name of ["input", "change"]) {{
          list.dispatchEvent(new Event(name, {{bubbles: true}}))
        }}""")
