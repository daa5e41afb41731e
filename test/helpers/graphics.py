# Restarts a real Chromium's graphics, which a page test can't do, and looks at what's drawn.
import json

from .waiting import wait_for

# For each canvas, the color of each square in a grid that's laid over it. The stage's clouds drift,
# so only its opacity counts.
look = """JSON.stringify([...document.querySelectorAll("canvas")].map(canvas => {
  const pen = new OffscreenCanvas(32, 32).getContext("2d", {willReadFrequently: true})
  pen.imageSmoothingQuality = "high"
  pen.drawImage(canvas, 0, 0, 32, 32)
  const levels = [...pen.getImageData(0, 0, 32, 32).data]
  return [canvas.id || "forest", levels.filter((_, at) => canvas.id != "stage" || at % 4 == 3)]
}))"""


def pictures(tab):
    return dict(json.loads(tab.value_of(look)))


def use_phone(tab):
    tab.resize(390, 780, pixel_ratio=2, is_phone=True)
    tab.call("Emulation.setTouchEmulationEnabled", enabled=True)
    tab.reload()


def restart(tab):
    """Returns once the browser can draw again. Chromium gives up at its sixth restart."""
    tab.value_of("""window.isBack = false
        addEventListener("contextrestored", () => window.isBack = true, true)""")
    tab.call("Browser.crashGpuProcess")
    tab.repeat_until_true("""window.isBack && [...document.querySelectorAll("canvas")]
        .every(canvas => !canvas.getContext("2d").isContextLost())""", "the graphics to restart")


def wait_for_pictures(tab, wanted):
    """They have two seconds to come."""
    def wrong():
        shown = pictures(tab)
        return [name for name in wanted | shown if shown.get(name) != wanted.get(name)]

    wait_for(wrong, [], lambda: "Those pictures aren't as they were.", seconds=2, every=0.1)


def expect_to_survive(tab):
    """Every picture and word on the screen is the same after a restart."""
    before, words = pictures(tab), tab.words()
    assert any(any(levels) for levels in before.values()), "Nothing is drawn"
    restart(tab)
    wait_for_pictures(tab, before)
    assert tab.words() == words


def wait_for_amber_to_clear(tab):
    wait_for(lambda: any(pictures(tab).get("cloud", [1])), False,
             lambda: "The amber never cleared.", every=0.2)
