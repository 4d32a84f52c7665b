#!/usr/bin/env python3
"""After the browser's graphics restart, every picture is as it was, and so is the game.

With --crash, Chromium's GPU process is really crashed, which is slow with no GPU. Otherwise each
canvas is treated as a browser would treat it then."""
import signal, sys

sys.dont_write_bytecode = True
from support.chromium import Tab, becomes_true

REALLY_CRASHES = "--crash" in sys.argv

# Each canvas's pixels, shrunk to 24 by 24 so that an edge that's smoothed differently doesn't count.
PICTURES = """[...document.querySelectorAll("canvas")].map(canvas => {
  const pen = new OffscreenCanvas(24, 24).getContext("2d", { willReadFrequently: true })
  pen.fillRect(0, 0, 24, 24)
  pen.imageSmoothingQuality = "high"
  pen.drawImage(canvas, 0, 0, 24, 24)
  return [canvas.id || canvas.parentElement.tagName, [...pen.getImageData(0, 0, 24, 24).data]]
})"""

COUNT_RESTORED = """window.restored = 0
addEventListener("contextrestored", () => restored++, { capture: true })"""

IMITATE_RESTART = """for (const canvas of document.querySelectorAll("canvas")) {
  canvas.dispatchEvent(new Event("contextlost"))
  canvas.getContext("2d").reset()
  canvas.dispatchEvent(new Event("contextrestored"))
}"""

# The page takes a frame of over half a second for a pause, so one of those doesn't count.
PLAY_A_SECOND = """(async () => {
  const frame = () => new Promise(requestAnimationFrame)
  for (let played = 0, last = await frame(); played < 1000;) {
    const now = await frame()
    if (now - last < 500) played += now - last
    last = now
  }
})()"""


def changed_since(tab, before):
    now = tab.evaluate(PICTURES)
    assert len(now) == len(before), "a canvas has come or gone"
    return [name for (name, old), (_, new) in zip(before, now)
            if any(abs(a - b) > 4 for a, b in zip(old, new))]


def has_settled(tab):
    before = tab.evaluate(PICTURES)
    tab.evaluate(PLAY_A_SECOND)
    return tab.evaluate(PICTURES) == before


def check(set_up, canvas_count):
    with Tab(has_gpu=REALLY_CRASHES) as tab:
        # This keeps the water and the steam still.
        tab.send("Emulation.setEmulatedMedia",
                 features=[{"name": "prefers-reduced-motion", "value": "reduce"}])
        tab.open(1280, 800)
        set_up(tab)
        assert becomes_true(lambda: has_settled(tab)), "the pictures keep moving"
        pictures, words = tab.evaluate(PICTURES), tab.evaluate("document.body.innerText")
        assert len(pictures) == canvas_count, [name for name, _ in pictures]

        tab.evaluate(COUNT_RESTORED)
        if REALLY_CRASHES:
            tab.send("Browser.crashGpuProcess")
        else:
            tab.evaluate(IMITATE_RESTART)
        assert becomes_true(lambda: tab.evaluate("restored") == canvas_count), "nothing restarted"
        assert becomes_true(lambda: not changed_since(tab, pictures)), (
            f"in {set_up.__name__}, these aren't as they were: {changed_since(tab, pictures)}")
        assert tab.evaluate("document.body.innerText") == words


def cook_and_spin(tab):
    tab.click("[aria-label='Choose Momo']")
    tab.click(".timer", across=8 / 12)
    assert becomes_true(lambda: "Jammy · cooked for 8:00" in tab.evaluate("document.body.innerText"))


def mystery_eggs(tab):
    tab.click("[role=tab]:nth-of-type(2)")


def breakfast(tab):
    """One egg has been served and is shown cut open, and another is in the air."""
    tab.click("[role=tab]:nth-of-type(3)")
    tab.click("#dish-1 button")
    tab.mouse("mousePressed", "#scene", 626 / 760, 130 / 600)
    tab.mouse("mouseMoved", "#scene", 0.6, 0.5)


# A browser that hangs fails the test.
signal.signal(signal.SIGALRM, lambda *_: sys.exit("Chromium took too long"))
signal.alarm(300)
check(cook_and_spin, canvas_count=4)
check(mystery_eggs, canvas_count=3)
check(breakfast, canvas_count=9)
