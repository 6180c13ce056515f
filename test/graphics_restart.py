#!/usr/bin/env python3
"""Restarts Chromium's graphics under the built page, which a page test has no way to do."""
import os
import sys

sys.dont_write_bytecode = True
import chromium

# The game's time stands still unless `passFrames` moves it, so that two pictures can be compared exactly.
WATCH = """
  const nextFrame = requestAnimationFrame.bind(window);
  let now = 0;
  window.requestAnimationFrame = then => nextFrame(() => then(now));
  window.passFrames = async (count, milliseconds) => {
    for (let i = 0; i < count; i++) {
      now += milliseconds;
      await new Promise(nextFrame);
    }
  };

  // This hears of the canvases that aren't on the page too.
  window.wiped = new Map();
  const getContext = HTMLCanvasElement.prototype.getContext;
  HTMLCanvasElement.prototype.getContext = function (...choices) {
    this.oncontextlost = () => { wiped.set(this, 'away') };
    this.oncontextrestored = () => { wiped.set(this, 'back') };
    return getContext.apply(this, choices);
  };

  window.canvases = () => [...document.querySelectorAll('canvas')];
"""


def open_game(width, height, is_phone=False):
    return chromium.open_tab(os.environ["SITE"], width, height, is_phone, WATCH)


def wait(tab, seconds):
    tab.run(f"passFrames({seconds * 4}, 250)")


def throw_at(tab, x, y, seconds=2):
    """Presses where this place on the floor shows. The camera's figures are written out on purpose."""
    box = tab.run("kiln.getBoundingClientRect().toJSON()")
    if tab.is_phone:
        zoom, left, top = box["width"] / 420, 268 + 0.05 * x - 0.83 * y, 556 - 0.41 * x - 0.03 * y
    else:
        zoom, left, top = box["width"] / 1280, 92 + 0.925 * x + 0.36 * y, 514 - 0.155 * x - 0.68 * y
    tab.press_at(box["x"] + left * zoom, box["y"] + top * zoom)
    wait(tab, seconds)


def throw_all(tab, lanes):
    for x in lanes:
        throw_at(tab, x, 150)


def stop_stoking(tab, seconds):
    tab.click("Wait for dawn")
    tab.click("Stop")
    wait(tab, seconds)


def pictures(tab):
    tab.run("passFrames(3, 0)")
    return tab.run("canvases().map(it => it.toDataURL())")


def restart_graphics(tab, meanwhile=lambda: None):
    tab.run("wiped.clear()")
    tab.call("Browser.crashGpuProcess")
    tab.wait_for("canvases().every(it => wiped.has(it))")
    meanwhile()
    tab.wait_for("![...wiped.values()].includes('away')")


def expect_same(pictures, wanted, when):
    changed = [i for i, (one, other) in enumerate(zip(pictures, wanted, strict=True)) if one != other]
    assert not changed, f"{when}: of {len(wanted)} canvases, these are wrong: {changed}"


def expect_redrawn(tab, canvas_count):
    """Expects every canvas to be as it was, a few frames after the browser has handed them back."""
    before = pictures(tab)
    assert len(before) == canvas_count, len(before)
    restart_graphics(tab)
    expect_same(pictures(tab), before, "After a restart")


def test_the_kiln_and_the_cards(*window):
    with open_game(*window) as tab:
        tab.click("Steady hand")
        throw_at(tab, 80, 150)
        for heat, ash, pile in [("62", "8", "Pine 9"), ("93", "12", "Pine 8")]:
            expect_redrawn(tab, 6)
            throw_at(tab, 80, 150)
            assert tab.texts(".order:first-child .reading b") == [heat, ash]
            assert tab.texts(".wood strong") == [pile]


def test_the_chart_and_the_dawn():
    with open_game(1280, 800) as tab:
        tab.click("Steady hand")
        throw_all(tab, [80, 80, 80, 280])
        stop_stoking(tab, seconds=6)
        tab.click("How to play")
        expect_redrawn(tab, 8 + 5)
        tab.click("Back to the kiln")
        assert tab.texts(".dawn h3")[:2] == ["Fire red", "Amber"]
        assert tab.texts(".takings b") == ["20 of 50 coins"]
        assert len(tab.texts(".dawn .earned")) == 1


# A night that goes through every screen.
STEPS = {
    "stacking": lambda tab: tab.click("Stack the kiln"),
    "stoking": lambda tab: tab.click("Done"),
    "a stick in the air": lambda tab: throw_at(tab, 80, 150, seconds=0.25),
    "a fire": lambda tab: wait(tab, 1),
    "a smaller window": lambda tab: tab.resize(900, 600),
    "an ember": lambda tab: wait(tab, 2),
    "the help": lambda tab: tab.click("How to play"),
    "the help closed": lambda tab: tab.click("Back to the kiln"),
    "more sticks": lambda tab: throw_all(tab, [80, 80, 280]),
    "first light": lambda tab: stop_stoking(tab, seconds=3),
    "dawn": lambda tab: wait(tab, 3),
    "the nights": lambda tab: tab.click("Nights"),
    "another night": lambda tab: tab.click("The Great Firing"),
}


def record(tab):
    kept = "[sessionStorage.firing, localStorage.ledger, localStorage['restacked ledger']]"
    return tab.texts("main"), tab.run(kept)


def test_a_night_goes_just_as_it_does_with_no_restarts():
    with open_game(1280, 800) as calm, open_game(1280, 800) as tab:
        calm.click("Steady hand")
        tab.click("Steady hand")
        for name, step in STEPS.items():
            step(calm)
            pictures(tab)
            restart_graphics(tab, meanwhile=lambda: step(tab))
            expect_same(pictures(tab), pictures(calm), f"With {name}")
            assert record(tab) == record(calm), (name, record(tab), record(calm))


if chromium.find() is None:
    with open(os.environ["SKIP_FILE"], "w") as reason:
        reason.write("It needs Chromium.")
else:
    test_a_night_goes_just_as_it_does_with_no_restarts()
    test_the_kiln_and_the_cards(1920, 1080)
    test_the_kiln_and_the_cards(390, 800, True)
    test_the_chart_and_the_dawn()
