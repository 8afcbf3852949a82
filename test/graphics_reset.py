#!/usr/bin/env python3
"""Restarts the browser's GPU process, and checks that every canvas comes back as it was."""
import sys

sys.dont_write_bytecode = True
from chromium import open_tab, wait_until

# With these, the canvases are drawn by a GPU that's made of software.
GPU_FLAGS = [
    "--use-gl=angle", "--use-angle=swiftshader", "--enable-unsafe-swiftshader",
    "--ignore-gpu-blocklist", "--enable-gpu-rasterization", "--disable-gpu-process-crash-limit",
]

# Each canvas is read through a copy, since the browser takes one that's often read off the GPU.
READ_CANVASES = """Promise.all([...document.querySelectorAll("canvas")].map(async canvas => {
    const pen = new OffscreenCanvas(canvas.width, canvas.height)
        .getContext("2d", { willReadFrequently: true })
    pen.drawImage(canvas, 0, 0)
    const pixels = pen.getImageData(0, 0, canvas.width, canvas.height).data
    return [...new Uint32Array(await crypto.subtle.digest("SHA-256", pixels))].join()
}))"""


def reset_graphics(tab):
    tab.run("""window.wasRestored = false
        document.addEventListener("contextrestored", () => wasRestored = true, { capture: true })""")
    tab.call("Browser.crashGpuProcess")
    wait_until(lambda: tab.run("wasRestored"), "the browser has restored a canvas")


def expect_survives_a_reset(tab, step):
    before = tab.run(READ_CANVASES), tab.texts("main")
    reset_graphics(tab)
    wait_until(lambda: (tab.run(READ_CANVASES), tab.texts("main")) == before, f"{step} is back")


def watch_a_colony(tab):
    tab.visit("/?dive=glow&colony=7")
    tab.go_to_tick(250)
    tab.click("Olaf")
    paused = tab.run(READ_CANVASES)
    assert len(paused) == 3 and len(tab.texts(".trace")) == 6
    expect_survives_a_reset(tab, "Olaf's colony")

    tab.click("Play")
    wait_until(lambda: tab.texts(".clock") != ["tick 250"], "it plays")
    tab.click("Pause")
    assert [now != then for now, then in zip(tab.run(READ_CANVASES), paused)] == [False, True, True]
    tab.go_to_tick(250)
    assert tab.run(READ_CANVASES) == paused


def play_an_expedition(tab):
    """Between them, these steps have every canvas, and all that's painted on one."""
    tab.visit("/?expedition=7")
    tab.click(*["Film a second more"] * 3)
    wait_until(lambda: tab.texts(".clock") == ["tick 40"], "the film has played")
    for _ in range(2):
        expect_survives_a_reset(tab, "the film")
    assert tab.texts(".breaths") == ["27 breaths left"]
    assert tab.run("document.querySelector('[aria-label=Tick]').max") == "40"

    for step, buttons in [
        ("a question", ["Olaf", "Accuse Olaf", "Rita"]),
        ("the reveal", ["Question 5", "Reveal", "Reveal anyway", "Kiwa"]),
        ("the family tree", ["Family tree", "Points"]),
        ("a lamp in the dark", ["Go on", "Coco", "Put a lamp here (3 left)"]),
    ]:
        tab.click(*buttons)
        expect_survives_a_reset(tab, step)


def scroll_a_long_chain(tab):
    tab.resize(1280, 600)
    tab.click("Dune", "Accuse Dune", "Question 5", "Reveal", "Reveal anyway")
    tab.run("document.querySelector('.details').scrollTop = 100")
    expect_survives_a_reset(tab, "Dune's chain")
    assert tab.run("document.querySelector('.details').scrollTop") == 100


with open_tab(*GPU_FLAGS) as tab:
    watch_a_colony(tab)
    scroll_a_long_chain(tab)
with open_tab(*GPU_FLAGS) as tab:
    play_an_expedition(tab)
