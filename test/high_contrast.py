#!/usr/bin/env python3
"""Checks what's in sight in screenshots, in a light and a dark high-contrast theme."""
import functools
import statistics
import sys

sys.dont_write_bytecode = True
from chromium import open_tab

# These are WCAG's least contrasts for text, and for other marks.
READABLE, VISIBLE = 4.5, 3.0

THEMES = ["light", "dark"]
TICK = 280


@functools.cache
def luminance(color):
    shares = (part / 255 for part in color)
    red, green, blue = (s / 12.92 if s <= 0.04045 else ((s + 0.055) / 1.055) ** 2.4 for s in shares)
    return 0.2126 * red + 0.7152 * green + 0.0722 * blue


def contrast(one, other):
    one, other = luminance(one) + 0.05, luminance(other) + 0.05
    return max(one / other, other / one)


def is_readable(picture, box):
    colors = picture.colors_in(box)
    behind = statistics.mode(colors)
    return max(contrast(color, behind) for color in colors) >= READABLE


class Traces:
    """The traces as they look now. Places are in the canvas's units, in which a row is 48 tall."""

    def __init__(self, tab):
        self.picture, self.names = tab.screenshot(), tab.texts(".trace strong")
        [(self.left, self.top, right, _)] = tab.boxes(".ribbons")
        self.unit = (right - self.left) / 366

    def box(self, name, left, top, right, bottom):
        down = 48 * self.names.index(name)
        return (self.left + left * self.unit, self.top + (down + top) * self.unit,
                self.left + right * self.unit, self.top + (down + bottom) * self.unit)

    def has_mark(self, name, x, y):
        behind = statistics.mode(self.picture.colors_in(self.box(name, 62, 4, 358, 12)))
        colors = self.picture.colors_in(self.box(name, x - 0.5, y - 0.5, x + 0.5, y + 0.5))
        return any(contrast(color, behind) >= VISIBLE for color in colors)

    def rings(self, name):
        rim = [(-2, -2), (2, -2), (-2, 2), (2, 2)]
        return sum(all(self.has_mark(name, 362 - 3 * ago + x, 8 + y) for x, y in rim)
                   for ago in range(100))

    def has_delay(self, name, ticks_ago):
        change = 362 - 3 * ticks_ago
        return (self.has_mark(name, change - 8, 7)
                and is_readable(self.picture, self.box(name, change + 4, 4, change + 22, 12)))

    def framed(self):
        return [name for name in self.names if self.has_mark(name, 1, 24)]


def faults_in_rows(tab, traces, chosen):
    words = ".trace :is(strong, small, em)"
    for text, box in zip(tab.texts(words), tab.boxes(words)):
        if not is_readable(traces.picture, box):
            yield f"{text!r} can't be read"
    if traces.framed() != ([chosen] if chosen else []):
        yield f"{chosen} is chosen, but these are framed: {traces.framed()}"


def faults_in_clues(tab):
    tab.visit("/?dive=glow&colony=7")
    tab.go_to_tick(TICK)
    tab.click("Olaf", "Accuse Olaf", "Lint")
    traces = Traces(tab)
    assert len(tab.texts(".gap")) == 4
    yield from faults_in_rows(tab, traces, "Lint")
    rings = {name: traces.rings(name) for name in traces.names}
    if rings != {"Fern": 2, "Lint": 1, "Rita": 3, "Otto": 3, "Tuft": 3}:
        yield f"the rings are {rings}"
    if not all(traces.has_mark(name, 362 - 3 * (TICK - 252), 3.5) for name in traces.names):
        yield "the guide from Fern's change doesn't cross every row"

    tab.click("Question 5", "Reveal", "Reveal anyway", "Kiwa")
    traces = Traces(tab)
    yield from faults_in_rows(tab, traces, "Kiwa")
    for name, change in [("Fern", 252), ("Tuft", 261), ("Kiwa", 266)]:
        if not traces.has_delay(name, TICK - change):
            yield f"{name}'s delay can't be read"
    if not is_readable(traces.picture, tab.boxes(".best")[0]):
        yield "the chosen dive's best can't be read"


def set_visibility(tab, selector, visibility):
    tab.run(f"document.querySelectorAll({selector!r})"
            f".forEach(it => it.style.visibility = {visibility!r})")


def standing_out(tab):
    """The pixels that the canvases paint in plain contrast with the page behind them."""
    # The picture's names and buttons are the theme's to color, so they'd cover different pixels.
    set_visibility(tab, ".stage > :not(canvas)", "hidden")
    painted = tab.screenshot()
    set_visibility(tab, "canvas", "hidden")
    bare = tab.screenshot()
    set_visibility(tab, ".stage > *, canvas", "")
    return {
        (box, index)
        for box in set(map(tuple, tab.boxes("canvas")))
        for index, (ink, behind) in enumerate(zip(painted.colors_in(box), bare.colors_in(box)))
        if contrast(ink, behind) >= VISIBLE
    }


def faults_in_every_step(tab):
    """Whatever is painted, and plain to see in the usual look, has to be so in each theme."""
    tab.visit("/?dive=gloom&colony=7")
    tab.go_to_tick(TICK)
    for step, buttons, chosen in [
        ("watching", ["Coco", "Put a lamp here (3 left)", "Rita"], "Rita"),
        ("a question", ["Accuse Rita", "Question 5"], None),
        ("the reveal", ["Reveal", "Reveal anyway", "Coco"], "Coco"),
        ("the family tree", ["Family tree"], "Coco"),
    ]:
        tab.set_media()
        tab.click(*buttons)
        usual = standing_out(tab)
        assert len(usual) > 1000
        for theme in THEMES:
            tab.set_media(forced_colors="active", prefers_color_scheme=theme)
            tab.next_frames()
            faults = list(faults_in_rows(tab, Traces(tab), chosen))
            if lost := usual - standing_out(tab):
                faults.append(f"{len(lost)} painted pixels no longer stand out")
            yield from (f"{theme}, {step}: {fault}" for fault in faults)


def main():
    faults = []
    for theme in THEMES:
        with open_tab() as tab:
            tab.resize(1280, 800, pixel_ratio=2)
            tab.set_media(forced_colors="active", prefers_color_scheme=theme)
            faults += [f"{theme}: {fault}" for fault in faults_in_clues(tab)]
    with open_tab() as tab:
        tab.resize(390, 1200)
        faults += faults_in_every_step(tab)
    sys.exit("\n".join(faults) or 0)


main()
