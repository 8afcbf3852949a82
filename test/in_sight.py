#!/usr/bin/env python3
"""Checks what's in sight in screenshots of Abyss 7's reveal on a phone.

A page test can read a canvas's own pixels, but not what the styles stack on top of them.
"""
import json
import math
import re
import struct
import subprocess
import sys
import zlib
from pathlib import Path

# On a coarser screen, a delay's rim would blur into its digit.
PIXEL_RATIO = 4
DELAY_COLORS = [(169, 198, 217), (255, 171, 94)]

# These names don't show at rest. Alvin isn't on the picked chain, and there's no room for Puff's.
LEFT_OFF = {"Seafloor": "Alvin", "Family tree": "Puff"}

# Each `look` takes a screenshot, and says where things are in it.
SETUP = """
import json { Json }
import ./rules/layout { Point }
import ./rules/puzzle { Puzzle }
data Look is Json {
  title: Text,
  unit: F64,
  shells: List<Point>,
  delays: List<Point>,
  ring: List<F64>,
  name: List<F64>,
}
fn box_of(tab: test_tabs.BrowserTab, target: Str) -> List<F64> {
  box = tab.bounding_box(target)
  [box.x, box.y, box.width, box.height]
}
// The browser stretches a canvas to whole pixels, which can be half of one from its box.
fn as_painted(at: F64, start: F64, length: F64) -> F64 {
  start.round() + (at - start) / length * ((start + length).round() - start.round())
}
fn look(tab: test_tabs.BrowserTab, title: Str, crab: Str) -> Text {
  wait(500ms)
  tab.screenshot(title)
  crabs = Puzzle(:abyss, 7).colony
  picture = tab.bounding_box(css(".crabs"))
  var shells = List.filled(48, Point { x: 0.0, y: 0.0 }), delays = List<Point>()
  for index, box in tab.bounding_boxes(css(".marker")) {
    (x, y) = (box.x + box.width / 2.0, box.y + box.height * (0.5 + 0.09 / 0.86))
    shells[crabs.in_reading_order()[index]] = Point {
      x: as_painted(x, picture.x, picture.width),
      y: as_painted(y, picture.y, picture.height),
    }
  }
  for id, shell in shells {
    if crabs.model_of(id) is some(model) { delays.push(shell.toward(shells[model], 0.5)) }
  }
  unit = picture.width / 1000.0
  (ring, name) = (box_of(tab, crab_named(crab)), box_of(tab, css(".marker .name", text: crab)))
  json.encode(Look { title, unit, shells, delays, ring, name })
}
"""

STATES = {
    "rest": 'tab.hover(css("h1"))',
    "pointer": 'tab.hover(crab_named("{crab}"))',
    "focus": 'tab.focus(crab_named("{crab}"))',
}


def title_of(view, state):
    return f"{view.split()[0].lower()}-{state}"


def take_looks():
    steps = [
        'tab = open_colony(dive: "abyss")',
        'give_up(tab, "Zed")',
        f"tab.resize(390, 844, pixel_ratio: {PIXEL_RATIO}.0)",
        'var looks = ""',
    ]
    for view, crab in LEFT_OFF.items():
        steps += [f'tab.click("{view}")', "wait(3s)"]
        for state, step in STATES.items():
            steps.append(step.format(crab=crab))
            steps.append(f'looks.add(look(tab, "{title_of(view, state)}", "{crab}"))')
    steps.append("looks")

    run = subprocess.run(
        ["stet", "eval", "site/src/app.stet", "-v", "--for", "8m"],
        input=SETUP + "; ".join(steps), capture_output=True, text=True,
    )
    printed = re.findall(r'\{"title".*?\]\}', run.stdout.replace("\\", ""))
    looks = {look["title"]: look for look in map(json.loads, printed)}
    if len(looks) != len(LEFT_OFF) * len(STATES):
        sys.exit(f"stet eval didn't take every screenshot:\n{run.stdout}{run.stderr}")
    return looks


def paeth(left, up, corner):
    from_left, from_up = abs(up - corner), abs(left - corner)
    from_corner = abs(left + up - 2 * corner)
    if from_left <= from_up and from_left <= from_corner:
        return left
    return up if from_up <= from_corner else corner


class Screenshot:
    """An 8-bit PNG, whose rows are decoded only as far down as they're read."""

    def __init__(self, title):
        png = Path(f"tmp/screenshots/{title}.png").read_bytes()
        width, _, depth, kind = struct.unpack(">IIBB", png[16:26])
        self.step = {(8, 2): 3, (8, 6): 4}[depth, kind]
        packed, at = b"", 8
        while at < len(png):
            size, tag = struct.unpack(">I4s", png[at:at + 8])
            if tag == b"IDAT":
                packed += png[at + 8:at + 8 + size]
            at += size + 12
        self.filtered = zlib.decompress(packed)
        self.row_size = width * self.step
        self.rows = []

    def color_at(self, x, y):
        at, row = int(x * PIXEL_RATIO) * self.step, int(y * PIXEL_RATIO)
        while len(self.rows) <= row:
            self.decode_row()
        return tuple(self.rows[row][at:at + 3])

    def decode_row(self):
        start = len(self.rows) * (self.row_size + 1)
        kind = self.filtered[start]
        margin = bytearray(self.step)
        row = margin + self.filtered[start + 1:start + 1 + self.row_size]
        above = margin + (self.rows[-1] if self.rows else bytes(self.row_size))
        for i in range(self.step, len(row)):
            left, up, corner = row[i - self.step], above[i], above[i - self.step]
            guess = paeth(left, up, corner) if kind == 4 else (0, left, up, (left + up) // 2)[kind]
            row[i] = (row[i] + guess) % 256
        self.rows.append(row[self.step:])


def rim_of(delay, look):
    """Points on a delay's disk, around its digit. Whatever covers the digit has to cross them."""
    radius = 6.9 * look["unit"]
    for step in range(12):
        turn = math.tau * step / 12
        yield delay["x"] + radius * math.cos(turn), delay["y"] + radius * math.sin(turn)


def cheeks_of(shell, look):
    """The pale points to each side of the mouth, which is at a shell's very middle."""
    width = look["ring"][2]
    return [(shell["x"] + side * width, shell["y"] + 0.03 * width) for side in (-0.05, 0.05)]


def faults_in(look, picture, at_rest):
    for delay in look["delays"]:
        colors = [picture.color_at(*point) for point in rim_of(delay, look)]
        if any(all(math.dist(color, own) > 40 for own in DELAY_COLORS) for color in colors):
            yield f"something covers the delay at {delay}"

    if picture is at_rest:
        for shell in look["shells"]:
            if any(min(picture.color_at(*cheek)) < 150 for cheek in cheeks_of(shell, look)):
                yield f"something covers the shell at {shell}"
    else:
        x, y, width, height = look["name"]
        line = [(x + width * step / 20, y + height / 2) for step in range(1, 20)]
        changes = [math.dist(picture.color_at(*point), at_rest.color_at(*point)) for point in line]
        if sum(change > 60 for change in changes) < 5:
            yield "the name that was left off doesn't show"


def ring_crosses_a_delay(look):
    x, y, width, _ = look["ring"]
    center = (x + width / 2, y + width / 2)
    return any(
        {math.dist(point, center) < width / 2 for point in rim_of(delay, look)} == {False, True}
        for delay in look["delays"]
    )


def main():
    looks = take_looks()
    pictures = {title: Screenshot(title) for title in looks}
    faults = []
    for view in LEFT_OFF:
        for state in STATES:
            title = title_of(view, state)
            assert (len(looks[title]["shells"]), len(looks[title]["delays"])) == (48, 47)
            found = faults_in(looks[title], pictures[title], pictures[title_of(view, "rest")])
            faults += [f"{title}.png: {fault}" for fault in found]

    if not any(ring_crosses_a_delay(look) for look in looks.values()):
        faults.append("no ring crosses a delay, so this can't tell which is in front")
    sys.exit("\n".join(faults) or 0)


main()
