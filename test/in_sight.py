#!/usr/bin/env python3
"""Checks what's in sight in screenshots of Abyss 7's reveal on a phone.

A page test can read a canvas's own pixels, but not what the styles stack on top of them.
"""
import math
import sys

sys.dont_write_bytecode = True
from chromium import open_tab

# Without this, a headless browser has no mouse, and no style for hovering applies.
MOUSE_FLAG = "--blink-settings=primaryHoverType=2,availableHoverTypes=2"

# On a coarser screen, a delay's rim would blur into its digit.
PIXEL_RATIO = 4
DELAY_COLORS = [(169, 198, 217), (255, 171, 94)]

# In each of these chains, a crab copies the one before it. Together they have all 47 links.
CHAINS = [chain.split() for chain in [
    "Dot Bo Opal Chip", "Dot Kiwa", "Dot Echo", "Dot Flo Ida", "Flo Fern Sid", "Fern Fig Vera",
    "Fig Edie Otto", "Dot Gus Hank Brine", "Hank Juno Suki Pip Taro", "Gus Rex Coco",
    "Rex Lulu Basil", "Lulu Una Kit Olaf Ned Nori Clem", "Nori Silt Lint", "Una Fuzz Quin Moss",
    "Quin Puff Zed Rita Tuft", "Fuzz Cleo Alvin Wisp Jet", "Alvin Iggy Mo Dune", "Mo Yuki",
]]
LINKS = {link for chain in CHAINS for link in zip(chain, chain[1:])}

# These names don't show at rest. Alvin isn't on the picked chain, and there's no room for Puff's.
LEFT_OFF = {"Seafloor": "Alvin", "Family tree": "Puff"}


def as_painted(at, start, end):
    """The browser stretches a canvas to whole pixels, which can be half of one from its box."""
    first, last = math.floor(start + 0.5), math.floor(end + 0.5)
    return first + (at - start) / (end - start) * (last - first)


def shell_under(marker, picture):
    """A crab's button is 0.86 of the spacing wide, and its shell is 0.09 of it below the middle."""
    left, top, right, bottom = marker
    x, y = (left + right) / 2, top + (bottom - top) * (0.5 + 0.09 / 0.86)
    return as_painted(x, picture[0], picture[2]), as_painted(y, picture[1], picture[3])


class Look:
    """A screenshot, and where things are in it, including one crab's ring and name."""

    def __init__(self, tab, crab):
        self.color_at = tab.screenshot().color_at
        [picture] = tab.boxes(".crabs")
        self.unit = (picture[2] - picture[0]) / 1000
        names, markers = tab.texts(".marker .name"), tab.boxes(".marker")
        self.ring = markers[names.index(crab)]
        self.name = tab.boxes(".marker .name")[names.index(crab)]
        self.shells = {name: shell_under(marker, picture) for name, marker in zip(names, markers)}
        self.delays = {
            follower: [(a + b) / 2 for a, b in zip(self.shells[model], self.shells[follower])]
            for model, follower in LINKS
        }
        assert (len(self.shells), len(self.delays)) == (48, 47)

    def rim_of(self, delay):
        """Points on a delay's disk, around its digit. Whatever covers the digit has to cross them."""
        (x, y), radius = delay, 6.9 * self.unit
        turns = [math.tau * step / 12 for step in range(12)]
        return [(x + radius * math.cos(turn), y + radius * math.sin(turn)) for turn in turns]

    def cheeks_of(self, shell):
        """The pale points to each side of the mouth, which is at a shell's very middle."""
        (x, y), width = shell, self.ring[2] - self.ring[0]
        return [(x + side * width, y + 0.03 * width) for side in (-0.05, 0.05)]

    def ring_crosses_a_delay(self):
        left, top, right, bottom = self.ring
        center, radius = ((left + right) / 2, (top + bottom) / 2), (right - left) / 2
        return any(
            {math.dist(point, center) < radius for point in self.rim_of(delay)} == {False, True}
            for delay in self.delays.values()
        )


def take_looks(tab, crab):
    """One at rest, and the others with the pointer on the crab, or the focus, or both."""
    index = tab.texts(".marker .name").index(crab)
    marker = f"document.querySelectorAll('.marker')[{index}]"
    looks = {"rest": Look(tab, crab)}
    tab.point_at(tab.boxes(".marker")[index])
    looks["pointer"] = Look(tab, crab)
    tab.run(f"{marker}.focus()")
    looks["pointer and focus"] = Look(tab, crab)
    tab.point_at(tab.boxes("h1")[0])
    looks["focus"] = Look(tab, crab)
    tab.run(f"{marker}.blur()")
    return looks


def faults_in(look, at_rest):
    for follower, delay in look.delays.items():
        colors = [look.color_at(*point) for point in look.rim_of(delay)]
        if any(all(math.dist(color, own) > 40 for own in DELAY_COLORS) for color in colors):
            yield f"something covers {follower}'s delay"

    if look is at_rest:
        for name, shell in look.shells.items():
            if any(min(look.color_at(*cheek)) < 150 for cheek in look.cheeks_of(shell)):
                yield f"something covers {name}'s shell"
    else:
        left, top, right, bottom = look.name
        line = [(left + (right - left) * step / 20, (top + bottom) / 2) for step in range(1, 20)]
        changes = [math.dist(look.color_at(*point), at_rest.color_at(*point)) for point in line]
        if sum(change > 60 for change in changes) < 5:
            yield "the name that was left off doesn't show"


def main():
    faults, has_crossing = [], False
    with open_tab(MOUSE_FLAG) as tab:
        tab.visit("/?dive=abyss&colony=7")
        tab.click("Zed", "Accuse Zed", "Question 5", "Reveal", "Reveal anyway")
        tab.resize(390, 844, pixel_ratio=PIXEL_RATIO)
        for view, crab in LEFT_OFF.items():
            tab.click(view)
            looks = take_looks(tab, crab)
            for state, look in looks.items():
                faults += [f"{view}, {state}: {fault}" for fault in faults_in(look, looks["rest"])]
                has_crossing |= look.ring_crosses_a_delay()

    if not has_crossing:
        faults.append("no ring crosses a delay, so this can't tell which is in front")
    sys.exit("\n".join(faults) or 0)


main()
