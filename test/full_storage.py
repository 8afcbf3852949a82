#!/usr/bin/env python3
"""Reveals Glow 7 with storage really full, which still takes a write that needs no more room."""
import sys

sys.dont_write_bytecode = True
from chromium import open_tab

FILL = """{
    let filler = ""
    for (let size = 1 << 22; size > 0;) {
        try {
            localStorage.setItem("filler", filler + "x".repeat(size))
            filler += "x".repeat(size)
        } catch {
            size >>= 1
        }
    }
}"""


def expect_best_on_reopening(tab):
    tab.visit("/?dive=glow&colony=7")
    assert tab.texts(".total") == ["50 of 100"] and tab.texts(".best") == [", best score 50"]


with open_tab() as tab:
    tab.visit("/?dive=glow&colony=7")
    tab.click("Lint", "Accuse Lint", "Question 5")
    tab.run(FILL)
    tab.click("Reveal", "Reveal anyway")
    expect_best_on_reopening(tab)
    assert tab.run("localStorage.getItem('records')") is None

    tab.run("localStorage.removeItem('filler')")
    expect_best_on_reopening(tab)
    tab.visit("/?dive=gloom&colony=8")
    assert tab.texts(".best") == [", best score 50"]
