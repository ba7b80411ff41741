#!/usr/bin/env -S python3 -B
"""Tries on the built page what a page test can't do, or would take minutes over."""
import os
import time

from chromium import first_visit

CTRL = 2


def control(label):
    return f"document.querySelector('[aria-label=\"{label}\"]')"


def chisels_middle(tab):
    """At a first visit it's at (89, 83) on a packet of 120 by 96 mm, which has a margin of 36 pixels."""
    box = tab.ask("document.querySelector('#bench').getBoundingClientRect().toJSON()")
    scale = min((box["width"] - 72) / 120, (box["height"] - 72) / 96)
    return box["x"] + box["width"] / 2 + (89 - 60) * scale, box["y"] + box["height"] / 2 + (83 - 48) * scale


def can_undo(tab):
    return not tab.ask(f"{control('Undo')}.disabled")


def only_the_main_button_cuts_and_ctrl_keeps_the_wheel_from_turning(tab):
    for button in ["right", "middle"]:
        tab.click(chisels_middle(tab), button)
        time.sleep(1)  # Or the next click would be the second half of a double one.
        assert not can_undo(tab) and tab.ask("localStorage.length") == 0, button

    for modifiers, turn in [(CTRL, "203"), (0, "208")]:
        tab.mouse("mouseWheel", chisels_middle(tab), deltaX=0, deltaY=100, modifiers=modifiers)
        time.sleep(1)  # A wheel that's left to the browser may move the page.
        assert tab.ask(f"{control('Turn')}.value") == turn, turn

    tab.click(chisels_middle(tab))
    assert can_undo(tab)


def undo_goes_back_200_steps_and_no_further(tab):
    def press(labels):
        # Drawing a frame after each would take a minute.
        tab.ask("[" + ", ".join(f"{control(label)}.click()" for label in labels) + "]")

    def chosen():
        return tab.ask("document.querySelector('.thumbnail[aria-pressed=true]').ariaLabel")

    press(["Green", "Blue"] * 100 + ["Green"])
    press(["Undo"] * 199)
    assert can_undo(tab) and chosen() == "Blue banner"
    press(["Undo"])
    assert not can_undo(tab) and chosen() == "Green banner"


for case in [only_the_main_button_cuts_and_ctrl_keeps_the_wheel_from_turning, undo_goes_back_200_steps_and_no_further]:
    with first_visit(os.environ["SITE"]) as opened:
        case(opened)
    print("ok:", case.__name__)
