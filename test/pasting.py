#!/usr/bin/env python3
"""Presses Ctrl+V in both dialogs of the built page, whatever they hold and wherever the focus is.

A page test aims its paste at an element, so only real keys and clicks show where one would land.
"""
import itertools
import json

from chromium import expect, run, wait_for

CTRL = 2
DIALOGS = [["Paste a log"], ["Compare with…", "A pasted log or a file"]]
SHORT, LONG = 0, 200_000

# The title, a format's tab and Clear. A click disables Clear, and then nothing has the focus.
ELSEWHERE = ["h2", "[role=tab]", "footer .ghost"]

counts = itertools.count(2)


def paste(tab, text):
    written = f"navigator.clipboard.writeText({json.dumps(text)})"
    tab.send("Runtime.evaluate", expression=written, awaitPromise=True, userGesture=True)
    key = {"code": "KeyV", "key": "v", "windowsVirtualKeyCode": 86, "modifiers": CTRL}
    tab.send("Input.dispatchKeyEvent", type="rawKeyDown", commands=["paste"], **key)
    tab.send("Input.dispatchKeyEvent", type="keyUp", **key)
    tab.wait_for_frame()


def expect_replaced(tab, padding, situation):
    """No two logs have as many events, so one that's dropped or joined gives another count."""
    count = next(counts)
    paste(tab, "#" * padding + "".join(f"\r\n{time} text a" for time in range(count)))
    expect((situation, tab.texts(".verdict p")), (situation, [f"{count} events read."]))


def click_with_mouse(tab, selector):
    box = tab.value(f"document.querySelector('dialog {selector}').getBoundingClientRect().toJSON()")
    point = {"x": box["x"] + 10, "y": box["y"] + box["height"] / 2}
    for kind in ["mousePressed", "mouseReleased"]:
        tab.send("Input.dispatchMouseEvent", type=kind, button="left", clickCount=1, **point)
    tab.wait_for_frame()


def reopen(tab, buttons):
    if tab.texts("dialog h2"):
        tab.click("Cancel")
        wait_for(lambda: not tab.texts("dialog h2"))
    for label in buttons:
        tab.click(label)
    wait_for(lambda: tab.texts("dialog h2"))
    tab.wait_for_frame()


def paste_everywhere(tab, _):
    wait_for(lambda: tab.texts(".finding strong"))
    tab.send("Emulation.setFocusEmulationEnabled", enabled=True)
    for buttons, kept, pasted in itertools.product(DIALOGS, [SHORT, LONG], [SHORT, LONG]):
        for clicked in [None, *ELSEWHERE]:
            reopen(tab, buttons)
            expect_replaced(tab, kept, (buttons, "just opened"))
            reopen(tab, buttons)
            if clicked:
                click_with_mouse(tab, clicked)
            expect_replaced(tab, pasted, (buttons, kept, pasted, clicked))

        # The field goes when a long log comes, and takes the focus with it.
        if pasted == LONG:
            expect_replaced(tab, kept, (buttons, "just after a long paste"))

    # A script can't put a file on the real clipboard.
    tab.value("""clipboardData = new DataTransfer()
        clipboardData.items.add(new File(["0 blur"], "run.log"))
        document.querySelector("dialog h2")
            .dispatchEvent(new ClipboardEvent("paste", { clipboardData, bubbles: true }))""")
    wait_for(lambda: tab.texts(".verdict p") == ["1 event read."])


run(paste_everywhere, time_limit=120)
