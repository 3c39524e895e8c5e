#!/usr/bin/env python3
"""Composes text in the built page's recorder, through Chromium's simulated input method.

A page test can fire a composition event, but can't give it any text or edit the field with it. Nor
can it press a key that's been remapped.
"""
from chromium import expect, run, wait_for

CTRL = 2


def open_recorder(tab):
    tab.click("Record")
    wait_for(lambda: tab.value("document.activeElement.ariaLabel") == "Type here")


def record_compositions(tab, folder):
    log = folder / "keyboard-events.log"
    open_recorder(tab)
    tab.commit("caf")

    # An accent, with a shortcut in the middle of it.
    tab.compose("´")
    tab.tap("KeyS", "s", CTRL)
    tab.commit("é")

    # A composition that's canceled, and one whose keys the input method takes.
    tab.compose("k")
    tab.compose("")
    tab.compose("と")
    tab.tap("KeyU", "Process")
    tab.compose("とう")
    tab.commit("東")
    tab.commit("!")

    tab.click("Draw it")
    wait_for(lambda: tab.texts(".summary h2") == ["Your keyboard"])
    expect(tab.texts(".explanation"), ["Ctrl+S fired while “´” was still being composed."])
    tab.click("Go to the end")
    tab.click("Download this log")
    wait_for(lambda: log.exists() and log.read_bytes().endswith(b"\n"))
    expect(tab.texts(".page p"), ["café東!"])
    expect(
        [line.split(" ", 1)[1] for line in log.read_text("utf-8").splitlines()],
        [
            "focus Recorder",
            'text "caf"',
            "compose-start",
            'compose-update "´"',
            "down KeyS fresh mods=ctrl",
            "shortcut Ctrl+S",
            "up KeyS mods=ctrl",
            'compose-update "é"',
            'compose-end "é"',
            "compose-start",
            'compose-update "k"',
            'compose-update ""',
            'compose-end ""',
            "compose-start",
            'compose-update "と"',
            "down KeyU fresh mods=none",
            "up KeyU mods=none",
            'compose-update "とう"',
            'compose-update "東"',
            'compose-end "東"',
            'text "!"',
        ],
    )


def record_remapped_keys(tab):
    open_recorder(tab)
    for kind, code, key in [
        ("rawKeyDown", "AltRight", "HangulMode"),
        ("rawKeyDown", "KeyA", "a"),
        ("keyUp", "AltRight", "HangulMode"),
        ("keyUp", "KeyA", "a"),
        ("rawKeyDown", "AltRight", "AltGraph"),
        ("keyUp", "AltRight", "Compose"),
    ]:
        tab.send("Input.dispatchKeyEvent", type=kind, code=code, key=key)

    tab.click("Draw it")
    wait_for(lambda: not tab.texts("dialog h2"))
    tab.click("Go to the end")
    tab.wait_for_frame()
    expect(tab.texts(".explanation"), [])
    expect(tab.texts(".facts dd")[1:], ["none", "none", "nothing", "3 presses, 0 repeats"])


def record(tab, folder):
    wait_for(lambda: tab.texts(".finding strong"))
    record_compositions(tab, folder)
    record_remapped_keys(tab)


run(record, time_limit=120)
