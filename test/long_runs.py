#!/usr/bin/env python3
"""Compares the hour-long sample with logs made from its download, and hides a long log's typing.

A page test's clock is simulated, so only the built page can tell how long those take.
"""
import re
import sys
import time

from chromium import expect, run, wait_for

HOUR = "An hour-long soak test"
MOST_EXTRA_SECONDS = 5


def seconds_for(tab, steps):
    """Includes drawing the frame that shows what the steps did."""
    start = time.monotonic()
    steps()
    tab.wait_for_frame()
    return time.monotonic() - start


def choose_file(tab, path, verb):
    wait_for(lambda: tab.texts("dialog h2"))
    buttons = "[...document.querySelectorAll('dialog button')]"
    tab.value(f"{buttons}.find(it => it.textContent == 'Clear').click()")
    field = tab.send("Runtime.evaluate", expression="document.querySelector('dialog [type=file]')")
    tab.send("DOM.setFileInputFiles", files=[str(path)], objectId=field["result"]["objectId"])
    tab.click(verb)
    wait_for(lambda: not tab.texts("dialog h2"))


def open_hour(tab):
    tab.click("Samples")
    tab.click(HOUR)
    wait_for(lambda: tab.texts(".summary h2") == [HOUR])


def compare(tab, path, lines):
    """Returns the page's verdict, and how many presses of each run it lists as unpaired."""
    path.write_text("\n".join(lines) + "\n", "utf-8")

    def open_both():
        tab.click("Paste a log")
        choose_file(tab, path, "Open")
        open_hour(tab)

    def open_and_compare():
        open_hour(tab)
        tab.click("Compare with…")
        tab.click("A pasted log or a file")
        choose_file(tab, path, "Compare")

    opening = seconds_for(tab, open_both)
    comparing = seconds_for(tab, open_and_compare)
    print(f"{path.stem}: {opening:.1f} s to open both, and {comparing:.1f} s to compare them")
    if comparing > opening + MOST_EXTRA_SECONDS:
        sys.exit(f"Comparing took over {MOST_EXTRA_SECONDS} s longer.")

    tab.value("copied = null; navigator.clipboard.writeText = async text => { copied = text }")
    tab.click("Copy the list")
    wait_for(lambda: tab.value("copied"))
    return tab.texts(".outcome p")[0], [count_unpaired(tab.value("copied"), side) for side in "AB"]


def count_unpaired(report, side):
    entries = re.findall(rf"Only {side} pressed (.*?)\. \(", report)
    return sum(len(re.split(", | and ", keys)) for keys in entries)


def count_presses(lines):
    """The sample marks its repeats."""
    return sum(bool(re.search(r" down (?!Shift|Control|Alt)\S+ mods", line)) for line in lines)


def without_taps(lines, count):
    kept = list(lines)
    for index in reversed(range(count)):
        start = index * len(lines) // count
        down = next(at for at in range(start, len(kept)) if " down Key" in kept[at])
        key = kept.pop(down).split()[2]
        kept.pop(next(at for at in range(down, len(kept)) if f" up {key} " in kept[at]))
    return kept


def compare_long_runs(tab, folder):
    open_hour(tab)
    tab.click("Download this log")
    download = folder / "keyboard-events.log"
    wait_for(lambda: download.exists() and download.read_bytes().endswith(b"\n"))
    hour = download.read_text("utf-8").splitlines()
    presses = count_presses(hour)
    expect(compare(tab, folder / "same.log", hour)[0], f"{presses:,} pairs, and no differences.")

    for name, lines in [("half", hour[: len(hour) // 2]), ("fewer", without_taps(hour, 100))]:
        pairs = count_presses(lines)
        verdict, unpaired = compare(tab, folder / f"{name}.log", lines)
        expect((verdict.split(", and")[0], unpaired), (f"{pairs:,} pairs", [presses - pairs, 0]))
    expect(presses - pairs, 100)

    # The most work that pairing can be given: each run has just 1,000 presses left over.
    downs = [at for at, line in enumerate(hour) if " down Key" in line]
    lines = list(hour)
    for at in downs[:: len(downs) // 1000][:1000]:
        lines[at] = lines[at].replace(" down Key", " down Other")
    expect(compare(tab, folder / "renamed.log", lines)[1], [1000, 1000])


def hide_long_text(tab, folder):
    """Enter sticks after 180,000 events, and its excerpt has a paste of 120,000 characters."""
    lines = [f"{at * 10} {'up' if at % 2 else 'down'} KeyP" for at in range(180_000)]
    lines += ["1800000 down Enter", f'1803000 text "{"my pin" * 20_000}"']
    path = folder / "paste.log"
    path.write_text("\n".join(lines) + "\n", "utf-8")
    tab.click("Paste a log")
    choose_file(tab, path, "Open")
    wait_for(lambda: tab.texts(".hiding"))

    hiding = seconds_for(tab, lambda: tab.value("document.querySelector('.hiding').click()"))
    print(f"{path.stem}: {hiding:.2f} s to hide its typing")
    if hiding > MOST_EXTRA_SECONDS:
        sys.exit(f"Hiding took over {MOST_EXTRA_SECONDS} s.")

    tab.value("copied = null; navigator.clipboard.writeText = async text => { copied = text }")
    tab.click("Copy a bug report")
    wait_for(lambda: tab.value("copied"))
    report = tab.value("copied")
    expect([part in report for part in ["KeyP", "pin", f'"{"x" * 120_000}"']], [False, False, True])


def long_runs(tab, folder):
    compare_long_runs(tab, folder)
    hide_long_text(tab, folder)


run(long_runs, time_limit=300)
