#!/usr/bin/env python3
"""A window that's busy has an out-of-date view of local storage, which page tests can't give it.

So this holds up one window of the built page while another plays on, and has it save the moment
that it's free."""
import json, sys

sys.dont_write_bytecode = True
from support.chromium import Chromium, Window, wait_until

CUT = {"day": 18, "tool": "cut", "swirl": 5, "depth": 3}


def click(label):
    return f"""[...document.querySelectorAll('button')]
        .find(button => button.textContent.startsWith({json.dumps(label)})).click();"""


def shows(window, season):
    heading = window.run("document.querySelector('.panel h2')?.textContent")
    return heading == f"Season {season} of 100"


def check(chromium, seasons, act, other_after):
    # This window has no game, and notes each save.
    watcher = Window(chromium, "icon.svg")
    diary = {"number": 7, "seasons": [CUT] * seasons}
    watcher.run(f"""localStorage.garden = {json.dumps(json.dumps(diary))}; saves = [];
        onstorage = event => event.key == 'garden' && saves.push(JSON.parse(event.newValue))""")
    saved = lambda: watcher.run("JSON.parse(localStorage.garden)")

    quick, slow = Window(chromium), Window(chromium)
    wait_until(lambda: shows(quick, seasons + 1) and shows(slow, seasons + 1), "both are open")
    slow.hold_up(then=act)
    quick.run(click("Keep these habits"))
    played = seasons // 10 * 10 + 10
    wait_until(lambda: len(saved()["seasons"]) == played, "the quick window has saved")
    slow.release()

    wait_until(lambda: saved().get("other") == other_after, "the slow window has saved")
    sizes = [len(save["seasons"]) for save in watcher.run("saves")]
    assert sizes == sorted(sizes), f"the save lost seasons: {sizes}"
    wait_until(lambda: shows(quick, played + 1) and shows(slow, played + 1), "both have caught up")
    assert saved()["number"] == 7 and saved()["seasons"] == [CUT] * played, saved()
    for window in watcher, quick, slow:
        window.close()


with Chromium() as chromium:
    check(chromium, 80, click("Grow another patch"), {"parting": 0, "habits": CUT})
