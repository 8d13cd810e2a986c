#!/usr/bin/env python3
"""A window that's busy has an out-of-date view of local storage, which page tests can't give it.

So this holds up one window of the built page while another plays on, and has it save the moment
that it's free."""
import json, sys, time

sys.dont_write_bytecode = True
from support.chromium import Chromium, Window, wait_until

CUT = {"day": 18, "tool": "cut", "swirl": 5, "depth": 3}


def click(label):
    return f"""[...document.querySelectorAll('button')]
        .find(button => button.textContent.startsWith({json.dumps(label)})).click();"""


def shows(window, season):
    heading = window.run("document.querySelector('.panel h2')?.textContent")
    return heading == f"Season {season} of 100"


def check(chromium, seasons, act, other=None, other_after=None, prepare=(), is_closed=False):
    """Whatever the slow window does, no save has fewer seasons than the last, or other ones."""
    # This window has no game, and notes each save.
    watcher = Window(chromium, "icon.svg")
    diary = {"number": 7, "seasons": [CUT] * seasons, "other": other}
    watcher.run(f"""localStorage.garden = {json.dumps(json.dumps(diary))}; saves = [];
        onstorage = event => event.key == 'garden' && saves.push(JSON.parse(event.newValue))""")
    saved = lambda: watcher.run("JSON.parse(localStorage.garden)")

    quick, slow = Window(chromium), Window(chromium)
    wait_until(lambda: shows(quick, seasons + 1) and shows(slow, seasons + 1), "both are open")
    for label in prepare:
        slow.run(click(label))
    slow.hold_up(then=click(act))
    quick.run(click("Keep these habits"))
    played = seasons // 10 * 10 + 10
    wait_until(lambda: len(saved()["seasons"]) == played, "the quick window has saved")
    if is_closed:
        time.sleep(2)
        quick.close()
    slow.release()

    def has_settled():
        saves = watcher.run("saves")
        sizes = [len(save["seasons"]) for save in saves]
        assert sizes == sorted(sizes), f"{act} lost seasons: {sizes}"
        assert all(save["number"] == 7 for save in saves), f"{act} replaced the garden"
        assert all(season == CUT for save in saves for season in save["seasons"]), act
        return (saved().get("other") == other_after and shows(slow, played + 1)
                and (is_closed or shows(quick, played + 1)))

    wait_until(has_settled, f"the windows agree after {act}")
    time.sleep(1)
    assert has_settled() and len(saved()["seasons"]) == played
    for window in [watcher, slow] + ([] if is_closed else [quick]):
        window.close()


CUTTING, BEATING = {"parting": 0, "habits": CUT}, {"parting": 0, "habits": {**CUT, "tool": "beat"}}
TO_SPRING = ["Beat with a stick", "Beat the heads", "Skip ahead", "Swirl the tray", "Skip ahead",
             "Sow the scoop", "Skip ahead"]

# Every control that saves. A patch with no seasons is given up without a question.
with Chromium() as chromium:
    check(chromium, 80, "Grow another patch", other_after=CUTTING)
    check(chromium, 7, "Beat it", other=CUTTING, other_after=BEATING)
    check(chromium, 7, "Remove it", other=CUTTING)
    check(chromium, 7, "On to next summer", prepare=TO_SPRING)
    check(chromium, 7, "Keep these habits", prepare=["Beat with a stick"], is_closed=True)
    check(chromium, 0, "New patch")
