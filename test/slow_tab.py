#!/usr/bin/env python3
"""A window that's busy has an out-of-date view of local storage, which page tests can't give it.

So this holds up one window of the built page while another plays on, and has it save the moment
that it's free."""
import json, sys, time

sys.dont_write_bytecode = True
from support.chromium import HOLD, Chromium, Window, wait_until

CUT = {"day": 18, "tool": "cut", "swirl": 5, "depth": 3}


def click(label):
    return f"""[...document.querySelectorAll('button')]
        .find(button => button.textContent.startsWith({json.dumps(label)})).click();"""


def shows(window, season):
    heading = window.run("document.querySelector('.panel h2')?.textContent")
    return heading == f"Season {season} of 100"


class Windows:
    """A quick and a slow window on garden 7, and one with no game that notes each save."""

    def __init__(self, chromium, seasons, other=None):
        self.watcher = Window(chromium, "icon.svg")
        diary = {"number": 7, "seasons": [CUT] * seasons, "other": other}
        self.watcher.run(f"""localStorage.garden = {json.dumps(json.dumps(diary))}; saves = [];
            onstorage = event => event.key == 'garden' && saves.push(JSON.parse(event.newValue))""")
        self.quick, self.slow = self.open = [Window(chromium), Window(chromium)]
        self.played = seasons // 10 * 10 + 10
        wait_until(lambda: all(shows(each, seasons + 1) for each in self.open), "both are open")

    def saved(self):
        return self.watcher.run("JSON.parse(localStorage.garden)")

    def expect_all_kept(self, act, other):
        """No save has had fewer seasons than the last, or other ones, and the windows agree."""
        def has_settled():
            saves = self.watcher.run("saves")
            sizes = [len(save["seasons"]) for save in saves]
            assert sizes == sorted(sizes), f"{act} lost seasons: {sizes}"
            assert all(save["number"] == 7 for save in saves), f"{act} replaced the garden"
            assert all(season == CUT for save in saves for season in save["seasons"]), act
            saved = self.saved()
            return (len(saved["seasons"]) == self.played and saved.get("other") == other
                    and all(shows(each, self.played + 1) for each in self.open))

        wait_until(has_settled, f"the windows agree after {act}")
        time.sleep(1)
        assert has_settled(), act
        for window in [self.watcher] + self.open:
            window.close()


def check(chromium, seasons, act, other=None, other_after=None, prepare=(), is_closed=False):
    both = Windows(chromium, seasons, other)
    for label in prepare:
        both.slow.run(click(label))
    both.slow.hold_up(HOLD + click(act))
    both.quick.run(click("Keep these habits"))
    wait_until(lambda: len(both.saved()["seasons"]) == both.played, "the quick window has saved")
    if is_closed:
        wait_until(lambda: not both.watcher.run("navigator.locks.query()")["held"], "it's finished")
        both.open.pop(0).close()
    both.slow.release()
    both.expect_all_kept(act, other_after)


def check_held_up_while_saving(chromium):
    both = Windows(chromium, 7)
    both.slow.hold_up(f"""const setItem = Storage.prototype.setItem;
        Storage.prototype.setItem = function (...all) {{ {HOLD} setItem.apply(this, all) }};
        {click("Grow another patch")}""")
    both.quick.run(click("Keep these habits"))
    wait_until(lambda: shows(both.quick, both.played + 1), "the quick window has played")
    both.slow.release()
    both.expect_all_kept("a save that was held up", CUTTING)


CUTTING, BEATING = {"parting": 0, "habits": CUT}, {"parting": 0, "habits": {**CUT, "tool": "beat"}}
TO_SPRING = ["Beat with a stick", "Beat the heads", "Skip ahead", "Swirl the tray", "Skip ahead",
             "Sow the scoop", "Skip ahead"]

# Every control that saves. A patch with no seasons is given up without a question.
with Chromium() as chromium:
    check(chromium, 80, "Grow another patch", other_after=CUTTING)
    check(chromium, 7, "Beat it", other=CUTTING, other_after=BEATING)
    check(chromium, 7, "Remove it", other=CUTTING)
    check(chromium, 7, "On to next summer", prepare=TO_SPRING)
    check(chromium, 7, "Keep these habits", prepare=["Beat with a stick"], is_closed=True)
    check(chromium, 0, "New patch")
    check_held_up_while_saving(chromium)
