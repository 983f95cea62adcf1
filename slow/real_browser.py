#!/usr/bin/env python3
"""Looks for lost work in ways that a page test can't: in real time, with real processes.

Run it from the project's top, with Chromium on the PATH. It builds the site first.
"""
import itertools
import random
import re
import shutil
import subprocess
import sys
import tempfile
import time
import unittest

sys.path.insert(0, "test")
from chromium import HELD_DATABASE, Browser, Window, block_storage, serve


class LostWork(unittest.TestCase):
    @classmethod
    def setUpClass(cls):
        site = cls.enterClassContext(tempfile.TemporaryDirectory()) + "/site"
        subprocess.run(["stet", "build", "-o", site], check=True)
        cls.address = cls.enterClassContext(serve(site))

    def setUp(self):
        self.profile = self.enterContext(tempfile.TemporaryDirectory(ignore_cleanup_errors=True))

    def test_care_is_kept_when_another_window_was_left_growing(self):
        # A slowed window is late to hear of the other, as it would be on a slower machine.
        for run, slowdown in enumerate([1, 1, 2, 4, 6]):
            with self.subTest(slowdown=slowdown), Browser(f"{self.profile}/{run}") as browser:
                self.chill_pip_beside_a_hatchling(browser, slowdown)

    def chill_pip_beside_a_hatchling(self, browser, slowdown):
        first, second = Window(browser, self.address), Window(browser, self.address)
        first.set_pace("brisk")
        for label in ["Breed", "Hatch: egg 1"]:
            first.click(label)
        first.call("Emulation.setCPUThrottlingRate", rate=slowdown)
        first.record("#age")
        second.record("#tally .care-chill")
        for _ in range(30):
            first.click("Grow", pause=0.1 + random.random() / 25)
            second.click("Chill", pause=0.1, hold=random.choice([0, 0.02, 0.08]))
            first.wait_until("button('Grow')", seconds=10)
        time.sleep(1)

        days, chills = first.recorded_numbers(), second.recorded_numbers()
        self.assertEqual(days, sorted(days))
        self.assertEqual(chills, sorted(chills))
        self.assertEqual(second.texts(".stage h2, #tally .care-chill"), ["Pip", "30 chills"])
        shelf = second.texts(".shelf button")
        self.assertRegex(shelf[0], f"^Winkle.*Day {days[-1]}$")
        first.call("Emulation.setCPUThrottlingRate", rate=1)
        for window in [first, second]:
            window.reload()
            self.assertEqual(window.texts(".shelf button"), shelf)

    def test_opening_a_window_pauses_the_snail_and_takes_no_day_back(self):
        for run, slowdowns in enumerate(itertools.product([1, 6], [1, 6], [1, 2])):
            with self.subTest(slowdowns), Browser(f"{self.profile}/{run}") as browser:
                first = Window(browser, self.address, slowdown=slowdowns[0])
                first.set_pace("brisk")
                first.record("#age")
                first.click("Grow", pause=0.5 + random.random() / 25)
                second = Window(browser, self.address, slowdown=slowdowns[1], pause=1)
                days = first.recorded_numbers()
                time.sleep(2)
                self.assertEqual(first.recorded_numbers(), sorted(days))
                self.assertEqual(second.texts("#age"), [f"Day {days[-1]} of 360"])
                first.click("Grow", pause=2)
                self.assertGreater(first.recorded_numbers()[-1], days[-1])

    def test_two_windows_that_save_at_the_same_moment_lose_nothing(self):
        with Browser(self.profile) as browser:
            first, second = Window(browser, self.address), Window(browser, self.address)
            for window, care in [(first, "Chill"), (second, "Feast")]:
                window.record("#age")
                window.run(f"""const care = button('{care}')
                    for (let press = 0; press < 40; press++) {{
                      setTimeout(() => care.click(), 1000 - Date.now() % 1000 + 200 * press)
                    }}""")
            time.sleep(5)
            third = Window(browser, self.address)
            time.sleep(5)
            for window in [first, second]:
                self.assertEqual(window.recorded_numbers(), sorted(window.recorded_numbers()))
            for window in [first, second, third]:
                self.assertEqual(window.texts("#tally span"), ["41 feasts", "2 fasts", "40 chills"])

    def test_two_windows_that_plan_at_the_same_moment_lose_nothing_even_to_a_crash(self):
        with Browser(self.profile) as browser:
            first, second = Window(browser, self.address), Window(browser, self.address)
            for window, care, start in [(first, "chill", 200), (second, "fast", 300)]:
                window.run(f"""
                    for (let press = 0; press < 30; press++) {{
                      setTimeout(() => {{
                        type('#day', {start} + press)
                        button('Plan {care}').click()
                      }}, 1000 - Date.now() % 1000 + 200 * press)
                    }}""")
            time.sleep(10)
        with Browser(self.profile) as browser:
            window = Window(browser, self.address)
            self.assertEqual(len(window.texts(".planned.care-chill")), 30)
            self.assertEqual(len(window.texts(".planned.care-fast")), 30)
            self.assertEqual(window.texts("#age"), ["Day 150 of 360"])

    def test_two_windows_that_undo_at_the_same_moment_each_take_back_their_own_changes(self):
        with Browser(self.profile) as browser:
            first, second = Window(browser, self.address), Window(browser, self.address)
            for window, care, start in [(first, "chill", 200), (second, "fast", 300)]:
                # Each round plans three days and undoes two, without waiting for any to be saved.
                window.run(f"""const undo = button('Undo')
                    const plan = day => {{
                      type('#day', day)
                      button('Plan {care}').click()
                    }}
                    plan({start} + 50)
                    for (let round = 0; round < 10; round++) {{
                      setTimeout(() => {{
                        for (const offset of [0, 10, 20]) plan({start} + round + offset)
                        for (const _ of [1, 2]) undo.click()
                      }}, 3000 - Date.now() % 1000 + 1000 * round)
                    }}""")
            time.sleep(16)
        with Browser(self.profile) as browser:
            titles = Window(browser, self.address).run(
                "[...document.querySelectorAll('.planned')].map(it => it.title)"
            )
            days = [int(re.search(r"\d+", title)[0]) for title in titles]
            self.assertEqual(days, [*range(200, 210), 250, *range(300, 310), 350])

    def test_a_site_on_plain_http_works_without_locks(self):
        with Browser(self.profile) as browser:
            window = Window(browser, self.address.replace("127.0.0.1", "snails.test"))
            self.assertFalse(window.run("'locks' in navigator"))
            for label in ["Chill", "Chill"]:
                window.click(label)
            window.reload()
            self.assertEqual(window.texts("#tally .care-chill"), ["2 chills"])

    def test_snails_outlast_a_browser_that_is_killed(self):
        with Browser(self.profile) as browser:
            window = Window(browser, self.address)
            for egg in [1, 2, 3]:
                for label in ["Breed", f"Hatch: egg {egg}", "Finish"]:
                    window.click(label, pause=1.5)
            shelf = window.texts(".shelf button")
        self.assertEqual(len(shelf), 9)
        with Browser(self.profile) as browser:
            self.assertEqual(Window(browser, self.address).texts(".shelf button"), shelf)

    def crash_with_eight_snails(self):
        """Gives a function that opens a fresh copy of the browser that was killed."""
        with Browser(f"{self.profile}/killed") as browser:
            window = Window(browser, self.address, pause=0)
            window.click("Chill", pause=8)
            for egg in [1, 2]:
                for label in ["Breed", f"Hatch: egg {egg}", "Finish"]:
                    window.click(label)
            time.sleep(20)

        def reopen():
            copy = tempfile.mkdtemp(dir=self.profile)
            shutil.copytree(f"{self.profile}/killed", copy, symlinks=True, dirs_exist_ok=True)
            return Browser(copy)

        return reopen

    def test_a_press_as_soon_as_the_page_shows_after_a_crash_loses_nothing(self):
        reopen = self.crash_with_eight_snails()
        presses = [
            ("Feast", "Day 152", ["2 feasts", "2 fasts", "1 chill"], 0),
            ("Finish", "Day 360", ["1 feast", "2 fasts", "1 chill"], 0),
            ("Plan fast", "Day 151", ["1 feast", "2 fasts", "1 chill"], 1),
        ]
        for press, slowdown, is_scripted in itertools.product(presses, [1, 6], [False, True]):
            label, day, tally, plans = press
            with self.subTest((label, slowdown, is_scripted)), reopen() as browser:
                script = at_first_sight(label, is_scripted)
                window = Window(browser, self.address, script, slowdown, pause=0)
                if not is_scripted:
                    window.click(label, hold=0)
                time.sleep(4)
                self.assertEqual(window.run("window.snailsAtFirst"), 6)
                self.assertEqual(window.texts("[data-kind=error]"), [])
                for _ in ["before a reload", "after it"]:
                    self.assertEqual(len(window.texts(".shelf button")), 8)
                    window.press("Pip")
                    time.sleep(1)
                    self.assertEqual(window.texts("#age"), [f"{day} of 360"])
                    self.assertEqual(window.texts("#tally span"), tally)
                    self.assertEqual(len(window.texts(".planned")), plans)
                    window.reload()

    def test_a_database_that_takes_very_long_to_open_is_not_saved_over(self):
        with self.crash_with_eight_snails()() as browser:
            window = Window(browser, self.address, HELD_DATABASE, pause=25)
            window.run("answer()")
            window.click("Feast", pause=4)
            self.assertIn("reload the page", "".join(window.texts("[data-kind=error]")))
            window.reload()
            self.assertEqual(len(window.texts(".shelf button")), 8)

    def test_with_storage_blocked_the_page_warns_and_carries_on(self):
        block_storage(self.profile)
        with Browser(self.profile) as browser:
            window = Window(browser, self.address, at_first_sight("Feast", True))
            window.click("Chill")
            self.assertEqual(window.texts("#age"), ["Day 152 of 360"])
            self.assertIn("save", "".join(window.texts("[role=alert]")))


def at_first_sight(label, presses):
    """A script that types day 160 the moment that the page first shows, and may press a button."""
    return f"""new MutationObserver(() => {{
          const field = document.querySelector('#day')
          if (!field || window.snailsAtFirst || performance.navigation.type != 0) return
          window.snailsAtFirst = document.querySelectorAll('.shelf button').length
          type('#day', 160)
          if ({int(presses)}) button('{label}').click()
        }}).observe(document, {{ subtree: true, childList: true }})"""


if __name__ == "__main__":
    unittest.main()
