#!/usr/bin/env python3
"""Tries each action in the moment after a crash when the page still shows an older tank.

A killed browser keeps its database, but can lose the last minute of its local storage. These tests
put an older local storage back, and hold up the database, so that they don't depend on timing.
"""
import contextlib
import os
import shutil
import tempfile
import time
import unittest

from chromium import HELD_DATABASE, Browser, Window, serve, wait_for

# Having read its database, the page is too busy to hear of anything for a second and a half.
BUSY_AFTER_READING = """
  const begin = IDBDatabase.prototype.transaction
  IDBDatabase.prototype.transaction = function (...details) {
    IDBDatabase.prototype.transaction = begin
    const transaction = begin.apply(this, details)
    transaction.addEventListener('complete', () => {
      for (const end = Date.now() + 1500; Date.now() < end;);
    })
    return transaction
  }
"""

# The bred snails and Pip, and then the marks on Nerita's shell.
OLDER = {"Nerita": "Day 0", "Winkle": "Day 0", "Pip": "Day 150", "marks": []}
CHILL, FAST = "Chill on day 1", "Fast planned for day 200"
LAST_SAVED = {"Olive": "Day 0", "Nerita": "Day 1", "Pip": "Grown", "marks": [CHILL, FAST]}

REFUSAL = "Your saved snails haven't loaded yet, so that wasn't done."


def tank_in(window):
    tank = window.run("""Object.fromEntries([...document.querySelectorAll('.tank .shelf button')]
        .slice(0, -5).map(it => [it.ariaLabel, it.querySelector('small + small').textContent]))""")
    # Whether a day's care changed anything depends on the egg, so each title is cut after its day.
    tank["marks"] = window.run(r"""document.querySelector('.stage h2')?.textContent == 'Nerita'
        ? [...document.querySelectorAll('.mark')].map(it => it.title.match(/\D*\d+/)[0]) : []""")
    return tank


class AfterACrash(unittest.TestCase):
    @classmethod
    def setUpClass(cls):
        cls.address = cls.enterClassContext(serve(os.environ["SITE"]))
        cls.folder = cls.enterClassContext(tempfile.TemporaryDirectory(ignore_cleanup_errors=True))
        cls.crashed = f"{cls.folder}/crashed"
        storage = f"{cls.crashed}/Default/Local Storage"

        with Browser(cls.crashed) as browser:
            window = Window(browser, cls.address, pause=0)
            for label in ["Breed", "Hatch: egg 1", "Winkle", "Breed", "Hatch: egg 2", "Nerita"]:
                window.press(label)
            cls.expect_saved(window, OLDER)
            browser.quit()
        shutil.copytree(storage, f"{cls.folder}/older")

        with Browser(cls.crashed) as browser:
            window = Window(browser, cls.address, pause=0.5)
            window.run("type('#day', 200)")
            for label in ["Plan fast", "Chill", "Pip", "Finish", "Winkle", "Release", "Let it go"]:
                window.press(label)
            for label in ["Breed", "Hatch: egg 1", "Olive"]:
                window.press(label)
            time.sleep(1)
            cls.expect_saved(window, LAST_SAVED)
            browser.quit()
        shutil.rmtree(storage)
        shutil.copytree(f"{cls.folder}/older", storage)

    @staticmethod
    def expect_shown(window, tank):
        def look():
            shown = tank_in(window)
            if shown != tank:  # The marks are Nerita's, and another snail may be on show.
                window.run("button('Nerita')?.click()")
            return shown

        wait_for(look, tank, "the tank", seconds=10)

    @classmethod
    def expect_saved(cls, window, tank):
        cls.expect_shown(window, tank)
        window.reload(pause=0.2)
        cls.expect_shown(window, tank)

    @contextlib.contextmanager
    def reopened(self):
        profile = tempfile.mkdtemp(dir=self.folder)
        shutil.copytree(self.crashed, profile, symlinks=True, dirs_exist_ok=True)
        with Browser(profile) as browser:
            yield browser

    def early_window(self, browser, script=""):
        window = Window(browser, self.address, HELD_DATABASE + script, pause=0)
        window.wait_until("window.answer")
        self.assertEqual(tank_in(window), OLDER)
        return window

    def press_early(self, window, labels):
        window.run("type('#day', 160); type('details input', 360)")
        for label in labels:
            window.press(label)
        window.run("setTimeout(answer, 200)")

    def expect_error(self, window, words):
        window.wait_until("document.querySelector('[data-kind=error]')")
        self.assertIn(words, window.texts("[data-kind=error]")[0])

    def test_each_action_acts_on_the_last_saved_tank(self):
        actions = [
            (["Feast"], {"Nerita": "Day 2", "marks": [CHILL, "Feast on day 2", FAST]}),
            (["Finish"], {"Nerita": "Grown", "marks": [CHILL, "Fast on day 200"]}),
            (["Plan chill"], {"marks": [CHILL, "Chill planned for day 160", FAST]}),
            (["Plan routine"], {"marks": [CHILL, "Fast planned for day 36", FAST]}),
            (["Clear plan", "Clear it"], {"marks": [CHILL]}),
            (["Breed", "Hatch: egg 3"], {"Cowrie": "Day 0"}),
            (["Release", "Let it go"], {"Nerita": None, "marks": []}),
        ]
        for labels, changes in actions:
            with self.subTest(labels), self.reopened() as browser:
                window = self.early_window(browser)
                self.press_early(window, labels)
                tank = {key: it for key, it in (LAST_SAVED | changes).items() if it is not None}
                self.expect_saved(window, tank)

    def test_growing_starts_from_the_last_saved_day(self):
        with self.reopened() as browser:
            window = self.early_window(browser)
            window.press("Grow")
            time.sleep(0.5)
            self.assertEqual(tank_in(window), OLDER)
            window.run("answer()")
            window.wait_until("/Day [3-9]/.test(document.querySelector('#age').textContent)")
            window.press("Finish")
            grown = {"Nerita": "Grown", "marks": [CHILL, "Fast on day 200"]}
            self.expect_saved(window, LAST_SAVED | grown)

    def test_care_that_the_last_saved_tank_has_no_use_for_is_refused_in_words(self):
        for labels, words in [
            (["Pip", "Feast"], "That snail is already grown, so nothing changed."),
            (["Winkle", "Finish"], "That snail has left the tank, so nothing changed."),
        ]:
            with self.subTest(labels), self.reopened() as browser:
                window = self.early_window(browser)
                window.press(labels[0])
                window.wait_until(f"button('{labels[0]}').ariaPressed == 'true'")
                self.press_early(window, labels[1:])
                self.expect_error(window, words)
                self.expect_saved(window, LAST_SAVED)

    def test_a_press_that_waits_in_vain_says_so_and_does_nothing_then_or_later(self):
        with self.reopened() as browser:
            window = self.early_window(browser)
            window.press("Feast")
            self.expect_error(window, REFUSAL)
            window.run("answer()")
            self.expect_saved(window, LAST_SAVED)

    def test_a_slow_window_that_opens_too_does_not_take_a_day_back(self):
        with self.reopened() as browser:
            quick, slow = self.early_window(browser), self.early_window(browser, BUSY_AFTER_READING)
            slow.run("setTimeout(answer)")
            time.sleep(0.3)
            self.press_early(quick, ["Feast"])
            time.sleep(2)
            fed = {"Nerita": "Day 2", "marks": [CHILL, "Feast on day 2", FAST]}
            for window in [quick, slow]:
                self.expect_shown(window, LAST_SAVED | fed)


if __name__ == "__main__":
    unittest.main()
