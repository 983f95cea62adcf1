#!/usr/bin/env python3
"""Tries each way of turning to another window, and the names that windows have to agree on."""
import os
import tempfile
import time
import unittest

from chromium import Browser, Window, block_storage, serve, wait_for


# Without a screen, Chromium lets every window keep the focus, so its moves have to be acted out.
def send(window, event):
    window.run(f"dispatchEvent(new Event('{event}'))")


def hide(window, is_hidden):
    state = {"windowState": "minimized" if is_hidden else "normal"}
    number = window.call("Browser.getWindowForTarget")["windowId"]
    window.call("Browser.setWindowBounds", windowId=number, bounds=state)
    window.wait_until(f"document.hidden == {int(is_hidden)}")


def is_growing(window):
    return "Pause" in window.texts("button")


class TurningAway(unittest.TestCase):
    def setUp(self):
        self.address = self.enterContext(serve(os.environ["SITE"]))
        self.profile = self.enterContext(tempfile.TemporaryDirectory(ignore_cleanup_errors=True))

    def open(self, browser):
        return Window(browser, self.address, pause=0.5)

    def grow(self, window):
        """Presses Grow with no pointer or focus, as a screen reader may, and sees a day pass."""
        window.set_pace("slow")
        (age,) = window.texts("#age")
        window.press("Grow")
        window.wait_until(f"document.querySelector('#age').textContent != '{age}'")
        self.assertTrue(is_growing(window))

    def expect_paused(self, window):
        wait_for(lambda: is_growing(window), False, "growing to stop", seconds=3)

    def test_every_way_of_turning_to_another_window_pauses_the_snail(self):
        with Browser(self.profile) as browser:
            first, second = self.open(browser), self.open(browser)
            ways = [
                ("opening a window", None, lambda: self.open(browser)),
                ("giving one the focus", None, lambda: send(second, "focus")),
                ("giving it the focus again", None, lambda: send(second, "focus")),
                ("reloading one", None, lambda: second.reload(pause=0)),
                ("growing in one", None, lambda: self.grow(second)),
                ("showing one", lambda: hide(second, True), lambda: hide(second, False)),
            ]
            for way, prepare, turn in ways:
                with self.subTest(way):
                    if prepare:
                        prepare()
                    if not is_growing(first):
                        self.grow(first)
                    turn()
                    self.expect_paused(first)
            time.sleep(0.5)
            self.assertEqual(second.texts("#age"), first.texts("#age"))

    def test_turning_to_anything_else_leaves_the_snail_growing(self):
        with Browser(self.profile) as browser:
            first, second = self.open(browser), self.open(browser)
            self.grow(first)
            hide(second, True)
            for event in ["blur", "focus"]:
                send(first, event)
                time.sleep(0.5)
                self.assertTrue(is_growing(first))

    def test_windows_that_cannot_hear_of_each_other_pause_as_they_are_left(self):
        block_storage(self.profile)
        with Browser(self.profile) as browser:
            window = self.open(browser)
            self.grow(window)
            send(window, "blur")
            self.expect_paused(window)

    def test_the_signal_and_the_locks_have_the_names_that_earlier_releases_use(self):
        with Browser(self.profile) as browser:
            window = self.open(browser)
            self.grow(window)
            self.assertIn("tab_in_use", window.run("Object.keys(localStorage)"))

            # Six snails have hatched and had 1950 days, with no release and no change of plan.
            window.run("navigator.locks.query().then(locks => window.held = locks.held)")
            window.wait_until("window.held")
            self.assertIn("tank 6 0 1950 0", window.run("held.map(lock => lock.name)"))


if __name__ == "__main__":
    unittest.main()
