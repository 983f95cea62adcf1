"""Drives a real Chromium, for the scripts here and in slow/."""
import contextlib
import fcntl
import functools
import http.server
import json
import os
import re
import signal
import subprocess
import threading
import time

# Every window has these, so that a script can use the page's controls with no pointer or focus.
CONTROLS = """
  window.button = label => [...document.querySelectorAll('button')]
    .find(it => (it.ariaLabel ?? it.textContent) == label)
  window.type = (selector, text, event = 'input') => {
    const field = document.querySelector(selector)
    field.value = text
    field.dispatchEvent(new Event(event, { bubbles: true }))
  };
"""

# With this script, the first database that the page opens doesn't answer until `answer` is called.
HELD_DATABASE = """
  const open = IDBFactory.prototype.open
  IDBFactory.prototype.open = function (...details) {
    IDBFactory.prototype.open = open
    const request = open.apply(this, details)
    if (!sessionStorage.wasHeld) request.addEventListener('success', event => {
      event.stopImmediatePropagation()
      sessionStorage.wasHeld = true
      window.answer = () => request.dispatchEvent(new Event('success'))
    }, { once: true })
    return request
  }
"""


class QuietFiles(http.server.SimpleHTTPRequestHandler):
    def log_message(self, *_):
        pass


@contextlib.contextmanager
def serve(site):
    """Serves a built site on the loopback address, and gives that address."""
    files = functools.partial(QuietFiles, directory=site)
    with http.server.ThreadingHTTPServer(("127.0.0.1", 0), files) as server:
        threading.Thread(target=server.serve_forever, daemon=True).start()
        try:
            yield f"http://127.0.0.1:{server.server_port}/"
        finally:
            server.shutdown()


def wait_for(look, wanted, what, seconds):
    """Looks again and again until it sees what's wanted, and fails if that takes too long."""
    deadline = time.monotonic() + seconds
    while (seen := look()) != wanted:
        assert time.monotonic() < deadline, f"waited in vain for {what}: {seen}, and not {wanted}"
        time.sleep(0.005)


def block_storage(profile):
    os.mkdir(f"{profile}/Default")
    with open(f"{profile}/Default/Preferences", "w") as file:
        json.dump({"profile": {"default_content_setting_values": {"cookies": 2}}}, file)


class Browser:
    """A Chromium, driven through its DevTools pipe, which is killed when its `with` ends."""

    def __init__(self, profile):
        (requests, to_browser), (from_browser, replies) = os.pipe(), os.pipe()

        def attach_pipes():
            spares = [fcntl.fcntl(end, fcntl.F_DUPFD, 5) for end in (requests, replies)]
            os.dup2(spares[0], 3)
            os.dup2(spares[1], 4)

        flags = ["--headless=new", "--remote-debugging-pipe", "--window-size=1280,900"]
        flags.append("--host-resolver-rules=MAP snails.test 127.0.0.1")
        if os.getuid() == 0:
            flags.append("--no-sandbox")
        self.process = subprocess.Popen(
            ["chromium", *flags, f"--user-data-dir={profile}"],
            preexec_fn=attach_pipes,
            close_fds=False,
            start_new_session=True,
            stderr=subprocess.DEVNULL,
        )
        os.close(requests)
        os.close(replies)
        self.to_browser, self.from_browser = open(to_browser, "w"), open(from_browser, "rb")

    def __enter__(self):
        return self

    def __exit__(self, *_):
        with contextlib.suppress(ProcessLookupError):
            os.killpg(self.process.pid, signal.SIGKILL)
        self.process.wait()
        self.to_browser.close()
        self.from_browser.close()

    def quit(self):
        """Ends the browser as a person would, so that it writes everything to disk."""
        self.call("Browser.close")
        self.process.wait()

    def call(self, method, session=None, **params):
        request = {"id": 1, "method": method, "params": params}
        if session:
            request["sessionId"] = session
        print(json.dumps(request), end="\0", file=self.to_browser, flush=True)
        while True:
            reply = json.loads(bytes(iter(lambda: self.from_browser.read(1)[0], 0)))
            if "id" in reply:
                return reply["result"]


class Window:
    def __init__(self, browser, address, script="", slowdown=1, pause=3):
        """Opens the page in a new window. The script runs before the page's own, at each load."""
        target = browser.call("Target.createTarget", url="about:blank", newWindow=True)
        session = browser.call("Target.attachToTarget", flatten=True, **target)["sessionId"]
        self.call = functools.partial(browser.call, session=session)
        self.call("Page.enable")
        self.call("Page.addScriptToEvaluateOnNewDocument", source=CONTROLS + script)
        self.call("Emulation.setCPUThrottlingRate", rate=slowdown)
        self.call("Page.navigate", url=address)
        self.wait_until("document.querySelector('#age')")
        time.sleep(pause)

    def run(self, script):
        answer = self.call("Runtime.evaluate", expression=script, returnByValue=True)
        assert "exceptionDetails" not in answer, answer
        return answer["result"].get("value")

    def wait_until(self, condition, seconds=30):
        wait_for(lambda: self.run(f"!!({condition})"), True, condition, seconds)

    def texts(self, selector):
        return self.run(f"[...document.querySelectorAll('{selector}')].map(it => it.textContent)")

    def press(self, label):
        """Presses a button from a script, as soon as it's there."""
        self.wait_until(f"button('{label}')")
        self.run(f"button('{label}').click()")

    def click(self, label, pause=0.6, hold=0.08):
        """Presses a button with the mouse."""
        box = self.run(f"button('{label}').getBoundingClientRect().toJSON()")
        place = {"x": box["x"] + 9, "y": box["y"] + 9, "button": "left", "clickCount": 1}
        self.call("Input.dispatchMouseEvent", type="mousePressed", **place)
        time.sleep(hold)
        self.call("Input.dispatchMouseEvent", type="mouseReleased", **place)
        time.sleep(pause)

    def reload(self, pause=3):
        self.run("window.isOld = true")
        self.call("Page.reload")
        self.wait_until("!window.isOld && document.querySelector('#age')")
        time.sleep(pause)

    def record(self, selector):
        """Keeps each text that the element shows from now on, in the page's `shown`."""
        self.run(f"""window.shown = []
            new MutationObserver(() => {{
              const text = document.querySelector('{selector}').textContent
              if (text != shown.at(-1)) shown.push(text)
            }}).observe(document.body, {{ subtree: true, childList: true, characterData: true }})""")

    def recorded_numbers(self):
        return [int(re.search(r"\d+", text)[0]) for text in self.run("shown")]

    def set_pace(self, pace):
        self.run(f"type('[aria-label=Pace]', '{pace}', 'change')")
