#!/usr/bin/env python3
"""Crashes the built page in a real Chromium, which a page test can't do, and plays on at once."""
import concurrent.futures
import contextlib
import functools
import http.server
import json
import os
import shutil
import signal
import subprocess
import sys
import tempfile
import threading
import time

CHROMIUM = os.environ.get("CHROME_PATH") or os.environ.get("CHROME") or shutil.which("chromium")

# Where the browser has the save.
SAVE = "localStorage['stet-account/:unsent/journal']"

# What a crash took comes back from IndexedDB. This keeps it waiting until `wake_disk` is called, so
# that a move is early however fast or slow the machine is.
SLOW_DISK = """{
  let waiting = [];
  const open = IDBFactory.prototype.open;
  IDBFactory.prototype.open = function (...args) {
    const request = open.apply(this, args);
    request.addEventListener("success", event => {
      if (waiting) { event.stopImmediatePropagation(); waiting.push(request); }
    });
    return request;
  };
  window.wake_disk = () => {
    const requests = waiting;
    waiting = null;
    for (const request of requests) request.dispatchEvent(new Event("success"));
  };
}"""

# This is what a page meets in a browser that's set to block all site data.
NO_STORAGE = """for (const name of ["localStorage", "sessionStorage", "indexedDB"]) {
  Object.defineProperty(window, name, {
    get() { throw new DOMException("Access is denied.", "SecurityError"); },
  });
}"""


class Browser:
    """One tab, driven by the DevTools protocol. It's killed when its `with` ends."""

    def __init__(self, profile):
        command = [CHROMIUM, "--headless", "--no-sandbox", "--remote-debugging-pipe",
                   "--window-size=500,700", f"--user-data-dir={profile}", "about:blank"]
        self.process = subprocess.Popen(
            ["sh", "-c", 'exec "$@" 3<&0 4>&1 >/dev/null', "sh", *command], bufsize=0,
            stdin=subprocess.PIPE, stdout=subprocess.PIPE, stderr=subprocess.DEVNULL,
            start_new_session=True)
        self.unread, self.calls, self.session = b"", 0, {}

    def __enter__(self):
        tab = self.call("Target.createTarget", url="about:blank")
        self.session = self.call("Target.attachToTarget", flatten=True, **tab)
        self.call("Page.enable")
        self.call("Page.addScriptToEvaluateOnNewDocument", source=SLOW_DISK)
        return self

    def __exit__(self, *_):
        with contextlib.suppress(ProcessLookupError):
            os.killpg(self.process.pid, signal.SIGKILL)
        self.process.wait()

    def call(self, method, **params):
        self.calls += 1
        message = {"id": self.calls, "method": method, "params": params, **self.session}
        self.process.stdin.write(json.dumps(message).encode() + b"\0")
        while True:
            while b"\0" not in self.unread:
                more = self.process.stdout.read(65536)
                assert more, "the browser has gone"
                self.unread += more
            text, self.unread = self.unread.split(b"\0", 1)
            reply = json.loads(text)
            if reply.get("id") == self.calls:
                return reply.get("result", {})

    def close(self):
        self.call("Browser.close")
        self.process.wait()

    def run(self, script):
        reply = self.call("Runtime.evaluate", expression=script, returnByValue=True)
        return reply.get("result", {}).get("value")

    def wait_for(self, script):
        expect(lambda: self.run(f"Boolean({script})") or f"not {script}", True)

    def wait_for_words(self, words):
        self.wait_for(f"document.body.innerText.includes({json.dumps(words)})")

    def visit(self, path):
        self.run("window.is_old = true")
        self.call("Page.navigate", url=ADDRESS + path)
        self.wait_for("!window.is_old && document.readyState == 'complete'")

    def open_game(self, is_disk_awake=True):
        self.visit("/")
        self.wait_for("document.querySelector('.sign')")
        if is_disk_awake:
            self.wake_disk()

    def wake_disk(self):
        self.run("wake_disk()")

    def store(self, moves):
        self.visit("/licenses.txt")
        self.run(f"{SAVE} = JSON.stringify({json.dumps({'seed': 1, 'moves': moves})})")

    def saved(self):
        return json.loads(self.run(SAVE))

    def texts(self, selector):
        return self.run(f"[...document.querySelectorAll('{selector}')].map(it => it.textContent)")

    def press(self, key, code):
        for kind in ["keyDown", "keyUp"]:
            self.call("Input.dispatchKeyEvent", type=kind, key=key, code=code)

    def push(self, label):
        # It has to be a real key, since Stet treats a save that follows one as the person's own.
        control = f"""[...document.querySelectorAll('button:enabled, input')]
            .find(it => (it.ariaLabel ?? it.textContent) == '{label}')"""
        self.wait_for(control)
        self.run(f"{control}.focus()")
        self.press(" ", "Space")

    def play(self, button, **settings):
        """Makes one move, as soon as the page will take it."""
        count = len(self.saved()["moves"])
        for name, level in settings.items():
            self.run(f"""{{
              const slider = document.querySelector('[aria-label={name.title()}]');
              slider.value = {level};
              slider.dispatchEvent(new Event('input', {{ bubbles: true }}));
            }}""")
        deadline = time.monotonic() + 20
        while len(self.saved()["moves"]) == count:
            assert time.monotonic() < deadline, f"{button} never made a move"
            self.push(button)
            time.sleep(0.1)
        if button == "Throw":
            self.press("Escape", "Escape")


def throw(power, aim=0):
    return {"throw": [0, {"aim": aim, "power": power, "tilt": 0}]}


def expect(look, wanted):
    deadline = time.monotonic() + 20
    while (found := look()) != wanted:
        assert time.monotonic() < deadline, f"wanted {wanted}, but found {found}"
        time.sleep(0.02)


def press_space_as_it_opens(browser):
    browser.open_game(is_disk_awake=False)
    browser.press(" ", "Space")
    browser.wake_disk()
    time.sleep(1)
    browser.open_game()


def a_quick_throw_keeps_the_mulligan_and_the_throws_after_it(profile):
    with Browser(profile) as browser:
        browser.store([])
        browser.open_game()
        browser.play("Throw", aim=20, power=70)
        browser.close()
    with Browser(profile) as browser:
        browser.open_game()
        browser.play("Mulligan")
        for _ in range(2):
            browser.play("Throw", aim=20, power=10)
        time.sleep(2)
    with Browser(profile) as browser:
        press_space_as_it_opens(browser)
        moves = [throw(70, 20), "mulligan", throw(10, 20), throw(10, 20)]
        expect(browser.saved, {"seed": 1, "moves": moves})
        expect(lambda: browser.texts(".page li b"), ["10%, flat", "10%, flat", "70%, flat"])
        expect(lambda: browser.texts(".mulligan small"), ["Spent this round"])


def a_quick_throw_keeps_a_first_visits_box(profile):
    with Browser(profile) as browser:
        browser.open_game()
        browser.wait_for(SAVE)
        browser.play("Throw", power=10)
        time.sleep(2)
        saved, bag = browser.saved(), browser.texts(".bag button")
    with Browser(profile) as browser:
        press_space_as_it_opens(browser)
        expect(browser.saved, saved)
        expect(lambda: browser.texts(".bag button"), bag)
        expect(lambda: browser.texts(".page li b"), ["10%, flat"])


def a_first_visits_box_is_kept_even_before_any_throw(profile):
    with Browser(profile) as browser:
        browser.open_game()
        browser.wait_for(SAVE)
        time.sleep(2)
        bag = browser.texts(".bag button")
    with Browser(profile) as browser:
        press_space_as_it_opens(browser)
        expect(lambda: browser.texts(".bag button"), bag)


def a_first_visit_refuses_a_quick_throw_and_saves_its_box_when_the_disk_answers(profile):
    with Browser(profile) as browser:
        browser.open_game(is_disk_awake=False)
        browser.press(" ", "Space")
        browser.wait_for_words("The game is still opening, so that move wasn't made.")
        expect(lambda: browser.texts(".sign dd")[1], "0")
        expect(lambda: browser.run(SAVE), None)
        browser.wake_disk()
        browser.wait_for(SAVE)
        expect(lambda: browser.saved()["moves"], [])
        browser.press(" ", "Space")
        expect(lambda: browser.saved()["moves"], [throw(70)])


def a_browser_that_refuses_storage_plays_on_and_says_so(profile):
    with Browser(profile) as browser:
        browser.call("Page.addScriptToEvaluateOnNewDocument", source=NO_STORAGE)
        browser.open_game()

        # The first visit's save is only tried once the game is open.
        browser.wait_for_words("couldn't be saved")
        browser.press(" ", "Space")
        browser.press("Escape", "Escape")
        expect(lambda: browser.texts(".page li b"), ["70%, flat"])
        browser.wait_for_words("couldn't be saved")


def starting_over_waits_for_the_disk(profile):
    with Browser(profile) as browser:
        browser.store([throw(70)])
        browser.open_game(is_disk_awake=False)
        for button in ["Help", "Start over with a new box", "Start over"]:
            browser.push(button)
        expect(browser.saved, {"seed": 1, "moves": [throw(70)]})
        browser.wake_disk()
        expect(lambda: browser.saved()["moves"], [])


GAME = ".sign, .mulligan, .bag, .page"
BIRDIE = [throw(70, 20), throw(6)]

# The moves that a crash leaves, the buttons that make one more, and those for a quick move after it.
# Each kind of move is lost once, and made too soon once.
TRY = ["Open the lost box", "Try Sky Turtle", "Throw"]
TRADE = ["Open the lost box", "Choose Lemon Rocket", "Choose Blush Bolt",
         "Trade Lemon Rocket for Blush Bolt"]
CRASHES = [
    (BIRDIE[:1], ["Throw"], ["Mulligan"]),
    (BIRDIE[:1], ["Mulligan"], ["Throw"]),
    (BIRDIE, TRY, TRADE),
    (BIRDIE, TRADE, TRY),
]


def no_move_takes_a_saved_one_however_long_the_disk_takes(profile):
    with Browser(profile) as browser:
        for left, lost, quick in CRASHES:
            browser.store(left)
            browser.open_game()
            on_disk = browser.run("JSON.stringify({ ...localStorage })")
            for button in lost[:-1]:
                browser.push(button)
            browser.play(lost[-1])
            time.sleep(2)
            browser.open_game()
            saved, shown = browser.saved(), browser.texts(GAME)

            # This does what a kill may do, and does it every time.
            browser.visit("/licenses.txt")
            browser.run(f"localStorage.clear(); Object.assign(localStorage, {on_disk})")
            browser.open_game(is_disk_awake=False)
            expect(browser.saved, {"seed": 1, "moves": left})

            # Waiting for a set time would only do on a fast machine.
            time.sleep(1.5)
            for button in quick:
                browser.push(button)
            browser.wake_disk()
            expect(browser.saved, saved)
            expect(lambda: browser.texts(GAME), shown)


def passes(test):
    with tempfile.TemporaryDirectory(ignore_cleanup_errors=True) as profile:
        try:
            test(profile)
        except AssertionError as failure:
            print(f"{test.__name__}: {failure}")
            return False
    return True


class Site(http.server.SimpleHTTPRequestHandler):
    def log_message(self, *_):
        pass


if not CHROMIUM:
    with open(os.environ["SKIP_FILE"], "w") as reason:
        reason.write("It needs Chromium.")
    sys.exit()

server = http.server.ThreadingHTTPServer(
    ("127.0.0.1", 0), functools.partial(Site, directory=os.environ["SITE"]))
threading.Thread(target=server.serve_forever, daemon=True).start()
ADDRESS = f"http://127.0.0.1:{server.server_port}"

with concurrent.futures.ThreadPoolExecutor(2) as pool:
    sys.exit(not all(list(pool.map(passes, [
        no_move_takes_a_saved_one_however_long_the_disk_takes,
        a_quick_throw_keeps_the_mulligan_and_the_throws_after_it,
        a_quick_throw_keeps_a_first_visits_box,
        a_first_visits_box_is_kept_even_before_any_throw,
        a_first_visit_refuses_a_quick_throw_and_saves_its_box_when_the_disk_answers,
        a_browser_that_refuses_storage_plays_on_and_says_so,
        starting_over_waits_for_the_disk,
    ]))))
