"""Drives the built site in Chromium through its debugging pipe, for what a page test has no step."""
import contextlib, functools, http.server, json, os, shutil, signal, subprocess, sys, tempfile, threading, time

NEW_CARD, START_OVER = ".controls button:last-child", "dialog .danger"

# Where to lead him, and for how many seconds, to follow the hints of all twelve panels.
ROUTE = [(330, 535, 8), (760, 480, 10), (500, 590, 15), (500, 335, 15), (500, 480, 50)]

# From here on the page's frames take no time, except in playFor, where each takes up to a quarter of a second.
HOLD_TIME = """{
  const realFrame = requestAnimationFrame.bind(window);
  let now = performance.now(), until = now, last;
  window.requestAnimationFrame = show => realFrame(time => {
    if (time != last) [now, last] = [Math.min(now + 250, until), time];
    show(now);
  });
  window.playFor = async ms => {
    for (until += ms; now < until;) await new Promise(requestAnimationFrame);
  };
}"""


class Browser(subprocess.Popen):
    calls, unread = 0, b""

    def send(self, request):
        self.calls += 1
        self.stdin.write(json.dumps({"id": self.calls, **request}).encode() + b"\0")

    def call(self, request):
        self.send(request)
        while True:
            while b"\0" not in self.unread:
                self.unread += self.stdout.read(1 << 20) or sys.exit("Chromium has gone")
            message, self.unread = self.unread.split(b"\0", 1)
            reply = json.loads(message)
            if reply.get("id") == self.calls:
                return reply["result"]


class Tab:
    def __init__(self, browser):
        self.browser, self.session = browser, {}
        target = self.call("Target.createTarget", url="about:blank")
        self.session = self.call("Target.attachToTarget", flatten=True, **target)

    def visit(self, is_paused=False):
        motion = {"name": "prefers-reduced-motion", "value": "reduce" if is_paused else ""}
        self.call("Emulation.setEmulatedMedia", features=[motion])
        self.call("Page.navigate", url=address())
        self.wait_for(".panel")

    def call(self, method, **params):
        return self.browser.call({"method": method, "params": params, **self.session})

    def run(self, script):
        answer = self.call("Runtime.evaluate", expression=script, returnByValue=True, awaitPromise=True)
        assert "exceptionDetails" not in answer, answer
        return answer["result"].get("value")

    def has(self, selector):
        return self.run(f"document.querySelector('{selector}') != null")

    def wait_for(self, selector):
        while not self.has(selector):
            time.sleep(0.01)

    def resize(self, width, height, is_phone=False):
        self.call("Emulation.setDeviceMetricsOverride", width=width, height=height, deviceScaleFactor=1, mobile=is_phone)
        self.call("Emulation.setTouchEmulationEnabled", enabled=is_phone, maxTouchPoints=5)

    # A tap or a click that's dated `at`. It doesn't wait for the page to hear the press, which on a slow
    # machine would make it a long one. Returns when it ended.
    def tap(self, x, y, at=None, held=0.05, is_mouse=False):
        at = at or time.time()
        for when, touch, mouse, send in [(at, "touchStart", "mousePressed", self.browser.send),
                                         (at + held, "touchEnd", "mouseReleased", self.browser.call)]:
            time.sleep(max(0, when - time.time()))
            if is_mouse:
                method, params = "Input.dispatchMouseEvent", dict(type=mouse, x=x, y=y, button="left", clickCount=1)
            else:
                method, params = "Input.dispatchTouchEvent", dict(type=touch, touchPoints=[{"x": x, "y": y}])
            send({"method": method, "params": {**params, "timestamp": when}, **self.session})
        self.wait_for_frames()
        return at + held

    def middle(self, selector):
        box = self.box(selector)
        return box["x"] + box["width"] / 2, box["y"] + box["height"] / 2

    def click(self, label):
        self.run(f"[...document.querySelectorAll('button')].find(it => it.innerText == '{label}').click()")

    def open_dialog(self, opener):
        self.run(f"document.querySelector('{opener}').click()")
        self.wait_for("dialog[open]")
        self.finish_animations()

    # Presses this button of the dialog, or else dismisses it as Escape would.
    def close_dialog(self, answer=None):
        if answer:
            self.click(answer)
        else:
            self.run("document.querySelector('dialog[open]')?.requestClose()")
        self.wait_for("body:not(:has(dialog[open]))")

    def say_yes_to_new_card(self):
        self.open_dialog(NEW_CARD)
        self.close_dialog("Start over")

    def finish_animations(self):
        self.run("document.getAnimations().forEach(it => it.finish())")

    def box(self, selector):
        return self.run(f"document.querySelector('{selector}').getBoundingClientRect().toJSON()")

    def point_at_street(self, x, y):
        box = self.box("#street")
        zoom = box["width"] / 1000
        self.call("Input.dispatchMouseEvent", type="mouseMoved", x=box["x"] + x * zoom, y=box["y"] + y * zoom)

    def hold_time(self):
        self.run(HOLD_TIME)
        self.wait_for_frames()

    def play_for(self, seconds):
        self.run(f"playFor({seconds * 1000})")
        self.wait_for_frames()

    # It has to be paused at the start of a round, with its time held.
    def clear_intersection(self):
        self.point_at_street(500, 505)
        self.click("Play")
        for seconds in [42.785, 9.45]:
            self.play_for(seconds)
            self.run("document.querySelector('[aria-keyshortcuts=w]').click()")
        self.play_for(2.5)
        self.click("Pause")

    # It has to be playing, and is left paused with its time held.
    def fill_card(self):
        self.hold_time()
        while self.has(".blank"):
            for x, y, seconds in ROUTE:
                self.point_at_street(x, y)
                self.play_for(seconds)
        self.click("Pause")

    def kill_browser(self):
        os.killpg(self.browser.pid, signal.SIGKILL)

    def wait_for_frames(self):
        for _ in range(3):
            self.run("new Promise(requestAnimationFrame)")

    def pictures(self, selector):
        self.wait_for_frames()
        return self.run(f"[...document.querySelectorAll('{selector}')].map(canvas => canvas.toDataURL())")


@functools.cache
def address():
    files = functools.partial(http.server.SimpleHTTPRequestHandler, directory=os.environ["SITE"])
    server = http.server.ThreadingHTTPServer(("127.0.0.1", 0), files)
    threading.Thread(target=server.serve_forever, daemon=True).start()
    return f"http://127.0.0.1:{server.server_port}/"


def new_profile():
    return tempfile.TemporaryDirectory(ignore_cleanup_errors=True)


@contextlib.contextmanager
def blank_tab(profile, minimum_font_size=0):
    chromium = os.environ.get("CHROME_PATH") or shutil.which("chromium") or sys.exit("no Chromium")
    browser = Browser(
        ["sh", "-c", 'exec timeout 240 "$@" 3<&0 4>&1 >/dev/null 2>&1', "sh", chromium,
         "--headless", "--no-sandbox", "--disable-gpu", "--disable-dev-shm-usage",
         f"--blink-settings=minimumFontSize={minimum_font_size}",
         "--disable-background-networking", "--remote-debugging-pipe", f"--user-data-dir={profile}"],
        stdin=subprocess.PIPE, stdout=subprocess.PIPE, bufsize=0, start_new_session=True)
    try:
        yield Tab(browser)
    finally:
        browser.terminate()
        browser.wait()
