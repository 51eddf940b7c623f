#!/usr/bin/env python3
"""A browser wipes its canvases when its GPU process restarts, and the page has to repaint them.

A page test has no step for that, so this drives Chromium through its debugging pipe.
"""
import functools, http.server, json, os, shutil, subprocess, sys, tempfile, threading, time

# This is what the HTML standard has a browser do when it loses a canvas's pixels.
WIPE = """
for (const canvas of document.querySelectorAll("canvas")) {
  canvas.getContext("2d").reset();
  canvas.dispatchEvent(new Event("contextlost"));
  canvas.dispatchEvent(new Event("contextrestored"));
}"""

PICTURES = "[...document.querySelectorAll('canvas')].map(canvas => canvas.toDataURL())"


class Tab:
    def __init__(self, browser, address):
        self.browser, self.calls, self.unread, self.session = browser, 0, b"", {}
        target = self.call("Target.createTarget", url="about:blank")
        self.session = self.call("Target.attachToTarget", flatten=True, **target)
        self.call("Page.navigate", url=address)

    def call(self, method, **params):
        self.calls += 1
        request = {"id": self.calls, "method": method, "params": params, **self.session}
        self.browser.stdin.write(json.dumps(request).encode() + b"\0")
        while True:
            while b"\0" not in self.unread:
                self.unread += self.browser.stdout.read(1 << 20) or sys.exit("Chromium has gone")
            message, self.unread = self.unread.split(b"\0", 1)
            reply = json.loads(message)
            if reply.get("id") == self.calls:
                return reply["result"]

    def run(self, script):
        answer = self.call("Runtime.evaluate", expression=script, returnByValue=True, awaitPromise=True)
        assert "exceptionDetails" not in answer, answer
        return answer["result"].get("value")

    def wait_for(self, selector):
        while not self.run(f"document.querySelector('{selector}') != null"):
            time.sleep(0.2)

    def pictures(self):
        for _ in range(3):
            self.run("new Promise(requestAnimationFrame)")
        return self.run(PICTURES)


def check(tab):
    # The parade stands still while a report is open.
    tab.wait_for(".print")
    tab.run("document.querySelector('.print').click()")
    tab.wait_for(".report canvas")
    before = tab.pictures()
    tab.run(WIPE)
    lost = sum(old != new for old, new in zip(before, tab.pictures(), strict=True))
    assert lost == 0, f"{lost} of {len(before)} pictures didn't come back"


def main():
    chromium = os.environ.get("CHROME_PATH") or shutil.which("chromium") or sys.exit("no Chromium")
    files = functools.partial(http.server.SimpleHTTPRequestHandler, directory=os.environ["SITE"])
    server = http.server.ThreadingHTTPServer(("127.0.0.1", 0), files)
    threading.Thread(target=server.serve_forever, daemon=True).start()
    with tempfile.TemporaryDirectory(ignore_cleanup_errors=True) as profile:
        browser = subprocess.Popen(
            ["sh", "-c", 'exec timeout 240 "$@" 3<&0 4>&1 >/dev/null 2>&1', "sh", chromium,
             "--headless", "--no-sandbox", "--disable-gpu", "--disable-dev-shm-usage",
             "--disable-background-networking", "--remote-debugging-pipe", f"--user-data-dir={profile}"],
            stdin=subprocess.PIPE, stdout=subprocess.PIPE, bufsize=0)
        try:
            check(Tab(browser, f"http://127.0.0.1:{server.server_port}/"))
        finally:
            browser.terminate()
            browser.wait()


main()
