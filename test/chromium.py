"""Drives the built site in Chromium, for what Stet's page tests can't emulate."""
import contextlib
import functools
import http.server
import json
import os
import shutil
import subprocess
import tempfile
import threading
import time


class Handler(http.server.SimpleHTTPRequestHandler):
    def log_message(self, *_):
        pass


class Tab:
    def __init__(self, browser, address):
        self.browser, self.address = browser, address
        self.unread, self.calls, self.session = b"", 0, {}
        target = self.call("Target.createTarget", url="about:blank")["targetId"]
        self.session = self.call("Target.attachToTarget", targetId=target, flatten=True)

    def call(self, method, **params):
        self.calls += 1
        message = {"id": self.calls, "method": method, "params": params, **self.session}
        self.browser.stdin.write(json.dumps(message).encode() + b"\0")
        self.browser.stdin.flush()
        while True:
            while b"\0" not in self.unread:
                more = self.browser.stdout.read1(1 << 20)
                assert more, "Chromium has stopped"
                self.unread += more
            line, self.unread = self.unread.split(b"\0", 1)
            reply = json.loads(line)
            if reply.get("id") == self.calls:
                assert "error" not in reply, reply
                return reply["result"]

    def run(self, function, *arguments):
        """Calls a JavaScript function in the page."""
        code = f"({function})(...{json.dumps(arguments)})"
        reply = self.call("Runtime.evaluate", expression=code, awaitPromise=True, returnByValue=True)
        assert "exceptionDetails" not in reply, reply
        return reply["result"].get("value")

    def wait_until(self, function):
        give_up = time.monotonic() + 60
        while not self.run(function):
            assert time.monotonic() < give_up, f"this never came true: {function}"
            time.sleep(0.05)

    def settle(self):
        self.run("() => new Promise(done => requestAnimationFrame(() => setTimeout(done)))")

    def open(self, save=None):
        """Loads the page afresh, with this saved series or none."""
        self.call("Page.navigate", url=self.address + "licenses.txt")
        self.wait_until("() => location.pathname == '/licenses.txt'")
        self.run("() => localStorage.clear()")
        if save:
            self.run("save => localStorage.setItem('series', JSON.stringify(save))", save)
        self.call("Page.navigate", url=self.address)
        self.wait_until("() => document.querySelector('#screen') != null")

    def click(self, *labels):
        """Presses the button whose label begins with each of these, in turn."""
        for label in labels:
            self.run(
                """label => [...document.querySelectorAll('button')]
                    .find(it => (it.ariaLabel ?? it.textContent).trim().startsWith(label)).click()""",
                label,
            )
            self.settle()

    def resize(self, width, height):
        self.call(
            "Emulation.setDeviceMetricsOverride",
            width=width, height=height, deviceScaleFactor=1, mobile=False,
        )
        self.settle()

    def force_colors(self, theme):
        """The theme is "light", "dark", or None for the page's own colors. Nothing is animated."""
        features = {
            "forced-colors": "active" if theme else "none",
            "prefers-color-scheme": theme or "light",
            "prefers-reduced-motion": "reduce",
        }
        self.call(
            "Emulation.setEmulatedMedia",
            features=[{"name": name, "value": value} for name, value in features.items()],
        )
        self.settle()

    def picture(self):
        """The window as a PNG, in base64."""
        return self.call("Page.captureScreenshot", optimizeForSpeed=True)["data"]


@contextlib.contextmanager
def open_tab():
    """Serves the folder that SITE names, on the loopback address, for as long as the tab is open."""
    handler = functools.partial(Handler, directory=os.environ["SITE"])
    server = http.server.ThreadingHTTPServer(("127.0.0.1", 0), handler)
    threading.Thread(target=server.serve_forever, daemon=True).start()
    program = os.environ.get("CHROME") or os.environ.get("CHROME_PATH") or shutil.which("chromium")
    assert program, "this needs Chromium, on the PATH or in CHROME_PATH"
    with tempfile.TemporaryDirectory(ignore_cleanup_errors=True) as profile:
        # Chromium takes its commands on descriptor 3, answers on 4, and quits when they're closed.
        command = ["sh", "-c", 'exec "$@" 3<&0 4>&1 >/dev/null 2>&1', "sh", program, "--headless"]
        command += ["--no-sandbox", "--remote-debugging-pipe", f"--user-data-dir={profile}"]
        with subprocess.Popen(command, stdin=subprocess.PIPE, stdout=subprocess.PIPE) as browser:
            yield Tab(browser, f"http://127.0.0.1:{server.server_port}/")
