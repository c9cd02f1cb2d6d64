"""Opens the built page in Chromium, for the scripts beside this file.

Stet's own page tests can't force colors, or split a page into sheets of paper.
"""
import contextlib
import functools
import http.server
import json
import os
import shutil
import subprocess
import sys
import tempfile
import threading


class Tab:
    def __init__(self, browser, address):
        self.browser, self.address = browser, address
        self.session, self.last_id, self.unread, self.has_loaded = None, 0, b"", False
        target = self.call("Target.createTarget", url="about:blank")["targetId"]
        self.session = self.call("Target.attachToTarget", targetId=target, flatten=True)["sessionId"]

        # The blank page finishes loading first, so that its event isn't taken for ours.
        self.settle()
        self.call("Page.enable")
        self.resize(1400, 900)

    def call(self, method, **params):
        """Sends a command of the DevTools protocol, and returns its result."""
        self.last_id += 1
        command = {"id": self.last_id, "method": method, "params": params}
        if self.session:
            command["sessionId"] = self.session
        self.browser.stdin.write(json.dumps(command).encode() + b"\0")
        self.browser.stdin.flush()
        reply = self.wait_for(lambda message: message.get("id") == self.last_id)
        assert "error" not in reply, f"{method}: {reply['error']}"
        return reply["result"]

    def wait_for(self, is_wanted):
        while True:
            while b"\0" not in self.unread:
                more = self.browser.stdout.read1()
                assert more, "Chromium has gone"
                self.unread += more
            text, _, self.unread = self.unread.partition(b"\0")
            message = json.loads(text)
            self.has_loaded |= message.get("method") == "Page.loadEventFired"
            if is_wanted(message):
                return message

    def run(self, script):
        """Runs JavaScript in the page, and returns its value once that's settled."""
        answer = self.call("Runtime.evaluate", expression=script, awaitPromise=True, returnByValue=True)
        assert "exceptionDetails" not in answer, answer["result"].get("description")
        return answer["result"].get("value")

    def settle(self):
        """Waits until the page has been drawn, with each transition at its end."""
        self.run("""(async () => {
          for (let frame = 0; frame < 3; frame++) {
            await new Promise(requestAnimationFrame)
            for (const it of document.getAnimations()) it.finish()
          }
        })()""")

    def resize(self, width, height, scale=1):
        self.call("Emulation.setDeviceMetricsOverride", width=width, height=height, deviceScaleFactor=scale,
                  mobile=False)

    def open(self, plan=None):
        """Loads the page with this saved plan, or else with the opening one."""
        self.load()
        self.run("localStorage.clear()")
        if plan:
            self.run(f"localStorage.setItem('plan', {json.dumps(json.dumps(plan))})")
        self.load()

    def load(self):
        self.has_loaded = False
        self.call("Page.navigate", url=self.address)
        if not self.has_loaded:
            self.wait_for(lambda _: self.has_loaded)
        self.settle()

    def texts(self, selector):
        return self.run(f"[...document.querySelectorAll({json.dumps(selector)})].map(it => it.textContent)")

    def click(self, selector="button", label=None):
        """Clicks the first match, or the first that has this label."""
        self.run(f"""(label => [...document.querySelectorAll({json.dumps(selector)})]
          .find(it => !label || it.ariaLabel == label || it.textContent == label)
          .dispatchEvent(new MouseEvent("click", {{ bubbles: true, detail: 1 }})))({json.dumps(label)})""")
        self.settle()


class QuietFiles(http.server.SimpleHTTPRequestHandler):
    def log_message(self, *_):
        pass


@contextlib.contextmanager
def open_tab():
    program = os.environ.get("CHROME_PATH") or os.environ.get("CHROME") or shutil.which("chromium")
    if not program:
        sys.exit("This needs Chromium, on PATH or in CHROME_PATH.")

    files = functools.partial(QuietFiles, directory=os.environ["SITE"])
    with http.server.ThreadingHTTPServer(("127.0.0.1", 0), files) as server, \
            tempfile.TemporaryDirectory(ignore_cleanup_errors=True) as profile:
        threading.Thread(target=server.serve_forever, daemon=True).start()

        # Chromium reads commands from file 3 and answers on 4, and ends when they're closed.
        browser = subprocess.Popen(
            ["sh", "-c", 'exec "$@" 3<&0 4>&1 >/dev/null 2>&1', "sh", program, "--headless", "--no-sandbox",
             "--remote-debugging-pipe", f"--user-data-dir={profile}"],
            stdin=subprocess.PIPE, stdout=subprocess.PIPE)
        with browser:
            yield Tab(browser, f"http://127.0.0.1:{server.server_port}/")
        server.shutdown()
