"""Drives the built page in Chromium, for what Stet's page tests leave out, such as scroll bars."""
import functools
import http.server
import json
import os
import shutil
import subprocess
import tempfile
import threading


class QuietHandler(http.server.SimpleHTTPRequestHandler):
    def log_message(self, *_):
        pass


class Browser:
    """Serves $SITE on the loopback address, and opens tabs on it that share their storage."""

    def __enter__(self):
        handler = functools.partial(QuietHandler, directory=os.environ["SITE"])
        self.server = http.server.ThreadingHTTPServer(("127.0.0.1", 0), handler)
        threading.Thread(target=self.server.serve_forever, daemon=True).start()
        self.address = f"http://127.0.0.1:{self.server.server_port}/"
        self.profile = tempfile.mkdtemp()
        self.last_id = 0

        # Chromium reads commands from descriptor 3, and answers on 4.
        program = os.environ.get("CHROME_PATH") or "chromium"
        self.process = subprocess.Popen(
            ["sh", "-c", 'exec "$@" 3<&0 4>&1 >/dev/null 2>&1', "sh", program, "--headless",
             "--no-sandbox", "--remote-debugging-pipe", "--force-prefers-reduced-motion",
             "--disable-background-networking", f"--user-data-dir={self.profile}"],
            stdin=subprocess.PIPE, stdout=subprocess.PIPE)
        self.unread = b""
        return self

    def __exit__(self, *_):
        self.process.terminate()
        self.process.wait()
        self.server.shutdown()
        shutil.rmtree(self.profile, ignore_errors=True)

    def call(self, method, session=None, **params):
        self.last_id += 1
        command = {"id": self.last_id, "method": method, "params": params}
        if session:
            command["sessionId"] = session
        self.process.stdin.write(json.dumps(command).encode() + b"\0")
        self.process.stdin.flush()
        while True:
            while b"\0" not in self.unread:
                piece = self.process.stdout.read1()
                assert piece, "Chromium has ended"
                self.unread += piece
            text, self.unread = self.unread.split(b"\0", 1)
            answer = json.loads(text)
            if answer.get("id") == self.last_id:
                assert "error" not in answer, (method, answer["error"])
                return answer["result"]


class Tab:
    def __init__(self, browser, width=1440, height=900):
        self.browser = browser
        self.target = browser.call("Target.createTarget", url="about:blank")["targetId"]
        attached = browser.call("Target.attachToTarget", targetId=self.target, flatten=True)
        self.session = attached["sessionId"]
        self.call("Emulation.setDeviceMetricsOverride",
                  width=width, height=height, deviceScaleFactor=1, mobile=False)
        self.visit()

    def call(self, method, **params):
        return self.browser.call(method, self.session, **params)

    def evaluate(self, script):
        answer = self.call("Runtime.evaluate",
                           expression=script, awaitPromise=True, returnByValue=True)
        assert "exceptionDetails" not in answer, (script, answer["exceptionDetails"])
        return answer["result"].get("value")

    def settle(self):
        self.evaluate("new Promise(done => requestAnimationFrame(() => setTimeout(done)))")

    def visit(self):
        self.call("Page.navigate", url=self.browser.address)
        while not self.texts(".map-title"):
            self.settle()

    def close(self):
        self.browser.call("Target.closeTarget", targetId=self.target)

    def texts(self, selector):
        return self.evaluate(f"""[...document.querySelectorAll({json.dumps(selector)})]
            .map(element => element.innerText.replace(/\\s+/g, " ").trim())""")

    def box(self, selector):
        """The left, top, width and height of the first match, in the window."""
        return self.evaluate(f"""{{
            const box = document.querySelector({json.dumps(selector)}).getBoundingClientRect();
            [box.x, box.y, box.width, box.height] }}""")

    def press(self, label):
        """Presses a button or a menu's item, if there is one, without scrolling to it."""
        self.evaluate(f"""[...document.querySelectorAll("button, [role=menuitem]")]
            .find(it => (it.ariaLabel ?? it.innerText).trim().startsWith({json.dumps(label)}))
            ?.click()""")
        self.settle()

    def open_example(self, title):
        self.press("Examples")
        self.press(title)
        assert self.texts(".map-title h2") == [title]

    def paste_heights(self, heights):
        """Opens a new polder, whose outlet is its lowest edge cell."""
        self.press("Paste heights")
        self.call("Input.insertText", text=heights)
        self.settle()
        self.press("Use these heights")
        self.press("Use the lowest edge cell")

    def point_at(self, x, y):
        self.pointer = {"x": x, "y": y}
        self.call("Input.dispatchMouseEvent", type="mouseMoved", **self.pointer)
        self.settle()

    def click(self):
        for kind in ["mousePressed", "mouseReleased"]:
            self.call("Input.dispatchMouseEvent",
                      type=kind, button="left", clickCount=1, **self.pointer)
        self.settle()
