"""Drives a headless Chromium by its DevTools protocol, with the built site served on the loopback."""
import contextlib
import fcntl
import functools
import http.server
import json
import os
import select
import shutil
import subprocess
import tempfile
import threading
import time

PATIENCE = 60  # In seconds. It only bounds a hang, so it allows for a busy machine.


def find():
    names = [os.environ.get("CHROME"), os.environ.get("CHROME_PATH")]
    names += ["chromium", "chromium-browser", "google-chrome"]
    return next(filter(None, (shutil.which(name) for name in names if name)), None)


class QuietHandler(http.server.SimpleHTTPRequestHandler):
    def log_message(self, *_):
        pass


@contextlib.contextmanager
def open_tab(site, width, height, is_phone, first_script):
    """Opens the site in a browser of its own, and runs `first_script` before the page's."""
    handler = functools.partial(QuietHandler, directory=site)
    server = http.server.ThreadingHTTPServer(("127.0.0.1", 0), handler)
    threading.Thread(target=server.serve_forever, daemon=True).start()
    with tempfile.TemporaryDirectory(ignore_cleanup_errors=True) as profile:
        tab = Tab(profile, is_phone)
        try:
            tab.attach()
            tab.resize(width, height)
            tab.call("Emulation.setTouchEmulationEnabled", enabled=is_phone)
            tab.call("Page.enable")
            tab.call("Page.addScriptToEvaluateOnNewDocument", source=first_script)
            tab.call("Page.navigate", url=f"http://127.0.0.1:{server.server_port}/")
            yield tab
        finally:
            tab.browser.terminate()
            tab.browser.wait()
            server.shutdown()


class Tab:
    def __init__(self, profile, is_phone):
        self.is_phone, self.session, self.calls, self.unread = is_phone, None, 0, b""

        # Chromium reads its commands from descriptor 3, and writes its replies to 4.
        commands, self.commands = os.pipe()
        self.replies, replies = os.pipe()
        ends = [fcntl.fcntl(end, fcntl.F_DUPFD, 5) for end in (commands, replies)]

        # Chromium's sandbox won't start for root, as in most containers. It only opens our own page.
        # Without the GPU it draws in software, so pictures that are compared exactly don't depend on a
        # machine's driver. It still has a graphics process to restart, and mustn't give up on that one
        # after a few crashes.
        self.browser = subprocess.Popen(
            [find(), "--headless", "--no-sandbox", "--disable-gpu", "--remote-debugging-pipe",
             "--disable-gpu-process-crash-limit", f"--user-data-dir={profile}"],
            preexec_fn=lambda: (os.dup2(ends[0], 3), os.dup2(ends[1], 4)),
            close_fds=False,
            stderr=subprocess.DEVNULL,
        )
        for end in [commands, replies, *ends]:
            os.close(end)

    def attach(self):
        target = self.call("Target.createTarget", url="about:blank")["targetId"]
        self.session = self.call("Target.attachToTarget", targetId=target, flatten=True)["sessionId"]

    def call(self, method, **params):
        self.calls += 1
        command = {"id": self.calls, "method": method, "params": params}
        if not method.startswith(("Browser.", "Target.")):
            command["sessionId"] = self.session
        os.write(self.commands, json.dumps(command).encode() + b"\0")
        while (reply := self.read()).get("id") != self.calls:
            pass
        assert "error" not in reply, reply
        return reply["result"]

    def read(self):
        while b"\0" not in self.unread:
            assert select.select([self.replies], [], [], PATIENCE)[0], "Chromium didn't answer."
            more = os.read(self.replies, 1 << 20)
            assert more, "Chromium has gone."
            self.unread += more
        message, self.unread = self.unread.split(b"\0", 1)
        return json.loads(message)

    def resize(self, width, height):
        self.call(
            "Emulation.setDeviceMetricsOverride",
            width=width, height=height, deviceScaleFactor=2 if self.is_phone else 1, mobile=self.is_phone,
        )

    def run(self, script):
        reply = self.call("Runtime.evaluate", expression=script, returnByValue=True, awaitPromise=True)
        assert "exceptionDetails" not in reply, reply
        return reply["result"].get("value")

    def wait_for(self, condition):
        deadline = time.monotonic() + PATIENCE
        while not self.run(f"Boolean({condition})"):
            assert time.monotonic() < deadline, f"This never came true: {condition}"
            time.sleep(0.05)

    def texts(self, selector):
        return self.run(f"[...document.querySelectorAll('{selector}')].map(it => it.textContent)")

    def click(self, label):
        buttons = "[...document.querySelectorAll('button')]"
        button = f"{buttons}.find(it => (it.ariaLabel ?? it.textContent) == '{label}')"
        self.wait_for(button)
        self.run(f"{button}.click()")

    def press_at(self, x, y):
        """Clicks or taps this place in the window."""
        if self.is_phone:
            self.call("Input.dispatchTouchEvent", type="touchStart", touchPoints=[{"x": x, "y": y}])
            self.call("Input.dispatchTouchEvent", type="touchEnd", touchPoints=[])
        else:
            for kind in ["mousePressed", "mouseReleased"]:
                self.call("Input.dispatchMouseEvent", type=kind, x=x, y=y, button="left", clickCount=1)
