"""Opens the built page in headless Chromium, for the scripts in this folder."""
import contextlib
import functools
import http.server
import json
import os
import subprocess
import tempfile
import threading


class QuietFiles(http.server.SimpleHTTPRequestHandler):
    def log_message(self, *_):
        pass


class Tab:
    """Talks to Chromium by its DevTools protocol, in which each message ends with a zero byte."""

    def __init__(self, browser):
        self.browser, self.unread, self.last_id, self.session = browser, b"", 0, {}
        target = self.send("Target.createTarget", url="about:blank")
        self.session = self.send("Target.attachToTarget", flatten=True, **target)

    def send(self, method, **params):
        self.last_id += 1
        request = {"id": self.last_id, "method": method, "params": params, **self.session}
        self.browser.stdin.write(json.dumps(request).encode() + b"\0")
        self.browser.stdin.flush()
        reply = self.wait_for(lambda message: message.get("id") == self.last_id)
        assert "error" not in reply, reply
        return reply["result"]

    def wait_for(self, is_wanted):
        while True:
            while b"\0" not in self.unread:
                more = self.browser.stdout.read1()
                assert more, "Chromium has quit"
                self.unread += more
            text, self.unread = self.unread.split(b"\0", 1)
            if is_wanted(message := json.loads(text)):
                return message

    def ask(self, code):
        """The value of some JavaScript, once the page has had a frame to catch up."""
        later = f"new Promise(requestAnimationFrame).then(async () => ({code}))"
        answer = self.send("Runtime.evaluate", expression=later, awaitPromise=True, returnByValue=True)
        assert "exceptionDetails" not in answer, answer
        return answer["result"].get("value")

    def mouse(self, kind, at, **details):
        self.send("Input.dispatchMouseEvent", type=kind, x=at[0], y=at[1], **details)

    def click(self, at, button="left"):
        for kind in ["mousePressed", "mouseReleased"]:
            self.mouse(kind, at, button=button, clickCount=1)


@contextlib.contextmanager
def first_visit(site):
    """A tab of 1440 by 900 pixels, with nothing saved, and with the air still."""
    server = http.server.ThreadingHTTPServer(("127.0.0.1", 0), functools.partial(QuietFiles, directory=site))
    threading.Thread(target=server.serve_forever, daemon=True).start()
    with tempfile.TemporaryDirectory(ignore_cleanup_errors=True) as profile:
        flags = ["--headless", "--remote-debugging-pipe", f"--user-data-dir={profile}"]
        if os.geteuid() == 0:
            flags.append("--no-sandbox")  # Chromium has none for root.

        # The protocol is read from file 3, and written to file 4.
        command = ["sh", "-c", 'exec "$@" 3<&0 4>&1 >/dev/null 2>&1', "sh"]
        program = os.environ.get("CHROME_PATH", "chromium")
        browser = subprocess.Popen([*command, program, *flags], stdin=subprocess.PIPE, stdout=subprocess.PIPE)
        try:
            tab = Tab(browser)
            tab.send("Emulation.setDeviceMetricsOverride", width=1440, height=900, deviceScaleFactor=1, mobile=False)
            tab.send("Emulation.setEmulatedMedia", features=[{"name": "prefers-reduced-motion", "value": "reduce"}])
            tab.send("Page.navigate", url=f"http://127.0.0.1:{server.server_port}/")
            while not tab.ask("document.querySelector('.thumbnail') != null"):
                pass
            yield tab
        finally:
            browser.terminate()
            browser.wait()
            server.shutdown()
