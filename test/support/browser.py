"""Opens the built site in Chromium, for the scripts in test/."""
import contextlib, functools, http.server, json, os, pathlib, shutil, signal
import subprocess, sys, tempfile, threading, time

# The saved answers of a trip that has reached sacks, and has no bus time yet.
SACKS = {"reason": "trip", "back": 840, "late_lunch": "sacks"}


class Handler(http.server.SimpleHTTPRequestHandler):
    def log_message(self, *args):
        pass


class Tab:
    """Talks to one tab, by Chromium's DevTools protocol."""

    def __init__(self, browser, url):
        self.browser, self.url, self.sent, self.session = browser, url, 0, {}
        target = self.call("Target.createTarget", url="about:blank")
        self.session = self.call("Target.attachToTarget", flatten=True, **target)

    def call(self, method, **params):
        self.sent += 1
        request = {"id": self.sent, "method": method, "params": params, **self.session}
        self.browser.stdin.write(json.dumps(request).encode() + b"\0")
        self.browser.stdin.flush()
        while True:
            message = bytearray()
            while (byte := self.browser.stdout.read(1)) != b"\0":
                assert byte, "Chromium has exited"
                message += byte
            reply = json.loads(message)
            if reply.get("id") == self.sent:
                assert "error" not in reply, reply
                return reply["result"]

    def evaluate(self, code):
        return self.call("Runtime.evaluate", expression=code, returnByValue=True)["result"].get("value")

    def visit(self, path, until):
        self.call("Page.navigate", url=self.url + path)
        while not self.evaluate(until):
            time.sleep(0.1)

    def save_day(self, forms, head_counts):
        """Saves a plan for March 2, 2027, which the next visit loads."""
        saved = {"date": "2027-03-02", "menu": "ziti", "day": {"forms": forms, "head_counts": head_counts}}
        self.visit("/licenses.txt", until="location.pathname == '/licenses.txt'")
        self.evaluate(f"localStorage['odd-day'] = {json.dumps(json.dumps(saved))}")


@contextlib.contextmanager
def open_tab():
    """Serves the site to a new tab. It skips the script if there's no Chromium, and ends it if that hangs."""
    chromium = shutil.which("chromium")
    if not chromium:
        pathlib.Path(os.environ["SKIP_FILE"]).write_text("chromium isn't on the PATH")
        sys.exit()

    signal.signal(signal.SIGALRM, lambda *_: sys.exit("Chromium took over five minutes"))
    signal.alarm(300)
    site = os.environ["SITE"]
    server = http.server.ThreadingHTTPServer(("127.0.0.1", 0), functools.partial(Handler, directory=site))
    threading.Thread(target=server.serve_forever, daemon=True).start()
    with tempfile.TemporaryDirectory(ignore_cleanup_errors=True) as profile:
        # Chromium reads requests from descriptor 3, and writes replies to 4.
        command = ["sh", "-c", 'exec "$@" 3<&0 4>&1 </dev/null >/dev/null 2>&1', "sh", chromium]
        command += ["--headless", "--no-sandbox", "--remote-debugging-pipe", f"--user-data-dir={profile}"]
        browser = subprocess.Popen(
            command, stdin=subprocess.PIPE, stdout=subprocess.PIPE, env={**os.environ, "HOME": profile}
        )
        try:
            yield Tab(browser, f"http://127.0.0.1:{server.server_port}")
        finally:
            browser.terminate()
            browser.wait()
