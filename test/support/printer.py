"""Prints the built site's kitchen sheet to a PDF in Chromium, and reads back each page's text."""
import base64, contextlib, functools, http.server, json, os, re
import subprocess, tempfile, threading, time, zlib


class Handler(http.server.SimpleHTTPRequestHandler):
    def log_message(self, *args):
        pass


class Printer:
    """Talks to one tab, by Chromium's DevTools protocol."""

    def __init__(self, browser, url):
        self.browser, self.url, self.sent, self.session = browser, url, 0, {}
        target = self.call("Target.createTarget", url="about:blank")
        self.session = self.call("Target.attachToTarget", flatten=True, **target)

    def call(self, method, **params):
        self.sent += 1
        request = {"id": self.sent, "method": method, "params": params, **self.session}
        self.browser.stdin.write(json.dumps(request).encode() + b"\0")
        self.browser.stdin.flush()
        while True:
            message = bytearray()
            while (byte := self.browser.stdout.read(1)) != b"\0":
                assert byte, "Chromium has exited"
                message += byte
            reply = json.loads(message)
            if reply.get("id") == self.sent:
                assert "error" not in reply, reply
                return reply["result"]

    def evaluate(self, code):
        return self.call("Runtime.evaluate", expression=code, returnByValue=True)["result"].get("value")

    def visit(self, path, until):
        self.call("Page.navigate", url=self.url + path)
        while not self.evaluate(until):
            time.sleep(0.1)

    def store(self, saved):
        self.visit("/licenses.txt", until="location.pathname == '/licenses.txt'")
        self.evaluate(f"localStorage['odd-day'] = {json.dumps(json.dumps(saved))}")

    def print_sheet(self, saved, inches):
        self.store(saved)
        self.visit("/?step=sheet", until="document.querySelector('.roll td') != null")
        pdf = self.call("Page.printToPDF", paperWidth=inches[0], paperHeight=inches[1])
        return pages_of(base64.b64decode(pdf["data"]))


@contextlib.contextmanager
def open_printer(chromium, site):
    server = http.server.ThreadingHTTPServer(("127.0.0.1", 0), functools.partial(Handler, directory=site))
    threading.Thread(target=server.serve_forever, daemon=True).start()
    with tempfile.TemporaryDirectory(ignore_cleanup_errors=True) as profile:
        # Chromium reads requests from descriptor 3, and writes replies to 4.
        command = ["sh", "-c", 'exec "$@" 3<&0 4>&1 </dev/null >/dev/null 2>&1', "sh", chromium]
        command += ["--headless", "--no-sandbox", "--remote-debugging-pipe", f"--user-data-dir={profile}"]
        browser = subprocess.Popen(
            command, stdin=subprocess.PIPE, stdout=subprocess.PIPE, env={**os.environ, "HOME": profile}
        )
        try:
            yield Printer(browser, f"http://127.0.0.1:{server.server_port}")
        finally:
            browser.terminate()
            browser.wait()


def pages_of(pdf):
    """The text of each page, in lower case and without spaces. It reads only what Chromium writes."""
    objects = dict(re.findall(rb"\n(\d+) 0 obj\n(.*?)\nendobj", pdf, re.S))

    def stream(owner, key):
        body = objects[re.search(key + rb" (\d+) 0 R", owner)[1]]
        return zlib.decompress(body.split(b"stream\n", 1)[1]).decode("latin-1")

    def letters_of(font):
        table, letters = stream(font, b"/ToUnicode").split("endcodespacerange")[1], {}
        for first, last, text in re.findall(r"^<(\w+)> (?:<(\w+)> )?<(\w+)>$", table, re.M):
            for i in range(int(last or first, 16) - int(first, 16) + 1):
                code = f"{int(first, 16) + i:0{len(first)}X}"
                letters[code] = (int(text, 16) + i).to_bytes(len(text) // 2, "big").decode("utf-16-be")
        return letters

    def text_of(page):
        fonts = {name.decode(): letters_of(objects[n]) for name, n in re.findall(rb"/(F\d+) (\d+) 0 R", page)}
        text = ""
        for name, codes in re.findall(r"/(F\d+) [\d.]+ Tf|<([0-9A-F]+)> Tj", stream(page, b"/Contents")):
            if name:
                letters = fonts[name]
            width = len(next(iter(letters)))
            text += "".join(letters.get(codes[i : i + width], "?") for i in range(0, len(codes), width))
        return squeezed(text)

    return [text_of(body) for body in objects.values() if re.match(rb"<</Type /Page\b", body)]


def squeezed(text):
    return "".join(text.lower().split())
