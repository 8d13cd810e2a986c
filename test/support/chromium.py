"""Serves the built site on the loopback address, and opens it in Chromium's own windows."""
import functools, http.server, json, os, shutil, subprocess, tempfile, threading, time

# This keeps a page busy, and deaf to other windows, until `release`.
HOLD = "{ const hold = new XMLHttpRequest(); hold.open('GET', '/hold', false); hold.send() }"


def wait_until(condition, what, seconds=90):
    deadline = time.monotonic() + seconds
    while not condition():
        assert time.monotonic() < deadline, f"gave up waiting until {what}"
        time.sleep(0.05)


class Site(http.server.SimpleHTTPRequestHandler):
    """A request for /hold isn't answered until `released` is set."""
    held, released = threading.Event(), threading.Event()

    def do_GET(self):
        if self.path != "/hold":
            return super().do_GET()
        Site.held.set()
        Site.released.wait(90)
        self.send_response(204)
        self.end_headers()

    def log_message(self, *_):
        pass


class Chromium:
    def __enter__(self):
        handler = functools.partial(Site, directory=os.environ["SITE"])
        self.server = http.server.ThreadingHTTPServer(("127.0.0.1", 0), handler)
        threading.Thread(target=self.server.serve_forever, daemon=True).start()
        self.url = f"http://127.0.0.1:{self.server.server_port}/"
        self.profile = tempfile.mkdtemp()
        program = os.environ.get("CHROME") or os.environ.get("CHROME_PATH") or "chromium"
        self.process = subprocess.Popen(
            ["sh", "-c", 'exec "$@" 3<&0 4>&1 </dev/null >/dev/null 2>&1', "sh", program,
             "--headless", "--no-sandbox", "--disable-background-networking",
             "--remote-debugging-pipe", f"--user-data-dir={self.profile}"],
            stdin=subprocess.PIPE, stdout=subprocess.PIPE)
        self.sent, self.unread = 0, b""
        return self

    def __exit__(self, *_):
        Site.released.set()
        self.send("Browser.close")
        self.process.wait(30)
        self.server.shutdown()
        shutil.rmtree(self.profile, ignore_errors=True)

    def send(self, method, session=None, **params):
        self.sent += 1
        message = {"id": self.sent, "method": method, "params": params}
        if session:
            message["sessionId"] = session
        self.process.stdin.write(json.dumps(message).encode() + b"\0")
        self.process.stdin.flush()

    def call(self, method, session=None, **params):
        self.send(method, session, **params)
        while True:
            while b"\0" not in self.unread:
                more = self.process.stdout.read1()
                assert more, "Chromium has gone"
                self.unread += more
            text, self.unread = self.unread.split(b"\0", 1)
            reply = json.loads(text)
            if reply.get("id") == self.sent:
                assert "error" not in reply, reply
                return reply["result"]


class Window:
    def __init__(self, chromium, path=""):
        self.chromium = chromium
        self.target = chromium.call("Target.createTarget", url="about:blank", newWindow=True)
        self.session = chromium.call("Target.attachToTarget", flatten=True, **self.target)["sessionId"]
        url = chromium.url + path
        self.call("Page.navigate", url=url)
        wait_until(lambda: self.run("document.readyState == 'complete' && location.href") == url,
                   "the page has loaded")

    def call(self, method, **params):
        return self.chromium.call(method, self.session, **params)

    def run(self, script):
        reply = self.call("Runtime.evaluate", expression=script, returnByValue=True, awaitPromise=True)
        assert "exceptionDetails" not in reply, reply
        return reply["result"].get("value")

    def hold_up(self, script):
        """Starts a script, and returns once the page has come to a HOLD."""
        Site.held.clear()
        Site.released.clear()
        self.chromium.send("Runtime.evaluate", self.session, expression=script)
        assert Site.held.wait(90)

    def release(self):
        Site.released.set()

    def close(self):
        self.chromium.call("Target.closeTarget", **self.target)
