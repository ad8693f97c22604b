"""Opens the built page's counter in Chromium, for the scripts beside this file."""
import contextlib, functools, http.server, json, os, shutil, subprocess, tempfile, threading

PAGE_HELPERS = """
const button = label => [...document.querySelectorAll("button")].find(b => b.textContent == label)
const pause = () => new Promise(resume => setTimeout(resume, 20))

async function openCounter() {
  while (!button("Count a text")) await pause()
  button("Count a text").click()
  while (!document.querySelector(".counter")) await pause()
}

async function tallyWhenDone() {
  do await pause(); while (button("Use these counts").disabled)
  return document.querySelector("#tally").textContent
}
"""


class QuietHandler(http.server.SimpleHTTPRequestHandler):
    def log_message(self, *_):
        pass


class Browser:
    """Speaks the DevTools protocol, which Chromium reads from file 3 and writes to file 4."""

    def __init__(self, profile, url):
        program = os.environ.get("CHROME_PATH") or shutil.which("chromium") or "google-chrome"
        flags = ["--headless", "--no-sandbox", "--remote-debugging-pipe", f"--user-data-dir={profile}"]
        self.process = subprocess.Popen(
            ["sh", "-c", 'exec "$@" 3<&0 4>&1 >/dev/null 2>&1', "sh", program, *flags],
            stdin=subprocess.PIPE,
            stdout=subprocess.PIPE,
        )
        self.watchdog = threading.Timer(300, self.process.kill)
        self.watchdog.start()
        self.session = {}
        self.url = url

    def receive(self):
        message = b""
        while (byte := self.process.stdout.read(1)) != b"\0":
            assert byte, "Chromium stopped"
            message += byte
        return json.loads(message)

    def call(self, method, **params):
        request = {"id": 1, "method": method, "params": params, **self.session}
        self.process.stdin.write(json.dumps(request).encode() + b"\0")
        self.process.stdin.flush()
        while "id" not in (reply := self.receive()):
            pass
        assert "result" in reply and "exceptionDetails" not in reply["result"], reply
        return reply["result"]

    def open_counter(self):
        self.session = {}
        target = self.call("Target.createTarget", url="about:blank")
        self.session = self.call("Target.attachToTarget", flatten=True, **target)
        self.call("Page.enable")
        self.call("Page.navigate", url=self.url)
        while self.receive().get("method") != "Page.loadEventFired":
            pass
        self.call("Performance.enable", timeDomain="threadTicks")
        self.run(f"{PAGE_HELPERS}; openCounter()")

    def run(self, code):
        return self.call("Runtime.evaluate", expression=code, awaitPromise=True)["result"].get("value")

    def busy_seconds(self):
        metrics = self.call("Performance.getMetrics")["metrics"]
        return next(metric["value"] for metric in metrics if metric["name"] == "ThreadTime")

    def close(self):
        self.process.stdin.close()
        self.process.wait()
        self.watchdog.cancel()


@contextlib.contextmanager
def open_browser():
    handler = functools.partial(QuietHandler, directory=os.environ["SITE"])
    server = http.server.ThreadingHTTPServer(("127.0.0.1", 0), handler)
    threading.Thread(target=server.serve_forever, daemon=True).start()
    with tempfile.TemporaryDirectory(ignore_cleanup_errors=True) as profile:
        browser = Browser(profile, f"http://127.0.0.1:{server.server_port}/")
        try:
            yield browser
        finally:
            browser.close()
