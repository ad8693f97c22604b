#!/usr/bin/env python3
"""Five million words count within ten seconds, on the built page in Chromium.

A page test can't show this, since its clock is simulated. This goes by the time that the page's
thread spends running, so that other work on the machine doesn't count against it.
"""
import functools, http.server, json, os, shutil, subprocess, tempfile, threading

LIMIT_SECONDS = 10

# Each case is JavaScript that gives the files' texts, and the words that should be counted.
CASES = {
    "one file": ("[speech(5e6)]", "5,000,000"),
    "500 files": ("Array.from({length: 500}, () => speech(1e4))", "5,000,000"),
    "one passage twice": ("[(speech(2.5e6) + ' ').repeat(2)]", "2,500,000"),
    "one word over and over": ("['já '.repeat(5e6)]", "50"),
    "repeats of 49 words": ("[Array.from({length: 1e5}, (_, i) => 'já '.repeat(49) + i).join(' ')]", "5,000,000"),
    "brackets that never close": ("['[já '.repeat(5e6)]", "50"),
    "a colon after every word": ("['já: '.repeat(5e6)]", "50"),
    "nothing but time stamps": ("[Array.from({length: 125e4}, stamp).join('\\n') + ' já']", "1"),
    "500 transcripts": ("Array.from({length: 500}, () => transcript(500))", "3,500,000"),
}

# These are pressed in turn after the last case, and each counts all the files again.
PRESSES = {
    "unticking the box": (".counter [type=checkbox]", "5,000,000"),
    "removing a file": ("[aria-label='Remove 0.txt']", "4,990,000"),
}

HELPERS = """
let seed = 1
const random = () => (seed = seed * 48271 % 2147483647) / 2147483647

// Words from 600,000 forms, by Zipf's law.
const word = () => "orð" + Math.floor(600000 ** random()).toString(36)
const speech = length => Array.from({length}, word).join(" ")

// A stamp is four words, so a line has fourteen that are spoken and six of markup.
const digits = (limit, width) => String(Math.floor(limit * random())).padStart(width, "0")
const stamp = () => `${digits(2, 2)}:${digits(60, 2)}:${digits(60, 2)},${digits(1000, 3)}`
const line = () => `${stamp()} Jón: ${speech(7)} [hlær] ${speech(7)}`
const transcript = length => Array.from({length}, line).join("\\n")

const button = label => [...document.querySelectorAll("button")].find(b => b.textContent == label)
const pause = () => new Promise(resume => setTimeout(resume, 20))

async function openCounter(texts) {
  window.dropped = new DataTransfer()
  texts.forEach((text, i) => dropped.items.add(new File([text], `${i}.txt`)))
  while (!button("Count a text")) await pause()
  button("Count a text").click()
  while (!document.querySelector(".counter")) await pause()
}

async function count() {
  const drop = new DragEvent("drop", {dataTransfer: dropped, bubbles: true, cancelable: true})
  document.querySelector(".counter").dispatchEvent(drop)
  return await tallyWhenDone()
}

async function press(selector) {
  document.querySelector(selector).click()
  return await tallyWhenDone()
}

async function tallyWhenDone() {
  do await pause(); while (button("Use these counts").disabled)
  return document.querySelector("#tally").textContent
}
"""


class QuietHandler(http.server.SimpleHTTPRequestHandler):
    def log_message(self, *_):
        pass


class Browser:
    """Speaks the DevTools protocol, which Chromium reads from file 3 and writes to file 4."""

    def __init__(self, profile):
        program = os.environ.get("CHROME_PATH") or shutil.which("chromium") or "google-chrome"
        flags = ["--headless", "--no-sandbox", "--remote-debugging-pipe", f"--user-data-dir={profile}"]
        self.process = subprocess.Popen(
            ["sh", "-c", 'exec "$@" 3<&0 4>&1 >/dev/null 2>&1', "sh", program, *flags],
            stdin=subprocess.PIPE,
            stdout=subprocess.PIPE,
        )
        self.watchdog = threading.Timer(300, self.process.kill)
        self.watchdog.start()
        self.session = {}

    def receive(self):
        message = b""
        while (byte := self.process.stdout.read(1)) != b"\0":
            assert byte, "Chromium stopped"
            message += byte
        return json.loads(message)

    def call(self, method, **params):
        request = {"id": 1, "method": method, "params": params, **self.session}
        self.process.stdin.write(json.dumps(request).encode() + b"\0")
        self.process.stdin.flush()
        while "id" not in (reply := self.receive()):
            pass
        assert "result" in reply and "exceptionDetails" not in reply["result"], reply
        return reply["result"]

    def open_tab(self, url):
        self.session = {}
        target = self.call("Target.createTarget", url="about:blank")
        self.session = self.call("Target.attachToTarget", flatten=True, **target)
        self.call("Page.enable")
        self.call("Page.navigate", url=url)
        while self.receive().get("method") != "Page.loadEventFired":
            pass
        self.call("Performance.enable", timeDomain="threadTicks")

    def run(self, code):
        return self.call("Runtime.evaluate", expression=code, awaitPromise=True)["result"].get("value")

    def busy_seconds(self):
        metrics = self.call("Performance.getMetrics")["metrics"]
        return next(metric["value"] for metric in metrics if metric["name"] == "ThreadTime")

    def close(self):
        self.process.stdin.close()
        self.process.wait()
        self.watchdog.cancel()


def check(browser, name, code, words):
    start = browser.busy_seconds()
    tally = browser.run(code)
    seconds = browser.busy_seconds() - start
    print(f"{name}: {tally} in {seconds:.1f} s", flush=True)
    assert tally.startswith(f"{words} word") and seconds <= LIMIT_SECONDS


def main():
    handler = functools.partial(QuietHandler, directory=os.environ["SITE"])
    server = http.server.ThreadingHTTPServer(("127.0.0.1", 0), handler)
    threading.Thread(target=server.serve_forever, daemon=True).start()
    with tempfile.TemporaryDirectory(ignore_cleanup_errors=True) as profile:
        browser = Browser(profile)
        try:
            for name, (texts, words) in CASES.items():
                browser.open_tab(f"http://127.0.0.1:{server.server_port}/")
                browser.run(f"{HELPERS}; openCounter({texts})")
                check(browser, name, "count()", words)
                if name == "500 transcripts":
                    for press, (selector, words_after) in PRESSES.items():
                        check(browser, press, f"press({json.dumps(selector)})", words_after)
                browser.call("Page.close")
        finally:
            browser.close()


if __name__ == "__main__":
    main()
