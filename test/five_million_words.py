#!/usr/bin/env python3
"""Five million words count within ten seconds, on the built page in Chromium.

A page test can't show this, since its clock is simulated. This goes by the time that the page's
thread spends running, so that other work on the machine doesn't count against it.
The odder texts are in slow/five_million_odd_words.py, which keeps this under a minute.
"""
import json
from typing import NamedTuple

from chromium import open_browser

LIMIT_SECONDS = 10


class Press(NamedTuple):
    """A control that counts all the files again, and the words and the warning that it leaves."""

    name: str
    selector: str
    words: str
    warning: str


class Case(NamedTuple):
    """JavaScript that gives the files' texts, the words that should be counted, any warning in the
    totals, and what to press in turn afterward."""

    name: str
    texts: str
    words: str
    warning: str = ""
    presses: tuple[Press, ...] = ()


CASES = [
    Case("one file", "[speech(5e6)]", "5,000,000"),
    Case("500 files", "Array.from({length: 500}, () => speech(1e4))", "5,000,000"),
    Case("500 files of subtitles", "Array.from({length: 500}, () => subtitles(590))", "2,360,000"),
    Case(
        "500 transcripts",
        "Array.from({length: 500}, () => transcript(500))",
        "3,500,000",
        # With the box unticked, every line begins with an hour, so every file has a warning.
        presses=(
            Press("unticking the box", ".counter [type=checkbox]", "5,000,000", "500 texts have a warning. The first is 0.txt"),
            Press("removing a file", "[aria-label='Remove 0.txt']", "4,990,000", "499 texts have a warning. The first is 1.txt"),
        ),
    ),
]

HELPERS = """
let seed = 1
const random = () => (seed = seed * 48271 % 2147483647) / 2147483647

// Words from 600,000 forms, by Zipf's law.
const word = () => "orð" + Math.floor(600000 ** random()).toString(36)
const speech = length => Array.from({length}, word).join(" ")

// A stamp is four words, so a line has fourteen that are spoken and six of markup.
const digits = (limit, width) => String(Math.floor(limit * random())).padStart(width, "0")
const stamp = () => `${digits(2, 2)}:${digits(60, 2)}:${digits(60, 2)},${digits(1000, 3)}`
const line = () => `${stamp()} Jón: ${speech(7)} [hlær] ${speech(7)}`
const transcript = length => Array.from({length}, line).join("\\n")

// A cue has eight words that are spoken and nine of markup.
const cue = (_, i) => `${i + 1}\\r\\n${stamp()} --> ${stamp()}\\r\\n${speech(8)}\\r\\n`
const subtitles = length => Array.from({length}, cue).join("\\r\\n")

function makeFiles(texts) {
  window.dropped = new DataTransfer()
  texts.forEach((text, i) => dropped.items.add(new File([text], `${i}.txt`)))
}

async function count() {
  const drop = new DragEvent("drop", {dataTransfer: dropped, bubbles: true, cancelable: true})
  document.querySelector(".counter").dispatchEvent(drop)
  return await tallyWhenDone()
}

async function press(selector) {
  document.querySelector(selector).click()
  return await tallyWhenDone()
}
"""


def check(browser, name, code, words, warning):
    start = browser.busy_seconds()
    tally = browser.run(code)
    seconds = browser.busy_seconds() - start
    print(f"{name}: {tally} in {seconds:.1f} s", flush=True)
    assert tally.startswith(f"{words} word") and seconds <= LIMIT_SECONDS
    warned = browser.run("document.querySelector('#totals .warned')?.textContent ?? ''")
    assert warned == warning, warned


def check_cases(cases):
    with open_browser() as browser:
        for case in cases:
            browser.open_counter()
            browser.run(f"{HELPERS}; makeFiles({case.texts})")
            check(browser, case.name, "count()", case.words, case.warning)
            for press in case.presses:
                check(browser, press.name, f"press({json.dumps(press.selector)})", press.words, press.warning)
            browser.call("Page.close")


if __name__ == "__main__":
    check_cases(CASES)
