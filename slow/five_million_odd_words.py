#!/usr/bin/env python3
"""Five million words count within ten seconds, even in the texts that are hardest on each rule.

Run `stet build`, and then this with SITE=site/tmp/site.
"""
import pathlib, sys

sys.path.insert(0, str(pathlib.Path(__file__).parent.parent / "test"))
from five_million_words import Case, check_cases

CASES = [
    Case("one passage twice", "[(speech(2.5e6) + ' ').repeat(2)]", "2,500,000"),
    Case("one word over and over", "['já '.repeat(5e6)]", "50"),
    Case("repeats of 49 words", "[Array.from({length: 1e5}, (_, i) => 'já '.repeat(49) + i).join(' ')]", "5,000,000"),
    Case("brackets that never close", "['[já '.repeat(5e6)]", "50"),
    Case("a colon after every word", "['já: '.repeat(5e6)]", "50"),
    Case("nothing but time stamps", "[Array.from({length: 125e4}, stamp).join('\\n') + ' já']", "1"),
    Case("a line for each word", "[speech(5e6).replaceAll(' ', '\\r\\n')]", "5,000,000"),
    Case(
        "a label on each line",
        "Array.from({length: 500}, () => Array.from({length: 1000}, () => 'Speaker 1: ' + speech(8)).join('\\n'))",
        "5,000,000",
        "500 texts have a warning. The first is 0.txt",
    ),
    Case(
        "250 interviews and their drafts",
        "Array.from({length: 250}, () => speech(1e4)).flatMap(text => [text, text.split(' ').map((said, i) => i % 10 ? said : word()).join(' ')])",
        "5,000,000",
        "250 texts have a warning. The first is 1.txt",
    ),
]

if __name__ == "__main__":
    check_cases(CASES)
