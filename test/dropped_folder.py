#!/usr/bin/env python3
"""A dropped folder's report says that it couldn't be read, on the built page in Chromium.

A page test can't show this, since it can only drop files that can be read.
"""
import json, pathlib, tempfile

from chromium import open_browser

UNREADABLE = "left out, since it couldn't be read. If it's a folder, drop the files inside it instead."


def drop(browser, paths):
    """Drags these from the disk to the counter, and gives its reports and then its totals."""
    browser.open_counter()
    box = browser.run("JSON.stringify(document.querySelector('#counter-title').getBoundingClientRect())")
    box = json.loads(box)
    data = {"items": [], "files": [str(path) for path in paths], "dragOperationsMask": 1}
    for step in ["dragEnter", "dragOver", "drop"]:
        browser.call("Input.dispatchDragEvent", type=step, x=box["x"] + 10, y=box["y"] + 10, data=data)
    browser.run("tallyWhenDone()")
    shown = "[...document.querySelectorAll('.counter li span, #totals, #tally')]"
    return browser.run(f"{shown}.map(it => it.textContent).join('\\n')").split("\n")


def check_folder(browser, top):
    (top / "viðtöl").mkdir()
    (top / "viðtöl" / "1.txt").write_text("hestur", encoding="utf-8")
    (top / "a.txt").write_text("já nei takk", encoding="utf-8")
    (top / "windows.txt").write_text("já", encoding="cp1252")
    shown = drop(browser, [top / "viðtöl", top / "a.txt", top / "windows.txt"])
    assert shown == [
        f"viðtöl: {UNREADABLE}",
        "a.txt: counted",
        "windows.txt: left out, since it isn't UTF-8 text",
        "1 recording, 0 words skipped, 0 words left out as copies or repeats",
        "3 words, 3 forms",
    ], shown


def true_report(path):
    try:
        path.read_bytes().decode("utf-8")
    except OSError:
        return UNREADABLE
    except UnicodeDecodeError:
        return "left out, since it isn't UTF-8 text"
    return "counted"


def check_every_kind(browser, top):
    """Whatever is dropped, its report gives the reason that Python finds."""
    for folder in ["empty", "named.txt", "outer/inner"]:
        (top / folder).mkdir(parents=True)
    (top / "broken link").symlink_to(top / "nothing")
    (top / "folder link").symlink_to(top / "outer")
    (top / "empty.txt").touch()
    for encoding in ["utf-8", "utf-8-sig", "utf-16", "latin-1", "mac-iceland"]:
        (top / encoding).write_text(f"já {encoding}", encoding=encoding)
    paths = sorted(top.iterdir()) + [top / "missing.txt"]
    reports = drop(browser, paths)[:-2]
    assert reports == [f"{path.name}: {true_report(path)}" for path in paths], reports


def main():
    with open_browser() as browser:
        for check in [check_every_kind, check_folder]:
            with tempfile.TemporaryDirectory() as top:
                check(browser, pathlib.Path(top))


if __name__ == "__main__":
    main()
