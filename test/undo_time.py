#!/usr/bin/env python3
"""Deletes rules among freezes of drawn lengths, and sees how long each Undo could be pressed.

Give it a number to draw other freezes.
"""
import os
import random
import sys
from pathlib import Path

sys.dont_write_bytecode = True
from support.browser import find_chromium, open_site

# Chromium itself reports the times that it couldn't take a click, whatever it was doing.
WATCH = """
    window.freezes = [], window.offers = new Map()
    new PerformanceObserver(tasks => {
        for (const it of tasks.getEntries()) freezes.push([it.startTime, it.startTime + it.duration])
    }).observe({type: "longtask"})
    new MutationObserver(() => {
        for (const toast of document.querySelectorAll(".toast")) {
            if (!offers.has(toast)) offers.set(toast, [performance.now()])
        }
        for (const [toast, times] of offers) {
            if (!toast.isConnected && times.length == 1) times.push(performance.now())
        }
    }).observe(document.body, {childList: true, subtree: true})
"""


def freeze(tab, ms):
    tab.run(f"""new Promise(done => setTimeout(() => {{
        for (const end = performance.now() + {ms}; performance.now() < end;);
        done()
    }}))""")


def check(tab, rng):
    tab.run(WATCH)
    names = tab.texts(".rule h3")
    for name, longest in zip(names, rng.sample([300, 2_000, 11_000], 3), strict=True):
        tab.click(f"Delete {name}")
        for ms in rng.sample([longest, *(rng.randint(60, 250) for _ in range(10))], 11):
            freeze(tab, ms)
            tab.run(f"new Promise(done => setTimeout(done, {rng.randint(0, 200)}))")

    tab.wait_until(lambda: not tab.texts(".toast"))
    freezes = tab.value("freezes")
    seconds = [
        (gone - shown - sum(max(0, min(gone, end) - max(shown, start)) for start, end in freezes)) / 1000
        for shown, gone in tab.value("[...offers.values()]")
    ]
    print("Undo could be pressed for", ", ".join(f"{it:.1f} s" for it in seconds))
    assert len(seconds) == len(names) and min(seconds) >= 10


if not find_chromium():
    Path(os.environ["SKIP_FILE"]).write_text("This needs Chromium.")
else:
    with open_site(os.environ["SITE"], 180) as tab:
        check(tab, random.Random(int(sys.argv[1]) if sys.argv[1:] else 1))
