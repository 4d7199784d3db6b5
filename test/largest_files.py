#!/usr/bin/env python3
"""Loads the largest files into the built page, times them, and sees that nothing is sent."""
import os
import re
import sys
import tempfile
import time
from datetime import datetime, timedelta
from itertools import islice
from pathlib import Path

sys.dont_write_bytecode = True
from support.browser import find_chromium, open_site

HEADER = "card,time,amount,shop,place,category,label"


def rows_of(card_count, seconds, amount, label, card="K{}"):
    """Makes 100,000 purchases, spread evenly over the cards and the time."""
    for i in range(100_000):
        at = datetime(2023, 12, 3) + timedelta(seconds=i * seconds // 100_000)
        yield f"{card.format(i % card_count)},{at},{amount},Shop,US,other,{label}"


def load(tab, folder, name, rows, most_seconds):
    """Returns the ledger's amounts."""
    path = folder / name
    path.write_text("\n".join(rows), encoding="utf-8")
    began = time.monotonic()
    tab.choose_file(path)
    tab.wait_until(lambda: any(name in it for it in tab.texts(".file, .refusal")))
    took = time.monotonic() - began
    print(f"{name}: {took:.1f} s")
    assert took < most_seconds and not tab.texts(".refusal")
    return tab.texts(".ledger .amount")


def download(tab, folder):
    path = folder / "decisions.csv"
    path.unlink(missing_ok=True)
    tab.call("Page.setDownloadBehavior", behavior="allow", downloadPath=str(folder))
    tab.click("Download decisions")
    tab.wait_until(lambda: path.exists() and path.stat().st_size > 0)
    return path.read_text(encoding="utf-8-sig").splitlines()


def check(tab, folder):
    header, *month = download(tab, folder)
    tab.requests.clear()

    six_months = [row.replace(",", f" {copy},", 1) for copy in range(1, 7) for row in month]
    assert load(tab, folder, "six.csv", [header, *six_months], 10)[-1] == "$53,830.55"

    # Each card has one theft of the largest amount.
    thefts = rows_of(100_000, 92 * 86_400, 1_000_000, "fraud")
    assert load(tab, folder, "thefts.csv", [HEADER, *thefts], 30)[-1] == "$0.00"
    assert tab.texts(".thefts .legend .missed") == ["$100,000,000,000 missed"]
    assert tab.value("document.querySelector('.whole .missed').style.width") == "100%"

    # Each card is a number, and they all end alike.
    numbered = rows_of(100_000, 92 * 86_400, 5, "fraud", card="4111 {:011} 1234")
    load(tab, folder, "numbered.csv", [HEADER, *numbered], 30)
    names = {row.split(",")[0] for row in download(tab, folder)[1:]}
    assert len(names) == 100_000
    assert all(re.fullmatch(r"\*{4}1234( \([A-Z]+\))?", name) for name in names)
    assert "4111" not in tab.value("document.documentElement.outerHTML")

    # Each number is written four ways, beside one alias with another ending.
    ways = ["'4111{:08}1234", '"=""4111{:08}1234"""', "4111{:08}1234.0", "4111–{:08}–1234"]
    respelled = [row for way in ways for row in islice(rows_of(25_000, 86_400, 5, "fraud", way), 25_000)]
    respelled[0] = "****9999," + respelled[0].split(",", 1)[1]
    load(tab, folder, "respelled.csv", [HEADER, *respelled], 30)
    assert tab.texts(".file small")[0] == "100,000 purchases on 25,001 cards"
    assert "4111" not in tab.value("document.documentElement.outerHTML")

    # All 1,000 of a card's purchases are in every window. The first 119 come to $595, and
    # "Spending spree" declines the other 881.
    busy = rows_of(100, 600, 5, "fraud")
    assert load(tab, folder, "busy.csv", [HEADER, *busy], 60)[-1] == "$440,500.00"
    assert len(download(tab, folder)) == 1 + 100_000

    tab.click("Purchases")
    sent = [url for url in tab.requests if not url.startswith(("blob:", "data:"))]
    assert [url for url in sent if not url.endswith("/favicon.ico")] == [], sent


if not find_chromium():
    Path(os.environ["SKIP_FILE"]).write_text("This needs Chromium.")
else:
    with tempfile.TemporaryDirectory() as folder, open_site(os.environ["SITE"], 180) as tab:
        check(tab, Path(folder))
