#!/usr/bin/env python3
"""Builds the page, deletes rules while each replay freezes it for many seconds, and undoes that."""
import json
import subprocess
import sys
import tempfile
import time
from datetime import datetime, timedelta
from pathlib import Path

PROJECT = Path(__file__).resolve().parent.parent
sys.dont_write_bytecode = True
sys.path.append(str(PROJECT / "test"))
from support.browser import open_site


def add_rules(tab):
    # Nothing is stored until a rule has changed.
    for _ in range(2):
        tab.run("document.querySelector('.rule [role=switch]').click()")
        tab.draw()

    book = json.loads(tab.value("localStorage.rulebook"))
    clauses = {
        f"{count} shops": {"measure": "shops", "window": {"period": "days_30"}, "threshold": count}
        for count in [10, 20, 30, 40, 50]
    } | {"Mine": {"measure": "amount", "threshold": 500}}
    for name, clause in clauses.items():
        rule = {"id": book["next_id"], "name": name, "clauses": [clause], "action": "review"}
        book["rules"].append(rule)
        book["next_id"] += 1

    tab.run(f"localStorage.rulebook = {json.dumps(book)!r}")
    tab.reload()


def load_busy_cards(tab, path):
    rows = ["card,time,amount,shop,place,category,label"]
    for i in range(100_000):
        at = datetime(2026, 1, 1) + timedelta(seconds=78 * i)
        rows.append(f"K{i % 100},{at},20,Shop {i // 100 % 50},US,other,honest")

    path.write_text("\n".join(rows))
    tab.choose_file(path)
    tab.wait_until(lambda: tab.texts(".file"))


def delete_and_undo(tab, names):
    """Each click after the first waits behind the replay of the one before."""
    before, began = tab.texts(".rule h3"), time.monotonic()
    for name in names:
        tab.run(f"""setTimeout(() => document.querySelector("[aria-label='Delete {name}']").click())""")

    tab.wait_until(lambda: len(tab.texts(".rule h3")) == len(before) - len(names))
    print(f"Deleting {names} froze the page for {time.monotonic() - began:.1f} s.")
    time.sleep(8)
    for name in names:
        assert tab.texts(".toast"), f"There's no Undo for {name}."
        tab.click("Undo")

    assert tab.texts(".rule h3") == before


def check(tab, folder):
    add_rules(tab)
    names = tab.texts(".rule h3")
    assert len(names) == 9 and names[-1] == "Mine"

    load_busy_cards(tab, folder / "busy.csv")
    delete_and_undo(tab, ["Mine"])
    delete_and_undo(tab, ["Mine", "50 shops"])
    tab.reload()
    assert tab.texts(".rule h3") == names


subprocess.run(["stet", "build"], cwd=PROJECT, check=True)
with tempfile.TemporaryDirectory() as folder, open_site(PROJECT / "site/tmp/site", 600) as tab:
    check(tab, Path(folder))
