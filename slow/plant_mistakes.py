#!/usr/bin/env python3
"""Plants each mistake in mistakes.txt in a copy of the project, and sees that its tests fail.

Give it a word to plant only the mistakes whose titles have that word.
"""
import shutil
import subprocess
import sys
import tempfile
from collections import namedtuple
from pathlib import Path

HERE = Path(__file__).resolve().parent
Mistake = namedtuple("Mistake", "title file right wrong tests")


def read_mistakes():
    for block in (HERE / "mistakes.txt").read_text().strip().split("\n\n"):
        if block.startswith("#"):
            continue
        title, *fields = block.splitlines()
        yield Mistake(title, **dict(field.strip().split(": ", 1) for field in fields))


def passes(command, tests, project):
    run = subprocess.run(["stet", command, f"site/src/{tests}"], cwd=project, capture_output=True)
    return run.returncode == 0


def plant(mistake, project):
    path = project / "site/src" / mistake.file
    source = path.read_text()
    if source.count(mistake.right) != 1:
        return "OUT OF DATE"
    path.write_text(source.replace(mistake.right, mistake.wrong))
    try:
        if not passes("check", mistake.tests, project):
            return "WON'T COMPILE"
        return "MISSED" if passes("test", mistake.tests, project) else "caught"
    finally:
        path.write_text(source)


def main(word=""):
    mistakes = [mistake for mistake in read_mistakes() if word in mistake.title]
    caught = 0
    with tempfile.TemporaryDirectory() as folder:
        project = Path(folder) / "project"
        shutil.copytree(HERE.parent, project, ignore=shutil.ignore_patterns(".git", "tmp"))
        for tests in sorted({mistake.tests for mistake in mistakes}):
            if not passes("test", tests, project):
                sys.exit(f"{tests} fails with nothing planted.")

        for mistake in mistakes:
            verdict = plant(mistake, project)
            caught += verdict == "caught"
            print(f"{verdict:13} {mistake.title}", flush=True)

    print(f"{caught} of {len(mistakes)} caught.")
    return 0 if mistakes and caught == len(mistakes) else 1


if __name__ == "__main__":
    sys.exit(main(*sys.argv[1:]))
