#!/usr/bin/env python3
"""Plants each mistake in mistakes.txt in a copy of the project, and expects a check to fail.

Give it some words to plant only the mistakes whose titles have one of them.
"""
import functools
import re
import shutil
import subprocess
import sys
import tempfile
from pathlib import Path

project = Path(__file__).resolve().parent.parent


def run_check(copy, check):
    command = ["prove"] if check == "prove" else ["test", f"site/src/{check}"]
    return subprocess.run(["stet", *command], cwd=copy, capture_output=True, text=True)


@functools.cache
def passes_unchanged(copy, check):
    return run_check(copy, check).returncode == 0


def outcome(copy, source, check, right, wrong):
    path = copy / "site/src" / source
    code = path.read_text()
    if code.count(right) != 1:
        return "OUT OF DATE"

    if not passes_unchanged(copy, check):
        return "FAILS ANYWAY"

    path.write_text(code.replace(right, wrong))
    run = run_check(copy, check)
    path.write_text(code)
    if run.returncode == 0:
        return "MISSED"

    # A mistake that doesn't compile shows nothing about the checks.
    report = run.stdout + run.stderr
    return "caught" if re.search(r"\d+ failed|it compiles, but", report) else "DIDN'T RUN"


all_caught = True
with tempfile.TemporaryDirectory() as folder:
    copy = Path(folder) / "project"
    shutil.copytree(project, copy, ignore=shutil.ignore_patterns(".git", "tmp", "out"))
    for mistake in (project / "slow/mistakes.txt").read_text().split("\n\n")[1:]:
        title, files, right, wrong = mistake.splitlines()
        if sys.argv[1:] and not any(word in title for word in sys.argv[1:]):
            continue

        result = outcome(copy, *files.split(), right, wrong)
        print(f"{result}: {title}", flush=True)
        all_caught &= result == "caught"

sys.exit(0 if all_caught else 1)
