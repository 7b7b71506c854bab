#!/usr/bin/env python3
"""Plants each mistake of mistakes.txt in a copy of the project, and sees its check fail.

    slow/plant_mistakes.py [WORD]    # WORD picks the mistakes whose titles have it
"""
import functools
import re
import shutil
import subprocess
import sys
import tempfile
from dataclasses import dataclass, field
from pathlib import Path

PROJECT = Path(__file__).resolve().parent.parent


@dataclass
class Mistake:
    title: str
    edits: list = field(default_factory=list)  # Each is [file, old text, new text].
    checks: list = field(default_factory=list)


def read_mistakes():
    mistakes = []
    for line in (PROJECT / "slow/mistakes.txt").read_text().splitlines():
        if not line or line.startswith("#"):
            continue
        mark, rest = line[0], line[2:]
        if mark == "*":
            mistakes.append(Mistake(rest))
        elif mark == "@":
            mistakes[-1].edits.append([f"site/src/{rest}", "", ""])
        elif mark == "-":
            mistakes[-1].edits[-1][1] += rest + "\n"
        elif mark == "+":
            mistakes[-1].edits[-1][2] += rest + "\n"
        elif mark == "$":
            mistakes[-1].checks.append(rest)
        else:
            sys.exit(f"mistakes.txt has a line that can't be read: {line}")
    return mistakes


def run(command, folder):
    return subprocess.run(
        command, shell=True, cwd=folder, text=True, stdout=subprocess.PIPE, stderr=subprocess.STDOUT
    )


@functools.cache
def passes_without_mistakes(check):
    return run(check, PROJECT).returncode == 0


def copy_project(folder):
    for name in run("git ls-files --cached --others --exclude-standard", PROJECT).stdout.splitlines():
        (folder / name).parent.mkdir(parents=True, exist_ok=True)
        shutil.copy(PROJECT / name, folder / name)


def is_caught(mistake, folder):
    copy_project(folder)
    for name, old, new in mistake.edits:
        code = (folder / name).read_text()
        if code.count(old[:-1]) != 1:
            print(f"  STALE   {name} doesn't have the text to replace exactly once")
            return False
        (folder / name).write_text(code.replace(old[:-1], new[:-1]))

    # Code that doesn't compile would fail every check, and so show nothing about them. But it's the
    # compiler that checks a `claim never uses`, and it calls a breach other-route.
    compiled = run("stet check", folder)
    if compiled.returncode != 0 and "error: other-route" not in compiled.stdout:
        print(f"  STALE   it doesn't compile\n{compiled.stdout}")
        return False

    is_missed = not mistake.checks
    for check in mistake.checks:
        if not passes_without_mistakes(check):
            print(f"  STALE   this fails even without the mistake: {check}")
            return False
        ran = run(check, folder)
        is_missed |= ran.returncode == 0
        print(f"  {'MISSED' if ran.returncode == 0 else 'caught'}  {check}")
        for line in ran.stdout.splitlines():
            if re.match(r"site/src/\S+:\d+: (?!warning|this test is slow)|\s*AssertionError", line):
                print(f"            {line.strip()[:170]}")
    return not is_missed


def main():
    sys.stdout.reconfigure(line_buffering=True)
    word = sys.argv[1] if len(sys.argv) > 1 else ""
    mistakes = [mistake for mistake in read_mistakes() if word in mistake.title]
    caught = 0
    for mistake in mistakes:
        print(mistake.title)
        with tempfile.TemporaryDirectory() as folder:
            caught += is_caught(mistake, Path(folder))
    print(f"{caught} of {len(mistakes)} mistakes were caught.")
    return 0 if mistakes and caught == len(mistakes) else 1


if __name__ == "__main__":
    sys.exit(main())
