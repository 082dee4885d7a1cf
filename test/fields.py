#!/usr/bin/env python3
"""Tries every strftime field in a run's path. The run has to replace the file that Linux's `date`
names for its cycle, or else its line has to be refused."""
import os
import shutil
import string
import subprocess

FLAGS = ["", "-", "_", "0", "^", "#", "+", "-^", "3", "03", "_10", ".", ".3"]
MODIFIERS = ["", "E", "O", ":", "::"]
FIELDS = [f"%{flag}{modifier}{letter}" for flag in FLAGS for modifier in MODIFIERS
          for letter in string.ascii_letters + "%é"]

# These mustn't be refused.
NUMBERS = "CGHIMSUVWYdegjklmy"
LETTERS = {"": "ABCDFGHIMPRSTUVWXYZabcdeghjklmnprstuwxyz%", "-": NUMBERS, "_": NUMBERS,
           "0": NUMBERS, "^": "ABZabhp", ":": "z", "E": "CXYcxy", "O": "BHIMSUVWbdehmuwy"}
SUPPORTED = {f"%{prefix}{letter}" for prefix, letters in LETTERS.items() for letter in letters}

# These have short and long numbers, weeks that belong to another year, and odd offsets.
CYCLES = [
    ("UTC", "2030-01-07 00:03"),
    ("America/Denver", "2030-12-31 23:59"),
    ("America/St_Johns", "2028-07-02 12:00"),
    ("Asia/Kathmandu", "2005-01-01 09:10"),
    ("Africa/Monrovia", "1968-02-29 13:00"),
    ("Antarctica/Troll", "2000-10-10 10:10"),  # Nobody lived there yet, so it had no offset.
    ("UTC", "0999-02-03 04:05"),
]


def date(zone, when, pattern):
    return subprocess.run(["date", "-d", when, f"+{pattern}"], env={"TZ": zone, "LC_ALL": "C"},
                          capture_output=True, text=True, check=True).stdout[:-1]


def play(field, zone, cycle, now):
    hour, minute = cycle.split()[1].split(":")
    with open("rules", "w") as rules:
        rules.write(f"zone {zone}\nrun 'out/<{field}>' at '{minute} {hour} * * *' as file\n")
    return subprocess.run([os.environ["PROGRAM"], "rules", "out", "--days=1", "--now", now],
                          capture_output=True, text=True, env={"TZ": "UTC"})


accepted, misplaced = set(FIELDS), {}
for zone, cycle in CYCLES:
    moment = int(date(zone, cycle, "%s"))
    now, due = date("UTC", f"@{moment - 1}", "%FT%T"), date("UTC", f"@{moment}", "%F %R")
    for field in sorted(accepted - misplaced.keys()):
        path = date(zone, cycle, f"out/<{field}>")
        os.makedirs(os.path.dirname(path))
        open(path, "w").close()
        done = play(field, zone, cycle, now)
        shutil.rmtree("out")
        if done.returncode == 2:
            assert "rules:2: " in done.stderr and field in done.stderr and not done.stdout, done
            accepted.remove(field)
        elif f"{due} line 2 removes out/" not in done.stdout:
            misplaced[field] = f"{path!r} in {zone}"

assert not misplaced, f"{len(misplaced)} fields miss their files: {list(misplaced.items())[-8:]}"
assert accepted == SUPPORTED, sorted(accepted ^ SUPPORTED)
print(f"{len(accepted)} of {len(FIELDS)} fields agree with date, and the rest are refused")
