#!/usr/bin/env python3
"""Builds random sites on the real disk, and asks the program what will happen. Then it really lands
the runs and does the cleanups, and lets Linux say when each study stops working."""
import glob
import os
import random
import re
import shutil
import subprocess
import sys
import time

HOUR = 3600
START = 1_578_398_400  # 2020-01-07 12:00 UTC, so any time that Linux sets stands out as later
HOURS = range(START + HOUR, START + (12 + 14 * 24) * HOUR, HOUR)
STUDIES = ["cases/a", "cases/b", "cases/c", "cases/d"]


def text(pattern, moment):
    return time.strftime(pattern, time.gmtime(moment))


def write(path, size):
    os.makedirs(os.path.dirname(path), exist_ok=True)
    with open(path, "wb") as file:
        file.truncate(size)


def everything():
    return sorted(os.path.join(top, name) for top, folders, files in os.walk(".")
                  for name in folders + files)


def add_link(rng, path, targets):
    target = rng.choice(targets)
    if os.path.isdir(target) and rng.random() < 0.7:
        target += rng.choice(["/", "/.", "/" + rng.choice(sorted(os.listdir(target)))])
    up = "../" * path.count("/")
    os.symlink(rng.choice([up, os.getcwd() + "/"]) + target, path)


def build_site(rng):
    os.makedirs("disk2/gfs")
    os.symlink("disk2/gfs", "gfs")
    write("disk2/grid", 77)
    targets = []
    for day in rng.sample(range(1, 9), 5):
        run = f"gfs/2020010{day}00"
        for name in ["t2m.nc", "wind.nc", "work/x.tmp"]:
            write(f"{run}/{name}", rng.randrange(1, 100_000))
        os.link(f"{run}/t2m.nc", f"{run}/same.nc")
        targets += [run, f"{run}/t2m.nc", f"{run}/work/../wind.nc", f"{run}/../../grid"]

    os.mkdir("picks")
    for number in range(4):
        add_link(rng, f"picks/{number}", targets)
        targets += [f"picks/{number}"] * 2
    for study in STUDIES:
        os.makedirs(f"{study}/maps")
        for name in rng.sample(["one", "two", "maps/three"], rng.randrange(3)):
            add_link(rng, f"{study}/{name}", targets)

    # Few times are used, so that there are ties. Some are in the future.
    for path in everything():
        modified = START + rng.randrange(-12, 5) * 12 * HOUR
        os.utime(path, (modified, modified), follow_symlinks=False)


class Cleanup:
    def __init__(self, rng):
        self.pattern = rng.choice(["gfs/20*", "gfs/20*", "disk2/**/*.nc", "disk2/**/*.tmp",
                                   "gfs/*/work", "picks/*"])
        self.hour = rng.choice([0, 6, 12])
        self.policy = rng.choice(["age {}d", "keep {}", "keep {} by name"])
        self.limit = rng.randrange(14)

    def line(self):
        return f'clean {self.pattern} at "0 {self.hour} * * *" {self.policy.format(self.limit)}\n'

    def run(self, now):
        paths = sorted(glob.glob(self.pattern, recursive=True))
        if "name" not in self.policy:
            paths.sort(key=lambda path: os.lstat(path).st_mtime)
        if "keep" in self.policy:
            doomed = paths[::-1][self.limit:]
        else:
            doomed = [path for path in paths
                      if now - os.lstat(path).st_mtime >= self.limit * 24 * HOUR]
        for path in doomed:
            is_folder = os.path.isdir(path) and not os.path.islink(path)
            (shutil.rmtree if is_folder else os.remove)(path)


def view(study):
    """Returns every path that someone who browses the study can open."""
    return [os.path.join(top, name) for top, folders, files in os.walk(study, followlinks=True)
            for name in folders + files]


def live_through(cleanups, every, delay):
    """Returns the time at which each study broke, and the bytes that it had lost by the end."""
    views = {study: view(study) for study in STUDIES}
    files = {study: {os.path.realpath(path): os.stat(path) for path in paths if os.path.isfile(path)}
             for study, paths in views.items()}
    broke = {}

    def settle(now):
        for top, _, _ in os.walk("."):
            if os.lstat(top).st_mtime > HOURS[-1]:
                os.utime(top, (now, now))
        for study, paths in views.items():
            if study not in broke and not all(map(os.path.exists, paths)):
                broke[study] = text("%F %R", now)

    for now in HOURS:
        cycle = now - delay * HOUR
        if cycle % (every * HOUR) == 0:
            run = text("gfs/%Y%m%d%H", cycle)
            os.makedirs(run, exist_ok=True)
            os.utime(run)
            settle(now)
        for cleanup in cleanups:
            if time.gmtime(now).tm_hour == cleanup.hour:
                cleanup.run(now)
                settle(now)

    def lost_bytes(study):
        lost = [found for path, found in files[study].items() if not os.path.exists(path)]
        return sum({found.st_ino: found.st_size for found in lost}.values())

    return {study: (when, lost_bytes(study)) for study, when in broke.items()}


def predict():
    command = [os.environ["PROGRAM"], "rules", *STUDIES, "--now", text("%FT%R", START), "--days=14"]
    done = subprocess.run(command, capture_output=True, text=True, env={"TZ": "UTC"})
    found = re.findall(r"  (cases/.)\n    (\S+ \S+) line .*\n    preserve ([\d,]+)", done.stdout)
    assert done.returncode == (1 if found else 0), done
    return {study: (when, int(size.replace(",", ""))) for study, when, size in found}


def check(seed):
    rng = random.Random(seed)
    build_site(rng)
    cleanups = [Cleanup(rng) for _ in range(rng.randrange(1, 5))]
    every, delay = rng.choice([12, 24]), rng.choice([0, 6, 15])
    with open("rules", "w") as file:
        file.writelines(cleanup.line() for cleanup in cleanups)
        file.write(f'run gfs/%Y%m%d%H at "0 */{every} * * *" delay {delay}h\n')

    predicted = predict()
    happened = live_through(cleanups, every, delay)
    assert predicted == happened, f"seed {seed}: predicted {predicted}, but {happened} happened"
    return len(happened)


sites = int(sys.argv[1]) if len(sys.argv) > 1 else 150
breakages = 0
for seed in range(sites):
    os.mkdir("site")
    os.chdir("site")
    breakages += check(seed)
    os.chdir("..")
    shutil.rmtree("site")

print(f"{breakages} of {sites * len(STUDIES)} studies broke, each as predicted")
assert 0 < breakages < sites * len(STUDIES)
