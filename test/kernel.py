#!/usr/bin/env python3
"""Builds random sites on the real disk, and asks the program what will happen. Then it really lands
the runs and does the cleanups, and lets Linux say when each study stops working. Last, it puts
back what the plan had it archive."""
import calendar
import collections
import concurrent.futures
import contextlib
import fnmatch
import glob
import os
import random
import re
import shutil
import stat
import subprocess
import sys
import time

SITES = int(sys.argv[1]) if len(sys.argv) > 1 else 525
HOUR = 3600
START = 1_583_582_400  # 2020-03-07 12:00 UTC, so any time that Linux sets stands out as later
HOURS = range(START + HOUR, START + (12 + 14 * 24) * HOUR, HOUR)
STUDIES = ["cases/a", "cases/b", "cases/c", "cases/d"]

# Each zone's hours ahead of UTC at a moment. Denver's clocks go forward on the second day.
ZONES = {
    "UTC": lambda moment: 0,
    "Asia/Tokyo": lambda moment: 9,
    "America/Denver": lambda moment: -7 if moment < START + 21 * HOUR else -6,
}
KINDS = {"files": stat.S_ISREG, "folders": stat.S_ISDIR, "links": stat.S_ISLNK}

# These match files, folders and links: in studies, in runs, and on the way to both.
IGNORABLE = ["*.tmp", "*.nc", "t2m.*", "same.nc", "grid", "work", ".*", "latest", "gfs", "picks",
             "[0-3]", "2020*", "scratch", "cases", "a", "maps", "one", "lost"]


def format_time(pattern, moment, zone="UTC"):
    return time.strftime(pattern, time.gmtime(moment + ZONES[zone](moment) * HOUR))


def write(path, size):
    os.makedirs(os.path.dirname(path), exist_ok=True)
    with open(path, "wb") as file:
        file.truncate(size)


def everything():
    return sorted(os.path.join(top, name)[2:] for top, folders, files in os.walk(".")
                  for name in folders + files)


def add_link(rng, path, targets):
    target = rng.choice(targets)
    if os.path.isdir(target) and rng.random() < 0.7:
        target += rng.choice(["/", "/.", "/" + rng.choice(sorted(os.listdir(target)))])
    up = "../" * path.count("/")
    os.symlink(rng.choice([up, os.getcwd() + "/"]) + target, path)


def build_tree(rng):
    os.makedirs("disk2/gfs")
    os.symlink("disk2/gfs", "gfs")
    write("disk2/grid", 77)
    targets = []
    for day in rng.sample(range(1, 9), 5):
        run = f"gfs/2020030{day}00"
        for name in ["t2m.nc", "wind.nc", "work/x.tmp", ".part.nc", ".cache/y.tmp"]:
            write(f"{run}/{name}", rng.randrange(1, 100_000))
        os.link(f"{run}/t2m.nc", f"{run}/same.nc")
        targets += [run, f"{run}/t2m.nc", f"{run}/work/../wind.nc", f"{run}/../../grid"]

    os.symlink(os.path.basename(run), "gfs/latest")
    targets += ["gfs/latest", "gfs/latest/wind.nc"]

    # Runs may land through these.
    os.symlink(run, "today")
    os.mkdir("slots")
    os.symlink("../" + rng.choice([targets[0], "today", "picks/../today/"]), "slots/00")

    # The older month is on a disk whose name sorts later.
    os.mkdir("months")
    os.symlink("../spill", "months/202002")
    os.symlink("../gfs", "months/202003")
    for day in [28, 29]:
        write(f"spill/202002{day}00/t2m.nc", day)
        targets.append(f"months/202002/202002{day}00")

    # These folders are reused, and each links to more of its output.
    for hour in ["00", "12"]:
        for path in [f"wrf/{hour}/t2m.nc", f"wrf/{hour}/wind.nc",
                     f"scratch/{hour}/new.tmp", f"scratch/{hour}/x.tmp"]:
            write(path, rng.randrange(1, 100_000))
            targets.append(path)
        os.symlink(f"../../scratch/{hour}", f"wrf/{hour}/work")
    os.symlink("12", "wrf/latest")
    os.symlink("wrf/latest", "current")

    os.mkdir("picks")
    for number in range(4):
        add_link(rng, f"picks/{number}", targets)
        targets += [f"picks/{number}"] * 2
    for study in STUDIES:
        os.makedirs(f"{study}/maps")
        for name in rng.sample(["one", "two", "maps/three"], rng.randrange(3)):
            add_link(rng, f"{study}/{name}", targets)
        if rng.random() < 0.05:
            os.symlink("nothing", f"{study}/lost")


def set_times(rng):
    # Few times are used, so that there are ties. Some are in the future.
    for path in everything():
        modified = START + rng.randrange(-12, 5) * 12 * HOUR
        os.utime(path, (modified, modified), follow_symlinks=False)


# Runs, each with its `latest` link, and patterns that go well with them.
DATED = ([("gfs/%Y%m%d%H", link) for link in [None, "gfs/latest", "picks/newest", "today"]] * 2
         + [("today", None), ("today/%d%H", None), ("slots/%H", None), ("slots/%H", "today")],
         ["gfs/20*", "gfs/20*", "disk2/**/*.nc", "disk2/**/*.tmp", "gfs/*/work", "picks/*", "gfs/*",
          "gfs/20*/*", "gfs/**/*", "months/*/20*"])

# These patterns lead through links that are made, moved and removed.
MOVING = ([("wrf/%H", link) for link in ["wrf/latest", "wrf/latest", "picks/newest", "today"]]
          + [("gfs/%Y%m%d%H", link) for link in ["gfs/latest", "wrf/latest", "picks/newest"]]
          + [("today", None)],
          ["wrf/latest/*", "wrf/latest/work/*", "current/*.nc", "current/*/x.tmp", "today/*",
           "wrf/*/work/*", "gfs/latest/*", "*/latest/*.nc", "picks/*/*", "picks/*/work/*",
           "slots/*/*", "picks/*", "wrf/*", "months/*", "months/*/20*"])

# The choices in these reach one folder by different paths, and match different names there.
FORKED = (DATED[0],
          ["{months/202003/*[1-4]00,gfs/20*}", "{disk2/gfs/*[5-9]00,months/*/20*}",
           "{months/202003/20*,gfs/*[13579]00}", "{wrf/*/wind.nc,current/*.nc}",
           "{today/t2m.nc,gfs/*/wind.nc,picks/*/same.nc}", "{scratch/**/x.tmp,wrf/*/work/*}"])

# The sites are shared equally among the entries of MIX. Each takes its layouts in turn.
SiteKind = collections.namedtuple("SiteKind", "layouts ignores")
PLAIN = SiteKind([DATED, MOVING], ignores=False)
IGNORING = SiteKind([DATED, MOVING], ignores=True)
FORKING = SiteKind([FORKED], ignores=False)
MIX = [PLAIN, PLAIN, PLAIN, PLAIN, IGNORING, IGNORING, FORKING]


class Run:
    def __init__(self, rng, choices):
        self.every, self.delay = rng.choice([12, 24]), rng.choice([0, 6, 15])
        self.file = rng.choice(["", "", "/wind.nc", "/t2m.nc", "/work/new.tmp"])
        self.folder, self.latest = rng.choice(choices)
        if self.latest == "today":
            self.file = ""

    def words(self):
        return (f'run {self.folder}{self.file} at "0 */{self.every} * * *" delay {self.delay}h'
                + (" as file" if self.file else "")
                + (f" latest {self.latest}" if self.latest else ""))

    def act(self, now, settle):
        cycle = now - self.delay * HOUR
        if int(format_time("%H", cycle, self.zone)) % self.every != 0:
            return
        path = os.path.realpath(format_time(self.folder, cycle, self.zone) + self.file)
        if self.file:
            # As with a rename, the old file's other hard links are left alone.
            if os.path.exists(path):
                os.remove(path)
                settle(now, self.line)
            write(path, 5)
        else:
            os.makedirs(path, exist_ok=True)
        os.utime(path)
        if self.latest:
            if os.path.lexists(self.latest):
                os.remove(self.latest)
                settle(now, self.line)
            os.symlink(path, self.latest)
        settle(now, self.line)


def links_in(path):
    return os.path.islink(path) + links_in(os.path.dirname(path)) if path else 0


class Cleanup:
    def __init__(self, rng, patterns):
        self.pattern = rng.choice(patterns)
        self.hour = rng.choice([0, 6, 12])
        self.policy = rng.choice(["age {}d", "keep {}", "keep {} by name"])
        self.limit = rng.randrange(14)
        self.only = rng.choice([None, None, *KINDS]) if self.pattern.endswith("/*") else None
        self.hidden = rng.choice([None, "yes", "no"])

    def words(self):
        return (f'clean {self.pattern} at "0 {self.hour} * * *" {self.policy.format(self.limit)}'
                + (f" only {self.only}" if self.only else "")
                + (f" hidden {self.hidden}" if self.hidden else ""))

    def matches(self):
        """Returns the real path of each match once, sorted by its spelling with the fewest links,
        and then from the earliest choice."""
        found = [(links_in(os.path.dirname(path)), order, *os.path.split(path))
                 for order, choice in enumerate(self.pattern.strip("{}").split(","))
                 for path in glob.glob(choice, recursive=True, include_hidden=self.hidden == "yes")]
        spellings = {}
        for _, _, top, name in sorted(found):
            spellings.setdefault(f"{os.path.relpath(os.path.realpath(top))}/{name}", f"{top}/{name}")
        return [path for path in sorted(spellings, key=spellings.get)
                if not self.only or KINDS[self.only](os.lstat(path).st_mode)]

    def act(self, now, settle):
        if int(format_time("%H", now, self.zone)) != self.hour:
            return
        paths = self.matches()
        if "name" not in self.policy:
            paths.sort(key=lambda path: os.lstat(path).st_mtime)
        if "keep" in self.policy:
            doomed = paths[::-1][self.limit:]
        else:
            doomed = [path for path in paths
                      if now - os.lstat(path).st_mtime >= self.limit * 24 * HOUR]
        for path in filter(os.path.lexists, doomed):
            is_folder = os.path.isdir(path) and not os.path.islink(path)
            (shutil.rmtree if is_folder else os.remove)(path)
        if doomed:
            settle(now, self.line)


def write_rules(rng, rules):
    """Writes them in any order, and gives each its zone and the number of its line."""
    lines, zone = [], "UTC"
    for rule in rng.sample(rules, len(rules)):
        if rng.random() < 0.3:
            zone = rng.choice(list(ZONES))
            lines.append(f"zone {zone}")
        lines.append(rule.words())
        rule.zone, rule.line = zone, len(lines)
    with open("rules", "w") as file:
        file.write("\n".join(lines))


# When each study broke, and when and by which line each name was removed.
History = collections.namedtuple("History", "broke removed")


class Site:
    """A random tree and rules in the working folder, and what Linux says of them at the start."""

    def __init__(self, rng, layout, ignores):
        self.ignored = rng.sample(IGNORABLE, rng.randrange(1, 6)) if ignores else []
        build_tree(rng)
        self.needs = self.find_needs()  # This changes folders' times, so it has to come first.
        set_times(rng)

        run_choices, patterns = layout
        cleanups = [Cleanup(rng, patterns) for _ in range(rng.randrange(1, 5))]
        runs = [Run(rng, run_choices) for _ in range(rng.randrange(1, 3))]
        self.rules = runs + cleanups
        write_rules(rng, self.rules)

        self.before = {path: os.lstat(path) for path in everything()}
        self.needed = set().union(*self.needs.values())
        self.matched = set().union(*(cleanup.matches() for cleanup in cleanups))
        self.dangling = [study for study in STUDIES
                         if not all(map(os.path.exists, self.view(study)))]

    def is_ignored(self, path):
        return any(fnmatch.fnmatchcase(os.path.basename(path), pattern) for pattern in self.ignored)

    def view(self, study):
        """Returns every path that someone who browses the study can open, and doesn't ignore."""
        paths = [os.path.join(top, name) for top, folders, files in os.walk(study, followlinks=True)
                 for name in folders + files]
        return [path for path in paths
                if not any(map(self.is_ignored, path[len(study) + 1:].split("/")))]

    def data_paths(self, study):
        return [path for path in self.view(study)
                if os.path.exists(path) and not self.is_ignored(os.path.realpath(path))]

    def leads_to_ignored(self, study):
        return any(self.is_ignored(os.path.realpath(path)) for path in self.view(study))

    def counts(self, step, steps, path):
        """Whether a study needs one of the steps that it takes to open a path."""
        if not self.is_ignored(step):
            return True
        end = os.path.relpath(os.path.realpath(path))
        may_be_data = os.path.isdir(end) or os.path.exists(end) and not self.is_ignored(end)
        return may_be_data and step != end and step not in map(os.path.dirname, steps)

    def find_needs(self):
        """Hides each name in turn. A study needs it if Linux then finds less of that study."""
        views = {study: [study] + self.view(study) for study in STUDIES}

        def state(path):
            return os.path.lexists(path), os.path.exists(path)

        whole = {path: state(path) for paths in views.values() for path in paths}
        steps = {path: set() for path in whole}
        for hidden in everything():
            os.rename(hidden, hidden + "~")
            for path in whole:
                if state(path) != whole[path]:
                    steps[path].add(hidden)
            os.rename(hidden + "~", hidden)
        return {study: {step for path in paths for step in steps[path]
                        if self.counts(step, steps[path], path)}
                for study, paths in views.items()}

    def amount_of(self, paths):
        """Returns the bytes and the number of files in these paths. Hard links count once."""
        sizes = {self.before[path].st_ino: self.before[path].st_size
                 for path in paths if stat.S_ISREG(self.before[path].st_mode)}
        return sum(sizes.values()), len(sizes)


def live_through(site):
    """Really lands the runs and does the cleanups, and returns the History."""
    views = {study: site.data_paths(study) for study in STUDIES}

    # A step on the way to an ignored thing can break a study, although no data goes with it.
    watched = {study: site.needs[study] if site.leads_to_ignored(study) else set()
               for study in STUDIES}
    names = everything()
    broke, removed = {}, {}

    def is_whole(study):
        return all(map(os.path.exists, views[study])) and watched[study].isdisjoint(removed)

    def settle(now, line):
        for path in everything():
            if os.lstat(path).st_mtime > HOURS[-1]:
                os.utime(path, (now, now), follow_symlinks=False)
        for path in names:
            if path not in removed and not os.path.lexists(path):
                removed[path] = (format_time("%F %R", now), line)
        for study in STUDIES:
            if study not in broke and not is_whole(study):
                broke[study] = format_time("%F %R", now)

    for now in HOURS:
        for rule in sorted(site.rules, key=lambda rule: (isinstance(rule, Cleanup), rule.line)):
            rule.act(now, settle)

    return History(broke, removed)


def dangle(site, *arguments):
    return subprocess.run([os.environ["PROGRAM"], "rules", *arguments, "--days=14",
                           *(f"--ignore={pattern}" for pattern in site.ignored),
                           "--now", format_time("%FT%R", START)],
                          capture_output=True, text=True, env={"TZ": "UTC"})


class Report:
    def __init__(self, site, *options):
        done = dangle(site, *STUDIES, *options)
        assert not done.stderr, done
        self.exit_code, self.text = done.returncode, done.stdout

    def below(self, title):
        """Returns the lines that are indented under the first one that matches."""
        found = re.search(rf"^( *){title}\n((?:\1 .*\n)*)", self.text, re.M)
        return [line.strip() for line in found[2].splitlines()] if found else []

    def losses(self, study):
        return [line.split(" (via ")[0] for line in self.below(study) if " removes " in line]


def read_amount(line):
    found = re.search(r"preserve ([\d,]+) byte.* in (\d+) file", line)
    return int(found[1].replace(",", "")), int(found[2])


def same(predicted, happened):
    assert predicted == happened, f"predicted {predicted}, but {happened} happened"


def check_future_dates(report, site, removed):
    before = site.before

    def describe(path):
        end = f"stays through {format_time('%F', HOURS[-1])}"
        if path in removed:
            end = f"line {removed[path][1]} removes it on {removed[path][0][:10]}"
        return f"{path} is dated {format_time('%F %R', before[path].st_mtime)}, and {end}"

    # The folders above the site have the real date, which is in this future.
    flagged = [line for line in report.below("Dated in the future") if not line.startswith("/")]

    # Whatever else the survey came across is flagged too, and has to be just as right.
    seen = site.needed | site.matched | {line.split()[0] for line in flagged}
    same(flagged, sorted(describe(path) for path in seen if before[path].st_mtime > START))


def data_of(path):
    if os.path.isdir(path):
        return None
    with open(path, "rb") as file:
        return file.read()


def count(number, noun):
    return f"{number:,} {noun}" + "s" * (number != 1)


def divide_up(amount, divisor):
    return -(-amount // divisor)


class Plan:
    """Asks for a plan with random limits, and archives its list as README.md says."""

    def __init__(self, rng, site):
        self.studies = rng.sample(STUDIES * 2, len(STUDIES) * 2)
        self.space = rng.choice([None, rng.randrange(500_000)])
        self.rate = rng.choice([None, 1, 2, 5])
        options = [f"--{name}={limit}" for name, limit in [("space", self.space), ("rate", self.rate)]
                   if limit is not None]
        self.done = dangle(site, *self.studies, *options, "--files")
        self.data = {study: {path: data_of(path) for path in site.data_paths(study)}
                     for study in STUDIES}
        subprocess.run("tar --null --no-recursion -T - -cf ../rescue.tar".split(),
                       input=self.done.stdout, text=True, check=True)

    def check_choice(self, site, removed):
        """Makes the plan the slow way, from what really went. Returns the studies that it saves."""
        goes = {path: calendar.timegm(time.strptime(when, "%Y-%m-%d %H:%M"))
                for path, (when, _) in removed.items()}
        listed, saved, lines, size, files = [], [], [], 0, 0
        for study in dict.fromkeys(self.studies):
            lost = site.needs[study] & removed.keys()
            if not lost:
                continue
            trial = sorted(lost.union(listed), key=lambda path: (goes[path], path))
            space, all_files = site.amount_of(trial)
            rate = max(divide_up(site.amount_of(trial[:index + 1])[0], goes[path] - START)
                       for index, path in enumerate(trial))
            short = [f"{count(least, 'byte')} {unit}" for least, limit, unit
                     in [(space, self.space, "of space"), (rate, self.rate, "a second")]
                     if limit is not None and limit < least]
            name = study + " (already broken)" * (study in site.dangling)
            if short:
                lines.append(f"leave {name}: needs {' and '.join(short)}")
            else:
                lines.append(f"save {name}: adds {count(space - size, 'byte')}"
                             f" in {count(all_files - files, 'file')}")
                listed, size, files = trial, space, all_files
                saved.append(study)

        lines.append(f"copy {count(size, 'byte')} in {count(files, 'file')}")
        if self.rate:
            lines[-1] += format_time(", done by %F %R", START + divide_up(size, self.rate * 60) * 60)
        section = self.done.stderr.split("\nRescue plan\n")[1]
        same(re.sub(r" \([\d.]+ .B\)", "", section), "".join(f"  {line}\n" for line in lines))
        same(self.done.stdout, "".join(f"{path}\0" for path in listed))
        return saved

    def check_restored(self, saved):
        subprocess.run(["tar", "-xf", "../rescue.tar"], check=True)
        for study in saved:
            for path, data in self.data[study].items():
                assert os.path.exists(path) and data_of(path) == data, f"{path} wasn't rescued"


def check_summary(report, site, history, safe):
    """Compares all but what the report says below each study's name."""
    is_doubted = bool(report.below("Check these rules"))
    same(report.exit_code, 1 if safe != STUDIES else 4 if is_doubted else 0)
    same(report.below("Safe through .*"), safe)
    same([line for line in report.below("Already broken") if line in STUDIES], site.dangling)
    lost = site.needed & history.removed.keys()
    same(read_amount(report.text.splitlines()[-1]), site.amount_of(lost))
    check_future_dates(report, site, history.removed)


def check_study(study, brief, full, site, history):
    """Compares the losses, the day and the bytes of a study that isn't safe."""
    broke, removed = history
    lost = site.needs[study] & removed.keys()
    losses = sorted("{} line {} removes {}".format(*removed[path], path) for path in lost)
    listed = full.losses(study)
    same(sorted(listed), losses)
    same([line[:16] for line in listed], [line[:16] for line in losses])
    same(brief.losses(study), listed[:1])
    same(listed[0][:16] if listed else None, broke.get(study))
    for report in brief, full:
        same(read_amount(report.below(study)[-1]), site.amount_of(lost))
        assert study in site.dangling or study in report.below(f"... {broke[study][:10]}")


def check(seed, layout, ignores):
    """Tries one site, and returns how many of its studies broke."""
    rng = random.Random(seed)
    site = Site(rng, layout, ignores)
    brief, full, plan = Report(site), Report(site, "--list"), Plan(rng, site)
    history = live_through(site)

    safe = [study for study in STUDIES if study not in history.broke and study not in site.dangling]
    for report in brief, full:
        check_summary(report, site, history, safe)
    for study in sorted(set(STUDIES) - set(safe)):
        check_study(study, brief, full, site, history)

    same(plan.done.returncode, brief.exit_code)
    plan.check_restored(plan.check_choice(site, history.removed))
    return len(history.broke)


def check_in_own_folder(seed):
    kind = MIX[seed * len(MIX) // SITES]
    layout = kind.layouts[seed % len(kind.layouts)]
    os.makedirs(f"{seed}/site")  # The plan's archive goes beside the site.
    with contextlib.chdir(f"{seed}/site"):
        try:
            broken = check(seed, layout, kind.ignores)
        except AssertionError as failure:
            rules = open("rules").read()
            raise AssertionError(f"seed {seed}, with these rules:\n{rules}") from failure
    shutil.rmtree(str(seed))
    return broken


if __name__ == "__main__":
    with concurrent.futures.ProcessPoolExecutor() as pool:
        breakages = sum(pool.map(check_in_own_folder, range(SITES)))
    print(f"{breakages} of {SITES * len(STUDIES)} studies broke, each as predicted")
    assert 0 < breakages < SITES * len(STUDIES)
