# dangle

Predicts the day on which each case study will break, as cleanups remove the model output that it
links to. It surveys the tree, plays the coming weeks forward in memory, and prints a calendar of
breakages with the bytes that would have to be preserved. It runs on Linux.

    stet build    # writes tmp/main. Put it on your PATH as dangle.
    dangle RULES STUDY... [--days 42] [--now TIME] [--list]

`--list` shows every file, folder and link that a study loses, and not just the first. The exit code
is the first of these that applies:

| Code | Meaning |
|-|-|
| 2 | Bad input, such as rules with no `clean` line and no `run` line, or lost output. |
| 3 | Part of the tree couldn't be read. |
| 1 | A study is broken or will break. |
| 4 | The report has "Check these rules", even for a right rule that matches nothing today. |
| 0 | Every study is safe, all was read, and no rule was doubted. |

## An example
In an empty folder:

```sh
export TZ=UTC
for day in 05 06 07; do
  mkdir -p gfs/203001$day
  truncate -s 400M gfs/203001$day/t2m.grib gfs/203001$day/wind.grib
  touch -d 2030-01-$day gfs/203001$day
done
mkdir -p cases/blizzard cases/fog cases/today
ln -s 20300107 gfs/latest
ln -s ../../gfs/20300105 cases/blizzard/run
ln -s ../../gfs/20300107/t2m.grib cases/fog/t2m
ln -s ../../gfs/latest/t2m.grib cases/today/t2m
cat > rules <<'END'
run   gfs/%Y%m%d  at @daily        delay 4h  latest gfs/latest
clean gfs/20*     at "30 6 * * *"  keep 7
END
dangle rules cases/* --now 2030-01-07T12:00
```

```text
3 studies, played from 2030-01-07 12:00 UTC through 2030-02-18

Tue 2030-01-08
  cases/today
    2030-01-08 04:00 line 1 removes gfs/latest (via cases/today/t2m)
    preserve 419,430,400 bytes (419.4 MB) in 1 file

Sat 2030-01-12
  cases/blizzard
    2030-01-12 06:30 line 2 removes gfs/20300105 (via cases/blizzard/run)
    preserve 838,860,800 bytes (838.9 MB) in 2 files

Mon 2030-01-14
  cases/fog
    2030-01-14 06:30 line 2 removes gfs/20300107 (via cases/fog/t2m)
    preserve 419,430,400 bytes (419.4 MB) in 1 file

In all, preserve 1,258,291,200 bytes (1.3 GB) in 3 files
```

The report also lists studies that are safe or already broken, whatever is dated in the future or
couldn't be read, and rules to check because they look mistyped.

## The rules file
Each line is `clean PATTERN`, `run PATH` or `zone NAME`, and the first two go on with options.
Quotes and `#` comments are as in the shell. A relative path starts at the folder that really holds
the file, even if you name the file by a link. If the rules are piped in or typed, it starts at the
working folder.

**`clean PATTERN`** removes matches, with all that's in them. A pattern can have `*`, `?`, `[a-z]`,
`{a,b}` and `**`. Braces are expanded first, as in the shell, to at most 10,000 paths. Each time that
a cleanup runs, its pattern leads through links as they stand then, even one that a run has made or
moved. A link that has gone leads nowhere.

| Option | Meaning |
|-|-|
| `at "30 6 * * *"` | When it runs, as in a crontab. Required. |
| `age 14d` | Removes what was modified at least that long ago. `find -mtime +13` is `age 14d`. |
| `keep 8` | Or else removes all but the newest 8 of all its matches. |
| `by name` | With `keep`, the newest are those whose paths sort last, whatever their times. |
| `only files` | Or `folders`, or `links`. A final slash on the pattern means `only folders`. |
| `hidden yes` | Lets wildcards match a leading dot, as `find` does. |

**`run PATH`** is a line of the timetable. The path is a strftime pattern, filled in with the time
of the run's cycle. If a cleanup matches files inside runs, give those files `run` lines too.

| Option | Meaning |
|-|-|
| `at "0 */6 * * *"` | The times of the cycles. Required. |
| `delay 4h` | How long after its cycle a run lands. |
| `as file` | The run is a file and not a folder. |
| `latest PATH` | A link that's pointed at each run as it lands. |

A run that lands on a file removes the old file, even one that may only have come early. A run that
lands on a folder removes nothing, so the files in a reused folder need their own `run` lines.

**`zone UTC`** sets the time zone for the lines below it. Otherwise they're in local time, as the
calendar always is.

## Limits
- A file that's already at a coming run's path is taken to be lost, even if it's that run's own
  output, and only came early.
- A run is taken to rename its new file into place. So the folder that holds it becomes new, and the
  old file's other hard links keep their data and their time. If yours writes in place, the folder
  can go sooner than predicted, and those links lose their data too.
- If a run's own last name is a link, the run is taken to replace the file that the link leads to. A
  plain `mv` would replace the link, and spare a study that needs only the file.
- Past the days played, only each line's next run can vouch for a `keep` rule. So `clean gfs/*12`,
  for the noon runs alone, is doubted if none is played and the next run is midnight's.
- A match that's reached twice counts once. A job that counts the lines of `ls gfs/*/t2m` counts
  `gfs/latest/t2m` too, and so removes each run one run sooner than predicted.
- The table of mounts isn't read, so a bind mount is known only if the survey comes across the
  folder at both paths. One of a single file, or of a folder deep in a run that no pattern or study
  enters, isn't seen to go with that run.

## What's proved, and what's tested
The compiler checks that the program can only read the disk. The following is proved, of calls that
return. The proofs assume that matching a pattern and listing the coming events do return.

**What a study needs.** A path is followed through just the folders, links and file that
src/routes.stet, a model of Linux, gives on the surveyed tree. If nothing of a study's dangles and
no read failed, its needs hold every step to the study, and to each thing that was listed in it or
in a folder that it leads to, however deep. Only tested: that the model is true to Linux, that the
tree is true to the disk, that the needs hold nothing more, and the needs of a study that dangles or
whose survey is incomplete.

**What goes, and when.**
- Every run and cleanup that its schedule makes due is played, in order of time.
- Once a run is written, its path leads to something of its kind that has that moment's time.
  That's by the same model of Linux, with the links as they are then.
- Writing a run's file removes the one that its path led to. Writing its folder removes nothing.
- A cleanup's candidates are just the matches that were found for it and that are still there,
  ranked by their present times or by name. Finding them is only tested.
- A cleanup by age chooses exactly those that have reached that age, and so none before its own
  date. One by count chooses the oldest, and spares just as many as it keeps.
- All that it chooses is removed, with all that's below it. If there are no bind mounts, it removes
  nothing else.
- A removal has the time of the first run or cleanup that takes that thing.

Only tested: reading the rules, what a pattern matches as folders and links change and how it spells
that, that the survey reads all that a moved link leads to, when a schedule is due, the order within
one moment, working out a run's path and kind, that a run changes nothing else, which folders become
new, replacing a `latest` link, and what goes through a bind mount.

**What you're told.**
- A study that doesn't dangle breaks at the first removal of any of its needs. It's judged safe just
  when none goes, none dangles and the survey has no gap.
- Any read that fails during the survey that's reported leaves a gap. Then the list of safe studies
  is empty, and the list of what couldn't be read has a line for each gap.
- Once the report is written, the exit code is 3 just when there's a gap. Otherwise it's 1 unless
  every study is safe, and then 4 if a rule was doubted, and 0 if none was.
- No forecast is made from rules with no cleanup and no run.
- The bytes to preserve are the sum over exactly the needed files that go. Names with the same inode
  and size count once.
- Of the dates that were surveyed, just those after the survey's end, or after `--now`, are flagged.

Only tested: putting all that into the report's text, reading the options, and pointing out rules to
check.

test/kernel.py really lands the runs and does the cleanups on random trees, with every option of the
rules. It asks Linux what each study needs and when it stops opening, and compares the calendar,
`--list`, the bytes, the total, the future dates and the exit code. Bind mounts are tested only on a
tree in memory, and failed reads only on a simulated disk.

A million files take about 4 seconds and 350 MB. If a link moves to a folder that wasn't read, the
survey starts again, and takes that long again. Each move that changes what a pattern matches costs
about a microsecond for each file behind the link: 80 seconds for 12,000 moves over 5,000 files.
