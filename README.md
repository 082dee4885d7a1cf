# dangle

Forecasters save case studies as folders of links into model output, which scheduled cleanups later
remove. dangle predicts the day on which each study will break. It surveys the tree, plays the coming
weeks forward in memory, and prints a calendar of breakages with the bytes that would have to be
preserved. It can also plan which studies to rescue, and in what order to copy them. It runs on Linux,
and only reads the disk.

## Running it
To build it and put it on this shell's PATH, run these in the project's folder:

```sh
stet build
cp tmp/main tmp/dangle
export PATH="$PWD/tmp:$PATH"
```

The command is `dangle RULES STUDY...`. RULES is [a file](#the-rules-file) that lists your cleanups
and the timetable of new runs, and each STUDY is the path of a study. It takes these options:

| Option | Meaning |
|-|-|
| `--days N` | Plays this many days after today. The default is 42. |
| `--now TIME` | Starts from a time such as `2030-01-07T12:00`, and not from the clock's. |
| `--list` | Shows every file, folder and link that a study loses, and not just the first. |
| `--ignore NAME` | [Ignores scratch files](#ignoring-scratch-files). It can be repeated. |
| `--space SIZE`, `--rate SIZE`, `--files` | [Plans a rescue](#planning-a-rescue). |

A study's name counts only the first time that it's given. The exit code is the first of these that
applies:

| Code | Meaning |
|-|-|
| 2 | Bad input, such as rules with no `clean` line and no `run` line, or lost output. |
| 3 | Part of the tree couldn't be read. |
| 1 | A study is broken or will break. |
| 4 | The report has "Check these rules", even for a right rule that matches nothing today. |
| 0 | Every study is safe, all was read, and no rule was doubted. |

## An example
Run this in an empty folder. It makes three daily runs, three studies and a rule that keeps the
newest seven runs. The later examples go on in the same shell and folder.

```sh
export TZ=UTC
for day in 05 06 07; do
  mkdir -p gfs/203001$day
  truncate -s 400M gfs/203001$day/t2m.grib gfs/203001$day/wind.grib
  touch -d 2030-01-$day gfs/203001$day
done
mkdir -p cases/blizzard cases/fog cases/today
ln -s 20300107 gfs/latest
ln -s ../../gfs/20300105 cases/blizzard/run
ln -s ../../gfs/20300107/t2m.grib cases/fog/t2m
ln -s ../../gfs/latest/t2m.grib cases/today/t2m
cat > rules <<'END'
run   gfs/%Y%m%d  at @daily        delay 4h  latest gfs/latest
clean gfs/20*     at "30 6 * * *"  keep 7
END
dangle rules cases/* --now 2030-01-07T12:00
```

```text
3 studies, played from 2030-01-07 12:00 UTC through 2030-02-18

Tue 2030-01-08
  cases/today
    2030-01-08 04:00 line 1 removes gfs/latest (via cases/today/t2m)
    preserve 419,430,400 bytes (419.4 MB) in 1 file

Sat 2030-01-12
  cases/blizzard
    2030-01-12 06:30 line 2 removes gfs/20300105 (via cases/blizzard/run)
    preserve 838,860,800 bytes (838.9 MB) in 2 files

Mon 2030-01-14
  cases/fog
    2030-01-14 06:30 line 2 removes gfs/20300107 (via cases/fog/t2m)
    preserve 419,430,400 bytes (419.4 MB) in 1 file

In all, preserve 1,258,291,200 bytes (1.3 GB) in 3 files
```

The report also lists studies that are safe or already broken, whatever is dated in the future or
couldn't be read, and rules to check because they look mistyped.

## Ignoring scratch files
This study has a link to an index that has gone, and an editor's lock, which always dangles. Either
would have it reported as already broken. With those ignored, it gets the day on which its data goes:

```sh
mkdir -p drafts/frost
ln -s ../../gfs/20300106/t2m.grib drafts/frost/t2m
ln -s ../../gfs/20300106/t2m.idx drafts/frost/t2m.idx
ln -s me@desk.1234 'drafts/frost/.#notes'
dangle rules drafts/frost --now 2030-01-07T12:00 --ignore '*.idx' --ignore '{.#*,scratch}'
```

```text
1 study, played from 2030-01-07 12:00 UTC through 2030-02-18

Sun 2030-01-13
  drafts/frost
    2030-01-13 06:30 line 2 removes gfs/20300106 (via drafts/frost/t2m)
    preserve 419,430,400 bytes (419.4 MB) in 1 file

In all, preserve 419,430,400 bytes (419.4 MB) in 1 file
```

Each `--ignore` adds a pattern, which has to match the whole of one name. It has `*`, `?`, `[a-z]`
and `{a,b}` as in a cleanup, and its wildcards match a leading dot too. One that's empty, has a slash
or has over 10,000 choices is bad input.

A file, folder or link with such a name doesn't break a study, whether it goes or dangles. It isn't
shown as a loss, counts for no bytes or files, and is left out of a rescue. Each hard link goes by
its own name. An ignored folder or link in a study, or in a run that the study links to, is passed
over with all that it holds or leads to. Runs and cleanups are played as before, so ignored things
still go, and still count for `keep`. Future dates and unreadable paths are still reported wherever
the survey meets them.

Ignoring a name doesn't hide the loss of other data. A study's own path, and each of its links that
isn't passed over, is still followed to its end. So with `--ignore '{scratch,latest}'`:

| A study's link | What it needs |
|-|-|
| `plot -> ../scratch/plot` | `plot`, but not the folder `scratch`, which tar makes again. |
| `work -> ../scratch` | What's in `scratch`, but not the folder. So does a study of that name. |
| `t2m -> ../latest/t2m` | The link `latest` too, since `t2m` won't open without it. |
| `t2m -> ../scratch/../t2m` | The folder `scratch` too, for the same reason. |

If such a link dangles, its study is already broken, even if the missing name is one that you ignore.

## Planning a rescue
`--space` is the room that you have, and `--rate` is what you can copy in a second. Either of them,
or `--files`, ends the report with a plan. A limit that isn't given doesn't apply. A SIZE is digits,
perhaps with a decimal fraction, and then `kB`, `MB`, `GB`, `TB` (powers of 1,000) or nothing, for
bytes. A fraction of a byte is dropped. The most is `1000000TB`, and the least rate is 1 byte.

```sh
dangle rules cases/fog cases/* --now 2030-01-07T12:00 --space 1GB --rate 10kB
```

The report now ends with:

```text
Rescue plan
  save cases/fog: adds 419,430,400 bytes (419.4 MB) in 1 file
  leave cases/blizzard: needs 1,258,291,200 bytes (1.3 GB) of space
  save cases/today: adds 0 bytes in 0 files
  copy 419,430,400 bytes (419.4 MB) in 1 file, done by 2030-01-07 23:40
```

To save a study is to copy every file, folder and link that it loses in the days played. The saved
studies make one list, ordered by when each path goes, and then by its bytes. Copying starts when
the play does, and goes down the list. Only files take space or time, and a file with several hard
links does so only at its first name. A copy is in time if it ends no later than its path goes.

Studies are taken in the order that you name them. Each is saved if, with those saved before it,
everything fits and is in time. One that loses nothing is skipped. One that's already broken is
planned for what's left. `adds` counts the files that weren't in the plan yet. `needs` gives the least
`--space` or `--rate` that would save the study along with those saved above it.

`--files` prints only the list, and sends the report to standard error. Each path keeps its exact
bytes, and ends with a zero byte. This saves all three studies, in an archive of 1.3 GB:

```sh
dangle rules cases/* --now 2030-01-07T12:00 --space 4TB --files |
  tar --null --no-recursion -T - -cvf rescue.tar
```

After the report, tar lists what it has archived:

```text
gfs/latest
gfs/20300105/
gfs/20300105/t2m.grib
gfs/20300105/wind.grib
gfs/20300107/
gfs/20300107/t2m.grib
```

dangle copies nothing itself, and putting the data back is left to you. As in the report, a path
that isn't below the working folder is absolute, and tar drops its first slash unless you add `-P`.
Leave some room for tar's own headers, which the plan doesn't count: about 1 kB for each path.

## The rules file
Each line is `clean PATTERN`, `run PATH` or `zone NAME`, and the first two go on with options.
Quotes and `#` comments are as in the shell. A relative path starts at the folder that really holds
the file, even if you name the file by a link. If the rules are piped in or typed, it starts at the
working folder.

**`clean PATTERN`** removes matches, with all that's in them. A pattern can have `*`, `?`, `[a-z]`,
`{a,b}` and `**`. Braces are expanded first, as in the shell, to at most 10,000 paths. A range such as
`{000..384}` has to be written out. Each time that a cleanup runs, its pattern leads through links as
they stand then, even one that a run has made or moved. A link that has gone leads nowhere.

| Option | Meaning |
|-|-|
| `at "30 6 * * *"` | When it runs, as in a crontab. Required. |
| `age 14d` | Removes what was modified at least that long ago. `find -mtime +13` is `age 14d`. |
| `keep 8` | Or else removes all but the newest 8 of all its matches. |
| `by name` | With `keep`, the newest are those whose paths sort last, whatever their times. |
| `only files` | Or `folders`, or `links`. A final slash on the pattern means `only folders`. |
| `hidden yes` | Lets wildcards match a leading dot, as `find` does. |

**`run PATH`** is a line of the timetable. The path is a strftime pattern, filled in with the time
of the run's cycle. If a cleanup matches files inside runs, give those files `run` lines too. A path
that's written with `*`, `?`, `[` or `{` is bad input, since each path needs its own line. A backslash
is an ordinary character, and the folder that holds the rules may have any name.

These fields are filled in as `LC_ALL=C date` fills them. Any other is bad input, and so is a width,
as in `%03j`, or a lone `%`. Write `%%` for a percent sign.

| After | The letter can be |
|-|-|
| `%` | `a A b B c C d D e F g G h H I j k l m M n p P r R s S t T u U V w W x X y Y z Z` |
| `%-`, `%_` or `%0` | `C d e g G H I j k l m M S U V W y Y` |
| `%^` | `a A b B h p Z` |
| `%:` | `z` |
| `%E` | `c C x X y Y` |
| `%O` | `b B d e h H I m M S u U V w W y` |

| Option | Meaning |
|-|-|
| `at "0 */6 * * *"` | The times of the cycles. Required. |
| `delay 4h` | How long after its cycle a run lands. |
| `as file` | The run is a file and not a folder. |
| `latest PATH` | A link that's pointed at each run as it lands. Its path is read literally. |

A run that lands on a file removes the old file, even one that may only have come early. A run that
lands on a folder removes nothing, so the files in a reused folder need their own `run` lines.

**`zone UTC`** sets the time zone for the lines below it. Otherwise they're in local time, as the
calendar always is.

## Limits
### These can give a false "safe"
- A final slash skips runs that are links to folders. So under `clean gfs/*/`, a study of
  `gfs/a -> ../disk2/a` is called safe, though a real `rm -rf gfs/*/` removes its data.
- One mistyped choice, as in `{gfs,nma}/*`, isn't pointed out if another matches. A study that links
  into `nam` is then called safe.
- A study that's wholly ignored is called safe with no warning, as one that holds only
  `latest -> ../gfs/a` is under `--ignore latest`.
- A run that reuses a folder is taken to leave the files in it alone. Unless those have their own
  `run` lines, a study that links to them is called safe.
- A run is taken to rename its new file into place. So the folder that holds it becomes new, and the
  old file's other hard links keep their data and their time. If yours writes in place, the folder
  can go sooner than predicted, and those links lose their data too.
- The table of mounts isn't read, so a bind mount is known only if the survey comes across the
  folder at both paths. One of a single file, or of a folder deep in a run that no pattern or study
  enters, isn't seen to go with that run. A study doesn't enter what `--ignore` passes over.

### These can give a day that's too late
If that day is past the last one played, they give a false "safe" too.
- A late run is never counted, if it was due by the start and isn't on the disk yet. When it does
  land, a `keep` rule removes older runs sooner than predicted.
- A match that's reached twice counts once. A job that counts the lines of `ls gfs/*/t2m` counts
  `gfs/latest/t2m` too, and so removes each run one run sooner than predicted.
- A `zone` line goes by the zone tables that dangle was built with. They can differ from your
  machine's, and so from its `date`, for a place that has lately changed its clocks. The day can then
  be wrong either way.

### These can give a false alarm
- A file that's already at a coming run's path is taken to be lost, even if it's that run's own
  output, and only came early.
- If a run's own last name is a link, the run is taken to replace the file that the link leads to. A
  plain `mv` would replace the link, and spare a study that needs only the file.
- Past the days played, only each line's next run can vouch for a `keep` rule. So `clean gfs/*12`,
  for the noon runs alone, is doubted if none is played and the next run is midnight's.

### This can get in the way of a restore
- A plan doesn't say if a new run will be in a restore's way. If one makes a folder where a rescued
  link was, `tar x` fails there, and the study shows the new run until you move that.

## Time and memory
A survey of a million files takes about 4 seconds and 350 MB. These things add to that:
- A plan for a million files adds up to 3 seconds and 170 MB. Each study also costs time for each
  moment at which something in the plan goes, so 20,000 studies over 60,000 moments take 20 seconds.
- Many wildcard choices make a cleanup slow, since each is tried on every name. 10,000 of them over
  100,000 files take about 220 seconds, and as many with no wildcard about 20.
- For a million files, each choice of `--ignore` that has a wildcard adds about 0.04 seconds. Choices
  with none add next to nothing.
- If a link moves to a folder that wasn't read, the survey starts again, and takes that long again.
- Each move of a link that changes what a pattern matches costs about a microsecond for each file
  behind the link, so 12,000 moves over 5,000 files take 80 seconds.

## What's proved, and what's tested
The compiler checks that the program can only read the disk. What's called proved below holds for
every input on which the program finishes. It isn't proved that the program always finishes without a
crash, and the proofs assume that matching a pattern and listing the coming events do finish. What's
only tested has been tried on examples or on random inputs.

A *step* is a folder, link or file on the way along a path. A study's *needs* are the steps whose
loss breaks it. A *gap* is a path that's reported as one that couldn't be read.

### What a study needs
These are proved:
- A path takes just the steps that src/routes.stet, a model of Linux, gives on the surveyed tree.
- An ignored file is never a need.
- If a study isn't called already broken, and there's no gap:
  - It needs every step to itself, and to each thing that was listed in it or in a folder that it
    leads to, however deep. That leaves out what `--ignore` passes over, and some ignored steps.
  - Leaving out those steps hides no loss. If one goes on the way to something that isn't ignored,
    one of the study's needs has gone by then.

These are only tested:
- Linux follows a path as the model does, and the surveyed tree is true to the disk.
- A study is called already broken only if one of its links really dangles.
- A study needs nothing more than the steps above, and needs the same from any working folder.
- A study's needs are still right if it's already broken, or if the survey has a gap.
- `--ignore` matches the right names, and leaves out ignored folders and links. It changes no removal
  and adds no loss.

### What goes, and when
These are proved:
- Every run and cleanup that its schedule makes due is played, in order of time.
- Once a run is written, its path leads to a folder, or a file for `as file`, dated at that moment.
  That's by the same model of Linux, with the links as they are then.
- Writing a run's file removes the one that its path led to. Writing its folder removes nothing.
- A cleanup chooses from just the matches that were found for it and that are still there,
  ranked by their present times or by name. Finding them is only tested.
- A cleanup by age chooses exactly those that have reached that age, and so none before its own
  date. One by count chooses the oldest, and spares just as many as it keeps.
- All that it chooses is removed, with all that's below it. If there are no bind mounts, it removes
  nothing else.
- A removal has the time of the first run or cleanup that takes that thing.

These are only tested:
- The rules file is read as it's described above, and each schedule is due at the right times.
- At the same moment, runs land first, and then cleanups run in the order of their lines.
- A pattern finds the right matches as folders and links change, and `by name` sorts each by the
  right path.
- The survey reads all that a link leads to after it has moved.
- A run gets the path that its line gives, is a file or a folder as that says, and replaces its
  `latest` link. It changes nothing else.
- A folder becomes new when a name is added to it or removed from it.
- A removal or a run is seen through each bind mount that's known.

### What you're told
These are proved:
- A study that isn't already broken breaks at the first removal of any of its needs. It's judged
  safe just when none goes, no link of its was found to dangle, and there's no gap.
- Any read that fails during the survey that's reported leaves a gap. Then the list of safe studies
  is empty, and the list of what couldn't be read has a line for each gap.
- Once the report is written, the exit code is 3 just when there's a gap. Otherwise it's 1 unless
  every study is safe, and then 4 if a rule was doubted, and 0 if none was.
- No forecast is made from rules with no cleanup and no run, or with the same name twice among its
  studies.
- The bytes to preserve are the sum over exactly the needed files that go. Names with the same inode
  and size count once.
- Of the dates that were surveyed, just those after the survey's end, or after `--now`, are flagged.

These are only tested:
- The report's text shows the days, bytes and dates that were worked out.
- The options are read correctly, and each study is kept in the place where you first named it.
- The right rules are pointed out under "Check these rules".

### The rescue plan
These are proved:
- A study is saved just if, with those saved before it, its files fit and all that goes by each
  moment can be copied by then. Studies that are named later have no say. Just those that lose
  nothing are skipped.
- The list has each need of a saved study that goes, once, and nothing else.
- The list's files fit in the space. If it's copied from the top at the rate, each copy ends in time.
- The bytes that a study adds are exact. One that's left out is given just the limits that fall
  short, and the least of each that would do.

These are only tested:
- A SIZE is read correctly, and the plan is made from your limits and the calendar's own forecast.
- The plan's text shows what was decided, with the right counts of files and time for `done by`.
- `--files` prints the whole list, and sorts paths that go at the same moment by their bytes.
- Putting the archive back restores each saved study.

### The tests
`stet prove` checks the proofs, and `stet test --scripts` runs all the tests. Those in src/scenes/ run
the whole command on a simulated machine, with a file for each subject. Those in test/ run the built
program on the real disk.

test/kernel.py really lands the runs and does the cleanups on random trees, with every option of the
rules. It asks Linux what each study needs and when it stops opening, and compares the calendar,
`--list`, the bytes, the total, the future dates and the exit code. It also compares a plan with one
that's made the slow way, archives its list with tar, puts that back after the cleanups, and reads
each saved study's data. Some of its sites have names to ignore, and some have choices that reach one
folder by different links. Bind mounts are tested only on a tree in memory, and failed reads only on
a simulated disk. test/fields.py checks that a run lands where `date` says, or is refused, for each of
some 3,500 fields.
