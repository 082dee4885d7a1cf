# Reviews
The bugs below have been fixed, and braces and wildcards in a run's path are now refused. The owner
has settled the other questions as the program stands.

## 2027-01-08, at cf99f07
No bug was found.

### What was tried
- About 60 patterns on odd names, as `--ignore`, as a cleanup and in bash. Ignored hard links, lock
  links, studies, and steps on the way to other data.
- 20,000 random trees with tangled links, played on the real disk with random rules and ignored
  names, and then rescued with tar. About 16,500 agreed throughout, and 3,300 stopped at a run that
  couldn't land. In 103, tar couldn't put a path back (5, below). In four, the check was at fault:
  it didn't make a missing `x` on the way through `x/..`, as NOTES.md says a run does.
- Piped rules, CRLF, cron's odd cases, a change of clocks, years 0 and 9999, 40 and 41 links, a study
  inside another, a working folder that isn't UTF-8, and a tree that changed during 1,000 surveys.
- 480,000 files with 960 studies: 3 seconds. 1,000 studies that all link to one folder of 100,000
  files: 27 seconds and 1.4 GB.

Not tried: bind mounts and denied permissions, which this review couldn't set up.

### For the owner to decide
README.md or NOTES.md allows each of these, but each could hurt a user. All were seen in UTC, with
`--now 2030-01-07T12:00` unless another time is given.

**A study looks safer than it is, with no warning.**
1. Should a final slash match a link to a folder? Take `gfs/20300101 -> ../disk2/20300101` beside a
   real run, `fog/t2m -> ../gfs/20300101/t2m`, and `clean gfs/*/ at @daily age 3d`. fog is safe, with
   exit code 0, however old the run. But a real `rm -rf gfs/*/` removed its data.
2. Should a run that reuses a folder be pointed out, if no line replaces the files in it? With
   `fog/t -> ../wrf/00/t2m` and `run wrf/%H at "0 0,12 * * *"`, fog is safe, with exit code 0. It's
   the same with `run wrf/%H/{t2m,wind} ... as file` or `run wrf/%H/* ... as file`, which look like
   the lines that README.md asks for. Only a cleanup expands those.
3. Should each choice in braces be checked? With `clean {gfs,nma}/* at @daily age 3d`, a slip for
   `nam`, a study that links into `nam` is safe, with exit code 0.
4. Should a late run count, or be pointed out? Take runs for January 5 and 6 alone,
   `run gfs/%Y%m%d at @daily delay 4h` and `clean gfs/20* at "30 6 * * *" keep 2`. At 03:59 on the
   7th, a study of the 5th breaks that morning. At 04:01, with the run a minute late, it's given
   until the 8th.
5. Should a plan say that a path will be in the way when it's put back? Take `out/00 -> ../disk2/wrf`,
   `fog/t2m -> ../out/00/t2m`, `clean out/* at "0 18 * * *" age 1d` and
   `run out/%H/t2m at @daily as file`. fog is saved, by the link alone. The run then makes a folder
   there, so `tar x` fails with "File exists", and fog shows the new run until that's moved by hand.
6. Are two of README.md's limits still acceptable? A study that holds a hard link to a run's file is
   safe, though a run that writes in place would overwrite it. And with two runs and `gfs/latest`,
   `clean gfs/*/t2m ... keep 2` gives a day later than a job that counts the lines of `ls`.
7. Should a study be pointed out if all of it is ignored? One that holds only `latest -> ../gfs/a` is
   safe under `--ignore latest`, although that run goes tonight.

**An ignored name still hides the day that matters.** These are open questions in NOTES.md.

8. With `--ignore '*.idx'`, a study with `index -> ../gfs/a/t2m.idx` is safe through February 18. Once
   the index has gone that night, it's "already broken". The ticket set out to end that.
9. `--ignore latest` still shows `latest` as the loss that breaks `t2m -> ../gfs/latest/t2m`, though
   the ticket says that it breaks no study. And under `--ignore scratch`, losing `scratch/plot` still
   breaks a study with `work -> ../scratch`.

The last open question, a bind mount that's only seen in an ignored folder, could give a false
"safe". It wasn't tried.

## 2027-01-08, a second review, at 14fa52f
Four bugs were found. Each was seen in an empty folder, in UTC, with `--now 2030-01-07T12:00`.

### Bugs, worst first
**1. A study is called safe if a run's path has a strftime field with a width.**

```sh
mkdir -p goes/2030{005,006,007} fog
echo x > goes/2030005/ir; ln -s ../goes/2030005/ir fog/ir
touch -d 2030-01-07 goes/*
printf '%s\n' 'run goes/%Y%03j at @daily' 'clean goes/* at @daily keep 7' > rules
dangle rules fog
```

- Right: fog breaks on January 12, as it did when the runs were made with `date +%Y%03j` and really
  cleaned up. README.md says that the path is a strftime pattern, and SPEC.md that future runs count.
  Refusing the line would at least be no wrong answer.
- Seen: fog is safe through February 18, with no rule to check and exit code 0. It's the same with
  `%Y%3j` and `%Y%m%02d`, which Linux also takes, and with the slip `%Y%J`. `%Y%j` gives January 12.

**2. `keep` removes the wrong runs if two choices in braces reach one folder by different paths.**

```sh
mkdir -p disk/{1231,0101} fog; ln -s disk 2029; ln -s disk 2030
echo x > disk/1231/t2m; ln -s ../2029/1231/t2m fog/t2m
printf '%s\n' 'run 2030/%m%d at @daily' 'clean {2029/12*,2030/0*} at @daily keep 3 by name' > rules
dangle rules fog
```

- Right: fog breaks on January 9, as it did with `ls -d {2029/12*,2030/0*} | head -n -3 | xargs rm -r`.
  NOTES.md says that a match sorts as the pattern spells it, and `2029/1231` is before `2030/0101`.
- Seen: fog is safe through February 18, with exit code 0. `disk/0101` is said to go on the 9th in
  its place, though that really went on the 10th.

**3. A study that's named through `..` is said to break when the working folder goes.**

```sh
mkdir -p gfs/{a,b} fog kept; echo x > gfs/b/t2m; ln -s ../gfs/b/t2m fog/t2m
touch -d 2030-01-01 gfs/a; touch -d 2030-01-07 gfs/b
echo 'clean gfs/* at @daily age 7d' > rules
cd gfs/a; dangle ../../rules ../../fog ../../kept
```

- Right: fog breaks on January 14, and kept is safe, as `dangle rules fog kept` says from the top.
  `gfs/a` isn't above either study, and no link leads through it. NOTES.md's rule 2 rules out a day
  that's too early.
- Seen: both break on January 8, when line 1 removes `gfs/a`. kept is only an empty folder.

**4. A pattern with far fewer than 10,000 choices is refused.**

```sh
mkdir -p gfs/a; touch gfs/a/f000
echo "clean gfs/*/f{$(seq -ws, 0 384)} at @daily age 3d" > rules
dangle rules gfs/a
```

- Right: a calendar. README.md allows 10,000 paths, and gives no other limit. These are 385 forecast
  hours, written out because `{000..384}` is refused too.
- Seen: "isn't a valid pattern", with exit code 2. Of such hours, 255 pass and 256 don't. 30 members
  by 129 hours in one name, which is 3,870 choices in 613 bytes, are refused as well. `--ignore`
  refuses all of these, saying that it takes "at most 10,000 choices".

### What else was tried
- 1,500 random timetables and `keep` rules against a separate model, with the run, the cleanup and
  the calendar each in one of eight zones, mostly as the clocks change. All agreed.
- About 250 strftime fields against the C library. The plain ones agree. The rest that differ have a
  width, or a flag that does nothing there, as in `%-u` or `%^Y`, and belong with bug 1.
- About 25 odd rules, 13 settings of `TZ`, the edges of SIZE, rules that are cut short, the program
  piped into itself, a study that's an empty word, and links into /dev and /proc. A read that was
  denied there gave exit code 3, as it should.
- One folder of 1,100,000 files, with a run and a cleanup each minute: 4 seconds. 3,870 `run` lines:
  3 seconds. A study 3,000 folders deep: 8 seconds. A year of a link that moves every five minutes:
  15 seconds.

Not tried: bind mounts, and folders that only another user may read.

### For the owner to decide
1. Should the survey leave access times alone? It renews those of the folders and links that it
   reads, as any reader does. Rule 7 says that it changes nothing, and a cleaner that goes by access
   time could keep those longer.
2. Should README.md give the cost of a cleanup with many wildcard choices? 9,000 of them over 108,000
   files took 200 seconds, against 3 with no wildcard. bash took 74 seconds for 3,870 such choices.
