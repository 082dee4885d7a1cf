# Reviews

## 2027-01-08, at cf99f07
No bug was found.

### What was tried
- About 60 patterns on odd names, as `--ignore`, as a cleanup and in bash. Ignored hard links, lock
  links, studies, and steps on the way to other data.
- 20,000 random trees with tangled links, played on the real disk with random rules and ignored
  names, and then rescued with tar. About 16,500 agreed throughout, and 3,300 stopped at a run that
  couldn't land. In 103, tar couldn't put a path back (5, below). In four, the check was at fault:
  it didn't make a missing `x` on the way through `x/..`, as NOTES.md says a run does.
- Piped rules, CRLF, cron's odd cases, a change of clocks, years 0 and 9999, 40 and 41 links, a study
  inside another, a working folder that isn't UTF-8, and a tree that changed during 1,000 surveys.
- 480,000 files with 960 studies: 3 seconds. 1,000 studies that all link to one folder of 100,000
  files: 27 seconds and 1.4 GB.

Not tried: bind mounts and denied permissions, which this review couldn't set up.

### For the owner to decide
README.md or NOTES.md allows each of these, but each could hurt a user. All were seen in UTC, with
`--now 2030-01-07T12:00` unless another time is given.

**A study looks safer than it is, with no warning.**
1. Should a final slash match a link to a folder? Take `gfs/20300101 -> ../disk2/20300101` beside a
   real run, `fog/t2m -> ../gfs/20300101/t2m`, and `clean gfs/*/ at @daily age 3d`. fog is safe, with
   exit code 0, however old the run. But a real `rm -rf gfs/*/` removed its data.
2. Should a run that reuses a folder be pointed out, if no line replaces the files in it? With
   `fog/t -> ../wrf/00/t2m` and `run wrf/%H at "0 0,12 * * *"`, fog is safe, with exit code 0. It's
   the same with `run wrf/%H/{t2m,wind} ... as file` or `run wrf/%H/* ... as file`, which look like
   the lines that README.md asks for. Only a cleanup expands those.
3. Should each choice in braces be checked? With `clean {gfs,nma}/* at @daily age 3d`, a slip for
   `nam`, a study that links into `nam` is safe, with exit code 0.
4. Should a late run count, or be pointed out? Take runs for January 5 and 6 alone,
   `run gfs/%Y%m%d at @daily delay 4h` and `clean gfs/20* at "30 6 * * *" keep 2`. At 03:59 on the
   7th, a study of the 5th breaks that morning. At 04:01, with the run a minute late, it's given
   until the 8th.
5. Should a plan say that a path will be in the way when it's put back? Take `out/00 -> ../disk2/wrf`,
   `fog/t2m -> ../out/00/t2m`, `clean out/* at "0 18 * * *" age 1d` and
   `run out/%H/t2m at @daily as file`. fog is saved, by the link alone. The run then makes a folder
   there, so `tar x` fails with "File exists", and fog shows the new run until that's moved by hand.
6. Are two of README.md's limits still acceptable? A study that holds a hard link to a run's file is
   safe, though a run that writes in place would overwrite it. And with two runs and `gfs/latest`,
   `clean gfs/*/t2m ... keep 2` gives a day later than a job that counts the lines of `ls`.
7. Should a study be pointed out if all of it is ignored? One that holds only `latest -> ../gfs/a` is
   safe under `--ignore latest`, although that run goes tonight.

**An ignored name still hides the day that matters.** These are open questions in NOTES.md.

8. With `--ignore '*.idx'`, a study with `index -> ../gfs/a/t2m.idx` is safe through February 18. Once
   the index has gone that night, it's "already broken". The ticket set out to end that.
9. `--ignore latest` still shows `latest` as the loss that breaks `t2m -> ../gfs/latest/t2m`, though
   the ticket says that it breaks no study. And under `--ignore scratch`, losing `scratch/plot` still
   breaks a study with `work -> ../scratch`.

The last open question, a bind mount that's only seen in an ignored folder, could give a false
"safe". It wasn't tried.
