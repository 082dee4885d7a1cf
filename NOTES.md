# Notes

## What must always hold
1. My study is never called safe if a cleanup or a run is going to remove or replace a file, folder
   or link on the way to its data.
2. If the survey couldn't see something, it says so, and calls no study safe.
3. The day that I'm given is the first on which anything on the way to my study's data goes: not
   later, and not earlier.
4. The bytes that I'm told to preserve cover every file that my study would lose, each once.
5. With the same rules file, a study's day and bytes don't depend on the folder that I work in.
6. A cleanup chooses from just what its pattern would match at the moment that it runs, and `by name`
   ranks each match by a path that the pattern really matches.
7. A rule that keeps the newest runs keeps just that many, and runs still to come count.
8. A file with a future date is flagged, and goes when the rule would take it by that date.
9. A run lands just where `date` would put it, or its line is refused.
10. If all was read, and I archive a plan's list today and put it back after the cleanups, each saved
    study has all the data that it has today.
11. A plan never takes more than my space, and at my rate nothing in it goes before it's copied.
12. A study is never left out of a plan for the sake of one that I named after it.
13. Ignoring names never makes a study lose anything more, or gives it more bytes to preserve. Nor
    does it change what a cleanup or a run removes, or when, except through a bind mount that goes
    unseen because it's in what's passed over.
14. The survey changes nothing on my disk, except the access times of what it reads.

In these, a study's data leaves out the files that I ignore, and what's only found by searching a
folder or following a link that's passed over. So an ignored link still counts if other data is
reached through it.

## Other rules
### Studies
- A forecast product is a study, and each study gets one day.
- A study needs its own folder and those above it. A link to a folder needs all that's in that
  folder at the survey, and where its links lead. A hard link doesn't need the file's other names.
- Any `.` and `..` at the start of a study's name only say where it is. A later `..`, or one in a
  link's target, needs the folder that it leaves.
- Two spellings of one study, such as `fog` and `fog/`, count as two, in the calendar and in a plan.
- A study that isn't there is bad input. One that can't be reached counts as unread, and so does a
  name that's too long for the disk.
- A study with a link that dangles, even deep in a linked folder, is already broken and gets no day,
  unless that link is passed over.
- The bytes to preserve cover all the days played, and not only the day on which the study breaks.
- Sizes are files' lengths, even if they're sparse. Folders and links count for no bytes, so a study
  that loses only a link has 0 bytes to preserve.

### Runs and cleanups
- `--now` takes the tree as it stands, and plays nothing before that time. What's due exactly at the
  start has already happened.
- At the same moment, runs land first, and then cleanups run in the order of their lines.
- A run follows links as they stand when it lands, even at its last name, and makes what's missing,
  even a link's target that was cleaned up. A folder that it reuses or a file that it replaces counts
  once. Finding a file for a folder, a folder for a file, or a link that has dangled since the survey
  is bad input.
- Pointing a `latest` link at a new run removes the old link, so it breaks a study that uses it.
- `**` leads through no link. A match is reported under its real path, but sorts by a path that one
  of the choices matches. Of those, it's the one through the fewest links, then that of the first
  choice in braces, and then the one that sorts first.
- Age goes by the time of modification, and a link's by its own. Adding a name to a folder or
  removing one makes the folder new again, as on Linux.
- Of two runs with the same time, the newer is the one whose path sorts last.
- Every cleanup is taken to succeed, whatever the permissions.
- A removal or a run is seen through every bind mount of its folder that's known.

### The report
- If the survey has to start again, the report is of the last survey alone.
- Future dates are flagged on all that the survey sees: what studies need, and what's in the folders
  that wildcards search.
- A rule is pointed out, but played as written, if:
  - its time never comes;
  - it's a cleanup that matches nothing on the disk, or keeps the newest but matches no run; or
  - it's a run whose `latest` link leads nowhere, or whose folder, up to the first `%`, isn't there.
- A `keep` rule matches a run if it matches what the run makes or reuses, or a folder on the run's
  path from the first `%` on. Each line's first run after the last day counts too. If that's needed
  to clear a rule, its path is surveyed, but it removes nothing and is never bad input.

### The rescue plan
- A SIZE has digits on both sides of any point. Its fraction of a byte is dropped before it's
  compared with `1000000TB`.
- A file with several hard links counts as one file. A study that needs it by a name that goes sooner
  adds no bytes, but is left out if the file can't be copied by then.
- A plan with no bytes to copy is done by the start, rounded up to the minute.
- `--files` prints the list even if the survey is incomplete. If the report can't be written to
  standard error, the list is still printed, and the exit code is 2.

### Ignoring
- `--ignore` refuses any pattern that's malformed for a cleanup. A choice that's empty, `.` or `..`
  matches nothing.
- A link that isn't ignored, to a file that is, needs each step whose name isn't ignored.
- An ignored link on the way to what can't be read is taken to lead to data. A study whose own path
  dangles is already broken, whatever its name.
