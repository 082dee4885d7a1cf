# Notes

## Open questions
None.

## What must always hold
1. My study is never called safe if a file, folder or link on the way to its data is going to go.
2. The day that I'm given is the first on which any of those goes: not later, and not earlier.
3. A rule that keeps the newest runs keeps just that many, and runs still to come count.
4. A file with a future date is flagged, and goes when the rule would take it by that date.
5. The bytes that I'm told to preserve cover every file that my study would lose, each once.
6. If the survey couldn't see something, it says so, and calls no study safe.
7. The survey changes nothing on my disk, except the access times of what it reads.
8. My study is never called safe if a run in the timetable is going to replace a file that it needs.
9. A cleanup chooses from just what its pattern would match at the moment that it runs.
10. If all was read, and I archive a plan's list today and put it back after the cleanups, each saved
    study has all the data that it has today.
11. A plan never takes more than my space, and at my rate nothing in it goes before it's copied.
12. A study is never left out of a plan for the sake of one that I named after it.
13. Ignoring names never changes what a cleanup or a run removes, or when, except through a bind
    mount that goes unseen because it's in what's passed over.
14. Ignoring names never makes a study lose anything more, or gives it more bytes to preserve.
15. A run lands just where `date` would put it, or its line is refused.
16. `keep ... by name` ranks each match by a path that the pattern really matches.
17. With the same rules file, a study's day and bytes don't depend on the folder that I work in.

In these, a study's data leaves out the files that I ignore, and what's only found by searching a
folder or following a link that's passed over. So an ignored link still counts if other data is
reached through it.

## Other rules
- A forecast product is a study, and each study gets one day.
- The bytes to preserve cover all the days played, and not only the day on which the study breaks.
- Of two runs with the same time, the newer is the one whose path sorts last.
- A file that's exactly as old as the limit goes.
- A study needs its own folder and those above it. A link to a folder needs all that's in that
  folder at the survey, and where its links lead. A hard link doesn't need the file's other names.
- Any `.` and `..` at the start of a study's name only say where it is. A later `..`, or one in a
  link's target, needs the folder that it leaves.
- A study with a link that dangles, even deep in a linked folder, is already broken and gets no day,
  unless that link is passed over.
- Pointing a `latest` link at a new run removes the old link, so it breaks a study that uses it.
- Sizes are files' lengths, even if they're sparse. Folders and links count for no bytes, so a study
  that loses only a link has 0 bytes to preserve.
- Age goes by the time of modification, and a link's by its own. Adding a name to a folder or
  removing one makes the folder new again, as on Linux.
- At the same moment, runs land first, and then cleanups run in the order of their lines. What's due
  exactly at the start has already happened.
- A run follows links as they stand when it lands, even at its last name, and makes what's missing,
  even a link's target that was cleaned up. A folder that's already there is given the new time, and
  a file is replaced. Either counts once. Finding a file for a folder, a folder for a file, or a link
  that has dangled since the survey is bad input.
- If a link that changes leads to a part of the disk that wasn't read, the survey starts again and
  reads that too. The report is of the last survey alone.
- A pattern leads through links, except by `**`. A match is reported under its real path, but sorts
  by a path that one of the choices matches. Of those, it's the one through the fewest links, then
  that of the first choice in braces, and then the one that sorts first.
- A removal or a run is seen through every bind mount of its folder that's known.
- A study that isn't there is bad input. One that can't be reached counts as unread, and so does a
  name that's too long for the disk.
- Every cleanup is taken to succeed, whatever the permissions.
- Future dates are flagged on all that the survey sees: what studies need, and what's in the folders
  that wildcards search. They don't change the exit code.
- A rule is pointed out if its time never comes, if it's a cleanup that matches nothing on the disk
  or keeps the newest but matches no run, or if it's a run whose `latest` link leads nowhere or
  whose folder, up to the first `%`, isn't there. It's still played as written.
- A `keep` rule matches a run if it matches what the run makes or reuses, or a folder on the run's
  path from the first `%` on. Each line's first run after the last day counts too. If that's needed
  to clear a rule, its path is surveyed, but it removes nothing and is never bad input.
- `--now` takes the tree as it stands, and plays nothing before that time.
- A SIZE has digits on both sides of any point. Its fraction of a byte is dropped before it's
  compared with `1000000TB`.
- In a plan, a file with several hard links counts as one file. A study that needs it by a name that
  goes sooner adds no bytes, but is left out if the file can't be copied by then.
- Two spellings of one study, such as `fog` and `fog/`, count as two, in the calendar and in a plan.
- A plan with no bytes to copy is done by the start, rounded up to the minute.
- `--files` prints the list even if the survey is incomplete. If the report can't be written to
  standard error, the list is still printed, and the exit code is 2.
- `--ignore` refuses any pattern that's malformed for a cleanup. The limit on choices is for each
  use. A choice that's empty, `.` or `..` matches nothing.
- A link that isn't ignored, to a file that is, still needs each step whose name isn't ignored.
- An ignored link on the way to what can't be read is taken to lead to data. A study whose own path
  dangles is already broken, whatever its name.
