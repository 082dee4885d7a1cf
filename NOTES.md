# Notes

## Open questions
- **Is a "forecast product" a study?** Taken to be so: each study gets one day.
- **Which bytes "must be preserved"?** Taken to be those of the files that the study needs and
  that cleanups remove within the weeks that are played, not only on the day that it breaks.
- **Which of two runs with the same time is the newer?** Taken to be the one whose path sorts last.
  `ls -t` chooses the other.
- **Is a file that is exactly as old as the limit removed?** Taken to be so, since a real job starts
  a moment after its minute.

## What must always hold
1. My study is never called safe if a file, folder or link on the way to its data is going to go.
2. The day that I'm given is the first on which any of those goes: not later, and not earlier.
3. A rule that keeps the newest runs keeps just that many, and runs still to come count.
4. A file with a future date is flagged, and goes when the rule would take it by that date.
5. The bytes that I'm told to preserve cover every file that my study would lose, each once.
6. If the survey couldn't see something, it says so, and calls no study safe.
7. The survey changes nothing on my disk.
