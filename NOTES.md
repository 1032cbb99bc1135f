# Notes

## Open questions
- **When does a job run if the clocks skip its time?** SPEC.md only says that it runs once that day. It runs as soon as the clocks have changed, so 02:30 becomes 03:00. If they jump into the next day, it runs in the minute before they do. A repeated time runs the first time round.
- **Should an overlap stop a draft from being accepted?** SPEC.md only says to flag it. A plain `ACCEPT` is refused, and `ACCEPT ANYWAY` goes through.
- **Who may edit?** SPEC.md doesn't say. Editing takes an operator's token, and anyone who can connect may read.

## Rules that must always hold
1. The times that are published are exactly the times that I previewed.
2. My daily job runs once on a day when its hour is skipped or repeated.
3. A run that's moved off a holiday never lands on another excluded day. No run is ever on one.
4. A job for the last working day of the month runs on that day, and on no other.
5. If my job would run at the same time as one that it must avoid, the preview says so.
6. I can't accept a preview that's out of date, or overwrite a colleague's work without knowing.
7. Once I'm told that a timetable is published, it survives a crash, and nobody ever reads half of it.
