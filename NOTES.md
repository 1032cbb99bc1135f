# Notes

## Rules that must always hold
1. The times that are published are exactly the times that I previewed, in a draft or in a refresh.
2. Once I'm told that a timetable is published, it survives a crash. A timetable or a refresh is published whole or not at all, for any reader and after any crash.
3. I can't accept a preview that's out of date, or overwrite a colleague's work without knowing.
4. After a refused `OPEN`, nothing edits or publishes what was open, until I go back to it.
5. My job has just the runs that its rules give, at the times that I typed, unless I give it a delay. It keeps a delay until I change it, through any refresh or restart.
6. My daily job runs once on a day when its hour is skipped or repeated.
7. No run is ever on an excluded day, even one that was moved off a holiday.
8. A job for the last working day of the month runs on that day, and on no other.
9. If my job would run at the same time as one that it must avoid, the preview says so. A run that has begun counts until it ends, in either job's preview. A refresh never makes two rivals newly overlap, unless I say `ANYWAY`.
10. No change of holidays gives my month-end job a second run in a month, unless I say `ANYWAY`. With several rules, another run can hide it. That includes a `once` rule that made up for a lost run.
11. If a new holiday moves my month-end run to a time in the span that has passed, on a later day than the job's last run or before it has ever run, the preview says so, and I must say `ANYWAY`. With several rules, another run can hide it.
12. A shorter delay never takes my next run into the past and loses it, unless I say `ANYWAY`.

## Other rules
These are the ones that neither SPEC.md nor README.md gives.

**Runs**
- A run belongs to the span that it lands in, before any delay. `IN` names the months in which it's due, before it's moved or delayed.
- A month that has no 31st, or no fifth Friday, has no run. The preview lists it as dropped.
- A run is over at its end, so one that starts as another ends doesn't overlap it. Durations are real time, whatever the clocks do.
- Runs that become one, by falling on the same minute, count once toward the limit.

**Repeats and lost runs**
- A delayed run that a holiday merges with another day's is still that run. So with `daily AT 23:00 OR next`, the run after a holiday can be a repeat of the eve's, or be lost to a shorter delay, though its own day has a run either way. If several days' runs are merged, the check for a repeat goes by the earliest.
- A shorter delay needs `ANYWAY` for any published run that it loses, and not just the next one. That includes one that a holiday had moved, and one whose place another run takes. It doesn't if the draft keeps every published time.
- If the same draft also retypes a rule, changes the zone or loses a holiday, a passed run can't be matched with its published start. It counts as lost if the published delay would leave it still to come, and the next published run either would have passed with the shorter delay, or looks to be that run moved on.

**Previews**
- The dropped runs are listed from today on, apart from the one that's `time-passed`.
- The note of runs that a delay drops or moves counts today even if that run's time has passed. It doesn't count a day that's canceled or outside the span, and a refresh has it too.
- The notes on a zone's table are for each year that's left of the span. A change belongs to its year in UTC.
- An overlap of a run in progress is judged when the preview is made. If either run ends after that, a plain `ACCEPT` is still refused until you `PREVIEW` again.

**Published timetables**
- A run that began under an earlier version, even in the minute of the `ACCEPT`, leaves `TIMETABLE`, but still counts for `previous-still-running`.
- A timetable never changes or extends itself. It ends with its span, which a refresh doesn't extend.

**Refreshes**
- A refresh's rivals are checked as they were before any of it is published, so its own new versions don't make it out of date. Each changed job gets a version of its own, in order of name.
- `NEXT`, `BACK` and `PAGE` turn whichever list was shown last. `LIST runs`, `overlaps`, `dropped` and `removed` are of the job that was viewed last, even after `LIST changes`, and are `ERR mode` until one has been.

**Connections**
- Any refused line whose first word is `OPEN` or `REFRESH` counts for a hold, even with no name, several, or one that isn't UTF-8. A `SET`, `ADD` or `DROP` that can't be read still gets its own refusal during a hold.
- A connection closes after an hour of silence, even one that's waiting in `WATCH`. A draft or a refresh is lost when its connection closes.
- A wrong token closes the connection. So does an unknown command, before logging in.
