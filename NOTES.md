# Notes

## Open questions
- **Should a shorter delay also need `ANYWAY` if the run that it loses isn't the next one?** It does. That can happen once the next run is canceled, or if a holiday had moved the lost one behind it.
- **If a holiday merges a delayed run with another day's, is it still that run?** It is. So with `daily AT 23:00 OR next`, the run after a holiday can be a repeat of the eve's, or be lost to a shorter delay, though its own day has a run either way.

## Rules that must always hold
1. The times that are published are exactly the times that I previewed.
2. My daily job runs once on a day when its hour is skipped or repeated.
3. A run that's moved off a holiday never lands on another excluded day. No run is ever on one.
4. A job for the last working day of the month runs on that day, and on no other.
5. If my job would run at the same time as one that it must avoid, the preview says so.
6. I can't accept a preview that's out of date, or overwrite a colleague's work without knowing.
7. Once I'm told that a timetable is published, it survives a crash, and nobody ever reads half of it.
8. No change of holidays gives my month-end job a second run in a month, unless I say `ANYWAY`. With several rules, another run can hide it. That includes a `once` rule that made up for a lost run.
9. If a new holiday moves my month-end run to a time in the span that has passed, on a later day than the job's last run or before it has ever run, the preview says so, and I must say `ANYWAY`. With several rules, another run can hide it.
10. A run that has begun counts for overlaps until it ends, in either job's preview.
11. A refresh is published whole or not at all, for any reader and after any crash, with just the times that it previewed.
12. A refresh never makes two rivals newly overlap, unless I say `ANYWAY`.
13. A job with no delay has just the runs that its rules give, at the times that I typed.
14. A job keeps its delay until I change it, through any refresh or restart.
15. A shorter delay never takes my next run into the past and loses it, unless I say `ANYWAY`.
16. After a refused `OPEN`, nothing edits or publishes what was open, until I go back to it.

## Other rules
- A run that a delay takes past midnight starts on the next day, even at the weekend. Its pattern, `IN`, the span, the canceled days and `LIST dropped` go by its day before the delay.
- If that next day is excluded, the run moves as its `OR` says, until neither day is. With no `OR` it's dropped, unless its pattern is `monthly N workday`, which never loses a run to a holiday. That moves later if N counts from the month's start, and earlier if from its end.
- The note of runs that a delay drops or moves counts today even if that run's time has passed. It doesn't count a day that's canceled or outside the span, and a refresh has it too.
- A `SET DELAY` or an `ADD RULE` is `ERR bad` if a rule for the last working day would then start after midnight. That's `monthly last workday`, or `monthly last day` with `OR previous`.
- A draft's first run may be a repeat if it's new, a delay takes it past midnight, and the job has run since its typed time, on the day that it would have with no delay. If several days' runs are moved together, that's the earliest of them.
- The checks for a repeat and a lost run go by the days on which runs start. So a delay that first takes a job past midnight, or brings it back, can need `ANYWAY` though it's harmless.
- A shorter delay needs `ANYWAY` if it brings any published run that's still to come to a time that has passed, even one that a holiday had moved, or one whose place another run takes. It doesn't if the draft keeps every published time. Canceling the run's own day in the draft says that you don't want it.
- If the same draft also retypes a rule, changes the zone or loses a holiday, a passed run can't be matched with its published start. It counts as lost if the published delay would leave it still to come, and the next published run either would have passed with the shorter delay, or looks to be that run moved on.
- A job whose time the clocks skip runs as soon as they've changed, so 02:30 becomes 03:00. If they jump into the next day, it runs in the minute before they do. A repeated time runs the first time round.
- The weekend isn't excluded. A daily job runs then, but an `OR` never moves a run onto it, and it has no working days.
- Editing takes an operator's token, and anyone who can connect may read.
- An overlap stops a plain `ACCEPT`, and `ACCEPT ANYWAY` goes through.
- An overlap of a run in progress is judged when the preview is made. If either run ends after that, a plain `ACCEPT` is still refused until you `PREVIEW` again.
- The refusals of an `ACCEPT` come in this order: `conflict`, `stale`, `overlaps`, `repeats`, `misses` and `full`. Each changes nothing, and leaves the preview open.
- Any other check for a lost run goes by days. A run that's moved back to the day of the last run, or before it, is listed as removed, with no note, and a plain `ACCEPT` goes through. That happens if Friday is made a holiday between a month-end job's 09:00 run and its 18:00 one, or if a whole month is holidays.
- A deleted schedule's last run isn't remembered, so a new schedule of the same name can repeat it with no note.
- `TIMETABLE` has just the previewed runs, so it lacks one that began in the minute of the `ACCEPT`.
- Accepting a draft replaces the whole timetable with the draft's upcoming runs. A run that began under an earlier version leaves `TIMETABLE`, but still counts for overlaps and `previous-still-running`, and as the job's last run.
- A published timetable never changes or extends itself. A new holiday only marks it `outdated`, until somebody accepts a draft or a refresh of it. It ends with its span, which a refresh doesn't extend.
- A preview is out of date once its zone, one of its calendars or a rival's timetable has changed, or once one of its runs, or a published run that it would take away, has begun. In a refresh, an unchanged job's runs may begin without that.
- A refresh's rivals are checked as they were before any of it is published, so its own new versions don't make it out of date. Each changed job gets a version of its own, in order of name.
- A `REFRESH` that finds nothing outdated also discards the refresh that was open.
- In a refresh, `NEXT`, `BACK` and `PAGE` turn whichever list was shown last. `LIST runs`, `overlaps`, `dropped` and `removed` are of the job that was viewed last, even after `LIST changes`, and are `ERR mode` until one has been.
- Zones and holidays can be saved while a refresh is open, as they can with a draft.
- Any refused line whose first word is `OPEN` or `REFRESH` counts for a hold, even with no name, several, or one that isn't UTF-8. A `SET`, `ADD` or `DROP` that can't be read still gets its own refusal during a hold.
- A draft or a refresh is lost when its connection closes, which it does after an hour of silence. So does a connection that's waiting in `WATCH`.
- Runs that fall on the same minute become one, and count once toward the limit.
- The dropped runs are listed from today on, apart from the one that's `time-passed`.
- A month that has no 31st, or no fifth Friday, has no run. The preview lists it as dropped.
- A run belongs to the span that it lands in, before any delay. `IN` names the months in which it's due, before it's moved.
- A run is over at its end, so one that starts as another ends doesn't overlap it. Durations are real time, whatever the clocks do.
- A schedule can only be deleted once it has no upcoming runs and every run that has begun, under any version, is over, and a zone or a calendar once no published schedule uses it.
- The notes on a zone's table are for each year that's left of the span. A change belongs to its year in UTC, and a table with no changes at all gets no note.
- A clock change moves the clocks by less than 24 hours, so no date is skipped. Offsets are within 18 hours of UTC, and dates are from 1970 to 9998.
- A wrong token closes the connection. So does an unknown command, before logging in.
- The server has room for 1,000 each of schedules, zones and calendars. A zone has up to 200 changes, a calendar 1,000 holidays, and a line 8,192 bytes.
- A schedule has up to 3,660 days, 50,000 runs, 32 rules of 288 times, 16 calendars, 64 jobs to avoid, 4,000 excluded days and 4,000 canceled ones. A run takes up to 31 days.
