# Notes

## Open questions
- **Should a draft be refused if it runs a job a second time?** If the job has run today and the draft adds another run today, the preview warns, and a plain `ACCEPT` goes through. Across days there's no warning at all: if a month-end job ran on Friday because Monday was a holiday, and that holiday is then deleted, the next draft runs it on Monday too. Either could need `ANYWAY` instead.
- **Should a run that's moved back to a time that has passed be listed as dropped?** It isn't, since it may well have run. So a new job that's due tomorrow, on a holiday, can lose that run without a word. If the run was already published for tomorrow, it's listed as removed.
- **May a schedule be deleted while its last run is still going?** Yes, and its runs then stop counting, for overlaps and for a new schedule of the same name. The deletion could be refused until the run ends, which can take 31 days.
- **Should `TIMETABLE` keep a run that has just begun?** No, it has just the previewed runs. So if a draft is accepted at 09:00, a follower that hasn't yet started the 09:00 run won't find it there.
- **Should a zone say how far its table goes?** It doesn't, so the preview only warns of a whole year with no changes. A table that has March's change and lacks October's puts the winter's runs an hour out, with no note.
- **When does a job run if the clocks skip its time?** SPEC.md only says that it runs once that day. It runs as soon as the clocks have changed, so 02:30 becomes 03:00. If they jump into the next day, it runs in the minute before they do. A repeated time runs the first time round.
- **Should an overlap stop a draft from being accepted?** SPEC.md only says to flag it. A plain `ACCEPT` is refused, and `ACCEPT ANYWAY` goes through.
- **Is the weekend excluded?** No. A daily job runs at the weekend, but a run is never moved onto it, and it has no working days.
- **Should a timetable extend itself?** No, since nobody would have previewed the new times. Somebody has to accept a longer span before it ends.
- **Who may edit?** SPEC.md doesn't say. Editing takes an operator's token, and anyone who can connect may read.

## Rules that must always hold
1. The times that are published are exactly the times that I previewed.
2. My daily job runs once on a day when its hour is skipped or repeated.
3. A run that's moved off a holiday never lands on another excluded day. No run is ever on one.
4. A job for the last working day of the month runs on that day, and on no other.
5. If my job would run at the same time as one that it must avoid, the preview says so.
6. I can't accept a preview that's out of date, or overwrite a colleague's work without knowing.
7. Once I'm told that a timetable is published, it survives a crash, and nobody ever reads half of it.

## Other rules
- Accepting a draft replaces the whole timetable with the draft's upcoming runs. A run that began under an earlier version leaves `TIMETABLE`, but still counts for overlaps, `previous-still-running` and the warning of a second run today.
- A published timetable never changes by itself. A new holiday only marks it `outdated`, and it ends with its span, until somebody accepts a new draft.
- A preview is out of date once its zone, one of its calendars or a rival's timetable has changed, or once one of its runs, or a published run that it would take away, has begun.
- A draft is lost when its connection closes, which it does after an hour of silence. So does a connection that's waiting in `WATCH`.
- Runs that fall on the same minute become one, and count once toward the limit.
- The dropped runs are listed from today on.
- A month that has no 31st, or no fifth Friday, has no run. The preview lists it as dropped.
- A run belongs to the span that it lands in. `IN` names the months in which it's due, before it's moved.
- A run is over at its end, so one that starts as another ends doesn't overlap it. Durations are real time, whatever the clocks do.
- A schedule can only be deleted once it has no upcoming runs, and a zone or a calendar once no published schedule uses it.
- A clock change moves the clocks by less than 24 hours, so no date is skipped. Offsets are within 18 hours of UTC, and dates are from 1970 to 9998.
- A wrong token closes the connection. So does an unknown command, before logging in.
- The server has room for 1,000 each of schedules, zones and calendars. A zone has up to 200 changes, a calendar 1,000 holidays, and a line 8,192 bytes.
- A schedule has up to 3,660 days, 50,000 runs, 32 rules of 288 times, 16 calendars, 64 jobs to avoid, 4,000 excluded days and 4,000 canceled ones. A run takes up to 31 days.
