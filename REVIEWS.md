# Reviews

## 2027-01-06, at 0c3ee81
One bug was found. I tried the built server, and used uncommitted tests where a case needed another date:
- 1,500 random schedules with delays, excluded and canceled days and clock changes, against a separate model. All 63,684 runs agreed, as did their kinds of flag. For 500 of them, replaying `SHOW` and accepting published just the previewed times.
- Changing a delay or an excluded day just before and after a run, and on both sides of midnight.
- Odd delays, huge numbers, bad UTF-8, a line that's too long, the first and last dates, and a stranger's edits.
- Six operators accepting one job at once, with a watcher. Killing the server as it accepted a refresh of 20 jobs of 47,000 runs, seven times, which always left all of it or none. A second server on the same data, data behind a link, and each data file cut in half.

### Bug: a delay runs a finished run again, with no warning
In UTC, with 2027-01-07 (a Thursday) in the calendar `uk`, accept this before Wednesday's run:

    OPEN job
    SET ZONE utc
    SET SPAN 2027-01-04 2027-01-14
    SET DURATION 30m
    ADD CALENDAR uk
    ADD RULE weekly tue,wed AT 23:00 OR next

It runs on Wednesday the 6th at 23:00. After that, send `OPEN job`, `SET DELAY 2h`, `PREVIEW` and `ACCEPT`.

- **The right answer:** a `NOTE` that the first run may repeat Wednesday's, and `ERR repeats`. README.md promises that when the first run is "new and delayed past midnight, and the job has run since its typed time". It only excuses jobs with several rules or several times a day, and this has one of each. With `weekly wed` alone, the same steps do get the note and the refusal.
- **What it did:** there was no note, and a plain `ACCEPT` published Wednesday's run a second time. It did the same when the delay was set on Friday morning.

      RUN 2027-01-09T01:00Z 2027-01-09T01:30Z sat 2027-01-09T01:00+00:00 moved-from=2027-01-06 delayed=120m

### For the owner to decide
README.md or NOTES.md allows each of these, but each could hurt. I saw them all.

**A plain `ACCEPT` repeats a run, with no note:**
1. A job has `monthly last workday AT 18:00` and `weekly thu AT 09:00`. Friday 2027-01-29 is excluded, so month-end runs on Thursday. On Friday morning the exclusion is dropped, and month-end runs again. README.md names this gap, but rule 8 in NOTES.md makes no exception for it, and `LIST removed`, which README.md says to read, is empty.
2. A month-end job that ran at 09:00 is emptied, deleted and made again at noon for 18:00. It runs again that day.

**A plain `ACCEPT` loses a run:**

3. The job in 1 has no excluded day, and Friday is excluded on Thursday at 20:00. January has no month-end run. It's only listed as removed.
4. `monthly last workday AT 09:00,18:00` has its day excluded at noon. The 18:00 run is only listed as removed.
5. `daily AT 23:30` has a delay of 1h, which is set back to `0m` at 23:45. That night's run is only listed as removed. It's the same at 00:10, though README.md names only a job that "has run today". Going back is what the ticket asks for, so this one is likely to happen.
6. The job in 5, still delayed, is given a new span from today at 00:10. Today's 00:30 run is only listed as removed, since its own day was yesterday.
7. `monthly last day AT 23:00` is delayed by 1h, and New Year's Day is a holiday. The year-end run is listed as dropped and removed, with no note.

**A delay past midnight does something unexpected:**

8. It can make a run earlier. With 2030-12-25 excluded, `monthly 25 day AT 18:00 OR previous` starts on the 24th at 18:00. With a delay of 6h, it starts on the 24th at 00:00, which is 18 hours sooner, and so before any feed that it was waiting for.
9. `SET DELAY 6h` is `ERR bad` for `monthly last workday AT 18:00`, though the ticket allows 6h. But `monthly 31 day IN dec AT 18:00 OR previous`, which is also a last working day, takes it and starts on 2031-01-01. Should rule 4 cover that too?
10. `daily AT 18:00` with a delay of 6h and `ADD CANCELED 2030-12-25` starts a run on the 25th, and none on the 26th.
11. `weekly wed AT 23:00` has just run, and is delayed by 2h. Canceling that Wednesday, which is README.md's cure, removes the repeat. But `ACCEPT` still gets `ERR repeats`, now for next week's run.

## 2027-01-07, at 2aee6a2
One more bug was found. The code hasn't changed since the review above, so this one looked elsewhere. I tried the built server, and used uncommitted tests where a case needed another date:
- 398 random refreshes of eight jobs, with rivals in different zones and changing holidays and tables, against a separate model. All 47,094 runs agreed, as did `outdated`, the counts of changes and new overlaps, the overlap flags, `LIST dropped`, `removed` and `changes`, and what was published.
- Adding a rival, correcting a zone and undoing a holiday, during a run or just after one.
- Data from each of the three older layouts, after a kill and after a clean stop. It all opened as it was. The older programs refuse newer data, and leave it whole.
- A data folder replaced while in use, and a data file that can't grow. Both got `ERR down`, and lost nothing. Accepting the largest timetable 300 times left 5 MB.
- 500 followers woken at once to read 50,000 runs each, 200 strangers who never read, a flood of wrong tokens, a line cut short, half-closed connections, lines queued behind `WATCH`, and odd labels, offsets and times.
- A refresh of 250 ten-year jobs, each with 32 `monthly N workday` rules. It took 31 s.

### Bug: a preview misses an overlap with the job's own run, once that has begun
In UTC, with the span 2027-01-01 to 2027-12-31, publish these two. Neither avoids the other yet.
- `pay`: `monthly last workday AT 18:00`, which takes 8h
- `backup`: `once 2027-01-29 AT 23:00`, which takes 30m

At 18:05 on 2027-01-29, with `pay` running until 02:00, send `OPEN pay`, `ADD AVOID backup`, `PREVIEW` and `ACCEPT`.

- **The right answer:** the preview says that `pay` overlaps `backup` at 23:00, and a plain `ACCEPT` gets `ERR overlaps`. In NOTES.md, rule 5 says "If my job would run at the same time as one that it must avoid, the preview says so", and rule 10 says "A run that has begun counts for overlaps until it ends". There are still five hours in which to move the backup.
- **What it did:** there was no note or flag, `LIST overlaps` was empty, and a plain `ACCEPT` went through. `backup` is still published for 23:00.

      OK list=runs page=1/1 runs=11 overlaps=0 dropped=0 removed=0

  The same steps at 17:55 do get the flag and the refusal. So does a preview of `backup` straight after the `ACCEPT`, with `overlaps=pay@2027-01-29T18:00Z`.

### For the owner to decide
README.md or NOTES.md allows each of these, but each could hurt. I saw them all. The numbers go on from the list above.

**A plain `ACCEPT` publishes a run that you may not want, with no note:**

12. **Correcting a zone can run a nightly job twice.** London's table lacks 2027-10-31's change, so `daily AT 00:30` starts Monday's run an hour early, at 2027-10-31T23:30Z. At 23:45Z the change is added. `REFRESH` says `notes=0`, and publishes Monday's run again, at 2027-11-01T00:30Z. A job at 01:30 does get `ERR repeats`. This follows from "days are those of the draft's zone", but it isn't among README.md's limits.
13. **README.md's cure for a lost run can lead to a second payroll.** `monthly last workday AT 18:00` loses its run when Friday 2027-01-29 is made a holiday on Thursday at 20:00. It's made up with `ADD RULE once 2027-01-28 AT 21:00`, and runs. On Friday morning the holiday is deleted. `REFRESH` says `notes=0`, and publishes Friday's run too, against rule 8. It's the gap in 1, but here the job only has a second rule because README.md said to add one.
14. A month-end run is skipped with `ADD CANCELED 2027-01-29`, and that day then becomes a holiday. A refresh brings the run back on the 28th, and only lists it as added.

**A run is missing or misplaced, with no note:**

15. A `monthly last workday` job's span begins on 2027-01-29, which then becomes a holiday. January's run is only listed as removed. `LIST dropped` doesn't have it as `moved-out-of-span`.
16. A `once` rule for a day outside the span gives no run, and isn't in `LIST dropped`.
17. The span ends on 2030-12-31, and the calendar has nothing for 2031. No note says that it has run out, though the last runs depend on it. `monthly 1 day AT 09:00 OR previous` lacks the run on 31 December that New Year's Day would give it. `monthly last day AT 23:00`, delayed by 2h, starts on New Year's Day.

**A slip gets `OK`:**

18. Several jobs' commands are pasted at once, and the first `ACCEPT` is refused. The next `OPEN` is `ERR mode`, but the lines after it edit the first job's draft, and their `ACCEPT` publishes it. I got `report`'s new rule into `pay` that way.
19. `HOLIDAY uk 2030-12-24 2030-12-26` looks like `ADD EXCLUDED first last`, but saves one holiday, with the second date as its label.
20. `ZONE` replaces a table that a colleague has just saved, with no conflict. Should rule 6 cover zones too?
