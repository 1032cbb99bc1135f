# Reviews

## 2027-01-06, at 0c3ee81
One bug was found. I tried the built server, and used uncommitted tests where a case needed another date:
- 1,500 random schedules with delays, excluded and canceled days and clock changes, against a separate model. All 63,684 runs agreed, as did their kinds of flag. For 500 of them, replaying `SHOW` and accepting published just the previewed times.
- Changing a delay or an excluded day just before and after a run, and on both sides of midnight.
- Odd delays, huge numbers, bad UTF-8, a line that's too long, the first and last dates, and a stranger's edits.
- Six operators accepting one job at once, with a watcher. Killing the server as it accepted a refresh of 20 jobs of 47,000 runs, seven times, which always left all of it or none. A second server on the same data, data behind a link, and each data file cut in half.

### Bug: a delay runs a finished run again, with no warning
In UTC, with 2027-01-07 (a Thursday) in the calendar `uk`, accept this before Wednesday's run:

    OPEN job
    SET ZONE utc
    SET SPAN 2027-01-04 2027-01-14
    SET DURATION 30m
    ADD CALENDAR uk
    ADD RULE weekly tue,wed AT 23:00 OR next

It runs on Wednesday the 6th at 23:00. After that, send `OPEN job`, `SET DELAY 2h`, `PREVIEW` and `ACCEPT`.

- **The right answer:** a `NOTE` that the first run may repeat Wednesday's, and `ERR repeats`. README.md promises that when the first run is "new and delayed past midnight, and the job has run since its typed time". It only excuses jobs with several rules or several times a day, and this has one of each. With `weekly wed` alone, the same steps do get the note and the refusal.
- **What it did:** there was no note, and a plain `ACCEPT` published Wednesday's run a second time. It did the same when the delay was set on Friday morning.

      RUN 2027-01-09T01:00Z 2027-01-09T01:30Z sat 2027-01-09T01:00+00:00 moved-from=2027-01-06 delayed=120m

### For the owner to decide
README.md or NOTES.md allows each of these, but each could hurt. I saw them all.

**A plain `ACCEPT` repeats a run, with no note:**
1. A job has `monthly last workday AT 18:00` and `weekly thu AT 09:00`. Friday 2027-01-29 is excluded, so month-end runs on Thursday. On Friday morning the exclusion is dropped, and month-end runs again. README.md names this gap, but rule 8 in NOTES.md makes no exception for it, and `LIST removed`, which README.md says to read, is empty.
2. A month-end job that ran at 09:00 is emptied, deleted and made again at noon for 18:00. It runs again that day.

**A plain `ACCEPT` loses a run:**

3. The job in 1 has no excluded day, and Friday is excluded on Thursday at 20:00. January has no month-end run. It's only listed as removed.
4. `monthly last workday AT 09:00,18:00` has its day excluded at noon. The 18:00 run is only listed as removed.
5. `daily AT 23:30` has a delay of 1h, which is set back to `0m` at 23:45. That night's run is only listed as removed. It's the same at 00:10, though README.md names only a job that "has run today". Going back is what the ticket asks for, so this one is likely to happen.
6. The job in 5, still delayed, is given a new span from today at 00:10. Today's 00:30 run is only listed as removed, since its own day was yesterday.
7. `monthly last day AT 23:00` is delayed by 1h, and New Year's Day is a holiday. The year-end run is listed as dropped and removed, with no note.

**A delay past midnight does something unexpected:**

8. It can make a run earlier. With 2030-12-25 excluded, `monthly 25 day AT 18:00 OR previous` starts on the 24th at 18:00. With a delay of 6h, it starts on the 24th at 00:00, which is 18 hours sooner, and so before any feed that it was waiting for.
9. `SET DELAY 6h` is `ERR bad` for `monthly last workday AT 18:00`, though the ticket allows 6h. But `monthly 31 day IN dec AT 18:00 OR previous`, which is also a last working day, takes it and starts on 2031-01-01. Should rule 4 cover that too?
10. `daily AT 18:00` with a delay of 6h and `ADD CANCELED 2030-12-25` starts a run on the 25th, and none on the 26th.
11. `weekly wed AT 23:00` has just run, and is delayed by 2h. Canceling that Wednesday, which is README.md's cure, removes the repeat. But `ACCEPT` still gets `ERR repeats`, now for next week's run.
