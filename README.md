# Recurring Schedule Console

A TCP console for editing recurring job schedules. An operator builds a draft from repeat rules, exceptions, holiday calendars and a table of clock changes, pages through its runs, and accepts it. That publishes a timetable for other software to follow. The server doesn't run any jobs itself.

    stet build
    OPERATORS=ann:replace-with-a-random-token tmp/main --listen 127.0.0.1:7000 --data data

`OPERATORS` is a list of `name:token` pairs, with commas between them. Tokens aren't encrypted on their way, so listen on this machine only, or behind a tunnel.

## A session
Connect with `nc 127.0.0.1 7000`, and send:

    LOGIN replace-with-a-random-token
    ZONE london +00:00 2030-03-31T01:00Z +01:00 2030-10-27T01:00Z +00:00
    HOLIDAY uk 2030-04-19 Good Friday
    HOLIDAY uk 2030-04-22 Easter Monday
    OPEN payroll
    SET ZONE london
    SET SPAN 2030-03-01 2030-04-30
    SET DURATION 45m
    ADD CALENDAR uk
    ADD RULE monthly last workday AT 18:00
    ADD RULE monthly 19 day AT 09:00 OR next
    ADD RULE monthly last sun AT 01:30
    PREVIEW

The preview gives each run's start and end in UTC, its local time, and anything odd about it:

    RUN 2030-03-19T09:00Z 2030-03-19T09:45Z tue 2030-03-19T09:00+00:00
    RUN 2030-03-29T18:00Z 2030-03-29T18:45Z fri 2030-03-29T18:00+00:00
    RUN 2030-03-31T01:00Z 2030-03-31T01:45Z sun 2030-03-31T02:00+01:00 skipped-time=01:30
    RUN 2030-04-23T08:00Z 2030-04-23T08:45Z tue 2030-04-23T09:00+01:00 moved-from=2030-04-19
    RUN 2030-04-28T00:30Z 2030-04-28T01:15Z sun 2030-04-28T01:30+01:00
    RUN 2030-04-30T17:00Z 2030-04-30T17:45Z tue 2030-04-30T18:00+01:00
    OK list=runs page=1/1 runs=6 overlaps=0 dropped=0 removed=0

After `ACCEPT`, anyone can send `TIMETABLE payroll 2030-04-01T00:00Z 2` for the first two runs in April:

    RUN 2030-04-23T08:00Z 2030-04-23T08:45Z
    RUN 2030-04-28T00:30Z 2030-04-28T01:15Z
    OK version=4 runs=6 through=2030-04-30

## Commands
A request is one line, and only tokens and labels keep their case. A reply is any number of lines of data, and then `OK …` or `ERR code message` (src/refusal.stet explains the codes). `BYE reason` means that the server is closing the connection.

| Anyone | |
|-|-|
| `HELP`, `QUIT`, `LOGIN token` | |
| `ZONES`, `ZONE name`, `CALENDARS`, `CALENDAR name` | List them, or show one. |
| `SCHEDULES` | Lists what's published. One is `outdated` if its zone or a calendar has changed since. |
| `TIMETABLE name [after [count]]` | The published runs, all from one version. |
| `WATCH name version` | Replies with the version once it's different, or when you send another line. Version 0 means that it isn't published. |

| Operators | |
|-|-|
| `ZONE name offset [time offset]…` | Saves a whole table: the first offset, and then each change, in UTC. `ZONE utc +00:00` has none. |
| `HOLIDAY calendar date [label]` | Saves a holiday, and creates the calendar if it's new. |
| `DELETE HOLIDAY calendar date`, `DELETE ZONE\|CALENDAR\|SCHEDULE name` | |
| `OPEN name`, `SHOW`, `CLOSE` | Start a draft, print the commands that rebuild it, or discard it. |
| `SET ZONE name`, `SET SPAN first last`, `SET DURATION 1h30m` | A preview needs all three. |
| `SET WEEKEND fri,sat\|none` | It's `sat,sun` at first. |
| `ADD\|DROP RULE pattern [IN mar,sep] AT 09:00,17:30 [OR previous\|next]` | See below. |
| `ADD\|DROP CALENDAR name` | Its holidays are excluded days. |
| `ADD\|DROP EXCLUDED first [last]` | More excluded days, for this job alone. |
| `ADD\|DROP CANCELED first [last]` | Drops the runs that land on these days, and moves nothing. |
| `ADD\|DROP AVOID name` | A published job that shouldn't run with this one. It applies both ways. |
| `PREVIEW`, `NEXT`, `BACK`, `PAGE n` | Page through the upcoming runs. `NOTE` lines warn of gaps, such as a calendar that has run out. Any edit ends the preview. |
| `LIST runs\|overlaps\|dropped\|removed` | Page through all runs, those that overlap, those that won't happen, or the published ones that the draft takes away. |
| `ACCEPT [ANYWAY]` | Publishes the preview and closes the draft. With overlaps, it needs `ANYWAY`. |

The patterns are `daily`, `workdays`, `weekly mon,thu`, `every 14 days from DATE`, `once DATE` and `monthly N KIND`. N is 1 to 31, `last`, or negative to count from the end, and KIND is `day`, `workday` or a day of the week.

A working day is one that's neither excluded nor at the weekend. With `OR previous` or `OR next`, a run that's due on any other day moves to the nearest working day in that direction. Without it, the run stays put at the weekend, and is dropped on an excluded day.

A run's flags are `moved-from=DATE`, `skipped-time=HH:MM`, `repeated-time`, `overlaps=JOB@START` and `previous-still-running`.

## What's proved
These hold for every table of clock changes, and for any preview that isn't refused as too large.
- A run starts on its own local day, when the clocks first reach its time. If they jump from before that time into the next day, it starts in the minute before the jump.
- A job with one daily rule and one time has exactly one run on each upcoming day of its span that isn't excluded or canceled.
- No run starts on a holiday in the calendars that the preview was given, or on a day that the draft excludes. A moved run lands on the nearest working day in its direction.
- A preview's timetable has every upcoming run that its rules call for, once each and in order, and no others.
- `monthly last workday` is due on just the working day that no other follows before the month's end. Finding that end, `IN`, and the days on which the other patterns are due are only tested.
- A run is counted as an overlap exactly when it shares time with a run of one of the jobs that the preview was given. Finding those jobs and calendars is only tested.
- An accepted draft stores the very timetable that its preview holds, with no run that's already past, and changes no other schedule. It only replaces the version that it was opened from, and only has overlaps if the operator allowed them.

Two rules are checked on every change: whatever changes gets a new revision, and a zone or a calendar that's in use isn't deleted.

The rest is only tested. That includes reading commands, writing the pages and the timetable, the flags and notes, logging in, refusing a preview whose zone, calendars or rivals have changed, and surviving a crash. The planner is also compared with a slow model. test/run.py runs the built server with the largest schedule, and slow/full_store.py fills the whole store.
