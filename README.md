# Recurring Schedule Console

A TCP console for editing recurring job schedules. An operator builds a draft from repeat rules, exceptions, holiday calendars and a table of clock changes, pages through its runs, and accepts it. That publishes a timetable for other software to follow. The server doesn't run any jobs itself.

    stet build
    OPERATORS=ann:replace-with-a-random-token tmp/main --listen 127.0.0.1:7000 --data data

`OPERATORS` is a list of `name:token` pairs, with commas between them. Tokens aren't encrypted on their way, so listen on this machine only, or behind a tunnel.

## A session
Connect with `nc 127.0.0.1 7000`, and send:

    LOGIN replace-with-a-random-token
    ZONE london +00:00 2030-03-31T01:00Z +01:00 2030-10-27T01:00Z +00:00
    HOLIDAY uk 2030-04-19 Good Friday
    HOLIDAY uk 2030-04-22 Easter Monday
    OPEN payroll
    SET ZONE london
    SET SPAN 2030-03-01 2030-04-30
    SET DURATION 45m
    ADD CALENDAR uk
    ADD RULE monthly last workday AT 18:00
    ADD RULE monthly 19 day AT 09:00 OR next
    ADD RULE monthly last sun AT 01:30
    PREVIEW

The preview gives each run's start and end in UTC, its local time, and anything odd about it:

    RUN 2030-03-19T09:00Z 2030-03-19T09:45Z tue 2030-03-19T09:00+00:00
    RUN 2030-03-29T18:00Z 2030-03-29T18:45Z fri 2030-03-29T18:00+00:00
    RUN 2030-03-31T01:00Z 2030-03-31T01:45Z sun 2030-03-31T02:00+01:00 skipped-time=01:30
    RUN 2030-04-23T08:00Z 2030-04-23T08:45Z tue 2030-04-23T09:00+01:00 moved-from=2030-04-19
    RUN 2030-04-28T00:30Z 2030-04-28T01:15Z sun 2030-04-28T01:30+01:00
    RUN 2030-04-30T17:00Z 2030-04-30T17:45Z tue 2030-04-30T18:00+01:00
    OK list=runs page=1/1 runs=6 overlaps=0 dropped=0 removed=0

After `ACCEPT`, anyone can send `TIMETABLE payroll 2030-04-01T00:00Z 2` for the first two runs in April:

    RUN 2030-04-23T08:00Z 2030-04-23T08:45Z
    RUN 2030-04-28T00:30Z 2030-04-28T01:15Z
    OK version=4 runs=6 through=2030-04-30

## Commands
A request is one line, and only tokens and labels keep their case. A reply is any number of lines of data, and then `OK …` or `ERR code message` (src/refusal.stet explains the codes). `BYE reason` means that the server is closing the connection.

| Anyone | |
|-|-|
| `HELP`, `QUIT`, `LOGIN token` | |
| `ZONES`, `ZONE name`, `CALENDARS`, `CALENDAR name` | List them, or show one. |
| `SCHEDULES` | Lists what's published. One is `outdated` if its zone or a calendar has changed since a draft or a refresh of it was accepted. |
| `TIMETABLE name [after [count]]` | The published runs, all from one version. |
| `WATCH name version` | Replies with the version once it's different, or when you send another line. Version 0 means that it isn't published. |

| Operators | |
|-|-|
| `ZONE name offset [time offset]…` | Saves a whole table: the first offset, and then each change, in UTC. `ZONE utc +00:00` has none. |
| `HOLIDAY calendar date [label]` | Saves a holiday, and creates the calendar if it's new. |
| `DELETE HOLIDAY calendar date`, `DELETE ZONE\|CALENDAR\|SCHEDULE name` | A schedule is `busy` until all of its runs are over. |
| `OPEN name`, `SHOW`, `CLOSE` | Start a draft or go back to it, print the commands that rebuild it, or discard it. |
| `SET ZONE name`, `SET SPAN first last`, `SET DURATION 1h30m` | A preview needs all three. |
| `SET WEEKEND fri,sat\|none` | It's `sat,sun` at first. |
| `SET DELAY 30m` | Starts every run that much later, from `0m` to `6h`. See below. |
| `ADD\|DROP RULE pattern [IN mar,sep] AT 09:00,17:30 [OR previous\|next]` | See below. |
| `ADD\|DROP CALENDAR name` | Its holidays are excluded days. |
| `ADD\|DROP EXCLUDED first [last]` | More excluded days, for this job alone. |
| `ADD\|DROP CANCELED first [last]` | Drops the runs that land on these days, and moves nothing. |
| `ADD\|DROP AVOID name` | A published job that shouldn't run with this one. It applies both ways. |
| `PREVIEW`, `NEXT`, `BACK`, `PAGE n` | Page through the upcoming runs. `NOTE` lines warn of gaps, such as a calendar that has run out. Any edit ends the preview. |
| `LIST runs\|overlaps\|dropped\|removed` | Page through all runs, those that overlap, those that won't happen, or the published ones that the draft takes away. |
| `ACCEPT [ANYWAY]` | Publishes the preview and closes the draft. With an overlap, a repeat or a lost run, it needs `ANYWAY`. |
| `REFRESH [name…]`, `VIEW name`, `LIST changes` | Preview several published schedules together, in place of a draft. `ACCEPT` publishes them all, and `CLOSE` discards them. See below. |

The patterns are `daily`, `workdays`, `weekly mon,thu`, `every 14 days from DATE`, `once DATE` and `monthly N KIND`. N is 1 to 31, `last`, or negative to count from the end, and KIND is `day`, `workday` or a day of the week.

A working day is one that's neither excluded nor at the weekend. With `OR previous` or `OR next`, a run that's due on any other day moves to the nearest working day in that direction. Without it, the run stays put at the weekend, and is dropped on an excluded day.

A run's flags are `moved-from=DATE`, `delayed=90m`, `skipped-time=HH:MM`, `repeated-time`, `overlaps=JOB@START` and `previous-still-running`.

## After a refused `OPEN`
If you paste several jobs' commands and one `ACCEPT` is refused, the next `OPEN` is too. So that the lines after it don't change the wrong job, a refused `OPEN` *holds* the open draft or refresh, even if its name was bad. A refused `REFRESH` holds an open draft.

While it's held, `SET`, `ADD`, `DROP` and `ACCEPT` get `ERR mode` and change nothing. Other commands still work, including those that save a zone or a holiday. `OPEN` with the draft's own name replies `OK resumed` and ends the hold, keeping its edits and its preview. `CLOSE` ends it too, and so does a `REFRESH` that replaces the held one.

## Starting a job later
`SET DELAY 30m` adds that much, by the local clock, to the times of all the draft's rules, which keep the times that you typed. It replaces the delay before it, and `0m` means none. It's saved with the schedule, so `OPEN` and `REFRESH` use it. The flags for clock changes, overlaps and the checks below all go by the delayed starts.

A run that's delayed past midnight starts on the next day, even if that's at the weekend, canceled or after the span. Its pattern, the span, `ADD CANCELED` and `LIST dropped` go by its *own day*, which is the one before the delay. There are two exceptions:
- **No run starts on an excluded day.** It moves as its `OR` says, to the nearest working day that isn't followed by one. With no `OR`, it's dropped as `delayed-onto-excluded-day`. But a `monthly N workday` run moves even then: later if N is positive, and otherwise earlier.
- **A run for the last working day of the month starts on that day.** `SET DELAY` or `ADD RULE` is `ERR bad` if it would take `monthly last workday`, or `monthly last day` with `OR previous`, past midnight.

A run that's moved off an excluded day can even start earlier than it would with no delay. So the preview counts the days, from today on, on which the draft would have a run with no delay, but the delay takes that run onto an excluded day. The note doesn't stop an `ACCEPT`:

    NOTE the delay drops or moves runs before excluded days: days=2 first=2030-12-24

## Changing a job that has run
A changed holiday can move a run that has happened to a later day, or one that's still to come into the past. So a preview compares the draft with the job's *last run*, which is its latest that has begun, under any version. A run is *new* if the published timetable lacks it, and days are those of the draft's zone.

| When | The `NOTE` | A plain `ACCEPT` gets |
|-|-|-|
| The job has run today, and the draft has a new run today | `today's run at START is new, and the job already had one at LAST` | `ERR repeats` |
| Otherwise, the draft's first run is new, and its rules give no run on the day of the last run, whatever its span and its canceled days. Or it's new and delayed past midnight, and the job has run since its typed time, on the day that it would have with no delay | `the run at START may repeat the one at LAST` | `ERR repeats` |
| The draft's latest run whose time has passed is on a later day than the last run, or the job has never run. `LIST dropped` has it as `time-passed` | `the run at START has passed, and the job didn't run then` | `ERR misses`, if the draft also has no upcoming run on the day of the next published one |
| A shorter delay brings a published run that's still to come to a time that has passed, whatever other runs the job has | The same, with its `time-passed` line. They name the draft's latest run whose time has passed | `ERR misses` |

`ACCEPT ANYWAY` publishes just the previewed runs, so it doesn't make up for a lost one. There are two cures:
- To skip a repeat, cancel its own day, as in `ADD CANCELED 2030-05-31`. Canceling the day of a run that has passed says that you don't want it.
- To make up for a lost run, add a `once` rule for a time that's still to come, on a day that isn't excluded, as in `ADD RULE once 2030-05-30 AT 21:00`. That still needs `ANYWAY` if the next published run's day is left empty.

These checks are simple, and have limits:
- They sometimes warn of a harmless change of rules, such as moving a weekly job from Monday to Tuesday, or delaying a job past midnight. So a weekly job that has just run and is delayed past midnight can still get `ERR repeats`, for next week's run, after you cancel the repeat.
- Apart from the check of a shorter delay, they can miss a case in a job with several rules, or several times a day. Another run can be the last, the first or the latest to have passed, or can fill the day that a run has left. A run that's lost that way is in `LIST removed`, but a repeat is only among the runs.
- A `once` rule that makes up for a lost run is such a second rule. If the holiday is deleted after it has run, the month-end run comes back with no note, so cancel its day.
- A run that's moved back to the day of the last run or before it, as by a whole month of holidays, is only listed as removed. So is the 18:00 run of `monthly last workday AT 09:00,18:00`, if its day is excluded at noon.
- A new span that starts today leaves out a run that was delayed from yesterday. That's only listed as removed.
- Correcting a zone can put the last run on another day. A job at 00:30 that ran an hour early, before midnight by the new table, then runs again with no note.
- Deleting a schedule forgets its last run, so a new one of the same name can repeat it.

## A run in progress
If the job's run in progress shares time with a rival's run that isn't over, the preview says so, and a draft's plain `ACCEPT` gets `ERR overlaps`:

    NOTE the run in progress since 2030-05-31T18:00Z overlaps backup@2030-05-31T23:00Z

There's one note for each such rival, in order of name. It gives the job's earliest such run, and then the rival's. No edit shortens a run that has begun, so move the rival's run, or say `ANYWAY`. `overlaps=` and `LIST overlaps` cover only upcoming runs. A refresh has the note too, but isn't refused for it.

## Refreshing outdated jobs
`REFRESH` previews every outdated schedule as it's published, with the saved zones and calendars, all at one moment. `REFRESH name…` takes just those, outdated or not. Nothing is saved yet. After a new holiday on Friday 31 May, it might reply:

    JOB ledger added=1 removed=1 new-overlaps=0 notes=0
    JOB pay added=1 removed=1 new-overlaps=0 notes=0
    JOB report added=0 removed=0 new-overlaps=0 notes=0
    OK jobs=3 changed=2

- `added` counts the upcoming runs that the published timetable lacks, and `removed` those that it would lose. A job is *changed* if it has either.
- `new-overlaps` counts its upcoming runs that overlap a rival's, where at least one of the two is added. A rival in the refresh is judged by its previewed runs, and any other by its published ones. Runs that have begun still count.
- `notes` counts its preview's notes. The line ends with `repeats`, `misses` or both, where the checks above would refuse it.

`VIEW name` gives one job's notes and first page, with every overlap flagged, new or not. `NEXT`, `BACK`, `PAGE` and `LIST` then work as for a draft. `LIST changes` pages through all the jobs' changes:

    ADDED ledger 2030-05-29T18:00Z
    REMOVED ledger 2030-05-30T18:00Z
    ADDED pay 2030-05-30T18:00Z
    REMOVED pay 2030-05-31T18:00Z
    OK list=changes page=1/1 added=2 removed=2

`ACCEPT` publishes the whole refresh and closes it. A changed job gets a new version. An unchanged one only stops being outdated, so its `WATCH` keeps waiting, and a colleague's draft of it gets no conflict. A refusal changes nothing and leaves the refresh open. It's the first of these that applies to any job, and its message begins with the first such job by name:

| `ERR` | When | `ANYWAY` gets past it |
|-|-|-|
| `conflict` | The job has another version since the `REFRESH`, or is deleted | no |
| `stale` | Its preview is out of date, as for a draft, except that an unchanged job's runs may begin | no |
| `overlaps` | It has a new overlap | yes |
| `repeats`, then `misses` | As for a draft | yes |

A connection has a draft or a refresh, and never both. Another `REFRESH` replaces the open one unless it's refused, and leaves none open if nothing is outdated. Over 50,000 upcoming runs in a job, or 1,000,000 in all, is `ERR full`.

## Clock changes and followers
The console can't know whether a table of clock changes is complete. The preview notes a year of the span that has no change, or only one, unless the table has none at all. Neither note stops an `ACCEPT`. Check the table against its source.

`TIMETABLE` has only the previewed runs, so a new version lacks those that began before it was accepted. A follower should read ahead, and start any run that fell due before it saw the new version.

## Other limits
- Only `monthly last workday`, and `monthly last day` with `OR previous`, are kept from being delayed past midnight. `monthly 31 day IN dec` with `OR previous` isn't, and can start in January.
- Canceling goes by a run's own day. With `daily AT 18:00` and a delay of 6h, canceling the 25th leaves a run at 00:00 on the 25th, and none on the 26th.
- A canceled day only drops the runs that land on it. If it then becomes a holiday, its month-end run moves to the day before, and a refresh only lists that as added.
- If a holiday takes a `monthly last workday` run to before the span's first day, it's only listed as removed. A `once` rule for a day outside the span gives no run. Neither is in `LIST dropped`.
- A calendar is only checked for the years of the span. If that ends on 31 December, no note says that New Year's Day is missing, though it could move a run into the span, or a run could be delayed onto it.
- `HOLIDAY` saves one day, and takes a second date as its label.
- `ZONE` replaces the saved table with no conflict, even one that a colleague has just saved.

## What's proved
The proofs cover calls that return, and take the store's word for what its tables do.

**When runs start,** for every table of clock changes:
- A run starts on the local day of its delayed time, when the clocks first reach that time. If they jump from before that time into the next day, it starts in the minute before the jump.
- Each pattern, with or without `IN`, is due on just the days that it names. A moved run lands on the nearest working day in its direction, or if it's delayed past midnight, the nearest that isn't followed by an excluded day.
- With no delay, the rules call for just their typed times. A delay makes each of those times that much later by the clock, and neither adds a time nor takes one away. Past midnight, that's proved only of a job with no excluded days, since one can move or drop the run.
- A preview's timetable has every upcoming run that its rules call for, once each and in order, and no others. None starts on an excluded day. Times that fall on the same minute are one run, so a delay into a skipped hour can turn two runs into one.
- A job with one rule and one time has at most one run for each day. That covers each day of its span that isn't canceled, and whose delayed time is still to come. For those days, in the rule's months:
  - a `daily` or `workdays` job has one run for each working day, whatever its `OR` says, unless it's delayed onto an excluded day
  - a `daily` job with no `OR` also has one for a day at the weekend, unless that day or the one that it's delayed onto is excluded
  - a `monthly last workday` job has one on the month's last working day, and none on any other, with any delay that it may have. That no schedule has a longer one is checked on every edit.

Those are about one timetable. **From one version to the next,** whatever the holidays are now:
- Take a job whose one rule is `monthly last workday` at one time, and whose last run was at that time, with the draft's delay, in the same zone. If a draft has a new run in the month of that run, a repeat is found.
- If the day of the next published run is now excluded, and the draft calls for a run whose time has passed, on a later day than the last run or with no last run, a lost run is found. That holds for any rules.
- If a shorter delay brings a run to a time that has passed, and the draft lacks the upcoming start that it was published with, a lost run is found. That holds whatever other runs the job has. It's proved of a run whose published start is its own day and typed time plus the published delay, in the draft's zone, and only tested of one that a holiday had moved or that's retyped.

Other repeats and lost runs are only tested, and so is that a harmless change isn't taken for one.

**Previewing and accepting:**
- A preview is of the draft as it is now. It's given the saved zone, each of the draft's calendars and each rival, whichever of the two jobs names the other. It's only refused if its zone, its span, its duration or a calendar is missing, or it has over 50,000 runs.
- An upcoming run counts as an overlap exactly when it shares time with a rival's run, even one that began before that rival was last accepted. A published run counts as removed exactly when it's upcoming and the draft lacks it.
- An overlap of a run in progress is found exactly when such a run shares time with a rival's run that isn't over, among the runs that the two timetables have or remember. Which runs and rivals the notes name is only tested.
- An accepted draft stores the very timetable that its preview holds, with no run that's already past, and changes no other schedule. It only replaces the version that it was opened from.
- Whatever was saved since the preview, it's only accepted if its zone, calendars and rivals are still those that it was given. So no run is then on a saved holiday, and an upcoming run's overlap with a saved rival needs `ANYWAY` (src/freshness.stet).
- A preview isn't accepted if one of the job's published runs has begun since it was made.
- A preview is accepted if it has the same rivals, no change has been saved to them or to its zone, calendars or schedule, its runs and those that it takes away are all to come, and there's room. If it has found an overlap, a repeat or a lost run, it's only accepted with `ANYWAY`. A refusal changes nothing.
- A held draft keeps its schedule, and stays held until it's closed or opened by its own name. A held refresh stays held until it's closed or replaced. Neither is handed over to be published. That a refused `OPEN` or `REFRESH` starts the hold is only tested.

**Refreshing:**
- Each job in a refresh has the preview that a draft of its published schedule would have, except that a rival in the refresh is given its previewed runs. A run counts as added, and an overlap as new, exactly as described above.
- An accepted refresh gives each changed job a new version with the very timetable that its preview holds, and leaves every other schedule as it was. A refusal changes nothing.
- It's accepted exactly when each job has the same version, rivals and revisions, each changed job's runs and those that it takes away are all to come, and either no job has a new overlap, a repeat or a lost run, or you say `ANYWAY`.
- Whatever was saved since the `REFRESH`, once it's accepted each of its jobs, changed or not, has just the previewed runs after that moment. They take as long as before, and none is on a saved holiday. Without `ANYWAY`, no job has gained a run that shares time with a rival's published run, even one that has begun (src/freshness.stet).

**What people read:**
- The pages of `LIST runs`, taken together, have one `RUN` line for each run, in order, whose text gives its start and its end. Those of `LIST overlaps` do the same for the overlapping runs. The rest of each line is only tested.
- `TIMETABLE` has one such line for each published run, or for each in its window, and no other line of data.

**What's saved:**
- Only a connection that gave a valid token saves anything, and it gets `OK` only once the store has confirmed the change.
- Saving or deleting a zone, a holiday or a calendar leaves every published timetable as it was.
- A zone, a calendar or a schedule that changes gets a new revision.
- A schedule is only published if its zone and calendars exist. They aren't deleted while a published schedule is found to use them. Finding such a schedule is only tested.
- A schedule isn't deleted until all of its runs, under any version, are over. This rule and the three above are also checked on every change.
- A holiday stays in its calendar when others are saved or deleted. An excluded day, a calendar or a job to avoid stays in a draft until it's dropped, and an edit that's refused changes nothing.
- `SET DELAY` changes nothing in a schedule but its delay, and no other edit changes that. Accepting a draft saves its delay, and accepting a refresh keeps each job's.

## What's only tested
- Reading commands, the other edits of a draft, and passing each request and its reply between the connection and the proved functions. That includes the time now, and that `OPEN` starts from the saved schedule, with its delay and its version.
- That `SET DELAY` takes every delay that it should, and that no delay takes `monthly last day` with `OR previous` past midnight.
- Which way a `monthly N workday` run with no `OR` moves when it's delayed onto an excluded day, and that any other with no `OR` is dropped.
- A run's local time and flags, the counts after `OK`, the list of dropped runs, the `REMOVED` lines, the notes, `outdated`, `SHOW` and `WATCH`.
- Which jobs a `REFRESH` takes, its limits, its `JOB` lines, `VIEW`, `LIST changes`, which refusal comes first, and that an accepted job stops being outdated.
- Surviving a crash or a full disk, operators who act at the same time, and that a stranger learns nothing of a token or a draft.

src/pages.tests compares every page of a preview with a slow model. src/scenes/models/ compares the server with a plain one, with a diary of runs as the days pass, with a month-end job whose holidays come and go, with a plain refresh, and with a model of pasted lines. src/changeover.tests follows each run of a job from one delay to another. test/largest_schedule.py and test/largest_refresh.py run the built server with the largest schedule and the largest refresh. slow/full_store.py and slow/full_refresh.py fill the whole store.
