# Recurring Schedule Console

This is a TCP server for an operations team whose jobs run on recurring schedules, such as a payroll on the last working day of each month. Holidays and clock changes can move such a job in ways that nobody expected, so the console shows every upcoming run before anything is published.

An operator builds a *draft* of a job from rules, exceptions, holiday calendars and a table of clock changes. The *preview* lists the draft's runs, and flags any that overlap a *rival*, which is a job that it shouldn't run with. Accepting the draft publishes exactly those times, as a *timetable* for other software to follow. The server doesn't run any jobs itself.

## Publishing a timetable
Build the server and start it. `OPERATORS` lists who may edit, as `name:token` pairs with commas between them, and `--data` names the folder where everything is saved.

    stet build
    OPERATORS=ann:replace-with-a-random-token tmp/main --listen 127.0.0.1:7000 --data data

In another terminal, connect with `nc 127.0.0.1 7000`, or any other client that sends lines of text. These lines log in, save London's clock changes and two holidays, and draft a job with three rules. Each of them gets a reply that begins with `OK`.

    LOGIN replace-with-a-random-token
    ZONE london +00:00 2030-03-31T01:00Z +01:00 2030-10-27T01:00Z +00:00
    HOLIDAY uk 2030-04-19 Good Friday
    HOLIDAY uk 2030-04-22 Easter Monday
    OPEN payroll
    SET ZONE london
    SET SPAN 2030-03-01 2030-04-30
    SET DURATION 45m
    ADD CALENDAR uk
    ADD RULE monthly last workday AT 18:00
    ADD RULE monthly 19 day AT 09:00 OR next
    ADD RULE monthly last sun AT 01:30

Now send `PREVIEW`. It gives each run's start and end in UTC, its local time, and anything odd about it. Here the clocks skip 01:30 on 31 March, and Easter moves the run of 19 April.

    RUN 2030-03-19T09:00Z 2030-03-19T09:45Z tue 2030-03-19T09:00+00:00
    RUN 2030-03-29T18:00Z 2030-03-29T18:45Z fri 2030-03-29T18:00+00:00
    RUN 2030-03-31T01:00Z 2030-03-31T01:45Z sun 2030-03-31T02:00+01:00 skipped-time=01:30
    RUN 2030-04-23T08:00Z 2030-04-23T08:45Z tue 2030-04-23T09:00+01:00 moved-from=2030-04-19
    RUN 2030-04-28T00:30Z 2030-04-28T01:15Z sun 2030-04-28T01:30+01:00
    RUN 2030-04-30T17:00Z 2030-04-30T17:45Z tue 2030-04-30T18:00+01:00
    OK list=runs page=1/1 runs=6 overlaps=0 dropped=0 removed=0

Send `ACCEPT` to publish those runs.

    OK version=4 runs=6

Anyone can now read them, without logging in. `TIMETABLE payroll 2030-04-01T00:00Z 2` asks for the first two in April.

    RUN 2030-04-23T08:00Z 2030-04-23T08:45Z
    RUN 2030-04-28T00:30Z 2030-04-28T01:15Z
    OK version=4 runs=6 through=2030-04-30

`QUIT` closes the connection, and Ctrl-C stops the server. Before you rely on it, read its [limits](#limits).

## What's proved
`stet prove` checks these for every input. The proofs cover calls that return, and take the store's word for what its tables do. The [reference](#reference) explains the terms.

**Runs start when they should.**
- A preview has every upcoming run that its rules call for, once each and in order, and no others. None starts on an excluded day, and a moved one lands on the nearest day that it may.
- Whatever the clocks do, a daily job with one time runs once for each working day of its span and months, unless it's canceled or delayed onto an excluded day.
- A `monthly last workday` job with one time runs on that day, unless it's canceled, and on no other. That no delay takes it past midnight is checked on every edit.
- A delay makes each run just that much later by the clock. Past midnight, that's only proved of a job with no excluded days.

**What's published is what was previewed.**
- Accepting a draft stores the very timetable that its preview holds, and its delay. It changes no other schedule, and only replaces the version that it was opened from.
- The preview's pages and `TIMETABLE` give each run's start and end once, in order.
- A preview isn't accepted if its schedule, zone, calendars or rivals have changed since it was made, or one of the job's runs has begun since. If it has found an overlap, a repeat or a lost run, it needs `ANYWAY`. Otherwise it's accepted, if there's room.
- A refresh is published whole or not at all, with just the runs that it previewed. Without `ANYWAY`, no job gains a run that overlaps a rival's.
- A held draft or refresh can't be edited or accepted.

**The preview finds these.**
- It finds exactly the overlaps with a rival's runs, including runs in progress that either timetable remembers.
- It finds a new run in the month of the last one, for a job whose one rule is `monthly last workday` at one time, if that time, its delay and its zone haven't changed.
- It finds a lost run if the next published run's day is now excluded, and the draft has a run whose time has passed, on a later day than any that the job has run on.
- It finds a run that a shorter delay brings into the past, if the draft lacks its published start. That's proved of a run that no holiday had moved, and whose time and zone haven't changed.

**What's saved stays in order.**
- Only a connection that gave a valid token saves anything, and it gets `OK` only once the store has confirmed the change.
- A refused edit or `ACCEPT` changes nothing. Saving a zone or a holiday changes no timetable, and loses no other holiday.
- A schedule is only published if its zone and calendars exist, and isn't deleted until its runs are over. Those two are also checked on every change.

## What's only tested
`stet test --scripts` tries these on examples, on simulated failures, against slow models, and at the largest sizes.
- The server survives a crash or a full disk, operators can act at the same time, and a stranger learns nothing of a token or a draft.
- Commands are read correctly, most edits of a draft do what they say, and the proved functions are given the right request and the right time. `OPEN` starts from the saved schedule, and a refused `OPEN` or `REFRESH` starts a hold.
- The other repeats and lost runs are found, and a harmless change isn't taken for one, within the [limits](#limits).
- `SET DELAY` takes every delay that it should, and none takes `monthly last day` with `OR previous` past midnight. A run with no `OR` that's delayed onto an excluded day is dropped or moved as it should be.
- The rest of each reply is right, including local times, flags, counts, notes, the lists of dropped and removed runs, `outdated`, `SHOW` and `WATCH`.
- A `REFRESH` takes the right jobs, keeps to its limits, and gives the right pages and refusal.
- A zone or a calendar that's in use is found to be, and so isn't deleted.

## Reference
A request is one line, and only tokens and labels keep their case. A reply is any number of lines of data, and then `OK …` or `ERR code message`. The codes are explained in src/refusal.stet. `BYE reason` means that the server is closing the connection.

### Commands
| Anyone may send | What it does |
|-|-|
| `HELP`, `QUIT`, `LOGIN token` | List the commands, disconnect, or log in. |
| `ZONES`, `ZONE name`, `CALENDARS`, `CALENDAR name` | List what's saved, or show one. |
| `SCHEDULES` | Lists what's published. One is `outdated` if its zone or a calendar has changed since a draft or a refresh of it was accepted. |
| `TIMETABLE name [after [count]]` | Gives the published runs, all from one version. |
| `WATCH name version` | Replies with the version once it's different, or when you send another line. Version 0 means that it isn't published. |

| An operator may send | What it does |
|-|-|
| `ZONE name offset [time offset]…` | Saves a whole table: the first offset, and then each change, in UTC. `ZONE utc +00:00` has none. |
| `HOLIDAY calendar date [label]` | Saves a holiday, and creates the calendar if it's new. |
| `DELETE HOLIDAY calendar date`, `DELETE ZONE\|CALENDAR\|SCHEDULE name` | Deletes it. A zone or a calendar is `busy` while a published schedule uses it, and a schedule is until all of its runs are over. |
| `OPEN name`, `SHOW`, `CLOSE` | Start a draft or go back to it, print the commands that rebuild it, or discard it. |
| `SET ZONE name`, `SET SPAN first last`, `SET DURATION 1h30m` | Set the job's zone, its first and last days, and how long a run takes. A preview needs all three. |
| `SET WEEKEND fri,sat\|none` | Sets the weekend, which is `sat,sun` at first. |
| `SET DELAY 30m` | Starts every run that much later. See [delays](#delays). |
| `ADD\|DROP RULE pattern [IN mar,sep] AT 09:00,17:30 [OR previous\|next]` | Says when the job runs. See [rules](#rules). |
| `ADD\|DROP CALENDAR name` | Makes its holidays excluded days. |
| `ADD\|DROP EXCLUDED first [last]` | Excludes more days, for this job alone. |
| `ADD\|DROP CANCELED first [last]` | Drops the runs that land on these days, and moves nothing. |
| `ADD\|DROP AVOID name` | Makes a published job a rival. That applies both ways. |
| `PREVIEW`, `NEXT`, `BACK`, `PAGE n` | Page through the upcoming runs. `NOTE` lines warn of gaps, such as a calendar that has run out. Any edit ends the preview. |
| `LIST runs\|overlaps\|dropped\|removed` | Pages through all runs, those that overlap, those that won't happen, or the published ones that the draft takes away. |
| `ACCEPT [ANYWAY]` | Publishes the preview and closes the draft. See [refusals](#when-accept-is-refused). |
| `REFRESH [name…]`, `VIEW name`, `LIST changes` | Preview several published jobs together. See [refreshes](#refreshing-outdated-jobs). |

### Rules
The patterns are `daily`, `workdays`, `weekly mon,thu`, `every 14 days from DATE`, `once DATE` and `monthly N KIND`. N is 1 to 31, `last`, or negative to count from the end, and KIND is `day`, `workday` or a day of the week.

A *working day* is one that's neither excluded nor at the weekend. With `OR previous` or `OR next`, a run that's due on any other day moves to the nearest working day in that direction. Without it, the run stays put at the weekend, and is dropped on an excluded day.

If the clocks skip a run's time, it starts as soon as they've changed, or in the minute before if they jump into the next day. If they repeat it, it starts the first time round. Times that fall on the same minute are one run, so a delay into a skipped hour can turn two runs into one.

A run's flags are `moved-from=DATE`, `delayed=90m`, `skipped-time=HH:MM`, `repeated-time`, `overlaps=JOB@START` and `previous-still-running`.

### Delays
`SET DELAY 30m` adds that much, by the local clock, to the times of all the draft's rules, which keep the times that you typed. It replaces the delay before it, and `0m` means none. It's saved with the schedule, so `OPEN` and `REFRESH` use it. The flags, overlaps, repeats and lost runs all go by the delayed starts.

A run that's delayed past midnight starts on the next day, even if that's at the weekend, canceled or after the span. Its pattern, the span, `ADD CANCELED` and `LIST dropped` go by its *own day*, which is the one before the delay. There are two exceptions:
- **No run starts on an excluded day.** It moves as its `OR` says, to the nearest working day that isn't followed by one. With no `OR`, it's dropped as `delayed-onto-excluded-day`. But a `monthly N workday` run moves even then, to a later day if N is positive, and otherwise to an earlier one.
- **A run for the last working day of the month starts on that day.** `SET DELAY` or `ADD RULE` is `ERR bad` if it would take `monthly last workday`, or `monthly last day` with `OR previous`, past midnight.

A run that's moved off an excluded day can even start earlier than it would with no delay. So the preview counts the days, from today on, whose runs the delay takes onto an excluded day. The note doesn't stop an `ACCEPT`.

    NOTE the delay drops or moves runs before excluded days: days=2 first=2030-12-24

### When `ACCEPT` is refused
You get the first of these that applies. A refusal leaves the preview open.

| `ERR` | When | `ANYWAY` gets past it |
|-|-|-|
| `conflict` | Somebody has accepted or deleted the job since you opened it. | no |
| `stale` | The zone, a calendar or a rival has changed since the preview. Or one of the preview's runs has begun, or a published run that it would take away. | no |
| `overlaps` | A run shares time with a rival's. | yes |
| `repeats` | The job may run a second time. | yes |
| `misses` | The job may lose a run. | yes |
| `full` | The server has no room for another schedule. | no |

An overlap counts even if the job's run is already in progress, so long as the rival's isn't over. `overlaps=` and `LIST overlaps` cover only upcoming runs, so this has a note:

    NOTE the run in progress since 2030-05-31T18:00Z overlaps backup@2030-05-31T23:00Z

There's one for each such rival, in order of name. It gives the job's earliest such run, and then the rival's. No edit shortens a run that has begun, so move the rival's run, or say `ANYWAY`.

### Repeats and lost runs
A changed holiday, rule or delay can move a run that has happened to a later time, or one that's still to come into the past. So a preview compares the draft with the job's *last run*, which is its latest that has begun, under any version. A run is *new* if the published timetable lacks it, and days are those of the draft's zone.

**A repeat** gets `ERR repeats`, and there are three kinds:
1. The job has run today, and the draft has a new run today. That happens if you move a 09:00 job to 15:00 at noon.
2. The draft's first run is new, and its rules no longer give a run on the day of the last run. That happens if a month-end job ran on Thursday because Friday was a holiday, and you then delete the holiday. A new span or a canceled day doesn't count as a change to the rules.
3. The draft's first run is new and is delayed past midnight, and the job has run since that run would have started with no delay. That happens if you delay a 23:30 job by an hour at 23:40.

The first kind has the first of these notes, and the others have the second:

    NOTE today's run at START is new, and the job already had one at LAST
    NOTE the run at START may repeat the one at LAST

To skip a repeat, cancel its own day, as in `ADD CANCELED 2030-05-31`.

**A lost run** gets `ERR misses`, and there are two kinds:
1. The draft has a run whose time has passed, and the job hasn't run on that day or since. The draft also has no upcoming run on the day of the next published one. That happens if Friday becomes a holiday on Thursday night, which moves a month-end run to earlier that evening.
2. A shorter delay brings a published run that's still to come to a time that has passed, whatever other runs the job has. That happens if you take an hour's delay off a 23:30 job at 23:45.

Both have this note, which names the draft's latest run whose time has passed. `LIST dropped` has that run as `time-passed`. If the first kind leaves no published day empty, as with a new job, you get the note and no refusal.

    NOTE the run at START has passed, and the job didn't run then

`ACCEPT ANYWAY` publishes just the previewed runs, so it doesn't make up for a lost one. If you don't want the run, cancel its own day. If you do, add a `once` rule for a time that's still to come, on a day that isn't excluded, as in `ADD RULE once 2030-05-30 AT 21:00`. That still needs `ANYWAY` if the next published run's day is left empty.

### Refreshing outdated jobs
`REFRESH` previews every outdated schedule as it's published, with the saved zones and calendars, all at one moment. `REFRESH name…` takes just those, outdated or not. Nothing is saved yet.

Say that three jobs are published for May and June 2030, in UTC, and all use the calendar `uk`:
- `pay` has `monthly last workday AT 18:00`.
- `ledger` has `monthly -2 workday AT 18:00`, and avoids `pay`.
- `report` has `weekly mon AT 09:00`.

`HOLIDAY uk 2030-05-31` makes all three outdated. That Friday was the month's last working day, so `pay` and `ledger` each move a day earlier, and `REFRESH` replies:

    JOB ledger added=1 removed=1 new-overlaps=0 notes=0
    JOB pay added=1 removed=1 new-overlaps=0 notes=0
    JOB report added=0 removed=0 new-overlaps=0 notes=0
    OK jobs=3 changed=2

- `added` counts the upcoming runs that the published timetable lacks, and `removed` those that it would lose. A job is *changed* if it has either.
- `new-overlaps` counts its upcoming runs that overlap a rival's, where at least one of the two is added. A rival in the refresh is judged by its previewed runs, and any other by its published ones. Runs that have begun still count.
- `notes` counts its preview's notes. The line ends with `repeats`, `misses` or both, if a draft would be refused for those.

`VIEW name` gives one job's notes and first page, with every overlap flagged, new or not. `NEXT`, `BACK`, `PAGE` and `LIST` then work as for a draft. `LIST changes` pages through all the jobs' changes:

    ADDED ledger 2030-05-29T18:00Z
    REMOVED ledger 2030-05-30T18:00Z
    ADDED pay 2030-05-30T18:00Z
    REMOVED pay 2030-05-31T18:00Z
    OK list=changes page=1/1 added=2 removed=2

`ACCEPT` publishes the whole refresh and closes it, and `CLOSE` discards it. A changed job gets a new version. An unchanged one only stops being outdated, so its `WATCH` keeps waiting, and a colleague's draft of it gets no conflict.

The [refusals](#when-accept-is-refused) are those of a draft. You get the first that applies to any job, and its message begins with the first such job by name. There are two differences. An unchanged job's runs may begin without making the refresh stale. And only a new overlap is refused, so a run in progress just has its note.

A connection has a draft or a refresh, and never both. Another `REFRESH` replaces the open one unless it's refused, and leaves none open if nothing is outdated.

### After a refused `OPEN`
If you paste several jobs' commands and one `ACCEPT` is refused, the next `OPEN` is too. So that the lines after it don't change the wrong job, a refused `OPEN` *holds* the open draft or refresh, even if its name was bad. A refused `REFRESH` holds an open draft.

While it's held, `SET`, `ADD`, `DROP` and `ACCEPT` get `ERR mode` and change nothing. Other commands still work, including those that save a zone or a holiday. `OPEN` with the draft's own name replies `OK resumed` and ends the hold, keeping its edits and its preview. `CLOSE` ends it too, and so does a `REFRESH` that replaces the held one.

## Limits
**Running the server**
- Tokens aren't encrypted on their way, so listen on this machine only, or behind a tunnel.
- `TIMETABLE` has only the previewed runs, so a new version lacks those that began before it was accepted. A follower should read ahead, and start any run that fell due before it saw the new version.

**Sizes**
- The server has room for 1,000 each of schedules, zones and calendars. A zone has up to 200 changes, a calendar 1,000 holidays, and a line 8,192 bytes.
- A schedule has up to 3,660 days, 32 rules of 288 times, 16 calendars, 64 jobs to avoid, 4,000 excluded days and 4,000 canceled ones.
- Over 50,000 upcoming runs in a job, or 1,000,000 in a refresh, is `ERR full`.
- A run takes up to 31 days, and a delay is from `0m` to `6h`.
- Dates are from 1970 to 9998, and offsets are within 18 hours of UTC. A clock change moves the clocks by less than 24 hours, so no date is skipped.

**Zones and calendars**
- The console can't know whether a table of clock changes is complete, so check it against its source. The preview notes a year of the span that has no change, or only one, unless the table has none at all. Neither note stops an `ACCEPT`.
- `ZONE` replaces the saved table with no conflict, even one that a colleague has just saved.
- A calendar is only checked for the years of the span. If that ends on 31 December, no note says that New Year's Day is missing, though it could move a run into the span, or a run could be delayed onto it.
- `HOLIDAY` saves one day, and takes a second date as its label.

**Delays and canceled days**
- Only `monthly last workday`, and `monthly last day` with `OR previous`, are kept from being delayed past midnight. `monthly 31 day IN dec` with `OR previous` isn't, and can start in January.
- Canceling goes by a run's own day. With `daily AT 18:00` and a delay of 6h, canceling the 25th leaves a run at 00:00 on the 25th, and none on the 26th.
- A canceled day only drops the runs that land on it. If it then becomes a holiday, its month-end run moves to the day before, and a refresh only lists that as added.

**The checks for a repeat or a lost run are simple, and can be wrong.**
- They sometimes warn of a harmless change, such as moving a weekly job from Monday to Tuesday, or delaying a job past midnight or bringing it back. So a weekly job that has just run and is delayed past midnight can still get `ERR repeats`, for next week's run, after you cancel the repeat.
- Apart from the check of a shorter delay, they can miss a case in a job with several rules, or several times a day. Another run can be the last, the first or the latest to have passed, or can fill the day that a run has left. A run that's lost that way is in `LIST removed`, but a repeat is only among the runs.
- A `once` rule that makes up for a lost run is such a second rule. If the holiday is deleted after it has run, the month-end run comes back with no note, so cancel its day.
- A run that's moved back to the day of the last run or before it, as by a whole month of holidays, is only listed as removed. So is the 18:00 run of `monthly last workday AT 09:00,18:00`, if its day is excluded at noon.
- A new span that starts today leaves out a run that was delayed from yesterday. That's only listed as removed.
- If a holiday takes a `monthly last workday` run to before the span's first day, it's only listed as removed. A `once` rule for a day outside the span gives no run. Neither is in `LIST dropped`.
- Correcting a zone can put the last run on another day. A job at 00:30 that ran an hour early, before midnight by the new table, then runs again with no note.
- Deleting a schedule forgets its last run, so a new one of the same name can repeat it.
