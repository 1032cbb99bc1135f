-- Anyone
HELP, QUIT, LOGIN token
ZONES, ZONE name, CALENDARS, CALENDAR name, SCHEDULES
TIMETABLE name [2027-03-01T00:00Z [count]]    the published runs, or those after a time
WATCH name version    waits for a different version, or for your next line
-- Operators: these are saved at once
ZONE name +00:00 [2027-03-28T01:00Z +01:00]...
HOLIDAY calendar 2027-12-25 [label]
DELETE HOLIDAY calendar 2027-12-25, DELETE ZONE|CALENDAR|SCHEDULE name
-- Operators: the draft
OPEN name, SHOW, CLOSE
  a refused OPEN or REFRESH holds the draft against edits and ACCEPT, until you OPEN it again
SET ZONE name, SET SPAN first last, SET DURATION 1h30m, SET WEEKEND sat,sun|none
SET DELAY 30m    starts every run that much later by the local clock, from 0m to 6h
ADD|DROP RULE pattern [IN mar,sep] AT 09:00,17:30 [OR previous|next]
  daily, workdays, weekly mon,thu, every 14 days from 2027-01-04, once 2027-03-05,
  monthly 25 day, monthly last workday, monthly -2 workday, monthly 2 tue
ADD|DROP CALENDAR name
ADD|DROP AVOID name               a published job that shouldn't run with this one
ADD|DROP EXCLUDED first [last]    days that count as holidays
ADD|DROP CANCELED first [last]    days whose runs are dropped, and not moved
-- Operators: the preview, which any edit ends
PREVIEW, NEXT, BACK, PAGE number, LIST runs|overlaps|dropped|removed
ACCEPT [ANYWAY]    publishes what was previewed, and closes the draft
  ANYWAY allows an overlap, a run that may be a repeat, or a run that's lost
-- Operators: a refresh, in place of a draft
REFRESH [name]...    previews these schedules together, or all that are outdated
VIEW name            one job's preview, for NEXT, BACK, PAGE and LIST
LIST changes         every job's added and removed runs, for NEXT, BACK and PAGE
ACCEPT [ANYWAY]      publishes all of it, with a new version for each job that has changed
CLOSE                discards it
  a refused OPEN holds the refresh against ACCEPT, until you REFRESH again
