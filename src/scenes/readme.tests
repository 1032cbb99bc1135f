// The example at the top of README.md. Its refresh is the one in refreshes.tests.
import server/scenarios
import ./console { send, send_all, with_server }

with scenarios

test "README.md's example runs as shown" {
  with_server(() => {
    send_all("ann", [
      "ZONE london +00:00 2030-03-31T01:00Z +01:00 2030-10-27T01:00Z +00:00",
      "HOLIDAY uk 2030-04-19 Good Friday",
      "HOLIDAY uk 2030-04-22 Easter Monday",
      "OPEN payroll",
      "SET ZONE london",
      "SET SPAN 2030-03-01 2030-04-30",
      "SET DURATION 45m",
      "ADD CALENDAR uk",
      "ADD RULE monthly last workday AT 18:00",
      "ADD RULE monthly 19 day AT 09:00 OR next",
      "ADD RULE monthly last sun AT 01:30",
    ])

    expect send("ann", "PREVIEW") == """
      RUN 2030-03-19T09:00Z 2030-03-19T09:45Z tue 2030-03-19T09:00+00:00
      RUN 2030-03-29T18:00Z 2030-03-29T18:45Z fri 2030-03-29T18:00+00:00
      RUN 2030-03-31T01:00Z 2030-03-31T01:45Z sun 2030-03-31T02:00+01:00 skipped-time=01:30
      RUN 2030-04-23T08:00Z 2030-04-23T08:45Z tue 2030-04-23T09:00+01:00 moved-from=2030-04-19
      RUN 2030-04-28T00:30Z 2030-04-28T01:15Z sun 2030-04-28T01:30+01:00
      RUN 2030-04-30T17:00Z 2030-04-30T17:45Z tue 2030-04-30T18:00+01:00
      OK list=runs page=1/1 runs=6 overlaps=0 dropped=0 removed=0
      """

    expect send("ann", "ACCEPT") == "OK version=4 runs=6"
    expect send("reader", "TIMETABLE payroll 2030-04-01T00:00Z 2") == """
      RUN 2030-04-23T08:00Z 2030-04-23T08:45Z
      RUN 2030-04-28T00:30Z 2030-04-28T01:15Z
      OK version=4 runs=6 through=2030-04-30
      """
  })
}
