#!/usr/bin/env python3
# Fills the store with the largest timetables and calendars, and prints how long the slowest commands
# take. Run it in an empty folder, with PROGRAM and PORT set as test/console.py says.
import os
import sys
import time

sys.path.insert(0, os.path.join(os.path.dirname(os.path.abspath(__file__)), "..", "test"))
from console import Client, Server, day, times

DAYS = range(3125)  # With 16 runs on each, that's the most that a timetable can have.


def timed(client, request):
    began = time.monotonic()
    summary = client.ask(request)[1]
    print(f"{time.monotonic() - began:6.2f} s  {request}: {summary}", flush=True)


def main():
    with Server() as server:
        operator = Client(log_in=True)
        operator.ask("ZONE utc +00:00")
        for number in range(16_000):
            operator.ask(f"HOLIDAY c{number // 1000} {day(4000 + number * 7)} {'x' * 100}")
        calendars = [f"ADD CALENDAR c{number}" for number in range(16)]

        # Every job avoids the hub, and none overlaps it, so no search ends early.
        hub_rule = f"ADD RULE daily AT {times(16, 90).replace('0,', '5,')[:-1]}5"
        operator.publish("hub", "utc", DAYS)
        for number in range(999):
            rule = f"ADD RULE daily AT {times(16, 90)}"
            operator.publish(f"job{number}", "utc", DAYS, calendars + [rule, "ADD AVOID hub"])
        operator.draft("extra", "utc", DAYS, ["PREVIEW"])
        operator.ask("ACCEPT", "ERR full")
        operator.ask("CLOSE")

        operator.draft("hub", "utc", DAYS, [hub_rule])
        for request in ["PREVIEW", "NEXT", "ACCEPT", "SCHEDULES", "TIMETABLE hub", "CALENDAR c0"]:
            timed(operator, request)

        # The only working day of each week is a holiday for 300 years, so runs move a long way.
        working = day(4000).strftime("%a").lower()
        weekend = ",".join(name for name in "mon tue wed thu fri sat sun".split() if name != working)
        operator.draft("hub", "utc", range(3993, 4101), calendars + [f"SET WEEKEND {weekend}"])
        operator.ask(hub_rule.replace("ADD", "DROP"))
        operator.ask(f"ADD RULE weekly {working} AT {times(288, 5)}")
        for position in range(1, 32):
            operator.ask(f"ADD RULE monthly {position} workday AT {times(288, 5)} OR previous")
        for request in ["PREVIEW", "NEXT", "SET DELAY 6h", "PREVIEW", "PAGE 14"]:
            timed(operator, request)

        print(server.peak_memory())
        print(f"{server.restart():6.2f} s  restart")
        assert len(Client().ask("SCHEDULES")[0]) == 1000


if __name__ == "__main__":
    main()
