#!/usr/bin/env python3
# Refreshes 1,000,000 runs in the built server, while a reader carries on, and then kills it.
import threading

from console import Client, Server, day, times

JOBS = [f"job{number:02}" for number in range(20)]


def ask_while_reading(operator, request):
    """Returns the reply, and how many jobs were outdated in each answer that a reader got meanwhile."""
    replies, counts, reader = [], [], Client()
    asking = threading.Thread(target=lambda: replies.append(operator.ask(request)))
    asking.start()
    while asking.is_alive():
        counts.append(sum(line.endswith(" outdated") for line in reader.ask("SCHEDULES")[0]))
    return replies[0], counts


def main():
    with Server() as server:
        operator = Client(log_in=True)
        operator.ask("ZONE here +00:00")
        operator.ask(f"HOLIDAY uk {day(1)}")
        rule = f"ADD RULE daily AT {times(16, 90)}"
        for number, name in enumerate(JOBS):
            avoided = [f"ADD AVOID {other}" for other in JOBS[:number]]
            operator.publish(name, "here", range(1, 3127), ["ADD CALENDAR uk", rule, *avoided], anyway=True)
        operator.publish("one-more", "here", range(1, 2), ["ADD RULE daily AT 09:00"])

        # Without its holiday, each job has 50,016 runs.
        operator.ask(f"DELETE HOLIDAY uk {day(1)}")
        operator.ask("REFRESH job07", "ERR full job07 ")
        operator.ask(f"HOLIDAY uk {day(1)}")
        operator.ask("ZONE here +00:01")
        operator.ask("REFRESH", "ERR full")

        (lines, summary), counts = ask_while_reading(operator, f"REFRESH {' '.join(JOBS)}")
        assert summary == "OK jobs=20 changed=20", summary
        assert lines == [f"JOB {name} added=50000 removed=50000 new-overlaps=50000 notes=8" for name in JOBS]
        assert len(counts) > 10, "the reader had to wait for the REFRESH"

        operator.ask("LIST changes")
        lines, summary = operator.ask("PAGE 100000")
        assert summary == "OK list=changes page=100000/100000 added=1000000 removed=1000000", summary
        assert lines == [f"REMOVED {name} {day(3126)}T22:30Z" for name in JOBS]

        operator.ask("ACCEPT", "ERR overlaps job00 ")
        (_, summary), counts = ask_while_reading(operator, "ACCEPT ANYWAY")
        assert summary == "OK jobs=20 changed=20" and set(counts) <= {21, 1}, (summary, set(counts))

        server.restart()
        for name in JOBS:
            lines = Client().ask(f"TIMETABLE {name}")[0]
            assert len(lines) == 50_000 and lines[-1] == f"RUN {day(3126)}T22:29Z {day(3126)}T22:30Z"
        assert Client(log_in=True).ask("REFRESH")[1] == "OK jobs=1 changed=1"


if __name__ == "__main__":
    main()
