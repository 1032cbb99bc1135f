#!/usr/bin/env python3
# Refreshes a full store in three ways, and prints how long that takes and how long a reader waits.
# Run it in an empty folder, with PROGRAM and PORT set as test/console.py says.
import os
import shutil
import sys
import threading
import time

sys.path.insert(0, os.path.join(os.path.dirname(os.path.abspath(__file__)), "..", "test"))
from console import Client, Server, day, times


def timed(operator, request):
    replies, longest_wait, reader = [], 0, Client()
    asking = threading.Thread(target=lambda: replies.append(operator.ask(request)))
    began = time.monotonic()
    asking.start()
    while asking.is_alive():
        asked = time.monotonic()
        reader.ask("ZONES")
        longest_wait = max(longest_wait, time.monotonic() - asked)
        asking.join(0.01)
    took = time.monotonic() - began
    print(f"{took:6.2f} s, a reader {longest_wait:.2f} s  {request[:20]}: {replies[0][1]}", flush=True)


def largest_schedules(operator):
    """1,000 jobs of 1,000 runs, with every quota of a schedule filled. Every run moves."""
    for number in range(16_000):
        operator.ask(f"HOLIDAY c{number // 1000} {day(8000 + number)} {'x' * 100}")
    edits = [f"ADD CALENDAR c{number}" for number in range(16)]
    edits += [f"ADD EXCLUDED {day(3660)} {day(7659)}", f"ADD CANCELED {day(1000)} {day(4999)}"]
    edits += [f"ADD RULE once {day(4000 + number)} AT {times(288, 5)}" for number in range(31)]
    for number in range(1000):
        avoided = [f"ADD AVOID job{other}" for other in range(max(number - 64, 0), number)]
        rule = f"ADD RULE daily AT {number // 60:02}:{number % 60:02}"
        operator.publish(f"job{number}", "here", range(3660), edits + avoided + [rule])
    operator.ask("ZONE here +00:01")
    return "REFRESH"


def most_rivals(operator):
    """20 jobs of 50,000 runs, each with 980 rivals as large that it never meets."""
    hubs = [f"hub{number}" for number in range(20)]
    for hub in hubs:
        operator.publish(hub, "here", range(3125), [f"ADD RULE daily AT {times(16, 90)}"])
    edits = [f"ADD AVOID {hub}" for hub in hubs] + [f"ADD RULE daily AT {times(16, 90)}"]
    for number in range(980):
        operator.publish(f"job{number}", "here", range(3125), edits, anyway=True)
    operator.ask("ZONE here +00:01")
    return f"REFRESH {' '.join(hubs)}"


def most_changes(operator):
    """1,000 jobs that each lose all of their 50,000 runs."""
    operator.ask(f"HOLIDAY uk {day(9000)}")
    edits = ["ADD CALENDAR uk", f"ADD RULE daily AT {times(250, 5)}"]
    for number in range(1000):
        operator.publish(f"job{number}", "here", range(200), edits)
    for number in range(200):
        operator.ask(f"HOLIDAY uk {day(number)}")
    return "REFRESH"


def main():
    for fill in [largest_schedules, most_rivals, most_changes]:
        print(fill.__doc__, flush=True)
        with Server() as server:
            operator = Client(log_in=True)
            operator.socket.settimeout(300)
            operator.ask("ZONE here +00:00")
            refresh = fill(operator)
            viewed = "VIEW hub0" if "hub0" in refresh else "VIEW job500"
            for request in [refresh, viewed, "LIST changes", "PAGE 50000", "ACCEPT ANYWAY"]:
                timed(operator, request)
            print(server.peak_memory())
            saved = operator.ask("SCHEDULES")
            server.restart()
            assert Client().ask("SCHEDULES") == saved
        shutil.rmtree("data")


if __name__ == "__main__":
    main()
