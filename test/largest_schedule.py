#!/usr/bin/env python3
# Runs the built server: the largest schedule, many readers during a republish, the longest delay and
# a shorter one, a kill and a SIGTERM.
import threading

from console import Client, Server, day, times


def draft_largest(operator):
    """Fills every quota of a schedule, and gives it 50,000 runs."""
    changes = " ".join(f"{day(i * 18)}T01:00Z +0{(i + 1) % 2}:00" for i in range(200))
    operator.ask(f"ZONE busy +00:00 {changes}")
    operator.ask(f"ZONE busy +00:00 {changes} {day(9000)}T01:00Z +02:00", "ERR full")
    for number in range(1000):
        operator.ask(f"HOLIDAY c0 {day(4000 + number)} {'x' * 100}")
    operator.ask(f"HOLIDAY c0 {day(9000)}", "ERR full")

    operator.draft("largest", "busy", range(3660), ["SET DURATION 744h"])
    for number in range(17):
        operator.ask(f"HOLIDAY c{number} {day(4000)}")
        operator.ask(f"ADD CALENDAR c{number}", "OK" if number < 16 else "ERR full")

    # 3,125 days are left, with 16 runs on each.
    operator.ask(f"ADD EXCLUDED {day(3400)} {day(7399)}")
    operator.ask(f"ADD CANCELED {day(-3725)} {day(274)}")
    operator.ask(f"ADD RULE daily AT {times(16, 90)}")
    for position in range(1, 32):
        operator.ask(f"ADD RULE monthly -{position} day AT {times(16, 90)} OR previous")
    operator.ask("ADD RULE daily AT 00:01", "ERR full")


def previewed_times(operator):
    lines, summary = operator.ask("PREVIEW")
    assert "page=1/2500 runs=50000" in summary, summary
    for _ in range(2499):
        lines += operator.ask("NEXT")[0]
    return [" ".join(line.split()[:3]) for line in lines if line.startswith("RUN")]


def check_readers_during_republish(operator, before):
    """Each reader gets all of one version or all of the other."""
    operator.ask_all(["OPEN largest", "SET DURATION 1m"])
    after = previewed_times(operator)
    verdicts = []

    def read():
        lines = Client().ask("TIMETABLE largest")[0]
        verdicts.append(lines == before or lines == after)

    readers = [threading.Thread(target=read) for _ in range(20)]
    for index, reader in enumerate(readers):
        reader.start()
        if index == 10:
            operator.ask("ACCEPT")
    for reader in readers:
        reader.join()
    assert verdicts == [True] * 20
    assert Client().ask("TIMETABLE largest")[0] == after


def publish_delayed(operator):
    """Every run starts 6 hours later by the clock, a quarter of them past midnight."""
    # The last day with runs mustn't be followed by an excluded one, or its late runs would be lost.
    operator.ask_all([
        "OPEN largest",
        f"DROP EXCLUDED {day(3400)}",
        f"SET SPAN {day(-260)} {day(3399)}",
        # This rule is for the last working day, so it can't be delayed past midnight.
        f"DROP RULE monthly -1 day AT {times(16, 90)} OR previous",
        f"ADD RULE monthly -1 day AT {times(16, 90)} OR next",
        "SET DELAY 6h",
    ])
    previewed = previewed_times(operator)
    assert previewed[-1] == f"RUN {day(3400)}T03:30Z {day(3400)}T03:31Z", previewed[-1]
    operator.ask("ACCEPT")
    return previewed


def check_shorter_delay(operator):
    """The last day's late runs are noted once the next is excluded, and a shorter delay saves them."""
    operator.ask_all(["OPEN largest", f"ADD EXCLUDED {day(3400)}"])
    note = f"NOTE the delay drops or moves runs before excluded days: days=1 first={day(3399)}"
    assert note in operator.ask("PREVIEW")[0]
    operator.ask("SET DELAY 1m")
    lines, summary = operator.ask("PREVIEW")
    assert note not in lines and " runs=50000 " in summary, summary
    operator.ask("ACCEPT")


def main():
    with Server() as server:
        operator = Client(log_in=True)
        draft_largest(operator)
        previewed = previewed_times(operator)
        operator.ask("ACCEPT")

        server.restart()
        assert Client().ask("TIMETABLE largest")[0] == previewed
        check_readers_during_republish(Client(log_in=True), previewed)

        delayed = publish_delayed(Client(log_in=True))
        server.restart()
        assert Client().ask("TIMETABLE largest")[0] == delayed
        assert Client(log_in=True).ask("REFRESH largest")[1] == "OK jobs=1 changed=0"
        check_shorter_delay(Client(log_in=True))

        assert server.stop() == 0


if __name__ == "__main__":
    main()
