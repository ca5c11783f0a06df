#!/usr/bin/env python3
"""Runs the built server with too little memory."""
from harness import MAX_PER_STATION, RURAL, Client, carrier, fill_memory, running_server, timed, write_tokens


def short_of_memory():
    """Only announcements are refused. Retunes, drops and new plans go through, and are kept."""
    blocks = [f"BLOCK rural-{i} 0 2000000" for i in range(100)]
    with running_server("--data", "small", STET_MEMORY="24M"):
        ann = Client("ann")
        assert ann.load_plan(blocks) == "OK 0"
        with timed("fill the memory"):
            accepted = fill_memory()

        station = Client(RURAL[0])
        assert ann.load_plan(blocks) == "OK 0"
        assert station.ask(f"RETUNE {0:032} 1000 1001000 5", f"DROP {1:032}") == ["OK", "OK"]
        assert station.ask(f"ANNOUNCE {carrier(1)}") == ["ERR try-later"]
        assert ann.load_plan([]) == f"OK {accepted - 1}"
        notices = [f"REVOKED {0:032} 1000 1001000 5 unlicensed-area"]
        notices += [f"REVOKED {carrier(n)} unlicensed-area" for n in range(2, MAX_PER_STATION)]
        assert sorted(station.read(len(notices))) == notices

    with running_server("--data", "small", STET_MEMORY="24M"):
        assert sorted(Client(RURAL[0]).read(len(notices))) == notices


def withdrawn_when_short():
    """Every station can be withdrawn once announcements are refused, and that's kept."""
    notices = [f"REVOKED {carrier(n)} withdrawn" for n in range(MAX_PER_STATION)]
    with running_server("--data", "withdrawn", STET_MEMORY="24M"):
        ann = Client("ann")
        assert ann.load_plan([f"BLOCK rural-{i} 0 2000000" for i in range(100)]) == "OK 0"
        accepted = fill_memory()
        full_stations, rest = divmod(accepted, MAX_PER_STATION)
        replies = ann.ask(*(f"WITHDRAW {name}" for name in RURAL[: full_stations + 1]))
        assert replies == [f"OK {MAX_PER_STATION}"] * full_stations + [f"OK {rest}"]

    with running_server("--data", "withdrawn", STET_MEMORY="24M"):
        assert sorted(Client(RURAL[0]).read(len(notices))) == notices


def emptied_after_running_short():
    """Once the revoked carriers have been dropped, their room is there for new ones."""
    blocks = [f"BLOCK rural-{i} 0 2000000" for i in range(100)]
    with running_server("--data", "emptied", STET_MEMORY="24M"):
        ann = Client("ann")
        assert ann.load_plan(blocks) == "OK 0"
        accepted = fill_memory()
        assert ann.load_plan([]) == f"OK {accepted}"
        for name in RURAL[: accepted // MAX_PER_STATION + 1]:
            station = Client(name)
            station.send("LIST")
            notices = list(iter(lambda: station.read(1)[0], "OK 0"))
            assert set(station.ask(*(f"DROP {notice.split()[1]}" for notice in notices))) <= {"OK"}

        assert ann.load_plan(blocks) == "OK 0"
        accepted_again = fill_memory()
        assert accepted_again >= 0.9 * accepted, (accepted, accepted_again)


write_tokens(RURAL)
short_of_memory()
withdrawn_when_short()
emptied_after_running_short()
