#!/usr/bin/env python3
"""Runs the built server with too little memory."""
from harness import MAX_PER_STATION, RURAL, RURAL_BLOCKS, Client, carrier, expect_all_counted, fill_memory
from harness import server_short_of_memory, small_server


def short_of_memory():
    """Only announcements are refused. Retunes, drops and new plans go through, and are kept."""
    with server_short_of_memory("small") as (ann, accepted):
        station = Client(RURAL[0])
        assert ann.load_plan(RURAL_BLOCKS) == "OK 0"
        assert station.ask(f"RETUNE {0:032} 1000 1001000 5", f"DROP {1:032}") == ["OK", "OK"]
        assert station.ask(f"ANNOUNCE {carrier(1)}") == ["ERR try-later"]
        assert ann.load_plan([]) == f"OK {accepted - 1}"
        notices = [f"REVOKED {0:032} 1000 1001000 5 unlicensed-area"]
        notices += [f"REVOKED {carrier(n)} unlicensed-area" for n in range(2, MAX_PER_STATION)]
        assert sorted(station.read(len(notices))) == notices

    with small_server("small"):
        assert sorted(Client(RURAL[0]).read(len(notices))) == notices


def withdrawn_when_short():
    """Every station can be withdrawn once announcements are refused, and that's kept."""
    notices = [f"REVOKED {carrier(n)} withdrawn" for n in range(MAX_PER_STATION)]
    with server_short_of_memory("withdrawn") as (ann, accepted):
        expect_all_counted(ann, "WITHDRAW", accepted)

    with small_server("withdrawn"):
        assert sorted(Client(RURAL[0]).read(len(notices))) == notices


def emptied_after_running_short():
    """Once the revoked carriers have been dropped, their room is there for new ones."""
    with server_short_of_memory("emptied") as (ann, accepted):
        assert ann.load_plan([]) == f"OK {accepted}"
        for name in RURAL[: accepted // MAX_PER_STATION + 1]:
            station = Client(name)
            station.send("LIST")
            notices = list(iter(lambda: station.read(1)[0], "OK 0"))
            assert set(station.ask(*(f"DROP {notice.split()[1]}" for notice in notices))) <= {"OK"}

        assert ann.load_plan(RURAL_BLOCKS) == "OK 0"
        accepted_again = fill_memory()
        assert accepted_again >= 0.9 * accepted, (accepted, accepted_again)


short_of_memory()
withdrawn_when_short()
emptied_after_running_short()
