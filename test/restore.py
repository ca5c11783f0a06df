#!/usr/bin/env python3
"""Restores carriers in the built server, at the largest sizes and with too little memory."""
import re
import time

from harness import CITY, CITY_BLOCK, MAX_BLOCKS, MAX_PER_AREA, MAX_PER_STATION, RURAL, RURAL_BLOCKS, Client
from harness import carrier, expect_all_counted, fill, first_carriers, running_server, server_short_of_memory
from harness import share_out, small_server, stop, timed, useless_blocks, write_tokens

LARGEST = useless_blocks("city", MAX_BLOCKS - 1) + [CITY_BLOCK]
SHARES = share_out(first_carriers(MAX_PER_AREA))


def log_fields(station, words):
    name, uplink, downlink, bandwidth = words.split()
    return f'station="{station}" carrier="{name}" uplink={uplink} downlink={downlink} bandwidth={bandwidth}'


def left_in_log(count):
    """The fields of each carrier that was left revoked, once the log has that many or 30 s are up."""
    deadline = time.monotonic() + 30
    while True:
        found = re.findall(r"warn: left revoked (.*)\n", open("log").read())
        if len(found) >= count or time.monotonic() > deadline:
            return found
        time.sleep(0.1)


def restore_a_full_area():
    """Undoes a plan that revoked a full area, under the largest plan, with everything at risk."""
    last = SHARES[-1][-1]
    write_tokens(CITY + ["city/newcomer"])
    with running_server():
        ann = Client("ann")
        assert ann.load_plan([CITY_BLOCK]) == "OK 0"
        stations = fill(CITY, SHARES)
        assert ann.load_plan([]) == f"OK {MAX_PER_AREA}"
        assert ann.load_plan(LARGEST) == "OK 0"
        assert ann.ask("PLAN 1", "PROPOSE") == ["OK", "OK 0"]

        # This takes up a place in the area, so there's none for the last carrier.
        assert Client("city/newcomer").ask(f"ANNOUNCE {carrier(MAX_PER_AREA)}") == ["OK"]
        restored = SHARES[:-1] + [SHARES[-1][:-1]]
        with timed("restore a full area"):
            replies = ann.ask(*(f"RESTORE {name}" for name in CITY))
        assert replies == [f"OK {len(share)}" for share in restored]
        for station, share, back in zip(stations, SHARES, restored):
            assert sorted(station.read(len(share))) == [f"REVOKED {each} unlicensed-area" for each in share]
            assert sorted(station.read(len(back))) == [f"RESTORED {each}" for each in back]
            assert sorted(station.read(len(back))) == [f"WARNING {each} unlicensed-area" for each in back]
        assert ann.ask("CANCEL") == ["OK"]
        assert left_in_log(1) == [f'{log_fields(CITY[-1], last)} cause="area-full"']

    for source in ["a kill", "a shutdown"]:
        with running_server() as server:
            for name, back in zip(CITY, restored):
                station = Client(name)
                if name == CITY[-1]:
                    assert station.read(1) == [f"REVOKED {last} unlicensed-area"], source
                assert station.ask("LIST") == [f"OK {len(back)}"], source
                assert station.read(len(back)) == [f"CARRIER {each}" for each in back], source
            stop(server)


def restore_into_a_taken_area():
    """Leaves a full area's carriers revoked, since others have their spectrum, and logs each."""
    newcomers = [f"{name}-new" for name in CITY]
    open("log", "w").close()
    write_tokens(CITY + newcomers)
    with running_server("--data", "taken"):
        ann = Client("ann")
        assert ann.load_plan([CITY_BLOCK]) == "OK 0"
        fill(CITY, SHARES)
        assert ann.ask(*(f"WITHDRAW {name}" for name in CITY)) == [f"OK {len(share)}" for share in SHARES]
        fill(newcomers, SHARES)
        assert ann.load_plan(LARGEST) == "OK 0"
        with timed("leave a full area revoked"):
            assert set(ann.ask(*(f"RESTORE {name}" for name in CITY))) == {"OK 0"}
        assert left_in_log(MAX_PER_AREA) == [
            f'{log_fields(name, each)} cause="overlap" other_station="{other}" other_carrier="{each.split()[0]}"'
            for name, other, share in zip(CITY, newcomers, SHARES)
            for each in share
        ]


def restored_when_short():
    """Every station can be restored once announcements are refused, and that's kept."""
    with server_short_of_memory("short") as (ann, accepted):
        assert ann.load_plan([]) == f"OK {accepted}"
        assert ann.load_plan(RURAL_BLOCKS) == "OK 0"
        expect_all_counted(ann, "RESTORE", accepted)

    with small_server("short"):
        station = Client(RURAL[0])
        assert station.ask("LIST") == [f"OK {MAX_PER_STATION}"]
        assert station.read(MAX_PER_STATION) == [f"CARRIER {carrier(n)}" for n in range(MAX_PER_STATION)]


restore_a_full_area()
restore_into_a_taken_area()
restored_when_short()
