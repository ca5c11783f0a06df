#!/usr/bin/env python3
"""Runs the built server at the largest sizes that its limits allow.

Each check has a data folder of its own, so none depends on another.
"""
import resource
import subprocess

from harness import CITY, CITY_BLOCK, MAX_BLOCKS, MAX_PER_AREA, MAX_PER_STATION, REQUESTS_PER_TURN, RURAL
from harness import RURAL_BLOCKS, SPACING, Client, carrier, command, fill, first_carriers, running_server
from harness import share_out, stop, timed, useless_blocks, write_tokens

SHARES = share_out(first_carriers(MAX_PER_AREA))


def full_area():
    """Fills an area, under a plan of the most blocks, of which only the last fits a carrier."""
    decoys = useless_blocks("city", MAX_BLOCKS - 1)
    narrower = decoys + ["BLOCK city 1005 2000000"]
    with running_server("--data", "full"):
        ann = Client("ann")
        with timed("load the largest plan"):
            assert ann.load_plan(decoys + [CITY_BLOCK]) == "OK 0"
        with timed("fill an area"):
            stations = fill(CITY, SHARES)
        assert stations[0].ask(f"ANNOUNCE {carrier(MAX_PER_AREA)}") == ["ERR station-full"]
        assert stations[-1].ask(f"ANNOUNCE {carrier(MAX_PER_AREA)}") == ["ERR area-full"]
        with timed("reissue the largest plan"):
            assert ann.load_plan(narrower) == "OK 1"
        assert stations[0].read(1) == [f"REVOKED {carrier(0)} outside-blocks"]

        too_large = [f"PLAN {SPACING}"] + narrower + ["BLOCK city 1 2000000"]
        assert ann.ask(*too_large)[-1] == "BYE too-many-blocks"
        second_server = subprocess.run([*command(0), "--data", "full"], capture_output=True, timeout=60)
        assert second_server.returncode == 3

    # That server was killed. The next one stops cleanly, so the last starts from a snapshot.
    for source in ["a kill", "a shutdown"]:
        with timed(f"start, check and stop after {source}"), running_server("--data", "full") as server:
            ann, station = Client("ann"), Client(CITY[0])
            assert ann.ask("SHOW") == [f"OK {MAX_BLOCKS + 1}"]
            assert ann.read(MAX_BLOCKS + 1) == [f"PLAN {SPACING}"] + narrower
            assert station.read(1) == [f"REVOKED {carrier(0)} outside-blocks"]
            assert station.ask("LIST") == ["OK 255"]
            assert station.read(255) == [f"CARRIER {carrier(n)}" for n in range(1, 256)]
            stop(server)

    with running_server("--data", "full"):
        station = Client(CITY[2])
        with timed("revoke a full area"):
            assert Client("ann").load_plan([]) == f"OK {MAX_PER_AREA - 1}"
        assert station.read(MAX_PER_STATION) == [f"REVOKED {each} unlicensed-area" for each in SHARES[2]]


def withdraw_a_full_area():
    """Withdraws every station of a full area in one burst, with half of them offline."""
    notices = [[f"REVOKED {each} withdrawn" for each in share] for share in SHARES]
    with running_server("--data", "withdrawn"):
        ann = Client("ann")
        assert ann.load_plan([CITY_BLOCK]) == "OK 0"
        stations = fill(CITY, SHARES)[: len(CITY) // 2]

        with timed("withdraw a full area"):
            replies = ann.ask(*(f"WITHDRAW {name}" for name in CITY))
        assert replies == [f"OK {len(share)}" for share in SHARES]
        for station, expected in zip(stations, notices):
            assert sorted(station.read(len(expected))) == expected

    for source in ["a kill", "a shutdown"]:
        with running_server("--data", "withdrawn") as server:
            for name, expected in zip(CITY, notices):
                station = Client(name)
                assert sorted(station.read(len(expected))) == expected, source
                assert station.ask("LIST") == ["OK 0"], source
            stop(server)


def longest_listings():
    """A client has room for a whole turn's replies, even when their lines are the longest."""
    blocks = [f"BLOCK {i:032} 2000000000 3000000000" for i in range(MAX_BLOCKS)]
    plan = [f"OK {MAX_BLOCKS + 1}", f"PLAN {SPACING}"] + blocks
    uplinks = range(1_000_000_000, 3_000_000_000, 2 * SPACING)[:MAX_PER_STATION]
    carriers = [f"{uplink:032} {uplink} {uplink + SPACING} {SPACING}" for uplink in uplinks]
    with running_server("--data", "longest"):
        ann, station = Client("ann"), Client(CITY[0])
        assert ann.load_plan(["BLOCK city 0 3000000000"]) == "OK 0"
        assert set(station.ask(*(f"ANNOUNCE {each}" for each in carriers))) == {"OK"}
        station.send(*["LIST"] * REQUESTS_PER_TURN)
        listing = [f"OK {MAX_PER_STATION}"] + [f"CARRIER {each}" for each in carriers]
        assert station.read(REQUESTS_PER_TURN * len(listing)) == REQUESTS_PER_TURN * listing

        assert ann.load_plan(blocks) == f"OK {MAX_PER_STATION}"
        ann.send(*["SHOW"] * REQUESTS_PER_TURN)
        assert ann.read(REQUESTS_PER_TURN * len(plan)) == REQUESTS_PER_TURN * plan


def station_that_never_reads():
    """A station that asks for listings and never reads them is reset, while another is answered."""
    with running_server("--data", "deaf") as server:
        assert Client("ann").load_plan([CITY_BLOCK]) == "OK 0"
        _, deaf, other, *_ = fill(CITY, SHARES)
        try:
            for _ in range(1000):
                deaf.send(*["LIST"] * 50)
                assert other.ask("DROP nothing") == ["ERR unknown-carrier"]
        except ConnectionError:
            pass
        else:
            raise AssertionError("a station that never reads is still connected")

        assert Client("ann").load_plan([]) == f"OK {MAX_PER_AREA}"
        assert other.read(MAX_PER_STATION) == [f"REVOKED {each} unlicensed-area" for each in SHARES[2]]
        stop(server)
    assert 'station="city/s1" reason="too-slow"' in open("log").read()


def many_stations():
    """Connects nearly as many stations as the server takes, if this machine has the descriptors."""
    descriptors = resource.getrlimit(resource.RLIMIT_NOFILE)[1]
    resource.setrlimit(resource.RLIMIT_NOFILE, (descriptors, descriptors))
    with running_server("--data", "many") as server:
        ann = Client("ann")
        assert ann.load_plan(RURAL_BLOCKS) == "OK 0"
        names = RURAL[: descriptors - 200]
        with timed(f"sign in {len(names)} stations"):
            stations = [Client(name) for name in names]
        with timed("announce a carrier at each"):
            for i, station in enumerate(stations):
                station.send(f"ANNOUNCE {carrier(i)}")
            assert all(station.read(1) == ["OK"] for station in stations)
        with timed("revoke them all"):
            assert ann.load_plan([]) == f"OK {len(stations)}"
            for i, station in enumerate(stations):
                assert station.read(1) == [f"REVOKED {carrier(i)} unlicensed-area"]
        stop(server)
    assert open("log").read().count('revoked station="rural-') == len(stations)


write_tokens(CITY + RURAL)
full_area()
withdraw_a_full_area()
longest_listings()
station_that_never_reads()
many_stations()
