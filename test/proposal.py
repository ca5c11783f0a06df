#!/usr/bin/env python3
"""Runs a proposal through the built server, at the largest sizes and with too little memory."""
from harness import CITY, MAX_BLOCKS, MAX_PER_AREA, MAX_PER_STATION, REQUESTS_PER_TURN, RURAL, SPACING
from harness import Client, carrier, fill, running_server, server_short_of_memory, share_out, small_server
from harness import stop, timed, useless_blocks, write_tokens


def propose_for_a_full_area():
    """Tries, proposes, cancels and enacts the largest plan, for a full area with the longest lines."""
    area = "a" * 32
    names = [f"{area}/{i:032}" for i in range(len(CITY))]
    uplinks = [1_000_000_000 + 10 * n for n in range(MAX_PER_AREA)]
    shares = share_out([f"{uplink:032} {uplink} {uplink + SPACING} 10" for uplink in uplinks])
    largest = [f"PLAN {SPACING}"] + useless_blocks(area, MAX_BLOCKS)
    risks = [f"RISK {name} {each} outside-blocks" for name, share in zip(names, shares) for each in share]

    def expect_told(stations, line_for):
        for station, share in zip(stations, shares):
            assert sorted(station.read(len(share))) == [line_for(each) for each in share]

    write_tokens(names)
    with running_server():
        ann = Client("ann")
        assert ann.load_plan([f"BLOCK {area} 0 3000000000"]) == "OK 0"
        stations = fill(names, shares)

        assert set(ann.ask(*largest)) == {"OK"}
        with timed("try the largest plan"):
            ann.send("IMPACT")
            assert ann.read(2) == ["OK 1", f"AREA {area} {MAX_PER_AREA} {MAX_PER_AREA}"]
        with timed("list a full area's risks, for a whole turn"):
            ann.send(*[f"IMPACT {area}"] * REQUESTS_PER_TURN)
            for _ in range(REQUESTS_PER_TURN):
                assert ann.read(MAX_PER_AREA + 1) == [f"OK {MAX_PER_AREA}"] + risks
        with timed("propose it"):
            assert ann.ask("PROPOSE") == [f"OK {MAX_PER_AREA}"]
        expect_told(stations, lambda each: f"WARNING {each} outside-blocks")
        with timed("cancel it"):
            assert ann.ask("CANCEL") == ["OK"]
        expect_told(stations, lambda each: f"CLEARED {each.split()[0]}")
        assert ann.ask(*largest, "PROPOSE")[-1] == f"OK {MAX_PER_AREA}"

    for source in ["a kill", "a shutdown"]:
        with running_server() as server:
            with timed(f"warn a full area as it signs in after {source}"):
                expect_told([Client(name) for name in names], lambda each: f"WARNING {each} outside-blocks")
            stop(server)

    with running_server():
        ann, stations = Client("ann"), [Client(name) for name in names]
        expect_told(stations, lambda each: f"WARNING {each} outside-blocks")
        assert ann.ask("SHOW PROPOSED") == [f"OK {len(largest)}"] and ann.read(len(largest)) == largest
        assert ann.ask(f"ENACT {MAX_PER_AREA - 1}") == ["ERR over-limit"]
        with timed("enact it"):
            assert ann.ask(f"ENACT {MAX_PER_AREA}") == [f"OK {MAX_PER_AREA}"]
        expect_told(stations, lambda each: f"REVOKED {each} outside-blocks")


def proposed_when_short():
    """A plan that puts everything at risk can be tried, proposed, canceled and enacted."""
    lines = [f"{carrier(n)} unlicensed-area" for n in range(MAX_PER_STATION)]
    with server_short_of_memory("proposed") as (ann, accepted):
        assert ann.ask("PLAN 1", "IMPACT") == ["OK", "OK 100"]
        assert sum(int(line.split()[2]) for line in ann.read(100)) == accepted
        assert ann.ask("PROPOSE", "CANCEL") == [f"OK {accepted}", "OK"]
        assert ann.ask("PLAN 1", "PROPOSE") == ["OK", f"OK {accepted}"]

    with small_server("proposed"):
        station = Client(RURAL[0])
        assert sorted(station.read(len(lines))) == [f"WARNING {line}" for line in lines]
        ann = Client("ann")
        assert ann.ask("SHOW PROPOSED") == ["OK 1"] and ann.read(1) == ["PLAN 1"]
        assert ann.ask(f"ENACT {accepted}") == [f"OK {accepted}"]
        assert sorted(station.read(len(lines))) == [f"REVOKED {line}" for line in lines]


propose_for_a_full_area()
proposed_when_short()
