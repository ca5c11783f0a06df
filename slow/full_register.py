#!/usr/bin/env python3
"""Stops and starts the built server with 250 full areas, which takes nearly 10,000 stations.
It then proposes and enacts a plan that they all break, and restores them.

It takes a few minutes, so the gate doesn't run it. After `stet build`, run it in an empty folder,
with PROGRAM set to the whole path of tmp/main and PORT to a free port.
"""
import os
import sys
import time

sys.path.insert(0, os.path.join(os.path.dirname(__file__), "..", "test"))
from harness import MAX_PER_STATION, Client, fill, first_carriers, running_server, share_out, stop, timed
from harness import write_tokens

AREAS = [[f"area-{area}/s{i}" for i in range(39)] for area in range(250)]
SHARES = share_out(first_carriers(39 * MAX_PER_STATION))

write_tokens(name for names in AREAS for name in names)
with running_server() as server:
    assert Client("ann").load_plan([f"BLOCK area-{i} 0 2000000" for i in range(len(AREAS))]) == "OK 0"
    with timed("fill the areas"):
        for names in AREAS:
            fill(names, SHARES)
    with timed("stop"):
        stop(server)

# Without that snapshot, another release won't start on the data.
assert "couldn't save a last snapshot" not in open("log").read()

began = time.monotonic()
with running_server():
    seconds = time.monotonic() - began
    print(f"start: {seconds:.2f} s")
    assert seconds < 20
    station = Client(AREAS[-1][-1])
    assert station.ask("LIST") == [f"OK {MAX_PER_STATION}"]
    assert station.read(MAX_PER_STATION) == [f"CARRIER {each}" for each in SHARES[-1]]

    ann, count = Client("ann"), len(AREAS) * 39 * MAX_PER_STATION
    with timed("try a plan"):
        assert ann.ask("PLAN 1", "IMPACT") == ["OK", f"OK {len(AREAS)}"]
        assert sum(int(line.split()[2]) for line in ann.read(len(AREAS))) == count
    with timed("propose it"):
        assert ann.ask("PROPOSE") == [f"OK {count}"]
    with timed("cancel it"):
        assert ann.ask("CANCEL") == ["OK"]
    with timed("propose and enact it"):
        assert ann.ask("PLAN 1", "PROPOSE", f"ENACT {count}") == ["OK", f"OK {count}", f"OK {count}"]
    heard = [line.split()[0] for line in station.read(4 * MAX_PER_STATION)]
    words = ["WARNING", "CLEARED", "WARNING", "REVOKED"]
    assert heard == [word for word in words for _ in range(MAX_PER_STATION)]

    assert ann.load_plan([f"BLOCK area-{i} 0 2000000" for i in range(len(AREAS))]) == "OK 0"
    with timed("restore every station"):
        for names in AREAS:
            assert set(ann.ask(*(f"RESTORE {name}" for name in names))) == {f"OK {MAX_PER_STATION}"}
    assert station.read(MAX_PER_STATION) == [f"RESTORED {each}" for each in SHARES[-1]]
