#!/usr/bin/env python3
"""Runs the built server on real sockets, at the largest sizes that its limits allow.

The test runner starts this in an empty folder, with PROGRAM and PORT set.
"""
import os
import resource
import signal
import socket
import subprocess
import time
from collections import Counter
from contextlib import contextmanager

PORT = int(os.environ["PORT"])
MAX_BLOCKS = 10_000
MAX_PER_STATION = 256
MAX_PER_AREA = 10_000
MAX_CONNECTIONS = 10_000
REQUESTS_PER_TURN = 8
HELLO_SECONDS = 10
SPACING = 1_000_000

CITY = [f"city/s{i}" for i in range(40)]
RURAL = [f"rural-{i % 100}/s{i}" for i in range(MAX_CONNECTIONS - 10)]


def command(port):
    return [os.environ["PROGRAM"], "--listen", f"127.0.0.1:{port}", "--tokens", "tokens"]


@contextmanager
def running_server(*flags, **environment):
    with open("log", "a") as log:
        server = subprocess.Popen(
            [*command(PORT), *flags], stdout=subprocess.PIPE, stderr=log, env=os.environ | environment
        )
    try:
        assert server.stdout.readline().startswith(b"listening"), open("log").read()[-2000:]
        yield server
    finally:
        server.kill()
        server.wait()


def stop(server):
    server.terminate()
    assert server.wait(60) == 0


@contextmanager
def timed(what):
    start = time.monotonic()
    yield
    print(f"{what}: {time.monotonic() - start:.2f} s", flush=True)


class Client:
    def __init__(self, name):
        self.socket = socket.create_connection(("127.0.0.1", PORT), timeout=60)
        self.input = self.socket.makefile()
        assert self.ask(f"HELLO secret-token-of-{name}") == ["OK"]

    def send(self, *lines):
        self.socket.sendall("".join(f"{line}\n" for line in lines).encode())

    def read(self, count):
        return [self.input.readline().rstrip("\n") for _ in range(count)]

    def ask(self, *lines):
        self.send(*lines)
        return self.read(len(lines))

    def load_plan(self, blocks):
        return self.ask(f"PLAN {SPACING}", *blocks, "COMMIT")[-1]


def carrier(number):
    uplink = 1000 + 10 * number
    return f"{number:032} {uplink} {uplink + SPACING} 10"


def full_area():
    """Fills an area, under a plan of the most blocks, of which only the last fits a carrier."""
    decoys = [f"BLOCK city {i} {i + 1}" for i in range(MAX_BLOCKS - 1)]
    narrower = decoys + ["BLOCK city 1005 2000000"]
    with running_server():
        ann = Client("ann")
        with timed("load the largest plan"):
            assert ann.load_plan(decoys + ["BLOCK city 0 2000000"]) == "OK 0"
        with timed("fill an area"):
            stations = [Client(name) for name in CITY]
            for i, station in enumerate(stations):
                numbers = range(i * MAX_PER_STATION, min((i + 1) * MAX_PER_STATION, MAX_PER_AREA))
                assert set(station.ask(*(f"ANNOUNCE {carrier(n)}" for n in numbers))) == {"OK"}
        assert stations[0].ask(f"ANNOUNCE {carrier(MAX_PER_AREA)}") == ["ERR station-full"]
        assert stations[-1].ask(f"ANNOUNCE {carrier(MAX_PER_AREA)}") == ["ERR area-full"]
        with timed("reissue the largest plan"):
            assert ann.load_plan(narrower) == "OK 1"
        assert stations[0].read(1) == [f"REVOKED {carrier(0)} outside-blocks"]

        too_large = [f"PLAN {SPACING}"] + narrower + ["BLOCK city 1 2"]
        assert ann.ask(*too_large)[-1] == "BYE too-many-blocks"
        assert subprocess.run(command(0), capture_output=True, timeout=60).returncode == 3

    # That server was killed. The next one stops cleanly, so the last starts from a snapshot.
    for source in ["a kill", "a shutdown"]:
        with timed(f"start, check and stop after {source}"), running_server() as server:
            ann, station = Client("ann"), Client(CITY[0])
            assert ann.ask("SHOW") == [f"OK {MAX_BLOCKS + 1}"]
            assert ann.read(MAX_BLOCKS + 1) == [f"PLAN {SPACING}"] + narrower
            assert station.read(1) == [f"REVOKED {carrier(0)} outside-blocks"]
            assert station.ask("LIST") == ["OK 255"]
            assert station.read(255) == [f"CARRIER {carrier(n)}" for n in range(1, 256)]
            stop(server)


def longest_listings():
    """A client has room for a whole turn's replies, even when their lines are the longest."""
    blocks = [f"BLOCK {i:032} 2999999999 3000000000" for i in range(MAX_BLOCKS)]
    plan = [f"OK {MAX_BLOCKS + 1}", f"PLAN {SPACING}"] + blocks
    uplinks = range(1_000_000_000, 3_000_000_000, 2 * SPACING)[:MAX_PER_STATION]
    carriers = [f"{uplink:032} {uplink} {uplink + SPACING} {SPACING}" for uplink in uplinks]
    with running_server("--data", "longest"):
        ann, station = Client("ann"), Client(CITY[0])
        assert ann.load_plan(["BLOCK city 0 3000000000"]) == "OK 0"
        assert set(station.ask(*(f"ANNOUNCE {each}" for each in carriers))) == {"OK"}
        station.send(*["LIST"] * REQUESTS_PER_TURN)
        listing = [f"OK {MAX_PER_STATION}"] + [f"CARRIER {each}" for each in carriers]
        assert station.read(REQUESTS_PER_TURN * len(listing)) == REQUESTS_PER_TURN * listing

        assert ann.load_plan(blocks) == f"OK {MAX_PER_STATION}"
        ann.send(*["SHOW"] * REQUESTS_PER_TURN)
        assert ann.read(REQUESTS_PER_TURN * len(plan)) == REQUESTS_PER_TURN * plan


def station_that_never_reads():
    with running_server() as server:
        deaf, other = Client(CITY[1]), Client(CITY[2])
        try:
            for _ in range(1000):
                deaf.send(*["LIST"] * 50)
                assert other.ask("DROP nothing") == ["ERR unknown-carrier"]
        except ConnectionError:
            pass
        else:
            raise AssertionError("a station that never reads is still connected")

        with timed("revoke a full area"):
            assert Client("ann").load_plan([]) == f"OK {MAX_PER_AREA - 1}"
        assert other.read(256) == [f"REVOKED {carrier(n)} unlicensed-area" for n in range(512, 768)]
        stop(server)
    assert 'station="city/s1" reason="too-slow"' in open("log").read()


def many_stations():
    """Connects nearly as many stations as the server takes, if this machine has the descriptors."""
    descriptors = resource.getrlimit(resource.RLIMIT_NOFILE)[1]
    resource.setrlimit(resource.RLIMIT_NOFILE, (descriptors, descriptors))
    with running_server() as server:
        ann = Client("ann")
        assert ann.load_plan([f"BLOCK rural-{i} 0 2000000" for i in range(100)]) == "OK 0"
        names = RURAL[: descriptors - 200]
        with timed(f"sign in {len(names)} stations"):
            stations = [Client(name) for name in names]
        with timed("announce a carrier at each"):
            for i, station in enumerate(stations):
                station.send(f"ANNOUNCE {carrier(i)}")
            assert all(station.read(1) == ["OK"] for station in stations)
        with timed("revoke them all"):
            assert ann.load_plan([]) == f"OK {len(stations)}"
            for i, station in enumerate(stations):
                assert station.read(1) == [f"REVOKED {carrier(i)} unlicensed-area"]
        stop(server)
    assert open("log").read().count('revoked station="rural-') == len(stations)


def sign_ins_during_a_pause():
    """Each HELLO is on time, though the whole server is paused until they'd all be late."""
    with running_server("--data", "paused") as server:
        sockets = [socket.create_connection(("127.0.0.1", PORT), timeout=60) for _ in range(200)]
        Client("ann")  # The others have been accepted once this has signed in.
        server.send_signal(signal.SIGSTOP)
        for each, name in zip(sockets, RURAL):
            each.sendall(f"HELLO secret-token-of-{name}\n".encode())
        time.sleep(HELLO_SECONDS + 1)
        server.send_signal(signal.SIGCONT)
        replies = Counter(each.makefile().readline() for each in sockets)
        assert replies == {"OK\n": len(sockets)}, replies


def fill_memory():
    """Announces carriers at one station after another until one is refused, and counts them."""
    accepted = 0
    for i, name in enumerate(RURAL[:1000]):
        first = i // 100 * MAX_PER_STATION  # Every hundredth station is in the same area.
        numbers = range(first, first + MAX_PER_STATION)
        replies = Client(name).ask(*(f"ANNOUNCE {carrier(n)}" for n in numbers))
        assert set(replies) <= {"OK", "ERR try-later"}
        accepted += replies.count("OK")
        if "ERR try-later" in replies:
            return accepted
    raise AssertionError("memory never ran short")


def short_of_memory():
    """Only announcements are refused. Retunes, drops and new plans go through, and are kept."""
    blocks = [f"BLOCK rural-{i} 0 2000000" for i in range(100)]
    with running_server("--data", "small", STET_MEMORY="24M"):
        ann = Client("ann")
        assert ann.load_plan(blocks) == "OK 0"
        with timed("fill the memory"):
            accepted = fill_memory()

        station = Client(RURAL[0])
        assert ann.load_plan(blocks) == "OK 0"
        assert station.ask(f"RETUNE {0:032} 1000 1001000 5", f"DROP {1:032}") == ["OK", "OK"]
        assert station.ask(f"ANNOUNCE {carrier(1)}") == ["ERR try-later"]
        assert ann.load_plan([]) == f"OK {accepted - 1}"
        notices = [f"REVOKED {0:032} 1000 1001000 5 unlicensed-area"]
        notices += [f"REVOKED {carrier(n)} unlicensed-area" for n in range(2, MAX_PER_STATION)]
        assert sorted(station.read(len(notices))) == notices

    with running_server("--data", "small", STET_MEMORY="24M"):
        assert sorted(Client(RURAL[0]).read(len(notices))) == notices


with open("tokens", "w") as file:
    file.write("ann 2 secret-token-of-ann\n")
    file.writelines(f"{name} 1 secret-token-of-{name}\n" for name in CITY + RURAL)

full_area()
longest_listings()
station_that_never_reads()
many_stations()
sign_ins_during_a_pause()
short_of_memory()
