"""What the scripts share, to run the built server and talk to it on real sockets.

The test runner starts each script in an empty folder, with PROGRAM and PORT set.
"""
import os
import socket
import subprocess
import time
from contextlib import contextmanager

PORT = int(os.environ["PORT"])
MAX_PER_STATION = 256
MAX_PER_AREA = 10_000
MAX_CONNECTIONS = 10_000
MAX_BLOCKS = 10_000
REQUESTS_PER_TURN = 8
SPACING = 1_000_000

CITY = [f"city/s{i}" for i in range(40)]  # just enough stations to fill an area
CITY_BLOCK = "BLOCK city 0 2000000"
RURAL = [f"rural-{i % 100}/s{i}" for i in range(MAX_CONNECTIONS - 10)]
RURAL_BLOCKS = [f"BLOCK rural-{i} 0 2000000" for i in range(100)]


def write_tokens(stations):
    with open("tokens", "w") as file:
        file.write("ann 2 secret-token-of-ann\n")
        file.writelines(f"{name} 1 secret-token-of-{name}\n" for name in stations)


def command(port):
    return [os.environ["PROGRAM"], "--listen", f"127.0.0.1:{port}", "--tokens", "tokens"]


@contextmanager
def running_server(*flags, **environment):
    with open("log", "a") as log:
        server = subprocess.Popen(
            [*command(PORT), *flags], stdout=subprocess.PIPE, stderr=log, env=os.environ | environment
        )
    try:
        assert server.stdout.readline().startswith(b"listening"), open("log").read()[-2000:]
        yield server
    finally:
        server.kill()
        server.wait()


def stop(server):
    server.terminate()
    assert server.wait(60) == 0


@contextmanager
def timed(what):
    start = time.monotonic()
    yield
    print(f"{what}: {time.monotonic() - start:.2f} s", flush=True)


class Client:
    def __init__(self, name):
        self.socket = socket.create_connection(("127.0.0.1", PORT), timeout=60)
        self.input = self.socket.makefile()
        assert self.ask(f"HELLO secret-token-of-{name}") == ["OK"]

    def send(self, *lines):
        self.socket.sendall("".join(f"{line}\n" for line in lines).encode())

    def read(self, count):
        return [self.input.readline().rstrip("\n") for _ in range(count)]

    def ask(self, *lines):
        self.send(*lines)
        return self.read(len(lines))

    def load_plan(self, blocks):
        return self.ask(f"PLAN {SPACING}", *blocks, "COMMIT")[-1]


def carrier(number):
    uplink = 1000 + 10 * number
    return f"{number:032} {uplink} {uplink + SPACING} 10"


def first_carriers(count):
    return [carrier(n) for n in range(count)]


def share_out(carriers):
    """Splits carriers into a share for each station. All but the last are as large as allowed."""
    return [carriers[i : i + MAX_PER_STATION] for i in range(0, len(carriers), MAX_PER_STATION)]


def fill(names, shares):
    """Signs each station in and has it announce its share. Returns them, still connected."""
    assert len(names) == len(shares)
    stations = [Client(name) for name in names]
    for station, share in zip(stations, shares):
        station.send(*(f"ANNOUNCE {each}" for each in share))
    for station, share in zip(stations, shares):
        assert station.read(len(share)) == ["OK"] * len(share)
    return stations


def useless_blocks(area, count):
    """Blocks that are just wide enough to be accepted, and hold no carrier."""
    return [f"BLOCK {area} {i} {i + SPACING + 1}" for i in range(count)]


def fill_memory():
    """Announces carriers at one station after another until one is refused, and counts them."""
    accepted = 0
    for i, name in enumerate(RURAL[:1000]):
        first = i // 100 * MAX_PER_STATION  # Every hundredth station is in the same area.
        numbers = range(first, first + MAX_PER_STATION)
        replies = Client(name).ask(*(f"ANNOUNCE {carrier(n)}" for n in numbers))
        assert set(replies) <= {"OK", "ERR try-later"}
        accepted += replies.count("OK")
        if "ERR try-later" in replies:
            return accepted
    raise AssertionError("memory never ran short")


def small_server(folder):
    return running_server("--data", folder, STET_MEMORY="24M")


@contextmanager
def server_short_of_memory(folder):
    """Fills a small server's memory with rural carriers. Yields an engineer, and their count."""
    write_tokens(RURAL)
    with small_server(folder):
        ann = Client("ann")
        assert ann.load_plan(RURAL_BLOCKS) == "OK 0"
        with timed("fill the memory"):
            accepted = fill_memory()
        yield ann, accepted


def expect_all_counted(engineer, request, accepted):
    """Sends WITHDRAW or RESTORE for each station that filled the memory, and checks the counts."""
    full_stations, rest = divmod(accepted, MAX_PER_STATION)
    replies = engineer.ask(*(f"{request} {name}" for name in RURAL[: full_stations + 1]))
    assert replies == [f"OK {MAX_PER_STATION}"] * full_stations + [f"OK {rest}"]
