#!/usr/bin/env python3
"""A start and a stop cost about the same for each carrier, however they're spread over areas."""
import resource

from harness import MAX_PER_STATION, Client, carrier, running_server, stop, write_tokens

STATIONS = 4 * 39


def cpu_seconds_of_servers():
    usage = resource.getrusage(resource.RUSAGE_CHILDREN)
    return usage.ru_utime + usage.ru_stime


def cost_of_a_restart(stations_per_area):
    """Returns the processor time to load the register, change it and save it again."""
    names = [f"area-{i // stations_per_area}/s{i}" for i in range(STATIONS)]
    flags = ["--data", f"data-{stations_per_area}"]
    write_tokens(names)
    with running_server(*flags) as server:
        assert Client("ann").load_plan([f"BLOCK area-{i} 0 2000000" for i in range(STATIONS)]) == "OK 0"
        for i, name in enumerate(names):
            numbers = range(i * MAX_PER_STATION, (i + 1) * MAX_PER_STATION)
            assert set(Client(name).ask(*(f"ANNOUNCE {carrier(n)}" for n in numbers))) == {"OK"}
        stop(server)

    before = cpu_seconds_of_servers()
    with running_server(*flags) as server:
        assert Client(names[0]).ask(f"DROP {0:032}") == ["OK"]
        stop(server)
    return cpu_seconds_of_servers() - before


in_small_areas = cost_of_a_restart(stations_per_area=1)
for stations_per_area in [13, 39]:
    cost = cost_of_a_restart(stations_per_area)
    assert cost < 3 * in_small_areas, f"{cost:.2f} s, against {in_small_areas:.2f} s in small areas"
