#!/usr/bin/env python3
"""A start and a stop cost about the same for each carrier, however they're spread over areas."""
import resource

from harness import MAX_PER_STATION, Client, fill, first_carriers, running_server, share_out, stop
from harness import write_tokens

STATIONS = 4 * 39


def cpu_seconds_of_servers():
    usage = resource.getrusage(resource.RUSAGE_CHILDREN)
    return usage.ru_utime + usage.ru_stime


def cost_of_a_restart(stations_per_area):
    """Returns the processor time to load the register, change it and save it again."""
    names = [f"area-{i // stations_per_area}/s{i}" for i in range(STATIONS)]
    flags = ["--data", f"data-{stations_per_area}"]
    write_tokens(names)
    with running_server(*flags) as server:
        assert Client("ann").load_plan([f"BLOCK area-{i} 0 2000000" for i in range(STATIONS)]) == "OK 0"
        fill(names, share_out(first_carriers(STATIONS * MAX_PER_STATION)))
        stop(server)

    costs = []
    for number in range(3):  # The least of these has the least of the machine's noise in it.
        before = cpu_seconds_of_servers()
        with running_server(*flags) as server:
            assert Client(names[0]).ask(f"DROP {number:032}") == ["OK"]
            stop(server)
        costs.append(cpu_seconds_of_servers() - before)
    return min(costs)


in_small_areas = cost_of_a_restart(stations_per_area=1)
for stations_per_area in [13, 39]:
    cost = cost_of_a_restart(stations_per_area)
    print(f"{stations_per_area} stations to an area: {cost / in_small_areas:.1f} times the cost")
    assert cost < 3 * in_small_areas, f"{cost:.2f} s, against {in_small_areas:.2f} s in small areas"
