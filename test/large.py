#!/usr/bin/env python3
"""Runs the built program, $PROGRAM, on large regions of several shapes, and checks each plan.

The first argument, if any, is the number of services. The slowest shape has half as many.
"""
import itertools
import random
import sys

from harness import LEVEL, RESOURCES, check_safety, check_working, current_modes, followed, run
from harness import share, with_seconds

COUNT = int(sys.argv[1]) if len(sys.argv) > 1 else 4000
rng = random.Random(1)


def cost(low, high):
    return {resource: rng.randint(low, high) for resource in RESOURCES}


def need(number, mode="reduced"):
    return {"service": f"s{number}", "mode": mode, "load": cost(0, 2)}


def service(number, full_needs, reduced_needs, full=(20, 40), reduced=(5, 20), current="full"):
    return {
        "name": f"s{number}",
        "priority": rng.randint(1, 9),
        "current": current,
        "full": {"uses": cost(*full), "needs": full_needs},
        "reduced": {"uses": cost(*reduced), "needs": reduced_needs},
    }


def some_below(number, count, modes=("reduced",)):
    return [need(rng.randrange(number), rng.choice(modes)) for _ in range(min(number, count))]


def layered(number):
    needs = some_below(number, 3)
    return service(number, needs + some_below(number, 2, ("reduced", "full")), needs)


def chain(number):
    needs = [need(number + 1)] if number + 1 < COUNT else []
    return service(number, needs, needs)


def ring(number):
    needs = [need((number + 1) % COUNT)]
    return service(number, needs, needs)


def fallbacks(number):
    if number % 2 == 0:
        return service(number, [], [], full=(1, 4), reduced=(1, 1), current="stopped")
    return service(number, [], [need(number - 1)], full=(40, 60))


def unrelated_modes(number):
    full_needs = some_below(number, 2, ("reduced", "full"))
    current = rng.choice(list(LEVEL))
    return service(number, full_needs, some_below(number, 2), (5, 40), (5, 30), current)


def with_ten_trade_offs(shape, standbys):
    """2,000 services. Each mode of the ten most important also needs some of the others."""
    services = [shape(number) for number in range(2000)]
    for entry in rng.sample(services, 10):
        entry["priority"] = 0
        for mode in ("full", "reduced"):
            more = [need(number) for number in rng.sample(range(2000), standbys)]
            entry[mode]["needs"] = entry[mode]["needs"] + more
    return services


def independent(number):
    return service(number, [], [])


def short_chain(number):
    needs = [need(number + 1)] if (number + 1) % 200 else []
    return service(number, needs, needs)


def linked(full_link, reduced_link, is_head_first):
    """2,000 equally important services. Each mode needs the next one in its link's mode, if any."""
    services = []
    for number in range(2000):
        other = number + 1 if is_head_first else number - 1
        links = (link if 0 <= other < 2000 else None for link in (full_link, reduced_link))
        full_needs, reduced_needs = ([need(other, link)] if link else [] for link in links)
        services.append(service(number, full_needs, reduced_needs, full=(25, 40)) | {"priority": 1})
    return services


def with_standbys(services, count):
    """The first `count` reduced modes each need a standby of their own, which is stopped."""
    standbys = []
    for entry in services[:count]:
        number = len(services) + len(standbys)
        entry["reduced"]["needs"] = entry["reduced"]["needs"] + [need(number)]
        standbys.append(service(number, [], [], full=(1, 1), reduced=(1, 1), current="stopped"))
    return services + standbys


def apps(count, trade_offs, standbys):
    """Apps over 20 back ends. Reduced, some need one of the standbys that are listed last."""
    services = [independent(number) for number in range(20)]
    for number in range(20, count - standbys):
        needs = some_below(20, 2)
        services.append(service(number, needs, needs))
    for at, entry in enumerate(rng.sample(services[20:], trade_offs)):
        entry["reduced"]["needs"] = entry["reduced"]["needs"] + [need(count - 1 - at % standbys)]
    size = 10 * trade_offs // standbys
    for number in range(count - standbys, count):
        entry = service(number, [], [], (size, 3 * size), (size // 2, size), "stopped")
        services.append(entry | {"priority": 10})
    return services


def odd_fit(parts, jobs):
    """Each job lacks only an odd amount, which no mix leaves, so each one has every mix tried."""
    def taking(cpu, memory, others=()):
        needs = [need(other) | {"load": cost(0, 0)} for other in others]
        return {"uses": {"cpu": cpu, "memory": memory, "storage": 0}, "needs": needs}

    services = []
    for number in range(parts):
        full, reduced = (taking(*uses, rng.sample(range(parts), 3)) for uses in ((2, 0), (0, 2)))
        services.append(independent(number) | {"priority": 1, "full": full, "reduced": reduced})
    for number in range(parts, parts + jobs):
        job = taking(1, 1)
        services.append(independent(number) | {"priority": 2, "full": job, "reduced": job})
    return services, {"cpu": parts + 2, "memory": parts, "storage": 0}


def marked(services, **numbers):
    """Gives each mark to the services that have these numbers."""
    marks = {number: {"mark": mark} for mark in numbers for number in numbers[mark]}
    return [entry | marks.get(number, {}) for number, entry in enumerate(services)]


for shape in (layered, chain, ring, fallbacks, unrelated_modes):
    count = COUNT // 2 if shape is unrelated_modes else COUNT
    services = [shape(number) for number in range(count)]
    for percent in (20, 60):
        run(f"{shape.__name__} at {percent}%", services, share(services, percent))

for shape, standbys in ((layered, 1), (short_chain, 1), (independent, 100), (independent, 300)):
    services = with_ten_trade_offs(shape, standbys)
    for percent in (20, 35, 60):
        name = f"{shape.__name__} with ten trade-offs that each need {standbys}, at {percent}%"
        run(name, services, share(services, percent), timeout=10)

# Work that's done again for each link grows with the cube of a chain's length.
LINKS = (("full", None), ("reduced", None), ("full", "reduced"))
for links, is_head_first, standbys, percent in itertools.product(
    LINKS, (True, False), (0, 10, 2000), (2, 50)
):
    services = with_standbys(linked(*links, is_head_first), standbys)
    name = f"{links} links, head first {is_head_first}, {standbys} standbys, at {percent}%"
    run(name, services, share(services, percent), timeout=10)

# The search always finishes with 20 trade-offs among 100 services.
for standbys, percent in itertools.product((20, 4), (30, 50, 70)):
    services = apps(100, 20, standbys)
    name = f"100 services with {standbys} standbys, at {percent}%"
    assert "cut_short_at" not in run(name, services, share(services, percent), timeout=10)
assert "cut_short_at" not in run("20 parts and 80 jobs", *odd_fit(20, 80), timeout=10)

# In a larger region it may not, but it's on time, and stops at the same place in every run.
for standbys in (200, 40):
    services = apps(2000, 200, standbys)
    run(f"2,000 services with {standbys} standbys", services, share(services, 30), timeout=10)
outage = odd_fit(200, 1800)
first, second = (run("200 parts and 1,800 jobs", *outage, timeout=10) for _ in range(2))
assert first == second and first["cut_short_at"] == "s200"

# With 100 marks it's on time too, whether it obeys them or says why it can't.
for standbys in (200, 40):
    services = apps(2000, 200, standbys)
    numbers = rng.sample(range(20, 2000 - standbys), 90)
    services = marked(services, lost=range(1990, 2000), keep=numbers[:45], keep_full=numbers[45:])
    name = f"100 marks among {standbys} standbys"
    for percent in (10, 30):
        run(f"{name}, at {percent}%", services, share(services, percent), timeout=10)
    run(f"{name}, at 3%", services, share(services, 3), 10, "there's no room")
    run(f"{name}, and a loss", marked(services, lost=[0, 1]), share(services, 30), 10, "lost")
services, capacity = odd_fit(200, 1800)
every_part = [need(number) | {"load": cost(0, 0)} for number in range(200)]
services[200]["full"]["needs"] = every_part  # Its two modes are one profile.
services = marked(services, keep=range(101, 201))
run("100 hard marks", services, capacity, 10, "can't keep s200: the search was cut short")

# The search for what's kept finishes at the same sizes as the other, and a loss can reach far.
for parts, jobs in ((20, 80), (10, 1990)):
    services, capacity = odd_fit(parts, jobs)
    services = marked(services, keep=range(parts + jobs))
    run(f"{parts} parts, all kept", services, capacity, 10, f"s{parts}: there's no room")
services = marked([chain(number) for number in range(COUNT)], lost=[COUNT // 2], keep=[COUNT - 9])
assert len(run("a chain that's cut", services, share(services, 20))["blocked"]) == COUNT // 2

# Naming 100 of 2,000 services changes only the order, keeps it safe and adds no more than a second.
for name, services in (
    ("layered", [layered(number) for number in range(2000)]),
    ("fallbacks", [fallbacks(number) for number in range(2000)]),
    ("a chain", linked("full", "reduced", True)),
    ("apps", apps(2000, 200, 200)),
):
    capacity = share(services, 30)
    usual, usual_seconds = with_seconds(f"{name} with no names", services, capacity)
    changes = [change["service"] for step in usual["steps"] for change in step]
    for first in (changes[:-101:-1], rng.sample(changes, 100)):
        plan, seconds = with_seconds(f"{name} with 100 names", services, capacity, first=first)
        assert plan | {"steps": None} == usual | {"steps": None}
        check_safety(services, capacity, plan["steps"])
        assert seconds <= usual_seconds + 1

# Nearly all of these rely on s2, which doesn't work until it moves from a lost disk to its replica.
on_lost_disk = [
    independent(0) | {"mark": "lost"},
    independent(1) | {"current": "stopped"},
    service(2, [need(0)], [need(1)]),
]
for name, below in (
    ("layers", lambda number: [need(rng.randrange(2, number)) for _ in range(3)]),
    ("a chain", lambda number: [need(number - 1)]),
):
    services = on_lost_disk.copy()
    for number in range(3, 2000):
        needs = below(number)
        services.append(service(number, needs, needs, current=rng.choice(list(LEVEL))))
    for first in ((), [entry["name"] for entry in rng.sample(services, 100)]):
        label = f"{name} over a lost disk, with {len(first)} names"
        check_working(services, run(label, services, share(services, 60), 10, first=first)["steps"])

# A large region that just fits settles, however often its plan is followed.
services = [unrelated_modes(number) | {"current": "full"} for number in range(2000)]
capacity, left = share(services, 85), []
while (plan := run("a plan that's followed", services, capacity, 20))["steps"]:
    assert all(any(stage["extra"].values()) for stage in plan["restorations"])
    left.append(current_modes(services))
    services = followed(services, plan)
    assert current_modes(services) not in left
