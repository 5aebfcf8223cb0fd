#!/usr/bin/env python3
"""Runs the built program, $PROGRAM, on large regions of several shapes, and checks each plan.

With no arguments it runs every scene. Each draws its own regions, so it's the same when run alone.
"""
import argparse
import itertools
import random

from harness import LEVEL, RESOURCES, check_safety, check_working, current_modes, followed, run
from harness import share, with_seconds


def cost(rng, low, high):
    return {resource: rng.randint(low, high) for resource in RESOURCES}


def need(rng, number, mode="reduced"):
    return {"service": f"s{number}", "mode": mode, "load": cost(rng, 0, 2)}


def service(rng, number, full_needs, reduced_needs, full=(20, 40), reduced=(5, 20), current="full"):
    return {
        "name": f"s{number}",
        "priority": rng.randint(1, 9),
        "current": current,
        "full": {"uses": cost(rng, *full), "needs": full_needs},
        "reduced": {"uses": cost(rng, *reduced), "needs": reduced_needs},
    }


def some_below(rng, number, count, modes=("reduced",)):
    return [need(rng, rng.randrange(number), rng.choice(modes)) for _ in range(min(number, count))]


def nested(rng, number, needs, current="full"):
    """A service whose two modes have the same needs."""
    return service(rng, number, needs, needs, current=current)


def independent(rng, count):
    return [nested(rng, number, []) for number in range(count)]


def layered(rng, count):
    services = []
    for number in range(count):
        needs = some_below(rng, number, 3)
        more = some_below(rng, number, 2, ("reduced", "full"))
        services.append(service(rng, number, needs + more, needs))
    return services


def chain(rng, count, length=None):
    """Each service needs the next, in one chain or else in several of this length."""
    services = []
    for number in range(count):
        is_last = number + 1 == count or (length and (number + 1) % length == 0)
        services.append(nested(rng, number, [] if is_last else [need(rng, number + 1)]))
    return services


def short_chains(rng, count):
    return chain(rng, count, 200)


def ring(rng, count):
    return [nested(rng, number, [need(rng, (number + 1) % count)]) for number in range(count)]


def fallbacks(rng, count):
    return [
        service(rng, number, [], [need(rng, number - 1)], full=(40, 60))
        if number % 2
        else service(rng, number, [], [], full=(1, 4), reduced=(1, 1), current="stopped")
        for number in range(count)
    ]


def unrelated_modes(rng, count):
    services = []
    for number in range(count):
        full, reduced = some_below(rng, number, 2, ("reduced", "full")), some_below(rng, number, 2)
        current = rng.choice(list(LEVEL))
        services.append(service(rng, number, full, reduced, (5, 40), (5, 30), current))
    return services


def with_ten_trade_offs(rng, services, standbys):
    """Each mode of the ten most important also needs some of the others."""
    for entry in rng.sample(services, 10):
        entry["priority"] = 0
        for mode in ("full", "reduced"):
            more = [need(rng, number) for number in rng.sample(range(len(services)), standbys)]
            entry[mode]["needs"] = entry[mode]["needs"] + more
    return services


def linked(rng, count, full_link, reduced_link, is_head_first):
    """Equally important services. Each mode needs the next one in its link's mode, if any."""
    services = []
    for number in range(count):
        other = number + 1 if is_head_first else number - 1
        links = (link if 0 <= other < count else None for link in (full_link, reduced_link))
        full_needs, reduced_needs = ([need(rng, other, link)] if link else [] for link in links)
        entry = service(rng, number, full_needs, reduced_needs, full=(25, 40))
        services.append(entry | {"priority": 1})
    return services


def with_standbys(rng, services, count):
    """The first `count` reduced modes each need a standby of their own, which is stopped."""
    standbys = []
    for entry in services[:count]:
        number = len(services) + len(standbys)
        entry["reduced"]["needs"] = entry["reduced"]["needs"] + [need(rng, number)]
        standbys.append(service(rng, number, [], [], (1, 1), (1, 1), "stopped"))
    return services + standbys


def apps(rng, count, trade_offs, standbys):
    """Apps over 20 back ends. Reduced, some need one of the standbys that are listed last."""
    services = independent(rng, 20)
    for number in range(20, count - standbys):
        services.append(nested(rng, number, some_below(rng, 20, 2)))
    for at, entry in enumerate(rng.sample(services[20:], trade_offs)):
        standby = need(rng, count - 1 - at % standbys)
        entry["reduced"]["needs"] = entry["reduced"]["needs"] + [standby]
    size = 10 * trade_offs // standbys
    for number in range(count - standbys, count):
        entry = service(rng, number, [], [], (size, 3 * size), (size // 2, size), "stopped")
        services.append(entry | {"priority": 10})
    return services


def odd_fit(rng, parts, jobs):
    """Each job lacks only an odd amount, which no mix leaves, so each one has every mix tried."""
    def taking(cpu, memory, others=()):
        needs = [need(rng, other) | {"load": cost(rng, 0, 0)} for other in others]
        return {"uses": {"cpu": cpu, "memory": memory, "storage": 0}, "needs": needs}

    services = independent(rng, parts + jobs)
    for entry in services[:parts]:
        full, reduced = (taking(*uses, rng.sample(range(parts), 3)) for uses in ((2, 0), (0, 2)))
        entry |= {"priority": 1, "full": full, "reduced": reduced}
    for entry in services[parts:]:
        job = taking(1, 1)
        entry |= {"priority": 2, "full": job, "reduced": job}
    return services, {"cpu": parts + 2, "memory": parts, "storage": 0}


def marked(services, **numbers):
    """Gives each mark to the services that have these numbers."""
    marks = {number: {"mark": mark} for mark in numbers for number in numbers[mark]}
    return [entry | marks.get(number, {}) for number, entry in enumerate(services)]


def shapes(rng, count=4000):
    """Each shape gets a valid plan."""
    for shape in (layered, chain, ring, fallbacks):
        services = shape(rng, count)
        for percent in (20, 60):
            run(f"{shape.__name__} at {percent}%", services, share(services, percent))


def all_trade_offs(rng, count=2000):
    """The slowest shape, where nearly every service has a trade-off, gets a valid plan."""
    services = unrelated_modes(rng, count)
    for percent in (20, 60):
        run(f"unrelated modes at {percent}%", services, share(services, percent))


def ten_trade_offs(rng, count=2000):
    """Trying every combination is on time, however much each one brings in."""
    cases = ((layered, 1), (short_chains, 1), (independent, 100), (independent, 300))
    for shape, standbys in cases:
        services = with_ten_trade_offs(rng, shape(rng, count), standbys)
        for percent in (20, 35, 60):
            name = f"{shape.__name__} with ten trade-offs that each need {standbys}, at {percent}%"
            run(name, services, share(services, percent), timeout=10)


def long_chains(rng, count=2000):
    """Work that's done again for each link would grow with the cube of a chain's length."""
    kinds = (("full", None), ("reduced", None), ("full", "reduced"))
    for links, is_head_first, standbys, percent in itertools.product(
        kinds, (True, False), (0, 10, count), (2, 50)
    ):
        services = with_standbys(rng, linked(rng, count, *links, is_head_first), standbys)
        name = f"{links} links, head first {is_head_first}, {standbys} standbys, at {percent}%"
        run(name, services, share(services, percent), timeout=10)


def finished_search(rng, count=100):
    """The search always finishes with 20 trade-offs among 100 services."""
    for standbys, percent in itertools.product((20, 4), (30, 50, 70)):
        services = apps(rng, count, 20, standbys)
        name = f"{count} services with {standbys} standbys, at {percent}%"
        assert "cut_short_at" not in run(name, services, share(services, percent), timeout=10)
    outage = odd_fit(rng, 20, count - 20)
    assert "cut_short_at" not in run("20 parts and their jobs", *outage, timeout=10)


def cut_short_search(rng, count=2000):
    """In a larger region the search is on time, and stops at the same place in every run."""
    for standbys in (200, 40):
        services = apps(rng, count, 200, standbys)
        run(f"{count} services with {standbys} standbys", services, share(services, 30), timeout=10)
    outage = odd_fit(rng, 200, count - 200)
    first, second = (run("200 parts and their jobs", *outage, timeout=10) for _ in range(2))
    assert first == second and first["cut_short_at"] == "s200"


def many_marks(rng, count=2000):
    """With 100 marks it's on time, whether it obeys them or says why it can't."""
    for standbys in (200, 40):
        services = apps(rng, count, 200, standbys)
        kept, lost = rng.sample(range(20, count - standbys), 90), range(count - 10, count)
        services = marked(services, lost=lost, keep=kept[:45], keep_full=kept[45:])
        name = f"100 marks among {standbys} standbys"
        for percent in (10, 30):
            run(f"{name}, at {percent}%", services, share(services, percent), timeout=10)
        run(f"{name}, at 3%", services, share(services, 3), 10, "there's no room")
        run(f"{name}, and a loss", marked(services, lost=[0, 1]), share(services, 30), 10, "lost")


def hard_marks(rng, count=2000):
    """Marks that are too hard to search are refused on time."""
    services, capacity = odd_fit(rng, 200, count - 200)
    every_part = [need(rng, number) | {"load": cost(rng, 0, 0)} for number in range(200)]
    services[200]["full"]["needs"] = every_part  # Its two modes are one profile.
    services = marked(services, keep=range(101, 201))
    run("100 hard marks", services, capacity, 10, "can't keep s200: the search was cut short")


def all_kept(rng, count=2000):
    """Marks are settled with 20 trade-offs among 100 services, and with 10 among any number."""
    for parts, total in ((20, min(count, 100)), (10, count)):
        services, capacity = odd_fit(rng, parts, total - parts)
        services = marked(services, keep=range(total))
        run(f"{parts} parts, all kept", services, capacity, 10, f"s{parts}: there's no room")


def cut_chain(rng, count=4000):
    """A loss blocks all of the chain above it."""
    services = marked(chain(rng, count), lost=[count // 2], keep=[count - 9])
    assert len(run("a chain that's cut", services, share(services, 20))["blocked"]) == count // 2


def named_first(rng, count=2000):
    """Naming 100 services changes only the order, keeps it safe and adds no more than a second."""
    for name, services in (
        ("layered", layered(rng, count)),
        ("fallbacks", fallbacks(rng, count)),
        ("a chain", linked(rng, count, "full", "reduced", True)),
        ("apps", apps(rng, count, 200, 200)),
    ):
        capacity = share(services, 30)
        usual, usual_seconds = with_seconds(f"{name} with no names", services, capacity)
        changes = [change["service"] for step in usual["steps"] for change in step]
        for first in (changes[:-101:-1], rng.sample(changes, 100)):
            plan, seconds = with_seconds(f"{name} with 100 names", services, capacity, first=first)
            assert plan | {"steps": None} == usual | {"steps": None}
            check_safety(services, capacity, plan["steps"])
            assert seconds <= usual_seconds + 1


def lost_disk(rng, count=2000):
    """Nearly all rely on s2, which doesn't work until it moves from a lost disk to its replica."""
    for name, below in (
        ("layers", lambda number: [need(rng, rng.randrange(2, number)) for _ in range(3)]),
        ("a chain", lambda number: [need(rng, number - 1)]),
    ):
        services = [
            nested(rng, 0, []) | {"mark": "lost"},
            nested(rng, 1, [], "stopped"),
            service(rng, 2, [need(rng, 0)], [need(rng, 1)]),
        ]
        for number in range(3, count):
            services.append(nested(rng, number, below(number), rng.choice(list(LEVEL))))
        for first in ((), [entry["name"] for entry in rng.sample(services, 100)]):
            label = f"{name} over a lost disk, with {len(first)} names"
            plan = run(label, services, share(services, 60), 10, first=first)
            check_working(services, plan["steps"])


def followed_plan(rng, count=2000):
    """A region that just fits settles, however often its plan is followed."""
    services = [entry | {"current": "full"} for entry in unrelated_modes(rng, count)]
    capacity, left = share(services, 85), []
    while (plan := run("a plan that's followed", services, capacity, 20))["steps"]:
        assert all(any(stage["extra"].values()) for stage in plan["restorations"])
        left.append(current_modes(services))
        services = followed(services, plan)
        assert current_modes(services) not in left


SCENES = (
    shapes, all_trade_offs, ten_trade_offs, long_chains, finished_search, cut_short_search,
    many_marks, hard_marks, all_kept, cut_chain, named_first, lost_disk, followed_plan,
)


def main():
    scenes = {scene.__name__: scene for scene in SCENES}
    parser = argparse.ArgumentParser(description=__doc__)
    parser.add_argument("--only", nargs="+", choices=scenes, default=scenes, metavar="SCENE",
                        help="run just some of these: %(choices)s")
    parser.add_argument("--services", type=int, metavar="N",
                        help="replace each scene's number of services, but not what it expects")
    parser.add_argument("--seed", type=int, default=1, help="draw other regions")
    options = parser.parse_args()

    size = {"count": options.services} if options.services else {}
    for name in options.only:
        print(f"== {name}", flush=True)
        scenes[name](random.Random(options.seed), **size)


if __name__ == "__main__":
    main()
