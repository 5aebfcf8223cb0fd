#!/usr/bin/env python3
"""Times the built program, $PROGRAM, on tangled regions: 2,000 services, nearly all with a
trade-off, and about three needs for each mode. Each has to get a valid plan in under 20 seconds.

The first region is always the same one, which once took two minutes. The argument, if any, is how
many more to draw.
"""
import random
import sys

from harness import LEVEL, RESOURCES, followed, has_needs, planned_modes, price, run, share

COUNT = 2000

# The services that each one may need.
REACHES = {
    "any": lambda number: range(COUNT),
    "earlier": lambda number: range(number),
    "nearby": lambda number: range(max(number - 100, 0), min(number + 20, COUNT)),
}


def tangle(seed, reach):
    """Each service's needs are drawn from those in its reach."""
    rng = random.Random(seed)

    def mode(others, low, high):
        uses = {resource: rng.randint(low, high) for resource in RESOURCES}
        needs = [
            {"service": f"s{rng.choice(others)}", "mode": rng.choice(["reduced"] * 3 + ["full"])}
            for _ in range(rng.randint(0, 6) if others else 0)
        ]
        return {"uses": uses, "needs": needs}

    return [
        {
            "name": f"s{number}",
            "priority": rng.randint(1, 3),
            "full": mode(reach(number), 5, 40),
            "reduced": mode(reach(number), 1, 30),
        }
        for number in range(COUNT)
    ]


def plan_for(name, services, percent):
    capacity = share(services, percent)
    plan = run(f"{name} at {percent}%", services, capacity, timeout=20)

    # However soon its searches gave up, it left out no start or upgrade that plainly fits.
    modes = planned_modes(plan)
    for entry in services:
        now = modes[entry["name"]]
        room = {r: capacity[r] - plan["usage"][r] + price(entry, now, r) for r in RESOURCES}
        for mode in ("reduced", "full"):
            if LEVEL[mode] > LEVEL[now] and has_needs(entry, mode, modes):
                assert any(price(entry, mode, r) > room[r] for r in RESOURCES)
    return plan


def main():
    for percent in (20, 30):
        plan_for("region 1, which needs any services,", tangle(1, REACHES["any"]), percent)

    drawn = int(sys.argv[1]) if len(sys.argv) > 1 else 3
    for seed in range(2, 2 + drawn):
        reach = list(REACHES)[seed % len(REACHES)]
        services, percent = tangle(seed, REACHES[reach]), random.Random(seed).randint(1, 90)
        plan = plan_for(f"region {seed}, which needs {reach} services,", services, percent)
        plan_for("  and again, once the plan is followed,", followed(services, plan), percent)


if __name__ == "__main__":
    main()
