#!/usr/bin/env python3
"""Times the built program, $PROGRAM, on tangled regions: 2,000 services, nearly all with a
trade-off, and about three needs for each mode. Each has to get a valid plan in under 20 seconds.

The first argument, if any, is how many regions to draw besides the ticket's.
"""
import json
import os
import random
import subprocess
import sys
import time

RESOURCES = ("cpu", "memory", "storage")
LEVEL = {"stopped": 0, "reduced": 1, "full": 2}
COUNT = 2000
DRAWN = int(sys.argv[1]) if len(sys.argv) > 1 else 3


def tangle(seed, reach=lambda number: range(COUNT)):
    """Each service's needs are drawn from those in its reach."""
    rng = random.Random(seed)

    def mode(others, low, high):
        uses = {resource: rng.randint(low, high) for resource in RESOURCES}
        needs = [
            {"service": f"s{rng.choice(others)}", "mode": rng.choice(["reduced"] * 3 + ["full"])}
            for _ in range(rng.randint(0, 6) if others else 0)
        ]
        return {"uses": uses, "needs": needs}

    return [
        {
            "name": f"s{number}",
            "priority": rng.randint(1, 3),
            "full": mode(reach(number), 5, 40),
            "reduced": mode(reach(number), 1, 30),
        }
        for number in range(COUNT)
    ]


def run(name, services, percent):
    """Returns the plan's modes."""
    capacity = {r: sum(s["full"]["uses"][r] for s in services) * percent // 100 for r in RESOURCES}
    outage = json.dumps({"capacity": capacity, "services": services}).encode()
    started = time.monotonic()
    command = [os.environ["PROGRAM"], "--json"]
    ended = subprocess.run(command, input=outage, capture_output=True, timeout=20, check=True)
    print(f"{name} at {percent}%: {time.monotonic() - started:.2f} s", flush=True)

    modes = {row["name"]: row["mode"] for row in json.loads(ended.stdout)["services"]}
    running = [s[modes[s["name"]]] for s in services if modes[s["name"]] != "stopped"]
    room = {r: capacity[r] - sum(profile["uses"][r] for profile in running) for r in RESOURCES}

    def has_needs(profile):
        return all(LEVEL[modes[n["service"]]] >= LEVEL[n["mode"]] for n in profile["needs"])

    assert min(room.values()) >= 0 and all(map(has_needs, running))

    # However hurried it was, it left out no start or upgrade that plainly fits.
    for entry in services:
        now = modes[entry["name"]]
        freed = entry[now]["uses"] if now != "stopped" else dict.fromkeys(RESOURCES, 0)
        for mode in ("reduced", "full"):
            if LEVEL[mode] > LEVEL[now] and has_needs(entry[mode]):
                assert any(entry[mode]["uses"][r] > room[r] + freed[r] for r in RESOURCES)
    return modes


for percent in (20, 30):
    run("the ticket's region", tangle(1), percent)

SHAPES = {
    "any": lambda number: range(COUNT),
    "earlier": lambda number: range(number),
    "nearby": lambda number: range(max(number - 100, 0), min(number + 20, COUNT)),
}
for seed in range(2, 2 + DRAWN):
    shape = list(SHAPES)[seed % len(SHAPES)]
    services, percent = tangle(seed, SHAPES[shape]), random.Random(seed).randint(1, 90)
    modes = run(f"region {seed}, which needs {shape} services,", services, percent)
    followed = [entry | {"current": modes[entry["name"]]} for entry in services]
    run("  and again, once the plan is followed,", followed, percent)
