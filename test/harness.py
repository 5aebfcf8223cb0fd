"""Runs the built program, $PROGRAM, on a region, and checks the plan that it prints."""
import json
import os
import subprocess
import time

RESOURCES = ("cpu", "memory", "storage")
LEVEL = {"stopped": 0, "reduced": 1, "full": 2}
KEPT = {"keep": "reduced", "keep_full": "full"}


def profile(entry, mode):
    return entry.get(mode, {"uses": dict.fromkeys(RESOURCES, 0), "needs": []})


def price(entry, mode, resource):
    found = profile(entry, mode)
    loads = (each["load"][resource] for each in found["needs"] if "load" in each)
    return found["uses"][resource] + sum(loads)


def has_needs(entry, mode, modes):
    needs = profile(entry, mode)["needs"]
    return all(LEVEL[modes[each["service"]]] >= LEVEL[each["mode"]] for each in needs)


def share(services, percent):
    """That much of the capacity that the services take in full."""
    return {
        resource: sum(price(entry, "full", resource) for entry in services) * percent // 100
        for resource in RESOURCES
    }


def current_modes(services):
    return {
        entry["name"]: "stopped" if entry.get("mark") == "lost" else entry.get("current", "full")
        for entry in services
    }


def planned_modes(plan):
    return {decision["name"]: decision["mode"] for decision in plan["services"]}


def followed(services, plan):
    """The same services, once the plan has been followed."""
    modes = planned_modes(plan)
    return [entry | {"current": modes[entry["name"]]} for entry in services]


def run(name, services, capacity, timeout=None, refusal=None, first=()):
    """Returns the plan, unless the marks are to be refused with a message that ends so."""
    outage = json.dumps({"capacity": capacity, "services": services, "first": first}).encode()
    started = time.monotonic()
    command = [os.environ["PROGRAM"], "--json"]
    ended = subprocess.run(command, input=outage, capture_output=True, timeout=timeout)
    print(f"{name}: {time.monotonic() - started:.2f} s", flush=True)
    assert ended.returncode == (4 if refusal else 0), ended.stderr
    if refusal:
        assert not ended.stdout and ended.stderr.decode().endswith(f"{refusal}\n"), ended.stderr
        return None
    plan = json.loads(ended.stdout)
    check(services, capacity, plan)
    return plan


def with_seconds(*arguments, **options):
    """The plan, and the processor time that the program took for it."""
    before = os.times()
    plan = run(*arguments, **options)
    after = os.times()
    return plan, sum(after[2:4]) - sum(before[2:4])


def check(services, capacity, plan):
    lost = {entry["name"] for entry in services if entry.get("mark") == "lost"}
    modes = current_modes(services)
    for change in (change for step in plan["steps"] for change in step):
        assert modes[change["service"]] == change["from"]
        modes[change["service"]] = change["to"]
    assert modes == planned_modes(plan)

    for resource in RESOURCES:
        used = sum(price(entry, modes[entry["name"]], resource) for entry in services)
        assert used == plan["usage"][resource] <= capacity[resource]
    for entry in services:
        assert has_needs(entry, modes[entry["name"]], modes)
        assert LEVEL[modes[entry["name"]]] >= LEVEL[KEPT.get(entry.get("mark"), "stopped")]

    best = dict.fromkeys(modes, "full") | dict.fromkeys(lost, "stopped")
    best |= {entry["service"]: entry["best"] for entry in plan.get("blocked", [])}
    if "cut_short_at" in plan:
        assert modes[plan["cut_short_at"]] == "stopped" != best[plan["cut_short_at"]]
    for change in (change for stage in plan["restorations"] for change in stage["changes"]):
        assert modes[change["service"]] == change["from"]
        assert LEVEL[change["from"]] < LEVEL[change["to"]]
        modes[change["service"]] = change["to"]
    assert modes == best


def check_safety(services, capacity, steps):
    """No step breaks a dependency or makes an overload worse. None may be lacking at the start."""
    entries = {entry["name"]: entry for entry in services}
    modes = current_modes(services)
    used = {r: sum(price(entry, modes[entry["name"]], r) for entry in services) for r in RESOURCES}
    for step in steps:
        for resource in RESOURCES:
            limit = max(used[resource], capacity[resource])
            for change in step:
                entry = entries[change["service"]]
                used[resource] += price(entry, change["to"], resource)
                used[resource] -= price(entry, change["from"], resource)
            assert used[resource] <= limit
        for change in step:
            assert has_needs(entries[change["service"]], change["from"], modes)
        modes |= {change["service"]: change["to"] for change in step}
        for change in step:
            assert has_needs(entries[change["service"]], change["to"], modes)


def check_working(services, steps):
    """After each step, what it raised works, and so does all that worked and still runs."""
    entries = {entry["name"]: entry for entry in services}
    modes = current_modes(services)

    def working():
        """Each service has to be listed after all that it needs."""
        works = set()
        for name, entry in entries.items():
            if modes[name] != "stopped" and all(
                each["service"] in works and LEVEL[modes[each["service"]]] >= LEVEL[each["mode"]]
                for each in entry[modes[name]]["needs"]
            ):
                works.add(name)
        return works

    worked = working()
    for step in steps:
        modes |= {change["service"]: change["to"] for change in step}
        raised = {each["service"] for each in step if LEVEL[each["to"]] > LEVEL[each["from"]]}
        works = working()
        assert raised | {name for name in worked if modes[name] != "stopped"} <= works
        worked = works
