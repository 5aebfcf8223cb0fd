# Reviews

Bugs 1 to 5 have been fixed. Bug 6 and the points for the owner stand, and README.md gives each
limit.

## 2027-01-07, at 6849d8d

I compared 80,000 drawn regions of 3 to 7 services, with and without marks and `first`, against a
separate model that tries every plan. The services that run, the upgrades, priorities, refusals,
restorations and the safety of each step were all right. About 7,500 regions of 30 to 2,000 services,
with cycles and amounts that add up to near 2^63, gave no panic. On 22 regions of 2,000 services built
to make ordering slow, 100 names added at most 0.1 s. I also tried wrong options, and input that was
empty, cut short, doubled, linked, in UTF-16 or the program's own output, and a full disk.

### Bug 1: a named cut that makes room goes behind the unnamed cuts, if it waits for a caller

```json
{"capacity": {"cpu": 10, "memory": 0, "storage": 0}, "first": ["status", "db"], "services": [
  {"name": "web", "priority": 1,
   "full": {"uses": {"cpu": 2}, "needs": [{"service": "db", "mode": "full"}]},
   "reduced": {"uses": {"cpu": 1}, "needs": [{"service": "db"}]}},
  {"name": "db", "priority": 2, "full": {"uses": {"cpu": 12}}, "reduced": {"uses": {"cpu": 2}}},
  {"name": "status", "priority": 3, "current": "stopped", "full": {"uses": {"cpu": 1}}},
  {"name": "mail", "priority": 8, "full": {"uses": {"cpu": 2}}, "reduced": {"uses": {"cpu": 1}}},
  {"name": "new", "priority": 4, "current": "stopped", "full": {"uses": {"cpu": 5}}}]}
```

**Right:** reduce web, reduce db, start status, reduce mail, start new. Status has no room, and
README.md says that the changes which free it go ahead "named ones first". NOTES.md adds "with what
they wait for, until it fits". Reducing web and db takes the usage from 16 to 5, so status fits, and
mail is neither named nor needed.

**It printed:** reduce mail, reduce web, reduce db, start status, start new. Every less important
cut goes ahead like this, until there's room. With a capacity of 4, and 20 jobs that each drop from
1 unit to 0 in place of mail and new, the two named changes were steps 22 and 23 of 23, so naming
them did nothing.

### Bug 2: a region of 2,000 trade-offs takes two minutes

```python
import json, random, sys
r, R = random.Random(1), ("cpu", "memory", "storage")
cost = lambda low, high: {k: r.randint(low, high) for k in R}
need = lambda: {"service": f"s{r.randrange(2000)}", "mode": r.choice(["reduced"] * 3 + ["full"])}
mode = lambda *span: {"uses": cost(*span), "needs": [need() for _ in range(r.randint(0, 6))]}
services = [{"name": f"s{n}", "priority": r.randint(1, 3), "full": mode(5, 40),
             "reduced": mode(1, 30)} for n in range(2000)]
capacity = {k: sum(s["full"]["uses"][k] for s in services) * int(sys.argv[1]) // 100 for k in R}
print(json.dumps({"capacity": capacity, "services": services}))
```

The argument is the capacity that's left, in percent. Each mode has three needs on average.

**Right:** a plan in seconds. README.md gives "4 to 13 s for 2,000" with a few needs each, where
nearly all have a trade-off and depend on each other.

**It took** 12 s at 40%, but 97 s at 30% and 118 s at 20%, and then said that the search was cut
short. Over ten seeds at 20% and 30%, with four running at once on four cores, 13 of the 20 were
still going at 100 s. I left README.md's figure as it is.

### For the owner to decide

I saw each of these. The pages allow them, but they could hurt.

1. **A named start may come last, and nothing says why.** In an overloaded region it waits until
   there's room, so the ticket's status page, which takes 1 unit, was step 5 of 5 in one that I tried.
   This is the first open question in NOTES.md.
2. **A "together" step may be far larger than it has to be, and isn't safe partway.** Six apps each
   drop from 5 units to 1 by using one stopped standby of 5, and the capacity is 11. All seven changes
   share one step, though the standby and two apps would do, and the other four could follow one at a
   time. The step lists the standby last, so someone who works along the line by hand leaves all six
   without it. A similar region of 2,000 got one step for all its changes.
3. **A more important upgrade can lose to less important ones, with no warning.** Take web, at
   priority 1, with (cpu, memory) of (2, 3) in full and (1, 1) reduced. Add N services at priority 9,
   with (0, 2) in full and (1, 1) reduced, and a capacity of (N + 1, 2N + 1). With N = 100, web runs in
   full. With 101 it's reduced and all the others are in full, though reducing two would do.
4. **A restoration may ask for less than the line above it, which it's said to include.** With a
   capacity of (2, 5), let a take (1, 8) in full and (2, 5) reduced, and a less important b take
   (5, 0). The lines are `+5 +0 start b (full)` and `+4 +3 upgrade a`. The end state fits in +4 +3,
   but someone who finds that much and goes down the list is over capacity after the first line.

## 2027-01-07, at eebd2bb

The code is the same as in the review above, so its two bugs stand. I looked at regions with over 10
trade-offs, and at planning again after following a plan. On 60,000 drawn regions, half of them with
11 to 19 services, I compared the upgrades with every mix of modes, looked for needless changes in
the restorations, and gave each plan back as the current modes. I built 3,000 regions of 20 to 100
services around a known plan, with marks that it obeys and no spare capacity, and none was refused.
Nothing panicked or hung. I also timed large cycles, and tried odd names, numbers and options.

### Bug 3: with 11 trade-offs it reduces the top services for nothing, and may undo its own plan

```python
import json, sys
def service(name, priority, full, reduced, current="full"):
    return {"name": name, "priority": 1 if "tied" in sys.argv else priority, "current": current,
            "full": {"uses": full}, "reduced": {"uses": reduced}}
print(json.dumps({"capacity": {"cpu": 6, "memory": 3, "storage": 100}, "services": [
    service("web", 1, {"cpu": 2}, {"memory": 2}),
    service("auth", 3, {"cpu": 2}, {"cpu": 2, "memory": 2}),
    service("batch", 4, {"cpu": 3}, {"cpu": 1}, "reduced"),
    service("api", 2, {"memory": 2}, {"cpu": 2}),
] + [service(f"log{n}", 9, {"storage": 1}, {"storage": 2}) for n in range(8)]}))
```

**Right:** `Nothing has to change.` The current modes fit, with every service running and all but
batch in full. That's what it prints with seven logs, and the logs take only storage, which is ample.

**It printed** `1. together: reduce api, reduce web`, with no warning. The two most important
services are cut, and nothing is started or upgraded in return. Its own restorations then have both
back in full at `+0 +0 +0`.

**With the argument `tied` it never settles.** It reduces the same two. Make that change, update
`current` and ask again, and it upgrades both. Ask again and it reduces both, and so on, at the same
capacity. Of the 3,000 regions above, 109 still had changes to make at the fifth asking.

The pages allow a missed upgrade with over 10 trade-offs, and README.md's "never worse than changing
nothing" counts only which services run. I count this as a bug since no owner would want these cuts.

### Bug 4: a service is started while its database still depends on what's lost

```json
{"capacity": {"cpu": 10, "memory": 0, "storage": 0}, "services": [
  {"name": "web", "priority": 1, "current": "stopped", "full": {"needs": [{"service": "db"}]}},
  {"name": "db", "priority": 2,
   "full": {"needs": [{"service": "disk"}]}, "reduced": {"needs": [{"service": "replica"}]}},
  {"name": "disk", "priority": 3, "mark": "lost", "full": {}},
  {"name": "replica", "priority": 9, "current": "stopped", "full": {}}]}
```

**Right:** start replica, reduce db, start web. README.md promises "a safe order", and says that a
loss rules out every mode that can't do without it. Until db is on its replica, web has no database
that works.

**It printed:** start web, start replica, reduce db, and below that `db can't run in full`. So step 1
starts web on a mode that the same plan says can't run. The claim about steps holds, since db still
counts as being in full.

### Bug 5: a restoration starts what nothing needs, and asks for 104 units where 6 would do

```json
{"capacity": {"cpu": 0, "memory": 0, "storage": 0}, "services": [
  {"name": "web", "priority": 1, "full": {"uses": {"cpu": 1},
   "needs": [{"service": "search"}, {"service": "cart"}, {"service": "db"}]}},
  {"name": "cart", "priority": 2,
   "full": {"uses": {"cpu": 1}, "needs": [{"service": "search", "mode": "full"}]}},
  {"name": "search", "priority": 3, "full": {"uses": {"cpu": 2}},
   "reduced": {"uses": {"cpu": 1}, "needs": [{"service": "db", "mode": "full"}]}},
  {"name": "db", "priority": 4, "full": {"uses": {"cpu": 50}, "needs": [{"service": "backup"}]},
   "reduced": {"uses": {"cpu": 1}, "needs": [{"service": "cache"}]}},
  {"name": "cache", "priority": 8, "full": {"uses": {"cpu": 1}}},
  {"name": "backup", "priority": 9, "full": {"uses": {"cpu": 50}}}]}
```

**Right:** a first line of `+6`, for web, cart, search, db (reduced) and cache, which is what
`--cpu 6` runs. NOTES.md lets a restoration ask for more than the least, but says that it "starts
dependencies at their minimums", and README.md says that each "changes only what's needed".

**It printed** `+104`, for web, cart, search, db (full) and backup. Search is in full in that line,
so nothing in it needs db in full, or backup. Of the 60,000 regions, 21 had a restoration that put a
dependency in full where reduced met every need.

### Bug 6: 10,000 services with no trade-off take 29 s if half of them are in a cycle

```python
import json
def service(n):
    others = [(n + k) % 5000 for k in (1, 2, 3)] if n < 5000 else [0]
    return {"name": f"s{n}", "priority": 5 if n < 5000 else 1,
            "full": {"uses": {"cpu": 1}, "needs": [{"service": f"s{k}"} for k in others]}}
print(json.dumps({"capacity": {"cpu": 4000, "memory": 0, "storage": 0},
                  "services": [service(n) for n in range(10000)]}))
```

**Right:** "About 2 s", as README.md gives for this size with a few needs each.

**It took** 29 s. This is the least of the four, since few regions are like it. With two needs each,
drawn at random, 10,000 took 10 s at 15% capacity, with four running at once on four cores.

### For the owner to decide

5. **A region that fits is told to reduce its top service, just to start an idle standby.** Web, at
   priority 1, runs in full on 8 of 10 units. Reduced, it takes 4 and needs a standby of 5, which is
   stopped and has priority 9. The plan is `together: reduce web, start standby (full)`, which takes
   more and serves less. Every minimum comes before any upgrade, and there's no way to say that a
   service is only worth running for its callers.
6. **The changes in a restoration's line aren't in a safe order, and nothing says so.** They're in
   the file's order. README.md's own example has `start reports (full), upgrade database`, though
   reports needs the database in full.
