# Reviews

## 2027-01-07, at 6849d8d

I compared 80,000 drawn regions of 3 to 7 services, with and without marks and `first`, against a
separate model that tries every plan. The services that run, the upgrades, priorities, refusals,
restorations and the safety of each step were all right. About 7,500 regions of 30 to 2,000 services,
with cycles and amounts that add up to near 2^63, gave no panic. On 22 regions of 2,000 services built
to make ordering slow, 100 names added at most 0.1 s. I also tried wrong options, and input that was
empty, cut short, doubled, linked, in UTF-16 or the program's own output, and a full disk.

### Bug 1: a named cut that makes room goes behind the unnamed cuts, if it waits for a caller

```json
{"capacity": {"cpu": 10, "memory": 0, "storage": 0}, "first": ["status", "db"], "services": [
  {"name": "web", "priority": 1,
   "full": {"uses": {"cpu": 2}, "needs": [{"service": "db", "mode": "full"}]},
   "reduced": {"uses": {"cpu": 1}, "needs": [{"service": "db"}]}},
  {"name": "db", "priority": 2, "full": {"uses": {"cpu": 12}}, "reduced": {"uses": {"cpu": 2}}},
  {"name": "status", "priority": 3, "current": "stopped", "full": {"uses": {"cpu": 1}}},
  {"name": "mail", "priority": 8, "full": {"uses": {"cpu": 2}}, "reduced": {"uses": {"cpu": 1}}},
  {"name": "new", "priority": 4, "current": "stopped", "full": {"uses": {"cpu": 5}}}]}
```

**Right:** reduce web, reduce db, start status, reduce mail, start new. Status has no room, and
README.md says that the changes which free it go ahead "named ones first". NOTES.md adds "with what
they wait for, until it fits". Reducing web and db takes the usage from 16 to 5, so status fits, and
mail is neither named nor needed.

**It printed:** reduce mail, reduce web, reduce db, start status, start new. Every less important
cut goes ahead like this, until there's room. With a capacity of 4, and 20 jobs that each drop from
1 unit to 0 in place of mail and new, the two named changes were steps 22 and 23 of 23, so naming
them did nothing.

### Bug 2: a region of 2,000 trade-offs takes two minutes

```python
import json, random, sys
r, R = random.Random(1), ("cpu", "memory", "storage")
cost = lambda low, high: {k: r.randint(low, high) for k in R}
need = lambda: {"service": f"s{r.randrange(2000)}", "mode": r.choice(["reduced"] * 3 + ["full"])}
mode = lambda *span: {"uses": cost(*span), "needs": [need() for _ in range(r.randint(0, 6))]}
services = [{"name": f"s{n}", "priority": r.randint(1, 3), "full": mode(5, 40),
             "reduced": mode(1, 30)} for n in range(2000)]
capacity = {k: sum(s["full"]["uses"][k] for s in services) * int(sys.argv[1]) // 100 for k in R}
print(json.dumps({"capacity": capacity, "services": services}))
```

The argument is the capacity that's left, in percent. Each mode has three needs on average.

**Right:** a plan in seconds. README.md gives "4 to 13 s for 2,000" with a few needs each, where
nearly all have a trade-off and depend on each other.

**It took** 12 s at 40%, but 97 s at 30% and 118 s at 20%, and then said that the search was cut
short. Over ten seeds at 20% and 30%, with four running at once on four cores, 13 of the 20 were
still going at 100 s. I left README.md's figure as it is.

### For the owner to decide

I saw each of these. The pages allow them, but they could hurt.

1. **A named start may come last, and nothing says why.** In an overloaded region it waits until
   there's room, so the ticket's status page, which takes 1 unit, was step 5 of 5 in one that I tried.
   This is the first open question in NOTES.md.
2. **A "together" step may be far larger than it has to be, and isn't safe partway.** Six apps each
   drop from 5 units to 1 by using one stopped standby of 5, and the capacity is 11. All seven changes
   share one step, though the standby and two apps would do, and the other four could follow one at a
   time. The step lists the standby last, so someone who works along the line by hand leaves all six
   without it. A similar region of 2,000 got one step for all its changes.
3. **A more important upgrade can lose to less important ones, with no warning.** Take web, at
   priority 1, with (cpu, memory) of (2, 3) in full and (1, 1) reduced. Add N services at priority 9,
   with (0, 2) in full and (1, 1) reduced, and a capacity of (N + 1, 2N + 1). With N = 100, web runs in
   full. With 101 it's reduced and all the others are in full, though reducing two would do.
4. **A restoration may ask for less than the line above it, which it's said to include.** With a
   capacity of (2, 5), let a take (1, 8) in full and (2, 5) reduced, and a less important b take
   (5, 0). The lines are `+5 +0 start b (full)` and `+4 +3 upgrade a`. The end state fits in +4 +3,
   but someone who finds that much and goes down the list is over capacity after the first line.
