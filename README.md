# Who Stays Up in Outages

When a hosting region loses machines, the incident commander has to decide what keeps running. This
program takes the processor, memory and storage that are left, and says whether each service should
run in full, run reduced or stop. It gives services their minimum modes first, in order of priority
and each with all that it depends on, and then upgrades what fits. It's a library, with a small
command that drives it.

## Getting a plan

Build the command, and run it on the sample outage:

    stet build
    tmp/main examples/shop.json

```text
SERVICE      MODE     PRIORITY  CPU  MEMORY  STORAGE
checkout     reduced         1    8      12        0
search       full            2   10      32      200
status-page  full            3    1       1        0
suggestions  stopped         6    0       0        0
reports      stopped         7    0       0        0
database     reduced         1   24      52      500
Total                            43      97      700
Capacity                         60     120      900

Changes, in order:
1. stop reports
2. reduce database
3. reduce checkout
4. stop suggestions
5. start status-page (full)

With more capacity (each line includes those above it):
CPU  MEMORY  STORAGE  WOULD RESTORE
+11     +25       +0  start suggestions (full)
+55    +113     +700  start reports (full), upgrade database
+67    +129     +700  upgrade checkout
```

The table gives each service's mode and what it uses. A lower priority is more important. The
database's own priority is 9, and it inherits 1 from checkout. Its row has its base cost and the
load from its callers.

Make the changes in the order that they're listed. Each numbered line is a *step*. The lines at the
end are *restorations*, which say what more capacity would bring back next.

## Before you follow a plan

- **A step that says "together" isn't safe partway.** Until all its changes are made, a service may
  lack a dependency or an overload may grow. It doesn't list them in a safe order, and it may be far
  larger than it has to be.
- **A large region's plan may end with a warning:** `The search was cut short at NAME, so a better
  plan may exist.` The plan still fits and is safe to follow. The services that are more important
  than NAME run or stop just as in the best plan, but a better plan may run NAME or a less important
  one.
- **With more than 10 standbys or other [trade-offs](#which-plan-it-picks), a less important service
  may get an upgrade** whose room a more important one could have had. Nothing warns you of that.
- **Every minimum comes before any upgrade,** so even the top service may be reduced just to start
  an idle standby. There's no way to say that a service is only worth running for its callers.
- **A restoration's capacity is for when it and all those above it are done.** An earlier line may
  need more of a resource than a later one, so to go down the list, find the most that any of those
  lines asks for. A line's changes are in the file's order, which may not be a safe one.

## Describing an outage

The command reads JSON from the file that you name, or else from standard input.

```json
{
  "capacity": {"cpu": 10, "memory": 16, "storage": 100},
  "services": [
    {"name": "web", "priority": 1, "current": "full",
     "full": {"uses": {"cpu": 6}, "needs": [{"service": "db", "mode": "full", "load": {"cpu": 2}}]},
     "reduced": {"uses": {"cpu": 3}, "needs": [{"service": "db", "load": {"cpu": 1}}]}},
    {"name": "db", "priority": 5, "full": {"uses": {"cpu": 4, "memory": 8, "storage": 50}}}
  ]
}
```

| Field | Meaning | If it's left out |
|-|-|-|
| `capacity` | What's left, in whole units of your choosing | All three are required |
| `first` | The names of listed services whose changes go first | None do |
| `priority` | A lower number is more important | Required |
| `current` | How it runs now: `full`, `reduced` or `stopped` | `full` |
| `full` | What the full mode takes | Required |
| `reduced` | What the reduced mode takes. This is the service's minimum | Its minimum is full |
| `mark` | `lost`, `keep` or `keep_full` | It has no mark |
| `uses` | The mode's base cost | 0 of each |
| `needs` | The services that the mode can't run without | None |
| `mode` | The least mode that the dependency has to be in | `reduced`, so either will do |
| `load` | What this caller adds to the dependency's base cost | 0 of each |

NOTES.md lists the mistakes for which an outage is refused.

## Adjusting the plan

Options let you try other figures and decisions without editing the file:

    tmp/main examples/shop.json --cpu 71 --memory 145 --keep suggestions --first checkout

| Option | What it does |
|-|-|
| `--cpu N`, `--memory N`, `--storage N` | It replaces that part of the file's capacity |
| `--lost NAME` | The service counts as stopped now, whatever `current` says, and never runs or changes |
| `--keep NAME` | The service runs, in either mode |
| `--keep-full NAME` | The service runs in full, which is then its minimum |
| `--first NAME` | The service's change comes as early as is safe |
| `--json` | It prints the plan as JSON |

The options that take a name may be repeated. `--lost`, `--keep` and `--keep-full` replace that
service's `"mark"` in the file, and `--first` replaces the file's whole `"first"` list.

### Lost services

A loss rules out every mode that can't do without that service, however indirectly. The service's
row reads `lost`. Restorations end with each service in its best mode that isn't ruled out, and if
there are none to list, the plan says `More capacity would restore nothing.` The other services that
can't run in full are *blocked*. They come next, before any warning:

```text
Until what's lost is back:
web can't run in full
reports can't run
```

### Kept services

A kept service gets its minimum first, so a more important one may stop for it. A mark changes no
priority, so it doesn't affect the column, what the service passes down, the order of the changes or
the service's turn for an upgrade.

If no plan can obey every mark, the command prints none, and says `can't keep NAME: REASON`. Taking
the kept services in order of importance, NAME is the first whose mark can't be met together with
those before it.

| REASON | Meaning |
|-|-|
| `it needs what's lost` | No capacity would do |
| `there's no room` | More capacity would |
| `the search was cut short` | It gave up at NAME, and has no plan that obeys, though there may be one. This never happens at the sizes where the search always finishes |

### Changes to make first

The changes of the services that you name go at the top, in that order, and the others follow by the
usual rules. A service with no change is passed over, and a repeated name counts at its first place.
Nothing but the order changes.

**The order stays safe.** If a named change would break a dependency, leave a service not working or
make an overload worse, it comes after the changes that prevent that, and nothing marks it as held
back:

- It follows what it waits for. A database is cut after its callers, and started or mended before
  them.
- If it has no room, the changes that free what it lacks go ahead of it until it fits. Named ones go
  first, with what they wait for. In a region that's well over capacity, a named start may wait for
  most of the cuts, or come last.
- If it can't go alone, and would be in a "together" step anyway, it takes that step with it.

Later names wait their turn behind it, unless it needs their changes. A named start takes room
early, so a standby that would have had that room may change "together" with its caller.

### JSON and exit codes

`--json` prints the plan as JSON. A marked service's entry ends with its `"mark"`, and a lost one's
mode is `"stopped"`. If a loss holds other services back, `"restorations"` is followed by
`"blocked"`, a list of `{"service": NAME, "best": MODE}` with `"stopped"` or `"reduced"`. The last
field is `"cut_short_at": "NAME"` if the search was cut short.

The command exits with 0 for a plan, even one that stops services or has the warning, and with 1 for
a mistake in the outage. It exits with 2 for a file that can't be read or a wrong option, such as a
mark or `--first` for a name that isn't listed, or two different marks for one service. It exits
with 3 if the output couldn't be written, and with 4 if a service can't be kept. If its reader goes
away, as with `| head`, it exits quietly with 141.

## What's proved, and what's only tested

A *valid* plan fits the capacity, honors the dependencies and obeys the marks. Of two valid plans,
the *better* one runs the most important service that only one of them runs. That's only about which
services run, and not which run in full.

The compiler proves these of every answer that the library returns:

- **The plan is valid, and its figures add up.** Each running service's base cost counts once, and
  each caller's load counts on top of it.
- **No valid plan is better, unless the search was cut short.** If it was, that still holds for the
  services that are more important than the one it names. Neither a plan nor a refusal is cut short
  with up to 10 trade-offs, or with up to 20 among up to 100 services.
- **No service is stopped for an optional upgrade,** meaning one that could be taken back with no
  other change. If the search was cut short, this doesn't cover room that would come from switching
  a running trade-off's mode, or from starting one in full.
- **If the current modes are valid, the plan is no worse,** and it doesn't only cut services. If
  everything fits in its best mode that isn't ruled out, that's the plan.
- **The steps reach the plan safely.** Each service changes at most once. No finished step breaks a
  dependency, makes an overload worse, starts or upgrades a service that won't work, or breaks one
  that worked and still runs. Naming services to go first changes only the steps.
- **Each restoration asks for exactly the capacity that its changes lack.** It only raises services,
  honors the dependencies and starts nothing that's lost. The last leaves every service in its best
  mode that isn't ruled out, and the blocked services are listed rightly.
- **An outage is refused only for a mistake, or for its marks.** A refusal of the marks names the
  right service and the true reason, unless it says that the search was cut short.

The proofs don't say that a call ends, or that it doesn't panic. That a search's choice of modes
fits is checked on every call, and so is any arithmetic or index that isn't proved safe. A failed
check would be a panic.

These are only tested, mostly against every possible plan for thousands of small random regions:

- **The command** reads the JSON, applies the options and prints the plan rightly, and every
  sensible outage gets its answer without a panic.
- **The search gets far in a larger region,** and doesn't refuse marks that the current modes obey.
  Where it's cut short, a stopped service still gets the room that upgrades or less important
  services hold. That's tried with every mix of modes for 11 to 14 services, and more plainly for up
  to 40.
- **Priorities are inherited rightly,** whatever the marks. The most important upgrades come first,
  and no further one fits.
- **A cut in a valid region is needed** for a start, or for an upgrade that's at least as important.
  Following the plan and asking again settles.
- **The changes come in the order that this page gives,** with the named ones as early as is safe,
  and share a step only if none of them could go alone.
- **The restorations come in order of importance.** Within the limits below, each asks for some
  capacity, and raises only what's needed.

## The finer rules, and their limits

### Which plan it picks

Importance goes by priority, then by how well a service runs now, and then by listed order.

A service has a *trade-off* if its reduced mode takes more of some resource than its full mode,
loads included, or needs a service, or a mode of one, that its full mode doesn't. A standby is the
usual case.

It searches for the best plan at any size, and either finishes or warns that it didn't. It always
finishes with up to 10 trade-offs, however many other services there are, and with up to 20 in a
region of up to 100 services. The warning names the most important stopped service that it couldn't
rule out. That's never one that's lost or can't run, so a plan that stops nothing has no warning.

If the current modes are valid, a service is cut only to start another, or to upgrade one that's at
least as important, counting inherited priority. Following the plan and asking again never leads
back to modes that it left, though with more than 10 trade-offs it may find further gains.

### Where the searches give up

The searches are limited by a count of work and not by a clock, so an outage gets the same answer on
any machine. Trying a mode is one unit of work, and so is following a need. With more than 10
trade-offs, three shorter searches follow the main one, and **each may give up with no warning of
its own:**

- If the main search was cut short, one looks for a stopped service that would fit, with what it
  needs, by taking back upgrades and stopping less important ones that nothing left running needs.
  It drops its guesses sooner once guessing has used 250 million units.
- One gives the upgrades to the most important services. Each upgrade gets a tenth of what's left of
  20 million units, and at least 5,000 until 40 million are spent. If over 100 trade-offs could give
  up their full modes for it, they're only tried one at a time.
- If the current modes are valid and the plan gains something, one looks for reductions that the
  gain doesn't need.

### The order of the changes

A service *works* if it runs, and all that its mode needs runs in a good enough mode and works too.
Running services that need only each other work. After each step, every service that it started or
upgraded works, and so does every running one that worked before. No step makes an overload worse.
As far as that allows, cuts go first, from the least important service up, and then starts and
upgrades, from the most important down.

Changes that wait for each other, or that have no room to go alone, share a "together" step.

### Restorations

Each line restores one service. Beside that, it raises only what the modes that run after the line
need, and only as far as they need. Where services need each other in a cycle, it may raise more.
That counts the needs of both modes, and a service that needs itself.

A line needn't ask for the least capacity that would do. Unless the search was cut short, none asks
for `+0 +0 +0`.

### How long it takes

Time usually grows with about the square of the number of services. **These times vary with the
machine and its load.** They're for services with a few needs each.

| Region | Time |
|-|-|
| 100 services with 20 trade-offs | Under 0.1 s, and about 3 s in the hardest that we could contrive |
| 2,000 with up to ten trade-offs | Under a second |
| 2,000 with 200 standbys | Up to 3 s. The search finished in about two thirds of those that we drew |
| The same with 100 marks | Up to 3 s, refused or not |
| 2,000 with 100 named to go first | Up to 0.2 s more than with none |
| 10,000 with no trade-off | Up to 2 s, and 3 s if thousands of changes wait for broken services |
| The same, where they need each other in large cycles | 3 to 10 s, and 10 to 30 s with half of them in one cycle |
| 2,000 that nearly all have one, and depend on each other | Usually up to 7 s. The hardest that we drew took 12 s on one machine, and 19 s has been measured on another. The search is usually cut short |

## The library

`planner.plan` takes an `Outage` (src/outage.stet) and returns a `Plan` (src/planner.stet), or fails
with a `region.Problem`, which is `:cant_keep(name, reason)` if the marks are refused. The plan's
`cut_short_at` has the warning's name, or none, and its `blocked` is none if no service is. It does
no input or output. From a file beside src/:

```stet
import json
import ./src/outage { Outage }
import ./src/planner

pub fn to_stop(outage_json: Str) -> List<Text> {
  plan = planner.plan(json.decode_strict<Outage>(outage_json))
  plan.services.filter(service => service.mode == :stopped).map(service => service.name)
}
```

## Finding your way in the code

| In src/ | What it does |
|-|-|
| planner | It's the entry, and has the claims. Their terms are defined in rules |
| outage, region | They hold the input, and check it |
| narrowing, keeping | They take out what the marks forbid, and secure what's kept |
| choice | It picks one of three routes to the modes, by the number of trade-offs |
| greedy | It takes the services in order, which is enough with no trade-off |
| search | It tries every combination of up to 10 trade-offs |
| best, mixes, pieces, prices | They search among more, starting from greedy's guess |
| improvement | It then runs the passes in starts, upgrades and sparing |
| effort | It has every limit on work |
| rollout, health | They put the changes in order |
| recovery | It lists the restorations |
| main, report | They're the command and its text |

To check a change, run `stet prove --thorough` and then `stet test --thorough --scripts`. The tests
hold the regions that src/drawing.tests draws against the slow model in src/model.tests. The scripts
in test/ time the built program, and those in slow/ take minutes, so they're run by hand:

    PROGRAM=tmp/main test/large.py --only named_first
    PROGRAM=tmp/main slow/more_tangles.sh
