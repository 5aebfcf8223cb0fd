# Who Stays Up in Outages

Shares a damaged region's remaining processor, memory and storage among its services. Each one runs
in full, runs reduced or is stopped. It's a library, with a small command that drives it.

It secures minimum modes first, in order of priority and each with all that it depends on, and then
upgrades what fits. It lists the changes in a safe order, and what more capacity would restore next.

## Which plan it picks

Importance goes by priority, then by how well a service runs now, and then by listed order. Of two
plans that fit, honor the dependencies and obey the marks, the better one runs the most important
service that only one of them runs. Every comparison below is among such plans.

A service has a *trade-off* if its reduced mode takes more of some resource than its full mode,
loads included, or needs a service, or a mode of one, that its full mode doesn't. A standby is the
usual case.

It searches for the best plan at any size, and either finishes or says that it didn't.

- **With no warning, no plan is better.** The search always finishes with up to 10 trade-offs,
  however many other services there are, and with up to 20 in a region of up to 100 services.
- **In a larger region it may be cut short.** The text then ends with `The search was cut short at
  NAME, so a better plan may exist.` NAME is the most important stopped service that it couldn't
  rule out. The more important services run just as in the best plan, but a better plan may run NAME
  or a less important one. A plan that stops nothing never has the warning.
- **Even then,** no service is stopped if it would fit, with what it needs, by taking back upgrades
  and stopping less important ones that nothing left running needs. That takes a shorter search,
  which may give up too, and is hastier after about three seconds.
- **At any size,** the plan is never worse than changing nothing, and if everything fits in its best
  mode, that's the plan. The searches count steps and not time, so an outage gets the same answer on
  any machine.

Upgrades follow, the most important first, until no further one fits. With more than 10 trade-offs,
the search for their order may give up **with no warning**, so a less important service may keep an
upgrade whose room a more important one could have had. Each upgrade gets a tenth of what's left of
20 million steps, and at least 5,000 until 40 million are spent. If over 100 trade-offs could give up
their full modes for it, they're only tried one at a time.

**No service is cut for nothing,** at any size. If the current modes fit, honor the dependencies and
obey the marks, a service is cut only to start another, or to upgrade one that's at least as
important, counting inherited priority. Beside such a gain, a search looks for reductions that it
doesn't need, and that search may give up with no warning. Following the plan and asking again never
leads back to modes that it left, though with more than 10 trade-offs it may find further gains.

Every minimum comes before any upgrade, so even the top service may be reduced just to start an idle
standby. There's no way to say that a service is only worth running for its callers.

## The order of the changes

A service *works* if it runs, and all that its mode needs runs in a good enough mode and works too.
Running services that need only each other work. After each step, every service that it started or
upgraded works, and so does every running one that worked before. No step makes an overload worse.
As far as that allows, cuts go first, from the least important service up, and then starts and
upgrades, from the most important down.

Changes that can't go alone share a "together" step. It isn't safe partway, it doesn't list them in
a safe order, and it may be far larger than it has to be.

## Restorations

Each line restores one service. Beside that, it raises only what the modes that run after the line
need, and only as far as they need. Unless the search was cut short, none asks for `+0 +0 +0`.

- **Where services need each other in a cycle, a line may raise more.** That counts the needs of
  both modes, and a service that needs itself.
- A line needn't ask for the least capacity that would do.
- Its changes are in the file's order, which may not be a safe one.

## Marks

| Mark | Option | Meaning |
|-|-|-|
| `lost` | `--lost NAME` | It counts as stopped now, whatever `current` says, and never runs or changes |
| `keep` | `--keep NAME` | It runs, in either mode |
| `keep_full` | `--keep-full NAME` | It runs in full, which is then its minimum |

The options may be repeated, and replace that service's `"mark"` in the file.

**A loss** rules out every mode that can't do without that service, however indirectly. Its row's
mode reads `lost`. Restorations end with each service in its best mode that isn't ruled out, and if
there are none to list, it prints `More capacity would restore nothing.` The other services that
can't run in full come next, before any warning, which never names one that's lost or can't run:

```text
Until what's lost is back:
web can't run in full
reports can't run
```

**A kept service** gets its minimum first, so a more important one may stop for it. A mark changes
no priority: the column, the order of changes and the service's own upgrade go by priority.

If no valid plan obeys every mark, it prints none, and says `can't keep NAME: REASON`. Taking the
kept services in order of importance, NAME is the first whose mark can't be met together with those
before it.

| REASON | Meaning |
|-|-|
| `it needs what's lost` | No capacity would do |
| `there's no room` | More capacity would |
| `the search was cut short` | It gave up at NAME, and has no plan that obeys, though there may be one. This never happens at the sizes where the search always finishes |

## Changes to make first

`"first": ["status-page", "search"]`, beside `"capacity"`, puts those services' changes at the top, in
that order. The others follow by the usual rules. `--first NAME` may be repeated, and replaces the
file's whole list. A service with no change is passed over, and a repeated name counts at its first
place. Nothing but the order changes.

**The order stays safe.** If a named change would break a dependency, leave a service not working or
make an overload worse, it comes after the changes that prevent that, and nothing marks it as held
back:

- It follows what it waits for. A database is cut after its callers, and started or mended before
  them.
- If it has no room, the changes that free what it lacks go ahead of it until it fits. Named ones go
  first, with what they wait for. In a region that's well over capacity, a named start may wait for
  most of the cuts, or come last.
- If it can't go alone, and would be in a "together" step anyway, it takes that step with it.

Later names wait their turn behind it, unless it needs their changes. A named start takes room early,
so a standby that would have had that room may change "together" with its caller.

## The command

    stet build
    tmp/main examples/shop.json

```text
SERVICE      MODE     PRIORITY  CPU  MEMORY  STORAGE
checkout     reduced         1    8      12        0
search       full            2   10      32      200
status-page  full            3    1       1        0
suggestions  stopped         6    0       0        0
reports      stopped         7    0       0        0
database     reduced         1   24      52      500
Total                            43      97      700
Capacity                         60     120      900

Changes, in order:
1. stop reports
2. reduce database
3. reduce checkout
4. stop suggestions
5. start status-page (full)

With more capacity (each line includes those above it):
CPU  MEMORY  STORAGE  WOULD RESTORE
+11     +25       +0  start suggestions (full)
+55    +113     +700  start reports (full), upgrade database
+67    +129     +700  upgrade checkout
```

The database's own priority is 9, and it inherits 1 from checkout. Its row has its base cost and the
load from its callers.

With no file it reads standard input. `--cpu`, `--memory` and `--storage` replace the file's
capacity, as in `tmp/main examples/shop.json --cpu 71 --memory 145`.

`--json` prints the plan as JSON. A marked service's entry ends with its `"mark"`, and a lost one's
mode is `"stopped"`. If a loss holds other services back, `"restorations"` is followed by
`"blocked"`, a list of `{"service": NAME, "best": MODE}` with `"stopped"` or `"reduced"`. The last
field is `"cut_short_at": "NAME"` if the search was cut short.

It exits with 0 for a plan, even one that stops services or has the warning, and with 1 for a
mistake in the outage. It exits with 2 for a file that can't be read or a wrong option, such as a
mark or `--first` for a name that isn't listed, or two different marks for one service. It exits with
3 if the output couldn't be written, and with 4 if a service can't be kept. If its reader goes away,
as with `| head`, it exits quietly with 141.

## Describing an outage

```json
{
  "capacity": {"cpu": 10, "memory": 16, "storage": 100},
  "services": [
    {"name": "web", "priority": 1, "current": "full",
     "full": {"uses": {"cpu": 6}, "needs": [{"service": "db", "mode": "full", "load": {"cpu": 2}}]},
     "reduced": {"uses": {"cpu": 3}, "needs": [{"service": "db", "load": {"cpu": 1}}]}},
    {"name": "db", "priority": 5, "full": {"uses": {"cpu": 4, "memory": 8, "storage": 50}}}
  ]
}
```

| Field | Meaning | If it's left out |
|-|-|-|
| `capacity` | What's left, in whole units of your choosing | All three are required |
| `first` | The names of listed services whose changes go first | None do |
| `priority` | A lower number is more important | Required |
| `current` | How it runs now: `full`, `reduced` or `stopped` | `full` |
| `full` | What the full mode takes | Required |
| `reduced` | What the reduced mode takes. This is the service's minimum | Its minimum is full |
| `mark` | `lost`, `keep` or `keep_full` | It has no mark |
| `uses` | The mode's base cost | 0 of each |
| `needs` | The services that the mode can't run without | None |
| `mode` | The least mode that the dependency has to be in | `reduced`, so either will do |
| `load` | What this caller adds to the dependency's base cost | 0 of each |

## The library

`planner.plan` takes an `Outage` (src/outage.stet) and returns a `Plan` (src/planner.stet), or fails
with a `region.Problem`, which is `:cant_keep(name, reason)` if the marks are refused. The plan's
`cut_short_at` has the warning's name, or none, and its `blocked` is none if no service is. It does
no input or output. From a file beside src/:

```stet
import json
import ./src/outage { Outage }
import ./src/planner

pub fn to_stop(outage_json: Str) -> List<Text> {
  plan = planner.plan(json.decode_strict<Outage>(outage_json))
  plan.services.filter(service => service.mode == :stopped).map(service => service.name)
}
```

## What's proved, and what's tested

The claims are on `planner.plan`, or just below it, about the outage as it was written, and
src/rules.stet and src/rules_marks.stet define their terms. A *valid* plan fits the capacity and
honors the dependencies. *Better* is only about which services run, and not which run in full.

Proved, of every call that returns:
- An outage is refused only for one of the mistakes that NOTES.md lists, or for its marks.
- Nothing that's lost runs, and all that's kept runs as it's marked.
- A refusal of the marks names a kept service, and the marks of the more important ones can be met.
  Unless it says that the search was cut short, no valid plan meets that service's mark as well, and
  the reason given is the true one.
- The blocked services are just those that aren't lost, and that no capacity would run in full. Each
  is listed in order, with its best mode.
- The plan fits the processor, memory and storage limits.
- No service runs without the dependencies that its mode requires, or in a mode that it doesn't have.
- The total counts each running service's base cost once, and each load that a running mode causes.
  Each service's row has its name, its mark, its mode's base cost and its callers' load.
- Unless the search was cut short, no valid plan that obeys the marks is better. So a service is
  stopped only if it can't run beside the kept ones and the more important ones that do.
- Neither a plan nor a refusal is cut short with up to 10 trade-offs, or with up to 20 among up to
  100 services.
- If a plan is cut short, the service that it names is stopped, though enough capacity would run it.
  Of the more important ones, the plan runs just those that the best plan runs.
- Even then, any better plan runs some service with a trade-off in full. It also switches one to its
  other mode, or runs one in full that this plan stops.
- If the current modes fit, honor the dependencies and obey the marks, they aren't a better plan. If
  every service fits in its best mode that isn't ruled out, the plan has every one so.
- If the current modes fit, honor the dependencies and obey the marks, a plan that cuts a service
  also starts or upgrades one.
- No service is stopped for an optional upgrade, meaning one that the marks allow to be taken back
  with no other change. With those taken back, no stopped service fits. This doesn't cover room that
  would come from switching a running trade-off's mode, or from starting one in full.
- The changes, as the plan names them, lead from the current modes to the plan. Each service changes
  at most once, and no step breaks a dependency or makes an overload worse, whatever is named first.
- No step starts or upgrades a service that won't work, or breaks one that worked and still runs.
- Naming listed services to go first changes nothing in the plan but its steps, which still make the
  same changes. It neither causes a refusal nor prevents one, and a refusal to keep a service is the
  same.
- Each restoration, as the plan names it, only raises services, honors the dependencies and asks for
  exactly the capacity that it lacks. The last leaves each service in its best mode that isn't ruled
  out.
- No change or restoration starts a lost service, or a mode that can't do without one.

Where the proofs stop:
- Dependencies, working and overloads are proved safe only between steps. **Partway through a
  "together" step, a service may lack a dependency or an overload may grow.** The claims would allow
  every change to share one step.
- A restoration's extra capacity is for when it and all those above it are done. An earlier line may
  need more of a resource than a later one, so to go down the list, find the most that any of those
  lines asks for.
- They don't say that a call ends, or that it doesn't panic. Arithmetic and indexes are proved safe
  or else checked at run time.
- Where modes are searched for, that the search's choice fits is checked on every call, and a failed
  check would be a panic.
- They begin after the JSON is read and the options are applied, and end before the plan is printed.

Only tested, mostly against every possible plan for thousands of small random regions:
- That the search gets far in a larger region. The claims would let it give up at the first service
  that it stops, or at the first that's kept. Nor do they say that marks which the current modes
  obey aren't refused as cut short.
- Where it's cut short, that no other mix of modes gives a stopped service the room that upgrades or
  less important services hold. Every mix is tried for thousands of regions of 11 to 14 services that
  depend on each other, planned as if it had been. Regions of up to 40 are checked against plainer
  models.
- Which services are upgraded, that the most important come first, and that no further upgrade fits.
- That a cut's gain is a start or an upgrade that's at least as important, and needs that cut. The
  claim would allow any upgrade to excuse it.
- That following the plan and asking again settles, and that no restoration asks for nothing.
- Inherited priorities, the order of restorations, and that each raises only what's needed.
- That a mark changes no priority.
- Which safe order the changes come in, and that they share a step only if none of them could go
  alone. A shared step may still be larger than it has to be.
- That a named change goes as soon as it safely can, in its turn, and what goes ahead of it. The
  claims would allow the names to be ignored.
- That every sensible outage gets its plan without a panic, and the command's reading and printing.

Time usually grows with about the square of the number of services. These are for a few needs each:

| Region | Time |
|-|-|
| 100 services with 20 trade-offs | Under 0.1 s, and about 3 s in the hardest that we could contrive |
| 2,000 with up to ten trade-offs | Under a second |
| 2,000 with 200 standbys | Up to 3 s. The search finished in about two thirds of those that we drew |
| The same with 100 marks | Up to 3 s, refused or not |
| 2,000 with 100 named to go first | Up to 0.2 s more than with none |
| 10,000 with no trade-off | Up to 2 s, and 3 s if thousands of changes wait for broken services |
| The same, where they need each other in large cycles | 3 to 10 s, and 10 to 30 s with half of them in one cycle |
| 2,000 that nearly all have one, and depend on each other | Up to 7 s at any capacity, and 12 s in the hardest that we drew. The search is usually cut short |
