# Notes

## Open questions about the spec
- **What is a service's minimum mode?** We take it to be reduced, or full for a service that has no
  reduced mode. So the least important service's minimum comes before the most important upgrade.
- **What if the minimums don't all fit?** They are secured in order of priority. One that doesn't
  fit is passed over, and less important ones that do fit still run.
- **What is load measured in?** In the region's own processor, memory and storage units, on top of
  the dependency's base cost. A dependency has no ceiling of its own.
- **Does the plan have to be the best one when a reduced mode costs more of something than the full
  one, or needs a fallback?** That's a knapsack problem, and we search it greedily. The plan is still
  valid, but it may stop a service that some combination of other modes would have made room for.
  This is the one gap in rules 4 and 5. Of 19,286 small regions with unrelated random modes that had
  to stop something, 3 could have run one more service by taking back full modes, and 355 had a plan
  that ran a more important service.

## Rules that must always hold
1. The plan never uses more processor, memory or storage than I have left.
2. No service runs without the dependencies that its mode requires.
3. A shared dependency's base cost counts once, and each caller's load counts on top of it.
4. An optional upgrade never costs another service its minimum mode.
5. A service is never stopped for the sake of a less important one, and what it depends on is as
   important as it is.
6. If I make the changes in order I reach the plan, and no step breaks a dependency or makes an
   overload worse.
7. If I find the extra capacity that the plan names, what it promised fits.

## Other rules
- Among equal priorities, the service that's running better now comes first, and then the one that's
  listed first.
- Priority passes only along the needs of modes that run. A service that can't run lends none, and
  what only a full mode needs never displaces a minimum.
- A dependency's own upgrade is tried at the priority that it inherits, after the services that have
  that priority themselves.
- A service whose reduced mode doesn't fit runs in full if that does. Another service may be switched
  to its other mode to make room for a minimum.
- Once a service has its minimum it keeps it, even if it was started for a caller that no longer
  needs it.
- Services may depend on each other in a cycle. A dependency that's listed twice has both loads.
- Cuts come first, from the least important service up, and then starts and upgrades, from the most
  important down, as far as dependencies and room allow. Each service changes at most once.
- Changes that wait for each other, or that have no room to go alone, share one step, which is marked
  "together". The rules hold before and after such a step, and not partway through it.
- The current modes may be over capacity, or lack their dependencies.
- Restorations list the missing minimums and then the upgrades. Each one's extra capacity is a total
  that includes the earlier ones, with nothing in the plan giving way. Planning again may restore the
  same service with less, by giving up upgrades or less important services.
- An outage is refused for an unknown field, a repeated or blank name, a dependency that isn't listed
  or is needed `stopped`, a current mode that the service doesn't have, an amount that's negative or
  not whole, or costs that could add up to more than 2^63 - 1.
