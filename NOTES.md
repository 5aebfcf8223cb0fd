# Notes

## Open questions about the spec
- **With more than 10 trade-offs, may the search for room give up?** Rules 4 and 5 are then knapsack
  problems, with no limit on how long an answer can take. We give up, and the plan doesn't say so.
  Each search may take a tenth of what's left of 20 million steps, and at least 5,000, and the most
  important service goes first. One with up to 10 trade-offs in play never gives up. With over 100
  trade-offs in full, their upgrades are only taken back one at a time, or all at once. So rules 4
  and 5, and the order of upgrades, can be missed in a large or contrived region. The alternatives
  are to say so in the output, or to wait for the answer.
- **With more than 10 trade-offs, should it look for the best plan?** It never upgrades another
  service just to see whether that makes room, beyond a few greedy tries. In drawn regions of 24 to
  36 services with standbys, 44% had a better plan. So planning again with a restoration's extra may
  not restore it (3% of regions of 16 to 40), and now and then a restoration asks for no extra at
  all. The same search could try every mode, which would change many plans and take longer.
- **Should a restoration ask for the least capacity that would do?** It starts dependencies at their
  minimums. If web takes 4 in full, or 1 and a standby of 100, restoring its caller asks for the
  standby too. Searching their modes would ask for less, but changes the rules for restorations.
- **Should a start wait, if that lets other changes go one at a time?** The most important start
  goes as soon as it has room. If a standby needed that room, it and its caller then change
  "together", where starting the standby first would have been safe throughout.

## Rules that must always hold
1. The plan never uses more processor, memory or storage than I have left.
2. No service runs without the dependencies that its mode requires.
3. A shared dependency's base cost counts once, and each caller's load counts on top of it.
4. An optional upgrade never costs another service its minimum mode.
5. A service is never stopped to run a less important one that nothing needs, and what it depends on
   is as important as it is.
6. If I make the changes in order I reach the plan, and no step breaks a dependency or makes an
   overload worse.
7. If I find the extra capacity that the plan names, what it promised fits.
8. With up to 10 trade-offs, no valid plan keeps a more important service up.

## Other rules
- The least important service's minimum comes before the most important upgrade. A minimum that
  doesn't fit is passed over, and less important ones that do fit still run.
- Load is in the region's own processor, memory and storage units. A dependency has no ceiling of
  its own.
- Priority passes only along the needs of modes that run. A service that can't run lends none, and
  what only a full mode needs never displaces a minimum.
- A dependency's own upgrade is tried at the priority that it inherits, after the services that have
  that priority themselves.
- A service whose reduced mode doesn't fit runs in full if that does. Another service may be switched
  to its other mode to make room for a minimum.
- A service that was brought in for a caller stands on its own priority once no caller needs it. If
  it still runs then, the caller's upgrade doesn't stop it.
- With up to 10 trade-offs, less important services switch modes if that lets an upgrade fit. With
  more, they give up their upgrades for it.
- Needing a service that has no reduced mode is the same as needing it in full, so the difference
  makes no trade-off.
- Services may depend on each other in a cycle. A dependency that's listed twice has both loads.
- Cuts come first, from the least important service up, and then starts and upgrades, from the most
  important down, as far as dependencies and room allow. Each service changes at most once.
- Changes that wait for each other, or that have no room to go alone, share one step, which is marked
  "together". The rules hold before and after such a step, and not partway through it.
- The current modes may be over capacity, or lack their dependencies.
- Restorations list the missing minimums and then the upgrades. Each one's extra capacity is a total
  that includes the earlier ones, with nothing in the plan giving way. Planning again may restore the
  same service with less, by giving up upgrades or less important services.
- An outage is refused for an unknown or repeated field, a repeated or blank name, a dependency that
  isn't listed or is needed `stopped`, a current mode that the service doesn't have, an amount that's
  negative or has a point, or costs that could add up to more than 2^63 - 1.
