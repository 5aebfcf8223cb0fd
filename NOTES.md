# Notes

## Open questions about the spec
- **With more than 10 trade-offs, how many modes may have to switch to make room for a service?**
  Trying every combination is a knapsack problem, so rules 4 and 5 have these two gaps. Neither
  arises with 10 or fewer.
  - Rule 5: if a stopped service and all that it might need have more than 10 trade-offs among them,
    we try those as the plan has them, at their minimums, and in the modes that spare each resource
    that's short. Another mix may be missed, as it was in 39 of 200,000 drawn regions of 11 to 14
    services, nearly all with trade-offs.
  - Rule 4: taking back upgrades puts some trade-offs in play, which are those that run in full, and
    those that they or the stopped service might start or raise. Up to 10, every combination is
    tried. With more, we take back each full mode by itself, and then all that need no other change,
    and start dependencies at their minimums. Room that needs some other set taken back, or a
    dependency started in full, may be missed, as it was in 276 of the same 200,000.

## Rules that must always hold
1. The plan never uses more processor, memory or storage than I have left.
2. No service runs without the dependencies that its mode requires.
3. A shared dependency's base cost counts once, and each caller's load counts on top of it.
4. An optional upgrade never costs another service its minimum mode.
5. A service is never stopped to run a less important one that nothing needs, and what it depends on
   is as important as it is.
6. If I make the changes in order I reach the plan, and no step breaks a dependency or makes an
   overload worse.
7. If I find the extra capacity that the plan names, what it promised fits.
8. With up to 10 trade-offs, no valid plan keeps a more important service up.

## Other rules
- The least important service's minimum comes before the most important upgrade. A minimum that
  doesn't fit is passed over, and less important ones that do fit still run.
- Load is in the region's own processor, memory and storage units. A dependency has no ceiling of
  its own.
- Priority passes only along the needs of modes that run. A service that can't run lends none, and
  what only a full mode needs never displaces a minimum.
- A dependency's own upgrade is tried at the priority that it inherits, after the services that have
  that priority themselves.
- A service whose reduced mode doesn't fit runs in full if that does. Another service may be switched
  to its other mode to make room for a minimum.
- A service that was brought in for a caller stands on its own priority once no caller needs it. If
  it still runs then, the caller's upgrade doesn't stop it.
- With up to 10 trade-offs, less important services switch modes if that lets an upgrade fit.
- Needing a service that has no reduced mode is the same as needing it in full, so the difference
  makes no trade-off.
- Services may depend on each other in a cycle. A dependency that's listed twice has both loads.
- Cuts come first, from the least important service up, and then starts and upgrades, from the most
  important down, as far as dependencies and room allow. Each service changes at most once.
- Changes that wait for each other, or that have no room to go alone, share one step, which is marked
  "together". The rules hold before and after such a step, and not partway through it.
- The current modes may be over capacity, or lack their dependencies.
- Restorations list the missing minimums and then the upgrades. Each one's extra capacity is a total
  that includes the earlier ones, with nothing in the plan giving way. Planning again may restore the
  same service with less, by giving up upgrades or less important services.
- An outage is refused for an unknown field, a repeated or blank name, a dependency that isn't listed
  or is needed `stopped`, a current mode that the service doesn't have, an amount that's negative or
  not whole, or costs that could add up to more than 2^63 - 1.
