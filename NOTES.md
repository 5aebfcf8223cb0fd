# Notes

## Open questions about the spec
- **May a service be cut to upgrade one of the same priority?** The ticket allows a cut for an
  upgrade that's "at least as important". I broke the tie as README.md does, by how well each runs
  now, so a plan that starts nothing doesn't swap two equals. That's also what stops it going in a
  circle.

## Rules that must always hold
1. The plan never uses more processor, memory or storage than I have left.
2. No service runs without the dependencies that its mode requires.
3. A shared dependency's base cost counts once, and each caller's load counts on top of it.
4. An optional upgrade never costs another service its minimum mode.
5. A service is never stopped to run a less important one that nothing needs and that I don't keep,
   and what it depends on is as important as it is.
6. If I make the changes in order I reach the plan, and no step breaks a dependency or makes an
   overload worse.
7. If I find the extra capacity that the plan names, what it promised fits.
8. Unless the plan says that its search was cut short, no valid plan that obeys my marks keeps a
   more important service up. It never says so with up to 10 trade-offs, or with up to 20 among up
   to 100 services, and nor does a refusal.
9. If it does say so, then of the services more important than the one it names, it runs just those
   that the best plan runs. It never names a service that's lost or can't run.
10. A plan obeys every mark: nothing lost runs, and all that I keep runs as I asked.
11. My marks are refused only if no valid plan obeys them all, or the message says that the search
    was cut short.
12. No change or restoration starts a lost service, or a mode that can't do without one.
13. Naming services to go first changes only the order of the changes. The modes, priorities, totals,
    restorations, blocked services and any warning or refusal to keep a service stay as they'd be.
14. If the current modes fit, honor the dependencies and obey the marks, I'm never told only to cut
    services. A service is then cut only to start another, or to upgrade one that's at least as
    important, counting inherited priority.
15. Following the plan and asking again, with nothing else changed, never leads back to modes that
    it left.
16. Unless the search was cut short, no restoration asks for `+0 +0 +0`.
17. No step starts or upgrades a service that won't work, or breaks one that worked and still runs.
18. Beside the service that it restores, a restoration raises only what the modes that run after it
    need, and only as far as they need, unless services need each other in a cycle.

## Other rules
- A service that doesn't work may be reduced at once, even if it still won't work then.
- If a broken service could be mended by its own change or by starting what it lacks, a named change
  or a shared step that relies on it takes the service's own change.
- From the service that a warning names on down, rules 4 and 5 take shorter searches, which may give
  up too. Planning again with more capacity only gives a worse plan if that one has a warning.
- After about three seconds of guessing at which services fit, a guess is dropped if it's over
  capacity and has followed 50 needs. That can change a plan that's cut short, but in any other only
  the upgrades.
- The least important service's minimum comes before the most important upgrade. A minimum that
  doesn't fit is passed over, and less important ones that do fit still run.
- Load is in the region's own processor, memory and storage units. A dependency has no ceiling of
  its own.
- Priority passes only along the needs of modes that run. A service that can't run lends none, and
  what only a full mode needs never displaces a minimum.
- A dependency's own upgrade is tried at the priority that it inherits, after the services that have
  that priority themselves.
- A service whose reduced mode doesn't fit runs in full if that does. Another service may be switched
  to its other mode to make room for a minimum.
- A service that was brought in for a caller stands on its own priority once no caller needs it. If
  it still runs then, the caller's upgrade doesn't stop it.
- With up to 10 trade-offs, less important services switch modes if that lets an upgrade fit. With
  more, they give up their upgrades for it.
- Needing a service that has no reduced mode is the same as needing it in full, so the difference
  makes no trade-off.
- Services may depend on each other in a cycle. A dependency that's listed twice has both loads.
- The changes that I name come first, in the order that I named them. Then come cuts, from the least
  important service up, and then starts and upgrades, from the most important down. All of that is as
  far as dependencies and room allow. Each service changes at most once.
- A dependency isn't cut before a caller whose current mode needs more than it would be left with,
  even if I name it, and even if that need isn't met now.
- A named change that has no room waits for the changes that free a resource which it lacks. They go
  in the order above, with what they wait for, until it fits, so a small cut may go ahead of one
  that would have been enough. A later name that has to wait for this change makes no room for it.
  If none of them can go, any change that frees something goes.
- A named change that would share a step anyway takes that step with it, unless it can go alone.
- Changes that wait for each other, or that have no room to go alone, share one step, which is marked
  "together". The rules hold before and after such a step, and not partway through it.
- A start goes as soon as it has room. It doesn't wait so that other changes can go one at a time,
  so a standby that needed that room may change "together" with its caller.
- The current modes may be over capacity, or lack their dependencies.
- Restorations list the missing minimums and then the upgrades. Each one's extra capacity is a total
  that includes the earlier ones, with nothing in the plan giving way. Planning again may restore the
  same service with less, by giving up upgrades or less important services.
- A restoration needn't ask for the least capacity that would do. It starts dependencies at their
  minimums, so it may ask for a standby where the caller's full mode would take less.
- An outage is refused for an unknown or repeated field, a repeated or blank name, a dependency that
  isn't listed or is needed `stopped`, a current mode that the service doesn't have, an amount that's
  negative or has a point, costs that could add up to more than 2^63 - 1, or a name in `first` that
  isn't listed. A list that `--first` replaces may have such a name.
- A lost service's `current` is ignored, even if it's a mode that the service doesn't have. The rest
  of its entry is checked like any other.
- Services that need only each other aren't ruled out by a loss elsewhere. A service whose reduced
  mode is ruled out has full as its minimum, and isn't listed as blocked.
- A service that the marks leave with one mode, or none, doesn't count among the trade-offs.
- A kept service's place among the upgrades, and the priority that it passes down, are those of its
  own priority. Only its minimum comes first.
- A mistake in the outage is reported before a mark that can't be met. An option's unlisted name, or
  two options that clash, are reported before any mistake but one in reading the JSON.
- Giving the same option twice for one service is the same as giving it once.
