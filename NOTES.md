# Notes

## Rules that must always hold
1. The plan never uses more processor, memory or storage than I have left. A shared dependency's
   base cost counts once, and each caller's load counts on top of it.
2. No service runs without the dependencies that its mode requires.
3. An optional upgrade never costs another service its minimum mode.
4. A service is never stopped to run a less important one that nothing needs and that I don't keep,
   and what it depends on is as important as it is.
5. No valid plan that obeys my marks keeps a more important service up, unless the plan says that
   its search was cut short. Even then, of the services more important than the one it names, it
   runs just those that the best plan runs. It never names a service that's lost or can't run.
6. My marks are refused only if no valid plan obeys them all, or the message says that the search
   was cut short.
7. Neither a plan nor a refusal is cut short with up to 10 trade-offs, or with up to 20 among up to
   100 services.
8. A plan obeys every mark. All that I keep runs as I asked, and no plan, change or restoration runs
   a lost service, or a mode that can't do without one.
9. If the current modes fit, honor the dependencies and obey the marks, I'm never told only to cut
   services. A service is then cut only to start another, or to upgrade one that's at least as
   important, counting inherited priority. A tie in priority goes by how well each runs now, so
   equals aren't swapped.
10. Following the plan and asking again, with nothing else changed, never leads back to modes that
    it left.
11. If I make the changes in order I reach the plan. No step breaks a dependency, makes an overload
    worse, starts or upgrades a service that won't work, or breaks one that worked and still runs.
12. Naming services to go first changes only the order of the changes.
13. If I find the extra capacity that a restoration names, what it promised fits. Unless the search
    was cut short, none asks for `+0 +0 +0`.
14. Beside the service that it restores, a restoration raises only what the modes that run after it
    need, and only as far as they need, unless services need each other in a cycle.

## Other rules

### The outage
- An outage is refused for an unknown or repeated field, a repeated or blank name, a dependency that
  isn't listed or is needed `stopped`, a current mode that the service doesn't have, an amount
  that's negative or has a point, costs that could add up to more than 2^63 - 1, or a name in
  `first` that isn't listed. A list that `--first` replaces may have such a name.
- A lost service's `current` may even be a mode that it doesn't have. The rest of its entry is
  checked like any other.
- A mistake in the outage is reported before a mark that can't be met. An option's unlisted name, or
  two options that clash, are reported before any mistake but one in reading the JSON.
- Giving the same option twice for one service is the same as giving it once.
- Load is in the region's own processor, memory and storage units. A dependency has no ceiling of
  its own, and one that's listed twice has both loads.
- Needing a service that has no reduced mode is the same as needing it in full, so the difference
  makes no trade-off.

### The modes
- A minimum that doesn't fit is passed over, and less important ones that do fit still run.
- A service whose reduced mode doesn't fit runs in full if that does. Another service may be
  switched to its other mode to make room for a minimum.
- Priority passes only along the needs of modes that run. A service that can't run lends none, and
  what only a full mode needs never displaces a minimum.
- A service that was brought in for a caller stands on its own priority once no caller needs it. If
  it still runs then, the caller's upgrade doesn't stop it.
- A dependency's own upgrade is tried at the priority that it inherits, after the services that have
  that priority themselves.
- With up to 10 trade-offs, less important services switch modes if that lets an upgrade fit. With
  more, they give up their upgrades for it.
- Services that need only each other aren't ruled out by a loss elsewhere. A service whose reduced
  mode is ruled out has full as its minimum, and isn't listed as blocked.
- A service that the marks leave with one mode, or none, doesn't count among the trade-offs.

### Searches that give up
- From the service that a warning names on down, rules 3 and 4 rest on shorter searches, which may
  give up too. Planning again with more capacity only gives a worse plan if that one has a warning.
- Once the guesses at which services fit have used up their work, a guess is dropped if it's over
  capacity and has followed 50 needs. That can change a plan that's cut short, but in any other only
  the upgrades.

### The order of the changes
- The current modes may be over capacity, or lack their dependencies.
- A service that doesn't work may be reduced at once, even if it still won't work then.
- If a broken service could be mended by its own change or by starting what it lacks, a named change
  or a shared step that relies on it takes the service's own change.
- A dependency isn't cut before a caller whose current mode needs more than it would be left with,
  even if I name it, and even if that need isn't met now.
- The changes that make room for a named one go in their usual order, so a small cut may go ahead of
  one that would have been enough. A later name that has to wait for this change makes no room for
  it. If none of them can go, any change that frees something goes.
- A start goes as soon as it has room, even if I didn't name it. It doesn't wait so that other
  changes can go one at a time.

### Restorations
- Restorations list the missing minimums and then the upgrades, with nothing in the plan giving way.
  Planning again may restore the same service with less, by giving up upgrades or less important
  services.
- A restoration starts dependencies at their minimums, so it may ask for a standby where the
  caller's full mode would take less.
