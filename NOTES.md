# Notes

## Open questions about the spec
- **What is a service's minimum mode?** We take it to be reduced, or full for a service that has no
  reduced mode. So the least important service's minimum comes before the most important upgrade.
- **What if the minimums don't all fit?** They are secured in order of priority. One that doesn't
  fit is passed over, and less important ones that do fit still run.
- **What is load measured in?** In the region's own processor, memory and storage units, on top of
  the dependency's base cost. A dependency has no ceiling of its own.

## Rules that must always hold
1. The plan never uses more processor, memory or storage than I have left.
2. No service runs without the dependencies that its mode requires.
3. A shared dependency's base cost counts once, and each caller's load counts on top of it.
4. An optional upgrade never costs another service its minimum mode.
5. A service is never stopped for the sake of a less important one, and what it depends on is as
   important as it is.
6. If I make the changes in order I reach the plan, and no step breaks a dependency or makes an
   overload worse.
7. If I find the extra capacity that the plan names, what it promised fits.
