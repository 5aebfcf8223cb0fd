// Two ways to gain an upgrade that a greedy guess missed. Neither stops a service.
import ./allocation { Allocation }
import ./displacement
import ./effort { Effort }
import ./mixes { Finder }
import ./outage { Mode }
import ./ranking
import ./recovery
import ./region { Region }

// A plan that runs all that `plan` does and has a more important service in full, if taking back
// less important ones' upgrades makes room for that. It shares the upgrades out again in order.
pub fn by_displacing_lesser_upgrades(region: Region, plan: Allocation) -> Allocation? {
  proved require plan.is_sound(region) and plan.fits(region)
  claim if result is some(found) {
    found.is_sound(region) and found.fits(region) and found.keeps(plan)
  }

  running = plan.running()
  order = ranking.by_inherited_priority(region, plan.modes)
  flexible = displacement.trade_offs_among(region, order).reversed()
  var so_far = Allocation.of(region, running, plan.modes)
  var granted = Set<Size>(), effort = Effort.unlimited()
  var finder = Finder.new(region, Effort.for_short_searches())
  ranking.pass_down(region, (service, _) => {
    if plan.modes[service] == :stopped { return Mode.stopped }

    raised = so_far.raised(region, service, :full)
    so_far = if raised.fits(region) {
      raised
    } else {
      upgrades = flexible.filter(other => so_far.modes[other] == :full and not granted.has(other))
      in_full = granted.keys() + [service]
      displacement.taking_back(
        region,
        so_far,
        raised,
        service,
        running,
        in_full,
        upgrades,
        edit finder,
        edit effort,
      ) else return Mode.reduced
    }

    granted.add(service)
    Mode.full
  })

  if granted.any(service => plan.modes[service] == :reduced) { so_far } else { none }
}

// The plan after the last of its restorations that would ask for nothing, if there is one. An
// upgrade can free room, so one may fit though the one before it doesn't. If a service is stopped,
// every restoration starts it, and whether that fits is for the search to say.
pub fn by_taking_free_restorations(region: Region, plan: Allocation) -> Allocation? {
  proved require plan.is_sound(region)
  claim if result is some(found) {
    found.is_sound(region) and found.fits(region) and found.keeps(plan)
  }

  if plan.modes.has(:stopped) { return none }

  var reached = copy plan, free: Allocation? = none
  for service in recovery.upgrade_order(region) {
    if reached.modes[service] == :full { continue }
    reached = reached.raised(region, service, :full)
    if reached.fits(region) { free = reached }
  }

  free
}
