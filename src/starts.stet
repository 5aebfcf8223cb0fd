// Four ways to start a service that a plan stops, for where the search for the best plan was cut
// short. improvement.stet tries them in this order.
import ./allocation { Allocation }
import ./displacement
import ./effort { Effort }
import ./greedy
import ./mixes { Finder }
import ./outage { Mode }
import ./ranking
import ./region { Region }
import ./resources { Resources }
import ./rules
import ./search

// A plan that runs a more important service than `plan` does, if stopping less important ones and
// taking back upgrades makes room for one. It shares the capacity out again in order of importance,
// and each service with a trade-off keeps its mode where it can.
pub fn by_displacing_lesser_services(
  region: Region,
  plan: Allocation,
  edit finder: Finder,
  edit effort: Effort,
) -> Allocation? {
  proved require plan.is_sound(region) and plan.fits(region)
  claim if result is some(found) { found.is_sound(region) and found.fits(region) }
  claim rules.is_best_for(region, (result else plan).modes, plan.modes)
  claim if result is some(found) { found.is_as_good_as(region, plan) }

  order = ranking.kept_first(region)
  flexible = displacement.trade_offs_among(region, ranking.by_priority(region)).reversed()
  var so_far = Allocation.all_stopped(region), secured = List<Size>(), has_gained = false
  for at, service in order {
    invariant rules.runs_all(so_far.modes, secured)
      and every number in secured { order[..at].has(number) }
    invariant has_gained or rules.runs_all(plan.modes, secured)
    invariant every other: List<Mode> {
      if rules.is_valid(region, other) and rules.follows(region, other, plan.modes) {
        rules.gains_nothing(region, other, order[..at], secured)
          and if rules.runs_all(other, secured) { so_far.leads_to(region, other, plan.modes) }
      }
    }

    if so_far.modes[service] == :stopped {
      so_far = displacement.started_beside(
        region,
        so_far,
        secured,
        service,
        plan.modes,
        flexible,
        edit finder,
        edit effort,
      ) else continue
    }

    secured.push(service)
    if plan.modes[service] == :stopped { has_gained = true }
  }

  // A plan that follows this one can't gain on it, since every service has had its turn.
  prove every other: List<Mode> {
    if rules.is_valid(region, other) and rules.follows(region, other, plan.modes) {
      not rules.is_better(region, other, if has_gained { so_far.modes } else { plan.modes })
    }
  } by {
    rules.is_not_better(region, other, so_far.modes, order, secured)
    rules.is_not_better(region, other, plan.modes, order, secured)
  }

  prove not rules.is_better(region, plan.modes, so_far.modes)
  prove every other: List<Mode> {
    if rules.is_better(region, other, so_far.modes) { rules.is_better(region, other, plan.modes) }
  } by {
    rules.better_than_both(region, order, other, plan.modes, so_far.modes)
  }

  if has_gained { so_far } else { none }
}

// A plan that runs all that `plan` does and more, if taking back a trade-off's full mode makes
// room. The full modes that nothing needs then are taken back too.
pub fn by_reducing_one_trade_off(
  region: Region,
  plan: Allocation,
  edit effort: Effort,
) -> Allocation? {
  proved require plan.is_sound(region) and plan.fits(region)
  claim if result is some(found) {
    found.is_sound(region) and found.fits(region) and found.keeps(plan)
  }

  var so_far = Allocation.of(region, plan.running(), plan.modes)
  order = ranking.by_priority(region)
  var shortfalls = List<Shortfall>()
  for service in order.filter(service => plan.modes[service] == :stopped) {
    for mode in [Mode.reduced, Mode.full] {
      over = so_far.raised_within(edit effort, region, service, mode) else continue
      shortfalls.push(Shortfall { service, mode, lacks: over.excess(region) })
    }
  }

  if shortfalls.is_empty() { return none }
  for service in order.reversed() {
    invariant so_far.is_sound(region) and so_far.fits(region) and so_far.keeps(plan)

    if so_far.modes[service] != :full or not region.services[service].has_trade_off { continue }

    // What the reduced mode needs in full starts that way, or its own reduced mode might undo this.
    var guide = copy so_far.modes
    for need in region.services[service].needs(:reduced) {
      if need.mode == :full { guide[need.service] = :full }
    }

    guide[service] = :reduced
    running = so_far.running()
    var trial = displacement.fitting(region, running, guide) else continue

    freed = given_up(region, so_far, trial)
    for shortfall in shortfalls {
      if trial.modes[shortfall.service] != :stopped or not shortfall.lacks.fits_within(freed) {
        continue
      }

      more = trial.raised(region, shortfall.service, shortfall.mode)
      if more.fits(region) { trial = more }
    }

    if trial.running().size > running.size { so_far = trial }
  }

  if so_far.running().size > plan.running().size { so_far } else { none }
}

// What a stopped service lacks to run in this mode.
type Shortfall { service: Size, mode: Mode, lacks: Resources }

// What the services that take less in `later` give up. What others take on isn't subtracted, since
// a stopped service's shortfall may have counted that already.
fn given_up(region: Region, earlier: Allocation, later: Allocation) -> Resources {
  var total = Resources {}
  for number, mode in earlier.modes {
    if later.modes[number] == mode { continue }
    service = region.services[number]
    total = total.plus(service.cost(mode).excess_over(service.cost(later.modes[number])))
  }

  total
}

// A plan that runs all that `plan` does and more, if taking back several full modes together makes
// room. Since all else stays as it is, this has fewer modes to search than displacing does.
pub fn by_reducing_several_trade_offs(
  region: Region,
  plan: Allocation,
  edit finder: Finder,
) -> Allocation? {
  proved require plan.is_sound(region)
  claim if result is some(found) {
    found.is_sound(region) and found.fits(region) and found.keeps(plan)
  }

  upgrades = region.trade_offs.filter(service => plan.modes[service] == :full)
  if upgrades.is_empty() or upgrades.size > search.max_trade_offs { return none }

  for service in ranking.by_priority(region) {
    if plan.modes[service] != :stopped { continue }
    open = displacement.in_play(region, plan, copy upgrades + [service])
    found = finder.find(region, displacement.to_run(plan.running() + [service]), open, plan.modes)
    if found is not none { return found }
  }

  none
}

// A plan that runs all that `plan` does and more, if taking back every optional upgrade makes room.
pub fn by_dropping_optional_upgrades(region: Region, plan: Allocation) -> Allocation? {
  proved require plan.is_sound(region) and plan.fits(region)
  claim if result is some(found) {
    found.is_sound(region) and found.fits(region) and found.keeps(plan)
  }

  claim if result is none { plan.keeps(greedy.minimums(region, plan)) }

  bare = greedy.minimums(region, plan)
  if bare.running().all(service => plan.modes[service] != :stopped) { none } else { bare }
}
