// Gives each service what fits, in order of importance: first its minimum, and then its upgrade.
// Nothing here stops a service. That gives the best plan if there are no trade-offs, and otherwise
// a guess at it.
//
// A full mode isn't always dearer than the reduced one. Without its cache a service may load the
// database more, or it may need a fallback. So raising a service can free capacity, and each phase
// is repeated until it changes nothing.
import ./allocation { Allocation }
import ./effort { Effort }
import ./outage { Mode }
import ./ranking
import ./region { Region }
import ./rules

// Starts the services at their minimums, unless more important ones run now and can go on so, or
// the guide's modes fit more of the kept ones.
pub fn first_guess(
  region: Region,
  guide: [Mode],
  edit effort: Effort,
  may_switch: Bool = true,
) -> Allocation {
  claim result.is_sound(region) and result.fits(region)
  claim rules.is_best_with_no_trade_off_in_full(region, result.modes)
    and rules.is_no_worse_than_now(region, result.modes)
  claim if rules.is_valid(region, guide) and rules.runs_kept(region, guide) {
    rules.runs_kept(region, result.modes)
  }

  fresh = with_minimums(region, Allocation.all_stopped(region), edit effort, may_switch)
  now = Allocation.at_least(region, region.current_modes())
  kept = ranking.kept_first(region).filter(service => region.services[service].is_kept())
  prove every number, service in region.services { service.is_kept() == kept.has(number) }
  better_of(region, better_of(region, fresh, now), Allocation.of(region, kept, guide))
}

// This is `plan`, unless `other` fits and is better.
fn better_of(region: Region, plan: Allocation, other: Allocation) -> Allocation {
  proved require plan.is_sound(region) and plan.fits(region) and other.is_sound(region)
  claim result.is_sound(region) and result.fits(region) and result.is_as_good_as(region, plan)
  claim if other.fits(region) { result.is_as_good_as(region, other) }
  claim if other.fits(region) and rules.runs_kept(region, other.modes) {
    rules.runs_kept(region, result.modes)
  }

  if not other.fits(region) { return plan }

  order = ranking.kept_first(region)
  first_difference = order.first_where(
    service => (other.modes[service] == :stopped) != (plan.modes[service] == :stopped)
  )
  if first_difference is some(service) and plan.modes[service] == :stopped {
    prove every third: List<Mode> {
      if rules.is_better(region, third, other.modes) { rules.is_better(region, third, plan.modes) }
    } by {
      rules.better_than_both(region, order, third, plan.modes, other.modes)
    }

    return other
  }

  prove not rules.is_better(region, other.modes, plan.modes)

  plan
}

// What would run without the plan's optional upgrades. It takes them back and starts what fits,
// again and again, since either can make the other possible.
pub fn minimums(region: Region, plan: Allocation) -> Allocation {
  proved require plan.is_sound(region) and plan.fits(region)
  claim result.is_sound(region) and result.fits(region) and result.keeps(plan)
  claim every number in 0..result.modes.size {
    not rules.is_optional_upgrade(region, result.modes, number)
  }

  claim rules.has_no_room(region, result.modes)

  // This has an effort of its own, so that its answer depends on nothing but the plan.
  var bare = plan.without_upgrades(region), effort = Effort.for_minimums()
  loop {
    more = with_minimums(region, bare, edit effort)
    if more == bare { return bare }
    bare = more.without_upgrades(region)
  }
}

// Starts the stopped services that fit, the most important first. Each brings its dependencies with
// it, which is how they get its priority, and one that doesn't fit holds nothing for them.
// If it `may_switch`, running services may go to their other modes to make room.
pub fn with_minimums(
  region: Region,
  start: Allocation,
  edit effort: Effort,
  may_switch: Bool = true,
) -> Allocation {
  proved require start.is_sound(region) and start.fits(region)
  claim result.is_sound(region) and result.fits(region) and result.keeps(start)
  claim result.is_best_from(region, start)

  order = ranking.kept_first(region)
  flexible = ranking.by_priority(region)
    .reversed()
    .filter(service => may_switch and region.services[service].reduced is not none)
  var chosen = copy start
  loop {
    invariant chosen.is_sound(region) and chosen.fits(region) and chosen.keeps(start)
    invariant chosen == start or chosen.is_best_from(region, start)

    next = with_each_started(region, chosen, order, flexible, edit effort)
    if next == chosen { return chosen }
    chosen = next
  }
}

// Gives each stopped service one turn.
fn with_each_started(
  region: Region,
  start: Allocation,
  order: [Size],
  flexible: [Size],
  edit effort: Effort,
) -> Allocation {
  proved require start.is_sound(region) and start.fits(region) and rules.is_ranking(region, order)
  claim result.is_sound(region) and result.fits(region) and result.keeps(start)
  claim result.is_best_from(region, start)

  var chosen = copy start
  spec var secured = List<Size>()
  for at, service in order {
    invariant chosen.is_sound(region) and chosen.fits(region) and chosen.keeps(start)
    invariant rules.runs_all(chosen.modes, secured)
      and every number in secured { order[..at].has(number) }
    invariant every other: List<Mode> {
      if start.leads_to(region, other, []) {
        rules.gains_nothing(region, other, order[..at], secured)
          and if rules.runs_all(other, secured) { chosen.leads_to(region, other, []) }
      }
    }

    if chosen.modes[service] == :stopped {
      chosen = started_by_switching(region, chosen, service, flexible, edit effort) else continue
    }

    spec secured = secured + [service]
  }

  chosen
}

// Starts a service in the least mode that can be made to fit.
fn started_by_switching(
  region: Region,
  start: Allocation,
  service: Size,
  flexible: [Size],
  edit effort: Effort,
) -> Allocation? {
  proved require start.is_sound(region)
  claim if result is some(found) {
    found.is_sound(region)
      and found.fits(region)
      and found.keeps(start)
      and rules.runs(found.modes, service)
  }

  claim every other: List<Mode> {
    if start.leads_to(region, other, []) and rules.runs(other, service) {
      result is some(found) and found.leads_to(region, other, [])
    }
  }

  if start.raised_within(edit effort, region, service, :reduced) is some(trial) {
    least = made_to_fit(region, trial, flexible, edit effort)
    if least is not none { return least }
  }

  if region.services[service].reduced is none { return none }
  full = try start.raised_within(edit effort, region, service, :full)
  made_to_fit(region, full, flexible, edit effort)
}

// Brings an allocation within capacity by switching some of `flexible` to their other mode, in that
// order. An upgrade that is made here isn't optional, since a minimum depends on it.
fn made_to_fit(
  region: Region,
  start: Allocation,
  flexible: [Size],
  edit effort: Effort,
) -> Allocation? {
  proved require start.is_sound(region)
  claim if result is some(found) {
    found.is_sound(region) and found.fits(region) and found.keeps(start)
  }

  claim if start.fits(region) { result == start }

  if start.fits(region) { return start }
  if flexible.is_empty() or not start.least_usage(region).fits_within(region.capacity) {
    return none
  }

  var trial = copy start
  loop {
    var has_changed = false
    for service in flexible {
      if trial.fits(region) { break }
      trial = switched_to_save(region, trial, service, edit effort) else continue
      has_changed = true
    }

    if trial.fits(region) { return trial }
    if not has_changed { break }
  }

  if trial == start { return none }

  // An early switch may have taken the room that a better one needed, so try each by itself.
  for service in flexible {
    alone = switched_to_save(region, start, service, edit effort) else continue
    if alone.fits(region) { return alone }
  }

  none
}

// Switches a running service to its other mode, if that eases an excess and worsens none.
fn switched_to_save(
  region: Region,
  start: Allocation,
  number: Size,
  edit effort: Effort,
) -> Allocation? {
  proved require start.is_sound(region)
  claim if result is some(found) { found.is_sound(region) and found.keeps(start) }

  service = region.services[number]
  mode = start.modes[number]
  if mode == :stopped { return none }

  other = if mode == :full { Mode.reduced } else { Mode.full }
  excess = start.excess(region)

  // Most switches can be ruled out by the service's own cost, without following its needs.
  estimate = start.usage.minus(service.cost(mode)).plus(service.cost(other))
  if not estimate.excess_over(region.capacity).is_less_than(excess) { return none }

  next = if other == :full {
    try start.raised_within(edit effort, region, number, :full)
  } else {
    try start.lowered(edit effort, region, number)
  }

  if next.excess(region).is_less_than(excess) { next } else { none }
}

// Adds the upgrades that fit, and the minimums that those make room for.
pub fn upgraded(
  region: Region,
  secured: Allocation,
  edit effort: Effort,
  may_switch: Bool = true,
) -> Allocation {
  proved require secured.is_sound(region) and secured.fits(region)
  claim result.is_sound(region) and result.fits(region) and result.keeps(secured)

  var chosen = copy secured
  loop {
    next = with_each_upgraded(region, chosen)
    if next == chosen { return chosen }
    chosen = with_minimums(region, next, edit effort, may_switch)
  }
}

// Raises the reduced services that fit to full, the most important first.
fn with_each_upgraded(region: Region, start: Allocation) -> Allocation {
  proved require start.is_sound(region) and start.fits(region)
  claim result.is_sound(region) and result.fits(region) and result.keeps(start)

  var chosen = copy start
  ranking.pass_down(region, (service, _) => {
    if chosen.modes[service] == :reduced {
      trial = chosen.raised(region, service, :full)
      if trial.fits(region) { chosen = trial }
    }

    chosen.modes[service]
  })

  chosen
}
