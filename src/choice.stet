// Chooses each service's mode.
//
// A full mode isn't always dearer than the reduced one. Without its cache a service may load the
// database more, or it may need a fallback. So raising a service can free capacity, and each phase
// is repeated until it changes nothing. Up to `search.max_trade_offs` such services get their modes
// from a search. Any more are switched greedily, and displacement mends the result.
import ./allocation { Allocation }
import ./displacement
import ./outage { Mode }
import ./ranking
import ./region { Region }
import ./rules
import ./search

pub fn choose(region: Region) -> Allocation {
  claim result.is_sound(region) and result.fits(region)

  // Whatever would run if there were no optional upgrades still runs.
  claim if region.trade_offs.size > search.max_trade_offs { result.keeps(minimums(region, result)) }

  guide = if is_searched(region) { search.best_minimums(region) } else { [] }
  var plan = upgraded(region, with_minimums(region, Allocation.all_stopped(region), guide))
  if region.trade_offs.size <= search.max_trade_offs { return plan }

  // An upgrade can leave a standby with no caller, so it's the finished plan that is looked over.
  // Each round gains a service that's more important than any it loses, so the rounds end.
  loop {
    better = displacement.with_fewer_services(region, plan)
      else displacement.with_fewer_upgrades(region, plan)
      else displacement.with_other_modes(region, plan)
      else with_no_upgrades(region, plan)
      else return plan
    plan = upgraded(region, with_minimums(region, better))
  }
}

// What would run without the plan's optional upgrades. It takes them back and starts what fits,
// again and again, since either can make the other possible.
pub fn minimums(region: Region, plan: Allocation) -> Allocation {
  proved require plan.is_sound(region) and plan.fits(region)
  claim result.is_sound(region) and result.fits(region) and result.keeps(plan)
  claim every number in 0..result.modes.size {
    not rules.is_optional_upgrade(region, result.modes, number)
  }

  var bare = plan.without_upgrades(region)
  loop {
    more = with_minimums(region, bare)
    if more == bare { return bare }
    bare = more.without_upgrades(region)
  }
}

// A plan that runs all that `plan` does and more, if taking back every optional upgrade makes room.
fn with_no_upgrades(region: Region, plan: Allocation) -> Allocation? {
  proved require plan.is_sound(region) and plan.fits(region)
  claim if result is some(found) { found.is_sound(region) and found.fits(region) }
  claim if result is none { plan.keeps(minimums(region, plan)) }

  bare = minimums(region, plan)
  if bare.running().all(service => plan.modes[service] != :stopped) { none } else { bare }
}

fn upgraded(region: Region, secured: Allocation) -> Allocation {
  proved require secured.is_sound(region) and secured.fits(region)
  claim result.is_sound(region) and result.fits(region) and result.keeps(secured)

  var chosen = copy secured
  if is_searched(region) {
    // The most important upgrade may fit only if other services switch modes to make room for it.
    trial = Allocation.of(region, chosen.running(), search.best_upgrades(region, chosen))
    if trial.fits(region) { chosen = trial }
  }

  loop {
    next = with_upgrades(region, chosen)
    if next == chosen { return chosen }
    chosen = with_minimums(region, next)
  }
}

// With no trade-offs, taking the services in order already gives the best plan.
fn is_searched(region: Region) -> Bool { 1 <= region.trade_offs.size <= search.max_trade_offs }

// Starts the stopped services that fit, the most important first. Each brings its dependencies with
// it, which is how they get its priority, and one that doesn't fit holds nothing for them.
fn with_minimums(region: Region, start: Allocation, guide: [Mode] = []) -> Allocation {
  proved require start.is_sound(region) and start.fits(region)
  claim result.is_sound(region) and result.fits(region) and result.keeps(start)

  order = ranking.by_priority(region)
  flexible = order.reversed().filter(service => region.services[service].reduced is not none)
  var chosen = copy start
  loop {
    var has_changed = false
    for service in order {
      if chosen.modes[service] != :stopped { continue }
      chosen = started(region, chosen, service, flexible, guide) else continue
      has_changed = true
    }

    if not has_changed { return chosen }
  }
}

// Starts a service in the least mode that can be made to fit.
fn started(
  region: Region,
  start: Allocation,
  service: Size,
  flexible: [Size],
  guide: [Mode],
) -> Allocation? {
  proved require start.is_sound(region)
  claim if result is some(found) {
    found.is_sound(region) and found.fits(region) and found.keeps(start)
  }

  least = made_to_fit(region, start.raised(region, service, :reduced, guide), flexible)
  if least is not none or region.services[service].reduced is none { return least }
  made_to_fit(region, start.raised(region, service, :full, guide), flexible)
}

// Brings an allocation within capacity by switching some of `flexible` to their other mode, in that
// order. An upgrade that is made here isn't optional, since a minimum depends on it.
fn made_to_fit(region: Region, start: Allocation, flexible: [Size]) -> Allocation? {
  proved require start.is_sound(region)
  claim if result is some(found) {
    found.is_sound(region) and found.fits(region) and found.keeps(start)
  }

  var trial = copy start
  loop {
    var has_changed = false
    for service in flexible {
      if trial.fits(region) { break }
      trial = switched_to_save(region, trial, service) else continue
      has_changed = true
    }

    if trial.fits(region) { return trial }
    if not has_changed { break }
  }

  if trial == start { return none }

  // An early switch may have taken the room that a better one needed, so try each by itself.
  for service in flexible {
    alone = switched_to_save(region, start, service) else continue
    if alone.fits(region) { return alone }
  }

  none
}

// Switches a running service to its other mode, if that eases an excess and worsens none.
fn switched_to_save(region: Region, start: Allocation, number: Size) -> Allocation? {
  proved require start.is_sound(region)
  claim if result is some(found) { found.is_sound(region) and found.keeps(start) }

  service = region.services[number]
  mode = start.modes[number]
  if mode == :stopped { return none }

  other = if mode == :full { Mode.reduced } else { Mode.full }
  excess = start.excess(region)

  // Most switches can be ruled out by the service's own cost, without following its needs.
  estimate = start.usage.minus(service.cost(mode)).plus(service.cost(other))
  if not estimate.excess_over(region.capacity).is_less_than(excess) { return none }

  next = if other == :full {
    start.raised(region, number, :full)
  } else {
    try start.lowered(region, number)
  }

  if next.excess(region).is_less_than(excess) { next } else { none }
}

// Raises the reduced services that fit to full, the most important first.
fn with_upgrades(region: Region, start: Allocation) -> Allocation {
  proved require start.is_sound(region) and start.fits(region)
  claim result.is_sound(region) and result.fits(region) and result.keeps(start)

  var chosen = copy start
  ranking.pass_down(region, (service, _) => {
    if chosen.modes[service] == :reduced {
      trial = chosen.raised(region, service, :full)
      if trial.fits(region) { chosen = trial }
    }

    chosen.modes[service]
  })

  chosen
}
