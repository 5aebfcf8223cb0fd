// Chooses each service's mode.
//
// A full mode isn't always dearer than the reduced one. Without its cache a service may load the
// database more, or it may need a fallback. So raising a service can free capacity, and each phase
// is repeated until it changes nothing. Up to `search.max_trade_offs` such services get their modes
// from trying every combination. With more, they start from a greedy guess, which best.stet
// improves. If its search is cut short, displacement mends the rest. The guess's upgrades are
// looked over too, and sparing.stet holds them against the current modes.
import ./allocation { Allocation }
import ./best
import ./displacement
import ./effort { Effort }
import ./mixes { Finder }
import ./outage { Mode }
import ./ranking
import ./recovery
import ./region { Region }
import ./rules
import ./search
import ./sparing

// `minimums` may be asked in every round, so it gets a tenth of the usual effort.
const steps_for_minimums = 25_000_000

pub data Choice {
  plan: Allocation,
  cut_short_at: Size?,  // The most important stopped service that the search couldn't rule out.
}

// `region` has to be narrowed already, if it has marks. `guide` may have a plan that runs all the
// kept services, which a search that's cut short might not find again.
pub fn choose(region: Region, guide: [Mode] = []) -> Choice {
  claim result.plan.is_sound(region) and result.plan.fits(region)

  // Whatever would run if there were no optional upgrades still runs.
  claim if minimums(region, result.plan) returns bare { result.plan.keeps(bare) }

  // Nor would more important services run if every trade-off were kept out of its full mode.
  claim rules.is_best_for(region, result.plan.modes, [])

  // A service is stopped only if it doesn't fit beside the more important ones that run.
  claim rules.is_best_for(region, result.plan.modes, result.plan.modes)

  // No valid plan keeps a more important service up, unless it says where that may be so.
  claim rules.is_best_up_to(region, result.plan.modes, result.cut_short_at)
  claim if rules.is_small(region) { result.cut_short_at is none }

  // It's never worse than changing nothing, and if everything fits in full it runs so.
  claim rules.is_no_worse_than_now(region, result.plan.modes)
  claim rules.is_full_if_all_fits(region, result.plan.modes)
  claim not sparing.is_only_cuts(region, result.plan.modes)

  claim if rules.is_valid(region, guide) and rules.runs_kept(region, guide) {
    rules.runs_kept(region, result.plan.modes)
  }

  all_full = Allocation.at_least(region, List.filled(region.services.size, Mode.full))
  if all_full.fits(region) { return Choice { plan: all_full, cut_short_at: none } }

  var effort = Effort.new()
  secured = if is_searched(region) {
    search.best_minimums(region)
  } else {
    first_guess(region, edit effort, guide)
  }

  if region.trade_offs.size <= search.max_trade_offs {
    searched = upgraded(region, secured, edit effort)
    plan = sparing.with_no_changes(region, searched) else searched
    proof allocation.keeping_is_as_good(region, plan, secured)
    prove rules.is_best(region, plan.modes)

    return Choice { plan, cut_short_at: none }
  }

  attempt = best.attempt(region, secured, best.step_limit(region))
  is_best = best.first_doubt(region, attempt.plan, attempt.is_ruled_out) is none
  start = upgraded(region, attempt.plan, edit effort)
  proof allocation.keeping_is_as_good(region, start, attempt.plan)
  plan = mended(region, start, is_best, edit effort)
  proof rules.no_worse_runs_kept(region, secured.modes, plan.modes)
  Choice { plan, cut_short_at: best.first_doubt(region, plan, attempt.is_ruled_out) }
}

// An upgrade can leave a standby with no caller, so it's the finished plan that is looked over.
fn mended(region: Region, start: Allocation, is_best: Bool, edit effort: Effort) -> Allocation {
  proved require start.is_sound(region) and start.fits(region)
  proved require if is_best { rules.is_best(region, start.modes) }
  claim result.is_sound(region) and result.fits(region) and result.is_as_good_as(region, start)
  claim if is_best { result.keeps(start) }
  claim if minimums(region, result) returns bare { result.keeps(bare) }
  claim rules.is_best_for(region, result.modes, result.modes)
  claim not sparing.is_only_cuts(region, result.modes)

  // Each round gains a service that's more important than any it loses, or else stops none and
  // gains an upgrade that's more important than any it loses, so the rounds end. There may be many,
  // so their searches for services share one limit, and those for needless cuts share another.
  var plan = copy start, finder = Finder.new(region), cut_finder = Finder.new(region)
  loop {
    // No round makes the plan worse, so whatever `start` beats, the result does too.
    invariant plan.is_sound(region) and plan.fits(region) and plan.is_as_good_as(region, start)

    // If it's known to run the best services, only its upgrades can be improved.
    gained = if is_best {
      none
    } else {
      with_better_services(region, plan, edit finder, edit effort)
    }

    better = gained else with_better_modes(region, plan, edit cut_finder) else return plan
    proof allocation.keeping_is_as_good(region, better, plan)
    plan = upgraded(region, with_minimums(region, better, edit effort), edit effort)
    proof allocation.keeping_is_as_good(region, plan, better)
  }
}

fn with_better_services(
  region: Region,
  plan: Allocation,
  edit finder: Finder,
  edit effort: Effort,
) -> Allocation? {
  proved require plan.is_sound(region) and plan.fits(region)

  displacement.with_fewer_services(region, plan, edit finder, edit effort)
    else displacement.with_fewer_upgrades(region, plan, edit effort)
    else displacement.with_other_modes(region, plan, edit finder)
    else with_no_upgrades(region, plan)
}

fn with_better_modes(region: Region, plan: Allocation, edit finder: Finder) -> Allocation? {
  proved require plan.is_sound(region) and plan.fits(region)

  displacement.with_better_upgrades(region, plan)
    else sparing.with_no_changes(region, plan)
    else sparing.with_fewer_cuts(region, plan, edit finder)
    else recovery.with_free_stages(region, plan)
}

// Starts the services at their minimums, unless more important ones run now and can go on so, or
// the guide's modes fit more of the kept ones.
fn first_guess(region: Region, edit effort: Effort, guide: [Mode] = []) -> Allocation {
  claim result.is_sound(region) and result.fits(region)
  claim rules.is_best_for(region, result.modes, [])
    and rules.is_no_worse_than_now(region, result.modes)
  claim if rules.is_valid(region, guide) and rules.runs_kept(region, guide) {
    rules.runs_kept(region, result.modes)
  }

  fresh = with_minimums(region, Allocation.all_stopped(region), edit effort)
  now = Allocation.at_least(region, region.services.map(service => service.current))
  kept = ranking.kept_first(region).filter(service => region.services[service].is_kept())
  prove every number, service in region.services { service.is_kept() == kept.has(number) }
  better_of(region, better_of(region, fresh, now), Allocation.of(region, kept, guide))
}

// This is `plan`, unless `other` fits and is better.
fn better_of(region: Region, plan: Allocation, other: Allocation) -> Allocation {
  proved require plan.is_sound(region) and plan.fits(region) and other.is_sound(region)
  claim result.is_sound(region) and result.fits(region) and result.is_as_good_as(region, plan)
  claim if other.fits(region) { result.is_as_good_as(region, other) }
  claim if other.fits(region) and rules.runs_kept(region, other.modes) {
    rules.runs_kept(region, result.modes)
  }

  if not other.fits(region) { return plan }

  order = ranking.kept_first(region)
  first_difference = order.first_where(
    service => (other.modes[service] == :stopped) != (plan.modes[service] == :stopped)
  )
  if first_difference is some(service) and plan.modes[service] == :stopped {
    prove every third: List<Mode> {
      if rules.is_better(region, third, other.modes) { rules.is_better(region, third, plan.modes) }
    } by {
      rules.better_than_both(region, order, third, plan.modes, other.modes)
    }

    return other
  }

  prove not rules.is_better(region, other.modes, plan.modes)

  plan
}

// What would run without the plan's optional upgrades. It takes them back and starts what fits,
// again and again, since either can make the other possible.
pub fn minimums(region: Region, plan: Allocation) -> Allocation {
  proved require plan.is_sound(region) and plan.fits(region)
  claim result.is_sound(region) and result.fits(region) and result.keeps(plan)
  claim every number in 0..result.modes.size {
    not rules.is_optional_upgrade(region, result.modes, number)
  }

  claim rules.has_no_room(region, result.modes)

  // This has an effort of its own, so that its answer depends on nothing but the plan.
  var bare = plan.without_upgrades(region), effort = Effort.new(steps_for_minimums)
  loop {
    more = with_minimums(region, bare, edit effort)
    if more == bare { return bare }
    bare = more.without_upgrades(region)
  }
}

// A plan that runs all that `plan` does and more, if taking back every optional upgrade makes room.
fn with_no_upgrades(region: Region, plan: Allocation) -> Allocation? {
  proved require plan.is_sound(region) and plan.fits(region)
  claim if result is some(found) {
    found.is_sound(region) and found.fits(region) and found.keeps(plan)
  }

  claim if result is none { plan.keeps(minimums(region, plan)) }

  bare = minimums(region, plan)
  if bare.running().all(service => plan.modes[service] != :stopped) { none } else { bare }
}

fn upgraded(region: Region, secured: Allocation, edit effort: Effort) -> Allocation {
  proved require secured.is_sound(region) and secured.fits(region)
  claim result.is_sound(region) and result.fits(region) and result.keeps(secured)

  var chosen = copy secured
  if is_searched(region) {
    // The most important upgrade may fit only if other services switch modes to make room for it.
    chosen = Allocation.of(region, chosen.running(), search.best_upgrades(region, chosen))
    if not chosen.fits(region) { panic("the upgrades that the search found don't fit") }
  }

  loop {
    next = with_upgrades(region, chosen)
    if next == chosen { return chosen }
    chosen = with_minimums(region, next, edit effort)
  }
}

// With no trade-offs, taking the services in order already gives the best plan.
fn is_searched(region: Region) -> Bool { 1 <= region.trade_offs.size <= search.max_trade_offs }

// Starts the stopped services that fit, the most important first. Each brings its dependencies with
// it, which is how they get its priority, and one that doesn't fit holds nothing for them.
fn with_minimums(region: Region, start: Allocation, edit effort: Effort) -> Allocation {
  proved require start.is_sound(region) and start.fits(region)
  claim result.is_sound(region) and result.fits(region) and result.keeps(start)
  claim result.is_best_from(region, start)

  // With few trade-offs the best minimums are found without switching, so no switch can help.
  order = ranking.kept_first(region)
  may_switch = region.trade_offs.size > search.max_trade_offs
  flexible = ranking.by_priority(region)
    .reversed()
    .filter(service => may_switch and region.services[service].reduced is not none)
  var chosen = copy start
  loop {
    invariant chosen.is_sound(region) and chosen.fits(region) and chosen.keeps(start)
    invariant chosen == start or chosen.is_best_from(region, start)

    next = with_each_started(region, chosen, order, flexible, edit effort)
    if next == chosen { return chosen }
    chosen = next
  }
}

// Gives each stopped service one turn.
fn with_each_started(
  region: Region,
  start: Allocation,
  order: [Size],
  flexible: [Size],
  edit effort: Effort,
) -> Allocation {
  proved require start.is_sound(region) and start.fits(region) and rules.is_ranking(region, order)
  claim result.is_sound(region) and result.fits(region) and result.keeps(start)
  claim result.is_best_from(region, start)

  var chosen = copy start
  spec var secured = List<Size>()
  for at, service in order {
    invariant chosen.is_sound(region) and chosen.fits(region) and chosen.keeps(start)
    invariant rules.runs_all(chosen.modes, secured)
      and every number in secured { order[..at].has(number) }
    invariant every other: List<Mode> {
      if start.leads_to(region, other, []) {
        rules.gains_nothing(region, other, order[..at], secured)
          and if rules.runs_all(other, secured) { chosen.leads_to(region, other, []) }
      }
    }

    if chosen.modes[service] == :stopped {
      chosen = started(region, chosen, service, flexible, edit effort) else continue
    }

    spec secured = secured + [service]
  }

  chosen
}

// Starts a service in the least mode that can be made to fit.
fn started(
  region: Region,
  start: Allocation,
  service: Size,
  flexible: [Size],
  edit effort: Effort,
) -> Allocation? {
  proved require start.is_sound(region)
  claim if result is some(found) {
    found.is_sound(region)
      and found.fits(region)
      and found.keeps(start)
      and rules.runs(found.modes, service)
  }

  claim every other: List<Mode> {
    if start.leads_to(region, other, []) and rules.runs(other, service) {
      result is some(found) and found.leads_to(region, other, [])
    }
  }

  if start.raised_within(edit effort, region, service, :reduced) is some(trial) {
    least = made_to_fit(region, trial, flexible, edit effort)
    if least is not none { return least }
  }

  if region.services[service].reduced is none { return none }
  full = try start.raised_within(edit effort, region, service, :full)
  made_to_fit(region, full, flexible, edit effort)
}

// Brings an allocation within capacity by switching some of `flexible` to their other mode, in that
// order. An upgrade that is made here isn't optional, since a minimum depends on it.
fn made_to_fit(
  region: Region,
  start: Allocation,
  flexible: [Size],
  edit effort: Effort,
) -> Allocation? {
  proved require start.is_sound(region)
  claim if result is some(found) {
    found.is_sound(region) and found.fits(region) and found.keeps(start)
  }

  claim if start.fits(region) { result == start }

  if start.fits(region) { return start }
  if flexible.is_empty() or not start.least_usage(region).fits_within(region.capacity) {
    return none
  }

  var trial = copy start
  loop {
    var has_changed = false
    for service in flexible {
      if trial.fits(region) { break }
      trial = switched_to_save(region, trial, service, edit effort) else continue
      has_changed = true
    }

    if trial.fits(region) { return trial }
    if not has_changed { break }
  }

  if trial == start { return none }

  // An early switch may have taken the room that a better one needed, so try each by itself.
  for service in flexible {
    alone = switched_to_save(region, start, service, edit effort) else continue
    if alone.fits(region) { return alone }
  }

  none
}

// Switches a running service to its other mode, if that eases an excess and worsens none.
fn switched_to_save(
  region: Region,
  start: Allocation,
  number: Size,
  edit effort: Effort,
) -> Allocation? {
  proved require start.is_sound(region)
  claim if result is some(found) { found.is_sound(region) and found.keeps(start) }

  service = region.services[number]
  mode = start.modes[number]
  if mode == :stopped { return none }

  other = if mode == :full { Mode.reduced } else { Mode.full }
  excess = start.excess(region)

  // Most switches can be ruled out by the service's own cost, without following its needs.
  estimate = start.usage.minus(service.cost(mode)).plus(service.cost(other))
  if not estimate.excess_over(region.capacity).is_less_than(excess) { return none }

  next = if other == :full {
    try start.raised_within(edit effort, region, number, :full)
  } else {
    try start.lowered(edit effort, region, number)
  }

  if next.excess(region).is_less_than(excess) { next } else { none }
}

// Raises the reduced services that fit to full, the most important first.
fn with_upgrades(region: Region, start: Allocation) -> Allocation {
  proved require start.is_sound(region) and start.fits(region)
  claim result.is_sound(region) and result.fits(region) and result.keeps(start)

  var chosen = copy start
  ranking.pass_down(region, (service, _) => {
    if chosen.modes[service] == :reduced {
      trial = chosen.raised(region, service, :full)
      if trial.fits(region) { chosen = trial }
    }

    chosen.modes[service]
  })

  chosen
}
