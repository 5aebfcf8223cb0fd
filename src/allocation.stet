// A choice of modes that honors every dependency, and what it uses. It may be over capacity.
// Nothing here stops a service, so a minimum that has been granted is never lost.
import ./effort { Effort }
import ./outage { Mode }
import ./region { Need, Region }
import ./resources { Resources }
import ./rules { adds_up, honors_dependencies, is_met, is_valid, grows_into }

pub type Allocation { pub readonly modes: List<Mode>, pub readonly usage: Resources }

pub spec fn Allocation.is_sound(self, region: Region) -> Bool {
  honors_dependencies(region, @modes) and adds_up(region, @modes, @usage)
}

// Every service that ran in `earlier` still runs, and so has at least its minimum mode.
pub spec fn Allocation.keeps(self, earlier: Allocation) -> Bool {
  @modes.size == earlier.modes.size and every number in 0..@modes.size {
    if earlier.modes[number] != :stopped { @modes[number] != :stopped }
  }
}

pub spec fn Allocation.is_at_least(self, earlier: Allocation) -> Bool {
  @modes.size == earlier.modes.size
    and every number in 0..@modes.size { Int(@modes[number]) >= Int(earlier.modes[number]) }
}

// Whatever is better than this is better than `earlier` too.
pub spec fn Allocation.is_as_good_as(self, region: Region, earlier: Allocation) -> Bool {
  every other: List<Mode> {
    if rules.is_better(region, other, @modes) { rules.is_better(region, other, earlier.modes) }
  }
}

pub proof fn keeping_is_as_good(region: Region, later: Allocation, earlier: Allocation) {
  claim if later.keeps(earlier) { later.is_as_good_as(region, earlier) }
}

// `other` is a valid plan that this could still be raised to.
pub spec fn Allocation.leads_to(self, region: Region, other: [Mode], guide: [Mode]) -> Bool {
  is_valid(region, other) and grows_into(region, @modes, other, guide)
}

// No valid plan that `start` could be raised to is better than this.
pub spec fn Allocation.is_best_from(self, region: Region, start: Allocation) -> Bool {
  every other: List<Mode> {
    if start.leads_to(region, other, []) { not rules.is_better(region, other, @modes) }
  }
}

pub fn Allocation.all_stopped(region: Region) -> Allocation {
  claim result.is_sound(region) and every mode in result.modes { mode == :stopped }

  Allocation { modes: List.filled(region.services.size, Mode.stopped), usage: Resources {} }
}

pub fn Allocation.fits(self, region: Region) -> Bool { @usage.fits_within(region.capacity) }

pub fn Allocation.excess(self, region: Region) -> Resources { @usage.excess_over(region.capacity) }

// What the running services would take in any of their modes.
pub fn Allocation.least_usage(self, region: Region) -> Resources {
  var total = Resources {}
  for number, mode in @modes {
    if mode != :stopped { total = total.plus(region.services[number].least_cost()) }
  }

  total
}

// Runs the service in `mode` or better, along with all that this requires. What has to be started
// starts at its minimum, except that one with a trade-off starts in full if `guide` has it in full.
pub fn Allocation.raised(
  self,
  region: Region,
  service: Size,
  mode: Mode,
  guide: [Mode] = [],
) -> Allocation {
  proved require @is_sound(region)
  claim result.is_sound(region) and result.keeps(self) and result.is_at_least(self)
  claim service < result.modes.size and result.modes[service].level >= mode.level

  // It raises no more than it has to.
  claim every other: List<Mode> {
    if @leads_to(region, other, guide) and is_met(Need.of(service, mode), other) {
      result.leads_to(region, other, guide) and result.fits(region)
    }
  }

  var effort = Effort.unlimited()
  @guess(edit effort, region, Need.of(service, mode), guide).allocation
}

// The same, but if the effort is spent it may return none for what wouldn't fit at the first try.
pub fn Allocation.raised_within(
  self,
  edit effort: Effort,
  region: Region,
  service: Size,
  mode: Mode,
  guide: [Mode] = [],
) -> Allocation? {
  proved require @is_sound(region)
  claim if result is some(next) {
    next.is_sound(region)
      and next.keeps(self)
      and next.is_at_least(self)
      and service < next.modes.size
      and next.modes[service].level >= mode.level
  }

  claim every other: List<Mode> {
    if @leads_to(region, other, guide) and is_met(Need.of(service, mode), other) {
      result is some(next) and next.leads_to(region, other, guide) and next.fits(region)
    }
  }

  guess = @guess(edit effort, region, Need.of(service, mode), guide)
  if guess.is_dropped { none } else { guess.allocation }
}

// One that's dropped was left partway, and may lack dependencies.
type Guess { allocation: Allocation, is_dropped: Bool }

fn Allocation.guess(
  self,
  edit effort: Effort,
  region: Region,
  demand: Need,
  guide: [Mode],
) -> Guess {
  proved require @is_sound(region)
  claim if (old effort).is_unlimited() { not result.is_dropped }
  claim if not result.is_dropped {
    result.allocation.is_sound(region)
      and result.allocation.is_at_least(self)
      and is_met(demand, result.allocation.modes)
  }

  claim every other: List<Mode> {
    if @leads_to(region, other, guide) and is_met(demand, other) {
      not result.is_dropped
        and result.allocation.leads_to(region, other, guide)
        and result.allocation.fits(region)
    }
  }

  var starts = copy guide
  loop {
    invariant every other: List<Mode> {
      if @leads_to(region, other, guide) and is_met(demand, other) { starts == guide }
    }

    var next = copy self
    progress = next.meet(region, [demand], starts, effort.guess_limit())
    if progress.is_dropped { return Guess { allocation: next, is_dropped: true } }
    effort.spend(progress.work)

    // If a trade-off was started reduced and then turned out to be needed in full, start it that
    // way, so as not to pay for what only its reduced mode needs.
    late = progress.upgrades.filter(
      need => @modes[need.service] == :stopped and region.services[need.service].has_trade_off
    )

    // It fits if any plan that it leads to does.
    prove every other: List<Mode> {
      if next.leads_to(region, other, guide) { next.fits(region) }
    } by {
      rules.growing_frees_nothing(region, next.modes, other, guide)
    }

    if late.is_empty() { return Guess { allocation: next, is_dropped: false } }

    // That never happens on the way to a plan that follows the guide.
    prove every other: List<Mode> {
      not (@leads_to(region, other, guide) and is_met(demand, other))
    }

    starts.grow_to(@modes.size, :stopped)
    for need in late { starts[need.service] = :full }
  }
}

// Runs these services and what they need, and nothing else. Each starts as it would in `raised`.
pub fn Allocation.of(region: Region, services: [Size], guide: [Mode]) -> Allocation {
  claim result.is_sound(region)
  claim every service in services {
    service < result.modes.size and result.modes[service] != :stopped
  }

  // It takes no more than a plan that runs them with the guide's modes.
  claim if is_valid(region, guide) and rules.runs_all(guide, services) { result.fits(region) }

  Allocation.meeting(region, services.map(service => Need.of(service, :reduced)), guide)
}

// Runs each service in its mode, or in a better one if another needs that.
pub fn Allocation.at_least(region: Region, modes: [Mode]) -> Allocation {
  proved require modes.size == region.services.size
  claim result.is_sound(region)
    and every number, mode in modes { Int(result.modes[number]) >= Int(mode) }
  claim if is_valid(region, modes) { result.fits(region) }

  Allocation.meeting(
    region,
    List.filled_by(modes.size, number => Need.of(number, modes[number])),
    modes,
  )
}

// Meets these demands, and runs nothing that they don't need.
pub fn Allocation.meeting(region: Region, demands: [Need], guide: [Mode]) -> Allocation {
  claim result.is_sound(region) and meets_all(result.modes, demands)
  claim if is_valid(region, guide) and meets_all(guide, demands) { result.fits(region) }

  var built = Allocation.all_stopped(region)
  _ = built.meet(region, demands, guide)
  prove if is_valid(region, guide) and meets_all(guide, demands) { built.fits(region) } by {
    rules.growing_frees_nothing(region, built.modes, guide, guide)
  }

  built
}

pub fn Allocation.running(self) -> List<Size> {
  claim every number, mode in @modes {
    if mode != :stopped { result.has(number) }
  }

  claim rules.runs_all(@modes, result)

  var numbers = List<Size>()
  for number, mode in @modes {
    if mode != :stopped { numbers.push(number) }
  }

  numbers
}

// Takes back a service's upgrade, and starts what its reduced mode requires. Returns none if it has
// no reduced mode, or a running service needs it in full, or the effort is spent and it doesn't
// fit.
pub fn Allocation.lowered(self, edit effort: Effort, region: Region, number: Size) -> Allocation? {
  proved require @is_sound(region)
  claim if result is some(next) { next.is_sound(region) and next.keeps(self) }

  service = region.services[number]
  if service.reduced is none or @is_needed_in_full(region, number) { return none }

  var next = copy self
  next.set(region, number, :reduced)
  progress = next.meet(region, service.needs(:reduced), [], effort.guess_limit())
  if progress.is_dropped { return none }

  effort.spend(progress.work)
  next
}

// Reduces each service that could be reduced with no other change, until there's none.
pub fn Allocation.without_upgrades(self, region: Region) -> Allocation {
  proved require @is_sound(region) and @fits(region)
  claim result.is_sound(region) and result.fits(region) and result.keeps(self)
  claim every number in 0..result.modes.size {
    not rules.is_optional_upgrade(region, result.modes, number)
  }

  var bare = copy self
  loop {
    invariant bare.is_sound(region) and bare.fits(region) and bare.keeps(self)

    var has_changed = false
    for number in 0..region.services.size {
      if not bare.is_optional_upgrade(region, number) { continue }
      bare.set(region, number, :reduced)
      has_changed = true
    }

    if not has_changed { return bare }
  }
}

fn Allocation.is_optional_upgrade(self, region: Region, number: Size) -> Bool {
  proved require @is_sound(region)
  claim result == rules.is_optional_upgrade(region, @modes, number)

  service = region.services[number]
  proof rules.total_with_mode(region, @modes, number, :reduced)
  if @modes[number] != :full or service.reduced is none { return false }

  has_all_it_needs = service.needs(:reduced).all(need => {
    offered = if need.service == number { Mode.reduced } else { @modes[need.service] }
    offered.level >= need.mode.level
  })

  has_all_it_needs
    and not @is_needed_in_full(region, number)
    and @usage.minus(service.cost(:full)).plus(service.cost(:reduced)).fits_within(region.capacity)
}

pub fn Allocation.is_needed_in_full(self, region: Region, service: Size) -> Bool {
  region.callers[service].any(caller => {
    needs = region.services[caller].needs(@modes[caller])
    caller != service and needs.any(need => need.service == service and need.mode == :full)
  })
}

type Progress {
  upgrades: List<Need>,  // The needs that took a service from reduced to full.
  work: Int,
  is_dropped: Bool,
}

// Raises services until `demands` are met, and so are the needs of every mode that this brings in.
// Past its `work_limit`, it stops as soon as it's over capacity.
fn Allocation.meet(
  edit self,
  region: Region,
  demands: [Need],
  guide: [Mode],
  work_limit: Int? = none,
) -> Progress {
  proved require adds_up(region, @modes, @usage) and lacks_only(region, @modes, demands)
  claim if work_limit is none { not result.is_dropped }
  claim if not result.is_dropped {
    @is_sound(region)
      and @is_at_least(old self)
      and meets_all(@modes, demands)
      and every need in result.upgrades {
        need.mode == :full and (old self).may_reduce(region, need.service, guide)
      }
  }

  claim every other: List<Mode> {
    if (old self).leads_to(region, other, guide) and meets_all(other, demands) {
      not result.is_dropped
        and @leads_to(region, other, guide)
        and meets_all(other, result.upgrades)
    }
  }

  limit = work_limit else Int.max_value()
  var wanted = copy demands, done = 0, upgrades = List<Need>()
  while done < wanted.size {
    invariant adds_up(region, @modes, @usage) and @is_at_least(old self)
    invariant lacks_only(region, @modes, wanted) and demands.is_prefix_of(wanted)
    invariant every number, mode in @modes {
      if mode == :reduced { (old self).may_reduce(region, number, guide) }
    }

    invariant every upgrade in upgrades {
      upgrade.mode == :full and (old self).may_reduce(region, upgrade.service, guide)
    }

    invariant done <= wanted.size and every at in 0..done { is_met(wanted[at], @modes) }
    invariant every other: List<Mode> {
      if (old self).leads_to(region, other, guide) and meets_all(other, demands) {
        @leads_to(region, other, guide) and meets_all(other, wanted) and meets_all(other, upgrades)
      }
    }

    if done > limit and not @fits(region) {
      prove every other: List<Mode> { not @leads_to(region, other, guide) } by {
        if @leads_to(region, other, guide) {
          rules.growing_frees_nothing(region, @modes, other, guide)
        }
      }

      return Progress { upgrades, work: done, is_dropped: true }
    }

    need = wanted[done]
    done += 1
    if @modes[need.service].level >= need.mode.level { continue }
    if @modes[need.service] == :reduced { upgrades.push(need) }

    granted = if need.mode == :full { Mode.full } else { region.starting_mode(need.service, guide) }
    @set(region, need.service, granted)
    wanted.extend(region.services[need.service].needs(granted))
  }

  Progress { upgrades, work: done, is_dropped: false }
}

// The service runs already, or would start reduced.
spec fn Allocation.may_reduce(self, region: Region, number: Int, guide: [Mode]) -> Bool {
  0 <= number < @modes.size
    and number < region.services.size
    and (@modes[number] != :stopped or region.starting_mode(number, guide) == :reduced)
}

pub spec fn meets_all(modes: [Mode], needs: [Need]) -> Bool {
  every need in needs { is_met(need, modes) }
}

// The dependencies are honored, except perhaps for those in `wanted`.
spec fn lacks_only(region: Region, modes: [Mode], wanted: [Need]) -> Bool {
  modes.size == region.services.size and every number in 0..modes.size {
    (modes[number] != :reduced or region.services[number].reduced is not none)
      and every need in region.services[number].needs(modes[number]) {
        is_met(need, modes) or wanted.has(need)
      }
  }
}

fn Allocation.set(edit self, region: Region, number: Size, mode: Mode) {
  proved require @modes.size == region.services.size and adds_up(region, @modes, @usage)
  claim adds_up(region, @modes, @usage)
  claim number < @modes.size and @modes == (old @modes).with_item_at(number, mode)

  service = region.services[number]
  @usage = @usage.minus(service.cost(@modes[number])).plus(service.cost(mode))
  proof rules.total_with_mode(region, @modes, number, mode)
  @modes[number] = mode
}
