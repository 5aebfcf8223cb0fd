// The spec's rules, written slowly and plainly on the outage as it was given. Nothing here calls
// the planner's code.
import ./outage { Capacity, Mode, Outage, Profile, Service }
import ./resources { Resources }

pub fn profile_of(service: Service, mode: Mode) -> Profile {
  match mode {
    :stopped => Profile {}
    :reduced => service.reduced else panic("{service.name} has no reduced mode")
    :full => service.full
  }
}

pub fn position(given: Outage, name: Str) -> Int {
  given.services.find_where(service => service.name == name) else panic("no such service")
}

pub fn amounts(resources: Resources) -> List<Int> {
  [resources.cpu, resources.memory, resources.storage]
}

pub fn limits(given: Outage) -> List<Int> {
  [given.capacity.cpu, given.capacity.memory, given.capacity.storage]
}

// What one service uses of each resource: its base cost, and the load from every caller.
pub fn usage_of(given: Outage, modes: [Mode], number: Int) -> List<Int> {
  var used = amounts(profile_of(given.services[number], modes[number]).uses)
  for caller, service in given.services {
    for need in profile_of(service, modes[caller]).needs {
      if need.service != given.services[number].name { continue }
      for at, load in amounts(need.load) { used[at] += load }
    }
  }

  used
}

pub fn usage(given: Outage, modes: [Mode]) -> List<Int> {
  var total: List<Int> = [0, 0, 0]
  for number in 0..modes.size {
    for at, used in usage_of(given, modes, number) { total[at] += used }
  }

  total
}

pub fn fits(given: Outage, modes: [Mode]) -> Bool {
  used = usage(given, modes)
  [0, 1, 2].all(at => used[at] <= limits(given)[at])
}

// The resources that a step takes over capacity, or further over than they were.
pub fn worse_overloads(given: Outage, before: [Mode], after: [Mode]) -> List<Int> {
  (used, then) = (usage(given, before), usage(given, after))
  [0, 1, 2].filter(at => then[at] > max(used[at], limits(given)[at]))
}

// Each service that runs without a dependency, with its mode and the position of that need.
pub fn unmet_needs(given: Outage, modes: [Mode]) -> List<(Int, Mode, Int)> {
  var unmet = List<(Int, Mode, Int)>()
  for number, service in given.services {
    for at, need in profile_of(service, modes[number]).needs {
      offered = modes[position(given, need.service)]
      if offered != :full and offered != need.mode { unmet.push((number, modes[number], at)) }
    }
  }

  unmet
}

// Which services work. It strikes off those that lack something until no more do.
pub fn working(given: Outage, modes: [Mode]) -> List<Bool> {
  var works = modes.map(mode => mode != :stopped)
  for (number, _, _) in unmet_needs(given, modes) { works[number] = false }
  for _ in given.services {
    for number, service in given.services {
      needs = profile_of(service, modes[number]).needs
      if needs.any(need => not works[position(given, need.service)]) { works[number] = false }
    }
  }

  works
}

// Whether what a step starts or upgrades works after it, and so does all that worked and still
// runs.
pub fn leaves_working(given: Outage, before: [Mode], after: [Mode]) -> Bool {
  (worked, works) = (working(given, before), working(given, after))
  every number, mode in after {
    works[number] or mode == :stopped or (not worked[number] and Int(mode) <= Int(before[number]))
  }
}

pub fn modes_now(given: Outage) -> List<Mode> {
  given.services.map(service => if service.mark == :lost { Mode.stopped } else { service.current })
}

pub fn all_in_full(given: Outage) -> List<Mode> { List.filled(given.services.size, Mode.full) }

pub fn modes_of(service: Service) -> List<Mode> {
  if service.reduced is none { [:stopped, :full] } else { [:stopped, :reduced, :full] }
}

pub fn minimums(given: Outage) -> List<Mode> { given.services.map(service => modes_of(service)[1]) }

// Every choice of modes that honors the dependencies and runs nothing that's lost.
fn possible_plans(given: Outage) -> List<List<Mode>> {
  var plans: List<List<Mode>> = [[]]
  for service in given.services {
    modes = modes_of(service).filter(mode => mode == :stopped or service.mark != :lost)
    plans = plans.flat_map(plan => modes.map(mode => plan + [mode]))
  }

  plans.filter(plan => unmet_needs(given, plan).is_empty())
}

// Those that fit, and obey the marks.
pub fn valid_plans(given: Outage) -> List<List<Mode>> {
  possible_plans(given).filter(plan => obeys(given, plan) and fits(given, plan))
}

pub fn obeys(given: Outage, modes: [Mode]) -> Bool {
  every number, service in given.services {
    (service.mark != :lost or modes[number] == :stopped)
      and (service.mark != :keep or modes[number] != :stopped)
      and (service.mark != :keep_full or modes[number] == :full)
  }
}

// Why the marks can't be obeyed. It puts those of the kept services back one at a time.
pub fn refusal(given: Outage) -> Text? {
  var so_far = copy given
  for edit service in so_far.services {
    if service.mark != :lost { service.mark = none }
  }

  for number in by_importance(given) {
    service = given.services[number]
    if service.mark == so_far.services[number].mark { continue }
    so_far.services[number].mark = service.mark
    if not plans_running(so_far, []).is_empty() { continue }

    so_far.capacity = Capacity {
      cpu: Int.max_value(),
      memory: Int.max_value(),
      storage: Int.max_value(),
    }

    reason = if plans_running(so_far, []).is_empty() {
      "it needs what's lost"
    } else {
      "there's no room"
    }

    return "can't keep {service.name}: {reason}"
  }

  none
}

// The best mode that each service has in any plan, whatever the capacity.
pub fn best_modes(given: Outage) -> List<Mode> {
  var best = List.filled(given.services.size, Mode.stopped)
  for plan in possible_plans(given) {
    for number, mode in plan {
      if Int(mode) > Int(best[number]) { best[number] = mode }
    }
  }

  best
}

pub fn is_at_least(modes: [Mode], others: [Mode]) -> Bool {
  every number in 0..modes.size { Int(modes[number]) >= Int(others[number]) }
}

// The services' positions, from the most important down.
pub fn by_importance(given: Outage) -> List<Int> {
  var rows = List<(Int, Int, Int)>()
  for number, mode in modes_now(given) {
    rows.push((given.services[number].priority, -Int(mode), number))
  }

  rows.sorted().map(row => row.2)
}

// Passes each service's priority to what its mode needs, until none changes.
pub fn inherited_priorities(given: Outage, modes: [Mode]) -> List<Int> {
  var priorities = given.services.map(service => service.priority)
  for _ in given.services {
    for number, service in given.services {
      for need in profile_of(service, modes[number]).needs {
        other = position(given, need.service)
        priorities[other] = min(priorities[other], priorities[number])
      }
    }
  }

  priorities
}

// Which services run, from the most important down. Of two such lists, the greater is the better.
pub fn running_by_importance(given: Outage, modes: [Mode]) -> List<Bool> {
  by_importance(given).map(number => modes[number] != :stopped)
}

// Of the plans that run the best services, the one that has the most important in full. A service
// takes its turn at the priority that it inherits from those that have had theirs.
pub fn best_plan(given: Outage) -> List<Mode> {
  var plans = valid_plans(given), waiting = by_importance(given)
  best = plans.map(plan => running_by_importance(given, plan)).max()
  plans.retain(plan => running_by_importance(given, plan) == best)

  var priorities = given.services.map(service => service.priority)
  while waiting.find_min_by(number => priorities[number]) is some(at) {
    number = waiting.remove(at)
    if plans.any(plan => plan[number] == :full) { plans.retain(plan => plan[number] == :full) }
    for need in profile_of(given.services[number], plans[0][number]).needs {
      other = position(given, need.service)
      priorities[other] = min(priorities[other], priorities[number])
    }
  }

  plans[0]
}

// The best `running_by_importance` of an outage that's too large for `valid_plans`. `choices` has
// to list every service with a trade-off. For each way to set their modes, the other services are
// cheapest at their minimums, so they're added one by one.
pub fn best_running(given: Outage, choices: [Int]) -> List<Bool> {
  var settings: List<List<Mode>> = [minimums(given)]
  for number in choices {
    for at in 0..settings.size {
      var other = copy settings[at]
      other[number] = :full
      settings.push(other)
    }
  }

  var best = List<Bool>()
  for least in settings {
    var modes = List.filled(least.size, Mode.stopped)
    for number in by_importance(given) {
      var trial = copy modes
      bring_in(given, least, edit trial, number, :reduced)
      is_as_set = choices.all(choice => trial[choice] == :stopped or trial[choice] == least[choice])
      if is_as_set and fits(given, trial) { modes = trial }
    }

    running = running_by_importance(given, modes)
    if running > best { best = running }
  }

  best
}

// Whether `other` starts a service that `modes` stops, and changes nothing else but to stop less
// important ones, and to start or raise what it needs. What's started may be in either mode.
pub fn displaces(given: Outage, modes: [Mode], other: [Mode]) -> Bool {
  first = by_importance(given)
      .first_where(number => { (modes[number] == :stopped) != (other[number] == :stopped) })
    else return false

  if other[first] == :stopped { return false }

  var reached =
    List.filled_by(modes.size, at => if other[at] == :stopped { other[at] } else { modes[at] })
  bring_in(given, other, edit reached, first, :reduced)
  reached == other
}

// Every valid plan that runs these services, the kept ones and what they need, and nothing else, in
// any modes that obey the marks.
pub fn plans_running(given: Outage, services: [Int]) -> List<List<Mode>> {
  var found = List<List<Mode>>()
  var wanted = services.map(number => (number, Mode.reduced))
  for number, service in given.services {
    if service.mark == :keep { wanted.push((number, :reduced)) }
    if service.mark == :keep_full { wanted.push((number, :full)) }
  }

  complete(given, List.filled(given.services.size, Mode.stopped), limits(given), wanted, edit found)
  found
}

// Tries each mode of the last service that's `wanted`. `room` is what `modes` leaves.
fn complete(
  given: Outage,
  modes: [Mode],
  room: [Int],
  take wanted: List<(Int, Mode)>,
  edit found: List<List<Mode>>,
) {
  if room.any(amount => amount < 0) { return }
  while wanted.pop() is some((number, least)) {
    if Int(modes[number]) >= Int(least) { continue }
    if modes[number] != :stopped or given.services[number].mark == :lost { return }

    for mode in modes_of(given.services[number]) {
      if Int(mode) < Int(least) { continue }
      profile = profile_of(given.services[number], mode)
      var next = copy modes, left = copy room
      next[number] = mode
      for at, amount in price(profile) { left[at] -= amount }
      needs = profile.needs.map(need => (position(given, need.service), need.mode))
      complete(given, next, left, wanted + needs, edit found)
    }

    return
  }

  found.push(copy modes)
}

// A mode's base cost, and the loads that it causes.
fn price(profile: Profile) -> List<Int> {
  var total = amounts(profile.uses)
  for need in profile.needs {
    for at, load in amounts(need.load) { total[at] += load }
  }

  total
}

// The most important stopped service that some valid plan runs beside all the more important ones
// that run. There's none just if no plan is better.
pub fn first_missed(given: Outage, modes: [Mode]) -> Int? {
  var ahead = List<Int>()
  for number in by_importance(given) {
    if modes[number] != :stopped {
      ahead.push(number)
    } else if not plans_running(given, ahead + [number]).is_empty() {
      return number
    }
  }

  none
}

// Each `stopped_for_` check is named for what holds the room that a stopped service should have
// had. They try every mix of modes. The `plainly_stopped_for_` ones don't, so they suit larger
// regions.

// The stopped services that would fit, with what they need in any mix of modes, if the less
// important ones that nothing left running needs were stopped.
pub fn stopped_for_lesser_services(given: Outage, modes: [Mode]) -> List<Int> {
  var ahead = List<Int>(), found = List<Int>()
  for number in by_importance(given) {
    if modes[number] != :stopped {
      ahead.push(number)
    } else if plans_running(given, ahead + [number]).any(plan => displaces(given, modes, plan)) {
      found.push(number)
    }
  }

  found
}

// The stopped services that would fit beside all that runs, with what they need in any mix of
// modes, if some upgrades were taken back.
pub fn stopped_for_upgrades(given: Outage, modes: [Mode]) -> List<Int> {
  order = by_importance(given)
  running = order.filter(number => modes[number] != :stopped)
  order.filter(number => modes[number] == :stopped).filter(number => {
    plans_running(given, running + [number])
      .any(plan => only_takes_back(given, modes, plan, number))
  })
}

// Whether `other` changes nothing in `modes` but to take back upgrades and to start `started`, with
// what those changes need.
fn only_takes_back(given: Outage, modes: [Mode], other: [Mode], started: Int) -> Bool {
  var reached =
    List.filled_by(modes.size, at => if modes[at] == :full { other[at] } else { modes[at] })
  bring_in(given, other, edit reached, started, :reduced)
  for number, service in given.services {
    if modes[number] != :full { continue }
    for need in profile_of(service, other[number]).needs {
      bring_in(given, other, edit reached, position(given, need.service), need.mode)
    }
  }

  reached == other
}

// The stopped services that would fit beside the more important ones, if any upgrades were taken
// back and any less important services were stopped. What's reduced now isn't upgraded.
pub fn stopped_for_upgrades_and_lesser_services(given: Outage, modes: [Mode]) -> List<Int> {
  var ahead = List<Int>(), found = List<Int>()
  for number in by_importance(given) {
    if modes[number] != :stopped {
      ahead.push(number)
    } else if plans_running(given, ahead + [number]).any(plan => upgrades_none(modes, plan)) {
      found.push(number)
    }
  }

  found
}

// The reduced services that would fit in full, beside all that runs, if less important ones'
// upgrades were taken back.
pub fn reduced_for_lesser_upgrades(given: Outage, modes: [Mode]) -> List<Int> {
  priorities = inherited_priorities(given, modes)
  running = by_importance(given).filter(number => modes[number] != :stopped)
  plans = plans_running(given, running)
  running.filter(number => modes[number] == :reduced).filter(number => {
    plans.any(
      plan => plan[number] == :full and running.all(other => {
        other == number
          or plan[other] == modes[other]
          or (modes[other] == :full and priorities[other] > priorities[number])
      })
    )
  })
}

// The services that `modes` reduces for nothing: a valid plan leaves one in full just by making
// fewer changes, and still has every start, and every upgrade that's at least as important.
pub fn needlessly_reduced(given: Outage, modes: [Mode]) -> List<Int> {
  (now, priorities) = (modes_now(given), inherited_priorities(given, modes))
  running = by_importance(given).filter(number => modes[number] != :stopped)
  reduced = running.filter(number => now[number] == :full and modes[number] == :reduced)
  plans = if reduced.is_empty() { [] } else { plans_running(given, running) }
  reduced.filter(number => {
    plans.any(
      plan => plan[number] == :full and running.all(other => {
        is_lesser_upgrade = now[other] != :full and priorities[other] > priorities[number]
        plan[other] == modes[other]
          or (plan[other] == now[other] and (now[other] == :full or is_lesser_upgrade))
      })
    )
  })
}

fn upgrades_none(modes: [Mode], other: [Mode]) -> Bool {
  every number in 0..modes.size { modes[number] != :reduced or other[number] != :full }
}

pub fn has_trade_off(given: Outage, service: Service) -> Bool {
  reduced = service.reduced else return false
  [0, 1, 2].any(at => price(reduced)[at] > price(service.full)[at]) or reduced.needs.any(need => {
    is_fussy =
      need.mode == :full and given.services[position(given, need.service)].reduced is not none
    not service.full.needs.any(
      other => other.service == need.service and (other.mode == :full or not is_fussy)
    )
  })
}

// The stopped services that would fit in either mode, with what they need at its minimum, if the
// less important ones that nothing left running needs were stopped.
pub fn plainly_stopped_for_lesser_services(given: Outage, modes: [Mode]) -> List<Int> {
  var ahead = List.filled(modes.size, Mode.stopped), found = List<Int>()
  for number in by_importance(given) {
    if modes[number] != :stopped {
      bring_in(given, modes, edit ahead, number, :reduced)
      continue
    }

    least = minimums(given)
    for mode in [Mode.reduced, Mode.full] {
      var raised = copy ahead, trial = List.filled(modes.size, Mode.stopped)
      bring_in(given, least, edit raised, number, mode)
      for other in by_importance(given) {
        if raised[other] != :stopped { bring_in(given, raised, edit trial, other, :reduced) }
        if other == number { break }
      }

      if fits(given, trial) { found.push(number) }
    }
  }

  found
}

// The stopped services that would fit at their minimums if one full mode were taken back.
pub fn plainly_stopped_for_one_upgrade(given: Outage, modes: [Mode]) -> List<Int> {
  (least, order) = (minimums(given), by_importance(given))
  order.filter(number => modes[number] == :full).flat_map(number => {
    var lower = copy modes, lowered = List.filled(modes.size, Mode.stopped)
    lower[number] = least[number]
    for other in order {
      if modes[other] == :stopped { lower[other] = least[other] }
    }

    for other in order {
      if modes[other] != :stopped { bring_in(given, lower, edit lowered, other, :reduced) }
    }

    order.filter(other => modes[other] == :stopped).filter(other => {
      var trial = copy lowered
      bring_in(given, least, edit trial, other, :reduced)
      fits(given, trial)
    })
  })
}

// `modes` with this service in full, and all that this needs.
pub fn upgraded(given: Outage, modes: [Mode], number: Int) -> List<Mode> {
  var raised = copy modes
  bring_in(given, minimums(given), edit raised, number, :full)
  raised
}

// Whether `later` changes nothing in `modes` but this service, and what its new mode needs.
pub fn only_brings_in(given: Outage, modes: [Mode], later: [Mode], number: Int) -> Bool {
  var reached = copy modes
  bring_in(given, later, edit reached, number, later[number])
  reached == later
}

// The least mode that this service could be in, for the needs of the `modes` that run. It has none
// below full if its reduced mode needs more than `best` has.
pub fn least_needed(given: Outage, modes: [Mode], best: [Mode], number: Int) -> Mode {
  listed = given.services[number]
  var needed = List<Mode>()
  for caller, service in given.services {
    needs = profile_of(service, modes[caller]).needs
    needed += needs.filter(need => need.service == listed.name).map(need => need.mode)
  }

  may_reduce = listed.reduced is some(reduced)
    and reduced.needs.all(need => Int(best[position(given, need.service)]) >= Int(need.mode))
  if needed.is_empty() {
    :stopped
  } else if needed.has(:full) or not may_reduce {
    :full
  } else {
    :reduced
  }
}

// Raises a service to `mode`, and all that this needs. Where either mode will do, it takes
// `least`'s.
pub fn bring_in(given: Outage, least: [Mode], edit modes: List<Mode>, number: Int, mode: Mode) {
  if Int(modes[number]) >= Int(mode) { return }
  modes[number] = if mode == :full { mode } else { least[number] }
  for need in profile_of(given.services[number], modes[number]).needs {
    bring_in(given, least, edit modes, position(given, need.service), need.mode)
  }
}
