// What the rules mean, for the claims to use. Nothing here runs. It reads a checked region, and
// calls none of the code that chooses modes or orders changes.
part rules_marks, rules_proof

import ./outage { Mode }
import ./region { Need, Reason, Region }
import ./resources { Resource, Resources }

// Every service is in a mode that it has, and so is all that this mode requires, or in a better
// one.
pub spec fn honors_dependencies(region: Region, modes: [Mode]) -> Bool {
  modes.size == region.services.size and every number in 0..modes.size {
    (modes[number] != :reduced or region.services[number].reduced is not none)
      and every need in region.services[number].needs(modes[number]) { is_met(need, modes) }
  }
}

pub spec fn is_met(need: Need, modes: [Mode]) -> Bool {
  need.service < modes.size
    and (need.mode == :stopped or modes[need.service] == need.mode or modes[need.service] == :full)
}

pub spec fn cost_of(region: Region, modes: [Mode], number: Int, resource: Resource) -> Int {
  if 0 <= number < modes.size and number < region.services.size {
    region.services[number].cost(modes[number]).amount(resource)
  } else {
    0
  }
}

// This counts each service's mode once, however many others depend on it.
pub spec fn total(region: Region, modes: [Mode], resource: Resource) -> Int {
  range_list(0, region.services.size).sum(number => cost_of(region, modes, number, resource))
}

pub spec fn adds_up(region: Region, modes: [Mode], usage: Resources) -> Bool {
  every resource: Resource { usage.amount(resource) == total(region, modes, resource) }
}

// The load that the first `count` services put on `target`.
pub spec fn load_on(
  region: Region,
  modes: [Mode],
  target: Int,
  count: Int,
  resource: Resource,
) -> Int {
  if not (1 <= count <= modes.size and count <= region.services.size) { return 0 }
  load_on(region, modes, target, count - 1, resource)
    + load_of(region.services[count - 1].needs(modes[count - 1]), target, resource)
}

pub spec fn load_of(needs: [Need], target: Int, resource: Resource) -> Int {
  needs.sum(need => if need.service == target { need.load.amount(resource) } else { 0 })
}

pub spec fn is_valid(region: Region, modes: [Mode]) -> Bool {
  honors_dependencies(region, modes) and every resource: Resource {
    total(region, modes, resource) <= region.capacity.amount(resource)
  }
}

// How the services run now, before any change.
pub spec fn current_modes(region: Region) -> [Mode] {
  region.services.map(service => service.current)
}

pub spec fn runs(modes: [Mode], number: Int) -> Bool {
  0 <= number < modes.size and modes[number] != :stopped
}

// Whether service `a` is more important than `b`: by priority, then by how well it runs now, and
// then by listed order.
pub spec fn is_more_important(region: Region, a: Int, b: Int) -> Bool {
  if not (0 <= a < region.services.size and 0 <= b < region.services.size) { return false }

  (first, second) = (region.services[a], region.services[b])
  if first.priority != second.priority { return first.priority < second.priority }
  if first.current != second.current { return first.current == :full or second.current == :stopped }
  a < b
}

// Whether service `a` gets its minimum before `b`. The kept ones come first, which makes no
// difference between two plans that obey the marks, since both run them all.
pub spec fn outranks(region: Region, a: Int, b: Int) -> Bool {
  if not (0 <= a < region.services.size and 0 <= b < region.services.size) { return false }

  (first, second) = (region.services[a], region.services[b])
  if first.is_kept() != second.is_kept() {
    first.is_kept()
  } else {
    is_more_important(region, a, b)
  }
}

// `other` runs the most important service that only one of the two runs.
pub spec fn is_better(region: Region, other: [Mode], modes: [Mode]) -> Bool {
  any number in 0..region.services.size { gains(region, other, modes, number) }
}

// `other` runs this service and `modes` doesn't, and that costs none that's more important.
pub spec fn gains(region: Region, other: [Mode], modes: [Mode], number: Int) -> Bool {
  runs(other, number) and not runs(modes, number) and every ahead in 0..region.services.size {
    if outranks(region, ahead, number) and runs(modes, ahead) { runs(other, ahead) }
  }
}

// No valid plan is better.
pub spec fn is_best(region: Region, modes: [Mode]) -> Bool {
  every other: List<Mode> {
    if is_valid(region, other) { not is_better(region, other, modes) }
  }
}

// The service that's named is stopped, and no valid plan is better on account of a more important
// one. If none is named, no valid plan is better at all.
pub spec fn is_best_up_to(region: Region, modes: [Mode], named: Size?) -> Bool {
  doubt = named else return is_best(region, modes)
  doubt < modes.size and modes[doubt] == :stopped and every other: List<Mode> {
    every number in 0..region.services.size {
      if is_valid(region, other) and outranks(region, number, doubt) {
        not gains(region, other, modes, number)
      }
    }
  }
}

// The best plan is promised for such a region, however long it takes to find.
pub spec fn is_small(region: Region) -> Bool {
  region.trade_offs.size <= 10 or (region.trade_offs.size <= 20 and region.services.size <= 100)
}

// If the services can go on as they run now, that isn't better.
pub spec fn is_no_worse_than_now(region: Region, modes: [Mode]) -> Bool {
  now = current_modes(region)
  not (is_valid(region, now) and is_better(region, now, modes))
}

pub spec fn is_full_if_all_fits(region: Region, modes: [Mode]) -> Bool {
  not is_valid(region, List.filled(region.services.size, Mode.full))
    or every mode in modes { mode == :full }
}

// No valid plan is better, of those that run the trade-offs as `guide` has them. The other services
// may be in any mode.
pub spec fn is_best_for(region: Region, modes: [Mode], guide: [Mode]) -> Bool {
  every other: List<Mode> {
    if is_valid(region, other) and follows(region, other, guide) {
      not is_better(region, other, modes)
    }
  }
}

// No valid plan is better, of those that have every trade-off reduced or stopped.
pub spec fn is_best_with_no_trade_off_in_full(region: Region, modes: [Mode]) -> Bool {
  is_best_for(region, modes, [])
}

// No valid plan is better, of those that switch no running trade-off, and start none in full.
pub spec fn is_best_with_same_trade_offs(region: Region, modes: [Mode]) -> Bool {
  is_best_for(region, modes, modes)
}

// Each service with a trade-off that `other` runs is in full just if `guide` has it in full.
pub spec fn follows(region: Region, other: [Mode], guide: [Mode]) -> Bool {
  every number, service in region.services {
    if service.has_trade_off and runs(other, number) { other[number] == guided(guide, number) }
  }
}

pub spec fn guided(guide: [Mode], number: Int) -> Mode {
  if 0 <= number < guide.size and guide[number] == :full { :full } else { :reduced }
}

// The service is in full, and the plan would be valid with it reduced and no other change.
pub spec fn is_optional_upgrade(region: Region, modes: [Mode], number: Int) -> Bool {
  0 <= number < modes.size
    and modes[number] == :full
    and is_valid(region, modes.with_item_at(number, :reduced))
}

// No stopped service fits beside the running ones, with what it needs at its minimum.
pub spec fn has_no_room(region: Region, modes: [Mode]) -> Bool {
  every other: List<Mode> {
    if is_valid(region, other) and grows_into(region, modes, other, []) {
      every number in 0..modes.size {
        if runs(other, number) { runs(modes, number) }
      }
    }
  }
}

// `other` may start more services than `modes` does, with any trade-offs as `guide` has them, and
// upgrade those that have no trade-off.
pub spec fn grows_into(region: Region, modes: [Mode], other: [Mode], guide: [Mode]) -> Bool {
  modes.size == region.services.size
    and other.size == modes.size
    and every number in 0..modes.size {
      other[number] == modes[number]
        or if region.services[number].has_trade_off {
          modes[number] == :stopped and other[number] == guided(guide, number)
        } else {
          modes[number] == :stopped or other[number] == :full
        }
    }
}

// The steps lead from the current modes to `target`, and each is safe.
pub spec fn is_rollout(region: Region, target: [Mode], steps: [List<Size>]) -> Bool {
  are_safe(region, target, steps) and modes_after(region, target, steps) == target
}

// Each service that `made` has changed is in its `target` mode, and the others are as they run now.
pub spec fn modes_after(region: Region, target: [Mode], made: [List<Size>]) -> [Mode] {
  claim result.size == region.services.size

  step = made.last() else return current_modes(region)
  with_changes(modes_after(region, target, made[..made.size - 1]), target, step)
}

pub spec fn with_changes(modes: [Mode], target: [Mode], step: [Size]) -> [Mode] {
  claim result.size == modes.size
  claim every number in 0..modes.size {
    result[number]
      == if (any changed in step { changed == number }) and number < target.size {
        target[number]
      } else {
        modes[number]
      }
  }

  last = step.last() else return modes
  before = with_changes(modes, target, step[..step.size - 1])
  if last < modes.size and last < target.size {
    before.with_item_at(last, target[last])
  } else {
    before
  }
}

pub spec fn are_safe(region: Region, target: [Mode], steps: [List<Size>]) -> Bool {
  step = steps.last() else return true
  earlier = steps[..steps.size - 1]
  before = modes_after(region, target, earlier)
  after = with_changes(before, target, step)
  are_safe(region, target, earlier)
    and changes_each_once(before, after, step)
    and breaks_no_dependency(region, before, after)
    and leaves_working(region, before, after)
    and adds_to_no_overload(region, before, after)
}

pub spec fn changes_each_once(before: [Mode], after: [Mode], step: [Size]) -> Bool {
  step.size > 0 and is_distinct(step) and every number in step {
    number < before.size and number < after.size and before[number] != after[number]
  }
}

pub spec fn is_distinct(numbers: [Size]) -> Bool {
  every at in 0..numbers.size {
    every earlier in 0..at { numbers[earlier] != numbers[at] }
  }
}

// A service only lacks a dependency afterward if it lacked it before, in the same mode.
pub spec fn breaks_no_dependency(region: Region, before: [Mode], after: [Mode]) -> Bool {
  before.size == region.services.size
    and after.size == before.size
    and every number, service in region.services {
      every need in service.needs(after[number]) {
        is_met(need, after) or (before[number] == after[number] and not is_met(need, before))
      }
    }
}

// What's started or upgraded works afterward, and so does all that worked before and still runs.
pub spec fn leaves_working(region: Region, before: [Mode], after: [Mode]) -> Bool {
  before.size == after.size and every number, mode in after {
    if mode != :stopped and (Int(mode) > Int(before[number]) or works(region, before, number)) {
      works(region, after, number)
    }
  }
}

// It runs, and all that its mode needs runs in a good enough mode and works too. Running services
// that need only each other work.
pub spec fn works(region: Region, modes: [Mode], number: Int) -> Bool {
  any group: List<Bool> {
    is_self_sufficient(region, modes, group) and 0 <= number < group.size and group[number]
  }
}

// Each service that's flagged in `group` runs, and has its needs met by those that are flagged.
pub spec fn is_self_sufficient(region: Region, modes: [Mode], group: [Bool]) -> Bool {
  modes.size == region.services.size
    and group.size == modes.size
    and every number in 0..group.size {
      if group[number] {
        modes[number] != :stopped and every need in region.services[number].needs(modes[number]) {
          is_met(need, modes) and group[need.service]
        }
      }
    }
}

pub spec fn adds_to_no_overload(region: Region, before: [Mode], after: [Mode]) -> Bool {
  every resource: Resource {
    total(region, after, resource)
      <= max(total(region, before, resource), region.capacity.amount(resource))
  }
}
