// What the rules mean, for the claims to use. Nothing here runs, or calls the planner's code.
import ./outage { Mode }
import ./region { Need, Region }
import ./resources { Resource, Resources }

// Every service is in a mode that it has, and so is all that this mode requires, or in a better
// one.
pub spec fn honors_dependencies(region: Region, modes: [Mode]) -> Bool {
  modes.size == region.services.size and every number in 0..modes.size {
    (modes[number] != :reduced or region.services[number].reduced is not none)
      and every need in region.services[number].needs(modes[number]) { is_met(need, modes) }
  }
}

pub spec fn is_met(need: Need, modes: [Mode]) -> Bool {
  need.service < modes.size
    and (need.mode == :stopped or modes[need.service] == need.mode or modes[need.service] == :full)
}

pub spec fn cost_of(region: Region, modes: [Mode], number: Int, resource: Resource) -> Int {
  if 0 <= number < modes.size and number < region.services.size {
    region.services[number].cost(modes[number]).amount(resource)
  } else {
    0
  }
}

// This counts each service's mode once, however many others depend on it.
pub spec fn total(region: Region, modes: [Mode], resource: Resource) -> Int {
  range_list(0, region.services.size).sum(number => cost_of(region, modes, number, resource))
}

pub spec fn adds_up(region: Region, modes: [Mode], usage: Resources) -> Bool {
  every resource: Resource { usage.amount(resource) == total(region, modes, resource) }
}

pub spec fn is_valid(region: Region, modes: [Mode]) -> Bool {
  honors_dependencies(region, modes) and every resource: Resource {
    total(region, modes, resource) <= region.capacity.amount(resource)
  }
}

// The service is in full, and the plan would be valid with it reduced and no other change.
pub spec fn is_optional_upgrade(region: Region, modes: [Mode], number: Int) -> Bool {
  0 <= number < modes.size
    and modes[number] == :full
    and is_valid(region, modes.with_item_at(number, :reduced))
}

// Changing one service's mode changes only its own term in a total.
pub proof fn total_with_mode(region: Region, modes: [Mode], number: Int, mode: Mode) {
  require 0 <= number < modes.size and modes.size == region.services.size
  claim every resource: Resource {
    total(region, modes.with_item_at(number, mode), resource)
      == total(region, modes, resource)
        - region.services[number].cost(modes[number]).amount(resource)
        + region.services[number].cost(mode).amount(resource)
  } by {
    sum_differs_at(
      range_list(0, region.services.size),
      number,
      n => cost_of(region, modes, n, resource),
      n => cost_of(region, modes.with_item_at(number, mode), n, resource),
    )
  }
}
