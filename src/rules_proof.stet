// Terms and lemmas that several modules' proofs share.
part of rules

pub spec fn lists_each_once(region: Region, order: [Size]) -> Bool {
  is_distinct(order)
    and (every number in order { number < region.services.size })
    and every number in 0..region.services.size { order.has(number) }
}

// `order` has every service, in the order that they get their minimums.
pub spec fn is_ranking(region: Region, order: [Size]) -> Bool {
  lists_each_once(region, order) and every at in 0..order.size {
    every earlier in 0..at { outranks(region, order[earlier], order[at]) }
  }
}

// Changing one service's mode changes only its own term in a total.
pub proof fn total_with_mode(region: Region, modes: [Mode], number: Int, mode: Mode) {
  require 0 <= number < modes.size and modes.size == region.services.size
  claim every resource: Resource {
    total(region, modes.with_item_at(number, mode), resource)
      == total(region, modes, resource)
        - region.services[number].cost(modes[number]).amount(resource)
        + region.services[number].cost(mode).amount(resource)
  } by {
    sum_differs_at(
      range_list(0, region.services.size),
      number,
      n => cost_of(region, modes, n, resource),
      n => cost_of(region, modes.with_item_at(number, mode), n, resource),
    )
  }
}

pub spec fn runs_all(modes: [Mode], services: [Size]) -> Bool {
  every number in services { runs(modes, number) }
}

// Of the services that have had their turn, `other` only runs one that was passed over if it stops
// a more important one that was `secured`.
pub spec fn gains_nothing(region: Region, other: [Mode], done: [Size], secured: [Size]) -> Bool {
  every number in done {
    secured.has(number)
      or not runs(other, number)
      or any ahead in secured { outranks(region, ahead, number) and not runs(other, ahead) }
  }
}

pub proof fn is_not_better(
  region: Region,
  other: [Mode],
  modes: [Mode],
  order: [Size],
  secured: [Size],
) {
  require is_ranking(region, order)
  claim if gains_nothing(region, other, order, secured) and runs_all(modes, secured) {
    not is_better(region, other, modes)
  }
}

// Starting services and upgrading those with no trade-off frees nothing.
pub proof fn growing_frees_nothing(region: Region, modes: [Mode], other: [Mode], guide: [Mode]) {
  require grows_into(region, modes, other, guide)
  claim every resource: Resource {
    total(region, modes, resource) <= total(region, other, resource)
  }
}

// The most important service that only one of them runs is the one that decides.
pub proof fn better_than_both(
  region: Region,
  order: [Size],
  first: [Mode],
  second: [Mode],
  third: [Mode],
) {
  require is_ranking(region, order)
  claim if is_better(region, first, third) and not is_better(region, second, third) {
    is_better(region, first, second)
  }

  if order.find_where(
    number => runs(first, number) != runs(third, number)
      or runs(second, number) != runs(third, number)
  ) is some(at) {
    prove every ahead in 0..region.services.size {
      if outranks(region, ahead, order[at]) {
        runs(first, ahead) == runs(third, ahead) and runs(second, ahead) == runs(third, ahead)
      }
    }
  }
}

pub spec fn runs_kept(region: Region, modes: [Mode]) -> Bool {
  every number, service in region.services {
    if service.is_kept() { runs(modes, number) }
  }
}

// Only kept services outrank a kept one, so a plan that stops one is worse than any that doesn't.
pub proof fn no_worse_runs_kept(region: Region, other: [Mode], modes: [Mode]) {
  claim if runs_kept(region, other) and not is_better(region, other, modes) {
    runs_kept(region, modes)
  }
}

// At the first service where two valid plans differ, one of them gains on the other.
pub proof fn best_up_to_agrees(region: Region, order: [Size], modes: List<Mode>, named: Size?) {
  require is_ranking(region, order)
    and is_allowed(region, modes)
    and is_best_allowed_up_to(region, modes, named)
  claim if named is some(doubt) { agrees_with_best(region, modes, doubt) }

  if named is some(doubt) {
    prove every best: List<Mode> {
      if is_allowed(region, best) and is_best_allowed(region, best) {
        every number in 0..region.services.size {
          if outranks(region, number, doubt) { runs(modes, number) == runs(best, number) }
        }
      }
    } by {
      first_difference_gains(region, order, modes, best, doubt)
    }
  }
}

proof fn first_difference_gains(
  region: Region,
  order: [Size],
  one: [Mode],
  other: [Mode],
  named: Int,
) {
  require is_ranking(region, order)
  claim (every number in 0..region.services.size {
    if outranks(region, number, named) { runs(one, number) == runs(other, number) }
  })
    or any number in 0..region.services.size {
      outranks(region, number, named)
        and (gains(region, one, other, number) or gains(region, other, one, number))
    }

  if order.find_where(number => runs(one, number) != runs(other, number)) is some(at) {
    prove every ahead in 0..region.services.size {
      if outranks(region, ahead, order[at]) { runs(one, ahead) == runs(other, ahead) }
    }
  }
}

pub proof fn filter_is_distinct(numbers: [Size], keep: fn(Size) -> Bool) {
  claim if is_distinct(numbers) { is_distinct(numbers.filter(keep)) }
}
