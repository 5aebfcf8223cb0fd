// Why the search misses no plan, when every trade-off is open.
//
// Take any valid plan, `other`, that meets the demands. It takes each rung that the search has
// taken, and each rung that one of its own options needs. So the search charges no more for that
// combination than `other` uses, and can't rule it out.
part of search

spec fn takes(other: [Mode], rung: Int) -> Bool {
  rung >= 0 and runs(other, rung / 2) and (rung % 2 == 0 or other[rung / 2] == :full)
}

spec fn takes_all(other: [Mode], rungs: [Size]) -> Bool {
  every rung in rungs { takes(other, rung) }
}

spec fn takes_flagged(other: [Mode], is_taken: [Bool]) -> Bool {
  every rung in 0..is_taken.size {
    if is_taken[rung] { takes(other, rung) }
  }
}

// `after` flags what `before` does, and `rungs`, each of which is new and is listed once.
spec fn are_newly_flagged(before: [Bool], after: [Bool], rungs: [Size]) -> Bool {
  after.size == before.size
    and (every rung in 0..after.size { after[rung] == (before[rung] or rungs.has(rung)) })
    and (every rung in rungs { rung < before.size and not before[rung] })
    and every at in 0..rungs.size {
      every earlier in 0..at { rungs[earlier] != rungs[at] }
    }
}

// A trade-off's rungs are free, since its options pay for it.
spec fn rung_cost(region: Region, rung: Int, resource: Resource) -> Int {
  claim result >= 0

  if not (0 <= rung < 2 * region.services.size) { return 0 }
  service = region.services[rung / 2]
  if service.has_trade_off { return 0 }

  least = service.cost(service.minimum()).amount(resource)
  if rung % 2 == 0 { least } else { service.cost(:full).amount(resource) - least }
}

// Whether `other` uses any of these options.
spec fn uses_any(open: [Size], other: [Mode], options: Options) -> Bool {
  opaque
  open.size <= max_trade_offs and any at in 0..open.size {
    runs(other, open[at]) and (options & option(at, other[open[at]])) != 0
  }
}

// `other` uses every one of these options.
spec fn uses_all(open: [Size], other: [Mode], chosen: Options) -> Bool {
  every options: Options {
    if (options & chosen) != 0 { uses_any(open, other, options) }
  }
}

// What the groups add to a combination's usage.
spec fn groups_cost(open: [Size], other: [Mode], groups: [Group], resource: Resource) -> Int {
  claim result >= 0

  groups.sum(group => group_cost(open, other, group, resource))
}

spec fn group_cost(open: [Size], other: [Mode], group: Group, resource: Resource) -> Int {
  if uses_any(open, other, group.options) { group.cost.amount(resource) } else { 0 }
}

// What `other` pays for the modes of the open services that are still to be decided.
spec fn open_cost(region: Region, other: [Mode], decided: Options, resource: Resource) -> Int {
  claim result >= 0

  range_list(0, region.trade_offs.size).sum(at => open_term(region, other, decided, at, resource))
}

spec fn open_term(
  region: Region,
  other: [Mode],
  decided: Options,
  at: Int,
  resource: Resource,
) -> Int {
  if 0 <= at < region.trade_offs.size
      and at < max_trade_offs
      and (decided & option(at, :full)) == 0 {
    cost_of(region, other, region.trade_offs[at], resource)
  } else {
    0
  }
}

// What the first `count` rungs cost, of those that are taken or that an option of `other` needs.
spec fn rungs_cost(
  region: Region,
  other: [Mode],
  is_taken: [Bool],
  needed_by: [Options],
  count: Int,
  resource: Resource,
) -> Int {
  range_list(0, count).sum(rung => rung_term(region, other, is_taken, needed_by, rung, resource))
}

spec fn rung_term(
  region: Region,
  other: [Mode],
  is_taken: [Bool],
  needed_by: [Options],
  rung: Int,
  resource: Resource,
) -> Int {
  is_paid = 0 <= rung < is_taken.size
    and rung < needed_by.size
    and (is_taken[rung] or uses_any(region.trade_offs, other, needed_by[rung]))
  if is_paid { rung_cost(region, rung, resource) } else { 0 }
}

// A valid plan takes every rung that one of its options needs.
spec fn are_needed(region: Region, needed_by: [Options]) -> Bool {
  every other: List<Mode> {
    if is_valid(region, other) {
      every rung, options in needed_by {
        if uses_any(region.trade_offs, other, options) { takes(other, rung) }
      }
    }
  }
}

// For every combination, `usage` and the groups add up to the cost of its rungs.
spec fn is_balanced(
  region: Region,
  usage: Resources,
  groups: [Group],
  is_taken: [Bool],
  needed_by: [Options],
  count: Int,
) -> Bool {
  every other: List<Mode> {
    every resource: Resource {
      usage.amount(resource) + groups_cost(region.trade_offs, other, groups, resource)
        == rungs_cost(region, other, is_taken, needed_by, count, resource)
    }
  }
}

spec fn is_grouped(groups: [Group], group_of: [Size], needed_by: [Options]) -> Bool {
  group_of.size <= needed_by.size and every rung, number in group_of {
    number < groups.size and groups[number].options == needed_by[rung]
  }
}

spec fn Search.has_all_open(self) -> Bool {
  @open == @region.trade_offs
    and @open.size <= max_trade_offs
    and @is_taken.size == 2 * @region.services.size
    and @starts_in.size == @region.services.size
    and every number, service in @region.services {
      @starts_in[number] == if service.has_trade_off { :stopped } else { service.minimum() }
    }
}

spec fn Search.knows_needs(self) -> Bool {
  @has_all_open()
    and @needed_by.size == @is_taken.size
    and @group_of.size == @is_taken.size
    and is_grouped(@groups, @group_of, @needed_by)
    and are_needed(@region, @needed_by)
}

spec fn Search.is_exact(self) -> Bool {
  @knows_needs() and is_balanced(@region, @usage, @groups, @is_taken, @needed_by, @is_taken.size)
}

proof fn uses_option(open: [Size], other: [Mode], options: Options, at: Int, mode: Mode) {
  require 0 <= at < open.size and open.size <= max_trade_offs and mode != :stopped
  claim uses_any(open, other, options | option(at, mode))
    == (uses_any(open, other, options) or (runs(other, open[at]) and other[open[at]] == mode))
  claim uses_any(open, other, option(at, mode))
    == (runs(other, open[at]) and other[open[at]] == mode)
  claim if runs(other, open[at]) and other[open[at]] == mode and (options & option(at, mode)) != 0 {
    uses_any(open, other, options)
  }
}

proof fn uses_another(open: [Size], other: [Mode], chosen: Options, at: Int) {
  require 0 <= at < open.size and open.size <= max_trade_offs and runs(other, open[at])
  require uses_all(open, other, chosen)
  claim uses_all(open, other, chosen | option(at, other[open[at]]))
}

proof fn deciding_one(
  region: Region,
  other: [Mode],
  decided: Options,
  at: Int,
  resource: Resource,
) {
  require 0 <= at < region.trade_offs.size and region.trade_offs.size <= max_trade_offs
  require (decided & option(at, :full)) == 0
  claim open_cost(region, other, decided | option(at, :reduced) | option(at, :full), resource)
    == open_cost(region, other, decided, resource)
      - cost_of(region, other, region.trade_offs[at], resource)

  now_decided = decided | option(at, :reduced) | option(at, :full)
  sum_differs_at(
    range_list(0, region.trade_offs.size),
    at,
    n => open_term(region, other, decided, n, resource),
    n => open_term(region, other, now_decided, n, resource),
  )
}

proof fn taking_one(
  region: Region,
  usage: Resources,
  groups: [Group],
  is_taken: [Bool],
  needed_by: [Options],
  rung: Int,
  number: Int,
  next_usage: Resources,
  next_group: Group,
) {
  require 0 <= rung < is_taken.size and is_taken.size == needed_by.size and not is_taken[rung]
  require 0 <= number < groups.size
    and groups[number].options == needed_by[rung]
    and next_group.options == needed_by[rung]
  require every resource: Resource {
    next_usage.amount(resource) == usage.amount(resource) + rung_cost(region, rung, resource)
      and next_group.cost.amount(resource)
        == groups[number].cost.amount(resource) - rung_cost(region, rung, resource)
  }

  require is_balanced(region, usage, groups, is_taken, needed_by, is_taken.size)
  claim is_balanced(
    region,
    next_usage,
    groups.with_item_at(number, next_group),
    is_taken.with_item_at(rung, true),
    needed_by,
    is_taken.size,
  )

  next_taken = is_taken.with_item_at(rung, true)
  prove every other: List<Mode> {
    every resource: Resource {
      rungs_cost(region, other, next_taken, needed_by, is_taken.size, resource)
        == rungs_cost(region, other, is_taken, needed_by, is_taken.size, resource)
          - rung_term(region, other, is_taken, needed_by, rung, resource)
          + rung_cost(region, rung, resource)
    }
  } by {
    sum_differs_at(
      range_list(0, is_taken.size),
      rung,
      n => rung_term(region, other, is_taken, needed_by, n, resource),
      n => rung_term(region, other, next_taken, needed_by, n, resource),
    )
  }
}

spec fn own_term(region: Region, other: [Mode], number: Int, resource: Resource) -> Int {
  if 0 <= number < region.services.size and region.services[number].has_trade_off {
    cost_of(region, other, number, resource)
  } else {
    0
  }
}

// Among the first `count` services, the rungs and the trade-offs' own modes cost no more than
// `other` uses.
proof fn rungs_within_total(
  region: Region,
  other: [Mode],
  is_taken: [Bool],
  needed_by: [Options],
  count: Int,
  resource: Resource,
) {
  require 0 <= count <= region.services.size and rules.honors_dependencies(region, other)
  require takes_flagged(other, is_taken)
  require every rung, options in needed_by {
    if uses_any(region.trade_offs, other, options) { takes(other, rung) }
  }

  claim rungs_cost(region, other, is_taken, needed_by, 2 * count, resource)
      + range_list(0, count).sum(number => own_term(region, other, number, resource))
    <= range_list(0, count).sum(number => cost_of(region, other, number, resource))

  if count > 0 {
    rungs_within_total(region, other, is_taken, needed_by, count - 1, resource)
    prove rung_term(region, other, is_taken, needed_by, 2 * count - 2, resource)
        + rung_term(region, other, is_taken, needed_by, 2 * count - 1, resource)
        + own_term(region, other, count - 1, resource)
      <= cost_of(region, other, count - 1, resource)
    prove rungs_cost(region, other, is_taken, needed_by, 2 * count - 1, resource)
      == rungs_cost(region, other, is_taken, needed_by, 2 * count - 2, resource)
        + rung_term(region, other, is_taken, needed_by, 2 * count - 2, resource)
  }
}

// The first `count` open services are all among the first `limit` services.
proof fn open_within(region: Region, other: [Mode], count: Int, limit: Int, resource: Resource) {
  require 0 <= count <= region.trade_offs.size and 0 <= limit <= region.services.size
  require count == 0 or region.trade_offs[count - 1] < limit
  claim range_list(0, count).sum(at => open_term(region, other, 0, at, resource))
    <= range_list(0, limit).sum(number => own_term(region, other, number, resource))
  decreases limit

  if count > 0 {
    is_last = region.trade_offs[count - 1] == limit - 1
    open_within(region, other, if is_last { count - 1 } else { count }, limit - 1, resource)
  }
}

// The search charges no more for the combination of `other` than the capacity.
proof fn charge_fits(
  region: Region,
  other: List<Mode>,
  usage: Resources,
  groups: [Group],
  is_taken: [Bool],
  needed_by: [Options],
) {
  require is_taken.size == 2 * region.services.size and are_needed(region, needed_by)
  require is_balanced(region, usage, groups, is_taken, needed_by, is_taken.size)
  require is_valid(region, other) and takes_flagged(other, is_taken)
  claim every resource: Resource {
    charge(region, other, usage, groups, 0, resource) <= region.capacity.amount(resource)
  } by {
    rungs_within_total(region, other, is_taken, needed_by, region.services.size, resource)
    open_within(region, other, region.trade_offs.size, region.services.size, resource)
  }
}

// What `completed` would end up with for the combination of `other`, at most.
spec fn charge(
  region: Region,
  other: [Mode],
  usage: Resources,
  unpaid: [Group],
  decided: Options,
  resource: Resource,
) -> Int {
  usage.amount(resource)
    + groups_cost(region.trade_offs, other, unpaid, resource)
    + open_cost(region, other, decided, resource)
}

// The search can still reach the combination of `other` from here.
spec fn Search.can_reach(
  self,
  other: [Mode],
  chosen: Options,
  decided: Options,
  usage: Resources,
  unpaid: [Group],
) -> Bool {
  @knows_needs()
    and is_valid(@region, other)
    and takes_flagged(other, @is_taken)
    and uses_all(@open, other, chosen)
    and every resource: Resource {
      charge(@region, other, usage, unpaid, decided, resource) <= @region.capacity.amount(resource)
    }
}
