// Finds the best modes for a few services with trade-offs, by trying every combination.
//
// Once those modes are fixed, no service is ever cheaper in full, so there's one cheapest way to
// run any set of services. The search keeps what its demands need whatever the modes are, and for
// each new demand looks for a combination that fits on top of that. It only proposes modes, and
// the plan that's built from them is checked to fit. search_proof.stet says why it misses none.
part search_proof

import ./allocation { Allocation }
import ./outage { Mode }
import ./ranking
import ./region { Need, Region }
import ./resources { Resource, Resources }
import ./rules { cost_of, is_valid, runs }

pub const max_trade_offs = 10

// A service climbs two rungs, to its minimum and then to full. These are their numbers.
fn rung_of(service: Int, mode: Mode) -> Size {
  2 * service + if mode == :full { 1 } else { 0 }
}

// An option is one mode of one open service, and has a bit in this set.
type Options = u32

fn option(at: Int, mode: Mode) -> Options { u32(1) << rung_of(at, mode) }

// The rungs that exactly these options need are paid for together, so that trying a combination
// doesn't follow any dependencies. `cost` leaves out the rungs that have been taken.
type Group { options: Options, cost: Resources }

type Search {
  region: read Region,
  open: [Size],           // The services whose modes are searched for.
  starts_in: List<Mode>,  // An open service has `stopped`, since its options pay for it.
  is_taken: List<Bool>,   // For each rung, whether the demands need it in every combination.
  usage: Resources,       // What those rungs cost.
  groups: List<Group>,
  group_of: List<Size>,                 // For each rung.
  needed_by: ProofOnly<List<Options>>,  // For each rung, the options of its group.
  found: Options,                       // A combination that fits all the demands so far.
}

// The plan that runs the most important services.
pub fn best_minimums(region: Region) -> Allocation {
  claim result.is_sound(region) and result.fits(region)
  claim rules.is_best(region, result.modes)

  order = ranking.kept_first(region)
  var search = Search.new(region, region.trade_offs, []), secured = List<Size>()
  for at, service in order {
    // The search charges each combination for exactly the rungs that it needs.
    invariant search.is_exact()
    invariant every number in secured { order[..at].has(number) }
    invariant every other: List<Mode> {
      if is_valid(region, other) {
        rules.gains_nothing(region, other, order[..at], secured)
          and if rules.runs_all(other, secured) { takes_flagged(other, search.is_taken) }
      }
    }

    if search.admit([rung_of(service, :reduced)]) { secured.push(service) }
  }

  best = Allocation.of(region, secured, search.guide())

  // It's proved that the search misses no plan, but not that the one it finds fits.
  if not best.fits(region) { panic("the combination that the search found doesn't fit") }
  prove every other: List<Mode> {
    if is_valid(region, other) { not rules.is_better(region, other, best.modes) }
  } by {
    rules.is_not_better(region, other, best.modes, order, secured)
  }

  best
}

// A guide to the plan that runs all that `secured` does, and the most important of those in full.
pub fn best_upgrades(region: Region, secured: Allocation) -> List<Mode> {
  var search = Search.new(region, region.trade_offs, [])
  if not search.admit(secured.running().map(service => rung_of(service, :reduced))) {
    panic("the search finds no room for services that fit")
  }

  ranking.pass_down(region, (service, _) => {
    if secured.modes[service] == :stopped { return Mode.stopped }
    if search.admit([rung_of(service, :full)]) { Mode.full } else { Mode.reduced }
  })

  search.guide()
}

// A guide under which these demands fit, if there is one. Only the modes of `open` are searched
// for. Any other service with a trade-off runs as `guide` has it, so nothing may need it higher.
pub fn modes_for(region: Region, demands: [Need], open: [Size], guide: [Mode]) -> List<Mode>? {
  var search = Search.new(region, open, guide)
  if search.admit(demands.map(need => rung_of(need.service, need.mode))) {
    search.guide()
  } else {
    none
  }
}

fn Search.new(region: Region, open: [Size], guide: [Mode]) -> Search {
  require open.size <= max_trade_offs
  claim result.region == region and every is_taken in result.is_taken { not is_taken }
  claim if open == region.trade_offs { result.is_exact() }

  var search = Search {
    region,
    open,
    starts_in: List.filled_by(region.services.size, number => region.starting_mode(number, guide)),
    is_taken: List.filled(2 * region.services.size, false),
    usage: Resources {},
    groups: [],
    group_of: [],
    needed_by: proof_only([]),
    found: 0,
  }

  for service in open { search.starts_in[service] = :stopped }
  search.group_rungs()
  search
}

fn Search.group_rungs(edit self) {
  proved require every is_taken in @is_taken { not is_taken }
  proved require @groups.is_empty() and @group_of.is_empty() and @usage == Resources {}
  claim @is_taken == old @is_taken
  claim if (old self).has_all_open() { @is_exact() }

  var needed_by = List.filled(@is_taken.size, Options(0))
  for at, service in @open {
    invariant @is_taken == old @is_taken and needed_by.size == @is_taken.size
    invariant if @has_all_open() { are_needed(@region, needed_by) }

    for mode in [Mode.reduced, Mode.full] {
      invariant @is_taken == old @is_taken and needed_by.size == @is_taken.size
      invariant if @has_all_open() { are_needed(@region, needed_by) }

      needs = @region.services[service].needs(mode)
      taken = @take_rungs(needs.map(need => rung_of(need.service, need.mode)))
      prove every other: List<Mode> {
        if @has_all_open() and is_valid(@region, other) and other[service] == mode {
          takes_all(other, taken)
        }
      }

      for done, rung in taken {
        invariant @is_taken.size == (old @is_taken).size and needed_by.size == @is_taken.size
        invariant every flagged in 0..@is_taken.size {
          if @is_taken[flagged] { taken[done..].has(flagged) }
        }

        invariant if @has_all_open() { are_needed(@region, needed_by) }

        prove every other: List<Mode> {
          if @has_all_open()
              and rung < needed_by.size
              and uses_any(@open, other, needed_by[rung] | option(at, mode)) {
            uses_any(@open, other, needed_by[rung])
              or (runs(other, service) and other[service] == mode)
          }
        } by {
          uses_option(@open, other, needed_by[rung], at, mode)
        }

        needed_by[rung] |= option(at, mode)
        @is_taken[rung] = false
      }
    }
  }

  var numbers = Map<Options, Size>()
  @needed_by = proof_only(needed_by)
  for rung, options in needed_by {
    invariant @group_of.size == rung and is_grouped(@groups, @group_of, needed_by)
    invariant every key, number in numbers {
      number < @groups.size and @groups[number].options == key
    }

    invariant if @has_all_open() {
      is_balanced(@region, @usage, @groups, @is_taken, needed_by, rung)
    }

    number = numbers.get_or_insert(options, @groups.size)
    if number == @groups.size { @groups.push(Group { options, cost: Resources {} }) }
    @groups[number].cost = @groups[number].cost.plus(@cost(rung))
    @group_of.push(number)
  }
}

fn Search.cost(self, rung: Size) -> Resources {
  claim if @has_all_open() {
    every resource: Resource {
      result.amount(resource) == rung_cost(@region, rung, resource)
    }
  }

  (service, least) = (@region.services[rung / 2], @starts_in[rung / 2])
  if rung % 2 == 0 { return service.cost(least) }
  if service.has_trade_off { Resources {} } else { service.cost(:full).minus(service.cost(least)) }
}

// Takes these rungs and all that they need, stopping at open services. Returns the new ones.
fn Search.take_rungs(edit self, rungs: [Size]) -> List<Size> {
  claim are_newly_flagged(old @is_taken, @is_taken, result)
  claim every other: List<Mode> {
    if @has_all_open() and is_valid(@region, other) and takes_all(other, rungs) {
      takes_all(other, result)
    }
  }

  var wanted = copy rungs, taken = List<Size>()
  while wanted.pop() is some(rung) {
    invariant are_newly_flagged(old @is_taken, @is_taken, taken)
    invariant every other: List<Mode> {
      if @has_all_open() and is_valid(@region, other) and takes_all(other, rungs) {
        takes_all(other, wanted) and takes_all(other, taken)
      }
    }

    if replace(edit @is_taken[rung], true) { continue }
    taken.push(rung)

    service = rung / 2
    var mode = @starts_in[service]
    if rung % 2 == 1 {
      wanted.push(rung_of(service, :reduced))
      if mode != :stopped { mode = :full }
    }

    for need in @region.services[service].needs(mode) {
      invariant every other: List<Mode> {
        if @has_all_open() and is_valid(@region, other) and takes_all(other, rungs) {
          takes_all(other, wanted)
        }
      }

      wanted.push(rung_of(need.service, need.mode))
    }
  }

  taken
}

// Adds these rungs to the demands, unless no combination would fit then.
fn Search.admit(edit self, rungs: [Size]) -> Bool {
  claim result or @is_taken == old @is_taken
  claim if (old self).is_exact() { @is_exact() }
  claim every other: List<Mode> {
    if (old self).is_exact()
        and is_valid(@region, other)
        and takes_flagged(other, old @is_taken)
        and takes_all(other, rungs) {
      result and takes_flagged(other, @is_taken)
    }
  }

  spec is_exact = @is_exact()
  spec var is_paid = @is_taken
  taken = @take_rungs(rungs)
  var usage = @usage, groups = copy @groups
  for done, rung in taken {
    invariant are_newly_flagged(old @is_taken, is_paid, taken[..done])

    spec (usage_before, groups_before) = (usage, groups)
    cost = @cost(rung)
    usage = usage.plus(cost)
    edit group = groups[@group_of[rung]]
    group.cost = group.cost.minus(cost)
    prove if is_exact {
      is_balanced(
        @region,
        usage,
        groups,
        is_paid.with_item_at(rung, true),
        @needed_by,
        is_paid.size,
      )
    } by {
      taking_one(
        @region,
        usage_before,
        groups_before,
        is_paid,
        @needed_by,
        rung,
        @group_of[rung],
        usage,
        groups[@group_of[rung]],
      )
    }

    spec is_paid = is_paid.with_item_at(rung, true)
  }

  prove is_paid == @is_taken
  prove every other: List<Mode> {
    if is_exact and is_valid(@region, other) and takes_flagged(other, @is_taken) {
      @can_reach(other, 0, 0, usage, groups)
    }
  } by {
    charge_fits(@region, other, usage, groups, @is_taken, @needed_by)
  }

  @found = @completed(0, 0, usage, groups) else {
    for done, rung in taken {
      invariant are_newly_flagged(old @is_taken, @is_taken, taken[done..])

      @is_taken[rung] = false
    }

    return false
  }

  @usage = usage
  @groups = groups
  true
}

// Adds an option to `chosen` for each open service that's needed, so that it all fits. `decided`
// has both options of each service that has been chosen for, and `usage` pays for all but `unpaid`.
fn Search.completed(
  self,
  chosen: Options,
  decided: Options,
  usage: Resources,
  unpaid: [Group],
) -> Options? {
  claim every other: List<Mode> {
    if @can_reach(other, chosen, decided, usage, unpaid) { result is not none }
  }

  if not usage.fits_within(@region.capacity) { return none }

  var next: Int? = none
  for at, service in @open {
    invariant if next is some(found) {
      0 <= found < at and (decided & option(found, :full)) == 0 and every other: List<Mode> {
        if @can_reach(other, chosen, decided, usage, unpaid) { runs(other, @open[found]) }
      }
    }

    prove every other: List<Mode> {
      if @can_reach(other, chosen, decided, usage, unpaid)
          and (chosen & option(at, :reduced)) != 0 {
        other[service] == :reduced
      }
    } by {
      uses_option(@open, other, 0, at, :reduced)
    }

    if (chosen & option(at, :reduced)) != 0 and @is_needed(service, :full, chosen) { return none }
    if (decided & option(at, :full)) == 0 and @is_needed(service, :reduced, chosen) { next = at }
  }

  at = next else return chosen
  now_decided = decided | option(at, :reduced) | option(at, :full)
  for tried, mode in [Mode.reduced, Mode.full] {
    invariant every other: List<Mode> {
      if @can_reach(other, chosen, decided, usage, unpaid) { other[@open[at]].level > tried }
    }

    var total = usage.plus(@region.services[@open[at]].cost(mode)), rest = List<Group>()
    spec base = total
    for done, group in unpaid {
      invariant every other: List<Mode> {
        if @has_all_open() and runs(other, @open[at]) and other[@open[at]] == mode {
          every resource: Resource {
            total.amount(resource) + groups_cost(@open, other, rest, resource)
              <= base.amount(resource) + groups_cost(@open, other, unpaid[..done], resource)
          }
        }
      }

      if (group.options & option(at, mode)) != 0 {
        total = total.plus(group.cost)
      } else if (group.options & ~now_decided) != 0 {
        rest.push(group)
      }
    }

    prove every other: List<Mode> {
      if @can_reach(other, chosen, decided, usage, unpaid) and other[@open[at]] == mode {
        @can_reach(other, chosen | option(at, mode), now_decided, total, rest)
      }
    } by {
      uses_another(@open, other, chosen, at)
      prove every resource: Resource {
        charge(@region, other, total, rest, now_decided, resource)
          <= charge(@region, other, usage, unpaid, decided, resource)
      } by {
        deciding_one(@region, other, decided, at, resource)
      }
    }

    found = @completed(chosen | option(at, mode), now_decided, total, rest)
    if found is not none { return found }
  }

  none
}

fn Search.is_needed(self, service: Size, mode: Mode, chosen: Options) -> Bool {
  claim every other: List<Mode> {
    if result
        and @knows_needs()
        and is_valid(@region, other)
        and takes_flagged(other, @is_taken)
        and uses_all(@open, other, chosen) {
      takes(other, rung_of(service, mode))
    }
  }

  rung = rung_of(service, mode)
  @is_taken[rung] or (@groups[@group_of[rung]].options & chosen) != 0
}

// The mode to start each service in, for the combination that was found.
fn Search.guide(self) -> List<Mode> {
  var modes = copy @starts_in
  for at, service in @open {
    modes[service] = if (@found & option(at, :full)) != 0 { :full } else { :reduced }
  }

  modes
}
