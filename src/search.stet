// Finds the best modes for a few services with trade-offs, by trying every combination.
//
// Once those modes are fixed, no service is ever cheaper in full, so there's one cheapest way to
// run any set of services. The search keeps what its demands need whatever the modes are, and for
// each new demand looks for a combination that fits on top of that. It only proposes modes, and
// choice builds the plan from them.
import ./allocation { Allocation }
import ./outage { Mode }
import ./ranking
import ./region { Region }
import ./resources { Resources }

pub const max_trade_offs = 10

// A service comes up in two steps, to its minimum and then to full. These are their numbers.
fn step_to(service: Int, mode: Mode) -> Size {
  2 * service + if mode == :full { 1 } else { 0 }
}

// An option is one mode of one open service, and has a bit in this set.
type Options = u32

fn option(at: Int, mode: Mode) -> Options { u32(1) << step_to(at, mode) }

// The steps that exactly these options need are paid for together, so that trying a combination
// doesn't follow any dependencies. `cost` leaves out the steps that have been taken.
type Group { options: Options, cost: Resources }

type Search {
  region: read Region,
  open: [Size],           // The services whose modes are searched for.
  starts_in: List<Mode>,  // An open service has `stopped`, since its options pay for it.
  is_taken: List<Bool>,   // For each step, whether the demands need it in every combination.
  usage: Resources,       // What those steps cost.
  groups: List<Group>,
  group_of: List<Size>,  // For each step.
  found: Options,        // A combination that fits all the demands so far.
}

// A guide to the plan that runs the most important services.
pub fn best_minimums(region: Region) -> List<Mode> {
  var search = Search.new(region, region.trade_offs, [])
  for service in ranking.by_priority(region) { _ = search.admit([step_to(service, :reduced)]) }
  search.guide()
}

// A guide to the plan that runs all that `secured` does, and the most important of those in full.
pub fn best_upgrades(region: Region, secured: Allocation) -> List<Mode> {
  var search = Search.new(region, region.trade_offs, [])
  _ = search.admit(secured.running().map(service => step_to(service, :reduced)))
  ranking.pass_down(region, (service, _) => {
    if secured.modes[service] == :stopped { return Mode.stopped }
    if search.admit([step_to(service, :full)]) { Mode.full } else { Mode.reduced }
  })

  search.guide()
}

// A guide under which these services fit, if there is one. Only the modes of `open` are searched
// for. Any other service with a trade-off runs as `guide` has it, so nothing may need it higher.
pub fn modes_for(region: Region, services: [Size], open: [Size], guide: [Mode]) -> List<Mode>? {
  var search = Search.new(region, open, guide)
  if search.admit(services.map(service => step_to(service, :reduced))) {
    search.guide()
  } else {
    none
  }
}

fn Search.new(region: Region, open: [Size], guide: [Mode]) -> Search {
  require open.size <= max_trade_offs

  var search = Search {
    region,
    open,
    starts_in: List.filled_by(region.services.size, number => region.starting_mode(number, guide)),
    is_taken: List.filled(2 * region.services.size, false),
    usage: Resources {},
    groups: [],
    group_of: [],
    found: 0,
  }

  for service in open { search.starts_in[service] = :stopped }
  search.group_steps()
  search
}

fn Search.group_steps(edit self) {
  var needed_by = List.filled(@is_taken.size, Options(0))
  for at, service in @open {
    for mode in [Mode.reduced, Mode.full] {
      needs = @region.services[service].needs(mode)
      for step in @take_steps(needs.map(need => step_to(need.service, need.mode))) {
        needed_by[step] |= option(at, mode)
        @is_taken[step] = false
      }
    }
  }

  var numbers = Map<Options, Size>()
  for step, options in needed_by {
    number = numbers.get_or_insert(options, @groups.size)
    if number == @groups.size { @groups.push(Group { options, cost: Resources {} }) }
    @groups[number].cost = @groups[number].cost.plus(@cost(step))
    @group_of.push(number)
  }
}

fn Search.cost(self, step: Size) -> Resources {
  (service, least) = (@region.services[step / 2], @starts_in[step / 2])
  if step % 2 == 0 { return service.cost(least) }
  if service.has_trade_off { Resources {} } else { service.cost(:full).minus(service.cost(least)) }
}

// Takes these steps and all that they need, stopping at open services. Returns the new ones.
fn Search.take_steps(edit self, steps: [Size]) -> List<Size> {
  var wanted = copy steps, taken = List<Size>()
  while wanted.pop() is some(step) {
    if replace(edit @is_taken[step], true) { continue }
    taken.push(step)

    service = step / 2
    var mode = @starts_in[service]
    if step % 2 == 1 {
      wanted.push(step_to(service, :reduced))
      if mode != :stopped { mode = :full }
    }

    for need in @region.services[service].needs(mode) {
      wanted.push(step_to(need.service, need.mode))
    }
  }

  taken
}

// Adds these steps to the demands, unless no combination would fit then.
fn Search.admit(edit self, steps: [Size]) -> Bool {
  taken = @take_steps(steps)
  var usage = @usage, groups = copy @groups
  for step in taken {
    cost = @cost(step)
    usage = usage.plus(cost)
    edit group = groups[@group_of[step]]
    group.cost = group.cost.minus(cost)
  }

  @found = @completed(0, 0, usage, groups) else {
    for step in taken { @is_taken[step] = false }
    return false
  }

  @usage = usage
  @groups = groups
  true
}

// Adds an option to `chosen` for each open service that's needed, so that it all fits. `decided`
// has both options of each service that has been chosen for, and `usage` pays for all but `unpaid`.
fn Search.completed(
  self,
  chosen: Options,
  decided: Options,
  usage: Resources,
  unpaid: [Group],
) -> Options? {
  if not usage.fits_within(@region.capacity) { return none }

  var next: Int? = none
  for at, service in @open {
    if (chosen & option(at, :reduced)) != 0 and @is_needed(service, :full, chosen) { return none }
    if (decided & option(at, :full)) == 0 and @is_needed(service, :reduced, chosen) { next = at }
  }

  at = next else return chosen
  now_decided = decided | option(at, :reduced) | option(at, :full)
  for mode in [Mode.reduced, Mode.full] {
    var total = usage.plus(@region.services[@open[at]].cost(mode)), rest = List<Group>()
    for group in unpaid {
      if (group.options & option(at, mode)) != 0 {
        total = total.plus(group.cost)
      } else if (group.options & ~now_decided) != 0 {
        rest.push(group)
      }
    }

    found = @completed(chosen | option(at, mode), now_decided, total, rest)
    if found is not none { return found }
  }

  none
}

fn Search.is_needed(self, service: Size, mode: Mode, chosen: Options) -> Bool {
  step = step_to(service, mode)
  @is_taken[step] or (@groups[@group_of[step]].options & chosen) != 0
}

// The mode to start each service in, for the combination that was found.
fn Search.guide(self) -> List<Mode> {
  var modes = copy @starts_in
  for at, service in @open {
    modes[service] = if (@found & option(at, :full)) != 0 { :full } else { :reduced }
  }

  modes
}
