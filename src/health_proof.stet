// Why the flags are just the services that don't work, and why a step that survives leaves all
// working that has to.
part of health

// The services that run and aren't flagged as broken are just those that work.
pub spec fn Health.describes(self, region: Region, modes: [Mode]) -> Bool {
  @is_checked_but_for(region, modes, [])
}

// No flagged service works, and each of the others has its needs met by unflagged ones, unless it's
// `unchecked`.
spec fn Health.is_checked_but_for(self, region: Region, modes: [Mode], unchecked: [Size]) -> Bool {
  modes.size == region.services.size
    and @is_broken.size == modes.size
    and (every group: List<Bool> {
      if is_self_sufficient(region, modes, group) { @flags_none_of(group) }
    })
    and every number, mode in modes {
      @is_broken[number]
        or unchecked.has(number)
        or every need in region.services[number].needs(mode) {
          is_met(need, modes) and not @is_broken[need.service]
        }
    }
}

spec fn Health.flags_none_of(self, group: [Bool]) -> Bool {
  group.size == @is_broken.size
    and every number in 0..group.size { not (@is_broken[number] and group[number]) }
}

// It has the flags of `earlier`, except for those in `cleared`.
spec fn Health.has_cleared(self, earlier: Health, cleared: [Size]) -> Bool {
  @is_broken.size == earlier.is_broken.size
    and (every number in cleared { number < @is_broken.size })
    and every number, is_broken in @is_broken {
      is_broken == (earlier.is_broken[number] and not cleared.has(number))
    }
}

// A service that's still flagged relies on none that changed. So if it were in a group that works
// now, it would have worked before.
proof fn others_stay_broken(
  earlier: Health,
  later: Health,
  region: Region,
  before: [Mode],
  after: [Mode],
  cleared: [Size],
  group: [Bool],
) {
  require earlier.describes(region, before) and later.has_cleared(earlier, cleared)
  require is_self_sufficient(region, after, group)
  require every number, mode in after { mode == before[number] or cleared.has(number) }
  require every number in cleared {
    every caller in region.callers[number] { not later.is_broken[caller] }
  }

  claim later.flags_none_of(group)

  worked = List.filled_by(before.size, number => {
    (before[number] != :stopped and not earlier.is_broken[number])
      or (later.is_broken[number] and group[number])
  })

  prove every number in 0..before.size {
    if later.is_broken[number] {
      every need in region.services[number].needs(after[number]) { not cleared.has(need.service) }
    }
  }

  prove is_self_sufficient(region, before, worked)
}

spec fn Health.is_supplied(
  self,
  region: Region,
  modes: [Mode],
  after: [Mode],
  relied_on: [Size],
  number: Size,
) -> Bool {
  number < after.size
    and number < region.services.size
    and every need in region.services[number].needs(after[number]) {
      @supplies(modes, after, relied_on, need)
    }
}

// The need is met `after` the step, by a service that works now or is relied on to.
spec fn Health.supplies(self, modes: [Mode], after: [Mode], relied_on: [Size], need: Need) -> Bool {
  is_met(need, after)
    and (relied_on.has(need.service)
      or (runs(modes, need.service) and @is_broken.get(need.service) == false))
}

// Those that worked and still run, and those that are relied on, need only each other.
proof fn all_supplied_work(
  health: Health,
  region: Region,
  modes: [Mode],
  after: [Mode],
  relied_on: [Size],
) {
  require health.describes(region, modes) and rules.breaks_no_dependency(region, modes, after)
  require every number in relied_on { health.is_supplied(region, modes, after, relied_on, number) }
  require every number in 0..modes.size {
    if after[number] != modes[number] and health.has_to_work(modes, number, after[number]) {
      relied_on.has(number)
    }
  }

  claim rules.leaves_working(region, modes, after)

  group = List.filled_by(modes.size, number => {
    after[number] != :stopped and (health.works(modes, number) or relied_on.has(number))
  })

  prove every number in 0..modes.size {
    if group[number] { health.is_supplied(region, modes, after, relied_on, number) }
  }

  prove is_self_sufficient(region, after, group)
}
