// Random outages of several shapes for the tests. A seed always draws the same one.
import random
import ./model
import ./outage { Capacity, Dependency, Mark, Mode, Outage, Profile, Service }
import ./resources { Resources }

// In a nested outage, a full mode takes all that the reduced one does, and more. In a free one the
// two are unrelated, so a reduced mode may cost more, or need a fallback that the full one doesn't.
pub type Shape = nested | free

// Up to `most_services`, with ties, cycles, and any modes at present.
pub fn random_outage(seed: Int, shape: Shape, most_services: Int = 5) -> Outage {
  var rng = random.new(seed), services = List<Service>()
  count = 1 + rng.below(most_services)
  for number in 0..count {
    reduced = random_profile(edit rng, count)
    var full = random_profile(edit rng, count)
    if shape == :nested { full = combined(full, reduced) }

    var service = Service { name: "s{number}", priority: rng.below(4), full }
    if rng.below(4) > 0 { service.reduced = reduced }
    service.current = rng.choice(model.modes_of(service)) else panic("a service has modes")
    services.push(service)
  }

  most = 6 * count
  capacity = Capacity {
    cpu: rng.below(most),
    memory: rng.below(most),
    storage: count + rng.below(most),
  }

  Outage { capacity, services }
}

// `count` services, with about half the capacity that they take in full. Only the first `standbys`
// have a trade-off: reduced, each needs one of the last few services, which are stopped.
pub fn random_standbys(seed: Int, count: Int, standbys: Int) -> Outage {
  var rng = random.new(seed), services = List<Service>(), total = Resources {}
  for number in 0..count {
    var reduced = random_profile(edit rng, count)
    full = combined(random_profile(edit rng, count), reduced)
    if number < standbys {
      reduced.needs.push(Dependency { service: "s{count - 1 - rng.below(standbys)}" })
    }

    current = if number < count - standbys { Mode.full } else { Mode.stopped }
    services.push(Service { name: "s{number}", priority: rng.below(9), current, full, reduced })
    total = total.plus(full.uses)
  }

  capacity = Capacity { cpu: total.cpu / 2, memory: total.memory / 2, storage: total.storage / 2 }
  Outage { capacity, services }
}

// Apps over five shared back ends, with half the capacity that they take now. Reduced, each of the
// first `standbys` apps needs a standby, which is stopped and may be another app's too.
pub fn random_apps(seed: Int, apps: Int, standbys: Int) -> Outage {
  var rng = random.new(seed), services = List<Service>(), total = Resources {}
  for number in 0..apps + 5 {
    var reduced = Profile { uses: random_cost(edit rng, 15) }
    if number < apps {
      back_end = "s{apps + rng.below(5)}"
      reduced.needs.push(Dependency { service: back_end, load: random_cost(edit rng, 3) })
    }

    full = combined(Profile { uses: random_cost(edit rng, 25) }, reduced)
    if number < standbys {
      reduced.needs.push(Dependency { service: "standby{rng.below(standbys)}" })
    }

    var service = Service { name: "s{number}", priority: rng.below(8), full }
    if number < standbys or rng.below(2) == 0 { service.reduced = reduced }
    services.push(service)
    total = total.plus(full.uses)
  }

  for number in 0..standbys {
    full = Profile { uses: random_cost(edit rng, 25) }
    services.push(Service { name: "standby{number}", priority: 9, current: :stopped, full })
  }

  capacity = Capacity { cpu: total.cpu / 2, memory: total.memory / 2, storage: total.storage / 2 }
  Outage { capacity, services }
}

// 11 to 14 services that share the same few resources and depend on each other, with any modes at
// present. The first 11 have a trade-off, so no plan comes from trying every combination.
pub fn random_tangle(seed: Int) -> Outage {
  var rng = random.new(seed), services = List<Service>()
  count = 11 + rng.below(4)
  for number in 0..count {
    var service = Service { name: "s{number}", priority: rng.below(6), full: Profile {} }
    if number < 11 or rng.below(2) == 0 { service.reduced = Profile {} }
    service.current = rng.choice(model.modes_of(service)) else panic("a service has modes")
    services.push(service)
  }

  draw = 2 * count
  capacity = Capacity {
    cpu: 4 + rng.below(draw),
    memory: 4 + rng.below(draw),
    storage: count + rng.below(draw),
  }

  var given = Outage { capacity, services }
  for number in 0..count {
    loop {
      edit service = given.services[number]
      service.full = random_profile(edit rng, count)
      if service.reduced is not none { service.reduced = random_profile(edit rng, count) }
      if number >= 11 or model.has_trade_off(given, given.services[number]) { break }
    }
  }

  given
}

// A tangle whose current modes honor the dependencies, obey its few marks, and leave little or
// nothing to spare. Its priorities often tie.
pub fn random_snug(seed: Int) -> Outage {
  var rng = random.new(seed + 2_000_000), given = random_tangle(seed)
  var modes = List.filled(given.services.size, Mode.stopped)
  (priorities, least) = (1 + rng.below(6), model.minimums(given))
  for number, listed in given.services {
    if rng.below(12) == 0 { continue }
    own = model.modes_of(listed)
    model.bring_in(given, least, edit modes, number, own[1 + rng.below(own.size - 1)])
  }

  for number, edit listed in given.services {
    listed.priority = rng.below(priorities)
    listed.current = modes[number]
    if rng.below(if modes[number] == :stopped { 2 } else { 20 }) == 0 {
      listed.mark = [Mark.lost, :keep, :keep_full][modes[number].level]
    }
  }

  spare = model.usage(given, modes).map(used => used + rng.below(3))
  given.capacity = Capacity { cpu: spare[0], memory: spare[1], storage: spare[2] }
  given
}

// A portal that needs 11 to 18 parts, followed by those and some less important services. The
// capacity is exactly what one mix of the parts' modes takes.
pub fn random_portal(seed: Int, others: Int) -> Outage {
  var rng = random.new(seed), parts = List<Service>(), total = Resources {}
  for number in 0..11 + rng.below(8) {
    full = Profile { uses: random_cost(edit rng, 30) }
    reduced = Profile { uses: random_cost(edit rng, 30) }
    parts.push(Service { name: "part{number}", priority: 3, full, reduced })
    total = total.plus(if rng.below(2) == 0 { full.uses } else { reduced.uses })
  }

  needs = parts.map(part => Dependency { service: part.name })
  portal = Service { name: "portal", priority: 1, full: Profile { needs } }
  rest = List.filled_by(others, number => {
    Service { name: "s{number}", priority: 2, full: Profile { uses: random_cost(edit rng, 30) } }
  })

  capacity = Capacity { cpu: total.cpu, memory: total.memory, storage: total.storage }
  Outage { capacity, services: [portal] + parts + rest }
}

// 8 to 16 parts that take processors in full or as much memory reduced, with little to spare, and
// some small services. Few mixes fit, and prices are of little help in finding them.
pub fn random_squeeze(seed: Int) -> Outage {
  var rng = random.new(seed), services = List<Service>(), total = Resources {}
  for number in 0..8 + rng.below(9) {
    size = 10_000_000 + rng.below(5_000_000)
    full = Profile { uses: Resources { cpu: size } }
    reduced = Profile { uses: Resources { memory: size } }
    services.push(Service { name: "part{number}", priority: 1, full, reduced })
    total = total.plus(if number % 2 == 0 { full.uses } else { reduced.uses })
  }

  for number in 0..8 {
    full = Profile { uses: Resources { cpu: rng.below(900), memory: rng.below(900) } }
    services.push(Service { name: "s{number}", priority: rng.below(4), full })
  }

  (cpu, memory) = (total.cpu + rng.below(2500), total.memory + rng.below(2500))
  Outage { capacity: Capacity { cpu, memory, storage: 0 }, services }
}

// Up to 12 services, whose reduced modes have twice as many needs as usual.
pub fn random_needy(seed: Int) -> Outage {
  var rng = random.new(-seed), given = random_outage(seed, :free, 12)
  count = given.services.size
  for edit service in given.services {
    if edit service.reduced is some(reduced) {
      reduced.needs.extend(random_profile(edit rng, count).needs)
    }
  }

  given
}

// Up to 12 services with no cycle. Each mode needs up to three of those that are listed after it.
pub fn random_layers(seed: Int) -> Outage {
  var rng = random.new(-seed), given = random_outage(seed, :free, 12)
  count = given.services.size
  for number, edit service in given.services {
    service.full.needs = random_needs(edit rng, number + 1, count)
    if edit service.reduced is some(reduced) {
      reduced.needs = random_needs(edit rng, number + 1, count)
    }
  }

  given
}

fn random_needs(edit rng: random.Rng, from: Int, to: Int) -> List<Dependency> {
  List.filled_by(rng.below(min(to - from, 3) + 1), _ => {
    mode = if rng.below(3) == 0 { Mode.full } else { Mode.reduced }
    Dependency { service: "s{from + rng.below(min(to - from, 4))}", mode }
  })
}

// Marks about one service in `one_in`.
pub fn with_marks(given: Outage, seed: Int, one_in: Int = 3) -> Outage {
  var rng = random.new(~seed), marked = copy given
  for edit service in marked.services {
    if rng.below(one_in) == 0 { service.mark = rng.choice(Mark.all) }
  }

  marked
}

// The same, with the marks of kept services taken off until the rest can be obeyed.
pub fn with_fair_marks(given: Outage, seed: Int, one_in: Int = 3) -> Outage {
  var marked = with_marks(given, seed, one_in)
  for number in 0..marked.services.size {
    if not model.plans_running(marked, []).is_empty() { break }
    if marked.services[number].mark != :lost { marked.services[number].mark = none }
  }

  marked
}

// Names one to four services to go first, perhaps more than once.
pub fn with_first(given: Outage, seed: Int) -> Outage {
  var rng = random.new(seed + 1_000_000), named = copy given
  for _ in 0..=rng.below(4) {
    named.first.push(given.services[rng.below(given.services.size)].name)
  }

  named
}

fn combined(first: Profile, second: Profile) -> Profile {
  Profile { uses: first.uses.plus(second.uses), needs: first.needs + second.needs }
}

fn random_profile(edit rng: random.Rng, count: Int) -> Profile {
  var needs = List<Dependency>()
  for _ in 0..max(rng.below(4) - 1, 0) {
    mode = if rng.below(3) == 0 { Mode.full } else { Mode.reduced }
    needs.push(Dependency { service: "s{rng.below(count)}", mode, load: random_cost(edit rng, 2) })
  }

  Profile { uses: random_cost(edit rng, 4), needs }
}

fn random_cost(edit rng: random.Rng, bound: Int) -> Resources {
  Resources { cpu: rng.below(bound), memory: rng.below(bound), storage: rng.below(bound) }
}
