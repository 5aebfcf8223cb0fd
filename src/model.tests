// The spec's rules, written slowly and plainly on the outage as it was given, and small random
// outages to try them on. Nothing here calls the planner's code.
import random
import ./outage { Capacity, Dependency, Mode, Outage, Profile, Service }
import ./resources { Resources }

fn profile_of(service: Service, mode: Mode) -> Profile {
  match mode {
    :stopped => Profile {}
    :reduced => service.reduced else panic("{service.name} has no reduced mode")
    :full => service.full
  }
}

fn position(given: Outage, name: Str) -> Int {
  given.services.find_where(service => service.name == name) else panic("no such service")
}

pub fn amounts(resources: Resources) -> List<Int> {
  [resources.cpu, resources.memory, resources.storage]
}

pub fn limits(given: Outage) -> List<Int> {
  [given.capacity.cpu, given.capacity.memory, given.capacity.storage]
}

// What one service uses of each resource: its base cost, and the load from every caller.
pub fn usage_of(given: Outage, modes: [Mode], number: Int) -> List<Int> {
  var used = amounts(profile_of(given.services[number], modes[number]).uses)
  for caller, service in given.services {
    for need in profile_of(service, modes[caller]).needs {
      if need.service != given.services[number].name { continue }
      for at, load in amounts(need.load) { used[at] += load }
    }
  }

  used
}

pub fn usage(given: Outage, modes: [Mode]) -> List<Int> {
  var total: List<Int> = [0, 0, 0]
  for number in 0..modes.size {
    for at, used in usage_of(given, modes, number) { total[at] += used }
  }

  total
}

pub fn fits(given: Outage, modes: [Mode]) -> Bool {
  used = usage(given, modes)
  [0, 1, 2].all(at => used[at] <= limits(given)[at])
}

// Each service that runs without a dependency, with its mode and the position of that need.
pub fn unmet_needs(given: Outage, modes: [Mode]) -> List<(Int, Mode, Int)> {
  var unmet = List<(Int, Mode, Int)>()
  for number, service in given.services {
    for at, need in profile_of(service, modes[number]).needs {
      offered = modes[position(given, need.service)]
      if offered != :full and offered != need.mode { unmet.push((number, modes[number], at)) }
    }
  }

  unmet
}

fn modes_of(service: Service) -> List<Mode> {
  if service.reduced is none { [:stopped, :full] } else { [:stopped, :reduced, :full] }
}

// Every choice of modes that fits and honors the dependencies.
pub fn valid_plans(given: Outage) -> List<List<Mode>> {
  var plans: List<List<Mode>> = [[]]
  for service in given.services {
    plans = plans.flat_map(plan => modes_of(service).map(mode => plan + [mode]))
  }

  plans.filter(plan => unmet_needs(given, plan).is_empty() and fits(given, plan))
}

pub fn is_at_least(modes: [Mode], others: [Mode]) -> Bool {
  every number in 0..modes.size { Int(modes[number]) >= Int(others[number]) }
}

// Which services run, from the most important down. Of two such lists, the greater is the better.
pub fn running_by_importance(given: Outage, modes: [Mode]) -> List<Bool> {
  var rows = List<(Int, Int, Int, Bool)>()
  for number, service in given.services {
    rows.push((service.priority, -Int(service.current), number, modes[number] != :stopped))
  }

  rows.sorted().map(row => row.3)
}

// In a nested outage, a full mode takes all that the reduced one does, and more. In a free one the
// two are unrelated, so a reduced mode may cost more, or need a fallback that the full one doesn't.
pub type Shape = nested | free

// Up to five services, with ties, cycles, and any modes at present.
pub fn random_outage(seed: Int, shape: Shape) -> Outage {
  var rng = random.new(seed), services = List<Service>()
  count = 1 + rng.below(5)
  for number in 0..count {
    reduced = random_profile(edit rng, count)
    var full = random_profile(edit rng, count)
    if shape == :nested {
      full.needs += reduced.needs
      full.uses.cpu += reduced.uses.cpu
      full.uses.memory += reduced.uses.memory
      full.uses.storage += reduced.uses.storage
    }

    var service = Service { name: "s{number}", priority: rng.below(4), full }
    if rng.below(4) > 0 { service.reduced = reduced }
    service.current = rng.choice(modes_of(service)) else panic("a service has modes")
    services.push(service)
  }

  most = 6 * count
  capacity = Capacity {
    cpu: rng.below(most),
    memory: rng.below(most),
    storage: count + rng.below(most),
  }

  Outage { capacity, services }
}

fn random_profile(edit rng: random.Rng, count: Int) -> Profile {
  var needs = List<Dependency>()
  for _ in 0..max(rng.below(4) - 1, 0) {
    mode = if rng.below(3) == 0 { Mode.full } else { Mode.reduced }
    needs.push(Dependency { service: "s{rng.below(count)}", mode, load: random_cost(edit rng, 2) })
  }

  Profile { uses: random_cost(edit rng, 4), needs }
}

fn random_cost(edit rng: random.Rng, bound: Int) -> Resources {
  Resources { cpu: rng.below(bound), memory: rng.below(bound), storage: rng.below(bound) }
}
