// Short ways to write an outage in a test.
import ./outage { Capacity, Dependency, Mode, Outage, Profile, Service }
import ./resources { Resources, Units }

// Only the processor is short.
pub fn with_cpu(cpu: Units, services: List<Service>) -> Outage {
  Outage { capacity: Capacity { cpu, memory: 100, storage: 100 }, services }
}

// Adds services that take nothing, and have too many trade-offs for every combination to be tried.
pub fn crowded(given: Outage, count: Size = 11, priority: Int = 3) -> Outage {
  jobs =
    List.filled_by(count, at => service("job{at}", priority, cpu(0), reduced: cpu(0, [on("job0")])))
  Outage { ..given, services: given.services + jobs }
}

// Adds small sites, which each have a trade-off and take no processors.
pub fn with_sites(given: Outage, count: Size) -> Outage {
  reduced = Profile { uses: Resources { storage: 1 } }
  sites = List.filled_by(count, at => service("site{at + 1}", 1, memory(1), reduced))
  Outage { ..given, services: given.services + sites }
}

// Too hard to search: `name` fits if the parts leave one processor and one unit of memory, but they
// only leave even amounts. Nothing else is stopped, except for a more important one that's too big.
pub fn with_parts(count: Size, name: Str) -> Outage {
  parts = List.filled_by(count, at => service("part{at}", 1, cpu(2), reduced: memory(2)))
  others = [service("huge", 2, cpu(999)), service(name, 3, cpu_and_memory(1, 1))]
  half = count / 2
  capacity = Capacity { cpu: 2 * half + 2, memory: 2 * (count - half), storage: 0 }
  Outage { capacity, services: parts + others }
}

pub fn service(
  name: Str,
  priority: Int,
  full: Profile,
  reduced: Profile? = none,
  current: Mode = :full,
) -> Service {
  Service { name, priority, current, full, reduced }
}

pub fn lost(listed: Service) -> Service { Service { ..listed, mark: :lost } }

pub fn kept(listed: Service) -> Service { Service { ..listed, mark: :keep } }

pub fn kept_full(listed: Service) -> Service { Service { ..listed, mark: :keep_full } }

pub fn cpu(units: Units, needs: List<Dependency> = []) -> Profile {
  Profile { uses: Resources { cpu: units }, needs }
}

pub fn memory(units: Units) -> Profile { Profile { uses: Resources { memory: units } } }

pub fn storage(units: Units) -> Profile { Profile { uses: Resources { storage: units } } }

pub fn cpu_and_memory(cpu: Units, memory: Units, needs: List<Dependency> = []) -> Profile {
  Profile { uses: Resources { cpu, memory }, needs }
}

pub fn on(name: Str, mode: Mode = :reduced, load: Units = 0) -> Dependency {
  Dependency { service: name, mode, load: Resources { cpu: load } }
}

// Web and api only fit in full together, and each log adds a trade-off that takes only storage.
pub fn with_logs(count: Size, batch_now: Mode = :reduced) -> Outage {
  services: List<Service> = [
    service("web", 1, cpu(2), reduced: memory(2)),
    service("auth", 3, cpu(2), reduced: cpu_and_memory(2, 2)),
    service("batch", 4, cpu(3), reduced: cpu(1), current: batch_now),
    service("api", 2, memory(2), reduced: cpu(2)),
  ]
  logs = List.filled_by(count, at => service("log{at}", 9, storage(1), reduced: storage(2)))
  Outage { capacity: Capacity { cpu: 6, memory: 3, storage: 100 }, services: services + logs }
}
