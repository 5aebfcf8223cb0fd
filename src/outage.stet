// What the incident commander supplies, as she writes it. `Region.of` checks it.
import json { Json }
import ./resources { Resource, Resources, Units }

pub table Mode | level: Int {
  stopped      | 0
  reduced      | 1
  full         | 2
}

pub Mode is Json

pub fn Mode.at_most(self, other: Mode) -> Mode {
  if @level <= other.level { self } else { other }
}

pub type Mark =
  | lost       // It's gone with its machines, so it's stopped now and can't be started.
  | keep       // It has to run, in either mode.
  | keep_full  // It has to run in full.

pub Mark is Json

pub data Outage is Json {
  capacity: Capacity,
  services: List<Service>,
  first: List<Text> = [],  // The services whose changes can't wait for their turn, in order.
}

// Unlike a cost, this has no defaults, since a forgotten resource would stop everything.
pub data Capacity is Json { cpu: Units, memory: Units, storage: Units }

pub type Name = Text where not it.is_blank(), "can't be blank"

pub data Service is Json {
  name: Name,
  priority: Int,          // A lower number is more important.
  current: Mode = :full,  // How it's running now.
  full: Profile,
  reduced: Profile? = none,
  mark: Mark? = none,
}

// A lost service is stopped, whatever `current` says.
pub fn Service.mode_now(self) -> Mode {
  if @mark == :lost { :stopped } else { @current }
}

// What it takes to run a service in one mode. `uses` is its base cost, whoever calls it.
pub data Profile is Json { uses: Resources = Resources {}, needs: List<Dependency> = [] }

// `service` has to run in `mode` or better, and uses `load` more on this caller's account.
pub data Dependency is Json { service: Name, mode: Mode = :reduced, load: Resources = Resources {} }

pub spec fn Outage.has_distinct_names(self) -> Bool {
  every number, service in @services {
    every earlier in 0..number { @services[earlier].name != service.name }
  }
}

// An outage that gets a plan. Any other is refused.
pub spec fn Outage.is_sensible(self) -> Bool { @has_sensible_services() and @lists_its_first() }

pub spec fn Outage.lists_its_first(self) -> Bool {
  every name in @first {
    any listed in @services { listed.name == name }
  }
}

pub spec fn Outage.has_sensible_services(self) -> Bool {
  @has_distinct_names()
    and (every service in @services { service.is_sensible(self) })
    and every resource: Resource {
      @services.sum(service => service.most(resource)) <= Int.max_value()
    }
}

pub spec fn Service.is_sensible(self, given: Outage) -> Bool {
  @full.is_sensible(given) and match @reduced {
    some(reduced) => reduced.is_sensible(given)
    none => @current != :reduced or @mark == :lost
  }
}

pub spec fn Profile.is_sensible(self, given: Outage) -> Bool {
  (every need in @needs { need.is_sensible(given) })
    and every resource: Resource { @price(resource) <= Int.max_value() }
}

pub spec fn Dependency.is_sensible(self, given: Outage) -> Bool {
  @mode != :stopped and any listed in given.services { listed.name == @service }
}

// What the service's dearer mode takes.
pub spec fn Service.most(self, resource: Resource) -> Int {
  claim result >= 0

  max(@full.price(resource), if @reduced is some(reduced) { reduced.price(resource) } else { 0 })
}

pub spec fn Profile.price(self, resource: Resource) -> Int {
  claim result >= 0

  @uses.amount(resource) + @needs.sum(need => need.load.amount(resource))
}
