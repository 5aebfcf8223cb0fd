// An outage that has been checked, with its services numbered in the order that they were listed.
import ./outage { Mark, Mode, Outage }
import ./resources { Resource, Resources }
import ./rules

pub data Need { service: Size, mode: Mode, load: Resources }

// The planner's own demand for a service, which puts no load on it.
pub fn Need.of(service: Size, mode: Mode) -> Need { Need { service, mode, load: Resources {} } }

pub type Profile {
  pub readonly base: Resources,
  pub readonly needs: List<Need>,
  pub readonly cost: Resources,  // All that the region pays for this mode, wherever it lands.
}
  claim every need in @needs { need.mode != :stopped }

  // A mode pays for its own base cost and the load that it causes, and not for the base cost of
  // anything that it depends on.
  claim @cost.cpu == @base.cpu + @needs.sum(need => need.load.cpu)
  claim @cost.memory == @base.memory + @needs.sum(need => need.load.memory)
  claim @cost.storage == @base.storage + @needs.sum(need => need.load.storage)

pub data Service {
  name: Text,
  priority: Int,
  current: Mode,
  full: Profile,
  reduced: Profile?,
  mark: Mark?,
  has_trade_off: Bool,  // Its reduced mode takes something that its full mode doesn't.
}

pub type Region {
  pub readonly capacity: Resources,
  pub readonly services: List<Service>,
  pub readonly callers: List<List<Size>>,  // For each service, those that need it in some mode.
  pub readonly trade_offs: List<Size>,     // The services that have one.
}
  claim lists_callers(@services, @callers, @services.size)
  claim every service in @services {
    service.has_trade_off == service.takes_more_reduced(@services)
  }
  claim every listed in @callers {
    every caller in listed { caller < @services.size }
  }
  claim lists_trade_offs(@services, @trade_offs, @services.size)

// What it means to have a trade-off.
spec fn Service.takes_more_reduced(self, services: [Service]) -> Bool {
  @reduced is some(reduced)
    and not (reduced.cost.fits_within(@full.cost) and every need in reduced.needs {
      any other in @full.needs { other.covers(need, services) }
    })
}

// Whatever meets this need meets `other` too.
spec fn Need.covers(self, other: Need, services: [Service]) -> Bool {
  @service == other.service
    and (@mode == :full
      or other.mode == :reduced
      or (@service < services.size and services[@service].reduced is none))
}

// `found` has those of the first `count` services that have a trade-off, in order.
spec fn lists_trade_offs(services: [Service], found: [Size], count: Int) -> Bool {
  count <= services.size
    and (every number in found { number < count and services[number].has_trade_off })
    and (every number in 0..count {
      if services[number].has_trade_off { found.has(number) }
    })
    and every at in 0..found.size {
      every earlier in 0..at { found[earlier] < found[at] }
    }
}

// The first `count` services are each listed under all that they need.
spec fn lists_callers(services: [Service], callers: [List<Size>], count: Int) -> Bool {
  callers.size == services.size and every number, service in services {
    if number < count {
      every mode: Mode {
        every need in service.needs(mode) {
          need.service < callers.size and callers[need.service].has(number)
        }
      }
    }
  }
}

pub type Problem =
  | duplicate_name(service: Text)
  | unknown_dependency(service: Text, dependency: Text)
  | needs_stopped(service: Text, dependency: Text)
  | no_reduced_mode(service: Text)
  | too_large
  | unknown_first(service: Text)
  | cant_keep(service: Text, reason: Reason)  // This one is no mistake in the outage.

// Why a kept service can't run as it's marked, beside the more important ones that are kept.
pub table Reason | message: Str {
  needs_lost     | "it needs what's lost"
  no_room        | "there's no room"
  cut_short      | "the search was cut short"
}

pub fn Problem.message(self) -> Text {
  match self {
    :duplicate_name(service) => "two services are named {service}"
    :unknown_dependency(service, dependency) => "{service} needs {dependency}, which isn't listed"
    :needs_stopped(service, dependency) => "{service} can't need {dependency} to be stopped"
    :no_reduced_mode(service) => "{service} is said to be reduced now, but has no reduced mode"
    :too_large => "the costs add up to more than {Int.max_value()} units, so use larger units"
    :unknown_first(service) => "can't put {service} first, since it isn't listed"
    :cant_keep(service, reason) => "can't keep {service}: {reason.message}"
  }
}

spec fn is_full_index_of(numbers: Map<Text, Size>, given: Outage) -> Bool {
  is_index_of(numbers, given) and every service in given.services { numbers.has(service.name) }
}

spec fn Service.most(self, resource: Resource) -> Int {
  claim result >= 0

  max(@cost(:full).amount(resource), @cost(:reduced).amount(resource))
}

spec fn Service.costs_as(self, written: outage.Service) -> Bool {
  every resource: Resource { @most(resource) == written.most(resource) }
}

// `numbers` takes each name to the service that has it.
spec fn is_index_of(numbers: Map<Text, Size>, given: Outage) -> Bool {
  every name, number in numbers {
    number < given.services.size and given.services[number].name == name
  }
}

spec fn Profile.matches(self, written: outage.Profile, given: Outage) -> Bool {
  @base == written.uses
    and @needs.size == written.needs.size
    and every at, need in @needs { need.matches(written.needs[at], given) }
}

spec fn Need.matches(self, written: outage.Dependency, given: Outage) -> Bool {
  @service < given.services.size
    and given.services[@service].name == written.service
    and @mode == written.mode
    and @load == written.load
}

spec fn Service.matches(self, written: outage.Service, given: Outage) -> Bool {
  @name == written.name
    and @priority == written.priority
    and @current == (if written.mark == :lost { Mode.stopped } else { written.current })
    and @mark == written.mark
    and @full.matches(written.full, given)
    and match written.reduced {
      some(reduced) => @reduced is some(profile) and profile.matches(reduced, given)
      none => @reduced is none
    }
}

// The region has the capacity, costs and dependencies that were written, and each name is just one
// service's.
pub spec fn Region.matches(self, given: Outage) -> Bool {
  @capacity.cpu == given.capacity.cpu
    and @capacity.memory == given.capacity.memory
    and @capacity.storage == given.capacity.storage
    and @services.size == given.services.size
    and given.has_distinct_names()
    and every number, service in @services { service.matches(given.services[number], given) }
}

pub fn Region.of(given: Outage) -> Region fails Problem {
  claim succeeds == given.has_sensible_services()
  claim if succeeds { result.matches(given) }
  claim never fails :cant_keep(_, _)

  var numbers = Map<Text, Size>()
  for number, service in given.services {
    invariant is_index_of(numbers, given)
    invariant every _, found in numbers { found < number }
    invariant every done in 0..number { numbers.get(given.services[done].name) == done }

    if numbers.put(service.name, number) is not none { fail Problem.duplicate_name(service.name) }
  }

  has_reduced = given.services.map(service => service.reduced is not none)
  var services = List<Service>()
  for number, service in given.services {
    invariant services.size == number
    invariant every at, done in services { done.matches(given.services[at], given) }
    invariant every at, done in services {
      given.services[at].is_sensible(given) and done.costs_as(given.services[at])
    }

    invariant every done in services { done.knows_its_trade_off(has_reduced) }

    services.push(resolve_service(service, numbers, has_reduced))
  }

  prove has_same_modes(services, has_reduced)
  prove every resource: Resource {
    services.sum(service => service.most(resource))
      == given.services.sum(service => service.most(resource))
  }

  check_countable(services)

  limit = given.capacity
  Region.new(Resources { cpu: limit.cpu, memory: limit.memory, storage: limit.storage }, services)
}

// The services that are named to go first, each at its first place. They're no part of the region,
// so nothing that chooses modes can see them.
pub fn named_first(given: Outage) -> List<Size> fails Problem {
  claim succeeds == given.lists_its_first()
  claim never fails :cant_keep(_, _)

  var numbers = List<Size>()
  for name in given.first {
    number = given.services.find_where(service => service.name == name)
      else fail Problem.unknown_first(name)
    numbers.push_unique(number)
  }

  numbers
}

pub proof fn first_is_ignored(given: Outage, named: Outage) {
  require named.capacity == given.capacity and named.services == given.services

  claim if Region.of(given) returns usual and Region.of(named) returns other { other == usual }
}

fn Region.new(capacity: Resources, take services: List<Service>) -> Region {
  proved require every service in services {
    service.has_trade_off == service.takes_more_reduced(services)
  }

  Region {
    capacity,
    callers: find_callers(services),
    trade_offs: find_trade_offs(services),
    services,
  }
}

// The region with just the modes that can run beside `best`, as narrowing.stet describes it. If it
// `holds_full`, a service that's kept in full loses its reduced mode too.
pub fn Region.narrowed(self, best: [Mode], holds_full: Bool) -> Region {
  proved require rules.is_possible(self, best)
  claim result.narrows(self, best, holds_full)

  has_reduced = List.filled_by(@services.size, number => {
    service = @services[number]
    is_held = holds_full and service.mark == :keep_full
    best[number] != :stopped and service.can_run(:reduced, best) and not is_held
  })

  services = List.filled_by(@services.size, number => {
    @services[number].narrowed(number, best[number], has_reduced)
  })

  prove has_same_modes(services, has_reduced)
  narrowed = Region.new(@capacity, services)
  prove every number, service in narrowed.services {
    if service.has_trade_off { @services[number].has_trade_off and best[number] == :full }
  }

  proof pigeonhole(narrowed.trade_offs, number => number, @trade_offs)
  narrowed
}

// Each mode takes and needs what the written one does, or the best one if that's lower. There are
// no new trade-offs.
pub spec fn Region.narrows(self, written: Region, best: [Mode], holds_full: Bool) -> Bool {
  @capacity == written.capacity
    and @services.size == written.services.size
    and best.size == @services.size
    and @trade_offs.size <= written.trade_offs.size
    and every number, service in @services {
      service.narrows(written.services[number], best[number])
        and (service.reduced is not none)
          == written.services[number].may_reduce(best[number], best, holds_full)
        and (not service.has_trade_off
          or (written.services[number].has_trade_off and best[number] == :full))
    }
}

spec fn Service.narrows(self, written: Service, best: Mode) -> Bool {
  @priority == written.priority
    and @mark == written.mark
    and @current == (if best == :stopped { Mode.full } else { written.current })
    and @full.cost == written.cost(best)
    and @full.needs == written.needs(best)
    and (@reduced is none or @reduced == written.reduced)
}

spec fn Service.may_reduce(self, own_best: Mode, best: [Mode], holds_full: Bool) -> Bool {
  own_best != :stopped
    and @reduced is not none
    and (every need in @needs(:reduced) { rules.is_met(need, best) })
    and not (holds_full and @mark == :keep_full)
}

fn Service.narrowed(self, number: Size, best: Mode, has_reduced: [Bool]) -> Service {
  full = @profile(best) else Profile { base: Resources {}, needs: [], cost: Resources {} }
  reduced = if has_reduced[number] { @reduced } else { none }
  has_trade_off = reduced is some(profile) and not full.covers(profile, has_reduced)

  // One that can't run is in its best mode already, so the current modes aren't outdone by it.
  current = if best == :stopped { Mode.full } else { @current }
  Service { name: @name, priority: @priority, current, full, reduced, mark: @mark, has_trade_off }
}

fn find_callers(services: [Service]) -> List<List<Size>> {
  claim lists_callers(services, result, services.size)
  claim every listed in result {
    every caller in listed { caller < services.size }
  }

  var callers = List.filled(services.size, List<Size>())
  for number, service in services {
    needs = service.needs(:reduced) + service.needs(:full)
    for at, need in needs {
      invariant every done in needs[..at] {
        done.service < callers.size and callers[done.service].has(number)
      }

      callers[need.service].push(number)
    }
  }

  callers
}

fn find_trade_offs(services: [Service]) -> List<Size> {
  claim lists_trade_offs(services, result, services.size)

  var found = List<Size>()
  for number, service in services {
    if service.has_trade_off { found.push(number) }
  }

  found
}

fn resolve_service(
  given: outage.Service,
  numbers: Map<Text, Size>,
  has_reduced: [Bool],
) -> Service {
  claim every whole: Outage {
    if succeeds and is_index_of(numbers, whole) { result.matches(given, whole) }
  }

  claim every whole: Outage {
    if is_full_index_of(numbers, whole) { succeeds == given.is_sensible(whole) }
  }

  claim never fails :cant_keep(_, _)
  claim if succeeds {
    result.knows_its_trade_off(has_reduced) and result.costs_as(given)
  }

  (name, current) = (given.name, given.mode_now())
  if current == :reduced and given.reduced is none { fail Problem.no_reduced_mode(name) }

  var reduced: Profile? = none
  if given.reduced is some(profile) { reduced = resolve_profile(name, profile, numbers) }
  full = resolve_profile(name, given.full, numbers)
  has_trade_off = reduced is some(profile) and not full.covers(profile, has_reduced)
  Service {
    name,
    priority: given.priority,
    current,
    full,
    reduced,
    mark: given.mark,
    has_trade_off,
  }
}

spec fn Service.knows_its_trade_off(self, has_reduced: [Bool]) -> Bool {
  every services: List<Service> {
    if has_same_modes(services, has_reduced) { @has_trade_off == @takes_more_reduced(services) }
  }
}

spec fn has_same_modes(services: [Service], has_reduced: [Bool]) -> Bool {
  services.size == has_reduced.size
    and every number, service in services { (service.reduced is not none) == has_reduced[number] }
}

// Whether this takes all that `other` does, of each resource and of each service. To need one that
// has no reduced mode is to need it in full.
fn Profile.covers(self, other: Profile, has_reduced: [Bool]) -> Bool {
  claim every services: List<Service> {
    if has_same_modes(services, has_reduced) {
      result
        == (other.cost.fits_within(@cost) and every need in other.needs {
          any own in @needs { own.covers(need, services) }
        })
    }
  }

  needed = Set.of(@needs.map(need => (need.service, need.mode)))
  other.cost.fits_within(@cost) and other.needs.all(need => {
    either_will_do = need.mode == :reduced or not has_reduced[need.service]
    needed.has((need.service, Mode.full))
      or (either_will_do and needed.has((need.service, Mode.reduced)))
  })
}

fn resolve_profile(owner: Str, given: outage.Profile, numbers: Map<Text, Size>) -> Profile {
  claim every whole: Outage {
    if succeeds and is_index_of(numbers, whole) { result.matches(given, whole) }
  }

  claim every whole: Outage {
    if is_full_index_of(numbers, whole) { succeeds == given.is_sensible(whole) }
  }

  claim never fails :cant_keep(_, _)
  claim if succeeds {
    every resource: Resource { result.cost.amount(resource) == given.price(resource) }
  }

  var needs = List<Need>(), cost = given.uses
  for at, dependency in given.needs {
    invariant every resource: Resource {
      cost.amount(resource)
        == given.uses.amount(resource) + given.needs[..at].sum(need => need.load.amount(resource))
    }

    name = dependency.service
    service = numbers.get(name) else fail Problem.unknown_dependency(owner, name)
    if dependency.mode == :stopped { fail Problem.needs_stopped(owner, name) }

    needs.push(Need { service, mode: dependency.mode, load: dependency.load })
    cost = cost.checked_plus(dependency.load) else fail Problem.too_large
  }

  Profile { base: given.uses, needs, cost }
}

// After this, no choice of modes can overflow a total.
fn check_countable(services: [Service]) {
  claim succeeds == every resource: Resource {
    services.sum(service => service.most(resource)) <= Int.max_value()
  }

  var total = Resources {}
  for at, service in services {
    invariant every resource: Resource {
      total.amount(resource) == services[..at].sum(done => done.most(resource))
    }

    most = service.cost(:full).at_least(service.cost(:reduced))
    total = total.checked_plus(most) else fail Problem.too_large
  }
}

pub fn Region.current_modes(self) -> List<Mode> {
  claim result == rules.current_modes(self)

  @services.map(service => service.current)
}

// The least that the service can run in.
pub fn Service.minimum(self) -> Mode {
  if @reduced is none { :full } else { :reduced }
}

// The least mode that its mark allows.
pub fn Service.kept_mode(self) -> Mode {
  match @mark {
    some(:keep) => :reduced
    some(:keep_full) => :full
    some(:lost) | none => :stopped
  }
}

pub fn Service.is_kept(self) -> Bool {
  claim result == (@mark == :keep or @mark == :keep_full)

  @kept_mode() != :stopped
}

// What the service takes of each resource if it runs at all.
pub fn Service.least_cost(self) -> Resources { @cost(@minimum()).at_most(@full.cost) }

// The mode that a service is started in when either will do. A guide is a list of modes, which may
// be empty. It only has a say where there's a trade-off, since otherwise full is never cheaper.
pub fn Region.starting_mode(self, number: Size, guide: [Mode]) -> Mode {
  service = @services[number]
  if service.has_trade_off and guide.get(number) == :full { :full } else { service.minimum() }
}

// Whether it has this running mode, and `modes` has all that the mode needs.
pub fn Service.can_run(self, mode: Mode, modes: [Mode]) -> Bool {
  claim result
    == (@profile(mode) is not none and every need in @needs(mode) { rules.is_met(need, modes) })

  @profile(mode) is some(profile)
    and profile.needs.all(need => modes[need.service].level >= need.mode.level)
}

// There's none for a stopped service, or for a mode that it doesn't have.
pub fn Service.profile(self, mode: Mode) -> read Profile? {
  match mode {
    :stopped => none
    :reduced => @reduced
    :full => @full
  }
}

pub fn Service.cost(self, mode: Mode) -> Resources {
  claim if mode == :stopped { result == Resources {} }
  claim if mode == :reduced and @reduced is some(reduced) { result == reduced.cost }
  claim if mode == :full { result == @full.cost }

  if @profile(mode) is some(profile) { profile.cost } else { Resources {} }
}

pub fn Service.needs(self, mode: Mode) -> [Need] {
  claim if mode == :stopped { result.is_empty() }
  claim if mode == :reduced and @reduced is some(reduced) { result == reduced.needs }
  claim if mode == :full { result == @full.needs }

  if @profile(mode) is some(profile) { profile.needs } else { [] }
}
