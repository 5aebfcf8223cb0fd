// A choice of modes that honors every dependency, and what it uses. It may be over capacity.
// The only way to change one is to raise a service, so nothing that it has granted is ever lost.
import ./outage { Mode }
import ./region { Need, Region }
import ./resources { Resources }

pub type Allocation { pub readonly modes: List<Mode>, pub readonly usage: Resources }

// Every service is in a mode that it has, and so is all that this mode requires, or in a better
// one.
pub spec fn honors_dependencies(region: Region, modes: [Mode]) -> Bool {
  modes.size == region.services.size and every number in 0..modes.size {
    (modes[number] != :reduced or region.services[number].reduced is not none)
      and every need in region.services[number].needs(modes[number]) { is_met(need, modes) }
  }
}

spec fn is_met(need: Need, modes: [Mode]) -> Bool {
  need.service < modes.size and modes[need.service].level >= need.mode.level
}

spec fn cost_of(region: Region, modes: [Mode], number: Int) -> Resources {
  if 0 <= number < modes.size and number < region.services.size {
    region.services[number].cost(modes[number])
  } else {
    Resources {}
  }
}

// `usage` counts each service's mode once, however many others depend on it.
pub spec fn adds_up(region: Region, modes: [Mode], usage: Resources) -> Bool {
  numbers = range_list(0, region.services.size)
  usage.cpu == numbers.sum(number => cost_of(region, modes, number).cpu)
    and usage.memory == numbers.sum(number => cost_of(region, modes, number).memory)
    and usage.storage == numbers.sum(number => cost_of(region, modes, number).storage)
}

pub spec fn Allocation.is_sound(self, region: Region) -> Bool {
  honors_dependencies(region, @modes) and adds_up(region, @modes, @usage)
}

// No service is in a lower mode than it was in `earlier`.
pub spec fn Allocation.keeps(self, earlier: Allocation) -> Bool {
  @modes.size == earlier.modes.size
    and every number in 0..@modes.size { @modes[number].level >= earlier.modes[number].level }
}

pub fn Allocation.all_stopped(region: Region) -> Allocation {
  claim result.is_sound(region)

  Allocation { modes: List.filled(region.services.size, Mode.stopped), usage: Resources {} }
}

pub fn Allocation.fits(self, region: Region) -> Bool { @usage.fits_within(region.capacity) }

// Runs the service in `mode` or better, along with all that this requires.
pub fn Allocation.raised(self, region: Region, service: Size, mode: Mode) -> Allocation {
  proved require @is_sound(region)
  claim result.is_sound(region) and result.keeps(self)
  claim service < result.modes.size and result.modes[service].level >= mode.level

  var next = copy self
  var wanted: List<Need> = [Need { service, mode, load: Resources {} }], done = 0
  while done < wanted.size {
    invariant adds_up(region, next.modes, next.usage) and next.keeps(self)
    invariant wanted.size > 0 and wanted[0].service == service and wanted[0].mode == mode
    invariant done <= wanted.size and every at in 0..done { is_met(wanted[at], next.modes) }
    invariant every number in 0..next.modes.size {
      (next.modes[number] != :reduced or region.services[number].reduced is not none)
        and every need in region.services[number].needs(next.modes[number]) {
          is_met(need, next.modes) or wanted.has(need)
        }
    }

    need = wanted[done]
    done += 1
    if next.modes[need.service].level >= need.mode.level { continue }

    target = region.services[need.service]
    granted = if need.mode == :full { Mode.full } else { target.minimum() }
    next.set(region, need.service, granted)
    wanted.extend(target.needs(granted))
  }

  next
}

fn Allocation.set(edit self, region: Region, number: Size, mode: Mode) {
  proved require adds_up(region, @modes, @usage)
  claim adds_up(region, @modes, @usage)
  claim number < @modes.size and @modes == (old @modes).with_item_at(number, mode)

  service = region.services[number]
  @usage = @usage.minus(service.cost(@modes[number])).plus(service.cost(mode))
  spec before = @modes
  @modes[number] = mode

  // Only this service's term has changed in each sum.
  spec numbers = range_list(0, region.services.size)
  proof sum_differs_at(
    numbers,
    number,
    n => cost_of(region, before, n).cpu,
    n => cost_of(region, @modes, n).cpu,
  )
  proof sum_differs_at(
    numbers,
    number,
    n => cost_of(region, before, n).memory,
    n => cost_of(region, @modes, n).memory,
  )
  proof sum_differs_at(
    numbers,
    number,
    n => cost_of(region, before, n).storage,
    n => cost_of(region, @modes, n).storage,
  )
}
