// What more capacity would bring back, in the order that the planner would spend it.
import ./allocation { Allocation }
import ./narrowing { Narrowed }
import ./outage { Mode }
import ./ranking
import ./region { Region }
import ./resources { Resource, Resources }
import ./rules

pub data Gain { service: Size, from: Mode, to: Mode }

// With `extra` on top of today's capacity, these gains fit beside the plan and all earlier stages.
pub data Stage { extra: Resources, gains: List<Gain> }

spec fn after_gains(modes: [Mode], gains: [Gain]) -> [Mode] {
  claim result.size == modes.size

  last = gains.last() else return modes
  before = after_gains(modes, gains[..gains.size - 1])
  if last.service < before.size { before.with_item_at(last.service, last.to) } else { before }
}

spec fn after_stages(modes: [Mode], stages: [Stage]) -> [Mode] {
  last = stages.last() else return modes
  after_gains(after_stages(modes, stages[..stages.size - 1]), last.gains)
}

// The stage raises some services from the modes that they had `before`. That honors every
// dependency, starts nothing that's lost, and is over capacity by just the extra that it names.
spec fn Stage.keeps_promise(self, region: Region, before: [Mode]) -> Bool {
  after = after_gains(before, @gains)
  @gains.size > 0
    and (every gain in @gains { gain.raises(before, after) })
    and (every at in 1..@gains.size { @gains[at - 1].service < @gains[at].service })
    and rules.is_possible(region, after)
    and every resource: Resource {
      @extra.amount(resource)
        == max(rules.total(region, after, resource) - region.capacity.amount(resource), 0)
    }
}

spec fn Gain.raises(self, before: [Mode], after: [Mode]) -> Bool {
  @service < before.size
    and @service < after.size
    and before[@service] == @from
    and after[@service] == @to
    and Int(@from) < Int(@to)
}

// Each stage keeps its promise, after the ones before it.
spec fn keep_promises(region: Region, modes: [Mode], stages: [Stage]) -> Bool {
  last = stages.last() else return true
  earlier = stages[..stages.size - 1]
  keep_promises(region, modes, earlier) and last.keeps_promise(region, after_stages(modes, earlier))
}

// The stages keep their promises, and the last leaves every service in its `best` mode.
pub spec fn restore_all(region: Region, modes: [Mode], stages: [Stage], best: [Mode]) -> Bool {
  keep_promises(region, modes, stages) and after_stages(modes, stages) == best
}

// The stages from `chosen` to every service in its best mode: the missing minimums, and then the
// upgrades. `chosen` is for the narrowed region, and the stages have the actual modes.
pub fn stages(left: Narrowed, chosen: Allocation) -> List<Stage> {
  proved require chosen.is_sound(left.region)
  claim restore_all(left.written, left.actual(chosen.modes), result, left.best)

  region = left.region
  spec start = left.actual(chosen.modes)
  layers = ranking.layers(region)
  callers_first = region.trade_offs.sorted_by(service => -Int(layers[service]))
  var reached = copy chosen, found = List<Stage>()
  for service in ranking.by_priority(region) {
    invariant reached.is_sound(region) and keep_promises(left.written, start, found)
    invariant left.is_actual(after_stages(start, found), reached.modes)

    if reached.modes[service] != :stopped or left.best[service] == :stopped { continue }
    next = cheapest_start(region, reached, service, callers_first)
    found.push(stage_between(left, reached, next))
    reached = next
  }

  order = upgrade_order(region)
  for at, service in order {
    invariant reached.is_sound(region) and keep_promises(left.written, start, found)
    invariant left.is_actual(after_stages(start, found), reached.modes)
    invariant every done in order[..at] { reached.modes[done].level >= left.best[done].level }

    if reached.modes[service].level >= left.best[service].level { continue }
    next = reached.raised(region, service, :full)
    found.push(stage_between(left, reached, next))
    reached = next
  }

  found
}

// The order in which the upgrades are restored.
pub fn upgrade_order(region: Region) -> List<Size> {
  claim rules.lists_each_once(region, result)

  ranking.by_inherited_priority(region, List.filled(region.services.size, Mode.full))
}

// Starts a service at its minimum, unless running it in full plainly asks for less.
fn cheapest_start(
  region: Region,
  start: Allocation,
  service: Size,
  callers_first: [Size],
) -> Allocation {
  proved require start.is_sound(region)
  claim result.is_sound(region) and result.is_at_least(start) and rules.runs(result.modes, service)

  least = started_with_least(region, start, service, :reduced, callers_first)
  full = started_with_least(region, start, service, :full, callers_first)
  if full.excess(region).is_less_than(least.excess(region)) { full } else { least }
}

// Runs a service in `mode`, with just what the modes that run then need. `raised` may start a
// trade-off in full for a mode that it doesn't run in the end, so each is looked over, after its
// callers. In a cycle there's no such order, and some may be left higher than they need be.
fn started_with_least(
  region: Region,
  start: Allocation,
  service: Size,
  mode: Mode,
  callers_first: [Size],
) -> Allocation {
  proved require start.is_sound(region)
  claim result.is_sound(region) and result.is_at_least(start)
  claim service < result.modes.size and result.modes[service].level >= mode.level

  var next = start.raised(region, service, mode)
  for other in callers_first {
    is_brought_in_full =
      other != service and start.modes[other] == :stopped and next.modes[other] == :full
    if not is_brought_in_full or next.is_needed_in_full(region, other) { continue }

    var guide = copy next.modes
    guide[other] = :reduced
    next = start.raised(region, service, mode, guide)
  }

  next
}

fn stage_between(left: Narrowed, earlier: Allocation, later: Allocation) -> Stage {
  proved require later.is_sound(left.region)
    and later.is_at_least(earlier)
    and any number in 0..later.modes.size {
      earlier.modes[number].level < min(later.modes[number].level, left.best[number].level)
    }

  claim result.keeps_promise(left.written, left.actual(earlier.modes))
  claim after_gains(left.actual(earlier.modes), result.gains) == left.actual(later.modes)

  spec (before, after) = (left.actual(earlier.modes), left.actual(later.modes))
  proof narrowing.actual_is_possible(left, later.modes, after)
  var gains = List<Gain>()
  for service, mode in later.modes {
    invariant after_gains(before, gains) == after[..service] + before[service..]

    if mode == earlier.modes[service] { continue }

    best = left.best[service]
    (from, to) = (earlier.modes[service].at_most(best), mode.at_most(best))
    if from != to { gains.push(Gain { service, from, to }) }
  }

  Stage { extra: later.excess(left.region), gains }
}
