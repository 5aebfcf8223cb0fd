// What more capacity would bring back, in the order that the planner would spend it.
import ./allocation { Allocation }
import ./outage { Mode }
import ./ranking
import ./region { Region }
import ./resources { Resources }

pub data Gain { service: Size, from: Mode, to: Mode }

// With `extra` on top of today's capacity, these gains fit beside the plan and all earlier stages.
pub data Stage { extra: Resources, gains: List<Gain> }

// The stages from `chosen` to every service in full: the missing minimums, and then the upgrades.
pub fn stages(region: Region, chosen: Allocation) -> List<Stage> {
  proved require chosen.is_sound(region)

  var reached = copy chosen, found = List<Stage>()
  for service in ranking.by_priority(region) {
    if reached.modes[service] != :stopped { continue }
    next = cheapest_start(region, reached, service)
    found.push(stage_between(region, reached, next))
    reached = next
  }

  ranking.pass_down(region, (service, _) => {
    if reached.modes[service] != :full {
      next = reached.raised(region, service, :full)
      found.push(stage_between(region, reached, next))
      reached = next
    }

    Mode.full
  })

  found
}

// Starts a service at its minimum, unless running it in full plainly asks for less.
fn cheapest_start(region: Region, start: Allocation, service: Size) -> Allocation {
  proved require start.is_sound(region)
  claim result.is_sound(region)

  least = start.raised(region, service, :reduced)
  full = start.raised(region, service, :full)
  if full.excess(region).is_less_than(least.excess(region)) { full } else { least }
}

fn stage_between(region: Region, earlier: Allocation, later: Allocation) -> Stage {
  var gains = List<Gain>()
  for service, to in later.modes {
    from = earlier.modes[service]
    if from != to { gains.push(Gain { service, from, to }) }
  }

  Stage { extra: later.excess(region), gains }
}
