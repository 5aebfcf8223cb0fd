// The library's entry: `plan` takes an outage, and says what stays up.
import json { Json }
import ./choice
import ./outage { Mode, Outage }
import ./ranking
import ./recovery
import ./region { Region }
import ./resources { Resources }
import ./rollout
import ./rules { adds_up, honors_dependencies }

pub data Plan is Json {
  capacity: Resources,
  usage: Resources,
  services: List<Decision>,         // In the order that they were listed.
  steps: List<List<Change>>,        // In order. The changes of one step have to be made together.
  restorations: List<Restoration>,  // What more capacity would bring back, the next thing first.
}

pub data Decision is Json {
  name: Text,
  mode: Mode,
  priority: Int,  // Its own, or that of the most important running service that relies on it.
  base: Resources,
  load: Resources,  // What its callers add to its base cost.
}

pub data Change is Json { service: Text, from: Mode, to: Mode }

// With `extra` on top of today's capacity, these changes fit beside the plan and all the earlier
// restorations, and nothing has to give way.
pub data Restoration is Json { extra: Resources, changes: List<Change> }

pub fn plan(given: Outage) -> Plan fails region.Problem { plan_region(Region.of(given)) }

spec fn Plan.modes(self) -> [Mode] { @services.map(decision => decision.mode) }

fn plan_region(checked: Region) -> Plan {
  // The plan fits every limit, with each running service's base cost counted once.
  claim adds_up(checked, result.modes(), result.usage)
  claim result.usage.cpu <= checked.capacity.cpu
  claim result.usage.memory <= checked.capacity.memory
  claim result.usage.storage <= checked.capacity.storage

  // No service runs without the dependencies that its mode requires.
  claim honors_dependencies(checked, result.modes())

  // Whatever would run if there were no optional upgrades still runs.
  claim if choice.minimums(checked, choice.choose(checked)) returns bare {
    every number, mode in bare.modes {
      if mode != :stopped { result.services[number].mode != :stopped }
    }
  }

  chosen = choice.choose(checked)
  Plan {
    capacity: checked.capacity,
    usage: chosen.usage,
    services: decisions(checked, chosen.modes),
    steps: steps(checked, chosen.modes),
    restorations: recovery.stages(checked, chosen).map(stage => restoration(checked, stage)),
  }
}

fn decisions(checked: Region, modes: [Mode]) -> List<Decision> {
  claim result.map(decision => decision.mode) == modes

  var loads = List.filled(modes.size, Resources {})
  for number, mode in modes {
    for need in checked.services[number].needs(mode) {
      loads[need.service] = loads[need.service].plus(need.load)
    }
  }

  priorities = ranking.inherited_priorities(checked, modes)
  List.filled_by(modes.size, number => Decision {
    name: checked.services[number].name,
    mode: modes[number],
    priority: priorities[number],
    base: checked.services[number].profile(modes[number])?.base else Resources {},
    load: loads[number],
  })
}

fn steps(checked: Region, modes: [Mode]) -> List<List<Change>> {
  rollout.steps(checked, modes).map(step => step.map(number => {
    service = checked.services[number]
    Change { service: service.name, from: service.current, to: modes[number] }
  }))
}

fn restoration(checked: Region, stage: recovery.Stage) -> Restoration {
  changes = stage.gains.map(gain => {
    Change { service: checked.services[gain.service].name, from: gain.from, to: gain.to }
  })

  Restoration { extra: stage.extra, changes }
}
