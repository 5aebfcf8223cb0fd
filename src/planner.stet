// The library's entry: `plan` takes an outage, and says what stays up.
import json { Json }
import ./choice { Choice }
import ./greedy
import ./keeping
import ./narrowing { Narrowed }
import ./outage { Mark, Mode, Outage }
import ./ranking
import ./recovery
import ./region { Region }
import ./resources { Resource, Resources }
import ./rollout
import ./rules

pub data Plan is Json {
  capacity: Resources,
  usage: Resources,
  services: List<Decision>,         // In the order that they were listed.
  steps: List<List<Change>>,        // In order. The changes of one step have to be made together.
  restorations: List<Restoration>,  // What more capacity would bring back, the next thing first.

  // The services that aren't lost, but can't run in full until what's lost is back. They're in the
  // order that they were listed. It's none, and never empty, if there's no such service.
  blocked: List<Blocked>? = none,

  // If the search gave up, this is the most important stopped service that it couldn't rule out.
  // The more important ones run just as in the best plan. If it's none, this is the best plan.
  cut_short_at: Text? = none,
}

pub data Decision is Json {
  name: Text,
  mode: Mode,
  priority: Int,  // Its own, or that of the most important running service that relies on it.
  base: Resources,
  load: Resources,  // What its callers add to its base cost.
  mark: Mark? = none,
}

pub data Change is Json { service: Text, from: Mode, to: Mode }

// With `extra` on top of today's capacity, these changes fit beside the plan and all the earlier
// restorations, and nothing has to give way.
pub data Restoration is Json { extra: Resources, changes: List<Change> }

// `best` is `stopped` or `reduced`.
pub data Blocked is Json { service: Text, best: Mode }

pub fn plan(given: Outage) -> Plan fails region.Problem {
  // An outage is refused only for a mistake in it, or for a service that can't be kept.
  claim (succeeds or fails :cant_keep(_, _)) == given.is_sensible()

  // The other claims are about the outage as it was written, with its services numbered.
  spec written = Region.of(given)
  claim if given.is_sensible() { written.matches(given) }
  claim if succeeds { result.describes(written) }

  // Nothing that's lost runs, and all that's kept runs as it's marked.
  claim if succeeds { rules.obeys_marks(written, result.modes()) }

  // Marks are refused only if no valid plan obeys them all, or the search was cut short. The
  // refusal has the first service whose mark can't be met with those before it, and the true
  // reason.
  claim if fails :cant_keep(_, reason) and reason != :cut_short {
    every other: List<Mode> { not rules.is_allowed(written, other) }
  }

  claim if fails :cant_keep(name, reason) { keeping.blames_rightly(written, name, reason) }

  // The blocked services are those that aren't lost, and that no capacity would run in full.
  spec narrowed = Narrowed.of(written)
  claim if succeeds {
    rules.are_best_modes(written, narrowed.best)
      and lists_blocked(result.blocked, written, narrowed.best)
  }

  // The plan fits every limit, with each running service's base cost counted once.
  claim if succeeds {
    rules.adds_up(written, result.modes(), result.usage)
      and result.usage.cpu <= given.capacity.cpu
      and result.usage.memory <= given.capacity.memory
      and result.usage.storage <= given.capacity.storage
  }

  // No service runs without the dependencies that its mode requires.
  claim if succeeds { rules.honors_dependencies(written, result.modes()) }

  // Whatever would run if there were no optional upgrades still runs, and no plan that keeps every
  // trade-off out of its full mode runs more important services. From here on, the plan is only
  // compared with those that obey the marks.
  claim if succeeds
      and greedy.minimums(narrowed.region, keeping.choose(narrowed).plan) returns bare {
    every number, mode in narrowed.actual(bare.modes) {
      if mode != :stopped { result.services[number].mode != :stopped }
    }
  }

  claim if succeeds {
    rules.is_best_allowed_with_no_trade_off_in_full(written, result.modes())
  }

  // A service is stopped only if it doesn't fit beside the more important ones that run.
  claim if succeeds {
    rules.is_best_allowed_with_same_trade_offs(written, result.modes())
  }

  // Unless the search was cut short, that's so whatever their modes are. It never is with up to 10
  // trade-offs, or 20 among 100 services.
  claim if succeeds and result.cut_short_at is none {
    rules.is_best_allowed(written, result.modes())
  }

  claim if succeeds and rules.is_small(written) { result.cut_short_at is none }

  // If it was, it names a stopped service that could run, and no plan is better on account of a
  // more important one.
  claim if succeeds and result.cut_short_at is some(name) {
    any number: Size {
      number < written.services.size
        and written.services[number].name == name
        and narrowed.best[number] != :stopped
        and rules.is_best_allowed_up_to(written, result.modes(), number)
    }
  }

  // So the more important services run just as they do in any best plan.
  claim if succeeds and result.cut_short_at is some(name) {
    every number, service in written.services {
      if service.name == name { rules.agrees_with_best(written, result.modes(), number) }
    }
  }

  // The plan is never worse than changing nothing, and if everything fits in its best mode it runs
  // so.
  spec now = rules.current_modes(written)
  claim if succeeds and rules.obeys_marks(written, now) {
    rules.is_no_worse_than_now(written, result.modes())
  }

  claim if succeeds and rules.is_valid(written, narrowed.best) { result.modes() == narrowed.best }

  // A region that's fine as it is is never told only to cut services.
  claim if succeeds and rules.is_allowed(written, now) { not rules.only_cuts(now, result.modes()) }

  // The steps reach the plan, and none breaks a dependency or makes an overload worse. None starts
  // or upgrades a service that won't work, or breaks one that worked and still runs.
  claim if succeeds {
    any steps: List<List<Size>> {
      result.changes_by(written, steps) and rules.is_rollout(written, result.modes(), steps)
    }
  }

  // With the extra capacity that a restoration names, what it promises fits.
  claim if succeeds {
    any stages: List<recovery.Stage> {
      result.restores_by(written, stages)
        and recovery.restore_all(written, result.modes(), stages, narrowed.best)
    }
  }

  checked = Region.of(given)
  first = region.named_first(given)
  left = Narrowed.of(checked)
  Choice { plan: chosen, cut_short_at } = keeping.choose(left)
  modes = left.actual(chosen.modes)
  proof narrowing.actual_is_possible(left, chosen.modes, modes)
  steps = rollout.steps(checked, modes, first)
  stages = recovery.stages(left, chosen)
  proof rules.best_up_to_agrees(checked, ranking.kept_first(checked), modes, cut_short_at)
  prove if cut_short_at is some(doubt) {
    rules.agrees_with_best(written, modes, doubt) and every number, service in written.services {
      if service.name == written.services[doubt].name { number == doubt }
    }
  }

  prove rules.is_rollout(written, modes, steps)
  prove recovery.restore_all(written, modes, stages, narrowed.best)
  Plan {
    capacity: checked.capacity,
    usage: chosen.usage,
    services: decisions(checked, modes),
    steps: steps.map(step => changes(checked, modes, step)),
    restorations: stages.map(stage => restoration(checked, stage)),
    blocked: blocked_services(checked, left.best),
    cut_short_at: cut_short_at.map(number => checked.services[number].name),
  }
}

// Naming services changes only the order of the changes. The two outages may have any listed names,
// or none, and differ in nothing else.
pub proof fn first_changes_only_the_order(given: Outage, named: Outage) {
  require named.capacity == given.capacity and named.services == given.services
  require given.lists_its_first() and named.lists_its_first()

  claim if plan(given) returns usual and plan(named) returns made {
    Plan { ..made, steps: usual.steps } == usual
  }

  // It's never so that just one of them is refused, and a refusal to keep a service is the same.
  claim if plan(given) fails _ and plan(named) returns _ { false }
  claim if plan(given) fails :cant_keep(name, reason) and plan(named) fails problem {
    problem == :cant_keep(name, reason)
  }

  region.first_is_ignored(given, named)
}

spec fn Plan.modes(self) -> [Mode] { @services.map(decision => decision.mode) }

// The plan has the region's capacity, and a row for each of its services.
spec fn Plan.describes(self, written: Region) -> Bool {
  @capacity == written.capacity
    and @services.size == written.services.size
    and every number, decision in @services { decision.describes(written, @modes(), number) }
}

// The row has the service's name and mark, its mode's base cost, and each running caller's load.
spec fn Decision.describes(self, written: Region, modes: [Mode], number: Int) -> Bool {
  if not 0 <= number < written.services.size { return false }

  service = written.services[number]
  base = match @mode {
    :stopped => Resources {}
    :reduced => service.reduced?.base else Resources {}
    :full => service.full.base
  }

  @name == service.name and @mark == service.mark and @base == base and every resource: Resource {
    @load.amount(resource) == rules.load_on(written, modes, number, modes.size, resource)
  }
}

fn decisions(checked: Region, modes: [Mode]) -> List<Decision> {
  proved require modes.size == checked.services.size
  claim result.map(decision => decision.mode) == modes
  claim every number, decision in result { decision.describes(checked, modes, number) }

  var loads = List.filled(modes.size, Resources {})
  for number, mode in modes {
    invariant loads.size == modes.size and every target, load in loads {
      every resource: Resource {
        load.amount(resource) == rules.load_on(checked, modes, target, number, resource)
      }
    }

    needs = checked.services[number].needs(mode)
    for at, need in needs {
      invariant loads.size == modes.size and every target, load in loads {
        every resource: Resource {
          load.amount(resource)
            == rules.load_on(checked, modes, target, number, resource)
              + rules.load_of(needs[..at], target, resource)
        }
      }

      loads[need.service] = loads[need.service].plus(need.load)
    }
  }

  priorities = ranking.inherited_priorities(checked, modes)
  List.filled_by(modes.size, number => Decision {
    name: checked.services[number].name,
    mode: modes[number],
    priority: priorities[number],
    base: checked.services[number].profile(modes[number])?.base else Resources {},
    load: loads[number],
    mark: checked.services[number].mark,
  })
}

// The plan's steps are these, with each service's name and modes in place of its number.
spec fn Plan.changes_by(self, written: Region, steps: [List<Size>]) -> Bool {
  @steps.size == steps.size
    and every at, step in steps { are_changes_of(@steps[at], written, @modes(), step) }
}

spec fn are_changes_of(named: [Change], written: Region, modes: [Mode], step: [Size]) -> Bool {
  named.size == step.size and every at, number in step {
    named[at].names(written, number)
      and number < modes.size
      and named[at].from == written.services[number].current
      and named[at].to == modes[number]
  }
}

fn changes(checked: Region, modes: [Mode], step: [Size]) -> List<Change> {
  claim are_changes_of(result, checked, modes, step)

  step.map(number => {
    service = checked.services[number]
    Change { service: service.name, from: service.current, to: modes[number] }
  })
}

// The restorations are these stages, with each service's name in place of its number.
spec fn Plan.restores_by(self, written: Region, stages: [recovery.Stage]) -> Bool {
  @restorations.size == stages.size
    and every at, next in @restorations { next.names(written, stages[at]) }
}

spec fn Restoration.names(self, written: Region, stage: recovery.Stage) -> Bool {
  @extra == stage.extra and @changes.size == stage.gains.size and every at, gain in stage.gains {
    @changes[at].names(written, gain.service)
      and @changes[at].from == gain.from
      and @changes[at].to == gain.to
  }
}

spec fn Change.names(self, written: Region, number: Size) -> Bool {
  number < written.services.size and @service == written.services[number].name
}

fn restoration(checked: Region, stage: recovery.Stage) -> Restoration {
  claim result.names(checked, stage)

  gains = stage.gains.map(gain => {
    Change { service: checked.services[gain.service].name, from: gain.from, to: gain.to }
  })

  Restoration { extra: stage.extra, changes: gains }
}

spec fn lists_blocked(blocked: List<Blocked>?, written: Region, best: [Mode]) -> Bool {
  expected = blocked_among(written, best, written.services.size)
  if blocked is some(found) { found.size > 0 and found == expected } else { expected.size == 0 }
}

// Those of the first `count` services that are blocked, in order.
spec fn blocked_among(written: Region, best: [Mode], count: Int) -> [Blocked] {
  if not (1 <= count <= best.size and count <= written.services.size) { return [] }

  (service, earlier) = (written.services[count - 1], blocked_among(written, best, count - 1))
  if service.mark == :lost or best[count - 1] == :full { return earlier }
  earlier + [Blocked { service: service.name, best: best[count - 1] }]
}

fn blocked_services(checked: Region, best: [Mode]) -> List<Blocked>? {
  proved require best.size == checked.services.size
  claim lists_blocked(result, checked, best)

  var found = List<Blocked>()
  for number, service in checked.services {
    invariant found == blocked_among(checked, best, number)

    if service.mark != :lost and best[number] != :full {
      found.push(Blocked { service: service.name, best: best[number] })
    }
  }

  if found.is_empty() { none } else { found }
}
