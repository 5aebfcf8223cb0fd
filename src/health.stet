// Which running services don't work, because they lack a dependency or rely on one that does.
part health_proof

import ./outage { Mode }
import ./ranking
import ./region { Need, Region }
import ./rules { is_met, is_self_sufficient, runs, with_changes }

pub type Health { is_broken: List<Bool>, layers: List<u32> }

pub fn Health.of(region: Region, modes: [Mode]) -> Health {
  proved require modes.size == region.services.size
  claim result.describes(region, modes)

  var health = Health { is_broken: List.filled(modes.size, false), layers: ranking.layers(region) }
  health.flag_broken(region, modes, List.filled_by(modes.size, number => Size(number)))
  health
}

pub fn Health.works(self, modes: [Mode], number: Size) -> Bool {
  modes[number] != :stopped and not @is_broken[number]
}

// Catches up with a step that led from `before` to `modes`. It can only have mended its own
// services and those that rely on them.
pub fn Health.update(
  edit self,
  region: Region,
  before: ProofOnly<List<Mode>>,
  modes: [Mode],
  step: [Size],
) {
  proved require @describes(region, before) and rules.breaks_no_dependency(region, before, modes)
  proved require (every number in step { number < modes.size })
    and every number, mode in modes { mode == before[number] or step.has(number) }
  claim @describes(region, modes)

  var cleared = copy step, done = 0
  for at, number in step {
    invariant @has_cleared(old self, step[..at])

    @is_broken[number] = false
  }

  while cleared.get(done) is some(number) {
    invariant every at in 0..done {
      every caller in region.callers[cleared[at]] { not @is_broken[caller] }
    }

    callers = region.callers[number]
    spec earlier = cleared
    for at, caller in callers {
      invariant earlier.is_prefix_of(cleared) and @has_cleared(old self, cleared)
      invariant every seen in callers[..at] { not @is_broken[seen] }
      invariant every before_it in 0..done {
        every other in region.callers[cleared[before_it]] { not @is_broken[other] }
      }

      if replace(edit @is_broken[caller], false) { cleared.push(caller) }
    }

    done += 1
  }

  prove every group: List<Bool> {
    if is_self_sufficient(region, modes, group) { @flags_none_of(group) }
  } by {
    others_stay_broken(old self, self, region, before, modes, cleared, group)
  }

  @flag_broken(region, modes, cleared)
}

// Flags those of `unchecked` that don't work, and all that rely on them. It works down from all
// working, so services that need only each other do.
fn Health.flag_broken(edit self, region: Region, modes: [Mode], take unchecked: List<Size>) {
  proved require @is_checked_but_for(region, modes, unchecked)
  claim @describes(region, modes)

  while unchecked.pop() is some(number) {
    invariant @is_checked_but_for(region, modes, unchecked)

    if @is_broken[number] { continue }
    has_all = region.services[number].needs(modes[number]).all(need => {
      modes[need.service].level >= need.mode.level and not @is_broken[need.service]
    })

    if not has_all {
      @is_broken[number] = true
      unchecked.extend(region.callers[number])
    }
  }
}

// Whether the service has to work once it has changed to `later`. One that's broken needn't if it's
// only cut.
pub fn Health.has_to_work(self, modes: [Mode], number: Size, later: Mode) -> Bool {
  later != :stopped and (later.level > modes[number].level or @works(modes, number))
}

// Whether all that has to work does, once the services in `step` have their `target` modes. The
// step mustn't break a dependency, so only the services that don't work now have to be followed.
pub fn Health.survives(self, region: Region, modes: [Mode], target: [Mode], step: [Size]) -> Bool {
  spec after = with_changes(modes, target, step)
  claim if result
      and @describes(region, modes)
      and target.size == modes.size
      and rules.breaks_no_dependency(region, modes, after) {
    rules.leaves_working(region, modes, after)
  }

  changing = Set.of(step)
  lowest = step.map(number => @layers[number]).min() else 0
  var relied_on = Set.of(step.filter(number => @has_to_work(modes, number, target[number])))
  var done = 0
  while done < relied_on.size {
    invariant 0 <= done <= relied_on.size and every number in step {
      if @has_to_work(modes, number, target[number]) { relied_on.has(number) }
    }

    invariant if target.size == modes.size {
      every at in 0..done {
        @is_supplied(region, modes, after, relied_on.keys(), relied_on.key_at(at))
      }
    }

    number = relied_on.key_at(done)
    mode = if changing.has(number) { target[number] } else { modes[number] }
    needs = region.services[number].needs(mode)
    spec before = relied_on
    for at, need in needs {
      invariant before.keys().is_prefix_of(relied_on.keys())
      invariant if target.size == modes.size {
        every seen in needs[..at] { @supplies(modes, after, relied_on.keys(), seen) }
      }

      other = need.service
      offered = if changing.has(other) { target[other] } else { modes[other] }
      if offered.level < need.mode.level { return false }
      if @works(modes, other) { continue }

      // The step can't mend what lies below all of it, so a long chain needn't be followed.
      if @layers[other] < lowest { return false }
      relied_on.add(other)
    }

    done += 1
  }

  prove if @describes(region, modes)
      and target.size == modes.size
      and rules.breaks_no_dependency(region, modes, after) {
    rules.leaves_working(region, modes, after)
  } by {
    all_supplied_work(self, region, modes, after, relied_on.keys())
  }

  true
}
