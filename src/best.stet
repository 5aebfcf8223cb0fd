// Looks for the best plan among any number of trade-offs, and says how far it got.
//
// The services take their turns in order of importance, with the kept ones first. Each is secured
// if some mix of modes runs it beside those that are secured already, and is ruled out if none
// does. If the search gives up, the service is neither, and the plan can only be trusted as far as
// that one.
import ./allocation { Allocation }
import ./effort { Effort }
import ./mixes { Finder }
import ./outage { Mode }
import ./ranking
import ./region { Need, Region }
import ./rules

pub data Attempt {
  plan: Allocation,
  is_ruled_out: List<Bool>,  // For each service.
}

// To run a service that's ruled out, a valid plan has to stop a more important one that isn't.
pub spec fn rules_out(region: Region, is_ruled_out: [Bool]) -> Bool {
  is_ruled_out.size == region.services.size and every other: List<Mode> {
    every number in 0..is_ruled_out.size {
      if rules.is_valid(region, other) and is_ruled_out[number] and rules.runs(other, number) {
        any ahead in 0..is_ruled_out.size {
          rules.outranks(region, ahead, number)
            and not is_ruled_out[ahead]
            and not rules.runs(other, ahead)
        }
      }
    }
  }
}

// Every service runs, or is ruled out.
pub spec fn leaves_no_doubt(modes: [Mode], is_ruled_out: [Bool]) -> Bool {
  every number in 0..is_ruled_out.size { is_ruled_out[number] or rules.runs(modes, number) }
}

// The best plan that the search finds, which is `start` unless there's a better one.
pub fn attempt(region: Region, start: Allocation, effort: Effort) -> Attempt {
  proved require start.is_sound(region) and start.fits(region)
  claim result.plan.is_sound(region) and result.plan.fits(region)
  claim result.plan.is_as_good_as(region, start)
  claim rules_out(region, result.is_ruled_out)
  claim if effort.is_unlimited() { leaves_no_doubt(result.plan.modes, result.is_ruled_out) }

  order = ranking.kept_first(region)
  var finder = Finder.new(region, effort)
  var plan = copy start, secured = List<Size>()
  var is_ruled_out = List.filled(region.services.size, false)
  for at, service in order {
    invariant finder.is_for(region) and finder.is_unlimited() == effort.is_unlimited()
    invariant plan.is_sound(region) and plan.fits(region) and rules.runs_all(plan.modes, secured)
    invariant every number in secured { order[..at].has(number) and not is_ruled_out[number] }
    invariant every other: List<Mode> {
      every number, is_out in is_ruled_out {
        if rules.is_valid(region, other) and is_out and rules.runs(other, number) {
          any ahead in secured {
            rules.outranks(region, ahead, number) and not rules.runs(other, ahead)
          }
        }
      }
    }

    invariant if effort.is_unlimited() {
      every number in order[..at] { is_ruled_out[number] or secured.has(number) }
    }

    // The plan only stops a service that `start` runs once it has gained a more important one.
    invariant rules.gains_nothing(region, start.modes, order[..at], secured)
    invariant if rules.runs_all(start.modes, secured) { plan == start }

    if plan.modes[service] == :stopped {
      raised = plan.raised(region, service, :reduced)
      if raised.fits(region) {
        plan = raised
      } else {
        demands = secured.map(number => Need.of(number, :reduced)) + [Need.of(service, :reduced)]
        match finder.settle(region, demands) {
          :found(found) => plan = found
          :impossible => {
            is_ruled_out[service] = true
            continue
          }
          :gave_up => {
            // The warning will almost surely stand, so the rest aren't worth as long a wait.
            finder.shorten()
            continue
          }
        }
      }
    }

    secured.push(service)
  }

  proof rules.is_not_better(region, start.modes, plan.modes, order, secured)
  prove every other: List<Mode> {
    if rules.is_better(region, other, plan.modes) { rules.is_better(region, other, start.modes) }
  } by {
    rules.better_than_both(region, order, other, start.modes, plan.modes)
  }

  Attempt { plan, is_ruled_out }
}

// The most important service that the plan stops, and that hasn't been ruled out.
pub fn first_doubt(region: Region, plan: Allocation, is_ruled_out: [Bool]) -> Size? {
  proved require plan.is_sound(region) and rules_out(region, is_ruled_out)
  claim (result is none) == leaves_no_doubt(plan.modes, is_ruled_out)
  claim rules.is_best_up_to(region, plan.modes, result)

  named = ranking.kept_first(region)
    .first_where(service => plan.modes[service] == :stopped and not is_ruled_out[service])
  if named is some(doubt) {
    prove every number in 0..is_ruled_out.size {
      if rules.outranks(region, number, doubt) {
        is_ruled_out[number] or rules.runs(plan.modes, number)
      }
    }

    prove every number in 0..is_ruled_out.size {
      every ahead in 0..is_ruled_out.size {
        if rules.outranks(region, ahead, number) and rules.outranks(region, number, doubt) {
          rules.outranks(region, ahead, doubt)
        }
      }
    }
  }

  named
}
