// Looks for the best plan among any number of trade-offs, and says how far it got.
//
// The services take their turns in order of importance. Each one is secured if some mix of modes
// runs it beside those that are secured already, and is ruled out if none does. If the search gives
// up, the service is neither, and the plan can only be trusted as far as that one.
import ./allocation { Allocation }
import ./mixes { Finder }
import ./ranking
import ./region { Need, Region }

pub data Attempt {
  plan: Allocation,
  is_ruled_out: List<Bool>,  // For each service.
}

// The search has to finish in a small region. Elsewhere it's limited by steps and not by the clock,
// so that the answer is the same on any machine. These take about two seconds.
pub fn step_limit(region: Region) -> Int? {
  if region.trade_offs.size <= 20 and region.services.size <= 100 { none } else { 200_000_000 }
}

// The best plan that the search finds, which is `start` unless there's a better one.
pub fn attempt(region: Region, start: Allocation, steps: Int?) -> Attempt {
  var finder = Finder.new(region, steps)
  var plan = copy start, secured = List<Size>()
  var is_ruled_out = List.filled(region.services.size, false)
  for service in ranking.by_priority(region) {
    if plan.modes[service] == :stopped {
      raised = plan.raised(region, service, :reduced)
      if raised.fits(region) {
        plan = raised
      } else {
        demands = secured.map(number => Need.of(number, :reduced)) + [Need.of(service, :reduced)]
        match finder.settle(region, demands) {
          :found(found) => plan = found
          :impossible => {
            is_ruled_out[service] = true
            continue
          }
          :gave_up => {
            // No later search can lift the warning, so they aren't worth as long a wait.
            finder.hurry()
            continue
          }
        }
      }
    }

    secured.push(service)
  }

  Attempt { plan, is_ruled_out }
}

// The most important service that the plan stops, and that hasn't been ruled out.
pub fn first_doubt(region: Region, plan: Allocation, is_ruled_out: [Bool]) -> Size? {
  ranking.by_priority(region)
    .first_where(service => plan.modes[service] == :stopped and not is_ruled_out[service])
}
