// Takes out the modes that the marks forbid, so that the searches needn't know about them.
//
// Each service keeps its number. In the narrowed region, `full` stands for the best mode that it
// has left, and one that can't run at all takes nothing and is needed by nothing. `actual` turns
// the modes that are chosen there back into the real ones.
part narrowing_proof

import ./outage { Mode }
import ./region { Region }
import ./resources { Resource }
import ./rules { gains, honors_dependencies, is_allowed, is_better, is_possible, is_valid, total }

pub type Narrowed {
  pub readonly written: read Region,
  pub readonly best: List<Mode>,  // For each service, its best mode that isn't ruled out.
  pub readonly region: Region,
  pub readonly holds_full: Bool,  // Whether what's kept in full has lost its reduced mode.
}
  claim rules.are_best_modes(@written, @best) and @region.narrows(@written, @best, @holds_full)

pub fn Narrowed.of(written: Region, holds_full: Bool = true) -> Narrowed {
  claim result.written == written and result.holds_full == holds_full

  best = best_modes(written)
  Narrowed { written, region: written.narrowed(best, holds_full), best, holds_full }
}

pub spec fn Narrowed.is_actual(self, actual: [Mode], modes: [Mode]) -> Bool {
  actual.size == @best.size
    and modes.size == @best.size
    and every number in 0..modes.size { actual[number] == modes[number].at_most(@best[number]) }
}

pub fn Narrowed.actual(self, modes: [Mode]) -> List<Mode> {
  proved require modes.size == @best.size
  claim never panics
  claim @is_actual(result, modes)

  List.filled_by(modes.size, number => modes[number].at_most(@best[number]))
}

// How the services would run with no limit on capacity. It works down from all in full, so services
// that only need each other keep their modes.
fn best_modes(region: Region) -> List<Mode> {
  claim rules.are_best_modes(region, result)

  var best =
    region.services.map(service => if service.mark == :lost { Mode.stopped } else { :full })
  var unchecked = List.filled_by(best.size, number => Size(number))
  while unchecked.pop() is some(number) {
    invariant best.size == region.services.size and every at, listed in region.services {
      (listed.mark != :lost or best[at] == :stopped)
        and (best[at] != :reduced or listed.reduced is not none)
        and (unchecked.has(at) or every need in listed.needs(best[at]) { rules.is_met(need, best) })
    }

    invariant every other: List<Mode> {
      if is_possible(region, other) { rules.is_at_most(other, best) }
    }

    service = region.services[number]
    if best[number] == :stopped or service.can_run(best[number], best) { continue }

    best[number] = if service.can_run(:reduced, best) { :reduced } else { :stopped }
    unchecked.extend(region.callers[number])
  }

  best
}
