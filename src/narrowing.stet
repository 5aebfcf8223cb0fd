// Takes out the modes that the marks forbid, so that the searches needn't know about them.
//
// Each service keeps its number. In the narrowed region, `full` stands for the best mode that it
// has left, and one that can't run at all takes nothing and is needed by nothing. `actual` turns
// the modes that are chosen there back into the real ones.
import ./outage { Mode }
import ./region { Region }

pub type Narrowed {
  pub readonly written: read Region,
  pub readonly best: List<Mode>,  // For each service, its best mode that isn't ruled out.
  pub readonly region: Region,
}

// Unless it `holds_full`, a service that's kept in full still has its reduced mode.
pub fn Narrowed.of(written: Region, holds_full: Bool = true) -> Narrowed {
  best = best_modes(written)
  Narrowed { written, region: written.narrowed(best, holds_full), best }
}

pub fn Narrowed.actual(self, modes: [Mode]) -> List<Mode> {
  List.filled_by(modes.size, number => modes[number].at_most(@best[number]))
}

// How the services would run with no limit on capacity. It works down from all in full, so services
// that only need each other keep their modes.
fn best_modes(region: Region) -> List<Mode> {
  var best =
    region.services.map(service => if service.mark == :lost { Mode.stopped } else { :full })
  var unchecked = List.filled_by(best.size, number => Size(number))
  while unchecked.pop() is some(number) {
    service = region.services[number]
    if best[number] == :stopped or service.can_run(best[number], best) { continue }

    best[number] = if service.can_run(:reduced, best) { :reduced } else { :stopped }
    unchecked.extend(region.callers[number])
  }

  best
}
