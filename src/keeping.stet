// Sees that the kept services run as they're marked, or says which one can't.
//
// They take their turns in order of importance, before anything else is planned. A service that's
// kept in full may still be reduced until its turn comes, so a more important one that needs it
// isn't blamed for the room that it takes.
import ./allocation { Allocation }
import ./best
import ./choice { Choice }
import ./mixes { Finder }
import ./narrowing { Narrowed }
import ./outage { Mode }
import ./ranking
import ./region { Need, Problem, Region }

// The best plan that obeys the marks. It's for `left`, which has to hold what's kept in full.
pub fn choose(left: Narrowed) -> Choice fails Problem {
  written = left.written
  Secured { modes, gave_up_at } = secure(written)
  made = choice.choose(left.region, modes)

  // Though that search gave up, the services may run as they're marked now, or in a plain guess.
  if gave_up_at is some(number) and not keeps_all(written, left.actual(made.plan.modes)) {
    fail Problem.cant_keep(written.services[number].name, :cut_short)
  }

  made
}

// A plan that obeys the marks, or those before the service that the search gave up at.
type Secured { modes: List<Mode>, gave_up_at: Size? = none }

fn secure(written: Region) -> Secured fails Problem {
  if not written.services.any(service => service.is_kept()) { return Secured { modes: [] } }

  left = Narrowed.of(written, holds_full: false)
  var finder = Finder.new(left.region, best.step_limit(left.region))
  var plan = Allocation.all_stopped(left.region), demands = List<Need>()
  for number in ranking.kept_first(written) {
    service = written.services[number]
    mode = service.kept_mode()
    if mode == :stopped { continue }
    if left.best[number].level < mode.level { fail Problem.cant_keep(service.name, :needs_lost) }

    demands.push(Need.of(number, mode))
    raised = plan.raised(left.region, number, mode)
    if raised.fits(left.region) {
      plan = raised
      continue
    }

    match finder.settle(left.region, demands) {
      :found(found) => plan = found
      :impossible => fail Problem.cant_keep(service.name, :no_room)
      :gave_up => return Secured { modes: left.actual(plan.modes), gave_up_at: number }
    }
  }

  Secured { modes: left.actual(plan.modes) }
}

fn keeps_all(written: Region, modes: [Mode]) -> Bool {
  for number, service in written.services {
    if modes[number].level < service.kept_mode().level { return false }
  }

  true
}
