// Sees that the kept services run as they're marked, or says which one can't.
//
// They take their turns in order of importance, before anything else is planned. A service that's
// kept in full may still be reduced until its turn comes, so a more important one that needs it
// isn't blamed for the room that it takes.
import ./allocation { Allocation }
import ./choice { Choice }
import ./effort { Effort }
import ./greedy
import ./mixes { Finder }
import ./narrowing { Narrowed }
import ./outage { Mode }
import ./ranking
import ./region { Need, Problem, Reason, Region }
import ./rules { is_allowed, is_valid }
import ./sparing

// The best plan that obeys the marks. It's for `left`, which has to hold what's kept in full.
pub fn choose(left: Narrowed) -> Choice fails Problem {
  proved require left.holds_full

  // The plan is valid and obeys the marks.
  claim if succeeds {
    result.plan.is_sound(left.region) and result.plan.fits(left.region)
  }

  claim if succeeds { is_allowed(left.written, left.actual(result.plan.modes)) }

  // No service is stopped for an optional upgrade, or for a less important service.
  claim if succeeds and greedy.minimums(left.region, result.plan) returns bare {
    result.plan.keeps(bare)
  }

  claim if succeeds {
    rules.is_best_allowed_with_no_trade_off_in_full(left.written, left.actual(result.plan.modes))
  }

  claim if succeeds {
    rules.is_best_allowed_with_same_trade_offs(left.written, left.actual(result.plan.modes))
  }

  // No plan is better, as far as the search got. It's only cut short in a large region, and at a
  // service that could run.
  claim if succeeds {
    rules.is_best_allowed_up_to(left.written, left.actual(result.plan.modes), result.cut_short_at)
  }

  claim if succeeds and result.cut_short_at is some(doubt) {
    not rules.is_small(left.written) and left.best.get(doubt) != :stopped
  }

  // It's never worse than changing nothing, and never only cuts a region that's fine as it is.
  spec now = rules.current_modes(left.written)
  claim if succeeds and rules.obeys_marks(left.written, now) {
    rules.is_no_worse_than_now(left.written, left.actual(result.plan.modes))
  }

  claim if succeeds and is_allowed(left.written, now) {
    not rules.only_cuts(now, left.actual(result.plan.modes))
  }

  // If everything fits in its best mode, it runs so.
  claim if succeeds and is_valid(left.written, left.best) {
    left.actual(result.plan.modes) == left.best
  }

  // It only fails for a mark that can't be met, and says which and why.
  claim succeeds or fails :cant_keep(_, _)
  claim if fails :cant_keep(name, reason) { blames_rightly(left.written, name, reason) }

  written = left.written
  Secured { modes, gave_up_at } = secure(written)
  made = choice.choose(left.region, modes)
  spec actual = left.actual(made.plan.modes)
  proof narrowing.actual_is_possible(left, made.plan.modes, actual)
  prove if is_allowed(written, modes) { is_valid(left.region, modes) } by {
    narrowing.stand_in_is_valid(left, modes, modes)
  }

  // Though that search gave up, the services may run as they're marked now, or in a plain guess.
  if gave_up_at is some(number) and not keeps_all(written, left.actual(made.plan.modes)) {
    fail Problem.cant_keep(written.services[number].name, :cut_short)
  }

  prove is_allowed(written, actual)
  proof narrowing.best_carries_over(left, made.plan.modes, actual, made.cut_short_at)
  proof narrowing.no_worse_carries_over(left, made.plan.modes, actual)
  proof sparing.carries_over(left, made.plan.modes, actual)
  proof narrowing.all_fits_carries_over(left, made.plan.modes, actual)
  made
}

pub spec fn blames_rightly(written: Region, name: Str, reason: Reason) -> Bool {
  any number, service in written.services {
    service.name == name and rules.is_to_blame(written, number, reason)
  }
}

// A plan that obeys the marks, or those before the service that the search gave up at.
type Secured { modes: List<Mode>, gave_up_at: Size? = none }

fn secure(written: Region) -> Secured fails Problem {
  claim if succeeds {
    match result.gave_up_at {
      some(number) => rules.is_to_blame(written, number, :cut_short)
      none => is_allowed(written, result.modes)
        or every service in written.services { not service.is_kept() }
    }
  }

  claim succeeds or fails :cant_keep(_, _)
  claim if fails :cant_keep(name, reason) { blames_rightly(written, name, reason) }

  if not written.services.any(service => service.is_kept()) { return Secured { modes: [] } }

  left = Narrowed.of(written, holds_full: false)
  var finder = Finder.new(left.region, Effort.for_best_plan(left.region))
  var plan = Allocation.all_stopped(left.region), demands = List<Need>()
  order = ranking.kept_first(written)
  for at, number in order {
    invariant finder.is_for(left.region) and (finder.is_unlimited() or not rules.is_small(written))
    invariant plan.is_sound(left.region)
      and plan.fits(left.region)
      and allocation.meets_all(plan.modes, demands)
    invariant every need in demands {
      order[..at].has(need.service)
        and need.mode == written.services[need.service].kept_mode()
        and need.mode != :stopped
    }

    invariant every done in order[..at] {
      left.best[done].level >= written.services[done].kept_mode().level
        and (not written.services[done].is_kept()
          or demands.has(Need.of(done, written.services[done].kept_mode())))
    }

    service = written.services[number]
    mode = service.kept_mode()
    if mode == :stopped { continue }

    spec so_far = left.actual(plan.modes)
    proof narrowing.actual_is_possible(left, plan.modes, so_far)
    prove every other in 0..written.services.size {
      if written.services[other].is_kept() {
        rules.is_more_important(written, other, number) == order[..at].has(other)
      }
    }

    prove is_valid(written, so_far) and rules.obeys_before(written, so_far, number)

    // No plan has it in a better mode than `best` does, whatever the capacity.
    prove if left.best[number].level < mode.level {
      rules.is_to_blame(written, number, :needs_lost)
    }

    if left.best[number].level < mode.level { fail Problem.cant_keep(service.name, :needs_lost) }

    demands.push(Need.of(number, mode))
    raised = plan.raised(left.region, number, mode)
    if raised.fits(left.region) {
      plan = raised
      continue
    }

    match finder.settle(left.region, demands) {
      :found(found) => plan = found
      :impossible => {
        prove every other: List<Mode> {
          if is_valid(written, other) and rules.obeys_through(written, other, number) {
            is_valid(left.region, other) and allocation.meets_all(other, demands)
          }
        } by {
          narrowing.stand_in_is_valid(left, other, other)
        }

        // With more capacity, the best modes would meet all these marks.
        prove rules.obeys_through(written, left.best, number)
          and rules.is_to_blame(written, number, :no_room)
        fail Problem.cant_keep(service.name, :no_room)
      }
      :gave_up => return Secured { modes: left.actual(plan.modes), gave_up_at: number }
    }
  }

  modes = left.actual(plan.modes)
  proof narrowing.actual_is_possible(left, plan.modes, modes)
  prove every number, service in written.services {
    modes[number].level >= service.kept_mode().level
  } by {
    prove order.has(number)
    prove not service.is_kept() or rules.is_met(Need.of(number, service.kept_mode()), plan.modes)
  }

  Secured { modes }
}

fn keeps_all(written: Region, modes: [Mode]) -> Bool {
  claim if result and rules.is_possible(written, modes) { rules.obeys_marks(written, modes) }

  for number, service in written.services {
    if modes[number].level < service.kept_mode().level { return false }
  }

  true
}
