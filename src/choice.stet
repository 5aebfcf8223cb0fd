// Chooses each service's mode. Unless everything fits in full, the route depends on how many
// services have a trade-off, and only `choose` decides which to take.
import ./allocation { Allocation }
import ./best
import ./effort { Effort }
import ./greedy
import ./improvement
import ./outage { Mode }
import ./region { Region }
import ./rules
import ./search
import ./sparing

pub data Choice {
  plan: Allocation,
  cut_short_at: Size?,  // The most important stopped service that the search couldn't rule out.
}

// `region` has to be narrowed already, if it has marks. `guide` may have a plan that runs all the
// kept services, which a search that's cut short might not find again.
pub fn choose(region: Region, guide: [Mode] = []) -> Choice {
  claim result.plan.is_sound(region) and result.plan.fits(region)

  // Whatever would run if there were no optional upgrades still runs.
  claim if greedy.minimums(region, result.plan) returns bare { result.plan.keeps(bare) }

  // Nor would more important services run if every trade-off were kept out of its full mode.
  claim rules.is_best_with_no_trade_off_in_full(region, result.plan.modes)

  // A service is stopped only if it doesn't fit beside the more important ones that run.
  claim rules.is_best_with_same_trade_offs(region, result.plan.modes)

  // No valid plan keeps a more important service up, unless it says where that may be so.
  claim rules.is_best_up_to(region, result.plan.modes, result.cut_short_at)
  claim if rules.is_small(region) { result.cut_short_at is none }

  // It's never worse than changing nothing, and if everything fits in full it runs so.
  claim rules.is_no_worse_than_now(region, result.plan.modes)
  claim rules.is_full_if_all_fits(region, result.plan.modes)
  claim not sparing.is_only_cuts(region, result.plan.modes)

  claim if rules.is_valid(region, guide) and rules.runs_kept(region, guide) {
    rules.runs_kept(region, result.plan.modes)
  }

  all_full = Allocation.at_least(region, List.filled(region.services.size, Mode.full))
  if all_full.fits(region) { return Choice { plan: all_full, cut_short_at: none } }

  match region.trade_offs.size {
    0 => beyond_doubt(region, by_taking_turns(region, guide))
    1..=search.max_trade_offs => beyond_doubt(region, by_trying_every_combination(region))
    else => by_improving_a_guess(region, guide)
  }
}

// With no trade-offs, taking the services in order already gives the best plan.
fn by_taking_turns(region: Region, guide: [Mode]) -> Allocation {
  proved require region.trade_offs.is_empty()
  claim result.is_sound(region) and result.fits(region) and rules.is_best(region, result.modes)

  var effort = Effort.for_guesses()
  secured = greedy.first_guess(region, guide, edit effort, may_switch: false)
  greedy.upgraded(region, secured, edit effort, may_switch: false)
}

fn by_trying_every_combination(region: Region) -> Allocation {
  claim result.is_sound(region) and result.fits(region) and rules.is_best(region, result.modes)

  secured = search.best_minimums(region)

  // The most important upgrade may fit only if other services switch modes to make room for it.
  found = Allocation.of(region, secured.running(), search.best_upgrades(region, secured))
  if not found.fits(region) { panic("the upgrades that the search found don't fit") }

  // The best services run already, so no switch could start another.
  var effort = Effort.for_guesses()
  plan = greedy.upgraded(region, found, edit effort, may_switch: false)
  proof allocation.keeping_is_as_good(region, plan, secured)
  plan
}

// A plan that's known to run the best services only has to be held against the current modes.
fn beyond_doubt(region: Region, found: Allocation) -> Choice {
  proved require found.is_sound(region) and found.fits(region)
  proved require rules.is_best(region, found.modes)
  claim result.plan.is_sound(region) and result.plan.fits(region)
  claim rules.is_best(region, result.plan.modes) and result.cut_short_at is none
  claim not sparing.is_only_cuts(region, result.plan.modes)

  plan = sparing.by_changing_nothing(region, found) else found
  Choice { plan, cut_short_at: none }
}

// There are too many combinations to try. So it guesses, searches for a better plan than the guess,
// and then looks over whatever that search leaves open.
fn by_improving_a_guess(region: Region, guide: [Mode]) -> Choice {
  // `choose` says what each of these means.
  claim result.plan.is_sound(region) and result.plan.fits(region)
  claim if greedy.minimums(region, result.plan) returns bare { result.plan.keeps(bare) }
  claim rules.is_best_with_no_trade_off_in_full(region, result.plan.modes)
  claim rules.is_best_with_same_trade_offs(region, result.plan.modes)
  claim rules.is_best_up_to(region, result.plan.modes, result.cut_short_at)
  claim if rules.is_small(region) { result.cut_short_at is none }
  claim rules.is_no_worse_than_now(region, result.plan.modes)
  claim not sparing.is_only_cuts(region, result.plan.modes)
  claim if rules.is_valid(region, guide) and rules.runs_kept(region, guide) {
    rules.runs_kept(region, result.plan.modes)
  }

  var effort = Effort.for_guesses()
  guess = greedy.first_guess(region, guide, edit effort)
  attempt = best.attempt(region, guess, Effort.for_best_plan(region))
  is_best = best.first_doubt(region, attempt.plan, attempt.is_ruled_out) is none

  upgraded = greedy.upgraded(region, attempt.plan, edit effort)
  proof allocation.keeping_is_as_good(region, upgraded, attempt.plan)
  plan = improvement.improved(region, upgraded, is_best, edit effort)
  proof rules.no_worse_runs_kept(region, guess.modes, plan.modes)
  Choice { plan, cut_short_at: best.first_doubt(region, plan, attempt.is_ruled_out) }
}
