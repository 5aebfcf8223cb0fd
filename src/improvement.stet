// Improves a plan for a region with many trade-offs, until none of eight passes finds anything.
//
// Each round takes the first better plan that a pass returns. The passes that start a service come
// before those that only change modes, since any minimum comes before any upgrade. Another order
// may end at another plan.
import ./allocation { Allocation }
import ./effort { Effort }
import ./greedy
import ./mixes { Finder }
import ./region { Region }
import ./rules
import ./sparing
import ./starts
import ./upgrades

// An upgrade can leave a standby with no caller, so `start` should have its upgrades already. It
// `is_best` if no plan runs more important services.
pub fn improved(
  region: Region,
  start: Allocation,
  is_best: Bool,
  edit effort: Effort,
) -> Allocation {
  proved require start.is_sound(region) and start.fits(region)
  proved require if is_best { rules.is_best(region, start.modes) }
  claim result.is_sound(region) and result.fits(region) and result.is_as_good_as(region, start)
  claim if is_best { result.keeps(start) }
  claim if greedy.minimums(region, result) returns bare { result.keeps(bare) }
  claim rules.is_best_with_same_trade_offs(region, result.modes)
  claim not sparing.is_only_cuts(region, result.modes)

  // Each round gains a service that's more important than any it loses, or else stops none and
  // gains an upgrade that's more important than any it loses, so the rounds end. There may be many,
  // so their searches for services share one limit, and those for needless cuts share another.
  var plan = copy start
  var finder = Finder.new(region, Effort.for_short_searches())
  var cut_finder = Finder.new(region, Effort.for_short_searches())
  loop {
    // No round makes the plan worse, so whatever `start` beats, the result does too.
    invariant plan.is_sound(region) and plan.fits(region) and plan.is_as_good_as(region, start)

    // If it's known to run the best services, only its upgrades can be improved.
    gained = if is_best {
      none
    } else {
      with_better_services(region, plan, edit finder, edit effort)
    }

    better = gained else with_better_modes(region, plan, edit cut_finder) else return plan
    proof allocation.keeping_is_as_good(region, better, plan)
    plan = greedy.upgraded(region, greedy.with_minimums(region, better, edit effort), edit effort)
    proof allocation.keeping_is_as_good(region, plan, better)
  }
}

// Displacing goes first, as it alone may stop a service. The others keep all that runs, so they
// could only fill in around one that ought to give way. Of those, one trade-off is tried before
// several, which take a search. The last is the check that no optional upgrade costs a minimum.
fn with_better_services(
  region: Region,
  plan: Allocation,
  edit finder: Finder,
  edit effort: Effort,
) -> Allocation? {
  proved require plan.is_sound(region) and plan.fits(region)

  starts.by_displacing_lesser_services(region, plan, edit finder, edit effort)
    else starts.by_reducing_one_trade_off(region, plan, edit effort)
    else starts.by_reducing_several_trade_offs(region, plan, edit finder)
    else starts.by_dropping_optional_upgrades(region, plan)
}

// The upgrades are shared out first, since whether a cut gains anything depends on them. Changing
// nothing spares every cut with no search, so it's tried before a search for each. The restorations
// come last, as they start from the modes that the others have left.
fn with_better_modes(region: Region, plan: Allocation, edit finder: Finder) -> Allocation? {
  proved require plan.is_sound(region) and plan.fits(region)

  upgrades.by_displacing_lesser_upgrades(region, plan)
    else sparing.by_changing_nothing(region, plan)
    else sparing.by_undoing_one_cut(region, plan, edit finder)
    else upgrades.by_taking_free_restorations(region, plan)
}
