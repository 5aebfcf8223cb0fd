// Why a plan for the narrowed region can stand for a real one, and the other way round.
//
// Each mode there takes and needs just what the actual mode does. So a plan is valid in one region
// if it is in the other, and two plans compare alike in both.
part of narrowing

// `modes` is `other`, except that it may run what can't run, which is free in the narrowed region.
pub spec fn Narrowed.stands_for(self, modes: [Mode], other: [Mode]) -> Bool {
  modes.size == @best.size and other.size == @best.size and every number in 0..@best.size {
    modes[number] == other[number] or (@best[number] == :stopped and modes[number] == :full)
  }
}

// The plan that stands for `other`, and runs all that's free.
pub fn Narrowed.lifted(self, other: [Mode]) -> List<Mode> {
  claim result.size == other.size and every number, mode in result {
    mode == if @best.get(number) == :stopped { Mode.full } else { other[number] }
  }

  List.filled_by(other.size, number => {
    if @best.get(number) == :stopped { Mode.full } else { other[number] }
  })
}

proof fn same_totals(left: Narrowed, modes: [Mode], other: [Mode]) {
  require honors_dependencies(left.region, modes) and other.size == modes.size
  require every number in 0..modes.size {
    other[number] == modes[number].at_most(left.best[number])
  }

  claim every resource: Resource {
    total(left.region, modes, resource) == total(left.written, other, resource)
  } by {
    sum_same(
      range_list(0, modes.size),
      number => rules.cost_of(left.region, modes, number, resource),
      number => rules.cost_of(left.written, other, number, resource),
    )
  }
}

pub proof fn actual_is_possible(left: Narrowed, modes: [Mode], other: [Mode]) {
  require honors_dependencies(left.region, modes) and left.is_actual(other, modes)
  claim is_possible(left.written, other)
  claim every resource: Resource {
    total(left.region, modes, resource) == total(left.written, other, resource)
  }

  same_totals(left, modes, other)
}

pub proof fn stand_in_is_valid(left: Narrowed, modes: [Mode], other: List<Mode>) {
  require is_valid(left.written, other) and is_possible(left.written, other)
  require left.stands_for(modes, other)
  require not left.holds_full or rules.obeys_marks(left.written, other)
  claim is_valid(left.region, modes)

  prove rules.is_at_most(other, left.best)
  prove honors_dependencies(left.region, modes)

  same_totals(left, modes, other)
}

proof fn gains_alike(left: Narrowed, modes: [Mode], actual: [Mode], other: List<Mode>) {
  require left.holds_full and is_allowed(left.written, other) and left.is_actual(actual, modes)
  claim is_valid(left.region, left.lifted(other))
  claim every number in 0..modes.size {
    if gains(left.written, other, actual, number) {
      left.best[number] != :stopped and gains(left.region, left.lifted(other), modes, number)
    }
  }

  claim every guide: List<Mode> {
    if rules.follows(left.written, other, guide) {
      rules.follows(left.region, left.lifted(other), guide)
    }
  }

  stand_in_is_valid(left, left.lifted(other), other)
}

// The ways in which a plan is the best in the narrowed region hold among the plans that obey the
// marks.
pub proof fn best_carries_over(
  left: Narrowed,
  modes: List<Mode>,
  actual: List<Mode>,
  named: Size?,
) {
  require left.holds_full and left.is_actual(actual, modes) and is_allowed(left.written, actual)
  require is_valid(left.region, modes) and rules.is_best_up_to(left.region, modes, named)
  require rules.is_best_with_no_trade_off_in_full(left.region, modes)
    and rules.is_best_with_same_trade_offs(left.region, modes)
  claim rules.is_best_allowed_with_no_trade_off_in_full(left.written, actual)
  claim rules.is_best_allowed_with_same_trade_offs(left.written, actual)
  claim rules.is_best_allowed_up_to(left.written, actual, named)
  claim if named is some(doubt) { left.best[doubt] != :stopped }

  runs_what_is_free(left, modes, actual)
  prove every other: List<Mode> {
    if is_allowed(left.written, other) and rules.follows(left.written, other, []) {
      not is_better(left.written, other, actual)
    }
  } by {
    gains_alike(left, modes, actual, other)
  }

  prove every other: List<Mode> {
    if is_allowed(left.written, other) and rules.follows(left.written, other, actual) {
      not is_better(left.written, other, actual)
    }
  } by {
    gains_alike(left, modes, actual, other)
    prove rules.follows(left.region, left.lifted(other), modes)
  }

  if named is some(doubt) {
    prove every other: List<Mode> {
      if is_allowed(left.written, other) {
        every number in 0..modes.size {
          if rules.outranks(left.written, number, doubt) {
            not gains(left.written, other, actual, number)
          }
        }
      }
    } by {
      // Its stand-in would gain the same service in the narrowed region.
      gains_alike(left, modes, actual, other)
    }
  } else {
    prove every other: List<Mode> {
      if is_allowed(left.written, other) { not is_better(left.written, other, actual) }
    } by {
      gains_alike(left, modes, actual, other)
    }
  }
}

// Otherwise the same plan with them would be better.
proof fn runs_what_is_free(left: Narrowed, modes: List<Mode>, actual: List<Mode>) {
  require left.is_actual(actual, modes) and is_allowed(left.written, actual)
  require rules.is_best_with_same_trade_offs(left.region, modes)
  claim every number in 0..modes.size { left.best[number] != :stopped or modes[number] != :stopped }

  other = left.lifted(actual)
  stand_in_is_valid(left, other, actual)
  prove every number in 0..modes.size {
    if left.best[number] == :stopped and modes[number] == :stopped {
      gains(left.region, other, modes, number)
    }
  }
}

pub proof fn no_worse_carries_over(left: Narrowed, modes: [Mode], actual: [Mode]) {
  require left.holds_full and left.is_actual(actual, modes)
  require rules.is_no_worse_than_now(left.region, modes)
  claim not rules.obeys_marks(left.written, rules.current_modes(left.written))
    or rules.is_no_worse_than_now(left.written, actual)

  now = rules.current_modes(left.written)
  if is_allowed(left.written, now) {
    gains_alike(left, modes, actual, now)
    prove left.lifted(now) == rules.current_modes(left.region)
  }
}

pub proof fn all_fits_carries_over(left: Narrowed, modes: [Mode], actual: [Mode]) {
  require left.is_actual(actual, modes) and rules.is_full_if_all_fits(left.region, modes)
  claim if is_valid(left.written, left.best) { actual == left.best }

  all_full = List.filled(modes.size, Mode.full)
  same_totals(left, all_full, left.best)
}
