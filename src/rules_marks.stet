// What the marks mean, and the promises that compare only the plans which obey them.
part of rules

pub spec fn obeys_mark(region: Region, modes: [Mode], number: Int) -> Bool {
  0 <= number < modes.size
    and number < region.services.size
    and match region.services[number].mark {
      none => true
      some(:lost) => modes[number] == :stopped
      some(:keep) => modes[number] != :stopped
      some(:keep_full) => modes[number] == :full
    }
}

pub spec fn obeys_marks(region: Region, modes: [Mode]) -> Bool {
  every number in 0..region.services.size { obeys_mark(region, modes, number) }
}

pub spec fn is_allowed(region: Region, modes: [Mode]) -> Bool {
  is_valid(region, modes) and obeys_marks(region, modes)
}

// Enough capacity would let these modes run, without what's lost.
pub spec fn is_possible(region: Region, modes: [Mode]) -> Bool {
  honors_dependencies(region, modes) and every number, service in region.services {
    service.mark != :lost or modes[number] == :stopped
  }
}

pub spec fn is_at_most(modes: [Mode], limits: [Mode]) -> Bool {
  modes.size == limits.size
    and every number in 0..modes.size { Int(modes[number]) <= Int(limits[number]) }
}

// `modes` cuts some service, and starts and upgrades none.
pub spec fn only_cuts(now: [Mode], modes: [Mode]) -> Bool {
  is_at_most(modes, now) and modes != now
}

// `best` has each service's best mode that isn't ruled out.
pub spec fn are_best_modes(region: Region, best: [Mode]) -> Bool {
  is_possible(region, best) and every other: List<Mode> {
    if is_possible(region, other) { is_at_most(other, best) }
  }
}

// It's possible, and obeys the marks of the services that are more important than `named`.
pub spec fn obeys_before(region: Region, modes: [Mode], named: Int) -> Bool {
  is_possible(region, modes) and every number in 0..region.services.size {
    if is_more_important(region, number, named) { obeys_mark(region, modes, number) }
  }
}

pub spec fn obeys_through(region: Region, modes: [Mode], named: Int) -> Bool {
  obeys_before(region, modes, named) and obeys_mark(region, modes, named)
}

// `named` is kept, the marks before it can be met, and `reason` is true of its own.
pub spec fn is_to_blame(region: Region, named: Int, reason: Reason) -> Bool {
  0 <= named < region.services.size
    and region.services[named].is_kept()
    and (any modes: List<Mode> {
      is_valid(region, modes) and obeys_before(region, modes, named)
    })
    and match reason {
      :needs_lost => every modes: List<Mode> { not obeys_through(region, modes, named) }
      :no_room => (any modes: List<Mode> { obeys_through(region, modes, named) })
        and every modes: List<Mode> {
          not (is_valid(region, modes) and obeys_through(region, modes, named))
        }
      :cut_short => not is_small(region)
    }
}

// These five are `is_best` and its variants in rules.stet, among the plans that obey the marks.
pub spec fn is_best_allowed(region: Region, modes: [Mode]) -> Bool {
  every other: List<Mode> {
    if is_allowed(region, other) { not is_better(region, other, modes) }
  }
}

pub spec fn is_best_allowed_up_to(region: Region, modes: [Mode], named: Size?) -> Bool {
  doubt = named else return is_best_allowed(region, modes)
  doubt < modes.size and modes[doubt] == :stopped and every other: List<Mode> {
    every number in 0..region.services.size {
      if is_allowed(region, other) and outranks(region, number, doubt) {
        not gains(region, other, modes, number)
      }
    }
  }
}

pub spec fn is_best_allowed_for(region: Region, modes: [Mode], guide: [Mode]) -> Bool {
  every other: List<Mode> {
    if is_allowed(region, other) and follows(region, other, guide) {
      not is_better(region, other, modes)
    }
  }
}

pub spec fn is_best_allowed_with_no_trade_off_in_full(region: Region, modes: [Mode]) -> Bool {
  is_best_allowed_for(region, modes, [])
}

pub spec fn is_best_allowed_with_same_trade_offs(region: Region, modes: [Mode]) -> Bool {
  is_best_allowed_for(region, modes, modes)
}

// Of the services that are more important than `named`, it runs just those that the best plan does.
pub spec fn agrees_with_best(region: Region, modes: [Mode], named: Int) -> Bool {
  every best: List<Mode> {
    if is_allowed(region, best) and is_best_allowed(region, best) {
      every number in 0..region.services.size {
        if outranks(region, number, named) { runs(modes, number) == runs(best, number) }
      }
    }
  }
}
