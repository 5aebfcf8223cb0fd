// Follows a plan's steps or restorations, and holds each against the model.
import ./model
import ./outage { Mode, Outage }
import ./planner { Change, Restoration }

// Makes the changes as a person would, by the names and modes that they give.
pub fn make(given: Outage, edit modes: List<Mode>, changes: [Change]) {
  expect not changes.is_empty()
  for change in changes {
    number = model.position(given, change.service)
    expect modes[number] == change.from and change.to != change.from
    modes[number] = change.to
  }
}

// The steps lead from the current modes to `target`, and each one is safe.
pub fn expect_safe_steps(given: Outage, steps: [List<Change>], target: [Mode]) {
  var modes = model.modes_now(given)
  for step in steps {
    (before, unmet) = (copy modes, model.unmet_needs(given, modes))
    make(given, edit modes, step)
    expect model.unmet_needs(given, modes).all(need => unmet.has(need))
    expect model.leaves_working(given, before, modes)
    expect model.worse_overloads(given, before, modes) == []
  }

  expect modes == target
}

// The restorations lead from `planned` up to `best`. Each one honors the dependencies, and asks for
// exactly the capacity that it lacks.
pub fn expect_exact_restorations(
  given: Outage,
  restorations: [Restoration],
  planned: [Mode],
  best: [Mode],
) {
  var modes = copy planned
  for next in restorations {
    expect next.changes.all(change => Int(change.to) > Int(change.from))
    make(given, edit modes, next.changes)
    expect model.unmet_needs(given, modes).is_empty() and model.is_at_least(best, modes)
    for at, amount in model.usage(given, modes) {
      expect model.amounts(next.extra)[at] == max(amount - model.limits(given)[at], 0)
    }
  }

  expect modes == best
}
