import ./drawing
import ./model
import ./samples { cpu, service, with_cpu }

test "with little effort, the services ahead of the first doubt run just as in the best plan" {
  set_time_limit(120s)
  var doubts = 0, misses = 0
  for seed in 0..100 {
    given = drawing.random_squeeze(seed)
    region = Region.of(given)
    (hurried, finished) = (
      attempt(region, Allocation.all_stopped(region), Effort.of(0)),
      attempt(region, Allocation.all_stopped(region), Effort.unlimited()),
    )

    expect first_doubt(region, finished.plan, finished.is_ruled_out) is none
    expect model.first_missed(given, finished.plan.modes) is none

    running = model.running_by_importance(given, hurried.plan.modes)
    best = model.running_by_importance(given, finished.plan.modes)
    doubt = first_doubt(region, hurried.plan, hurried.is_ruled_out)
    trusted = model.by_importance(given).find_where(service => doubt == service) else best.size
    expect running[..trusted] == best[..trusted] and running.get(trusted) != true

    doubts += Int(doubt is not none)
    misses += Int(running != best)
  }

  // The warning was needed in some of these, and wasn't given in all.
  expect 0 < misses and doubts < 100
}

test "a service that's stopped after the search is a doubt, and one that's started isn't" {
  region = Region.of(with_cpu(2, List.filled_by(3, at => service("s{at}", at, cpu(1)))))
  expect first_doubt(region, Allocation.of(region, [0], []), [false, true, false]) == 2
  expect first_doubt(region, Allocation.of(region, [2], []), [false, true, false]) == 0
  expect first_doubt(region, Allocation.of(region, [0, 2], []), [false, true, false]) is none
}
