import ./drawing
import ./model
import ./samples { cpu, lost, on, service, with_cpu }

test "a loss rules out each mode that can't do without it, however indirectly" {
  region = Region.of(with_cpu(0, [
    service("export", 1, cpu(1, [on("reports")])),
    service("reports", 1, cpu(1, [on("web", :full)])),
    service("shop", 1, cpu(1, [on("web")])),
    service("web", 1, cpu(1, [on("db")]), reduced: cpu(1)),
    service("search", 1, cpu(1), reduced: cpu(1, [on("db")])),
    lost(service("db", 1, cpu(1))),
  ]))

  expect best_modes(region) == [:stopped, :stopped, :full, :reduced, :full, :stopped]
}

test "a cycle is only ruled out if it leads to what's lost" {
  (need, best) = each(("dns", Mode.full), ("db", Mode.stopped))
  region = Region.of(with_cpu(0, [
    service("dns", 1, cpu(1, [on("config")])),
    service("config", 1, cpu(1, [on("dns"), on(need)])),
    lost(service("db", 1, cpu(1))),
  ]))

  expect best_modes(region) == [best, best, :stopped]
}

test "the best modes are the best that any capacity would allow" {
  for seed in 0..1000 {
    given = drawing.with_marks(drawing.random_outage(seed, :free), seed)
    expect best_modes(Region.of(given)) == model.best_modes(given)
  }
}

test "a service that's left with one mode has no trade-off" {
  region = Region.of(with_cpu(0, [
    service("web", 1, cpu(2, [on("db")]), reduced: cpu(1, [on("cache")])),
    service("search", 1, cpu(2), reduced: cpu(1, [on("db")])),
    service("mail", 1, cpu(2), reduced: cpu(1, [on("cache")])),
    service("cache", 1, cpu(1)),
    lost(service("db", 1, cpu(1), reduced: cpu(2))),
  ]))

  expect region.trade_offs == [0, 1, 2, 4] and Narrowed.of(region).region.trade_offs == [2]
}

test "with no marks, nothing is taken out" {
  for seed in 0..300 {
    region = Region.of(drawing.random_outage(seed, :free))
    expect Narrowed.of(region).region == region
  }
}
