import ./samples { cpu, on, service, with_cpu }

test "priority passes down a chain, but only from the modes that run" {
  region = Region.of(with_cpu(0, [
    service("disk", 7, cpu(1)),
    service("db", 8, cpu(1, [on("disk"), on("dns")])),
    service("web", 2, cpu(1, [on("db"), on("ads")]), reduced: cpu(1, [on("db")])),
    service("ads", 9, cpu(1, [on("db")])),
    service("dns", 1, cpu(1)),
  ]))

  expect inherited_priorities(region, [:full, :full, :full, :full, :full]) == [2, 2, 2, 2, 1]
  expect inherited_priorities(region, [:full, :full, :reduced, :full, :full]) == [2, 2, 2, 9, 1]
  expect inherited_priorities(region, [:full, :full, :stopped, :full, :full]) == [7, 8, 2, 9, 1]
}

test "priority passes round a cycle" {
  region = Region.of(with_cpu(0, [
    service("dns", 5, cpu(1, [on("config")])),
    service("config", -3, cpu(1, [on("dns")])),
  ]))

  expect inherited_priorities(region, [:full, :full]) == [-3, -3]
}
