import ./model
import ./outage { Service }
import ./samples { cpu, crowded, on, service, with_cpu }

test "each service's share, and the total, are what the spec's words add up to" {
  for seed in 0..1000 {
    given = model.random_outage(seed, :free)
    made = plan(given)
    modes = made.services.map(decision => decision.mode)

    expect made.services.map(decision => decision.name) == given.services.map(listed => listed.name)
    expect model.amounts(made.capacity) == model.limits(given)
    expect model.amounts(made.usage) == model.usage(given, modes)
    for number, decision in made.services {
      expect model.amounts(decision.base.plus(decision.load))
        == model.usage_of(given, modes, number)
    }
  }
}

test "any outage is either refused or given a valid plan" (given: Outage) {
  made = plan(given) catch _ { return }
  modes = made.services.map(decision => decision.mode)
  expect model.fits(given, modes) and model.unmet_needs(given, modes).is_empty()
}

test "the largest amounts are counted exactly among trade-offs" {
  third = Int.max_value() / 3
  given = with_cpu(2 * third - 1, [
    service("web", 1, cpu(third - 1), reduced: cpu(1, [on("cache")])),
    service("mail", 2, cpu(third)),
    service("cache", 3, cpu(third)),
  ])

  expect plan(each(given, crowded(given))).services[..3].map(decision => decision.mode)
    == [:full, :full, :stopped]
}

test "the largest amounts are counted exactly" {
  most = Int.max_value()
  services: List<Service> = [
    service("huge", 1, cpu(most - 1), reduced: cpu(most - 2)),
    service("tiny", 2, cpu(1)),
  ]

  expect plan(with_cpu(most, services)).usage.cpu == most
  expect plan(with_cpu(most - 1, services)).services.map(decision => decision.mode)
    == [:reduced, :full]
  expect plan(with_cpu(0, services)).restorations.map(next => next.extra.cpu)
    == [most - 2, most - 1, most]
}
