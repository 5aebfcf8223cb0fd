import ./choice
import ./model
import ./outage { Outage }
import ./samples { cpu, memory, on, service, with_cpu }

fn named_steps(given: Outage) -> List<Text> {
  region = Region.of(given)
  steps(region, choice.choose(region).plan.modes)
    .map(step => { step.map(number => region.services[number].name).join("+") })
}

test "callers go down before their dependencies, and come up after them" {
  given = with_cpu(2, [
    service("old-db", 9, cpu(5)),
    service("old-web", 8, cpu(5, [on("old-db")])),
    service("new-web", 1, cpu(1, [on("new-db")]), current: :stopped),
    service("new-db", 7, cpu(1), current: :stopped),
  ])

  expect named_steps(given) == ["old-web", "old-db", "new-db", "new-web"]
}

test "the least important goes down first, and the most important comes up first" {
  given = with_cpu(2, [
    service("b", 2, cpu(1), current: :stopped),
    service("y", 8, cpu(5)),
    service("a", 1, cpu(1), current: :stopped),
    service("z", 9, cpu(5)),
  ])

  expect named_steps(given) == ["z", "y", "a", "b"]
}

test "nothing changes if everything is as it should be" {
  expect named_steps(with_cpu(1, [service("a", 1, cpu(1))])) == []
}

test "services that need each other change in one step" {
  given = with_cpu(3, [
    service("dns", 1, cpu(1, [on("config")]), current: :stopped),
    service("config", 1, cpu(1, [on("dns")]), current: :stopped),
    service("web", 1, cpu(1, [on("dns")]), current: :stopped),
  ])

  expect named_steps(given) == ["dns+config", "web"]
}

test "a fallback with no room starts in the step that frees its room" {
  given = with_cpu(2, [
    service("web", 1, cpu(9, [on("cache")]), reduced: cpu(1, [on("static")])),
    service("static", 2, cpu(1), current: :stopped),
    service("cache", 3, cpu(1)),
  ])

  expect named_steps(given) == ["web+static", "cache"]
}

test "services that each need the other's room swap in one step" {
  given = with_cpu(100, [
    service("a", 1, cpu(100), reduced: memory(100), current: :reduced),
    service("b", 1, memory(100), reduced: cpu(100), current: :reduced),
  ])

  expect steps(Region.of(given), [:full, :full]) == [[0, 1]]
}

test "the steps reach any valid plan, and none breaks a dependency or adds to an overload" {
  for seed in 0..1000 {
    given = model.random_outage(seed, if seed % 2 == 0 { :nested } else { :free })
    region = Region.of(given)
    for target in model.valid_plans(given) {
      var modes = given.services.map(service => service.current)
      for step in steps(region, target) {
        (unmet, used) = (model.unmet_needs(given, modes), model.usage(given, modes))
        for number in step {
          expect modes[number] != target[number]
          modes[number] = target[number]
        }

        expect model.unmet_needs(given, modes).all(need => unmet.has(need))
        for at, amount in model.usage(given, modes) {
          expect amount <= used[at] or amount <= model.limits(given)[at]
        }
      }

      expect modes == target
    }
  }
}
