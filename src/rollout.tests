import ./choice
import ./drawing
import ./model
import ./outage { Outage, Service }
import ./planner { Change }
import ./region { named_first }
import ./replay
import ./samples { cpu, memory, on, service, with_cpu }

// Each step to `target`, as the names of its services. The target is the planner's unless it's
// given.
fn named_steps(given: Outage, first: List<Text> = [], target: List<Mode>? = none) -> List<Text> {
  region = Region.of(given)
  modes = target else choice.choose(region).plan.modes
  steps(region, modes, named_first(Outage { ..given, first }))
    .map(step => step.map(number => region.services[number].name).join("+"))
}

fn after_step(modes: [Mode], target: [Mode], step: [Size]) -> List<Mode> {
  var after = copy modes
  for number in step { after[number] = target[number] }
  after
}

test "callers go down before their dependencies, and come up after them" {
  given = with_cpu(2, [
    service("old-db", 9, cpu(5)),
    service("old-web", 8, cpu(5, [on("old-db")])),
    service("new-web", 1, cpu(1, [on("new-db")]), current: :stopped),
    service("new-db", 7, cpu(1), current: :stopped),
  ])

  expect named_steps(given) == ["old-web", "old-db", "new-db", "new-web"]
}

test "the least important goes down first, and the most important comes up first" {
  given = with_cpu(2, [
    service("b", 2, cpu(1), current: :stopped),
    service("y", 8, cpu(5)),
    service("a", 1, cpu(1), current: :stopped),
    service("z", 9, cpu(5)),
  ])

  expect named_steps(given) == ["z", "y", "a", "b"]
}

test "nothing changes if everything is as it should be" {
  expect named_steps(with_cpu(1, [service("a", 1, cpu(1))])) == []
}

test "services that need each other change in one step" {
  given = with_cpu(3, [
    service("dns", 1, cpu(1, [on("config")]), current: :stopped),
    service("config", 1, cpu(1, [on("dns")]), current: :stopped),
    service("web", 1, cpu(1, [on("dns")]), current: :stopped),
  ])

  expect named_steps(given) == ["dns+config", "web"]
}

test "a fallback with no room starts in the step that frees its room" {
  given = with_cpu(2, [
    service("web", 1, cpu(9, [on("cache")]), reduced: cpu(1, [on("static")])),
    service("static", 2, cpu(1), current: :stopped),
    service("cache", 3, cpu(1)),
  ])

  expect named_steps(given) == ["web+static", "cache"]
}

test "services that each need the other's room swap in one step" {
  given = with_cpu(100, [
    service("a", 1, cpu(100), reduced: memory(100), current: :reduced),
    service("b", 1, memory(100), reduced: cpu(100), current: :reduced),
  ])

  expect steps(Region.of(given), [:full, :full]) == [[0, 1]]
}

fn expect_safe_steps_to_every_plan(given: Outage) {
  (region, now) = (Region.of(given), model.modes_now(given))
  for target in model.valid_plans(given) {
    made = steps(region, target, named_first(given)).map(step => step.map(number => {
      Change { service: given.services[number].name, from: now[number], to: target[number] }
    }))

    replay.expect_safe_steps(given, made, target)
  }
}

test "the steps reach any valid plan, and none breaks a dependency or adds to an overload" {
  has_names = each(false, true)
  for seed in 0..1000 {
    given = drawing.random_outage(seed, if seed % 2 == 0 { :nested } else { :free })
    expect_safe_steps_to_every_plan(if has_names { drawing.with_first(given, seed) } else { given })
  }
}

test "named changes go first, in order, and a name with no change is passed over" {
  given = with_cpu(12, [
    service("same", 0, cpu(0)),
    service("a", 1, cpu(1), current: :stopped),
    service("b", 2, cpu(11), current: :stopped),
    service("y", 8, cpu(5)),
    service("z", 9, cpu(5)),
  ])

  expect named_steps(given, ["same"]) == ["z", "y", "a", "b"]
  expect named_steps(given, ["a", "same", "y", "a"]) == ["a", "y", "z", "b"]
}

test "a named change comes after what it waits for, and before all else" {
  given = with_cpu(5, [
    service("old-db", 6, cpu(6)),
    service("old-web", 7, cpu(6, [on("old-db")])),
    service("old-api", 8, cpu(6, [on("old-db")])),
    service("batch", 9, cpu(6)),
    service("mail", 1, cpu(0), current: :stopped),
    service("new-web", 2, cpu(0, [on("new-db")]), current: :stopped),
    service("new-db", 7, cpu(0), current: :stopped),
  ])

  expect named_steps(given, ["old-db", "new-web"])
    == ["old-api", "old-web", "old-db", "new-db", "new-web", "batch", "mail"]
  expect named_steps(given, ["old-db", "mail", "old-web"])
    == ["old-web", "old-api", "old-db", "mail", "batch", "new-db", "new-web"]
}

test "a named dependency waits for a caller that's making do with less of it" {
  given = with_cpu(0, [
    service("web", 1, cpu(1, [on("db", :full)])),
    service("db", 2, cpu(2), reduced: cpu(1), current: :reduced),
  ])

  expect named_steps(given, ["db"]) == ["web", "db"]
}

test "a named service takes its cycle with it, and the step reads the same" {
  given = with_cpu(3, [
    service("web", 0, cpu(1), current: :stopped),
    service("dns", 1, cpu(1, [on("config")]), current: :stopped),
    service("config", 1, cpu(1, [on("dns")]), current: :stopped),
  ])

  expect named_steps(given, ["config"]) == ["dns+config", "web"]
}

test "a named start waits for just as much room as it needs, and nothing else takes that" {
  given = with_cpu(10, [
    service("web", 1, cpu(1), current: :stopped),
    service("status", 2, cpu(4), current: :stopped),
    service("mail", 3, cpu(5), current: :stopped),
    service("x", 6, cpu(3)),
    service("y", 7, cpu(3)),
    service("z", 8, cpu(5)),
    service("archive", 9, memory(101)),
  ])

  expect named_steps(given, ["status"]) == ["z", "status", "archive", "y", "x", "web", "mail"]
  expect named_steps(given, ["status", "x", "archive"])
    == ["x", "z", "status", "archive", "y", "web", "mail"]
}

test "a named start doesn't wait for an overload that it adds nothing to" {
  given =
    with_cpu(1, [service("status", 1, memory(1), current: :stopped), service("batch", 9, cpu(5))])

  expect named_steps(given, ["status"]) == ["status", "batch"]
}

test "room is made for what a named change waits for, and for what would make the room" {
  given = with_cpu(5, [
    service("mail", 0, cpu(0), current: :stopped),
    service("status", 1, cpu(0, [on("db")]), current: :stopped),
    service("db", 2, cpu(5), current: :stopped),
    service("index", 3, cpu(5), reduced: memory(100)),
    service("archive", 9, memory(100)),
  ])

  expect named_steps(given, ["status"]) == ["archive", "index", "db", "status", "mail"]
}

test "where only a shared step frees the room, other starts don't go ahead of it" {
  given = with_cpu(3, [
    service("mail", 0, cpu(0), current: :stopped),
    service("status", 1, cpu(1), current: :stopped),
    service("web", 2, cpu(9), reduced: cpu(1, [on("static")])),
    service("static", 3, cpu(1), current: :stopped),
  ])

  expect named_steps(given, ["status"]) == ["web+static", "status", "mail"]
}

test "a named change takes a step with it that it would share anyway, and joins no other" {
  services: List<Service> = [
    service("web", 1, cpu(9), reduced: cpu(1, [on("static")])),
    service("static", 2, cpu(1), current: :stopped),
    service("batch", 9, cpu(20)),
  ]

  name = each("web", "static")
  expect named_steps(with_cpu(2, services)) == ["batch", "web+static"]
  expect named_steps(with_cpu(2, services), [name]) == ["web+static", "batch"]

  // Here the standby has room of its own once batch has stopped.
  roomy = Region.of(with_cpu(10, services))
  expect steps(roomy, [:reduced, :full, :stopped], [0]) == [[2], [1], [0]]
}

// Whether it's safe to make these changes next, as one step, where no dependency is lacking.
fn is_safe_next(given: Outage, modes: [Mode], target: [Mode], step: [Size]) -> Bool {
  after = after_step(modes, target, step)
  model.unmet_needs(given, after).is_empty() and model.worse_overloads(given, modes, after) == []
}

test "the next named change goes whenever it safely can, and the others follow by the usual rules" {
  set_time_limit(120s)
  for seed in 0..1500 {
    given = drawing.with_first(drawing.random_outage(seed, :free), seed)
    (region, first) = (Region.of(given), named_first(given))
    for target in model.valid_plans(given) {
      (made, usual) = (steps(region, target, first), steps(region, target))
      var modes = model.modes_now(given), done = 0
      while first.first_where(number => modes[number] != target[number]) is some(named) {
        step = made[done]

        // Where a dependency is lacking already, a change waits so as not to make that worse.
        if model.unmet_needs(given, modes).is_empty() {
          if is_safe_next(given, modes, target, [named]) { expect step == [named] }
          if step.size > 1 {
            expect not step.any(number => is_safe_next(given, modes, target, [number]))
          }

          shared = usual.first_where(other => other.has(named)) else panic("it has a change")
          if done == 0 and is_safe_next(given, modes, target, shared) {
            expect step.all(number => shared.has(number))
              or shared.any(number => is_safe_next(given, modes, target, [number]))
          }
        }

        for number in step { modes[number] = target[number] }
        done += 1
      }

      var later = copy given
      for number, edit listed in later.services { listed.current = modes[number] }
      expect made[done..] == steps(Region.of(later), target)
    }
  }
}

test "no step starts or upgrades a service that won't work, or breaks one that worked" {
  set_time_limit(120s)
  has_names = each(false, true)
  for seed in 0..1000 {
    given = drawing.with_marks(drawing.random_outage(seed, :free, 6), seed, one_in: 6)
    expect_safe_steps_to_every_plan(if has_names { drawing.with_first(given, seed) } else { given })
  }
}

test "an upgrade waits for a stopped service further down, and a broken service's cut doesn't" {
  given = with_cpu(100, [
    service("web", 1, cpu(2, [on("api")]), reduced: cpu(1), current: :reduced),
    service("api", 2, cpu(2, [on("db")]), reduced: cpu(1, [on("db")])),
    service("db", 3, cpu(1, [on("disk")])),
    service("disk", 4, cpu(1), current: :stopped),
  ])

  target: List<Mode> = [:full, :reduced, :full, :full]
  expect named_steps(given, target: target) == ["api", "disk", "web"]

  // Api's cut mends nothing, so it doesn't go ahead of the named change.
  expect named_steps(given, ["web"], target) == ["disk", "web", "api"]
}

test "running services that need only each other work, so nothing waits for their changes" {
  given = with_cpu(100, [
    service("web", 1, cpu(1, [on("dns")]), current: :stopped),
    service("dns", 2, cpu(2, [on("config")]), reduced: cpu(1, [on("config")]), current: :reduced),
    service("config", 3, cpu(1, [on("dns")])),
  ])

  expect named_steps(given, target: [:full, :full, :full]) == ["web", "dns"]
}

test "changes that wait for each other through a running service share a step, in their turn" {
  given = with_cpu(100, [
    service("dns", 1, cpu(1, [on("config")]), current: :stopped),
    service("config", 2, cpu(1, [on("vault")])),
    service("vault", 3, cpu(1, [on("dns")]), current: :stopped),
    service("mail", 4, cpu(1), current: :stopped),
  ])

  target = model.all_in_full(given)
  expect named_steps(given, each([], ["vault"]), target) == ["dns+vault", "mail"]
}

test "a broken service's cut only waits for repairs once the service works" {
  given = with_cpu(100, [
    service("web", 1, cpu(2, [on("cache")]), reduced: cpu(1, [on("db")])),
    service("cache", 2, cpu(1), current: :stopped),
    service("db", 3, cpu(1, [on("disk")])),
    service("disk", 4, cpu(1), current: :stopped),
  ])

  target: List<Mode> = [:reduced, :full, :full, :full]
  expect named_steps(given, ["web"], target) == ["web", "disk", "cache"]
  expect named_steps(given, ["cache", "web"], target) == ["cache", "disk", "web"]
}

test "a named cut that's mended by what it waits for still goes ahead of unnamed ones" {
  given = with_cpu(100, [
    service("web", 1, cpu(2, [on("cache")]), reduced: cpu(1, [on("cache"), on("db")])),
    service("cache", 2, cpu(1), current: :stopped),
    service("db", 3, cpu(1, [on("disk")])),
    service("disk", 4, cpu(1), current: :stopped),
    service("batch", 9, cpu(1)),
  ])

  target: List<Mode> = [:reduced, :full, :full, :full, :stopped]
  expect named_steps(given, ["web"], target) == ["cache", "disk", "web", "batch"]
}

// Whether this change could be made next by itself, even where dependencies are lacking already.
fn can_go_alone(given: Outage, modes: [Mode], target: [Mode], number: Size) -> Bool {
  after = after_step(modes, target, [number])
  is_cut = target[number].level < modes[number].level
  is_awaited = model.unmet_needs(given, after).any(((caller, mode, at)) => {
    needs = model.profile_of(given.services[caller], mode).needs
    caller == number or (is_cut and model.position(given, needs[at].service) == number)
  })

  not is_awaited
    and model.leaves_working(given, modes, after)
    and model.worse_overloads(given, modes, after) == []
}

test "where services don't work, each step is still the first by the rules that's safe" {
  set_time_limit(120s)
  has_names = each(false, true)
  for seed in 0..1000 {
    given = drawing.with_marks(drawing.random_outage(seed, :free, 6), seed, one_in: 6)
    (region, now) = (Region.of(given), model.modes_now(given))
    first = if has_names { named_first(drawing.with_first(given, seed)) } else { [] }
    for target in model.valid_plans(given) {
      order = ranking.by_inherited_priority(region, target)
      cuts = order.filter(number => target[number].level < now[number].level)
      usual = cuts.reversed() + order.filter(number => target[number].level > now[number].level)
      var modes = copy now
      for step in steps(region, target, first) {
        possible = usual.filter(
          number => modes[number] != target[number] and can_go_alone(given, modes, target, number)
        )

        if step.size > 1 { expect not step.any(number => possible.has(number)) }
        if first.first_where(number => modes[number] != target[number]) is some(named) {
          if possible.has(named) { expect step == [named] }
        } else if step.size == 1 {
          expect step[0] == possible[0]
        }

        for number in step { modes[number] = target[number] }
      }
    }
  }
}

// This change, and all that can't come after it, in a region where no dependency is lacking.
fn with_all_awaited(given: Outage, modes: [Mode], target: [Mode], number: Size) -> List<Size> {
  var found: List<Size> = [number], after = copy modes
  loop {
    for other in found { after[other] = target[other] }
    (caller, mode, at) = model.unmet_needs(given, after).first() else return found
    needs = model.profile_of(given.services[caller], mode).needs
    found.push(if found.has(caller) { model.position(given, needs[at].service) } else { caller })
  }
}

test "no unnamed change makes room while a named one, or what that waits for, could" {
  set_time_limit(120s)
  var checked = 0
  for seed in 0..6000 {
    // With a quarter of its processors gone, the region has cuts to make and no room.
    var given = drawing.with_first(drawing.with_first(drawing.random_snug(seed), seed), -seed)
    given.capacity.cpu = given.capacity.cpu * 3 / 4
    for edit listed in given.services { listed.mark = none }

    (region, first) = (Region.of(given), named_first(given))
    target = choice.choose(region).plan.modes
    var modes = model.modes_now(given)
    for step in steps(region, target, first) {
      left = first.filter(number => modes[number] != target[number])
      named = left.first() else break
      used = model.usage(given, modes)
      if with_all_awaited(given, modes, target, named) == [named] {
        lacking = model.worse_overloads(given, modes, after_step(modes, target, [named]))
        var allowed = List<Size>()
        for later in left {
          awaited = with_all_awaited(given, modes, target, later)
          allowed.push(later)
          eased = model.usage(given, after_step(modes, target, [later]))
          if awaited.has(named) or not lacking.any(at => eased[at] < used[at]) { continue }

          allowed += awaited
          if awaited.any(number => is_safe_next(given, modes, target, [number])) {
            expect step.any(number => allowed.has(number))
            checked += Int(awaited.size > 1)
            break
          }
        }
      }

      for number in step { modes[number] = target[number] }
    }
  }

  expect checked > 30
}

test "named cuts make room in the order named, unless one has to come after the named start" {
  given = with_cpu(100, [
    service("status", 1, cpu(1), current: :stopped),
    service("web", 2, cpu(0, [on("db", :full)]), reduced: cpu(0)),
    service("db", 3, cpu(40), reduced: cpu(0)),
    service("app", 4, cpu(0, [on("index", :full)]), reduced: cpu(0)),
    service("index", 5, cpu(30), reduced: cpu(0, [on("status")])),
    service("mail", 9, cpu(30), reduced: cpu(0)),
  ])

  target = [Mode.full] + List.filled(5, Mode.reduced)
  expect named_steps(given, ["status", "db", "mail"], target)[..3] == ["web", "db", "status"]
  expect named_steps(given, ["status", "mail", "db"], target)[..2] == ["mail", "status"]
  expect named_steps(given, ["status", "index"], target)[..2] == ["mail", "status"]
}

test "a named cut that makes room takes a step with it that it would share anyway" {
  given = with_cpu(3, [
    service("status", 1, cpu(1), current: :stopped),
    service("web", 2, cpu(9), reduced: cpu(1, [on("static")])),
    service("static", 3, cpu(1), current: :stopped),
    service("batch", 9, cpu(20)),
  ])

  expect named_steps(given, ["status", "web"]) == ["web+static", "batch", "status"]
}
