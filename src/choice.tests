import ./drawing
import ./greedy
import ./model
import ./narrowing { Narrowed }
import ./outage { Capacity, Dependency, Mode, Outage, Service }
import ./samples { cpu, cpu_and_memory, crowded, memory, on, service, with_cpu }

fn modes(given: Outage) -> List<Mode> { choose(Region.of(given)).plan.modes }

// The search always finishes in regions that are small enough to check. So this can also plan them
// as if it had given up at once, which leaves improvement.stet to keep the promises.
fn modes_if(is_cut_short: Bool, given: Outage) -> List<Mode> {
  region = Region.of(given)
  if not is_cut_short or region.trade_offs.size <= search.max_trade_offs { return modes(given) }
  as_if_cut_short(region)
}

fn as_if_cut_short(region: Region, guide: [Mode] = []) -> List<Mode> {
  var effort = Effort.for_guesses()
  start = greedy.upgraded(region, greedy.first_guess(region, guide, edit effort), edit effort)
  improvement.improved(region, start, false, edit effort).modes
}

test "a dependency is as important as the service that needs it" {
  given = with_cpu(10, [
    service("search", 2, cpu(5)),
    service("checkout", 1, cpu(5, [on("db")])),
    service("db", 9, cpu(5)),
  ])

  expect modes(given) == [:stopped, :full, :full]
}

test "a service that can't run holds nothing for its dependencies" {
  given = with_cpu(5, [
    service("search", 2, cpu(5)),
    service("checkout", 1, cpu(5, [on("db")])),
    service("db", 9, cpu(5)),
  ])

  expect modes(given) == [:full, :stopped, :stopped]
}

test "in a tie, what's running stays, and otherwise the first listed wins" {
  (first, second) = (service("first", 1, cpu(1)), service("second", 1, cpu(1)))
  expect modes(with_cpu(1, [first, second])) == [:full, :stopped]
  expect modes(with_cpu(1, [service("down", 1, cpu(1), current: :stopped), second]))
    == [:stopped, :full]
}

test "with no capacity only what's free runs, and with no services there's nothing to choose" {
  expect modes(with_cpu(0, [service("a", 1, cpu(1)), service("b", 2, cpu(0))])) == [:stopped, :full]
  expect modes(with_cpu(0, [])) == []
}

test "no valid plan runs more important services" {
  shape = each(drawing.Shape.all)
  for seed in 0..1000 {
    given = drawing.random_outage(seed, shape)
    chosen = modes(given)
    plans = model.valid_plans(given)
    expect plans.has(chosen)
    expect plans.map(plan => model.running_by_importance(given, plan)).max()
      == model.running_by_importance(given, chosen)
  }
}

test "in a larger region with up to ten standbys, no plan runs more important services" {
  set_time_limit(120s)
  (regions, count, standbys) = each((100, 30, 3), (4, 16, 10))
  for seed in 0..regions {
    given = drawing.random_standbys(seed, count, standbys)
    expect model.running_by_importance(given, modes(given))
      == model.best_running(given, List.filled_by(standbys, number => number))
  }
}

test "the least important minimum comes before the most important upgrade" {
  services: List<Service> = [
    service("checkout", 1, cpu(6), reduced: cpu(2)),
    service("wiki", 9, cpu(4)),
  ]
  expect modes(with_cpu(9, services)) == [:reduced, :full]
  expect modes(with_cpu(10, services)) == [:full, :full]
}

test "what only a full mode needs can't use that priority to displace a minimum" {
  given = with_cpu(5, [
    service("checkout", 1, cpu(1, [on("ads")]), reduced: cpu(1)),
    service("ads", 9, cpu(4)),
    service("mail", 5, cpu(4)),
  ])

  expect modes(given) == [:reduced, :stopped, :full]
}

test "a dependency is upgraded at the priority that it inherits, after its caller" {
  services: List<Service> = [
    service("db", 9, cpu(2), reduced: cpu(1)),
    service("mail", 2, cpu(2), reduced: cpu(1)),
    service("checkout", 1, cpu(2, [on("db")]), reduced: cpu(1, [on("db")])),
  ]

  expect modes(with_cpu(4, services)) == [:reduced, :reduced, :full]
  expect modes(with_cpu(5, services)) == [:full, :reduced, :full]
}

test "room for one upgrade goes to the more important service, whichever made the room" {
  // Either one in full leaves enough processor for mail, and there's memory for only one.
  (full, reduced) = (cpu_and_memory(1, 60), cpu(2))
  (first, second) = each((1, 2), (2, 1))
  given = with_cpu(4, [
    service("a", first, full, reduced),
    service("b", second, full, reduced),
    service("mail", 3, cpu(1)),
  ])

  expect modes(given)
    == if first == 1 { [:full, :reduced, :full] } else { [:reduced, :full, :full] }
}

test "the upgrades go to the most important services that can have them" {
  shape = each(drawing.Shape.all)
  for seed in 0..1000 {
    given = drawing.random_outage(seed, shape)
    expect modes(given) == model.best_plan(given)
  }
}

test "no valid plan is as good for every service and better for one" {
  shape = each(drawing.Shape.all)
  for seed in 0..1000 {
    given = drawing.random_outage(seed, shape)
    chosen = modes(given)
    expect model.valid_plans(given).filter(plan => model.is_at_least(plan, chosen)) == [chosen]
  }
}

test "a service runs in full if only that fits" {
  expect modes(with_cpu(1, [service("web", 1, memory(1), reduced: cpu(2))])) == [:full]
}

test "an upgrade that frees capacity is made for a minimum, ahead of less important ones" {
  given = with_cpu(12, [
    service("web", 1, cpu(1, [on("db", load: 1)]), reduced: cpu(1, [on("db", load: 7)])),
    service("db", 1, cpu(1)),
    service("mail", 2, cpu(9)),
    service("wiki", 3, cpu(3)),
  ])

  expect modes(given) == [:full, :full, :full, :stopped]
}

test "a full mode that is no longer required gives way to a minimum" {
  // Only the reduced web needs the full db, and mail gets its room when both are switched.
  given = with_cpu(10, [
    service("web", 1, cpu(1, [on("db")]), reduced: cpu(2, [on("db", :full)])),
    service("db", 1, cpu(8), reduced: cpu(1)),
    service("mail", 2, cpu(8)),
  ])

  expect modes(given) == [:full, :reduced, :full]
}

test "whatever the modes cost, switching one service makes no room for a stopped one" {
  is_cut_short = each(false, true)
  is_crowded = each(false, true)

  // In the last of these, the first switch that helps is the wrong one.
  for seed in List.filled_by(1000, seed => seed) + [19050] {
    given = drawing.random_outage(seed, :free)
    chosen = copy modes_if(
      is_cut_short,
      if is_crowded { crowded(given) } else { given },
    )[..given.services.size]
    plans = model.valid_plans(given)
    expect plans.has(chosen)
    for plan in plans {
      changes = List.filled_by(plan.size, at => (chosen[at], plan[at])).filter(((a, b)) => a != b)
      if changes.any(((_, to)) => to == :stopped) { continue }

      starts = changes.count(((from, _)) => from == :stopped)
      expect not (starts == 1 and changes.size <= 2)
      expect changes != [(:reduced, :full)]
    }
  }
}

test "a standby isn't started at the cost of a more important service" {
  given = with_cpu(10, [
    service("web", 1, cpu(4), reduced: cpu(2, [on("static-cache")])),
    service("payments", 2, cpu(5)),
    service("static-cache", 9, cpu(4), current: :stopped),
  ])

  expect modes(given) == [:full, :full, :stopped]
}

test "a caller runs in full if that lets its dependency be reduced for another's minimum" {
  given = with_cpu(10, [
    service("web", 1, cpu(5, [on("db")]), reduced: cpu(2, [on("db", :full)])),
    service("db", 2, cpu(6), reduced: cpu(1)),
    service("mail", 3, cpu(4)),
  ])

  expect modes(given) == [:full, :reduced, :full]
}

test "a shared standby is done without, though no one caller's switch would free it" {
  given = with_cpu(12, [
    service("shop", 1, cpu(4), reduced: cpu(2, [on("static-cache")])),
    service("api", 1, cpu(4), reduced: cpu(2, [on("static-cache")])),
    service("payments", 2, cpu(4)),
    service("static-cache", 9, cpu(5), current: :stopped),
  ])

  expect modes(given) == [:full, :full, :full, :stopped]
}

test "a standby that ten services share is done without, for a more important service" {
  callers = List.filled_by(10, at => service("web{at}", 1, cpu(2), reduced: cpu(1, [on("cache")])))
  given = with_cpu(25, callers + [service("payments", 2, cpu(5)), service("cache", 9, cpu(15))])
  expect modes(given) == List.filled(11, Mode.full) + [:stopped]
}

test "a standby is started if that keeps another service up" {
  given = with_cpu(10, [
    service("web", 1, cpu(8), reduced: cpu(2, [on("static-cache")])),
    service("payments", 2, cpu(5)),
    service("static-cache", 9, cpu(3), current: :stopped),
  ])

  expect modes(given) == [:reduced, :full, :full]
}

test "a standby's memory isn't spent to save processors that aren't short" {
  given = Outage {
    capacity: Capacity { cpu: 100, memory: 16, storage: 100 },
    services: [
      service("search", 1, cpu_and_memory(8, 6), reduced: cpu_and_memory(3, 2, [on("snapshot")])),
      service("login", 2, cpu_and_memory(2, 8)),
      service("wiki", 5, cpu_and_memory(1, 3)),
      service("snapshot", 9, cpu_and_memory(1, 9), current: :stopped),
    ],
  }

  expect modes(given) == [:full, :full, :stopped, :stopped]
}

test "among many trade-offs, a standby that no caller needs any more gives up its place" {
  is_cut_short = each(false, true)
  var services: List<Service> = [
    service("web", 1, cpu(4), reduced: cpu(2, [on("static-cache")])),
    service("payments", 2, cpu(5)),
    service("static-cache", 9, cpu(4), current: :stopped),
  ]
  for at in 0..10 {
    services.push(service("job{at}", 3, cpu(0), reduced: memory(1)))
  }

  expect modes_if(is_cut_short, with_cpu(10, services))
    == [:full, :full, :stopped] + List.filled(10, Mode.full)
}

test "among many trade-offs, no service is stopped that less important ones could make room for" {
  is_cut_short = each(false, true)

  // In the last of these, the room is found by starting a service with no trade-off in full.
  for seed in List.filled_by(2000, seed => seed) + [46378] {
    given = drawing.random_outage(seed, :free, 6)
    chosen = copy modes_if(is_cut_short, crowded(given))[..given.services.size]
    expect model.valid_plans(given).filter(plan => model.displaces(given, chosen, plan)) == []
  }
}

test "in a larger region, no service is stopped for lesser ones, and no further upgrade fits" {
  set_time_limit(120s)
  is_cut_short = each(false, true)
  has_standbys = each(true, false)
  for seed in 0..100 {
    given = if has_standbys {
      drawing.random_standbys(seed, 30, 12)
    } else {
      drawing.random_outage(seed, :free, 40)
    }

    chosen = modes_if(is_cut_short, given)
    expect model.plainly_stopped_for_lesser_services(given, chosen) == []
    for number, mode in chosen {
      if mode == :reduced {
        expect not model.fits(given, model.upgraded(given, chosen, number))
      }
    }
  }
}

test "among many trade-offs, taking back one full mode makes no room for a stopped service" {
  set_time_limit(120s)
  is_cut_short = each(false, true)

  // In the last four, it's the services around the full mode that take the room.
  for seed in List.filled_by(40, seed => seed) + [519, 4855, 19871, 29735] {
    given = drawing.random_outage(seed, :free, 40)
    expect model.plainly_stopped_for_one_upgrade(given, modes_if(is_cut_short, given)) == []
  }
}

test "a service starts in full if that takes its dependency off a standby" {
  is_cut_short = each(false, true)
  given = with_cpu(7, [
    service("db", 1, cpu(5), reduced: cpu(1, [on("snapshots")])),
    service("web", 2, cpu(1, [on("db", :full)]), reduced: cpu(1)),
    service("snapshots", 9, cpu(6)),
  ])

  expect modes_if(is_cut_short, crowded(given))[..3] == [:full, :full, :stopped]
}

test "a service that needs many trade-offs gets each in the mode that spares what's short" {
  is_cut_short = each(false, true)
  var services = List<Service>(), needs = List<Dependency>()
  for at in 0..15 {
    services += [
      service("api{at}", 8, cpu(2), reduced: cpu(1, [on("standby{at}")])),
      service("standby{at}", 9, cpu(1, [on("disk{at}")])),
      service("disk{at}", 9, cpu(3)),
      service("index{at}", 8, cpu(5), reduced: cpu_and_memory(1, 1)),
    ]
    needs += [on("api{at}"), on("index{at}")]
  }

  services += [service("wiki", 2, cpu(40)), service("portal", 1, cpu(1, needs))]
  expect modes_if(is_cut_short, with_cpu(46, services)).last_items(2) == [:stopped, :full]
}

test "the model's search for mixes of modes misses no plan" {
  for seed in 0..300 {
    given = drawing.random_outage(seed, :free)
    all = model.by_importance(given)
    expect model.plans_running(given, all).sorted_by(plan => plan.map(mode => mode.level))
      == model.valid_plans(given).filter(plan => not plan.has(:stopped))
  }
}

test "in a tangle of trade-offs, a service gets less important ones' room in any mix of modes" {
  set_time_limit(120s)
  is_cut_short = each(false, true)
  for seed in 0..5000 {
    given = drawing.random_tangle(seed)
    chosen = modes_if(is_cut_short, given)
    expect model.fits(given, chosen) and model.unmet_needs(given, chosen).is_empty()
    expect model.stopped_for_lesser_services(given, chosen) == []
  }
}

test "among many trade-offs, upgrades that only make room together are taken back together" {
  is_cut_short = each(false, true)

  // Only the reduced web needs db and index in full, and each one's reduced mode needs room that
  // the other's full mode holds. The jobs add eight trade-offs, and can't be upgraded.
  services: List<Service> = [
    service("web", 1, cpu(0), reduced: cpu(0, [on("db", :full), on("index", :full)])),
    service("db", 2, cpu(6), reduced: memory(4)),
    service("index", 2, memory(6), reduced: cpu(4)),
    service("mail", 3, cpu_and_memory(2, 2)),
  ]
  jobs = List.filled_by(8, at => service("job{at}", 3, cpu(99), reduced: cpu(0, [on("web")])))
  given = Outage { capacity: Capacity { cpu: 6, memory: 6, storage: 0 }, services: services + jobs }

  expect modes_if(is_cut_short, given)[..4] == [:full, :reduced, :reduced, :full]
}

test "in a tangle of trade-offs, no upgrades keep out a service that would fit in any mix of modes" {
  set_time_limit(120s)
  is_cut_short = each(false, true)
  for seed in 0..5000 {
    given = drawing.random_tangle(seed)
    expect model.stopped_for_upgrades(given, modes_if(is_cut_short, given)) == []
  }
}

test "in a tangle of trade-offs, upgrades and less important services together keep none out" {
  set_time_limit(120s)
  is_cut_short = each(false, true)
  for seed in 0..2000 {
    given = drawing.random_tangle(seed)
    expect model.stopped_for_upgrades_and_lesser_services(given, modes_if(is_cut_short, given))
      == []
  }
}

test "without any of its optional upgrades, a plan would run the same services" {
  is_cut_short = each(false, true)
  for seed in 0..500 {
    given = if seed % 2 == 0 {
      drawing.random_tangle(seed)
    } else {
      drawing.random_outage(seed, :free)
    }

    region = Region.of(given)
    plan = Allocation.at_least(region, modes_if(is_cut_short, given))
    least = greedy.minimums(region, plan).modes
    expect model.running_by_importance(given, least)
      == model.running_by_importance(given, plan.modes)
    for number, listed in given.services {
      if least[number] != :full or listed.reduced is none { continue }
      var lower = copy least
      lower[number] = :reduced
      expect not (model.fits(given, lower) and model.unmet_needs(given, lower).is_empty())
    }
  }
}

test "a full mode is taken back for a service that needs the same upgrade as the reduced one" {
  is_cut_short = each(false, true)

  // Search is in full for the reduced web's sake. Reduced, it frees the index and pays for the db.
  given = with_cpu(9, [
    service("web", 1, cpu(0), reduced: cpu(0, [on("search", :full)])),
    service("search", 2, cpu(1, [on("index", :full)]), reduced: cpu(1, [on("db", :full)])),
    service("index", 2, cpu(7), reduced: cpu(1)),
    service("db", 2, cpu(4), reduced: cpu(1)),
    service("mail", 3, cpu(2, [on("db", :full)])),
  ])

  expect modes_if(is_cut_short, each(given, crowded(given)))[..5]
    == [:full, :reduced, :reduced, :full, :full]
}

test "in a tangle of trade-offs, no one upgrade keeps out a minimum, and no further upgrade fits" {
  is_cut_short = each(false, true)

  // In the last of these, two services swap modes, since each one's reduced mode needs the other.
  for seed in List.filled_by(1000, seed => seed) + [43007] {
    given = drawing.random_tangle(seed)
    chosen = modes_if(is_cut_short, given)
    expect model.plainly_stopped_for_one_upgrade(given, chosen) == []
    for number, mode in chosen {
      if mode == :reduced {
        expect not model.fits(given, model.upgraded(given, chosen, number))
      }
    }
  }
}

test "a service that needs many trade-offs gets the one mix of them that fits" {
  is_cut_short = each(false, true)

  // Each part takes processors in full, or as much memory reduced. 44 is three tens and two sevens.
  parts = List.filled_by(12, at => {
    size = if at < 6 { 10 } else { 7 }
    service("part{at}", 9, cpu(size), reduced: memory(size))
  })

  portal = service("portal", 1, cpu(0, parts.map(part => on(part.name))))
  given = Outage {
    capacity: Capacity { cpu: 44, memory: 58, storage: 0 },
    services: parts + [portal, service("wiki", 2, cpu(1))],
  }

  expect modes_if(is_cut_short, given).last_items(2) == [:full, :stopped]
}

test "the most important service runs if some mix of its parts fits, among few services or many" {
  is_cut_short = each(false, true)
  (regions, others) = each((100, 1), (5, 1000))
  for seed in 0..regions {
    expect modes_if(is_cut_short, drawing.random_portal(seed, others))[0] == :full
  }
}

test "an upgrade is taken back for a service that needs a less important one's room too" {
  is_cut_short = each(false, true)

  // Mail fits if search is reduced and wiki is stopped, and neither is enough by itself.
  services: List<Service> = [
    service("web", 1, memory(4), reduced: cpu(5)),
    service("search", 2, memory(4), reduced: cpu(3, [on("cache")])),
    service("mail", 3, cpu_and_memory(6, 4), reduced: cpu_and_memory(3, 6)),
    service("wiki", 4, cpu_and_memory(1, 1)),
    service("cache", 5, cpu(2)),
  ]
  given = Outage { capacity: Capacity { cpu: 8, memory: 10, storage: 0 }, services }

  expect modes_if(is_cut_short, each(given, crowded(given), crowded(given, 200, 0)))[..5]
    == [:full, :reduced, :reduced, :stopped, :full]
}

test "room that one upgrade frees goes to the most important other one" {
  is_cut_short = each(false, true)

  // Web has no memory until search is in full, and then wiki's upgrade would take its processors.
  services: List<Service> = [
    service("web", 0, cpu_and_memory(6, 5), reduced: cpu(2)),
    service("wiki", 1, cpu(2), reduced: cpu(0)),
    service("search", 2, cpu(4), reduced: cpu_and_memory(2, 3)),
  ]
  given = Outage { capacity: Capacity { cpu: 10, memory: 7, storage: 0 }, services }

  expect modes_if(is_cut_short, each(given, crowded(given), crowded(given, 200)))[..3]
    == [:full, :reduced, :full]
}

test "in a tangle of trade-offs, no less important upgrades keep out a more important one" {
  set_time_limit(120s)
  is_cut_short = each(false, true)
  for seed in 0..2000 {
    given = drawing.random_tangle(seed)
    expect model.reduced_for_lesser_upgrades(given, modes_if(is_cut_short, given)) == []
  }
}

test "nothing is stopped in a region where all that runs now fits" {
  is_cut_short = each(false, true)

  // Mail fits beside both full modes, and neither can be reached from the reduced ones by itself.
  var services: List<Service> = [
    service("web", 1, cpu(5), reduced: memory(6)),
    service("search", 1, memory(5), reduced: cpu(6)),
    service("mail", 2, cpu_and_memory(2, 2)),
  ]
  if each(false, true) {
    services.push(service("reports", 9, cpu(99), current: :stopped))
  }

  given = Outage { capacity: Capacity { cpu: 7, memory: 7, storage: 0 }, services }

  expect modes_if(is_cut_short, each(given, crowded(given)))[..3] == [:full, :full, :full]
}

test "an upgrade is made if what it needs fits in its other mode, with nothing to take back" {
  is_cut_short = each(false, true)
  services: List<Service> = [
    service("web", 1, cpu(1, [on("index"), on("cache")]), reduced: memory(100)),
    service("index", 2, memory(50), reduced: cpu(99)),
    service("cache", 2, memory(50), reduced: cpu(99)),
    service("reports", 9, cpu(99)),
  ]
  given = with_cpu(1, services)

  expect modes_if(is_cut_short, each(given, crowded(given, 11, 0)))[..3] == [:full, :full, :full]
}

test "where the search is cut short, what's kept still runs, and its upgrade goes by priority" {
  set_time_limit(120s)
  for seed in 0..1500 {
    given = crowded(drawing.with_fair_marks(drawing.random_tangle(seed), seed, one_in: 4), 3)
    region = Region.of(given)
    left = Narrowed.of(region)
    if left.region.trade_offs.size <= search.max_trade_offs { continue }

    chosen = left.actual(as_if_cut_short(left.region, guide: model.plans_running(given, [])[0]))
    expect model.obeys(given, chosen)
    expect model.fits(given, chosen) and model.unmet_needs(given, chosen).is_empty()
    expect model.stopped_for_upgrades_and_lesser_services(given, chosen) == []
      and model.reduced_for_lesser_upgrades(given, chosen) == []
  }
}

test "once the effort for guesses is spent, a service still gets a less important one's room" {
  // Reduced, web would bring in a chain that's far too long, so that guess is dropped.
  chain = List.filled_by(200, at => service("s{at}", 9, cpu(1, [on("s{min(at + 1, 199)}")])))
  services = [
    service("web", 1, cpu(5), reduced: cpu(1, [on("s0")]), current: :stopped),
    service("wiki", 2, cpu(5)),
  ]

  region = Region.of(crowded(with_cpu(5, services + chain)))
  var effort = Effort.of(0)
  expect improvement.improved(region, Allocation.of(region, [1], []), false, edit effort).modes[..2]
    == [:full, :stopped]
}
