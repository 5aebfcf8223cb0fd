import json
import ./drawing
import ./model
import ./outage { Capacity, Profile, Service }
import ./replay
import ./samples { cpu, crowded, lost, on, service, with_cpu, with_logs, with_parts, with_sites }

fn modes_in(made: Plan) -> List<Mode> { made.services.map(decision => decision.mode) }

test "each service's share, and the total, are what the spec's words add up to" {
  for seed in 0..1000 {
    given = drawing.random_outage(seed, :free)
    made = plan(given)
    modes = modes_in(made)

    expect made.services.map(decision => decision.name) == given.services.map(listed => listed.name)
    expect model.amounts(made.capacity) == model.limits(given)
    expect model.amounts(made.usage) == model.usage(given, modes)
    for number, decision in made.services {
      expect model.amounts(decision.base.plus(decision.load))
        == model.usage_of(given, modes, number)
    }
  }
}

test "any outage is either refused or given a valid plan" (given: Outage) {
  // A drawn name is seldom listed, so it's also tried with none.
  made = plan(each(given, Outage { ..given, first: [] })) catch _ { return }
  modes = modes_in(made)
  expect model.fits(given, modes) and model.unmet_needs(given, modes).is_empty()
}

test "the largest amounts are counted exactly among trade-offs" {
  third = Int.max_value() / 3
  given = with_cpu(2 * third - 1, [
    service("web", 1, cpu(third - 1), reduced: cpu(1, [on("cache")])),
    service("mail", 2, cpu(third)),
    service("cache", 3, cpu(third)),
  ])

  expect plan(each(given, crowded(given))).services[..3].map(decision => decision.mode)
    == [:full, :full, :stopped]
}

test "the largest amounts are counted exactly" {
  most = Int.max_value()
  services: List<Service> = [
    service("huge", 1, cpu(most - 1), reduced: cpu(most - 2)),
    service("tiny", 2, cpu(1)),
  ]

  expect plan(with_cpu(most, services)).usage.cpu == most
  expect plan(with_cpu(most - 1, services)).services.map(decision => decision.mode)
    == [:reduced, :full]
  expect plan(with_cpu(0, services)).restorations.map(next => next.extra.cpu)
    == [most - 2, most - 1, most]
}

// A small region of either shape, or a tangle of trade-offs.
fn drawn(seed: Int) -> Outage {
  match seed % 3 {
    0 => drawing.random_outage(seed, :nested, 8)
    1 => drawing.random_outage(seed, :free, 8)
    else => drawing.random_tangle(seed)
  }
}

test "a plan's steps reach its modes, and each one is safe" {
  for seed in 0..1500 {
    given = drawn(seed)
    made = plan(given)
    replay.expect_safe_steps(given, made.steps, modes_in(made))
  }
}

test "a plan's restorations fit, and bring back the most important minimum first" {
  for seed in 0..1500 {
    given = drawn(seed)
    made = plan(given)
    var modes = modes_in(made)
    replay.expect_exact_restorations(given, made.restorations, modes, model.all_in_full(given))
    for next in made.restorations {
      first_stopped = model.by_importance(given).filter(number => modes[number] == :stopped).first()
      replay.make(given, edit modes, next.changes)
      if first_stopped is some(number) { expect modes[number] != :stopped }
    }
  }
}

test "upgrades are restored in order of the priority that each would inherit" {
  given = with_cpu(3, [
    service("mail", 2, cpu(2), reduced: cpu(1)),
    service("db", 9, cpu(2), reduced: cpu(1)),
    service("web", 1, cpu(2, [on("db")]), reduced: cpu(1)),
  ])

  expect plan(given).restorations.map(next => next.changes.map(change => change.service))
    == [["web"], ["db"], ["mail"]]
}

test "each service has the priority of the most important one that relies on it" {
  for seed in 0..1500 {
    given = drawn(seed)
    made = plan(given)
    expect made.services.map(decision => decision.priority)
      == model.inherited_priorities(given, modes_in(made))
  }
}

test "a restoration changes only one service and what that needs" {
  for seed in 0..3000 {
    given = drawing.random_needy(seed)
    made = plan(given)
    var modes = modes_in(made)
    for next in made.restorations {
      before = copy modes
      replay.make(given, edit modes, next.changes)
      expect next.changes.any(
        change => model.only_brings_in(given, before, modes, model.position(given, change.service))
      )
    }
  }
}

test "with no cycle, a restoration raises others only as far as the modes that run after it need" {
  set_time_limit(120s)
  for seed in 0..6000 {
    var given = drawing.random_layers(seed)
    if seed % 2 == 0 { given.capacity.cpu = 0 }
    if seed % 3 == 0 { given.services[seed % given.services.size].mark = :lost }

    made = plan(given)
    var best = given.services.map(listed => if listed.mark == :lost { Mode.stopped } else { :full })
    for blocked in made.blocked else [] {
      best[model.position(given, blocked.service)] = blocked.best
    }

    var modes = modes_in(made)
    for next in made.restorations {
      replay.make(given, edit modes, next.changes)

      // The service that it restores is listed before all that it needs.
      for change in next.changes[1..] {
        expect change.to
          == model.least_needed(given, modes, best, model.position(given, change.service))
      }
    }
  }
}

test "changes share a step only if none of them could safely go first by itself" {
  for seed in 0..1500 {
    given = drawn(seed)
    var modes = given.services.map(listed => listed.current)
    for step in plan(given).steps {
      // Where a dependency is lacking already, a change waits so as not to make that worse.
      if step.size > 1 and model.unmet_needs(given, modes).is_empty() {
        for change in step {
          var alone = copy modes
          replay.make(given, edit alone, [change])
          expect not model.unmet_needs(given, alone).is_empty()
            or model.worse_overloads(given, modes, alone) != []
        }
      }

      replay.make(given, edit modes, step)
    }
  }
}

// What the commander is told to do, and the processors that each restoration asks for.
fn advice(given: Outage) -> (List<Text>, List<Int>) {
  made = plan(given)
  steps = made.steps.flat_map(step => step.map(change => "{change.service} {change.to.name}"))
  (steps, made.restorations.map(next => Int(next.extra.cpu)))
}

test "an eleventh trade-off doesn't stop payments for a standby" {
  given = with_cpu(10, [
    service("web", 1, cpu(4), reduced: cpu(2, [on("static-cache")])),
    service("payments", 2, cpu(5)),
    service("mail", 3, cpu(3)),
    service("static-cache", 9, cpu(4), current: :stopped),
  ])

  expect advice(with_sites(given, each(9, 10, 50))) == (["mail stopped"], [2, 6])
}

test "an eleventh trade-off doesn't stop payments for a standby that two services share" {
  given = with_cpu(12, [
    service("web", 1, cpu(4), reduced: cpu(2, [on("static-cache")])),
    service("api", 1, cpu(4), reduced: cpu(2, [on("static-cache")])),
    service("payments", 2, cpu(4)),
    service("mail", 3, cpu(2)),
    service("static-cache", 9, cpu(6), current: :stopped),
  ])

  expect advice(with_sites(given, 9)) == (["mail stopped"], [2, 8])
}

test "the processor that would restore mail does, and payments stays up" {
  services: List<Service> = [
    service("web", 1, cpu(7), reduced: cpu(6, [on("static-cache")])),
    service("payments", 2, cpu(4)),
    service("mail", 3, cpu(2)),
    service("search", 4, cpu(3)),
    service("static-cache", 9, cpu(5), current: :stopped),
  ]

  expect advice(with_sites(with_cpu(12, services), 10))
    == (["search stopped", "mail stopped"], [1, 4, 9])
  expect advice(with_sites(with_cpu(13, services), 10)) == (["search stopped"], [3, 8])
}

test "of twenty standbys, just those that save processors run, so that payments can" {
  var apps = List<Service>(), standbys = List<Service>()
  for number in 1..=20 {
    (app, standby) = ("app{number}", "standby{number}")
    reduced = cpu(1, [on(standby)])
    if number % 2 == 1 {
      apps.push(service(app, 1, cpu(4), reduced, current: :reduced))
      standbys.push(service(standby, 9, cpu(1)))
    } else {
      apps.push(service(app, 1, cpu(3), reduced))
      standbys.push(service(standby, 9, cpu(4), current: :stopped))
    }
  }

  others = [service("payments", 2, cpu(30)), service("mail", 3, cpu(8))]
  extras = List.filled_by(11, at => 8 + 4 * at) + List.filled_by(10, at => 51 + 3 * at)
  expect advice(with_cpu(80, apps + others + standbys)) == (["mail stopped"], extras)
}

// A region with 11 to 20 trade-offs or so.
fn drawn_with_many(seed: Int) -> Outage {
  match seed % 50 {
    0 => drawing.random_apps(seed, 24, 11)
    1..=5 => drawing.random_outage(seed, :free, 25)
    else => drawing.random_tangle(seed)
  }
}

test "with more than ten trade-offs, no valid plan keeps a more important service up" {
  set_time_limit(120s)
  for seed in 0..2000 {
    given = drawn_with_many(seed)
    made = plan(given)
    expect made.cut_short_at is none and model.first_missed(given, modes_in(made)) is none
  }
}

test "with the capacity that would restore a service, it runs, and so do all more important ones" {
  set_time_limit(120s)
  for seed in 0..2000 {
    var given = if seed % 4 == 0 {
      drawing.random_apps(seed, 24, 11)
    } else {
      drawn_with_many(seed)
    }

    made = plan(given)
    first_stopped = model.running_by_importance(given, modes_in(made)).find(false) else continue

    extra = made.restorations[0].extra
    given.capacity.cpu += extra.cpu
    given.capacity.memory += extra.memory
    given.capacity.storage += extra.storage
    expect not model.running_by_importance(given, modes_in(plan(given)))[..first_stopped + 1]
      .has(false)
  }
}

test "the search always finishes with 20 trade-offs among 100 services" {
  set_time_limit(120s)
  var given = with_parts(20, "mail")
  given.services += List.filled_by(78, at => service("job{at}", 4, cpu(0)))
  made = plan(given)
  expect made.cut_short_at is none
  expect made.services.filter(row => row.mode == :stopped).map(row => row.name) == ["huge", "mail"]
}

test "a search that's cut short names the first service that it couldn't rule out, and goes on" {
  set_time_limit(120s)
  var given = with_parts(60, "mail")
  given.services += [service("wiki", 4, cpu(2)), service("chat", 5, cpu(999))]
  made = plan(given)
  expect made.cut_short_at == "mail"
  expect made.services.filter(row => row.mode == :stopped).map(row => row.name)
    == ["huge", "mail", "chat"]
}

test "the search finishes in drawn regions of 200 services with 40 standbys" {
  set_time_limit(120s)
  for seed in 0..20 {
    expect plan(drawing.random_apps(seed, 155, 40)).cut_short_at is none
  }
}

test "the largest amounts can be priced" {
  share = Int.max_value() / 60
  reduced = Profile { uses: Resources { memory: share, storage: share } }
  parts = List.filled_by(60, at => service("part{at}", 1, cpu(share), reduced))
  (room, running) = each((30 * share, 60), (29 * share, 58), (1, 0))
  given = Outage { capacity: Capacity { cpu: room, memory: room, storage: room }, services: parts }
  expect modes_in(plan(given)).count(mode => mode != :stopped) == running
}

test "a lost service is stopped already, whatever `current` says, and never changes" {
  made = plan(with_cpu(9, [lost(service("db", 1, cpu(1), current: each(Mode.all)))]))
  expect modes_in(made) == [:stopped] and made.steps == [] and made.restorations == []
}

test "with marks, the plan is the best of those that obey them" {
  set_time_limit(120s)
  shape = each(drawing.Shape.all)
  for seed in 0..2000 {
    given = drawing.with_fair_marks(drawing.random_outage(seed, shape), seed)
    made = plan(given)
    expect modes_in(made) == model.best_plan(given)
    expect model.amounts(made.usage) == model.usage(given, modes_in(made))
    expect made.services.map(decision => decision.priority)
      == model.inherited_priorities(given, modes_in(made))
  }
}

test "with over ten trade-offs, no plan that obeys the marks keeps a more important service up" {
  set_time_limit(120s)
  var with_many = 0
  for seed in 0..1000 {
    given = crowded(drawing.with_fair_marks(drawing.random_tangle(seed), seed, one_in: 6), 3)
    made = plan(given)
    expect made.cut_short_at is none and model.first_missed(given, modes_in(made)) is none
    expect model.fits(given, modes_in(made)) and model.unmet_needs(given, modes_in(made)) == []
    expect model.obeys(given, modes_in(made))
    with_many += Int(Narrowed.of(Region.of(given)).region.trade_offs.size > 10)
  }

  // The marks take some trade-offs away, but often leave enough.
  expect with_many > 300
}

test "with marks, the steps are safe, and the restorations end at the best modes that are left" {
  set_time_limit(120s)
  for seed in 0..2000 {
    given = drawing.with_fair_marks(drawing.random_outage(seed, :free, 6), seed)
    (made, best) = (plan(given), model.best_modes(given))
    replay.expect_safe_steps(given, made.steps, modes_in(made))
    replay.expect_exact_restorations(given, made.restorations, modes_in(made), best)
  }
}

test "the warning passes over a service that's lost, or that can't run" {
  set_time_limit(120s)
  var given = with_parts(60, "mail")
  given.services += [lost(service("db", 0, cpu(1))), service("web", 0, cpu(0, [on("db")]))]
  expect plan(given).cut_short_at == "mail"
}

test "the blocked services are those that aren't lost, and that no capacity would run in full" {
  for seed in 0..1000 {
    given = drawing.with_fair_marks(drawing.random_outage(seed, :free), seed)
    var expected = List<Blocked>()
    for number, best in model.best_modes(given) {
      listed = given.services[number]
      if best != :full and listed.mark != :lost {
        expected.push(Blocked { service: listed.name, best })
      }
    }

    expect plan(given).blocked == if expected.is_empty() { none } else { some(expected) }
  }
}

test "a name to go first that isn't listed is a mistake, even if a service can't be kept" {
  given = with_cpu(each(0, 1), [samples.kept(service("web", 1, cpu(1)))])
  expect plan(Outage { ..given, first: ["web", "wbe", ""] }) fails :unknown_first("wbe")
}

// All that the commander is told, but with the changes in order of name.
fn apart_from_order(given: Outage) -> Text {
  made = plan(given) catch problem { return problem.message() }
  all = made.steps.flat_map(step => step).sorted_by(change => change.service[..])
  json.encode(Plan { ..made, steps: [all] })
}

test "naming services changes only the order of the changes" {
  set_time_limit(120s)
  for seed in 0..1500 {
    given = if seed % 2 == 0 { drawn(seed) } else { drawing.with_marks(drawn(seed), seed, 6) }
    expect apart_from_order(drawing.with_first(given, seed)) == apart_from_order(given)
  }

  hard = with_parts(60, "mail")
  expect apart_from_order(Outage { ..hard, first: ["mail", "part7"] }) == apart_from_order(hard)
}

// The same outage, once the commander has followed the plan.
fn followed(given: Outage) -> Outage {
  var later = copy given
  for number, mode in modes_in(plan(given)) { later.services[number].current = mode }
  later
}

test "in a region that's fine, each cut is for a start or for an upgrade at least as important" {
  set_time_limit(120s)
  var with_cuts = 0
  for seed in 0..3000 {
    given = drawing.random_snug(seed)
    (now, modes) = (model.modes_now(given), modes_in(plan(given)))
    expect model.fits(given, now)
      and model.unmet_needs(given, now) == []
      and model.obeys(given, now)
    expect model.needlessly_reduced(given, modes) == []

    services = model.by_importance(given)
    cuts = services.filter(number => modes[number].level < now[number].level)
    raises = services.filter(number => modes[number].level > now[number].level)
    priorities = model.inherited_priorities(given, now)
    expect cuts.all(
      cut => raises.any(raise => now[raise] == :stopped or priorities[raise] <= priorities[cut])
    )
    with_cuts += Int(not cuts.is_empty())
  }

  expect with_cuts > 300
}

test "following the plan and asking again never leads back to modes that it left" {
  set_time_limit(120s)
  for seed in 0..3000 {
    var given = if seed % 4 == 0 { drawn(seed) } else { drawing.random_snug(seed) }
    var left = List<List<Mode>>()
    loop {
      (now, later) = (model.modes_now(given), followed(given))
      if model.modes_now(later) == now { break }
      expect not left.has(model.modes_now(later))
      left.push(now)
      given = later
    }
  }
}

test "unless the search was cut short, every restoration asks for some capacity" {
  set_time_limit(120s)
  for seed in 0..3000 {
    // Nothing is running in half of these, so the current modes are no help.
    var given = drawing.random_snug(seed)
    for edit listed in given.services {
      if seed % 2 == 0 { listed.current = :stopped }
    }

    made = plan(given)
    expect made.cut_short_at is none and made.restorations.all(next => next.extra != Resources {})
  }
}

test "a start elsewhere is no excuse for a cut, among few trade-offs or many" {
  var given = with_logs(each(7, 8, 90))
  given.services.push(service("status", 5, cpu(0), current: :stopped))
  expect advice(given).0 == ["status full"]
}

test "a top service that a loss holds in its reduced mode is no excuse for a cut" {
  var given = with_logs(8)
  given.services += [
    service("db", 0, cpu(0, [on("disk")]), reduced: cpu(0), current: :reduced),
    lost(service("disk", 9, cpu(0))),
  ]

  expect plan(given).steps == []
}
