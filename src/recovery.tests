import ./choice
import ./drawing
import ./model
import ./outage { Capacity, Outage }
import ./planner { Change, Restoration }
import ./replay
import ./samples { cpu, on, service, with_cpu }

fn stages_for(given: Outage) -> List<Stage> {
  region = Region.of(given)
  stages(Narrowed.of(region), choice.choose(region).plan)
}

fn modes_for(given: Outage) -> List<Mode> { choice.choose(Region.of(given)).plan.modes }

fn with_more(given: Outage, extra: Resources) -> Outage {
  limit = given.capacity
  capacity = Capacity {
    cpu: limit.cpu + extra.cpu,
    memory: limit.memory + extra.memory,
    storage: limit.storage + extra.storage,
  }

  Outage { ..given, capacity }
}

test "minimums come back before upgrades, and a shared dependency is asked for once" {
  found = stages_for(with_cpu(2, [
    service("web", 1, cpu(5), reduced: cpu(1)),
    service("wiki", 3, cpu(1, [on("db")])),
    service("mail", 2, cpu(1, [on("db")])),
    service("db", 9, cpu(10)),
  ]))

  expect found.map(stage => stage.extra.cpu) == [10, 11, 15]
  expect found.map(stage => stage.gains.map(gain => gain.service)) == [[2, 3], [1], [0]]
}

test "a restoration asks for the full mode's cost if that is the smaller" {
  expect stages_for(with_cpu(1, [service("web", 1, cpu(2), reduced: cpu(9))])) == [
    Stage { extra: Resources { cpu: 1 }, gains: [Gain { service: 0, from: :stopped, to: :full }] },
  ]
}

test "each stage works with exactly the extra that it names, and the last leaves all in full" {
  shape = each(drawing.Shape.all)
  for seed in 0..1000 {
    given = drawing.random_outage(seed, shape)
    restorations = stages_for(given).map(stage => Restoration {
      extra: stage.extra,
      changes: stage.gains.map(gain => {
        Change { service: given.services[gain.service].name, from: gain.from, to: gain.to }
      }),
    })

    (planned, best) = (modes_for(given), model.all_in_full(given))
    replay.expect_exact_restorations(given, restorations, planned, best)
  }
}

test "planning again with the extra does restore the next thing" {
  for seed in 0..1000 {
    given = drawing.random_outage(seed, :nested)
    stage = stages_for(given).first() else continue
    modes = modes_for(with_more(given, stage.extra))
    expect stage.gains.all(gain => Int(modes[gain.service]) >= Int(gain.to))
  }
}

test "a restoration asks for nothing that only an unused reduced mode needs" {
  // Payments needs db in full, so db is never reduced, and nothing needs backup or snapshots.
  found = stages_for(with_cpu(0, [
    service("checkout", 1, cpu(1, [on("db"), on("payments")])),
    service("payments", 2, cpu(1, [on("db", :full)])),
    service("db", 2, cpu(2), reduced: cpu(1, [on("snapshots"), on("backup")])),
    service("backup", 9, cpu(1, [on("snapshots", :full)])),
    service("snapshots", 9, cpu(100), reduced: cpu(50)),
  ]))

  expect found[0].gains.map(gain => gain.service) == [0, 1, 2] and found[0].extra.cpu == 4
}
