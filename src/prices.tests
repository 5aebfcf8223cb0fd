import ./outage { Capacity, Outage }
import ./region { Region }
import ./samples { cpu, memory, on, service, with_cpu }

// What's left of the budget if the first `count` services have to run, and need nothing to.
fn budget(given: Outage, count: Size, weights: Resources) -> i128 {
  region = Region.of(given)
  all = pieces.of(region)
  var is_taken = List.filled(all.size, false), room = region.capacity
  for number in 0..count {
    is_taken[pieces.running(number)] = true
    room = room.minus(all[pieces.running(number)].cost)
  }

  Prices.new(all, is_taken, room, List.filled_by(count, number => number), weights).budget
}

test "a service pays for the cheaper of its modes, whichever resource that takes" {
  given = Outage {
    capacity: Capacity { cpu: 5, memory: 5, storage: 0 },
    services: [service("web", 1, cpu(4), reduced: memory(6))],
  }

  expect budget(given, 1, Resources { cpu: 1, memory: 1 }) == 10 - 4
  expect budget(given, 1, Resources { cpu: 2, memory: 1 }) == 15 - 6
  expect budget(given, 1, Resources { cpu: 1 }) == 5
}

test "callers pay for a standby and all that it needs once, or else for their full modes" {
  (disk, least) = each((1, 2 + 3), (3, 2 + 5), (4, 8), (50, 8))
  given = with_cpu(20, [
    service("web", 1, cpu(4), reduced: cpu(1, [on("cache")])),
    service("api", 1, cpu(4), reduced: cpu(1, [on("cache")])),
    service("cache", 9, cpu(2, [on("disk")])),
    service("disk", 9, cpu(disk, [on("cache")])),
  ])

  expect budget(given, 2, Resources { cpu: 1 }) == 20 - least
}

test "tuning climbs to the best shares, or stops at any that are good enough" {
  peak = Shares.even().tuned(trial => -i128((trial.parts[0] - 40_000).abs()) - trial.parts[2])
  expect (peak.parts[0] - 40_000).abs() < 10 and peak.parts[2] == 0
  expect Shares.even().tuned(trial => if trial.parts[1] > 20_000 { none } else { 0 }).parts
    == [1 << 13, 3 << 13, 1 << 14]
}
