import ./drawing
import ./model
import ./outage { Capacity, Outage }
import ./samples { cpu, memory, service }

test "with every trade-off open, a mix is found just if there is one" {
  for seed in 0..1000 {
    given = drawing.random_tangle(seed)
    region = Region.of(given)
    wanted = copy model.by_importance(given)[..1 + seed % 8]
    var finder = Finder.new(region, Effort.for_short_searches())
    found =
      finder.find(region, wanted.map(number => Need.of(number, :reduced)), region.trade_offs, [])

    plans = model.plans_running(given, wanted)
    if found is some(mix) { expect plans.has(mix.modes) } else { expect plans == [] }
    match finder.settle(region, wanted.map(number => Need.of(number, :reduced))) {
      :found(mix) => expect plans.has(mix.modes)
      other => expect other is :impossible and plans == []
    }
  }
}

test "a finder gives up on a hard mix, with most of its effort left for the others" {
  // Every size is even, so no mix fills both odd capacities, and only that would fit.
  parts = List.filled_by(60, at => service("part{at}", 1, cpu(2), reduced: memory(2)))
  capacity = Capacity { cpu: 59, memory: 61, storage: 0 }
  region = Region.of(Outage { capacity, services: parts })
  var finder = Finder.new(region, Effort.for_short_searches())

  demands = region.trade_offs.map(part => Need.of(part, :reduced))
  expect finder.find(region, demands, region.trade_offs, []) is none
  expect finder.effort == Effort.of(18_000_000)
}

test "prices settle a mix that's far too large to try, if the parts' total decides it" {
  parts = List.filled_by(200, at => service("part{at}", 1, cpu(2), reduced: memory(6)))
  (spare, is_possible) = each((0, true), (-6, false))
  region = Region.of(Outage {
    capacity: Capacity { cpu: 300, memory: 300 + spare, storage: 0 },
    services: parts,
  })

  var finder = Finder.new(region, Effort.for_short_searches())
  outcome = finder.settle(region, region.trade_offs.map(part => Need.of(part, :reduced)))
  expect if is_possible { outcome is :found(_) } else { outcome is :impossible }
}

test "once its effort is spent a finder still searches briefly, until it's as far overdrawn" {
  parts = List.filled_by(12, at => service("part{at}", 1, cpu(2), reduced: memory(2)))
  region =
    Region.of(Outage { capacity: Capacity { cpu: 12, memory: 12, storage: 0 }, services: parts })
  demands = region.trade_offs.map(part => Need.of(part, :reduced))
  (work, is_found) = each((0, true), (-effort.short_searches_work, false))

  var finder = Finder.new(region, Effort.of(work))
  expect (finder.find(region, demands, region.trade_offs, []) is not none) == is_found
}
