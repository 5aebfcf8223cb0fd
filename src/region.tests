import ./drawing
import ./model
import ./samples { cpu, on, service, with_cpu }

test "a mode costs its base and the loads that it causes" {
  region = Region.of(with_cpu(10, [
    service("web", 1, cpu(4, [on("db", :full, load: 2), on("db", load: 1)]), reduced: cpu(1)),
    service("db", 2, cpu(50)),
  ]))
  web = region.services[0]

  expect Mode.all.map(mode => web.cost(mode).cpu) == [0, 1, 7]
  expect web.needs(:full).map(need => (need.service, need.mode)) == [(1, :full), (1, :reduced)]
  expect web.minimum() == :reduced and region.services[1].minimum() == :full
}

test "an outage that makes no sense is refused" {
  db = service("db", 1, cpu(1))
  expect Region.of(with_cpu(1, [db, db])) fails :duplicate_name("db")
  expect Region.of(with_cpu(1, [
    db,
    service("web", 1, cpu(1), reduced: cpu(1, [on("bd")])),
  ])) fails :unknown_dependency("web", "bd")
  expect Region.of(with_cpu(1, [
    db,
    service("web", 1, cpu(1, [on("db", :stopped)])),
  ])) fails :needs_stopped("web", "db")
  expect Region.of(with_cpu(1, [
    service("db", 1, cpu(1), current: :reduced),
  ])) fails :no_reduced_mode("db")
}

test "costs are refused only when some choice of modes couldn't be counted" {
  most = Int.max_value()
  huge = service("huge", 1, cpu(1), reduced: cpu(most))
  expect Region.of(with_cpu(1, [huge])).services.size == 1
  expect Region.of(with_cpu(1, [huge, service("tiny", 1, cpu(1))])) fails :too_large
  expect Region.of(with_cpu(1, [
    service("self", 1, cpu(most, [on("self", load: 1)])),
  ])) fails :too_large
}

test "a service has a trade-off if its reduced mode takes anything that its full mode doesn't" {
  region = Region.of(with_cpu(0, [
    service("db", 1, cpu(2), reduced: cpu(2)),
    service("dearer", 1, cpu(2), reduced: cpu(3)),
    service("heavier", 1, cpu(2, [on("db")]), reduced: cpu(1, [on("db", load: 2)])),
    service("standby", 1, cpu(2), reduced: cpu(1, [on("db")])),
    service("fussier", 1, cpu(2, [on("db")]), reduced: cpu(1, [on("db", :full)])),
    service("nested", 1, cpu(2, [on("db", :full)]), reduced: cpu(1, [on("db", load: 1)])),
    service("full-only", 1, cpu(2, [on("db")])),
    service("same", 1, cpu(2, [on("full-only")]), reduced: cpu(1, [on("full-only", :full)])),
  ]))

  expect region.trade_offs == [1, 2, 3, 4]
}

test "the trade-offs of drawn regions are the model's, and a tangle has more than ten" {
  for seed in 0..500 {
    tangle = drawing.random_tangle(seed)
    expect Region.of(tangle).trade_offs.size > 10
    for given in [tangle, drawing.random_outage(seed, :free)] {
      expect Region.of(given).services.map(listed => listed.has_trade_off)
        == given.services.map(listed => model.has_trade_off(given, listed))
    }
  }
}
