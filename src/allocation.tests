import ./samples { cpu, on, service, with_cpu }

test "a shared dependency's base cost counts once, and each load counts" {
  region = Region.of(with_cpu(0, [
    service("web", 1, cpu(1, [on("db", load: 10)])),
    service("mail", 1, cpu(2, [on("db", load: 20)])),
    service("db", 1, cpu(100)),
  ]))

  web = Allocation.all_stopped(region).raised(region, 0, :full)
  expect web.modes == [:full, :stopped, :full] and web.usage.cpu == 111
  expect web.raised(region, 1, :full).usage.cpu == 133
}

test "an upgrade pays for the new mode in place of the old, and raises what that needs" {
  region = Region.of(with_cpu(0, [
    service("web", 1, cpu(4, [on("db", :full, load: 2)]), reduced: cpu(1, [on("db", load: 1)])),
    service("db", 1, cpu(100), reduced: cpu(50)),
  ]))

  reduced = Allocation.all_stopped(region).raised(region, 0, :reduced)
  expect reduced.modes == [:reduced, :reduced] and reduced.usage.cpu == 52
  full = reduced.raised(region, 0, :full)
  expect full.modes == [:full, :full] and full.usage.cpu == 106
  expect full.raised(region, 0, :reduced) == full
}

test "services that need each other start together" {
  region = Region.of(with_cpu(0, [
    service("dns", 1, cpu(1, [on("config")])),
    service("config", 1, cpu(2, [on("dns")])),
  ]))

  both = Allocation.all_stopped(region).raised(region, 0, :full)
  expect both.modes == [:full, :full] and both.usage.cpu == 3
}

test "an upgrade can be taken back unless a running service needs it" {
  region = Region.of(with_cpu(0, [
    service("web", 1, cpu(4, [on("db", :full)]), reduced: cpu(1, [on("static")])),
    service("db", 1, cpu(100), reduced: cpu(50)),
    service("static", 1, cpu(10)),
  ]))

  var effort = Effort.for_guesses()
  full = Allocation.all_stopped(region).raised(region, 0, :full)
  expect full.lowered(edit effort, region, 1) is none

  fallback = try full.lowered(edit effort, region, 0)
  expect fallback.modes == [:reduced, :full, :full] and fallback.usage.cpu == 111
  expect fallback.lowered(edit effort, region, 1)?.usage.cpu == 61
  expect fallback.lowered(edit effort, region, 2) is none
}

test "a dependency that one path needs in full doesn't bring in its reduced mode's fallback" {
  region = Region.of(with_cpu(0, [
    service("checkout", 1, cpu(1, [on("db"), on("payments")])),
    service("payments", 1, cpu(1, [on("db", :full)])),
    service("db", 1, cpu(2), reduced: cpu(1, [on("snapshots")])),
    service("snapshots", 1, cpu(100)),
  ]))

  checkout = Allocation.all_stopped(region).raised(region, 0, :full)
  expect checkout.modes == [:full, :full, :full, :stopped] and checkout.usage.cpu == 4
}

test "once the effort is spent, a long guess is dropped if it doesn't fit, and only then" {
  chain = List.filled_by(200, at => service("s{at}", 1, cpu(1, [on("s{min(at + 1, 199)}")])))
  (capacity, work, first, is_dropped) =
    each((199, 1000, 0, false), (100, 0, 0, true), (200, 0, 0, false), (0, 0, 190, false))

  region = Region.of(with_cpu(capacity, chain))
  var effort = Effort.of(work)
  trial = Allocation.all_stopped(region).raised_within(edit effort, region, first, :full)
  expect (trial is none) == is_dropped
}
