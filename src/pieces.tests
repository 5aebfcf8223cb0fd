import ./samples { cpu, cpu_and_memory, on, service, with_cpu }

test "what both modes take or need belongs to running at all, and the rest to each mode" {
  region = Region.of(with_cpu(0, [
    service("web", 1, cpu_and_memory(5, 1, [on("db", :full)]), reduced: cpu_and_memory(2, 4, [
      on("db"),
      on("cache"),
    ])),
    service("db", 1, cpu(9), reduced: cpu(6)),
    service("cache", 1, cpu(3, [on("db")])),
  ]))

  expect of(region).map(piece => (Int(piece.cost.cpu), Int(piece.cost.memory)))
    == [(2, 1), (0, 3), (3, 0), (6, 0), (0, 0), (3, 0), (3, 0), (0, 0), (0, 0)]
  expect of(region).map(piece => piece.requires)
    == [[running(1)], [running(2)], [in_mode(1, :full)], [], [], [], [running(1)], [], []]
}
