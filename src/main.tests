// These tests run the real main on a simulated machine. Those here cover its input, its options and
// its exit codes. report.tests and the main_*.tests files cover what it prints, a topic each.
import server/scenarios { CommandResult, run_command, start_command }
import ./outage { Dependency, Profile }
import ./resources { Resources }
import ./samples { cpu, cpu_and_memory, on, service, with_cpu }

const shop: [u8] = embed "../examples/shop.json"

pub fn with_tool(scene: fn()) {
  scenarios.run(main, autostart: false, files: [("shop", shop.utf8_lossy())], scene)
}

pub fn with_services(services: Str) -> Text {
  `{"capacity": {"cpu": 1, "memory": 1, "storage": 1}, "services": [` + services + "]}"
}

pub fn refusal(message: Str, exit_code: u8 = 1) -> CommandResult {
  CommandResult { exit_code, stderr: "stays-up: {message}\n" }
}

const shop_plan = """
  SERVICE      MODE     PRIORITY  CPU  MEMORY  STORAGE
  checkout     reduced         1    8      12        0
  search       full            2   10      32      200
  status-page  full            3    1       1        0
  suggestions  stopped         6    0       0        0
  reports      stopped         7    0       0        0
  database     reduced         1   24      52      500
  Total                            43      97      700
  Capacity                         60     120      900

  Changes, in order:
  1. stop reports
  2. reduce database
  3. reduce checkout
  4. stop suggestions
  5. start status-page (full)

  With more capacity (each line includes those above it):
  CPU  MEMORY  STORAGE  WOULD RESTORE
  +11     +25       +0  start suggestions (full)
  +55    +113     +700  start reports (full), upgrade database
  +67    +129     +700  upgrade checkout

  """

test "the command prints the plan for a file, or for standard input" with scenarios {
  with_tool(() => {
    expect run_command("shop") == CommandResult { stdout: shop_plan }
    expect run_command(each("", "-"), input: shop.utf8_lossy())
      == CommandResult { stdout: shop_plan }
  })
}

test "the JSON is the library's plan, and options replace the capacity" with scenarios {
  var given = json.decode<Outage>(shop)
  given.capacity = outage.Capacity { cpu: 200, memory: 300, storage: 1200 }
  with_tool(() => {
    printed = run_command("shop --json --cpu 200 --memory 300 --storage 1200").stdout
    expect json.decode_strict<planner.Plan>(printed) == planner.plan(given)
  })
}

test "--memory and --storage replace just those of the file's capacities" with scenarios {
  (heavy, light) = (Resources { memory: 2, storage: 5 }, Resources { memory: 1, storage: 2 })
  full = cpu_and_memory(4, 8, [Dependency { service: "db", load: heavy }])
  reduced = cpu_and_memory(2, 4, [Dependency { service: "db", load: light }])
  given = with_cpu(100, [
    service("web", 1, full, reduced),
    service("archive", 2, Profile { uses: Resources { cpu: 1, storage: 30 } }),
    service("mail", 3, cpu_and_memory(1, 3)),
    service("db", 9, Profile { uses: Resources { cpu: 3, memory: 6, storage: 20 } }),
  ])

  with_tool(() => {
    scenarios.write_file("outage.json", json.encode(given))
    expect run_command("outage.json --memory 15 --storage 40") == CommandResult {
      stdout: """
        SERVICE   MODE     PRIORITY  CPU  MEMORY  STORAGE
        web       reduced         1    2       4        0
        archive   stopped         2    0       0        0
        mail      full            3    1       3        0
        db        full            1    3       7       22
        Total                          6      14       22
        Capacity                     100      15       40

        Changes, in order:
        1. stop archive
        2. reduce web

        With more capacity (each line includes those above it):
        CPU  MEMORY  STORAGE  WOULD RESTORE
         +0      +0      +12  start archive (full)
         +0      +4      +15  upgrade web

        """,
    }
  })
}

test "a mistake in the outage is named, and nothing is planned" with scenarios {
  cases = [
    (
      `{"name": "a", "priority": 1, "full": {"uses": {"cpu": 0.5}}}`,
      `"services[0].full.uses.cpu": must be a whole number`,
    ),
    (
      `{"name": "a", "priority": 1, "full": {"uses": {"cpu": -1}}}`,
      `"services[0].full.uses.cpu": can't be negative`,
    ),
    (
      `{"name": "a", "priority": 1, "full": {"need": []}}`,
      `"services[0].full": line 1: need isn't allowed here. Did you mean needs?`,
    ),
    (
      `{"name": "a", "priority": 1, "full": {}, "mark": "keep-full"}`,
      `"services[0].mark": must be lost, keep or keep_full`,
    ),
    (`{"name": " ", "priority": 1, "full": {}}`, `"services[0].name": can't be blank`),
    (
      `{"name": "a", "priority": 1, "full": {"needs": [{"service": "b"}]}}`,
      "a needs b, which isn't listed",
    ),
    (
      `{"name": "a", "priority": 1, "full": {}}, {"name": "a", "priority": 2, "full": {}}`,
      "two services are named a",
    ),
    (
      `{"name": "a", "priority": 1, "full": {"needs": [{"service": "a", "mode": "stopped"}]}}`,
      "a can't need a to be stopped",
    ),
    (
      `{"name": "a", "priority": 1, "current": "reduced", "full": {}}`,
      "a is said to be reduced now, but has no reduced mode",
    ),
    (
      json.encode(service("a", 1, cpu(Int.max_value(), [on("a", load: 1)]))),
      "the costs add up to more than 9223372036854775807 units, so use larger units",
    ),
  ]

  with_tool(() => {
    for (services, message) in cases {
      expect run_command("", input: with_services(services)) == refusal(message)
    }

    expect run_command("", input: `{"capacity": {"cpu": 1, "memory": 1}, "services": []}`)
      == refusal(`"capacity.storage": is needed`)
  })
}

test "a missing file or a wrong option exits with 2" with scenarios {
  with_tool(() => {
    expect run_command("x")
      == CommandResult { exit_code: 2, stderr: "stays-up: \"x\": no such file or folder\n" }
    expect run_command("missing.json")
      == refusal(`"missing.json": no such file or folder`, exit_code: 2)
    expect run_command("shop --cpu -1")
      == CommandResult { exit_code: 2, stderr: "stays-up: --cpu: can't be negative (see --help)\n" }
  })
}

test "a reader that goes away ends the tool with 141" with scenarios {
  with_tool(() => {
    process = start_command("shop")
    process.close_output()
    expect process.wait_for_exit(1m) == 141
  })
}
