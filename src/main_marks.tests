// What the command prints when services are lost or kept.
import json
import server/scenarios { CommandResult, run_command }
import ./main { refusal, with_tool }
import ./outage { Mark }
import ./resources { Units }
import ./samples { cpu, kept, lost, on, service, with_cpu, with_parts }

// Reduced, web can do without db, and nothing else that needs db can.
fn site(processors: Units, web: Mark? = none, db: Mark? = none) -> Text {
  var given = with_cpu(processors, [
    service("web", 1, cpu(6, [on("db", load: 2)]), reduced: cpu(3, [on("cache")])),
    service("reports", 3, cpu(4, [on("db")])),
    service("export", 2, cpu(1, [on("reports")]), current: :stopped),
    service("mail", 4, cpu(3), reduced: cpu(1)),
    service("db", 9, cpu(5)),
    service("cache", 9, cpu(2), current: :stopped),
  ])

  given.services[0].mark = web
  given.services[4].mark = db
  json.encode(given)
}

test "the plan says what has to wait for a lost service" with scenarios {
  with_tool(() => {
    (args, db) = each(("", some(Mark.lost)), ("--lost db", none), ("--lost db --lost db", :keep))
    expect run_command(args, input: site(13, db: db)) == CommandResult {
      stdout: """
        SERVICE   MODE     PRIORITY  CPU  MEMORY  STORAGE
        web       reduced         1    3       0        0
        reports   stopped         3    0       0        0
        export    stopped         2    0       0        0
        mail      full            4    3       0        0
        db        lost            9    0       0        0
        cache     full            1    2       0        0
        Total                          8       0        0
        Capacity                      13     100      100

        Changes, in order:
        1. stop reports
        2. start cache (full)
        3. reduce web

        More capacity would restore nothing.

        Until what's lost is back:
        web can't run in full
        reports can't run
        export can't run

        """,
    }
  })
}

test "a service whose standby is lost is restored in full" with scenarios {
  given = with_cpu(8, [
    service("api", 1, cpu(8)),
    service("shop", 2, cpu(2, [on("web")])),
    service("web", 3, cpu(6), reduced: cpu(1, [on("cache")])),
    service("cache", 9, cpu(1), current: :stopped),
    service("wiki", 9, cpu(1)),
  ])

  with_tool(() => {
    expect run_command("--lost cache --lost wiki", input: json.encode(given)).stdout == """
      SERVICE   MODE     PRIORITY  CPU  MEMORY  STORAGE
      api       full            1    8       0        0
      shop      stopped         2    0       0        0
      web       stopped         3    0       0        0
      cache     lost            9    0       0        0
      wiki      lost            9    0       0        0
      Total                          8       0        0
      Capacity                       8     100      100

      Changes, in order:
      1. stop shop
      2. stop web

      With more capacity (each line includes those above it):
      CPU  MEMORY  STORAGE  WOULD RESTORE
       +8      +0       +0  start shop (full), start web (full)

      """
    expect run_command("--lost cache --cpu 17", input: json.encode(given)).stdout
      .ends_with("\nNothing has to change.\n\nMore capacity would restore nothing.\n")
  })
}

test "blocked services come before any warning, and have no control characters" with scenarios {
  set_time_limit(120s)
  var given = with_parts(60, "mail")
  given.services += [lost(service("db", 0, cpu(1))), service("web\u{1b}", 0, cpu(0, [on("db")]))]
  with_tool(() => {
    expect run_command("", input: json.encode(given)).stdout.ends_with("""


      Until what's lost is back:
      web\u{fffd} can't run

      The search was cut short at mail, so a better plan may exist.

      """)
    expect run_command("--json", input: json.encode(given)).stdout
      .ends_with("\"best\": \"stopped\"\n    }\n  ],\n  \"cut_short_at\": \"mail\"\n}\n")
  })
}

test "the JSON has no marks and nothing blocked unless there are some" with scenarios {
  with_tool(() => {
    printed = run_command("--json", input: site(6)).stdout
    expect printed.contains("restorations")
    expect not printed.contains("mark") and not printed.contains("blocked")
  })
}

test "the JSON has each mark, and what's blocked" with scenarios {
  (nothing, taking) = (`"cpu":0,"memory":0,"storage":0`, `"memory":0,"storage":0`)
  expected = """
    \{"capacity":\{"cpu":6,"memory":100,"storage":100},"usage":\{"cpu":6,{taking}},"services":[
    \{"name":"web","mode":"reduced","priority":1,
     "base":\{"cpu":3,{taking}},"load":\{{nothing}},"mark":"keep"},
    \{"name":"reports","mode":"stopped","priority":3,"base":\{{nothing}},"load":\{{nothing}}},
    \{"name":"export","mode":"stopped","priority":2,"base":\{{nothing}},"load":\{{nothing}}},
    \{"name":"mail","mode":"reduced","priority":4,"base":\{"cpu":1,{taking}},"load":\{{nothing}}},
    \{"name":"db","mode":"stopped","priority":9,
     "base":\{{nothing}},"load":\{{nothing}},"mark":"lost"},
    \{"name":"cache","mode":"full","priority":1,"base":\{"cpu":2,{taking}},"load":\{{nothing}}}],
    "steps":[[\{"service":"mail","from":"full","to":"reduced"}],
     [\{"service":"reports","from":"full","to":"stopped"}],
     [\{"service":"web","from":"full","to":"reduced"},
      \{"service":"cache","from":"stopped","to":"full"}]],
    "restorations":[
     \{"extra":\{"cpu":2,{taking}},"changes":[\{"service":"mail","from":"reduced","to":"full"}]}],
    "blocked":[\{"service":"web","best":"reduced"},\{"service":"reports","best":"stopped"},
     \{"service":"export","best":"stopped"}]}
    """

  with_tool(() => {
    expect run_command("--json", input: site(6, web: :keep, db: :lost))
      == CommandResult { stdout: json.pretty(json.parse(expected).json()) + "\n" }
  })
}

fn books(ledger: Mark? = none) -> Text {
  var given = with_cpu(12, [
    service("web", 1, cpu(6), reduced: cpu(3)),
    service("search", 2, cpu(6)),
    service("ledger", 7, cpu(4, [on("db")]), reduced: cpu(2, [on("db")])),
    service("db", 9, cpu(3)),
  ])

  given.services[2].mark = ledger
  json.encode(given)
}

test "--keep stops a more important service, and leaves the upgrades in order" with scenarios {
  with_tool(() => {
    expect run_command("--keep ledger", input: books()).stdout == """
      SERVICE   MODE     PRIORITY  CPU  MEMORY  STORAGE
      web       full            1    6       0        0
      search    stopped         2    0       0        0
      ledger    reduced         7    2       0        0
      db        full            7    3       0        0
      Total                         11       0        0
      Capacity                      12     100      100

      Changes, in order:
      1. reduce ledger
      2. stop search

      With more capacity (each line includes those above it):
      CPU  MEMORY  STORAGE  WOULD RESTORE
       +5      +0       +0  start search (full)
       +7      +0       +0  upgrade ledger

      """
  })
}

test "--keep-full makes full the minimum, and replaces the file's mark" with scenarios {
  with_tool(() => {
    expect run_command("--keep-full ledger", input: books(ledger: :lost)).stdout == """
      SERVICE   MODE     PRIORITY  CPU  MEMORY  STORAGE
      web       reduced         1    3       0        0
      search    stopped         2    0       0        0
      ledger    full            7    4       0        0
      db        full            7    3       0        0
      Total                         10       0        0
      Capacity                      12     100      100

      Changes, in order:
      1. stop search
      2. reduce web

      With more capacity (each line includes those above it):
      CPU  MEMORY  STORAGE  WOULD RESTORE
       +4      +0       +0  start search (full)
       +7      +0       +0  upgrade web

      """
  })
}

test "marks that can't be obeyed exit with 4, and print no plan" with scenarios {
  input = json.encode(with_cpu(1, [kept(service("db\u{1b}", 1, cpu(2)))]))
  with_tool(() => {
    printed = run_command(each("", "--json"), input: input)
    expect printed.exit_code == 4 and printed.stdout == "" and not printed.stderr.has(27)
    expect run_command("", input: site(13, web: :keep_full, db: :lost))
      == refusal("can't keep web: it needs what's lost", exit_code: 4)
  })
}

test "the first service that can't be kept is named, in whatever order the options come"
    with scenarios {
  tight =
    with_cpu(10, [service("db", 9, cpu(8), reduced: cpu(4)), service("web", 1, cpu(3, [on("db")]))])

  with_tool(() => {
    expect run_command("--keep-full db --keep web", input: json.encode(tight))
      == refusal("can't keep db: there's no room", exit_code: 4)
    expect run_command("--lost db --keep export --keep web", input: site(13))
      == refusal("can't keep export: it needs what's lost", exit_code: 4)
  })
}

test "an unlisted name, or two marks for one service, exits with 2 and names it" with scenarios {
  with_tool(() => {
    expect run_command("--keep web --lost ledger --keep ledger", input: books())
      == refusal("two options give ledger different marks", exit_code: 2)
    expect run_command("--keep-full db --keep db", input: books())
      == refusal("two options give db different marks", exit_code: 2)
    for option in ["--lost", "--keep", "--keep-full"] {
      expect run_command("{option} wiki", input: books())
        == refusal("can't mark wiki, which isn't listed", exit_code: 2)
    }
  })
}

test "a mistake in the outage is reported before a mark that can't be met" with scenarios {
  given = with_cpu(1, [service("web", 1, cpu(5, [on("bd")])), service("db", 2, cpu(1))])
  with_tool(() => {
    expect run_command("--keep web", input: json.encode(given))
      == refusal("web needs bd, which isn't listed")
  })
}
