// What the command prints when changes are named to go first.
import json
import server/scenarios { CommandResult, run_command }
import ./main { refusal, with_tool }
import ./outage { Outage, Service }
import ./resources { Units }
import ./samples { cpu, lost, on, service, with_cpu }

fn gallery(processors: Units, first: List<Text> = [], others: List<Service> = []) -> Text {
  given = with_cpu(processors, [
    service("web", 1, cpu(8), reduced: cpu(4)),
    service("search", 3, cpu(6), reduced: cpu(3)),
    service("images", 5, cpu(6), reduced: cpu(3)),
    service("batch", 7, cpu(9)),
  ])

  json.encode(Outage { ..given, services: given.services + others, first })
}

test "--first puts a change at the top, and an empty list changes nothing" with scenarios {
  with_tool(() => {
    expect run_command("--first search", input: gallery(12)) == CommandResult {
      stdout: """
        SERVICE   MODE     PRIORITY  CPU  MEMORY  STORAGE
        web       reduced         1    4       0        0
        search    reduced         3    3       0        0
        images    reduced         5    3       0        0
        batch     stopped         7    0       0        0
        Total                         10       0        0
        Capacity                      12     100      100

        Changes, in order:
        1. reduce search
        2. stop batch
        3. reduce images
        4. reduce web

        With more capacity (each line includes those above it):
        CPU  MEMORY  STORAGE  WOULD RESTORE
         +7      +0       +0  start batch (full)
        +11      +0       +0  upgrade web
        +14      +0       +0  upgrade search
        +17      +0       +0  upgrade images

        """,
    }

    expect run_command("", input: gallery(12, first: [])) == CommandResult {
      stdout: """
        SERVICE   MODE     PRIORITY  CPU  MEMORY  STORAGE
        web       reduced         1    4       0        0
        search    reduced         3    3       0        0
        images    reduced         5    3       0        0
        batch     stopped         7    0       0        0
        Total                         10       0        0
        Capacity                      12     100      100

        Changes, in order:
        1. stop batch
        2. reduce images
        3. reduce search
        4. reduce web

        With more capacity (each line includes those above it):
        CPU  MEMORY  STORAGE  WOULD RESTORE
         +7      +0       +0  start batch (full)
        +11      +0       +0  upgrade web
        +14      +0       +0  upgrade search
        +17      +0       +0  upgrade images

        """,
    }
  })
}

test "--first replaces the file's list, and passes over repeats and services with no change"
    with scenarios {
  others = [service("dns", 0, cpu(1)), lost(service("archive", 8, cpu(5)))]
  args = "--first dns --first search --first archive --first images --first search"
  with_tool(() => {
    input = gallery(13, first: [each("web", "nobody")], others: others)
    expect run_command(args, input: input) == CommandResult {
      stdout: """
        SERVICE   MODE     PRIORITY  CPU  MEMORY  STORAGE
        web       reduced         1    4       0        0
        search    reduced         3    3       0        0
        images    reduced         5    3       0        0
        batch     stopped         7    0       0        0
        dns       full            0    1       0        0
        archive   lost            8    0       0        0
        Total                         11       0        0
        Capacity                      13     100      100

        Changes, in order:
        1. reduce search
        2. reduce images
        3. stop batch
        4. reduce web

        With more capacity (each line includes those above it):
        CPU  MEMORY  STORAGE  WOULD RESTORE
         +7      +0       +0  start batch (full)
        +11      +0       +0  upgrade web
        +14      +0       +0  upgrade search
        +17      +0       +0  upgrade images

        """,
    }
  })
}

test "the file's list of names to go first orders starts and upgrades" with scenarios {
  var given = with_cpu(21, [
    service("web", 1, cpu(10), reduced: cpu(5), current: :reduced),
    service("mail", 2, cpu(4), current: :stopped),
    service("search", 3, cpu(6), reduced: cpu(3), current: :reduced),
  ])

  given.first = ["search", "mail"]
  with_tool(() => {
    expect run_command("", input: json.encode(given)) == CommandResult {
      stdout: """
        SERVICE   MODE  PRIORITY  CPU  MEMORY  STORAGE
        web       full         1   10       0        0
        mail      full         2    4       0        0
        search    full         3    6       0        0
        Total                      20       0        0
        Capacity                   21     100      100

        Changes, in order:
        1. upgrade search
        2. start mail (full)
        3. upgrade web

        Every service runs in full.

        """,
    }
  })
}

test "a named start goes before the cuts, and the JSON gains no field" with scenarios {
  var given = with_cpu(20, [
    service("web", 1, cpu(10), reduced: cpu(5)),
    service("payments", 2, cpu(9), current: :stopped),
    service("status-page", 3, cpu(1), current: :stopped),
    service("reports", 7, cpu(8)),
  ])

  given.first = ["status-page"]
  expected = json.pretty(
    [
      `{"capacity":{"cpu":20,"memory":100,"storage":100},`,
      `"usage":{"cpu":20,"memory":0,"storage":0},"services":[`,
      `{"name":"web","mode":"full","priority":1,`,
      `"base":{"cpu":10,"memory":0,"storage":0},"load":{"cpu":0,"memory":0,"storage":0}},`,
      `{"name":"payments","mode":"full","priority":2,`,
      `"base":{"cpu":9,"memory":0,"storage":0},"load":{"cpu":0,"memory":0,"storage":0}},`,
      `{"name":"status-page","mode":"full","priority":3,`,
      `"base":{"cpu":1,"memory":0,"storage":0},"load":{"cpu":0,"memory":0,"storage":0}},`,
      `{"name":"reports","mode":"stopped","priority":7,`,
      `"base":{"cpu":0,"memory":0,"storage":0},"load":{"cpu":0,"memory":0,"storage":0}}],`,
      `"steps":[[{"service":"status-page","from":"stopped","to":"full"}],`,
      `[{"service":"reports","from":"full","to":"stopped"}],`,
      `[{"service":"payments","from":"stopped","to":"full"}]],`,
      `"restorations":[{"extra":{"cpu":8,"memory":0,"storage":0},`,
      `"changes":[{"service":"reports","from":"stopped","to":"full"}]}]}`,
    ].join("")
  )

  with_tool(() => {
    expect run_command("--json", input: json.encode(given))
      == CommandResult { stdout: expected + "\n" }
  })
}

test "a named database goes right after its caller, whichever is named first" with scenarios {
  given = with_cpu(11, [
    service("checkout", 1, cpu(8, [on("db", :full, 2)]), reduced: cpu(4, [on("db", load: 1)])),
    service("reports", 7, cpu(6)),
    service("db", 9, cpu(10), reduced: cpu(5)),
  ])

  args = each("--first checkout --first db", "--first db --first checkout", "--first db")
  with_tool(() => {
    expect run_command(args, input: json.encode(given)) == CommandResult {
      stdout: """
        SERVICE   MODE     PRIORITY  CPU  MEMORY  STORAGE
        checkout  reduced         1    4       0        0
        reports   stopped         7    0       0        0
        db        reduced         1    6       0        0
        Total                         10       0        0
        Capacity                      11     100      100

        Changes, in order:
        1. reduce checkout
        2. reduce db
        3. stop reports

        With more capacity (each line includes those above it):
        CPU  MEMORY  STORAGE  WOULD RESTORE
         +5      +0       +0  start reports (full)
        +15      +0       +0  upgrade checkout, upgrade db

        """,
    }
  })
}

test "a named cut that makes room goes ahead of unnamed ones, with its caller" with scenarios {
  given = with_cpu(10, [
    service("web", 1, cpu(2, [on("db", :full)]), reduced: cpu(1, [on("db")])),
    service("db", 2, cpu(12), reduced: cpu(2)),
    service("status", 3, cpu(1), current: :stopped),
    service("mail", 8, cpu(2), reduced: cpu(1)),
    service("new", 4, cpu(5), current: :stopped),
  ])

  input = json.encode(Outage { ..given, first: ["status", "db"] })
  with_tool(() => {
    expect run_command("--memory 0 --storage 0", input: input) == CommandResult {
      stdout: """
        SERVICE   MODE     PRIORITY  CPU  MEMORY  STORAGE
        web       reduced         1    1       0        0
        db        reduced         1    2       0        0
        status    full            3    1       0        0
        mail      reduced         8    1       0        0
        new       full            4    5       0        0
        Total                         10       0        0
        Capacity                      10       0        0

        Changes, in order:
        1. reduce web
        2. reduce db
        3. start status (full)
        4. reduce mail
        5. start new (full)

        With more capacity (each line includes those above it):
        CPU  MEMORY  STORAGE  WOULD RESTORE
        +11      +0       +0  upgrade web, upgrade db
        +12      +0       +0  upgrade mail

        """,
    }
  })
}

test "an unlisted name to go first exits with 2 in an option, and with 1 in the file"
    with scenarios {
  message = "can't put nobody first, since it isn't listed"
  with_tool(() => {
    expect run_command("--first nobody", input: gallery(12)) == refusal(message, exit_code: 2)
    expect run_command("", input: gallery(12, first: ["web", "nobody"])) == refusal(message)
  })
}
