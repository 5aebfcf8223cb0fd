// The modes that the command picks, and the restorations that it lists.
import json
import server/scenarios { CommandResult, run_command }
import ./main { with_tool }
import ./samples { cpu, cpu_and_memory, on, service, with_cpu, with_logs }

test "the plan changes no more than it has to where a reduced mode needs more" with scenarios {
  standby = with_cpu(10, [
    service("web", 1, cpu(4), reduced: cpu(2, [on("static-cache")])),
    service("payments", 2, cpu(5)),
    service("static-cache", 9, cpu(4), current: :stopped),
  ])
  fussy = with_cpu(10, [
    service("web", 1, cpu(5, [on("db")]), reduced: cpu(2, [on("db", :full)])),
    service("db", 2, cpu(6), reduced: cpu(1)),
    service("mail", 3, cpu(4)),
  ])

  with_tool(() => {
    expect run_command("", input: json.encode(standby)).stdout == """
      SERVICE       MODE     PRIORITY  CPU  MEMORY  STORAGE
      web           full            1    4       0        0
      payments      full            2    5       0        0
      static-cache  stopped         9    0       0        0
      Total                              9       0        0
      Capacity                          10     100      100

      Nothing has to change.

      With more capacity (each line includes those above it):
      CPU  MEMORY  STORAGE  WOULD RESTORE
       +3      +0       +0  start static-cache (full)

      """
    expect run_command("", input: json.encode(fussy)).stdout == """
      SERVICE   MODE     PRIORITY  CPU  MEMORY  STORAGE
      web       full            1    5       0        0
      db        reduced         1    1       0        0
      mail      full            3    4       0        0
      Total                         10       0        0
      Capacity                      10     100      100

      Changes, in order:
      1. reduce db

      With more capacity (each line includes those above it):
      CPU  MEMORY  STORAGE  WOULD RESTORE
       +5      +0       +0  upgrade db

      """
  })
}

test "a service isn't reduced to upgrade one of the same priority" with scenarios {
  given = with_cpu(6, [
    service("web", 1, cpu(4), reduced: cpu(2), current: :reduced),
    service("api", 1, cpu(4), reduced: cpu(2)),
  ])

  with_tool(() => {
    expect run_command("", input: json.encode(given)) == CommandResult {
      stdout: """
        SERVICE   MODE     PRIORITY  CPU  MEMORY  STORAGE
        web       reduced         1    2       0        0
        api       full            1    4       0        0
        Total                          6       0        0
        Capacity                       6     100      100

        Nothing has to change.

        With more capacity (each line includes those above it):
        CPU  MEMORY  STORAGE  WOULD RESTORE
         +2      +0       +0  upgrade web

        """,
    }
  })
}

test "with 11 trade-offs, a region that fits isn't cut for nothing" with scenarios {
  with_tool(() => {
    expect run_command("", input: json.encode(with_logs(8))) == CommandResult {
      stdout: """
        SERVICE   MODE     PRIORITY  CPU  MEMORY  STORAGE
        web       full            1    2       0        0
        auth      full            3    2       0        0
        batch     reduced         4    1       0        0
        api       full            2    0       2        0
        log0      full            9    0       0        1
        log1      full            9    0       0        1
        log2      full            9    0       0        1
        log3      full            9    0       0        1
        log4      full            9    0       0        1
        log5      full            9    0       0        1
        log6      full            9    0       0        1
        log7      full            9    0       0        1
        Total                          5       2        8
        Capacity                       6       3      100

        Nothing has to change.

        With more capacity (each line includes those above it):
        CPU  MEMORY  STORAGE  WOULD RESTORE
         +1      +0       +0  upgrade batch

        """,
    }
  })
}

test "with 11 trade-offs and tied priorities, a region that fits isn't cut for nothing"
    with scenarios {
  var given = with_logs(8)
  for edit listed in given.services { listed.priority = 1 }
  with_tool(() => {
    expect run_command("", input: json.encode(given)) == CommandResult {
      stdout: """
        SERVICE   MODE     PRIORITY  CPU  MEMORY  STORAGE
        web       full            1    2       0        0
        auth      full            1    2       0        0
        batch     reduced         1    1       0        0
        api       full            1    0       2        0
        log0      full            1    0       0        1
        log1      full            1    0       0        1
        log2      full            1    0       0        1
        log3      full            1    0       0        1
        log4      full            1    0       0        1
        log5      full            1    0       0        1
        log6      full            1    0       0        1
        log7      full            1    0       0        1
        Total                          5       2        8
        Capacity                       6       3      100

        Nothing has to change.

        With more capacity (each line includes those above it):
        CPU  MEMORY  STORAGE  WOULD RESTORE
         +1      +0       +0  upgrade batch

        """,
    }
  })
}

test "upgrades that fit together are in the plan, and aren't left for a restoration"
    with scenarios {
  with_tool(() => {
    expect run_command("", input: json.encode(with_logs(8, batch_now: :full))) == CommandResult {
      stdout: """
        SERVICE   MODE     PRIORITY  CPU  MEMORY  STORAGE
        web       full            1    2       0        0
        auth      full            3    2       0        0
        batch     reduced         4    1       0        0
        api       full            2    0       2        0
        log0      full            9    0       0        1
        log1      full            9    0       0        1
        log2      full            9    0       0        1
        log3      full            9    0       0        1
        log4      full            9    0       0        1
        log5      full            9    0       0        1
        log6      full            9    0       0        1
        log7      full            9    0       0        1
        Total                          5       2        8
        Capacity                       6       3      100

        Changes, in order:
        1. reduce batch

        With more capacity (each line includes those above it):
        CPU  MEMORY  STORAGE  WOULD RESTORE
         +1      +0       +0  upgrade batch

        """,
    }
  })
}

test "a restoration doesn't raise a database that only an unused mode needs" with scenarios {
  var given = with_cpu(0, [
    service("web", 1, cpu(1, [on("search"), on("cart"), on("db")])),
    service("cart", 2, cpu(1, [on("search", :full)])),
    service("search", 3, cpu(2), reduced: cpu(1, [on("db", :full)])),
    service("db", 4, cpu(50, [on("backup")]), reduced: cpu(1, [on("cache")])),
    service("cache", 8, cpu(1)),
    service("backup", 9, cpu(50)),
  ])

  for edit listed in given.services { listed.current = :stopped }
  with_tool(() => {
    expect run_command("--memory 0 --storage 0", input: json.encode(given)) == CommandResult {
      stdout: """
        SERVICE   MODE     PRIORITY  CPU  MEMORY  STORAGE
        web       stopped         1    0       0        0
        cart      stopped         2    0       0        0
        search    stopped         3    0       0        0
        db        stopped         4    0       0        0
        cache     stopped         8    0       0        0
        backup    stopped         9    0       0        0
        Total                          0       0        0
        Capacity                       0       0        0

        Nothing has to change.

        With more capacity (each line includes those above it):
         CPU  MEMORY  STORAGE  WOULD RESTORE
          +6      +0       +0  start web (full), start cart (full), start search (full), start db (reduced), start cache (full)
         +56      +0       +0  start backup (full)
        +105      +0       +0  upgrade db

        """,
    }
  })
}

test "a restoration may ask for less of a resource than the line above it" with scenarios {
  var given = with_cpu(2, [
    service("a", 1, cpu_and_memory(1, 8), reduced: cpu_and_memory(2, 5)),
    service("b", 2, cpu(5)),
  ])

  given.capacity.memory = 5
  with_tool(() => {
    expect run_command("", input: json.encode(given)) == CommandResult {
      stdout: """
        SERVICE   MODE     PRIORITY  CPU  MEMORY  STORAGE
        a         reduced         1    2       5        0
        b         stopped         2    0       0        0
        Total                          2       5        0
        Capacity                       2       5      100

        Changes, in order:
        1. stop b
        2. reduce a

        With more capacity (each line includes those above it):
        CPU  MEMORY  STORAGE  WOULD RESTORE
         +5      +0       +0  start b (full)
         +4      +3       +0  upgrade a

        """,
    }
  })
}
