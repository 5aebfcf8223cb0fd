// The order of the command's changes, where services need each other or don't work.
import json
import server/scenarios { CommandResult, run_command }
import ./main { with_tool }
import ./outage { Service }
import ./samples { cpu, lost, on, service, with_cpu }

test "services that need each other start together, before their caller" with scenarios {
  given = with_cpu(6, [
    service("web", 1, cpu(3, [on("dns")]), current: :stopped),
    service("dns", 2, cpu(1, [on("config")]), current: :stopped),
    service("config", 3, cpu(2, [on("dns")]), current: :stopped),
  ])

  with_tool(() => {
    expect run_command("", input: json.encode(given)) == CommandResult {
      stdout: """
        SERVICE   MODE  PRIORITY  CPU  MEMORY  STORAGE
        web       full         1    3       0        0
        dns       full         1    1       0        0
        config    full         1    2       0        0
        Total                       6       0        0
        Capacity                    6     100      100

        Changes, in order:
        1. together: start dns (full), start config (full)
        2. start web (full)

        Every service runs in full.

        """,
    }
  })
}

test "a service that doesn't work is reduced before it's mended" with scenarios {
  given = with_cpu(4, [
    service("api", 2, cpu(4, [on("db")]), reduced: cpu(2, [on("db")])),
    service("db", 3, cpu(1, [on("disk")])),
    service("disk", 4, cpu(5), reduced: cpu(1), current: :stopped),
  ])

  with_tool(() => {
    expect run_command("", input: json.encode(given)) == CommandResult {
      stdout: """
        SERVICE   MODE     PRIORITY  CPU  MEMORY  STORAGE
        api       reduced         2    2       0        0
        db        full            2    1       0        0
        disk      reduced         2    1       0        0
        Total                          4       0        0
        Capacity                       4     100      100

        Changes, in order:
        1. reduce api
        2. start disk (reduced)

        With more capacity (each line includes those above it):
        CPU  MEMORY  STORAGE  WOULD RESTORE
         +2      +0       +0  upgrade api
         +6      +0       +0  upgrade disk

        """,
    }
  })
}

// Db runs in full on a disk that's lost, and only works again once it's on its replica.
fn on_lost_disk() -> List<Service> {
  [
    service("db", 3, cpu(1, [on("disk")]), reduced: cpu(1, [on("replica")])),
    lost(service("disk", 5, cpu(1))),
    service("replica", 9, cpu(1), current: :stopped),
  ]
}

test "a service isn't started until its database works" with scenarios {
  given = with_cpu(10, [service("web", 1, cpu(1, [on("db")]), current: :stopped)] + on_lost_disk())
  with_tool(() => {
    expect run_command("", input: json.encode(given)) == CommandResult {
      stdout: """
        SERVICE   MODE     PRIORITY  CPU  MEMORY  STORAGE
        web       full            1    1       0        0
        db        reduced         1    1       0        0
        disk      lost            5    0       0        0
        replica   full            1    1       0        0
        Total                          3       0        0
        Capacity                      10     100      100

        Changes, in order:
        1. start replica (full)
        2. reduce db
        3. start web (full)

        More capacity would restore nothing.

        Until what's lost is back:
        db can't run in full

        """,
    }
  })
}

test "a named start waits for a database that it reaches through another service" with scenarios {
  callers = [
    service("web", 1, cpu(1, [on("api")]), current: :stopped),
    service("api", 2, cpu(1, [on("db")])),
  ]
  others = [service("mail", 8, cpu(3)), service("new", 4, cpu(3), current: :stopped)]
  given = with_cpu(7, callers + on_lost_disk() + others)
  with_tool(() => {
    expect run_command("--first web", input: json.encode(given)) == CommandResult {
      stdout: """
        SERVICE   MODE     PRIORITY  CPU  MEMORY  STORAGE
        web       full            1    1       0        0
        api       full            1    1       0        0
        db        reduced         1    1       0        0
        disk      lost            5    0       0        0
        replica   full            1    1       0        0
        mail      stopped         8    0       0        0
        new       full            4    3       0        0
        Total                          7       0        0
        Capacity                       7     100      100

        Changes, in order:
        1. start replica (full)
        2. reduce db
        3. start web (full)
        4. stop mail
        5. start new (full)

        With more capacity (each line includes those above it):
        CPU  MEMORY  STORAGE  WOULD RESTORE
         +3      +0       +0  start mail (full)

        Until what's lost is back:
        db can't run in full

        """,
    }
  })
}

test "a service that works isn't moved to a database that doesn't" with scenarios {
  store = service("shop", 1, cpu(6), reduced: cpu(2, [on("db")]))
  given = with_cpu(8, [store] + on_lost_disk() + [service("status", 4, cpu(3), current: :stopped)])
  with_tool(() => {
    expect run_command("", input: json.encode(given)) == CommandResult {
      stdout: """
        SERVICE   MODE     PRIORITY  CPU  MEMORY  STORAGE
        shop      reduced         1    2       0        0
        db        reduced         1    1       0        0
        disk      lost            5    0       0        0
        replica   full            1    1       0        0
        status    full            4    3       0        0
        Total                          7       0        0
        Capacity                       8     100      100

        Changes, in order:
        1. start replica (full)
        2. reduce db
        3. reduce shop
        4. start status (full)

        With more capacity (each line includes those above it):
        CPU  MEMORY  STORAGE  WOULD RESTORE
         +3      +0       +0  upgrade shop

        Until what's lost is back:
        db can't run in full

        """,
    }
  })
}
