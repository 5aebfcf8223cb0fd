// How the command words a plan.
import json
import server/scenarios { CommandResult, run_command }
import ./main { with_services, with_tool }
import ./samples { cpu, service, with_cpu, with_parts }

test "each kind of change is worded as what to do" with scenarios {
  given = with_cpu(5, [
    service("gone", 9, cpu(9)),
    service("cut", 4, cpu(9), reduced: cpu(1)),
    service("raised", 1, cpu(2), reduced: cpu(1), current: :reduced),
    service("small", 2, cpu(9), reduced: cpu(1), current: :stopped),
    service("new", 3, cpu(1), current: :stopped),
  ])

  with_tool(() => {
    expect run_command("", input: json.encode(given)).stdout.contains("""
      1. stop gone
      2. reduce cut
      3. upgrade raised
      4. start small (reduced)
      5. start new (full)

      """)
  })
}

test "the plan says when changes go together, and when there are none" with scenarios {
  pair = with_services("""
    \{"name": "a", "priority": 1, "full": \{"needs": [\{"service": "b"}], "uses": \{"cpu": 1}}},
    \{"name": "b", "priority": 2, "full": \{"needs": [\{"service": "a"}]}}
    """)
  with_tool(() => {
    expect run_command("", input: pair).stdout
      .ends_with("\nNothing has to change.\n\nEvery service runs in full.\n")
    expect run_command("--cpu 0", input: pair).stdout.contains("\n1. together: stop b, stop a\n")
  })
}

test "a region with no services gets an empty plan" with scenarios {
  with_tool(() => {
    expect run_command("-", input: json.encode(with_cpu(5, []))) == CommandResult {
      stdout: """
        SERVICE   MODE  PRIORITY  CPU  MEMORY  STORAGE
        Total                       0       0        0
        Capacity                    5     100      100

        Nothing has to change.

        Every service runs in full.

        """,
    }
  })
}

test "if the search is cut short, the text and the JSON end by saying where" with scenarios {
  set_time_limit(120s)
  with_tool(() => {
    printed = run_command("", input: json.encode(with_parts(60, "mail\u{1b}")))
    expect printed.exit_code == 0 and printed.stderr == ""
    expect printed.stdout.ends_with(
      "\n\nThe search was cut short at mail\u{fffd}, so a better plan may exist.\n"
    )

    as_json = run_command("--json", input: json.encode(with_parts(60, "mail")))
    expect as_json.exit_code == 0
    expect as_json.stdout.ends_with("  ],\n  \"cut_short_at\": \"mail\"\n}\n")
  })
}

test "if the search finishes, neither the text nor the JSON has a warning" with scenarios {
  with_tool(() => {
    printed = run_command(each("", "--json"), input: json.encode(with_parts(12, "mail"))).stdout
    expect printed.contains("mail") and not printed.contains("short")
  })
}

test "a name can't send control characters to the terminal" with scenarios {
  input = with_services(`{"name": "a\u001b[2J", "priority": 1, "full": {"uses": {"cpu": 2}}}`)
  with_tool(() => {
    printed = run_command("", input: input).stdout
    expect printed.contains("[2J") and not printed.has(27)
  })
}
