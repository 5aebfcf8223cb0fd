// A plan as text for the incident commander.
import printf
import unicode
import ./planner { Blocked, Change, Plan }
import ./resources { Resource, Resources }

pub fn render(plan: Plan) -> Text {
  var parts: List<Text> = [services_table(plan), steps_list(plan), restorations_table(plan)]
  if plan.blocked is some(services) { parts.push(blocked_list(services)) }
  if plan.cut_short_at is some(name) { parts.push(warning(name)) }
  parts.join("\n")
}

fn warning(name: Str) -> Text {
  "The search was cut short at {printf.replace_control_chars(name)}, so a better plan may exist.\n"
}

// Each service's share is its base cost and the load from its callers.
fn services_table(plan: Plan) -> Text {
  var rows = List<List<Text>>()
  rows.push(row(["SERVICE", "MODE", "PRIORITY"], headings()))
  for decision in plan.services {
    share = decision.base.plus(decision.load)
    mode = if decision.mark == :lost { "lost" } else { decision.mode.name }
    rows.push(row([decision.name, mode, "{decision.priority}"], cells(share)))
  }

  rows.push(row(["Total", "", ""], cells(plan.usage)))
  rows.push(row(["Capacity", "", ""], cells(plan.capacity)))
  unicode.format_table(rows, [:left, :left, :right, :right, :right, :right])
}

fn steps_list(plan: Plan) -> Text {
  if plan.steps.is_empty() { return "Nothing has to change.\n" }

  var text = "Changes, in order:\n"
  for at, step in plan.steps {
    together = if step.size > 1 { "together: " } else { "" }
    text.add("{at + 1}. {together}{describe(step)}\n")
  }

  text
}

fn restorations_table(plan: Plan) -> Text {
  if plan.restorations.is_empty() {
    has_loss = plan.services.any(decision => decision.mark == :lost)
    return if has_loss {
      "More capacity would restore nothing.\n"
    } else {
      "Every service runs in full.\n"
    }
  }

  var rows: List<List<Text>> = [row(headings(), ["WOULD RESTORE"])]
  for restoration in plan.restorations {
    extra = cells(restoration.extra).map(amount => "+{amount}")
    rows.push(row(extra, [describe(restoration.changes)]))
  }

  "With more capacity (each line includes those above it):\n"
    + unicode.format_table(rows, [:right, :right, :right, :left])
}

fn blocked_list(services: [Blocked]) -> Text {
  var text = "Until what's lost is back:\n"
  for blocked in services {
    in_full = if blocked.best == :reduced { " in full" } else { "" }
    text.add("{printf.replace_control_chars(blocked.service)} can't run{in_full}\n")
  }

  text
}

fn describe(changes: [Change]) -> Text {
  printf.replace_control_chars(changes.map(instruction).join(", "))
}

fn instruction(change: Change) -> Text {
  match (change.from, change.to) {
    (_, :stopped) => "stop {change.service}"
    (:stopped, mode) => "start {change.service} ({mode.name})"
    (_, :reduced) => "reduce {change.service}"
    (_, :full) => "upgrade {change.service}"
  }
}

fn row(left: List<Text>, right: List<Text>) -> List<Text> { left + right }

fn headings() -> List<Text> { Resource.all.map(resource => resource.name.upper_ascii()) }

fn cells(amounts: Resources) -> List<Text> {
  Resource.all.map(resource => "{amounts.amount(resource)}")
}
