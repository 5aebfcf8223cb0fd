// A plan as text for the incident commander.
import unicode
import ./planner { Plan }
import ./resources { Resource, Resources }

pub fn render(plan: Plan) -> Text { services_table(plan) }

// Each service's share is its base cost and the load from its callers.
fn services_table(plan: Plan) -> Text {
  var rows = List<List<Text>>()
  rows.push(row(["SERVICE", "MODE", "PRIORITY"], headings()))
  for decision in plan.services {
    share = decision.base.plus(decision.load)
    rows.push(row([decision.name, decision.mode.name, "{decision.priority}"], cells(share)))
  }

  rows.push(row(["Total", "", ""], cells(plan.usage)))
  rows.push(row(["Capacity", "", ""], cells(plan.capacity)))
  unicode.format_table(rows, [:left, :left, :right, :right, :right, :right])
}

fn row(labels: List<Text>, amounts: List<Text>) -> List<Text> { labels + amounts }

fn headings() -> List<Text> { Resource.all.map(resource => resource.name.upper_ascii()) }

fn cells(amounts: Resources) -> List<Text> {
  Resource.all.map(resource => "{amounts.amount(resource)}")
}
