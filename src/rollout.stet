// Orders the changes that take a region from its current modes to the chosen ones.
//
// Each service changes at most once. No step leaves a service without a dependency that it had, or
// puts one in a mode whose dependencies aren't there. No step takes a resource over capacity, or
// further over than it was. Changes share a step when they wait for each other, or when there's no
// room to make any by itself.
import graph { Graph }
import ./outage { Mode }
import ./ranking
import ./region { Region }
import ./resources { Resources }

type Rollout {
  region: read Region,
  target: [Mode],
  waits_for: Graph,  // For each change, those that can't come after it.
  is_done: List<Bool>,
  usage: Resources,
}

// The services that change in each step. `target` has to fit, and honor its dependencies.
pub fn steps(region: Region, target: [Mode]) -> List<List<Size>> {
  var rollout = Rollout.new(region, target), made = List<List<Size>>()
  var groups = rollout.groups()
  while not groups.is_empty() {
    step = rollout.next_step(groups)
    rollout.apply(step)
    groups.retain(group => not rollout.is_done[group[0]])
    made.push(step)
  }

  made
}

fn Rollout.new(region: Region, target: [Mode]) -> Rollout {
  var usage = Resources {}, is_done = List<Bool>()
  for number, service in region.services {
    usage = usage.plus(service.cost(service.current))
    is_done.push(service.current == target[number])
  }

  Rollout { region, target, waits_for: find_waits(region, target), is_done, usage }
}

fn find_waits(region: Region, target: [Mode]) -> Graph {
  var waits = List.filled(target.size, List<Int>())
  for number, service in region.services {
    if service.current == target[number] { continue }

    // What the new mode needs has to come up first.
    for need in service.needs(target[number]) {
      now = region.services[need.service].current
      if now.level < need.mode.level { waits[number].push(need.service) }
    }

    // What the old mode needs can't go down until afterward.
    for need in service.needs(service.current) {
      (now, then) = (region.services[need.service].current, target[need.service])
      if then.level < min(now.level, need.mode.level) { waits[need.service].push(number) }
    }
  }

  Graph.of_lists(waits)
}

// The changes, with those that wait for each other in one group. Cuts come first, from the least
// important service up, and then starts and upgrades, from the most important down.
fn Rollout.groups(self) -> List<List<Size>> {
  var cuts = List<Size>(), raises = List<Size>()
  ranking.pass_down(@region, (service, _) => {
    (now, then) = (@region.services[service].current, @target[service])
    if then.level < now.level { cuts.push(service) }
    if then.level > now.level { raises.push(service) }
    then
  })

  cycles = @waits_for.strongly_connected_components()
  (cuts.reversed() + raises).group_by(service => cycles.labels[service]).values()
}

fn Rollout.next_step(self, groups: [List<Size>]) -> List<Size> {
  for group in groups {
    if @is_ready(group) and @has_room_for(group) { return group }
  }

  // What would free the room is waiting for something that needs it, such as a fallback.
  freeing = groups.filter(group => group.any(service => @frees_something(service)))
  bundles = freeing.map(group => @with_awaited(group)).filter(bundle => @has_room_for(bundle))
  if bundles.min_by(bundle => bundle.size) is some(smallest) { return smallest }

  // All that's left after these only adds to the usage, and that ends within capacity.
  @with_awaited(freeing.flat_map(group => group))
}

fn Rollout.is_ready(self, group: [Size]) -> Bool {
  group.all(service => {
    @waits_for.successors(service).all(other => @is_done[other] or group.has(other))
  })
}

// These changes, and all that they're still waiting for.
fn Rollout.with_awaited(self, services: [Size]) -> List<Size> {
  graph
    .reachable(services, service => {
      @waits_for.successors(service).filter(other => not @is_done[other]).map(other => Size(other))
    })
    .keys()
}

fn Rollout.frees_something(self, number: Size) -> Bool {
  service = @region.services[number]
  not service.cost(service.current).fits_within(service.cost(@target[number]))
}

fn Rollout.has_room_for(self, step: [Size]) -> Bool {
  @usage_after(step).fits_within(@usage.at_least(@region.capacity))
}

fn Rollout.usage_after(self, step: [Size]) -> Resources {
  var usage = @usage
  for number in step {
    service = @region.services[number]
    usage = usage.minus(service.cost(service.current)).plus(service.cost(@target[number]))
  }

  usage
}

fn Rollout.apply(edit self, step: [Size]) {
  require not step.is_empty()

  @usage = @usage_after(step)
  for service in step { @is_done[service] = true }
}
