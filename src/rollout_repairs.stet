// Makes a change wait until all that it relies on works.
//
// These waits aren't fixed like the others. A service that's broken may be mended by its own change
// or by those of what it needs, and a cut only has to wait if its service works by then.
part of rollout

// A goal is that a service has made its change, or that it works. These are their numbers.
fn changed(service: Size) -> Size { 2 * service }

fn working(service: Size) -> Size { 2 * service + 1 }

// The goals that can't come after this one. A broken service is mended by its own change if it
// `must_change`. Otherwise it waits for just what it would lack in either mode.
fn Rollout.prerequisites(self, goal: Size, must_change: fn(Size) -> Bool) -> List<Size> {
  number = goal / 2
  if goal == changed(number) {
    if @is_done(number) { return [] }
    awaited = @waits_for[number].map(changed)
    if not @health.has_to_work(@modes, number, @target[number]) { return awaited }
    return awaited + @shortfalls(number, @target[number])
  }

  later = @shortfalls(number, @target[number])
  if must_change(number) { return [changed(number)] + later }
  Set.of(@shortfalls(number, @modes[number])).intersection(Set.of(later)).keys()
}

// The goals that are still to be reached for the service to work in this mode.
fn Rollout.shortfalls(self, number: Size, mode: Mode) -> List<Size> {
  var goals = List<Size>()
  for need in @region.services[number].needs(mode) {
    if @modes[need.service].level < need.mode.level { goals.push(changed(need.service)) }
    if not @health.works(@modes, need.service) { goals.push(working(need.service)) }
  }

  goals
}

// Whether the service can't work as it is now, whatever else changes.
fn Rollout.is_hopeless(self, number: Size) -> Bool {
  @modes[number] == :stopped or @region.services[number].needs(@modes[number]).any(need => {
    max(@modes[need.service].level, @target[need.service].level) < need.mode.level
  })
}

// Whether the service can't work without its own change, or would lack less after it.
fn Rollout.gains_by_changing(self, number: Size) -> Bool {
  later = Set.of(@shortfalls(number, @target[number]))
  @is_hopeless(number) or @shortfalls(number, @modes[number]).any(goal => not later.has(goal))
}

// A label for each service. Changes have the same one if they wait for each other in any safe
// order.
fn Rollout.cycles(self) -> List<u32> {
  waits = Graph.filled_by(2 * @modes.size, (edges, goal) => {
    for other in @prerequisites(goal, number => @is_hopeless(number)) { edges.add(other) }
  })

  labels = waits.strongly_connected_components().labels
  List.filled_by(@modes.size, number => labels[changed(number)])
}

// These changes, all that they're waiting for, and enough others for all to work that has to. It
// stops looking once it has over `most`.
fn Rollout.with_repairs(self, services: [Size], most: Int = Int.max_value()) -> List<Size> {
  proved require @is_on_course() and every number in services { @is_pending(number) }
  claim @are_pending(result)
  claim result.size > most or (@has_awaited(result) and @leaves_working(result))
  claim every number in services { result.has(number) }

  var step = @with_awaited(services, most)
  while step.size <= most and not @is_survived(step) {
    changing = Set.of(step)
    goals = graph.reachable(step.map(changed), goal => {
      @prerequisites(goal, number => changing.has(number) or @gains_by_changing(number))
    })

    repairs = goals.filter(goal => goal == changed(goal / 2)).map(goal => Size(goal / 2))
    more = repairs.filter(number => not @is_done(number) and not changing.has(number))
    if more.is_empty() { panic("no change would mend a service that the plan runs") }
    step = @with_awaited(step + more, most)
  }

  step
}

fn Rollout.is_survived(self, step: [Size]) -> Bool {
  claim if result and @is_on_course() and @are_pending(step) and @has_awaited(step) {
    @leaves_working(step)
  }

  @health.survives(@region, @modes, @target, step)
}
