// Which services come first.
import graph { Graph }
import ./outage { Mode }
import ./region { Region }
import ./rules { is_ranking }

// The services by their own priority. In a tie, the one that's running better now comes first, so
// that nothing is stopped only to start its equal. After that, they keep their listed order.
pub fn by_priority(region: Region) -> List<Size> {
  claim rules.lists_each_once(region, result) and every at in 0..result.size {
    every earlier in 0..at { rules.is_more_important(region, result[earlier], result[at]) }
  }

  var numbers = List<Size>()
  for number in 0..region.services.size { numbers.push(number) }
  numbers.sort_by(number => {
    service = region.services[number]
    (service.priority, -service.current.level)
  })

  numbers
}

// The order in which the services get their minimums. Everything else goes by priority.
pub fn kept_first(region: Region) -> List<Size> {
  claim is_ranking(region, result)

  by_priority(region).sorted_by(number => not region.services[number].is_kept())
}

// A service's place in the queue. `rank` is its position in `by_priority`.
type Turn { priority: Int, rank: Size }

fn comes_first(a: Turn, b: Turn) -> Bool { (a.priority, a.rank) < (b.priority, b.rank) }

// The services that are waiting for their turn. One that inherits a priority is queued again.
type Turns {
  region: read Region,
  order: List<Size>,  // The services by rank.
  ranks: List<Size>,
  queue: Heap<Turn>,
  is_visited: List<Bool>,
}

spec fn Turns.forgets_none(self) -> Bool {
  rules.lists_each_once(@region, @order)
    and @is_visited.size == @region.services.size
    and every rank, service in @order { @is_visited[service] or is_queued(@queue, rank) }
}

spec fn is_queued(queue: Heap<Turn>, rank: Int) -> Bool {
  any turn in queue.items() { turn.rank == rank }
}

fn Turns.new(region: Region) -> Turns {
  claim result.forgets_none() and result.region == region
  claim every is_visited in result.is_visited { not is_visited }

  order = by_priority(region)
  var ranks = List.filled(order.size, Size(0)), queue = Heap<Turn>()
  for rank, service in order {
    invariant every done in 0..rank { is_queued(queue, done) }

    ranks[service] = rank
    queue.push(Turn { priority: region.services[service].priority, rank }, comes_first)
  }

  Turns { region, order, ranks, queue, is_visited: List.filled(region.services.size, false) }
}

// The next service to have its turn, and the priority that it has or inherits.
fn Turns.next(edit self) -> (Size, Int)? {
  proved require @forgets_none()
  claim @forgets_none()
  claim match result {
    some((service, _)) => service < @is_visited.size
      and not (old @is_visited)[service]
      and @is_visited == (old @is_visited).with_item_at(service, true)
    none => @is_visited == old @is_visited and every is_visited in @is_visited { is_visited }
  }

  while @queue.pop(comes_first) is some(turn) {
    invariant @forgets_none() and @is_visited == old @is_visited

    service = @order[turn.rank]
    if not replace(edit @is_visited[service], true) { return (service, turn.priority) }
  }

  none
}

// Passes a service's priority down to what it needs in this mode.
fn Turns.lend(edit self, service: Size, mode: Mode, priority: Int) {
  proved require @forgets_none()
  claim @forgets_none()

  for need in @region.services[service].needs(mode) {
    @queue.push(Turn { priority, rank: @ranks[need.service] }, comes_first)
  }
}

// Calls `visit` once for each service, with the priority that it has or inherits, the most
// important first. `visit` returns the mode that the service is left in, and the priority passes
// down to what that mode needs, so a mode that doesn't run lends nothing.
pub fn pass_down(region: Region, visit: fn(Size, Int) -> Mode) {
  var turns = Turns.new(region)
  while turns.next() is some((service, priority)) {
    turns.lend(service, visit(service, priority), priority)
  }
}

// The order in which `pass_down` visits the services, if it leaves them in `modes`.
pub fn by_inherited_priority(region: Region, modes: [Mode]) -> List<Size> {
  claim rules.lists_each_once(region, result)

  var turns = Turns.new(region), order = List<Size>()
  while turns.next() is some((service, priority)) {
    invariant every done, is_visited in turns.is_visited {
      if is_visited { order.has(done) }
    }

    order.push(service)
    turns.lend(service, modes[service], priority)
  }

  order
}

// Each service's priority: its own, or that of the most important one that relies on it in `modes`.
pub fn inherited_priorities(region: Region, modes: [Mode]) -> List<Int> {
  var priorities = List.filled(modes.size, 0)
  pass_down(region, (service, priority) => {
    priorities[service] = priority
    modes[service]
  })

  priorities
}

// Each service's layer, which is above those of all that either of its modes needs. Only services
// that need each other in a cycle share one.
pub fn layers(region: Region) -> List<u32> {
  needs = Graph.of(region.services, (edges, service) => {
    for need in service.needs(:reduced) + service.needs(:full) { edges.add(need.service) }
  })

  needs.strongly_connected_components().labels
}
