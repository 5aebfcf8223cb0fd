// Which services come first.
import ./outage { Mode }
import ./region { Region }
import ./rules { is_ranking }

// The services by their own priority. In a tie, the one that's running better now comes first, so
// that nothing is stopped only to start its equal. After that, they keep their listed order.
pub fn by_priority(region: Region) -> List<Size> {
  claim is_ranking(region, result)

  var numbers = List<Size>()
  for number in 0..region.services.size { numbers.push(number) }
  numbers.sort_by(number => {
    service = region.services[number]
    (service.priority, -service.current.level)
  })

  numbers
}

// A service's place in the queue. `rank` is its position in `by_priority`.
type Turn { priority: Int, rank: Size }

fn comes_first(a: Turn, b: Turn) -> Bool { (a.priority, a.rank) < (b.priority, b.rank) }

// Calls `visit` once for each service, with the priority that it has or inherits, the most
// important first. `visit` returns the mode that the service is left in, and the priority passes
// down to what that mode needs, so a mode that doesn't run lends nothing.
pub fn pass_down(region: Region, visit: fn(Size, Int) -> Mode) {
  order = by_priority(region)
  var ranks = List.filled(order.size, Size(0)), queue = Heap<Turn>()
  for rank, service in order {
    ranks[service] = rank
    queue.push(Turn { priority: region.services[service].priority, rank }, comes_first)
  }

  var is_visited = List.filled(order.size, false)
  while queue.pop(comes_first) is some(turn) {
    service = order[turn.rank]
    if replace(edit is_visited[service], true) { continue }

    mode = visit(service, turn.priority)
    for need in region.services[service].needs(mode) {
      queue.push(Turn { priority: turn.priority, rank: ranks[need.service] }, comes_first)
    }
  }
}

// Each service's priority: its own, or that of the most important one that relies on it in `modes`.
pub fn inherited_priorities(region: Region, modes: [Mode]) -> List<Int> {
  var priorities = List.filled(modes.size, 0)
  pass_down(region, (service, priority) => {
    priorities[service] = priority
    modes[service]
  })

  priorities
}
