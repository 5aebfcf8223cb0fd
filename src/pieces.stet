// The region, in the form that the search for mixes works on.
//
// A service is three pieces: what it takes to run in either mode, what reduced adds to that, and
// what full adds. Taking a piece never gives anything back, so what a search has taken is the least
// that it can end up with, however the modes that are still open turn out.
import ./allocation { meets_all }
import ./outage { Mode }
import ./region { Need, Region }
import ./resources { Resource, Resources }
import ./rules { cost_of, honors_dependencies, is_valid }

pub data Piece { cost: Resources, requires: List<Size> }

// The pieces' numbers.
pub fn running(service: Size) -> Size { 3 * service }

pub fn in_mode(service: Size, mode: Mode) -> Size { 3 * service + mode.level }

// Whether the plan `other` takes this piece.
pub spec fn takes(other: [Mode], piece: Int) -> Bool {
  0 <= piece < 3 * other.size and match other[piece / 3] {
    :stopped => false
    :reduced => piece % 3 != 2
    :full => piece % 3 != 1
  }
}

pub spec fn takes_all(other: [Mode], wanted: [Size]) -> Bool {
  every piece in wanted { takes(other, piece) }
}

// With each piece, `other` takes all that it requires.
pub spec fn obeys(other: [Mode], all: [Piece]) -> Bool {
  every number, piece in all {
    if takes(other, number) { takes_all(other, piece.requires) }
  }
}

// What the first `count` pieces cost, of those that `other` takes and that aren't taken yet.
pub spec fn owed(
  other: [Mode],
  all: [Piece],
  is_taken: [Bool],
  count: Int,
  resource: Resource,
) -> Int {
  claim result >= 0

  range_list(0, count).sum(piece => owed_for(other, all, is_taken, piece, resource))
}

pub spec fn owed_for(
  other: [Mode],
  all: [Piece],
  is_taken: [Bool],
  piece: Int,
  resource: Resource,
) -> Int {
  claim result >= 0

  is_owed =
    takes(other, piece) and piece < all.size and piece < is_taken.size and not is_taken[piece]
  if is_owed { all[piece].cost.amount(resource) } else { 0 }
}

// `other` has room for all the pieces that it has yet to take.
pub spec fn has_room(other: [Mode], all: [Piece], is_taken: [Bool], room: Resources) -> Bool {
  every resource: Resource {
    owed(other, all, is_taken, all.size, resource) <= room.amount(resource)
  }
}

// The taken pieces, which leave `room`, could be completed to `other`.
pub spec fn is_on_the_way(other: [Mode], all: [Piece], is_taken: [Bool], room: Resources) -> Bool {
  is_taken.size == all.size
    and obeys(other, all)
    and has_room(other, all, is_taken, room)
    and every piece in 0..is_taken.size {
      if is_taken[piece] { takes(other, piece) }
    }
}

// Every valid plan obeys the pieces, and has room for them.
pub spec fn describe(all: [Piece], region: Region) -> Bool {
  opaque
  all.size == 3 * region.services.size and every other: List<Mode> {
    if is_valid(region, other) {
      obeys(other, all) and has_room(other, all, List.filled(all.size, false), region.capacity)
    }
  }
}

pub fn of(region: Region) -> List<Piece> {
  claim describe(result, region)

  var pieces = List<Piece>()
  for number, service in region.services {
    invariant pieces.size == 3 * number
      and every done in 0..number { adds_up(pieces, region, done) }
    invariant every other: List<Mode> {
      if honors_dependencies(region, other) { obeys(other, pieces) }
    }

    least = service.least_cost()
    (reduced, full) = (meeting(service.needs(service.minimum())), meeting(service.needs(:full)))
    (in_reduced, in_full) = (Set.of(reduced), Set.of(full))
    prove every other: List<Mode> {
      if honors_dependencies(region, other) {
        (other[number] != :reduced or takes_all(other, reduced))
          and (other[number] != :full or takes_all(other, full))
      }
    }

    pieces.push(Piece { cost: least, requires: reduced.filter(piece => in_full.has(piece)) })
    pieces.push(Piece {
      cost: service.cost(service.minimum()).minus(least),
      requires: reduced.filter(piece => not in_full.has(piece)),
    })

    pieces.push(Piece {
      cost: service.cost(:full).minus(least),
      requires: full.filter(piece => not in_reduced.has(piece)),
    })
  }

  prove every other: List<Mode> {
    if is_valid(region, other) {
      every resource: Resource {
        owed(other, pieces, List.filled(pieces.size, false), pieces.size, resource)
          <= region.capacity.amount(resource)
      }
    }
  } by {
    owes_its_costs(region, other, pieces, region.services.size)
  }

  pieces
}

// The pieces that meet these needs.
pub fn meeting(needs: [Need]) -> List<Size> {
  claim every other: List<Mode> {
    if meets_all(other, needs) { takes_all(other, result) }
  }

  var found = List<Size>()
  for need in needs {
    if need.mode != :stopped { found.push(running(need.service)) }
    if need.mode == :full { found.push(in_mode(need.service, :full)) }
  }

  found
}

// The service's pieces add up to the cost of each of its modes.
spec fn adds_up(all: [Piece], region: Region, number: Int) -> Bool {
  if not (0 <= number < region.services.size and 3 * number + 2 < all.size) { return false }

  service = region.services[number]
  every resource: Resource {
    all[3 * number].cost.amount(resource) + all[3 * number + 1].cost.amount(resource)
        == service.cost(service.minimum()).amount(resource)
      and all[3 * number].cost.amount(resource) + all[3 * number + 2].cost.amount(resource)
        == service.cost(:full).amount(resource)
  }
}

proof fn owes_its_costs(region: Region, other: [Mode], all: [Piece], count: Int) {
  require 0 <= count <= region.services.size and honors_dependencies(region, other)
  require every number in 0..count { adds_up(all, region, number) }
  claim every resource: Resource {
    owed(other, all, List.filled(all.size, false), 3 * count, resource)
      == range_list(0, count).sum(number => cost_of(region, other, number, resource))
  }

  if count > 0 {
    owes_its_costs(region, other, all, count - 1)
    none_taken = List.filled(all.size, false)

    prove every resource: Resource {
      owed(other, all, none_taken, 3 * count - 2, resource)
        == owed(other, all, none_taken, 3 * count - 3, resource)
          + owed_for(other, all, none_taken, 3 * count - 3, resource)
    }

    prove every resource: Resource {
      owed(other, all, none_taken, 3 * count - 1, resource)
        == owed(other, all, none_taken, 3 * count - 2, resource)
          + owed_for(other, all, none_taken, 3 * count - 2, resource)
    }
  }
}

// Taking a piece settles just what was owed for it.
pub proof fn taking_one(other: [Mode], all: [Piece], is_taken: [Bool], piece: Int) {
  require 0 <= piece < all.size and is_taken.size == all.size
  claim every resource: Resource {
    owed(other, all, is_taken.with_item_at(piece, true), all.size, resource)
      == owed(other, all, is_taken, all.size, resource)
        - owed_for(other, all, is_taken, piece, resource)
  } by {
    sum_differs_at(
      range_list(0, all.size),
      piece,
      n => owed_for(other, all, is_taken, n, resource),
      n => owed_for(other, all, is_taken.with_item_at(piece, true), n, resource),
    )
  }
}
