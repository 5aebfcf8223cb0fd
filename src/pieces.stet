// The region, in the form that the search for mixes works on.
//
// A service is three pieces: what it takes to run in either mode, what reduced adds to that, and
// what full adds. Taking a piece never gives anything back, so what a search has taken is the least
// that it can end up with, however the modes that are still open turn out.
import ./outage { Mode }
import ./region { Need, Region }
import ./resources { Resources }

pub data Piece { cost: Resources, requires: List<Size> }

// The pieces' numbers.
pub fn running(service: Size) -> Size { 3 * service }

pub fn in_mode(service: Size, mode: Mode) -> Size { 3 * service + mode.level }

pub fn of(region: Region) -> List<Piece> {
  var pieces = List<Piece>()
  for service in region.services {
    least = service.least_cost()
    (reduced, full) = (meeting(service.needs(service.minimum())), meeting(service.needs(:full)))
    (in_reduced, in_full) = (Set.of(reduced), Set.of(full))
    pieces.push(Piece { cost: least, requires: reduced.filter(piece => in_full.has(piece)) })
    pieces.push(Piece {
      cost: service.cost(service.minimum()).minus(least),
      requires: reduced.filter(piece => not in_full.has(piece)),
    })

    pieces.push(Piece {
      cost: service.cost(:full).minus(least),
      requires: full.filter(piece => not in_reduced.has(piece)),
    })
  }

  pieces
}

// The pieces that meet these needs.
pub fn meeting(needs: [Need]) -> List<Size> {
  var found = List<Size>()
  for need in needs {
    found.push(running(need.service))
    if need.mode == :full { found.push(in_mode(need.service, :full)) }
  }

  found
}
