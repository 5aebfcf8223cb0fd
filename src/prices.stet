// Puts one price on each piece, so that a single sum can rule out a mix of modes.
//
// Taken one resource at a time, an undecided service seems to cost little, since it might take its
// other mode or do without its standby. But it has to pay for one mode or the other. So a price
// weighs the three resources together, and a mode is charged for what it would bring in. Any
// weights are safe, and good ones rule out more.
part prices_proof

import ./outage { Mode }
import ./pieces { Piece, is_on_the_way, obeys, owed, takes }
import ./resources { Resource, Resources, Units }

pub type Price = i128 where it >= 0

// The pieces that a plan has yet to take can't cost more than `budget`, or it wouldn't fit.
pub type Prices {
  pub readonly of_piece: List<Price>,
  pub readonly budget: i128,
  pub readonly work: Int,  // What it took to set them.
}

// The price of the pieces that `other` takes, and that aren't taken yet.
pub spec fn due(other: [Mode], of_piece: [Price], is_taken: [Bool]) -> Int {
  claim result >= 0

  range_list(0, of_piece.size).sum(piece => due_for(other, of_piece, is_taken, piece))
}

pub spec fn due_for(other: [Mode], of_piece: [Price], is_taken: [Bool], piece: Int) -> Int {
  claim result >= 0

  is_due =
    takes(other, piece) and piece < of_piece.size and piece < is_taken.size and not is_taken[piece]
  if is_due { of_piece[piece] } else { 0 }
}

// Prices that rule nothing out.
pub fn Prices.free(count: Size) -> Prices {
  claim result.of_piece.size == count and every other: List<Mode> {
    every is_taken: List<Bool> { due(other, result.of_piece, is_taken) == 0 }
  }

  Prices { of_piece: List.filled(count, Price(0)), budget: 0, work: 0 }
}

// `room` is what the taken pieces leave, and `undecided` have to run in one mode or the other.
pub fn Prices.new(
  all: [Piece],
  is_taken: [Bool],
  room: Resources,
  undecided: [Size],
  weights: Resources,
) -> Prices {
  claim result.of_piece.size == all.size
  claim every other: List<Mode> {
    if is_on_the_way(other, all, is_taken, room) {
      due(other, result.of_piece, is_taken) <= result.budget
    }
  }

  of_piece = List.filled_by(all.size, piece => {
    if is_taken[piece] { Price(0) } else { weighed(all[piece].cost, weights) }
  })

  var prices = Prices { of_piece, budget: weighed(room, weights), work: all.size }
  prove every other: List<Mode> {
    if is_on_the_way(other, all, is_taken, room) { prices.slack(other) >= 0 }
  } by {
    weighs_what_is_owed(other, all, is_taken, prices.of_piece, weights, all.size)
  }

  for service in 0..all.size / 3 { prices.charge_either_way(service, is_taken) }

  var is_drained = copy is_taken
  for service in undecided {
    invariant prices.of_piece.size == all.size and every other: List<Mode> {
      if is_on_the_way(other, all, is_taken, room) { prices.slack(other) >= 0 }
    }

    (reduced, full) = (pieces.in_mode(service, :reduced), pieces.in_mode(service, :full))
    (cheap, dear) = if prices.of_piece[reduced] == 0 { (reduced, full) } else { (full, reduced) }
    drawn = prices.draw(all, cheap, prices.of_piece[dear], edit is_drained)
    prices.add(cheap, drawn)
    prices.charge_either_way(service, is_taken)
  }

  prove every other: List<Mode> {
    if is_on_the_way(other, all, is_taken, room) {
      due(other, prices.of_piece, is_taken) <= prices.budget
    }
  } by {
    due_within_total(other, prices.of_piece, is_taken)
  }

  prices
}

pub fn weighed(amounts: Resources, weights: Resources) -> Price {
  i128(amounts.cpu) * weights.cpu
    + i128(amounts.memory) * weights.memory
    + i128(amounts.storage) * weights.storage
}

inline fn Prices.add(edit self, piece: Size, amount: i128) {
  claim @of_piece.size == (old @of_piece).size
  claim every other: List<Mode> {
    @slack(other) == (old self).slack(other) - if takes(other, piece) { amount } else { 0 }
  } by {
    changing_one(other, old @of_piece, @of_piece, piece)
  }

  @of_piece[piece] += amount
}

// What the service pays in both modes is charged as soon as it has to run.
inline fn Prices.charge_either_way(edit self, service: Size, is_taken: [Bool]) {
  claim @of_piece.size == (old @of_piece).size
  claim every other: List<Mode> {
    if takes(other, 3 * service) or (3 * service < is_taken.size and not is_taken[3 * service]) {
      @slack(other) == (old self).slack(other)
    }
  }

  (reduced, full) = (pieces.in_mode(service, :reduced), pieces.in_mode(service, :full))
  least = min(@of_piece[reduced], @of_piece[full])
  @add(reduced, -least)
  @add(full, -least)

  running = pieces.running(service)
  if is_taken[running] { @budget -= least } else { @add(running, least) }
}

// Takes up to `wanted` off the prices of all that `piece` would bring in, and returns how much it
// got. That way a standby is paid for once, however many callers would use it.
fn Prices.draw(
  edit self,
  all: [Piece],
  piece: Size,
  wanted: Price,
  edit is_drained: List<Bool>,
) -> Price {
  claim @of_piece.size == (old @of_piece).size and result <= wanted
  claim every other: List<Mode> {
    if obeys(other, all) {
      @slack(other) >= (old self).slack(other) + if takes(other, piece) { result } else { 0 }
    }
  }

  var drawn: Price = 0
  for required in all[piece].requires {
    if drawn == wanted { break }

    @work += 1
    if replace(edit is_drained[required], true) { continue }

    own = min(@of_piece[required], wanted - drawn)
    @add(required, -own)
    drawn += own
    drawn += @draw(all, required, wanted - drawn, edit is_drained)
    is_drained[required] = drawn < wanted
  }

  drawn
}

// How much each resource counts. The three always have the same total.
pub type Shares { parts: [Units; 3] = [1 << 14, 1 << 14, 1 << 14] }

pub fn Shares.even() -> Shares { Shares {} }

// The weights that make each resource's room worth its share. They're under 2^60, so no sum of
// prices outgrows an i128.
pub fn Shares.weights(self, room: Resources) -> Resources {
  Resources {
    cpu: (@parts[0] << 44) / max(room.cpu, 1),
    memory: (@parts[1] << 44) / max(room.memory, 1),
    storage: (@parts[2] << 44) / max(room.storage, 1),
  }
}

// The most times that `tuned` asks for a score, after the first.
pub const most_trials = 120

// Climbs to shares with a higher score, by moving less and less from one resource to another. It
// stops at any that get no score, which means that they're good enough.
pub fn Shares.tuned(self, score: fn(Shares) -> i128?) -> Shares {
  moves = [(0, 1), (1, 0), (0, 2), (2, 0), (1, 2), (2, 1)]
  var best = copy self, best_score = score(self) else return self
  var stride = 1 << 13
  for _ in 0..most_trials / moves.size {
    before = best_score
    for (from, to) in moves {
      moved = min(stride, best.parts[from])
      if moved == 0 { continue }

      var trial = copy best
      trial.parts[from] -= moved
      trial.parts[to] += moved
      trial_score = score(trial) else return trial
      if trial_score > best_score { (best, best_score) = (trial, trial_score) }
    }

    if best_score == before { stride /= 2 }
  }

  best
}
