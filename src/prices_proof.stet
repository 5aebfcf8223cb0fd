// Why no plan that fits is over budget.
//
// At first the prices are just the costs, weighed. After that, an amount only moves onto a piece
// from ones that every plan takes along with it, so no plan's total goes up.
part of prices

spec fn total(other: [Mode], of_piece: [Price], count: Int) -> Int {
  range_list(0, count).sum(piece => term(other, of_piece, piece))
}

spec fn term(other: [Mode], of_piece: [Price], piece: Int) -> Int {
  claim result >= 0

  if takes(other, piece) and piece < of_piece.size { of_piece[piece] } else { 0 }
}

// What `other` leaves of the budget.
spec fn Prices.slack(self, other: [Mode]) -> Int {
  @budget - total(other, @of_piece, @of_piece.size)
}

spec fn weight_of(weights: Resources, cpu: Int, memory: Int, storage: Int) -> Int {
  cpu * weights.cpu + memory * weights.memory + storage * weights.storage
}

proof fn weighs_what_is_owed(
  other: [Mode],
  all: [Piece],
  is_taken: [Bool],
  of_piece: [Price],
  weights: Resources,
  count: Int,
) {
  require 0 <= count <= all.size and is_taken.size == all.size and of_piece.size == all.size
  require every piece, price in of_piece {
    cost = all[piece].cost
    price
      == if is_taken[piece] { 0 } else { weight_of(weights, cost.cpu, cost.memory, cost.storage) }
  }

  claim total(other, of_piece, count) == weight_of(
    weights,
    owed(other, all, is_taken, count, :cpu),
    owed(other, all, is_taken, count, :memory),
    owed(other, all, is_taken, count, :storage),
  )

  if count > 0 {
    weighs_what_is_owed(other, all, is_taken, of_piece, weights, count - 1)
    prove term(other, of_piece, count - 1) == weight_of(
      weights,
      pieces.owed_for(other, all, is_taken, count - 1, :cpu),
      pieces.owed_for(other, all, is_taken, count - 1, :memory),
      pieces.owed_for(other, all, is_taken, count - 1, :storage),
    )
    prove every resource: Resource {
      owed(other, all, is_taken, count, resource)
        == owed(other, all, is_taken, count - 1, resource)
          + pieces.owed_for(other, all, is_taken, count - 1, resource)
    }
  }
}

proof fn changing_one(other: [Mode], before: [Price], after: [Price], piece: Int) {
  require 0 <= piece < before.size and after.size == before.size
  require every n in 0..before.size { n == piece or after[n] == before[n] }
  claim total(other, after, after.size)
    == total(other, before, before.size) - term(other, before, piece) + term(other, after, piece)

  sum_differs_at(
    range_list(0, before.size),
    piece,
    n => term(other, before, n),
    n => term(other, after, n),
  )
}

proof fn due_within_total(other: [Mode], of_piece: [Price], is_taken: [Bool]) {
  claim due(other, of_piece, is_taken) <= total(other, of_piece, of_piece.size)
}

// Taking a piece settles just what was due for it.
pub proof fn paying_one(other: [Mode], of_piece: [Price], is_taken: [Bool], piece: Int) {
  require 0 <= piece < of_piece.size and is_taken.size == of_piece.size
  claim due(other, of_piece, is_taken.with_item_at(piece, true))
    == due(other, of_piece, is_taken) - due_for(other, of_piece, is_taken, piece)

  sum_differs_at(
    range_list(0, of_piece.size),
    piece,
    n => due_for(other, of_piece, is_taken, n),
    n => due_for(other, of_piece, is_taken.with_item_at(piece, true), n),
  )
}
