// Why `settle` misses no plan.
//
// Take any valid plan, `other`, that meets the demands. The search only takes pieces that `other`
// has to take too, until it chooses a mode, and then it tries the one that `other` has. Along that
// path `other` can afford every piece, so the search has no reason to back up.
part of mixes

// The search can still reach `other` from here.
spec fn Mix.can_reach(self, other: [Mode]) -> Bool {
  (every role in @roles { role != :fixed })
    and @prices.of_piece.size == @pieces.size
    and pieces.is_on_the_way(other, @pieces, @is_taken, @room)
    and prices.due(other, @prices.of_piece, @is_taken) <= @budget
}

// It has only taken more pieces since `earlier`, and `taken` says which.
spec fn Mix.follows(self, earlier: Mix) -> Bool {
  earlier.taken.is_prefix_of(@taken)
    and (every at in earlier.taken.size..@taken.size {
      @taken[at] < @is_taken.size and @is_taken[@taken[at]]
    })
    and flags_besides(earlier.is_taken, @is_taken, @taken, earlier.taken.size)
}

// `before` flags what `after` does, except for the pieces in `taken` from `start` on.
spec fn flags_besides(before: [Bool], after: [Bool], taken: [Size], start: Int) -> Bool {
  0 <= start <= taken.size
    and before.size == after.size
    and (every at in start..taken.size { taken[at] < before.size and not before[taken[at]] })
    and every piece in 0..before.size {
      before[piece] == after[piece] or any at in start..taken.size { taken[at] == piece }
    }
}

spec fn Mix.stands_as(self, earlier: Mix) -> Bool {
  @is_taken == earlier.is_taken
    and @taken == earlier.taken
    and @room == earlier.room
    and @budget == earlier.budget
}
