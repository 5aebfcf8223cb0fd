// Every limit on how long the planner looks for a better plan.
//
// Trying a mode is one unit of work, and so is following a need. The limits count work and not
// time, so an outage gets the same answer on any machine. A hundred million units take about a
// second.
import ./region { Region }
import ./rules
import ./search

const guessing_work = 250_000_000
const minimums_work = 25_000_000
const best_plan_work = 200_000_000
pub const short_searches_work = 20_000_000

// What one search may do even if its effort is spent.
const least_search_work = 5_000

// How many needs a guess may follow once its effort is spent, which is enough for a few services.
const least_guess_work = 50

// The best plan is promised up to these sizes, and with `search.max_trade_offs` at any size.
const small_region_trade_offs = 20
const small_region_services = 100

// With more upgrades than this to take back, a search seldom gets far enough to be worth its time.
pub const max_searched_upgrades = 100

// The work that a series of guesses or searches may still do. It goes below zero if they overrun.
pub type Effort { work_left: Int? }

pub fn Effort.of(work: Int) -> Effort { Effort { work_left: work } }

pub fn Effort.unlimited() -> Effort { Effort { work_left: none } }

// For all of one plan's guesses at which services fit.
pub fn Effort.for_guesses() -> Effort { Effort.of(guessing_work) }

// For one call of `greedy.minimums`, which may be made in every round.
pub fn Effort.for_minimums() -> Effort { Effort.of(minimums_work) }

// For the searches that decide which services run, or whether the marks can be obeyed.
pub fn Effort.for_best_plan(region: Region) -> Effort {
  claim if rules.is_small(region) { result.is_unlimited() }

  count = region.trade_offs.size
  is_small = count <= search.max_trade_offs
    or (count <= small_region_trade_offs and region.services.size <= small_region_services)
  if is_small { Effort.unlimited() } else { Effort.of(best_plan_work) }
}

// For a series of searches that try to improve a plan.
pub fn Effort.for_short_searches() -> Effort { Effort.of(short_searches_work) }

pub spec fn Effort.is_unlimited(self) -> Bool { @work_left is none }

pub fn Effort.spend(edit self, work: Int) { @work_left = @work_left.map(left => left - work) }

// Leaves no more than a series of short searches gets.
pub fn Effort.shorten(edit self) {
  @work_left = @work_left.map(left => min(left, short_searches_work))
}

// The work after which the next search gives up. It's a tenth of what's left, so the most important
// service gets the most.
pub fn Effort.search_limit(self) -> Int? {
  @work_left.map(left => max(left / 10, least_search_work))
}

// Many short searches add up too, so they stop once they've overrun by as much as they were given.
pub fn Effort.is_overdrawn(self) -> Bool {
  @work_left is some(left) and left <= -short_searches_work
}

// The work after which the next guess is dropped, if it's over capacity. In a tangled region one
// start may bring in most of the services, and each stopped service gets many such guesses.
pub fn Effort.guess_limit(self) -> Int? {
  if @work_left is some(left) and left <= 0 { least_guess_work } else { none }
}
