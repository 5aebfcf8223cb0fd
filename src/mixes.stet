// Looks for a mix of modes that fits, among any number of trade-offs.
//
// Up to `search.max_trade_offs`, every combination is tried. With more, it decides one service at a
// time, and backs up as soon as the least that the rest could cost is over capacity. That rules out
// most combinations unseen. But this is a knapsack problem, which may take longer than an outage
// can wait, so it gives up when its steps are spent.
import ./allocation { Allocation }
import ./outage { Mode }
import ./pieces { Piece }
import ./prices { Prices, Shares }
import ./region { Need, Region }
import ./resources { Resource, Resources }
import ./search

// Makes a series of searches in one region. Each may use a tenth of the steps that are left, so the
// most important service gets the most. Trying a mode is a step, and so is following a need.
pub type Finder {
  pieces: List<Piece>,
  steps_left: Int?,
  shares: Shares,  // Those that suited the last search, which is much like the next.
}

// With no limit on its steps, it never gives up.
pub fn Finder.new(region: Region, steps: Int? = usual_steps) -> Finder {
  Finder { pieces: pieces.of(region), steps_left: steps, shares: Shares.even() }
}

// Leaves no more than the usual steps for the searches that are still to come.
pub fn Finder.hurry(edit self) {
  @steps_left = @steps_left.map(left => min(left, usual_steps))
}

const usual_steps = 20_000_000

// What a search may take even if the steps have been spent.
const least_steps = 5_000

fn Finder.allowance(self) -> Int? { @steps_left.map(left => max(left / 10, least_steps)) }

fn Finder.spend(edit self, steps: Int) { @steps_left = @steps_left.map(left => left - steps) }

// Meets these demands and runs nothing else, if some modes for the trade-offs in `open` let them
// fit. Any other service with a trade-off runs as `guide` has it, so nothing may need it higher.
pub fn Finder.find(
  edit self,
  region: Region,
  demands: [Need],
  open: [Size],
  guide: [Mode],
) -> Allocation? {
  claim if result is some(found) {
    found.is_sound(region) and found.fits(region) and allocation.meets_all(found.modes, demands)
  }

  if open.size <= search.max_trade_offs {
    return built(region, demands, try search.modes_for(region, demands, open, guide))
  }

  var mix = Mix.new(region, @pieces, open, guide)
  if not mix.meet(demands) { return none }

  verdict = mix.decide_from(0, @allowance())
  found = if verdict == :fits { some(built(region, demands, mix.modes())) } else { none }
  @spend(mix.steps)
  found
}

pub type Outcome = found(Allocation) | impossible | gave_up

// The same with every trade-off open, and it says why if it finds nothing. It tries the cheapest
// modes first, and its prices rule out far more.
pub fn Finder.settle(edit self, region: Region, demands: [Need]) -> Outcome {
  claim if result is :found(plan) {
    plan.is_sound(region) and plan.fits(region) and allocation.meets_all(plan.modes, demands)
  }

  var mix = Mix.new(region, @pieces, region.trade_offs, [])
  if not mix.meet(demands) { return :impossible }

  var shares = @shares
  outcome: Outcome = match mix.solve(edit shares, @allowance()) {
    :fits => :found(built(region, demands, mix.modes()))
    :impossible => :impossible
    :gave_up => :gave_up
  }

  @spend(mix.steps)
  @shares = shares
  outcome
}

fn built(region: Region, demands: [Need], modes: [Mode]) -> Allocation {
  claim result.is_sound(region)
    and result.fits(region)
    and allocation.meets_all(result.modes, demands)

  plan = Allocation.meeting(region, demands, modes)
  if not plan.fits(region) { panic("the mix that was found doesn't fit") }
  plan
}

type Verdict = fits | impossible | gave_up

// What happens once a service has to run. An open one's mode is searched for, and a fixed one's
// isn't. One with no trade-off stays at its minimum unless it's needed in full.
type Role = plain | open | fixed

type Mix {
  pieces: [Piece],
  roles: List<Role>,
  first_modes: List<Mode>,  // The mode to try first, which is a fixed service's only one.
  is_taken: List<Bool>,
  taken: List<Size>,    // The same pieces, in the order that they were taken.
  waiting: List<Size>,  // The open services that have to run, in the order to decide them.
  room: Resources,      // What the taken pieces leave.
  prices: Prices,
  budget: i128,  // What the pieces that were taken since then leave of the prices' budget.
  steps: Int,
}

// A point to back up to.
type Mark { taken: Size, waiting: Size, room: Resources, budget: i128 }

fn Mix.new(region: Region, pieces: [Piece], open: [Size], guide: [Mode]) -> Mix {
  var roles = List.filled(region.services.size, Role.plain)
  var first_modes = List.filled(region.services.size, Mode.reduced)
  for service in region.trade_offs {
    roles[service] = :fixed
    first_modes[service] = region.starting_mode(service, guide)
  }

  for service in open { roles[service] = :open }
  Mix {
    pieces,
    roles,
    first_modes,
    is_taken: List.filled(pieces.size, false),
    taken: [],
    waiting: [],
    room: region.capacity,
    prices: Prices.free(pieces.size),
    budget: 0,
    steps: 0,
  }
}

// Brings in all that the demands require, which doesn't count against the search's steps.
fn Mix.meet(edit self, demands: [Need]) -> Bool {
  for piece in pieces.meeting(demands) {
    if not @bring_in(piece) { return false }
  }

  @steps = 0
  true
}

// Searches briefly at these shares. If that isn't enough and it can afford to, it tunes them.
fn Mix.solve(edit self, edit shares: Shares, most_steps: Int?) -> Verdict {
  tuning_steps = prices.most_trials * @pieces.size
  is_pressed = most_steps is some(most) and most < 2 * tuning_steps
  if not is_pressed {
    verdict = @search_at(shares, tuning_steps / 4)
    if verdict != :gave_up { return verdict }

    var steps = 0
    shares = shares.tuned(trial => {
      at_trial = @priced_at(trial)
      steps += at_trial.steps
      charged = prices.weighed(@room, trial.weights(@room)) - at_trial.budget
      if at_trial.budget < 0 { none } else { charged }
    })

    @steps += steps
  }

  @search_at(shares, most_steps)
}

fn Mix.priced_at(self, shares: Shares) -> Prices {
  Prices.new(@pieces, @is_taken, @room, @waiting, shares.weights(@room))
}

// Each mode that's forced may make the prices better, and so force more. The rest are searched.
fn Mix.search_at(edit self, shares: Shares, most_steps: Int?) -> Verdict {
  loop {
    @prices = @priced_at(shares)
    @budget = @prices.budget
    @steps += @prices.steps
    if @budget < 0 { return :impossible }

    before = @taken.size
    if @look_ahead(most_steps) is some(verdict) { return verdict }
    if @taken.size == before { return @decide_from(0, most_steps) }
  }
}

// Tries both modes of each waiting service by itself. If only one fits, it's taken. Otherwise the
// cheaper will be tried first, and the services with the most at stake will be decided first.
// Returns a verdict if that ends the search.
fn Mix.look_ahead(edit self, most_steps: Int?) -> Verdict? {
  var stakes = List<(Size, F64)>(), at = 0
  while @waiting.get(at) is some(service) {
    at += 1
    if not @is_undecided(service) { continue }
    if @is_spent(most_steps) { return :gave_up }

    (reduced, full) = (@after_trying(service, :reduced), @after_trying(service, :full))
    if reduced is some(if_reduced) and full is some(if_full) {
      @first_modes[service] = if if_full.budget > if_reduced.budget { :full } else { :reduced }
      stakes.push((service, @stake(if_reduced, if_full)))
    } else if not @bring_in(pieces.in_mode(service, if full is none { :reduced } else { :full })) {
      return :impossible
    }
  }

  @waiting = stakes.sorted_by(((_, stake)) => -stake).map(((service, _)) => service)
  none
}

// Where the search would stand with the service in this mode, if that fits.
fn Mix.after_trying(edit self, service: Size, mode: Mode) -> Mark? {
  mark = @mark()
  after = if @bring_in(pieces.in_mode(service, mode)) { some(@mark()) } else { none }
  @undo_to(mark)
  after
}

// The largest part of the budget, or of a resource's room, that depends on which way it goes.
fn Mix.stake(self, one: Mark, other: Mark) -> F64 {
  var most = F64((one.budget - other.budget).abs()) / (F64(@budget) + 1.0)
  for resource in Resource.all {
    difference = (one.room.amount(resource) - other.room.amount(resource)).abs()
    most = max(most, F64(difference) / (F64(@room.amount(resource)) + 1.0))
  }

  most
}

// Decides each service that's waiting, from this position on.
fn Mix.decide_from(edit self, start: Size, most_steps: Int?) -> Verdict {
  at = start + (@waiting[start..].find_where(service => @is_undecided(service)) else return :fits)
  (service, mark) = (@waiting[at], @mark())
  first = @first_modes[service]
  for mode in [first, if first == :full { Mode.reduced } else { Mode.full }] {
    if @is_spent(most_steps) { return :gave_up }

    is_possible = @bring_in(pieces.in_mode(service, mode))
    verdict = if is_possible { @decide_from(at + 1, most_steps) } else { Verdict.impossible }
    if verdict == :fits { return verdict }

    @undo_to(mark)
    if verdict == :gave_up { return verdict }
  }

  :impossible
}

fn Mix.is_spent(self, most_steps: Int?) -> Bool { most_steps is some(most) and @steps >= most }

fn Mix.is_undecided(self, service: Size) -> Bool {
  @is_taken[pieces.running(service)]
    and not @is_taken[pieces.in_mode(service, :reduced)]
    and not @is_taken[pieces.in_mode(service, :full)]
}

// Takes a piece and all that it requires. Returns false, partway through, if it can't.
inline fn Mix.bring_in(edit self, first: Size) -> Bool {
  var done = @taken.size
  if not @add(first) { return false }

  while @taken.get(done) is some(piece) {
    done += 1
    for required in @pieces[piece].requires {
      if not @add(required) { return false }
    }

    service = piece / 3
    if piece != pieces.running(service) { continue }
    match @roles[service] {
      :plain => {}
      :open => @waiting.push(service)
      :fixed => if not @add(pieces.in_mode(service, @first_modes[service])) { return false }
    }
  }

  true
}

// Takes one piece, unless it doesn't fit, or it's the full mode of a service that's reduced.
inline fn Mix.add(edit self, piece: Size) -> Bool {
  @steps += 1
  if @is_taken[piece] { return true }

  (cost, price) = (@pieces[piece].cost, @prices.of_piece[piece])
  if price > @budget or not cost.fits_within(@room) { return false }
  if piece % 3 == 2 and @is_taken[piece - 1] { return false }

  @room = @room.minus(cost)
  @budget -= price
  @is_taken[piece] = true
  @taken.push(piece)
  true
}

fn Mix.mark(self) -> Mark {
  Mark { taken: @taken.size, waiting: @waiting.size, room: @room, budget: @budget }
}

inline fn Mix.undo_to(edit self, mark: Mark) {
  for piece in @taken[mark.taken..] { @is_taken[piece] = false }
  @taken.truncate(mark.taken)
  @waiting.truncate(mark.waiting)
  @room = mark.room
  @budget = mark.budget
}

fn Mix.modes(self) -> List<Mode> {
  List.filled_by(@roles.size, service => {
    if @is_taken[pieces.in_mode(service, :full)] { Mode.full } else { Mode.reduced }
  })
}
