// Looks for a mix of modes that fits, among any number of trade-offs.
//
// It decides one service at a time, and backs up as soon as the least that the rest could cost is
// over capacity, or over the budget that prices.stet sets. That rules out most combinations unseen.
// But this is a knapsack problem, which may take longer than an outage can wait, so it gives up
// when its effort is spent. mixes_proof.stet says why it otherwise misses none.
part mixes_proof

import ./allocation { Allocation }
import ./effort { Effort }
import ./outage { Mode }
import ./pieces { Piece, takes }
import ./prices { Prices, Shares }
import ./region { Need, Region }
import ./resources { Resource, Resources }
import ./rules { is_valid }
import ./search

// Makes a series of searches in one region, which share one effort.
pub type Finder {
  pieces: List<Piece>,
  effort: Effort,
  shares: Shares,  // Those that suited the last search, which is much like the next.
}

pub fn Finder.new(region: Region, effort: Effort) -> Finder {
  claim result.is_for(region) and result.is_unlimited() == effort.is_unlimited()

  Finder { pieces: pieces.of(region), effort, shares: Shares.even() }
}

pub spec fn Finder.is_for(self, region: Region) -> Bool { pieces.describe(@pieces, region) }

pub spec fn Finder.is_unlimited(self) -> Bool { @effort.is_unlimited() }

pub fn Finder.shorten(edit self) { @effort.shorten() }

// Meets these demands and runs nothing else, if some modes for the trade-offs in `open` let them
// fit. Any other service with a trade-off runs as `guide` has it, so nothing may need it higher.
// It tries the guide's modes first, and never gives up with `search.max_trade_offs` or fewer open.
pub fn Finder.find(
  edit self,
  region: Region,
  demands: [Need],
  open: [Size],
  guide: [Mode],
) -> Allocation? {
  claim if result is some(found) {
    found.is_sound(region) and found.fits(region) and allocation.meets_all(found.modes, demands)
  }

  if open.size <= search.max_trade_offs {
    return built(region, demands, try search.modes_for(region, demands, open, guide))
  }

  if @effort.is_overdrawn() { return none }

  var mix = Mix.new(region, @pieces, open, guide)
  if not mix.meet(demands) { return none }

  verdict = mix.decide_from(0, @effort.search_limit())
  found = if verdict == :fits { some(built(region, demands, mix.modes())) } else { none }
  @effort.spend(mix.work)
  found
}

pub type Outcome = found(Allocation) | impossible | gave_up

// The same with every trade-off open, and it says why if it finds nothing. It tries the cheapest
// modes first, and its prices rule out far more.
pub fn Finder.settle(edit self, region: Region, demands: [Need]) -> Outcome {
  proved require @is_for(region)
  claim @is_for(region) and @is_unlimited() == (old self).is_unlimited()
  claim if @is_unlimited() { result is not :gave_up }
  claim every other: List<Mode> {
    if is_valid(region, other) and allocation.meets_all(other, demands) {
      result is not :impossible
    }
  }

  claim if result is :found(plan) {
    plan.is_sound(region) and plan.fits(region) and allocation.meets_all(plan.modes, demands)
  }

  var mix = Mix.new(region, @pieces, region.trade_offs, [])
  if not mix.meet(demands) { return :impossible }

  var shares = @shares
  outcome: Outcome = match mix.solve(edit shares, @effort.search_limit()) {
    :fits => :found(built(region, demands, mix.modes()))
    :impossible => :impossible
    :gave_up => :gave_up
  }

  @effort.spend(mix.work)
  @shares = shares
  outcome
}

fn built(region: Region, demands: [Need], modes: [Mode]) -> Allocation {
  claim result.is_sound(region)
    and result.fits(region)
    and allocation.meets_all(result.modes, demands)

  plan = Allocation.meeting(region, demands, modes)
  if not plan.fits(region) { panic("the mix that was found doesn't fit") }
  plan
}

type Verdict = fits | impossible | gave_up

// What happens once a service has to run. An open one's mode is searched for, and a fixed one's
// isn't. One with no trade-off stays at its minimum unless it's needed in full.
type Role = plain | open | fixed

type Mix {
  pieces: [Piece],
  roles: List<Role>,
  first_modes: List<Mode>,  // The mode to try first, which is a fixed service's only one.
  is_taken: List<Bool>,
  taken: List<Size>,    // The same pieces, in the order that they were taken.
  waiting: List<Size>,  // The open services that have to run, in the order to decide them.
  room: Resources,      // What the taken pieces leave.
  prices: Prices,
  budget: i128,  // What they leave of the prices' budget.
  work: Int,
}

// A point to back up to.
type Checkpoint {
  taken: Size,
  waiting: Size,
  room: Resources,
  budget: i128,
  is_taken: ProofOnly<List<Bool>>,
}

fn Mix.new(region: Region, all: [Piece], open: [Size], guide: [Mode]) -> Mix {
  claim result.taken.is_empty()
  claim every other: List<Mode> {
    if open == region.trade_offs and pieces.describe(all, region) and is_valid(region, other) {
      result.can_reach(other)
    }
  }

  var roles = List.filled(region.services.size, Role.plain)
  var first_modes = List.filled(region.services.size, Mode.reduced)
  for service in region.trade_offs {
    roles[service] = :fixed
    first_modes[service] = region.starting_mode(service, guide)
  }

  for at, service in open {
    invariant every number, role in roles {
      if role == :fixed { region.trade_offs.has(number) and not open[..at].has(number) }
    }

    roles[service] = :open
  }

  Mix {
    pieces: all,
    roles,
    first_modes,
    is_taken: List.filled(all.size, false),
    taken: [],
    waiting: [],
    room: region.capacity,
    prices: Prices.free(all.size),
    budget: 0,
    work: 0,
  }
}

// Brings in all that the demands require, which doesn't count as the search's work.
fn Mix.meet(edit self, demands: [Need]) -> Bool {
  claim every other: List<Mode> {
    if (old self).can_reach(other) and allocation.meets_all(other, demands) {
      result and @can_reach(other)
    }
  }

  for piece in pieces.meeting(demands) {
    invariant every other: List<Mode> {
      if (old self).can_reach(other) and allocation.meets_all(other, demands) { @can_reach(other) }
    }

    if not @bring_in(piece) { return false }
  }

  @work = 0
  true
}

// Searches briefly at these shares. If that isn't enough and it can afford to, it tunes them.
fn Mix.solve(edit self, edit shares: Shares, work_limit: Int?) -> Verdict {
  claim if work_limit is none { result != :gave_up }
  claim every other: List<Mode> {
    if (old self).can_reach(other) { result != :impossible }
  }

  tuning_work = prices.most_trials * @pieces.size
  is_pressed = work_limit is some(limit) and limit < 2 * tuning_work
  if not is_pressed {
    verdict = @search_at(shares, tuning_work / 4)
    if verdict != :gave_up { return verdict }

    // The more of the room that's charged before any mode is chosen, the more is ruled out.
    var work = 0
    shares = shares.tuned(trial => {
      at_trial = @priced_at(trial)
      work += at_trial.work
      charged = prices.weighed(@room, trial.weights(@room)) - at_trial.budget
      if at_trial.budget < 0 { none } else { charged }
    })

    @work += work
  }

  @search_at(shares, work_limit)
}

fn Mix.priced_at(self, shares: Shares) -> Prices {
  Prices.new(@pieces, @is_taken, @room, @waiting, shares.weights(@room))
}

// Each mode that's forced may make the prices better, and so force more. The rest are searched.
fn Mix.search_at(edit self, shares: Shares, work_limit: Int?) -> Verdict {
  claim if work_limit is none { result != :gave_up }
  claim every other: List<Mode> {
    if (old self).can_reach(other) {
      result == :fits or (result == :gave_up and @can_reach(other))
    }
  }

  loop {
    invariant every other: List<Mode> {
      if (old self).can_reach(other) { @can_reach(other) }
    }

    @prices = @priced_at(shares)
    @budget = @prices.budget
    @work += @prices.work
    if @budget < 0 { return :impossible }

    before = @taken.size
    if @look_ahead(work_limit) is some(verdict) { return verdict }
    if @taken.size == before { return @decide_from(0, work_limit) }
  }
}

// Tries both modes of each waiting service by itself. If only one fits, it's taken. Otherwise the
// cheaper will be tried first, and the services with the most at stake will be decided first.
// Returns a verdict if that ends the search.
fn Mix.look_ahead(edit self, work_limit: Int?) -> Verdict? {
  claim if work_limit is none { result != :gave_up }
  claim every other: List<Mode> {
    if (old self).can_reach(other) { result != :impossible and @can_reach(other) }
  }

  var stakes = List<(Size, F64)>(), at = 0
  while @waiting.get(at) is some(service) {
    at += 1
    if not @is_undecided(service) { continue }
    if @is_spent(work_limit) { return :gave_up }

    (reduced, full) = (@after_trying(service, :reduced), @after_trying(service, :full))
    if reduced is some(if_reduced) and full is some(if_full) {
      @first_modes[service] = if if_full.budget > if_reduced.budget { :full } else { :reduced }
      stakes.push((service, @stake(if_reduced, if_full)))
    } else if not @bring_in(pieces.in_mode(service, if full is none { :reduced } else { :full })) {
      return :impossible
    }
  }

  @waiting = stakes.sorted_by(((_, stake)) => -stake).map(((service, _)) => service)
  none
}

// Where the search would stand with the service in this mode, if that fits.
fn Mix.after_trying(edit self, service: Size, mode: Mode) -> Checkpoint? {
  claim @stands_as(old self)
  claim every other: List<Mode> {
    if (old self).can_reach(other) and takes(other, 3 * service + mode.level) { result is not none }
  }

  checkpoint = @checkpoint()
  after = if @bring_in(pieces.in_mode(service, mode)) { some(@checkpoint()) } else { none }
  @undo_to(checkpoint)
  after
}

// The largest part of the budget, or of a resource's room, that depends on which way it goes.
fn Mix.stake(self, one: Checkpoint, other: Checkpoint) -> F64 {
  var most = F64((one.budget - other.budget).abs()) / (F64(@budget) + 1.0)
  for resource in Resource.all {
    difference = (one.room.amount(resource) - other.room.amount(resource)).abs()
    most = max(most, F64(difference) / (F64(@room.amount(resource)) + 1.0))
  }

  most
}

// Decides each service that's waiting, from this position on.
fn Mix.decide_from(edit self, start: Size, work_limit: Int?) -> Verdict {
  claim result == :fits or @stands_as(old self)
  claim if work_limit is none { result != :gave_up }
  claim every other: List<Mode> {
    if (old self).can_reach(other) { result != :impossible }
  }

  at = start + (@waiting[start..].find_where(service => @is_undecided(service)) else return :fits)
  (service, checkpoint) = (@waiting[at], @checkpoint())
  first = @first_modes[service]
  for tried, mode in both_modes(first) {
    invariant @stands_as(old self) and every other: List<Mode> {
      if (old self).can_reach(other) { not both_modes(first)[..tried].has(other[service]) }
    }

    if @is_spent(work_limit) { return :gave_up }

    is_possible = @bring_in(pieces.in_mode(service, mode))
    verdict = if is_possible { @decide_from(at + 1, work_limit) } else { Verdict.impossible }
    if verdict == :fits { return verdict }

    @undo_to(checkpoint)
    if verdict == :gave_up { return verdict }
  }

  :impossible
}

fn both_modes(first: Mode) -> [Mode; 2] {
  if first == :full { [:full, :reduced] } else { [:reduced, :full] }
}

fn Mix.is_spent(self, work_limit: Int?) -> Bool { work_limit is some(limit) and @work >= limit }

fn Mix.is_undecided(self, service: Size) -> Bool {
  @is_taken[pieces.running(service)]
    and not @is_taken[pieces.in_mode(service, :reduced)]
    and not @is_taken[pieces.in_mode(service, :full)]
}

// Takes a piece and all that it requires. Returns false, partway through, if it can't.
inline fn Mix.bring_in(edit self, first: Size) -> Bool {
  claim @follows(old self)
  claim every other: List<Mode> {
    if (old self).can_reach(other) and takes(other, first) { result and @can_reach(other) }
  }

  var done = @taken.size
  if not @add(first) { return false }

  while @taken.get(done) is some(piece) {
    invariant @follows(old self) and done >= (old @taken).size and every other: List<Mode> {
      if (old self).can_reach(other) and takes(other, first) { @can_reach(other) }
    }

    done += 1
    for required in @pieces[piece].requires {
      invariant @follows(old self) and every other: List<Mode> {
        if (old self).can_reach(other) and takes(other, first) {
          @can_reach(other) and takes(other, piece)
        }
      }

      if not @add(required) { return false }
    }

    service = piece / 3
    if piece != pieces.running(service) { continue }
    match @roles[service] {
      :plain => {}
      :open => @waiting.push(service)
      :fixed => if not @add(pieces.in_mode(service, @first_modes[service])) { return false }
    }
  }

  true
}

// Takes one piece, unless it doesn't fit, or it's the full mode of a service that's reduced.
inline fn Mix.add(edit self, piece: Size) -> Bool {
  claim if @taken == old @taken {
    @is_taken == old @is_taken
  } else {
    @taken == old @taken + [piece]
      and piece < @is_taken.size
      and not (old @is_taken)[piece]
      and @is_taken == (old @is_taken).with_item_at(piece, true)
  }

  claim every other: List<Mode> {
    if (old self).can_reach(other) and takes(other, piece) { result and @can_reach(other) }
  } by {
    pieces.taking_one(other, @pieces, old @is_taken, piece)
    prices.paying_one(other, @prices.of_piece, old @is_taken, piece)
  }

  @work += 1
  if @is_taken[piece] { return true }

  (cost, price) = (@pieces[piece].cost, @prices.of_piece[piece])
  if price > @budget or not cost.fits_within(@room) { return false }
  if piece % 3 == 2 and @is_taken[piece - 1] { return false }

  @room = @room.minus(cost)
  @budget -= price
  @is_taken[piece] = true
  @taken.push(piece)
  true
}

fn Mix.checkpoint(self) -> Checkpoint {
  Checkpoint {
    taken: @taken.size,
    waiting: @waiting.size,
    room: @room,
    budget: @budget,
    is_taken: proof_only(@is_taken),
  }
}

inline fn Mix.undo_to(edit self, checkpoint: Checkpoint) {
  proved require flags_besides(checkpoint.is_taken, @is_taken, @taken, checkpoint.taken)
  claim @is_taken == checkpoint.is_taken and @taken == (old @taken)[..checkpoint.taken]
  claim @room == checkpoint.room and @budget == checkpoint.budget

  for at in checkpoint.taken..@taken.size { @is_taken[@taken[at]] = false }

  @taken.truncate(checkpoint.taken)
  @waiting.truncate(checkpoint.waiting)
  @room = checkpoint.room
  @budget = checkpoint.budget
}

fn Mix.modes(self) -> List<Mode> {
  List.filled_by(@roles.size, service => {
    if @is_taken[pieces.in_mode(service, :full)] { Mode.full } else { Mode.reduced }
  })
}
