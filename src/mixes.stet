// Looks for a mix of modes that fits, among any number of trade-offs.
//
// Up to `search.max_trade_offs`, every combination is tried. With more, it decides one service at a
// time, and backs up as soon as the least that the rest could cost is over capacity. That rules out
// most combinations unseen. But this is a knapsack problem, which may take longer than an outage
// can wait, so it gives up when its steps are spent.
import ./allocation { Allocation }
import ./outage { Mode }
import ./pieces { Piece }
import ./region { Need, Region }
import ./resources { Resources }
import ./search

// Makes a series of searches in one region. Each may use a tenth of the steps that are left, so the
// most important service gets the most. Trying a mode is a step, and so is following a need.
pub type Finder { pieces: List<Piece>, steps_left: Int? }

// With no limit on its steps, it never gives up.
pub fn Finder.new(region: Region, steps: Int? = 20_000_000) -> Finder {
  Finder { pieces: pieces.of(region), steps_left: steps }
}

// What a search may take even if the steps have been spent.
const least_steps = 5_000

fn Finder.allowance(self) -> Int? { @steps_left.map(left => max(left / 10, least_steps)) }

fn Finder.spend(edit self, steps: Int) { @steps_left = @steps_left.map(left => left - steps) }

// Meets these demands and runs nothing else, if some modes for the trade-offs in `open` let them
// fit. Any other service with a trade-off runs as `guide` has it, so nothing may need it higher.
pub fn Finder.find(
  edit self,
  region: Region,
  demands: [Need],
  open: [Size],
  guide: [Mode],
) -> Allocation? {
  claim if result is some(found) {
    found.is_sound(region) and found.fits(region) and allocation.meets_all(found.modes, demands)
  }

  if open.size <= search.max_trade_offs {
    return built(region, demands, try search.modes_for(region, demands, open, guide))
  }

  :found(plan) = @backtrack(region, demands, open, guide) else return none
  plan
}

pub type Outcome = found(Allocation) | impossible | gave_up

// The same for any number of open trade-offs, and it says why if it finds nothing.
pub fn Finder.backtrack(
  edit self,
  region: Region,
  demands: [Need],
  open: [Size],
  guide: [Mode],
) -> Outcome {
  claim if result is :found(plan) {
    plan.is_sound(region) and plan.fits(region) and allocation.meets_all(plan.modes, demands)
  }

  var mix = Mix.new(region, @pieces, open, guide)
  for piece in pieces.meeting(demands) {
    if not mix.bring_in(piece) { return :impossible }
  }

  mix.steps = 0
  verdict = mix.decide_from(0, @allowance())
  (modes, steps) = (mix.modes(), mix.steps)
  @spend(steps)
  match verdict {
    :fits => :found(built(region, demands, modes))
    :impossible => :impossible
    :gave_up => :gave_up
  }
}

fn built(region: Region, demands: [Need], modes: [Mode]) -> Allocation {
  claim result.is_sound(region)
    and result.fits(region)
    and allocation.meets_all(result.modes, demands)

  plan = Allocation.meeting(region, demands, modes)
  if not plan.fits(region) { panic("the mix that was found doesn't fit") }
  plan
}

type Verdict = fits | impossible | gave_up

// What happens once a service has to run. An open one's mode is searched for, and a fixed one's
// isn't. One with no trade-off stays at its minimum unless it's needed in full.
type Role = plain | open | fixed

type Mix {
  pieces: [Piece],
  roles: List<Role>,
  first_modes: List<Mode>,  // The mode to try first, which is a fixed service's only one.
  is_taken: List<Bool>,
  taken: List<Size>,    // The same pieces, in the order that they were taken.
  waiting: List<Size>,  // The open services that have to run, in the order to decide them.
  room: Resources,      // What the taken pieces leave.
  steps: Int,
}

// A point to back up to.
type Mark { taken: Size, waiting: Size, room: Resources }

fn Mix.new(region: Region, pieces: [Piece], open: [Size], guide: [Mode]) -> Mix {
  var roles = List.filled(region.services.size, Role.plain)
  var first_modes = List.filled(region.services.size, Mode.reduced)
  for service in region.trade_offs {
    roles[service] = :fixed
    first_modes[service] = region.starting_mode(service, guide)
  }

  for service in open { roles[service] = :open }
  Mix {
    pieces,
    roles,
    first_modes,
    is_taken: List.filled(pieces.size, false),
    taken: [],
    waiting: [],
    room: region.capacity,
    steps: 0,
  }
}

// Decides each service that's waiting, from this position on.
fn Mix.decide_from(edit self, start: Size, most_steps: Int?) -> Verdict {
  at = start + (@waiting[start..].find_where(service => @is_undecided(service)) else return :fits)
  (service, mark) = (@waiting[at], @mark())
  first = @first_modes[service]
  for mode in [first, if first == :full { Mode.reduced } else { Mode.full }] {
    if most_steps is some(most) and @steps >= most { return :gave_up }

    if @bring_in(pieces.in_mode(service, mode)) {
      verdict = @decide_from(at + 1, most_steps)
      if verdict != :impossible { return verdict }
    }

    @undo_to(mark)
  }

  :impossible
}

fn Mix.is_undecided(self, service: Size) -> Bool {
  @is_taken[pieces.running(service)] and not @is_taken[pieces.in_mode(service, :full)]
}

// Takes a piece and all that it requires. Returns false, partway through, if it can't.
inline fn Mix.bring_in(edit self, first: Size) -> Bool {
  var done = @taken.size
  if not @add(first) { return false }

  while @taken.get(done) is some(piece) {
    done += 1
    for required in @pieces[piece].requires {
      if not @add(required) { return false }
    }

    service = piece / 3
    if piece != pieces.running(service) { continue }
    match @roles[service] {
      :plain => {}
      :open => @waiting.push(service)
      :fixed => if not @add(pieces.in_mode(service, @first_modes[service])) { return false }
    }
  }

  true
}

// Takes one piece, unless it doesn't fit, or it's the full mode of a service that's reduced.
inline fn Mix.add(edit self, piece: Size) -> Bool {
  @steps += 1
  if @is_taken[piece] { return true }

  cost = @pieces[piece].cost
  if not cost.fits_within(@room) or (piece % 3 == 2 and @is_taken[piece - 1]) { return false }

  @room = @room.minus(cost)
  @is_taken[piece] = true
  @taken.push(piece)
  true
}

fn Mix.mark(self) -> Mark {
  Mark { taken: @taken.size, waiting: @waiting.size, room: @room }
}

inline fn Mix.undo_to(edit self, mark: Mark) {
  for piece in @taken[mark.taken..] { @is_taken[piece] = false }
  @taken.truncate(mark.taken)
  @waiting.truncate(mark.waiting)
  @room = mark.room
}

fn Mix.modes(self) -> List<Mode> {
  List.filled_by(@roles.size, service => {
    if @is_taken[pieces.in_mode(service, :full)] { Mode.full } else { Mode.reduced }
  })
}
