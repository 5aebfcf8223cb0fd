// Looks for a mix of modes that fits, among any number of trade-offs.
//
// Up to `search.max_trade_offs`, every combination is tried. With more, it decides one service at a
// time, and backs up as soon as the least that the rest could cost is over capacity. That rules out
// most combinations unseen. But this is a knapsack problem, which may take longer than an outage
// can wait, so it gives up when its effort is spent.
import ./allocation { Allocation }
import ./outage { Mode }
import ./region { Need, Region }
import ./resources { Resources }
import ./search

// The steps that a series of searches may take. Trying a mode is a step, and so is following a
// need. Each search may use a tenth of what's left, so the most important service gets the most.
pub type Effort { steps: Int? }

pub fn Effort.new() -> Effort { Effort { steps: 20_000_000 } }

pub fn Effort.unlimited() -> Effort { Effort { steps: none } }

pub type Outcome = found(List<Mode>) | impossible | gave_up

// What a search may take even if the effort has been spent.
const least_steps = 5_000

// Meets these demands and runs nothing else, if some modes for the trade-offs in `open` let them
// fit. Any other service with a trade-off runs as `guide` has it, so nothing may need it higher.
pub fn find(
  region: Region,
  demands: [Need],
  open: [Size],
  guide: [Mode],
  edit effort: Effort,
) -> Allocation? {
  claim if result is some(found) {
    found.is_sound(region) and found.fits(region) and allocation.meets_all(found.modes, demands)
  }

  modes = if open.size <= search.max_trade_offs {
    try search.modes_for(region, demands, open, guide)
  } else {
    :found(mix) = backtrack(region, demands, open, guide, edit effort) else return none
    mix
  }

  built(region, demands, modes)
}

// The plan for a mix that a search has found.
pub fn built(region: Region, demands: [Need], modes: [Mode]) -> Allocation {
  claim result.is_sound(region)
    and result.fits(region)
    and allocation.meets_all(result.modes, demands)

  plan = Allocation.meeting(region, demands, modes)
  if not plan.fits(region) { panic("the mix that was found doesn't fit") }
  plan
}

// An undecided service has to run, in a mode that's still to be chosen.
type Standing = stopped | undecided | reduced | full

type Mix {
  region: read Region,
  guide: [Mode],
  is_open: List<Bool>,
  standings: List<Standing>,
  least_usage: Resources,           // An undecided service counts its least cost.
  history: List<(Size, Standing)>,  // Each service that was changed, and how it stood before.
  steps: Int,                       // How many have been taken.
}

pub fn backtrack(
  region: Region,
  demands: [Need],
  open: [Size],
  guide: [Mode],
  edit effort: Effort,
) -> Outcome {
  var mix = Mix {
    region,
    guide,
    is_open: List.filled(region.services.size, false),
    standings: List.filled(region.services.size, Standing.stopped),
    least_usage: Resources {},
    history: [],
    steps: 0,
  }

  for service in open { mix.is_open[service] = true }
  if not mix.meet(demands) { return :impossible }

  mix.steps = 0
  outcome = mix.decide_from(0, effort.steps.map(left => max(left / 10, least_steps)))
  effort.steps = effort.steps.map(left => left - mix.steps)
  outcome
}

// Decides each undecided service from this point of the history on, the guide's way first.
fn Mix.decide_from(edit self, start: Size, most_steps: Int?) -> Outcome {
  found = @history[start..].find_where(((service, _)) => @standings[service] == :undecided)
  at = start + (found else return :found(@modes()))
  (service, mark) = (@history[at].0, @history.size)
  first = @region.starting_mode(service, @guide)
  for mode in [first, if first == :full { Mode.reduced } else { Mode.full }] {
    if most_steps is some(most) and @steps >= most { return :gave_up }

    @steps += 1
    @change(service, standing_in(mode))
    if @meet(@region.services[service].needs(mode)) {
      outcome = @decide_from(at + 1, most_steps)
      if outcome is not :impossible { return outcome }
    }

    @undo_to(mark)
  }

  :impossible
}

fn Mix.modes(self) -> List<Mode> {
  @standings.map(standing => if standing == :full { Mode.full } else { Mode.reduced })
}

// Brings in all that these needs require. Returns false if that can't fit, or if it needs a service
// in full that was decided to be reduced.
fn Mix.meet(edit self, needs: [Need]) -> Bool {
  var wanted = needs.reversed()
  while @least_usage.fits_within(@region.capacity) {
    need = wanted.pop() else return true
    @steps += 1

    (service, standing) = (need.service, @standings[need.service])
    if standing == :full or (standing != :stopped and need.mode == :reduced) { continue }
    if @is_open[service] and standing == :reduced { return false }
    if @is_open[service] and need.mode == :reduced {
      @change(service, :undecided)
      continue
    }

    mode = if need.mode == :full { Mode.full } else { @region.starting_mode(service, @guide) }
    @change(service, standing_in(mode))
    wanted.extend(@region.services[service].needs(mode))
  }

  false
}

fn standing_in(mode: Mode) -> Standing {
  if mode == :full { :full } else { :reduced }
}

fn Mix.change(edit self, service: Size, standing: Standing) {
  @history.push((service, @standings[service]))
  @set(service, standing)
}

fn Mix.undo_to(edit self, mark: Size) {
  while @history.size > mark {
    (service, standing) = @history.remove(@history.size - 1)
    @set(service, standing)
  }
}

fn Mix.set(edit self, service: Size, standing: Standing) {
  @least_usage = @least_usage.minus(@least_cost(service))
  @standings[service] = standing
  @least_usage = @least_usage.plus(@least_cost(service))
}

fn Mix.least_cost(self, number: Size) -> Resources {
  service = @region.services[number]
  match @standings[number] {
    :stopped => Resources {}
    :undecided => service.least_cost()
    :reduced => service.cost(:reduced)
    :full => service.cost(:full)
  }
}
