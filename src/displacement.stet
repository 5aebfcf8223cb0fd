// Fits one more start or upgrade beside the more important ones, by trying other modes for what it
// needs and by taking back upgrades. starts.stet and upgrades.stet share the capacity out with it.
import ./allocation { Allocation }
import ./effort { Effort, max_searched_upgrades }
import ./mixes { Finder }
import ./outage { Mode }
import ./region { Need, Region }
import ./resources { Resource, Resources }
import ./rules
import ./search

// Runs `service` beside the `secured` ones, which are what `so_far` runs for their own sake.
// `flexible` has the trade-offs in the order that their upgrades are taken back.
pub fn started_beside(
  region: Region,
  so_far: Allocation,
  secured: [Size],
  service: Size,
  guide: [Mode],
  flexible: [Size],
  edit finder: Finder,
  edit effort: Effort,
) -> Allocation? {
  proved require so_far.is_sound(region) and rules.runs_all(so_far.modes, secured)
  claim if result is some(found) {
    found.is_sound(region)
      and found.fits(region)
      and rules.runs_all(found.modes, secured)
      and rules.runs(found.modes, service)
  }

  claim every other: List<Mode> {
    if so_far.leads_to(region, other, guide) and rules.runs(other, service) {
      result is some(found) and found.leads_to(region, other, guide)
    }
  }

  // If the first guess is dropped, the full mode may still bring in little.
  as_guided = so_far.raised_within(edit effort, region, service, :reduced, guide)
    else so_far.raised_within(edit effort, region, service, :full, guide)
    else return none
  if as_guided.fits(region) { return as_guided }

  wanted = secured + [service]
  involved = all_involved(region, so_far, [service])
  open = trade_offs_among(region, involved)
  if open.size > search.max_trade_offs {
    likely = in_likely_modes(
      region,
      so_far,
      wanted,
      involved,
      guide,
      as_guided.excess(region),
      edit effort,
    )
    if likely is not none { return likely }
  }

  if not open.is_empty()
      and finder.find(region, to_run(wanted), open, so_far.modes) is some(found) {
    return found
  }

  // Its own modes aren't enough, so upgrades have to give way.
  upgrades = flexible.filter(other => so_far.modes[other] == :full)
  if upgrades.is_empty() { return none }
  taking_back(region, so_far, as_guided, service, wanted, [], upgrades, edit finder, edit effort)
}

// Takes back some of `upgrades`, the first ones by choice, so that `wanted` run and `in_full` are
// in full. They are in `over`, which is `so_far` with `service` raised, but that doesn't fit.
pub fn taking_back(
  region: Region,
  so_far: Allocation,
  over: Allocation,
  service: Size,
  wanted: [Size],
  in_full: [Size],
  upgrades: [Size],
  edit finder: Finder,
  edit effort: Effort,
) -> Allocation? {
  proved require over.is_sound(region) and rules.runs_all(over.modes, wanted)
  claim if result is some(found) {
    found.is_sound(region) and found.fits(region) and rules.runs_all(found.modes, wanted)
  }

  // Trying each by itself is quick however many they are, where a search might give up.
  for number in upgrades {
    // Most can be ruled out by the service's own cost, without following its needs.
    holder = region.services[number]
    estimate = over.usage.minus(holder.cost(:full)).plus(holder.cost(:reduced))
    if not estimate.fits_within(region.capacity) { continue }

    trial = over.lowered(edit effort, region, number) else continue
    if trial.fits(region) { return trial }
  }

  if upgrades.size > max_searched_upgrades { return none }

  open = in_play(region, so_far, upgrades + [service])
  if open.is_empty() { return none }

  demands = to_run(wanted) + in_full.map(number => Need.of(number, :full))
  finder.find(region, demands, open, so_far.modes)
}

pub fn to_run(services: [Size]) -> List<Need> {
  services.map(service => Need.of(service, :reduced))
}

// Runs `wanted`, with `involved` as `guide` has them, at their minimums, or in the modes that save
// a resource that's `short`. The first of `involved` brings in the others. This is quick however
// many they are, where a search might give up.
fn in_likely_modes(
  region: Region,
  so_far: Allocation,
  wanted: [Size],
  involved: [Size],
  guide: [Mode],
  short: Resources,
  edit effort: Effort,
) -> Allocation? {
  proved require so_far.is_sound(region)
  claim if result is some(found) {
    found.is_sound(region) and found.fits(region) and rules.runs_all(found.modes, wanted)
  }

  var guides: List<List<Mode>> = [guide, []]
  for resource in Resource.all {
    if short.amount(resource) == 0 { continue }
    guides.push(guide_to_save(region, so_far, involved, resource))
  }

  var tried = List<List<Mode>>()
  for other_guide in guides {
    for mode in [Mode.reduced, Mode.full] {
      trial =
        so_far.raised_within(edit effort, region, involved[0], mode, other_guide) else continue
      modes = trial.modes
      if tried.has(modes) { continue }

      found = fitting(region, wanted, modes)
      if found is not none { return found }
      tried.push(modes)
    }
  }

  none
}

// Runs just these services and what they need, so a standby is dropped if its caller went to full.
pub fn fitting(region: Region, services: [Size], guide: [Mode]) -> Allocation? {
  claim if result is some(found) {
    found.is_sound(region) and found.fits(region) and rules.runs_all(found.modes, services)
  }

  trial = Allocation.of(region, services, guide)
  if trial.fits(region) { trial } else { none }
}

// The trade-offs among these services, and among all that they might start or raise.
pub fn in_play(region: Region, so_far: Allocation, services: [Size]) -> List<Size> {
  trade_offs_among(region, all_involved(region, so_far, services))
}

pub fn trade_offs_among(region: Region, services: [Size]) -> List<Size> {
  services.filter(service => region.services[service].has_trade_off)
}

// These services, and all that they might start or raise, nearest first. Both modes are followed
// even where there's no trade-off, since a full mode may take a dependency off its standby.
fn all_involved(region: Region, so_far: Allocation, services: [Size]) -> List<Size> {
  var reached = copy so_far.modes, found = copy services, done = 0
  for service in services { reached[service] = :full }
  while found.get(done) is some(number) {
    done += 1
    for mode in [Mode.reduced, Mode.full] {
      for need in region.services[number].needs(mode) {
        if reached[need.service].level >= need.mode.level { continue }
        reached[need.service] = :full
        found.push(need.service)
      }
    }
  }

  found
}

// Has each of `involved` in the mode that takes less of `resource`, with what it needs beyond
// `so_far`. That's an estimate: a shared dependency counts for each caller, so it may outgrow an
// Int.
fn guide_to_save(
  region: Region,
  so_far: Allocation,
  involved: [Size],
  resource: Resource,
) -> List<Mode> {
  var guide = copy so_far.modes
  var in_full = List.filled(guide.size, 0.0), in_either = List.filled(guide.size, 0.0)
  for number in reverse involved {
    service = region.services[number]
    prices = [service.minimum(), Mode.full].map(mode => {
      var price = F64(service.cost(mode).amount(resource))
      for need in service.needs(mode) {
        if so_far.modes[need.service].level >= need.mode.level { continue }
        price += if need.mode == :full { in_full[need.service] } else { in_either[need.service] }
      }

      price
    })

    (least, full) = (prices[0], prices[1])
    guide[number] = if full < least { :full } else { :reduced }
    in_full[number] = full
    in_either[number] = min(least, full)
  }

  guide
}
