// Spares the services that a plan would cut for nothing. Among many trade-offs the upgrades come
// from a guess, which may be worse than how a region that fits is running already.
import ./allocation { Allocation }
import ./displacement
import ./mixes { Finder }
import ./narrowing { Narrowed }
import ./outage { Mode }
import ./ranking
import ./region { Need, Region }
import ./resources { Resource }
import ./rules

// The modes that a cut is measured from. They're the current ones, except that a reduced service
// counts as in full if its two modes are alike. The narrowed region has such a service wherever
// reduced is the best mode that's left.
pub fn baseline(region: Region) -> List<Mode> {
  region.services.map(service => {
    is_alike = service.reduced is not none
      and service.cost(:reduced) == service.cost(:full)
      and service.needs(:reduced) == service.needs(:full)
    if service.current == :reduced and is_alike { Mode.full } else { service.current }
  })
}

// The baseline, if it fits and honors the dependencies.
fn valid_baseline(region: Region) -> Allocation? {
  claim if result is some(now) {
    now.is_sound(region) and now.fits(region) and now.modes == baseline(region)
  }

  claim if rules.is_valid(region, baseline(region)) { result is not none }

  modes = baseline(region)
  now = Allocation.at_least(region, modes)
  if now.modes == modes and now.fits(region) { now } else { none }
}

// The current modes, if `plan` starts nothing, and the most important service that it changes is
// cut. This takes no search, so it never gives up. It's also why asking again can't go in a circle:
// a plan that's followed has gained a service, or else an upgrade that's ahead of all its cuts.
pub fn by_changing_nothing(region: Region, plan: Allocation) -> Allocation? {
  proved require plan.is_sound(region)
  claim if result is some(found) {
    found.is_sound(region) and found.fits(region) and found.keeps(plan)
  }

  claim not is_only_cuts(region, (result else plan).modes)

  now = try valid_baseline(region)
  if plan.running().any(service => now.modes[service] == :stopped) { return none }

  changed = try ranking.by_inherited_priority(region, now.modes)
    .first_where(service => plan.modes[service] != now.modes[service])
  if plan.modes[changed].level < now.modes[changed].level { now } else { none }
}

pub spec fn is_only_cuts(region: Region, modes: [Mode]) -> Bool {
  rules.is_valid(region, baseline(region)) and rules.only_cuts(baseline(region), modes)
}

// A plan that leaves in full a service which `plan` reduces, if it can still have every start, and
// every upgrade that's at least as important. It cuts nothing that `plan` doesn't.
pub fn by_undoing_one_cut(region: Region, plan: Allocation, edit finder: Finder) -> Allocation? {
  proved require plan.is_sound(region)
  claim if result is some(found) {
    found.is_sound(region) and found.fits(region) and found.keeps(plan)
  }

  now = try valid_baseline(region)
  order = ranking.by_inherited_priority(region, plan.modes)
  priorities = ranking.inherited_priorities(region, plan.modes)
  changed = order.filter(service => plan.modes[service] != now.modes[service])
  open = displacement.in_play(region, plan, changed)
  for spared in changed {
    if plan.modes[spared] != :reduced or now.modes[spared] != :full { continue }

    demands = plan.running().map(service => {
      is_lesser_upgrade = now.modes[service] != :full and priorities[service] > priorities[spared]
      Need.of(service, if is_lesser_upgrade { :reduced } else { plan.modes[service] })
    })

    found = finder.find(region, demands + [Need.of(spared, :full)], open, now.modes)
    if found is not none { return found }
  }

  none
}

// A plan that only cuts the actual modes would only cut those of the narrowed region too.
pub proof fn carries_over(left: Narrowed, modes: List<Mode>, actual: List<Mode>) {
  require left.holds_full and left.is_actual(actual, modes)
  require not is_only_cuts(left.region, modes)

  spec now = rules.current_modes(left.written)
  claim not (rules.is_allowed(left.written, now) and rules.only_cuts(now, actual))

  if rules.is_allowed(left.written, now) {
    (stand_in, alike) = (left.lifted(now), baseline(left.region))
    narrowing.stand_in_is_valid(left, stand_in, now)
    prove rules.is_at_most(now, left.best)
    prove rules.is_at_most(stand_in, alike)
    prove rules.honors_dependencies(left.region, alike)
    prove every resource: Resource {
      rules.total(left.region, alike, resource) == rules.total(left.region, stand_in, resource)
    } by {
      sum_same(
        range_list(0, modes.size),
        number => rules.cost_of(left.region, alike, number, resource),
        number => rules.cost_of(left.region, stand_in, number, resource),
      )
    }

    prove if rules.is_at_most(actual, now) { rules.is_at_most(modes, alike) }
  }
}
