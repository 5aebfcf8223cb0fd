// Orders the changes that take a region from its current modes to the chosen ones.
//
// Each service changes at most once. No step leaves a service without a dependency that it had, or
// puts one in a mode whose dependencies aren't there. What a step starts or upgrades works after
// it, and so does all that worked before. No step takes a resource over capacity, or further over
// than it was. Changes share a step when they wait for each other, or when there's no room to make
// any by itself.
part rollout_first, rollout_proof, rollout_repairs

import graph { Graph }
import ./health { Health }
import ./outage { Mode }
import ./ranking
import ./region { Need, Region }
import ./resources { Resource, Resources }
import ./rules { adds_up, is_distinct, with_changes }

type Rollout {
  region: read Region,
  target: [Mode],
  waits_for: List<List<Size>>,  // For each change, those that can't come after it.
  modes: List<Mode>,            // How the services run after the steps so far.
  usage: Resources,
  health: Health,
}

// The services that change in each step. Those in `first` change as early as is safe, in order.
pub fn steps(region: Region, target: [Mode], first: [Size] = []) -> List<List<Size>> {
  proved require rules.is_valid(region, target)
  claim rules.is_rollout(region, target, result)

  var rollout = Rollout.new(region, target), made = List<List<Size>>()
  var groups = rollout.groups(), errand: Errand? = none
  hurry = rollout.hurry(first)
  groups.sort_by_int(group => hurry.place_of(group))
  while not groups.is_empty() {
    // The groups hold just the changes that are left, so the steps end at the target.
    invariant rollout.is_on_course() and rollout.has_left(groups)
    invariant rules.are_safe(region, target, made)
      and rollout.modes == rules.modes_after(region, target, made)

    errand = rollout.current_errand(hurry, errand)
    step = rollout.hurried_step(groups, hurry, edit errand) else rollout.next_step(groups)
    rollout.apply(step)
    rollout.drop_done(edit groups)
    made.push(step)
  }

  made
}

fn Rollout.new(region: Region, target: [Mode]) -> Rollout {
  proved require rules.is_valid(region, target)
  claim result.is_on_course() and result.region == region and result.target == target
  claim result.modes == rules.modes_after(region, target, [])

  modes = region.current_modes()
  var usage = Resources {}
  for number, service in region.services {
    invariant every resource: Resource {
      usage.amount(resource)
        == range_list(0, number).sum(done => rules.cost_of(region, modes, done, resource))
    }

    usage = usage.plus(service.cost(service.current))
  }

  health = Health.of(region, modes)
  Rollout { region, target, waits_for: find_waits(region, target), modes, usage, health }
}

fn find_waits(region: Region, target: [Mode]) -> List<List<Size>> {
  proved require target.size == region.services.size
  claim lists_waits(region, target, result, target.size)

  var waits = List.filled(target.size, List<Size>())
  for number, service in region.services {
    if service.current == target[number] { continue }

    // What the new mode needs has to come up first.
    new_needs = service.needs(target[number])
    for at, need in new_needs {
      invariant every done in new_needs[..at] { comes_up_first(region, waits, number, done) }

      now = region.services[need.service].current
      if now.level < need.mode.level { waits[number].push(need.service) }
    }

    // What the old mode needs can't go down until afterward.
    old_needs = service.needs(service.current)
    for at, need in old_needs {
      invariant lists_waits(region, target, waits, number)
      invariant every done in old_needs[..at] {
        goes_down_after(region, target, waits, number, done)
      }

      (now, then) = (region.services[need.service].current, target[need.service])
      if then.level < min(now.level, need.mode.level) { waits[need.service].push(number) }
    }
  }

  waits
}

// The changes, with those that wait for each other in one group. Cuts come first, from the least
// important service up, and then starts and upgrades, from the most important down.
fn Rollout.groups(self) -> List<List<Size>> {
  proved require @is_on_course()
  claim @has_left(result)

  order = ranking.by_inherited_priority(@region, @target)
  cuts = order.filter(service => @target[service].level < @modes[service].level)
  raises = order.filter(service => @target[service].level > @modes[service].level)
  changes = cuts.reversed() + raises
  prove @are_pending(changes)
  prove every number in 0..@modes.size {
    if @is_pending(number) { changes.has(number) }
  }

  grouped(changes, @cycles())
}

// The services that have each label, in the order that they come in.
fn grouped(services: [Size], labels: [u32]) -> List<List<Size>> {
  proved require is_distinct(services)
  claim every group in result {
    is_distinct(group) and every service in group { services.has(service) }
  }

  claim every service in services {
    any group in result { group.has(service) }
  }

  by_label = services.group_by(service => labels[service])

  prove every label, group in by_label { is_distinct(group) } by {
    rules.filter_is_distinct(
      services,
      service => service < labels.size and labels[service] == label,
    )
  }

  by_label.values()
}

fn Rollout.next_step(self, groups: [List<Size>]) -> List<Size> {
  proved require @is_on_course() and @has_left(groups)
  claim @is_safe(result)

  @first_to_go(groups, _ => true) else @shared_step(groups)
}

// The first group that has a wanted change, and can go by itself.
fn Rollout.first_to_go(self, groups: [List<Size>], is_wanted: fn(Size) -> Bool) -> List<Size>? {
  proved require @is_on_course() and @has_left(groups)
  claim if result is some(step) { @is_safe(step) }

  for group in groups {
    if group.any(is_wanted) and @can_go(group) { return group }
  }

  none
}

fn Rollout.can_go(self, step: [Size]) -> Bool {
  claim if result and @is_on_course() and @are_pending(step) { @is_safe(step) }

  // A large group is ruled out sooner by its room, and a single change by what it waits for.
  if step.size > 1 and not @has_room_for(step) { return false }
  @is_ready(step) and @has_room_for(step) and @is_survived(step)
}

// For when what would free the room is waiting for something that needs it, such as a fallback. If
// nothing frees any, there's room for all, and the changes are only waiting for each other's
// repairs.
fn Rollout.shared_step(self, groups: [List<Size>]) -> List<Size> {
  proved require @is_on_course() and @has_left(groups)
  claim @is_safe(result)

  freeing = groups.filter(group => group.any(service => @frees(service, Resource.all)))
  if @smallest_bundle(if freeing.is_empty() { groups } else { freeing }) is some(bundle) {
    return bundle
  }

  // All that's left after these only adds to the usage, and that ends within capacity.
  changes = freeing.flat_map(group => group)
  prove every group in freeing {
    every number in group { changes.has(number) }
  }

  step = @with_repairs(changes)
  spec after = with_changes(@modes, @target, step)
  prove every number in 0..@modes.size {
    if @is_pending(number) and @frees(number, Resource.all) { step.has(number) }
  }

  prove every resource: Resource {
    rules.total(@region, after, resource) <= rules.total(@region, @target, resource)
  } by {
    sum_le(
      range_list(0, @region.services.size),
      number => rules.cost_of(@region, after, number, resource),
      number => rules.cost_of(@region, @target, number, resource),
    )
  }

  step
}

// The fewest changes that have room, and are one of these groups with all that it's waiting for.
// Small bundles are tried first, so that a long chain of waits isn't followed for every step.
fn Rollout.smallest_bundle(self, groups: [List<Size>]) -> List<Size>? {
  proved require @is_on_course() and every group in groups { @are_pending(group) }
  claim if result is some(step) { @is_safe(step) }

  var most = 2
  loop {
    bundles = groups
      .map(group => @with_repairs(group, most))
      .filter(bundle => bundle.size <= most and @has_room_for(bundle))
    if not bundles.is_empty() or most >= @modes.size {
      return bundles.min_by(bundle => bundle.size)
    }

    most *= 2
  }
}

fn Rollout.is_done(self, number: Size) -> Bool { @modes[number] == @target[number] }

fn Rollout.is_ready(self, group: [Size]) -> Bool {
  claim if result { @has_awaited(group) }

  group.all(service => @waits_for[service].all(other => @is_done(other) or group.has(other)))
}

// These changes, and all that they're still waiting for. It stops looking once it has over `most`.
fn Rollout.with_awaited(self, services: [Size], most: Int = Int.max_value()) -> List<Size> {
  proved require @is_on_course() and every number in services { @is_pending(number) }
  claim @are_pending(result) and (result.size > most or @has_awaited(result))
  claim every number in services { result.has(number) }

  var found = Set.of(services), done = 0
  while done < found.size <= most {
    invariant 0 <= done
      and (every number in services { found.has(number) })
      and every number in found { @is_pending(number) }
    invariant every at in 0..min(done, found.size) {
      every other in @waits_for[found.key_at(at)] { not @is_pending(other) or found.has(other) }
    }

    awaited = @waits_for[found.key_at(done)]
    spec before = found
    for at, other in awaited {
      invariant before.keys().is_prefix_of(found.keys())
        and every number in found { @is_pending(number) }
      invariant every seen in awaited[..at] { not @is_pending(seen) or found.has(seen) }

      if not @is_done(other) { found.add(other) }
    }

    done += 1
  }

  found.keys()
}

// Whether the service's change frees some of any of these resources.
fn Rollout.frees(self, number: Size, resources: [Resource]) -> Bool {
  service = @region.services[number]
  (before, after) = (service.cost(service.current), service.cost(@target[number]))
  resources.any(resource => after.amount(resource) < before.amount(resource))
}

fn Rollout.has_room_for(self, step: [Size]) -> Bool {
  claim if result and @is_on_course() and @are_pending(step) {
    rules.adds_to_no_overload(@region, @modes, with_changes(@modes, @target, step))
  }

  @usage_after(step).fits_within(@usage.at_least(@region.capacity))
}

fn Rollout.usage_after(self, step: [Size]) -> Resources {
  claim if @is_on_course() and @are_pending(step) {
    adds_up(@region, with_changes(@modes, @target, step), result)
  }

  var usage = @usage
  for at, number in step {
    service = @region.services[number]
    usage = usage.minus(service.cost(service.current)).plus(service.cost(@target[number]))
    prove if @is_on_course() and @are_pending(step) {
      adds_up(@region, with_changes(@modes, @target, step[..at + 1]), usage)
    } by {
      rules.total_with_mode(
        @region,
        with_changes(@modes, @target, step[..at]),
        number,
        @target[number],
      )
    }
  }

  usage
}

fn Rollout.apply(edit self, step: [Size]) {
  require not step.is_empty()
  proved require @is_on_course() and @are_pending(step) and @has_awaited(step)
  claim @is_on_course() and @modes == with_changes(old @modes, @target, step)
  claim rules.changes_each_once(old @modes, @modes, step)
  claim rules.breaks_no_dependency(@region, old @modes, @modes)

  spec before = @modes
  @usage = @usage_after(step)
  for at, service in step {
    invariant @modes == with_changes(old @modes, @target, step[..at])

    @modes[service] = @target[service]
  }

  @health.update(@region, proof_only(before), @modes, step)
}

fn Rollout.drop_done(self, edit groups: List<List<Size>>) {
  proved require @are_all_in(groups)
    and @modes.size == @target.size
    and every group in groups { is_distinct(group) }
  claim @has_left(groups)

  for at, edit group in groups {
    invariant every done in groups[..at] { @are_pending(done) }

    group.retain(service => not @is_done(service))
  }

  groups.retain(group => not group.is_empty())
}
