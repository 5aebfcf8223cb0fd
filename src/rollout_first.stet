// Brings forward the changes that the commander named, as far as is safe.
//
// They're hurried one at a time, in her order. What one waits for goes ahead of it, and so do the
// changes that make room for it, the named ones first.
part of rollout

// The names, and what's worked out for them before the first step.
type Hurry {
  first: List<Size>,
  together: List<Set<Size>> = [],  // The changes that would share a step if none were named.

  // For each resource, the changes that free some of it, and all that they wait for.
  freeing: List<Set<Size>> = [],
}

// The one named change that's being hurried. The next one gets a new errand.
type Errand {
  named: Size,
  awaited: Set<Size>,  // That change, and all that it waits for.

  // Its `room_turns` for each set of resources, from when it first needed them.
  turns: Map<List<Resource>, Map<Size, Int>> = Map(),
}

fn Rollout.hurry(self, first: [Size]) -> Hurry {
  proved require @is_on_course()

  var hurry = Hurry { first }
  if first.is_empty() { return hurry }

  changes =
    List.filled_by(@modes.size, number => Size(number)).filter(number => not @is_done(number))
  for resource in Resource.all {
    freeing = changes.filter(number => @frees(number, [resource]))
    hurry.freeing.push(Set.of(@with_repairs(freeing)))
  }

  hurry.together = steps(@region, @target).filter(step => step.size > 1).map(step => Set.of(step))
  hurry
}

// Where a group's earliest name comes. One that has none comes after them all.
fn Hurry.place_of(self, group: [Size]) -> Int {
  @first.find_where(number => group.has(number)) else @first.size
}

// The errand for the earliest named change that's left, if any is.
fn Rollout.current_errand(self, hurry: Hurry, take last: Errand?) -> Errand? {
  proved require @is_on_course()
  claim if result is some(errand) { @is_pending(errand.named) }

  named = try hurry.first.first_where(number => not @is_done(number))
  if last?.named == named { last } else { Errand { named, awaited: @awaited_by(named) } }
}

fn Rollout.awaited_by(self, named: Size) -> Set<Size> {
  proved require @is_on_course() and @is_pending(named)

  Set.of(@with_repairs([named]))
}

// The next step toward a named change, by the first of these rules that gives one:
// 1. It goes as soon as it can, and what it waits for goes ahead of it.
// 2. If those have no room, the changes that free what they lack go ahead.
// 3. If the steps so far have left it waiting for other repairs, those go ahead.
fn Rollout.hurried_step(
  self,
  groups: [List<Size>],
  hurry: Hurry,
  edit current: Errand?,
) -> List<Size>? {
  proved require @is_on_course() and @has_left(groups)
  proved require if current is some(errand) { @is_pending(errand.named) }
  claim if result is some(step) { @is_safe(step) }

  edit errand = current else return none
  @step_among(groups, hurry, errand.awaited)
    else @room_step(groups, hurry, edit errand)
    else @late_repair_step(groups, hurry, edit errand)
}

// The first of these changes that can go, alone or else in the step that it would share anyway.
fn Rollout.step_among(self, groups: [List<Size>], hurry: Hurry, wanted: Set<Size>) -> List<Size>? {
  proved require @is_on_course() and @has_left(groups)
  claim if result is some(step) { @is_safe(step) }

  @first_to_go(groups, number => wanted.has(number))
    else @shared_anyway(hurry, number => wanted.has(number)).first()
}

// There's none just if the errand lacks no room. What would free the room may lack room too, and
// then any that's freed may help.
fn Rollout.room_step(self, groups: [List<Size>], hurry: Hurry, edit errand: Errand) -> List<Size>? {
  proved require @is_on_course() and @has_left(groups)
  claim if result is some(step) { @is_safe(step) }

  lacking = @lacking(groups, errand.awaited)
  if lacking.is_empty() { return none }

  @freeing_step(groups, hurry, edit errand, lacking)
    else @freeing_step(groups, hurry, edit errand, Resource.all)
    else @first_part_of(groups, @shared_step(groups))
}

// A step that helps to free some of these resources. Those that serve later names go first.
fn Rollout.freeing_step(
  self,
  groups: [List<Size>],
  hurry: Hurry,
  edit errand: Errand,
  resources: [Resource],
) -> List<Size>? {
  proved require @is_on_course() and @has_left(groups)
  claim if result is some(step) { @is_safe(step) }

  named = errand.named
  turns = errand.turns.get_or_insert_by(resources, () => @room_turns(hurry, named, resources))
  @earliest_to_go(groups, hurry, turns)
    else @first_to_go(groups, number => hurry.makes_room(number, resources))
}

// A shared step may hold a repair that wasn't needed at the start, which can go by itself.
fn Rollout.first_part_of(self, groups: [List<Size>], take shared: List<Size>) -> List<Size> {
  proved require @is_on_course() and @has_left(groups) and @is_safe(shared)
  claim @is_safe(result)

  sharing = Set.of(shared)
  @first_to_go(groups, number => sharing.has(number)) else shared
}

// A broken service's cut needs no repairs, but once a step has mended it, it has to go on working.
// The errand then waits for those repairs too.
fn Rollout.late_repair_step(
  self,
  groups: [List<Size>],
  hurry: Hurry,
  edit errand: Errand,
) -> List<Size>? {
  proved require @is_on_course() and @has_left(groups) and @is_pending(errand.named)
  claim if result is some(step) { @is_safe(step) }

  errand.awaited = @awaited_by(errand.named)
  @step_among(groups, hurry, errand.awaited)
}

// What's left of each step that a wanted change would share anyway, if that can go and none of its
// changes can go alone. Other changes aren't joined for speed, as the rules may not hold partway.
fn Rollout.shared_anyway(self, hurry: Hurry, is_wanted: fn(Size) -> Bool) -> List<List<Size>> {
  proved require @is_on_course()
  claim every step in result { @is_safe(step) }

  var found = List<List<Size>>()
  for shared in hurry.together {
    if not shared.any(is_wanted) { continue }
    left = shared.keys().filter(number => not @is_done(number))
    if left.any(is_wanted) and not left.any(number => @can_go([number])) and @can_go(left) {
      found.push(left)
    }
  }

  found
}

// The later names that would free these resources for `named`, and all that they wait for. Each has
// the place of the earliest name that it serves. A name that only helps an unnamed change to free
// them has its place too, but brings nothing forward with it.
fn Rollout.room_turns(self, hurry: Hurry, named: Size, resources: [Resource]) -> Map<Size, Int> {
  proved require @is_on_course()

  var turns = Map<Size, Int>()
  for place, number in hurry.first {
    if @is_done(number) or turns.has(number) or not hurry.makes_room(number, resources) { continue }

    is_freeing = @frees(number, resources)
    awaited = if is_freeing { @with_repairs([number]) } else { [number] }
    if awaited.has(named) { continue }  // Its room would come too late.
    for other in awaited { _ = turns.get_or_insert(other, place) }
  }

  turns
}

// Of the steps that can go, the first that has the earliest turn.
fn Rollout.earliest_to_go(
  self,
  groups: [List<Size>],
  hurry: Hurry,
  turns: Map<Size, Int>,
) -> List<Size>? {
  proved require @is_on_course() and @has_left(groups)
  claim if result is some(step) { @is_safe(step) }

  if turns.is_empty() { return none }

  alone = groups.filter(group => group.any(number => turns.has(number)) and @can_go(group))
  possible = alone + @shared_anyway(hurry, number => turns.has(number))
  possible.min_by(step => step.filter_map(number => turns.get(number)).min() else 0)
}

fn Hurry.makes_room(self, number: Size, resources: [Resource]) -> Bool {
  resources.any(resource => @freeing[Int(resource)].has(number))
}

// The resources that some group with a wanted change has too little room in.
fn Rollout.lacking(self, groups: [List<Size>], wanted: Set<Size>) -> List<Resource> {
  limit = @usage.at_least(@region.capacity)
  var most = Resources {}
  for group in groups {
    if group.any(number => wanted.has(number)) { most = most.at_least(@usage_after(group)) }
  }

  Resource.all.filter(resource => most.amount(resource) > limit.amount(resource))
}
