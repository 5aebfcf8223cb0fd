// Brings forward the changes that the commander named, as far as is safe.
//
// They're hurried one at a time, in her order. What one waits for goes ahead of it, and so do the
// changes that make room for it, the named ones first.
part of rollout

type Hurry {
  first: List<Size>,
  named: Size? = none,         // The change that's being hurried.
  awaited: Set<Size> = Set(),  // That one, and all that it waits for.

  // For each resource, the changes that free some of it, and all that they wait for.
  freeing: List<Set<Size>> = [],

  // The `room_turns` that have been worked out for the change that's being hurried.
  turns: Map<List<Resource>, Map<Size, Int>> = Map(),

  together: List<Set<Size>> = [],  // The changes that would share a step if none were named.
}

fn Rollout.hurry(self, first: [Size]) -> Hurry {
  proved require @is_on_course()

  var hurry = Hurry { first }
  if first.is_empty() { return hurry }

  changes =
    List.filled_by(@modes.size, number => Size(number)).filter(number => not @is_done(number))
  for resource in Resource.all {
    freeing = changes.filter(number => @frees(number, [resource]))
    hurry.freeing.push(Set.of(@with_repairs(freeing)))
  }

  hurry.together = steps(@region, @target).filter(step => step.size > 1).map(step => Set.of(step))
  hurry
}

// Where a group's earliest name comes. One that has none comes after them all.
fn Hurry.place_of(self, group: [Size]) -> Int {
  @first.find_where(number => group.has(number)) else @first.size
}

// The next step toward the earliest named change that's left. There's none once they're all made,
// or if no step is sure to bring it nearer.
fn Rollout.hurried_step(self, groups: [List<Size>], edit hurry: Hurry) -> List<Size>? {
  proved require @is_on_course() and @has_left(groups)
  claim if result is some(step) { @is_safe(step) }

  named = try hurry.first.first_where(number => not @is_done(number))
  if hurry.named != named {
    hurry.named = named
    hurry.awaited = Set.of(@with_repairs([named]))
    hurry.turns.clear()
  }

  if @awaited_step(groups, hurry) is some(step) { return step }

  // If it doesn't lack room, the steps so far have changed which repairs it needs.
  lacking = @lacking(groups, hurry.awaited)
  if lacking.is_empty() {
    hurry.awaited = Set.of(@with_repairs([named]))
    return @awaited_step(groups, hurry)
  }

  // What would free the room may lack room too, and then any that's freed may help.
  for resources in [lacking, copy Resource.all[..]] {
    if not hurry.turns.has(resources) {
      hurry.turns[resources] = @room_turns(hurry, named, resources)
    }

    step = @earliest_to_go(groups, hurry, hurry.turns[resources])
      else @first_to_go(groups, number => hurry.makes_room(number, resources))
    if step is not none { return step }
  }

  // A repair that wasn't needed at the start isn't among those changes, and may go by itself.
  shared = @shared_step(groups)
  sharing = Set.of(shared)
  @first_to_go(groups, number => sharing.has(number)) else shared
}

fn Rollout.awaited_step(self, groups: [List<Size>], hurry: Hurry) -> List<Size>? {
  proved require @is_on_course() and @has_left(groups)
  claim if result is some(step) { @is_safe(step) }

  @first_to_go(groups, number => hurry.awaited.has(number))
    else @usual_steps(hurry, number => hurry.awaited.has(number)).first()
}

// What's left of each step that a wanted change would share anyway, if that can go and none of its
// changes can go alone. Other changes aren't joined for speed, as the rules may not hold partway.
fn Rollout.usual_steps(self, hurry: Hurry, is_wanted: fn(Size) -> Bool) -> List<List<Size>> {
  proved require @is_on_course()
  claim every step in result { @is_safe(step) }

  var found = List<List<Size>>()
  for shared in hurry.together {
    if not shared.any(is_wanted) { continue }
    left = shared.keys().filter(number => not @is_done(number))
    if left.any(is_wanted) and not left.any(number => @can_go([number])) and @can_go(left) {
      found.push(left)
    }
  }

  found
}

// The later names that would free these resources for `named`, and all that they wait for. Each has
// the place of the earliest name that it serves. A name that only helps an unnamed change to free
// them has its place too, but brings nothing forward with it.
fn Rollout.room_turns(self, hurry: Hurry, named: Size, resources: [Resource]) -> Map<Size, Int> {
  proved require @is_on_course()

  var turns = Map<Size, Int>()
  for place, number in hurry.first {
    if @is_done(number) or turns.has(number) or not hurry.makes_room(number, resources) { continue }

    is_freeing = @frees(number, resources)
    awaited = if is_freeing { @with_repairs([number]) } else { [number] }
    if awaited.has(named) { continue }  // Its room would come too late.
    for other in awaited { _ = turns.get_or_insert(other, place) }
  }

  turns
}

// Of the steps that can go, the first that has the earliest turn.
fn Rollout.earliest_to_go(
  self,
  groups: [List<Size>],
  hurry: Hurry,
  turns: Map<Size, Int>,
) -> List<Size>? {
  proved require @is_on_course() and @has_left(groups)
  claim if result is some(step) { @is_safe(step) }

  if turns.is_empty() { return none }

  alone = groups.filter(group => group.any(number => turns.has(number)) and @can_go(group))
  possible = alone + @usual_steps(hurry, number => turns.has(number))
  possible.min_by(step => step.filter_map(number => turns.get(number)).min() else 0)
}

fn Hurry.makes_room(self, number: Size, resources: [Resource]) -> Bool {
  resources.any(resource => @freeing[Int(resource)].has(number))
}

// The resources that some group with a wanted change has too little room in.
fn Rollout.lacking(self, groups: [List<Size>], wanted: Set<Size>) -> List<Resource> {
  limit = @usage.at_least(@region.capacity)
  var most = Resources {}
  for group in groups {
    if group.any(number => wanted.has(number)) { most = most.at_least(@usage_after(group)) }
  }

  Resource.all.filter(resource => most.amount(resource) > limit.amount(resource))
}
