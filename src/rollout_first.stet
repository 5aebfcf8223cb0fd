// Brings forward the changes that the commander named, as far as is safe.
//
// They're hurried one at a time, in her order. What one waits for goes ahead of it.
part of rollout

type Hurry {
  first: [Size],
  awaited: Set<Size> = Set(),  // The change that's being hurried, and all that it waits for.
}

// Where a group's earliest name comes. One that has none comes after them all.
fn Hurry.place_of(self, group: [Size]) -> Int {
  @first.find_where(number => group.has(number)) else @first.size
}

// The next step toward the earliest named change that's left. There's none once they're all made.
fn Rollout.hurried_step(self, groups: [List<Size>], edit hurry: Hurry) -> List<Size>? {
  proved require @is_on_course() and @has_left(groups)
  claim if result is some(step) { @is_safe(step) }

  named = try hurry.first.first_where(number => not @is_done(number))
  if not hurry.awaited.has(named) { hurry.awaited = Set.of(@with_awaited([named])) }

  @first_to_go(groups, hurry.awaited)
}

// The first group that has a wanted change, and can go by itself.
fn Rollout.first_to_go(self, groups: [List<Size>], wanted: Set<Size>) -> List<Size>? {
  proved require @is_on_course() and @has_left(groups)
  claim if result is some(step) { @is_safe(step) }

  for group in groups {
    if group.any(number => wanted.has(number)) and @can_go(group) { return group }
  }

  none
}

// Room is tested first, since that's quicker for a large group.
fn Rollout.can_go(self, step: [Size]) -> Bool {
  claim if result and @is_on_course() and @are_pending(step) { @is_safe(step) }

  @has_room_for(step) and @is_ready(step)
}
