// The facts that a rollout keeps true from step to step.
part of rollout

// Each service is in its current mode or its target, and `usage` is what that takes.
spec fn Rollout.is_on_course(self) -> Bool {
  rules.is_valid(@region, @target)
    and lists_waits(@region, @target, @waits_for, @target.size)
    and @modes.size == @target.size
    and adds_up(@region, @modes, @usage)
    and @health.describes(@region, @modes)
    and every number, mode in @modes {
      mode == @target[number] or mode == @region.services[number].current
    }
}

// These changes are still to be made, and each is listed once.
spec fn Rollout.are_pending(self, step: [Size]) -> Bool {
  is_distinct(step) and every number in step { @is_pending(number) }
}

spec fn Rollout.is_pending(self, number: Int) -> Bool {
  0 <= number < @modes.size and number < @target.size and @modes[number] != @target[number]
}

// The groups have all the changes that are still to be made.
spec fn Rollout.has_left(self, groups: [List<Size>]) -> Bool {
  (every group in groups { @are_pending(group) }) and @are_all_in(groups)
}

spec fn Rollout.are_all_in(self, groups: [List<Size>]) -> Bool {
  every number in 0..@modes.size {
    if @is_pending(number) {
      any group in groups { group.has(number) }
    }
  }
}

// The step has all that its changes are still waiting for.
spec fn Rollout.has_awaited(self, step: [Size]) -> Bool {
  every number in step {
    number < @waits_for.size
      and every other in @waits_for[number] { not @is_pending(other) or step.has(other) }
  }
}

spec fn Rollout.leaves_working(self, step: [Size]) -> Bool {
  rules.leaves_working(@region, @modes, with_changes(@modes, @target, step))
}

spec fn Rollout.is_safe(self, step: [Size]) -> Bool {
  @are_pending(step)
    and @has_awaited(step)
    and @leaves_working(step)
    and rules.adds_to_no_overload(@region, @modes, with_changes(@modes, @target, step))
}

// `waits` has all the waits that come from the needs of the first `count` services.
spec fn lists_waits(region: Region, target: [Mode], waits: [List<Size>], count: Int) -> Bool {
  waits.size == target.size
    and target.size == region.services.size
    and every number, service in region.services {
      if number < count and service.current != target[number] {
        (every need in service.needs(target[number]) {
          comes_up_first(region, waits, number, need)
        })
          and every need in service.needs(service.current) {
            goes_down_after(region, target, waits, number, need)
          }
      }
    }
}

spec fn comes_up_first(region: Region, waits: [List<Size>], number: Int, need: Need) -> Bool {
  0 <= number < waits.size
    and need.service < region.services.size
    and (region.services[need.service].current.level >= need.mode.level
      or waits[number].has(need.service))
}

spec fn goes_down_after(
  region: Region,
  target: [Mode],
  waits: [List<Size>],
  number: Int,
  need: Need,
) -> Bool {
  need.service < waits.size
    and need.service < target.size
    and need.service < region.services.size
    and (target[need.service].level
        >= min(region.services[need.service].current.level, need.mode.level)
      or waits[need.service].has(number))
}
