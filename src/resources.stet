// Amounts of processor, memory and storage. The units are the caller's, and are always whole.
import json { Json }

pub type Units = Int where it >= 0, "can't be negative"

pub type Resource = cpu | memory | storage

pub data Resources is Json { cpu: Units = 0, memory: Units = 0, storage: Units = 0 }

pub fn Resources.amount(self, resource: Resource) -> Units {
  claim if resource == :cpu { result == @cpu }
  claim if resource == :memory { result == @memory }
  claim if resource == :storage { result == @storage }

  match resource {
    :cpu => @cpu
    :memory => @memory
    :storage => @storage
  }
}

pub fn Resources.fits_within(self, limit: Resources) -> Bool {
  claim result == every resource: Resource { @amount(resource) <= limit.amount(resource) }

  @cpu <= limit.cpu and @memory <= limit.memory and @storage <= limit.storage
}

// Whether this has less of some resource, and more of none.
pub fn Resources.is_less_than(self, other: Resources) -> Bool {
  @fits_within(other) and self != other
}

pub fn Resources.plus(self, other: Resources) -> Resources {
  Resources {
    cpu: @cpu + other.cpu,
    memory: @memory + other.memory,
    storage: @storage + other.storage,
  }
}

// Returns none if a sum is too large to count.
pub fn Resources.checked_plus(self, other: Resources) -> Resources? {
  claim (result is none)
    == any resource: Resource { @amount(resource) + other.amount(resource) > Int.max_value() }

  Resources {
    cpu: try @cpu.checked_add(other.cpu),
    memory: try @memory.checked_add(other.memory),
    storage: try @storage.checked_add(other.storage),
  }
}

pub fn Resources.minus(self, part: Resources) -> Resources {
  require part.fits_within(self)

  Resources {
    cpu: @cpu - part.cpu,
    memory: @memory - part.memory,
    storage: @storage - part.storage,
  }
}

// The larger amount of each resource.
pub fn Resources.at_least(self, other: Resources) -> Resources {
  Resources {
    cpu: max(@cpu, other.cpu),
    memory: max(@memory, other.memory),
    storage: max(@storage, other.storage),
  }
}

// The smaller amount of each resource.
pub fn Resources.at_most(self, other: Resources) -> Resources {
  Resources {
    cpu: min(@cpu, other.cpu),
    memory: min(@memory, other.memory),
    storage: min(@storage, other.storage),
  }
}

// The least that has to be added to `limit` for this to fit within it.
pub fn Resources.excess_over(self, limit: Resources) -> Resources {
  claim every resource: Resource {
    result.amount(resource) == max(@amount(resource) - limit.amount(resource), 0)
  }

  @at_least(limit).minus(limit)
}
