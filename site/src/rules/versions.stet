// Finds the versions of a link or a name among many others.
import ./entries { Origin }

pub type Versions<T: Key + Copy + Owned> { by_origin: Map<Origin, Set<T>> }

pub fn Versions.empty() -> Versions<T> { Versions { by_origin: Map() } }

pub spec fn Versions.has(self, origin: Origin, version: T) -> Bool {
  @by_origin.get(origin) is some(versions) and versions.has(version)
}

pub spec fn Versions.has_all_of(self, other: Versions<T>) -> Bool {
  every origin: Origin {
    every version: T {
      if other.has(origin, version) { @has(origin, version) }
    }
  }
}

pub fn Versions.add(edit self, version: T, origins: Set<Origin>) {
  claim every origin in origins { @has(origin, version) }
  claim @has_all_of(old self)

  for origin in origins { @by_origin.get_or_insert(origin, Set()).add(version) }
}

// All that have any of these origins.
pub fn Versions.of(self, origins: Set<Origin>) -> Set<T> {
  claim every origin in origins {
    every version: T {
      if @has(origin, version) { result.has(version) }
    }
  }

  var found = Set<T>()
  for origin in origins {
    if @by_origin.get(origin) is some(versions) { found.extend(versions.keys()) }
  }

  found
}
