// Finds the versions of a link or a name among many others.
import ./entries { Origin }

pub type Versions<T: Key + Copy + Owned> { by_origin: Map<Origin, Set<T>> }

pub fn Versions.empty() -> Versions<T> { Versions { by_origin: Map() } }

pub fn Versions.add(edit self, version: T, origins: Set<Origin>) {
  for origin in origins { @by_origin.get_or_insert(origin, Set()).add(version) }
}

// All that have any of these origins.
pub fn Versions.of(self, origins: Set<Origin>) -> Set<T> {
  var found = Set<T>()
  for origin in origins {
    if @by_origin.get(origin) is some(versions) { found.extend(versions.keys()) }
  }

  found
}
