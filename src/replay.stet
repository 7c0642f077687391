// Works out what is left in sight when a list of mounts is made in order. A mount is known by its
// position in that list.
import ./directories { Directories }
import ./places { Place }

pub data Mount {
  line_number: Int,
  source: List<u8>,
  place: Place,
  filesystem_type: List<u8>,
  is_trigger: Bool = false,  // An automounter mounts a filesystem right on top of it, on demand.
} where not is_trigger or filesystem_type == "autofs"

// Each such mount holds its own files, and they may be lost when it's unmounted.
pub fn Mount.is_in_memory(self) -> Bool {
  @filesystem_type == "tmpfs" or @filesystem_type == "ramfs"
}

// The culprit is the first later mount at the same place or higher up, if there is one.
pub spec fn is_culprit(mounts: [Mount], at: Int, culprit: Size?) -> Bool {
  if not 0 <= at < mounts.size { return false }
  match culprit {
    some(by) => at < by < mounts.size
      and mounts[by].place.contains(mounts[at].place)
      and every other in at + 1..by { not mounts[other].place.contains(mounts[at].place) }
    none => every later in at + 1..mounts.size {
      not mounts[later].place.contains(mounts[at].place)
    }
  }
}

pub spec fn are_culprits(mounts: [Mount], culprits: [Size?]) -> Bool {
  culprits.size == mounts.size and every at, culprit in culprits { is_culprit(mounts, at, culprit) }
}

// Gives each mount the position of the one that covered it, or none if it's still visible.
pub fn find_culprits(mounts: [Mount]) -> List<Size?> {
  claim result.size == mounts.size
  claim every at, culprit in result { is_culprit(mounts, at, culprit) }

  // Nothing is blamed on a mount inside it, or on one whose name only begins the same way.
  claim every at, culprit in result {
    if culprit is some(by) {
      covered = mounts[at].place.path()
      blamed = mounts[by].place.path()
      blamed == "/" or covered == blamed or covered.starts_with(blamed + "/")
    }
  }

  // Going backward, we know the next mount at each place, so no mount is compared with all the
  // rest.
  var culprits = List<Size?>.filled(mounts.size, none), next_mount = Map<Size, Size>()
  var known = Directories.new()
  for at, mount in reverse mounts {
    invariant every done in at..mounts.size { is_culprit(mounts, done, culprits[done]) }
    invariant every directory, next in next_mount {
      directory < known.keys.size
        and at <= next < mounts.size
        and mounts[next].place.key == known.keys[directory]
    }

    invariant every done in at..mounts.size {
      any directory, next in next_mount {
        known.keys[directory] == mounts[done].place.key and next <= done
      }
    }

    trail = known.trail_to(mount.place)
    culprits[at] = earliest_on(trail, next_mount)
    prove every directory, next in next_mount {
      if mount.place.key.starts_with(known.keys[directory]) {
        culprits[at] is some(by) and by <= next
      }
    }

    next_mount[trail[trail.size - 1]] = at
  }

  culprits
}

fn earliest_on(trail: [Size], positions: Map<Size, Size>) -> Size? {
  claim if result is some(earliest) {
    any directory in trail { positions.get(directory) == earliest }
  }

  claim every directory, position in positions {
    if trail.has(directory) { result is some(earliest) and earliest <= position }
  }

  trail.filter_map(directory => positions.get(directory)).min()
}

// The mount that someone would reach at `place`, or none if no mount holds it.
pub fn find_reached(mounts: [Mount], place: Place) -> Size? {
  claim (result is none) == mounts.all(mount => not mount.place.contains(place))
  claim if result is some(at) { at < mounts.size and mounts[at].place.contains(place) }

  // It isn't covered, and no visible mount is closer to the place.
  claim if result is some(at) { is_culprit(mounts, at, none) }
  claim if result is some(at) {
    every other, mount in mounts {
      if is_culprit(mounts, other, none) and mount.place.contains(place) {
        mount.place.contains(mounts[at].place)
      }
    }
  }

  // The last one wins even if an earlier one is deeper, since it covered that one.
  mounts.find_last_where(mount => mount.place.contains(place))
}
