// Tells the covers that a healthy machine has from those that bury something, and works out what to
// unmount to get a buried mount back. Every list of mounts here is in boot order.
import ./boot
import ./places { Place }
import ./replay { Mount }

// `target` and the `steps` are positions in the list of mounts.
pub type Plan = get_back(target: Size, steps: List<Size>) | nothing_hidden | needs_root

// The only two kinds of cover that are ever expected.
pub spec fn is_expected_cover(mount: Mount, culprit: Mount) -> Bool {
  (mount.filesystem_type == "rootfs" and mount.place.key == "/")
    or (mount.is_trigger and culprit.place == mount.place and culprit.filesystem_type != "autofs")
}

// Whether it's by design that `culprit` covers `mount`.
fn is_expected(mount: Mount, culprit: Mount) -> Bool {
  claim result == is_expected_cover(mount, culprit)

  is_automounted = mount.is_trigger
    and culprit.place.key == mount.place.key
    and culprit.filesystem_type != "autofs"
  boot.is_rootfs(mount) or is_automounted
}

// Says of each mount whether it's hidden, which is to be covered in a way that isn't expected.
pub fn find_hidden(mounts: [Mount], culprits: [Size?]) -> List<Bool> {
  List.filled_by(
    mounts.size,
    at => culprits[at] is some(by) and not is_expected(mounts[at], mounts[by]),
  )
}

// What to unmount, and in which order, so that `path` reaches the mount that's buried there.
pub fn plan(mounts: [Mount], hidden: [Bool], path: Place) -> Plan {
  target = find_target(mounts, hidden, path) else return :nothing_hidden
  steps = find_steps(mounts, target)
  if steps.any(step => mounts[step].place.is_root()) {
    :needs_root
  } else {
    :get_back(target, steps)
  }
}

// The hidden mount that holds `path` and is closest to it, and the latest on a tie.
fn find_target(mounts: [Mount], hidden: [Bool], path: Place) -> Size? {
  var target: Size? = none
  for at, mount in mounts {
    if not hidden[at] or not mount.place.contains(path) { continue }
    if target is some(best) and not mounts[best].place.contains(mount.place) { continue }
    target = at
  }

  target
}

// The later mounts at or above `target`, and all that was then mounted in them, latest first.
fn find_steps(mounts: [Mount], target: Size) -> List<Size> {
  // The covers all hold the target's place, so the highest so far holds the others, and it's the
  // only one that a mount has to be compared with.
  var steps = List<Size>(), highest: Size? = none
  for at in target + 1..mounts.size {
    place = mounts[at].place
    if highest is some(cover) and mounts[cover].place.contains(place) {
      steps.push(at)
    } else if place.contains(mounts[target].place) {
      steps.push(at)
      highest = at
    }
  }

  steps.reversed()
}
