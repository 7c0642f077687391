// Tells the covers that a healthy machine has from those that bury something, and works out what to
// unmount to get a buried mount back. Every list of mounts here is in boot order.
part proofs/rescue

import ./boot
import ./places { Place }
import ./replay { Mount }

// `target` and the `steps` are positions in the list of mounts.
pub type Plan = get_back(target: Size, steps: List<Size>) | nothing_hidden | needs_root

// The only two kinds of cover that are ever expected.
pub spec fn is_expected_cover(mount: Mount, culprit: Mount) -> Bool {
  (mount.filesystem_type == "rootfs" and mount.place.key == "/")
    or (mount.is_trigger and culprit.place == mount.place and culprit.filesystem_type != "autofs")
}

pub spec fn are_culprits(mounts: [Mount], culprits: [Size?]) -> Bool {
  culprits.size == mounts.size
    and every at, culprit in culprits { replay.is_culprit(mounts, at, culprit) }
}

pub spec fn are_hidden(mounts: [Mount], culprits: [Size?], hidden: [Bool]) -> Bool {
  hidden.size == mounts.size and culprits.size == mounts.size and every at, mount in mounts {
    hidden[at]
      == (culprits[at] is some(by)
        and by < mounts.size
        and not is_expected_cover(mount, mounts[by]))
  }
}

// Whether `at` is a hidden mount that holds `path`.
spec fn is_candidate(mounts: [Mount], hidden: [Bool], path: Place, at: Int) -> Bool {
  0 <= at < mounts.size and hidden.get(at) == true and mounts[at].place.contains(path)
}

// The mount to get back is the candidate that's closest to `path`, and the latest on a tie.
spec fn is_target(mounts: [Mount], hidden: [Bool], path: Place, target: Int) -> Bool {
  is_candidate(mounts, hidden, path, target) and every other in 0..mounts.size {
    if is_candidate(mounts, hidden, path, other) {
      mounts[other].place.key.size < mounts[target].place.key.size
        or (mounts[other].place == mounts[target].place and other <= target)
    }
  }
}

// A step is a later mount at or above the target, or one that was then made at or inside that.
spec fn is_step(mounts: [Mount], target: Int, at: Int) -> Bool {
  0 <= target < at < mounts.size and any cover in target + 1..=at {
    mounts[cover].place.contains(mounts[target].place)
      and mounts[cover].place.contains(mounts[at].place)
  }
}

// Every step is listed once, latest first.
spec fn are_steps(mounts: [Mount], target: Int, steps: [Size]) -> Bool {
  (every step in steps { is_step(mounts, target, step) })
    and (every at in 0..mounts.size {
      if is_step(mounts, target, at) {
        any step in steps { step == at }
      }
    })
    and every turn, step in steps {
      every sooner in 0..turn { steps[sooner] > step }
    }
}

// Whether it's by design that `culprit` covers `mount`.
fn is_expected(mount: Mount, culprit: Mount) -> Bool {
  claim result == is_expected_cover(mount, culprit)

  is_automounted = mount.is_trigger
    and culprit.place.key == mount.place.key
    and culprit.filesystem_type != "autofs"
  boot.is_rootfs(mount) or is_automounted
}

// Says of each mount whether it's hidden, which is to be covered in a way that isn't expected.
pub fn find_hidden(mounts: [Mount], culprits: [Size?]) -> List<Bool> {
  proved require are_culprits(mounts, culprits)
  claim are_hidden(mounts, culprits, result)

  List.filled_by(
    mounts.size,
    at => culprits[at] is some(by) and not is_expected(mounts[at], mounts[by]),
  )
}

// What to unmount, and in which order, so that `path` reaches the mount that's buried there.
pub fn plan(mounts: [Mount], hidden: [Bool], path: Place) -> Plan {
  claim match result {
    :nothing_hidden => every at in 0..mounts.size { not is_candidate(mounts, hidden, path, at) }
    :needs_root => any target in 0..mounts.size {
      is_target(mounts, hidden, path, target) and any step in 0..mounts.size {
        is_step(mounts, target, step) and mounts[step].place.key == "/"
      }
    }
    :get_back(target, steps) => is_target(mounts, hidden, path, target)
      and are_steps(mounts, target, steps)
      and every step in steps { mounts[step].place.key != "/" }
  }

  target = find_target(mounts, hidden, path) else return :nothing_hidden
  steps = find_steps(mounts, target)
  if steps.any(step => mounts[step].place.is_root()) {
    :needs_root
  } else {
    :get_back(target, steps)
  }
}

// What the operator relies on, in terms of the mounts that are left and not of how steps are
// chosen.
pub proof fn steps_get_the_mount_back(
  mounts: [Mount],
  culprits: [Size?],
  hidden: [Bool],
  path: Place,
) {
  require are_culprits(mounts, culprits), are_hidden(mounts, culprits, hidden)

  // When a step's turn comes, it's still mounted, and nothing is left on top of it or inside it.
  claim if plan(mounts, hidden, path) returns :get_back(_, steps) {
    every turn, step in steps {
      step < mounts.size and is_left(steps[..turn], step) and every later in step + 1..mounts.size {
        if is_left(steps[..turn], later) {
          not mounts[later].place.contains(mounts[step].place)
            and not mounts[step].place.contains(mounts[later].place)
        }
      }
    }
  }

  // Afterwards the path reaches the target, which is the last mount left that holds it.
  claim if plan(mounts, hidden, path) returns :get_back(target, steps) {
    is_left(steps, target)
      and mounts[target].place.contains(path)
      and every later in target + 1..mounts.size {
        if is_left(steps, later) { not mounts[later].place.contains(path) }
      }
  }

  // No step is needless: it would keep the path from the target, or it's attached to another step.
  claim if plan(mounts, hidden, path) returns :get_back(target, steps) {
    every step in steps {
      (step > target and mounts[step].place.contains(path))
        or any parent in steps { is_attached(mounts, step, parent) }
    }
  }

  if plan(mounts, hidden, path) returns :get_back(target, steps) {
    prove every turn, step in steps {
      every later in step + 1..mounts.size {
        if mounts[later].place.contains(mounts[step].place)
            or mounts[step].place.contains(mounts[later].place) {
          not is_left(steps[..turn], later)
        }
      }
    } by {
      overlap_is_step(mounts, target, step, later)
    }

    prove every later in target + 1..mounts.size {
      if mounts[later].place.contains(path) { is_step(mounts, target, later) }
    } by {
      holder_is_step(mounts, culprits, hidden, path, target, later)
    }

    prove every step in steps {
      mounts[step].place.contains(mounts[target].place) or any parent in 0..step {
        is_step(mounts, target, parent) and is_attached(mounts, step, parent)
      }
    } by {
      step_is_needed(mounts, target, step)
    }
  }
}

spec fn is_left(unmounted: [Size], at: Int) -> Bool {
  every step in unmounted { step != at }
}

// A mount is attached to the one that its place reached when it was made.
spec fn is_attached(mounts: [Mount], at: Int, parent: Int) -> Bool {
  0 <= parent < at < mounts.size
    and mounts[parent].place.contains(mounts[at].place)
    and every other in parent + 1..at { not mounts[other].place.contains(mounts[at].place) }
}

fn find_target(mounts: [Mount], hidden: [Bool], path: Place) -> Size? {
  claim match result {
    some(target) => is_target(mounts, hidden, path, target)
    none => every at in 0..mounts.size { not is_candidate(mounts, hidden, path, at) }
  }

  var target: Size? = none
  for at, mount in mounts {
    if not hidden[at] or not mount.place.contains(path) { continue }
    if target is some(best) and not mounts[best].place.contains(mount.place) { continue }
    target = at
  }

  target
}

fn find_steps(mounts: [Mount], target: Size) -> List<Size> {
  proved require target < mounts.size
  claim are_steps(mounts, target, result)

  // The covers all hold the target's place, so the highest so far holds the others, and it's the
  // only one that a mount has to be compared with.
  var steps = List<Size>(), highest: Size? = none
  for at in target + 1..mounts.size {
    invariant if highest is some(cover) {
      target < cover < at and mounts[cover].place.contains(mounts[target].place)
    }

    invariant every other in target + 1..at {
      if mounts[other].place.contains(mounts[target].place) {
        highest is some(cover) and mounts[cover].place.contains(mounts[other].place)
      }
    }

    invariant every step in steps { step < at and is_step(mounts, target, step) }
    invariant every done in 0..at {
      if is_step(mounts, target, done) {
        any step in steps { step == done }
      }
    }

    invariant every turn, step in steps {
      every sooner in 0..turn { steps[sooner] < step }
    }

    place = mounts[at].place
    if highest is some(cover) and mounts[cover].place.contains(place) {
      steps.push(at)
    } else if place.contains(mounts[target].place) {
      steps.push(at)
      highest = at
    }
  }

  steps.reversed()
}
