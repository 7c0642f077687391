// What a rescue has to do, for the claims in rescue.stet. None of this runs.
part of rescue

// Whether `at` is a hidden mount that holds `path`.
spec fn is_candidate(mounts: [Mount], hidden: [Bool], path: Place, at: Int) -> Bool {
  0 <= at < mounts.size and hidden.get(at) == true and mounts[at].place.contains(path)
}

// Whether two mounts show the same files, as far as a table can tell. Each tmpfs or ramfs has its
// own.
spec fn is_copy(mount: Mount, other: Mount) -> Bool {
  repeats.is_repeat(mount, other)
    and mount.filesystem_type != "tmpfs"
    and mount.filesystem_type != "ramfs"
}

// A path reaches the last mount that holds it.
spec fn reached_by(mounts: [Mount], path: Place) -> Int? {
  mounts.find_last_where(mount => mount.place.contains(path))
}

spec fn is_copy_of_reached(mounts: [Mount], path: Place, mount: Mount) -> Bool {
  reached_by(mounts, path) is some(reached) and is_copy(mount, mounts[reached])
}

// Of two candidates, the one that's closer to `path` is preferred. On a tie, it's the one that
// isn't a copy of the mount that `path` reaches, and failing that the later one.
spec fn is_preferred(mounts: [Mount], path: Place, at: Int, other: Int) -> Bool {
  if not (0 <= at < mounts.size and 0 <= other < mounts.size) { return false }
  if mounts[at].place != mounts[other].place {
    return mounts[at].place.key.size > mounts[other].place.key.size
  }

  is_other_a_copy = is_copy_of_reached(mounts, path, mounts[other])
  if is_copy_of_reached(mounts, path, mounts[at]) == is_other_a_copy {
    at >= other
  } else {
    is_other_a_copy
  }
}

// The mount to get back is the candidate that's preferred to all the rest.
spec fn is_target(mounts: [Mount], hidden: [Bool], path: Place, target: Int) -> Bool {
  is_candidate(mounts, hidden, path, target) and every other in 0..mounts.size {
    if is_candidate(mounts, hidden, path, other) { is_preferred(mounts, path, target, other) }
  }
}

// A step is a later mount at or above the target, or one that was then made at or inside that.
spec fn is_step(mounts: [Mount], target: Int, at: Int) -> Bool {
  0 <= target < at < mounts.size and any cover in target + 1..=at {
    mounts[cover].place.contains(mounts[target].place)
      and mounts[cover].place.contains(mounts[at].place)
  }
}

spec fn has_step_on_root(mounts: [Mount], target: Int) -> Bool {
  any step in 0..mounts.size {
    is_step(mounts, target, step) and mounts[step].place.key == "/"
  }
}

// Whether `path` reaches a mount whose place is deeper than that of `mount`, which holds it too.
spec fn reaches_deeper(mounts: [Mount], path: Place, mount: Mount) -> Bool {
  reached_by(mounts, path) is some(reached)
    and mounts[reached].place.key.size > mount.place.key.size
}

// Every step is listed once, latest first.
spec fn are_steps(mounts: [Mount], target: Int, steps: [Size]) -> Bool {
  (every step in steps { is_step(mounts, target, step) })
    and (every at in 0..mounts.size {
      if is_step(mounts, target, at) {
        any step in steps { step == at }
      }
    })
    and every turn, step in steps {
      every sooner in 0..turn { steps[sooner] > step }
    }
}

// The batches hold every step and nothing else, and share them out as repeats_rules.stet says.
spec fn are_batched_steps(mounts: [Mount], target: Int, batches: [Batch]) -> Bool {
  (every batch in batches {
    every step in batch { is_step(mounts, target, step) }
  })
    and every at in 0..mounts.size {
      if is_step(mounts, target, at) {
        any batch in batches { batch.has(at) }
      }
    }
    and repeats.are_in_order(mounts, batches)
    and repeats.are_rightly_apart(mounts, batches)
}
