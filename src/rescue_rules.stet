// What a rescue has to do, for the claims in rescue.stet. None of this runs.
part of rescue

// Whether `hidden` says which of the mounts a rescue calls hidden.
spec fn are_hidden(mounts: [Mount], culprits: [Size?], hidden: [Bool]) -> Bool {
  hidden == covers.find_hidden_spec(mounts, culprits, true)
}

// Whether `at` is a hidden mount that holds `path`.
spec fn is_candidate(mounts: [Mount], hidden: [Bool], path: Place, at: Int) -> Bool {
  0 <= at < mounts.size and hidden.get(at) == true and mounts[at].place.contains(path)
}

// Whether two mounts show the same files, as far as a table can tell. Each tmpfs or ramfs has its
// own.
spec fn is_copy(mount: Mount, other: Mount) -> Bool {
  repeats.is_repeat(mount, other)
    and mount.filesystem_type != "tmpfs"
    and mount.filesystem_type != "ramfs"
}

// A path reaches the last mount that holds it.
spec fn reached_by(mounts: [Mount], path: Place) -> Int? {
  mounts.find_last_where(mount => mount.place.contains(path))
}

spec fn is_copy_of_reached(mounts: [Mount], path: Place, mount: Mount) -> Bool {
  reached_by(mounts, path) is some(reached) and is_copy(mount, mounts[reached])
}

// Of two candidates, the one that's closer to `path` is preferred. On a tie, it's the one that
// isn't a copy of the mount that `path` reaches, and failing that the later one.
spec fn is_preferred(mounts: [Mount], path: Place, at: Int, other: Int) -> Bool {
  if not (0 <= at < mounts.size and 0 <= other < mounts.size) { return false }
  if mounts[at].place != mounts[other].place {
    return mounts[at].place.key.size > mounts[other].place.key.size
  }

  is_other_a_copy = is_copy_of_reached(mounts, path, mounts[other])
  if is_copy_of_reached(mounts, path, mounts[at]) == is_other_a_copy {
    at >= other
  } else {
    is_other_a_copy
  }
}

// The mount to get back is the candidate that's preferred to all the rest.
spec fn is_target(mounts: [Mount], hidden: [Bool], path: Place, target: Int) -> Bool {
  is_candidate(mounts, hidden, path, target) and every other in 0..mounts.size {
    if is_candidate(mounts, hidden, path, other) { is_preferred(mounts, path, target, other) }
  }
}

// A step is a later mount at or above the target, or one that was then made at or inside that.
spec fn is_step(mounts: [Mount], target: Int, at: Int) -> Bool {
  0 <= target < at < mounts.size and any cover in target + 1..=at {
    mounts[cover].place.contains(mounts[target].place)
      and mounts[cover].place.contains(mounts[at].place)
  }
}

spec fn has_step_on_root(mounts: [Mount], target: Int) -> Bool {
  any step in 0..mounts.size {
    is_step(mounts, target, step) and mounts[step].place.key == "/"
  }
}

// Whether `path` reaches a mount whose place is deeper than that of `mount`, which holds it too.
spec fn reaches_deeper(mounts: [Mount], path: Place, mount: Mount) -> Bool {
  reached_by(mounts, path) is some(reached)
    and mounts[reached].place.key.size > mount.place.key.size
}

// Every step is listed once, latest first.
spec fn are_steps(mounts: [Mount], target: Int, steps: [Size]) -> Bool {
  (every step in steps { is_step(mounts, target, step) })
    and (every at in 0..mounts.size {
      if is_step(mounts, target, at) {
        any step in steps { step == at }
      }
    })
    and every turn, step in steps {
      every sooner in 0..turn { steps[sooner] > step }
    }
}

// The batches hold every step and nothing else, and share them out as repeats_rules.stet says.
spec fn are_batched_steps(mounts: [Mount], target: Int, batches: [Batch]) -> Bool {
  (every batch in batches {
    every step in batch { is_step(mounts, target, step) }
  })
    and every at in 0..mounts.size {
      if is_step(mounts, target, at) {
        any batch in batches { batch.has(at) }
      }
    }
    and repeats.are_in_order(mounts, batches)
    and repeats.are_rightly_apart(mounts, batches)
}

// What the operator relies on, in terms of the mounts that are left and not of how steps are
// chosen.
pub proof fn steps_get_the_mount_back(
  mounts: [Mount],
  culprits: [Size?],
  hidden: [Bool],
  path: Place,
) {
  require are_culprits(mounts, culprits), are_hidden(mounts, culprits, hidden)

  // When a step's turn comes, it's still mounted, and nothing is left on top of it or inside it.
  claim if plan(mounts, culprits, hidden, path) returns :get_back(_, batches) {
    every line, batch in batches {
      every turn, step in batch {
        step < mounts.size
          and is_left(batches[..line], step)
          and not batch[..turn].has(step)
          and every later in step + 1..mounts.size {
            if is_left(batches[..line], later) and not batch[..turn].has(later) {
              not mounts[later].place.contains(mounts[step].place)
                and not mounts[step].place.contains(mounts[later].place)
            }
          }
      }
    }
  }

  // Afterwards the path reaches the target, which is the last mount left that holds it.
  claim if plan(mounts, culprits, hidden, path) returns :get_back(target, batches) {
    is_left(batches, target)
      and mounts[target].place.contains(path)
      and every later in target + 1..mounts.size {
        if is_left(batches, later) { not mounts[later].place.contains(path) }
      }
  }

  // No step is needless: it would keep the path from the target, or it's attached to another step.
  claim if plan(mounts, culprits, hidden, path) returns :get_back(target, batches) {
    every batch in batches {
      every step in batch {
        (step > target and mounts[step].place.contains(path)) or any parent in 0..step {
          not is_left(batches, parent) and is_attached(mounts, step, parent)
        }
      }
    }
  }

  if plan(mounts, culprits, hidden, path) returns :get_back(target, batches) {
    prove every line, batch in batches {
      every turn, step in batch {
        every later in step + 1..mounts.size {
          if repeats.overlap(mounts[step], mounts[later]) {
            not is_left(batches[..line], later) or batch[..turn].has(later)
          }
        }
      }
    } by {
      overlap_goes_first(mounts, target, batches, line, turn, later)
    }

    prove every later in target + 1..mounts.size {
      if mounts[later].place.contains(path) { is_step(mounts, target, later) }
    } by {
      holder_is_step(mounts, culprits, hidden, path, target, later)
    }

    prove every batch in batches {
      every step in batch {
        mounts[step].place.contains(mounts[target].place) or any parent in 0..step {
          is_step(mounts, target, parent) and is_attached(mounts, step, parent)
        }
      }
    } by {
      step_is_needed(mounts, target, step)
    }
  }
}

// Steps never take away a path that works, which is one that reaches a mount closer to it than
// every hidden one.
pub proof fn steps_spare_a_working_path(
  mounts: [Mount],
  culprits: [Size?],
  hidden: [Bool],
  path: Place,
) {
  require are_culprits(mounts, culprits), are_hidden(mounts, culprits, hidden)
  claim if plan(mounts, culprits, hidden, path) returns :get_back(_, _)
      and replay.find_reached(mounts, path) is some(reached) {
    any at, mount in mounts {
      hidden[at] and mount.place.contains(path) and mounts[reached].place.contains(mount.place)
    }
  }
}

// Steps never just uncover the files that the path already reaches, while others are buried at that
// place.
pub proof fn steps_uncover_other_files(
  mounts: [Mount],
  culprits: [Size?],
  hidden: [Bool],
  path: Place,
) {
  require are_culprits(mounts, culprits), are_hidden(mounts, culprits, hidden)
  claim if plan(mounts, culprits, hidden, path) returns :get_back(target, _)
      and replay.find_reached(mounts, path) is some(reached)
      and is_copy(mounts[target], mounts[reached]) {
    every at, mount in mounts {
      if hidden[at] and mount.place == mounts[target].place { is_copy(mount, mounts[reached]) }
    }
  }
}

spec fn is_left(unmounted: [Batch], at: Int) -> Bool {
  every batch in unmounted { not batch.has(at) }
}

// A mount is attached to the one that its place reached when it was made.
spec fn is_attached(mounts: [Mount], at: Int, parent: Int) -> Bool {
  0 <= parent < at < mounts.size
    and mounts[parent].place.contains(mounts[at].place)
    and every other in parent + 1..at { not mounts[other].place.contains(mounts[at].place) }
}
