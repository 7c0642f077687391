// What the operator can rely on if they follow the steps of a rescue. It's put in terms of the
// mounts that are left, and not of how the steps are chosen. None of this runs.
part of rescue

// The steps can be followed, they get the mount back, and none is needless.
pub proof fn steps_get_the_mount_back(
  mounts: [Mount],
  culprits: [Size?],
  hidden: [Bool],
  path: Place,
) {
  require are_culprits(mounts, culprits), are_hidden(mounts, culprits, hidden)

  // When a step's turn comes, it's still mounted, and nothing is left on top of it or inside it.
  claim if plan(mounts, culprits, hidden, path) returns :get_back(_, batches) {
    every batch_at, batch in batches {
      every turn, step in batch {
        step < mounts.size
          and is_left(batches[..batch_at], step)
          and not batch[..turn].has(step)
          and every later in step + 1..mounts.size {
            if is_left(batches[..batch_at], later) and not batch[..turn].has(later) {
              not mounts[later].place.contains(mounts[step].place)
                and not mounts[step].place.contains(mounts[later].place)
            }
          }
      }
    }
  }

  // Afterwards the path reaches the target, which is the last mount left that holds it.
  claim if plan(mounts, culprits, hidden, path) returns :get_back(target, batches) {
    is_left(batches, target)
      and mounts[target].place.contains(path)
      and every later in target + 1..mounts.size {
        if is_left(batches, later) { not mounts[later].place.contains(path) }
      }
  }

  // No step is needless: it would keep the path from the target, or it's attached to another step.
  claim if plan(mounts, culprits, hidden, path) returns :get_back(target, batches) {
    every batch in batches {
      every step in batch {
        (step > target and mounts[step].place.contains(path)) or any parent in 0..step {
          not is_left(batches, parent) and is_attached(mounts, step, parent)
        }
      }
    }
  }

  if plan(mounts, culprits, hidden, path) returns :get_back(target, batches) {
    prove every batch_at, batch in batches {
      every turn, step in batch {
        every later in step + 1..mounts.size {
          if repeats.overlap(mounts[step], mounts[later]) {
            not is_left(batches[..batch_at], later) or batch[..turn].has(later)
          }
        }
      }
    } by {
      overlap_goes_first(mounts, target, batches, batch_at, turn, later)
    }

    prove every later in target + 1..mounts.size {
      if mounts[later].place.contains(path) { is_step(mounts, target, later) }
    } by {
      holder_is_step(mounts, culprits, hidden, path, target, later)
    }

    prove every batch in batches {
      every step in batch {
        mounts[step].place.contains(mounts[target].place) or any parent in 0..step {
          is_step(mounts, target, parent) and is_attached(mounts, step, parent)
        }
      }
    } by {
      step_is_needed(mounts, target, step)
    }
  }
}

// Steps never take away a path that works, which is one that reaches a mount closer to it than
// every hidden one.
pub proof fn steps_spare_a_working_path(
  mounts: [Mount],
  culprits: [Size?],
  hidden: [Bool],
  path: Place,
) {
  require are_culprits(mounts, culprits), are_hidden(mounts, culprits, hidden)
  claim if plan(mounts, culprits, hidden, path) returns :get_back(_, _)
      and replay.find_reached(mounts, path) is some(reached) {
    any at, mount in mounts {
      hidden[at] and mount.place.contains(path) and mounts[reached].place.contains(mount.place)
    }
  }
}

// Steps never just uncover the files that the path already reaches, while others are buried at that
// place.
pub proof fn steps_uncover_other_files(
  mounts: [Mount],
  culprits: [Size?],
  hidden: [Bool],
  path: Place,
) {
  require are_culprits(mounts, culprits), are_hidden(mounts, culprits, hidden)
  claim if plan(mounts, culprits, hidden, path) returns :get_back(target, _)
      and replay.find_reached(mounts, path) is some(reached)
      and is_copy(mounts[target], mounts[reached]) {
    every at, mount in mounts {
      if hidden[at] and mount.place == mounts[target].place { is_copy(mount, mounts[reached]) }
    }
  }
}

spec fn is_left(unmounted: [Batch], at: Int) -> Bool {
  every batch in unmounted { not batch.has(at) }
}

// A mount is attached to the one that its place reached when it was made.
spec fn is_attached(mounts: [Mount], at: Int, parent: Int) -> Bool {
  0 <= parent < at < mounts.size
    and mounts[parent].place.contains(mounts[at].place)
    and every other in parent + 1..at { not mounts[other].place.contains(mounts[at].place) }
}

// Whether `hidden` says which of the mounts a rescue calls hidden.
spec fn are_hidden(mounts: [Mount], culprits: [Size?], hidden: [Bool]) -> Bool {
  hidden == covers.find_hidden_spec(mounts, culprits, true)
}
