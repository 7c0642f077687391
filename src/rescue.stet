// Works out what to unmount to get a buried mount back. Every list of mounts here is in boot order.
part rescue_rules, rescue_guarantees, proofs/rescue

import ./covers
import ./places { Place }
import ./repeats { Batch }
import ./replay { Mount, are_culprits }

// `target` and the steps in each batch are positions in the list of mounts.
pub type Plan =
  | get_back(target: Size, batches: List<Batch>)
  | nothing_hidden
  | needs_root
  | reaches_closer(target: Size)

// What to unmount, and in which order, so that `path` reaches the mount that's buried there.
pub fn plan(mounts: [Mount], culprits: [Size?], hidden: [Bool], path: Place) -> Plan {
  proved require are_culprits(mounts, culprits)
  claim match result {
    :nothing_hidden => every at in 0..mounts.size { not is_candidate(mounts, hidden, path, at) }
    :needs_root => any target in 0..mounts.size {
      is_target(mounts, hidden, path, target) and has_step_on_root(mounts, target)
    }
    :reaches_closer(target) => is_target(mounts, hidden, path, target)
      and not has_step_on_root(mounts, target)
      and reaches_deeper(mounts, path, mounts[target])
    :get_back(target, batches) => is_target(mounts, hidden, path, target)
      and not reaches_deeper(mounts, path, mounts[target])
      and are_batched_steps(mounts, target, batches)
      and every batch in batches {
        every step in batch { mounts[step].place.key != "/" }
      }
  }

  // If the path reaches nothing, then no mount holds it, hidden or not.
  reached = replay.find_reached(mounts, path) else return :nothing_hidden
  target = find_target(mounts, hidden, path, reached) else return :nothing_hidden
  steps = find_steps(mounts, target)
  if steps.any(step => mounts[step].place.is_root()) {
    :needs_root
  } else if not mounts[reached].place.contains(mounts[target].place) {
    :reaches_closer(target)
  } else {
    :get_back(target, repeats.gather(mounts, culprits, steps))
  }
}

fn are_copies(one: Mount, other: Mount) -> Bool {
  claim result == is_copy(one, other)

  repeats.are_repeats(one, other) and not one.is_in_memory()
}

// Chooses among the hidden mounts that hold `path`. The closest wins. On a tie, one that isn't a
// copy of `reached` wins, since a copy would only show the same files again, and then the latest
// does.
fn find_target(mounts: [Mount], hidden: [Bool], path: Place, reached: Size) -> Size? {
  proved require reached_by(mounts, path) == reached
  claim match result {
    some(target) => is_target(mounts, hidden, path, target)
    none => every at in 0..mounts.size { not is_candidate(mounts, hidden, path, at) }
  }

  candidates = List
    .filled_by(mounts.size, at => Size(at))
    .filter(at => hidden[at] and mounts[at].place.contains(path))
  candidates.max_by(at => {
    closeness = mounts[at].place.key.size
    shows_other_files = not are_copies(mounts[at], mounts[reached])
    (closeness, shows_other_files, at)
  })
}

fn find_steps(mounts: [Mount], target: Size) -> List<Size> {
  proved require target < mounts.size
  claim are_steps(mounts, target, result)

  // The covers all hold the target's place, so the highest so far holds the others, and it's the
  // only one that a mount has to be compared with.
  var steps = List<Size>(), highest: Size? = none
  for at in target + 1..mounts.size {
    invariant if highest is some(cover) {
      target < cover < at and mounts[cover].place.contains(mounts[target].place)
    }

    invariant every other in target + 1..at {
      if mounts[other].place.contains(mounts[target].place) {
        highest is some(cover) and mounts[cover].place.contains(mounts[other].place)
      }
    }

    invariant every step in steps { step < at and is_step(mounts, target, step) }
    invariant every done in 0..at {
      if is_step(mounts, target, done) {
        any step in steps { step == done }
      }
    }

    invariant every turn, step in steps {
      every sooner in 0..turn { steps[sooner] < step }
    }

    place = mounts[at].place
    if highest is some(cover) and mounts[cover].place.contains(place) {
      steps.push(at)
    } else if place.contains(mounts[target].place) {
      steps.push(at)
      highest = at
    }
  }

  steps.reversed()
}
