// Gathers the steps of a rescue that repeat each other, so that they can share a line of the
// report. Every list of mounts here is in boot order, and a step is a position in it.
part repeats_rules

import ./replay { Mount }

// The steps that share a line: repeats that can be unmounted in a row, latest first.
pub type Batch = List<Size>

pub fn are_repeats(one: Mount, other: Mount) -> Bool {
  claim result == is_repeat(one, other)

  one.place.key == other.place.key
    and one.source == other.source
    and one.filesystem_type == other.filesystem_type
}

// Gives each mount the repeat that it can be unmounted straight after, if there is one. That has to
// be its culprit, or some other mount is in the way. And the culprit mustn't cover a later mount
// too, since that one would still be inside.
fn find_leaders(mounts: [Mount], culprits: [Size?]) -> List<Size?> {
  proved require replay.are_culprits(mounts, culprits)
  claim result.size == mounts.size
  claim every at, found in result {
    if found is some(leader) { is_leader(mounts, at, leader) }
  }

  claim every at, found in result {
    every later in at + 1..mounts.size {
      if can_share(mounts, at, later) { found is some(leader) and leader <= later }
    }
  }

  var last_covered = List<Size?>.filled(mounts.size, none)
  for at, culprit in culprits {
    invariant every by, covered in last_covered {
      if covered is some(last) { last < at and culprits[last] == by }
    }

    invariant every done in 0..at {
      if culprits[done] is some(by) { last_covered[by] is some(last) and done <= last }
    }

    if culprit is some(by) { last_covered[by] = at }
  }

  List.filled_by(mounts.size, at => {
    by = try culprits[at]
    if last_covered[by] == at and are_repeats(mounts[at], mounts[by]) { by } else { none }
  })
}

// Takes the steps latest first. Each batch stands where the first of its steps stood.
pub fn gather(mounts: [Mount], culprits: [Size?], steps: [Size]) -> List<Batch> {
  proved require replay.are_culprits(mounts, culprits)
  proved require every step in steps { step < mounts.size }
  proved require every turn, step in steps {
    every sooner in 0..turn { steps[sooner] > step }
  }

  // Whatever is on top of a step, or inside it, is a step too.
  proved require every step in steps {
    every later in step + 1..mounts.size {
      if overlap(mounts[step], mounts[later]) { steps.has(later) }
    }
  }

  claim every batch in result {
    every step in batch { steps.has(step) }
  }

  claim every step in steps {
    any batch in result { batch.has(step) }
  }

  claim are_in_order(mounts, result) and are_rightly_apart(mounts, result)

  leaders = find_leaders(mounts, culprits)
  var batches = List<Batch>(), batch_of = List<Size?>.filled(mounts.size, none)
  for turn, step in steps {
    invariant every done in 0..turn { batch_of[steps[done]] is not none }
    invariant every at, found in batch_of {
      if found is some(batch_at) {
        batch_at < batches.size and batches[batch_at].has(at) and steps[..turn].has(at)
      }
    }

    invariant every batch_at, batch in batches {
      every member in batch { member < mounts.size and batch_of[member] == batch_at }
    }

    invariant are_in_order(mounts, batches)
    invariant every at, found in batch_of {
      every later in at + 1..mounts.size {
        if found is some(batch_at) and overlap(mounts[at], mounts[later]) {
          batch_of[later] is some(sooner) and sooner <= batch_at
        }
      }
    }

    invariant every at, found in batch_of {
      every later in at + 1..mounts.size {
        if found is not none and can_share(mounts, at, later) { batch_of[later] == found }
      }
    }

    if leaders[step] is some(leader) and batch_of[leader] is some(shared) {
      batch_of[step] = shared
      batches[shared].push(step)
    } else {
      batch_of[step] = batches.size
      batches.push([step])
    }
  }

  batches
}
