// Lemmas for the claims in rescue_guarantees.stet.
part of rescue

// A later mount that's on top of a step, or inside it, is a step too.
proof fn overlap_is_step(mounts: [Mount], target: Int, step: Int, later: Int) {
  require is_step(mounts, target, step), step < later < mounts.size
  claim if mounts[later].place.contains(mounts[step].place)
      or mounts[step].place.contains(mounts[later].place) {
    is_step(mounts, target, later)
  }
}

// And it's unmounted sooner, in an earlier batch or in the same one.
proof fn overlap_goes_first(
  mounts: [Mount],
  target: Int,
  batches: [Batch],
  batch_at: Int,
  turn: Int,
  later: Int,
) {
  require are_batched_steps(mounts, target, batches)
  require 0 <= batch_at < batches.size, 0 <= turn < batches[batch_at].size
  require batches[batch_at][turn] < later < mounts.size
  claim if repeats.overlap(mounts[batches[batch_at][turn]], mounts[later]) {
    not is_left(batches[..batch_at], later) or batches[batch_at][..turn].has(later)
  }

  overlap_is_step(mounts, target, batches[batch_at][turn], later)
}

// Every mount after the target that holds the path is a step. One that wasn't would have been
// covered along with the target, and then it or its culprit would be hidden, and closer to the
// path.
proof fn holder_is_step(
  mounts: [Mount],
  culprits: [Size?],
  hidden: [Bool],
  path: Place,
  target: Int,
  later: Int,
) {
  require are_culprits(mounts, culprits), are_hidden(mounts, culprits, hidden)
  require is_target(mounts, hidden, path, target), target < later < mounts.size
  claim if mounts[later].place.contains(path) { is_step(mounts, target, later) }
}

// A step that doesn't cover the target itself is attached to another step.
proof fn step_is_needed(mounts: [Mount], target: Int, step: Int) {
  require is_step(mounts, target, step)
  claim mounts[step].place.contains(mounts[target].place) or any parent in 0..step {
    is_step(mounts, target, parent) and is_attached(mounts, step, parent)
  }
}
