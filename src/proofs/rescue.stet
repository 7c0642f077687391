// Lemmas for the claims in rescue.stet.
part of rescue

// A later mount that's on top of a step, or inside it, is a step too.
proof fn overlap_is_step(mounts: [Mount], target: Int, step: Int, later: Int) {
  require is_step(mounts, target, step), step < later < mounts.size
  claim if mounts[later].place.contains(mounts[step].place)
      or mounts[step].place.contains(mounts[later].place) {
    is_step(mounts, target, later)
  }
}

// So is every mount after the target that holds the path. One that wasn't would have been covered
// along with the target, and then it or its culprit would be hidden, and closer to the path.
proof fn holder_is_step(
  mounts: [Mount],
  culprits: [Size?],
  hidden: [Bool],
  path: Place,
  target: Int,
  later: Int,
) {
  require are_culprits(mounts, culprits), are_hidden(mounts, culprits, hidden)
  require is_target(mounts, hidden, path, target), target < later < mounts.size
  claim if mounts[later].place.contains(path) { is_step(mounts, target, later) }

  if mounts[later].place.contains(path)
      and not is_step(mounts, target, later)
      and culprits[target] is some(cover) {
    prove replay.is_culprit(mounts, target, culprits[target])
    prove not mounts[later].place.contains(mounts[target].place)
    prove mounts[target].place.contains(mounts[later].place)
      and mounts[target].place.key.size < mounts[later].place.key.size
    prove mounts[cover].place.contains(mounts[later].place)
    prove later < cover
    prove not is_candidate(mounts, hidden, path, later)
    prove replay.is_culprit(mounts, later, culprits[later])
    if culprits[later] is some(by) {
      prove mounts[by].place == mounts[later].place and by < cover
      prove replay.is_culprit(mounts, by, culprits[by])
      prove is_candidate(mounts, hidden, path, by)
    }
  }
}

proof fn step_is_needed(mounts: [Mount], target: Int, step: Int) {
  require is_step(mounts, target, step)
  claim mounts[step].place.contains(mounts[target].place) or any parent in 0..step {
    is_step(mounts, target, parent) and is_attached(mounts, step, parent)
  }

  if not mounts[step].place.contains(mounts[target].place)
      and mounts[..step].find_last_where(mount => mount.place.contains(mounts[step].place))
        is some(parent) {
    prove is_attached(mounts, step, parent)
    prove is_step(mounts, target, parent)
  }
}
