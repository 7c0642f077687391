// Gathers the steps of a rescue that repeat each other, so that they can share a line. Every list
// of mounts here is in boot order, and a step is a position in it.
import ./replay { Mount }

// The steps that share a line: repeats that can be unmounted in a row, latest first.
pub type Batch = List<Size>

fn are_repeats(one: Mount, other: Mount) -> Bool {
  one.place.key == other.place.key
    and one.source == other.source
    and one.filesystem_type == other.filesystem_type
}

// Gives each mount the repeat that it can be unmounted straight after, if there is one. That has to
// be its culprit, or some other mount is in the way. And the culprit mustn't cover a later mount
// too, since that one would still be inside.
fn find_leaders(mounts: [Mount], culprits: [Size?]) -> List<Size?> {
  var last_covered = List<Size?>.filled(mounts.size, none)
  for at, culprit in culprits {
    if culprit is some(by) { last_covered[by] = at }
  }

  List.filled_by(mounts.size, at => {
    by = try culprits[at]
    if last_covered[by] == at and are_repeats(mounts[at], mounts[by]) { by } else { none }
  })
}

// Takes the steps latest first. Each batch stands where the first of its steps stood.
pub fn gather(mounts: [Mount], culprits: [Size?], steps: [Size]) -> List<Batch> {
  leaders = find_leaders(mounts, culprits)
  var batches = List<Batch>(), batch_of = List<Size?>.filled(mounts.size, none)
  for step in steps {
    if leaders[step] is some(leader) and batch_of[leader] is some(shared) {
      batch_of[step] = shared
      batches[shared].push(step)
    } else {
      batch_of[step] = batches.size
      batches.push([step])
    }
  }

  batches
}
