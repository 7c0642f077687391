// Which steps have to share a line of the report, for the claims in repeats.stet. None of this
// runs.
part of repeats

pub spec fn is_repeat(one: Mount, other: Mount) -> Bool {
  one.place == other.place
    and one.source == other.source
    and one.filesystem_type == other.filesystem_type
}

// Whether one mount is at, above or inside the other's place. The later one then has to go first.
pub spec fn overlap(one: Mount, other: Mount) -> Bool {
  one.place.contains(other.place) or other.place.contains(one.place)
}

// A mount's leader is the next one that overlaps it, if that's a repeat.
spec fn is_leader(mounts: [Mount], at: Int, leader: Int) -> Bool {
  0 <= at < leader < mounts.size
    and is_repeat(mounts[at], mounts[leader])
    and every between in at + 1..leader { not overlap(mounts[at], mounts[between]) }
}

// Whether two mounts are repeats, with no different mount that has to be unmounted between them.
spec fn can_share(mounts: [Mount], at: Int, later: Int) -> Bool {
  0 <= at < later < mounts.size
    and is_repeat(mounts[at], mounts[later])
    and every between in at + 1..later {
      if overlap(mounts[at], mounts[between]) { is_repeat(mounts[at], mounts[between]) }
    }
}

// Each batch has only repeats, latest first, and the batches are in the order of their first steps.
pub spec fn are_in_order(mounts: [Mount], batches: [Batch]) -> Bool {
  (every batch in batches {
    batch.size > 0 and every step in batch { step < mounts.size }
  })
    and (every batch in batches {
      every step in batch { is_repeat(mounts[step], mounts[batch[0]]) }
    })
    and (every batch in batches {
      every turn, step in batch {
        every sooner in 0..turn { batch[sooner] > step }
      }
    })
    and every batch_at, batch in batches {
      every sooner in 0..batch_at { batches[sooner][0] > batch[0] }
    }
}

// Two steps in different batches couldn't have shared a line. If they overlap, the later mount goes
// first, so no step is in two batches either.
pub spec fn are_rightly_apart(mounts: [Mount], batches: [Batch]) -> Bool {
  every batch_at, batch in batches {
    every sooner in 0..batch_at {
      every step in batch {
        every gone in batches[sooner] {
          step < mounts.size
            and gone < mounts.size
            and (step < gone or not overlap(mounts[step], mounts[gone]))
            and not can_share(mounts, step, gone)
        }
      }
    }
  }
}
