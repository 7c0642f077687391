// Decides which covered mounts are hidden. A plain run calls them all hidden, and a rescue lets off
// the covers that a healthy machine has.
import ./boot
import ./replay { Mount }

// The only two kinds of cover that are ever expected.
pub spec fn is_expected_cover(mount: Mount, culprit: Mount) -> Bool {
  (mount.filesystem_type == "rootfs" and mount.place.key == "/")
    or (mount.is_trigger and culprit.place == mount.place and culprit.filesystem_type != "autofs")
}

// Whether it's by design that `culprit` covers `mount`.
fn is_expected(mount: Mount, culprit: Mount) -> Bool {
  claim result == is_expected_cover(mount, culprit)

  is_automounted = mount.is_trigger
    and culprit.place.key == mount.place.key
    and culprit.filesystem_type != "autofs"
  boot.is_rootfs(mount) or is_automounted
}

pub spec fn find_hidden_spec(mounts: [Mount], culprits: [Size?], is_rescue: Bool) -> [Bool] {
  range_list(0, mounts.size).map(
    at => culprits.get(at) is some(some(by))
      and mounts.get(by) is some(culprit)
      and not (is_rescue and is_expected_cover(mounts[at], culprit))
  )
}

// Says of each mount whether it's hidden, which is to be covered in a way that isn't expected.
pub fn find_hidden(mounts: [Mount], culprits: [Size?], is_rescue: Bool) -> List<Bool> {
  proved require replay.are_culprits(mounts, culprits)
  claim result == find_hidden_spec(mounts, culprits, is_rescue)

  List.filled_by(
    mounts.size,
    at => culprits[at] is some(by) and not (is_rescue and is_expected(mounts[at], mounts[by])),
  )
}
