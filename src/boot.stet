// A machine mounts /proc, /sys and /dev before it has its root, and then moves them onto that.
// They keep their early lines in the table, so line order makes the root seem to cover them.
import ./replay { Mount }

// Whether this is the kernel's own first filesystem, which the real root is mounted over.
pub fn is_rootfs(mount: Mount) -> Bool {
  mount.place.is_root() and mount.filesystem_type == "rootfs"
}

// The machine's root is the first mount on / that isn't a rootfs.
pub spec fn root_of(mounts: [Mount]) -> Int? {
  mounts.find_where(mount => mount.place.key == "/" and mount.filesystem_type != "rootfs")
}

fn find_root(mounts: [Mount]) -> Size? {
  claim result == root_of(mounts)

  mounts.find_where(mount => mount.place.is_root() and not is_rootfs(mount))
}

// Puts the mounts that are listed before the root just after it, except those on /.
pub fn in_boot_order(mounts: [Mount]) -> List<Mount> {
  claim match root_of(mounts) {
    none => result == mounts
    some(root) => result
      == mounts[..root].filter(mount => mount.place.key == "/")
        + [mounts[root]]
        + mounts[..root].filter(mount => mount.place.key != "/")
        + mounts[root + 1..]
  }

  // No mount is lost or made up.
  claim result.size == mounts.size and is_permutation(result, mounts)

  root = find_root(mounts) else return mounts
  earlier = mounts[..root]
  proof filter_same(earlier, mount => mount.place.is_root(), mount => mount.place.key == "/")
  proof filter_same(earlier, mount => not mount.place.is_root(), mount => mount.place.key != "/")
  proof permutation_partition(
    earlier,
    mount => mount.place.is_root(),
    mount => not mount.place.is_root(),
  )
  prove mounts == earlier + [mounts[root]] + mounts[root + 1..]
  var ordered = earlier.filter(mount => mount.place.is_root())
  ordered.push(mounts[root])
  ordered.append(earlier.filter(mount => not mount.place.is_root()))
  ordered.extend(mounts[root + 1..])
  ordered
}

// The root's line, or none if boot order moves no mount onto it.
pub fn line_moved_onto(mounts: [Mount]) -> Int? {
  claim if root_of(mounts) is some(root) and any at in 0..root { mounts[at].place.key != "/" } {
    result == mounts[root].line_number
  } else {
    result is none
  }

  root = try find_root(mounts)
  if mounts[..root].all(mount => mount.place.is_root()) { none } else { mounts[root].line_number }
}
