// A machine mounts /proc, /sys and /dev before it has its root, and then moves them onto that.
// They keep their early lines in the table, so line order makes the root seem to cover them.
import ./replay { Mount }

// Whether this is the kernel's own first filesystem, which the real root is mounted over.
pub fn is_rootfs(mount: Mount) -> Bool {
  mount.place.is_root() and mount.filesystem_type == "rootfs"
}

// The position of the machine's root, which is the first mount on / that isn't a rootfs.
fn find_root(mounts: [Mount]) -> Size? {
  mounts.find_where(mount => mount.place.is_root() and not is_rootfs(mount))
}

// Puts the mounts that are listed before the root just after it, except those on /.
pub fn in_boot_order(mounts: [Mount]) -> List<Mount> {
  root = find_root(mounts) else return mounts
  var ordered = mounts[..=root].filter(mount => mount.place.is_root())
  ordered.append(mounts[..root].filter(mount => not mount.place.is_root()))
  ordered.extend(mounts[root + 1..])
  ordered
}

// The root's line, or none if boot order moves no mount onto it.
pub fn line_moved_onto(mounts: [Mount]) -> Int? {
  root = try find_root(mounts)
  if mounts[..root].all(mount => mount.place.is_root()) { none } else { mounts[root].line_number }
}
