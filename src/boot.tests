import ./shorthand { mounts_of }

// Gives the line numbers in boot order, and the root's if anything was moved onto it.
fn boot_order_of(lines: Str) -> (Text, Int?) {
  mounts = mounts_of(lines)
  (in_boot_order(mounts).map(mount => "{mount.line_number}").join(" "), line_moved_onto(mounts))
}

test boot_order_of {
  "/ ext4; /proc proc"                                 => ("1 2", none)
  "/sys sysfs; /proc proc; / ext4; /data xfs"          => ("3 1 2 4", 3)
  "/ rootfs; / ext4"                                   => ("1 2", none)
  "/dev tmpfs; / rootfs; /run tmpfs; / ext4"           => ("2 4 1 3", 4)
  "/proc proc; / ext4; /data xfs; / overlay"           => ("2 1 3 4", 2)
  "/proc proc; / rootfs"                               => ("1 2", none)
  "/data/photos ext4; /data xfs"                       => ("1 2", none)
  "/old rootfs; //. ext4"                              => ("2 1", 2)
  "/proc proc; / ext4 stray rw; /sys sysfs; / rootfs2" => ("4 1 3", 4)
}
