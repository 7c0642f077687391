// Which hidden mount --rescue chooses to get back.
import server/scenarios { CommandResult }
import ../main { run_tool }

test "the latest of two hidden mounts at a place is the one to get back" with scenarios {
  saved = """
    rootfs / rootfs rw 0 0
    udev /dev devtmpfs rw 0 0
    one /dev/shm tmpfs rw 0 0
    /dev/vda / ext4 rw 0 0
    two /dev/shm tmpfs rw 0 0
    three /dev/shm ramfs rw 0 0

    """
  stdout = """
    This report takes line order as mount order.
    Exception: mounts listed before the root (line 4) are taken as moved onto it at boot.

    Expected: / (rootfs, rootfs, line 1)
      covered at the same place by / (/dev/vda, ext4, line 4)
    Hidden: /dev/shm (one, tmpfs, line 3)
      covered at the same place by /dev/shm (two, tmpfs, line 5), itself hidden by line 6
    Hidden: /dev/shm (two, tmpfs, line 5)
      covered at the same place by /dev/shm (three, ramfs, line 6)

    Path: /dev/shm/x, if it crosses no symbolic link
      reaches /dev/shm (three, ramfs, line 6)
      and not, beneath it, /dev/shm (two, tmpfs, line 5)
      and not, beneath it, /dev/shm (one, tmpfs, line 3)
      and not, beneath it, /dev (udev, devtmpfs, line 2)
      and not, beneath it, / (/dev/vda, ext4, line 4)
      and not, beneath it, / (rootfs, rootfs, line 1)

    To get back /dev/shm (two, tmpfs, line 5), unmount in this order:
      /dev/shm (three, ramfs, line 6), whose files may be lost

    Verdict: 2 of 6 mounts hidden.

    """
  expect run_tool("--rescue t /dev/shm/x", saved) == CommandResult { exit_code: 1, stdout }
}

test "an expected mount is never the one to get back, but can be a step" with scenarios {
  saved = """
    /dev/sda1 / ext4 rw 0 0
    systemd-1 /mnt/nas autofs rw,direct 0 0
    nas:/docs /mnt/nas nfs4 rw 0 0
    /dev/sdb1 /mnt ext4 rw 0 0
    systemd-1 /mnt/usb autofs rw,direct 0 0
    /dev/sdc1 /mnt/usb vfat rw 0 0

    """
  stdout = """
    This report takes line order as mount order.

    Expected: /mnt/nas (systemd-1, autofs, line 2)
      covered at the same place by /mnt/nas (nas:/docs, nfs4, line 3), itself hidden by line 4
    Hidden: /mnt/nas (nas:/docs, nfs4, line 3)
      covered higher up by /mnt (/dev/sdb1, ext4, line 4)
    Expected: /mnt/usb (systemd-1, autofs, line 5)
      covered at the same place by /mnt/usb (/dev/sdc1, vfat, line 6)

    Path: /mnt/nas/docs, if it crosses no symbolic link
      reaches /mnt (/dev/sdb1, ext4, line 4)
      and not, beneath it, /mnt/nas (nas:/docs, nfs4, line 3)
      and not, beneath it, /mnt/nas (systemd-1, autofs, line 2)
      and not, beneath it, / (/dev/sda1, ext4, line 1)

    To get back /mnt/nas (nas:/docs, nfs4, line 3), unmount in this order:
      /mnt/usb (/dev/sdc1, vfat, line 6)
      /mnt/usb (systemd-1, autofs, line 5)
      /mnt (/dev/sdb1, ext4, line 4)

    Verdict: 1 of 6 mounts hidden.

    """
  expect run_tool("--rescue t /mnt/nas/docs", saved) == CommandResult { exit_code: 1, stdout }
}

test "a disk under a pile of retries is the one to get back" with scenarios {
  saved = """
    /dev/sda1 / ext4 rw 0 0
    /dev/sdb1 /data ext4 rw 0 0
    nas:/data /data nfs4 rw 0 0
    nas:/data /data nfs4 rw 0 0
    nas:/data /data nfs4 rw 0 0

    """
  stdout = """
    This report takes line order as mount order.

    Hidden: /data (/dev/sdb1, ext4, line 2)
      covered at the same place by /data (nas:/data, nfs4, line 3), itself hidden by line 4
    Hidden: /data (nas:/data, nfs4, line 3)
      covered at the same place by /data (nas:/data, nfs4, line 4), itself hidden by line 5
    Hidden: /data (nas:/data, nfs4, line 4)
      covered at the same place by /data (nas:/data, nfs4, line 5)

    Path: /data, if it crosses no symbolic link
      reaches /data (nas:/data, nfs4, line 5)
      and not, beneath it, /data (nas:/data, nfs4, line 4)
      and not, beneath it, /data (nas:/data, nfs4, line 3)
      and not, beneath it, /data (/dev/sdb1, ext4, line 2)
      and not, beneath it, / (/dev/sda1, ext4, line 1)

    To get back /data (/dev/sdb1, ext4, line 2), unmount in this order:
      /data (nas:/data, nfs4, line 5), 3 times, ending with line 3

    Verdict: 3 of 5 mounts hidden.

    """
  expect run_tool("--rescue t /data", saved) == CommandResult { exit_code: 1, stdout }
}

test "a tmpfs is never passed over as a copy" with scenarios {
  saved = """
    /dev/sda1 / ext4 rw 0 0
    /dev/sdb1 /data ext4 rw 0 0
    tmpfs /data tmpfs rw 0 0
    tmpfs /data tmpfs rw 0 0

    """
  stdout = """
    This report takes line order as mount order.

    Hidden: /data (/dev/sdb1, ext4, line 2)
      covered at the same place by /data (tmpfs, tmpfs, line 3), itself hidden by line 4
    Hidden: /data (tmpfs, tmpfs, line 3)
      covered at the same place by /data (tmpfs, tmpfs, line 4)

    Path: /data, if it crosses no symbolic link
      reaches /data (tmpfs, tmpfs, line 4)
      and not, beneath it, /data (tmpfs, tmpfs, line 3)
      and not, beneath it, /data (/dev/sdb1, ext4, line 2)
      and not, beneath it, / (/dev/sda1, ext4, line 1)

    To get back /data (tmpfs, tmpfs, line 3), unmount in this order:
      /data (tmpfs, tmpfs, line 4), whose files may be lost

    Verdict: 2 of 4 mounts hidden.

    """
  expect run_tool("--rescue t /data", saved) == CommandResult { exit_code: 1, stdout }
}

test "there are no steps, even to a copy, if the disk under the copies needs / unmounted"
    with scenarios {
  saved = """
    /dev/sda1 / ext4 rw 0 0
    /dev/sdb1 /data ext4 rw 0 0
    overlay / overlay rw 0 0
    nas:/data /data nfs4 rw 0 0
    nas:/data /data nfs4 rw 0 0

    """
  stdout = """
    This report takes line order as mount order.

    Hidden: / (/dev/sda1, ext4, line 1)
      covered at the same place by / (overlay, overlay, line 3)
    Hidden: /data (/dev/sdb1, ext4, line 2)
      covered higher up by / (overlay, overlay, line 3)
    Hidden: /data (nas:/data, nfs4, line 4)
      covered at the same place by /data (nas:/data, nfs4, line 5)

    Path: /data, if it crosses no symbolic link
      reaches /data (nas:/data, nfs4, line 5)
      and not, beneath it, /data (nas:/data, nfs4, line 4)
      and not, beneath it, / (overlay, overlay, line 3)
      and not, beneath it, /data (/dev/sdb1, ext4, line 2)
      and not, beneath it, / (/dev/sda1, ext4, line 1)

    No steps: / would have to be unmounted.

    Verdict: 3 of 5 mounts hidden.

    """
  expect run_tool("--rescue t /data", saved) == CommandResult { exit_code: 1, stdout }
}
