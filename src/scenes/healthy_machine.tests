// What --rescue allows for on a healthy machine: boot order, and the covers that are expected.
import server/scenarios { CommandResult }
import ../main { run_tool }

test "a healthy machine has nothing hidden in boot order" with scenarios {
  saved = """
    sysfs /sys sysfs rw 0 0
    proc /proc proc rw 0 0
    udev /dev devtmpfs rw 0 0
    devpts /dev/pts devpts rw 0 0
    tmpfs /run tmpfs rw 0 0
    /dev/sda1 / ext4 rw 0 0
    systemd-1 /proc/sys/fs/binfmt_misc autofs rw,fd=29,direct,pipe_ino=17350 0 0
    /dev/sdb1 /data xfs rw 0 0
    binfmt_misc /proc/sys/fs/binfmt_misc binfmt_misc rw 0 0

    """
  stdout = """
    This report takes line order as mount order.
    Exception: mounts listed before the root (line 6) are taken as moved onto it at boot.

    Expected: /proc/sys/fs/binfmt_misc (systemd-1, autofs, line 7)
      covered at the same place by /proc/sys/fs/binfmt_misc (binfmt_misc, binfmt_misc, line 9)

    Path: /run/lock, if it crosses no symbolic link
      reaches /run (tmpfs, tmpfs, line 5)
      and not, beneath it, / (/dev/sda1, ext4, line 6)

    No steps: no hidden mount holds this path.

    Verdict: 0 of 9 mounts hidden.

    """
  expect run_tool("--rescue t /run/lock", saved) == CommandResult { exit_code: 0, stdout }
}

test "only a trigger under its own filesystem is expected" with scenarios {
  saved = """
    /dev/sda1 / ext4 rw 0 0
    auto.home /home autofs rw,indirect 0 0
    /dev/sdb1 /home ext4 rw 0 0
    systemd-1 /srv/share autofs rw,direct 0 0
    /dev/sdc1 /srv xfs rw 0 0
    auto.net /net/a autofs rw,offset 0 0
    nas:/a /net/a nfs4 rw 0 0
    auto.one /opt autofs rw,direct 0 0
    auto.two /opt autofs rw,direct 0 0

    """
  stdout = """
    This report takes line order as mount order.

    Hidden: /home (auto.home, autofs, line 2)
      covered at the same place by /home (/dev/sdb1, ext4, line 3)
    Hidden: /srv/share (systemd-1, autofs, line 4)
      covered higher up by /srv (/dev/sdc1, xfs, line 5)
    Expected: /net/a (auto.net, autofs, line 6)
      covered at the same place by /net/a (nas:/a, nfs4, line 7)
    Hidden: /opt (auto.one, autofs, line 8)
      covered at the same place by /opt (auto.two, autofs, line 9)

    Verdict: 3 of 9 mounts hidden.

    """
  expect run_tool("--rescue t", saved) == CommandResult { exit_code: 1, stdout }
}

test "without --rescue, line order stands and no cover is expected" with scenarios {
  saved = """
    tmpfs /run tmpfs rw 0 0
    /dev/sda1 / ext4 rw 0 0
    systemd-1 /boot autofs rw,direct 0 0
    /dev/sda2 /boot vfat rw 0 0

    """
  stdout = """
    This report takes line order as mount order.

    Hidden: /run (tmpfs, tmpfs, line 1)
      covered higher up by / (/dev/sda1, ext4, line 2)
    Hidden: /boot (systemd-1, autofs, line 3)
      covered at the same place by /boot (/dev/sda2, vfat, line 4)

    Note: a mount listed before / may have been moved onto it at boot, as /proc, /sys and /dev
    often are. It would then still be visible, which line order can't show.

    Path: /run/lock, if it crosses no symbolic link
      reaches / (/dev/sda1, ext4, line 2)
      and not, beneath it, /run (tmpfs, tmpfs, line 1)

    Verdict: 2 of 4 mounts hidden.

    """
  expect run_tool("t /run/lock", saved) == CommandResult { exit_code: 1, stdout }
}
