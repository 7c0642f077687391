// The command line and the exit codes. These tests run the real main, with the real C library, on a
// simulated machine. So do those in scenes/, which has a file for each subject of the report.
import server/scenarios { CommandResult, run_command }

pub const after_reboot: Str = embed "../samples/after-reboot.mounts"
pub const damaged: Str = embed "../samples/damaged.mounts"

// Runs the command with `saved` in the file t, and `input` on standard input.
pub fn run_tool(arguments: Str, saved: Str = "", input: Str = "") -> CommandResult {
  var ran = CommandResult {}
  scenarios.run(main, autostart: false, files: [("t", saved)], () => {
    ran = run_command(arguments, input: input)
  })

  ran
}

test "only a whole table with nothing hidden exits with 0" with scenarios {
  opening = "This report takes line order as mount order.\n\n"
  expect run_tool("-", input: "sda / ext4 rw 0 0\n")
    == CommandResult { stdout: "{opening}Verdict: 0 of 1 mount hidden.\n" }
  expect run_tool("-", input: "") == CommandResult {
    exit_code: 3,
    stdout: "{opening}Verdict: INCOMPLETE. No mount could be read from the table.\n",
  }

  expect run_tool("-", input: "a / t o 0 0\nb / t o 0 0\nc\n").exit_code == 3
}

test "a missing table is an error" with scenarios {
  expect run_tool("x")
    == CommandResult { exit_code: 2, stderr: "buried-mounts: \"x\": no such file or folder\n" }
  expect run_tool("").exit_code == 2
}

test "a relative path is refused" with scenarios {
  refused = run_tool("t data", after_reboot)
  expect refused.exit_code == 2 and refused.stdout == ""
  expect refused.stderr.contains("PATH has to start with /")
}

test "--rescue can stand before, between or after TABLE and PATH" with scenarios {
  input = "proc /proc proc rw 0 0\nsda / ext4 rw 0 0\n"
  arguments = each("--rescue - /proc", "- --rescue /proc", "- /proc --rescue")
  ran = run_tool(arguments, input: input)
  expect ran.exit_code == 0 and ran.stdout.contains("reaches /proc (proc, proc, line 1)")
}

test "without --rescue, line order stands and no cover is expected" with scenarios {
  saved = """
    tmpfs /run tmpfs rw 0 0
    /dev/sda1 / ext4 rw 0 0
    systemd-1 /boot autofs rw,direct 0 0
    /dev/sda2 /boot vfat rw 0 0

    """
  stdout = """
    This report takes line order as mount order.

    Hidden: /run (tmpfs, tmpfs, line 1)
      covered higher up by / (/dev/sda1, ext4, line 2)
    Hidden: /boot (systemd-1, autofs, line 3)
      covered at the same place by /boot (/dev/sda2, vfat, line 4)

    Note: a mount listed before / may have been moved onto it at boot, as /proc, /sys and /dev
    often are. It would then still be visible, which line order can't show.

    Path: /run/lock, if it crosses no symbolic link
      reaches / (/dev/sda1, ext4, line 2)
      and not, beneath it, /run (tmpfs, tmpfs, line 1)

    Verdict: 2 of 4 mounts hidden.

    """
  expect run_tool("t /run/lock", saved) == CommandResult { exit_code: 1, stdout }
}

test "only a trigger under its own filesystem is expected" with scenarios {
  saved = """
    /dev/sda1 / ext4 rw 0 0
    auto.home /home autofs rw,indirect 0 0
    /dev/sdb1 /home ext4 rw 0 0
    systemd-1 /srv/share autofs rw,direct 0 0
    /dev/sdc1 /srv xfs rw 0 0
    auto.net /net/a autofs rw,offset 0 0
    nas:/a /net/a nfs4 rw 0 0
    auto.one /opt autofs rw,direct 0 0
    auto.two /opt autofs rw,direct 0 0

    """
  stdout = """
    This report takes line order as mount order.

    Hidden: /home (auto.home, autofs, line 2)
      covered at the same place by /home (/dev/sdb1, ext4, line 3)
    Hidden: /srv/share (systemd-1, autofs, line 4)
      covered higher up by /srv (/dev/sdc1, xfs, line 5)
    Expected: /net/a (auto.net, autofs, line 6)
      covered at the same place by /net/a (nas:/a, nfs4, line 7)
    Hidden: /opt (auto.one, autofs, line 8)
      covered at the same place by /opt (auto.two, autofs, line 9)

    Verdict: 3 of 9 mounts hidden.

    """
  expect run_tool("--rescue t", saved) == CommandResult { exit_code: 1, stdout }
}

test "a healthy machine has nothing hidden in boot order" with scenarios {
  saved = """
    sysfs /sys sysfs rw 0 0
    proc /proc proc rw 0 0
    udev /dev devtmpfs rw 0 0
    devpts /dev/pts devpts rw 0 0
    tmpfs /run tmpfs rw 0 0
    /dev/sda1 / ext4 rw 0 0
    systemd-1 /proc/sys/fs/binfmt_misc autofs rw,fd=29,direct,pipe_ino=17350 0 0
    /dev/sdb1 /data xfs rw 0 0
    binfmt_misc /proc/sys/fs/binfmt_misc binfmt_misc rw 0 0

    """
  stdout = """
    This report takes line order as mount order.
    Exception: mounts listed before the root (line 6) are taken as moved onto it at boot.

    Expected: /proc/sys/fs/binfmt_misc (systemd-1, autofs, line 7)
      covered at the same place by /proc/sys/fs/binfmt_misc (binfmt_misc, binfmt_misc, line 9)

    Path: /run/lock, if it crosses no symbolic link
      reaches /run (tmpfs, tmpfs, line 5)
      and not, beneath it, / (/dev/sda1, ext4, line 6)

    No steps: no hidden mount holds this path.

    Verdict: 0 of 9 mounts hidden.

    """
  expect run_tool("--rescue t /run/lock", saved) == CommandResult { exit_code: 0, stdout }
}

test "the steps clear each cover and what's mounted in it, latest first" with scenarios {
  saved = """
    /dev/sda1 / ext4 rw 0 0
    /dev/sdc1 /database xfs rw 0 0
    /dev/sdb1 /data/photos ext4 rw 0 0
    /dev/sdf1 /data/music ext4 rw 0 0
    /dev/sdd1 /data xfs rw 0 0
    tmpfs /data/cache tmpfs rw 0 0
    /dev/sde1 /data xfs rw 0 0
    nas:/x /data/my\\040share nfs4 rw 0 0
    /dev/sdg1 /database/wal xfs rw 0 0

    """
  stdout = """
    This report takes line order as mount order.

    Hidden: /data/photos (/dev/sdb1, ext4, line 3)
      covered higher up by /data (/dev/sdd1, xfs, line 5), itself hidden by line 7
    Hidden: /data/music (/dev/sdf1, ext4, line 4)
      covered higher up by /data (/dev/sdd1, xfs, line 5), itself hidden by line 7
    Hidden: /data (/dev/sdd1, xfs, line 5)
      covered at the same place by /data (/dev/sde1, xfs, line 7)
    Hidden: /data/cache (tmpfs, tmpfs, line 6)
      covered higher up by /data (/dev/sde1, xfs, line 7)

    Path: /data/photos/2026, if it crosses no symbolic link
      reaches /data (/dev/sde1, xfs, line 7)
      and not, beneath it, /data (/dev/sdd1, xfs, line 5)
      and not, beneath it, /data/photos (/dev/sdb1, ext4, line 3)
      and not, beneath it, / (/dev/sda1, ext4, line 1)

    To get back /data/photos (/dev/sdb1, ext4, line 3), unmount in this order:
      "/data/my share" (nas:/x, nfs4, line 8)
      /data (/dev/sde1, xfs, line 7)
      /data/cache (tmpfs, tmpfs, line 6), whose files may be lost
      /data (/dev/sdd1, xfs, line 5)

    Verdict: 4 of 9 mounts hidden.

    """
  expect run_tool("t /data/photos/2026 --rescue", saved) == CommandResult { exit_code: 1, stdout }
}

test "the latest of two hidden mounts at a place is the one to get back" with scenarios {
  saved = """
    rootfs / rootfs rw 0 0
    udev /dev devtmpfs rw 0 0
    one /dev/shm tmpfs rw 0 0
    /dev/vda / ext4 rw 0 0
    two /dev/shm tmpfs rw 0 0
    three /dev/shm ramfs rw 0 0

    """
  stdout = """
    This report takes line order as mount order.
    Exception: mounts listed before the root (line 4) are taken as moved onto it at boot.

    Expected: / (rootfs, rootfs, line 1)
      covered at the same place by / (/dev/vda, ext4, line 4)
    Hidden: /dev/shm (one, tmpfs, line 3)
      covered at the same place by /dev/shm (two, tmpfs, line 5), itself hidden by line 6
    Hidden: /dev/shm (two, tmpfs, line 5)
      covered at the same place by /dev/shm (three, ramfs, line 6)

    Path: /dev/shm/x, if it crosses no symbolic link
      reaches /dev/shm (three, ramfs, line 6)
      and not, beneath it, /dev/shm (two, tmpfs, line 5)
      and not, beneath it, /dev/shm (one, tmpfs, line 3)
      and not, beneath it, /dev (udev, devtmpfs, line 2)
      and not, beneath it, / (/dev/vda, ext4, line 4)
      and not, beneath it, / (rootfs, rootfs, line 1)

    To get back /dev/shm (two, tmpfs, line 5), unmount in this order:
      /dev/shm (three, ramfs, line 6), whose files may be lost

    Verdict: 2 of 6 mounts hidden.

    """
  expect run_tool("--rescue t /dev/shm/x", saved) == CommandResult { exit_code: 1, stdout }
}

test "an expected mount is never the one to get back, but can be a step" with scenarios {
  saved = """
    /dev/sda1 / ext4 rw 0 0
    systemd-1 /mnt/nas autofs rw,direct 0 0
    nas:/docs /mnt/nas nfs4 rw 0 0
    /dev/sdb1 /mnt ext4 rw 0 0
    systemd-1 /mnt/usb autofs rw,direct 0 0
    /dev/sdc1 /mnt/usb vfat rw 0 0

    """
  stdout = """
    This report takes line order as mount order.

    Expected: /mnt/nas (systemd-1, autofs, line 2)
      covered at the same place by /mnt/nas (nas:/docs, nfs4, line 3), itself hidden by line 4
    Hidden: /mnt/nas (nas:/docs, nfs4, line 3)
      covered higher up by /mnt (/dev/sdb1, ext4, line 4)
    Expected: /mnt/usb (systemd-1, autofs, line 5)
      covered at the same place by /mnt/usb (/dev/sdc1, vfat, line 6)

    Path: /mnt/nas/docs, if it crosses no symbolic link
      reaches /mnt (/dev/sdb1, ext4, line 4)
      and not, beneath it, /mnt/nas (nas:/docs, nfs4, line 3)
      and not, beneath it, /mnt/nas (systemd-1, autofs, line 2)
      and not, beneath it, / (/dev/sda1, ext4, line 1)

    To get back /mnt/nas (nas:/docs, nfs4, line 3), unmount in this order:
      /mnt/usb (/dev/sdc1, vfat, line 6)
      /mnt/usb (systemd-1, autofs, line 5)
      /mnt (/dev/sdb1, ext4, line 4)

    Verdict: 1 of 6 mounts hidden.

    """
  expect run_tool("--rescue t /mnt/nas/docs", saved) == CommandResult { exit_code: 1, stdout }
}

test "there are no steps if / would have to be unmounted" with scenarios {
  saved = """
    proc /proc proc rw 0 0
    /dev/sda1 / ext4 rw 0 0
    /dev/sdb1 /data xfs rw 0 0
    overlay / overlay rw 0 0

    """
  stdout = """
    This report takes line order as mount order.
    Exception: mounts listed before the root (line 2) are taken as moved onto it at boot.

    Hidden: / (/dev/sda1, ext4, line 2)
      covered at the same place by / (overlay, overlay, line 4)
    Hidden: /proc (proc, proc, line 1)
      covered higher up by / (overlay, overlay, line 4)
    Hidden: /data (/dev/sdb1, xfs, line 3)
      covered higher up by / (overlay, overlay, line 4)

    Path: /data, if it crosses no symbolic link
      reaches / (overlay, overlay, line 4)
      and not, beneath it, /data (/dev/sdb1, xfs, line 3)
      and not, beneath it, / (/dev/sda1, ext4, line 2)

    No steps: / would have to be unmounted.

    Verdict: 3 of 4 mounts hidden.

    """
  expect run_tool("--rescue t /data", saved) == CommandResult { exit_code: 1, stdout }
}

test "there are no steps under an incomplete verdict" with scenarios {
  saved = """
    /dev/sdb1 /data/photos ext4 rw 0 0
    /dev/sdd1 /data xfs rw 0 0
    /dev/sde1 /data/ca

    """
  stdout = """
    This report takes line order as mount order.

    Hidden: /data/photos (/dev/sdb1, ext4, line 1)
      covered higher up by /data (/dev/sdd1, xfs, line 2)

    Path: /data/photos, if it crosses no symbolic link
      reaches /data (/dev/sdd1, xfs, line 2)
      and not, beneath it, /data/photos (/dev/sdb1, ext4, line 1)

    No steps: the verdict is incomplete.

    Warning: line 3 ends at its mount point, which may have been cut short. It was left out.

    Verdict: INCOMPLETE. 1 of 2 mounts hidden, going only by what could be read.

    """
  expect run_tool("--rescue t /data/photos", saved) == CommandResult { exit_code: 3, stdout }
}

test "repeats share a line, with a count" with scenarios {
  saved = """
    /dev/sda1 / ext4 rw 0 0
    /dev/sdb1 /data/photos ext4 rw 0 0
    nas:/data /data nfs4 rw 0 0
    nas:/data /data nfs4 rw 0 0
    nas:/data /data nfs4 rw 0 0

    """
  stdout = """
    This report takes line order as mount order.

    Hidden: /data/photos (/dev/sdb1, ext4, line 2)
      covered higher up by /data (nas:/data, nfs4, line 3), itself hidden by line 4
    Hidden: /data (nas:/data, nfs4, line 3)
      covered at the same place by /data (nas:/data, nfs4, line 4), itself hidden by line 5
    Hidden: /data (nas:/data, nfs4, line 4)
      covered at the same place by /data (nas:/data, nfs4, line 5)

    Path: /data/photos, if it crosses no symbolic link
      reaches /data (nas:/data, nfs4, line 5)
      and not, beneath it, /data (nas:/data, nfs4, line 4)
      and not, beneath it, /data (nas:/data, nfs4, line 3)
      and not, beneath it, /data/photos (/dev/sdb1, ext4, line 2)
      and not, beneath it, / (/dev/sda1, ext4, line 1)

    To get back /data/photos (/dev/sdb1, ext4, line 2), unmount in this order:
      /data (nas:/data, nfs4, line 5), 3 times, ending with line 3

    Verdict: 3 of 5 mounts hidden.

    """
  expect run_tool("--rescue t /data/photos", saved) == CommandResult { exit_code: 1, stdout }
}

test "repeats may differ in options and spelling, and get one remark" with scenarios {
  saved = """
    /dev/sda1 / ext4 rw 0 0
    /dev/sdb1 /data/photos ext4 rw 0 0
    /dev/sdd1 /data xfs rw 0 0
    tmpfs /data/cache tmpfs rw,size=1g 0 0
    proc /proc proc rw 0 0
    tmpfs /data//cache/ tmpfs ro,size=2g 0 0

    """
  stdout = """
    This report takes line order as mount order.

    Hidden: /data/photos (/dev/sdb1, ext4, line 2)
      covered higher up by /data (/dev/sdd1, xfs, line 3)
    Hidden: /data/cache (tmpfs, tmpfs, line 4)
      covered at the same place by /data/cache (tmpfs, tmpfs, line 6)

    Path: /data/photos, if it crosses no symbolic link
      reaches /data (/dev/sdd1, xfs, line 3)
      and not, beneath it, /data/photos (/dev/sdb1, ext4, line 2)
      and not, beneath it, / (/dev/sda1, ext4, line 1)

    To get back /data/photos (/dev/sdb1, ext4, line 2), unmount in this order:
      /data/cache (tmpfs, tmpfs, line 6), 2 times, ending with line 4, whose files may be lost
      /data (/dev/sdd1, xfs, line 3)

    Verdict: 2 of 6 mounts hidden.

    """
  expect run_tool("--rescue t /data/photos", saved) == CommandResult { exit_code: 1, stdout }
}

test "repeats share a line even if they aren't next to each other" with scenarios {
  saved = """
    /dev/sda1 / ext4 rw 0 0
    /dev/sdb1 /data/photos ext4 rw 0 0
    /dev/sdd1 /data xfs rw 0 0
    nas:/a /data/a nfs4 rw 0 0
    nas:/b /data/my\\040share nfs4 rw 0 0
    nas:/a /data/a nfs4 rw 0 0
    nas:/b /data/my\\040share nfs4 rw 0 0
    nas:/a /data/a nfs4 rw 0 0
    nas:/b /data/my\\040share nfs4 rw 0 0

    """
  stdout = """
    This report takes line order as mount order.

    Hidden: /data/photos (/dev/sdb1, ext4, line 2)
      covered higher up by /data (/dev/sdd1, xfs, line 3)
    Hidden: /data/a (nas:/a, nfs4, line 4)
      covered at the same place by /data/a (nas:/a, nfs4, line 6), itself hidden by line 8
    Hidden: "/data/my share" (nas:/b, nfs4, line 5)
      covered at the same place by "/data/my share" (nas:/b, nfs4, line 7), itself hidden by line 9
    Hidden: /data/a (nas:/a, nfs4, line 6)
      covered at the same place by /data/a (nas:/a, nfs4, line 8)
    Hidden: "/data/my share" (nas:/b, nfs4, line 7)
      covered at the same place by "/data/my share" (nas:/b, nfs4, line 9)

    Path: /data/photos/2026, if it crosses no symbolic link
      reaches /data (/dev/sdd1, xfs, line 3)
      and not, beneath it, /data/photos (/dev/sdb1, ext4, line 2)
      and not, beneath it, / (/dev/sda1, ext4, line 1)

    To get back /data/photos (/dev/sdb1, ext4, line 2), unmount in this order:
      "/data/my share" (nas:/b, nfs4, line 9), 3 times, ending with line 5
      /data/a (nas:/a, nfs4, line 8), 3 times, ending with line 4
      /data (/dev/sdd1, xfs, line 3)

    Verdict: 5 of 9 mounts hidden.

    """
  expect run_tool("--rescue t /data/photos/2026", saved) == CommandResult { exit_code: 1, stdout }
}

test "steps that differ in place, source or type don't share a line" with scenarios {
  saved = """
    /dev/sda1 / ext4 rw 0 0
    /dev/sdb1 /data/photos ext4 rw 0 0
    nas:/data /data nfs4 rw 0 0
    nas:/data /data nfs4 rw 0 0
    nas:/data /data nfs rw 0 0
    spare:/data /data nfs rw 0 0
    tmpfs /data/a tmpfs rw 0 0
    tmpfs /data/b tmpfs rw 0 0

    """
  stdout = """
    This report takes line order as mount order.

    Hidden: /data/photos (/dev/sdb1, ext4, line 2)
      covered higher up by /data (nas:/data, nfs4, line 3), itself hidden by line 4
    Hidden: /data (nas:/data, nfs4, line 3)
      covered at the same place by /data (nas:/data, nfs4, line 4), itself hidden by line 5
    Hidden: /data (nas:/data, nfs4, line 4)
      covered at the same place by /data (nas:/data, nfs, line 5), itself hidden by line 6
    Hidden: /data (nas:/data, nfs, line 5)
      covered at the same place by /data (spare:/data, nfs, line 6)

    Path: /data/photos, if it crosses no symbolic link
      reaches /data (spare:/data, nfs, line 6)
      and not, beneath it, /data (nas:/data, nfs, line 5)
      and not, beneath it, /data (nas:/data, nfs4, line 4)
      and not, beneath it, /data (nas:/data, nfs4, line 3)
      and not, beneath it, /data/photos (/dev/sdb1, ext4, line 2)
      and not, beneath it, / (/dev/sda1, ext4, line 1)

    To get back /data/photos (/dev/sdb1, ext4, line 2), unmount in this order:
      /data/b (tmpfs, tmpfs, line 8), whose files may be lost
      /data/a (tmpfs, tmpfs, line 7), whose files may be lost
      /data (spare:/data, nfs, line 6)
      /data (nas:/data, nfs, line 5)
      /data (nas:/data, nfs4, line 4), 2 times, ending with line 3

    Verdict: 4 of 8 mounts hidden.

    """
  expect run_tool("--rescue t /data/photos", saved) == CommandResult { exit_code: 1, stdout }
}

test "the mount to get back isn't counted with its repeats" with scenarios {
  saved = """
    /dev/sda1 / ext4 rw 0 0
    nas:/data /data nfs4 rw 0 0
    nas:/data /data nfs4 rw 0 0
    nas:/data /data nfs4 rw 0 0

    """
  stdout = """
    This report takes line order as mount order.

    Hidden: /data (nas:/data, nfs4, line 2)
      covered at the same place by /data (nas:/data, nfs4, line 3), itself hidden by line 4
    Hidden: /data (nas:/data, nfs4, line 3)
      covered at the same place by /data (nas:/data, nfs4, line 4)

    Path: /data, if it crosses no symbolic link
      reaches /data (nas:/data, nfs4, line 4)
      and not, beneath it, /data (nas:/data, nfs4, line 3)
      and not, beneath it, /data (nas:/data, nfs4, line 2)
      and not, beneath it, / (/dev/sda1, ext4, line 1)

    To get back /data (nas:/data, nfs4, line 3), unmount in this order:
      /data (nas:/data, nfs4, line 4)

    Verdict: 2 of 4 mounts hidden.

    """
  expect run_tool("--rescue t /data", saved) == CommandResult { exit_code: 1, stdout }
}

test "without --rescue, repeats aren't counted" with scenarios {
  saved = """
    /dev/sda1 / ext4 rw 0 0
    /dev/sdb1 /data/photos ext4 rw 0 0
    nas:/data /data nfs4 rw 0 0
    nas:/data /data nfs4 rw 0 0
    nas:/data /data nfs4 rw 0 0

    """
  stdout = """
    This report takes line order as mount order.

    Hidden: /data/photos (/dev/sdb1, ext4, line 2)
      covered higher up by /data (nas:/data, nfs4, line 3), itself hidden by line 4
    Hidden: /data (nas:/data, nfs4, line 3)
      covered at the same place by /data (nas:/data, nfs4, line 4), itself hidden by line 5
    Hidden: /data (nas:/data, nfs4, line 4)
      covered at the same place by /data (nas:/data, nfs4, line 5)

    Path: /data/photos, if it crosses no symbolic link
      reaches /data (nas:/data, nfs4, line 5)
      and not, beneath it, /data (nas:/data, nfs4, line 4)
      and not, beneath it, /data (nas:/data, nfs4, line 3)
      and not, beneath it, /data/photos (/dev/sdb1, ext4, line 2)
      and not, beneath it, / (/dev/sda1, ext4, line 1)

    Verdict: 3 of 5 mounts hidden.

    """
  expect run_tool("t /data/photos", saved) == CommandResult { exit_code: 1, stdout }
}

test "there are no steps if PATH reaches a closer mount than the hidden one" with scenarios {
  saved = """
    /dev/sda1 / ext4 rw 0 0
    /dev/sdb1 /data ext4 rw 0 0
    /dev/sdc1 /data xfs rw 0 0
    /dev/sdd1 /data/photos ext4 rw 0 0
    tmpfs /data/db tmpfs rw 0 0

    """
  stdout = """
    This report takes line order as mount order.

    Hidden: /data (/dev/sdb1, ext4, line 2)
      covered at the same place by /data (/dev/sdc1, xfs, line 3)

    Path: /data/photos/2026, if it crosses no symbolic link
      reaches /data/photos (/dev/sdd1, ext4, line 4)
      and not, beneath it, /data (/dev/sdc1, xfs, line 3)
      and not, beneath it, /data (/dev/sdb1, ext4, line 2)
      and not, beneath it, / (/dev/sda1, ext4, line 1)

    No steps: this path reaches a closer mount than the hidden one. To get that back, give /data as PATH.

    Verdict: 1 of 5 mounts hidden.

    """
  expect run_tool("--rescue t /data/photos/2026", saved) == CommandResult { exit_code: 1, stdout }
}

test "the hidden mount's own place gets its steps" with scenarios {
  saved = """
    /dev/sda1 / ext4 rw 0 0
    /dev/sdb1 /data ext4 rw 0 0
    /dev/sdc1 /data xfs rw 0 0
    /dev/sdd1 /data/photos ext4 rw 0 0
    tmpfs /data/db tmpfs rw 0 0

    """
  stdout = """
    This report takes line order as mount order.

    Hidden: /data (/dev/sdb1, ext4, line 2)
      covered at the same place by /data (/dev/sdc1, xfs, line 3)

    Path: /data, if it crosses no symbolic link
      reaches /data (/dev/sdc1, xfs, line 3)
      and not, beneath it, /data (/dev/sdb1, ext4, line 2)
      and not, beneath it, / (/dev/sda1, ext4, line 1)

    To get back /data (/dev/sdb1, ext4, line 2), unmount in this order:
      /data/db (tmpfs, tmpfs, line 5), whose files may be lost
      /data/photos (/dev/sdd1, ext4, line 4)
      /data (/dev/sdc1, xfs, line 3)

    Verdict: 1 of 5 mounts hidden.

    """
  expect run_tool("--rescue t /data", saved) == CommandResult { exit_code: 1, stdout }
}

test "a disk under a pile of retries is the one to get back" with scenarios {
  saved = """
    /dev/sda1 / ext4 rw 0 0
    /dev/sdb1 /data ext4 rw 0 0
    nas:/data /data nfs4 rw 0 0
    nas:/data /data nfs4 rw 0 0
    nas:/data /data nfs4 rw 0 0

    """
  stdout = """
    This report takes line order as mount order.

    Hidden: /data (/dev/sdb1, ext4, line 2)
      covered at the same place by /data (nas:/data, nfs4, line 3), itself hidden by line 4
    Hidden: /data (nas:/data, nfs4, line 3)
      covered at the same place by /data (nas:/data, nfs4, line 4), itself hidden by line 5
    Hidden: /data (nas:/data, nfs4, line 4)
      covered at the same place by /data (nas:/data, nfs4, line 5)

    Path: /data, if it crosses no symbolic link
      reaches /data (nas:/data, nfs4, line 5)
      and not, beneath it, /data (nas:/data, nfs4, line 4)
      and not, beneath it, /data (nas:/data, nfs4, line 3)
      and not, beneath it, /data (/dev/sdb1, ext4, line 2)
      and not, beneath it, / (/dev/sda1, ext4, line 1)

    To get back /data (/dev/sdb1, ext4, line 2), unmount in this order:
      /data (nas:/data, nfs4, line 5), 3 times, ending with line 3

    Verdict: 3 of 5 mounts hidden.

    """
  expect run_tool("--rescue t /data", saved) == CommandResult { exit_code: 1, stdout }
}

test "a tmpfs is never passed over as a copy" with scenarios {
  saved = """
    /dev/sda1 / ext4 rw 0 0
    /dev/sdb1 /data ext4 rw 0 0
    tmpfs /data tmpfs rw 0 0
    tmpfs /data tmpfs rw 0 0

    """
  stdout = """
    This report takes line order as mount order.

    Hidden: /data (/dev/sdb1, ext4, line 2)
      covered at the same place by /data (tmpfs, tmpfs, line 3), itself hidden by line 4
    Hidden: /data (tmpfs, tmpfs, line 3)
      covered at the same place by /data (tmpfs, tmpfs, line 4)

    Path: /data, if it crosses no symbolic link
      reaches /data (tmpfs, tmpfs, line 4)
      and not, beneath it, /data (tmpfs, tmpfs, line 3)
      and not, beneath it, /data (/dev/sdb1, ext4, line 2)
      and not, beneath it, / (/dev/sda1, ext4, line 1)

    To get back /data (tmpfs, tmpfs, line 3), unmount in this order:
      /data (tmpfs, tmpfs, line 4), whose files may be lost

    Verdict: 2 of 4 mounts hidden.

    """
  expect run_tool("--rescue t /data", saved) == CommandResult { exit_code: 1, stdout }
}
