// Which steps share a line of the report, and how that line is written.
import server/scenarios { CommandResult }
import ../main { run_tool }

test "repeats share a line, with a count" with scenarios {
  saved = """
    /dev/sda1 / ext4 rw 0 0
    /dev/sdb1 /data/photos ext4 rw 0 0
    nas:/data /data nfs4 rw 0 0
    nas:/data /data nfs4 rw 0 0
    nas:/data /data nfs4 rw 0 0

    """
  stdout = """
    This report takes line order as mount order.

    Hidden: /data/photos (/dev/sdb1, ext4, line 2)
      covered higher up by /data (nas:/data, nfs4, line 3), itself hidden by line 4
    Hidden: /data (nas:/data, nfs4, line 3)
      covered at the same place by /data (nas:/data, nfs4, line 4), itself hidden by line 5
    Hidden: /data (nas:/data, nfs4, line 4)
      covered at the same place by /data (nas:/data, nfs4, line 5)

    Path: /data/photos, if it crosses no symbolic link
      reaches /data (nas:/data, nfs4, line 5)
      and not, beneath it, /data (nas:/data, nfs4, line 4)
      and not, beneath it, /data (nas:/data, nfs4, line 3)
      and not, beneath it, /data/photos (/dev/sdb1, ext4, line 2)
      and not, beneath it, / (/dev/sda1, ext4, line 1)

    To get back /data/photos (/dev/sdb1, ext4, line 2), unmount in this order:
      /data (nas:/data, nfs4, line 5), 3 times, ending with line 3

    Verdict: 3 of 5 mounts hidden.

    """
  expect run_tool("--rescue t /data/photos", saved) == CommandResult { exit_code: 1, stdout }
}

test "repeats may differ in options and spelling, and get one remark" with scenarios {
  saved = """
    /dev/sda1 / ext4 rw 0 0
    /dev/sdb1 /data/photos ext4 rw 0 0
    /dev/sdd1 /data xfs rw 0 0
    tmpfs /data/cache tmpfs rw,size=1g 0 0
    proc /proc proc rw 0 0
    tmpfs /data//cache/ tmpfs ro,size=2g 0 0

    """
  stdout = """
    This report takes line order as mount order.

    Hidden: /data/photos (/dev/sdb1, ext4, line 2)
      covered higher up by /data (/dev/sdd1, xfs, line 3)
    Hidden: /data/cache (tmpfs, tmpfs, line 4)
      covered at the same place by /data/cache (tmpfs, tmpfs, line 6)

    Path: /data/photos, if it crosses no symbolic link
      reaches /data (/dev/sdd1, xfs, line 3)
      and not, beneath it, /data/photos (/dev/sdb1, ext4, line 2)
      and not, beneath it, / (/dev/sda1, ext4, line 1)

    To get back /data/photos (/dev/sdb1, ext4, line 2), unmount in this order:
      /data/cache (tmpfs, tmpfs, line 6), 2 times, ending with line 4, whose files may be lost
      /data (/dev/sdd1, xfs, line 3)

    Verdict: 2 of 6 mounts hidden.

    """
  expect run_tool("--rescue t /data/photos", saved) == CommandResult { exit_code: 1, stdout }
}

test "repeats share a line even if they aren't next to each other" with scenarios {
  saved = """
    /dev/sda1 / ext4 rw 0 0
    /dev/sdb1 /data/photos ext4 rw 0 0
    /dev/sdd1 /data xfs rw 0 0
    nas:/a /data/a nfs4 rw 0 0
    nas:/b /data/my\\040share nfs4 rw 0 0
    nas:/a /data/a nfs4 rw 0 0
    nas:/b /data/my\\040share nfs4 rw 0 0
    nas:/a /data/a nfs4 rw 0 0
    nas:/b /data/my\\040share nfs4 rw 0 0

    """
  stdout = """
    This report takes line order as mount order.

    Hidden: /data/photos (/dev/sdb1, ext4, line 2)
      covered higher up by /data (/dev/sdd1, xfs, line 3)
    Hidden: /data/a (nas:/a, nfs4, line 4)
      covered at the same place by /data/a (nas:/a, nfs4, line 6), itself hidden by line 8
    Hidden: "/data/my share" (nas:/b, nfs4, line 5)
      covered at the same place by "/data/my share" (nas:/b, nfs4, line 7), itself hidden by line 9
    Hidden: /data/a (nas:/a, nfs4, line 6)
      covered at the same place by /data/a (nas:/a, nfs4, line 8)
    Hidden: "/data/my share" (nas:/b, nfs4, line 7)
      covered at the same place by "/data/my share" (nas:/b, nfs4, line 9)

    Path: /data/photos/2026, if it crosses no symbolic link
      reaches /data (/dev/sdd1, xfs, line 3)
      and not, beneath it, /data/photos (/dev/sdb1, ext4, line 2)
      and not, beneath it, / (/dev/sda1, ext4, line 1)

    To get back /data/photos (/dev/sdb1, ext4, line 2), unmount in this order:
      "/data/my share" (nas:/b, nfs4, line 9), 3 times, ending with line 5
      /data/a (nas:/a, nfs4, line 8), 3 times, ending with line 4
      /data (/dev/sdd1, xfs, line 3)

    Verdict: 5 of 9 mounts hidden.

    """
  expect run_tool("--rescue t /data/photos/2026", saved) == CommandResult { exit_code: 1, stdout }
}

test "steps that differ in place, source or type don't share a line" with scenarios {
  saved = """
    /dev/sda1 / ext4 rw 0 0
    /dev/sdb1 /data/photos ext4 rw 0 0
    nas:/data /data nfs4 rw 0 0
    nas:/data /data nfs4 rw 0 0
    nas:/data /data nfs rw 0 0
    spare:/data /data nfs rw 0 0
    tmpfs /data/a tmpfs rw 0 0
    tmpfs /data/b tmpfs rw 0 0

    """
  stdout = """
    This report takes line order as mount order.

    Hidden: /data/photos (/dev/sdb1, ext4, line 2)
      covered higher up by /data (nas:/data, nfs4, line 3), itself hidden by line 4
    Hidden: /data (nas:/data, nfs4, line 3)
      covered at the same place by /data (nas:/data, nfs4, line 4), itself hidden by line 5
    Hidden: /data (nas:/data, nfs4, line 4)
      covered at the same place by /data (nas:/data, nfs, line 5), itself hidden by line 6
    Hidden: /data (nas:/data, nfs, line 5)
      covered at the same place by /data (spare:/data, nfs, line 6)

    Path: /data/photos, if it crosses no symbolic link
      reaches /data (spare:/data, nfs, line 6)
      and not, beneath it, /data (nas:/data, nfs, line 5)
      and not, beneath it, /data (nas:/data, nfs4, line 4)
      and not, beneath it, /data (nas:/data, nfs4, line 3)
      and not, beneath it, /data/photos (/dev/sdb1, ext4, line 2)
      and not, beneath it, / (/dev/sda1, ext4, line 1)

    To get back /data/photos (/dev/sdb1, ext4, line 2), unmount in this order:
      /data/b (tmpfs, tmpfs, line 8), whose files may be lost
      /data/a (tmpfs, tmpfs, line 7), whose files may be lost
      /data (spare:/data, nfs, line 6)
      /data (nas:/data, nfs, line 5)
      /data (nas:/data, nfs4, line 4), 2 times, ending with line 3

    Verdict: 4 of 8 mounts hidden.

    """
  expect run_tool("--rescue t /data/photos", saved) == CommandResult { exit_code: 1, stdout }
}

test "the mount to get back isn't counted with its repeats" with scenarios {
  saved = """
    /dev/sda1 / ext4 rw 0 0
    nas:/data /data nfs4 rw 0 0
    nas:/data /data nfs4 rw 0 0
    nas:/data /data nfs4 rw 0 0

    """
  stdout = """
    This report takes line order as mount order.

    Hidden: /data (nas:/data, nfs4, line 2)
      covered at the same place by /data (nas:/data, nfs4, line 3), itself hidden by line 4
    Hidden: /data (nas:/data, nfs4, line 3)
      covered at the same place by /data (nas:/data, nfs4, line 4)

    Path: /data, if it crosses no symbolic link
      reaches /data (nas:/data, nfs4, line 4)
      and not, beneath it, /data (nas:/data, nfs4, line 3)
      and not, beneath it, /data (nas:/data, nfs4, line 2)
      and not, beneath it, / (/dev/sda1, ext4, line 1)

    To get back /data (nas:/data, nfs4, line 3), unmount in this order:
      /data (nas:/data, nfs4, line 4)

    Verdict: 2 of 4 mounts hidden.

    """
  expect run_tool("--rescue t /data", saved) == CommandResult { exit_code: 1, stdout }
}

test "without --rescue, repeats aren't counted" with scenarios {
  saved = """
    /dev/sda1 / ext4 rw 0 0
    /dev/sdb1 /data/photos ext4 rw 0 0
    nas:/data /data nfs4 rw 0 0
    nas:/data /data nfs4 rw 0 0
    nas:/data /data nfs4 rw 0 0

    """
  stdout = """
    This report takes line order as mount order.

    Hidden: /data/photos (/dev/sdb1, ext4, line 2)
      covered higher up by /data (nas:/data, nfs4, line 3), itself hidden by line 4
    Hidden: /data (nas:/data, nfs4, line 3)
      covered at the same place by /data (nas:/data, nfs4, line 4), itself hidden by line 5
    Hidden: /data (nas:/data, nfs4, line 4)
      covered at the same place by /data (nas:/data, nfs4, line 5)

    Path: /data/photos, if it crosses no symbolic link
      reaches /data (nas:/data, nfs4, line 5)
      and not, beneath it, /data (nas:/data, nfs4, line 4)
      and not, beneath it, /data (nas:/data, nfs4, line 3)
      and not, beneath it, /data/photos (/dev/sdb1, ext4, line 2)
      and not, beneath it, / (/dev/sda1, ext4, line 1)

    Verdict: 3 of 5 mounts hidden.

    """
  expect run_tool("t /data/photos", saved) == CommandResult { exit_code: 1, stdout }
}

fn report_on_buried(saved: Str) -> Text { run_tool("--rescue t /d/buried", saved).stdout }

test "a count of 1,000 or more has commas, and a line number has none" with scenarios {
  buried = "\n".repeat(999) + "a /d/buried t o 0 0\n"
  expect report_on_buried(buried + "b /d t o 0 0\n".repeat(999))
    .contains("order:\n  /d (b, t, line 1999), 999 times, ending with line 1001\n\n")
  expect report_on_buried(buried + "b /d ramfs o 0 0\n".repeat(1000)).contains(
    "\n  /d (b, ramfs, line 2000), 1,000 times, ending with line 1001, whose files may be lost\n\n"
  )
}

test "repeats that can't be unmounted in a row keep their own lines" with scenarios {
  tried = "b /d t o 0 0\n" + "c /d/cache t o 0 0\n".repeat(2)
  expect report_on_buried("a /d/buried t o 0 0\n" + tried.repeat(2)).contains("""
    To get back /d/buried (a, t, line 1), unmount in this order:
      /d/cache (c, t, line 7), 2 times, ending with line 6
      /d (b, t, line 5)
      /d/cache (c, t, line 4), 2 times, ending with line 3
      /d (b, t, line 2)

    """)
}

test "repeats on both sides of the root's line share a line" with scenarios {
  expect report_on_buried("a /d/buried t o 0 0\nb /d t o 0 0\nsda / t o 0 0\nb /d t o 0 0\n")
    .contains("order:\n  /d (b, t, line 4), 2 times, ending with line 2\n\n")
}

test "a script that retries a mount and one inside it gets a line for each step" with scenarios {
  saved = """
    /dev/sda1 / ext4 rw 0 0
    /dev/sdb1 /data/photos ext4 rw 0 0
    nas:/data /data nfs4 rw 0 0
    tmpfs /data/cache tmpfs rw 0 0
    nas:/data /data nfs4 rw 0 0
    tmpfs /data/cache tmpfs rw 0 0

    """
  stdout = """
    This report takes line order as mount order.

    Hidden: /data/photos (/dev/sdb1, ext4, line 2)
      covered higher up by /data (nas:/data, nfs4, line 3), itself hidden by line 5
    Hidden: /data (nas:/data, nfs4, line 3)
      covered at the same place by /data (nas:/data, nfs4, line 5)
    Hidden: /data/cache (tmpfs, tmpfs, line 4)
      covered higher up by /data (nas:/data, nfs4, line 5)

    Path: /data/photos, if it crosses no symbolic link
      reaches /data (nas:/data, nfs4, line 5)
      and not, beneath it, /data (nas:/data, nfs4, line 3)
      and not, beneath it, /data/photos (/dev/sdb1, ext4, line 2)
      and not, beneath it, / (/dev/sda1, ext4, line 1)

    To get back /data/photos (/dev/sdb1, ext4, line 2), unmount in this order:
      /data/cache (tmpfs, tmpfs, line 6), whose files may be lost
      /data (nas:/data, nfs4, line 5)
      /data/cache (tmpfs, tmpfs, line 4), whose files may be lost
      /data (nas:/data, nfs4, line 3)

    Verdict: 3 of 6 mounts hidden.

    """
  expect run_tool("--rescue t /data/photos", saved) == CommandResult { exit_code: 1, stdout }
}
