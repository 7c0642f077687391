// The steps that --rescue lists, and its reasons for giving none.
import server/scenarios { CommandResult }
import ../main { run_tool }

test "the steps clear each cover and what's mounted in it, latest first" with scenarios {
  saved = """
    /dev/sda1 / ext4 rw 0 0
    /dev/sdc1 /database xfs rw 0 0
    /dev/sdb1 /data/photos ext4 rw 0 0
    /dev/sdf1 /data/music ext4 rw 0 0
    /dev/sdd1 /data xfs rw 0 0
    tmpfs /data/cache tmpfs rw 0 0
    /dev/sde1 /data xfs rw 0 0
    nas:/x /data/my\\040share nfs4 rw 0 0
    /dev/sdg1 /database/wal xfs rw 0 0

    """
  stdout = """
    This report takes line order as mount order.

    Hidden: /data/photos (/dev/sdb1, ext4, line 3)
      covered higher up by /data (/dev/sdd1, xfs, line 5), itself hidden by line 7
    Hidden: /data/music (/dev/sdf1, ext4, line 4)
      covered higher up by /data (/dev/sdd1, xfs, line 5), itself hidden by line 7
    Hidden: /data (/dev/sdd1, xfs, line 5)
      covered at the same place by /data (/dev/sde1, xfs, line 7)
    Hidden: /data/cache (tmpfs, tmpfs, line 6)
      covered higher up by /data (/dev/sde1, xfs, line 7)

    Path: /data/photos/2026, if it crosses no symbolic link
      reaches /data (/dev/sde1, xfs, line 7)
      and not, beneath it, /data (/dev/sdd1, xfs, line 5)
      and not, beneath it, /data/photos (/dev/sdb1, ext4, line 3)
      and not, beneath it, / (/dev/sda1, ext4, line 1)

    To get back /data/photos (/dev/sdb1, ext4, line 3), unmount in this order:
      "/data/my share" (nas:/x, nfs4, line 8)
      /data (/dev/sde1, xfs, line 7)
      /data/cache (tmpfs, tmpfs, line 6), whose files may be lost
      /data (/dev/sdd1, xfs, line 5)

    Verdict: 4 of 9 mounts hidden.

    """
  expect run_tool("t /data/photos/2026 --rescue", saved) == CommandResult { exit_code: 1, stdout }
}

test "there are no steps under an incomplete verdict" with scenarios {
  saved = """
    /dev/sdb1 /data/photos ext4 rw 0 0
    /dev/sdd1 /data xfs rw 0 0
    /dev/sde1 /data/ca

    """
  stdout = """
    This report takes line order as mount order.

    Hidden: /data/photos (/dev/sdb1, ext4, line 1)
      covered higher up by /data (/dev/sdd1, xfs, line 2)

    Path: /data/photos, if it crosses no symbolic link
      reaches /data (/dev/sdd1, xfs, line 2)
      and not, beneath it, /data/photos (/dev/sdb1, ext4, line 1)

    No steps: the verdict is incomplete.

    Warning: line 3 ends at its mount point, which may have been cut short. It was left out.

    Verdict: INCOMPLETE. 1 of 2 mounts hidden, going only by what could be read.

    """
  expect run_tool("--rescue t /data/photos", saved) == CommandResult { exit_code: 3, stdout }
}

test "there are no steps if / would have to be unmounted" with scenarios {
  saved = """
    proc /proc proc rw 0 0
    /dev/sda1 / ext4 rw 0 0
    /dev/sdb1 /data xfs rw 0 0
    overlay / overlay rw 0 0

    """
  stdout = """
    This report takes line order as mount order.
    Exception: mounts listed before the root (line 2) are taken as moved onto it at boot.

    Hidden: / (/dev/sda1, ext4, line 2)
      covered at the same place by / (overlay, overlay, line 4)
    Hidden: /proc (proc, proc, line 1)
      covered higher up by / (overlay, overlay, line 4)
    Hidden: /data (/dev/sdb1, xfs, line 3)
      covered higher up by / (overlay, overlay, line 4)

    Path: /data, if it crosses no symbolic link
      reaches / (overlay, overlay, line 4)
      and not, beneath it, /data (/dev/sdb1, xfs, line 3)
      and not, beneath it, / (/dev/sda1, ext4, line 2)

    No steps: / would have to be unmounted.

    Verdict: 3 of 4 mounts hidden.

    """
  expect run_tool("--rescue t /data", saved) == CommandResult { exit_code: 1, stdout }
}

test "there are no steps if PATH reaches a closer mount than the hidden one" with scenarios {
  saved = """
    /dev/sda1 / ext4 rw 0 0
    /dev/sdb1 /data ext4 rw 0 0
    /dev/sdc1 /data xfs rw 0 0
    /dev/sdd1 /data/photos ext4 rw 0 0
    tmpfs /data/db tmpfs rw 0 0

    """
  stdout = """
    This report takes line order as mount order.

    Hidden: /data (/dev/sdb1, ext4, line 2)
      covered at the same place by /data (/dev/sdc1, xfs, line 3)

    Path: /data/photos/2026, if it crosses no symbolic link
      reaches /data/photos (/dev/sdd1, ext4, line 4)
      and not, beneath it, /data (/dev/sdc1, xfs, line 3)
      and not, beneath it, /data (/dev/sdb1, ext4, line 2)
      and not, beneath it, / (/dev/sda1, ext4, line 1)

    No steps: this path reaches a closer mount than the hidden one. To get that back, give /data as PATH.

    Verdict: 1 of 5 mounts hidden.

    """
  expect run_tool("--rescue t /data/photos/2026", saved) == CommandResult { exit_code: 1, stdout }
}

test "the hidden mount's own place gets its steps" with scenarios {
  saved = """
    /dev/sda1 / ext4 rw 0 0
    /dev/sdb1 /data ext4 rw 0 0
    /dev/sdc1 /data xfs rw 0 0
    /dev/sdd1 /data/photos ext4 rw 0 0
    tmpfs /data/db tmpfs rw 0 0

    """
  stdout = """
    This report takes line order as mount order.

    Hidden: /data (/dev/sdb1, ext4, line 2)
      covered at the same place by /data (/dev/sdc1, xfs, line 3)

    Path: /data, if it crosses no symbolic link
      reaches /data (/dev/sdc1, xfs, line 3)
      and not, beneath it, /data (/dev/sdb1, ext4, line 2)
      and not, beneath it, / (/dev/sda1, ext4, line 1)

    To get back /data (/dev/sdb1, ext4, line 2), unmount in this order:
      /data/db (tmpfs, tmpfs, line 5), whose files may be lost
      /data/photos (/dev/sdd1, ext4, line 4)
      /data (/dev/sdc1, xfs, line 3)

    Verdict: 1 of 5 mounts hidden.

    """
  expect run_tool("--rescue t /data", saved) == CommandResult { exit_code: 1, stdout }
}

test "a step is written in full, however long its source" with scenarios {
  source = "s".repeat(300)
  expect run_tool("--rescue t /d", "a /d t o 0 0\n{source} /d t o 0 0\n").stdout
    .contains("order:\n  /d ({source}, t, line 2)\n")
}

test "there are no steps if the table has only comments" with scenarios {
  saved = "# saved at boot\n\n"
  stdout = """
    This report takes line order as mount order.

    Path: /data, if it crosses no symbolic link
      is on no mount in this table

    No steps: the verdict is incomplete.

    Verdict: INCOMPLETE. No mount could be read from the table.

    """
  expect run_tool("--rescue t /data", saved) == CommandResult { exit_code: 3, stdout }
}

test "a long source is left out of the culprit's name, but not of PATH's answer or a step"
    with scenarios {
  source = "nas:/" + "x".repeat(248)
  saved = """
    /dev/sda1 / ext4 rw 0 0
    /dev/sdb1 /data ext4 rw 0 0
    {source} /data nfs4 rw 0 0

    """
  stdout = """
    This report takes line order as mount order.

    Hidden: /data (/dev/sdb1, ext4, line 2)
      covered at the same place by /data (line 3)

    Path: /data, if it crosses no symbolic link
      reaches /data ({source}, nfs4, line 3)
      and not, beneath it, /data (/dev/sdb1, ext4, line 2)
      and not, beneath it, / (/dev/sda1, ext4, line 1)

    To get back /data (/dev/sdb1, ext4, line 2), unmount in this order:
      /data ({source}, nfs4, line 3)

    Verdict: 1 of 3 mounts hidden.

    """
  expect run_tool("--rescue t /data", saved) == CommandResult { exit_code: 1, stdout }
}
