// Lines that were cut short, ran together or read as comments.
import server/scenarios { CommandResult }
import ../main { damaged, run_tool }

test "a damaged table gives an incomplete verdict, and blames no cut line" with scenarios {
  stdout = """
    This report takes line order as mount order.

    Warning: line 3 has no mount point. It was left out.
    Warning: line 4 lacks its last fields, so it may have been cut short. It was replayed.
    Warning: line 5 ends at its mount point, which may have been cut short. It was left out.
    Warning: line 5 has no line ending, so the table may have been cut short there. It was left out.

    Verdict: INCOMPLETE. 0 of 3 mounts hidden, going only by what could be read.

    """
  expect run_tool("t", damaged) == CommandResult { exit_code: 3, stdout }
}

test "a damaged table still lists what's hidden, by the lines of the file" with scenarios {
  input = """
    # saved at boot
    a /data/x t o 0 0

    b /data t o 0 0 0
    c /data t o 0 0
    d /data t

    """
  stdout = """
    This report takes line order as mount order.

    Hidden: /data/x (a, t, line 2)
      covered higher up by /data (c, t, line 5), itself hidden by line 6
    Hidden: /data (c, t, line 5)
      covered at the same place by /data (d, t, line 6)

    Warning: line 4 has stray fields, so its mount point may have been split or cut short. It was left out.
    Warning: line 6 lacks its last fields, so it may have been cut short. It was replayed.

    Verdict: INCOMPLETE. 2 of 3 mounts hidden, going only by what could be read.

    """
  expect run_tool("-", input: input) == CommandResult { exit_code: 3, stdout }
}

test "a line whose source may start with # gets a warning, whatever follows" with scenarios {
  saved = """
    /dev/sda1 / ext4 rw 0 0
    # /etc/mtab, saved on Monday
    #saved by hand
    /dev/sdb1 /data/photos ext4 rw 0 0
    #x /data 9p rw,path=C:\\Program Files 0 0
    #x /data tmpfs rw
    #x /da

    """
  stdout = """
    This report takes line order as mount order.

    Warning: line 5 reads as a comment, but may be a mount whose source starts with #. It was left out.
    Warning: line 6 reads as a comment, but may be a mount whose source starts with #. It was left out.
    Warning: line 7 reads as a comment, but may be a mount whose source starts with #. It was left out.

    Verdict: INCOMPLETE. 0 of 2 mounts hidden, going only by what could be read.

    """
  expect run_tool("t", saved) == CommandResult { exit_code: 3, stdout }
}

test "a line with a number or a comment for its type isn't blamed" with scenarios {
  saved = """
    /dev/sda1 / ext4 rw 0 0
    /dev/sdb1 /data/photos ext4 rw 0 0
    /dev/sdc1 /data 0 0
    /dev/sdc1 /data  # note
    /dev/sdd1 /mnt/a ext4 rw 0 0
    host /mnt 9p

    """
  stdout = """
    This report takes line order as mount order.

    Hidden: /mnt/a (/dev/sdd1, ext4, line 5)
      covered higher up by /mnt (host, 9p, line 6)

    Warning: line 3 has stray fields, so its mount point may have been split or cut short. It was left out.
    Warning: line 4 has stray fields, so its mount point may have been split or cut short. It was left out.
    Warning: line 6 lacks its last fields, so it may have been cut short. It was replayed.

    Verdict: INCOMPLETE. 1 of 4 mounts hidden, going only by what could be read.

    """
  expect run_tool("t", saved) == CommandResult { exit_code: 3, stdout }
}

test "/database isn't taken for /data when its cut line runs into another" with scenarios {
  // "/dev/sdc1 /database xfs rw 0 0" stops after "/", and "data /tank zfs rw 0 0" after "zfs".
  saved = "a /data/photos t o 0 0\n" + "/dev/sdc1 /" + "data /tank zfs\n"
  stdout = """
    This report takes line order as mount order.

    Warning: line 2 has stray fields, so its mount point may have been split or cut short. It was left out.

    Verdict: INCOMPLETE. 0 of 1 mount hidden, going only by what could be read.

    """
  expect run_tool("t", saved) == CommandResult { exit_code: 3, stdout }
}

test "a mount whose source starts with # doesn't pass for a comment" with scenarios {
  saved = "a /data/photos t o 0 0\n#scratch /data tmpfs rw 0 0\n"
  stdout = """
    This report takes line order as mount order.

    Warning: line 2 reads as a comment, but may be a mount whose source starts with #. It was left out.

    Verdict: INCOMPLETE. 0 of 1 mount hidden, going only by what could be read.

    """
  expect run_tool("t", saved) == CommandResult { exit_code: 3, stdout }
}

test "each flaw gets its own warning, in the order of the lines" with scenarios {
  saved = """
    /dev/sda1 / ext4 rw 0 0
    /dev/sdb1
    /dev/sdb1 data ext4 rw 0 0
    /etc/auto.misc /misc autofs rw,indirect,ignore 0 0
    # /data tmpfs rw 0 0
    /dev/sdc1 /data xfs rw 0 0
    """
  stdout = """
    This report takes line order as mount order.

    Warning: line 2 has no mount point. It was left out.
    Warning: line 3 has no mount point that starts with /. It was left out.
    Warning: line 4 is passed over by the C library, as an autofs mount marked "ignore" is. It was left out.
    Warning: line 5 reads as a comment, but may be a mount whose source starts with #. It was left out.
    Warning: line 6 has no line ending, so the table may have been cut short there. It was replayed.

    Verdict: INCOMPLETE. 0 of 2 mounts hidden, going only by what could be read.

    """
  expect run_tool("t", saved) == CommandResult { exit_code: 3, stdout }
}
