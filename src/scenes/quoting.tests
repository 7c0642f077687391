// How mount points and PATH are written, so that they can be pasted into bash.
import server/scenarios { CommandResult }
import ../main { run_tool }

test "a step that a shell would act on is quoted for bash" with scenarios {
  saved = """
    /dev/sda1 / ext4 rw 0 0
    /dev/sdb1 /home/photos ext4 rw 0 0
    /dev/sdc1 /home xfs rw 0 0
    u /home/u/$(echo\\040hi) fuse rw 0 0
    u /home/u/a;id fuse rw 0 0
    u /home/u/it's fuse rw 0 0
    u /home/u/a\\011b fuse rw 0 0
    //nas/c$ /home/u/my\\040share cifs rw 0 0
    u /home/u/café_1.a-b+c,d:e=f@g% fuse rw 0 0

    """
  stdout = """
    This report takes line order as mount order.

    Hidden: /home/photos (/dev/sdb1, ext4, line 2)
      covered higher up by /home (/dev/sdc1, xfs, line 3)

    Path: /home/photos, if it crosses no symbolic link
      reaches /home (/dev/sdc1, xfs, line 3)
      and not, beneath it, /home/photos (/dev/sdb1, ext4, line 2)
      and not, beneath it, / (/dev/sda1, ext4, line 1)

    To get back /home/photos (/dev/sdb1, ext4, line 2), unmount in this order:
      /home/u/café_1.a-b+c,d:e=f@g% (u, fuse, line 9)
      "/home/u/my share" (//nas/c$, cifs, line 8)
      $'/home/u/a\\011b' (u, fuse, line 7)
      $'/home/u/it\\047s' (u, fuse, line 6)
      $'/home/u/a;id' (u, fuse, line 5)
      $'/home/u/$(echo hi)' (u, fuse, line 4)
      /home (/dev/sdc1, xfs, line 3)

    Verdict: 1 of 9 mounts hidden.

    """
  expect run_tool("--rescue t /home/photos", saved) == CommandResult { exit_code: 1, stdout }
}

test "PATH and every mount point are quoted for bash, even without --rescue" with scenarios {
  saved = """
    /dev/sda1 / ext4 rw 0 0
    /dev/sdb1 /mnt/R&D ext4 rw 0 0
    /dev/sdc1 /mnt/R&D xfs rw 0 0

    """
  stdout = """
    This report takes line order as mount order.

    Hidden: $'/mnt/R&D' (/dev/sdb1, ext4, line 2)
      covered at the same place by $'/mnt/R&D' (/dev/sdc1, xfs, line 3)

    Path: $'/mnt/R&D/plans', if it crosses no symbolic link
      reaches $'/mnt/R&D' (/dev/sdc1, xfs, line 3)
      and not, beneath it, $'/mnt/R&D' (/dev/sdb1, ext4, line 2)
      and not, beneath it, / (/dev/sda1, ext4, line 1)

    Verdict: 1 of 3 mounts hidden.

    """
  expect run_tool("t /mnt/R&D/plans", saved) == CommandResult { exit_code: 1, stdout }
}

test "PATH is literal, so an escape that's copied from the table names another place"
    with scenarios {
  saved = """
    /dev/sdb1 /mnt/my\\040disk ext4 rw 0 0
    /dev/sdc1 /mnt/my\\040disk xfs rw 0 0

    """
  stdout = """
    This report takes line order as mount order.

    Hidden: "/mnt/my disk" (/dev/sdb1, ext4, line 1)
      covered at the same place by "/mnt/my disk" (/dev/sdc1, xfs, line 2)

    Path: $'/mnt/my\\134040disk', if it crosses no symbolic link
      is on no mount in this table

    No steps: no hidden mount holds this path.

    Verdict: 1 of 2 mounts hidden.

    """
  expect run_tool(`--rescue t '/mnt/my\040disk'`, saved) == CommandResult { exit_code: 1, stdout }
}

test "a source or a type isn't quoted for bash" with scenarios {
  expect run_tool("t", "it's$ /d a;b\\011 o 0 0\nb /d t o 0 0\n").stdout
    .contains(`/d (it's$, a;b\011, line 1)`)
}
