// Which mounts a plain run calls hidden, and what PATH reaches.
import server/scenarios { CommandResult }
import ../main { after_reboot, damaged, run_tool }

test "hidden mounts are listed with their culprits" with scenarios {
  stdout = """
    This report takes line order as mount order.

    Hidden: /data/photos (/dev/sdb1, ext4, line 3)
      covered higher up by /data (/dev/sdd1, xfs, line 5)
    Hidden: /mnt/backups (nas:/backups, nfs4, line 7)
      covered at the same place by /mnt/backups (/dev/sde1, ext4, line 8)

    Verdict: 2 of 8 mounts hidden.

    """
  expect run_tool("t", after_reboot) == CommandResult { exit_code: 1, stdout }
}

test "a path shows the filesystem that it reaches, and those beneath" with scenarios {
  section = """
    Path: /data/photos/2026, if it crosses no symbolic link
      reaches /data (/dev/sdd1, xfs, line 5)
      and not, beneath it, /data/photos (/dev/sdb1, ext4, line 3)
      and not, beneath it, / (/dev/sda1, ext4, line 1)
    """
  expect run_tool("t /data/photos/2026/", after_reboot).stdout.contains("\n\n{section}\n\n")
  expect run_tool("t /database", after_reboot).stdout.contains("reaches /database (/dev/sdc1,")
  expect run_tool("- /home", input: "a /data t o 0 0\n").stdout.contains("is on no mount")
  expect run_tool("t /data", damaged).exit_code == 3
}

test "PATH is resolved by its spelling, and a table's lines may end in CR LF" with scenarios {
  input = "/dev/sda1 / ext4 rw 0 0\r\n"
    + "/dev/sdb1 /database xfs rw 0 0\r\n"
    + "/dev/sdc1 /data xfs rw 0 0\r\n"
    + "/dev/sdd1 /data/photos ext4 rw 0 0\r\n"
  stdout = """
    This report takes line order as mount order.

    Path: /database/wal, if it crosses no symbolic link
      reaches /database (/dev/sdb1, xfs, line 2)
      and not, beneath it, / (/dev/sda1, ext4, line 1)

    Verdict: 0 of 4 mounts hidden.

    """
  expect run_tool("- /data/../database//wal/", input: input)
    == CommandResult { exit_code: 0, stdout }
}
