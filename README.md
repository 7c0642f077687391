# Find the Buried Mounts

Replays a saved mount table, and shows which filesystems are hidden under later mounts and which mount covers each. Given a path, it also tells which filesystem someone would reach there. It takes line order as mount order.

The GNU C library's `getmntent_r` parses each line, in a sandbox. All the checks and decisions are in Stet.

## Running it
It needs Linux, glibc and a C compiler. `stet build` writes tmp/main, and the folder tmp/main.foreign that has to stay beside it.

    tmp/main TABLE [PATH]

TABLE is a copy of /proc/mounts or /etc/mtab, or `-` for standard input. PATH is an absolute path on the machine that the table came from.

    $ tmp/main samples/after-reboot.mounts /data/photos
    This report takes line order as mount order.

    Hidden: /data/photos (/dev/sdb1, ext4, line 3)
      covered higher up by /data (/dev/sdd1, xfs, line 5)
    Hidden: /mnt/backups (nas:/backups, nfs4, line 7)
      covered at the same place by /mnt/backups (/dev/sde1, ext4, line 8)

    Path: /data/photos, if it crosses no symbolic link
      reaches /data (/dev/sdd1, xfs, line 5)
      and not, beneath it, /data/photos (/dev/sdb1, ext4, line 3)
      and not, beneath it, / (/dev/sda1, ext4, line 1)

    Verdict: 2 of 8 mounts hidden.

`tmp/main samples/damaged.mounts` shows the warnings for lines that are cut short or lack a mount point.

| Exit code | Meaning |
|-|-|
| 0 | No mount is hidden |
| 1 | Some mounts are hidden |
| 2 | The command line is wrong, the table can't be read, or the report can't be written |
| 3 | The verdict is incomplete, whether or not hidden mounts were found |

## What's proved
Of the mounts that were read:
- One is found hidden exactly when a later one is at the same place or higher up, and the first of those is the culprit.
- Only whole names match, so /data is never blamed for /database, and no mount is blamed on one inside it.
- A path reaches a mount whenever one holds it. That mount isn't hidden, and no visible one is closer to the path.

Of the fields that C returns for a line:
- They pass without a warning exactly when the mount point is absolute, the type and options aren't empty, and the line has six words that end in two numbers.
- A mount point is only used if a type follows it, so one at which the line stops is never blamed.

The verdict is incomplete exactly when there's a warning or no mount was read, and every report opens with the sentence on line order.

## What's only tested
The C code and glibc's parsing, splitting the table into lines and words, collecting each line's mount and warnings, noticing a missing last line ending, tidying `.`, `..` and slashes in paths, the rest of the report's text, and the exit codes. The replay is also compared with a model that walks a tree of mounts as the kernel does.

It's checked on every call that the fields from C are no longer, in all, than their line. A copy that was cut exactly between two lines looks whole, and can't be noticed.
